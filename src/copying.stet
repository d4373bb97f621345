// Gives a reply with REUSE its COSTs, COPYs and PIECEs. reuse.stet works them out, and this module
// finds it the sources, the memory and the turns.
import serving
import server/listener { Connection }
import ./groups { Group }
import ./maps { Editions }
import ./memory
import ./planning { Request }
import ./replies
import ./reuse { Cost, Source, Step }
import ./state { database }
import ./stored
import ./turns

// Each group's own sources, and the holdings that may be its neighbors.
pub type PlanSources { own: List<List<Source>>, staying: Editions }

// They're found only once, since an edition that appears during the download could make another GOT
// count.
pub fn find_sources(request: Request, groups: [Group]) -> PlanSources {
  state = database.state()
  PlanSources {
    own: groups.map(group => reuse.sources_of(state, request, group)),
    staying: reuse.staying_editions(request.holdings, groups),
  }
}

// Thousands of groups may have the same neighbors, so those are listed for one group at a time.
pub fn PlanSources.of_group(self, groups: [Group], at: Size) -> List<Source> {
  state = database.state()
  memory.isolated(:reuse, () => {
    @own[at] + serving.yielding(() => reuse.neighbors_of(state, @staying, groups[at]))
  })
}

// Works out a group's steps, and passes them to `finish` within the same turn.
fn with_steps<T>(
  edit connection: Connection,
  sources: [Source],
  finish: fn(take List<Step>) -> T,
) -> T {
  needed = sources.sum(source => source.pieces_needed())
  if needed == 0 { return finish([]) }

  listed = sources.sum(source => source.total_pieces)
  memory.reserve_for_pieces(edit connection, listed, step_count: needed)
  turns.in_turn(:steps(sources.size, listed), () => {
    steps = memory.isolated(:reuse, () => {
      lists = sources.map(source => stored.read_piece_list(source.region, source.edition))
      serving.yielding(() => reuse.steps_for(sources, lists))
    })

    finish(steps)
  })
}

// Each group's steps are worked out for its cost, and again as it's sent. So a request takes no
// more memory than its largest group does.
pub fn find_costs(
  edit connection: Connection,
  sources: PlanSources,
  groups: [Group],
) -> List<Cost> {
  List.filled_by(groups.size, at => {
    with_steps(edit connection, sources.of_group(groups, at), steps => {
      state = database.state()
      serving.yielding(() => reuse.cost_of(state, steps))
    })
  })
}

pub fn send_steps(edit connection: Connection, sources: [Source]) {
  for step in with_steps(edit connection, sources, steps => steps) {
    if step.from is some(from) {
      connection.send(replies.copy_line(step, from, sources))
    } else {
      planned = sources[step.to.source]
      stored.send_piece(
        edit connection,
        planned.region,
        planned.edition,
        step.to.index,
        step.checksum,
      )
    }
  }
}
