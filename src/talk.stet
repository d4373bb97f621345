// Handles one connection. A write gets its reply only once it's safely on disk, and a read sees
// only what's on disk.
import error
import net
import serving
import server/auth_throttle
import server/config
import server/listener { Connection }
import server/saved_state
import server/store
import ./groups { Group }
import ./lines
import ./maps { Edition, Editions, Region }
import ./memory
import ./planning { Request }
import ./publishers { Publisher }
import ./refusal { Refusal }
import ./replies
import ./requests
import ./reuse { Cost, Source, Step }
import ./state { database }
import ./stored
import ./turns

pub const options: listener.Options = listener.Options {
  request_read_timeout: 2m,
  shutdown_timeout: 4s,

  // Heavy work waits in `turns.in_turn`. The listener's own line would put small requests behind
  // it.
  queues_new_callers: false,
}

// It's 1 on a publisher's connection, except while that runs one of the hikers' commands, whose
// reply may be partly sent. It outlasts a connection that the runtime stops.
const is_publishing = serving.Note.new(:connection)

spec fn has_given_token() -> Bool { auth_throttle.verify_token_text returned :valid(_) }

pub fn handle_connection(edit connection: Connection, tokens: config.Tokens) {
  // A connection changes nothing until it has given a valid token, whatever commands are added.
  claim before saved_state.Database.change(_, _, _) { has_given_token() }
  claim never uses saved_state.Store except [
    saved_state.Database.change,
    saved_state.Database.state,
  ]

  var publisher: Publisher? = none
  loop {
    is_publishing.set(if publisher is none { 0 } else { 1 })
    connection.mark_idle()  // A shutdown doesn't wait for a connection that is between requests.
    answer_request(edit connection, tokens, edit publisher) catch e {
      match e {
        listener.EndReason(reason) => fail reason
        Refusal(reason) => {
          connection.send(replies.refusal(reason))

          // The rest of such a request is unread, and mustn't be taken for commands.
          if reason is :bad | :denied { return }
        }
        error.Error(failure) if failure.cause is :no_memory => {
          Log.line("memory was short: {failure}")
          connection.send(replies.refusal(:busy))
        }
        error.Error(failure) => {
          Log.line("the store failed: {failure}")
          return connection.send("ERR down\n")
        }
      }
    }
  }
}

// The listener calls this whenever a connection ends, unless handle_connection returned normally.
pub fn send_goodbye(socket: net.Conn, reason: listener.EndReason) {
  match reason {
    :full | :stopped(:memory) if is_publishing.get() == 1 => {
      Log.line("memory was short: a publisher's connection was ended")
      _ = Net.write(socket, replies.refusal(:busy))
    }
    :full => _ = Net.write(socket, replies.refusal(:busy))
    :too_long => _ = Net.write(socket, replies.refusal(:bad))
    :draining | :idle | :stopped(_) | :closed | :aborted => {}
  }
}

fn answer_request(edit connection: Connection, tokens: config.Tokens, edit publisher: Publisher?) {
  command = requests.parse_command(connection.read_line(lines.max_line_size))
  if command is :list | :plan | :update { is_publishing.set(0) }
  match command {
    :auth(token) => {
      publisher = publishers.sign_in(connection.socket, token, tokens)
      connection.send("OK\n")
    }
    :put(size, checksum) =>
      publishers.put(edit connection, publisher else fail Refusal.denied, size, checksum)
    :publish(edition) =>
      publishers.publish(edit connection, publisher else fail Refusal.denied, edition)
    :list => {
      memory.reserve_for_listing(edit connection, database.state().atlas.newest_editions.size())
      connection.send(replies.listing(database.state().atlas))
    }
    :plan => {
      request = read_request(edit connection)
      groups = make_plan(edit connection, request)
      send_plan(edit connection, request, groups, find_sources(request, groups))
      connection.send("END\n")
    }
    :update => update(edit connection, read_request(edit connection))
  }
}

// ## Hikers

fn read_request(edit connection: Connection) -> Request {
  var request = Request {}
  lines.read_to_end(edit connection, line => requests.add_device_line(edit request, line))

  // A refusal names the first holding that's at fault, and with REUSE their order mustn't matter.
  if request.can_reuse {
    by_name = request.holdings.keys().sorted()
    request.holdings = Map.of(by_name, region => (region, request.holdings[region]))
  }

  request
}

// A plan is made from one snapshot of the atlas, while other clients are served.
fn make_plan(edit connection: Connection, request: Request) -> List<Group> {
  region_count = request.holdings.size + request.wishes.size
  memory.reserve_for_plan(edit connection, region_count)
  turns.in_turn(:plan(region_count), () => {
    // Regions with many neighbors can take more than was reserved, which then stops only the plan.
    memory.isolated(:planning, () => {
      store.read_state(database.state(), state => planning.plan(state.atlas, request))
    })
  })
}

// Each group's steps are worked out for its cost, and again as it's sent. So a request takes no
// more memory than its largest group does.
fn send_plan(edit connection: Connection, request: Request, groups: [Group], sources: PlanSources) {
  costs = List.filled_by(sources.own.size, at => {
    find_cost(edit connection, sources.of_group(groups, at))
  })

  connection.send(replies.plan(database.state(), request.holdings, groups, costs))
}

// What's published never changes, so editions that appear meanwhile don't disturb a long download.
fn update(edit connection: Connection, request: Request) {
  groups = make_plan(edit connection, request)
  check_progress(request, groups)
  sources = find_sources(request, groups)
  send_plan(edit connection, request, groups, sources)
  for at, group in groups {
    if request.can_reuse {
      send_steps(edit connection, sources.of_group(groups, at))
    } else {
      for region, move in group {
        received = request.pieces_received(region, move.to.edition)
        send_pieces(edit connection, region, move.to.edition, received)
      }
    }

    connection.send("READY {at + 1}\n")
  }

  connection.send("END\n")
}

// A device that claims more pieces than there are is confused, and mustn't be told that it's ready.
fn check_progress(request: Request, groups: [Group]) {
  state = database.state()
  for group in groups {
    for region, move in group {
      piece_count = state.contents_of(region, move.to.edition).piece_count
      if request.pieces_received(region, move.to.edition) > piece_count { fail Refusal.bad }
    }
  }
}

fn send_pieces(edit connection: Connection, region: Region, edition: Edition, first: Size) {
  piece_count = database.state().contents_of(region, edition).piece_count
  memory.reserve_for_pieces(edit connection, piece_count)

  checksums = stored.read_piece_list(region, edition)
  for index in first..checksums.size {
    stored.send_piece(edit connection, region, edition, index, checksums[index])
  }
}

// ## Reusing pieces

// Each group's own sources, and the holdings that may be its neighbors. It's empty without REUSE.
data PlanSources { own: List<List<Source>> = [], staying: Editions = Map() }

// They're found only once, since an edition that appears during the download could make another GOT
// count.
fn find_sources(request: Request, groups: [Group]) -> PlanSources {
  if not request.can_reuse { return PlanSources {} }
  state = database.state()
  PlanSources {
    own: groups.map(group => reuse.sources_of(state, request, group)),
    staying: reuse.staying_editions(request.holdings, groups),
  }
}

// Thousands of groups may have the same neighbors, so those are listed for one group at a time.
fn PlanSources.of_group(self, groups: [Group], at: Size) -> List<Source> {
  state = database.state()
  memory.isolated(:reuse, () => {
    @own[at] + serving.yielding(() => reuse.neighbors_of(state, @staying, groups[at]))
  })
}

// Works out a group's steps, and passes them to `finish` within the same turn.
fn with_steps<T>(
  edit connection: Connection,
  sources: [Source],
  finish: fn(take List<Step>) -> T,
) -> T {
  needed = sources.sum(source => source.pieces_needed())
  if needed == 0 { return finish([]) }

  listed = sources.sum(source => source.piece_count)
  memory.reserve_for_pieces(edit connection, listed, step_count: needed)
  turns.in_turn(:steps(sources.size, listed), () => {
    steps = memory.isolated(:reuse, () => {
      lists = sources.map(source => stored.read_piece_list(source.region, source.edition))
      serving.yielding(() => reuse.steps_for(sources, lists))
    })

    finish(steps)
  })
}

fn find_cost(edit connection: Connection, sources: [Source]) -> Cost {
  with_steps(edit connection, sources, steps => {
    state = database.state()
    serving.yielding(() => reuse.cost_of(state, steps))
  })
}

fn send_steps(edit connection: Connection, sources: [Source]) {
  for step in with_steps(edit connection, sources, steps => steps) {
    if step.from is some(from) {
      connection.send(replies.copy_line(step, from, sources))
    } else {
      planned = sources[step.to.source]
      stored.send_piece(
        edit connection,
        planned.region,
        planned.edition,
        step.to.index,
        step.checksum,
      )
    }
  }
}
