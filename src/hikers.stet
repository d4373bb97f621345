// Answers a hiker's LIST, PLAN and UPDATE. A reply shows only what's on disk.
import server/listener { Connection }
import server/store
import ./copying { PlanSources }
import ./groups { Group }
import ./lines
import ./maps { Edition, Region }
import ./memory
import ./planning { Request }
import ./refusal { Refusal }
import ./replies
import ./requests
import ./state { database }
import ./stored
import ./turns

pub fn list(edit connection: Connection) {
  memory.reserve_for_listing(edit connection, database.state().atlas.newest_editions.size())
  connection.send(replies.listing(database.state().atlas))
}

pub fn plan(edit connection: Connection) {
  request = read_request(edit connection)
  groups = make_plan(edit connection, request)
  send_plan(edit connection, request, groups, copying.find_sources(request, groups))
  connection.send("END\n")
}

fn read_request(edit connection: Connection) -> Request {
  var request = Request {}
  lines.read_to_end(edit connection, line => requests.add_device_line(edit request, line))

  // A refusal names the first holding that's at fault, and with REUSE their order mustn't matter.
  if request.can_reuse {
    by_name = request.holdings.keys().sorted()
    request.holdings = Map.of(by_name, region => (region, request.holdings[region]))
  }

  request
}

// A plan is made from one snapshot of the atlas, while other clients are served.
fn make_plan(edit connection: Connection, request: Request) -> List<Group> {
  region_count = request.holdings.size + request.wishes.size
  memory.reserve_for_plan(edit connection, region_count)
  turns.in_turn(:plan(region_count), () => {
    // Regions with many neighbors can take more than was reserved, which then stops only the plan.
    memory.isolated(:planning, () => {
      store.read_state(database.state(), state => planning.plan(state.atlas, request))
    })
  })
}

// Each group's steps are worked out for its cost, and again as it's sent. So a request takes no
// more memory than its largest group does.
fn send_plan(edit connection: Connection, request: Request, groups: [Group], sources: PlanSources) {
  costs = List.filled_by(sources.own.size, at => {
    copying.find_cost(edit connection, sources.of_group(groups, at))
  })

  connection.send(replies.plan(database.state(), request.holdings, groups, costs))
}

// What's published never changes, so editions that appear meanwhile don't disturb a long download.
pub fn update(edit connection: Connection) {
  request = read_request(edit connection)
  groups = make_plan(edit connection, request)
  check_progress(request, groups)
  sources = copying.find_sources(request, groups)
  send_plan(edit connection, request, groups, sources)
  for at, group in groups {
    if request.can_reuse {
      copying.send_steps(edit connection, sources.of_group(groups, at))
    } else {
      for region, move in group {
        received = request.pieces_received(region, move.to.edition)
        send_pieces(edit connection, region, move.to.edition, received)
      }
    }

    connection.send("READY {at + 1}\n")
  }

  connection.send("END\n")
}

// A device that claims more pieces than there are is confused, and mustn't be told that it's ready.
fn check_progress(request: Request, groups: [Group]) {
  state = database.state()
  for group in groups {
    for region, move in group {
      piece_count = state.contents_of(region, move.to.edition).piece_count
      if request.pieces_received(region, move.to.edition) > piece_count { fail Refusal.bad }
    }
  }
}

fn send_pieces(edit connection: Connection, region: Region, edition: Edition, first: Size) {
  piece_count = database.state().contents_of(region, edition).piece_count
  memory.reserve_for_pieces(edit connection, piece_count)

  checksums = stored.read_piece_list(region, edition)
  for index in first..checksums.size {
    stored.send_piece(edit connection, region, edition, index, checksums[index])
  }
}
