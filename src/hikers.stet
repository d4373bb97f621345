// Answers a hiker's LIST, PLAN and UPDATE. A reply shows only what's on disk.
import server/listener { Connection }
import server/store
import ./copying { PlanSources }
import ./groups { Group }
import ./lines
import ./maps { Edition, Region }
import ./memory
import ./planning { Request }
import ./replies
import ./requests
import ./state { database }
import ./stored
import ./turns

// How a device gets its planned revisions: each is sent whole, or with REUSE it copies what it can.
type Delivery = whole | copying(PlanSources)

type Plan { request: Request, groups: List<Group>, delivery: Delivery }

pub fn answer_list(edit connection: Connection) {
  memory.reserve_for_listing(edit connection, database.state().atlas.newest_editions.size())
  connection.send(replies.listing(database.state().atlas))
}

pub fn answer_plan(edit connection: Connection) {
  plan = plan_next_request(edit connection)
  send_plan(edit connection, plan)
  connection.send("END\n")
}

// What's published never changes, so editions that appear meanwhile don't disturb a long download.
pub fn answer_update(edit connection: Connection) {
  plan = plan_next_request(edit connection)
  if plan.delivery is :whole { check_planned_gots(plan) }
  send_plan(edit connection, plan)
  for at, group in plan.groups {
    match plan.delivery {
      :whole => for region, move in group {
        send_pieces(edit connection, plan.request, region, move.to.edition)
      }
      :copying(sources) => copying.send_steps(edit connection, sources.of_group(plan.groups, at))
    }

    connection.send("READY {at + 1}\n")
  }

  connection.send("END\n")
}

// Reads the rest of a PLAN or an UPDATE, and makes its plan.
fn plan_next_request(edit connection: Connection) -> Plan {
  var request = Request {}
  lines.read_to_end(edit connection, line => requests.add_device_line(edit request, line))
  if request.can_reuse {
    // A refusal names the first holding that's at fault, and with REUSE their order mustn't matter.
    by_name = request.holdings.keys().sorted()
    request.holdings = Map.of(by_name, region => (region, request.holdings[region]))

    groups = find_groups(edit connection, request)
    sources = copying.find_sources(request, groups)
    Plan { request, groups, delivery: :copying(sources) }
  } else {
    groups = find_groups(edit connection, request)
    Plan { request, groups, delivery: :whole }
  }
}

// They're found from one snapshot of the atlas, while other clients are served.
fn find_groups(edit connection: Connection, request: Request) -> List<Group> {
  region_count = request.holdings.size + request.wishes.size
  memory.reserve_for_plan(edit connection, region_count)
  turns.in_turn(:plan(region_count), () => {
    // Regions with many neighbors can take more than was reserved, which then stops only the plan.
    memory.isolated(:planning, () => {
      store.read_state(database.state(), state => planning.plan(state.atlas, request))
    })
  })
}

fn send_plan(edit connection: Connection, plan: Plan) {
  costs = match plan.delivery {
    :whole => none
    :copying(sources) => some(copying.find_costs(edit connection, sources, plan.groups))
  }

  connection.send(replies.plan(database.state(), plan.request.holdings, plan.groups, costs))
}

// Reads the GOTs that `send_pieces` will, so that a bad one is refused before anything is sent.
// With REUSE, finding the sources has done that.
fn check_planned_gots(plan: Plan) {
  state = database.state()
  for group in plan.groups {
    for region, move in group {
      piece_count = state.contents_of(region, move.to.edition).piece_count
      _ = plan.request.pieces_received(region, move.to.edition, piece_count)
    }
  }
}

// Sends a revision's pieces, after those that the device has received.
fn send_pieces(edit connection: Connection, request: Request, region: Region, edition: Edition) {
  piece_count = database.state().contents_of(region, edition).piece_count
  memory.reserve_for_pieces(edit connection, piece_count)

  checksums = stored.read_piece_list(region, edition)
  for index in request.pieces_received(region, edition, piece_count)..checksums.size {
    stored.send_piece(edit connection, region, edition, index, checksums[index])
  }
}
