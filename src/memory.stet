// What the server does when memory is short. Near the limit, the runtime stops a connection that
// allocates, and its client is reset with no reply. So anything large asks here first, and the
// client is told `ERR busy` if there's no room.
//
// A shortage travels in one of three ways, which differ in what talk.stet does besides saying that:
// - `listener.EndReason.full` closes the connection. It's for a request that's only partly read, or
//   whose reply hasn't begun. Later than that, the listener would reset the connection instead.
// - `Refusal.busy` leaves the connection open. It's for the work on a hiker's reply, and may come
//   partway through it.
// - An `error.Error` whose cause is `:no_memory` leaves the connection open too, and is logged for
//   the operator. It's for a write, and is also how the store reports a shortage of its own.
import error
import runtime
import serving
import tasks
import server/listener { Connection }
import ./refusal { Refusal }

// ## Reading a request

const lines_per_check = 1_000

// A request that finds no room doesn't wait for any, since it would hold on to what it has read.
pub fn check_room_to_read(lines_read: Int) {
  if lines_read > 0 and lines_read % lines_per_check == 0 and not has_room_to_read() {
    fail listener.EndReason.full
  }
}

// Requests may fill half of the room that stored data leaves, and answering them takes the rest.
fn has_room_to_read() -> Bool {
  limit = runtime.read(:memory_limit) else return true
  used = runtime.read(:memory) else return true
  stored = runtime.read(:memory_long_lived) else return true
  used - stored < (serving.Split.large.of(limit) - stored) / 2
}

// ## Answering a hiker
// A reservation waits for its memory, and lasts until the connection sends or waits for input.

const bytes_per_listed_region = 512     // Its line in the reply to a LIST.
const bytes_per_planned_region = 2_048  // Its part of a plan, and the lines that describe that.
const bytes_per_listed_piece = 128      // Its checksum, as it's read from disk and copied.
const bytes_per_step = 128              // With REUSE, each piece that a device needs may be a step.

pub fn reserve_for_listing(edit connection: Connection, region_count: Int) {
  connection.reserve_memory(region_count * bytes_per_listed_region)
}

pub fn reserve_for_plan(edit connection: Connection, region_count: Int) {
  connection.reserve_memory(region_count * bytes_per_planned_region)
}

// This is for lists of pieces and the steps that are found from them, which may be needed partway
// through a reply.
pub fn reserve_for_pieces(edit connection: Connection, piece_count: Int, step_count: Int = 0) {
  bytes = piece_count * bytes_per_listed_piece + step_count * bytes_per_step
  connection.reserve_memory(bytes) catch :full { fail Refusal.busy }
}

// ## Storing

// Borders take up to half as much memory again when they're read back at startup. So what's stored
// may fill only half of the limit, and not the three quarters that the store would allow.
const max_stored_percent = 50
const bytes_per_stored_line = 512  // A PUT, a REGION or a CROSS, with the longest names.
const bytes_per_page = 4_096       // `serving.lasts_past` counts in pages.

pub fn check_room_to_store(line_count: Int) {
  pages = (line_count * bytes_per_stored_line).ceil_div(bytes_per_page)
  if serving.lasts_past(max_stored_percent, pages) {
    fail error.failed(
      "a write was refused, to leave room for a restart: raise STET_MEMORY",
      :no_memory,
      :app,
    )
  }
}

// ## Work that runs out of memory anyway

pub type Job = planning | reuse | change

// Runs the work in a task of its own. If the runtime stops that, the client can still be told.
pub fn isolated<T: Copy + Owned>(
  job: Job,
  work: concurrent fn() -> T fails Refusal | error.Error,
) -> T {
  tasks.isolated(work) catch tasks.StopReport(report) {
    match job {
      :planning | :reuse if report.reason is :panic => panic("{job.name} panicked")
      :planning | :reuse => fail Refusal.busy

      // Reading a damaged row stops a change too. Whatever stopped it, it may have been saved.
      :change => {
        cause: error.Cause = if report.reason is :memory { :no_memory } else { :unknown }
        fail error.outcome_unknown("a change was stopped ({report.reason})", cause, :app)
      }
    }
  }
}
