// Heavy work takes turns. Only a few requests work at once, and the others wait without using the
// processor.
import error
import server/slots
import ./refusal { Refusal }

const max_turns_at_once = 4  // In each line.
const max_wait = 30s
const pieces_per_source = 1_000  // Reading a list takes as long as going through this many pieces.

// What a turn is for: making a plan, or working out the steps of one group with REUSE.
pub type Work = plan(region_count: Int) | steps(source_count: Int, piece_count: Int)

// Each kind of work has a line for each power of ten in its size, so small work never waits behind
// large work.
fn line_for(work: Work) -> Text {
  (kind, size) = match work {
    :plan(region_count) => ("plans", region_count)
    :steps(source_count, piece_count) => ("steps", piece_count + source_count * pieces_per_source)
  }

  "{kind} {max(size, 1).ilog10()}"
}

// Refuses the request if its turn doesn't come. `run` mustn't wait for a client or for memory.
pub fn in_turn<T>(work: Work, run: fn() -> T fails Refusal | error.Error) -> T {
  slots.run_when_free(line_for(work), () => max_turns_at_once, max_wait, run) else fail Refusal.busy
}
