// What the saved voter can't tell the timer: the SUBMITs that are being saved, and when one failed.
import tasks
import ./channel { Channel, Cycle }

// One SUBMIT's try at being saved.
pub data Attempt { from: Channel, cycle: Cycle, arrived: MonotonicTime }

pub shared port Attempts = Ledger { begin, end, arrived_by, excuse, last_excused }

// Each connection has at most one attempt under way.
pub type Ledger {
  under_way: Map<u64, Attempt> = Map(),
  last_id: u64 = 0,
  excused_at: MonotonicTime = MonotonicTime.distant_past(),
}

pub fn Ledger.new() -> Ledger { Ledger {} }

const ended = tasks.Notify.new()

// The attempt is under way until this is dropped.
pub unique type UnderWay { id: u64 } cleanup Attempts.end(id)

fn Ledger.begin(edit self, attempt: Attempt) -> UnderWay {
  @last_id = @last_id +% 1
  @under_way[@last_id] = attempt
  UnderWay { id: @last_id }
}

fn Ledger.end(edit self, id: u64) {
  @under_way.swap_remove(id)
  ended.wake_all()
}

fn Ledger.arrived_by(self, deadline: MonotonicTime) -> List<Attempt> {
  @under_way.values().filter(attempt => attempt.arrived <= deadline)
}

pub fn wait_for_those_that_arrived_by(deadline: MonotonicTime) {
  _ = ended.wait_until(forever, () => Attempts.arrived_by(deadline).is_empty())
}

// Starts the running timeout afresh. One that starts later isn't affected.
fn Ledger.excuse(edit self, now: MonotonicTime) { @excused_at = now }

fn Ledger.last_excused(self) -> MonotonicTime { @excused_at }
