// What the saved voter can't tell: the SUBMITs and the timeout that are being saved, and when a
// SUBMIT failed.
import tasks
import ./channel { Channel, Cycle }

// One SUBMIT's try at being saved.
pub data Attempt { from: Channel, cycle: Cycle, arrived: MonotonicTime }

pub shared port Attempts = Ledger {
  begin,
  end,
  pending,
  excuse,
  last_excused,
  spare,
  last_spared,
  begin_closing,
  end_closing,
  is_closing,
}

// Each connection has at most one attempt under way.
pub type Ledger {
  under_way: Map<u64, Attempt> = Map(),
  last_id: u64 = 0,
  excused_at: MonotonicTime = MonotonicTime.distant_past(),
  spared_at: [MonotonicTime; 3] = [MonotonicTime.distant_past(); 3],
  closing: Cycle? = none,
}

pub fn Ledger.new() -> Ledger { Ledger {} }

const ended = tasks.Notify.new()
const closing_ended = tasks.Notify.new()

// The attempt is under way until this is dropped.
pub unique type UnderWay { id: u64 } cleanup Attempts.end(id)

fn Ledger.begin(edit self, attempt: Attempt) -> UnderWay {
  @last_id = @last_id +% 1
  @under_way[@last_id] = attempt
  UnderWay { id: @last_id }
}

fn Ledger.end(edit self, id: u64) {
  @under_way.swap_remove(id)
  ended.wake_all()
}

fn Ledger.pending(self) -> List<Attempt> { @under_way.values() }

pub fn wait_for_one_to_end(awaited: [Attempt]) {
  _ = ended.wait_until(forever, () => {
    pending = Attempts.pending()
    awaited.any(attempt => not pending.has(attempt))
  })
}

// Starts the running timeout afresh. One that starts later isn't affected.
fn Ledger.excuse(edit self, now: MonotonicTime) { @excused_at = now }

fn Ledger.last_excused(self) -> MonotonicTime { @excused_at }

// Gives one probation a whole timeout from now, and leaves the running timeout as it is.
fn Ledger.spare(edit self, channel: Channel, now: MonotonicTime) { @spared_at[Int(channel)] = now }

fn Ledger.last_spared(self, channel: Channel) -> MonotonicTime { @spared_at[Int(channel)] }

// A cycle's timeout is being saved until this is dropped.
pub unique type Closing {} cleanup Attempts.end_closing()

fn Ledger.begin_closing(edit self, cycle: Cycle) -> Closing {
  @closing = cycle
  Closing {}
}

fn Ledger.end_closing(edit self) {
  @closing = none
  closing_ended.wake_all()
}

fn Ledger.is_closing(self, cycle: Cycle) -> Bool { @closing == cycle }

// The store may take overlapping changes in either order, so without this wait a late SUBMIT could
// overtake its cycle's timeout.
pub fn wait_while_closing(cycle: Cycle) {
  _ = closing_ended.wait_until(forever, () => not Attempts.is_closing(cycle))
}
