// The SUBMITs and the timeout that are on their way to the disk, which the saved voter can't show.
// The store may take overlapping changes in either order, so the timer has each wait for the other.
import tasks
import ./channel { Channel, Cycle }

// ## The SUBMITs that are being saved

// One SUBMIT's try at being saved.
pub data Attempt { from: Channel, cycle: Cycle, arrived: MonotonicTime }

pub shared port SavingSubmits = Attempts { begin, end, pending }

// Each connection has at most one attempt under way.
pub type Attempts { under_way: Map<u64, Attempt> = Map(), last_id: u64 = 0 }

pub fn Attempts.new() -> Attempts { Attempts {} }

const attempt_ended = tasks.Notify.new()

// The attempt is pending until this is dropped.
pub unique type SubmitUnderWay { id: u64 } cleanup SavingSubmits.end(id)

fn Attempts.begin(edit self, attempt: Attempt) -> SubmitUnderWay {
  @last_id = @last_id +% 1
  @under_way[@last_id] = attempt
  SubmitUnderWay { id: @last_id }
}

fn Attempts.end(edit self, id: u64) {
  @under_way.swap_remove(id)
  attempt_ended.wake_all()
}

fn Attempts.pending(self) -> List<Attempt> { @under_way.values() }

// Waits until one of these has been saved or has failed.
pub fn wait_for_any(awaited: [Attempt]) {
  require not awaited.is_empty()

  _ = attempt_ended.wait_until(forever, () => {
    pending = SavingSubmits.pending()
    awaited.any(attempt => not pending.has(attempt))
  })
}

// ## The timeout that is being saved

pub shared port SavingTimeout = TimeoutSlot { begin, end, is_for }

// The timer saves one timeout at a time.
pub type TimeoutSlot { cycle: Cycle? = none }

pub fn TimeoutSlot.new() -> TimeoutSlot { TimeoutSlot {} }

const slot_freed = tasks.Notify.new()

// The timeout is being saved until this is dropped.
pub unique type TimeoutUnderWay {} cleanup SavingTimeout.end()

fn TimeoutSlot.begin(edit self, cycle: Cycle) -> TimeoutUnderWay {
  @cycle = cycle
  TimeoutUnderWay {}
}

fn TimeoutSlot.end(edit self) {
  @cycle = none
  slot_freed.wake_all()
}

fn TimeoutSlot.is_for(self, cycle: Cycle) -> Bool { @cycle == cycle }

// Returns at once unless this cycle's timeout is being saved.
pub fn wait_while_timing_out(cycle: Cycle) {
  _ = slot_freed.wait_until(forever, () => not SavingTimeout.is_for(cycle))
}
