// Ends a cycle whose channels haven't all submitted in time.
//
// The time is kept here and isn't saved, so a change of date can't affect it, and after a restart
// the channels get a whole timeout again, and aren't blamed for the voter's own outage.
import error
import tasks
import server/listener
import ./attempts { Attempt, Attempts }
import ./channel { Channel, Cycle }
import ./state
import ./voter { Voter }

const retry_delay = 100ms

pub fn run(timeout: Duration) {
  while not is_ending() {
    time_next_cycle(timeout) catch e {
      Log.line("can't time a cycle: {e}")
      _ = tasks.sleep(retry_delay)
    }
  }
}

// Saves a SUBMIT. If that fails for one that the running timeout was waiting for, the timeout
// starts afresh, so that the channel isn't blamed for the voter's disk.
pub fn allow_for<E>(from: Channel, cycle: Cycle, save: fn() fails E | error.Error) {
  claim before Attempts.excuse(_) { last Voter.is_waiting_for(_, from, cycle) returned true }

  _under_way = Attempts.begin(Attempt { from, cycle, arrived: Clock.monotonic() })
  save() catch error.Error(failure) {
    if state.database.state().current().is_waiting_for(from, cycle) {
      Attempts.excuse(Clock.monotonic())
    }

    fail failure
  }
}

fn time_next_cycle(timeout: Duration) {
  _ = state.wait_until(forever, voter => countdown(voter) is not none)
  started = countdown(state.database.state().current()) else return
  var since = Clock.monotonic(), has_logged = false
  loop {
    deadline = since + timeout
    is_over = state.wait_until(deadline - Clock.monotonic(), voter => countdown(voter) != started)
    if is_over or is_ending() { return }

    if Attempts.last_excused() > since {
      since = Attempts.last_excused()
      continue
    }

    try_to_end(started, deadline) catch e {
      if not has_logged { Log.line("can't end a late cycle: {e}") }
      has_logged = true
      _ = tasks.sleep(retry_delay)
    }
  }
}

// A SUBMIT that came in time may yet be saved or get ERR down. While the voter lacks one, this ends
// nothing, and returns once that's settled.
fn try_to_end(started: Countdown, deadline: MonotonicTime) {
  in_time = Attempts.arrived_by(deadline)
  state.change_voter(voter => {
    is_unsettled = in_time.any(attempt => voter.is_waiting_for(attempt.from, attempt.cycle))

    // A change that isn't on disk yet may have stopped the clock.
    if countdown(voter) == started and not is_unsettled { voter.time_out(started.cycle) }
  })

  attempts.wait_for_those_that_arrived_by(deadline)
}

// A cycle's clock can stop and start again between two looks, so its number alone won't do.
data Countdown { cycle: Cycle, earlier_stops: u64 }

fn countdown(voter: Voter) -> Countdown? {
  Countdown { cycle: try voter.awaited_cycle(), earlier_stops: voter.clock_stops }
}

// A shutdown turns channels away, so it leaves the open cycle for the next start.
fn is_ending() -> Bool { listener.is_draining() or tasks.is_canceled() }
