// Ends a cycle whose channels haven't all submitted in time.
//
// The time is kept here and isn't saved, so a change of date can't affect it, and after a restart
// the channels get a whole timeout again, and aren't blamed for the voter's own outage.
import error
import tasks
import server/listener
import ./attempts { Attempt, Attempts }
import ./channel { Channel, Cycle }
import ./state
import ./voter { Voter }

const retry_delay = 100ms

pub fn run(timeout: Duration) {
  while not is_ending() {
    time_next_cycle(timeout) catch e {
      Log.line("can't time a cycle: {e}")
      _ = tasks.sleep(retry_delay)
    }
  }
}

// Saves a SUBMIT. If that fails for one that the running timeout was waiting for, the channel gets
// a whole timeout again, so that it isn't blamed for the voter's disk.
pub fn allow_for<E>(from: Channel, cycle: Cycle, save: fn() fails E | error.Error) {
  // **No influence.** Only a channel that the result may wait for puts off the cycle's own timeout.
  claim before Attempts.excuse(_) {
    last Voter.is_waiting_for(_, from, cycle) returned true
      and last Voter.can_hold_up(_, from) returned true
  }

  claim before Attempts.spare(spared, _) {
    spared == from and last Voter.is_waiting_for(_, from, cycle) returned true
  }

  _under_way = Attempts.begin(Attempt { from, cycle, arrived: Clock.monotonic() })
  attempts.wait_while_closing(cycle)
  save() catch error.Error(failure) {
    saved = state.database.state()
    if saved.current().is_waiting_for(from, cycle) {
      now = Clock.monotonic()
      if saved.current().can_hold_up(from) {
        Attempts.excuse(now)
      } else {
        Attempts.spare(from, now)
      }
    }

    fail failure
  }
}

fn time_next_cycle(timeout: Duration) {
  _ = state.wait_until(forever, voter => countdown(voter) is not none)
  started = countdown(state.database.state().current()) else return
  var since = Clock.monotonic(), has_logged = false
  loop {
    deadline = since + timeout
    if started.ends_by(deadline) or is_ending() { return }

    if Attempts.last_excused() > since {
      since = Attempts.last_excused()
      continue
    }

    try_to_end(started, deadline, timeout) catch e {
      if not has_logged { Log.line("can't end a late cycle: {e}") }
      has_logged = true
      _ = started.ends_by(Clock.monotonic() + retry_delay)
    }
  }
}

// Times out all who have no time left, and returns once there may be more to do.
fn try_to_end(started: Countdown, deadline: MonotonicTime, timeout: Duration) {
  now = Clock.monotonic()
  own_deadlines = Channel.all.map(channel => max(deadline, Attempts.last_spared(channel) + timeout))
  with_time_left = Channel.all.filter(channel => own_deadlines[Int(channel)] > now)
  in_time =
    Attempts.pending().filter(attempt => attempt.arrived <= own_deadlines[Int(attempt.from)])
  save_timeout(started, with_time_left, in_time)

  next_look = own_deadlines.filter(own => own > now).min() else (now + retry_delay)
  _ = tasks.cancel_when(
    () => started.ends_by(next_look),
    () => attempts.wait_for_one_to_end(in_time),
  )
}

// A SUBMIT that came in time may yet be saved or get ERR down. Until that's settled, it holds up
// the result if its channel can, and otherwise just keeps its own probation going.
fn save_timeout(started: Countdown, with_time_left: [Channel], in_time: [Attempt]) {
  _closing = Attempts.begin_closing(started.cycle)
  state.change_voter(voter => {
    unsettled = in_time
      .filter(attempt => voter.is_waiting_for(attempt.from, attempt.cycle))
      .map(attempt => attempt.from)

    // A change that isn't on disk yet may have stopped the clock.
    if countdown(voter) == started and not unsettled.any(channel => voter.can_hold_up(channel)) {
      voter.time_out(started.cycle, spared: unsettled + with_time_left)
    }
  })
}

// A cycle's clock can stop and start again between two looks, so its number alone won't do.
data Countdown { cycle: Cycle, earlier_stops: u64 }

fn countdown(voter: Voter) -> Countdown? {
  Countdown { cycle: try voter.awaited_cycle(), earlier_stops: voter.clock_stops }
}

// Waits until this is no longer the countdown that's running. Returns false if `time` comes first.
fn Countdown.ends_by(self, time: MonotonicTime) -> Bool {
  state.wait_until(time - Clock.monotonic(), voter => countdown(voter) != self)
}

// A shutdown turns channels away, so it leaves the open cycle for the next start.
fn is_ending() -> Bool { listener.is_draining() or tasks.is_canceled() }
