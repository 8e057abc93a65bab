// Times out a cycle whose channels haven't all submitted. A timeout works like this:
//
// 1. **It starts** when the saved voter begins to await a cycle (`Voter.awaited_cycle`). The
//    cycle's deadline is one timeout later, and is dropped if the voter stops awaiting that cycle.
// 2. **It gives extra time** when a SUBMIT that it's waiting for can't be saved, so that no channel
//    is blamed for the voter's disk. If the result may wait for the sender, the cycle's deadline
//    moves. Otherwise the sender is on probation, and gets a deadline of its own.
// 3. **It runs out** at the cycle's deadline, and `Voter.time_out` is saved. That publishes the
//    result if there's none yet, and excludes each probation that's late. One whose own deadline is
//    still to come is spared, and the cycle is timed out again when that has passed.
// 4. **It keeps its place among the SUBMITs,** though the store may reorder changes. One that came
//    in time isn't late, however long it takes to save, and one that comes while the timeout is
//    being saved waits for that.
// 5. **It's tried again** every `retry_delay` if it can't be saved.
//
// The time is kept here and isn't saved, so a change of date can't affect it, and after a restart
// the channels get a whole timeout again, and aren't blamed for the voter's own outage.
import error
import tasks
import server/listener
import ./channel { Channel, Cycle }
import ./extra_time { ExtraTime }
import ./saving { Attempt, SavingSubmits, SavingTimeout }
import ./state
import ./voter { Voter }

const retry_delay = 100ms

// ## What a connection does

// Runs `save`, which saves a SUBMIT, so that the timeout allows for its being slow or failing.
pub fn save_submit<E>(from: Channel, cycle: Cycle, save: fn() fails E | error.Error) {
  // **No influence.** Only a channel that the result may wait for puts off the cycle's own timeout.
  claim before ExtraTime.give_to_cycle(_) {
    last Voter.is_waiting_for(_, from, cycle) returned true
      and last Voter.can_hold_up(_, from) returned true
  }

  claim before ExtraTime.give_to_probation(spared, _) {
    spared == from and last Voter.is_waiting_for(_, from, cycle) returned true
  }

  _under_way = SavingSubmits.begin(Attempt { from, cycle, arrived: Clock.monotonic() })
  saving.wait_while_timing_out(cycle)
  save() catch error.Error(failure) {
    give_extra_time(state.database.state().current(), from, cycle)
    fail failure
  }
}

fn give_extra_time(voter: Voter, from: Channel, cycle: Cycle) {
  if not voter.is_waiting_for(from, cycle) { return }

  now = Clock.monotonic()
  if voter.can_hold_up(from) {
    ExtraTime.give_to_cycle(now)
  } else {
    ExtraTime.give_to_probation(from, now)
  }
}

// ## What the timer's own task does

pub fn run(timeout: Duration) {
  while not is_shutting_down() {
    time_next_cycle(timeout) catch e {
      Log.line("can't time a cycle: {e}")
      _ = tasks.sleep(retry_delay)
    }
  }
}

// A shutdown turns channels away, so it leaves the open cycle for the next start.
fn is_shutting_down() -> Bool { listener.is_draining() or tasks.is_canceled() }

// Waits for a countdown to start, and follows it until it stops.
fn time_next_cycle(timeout: Duration) {
  _ = state.wait_until(forever, voter => countdown(voter) is not none)
  running = countdown(state.database.state().current()) else return
  var since = Clock.monotonic(), has_logged = false
  loop {
    deadline = since + timeout
    if running.stops_by(deadline) or is_shutting_down() { return }

    if ExtraTime.given_to_cycle_at() > since {
      since = ExtraTime.given_to_cycle_at()
      continue
    }

    stragglers = find_stragglers(deadline, timeout)
    {
      save_timeout(running, stragglers)
      wait_for_stragglers(running, stragglers)
    } catch e {
      if not has_logged { Log.line("can't end a late cycle: {e}") }
      has_logged = true
      _ = running.stops_by(Clock.monotonic() + retry_delay)
    }
  }
}

// Those who aren't late yet, though the cycle's deadline has passed.
data Stragglers {
  with_time_left: List<Channel>,  // Their own deadlines are still to come.
  in_time: List<Attempt>,         // These SUBMITs met their deadlines, and are still being saved.
  next_look: MonotonicTime,       // The next of those deadlines or, with none, the time to retry.
}

fn find_stragglers(deadline: MonotonicTime, timeout: Duration) -> Stragglers {
  now = Clock.monotonic()
  own_deadlines =
    Channel.all.map(channel => max(deadline, ExtraTime.given_to_probation_at(channel) + timeout))
  Stragglers {
    with_time_left: Channel.all.filter(channel => own_deadlines[Int(channel)] > now),
    in_time: SavingSubmits.pending()
      .filter(attempt => attempt.arrived <= own_deadlines[Int(attempt.from)]),
    next_look: own_deadlines.filter(own => own > now).min() else (now + retry_delay),
  }
}

// A SUBMIT that came in time may yet be saved or get ERR down. Until that's settled, it holds up
// the result if its channel can, and otherwise just keeps its own probation going.
fn save_timeout(running: Countdown, stragglers: Stragglers) {
  _under_way = SavingTimeout.begin(running.cycle)
  state.change_voter(voter => {
    unsettled = stragglers.in_time
      .filter(attempt => voter.is_waiting_for(attempt.from, attempt.cycle))
      .map(attempt => attempt.from)

    // A change that isn't on disk yet may have stopped the clock.
    if countdown(voter) == running and not unsettled.any(channel => voter.can_hold_up(channel)) {
      voter.time_out(running.cycle, spared: unsettled + stragglers.with_time_left)
    }
  })
}

// Returns once the countdown has stopped, or one of them may have become late.
fn wait_for_stragglers(running: Countdown, stragglers: Stragglers) {
  if stragglers.in_time.is_empty() {
    _ = running.stops_by(stragglers.next_look)
    return
  }

  _ = tasks.cancel_when(
    () => running.stops_by(stragglers.next_look),
    () => saving.wait_for_any(stragglers.in_time),
  )
}

// One run of a cycle's clock. That can stop and start again between two looks, so the cycle's
// number alone won't do.
data Countdown { cycle: Cycle, earlier_stops: u64 }

fn countdown(voter: Voter) -> Countdown? {
  Countdown { cycle: try voter.awaited_cycle(), earlier_stops: voter.clock_stops }
}

// Waits until this is no longer the countdown that's running. Returns false if `time` comes first.
fn Countdown.stops_by(self, time: MonotonicTime) -> Bool {
  state.wait_until(time - Clock.monotonic(), voter => countdown(voter) != self)
}
