// Ends a cycle whose channels haven't all submitted in time.
//
// The time is kept here and isn't saved, so a change of date can't affect it, and after a restart
// the channels get a whole timeout again, and aren't blamed for the voter's own outage.
import tasks
import server/listener
import ./channel { Cycle }
import ./state
import ./voter { Voter }

const retry_delay = 100ms

pub fn run(timeout: Duration) {
  while not is_ending() {
    time_next_cycle(timeout) catch e {
      Log.line("can't end a late cycle: {e}")
      _ = tasks.sleep(retry_delay)
    }
  }
}

fn time_next_cycle(timeout: Duration) {
  _ = state.wait_until(forever, voter => countdown(voter) is not none)
  started = countdown(state.database.state().current()) else return
  is_over = state.wait_until(timeout, voter => countdown(voter) != started)
  if is_over or is_ending() { return }

  // A change that isn't on disk yet may have stopped the clock.
  state.change_voter(voter => if countdown(voter) == started { voter.time_out(started.cycle) })
}

// A cycle's clock can stop and start again between two looks, so its number alone won't do.
data Countdown { cycle: Cycle, earlier_stops: u64 }

fn countdown(voter: Voter) -> Countdown? {
  Countdown { cycle: try voter.awaited_cycle(), earlier_stops: voter.clock_stops }
}

// A shutdown turns channels away, so it leaves the open cycle for the next start.
fn is_ending() -> Bool { listener.is_draining() or tasks.is_canceled() }
