// Ends a cycle whose channels haven't all submitted in time.
//
// The time is kept here and isn't saved, so a change of date can't affect it, and after a restart
// the channels get a whole timeout again, and aren't blamed for the voter's own outage.
import tasks
import server/listener
import ./state

const retry_delay = 100ms

pub fn run(timeout: Duration) {
  while not is_ending() {
    time_next_cycle(timeout) catch e {
      Log.line("can't end a late cycle: {e}")
      _ = tasks.sleep(retry_delay)
    }
  }
}

fn time_next_cycle(timeout: Duration) {
  _ = state.wait_until(forever, voter => voter.awaited_cycle() is not none)
  cycle = state.database.state().current().awaited_cycle() else return
  is_over = state.wait_until(timeout, voter => voter.awaited_cycle() != cycle)
  if is_over or is_ending() { return }

  state.change_voter(voter => voter.time_out(cycle))
}

// A shutdown turns channels away, so it leaves the open cycle for the next start.
fn is_ending() -> Bool { listener.is_draining() or tasks.is_canceled() }
