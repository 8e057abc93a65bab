// Ends a cycle whose channels haven't all submitted in time.
//
// The time is kept here and isn't saved, so a change of date can't affect it, and after a restart
// the channels get a whole timeout again, and aren't blamed for the voter's own outage.
import tasks
import ./state

const retry_delay = 100ms

// Runs until it's canceled.
pub fn run(timeout: Duration) {
  while not tasks.is_canceled() {
    time_next_cycle(timeout) catch e {
      Log.line("can't end a late cycle: {e}")
      _ = tasks.sleep(retry_delay)
    }
  }
}

fn time_next_cycle(timeout: Duration) {
  _ = state.wait_until(forever, voter => voter.awaited_cycle() is not none)
  cycle = state.database.state().current().awaited_cycle() else return
  is_over = state.wait_until(timeout, voter => voter.awaited_cycle() != cycle)
  if is_over or tasks.is_canceled() { return }

  state.change_voter(voter => voter.time_out(cycle))
}
