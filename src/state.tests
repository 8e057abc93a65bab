// These tests break the store's rule on purpose, which the voter never does.
import ./samples { reading, small_plant }

fn is_allowed(make_edit: fn(edit State)) -> Bool {
  var before = State {}
  expect before.set_up(small_plant())

  var after = copy before, tx = saved_state.fake_tx("", Moment.epoch())
  make_edit(edit after)
  saved_state.run_rules(before, after, edit tx)
  tx.broken_rule is none
}

test "a result can be added, but not changed or removed" {
  expect is_allowed(state => state.results.insert(1, state.current().latest))
  expect not is_allowed(state => state.results.remove(0))
  expect not is_allowed(state => {
    _ = state.results.update(0, result => { result.outcome.values = reading(50) })
  })
}
