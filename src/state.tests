// These tests break the store's rules on purpose, which the voter never does.
import ./channel { Ballot, Channel }
import ./plant { Gauge }
import ./samples { reading, small_plant }

fn publish_next(edit voter: Voter) {
  ballot = Ballot { cycle: voter.open_cycle(), values: reading(50) }
  for channel in Channel.all {
    voter.submit(channel, ballot) catch _ { panic("it's a good ballot") }
  }
}

// Publishes the next cycle without saving its result, and returns that.
fn State.publish_unsaved(edit self) -> Result {
  edit current = @voter else panic("the voter is set up")
  publish_next(edit current)
  current.latest
}

// Returns the rule that an edit breaks, in a store that has published `cycle_count` cycles.
fn broken_rule(cycle_count: Int, make_edit: fn(edit State)) -> Text? {
  var before = State {}
  expect before.set_up(small_plant())
  for _ in 0..cycle_count { before.edit_voter(publish_next) }

  var after = copy before, tx = saved_state.fake_tx("", Moment.epoch())
  make_edit(edit after)
  saved_state.run_rules(before, after, edit tx)
  if tx.broken_rule is some(rule) { "{rule}" } else { none }
}

test "a result can be added, but not changed or removed" {
  rule = "a published result is never changed or removed"
  expect broken_rule(0, state => state.edit_voter(publish_next)) is none
  expect broken_rule(0, state => state.results.remove(0)) == rule
  expect broken_rule(0, state => {
    _ = state.results.update(0, result => { result.outcome.values = reading(50) })
  }) == rule
}

test "a result can't be published without being saved" {
  expect broken_rule(1, state => { _ = state.publish_unsaved() })
    == "a result is saved in the change that publishes it"
}

test "a result can't be made up, altered or put under another number" {
  rule = "a result is saved as published, under its cycle"
  expect broken_rule(0, state => state.results.insert(1, state.current().latest)) == rule
  expect broken_rule(1, state => {
    result = state.publish_unsaved()
    state.results.insert(3, result)
  }) == rule

  expect broken_rule(1, state => {
    result = state.publish_unsaved()
    state.results.insert(2, Result { ..result, verdicts: [:agreed, :agreed, :outvoted] })
  }) == rule
}

test "the voter can't be removed, started over, given another plant or taken past a result" {
  rule = "the run goes on a cycle at a time"
  other_plant = Plant { ..small_plant(), probation_cycles: 1 }
  expect broken_rule(1, state => { state.voter = none }) == rule
  expect broken_rule(1, state => { state.voter = Voter(small_plant()) }) == rule
  expect broken_rule(0, state => { state.voter = Voter(other_plant) }) == rule
  expect broken_rule(1, state => state.edit_voter(voter => {
    publish_next(edit voter)
    publish_next(edit voter)
  })) == rule
}

test "a change that retunes the plant can do nothing else to the run" {
  rule = "the run goes on a cycle at a time"
  wider = Plant {
    ..small_plant(),
    pressures: [Gauge { ..small_plant().pressures[0], tolerance: 3 }],
  }

  expect broken_rule(1, state => { expect state.set_up(wider) }) is none
  expect broken_rule(1, state => {
    expect state.set_up(wider)
    state.edit_voter(publish_next)
  }) == rule

  expect broken_rule(1, state => {
    expect state.set_up(wider)
    state.edit_voter(voter => voter.remove(:a))
  }) == rule
}

test "a change that switches the latch off can't end a trip" {
  var before = State {}
  expect before.set_up(Plant { ..small_plant(), latch: true })
  before.edit_voter(voter => {
    voter.submit(:a, Ballot { cycle: 1, values: reading(50) })
    voter.time_out(1)
  })

  before.edit_voter(publish_next)
  var after = copy before, tx = saved_state.fake_tx("", Moment.epoch())
  expect after.set_up(small_plant())
  after.edit_voter(voter => voter.reset(1))
  saved_state.run_rules(before, after, edit tx)
  expect tx.broken_rule is some(rule) and "{rule}" == "the run goes on a cycle at a time"
}
