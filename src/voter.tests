import ./plant { Pressure }
import ./samples { reading, small_plant }
import ./standing { Standing }

fn Voter.send(edit self, channel: Channel, cycle: Cycle, pressure: Pressure) {
  @submit(channel, Ballot { cycle, values: reading(pressure) })
}

test "a channel may repeat its ballot, but not change it" {
  var voter = Voter(small_plant())
  voter.send(:a, 1, 50)
  voter.send(:a, 1, 50)
  expect voter.send(:a, 1, 70) fails :conflict
  voter.send(:b, 1, 49)
  expect voter.latest.cycle == 0

  voter.send(:c, 1, 51)
  expect voter.latest.outcome.values == reading(50)
}

test "values for an earlier or a later cycle stay out of the open one" {
  var voter = Voter(small_plant())
  for channel in Channel.all { voter.send(channel, 1, 50) }

  voter.send(:a, 2, 60)
  voter.send(:b, 1, 60)
  expect voter.send(:c, 3, 60) fails :early
  expect voter.seat(:b).ballot is none and voter.seat(:c).ballot is none
}

test "a timeout ends only the cycle that it was set for" {
  var voter = Voter(small_plant())
  voter.time_out(1)
  expect voter.latest.cycle == 0

  for channel in Channel.all { voter.send(channel, 1, 50) }
  voter.send(:a, 2, 50)
  voter.time_out(1)
  expect voter.latest.cycle == 1

  voter.time_out(2)
  expect voter.latest.cycle == 2
}

// Runs the open cycle to its end. A channel whose pressure is none stays silent.
fn Voter.run_cycle(edit self, a: Pressure?, b: Pressure?, c: Pressure?) {
  cycle = @open_cycle()
  for index, pressure in [a, b, c] { @send(Channel.all[index], cycle, pressure else continue) }
  @time_out(cycle)
}

fn Voter.standings(self) -> List<Standing> { @seats.map(seat => seat.standing) }

test "a glitch is forgiven, but a channel that's wrong two cycles in three is excluded" {
  var voter = Voter(Plant { ..small_plant(), strikes_to_exclude: 3 })
  for (pressure, expected) in [
    (Pressure(90), Standing.healthy(1)),
    (50, :healthy(0)),
    (90, :healthy(1)),
    (90, :healthy(2)),
    (50, :healthy(1)),
    (90, :healthy(2)),
    (90, :excluded),
    (50, :excluded),
  ] {
    voter.run_cycle(50, pressure, 50)
    expect voter.standings() == [:healthy(0), expected, :healthy(0)]
  }
}

test "silent channels are excluded one at a time, and the last one gets the safe state" {
  var voter = Voter(small_plant())
  for _ in 0..2 { voter.run_cycle(50, 50, none) }
  for _ in 0..2 { voter.run_cycle(50, none, 50) }
  expect voter.standings() == [:healthy(0), :excluded, :excluded]

  voter.run_cycle(50, 50, 50)
  expect voter.latest.outcome == Outcome { rules: none, values: reading(0, :closed) }
}

test "nobody is blamed when there's no telling who is wrong" {
  var voter = Voter(small_plant())
  for _ in 0..5 { voter.run_cycle(10, 20, 30) }
  for _ in 0..5 { voter.run_cycle(10, none, none) }
  expect voter.standings() == [:healthy(0), :healthy(0), :healthy(0)]

  for _ in 0..2 { voter.run_cycle(50, 50, 90) }
  for _ in 0..5 { voter.run_cycle(50, 90, 50) }
  expect voter.standings() == [:healthy(0), :healthy(0), :excluded]
}

fn Voter.adopt_latest(edit self, channel: Channel) {
  @adopt(channel, @latest.cycle, @latest.outcome.values)
}

// C has had the first of its two clean cycles, and cycle 4 is open.
fn halfway_through_probation() -> Voter {
  var voter = Voter(small_plant())
  for _ in 0..2 { voter.run_cycle(50, 50, 90) }
  voter.adopt_latest(:c)
  voter.run_cycle(50, 50, 50)
  expect voter.seat(:c).standing == :probation(1, 4)
  voter
}

test "a probation's cycle has to agree with both healthy channels by the two-channel rules" {
  var voter = halfway_through_probation()
  (pressure, expected) =
    each((Pressure(51), Standing.healthy(0)), (Pressure(51.001), Standing.excluded))
  is_before_result = each(true, false)
  if is_before_result { voter.send(:c, 4, pressure) }
  voter.send(:a, 4, 50)
  voter.send(:b, 4, 51)
  if not is_before_result { voter.send(:c, 4, pressure) }
  expect voter.seat(:c).standing == expected
}

test "a probation fails if a cycle is skipped, or isn't in by the next result" {
  var voter = halfway_through_probation()
  for channel in [Channel.a, :b] { voter.send(channel, 4, 50) }
  for channel in each([Channel.a, :b][..], [Channel.c][..]) { voter.send(channel, 5, 50) }
  expect voter.seat(:c).standing == :excluded
}

test "a timeout that spares a probation publishes the same result, and a later one excludes it" {
  var voter = halfway_through_probation(), unspared = halfway_through_probation()
  voter.send(:a, 4, 50)
  voter.time_out(4, spared: Channel.all)
  unspared.run_cycle(50, none, none)
  expect voter.latest == unspared.latest
  expect voter.standings() == [:healthy(0), :healthy(1), :probation(1, 4)]

  voter.time_out(4)
  expect voter.standings() == unspared.standings()
}

test "repeating a clean cycle doesn't shorten a probation, and adopting again starts it over" {
  var voter = halfway_through_probation()
  voter.send(:c, 3, 50)
  expect voter.seat(:c).standing == :probation(1, 4)
  voter.adopt_latest(:c)
  expect voter.seat(:c).standing == :probation(0, 4)
}

test "with one healthy channel left, another can still earn its way back" {
  var voter = Voter(small_plant())
  for _ in 0..2 { voter.run_cycle(50, 50, none) }
  for _ in 0..2 { voter.run_cycle(50, none, none) }
  voter.adopt_latest(:b)
  for cycle in 5..=6 {
    for channel in [Channel.a, :b] { voter.send(channel, cycle, 50) }
    expect voter.latest.outcome.rules is none
  }

  voter.run_cycle(50, 51, none)
  expect voter.latest.outcome == Outcome { rules: :pair, values: reading(50.5) }
}

// No channel is healthy, and these have just begun their probations.
fn vouching(channels: [Channel]) -> Voter {
  var voter = Voter(small_plant())
  for channel in Channel.all { voter.remove(channel) }
  for channel in Channel.all { voter.restore(channel) }
  for channel in channels { voter.adopt_latest(channel) }
  voter
}

test "a channel is vouched for only if it agrees with every other that submitted" {
  var voter = vouching(Channel.all)
  (c, expected): (Pressure?, List<Standing>) = each(
    (50.5, [:probation(1, 2), :probation(1, 2), :probation(1, 2)]),
    (51.001, [:excluded, :probation(1, 2), :excluded]),
    (90, [:excluded, :excluded, :excluded]),
    (none, [:probation(1, 2), :probation(1, 2), :excluded]),
  )
  voter.run_cycle(50, 51, c)
  expect voter.standings() == expected
}

test "a lone probation waits for a second, and removing a third that's silent ends the wait" {
  var voter = vouching([:a])
  voter.send(:a, 1, 50)
  for channel in [Channel.b, :c] { voter.adopt_latest(channel) }
  voter.send(:b, 1, 50)
  expect voter.latest.cycle == 0

  voter.remove(:c)
  expect voter.standings() == [:probation(1, 2), :probation(1, 2), :out]
}

test "once a channel has been vouched for in full, it alone judges the others" {
  var voter = vouching([:a, :b])
  voter.run_cycle(50, 50, none)
  for channel in [Channel.b, :c] { voter.adopt_latest(channel) }
  voter.run_cycle(50, 50, 50)
  expect voter.standings() == [:healthy(0), :probation(1, 3), :probation(1, 3)]

  voter.run_cycle(50, 50, 90)
  expect voter.standings() == [:healthy(0), :healthy(0), :excluded]
}
