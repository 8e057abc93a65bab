import ./plant { Pressure }
import ./samples { reading, small_plant }

fn Voter.send(edit self, channel: Channel, cycle: Cycle, pressure: Pressure) {
  @submit(channel, Ballot { cycle, values: reading(pressure) })
}

test "a channel may repeat its ballot, but not change it" {
  var voter = Voter(small_plant())
  voter.send(:a, 1, 50)
  voter.send(:a, 1, 50)
  expect voter.send(:a, 1, 70) fails :conflict
  voter.send(:b, 1, 49)
  expect voter.latest.cycle == 0

  voter.send(:c, 1, 51)
  expect voter.latest.outcome.values == reading(50)
}

test "values for an earlier or a later cycle stay out of the open one" {
  var voter = Voter(small_plant())
  for channel in Channel.all { voter.send(channel, 1, 50) }

  voter.send(:a, 2, 60)
  voter.send(:b, 1, 60)
  expect voter.send(:c, 3, 60) fails :early
  expect voter.seat(:b).ballot is none and voter.seat(:c).ballot is none
}

test "a timeout ends only the cycle that it was set for" {
  var voter = Voter(small_plant())
  voter.time_out(1)
  expect voter.latest.cycle == 0

  for channel in Channel.all { voter.send(channel, 1, 50) }
  voter.send(:a, 2, 50)
  voter.time_out(1)
  expect voter.latest.cycle == 1

  voter.time_out(2)
  expect voter.latest.cycle == 2
}
