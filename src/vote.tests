import ./samples { reading, small_plant }

fn voted(rules: Rules, values: Values) -> Outcome { Outcome { rules, values } }
fn safe() -> Outcome { Outcome { rules: none, values: reading(0, :closed) } }

test "three channels give the middle value and the majority, in any order" {
  (a, b, c) = (reading(50), reading(52), reading(900, :closed))
  submitted = each([a, b, c], [a, c, b], [b, a, c], [b, c, a], [c, a, b], [c, b, a])
  expect vote(small_plant(), submitted) == voted(:triple, reading(52))
}

test "three channels give the safe state if no two of them agree" {
  expect vote(small_plant(), [reading(50), reading(52.001), reading(54.002)]) == safe()
  expect vote(small_plant(), [reading(50), reading(50, :closed), reading(60)]) == safe()
}

test "two channels give the value halfway between them, rounded down" {
  expect vote(small_plant(), [reading(50), reading(51)]) == voted(:pair, reading(50.5))
  expect vote(small_plant(), [reading(0), reading(-0.001)]) == voted(:pair, reading(-0.001))
}

test "two channels are held to the tighter tolerance, and to the same valves" {
  expect vote(small_plant(), [reading(50), reading(51.001)]) == safe()
  expect vote(small_plant(), [reading(50), reading(50, :closed)]) == safe()
}

test "one channel is never enough" {
  expect vote(small_plant(), [reading(50)]) == safe()
  expect vote(small_plant(), []) == safe()
}

test "each pressure has its own tolerance, and is voted by itself" {
  var two_gauges = small_plant()
  two_gauges.pressures.push(Gauge { name: "q", tolerance: 10, pair_tolerance: 0, safe: 7 })
  submitted = [(1, 100), (3, 110), (2, 500)].map(((p, q)) => Values {
    pressures: [Pressure.units(p * 1000), Pressure.units(q * 1000)],
    valves: [:open],
  })

  expect vote(two_gauges, submitted).values.pressures == [2, 110]
  expect vote(two_gauges, submitted[..2]).values.pressures == [0, 7]
}

test "the ends of the range don't overflow" {
  (high, low) = (reading(1_000_000_000_000), reading(-1_000_000_000_000))
  expect vote(small_plant(), [high, high]) == voted(:pair, high)
  expect vote(small_plant(), [low, high, low]) == voted(:triple, low)
  expect vote(small_plant(), [low, high]) == safe()
}
