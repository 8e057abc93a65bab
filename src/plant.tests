import ./samples { small_plant }

fn plant_with(valve_count: Int, take pressures: List<Gauge>) -> Plant {
  valves = List.filled_by(valve_count, i => Valve { name: "v{i}", safe: :closed })
  Plant { ..small_plant(), pressures, valves }
}

test "a plant has 1 to 1,000 points, counting pressures and valves together" {
  one_gauge = small_plant().pressures
  expect plant_with(0, []).problem() is not none
  expect plant_with(1, []).problem() is none
  expect plant_with(0, one_gauge).problem() is none
  expect plant_with(999, one_gauge).problem() is none
  expect plant_with(1000, one_gauge).problem() is not none
}

test "any pressure's tolerances may change, but not the pressures themselves" {
  p = small_plant().pressures[0]
  q = Gauge { ..p, name: "q" }
  plant = plant_with(1, [p, q])
  expect plant.can_become(plant_with(1, [p, Gauge { ..q, tolerance: 9, pair_tolerance: 0 }]))

  others: List<List<Gauge>> = [
    [q, p],
    [p],
    [p, q, Gauge { ..p, name: "r" }],
    [p, Gauge { ..q, safe: 0.001 }],
  ]
  for pressures in others { expect not plant.can_become(plant_with(1, pressures)) }
  expect not plant.can_become(plant_with(0, [p, q]))
}
