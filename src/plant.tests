import ./samples { small_plant }

fn plant_with(valve_count: Int, take pressures: List<Gauge>) -> Plant {
  valves = List.filled_by(valve_count, i => Valve { name: "v{i}", safe: :closed })
  Plant { ..small_plant(), pressures, valves }
}

test "a plant has 1 to 1,000 points, counting pressures and valves together" {
  one_gauge = small_plant().pressures
  expect plant_with(0, []).problem() is not none
  expect plant_with(1, []).problem() is none
  expect plant_with(0, one_gauge).problem() is none
  expect plant_with(999, one_gauge).problem() is none
  expect plant_with(1000, one_gauge).problem() is not none
}
