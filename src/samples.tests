// A small plant that the tests share.
import ./plant { Gauge, Plant, Position, Pressure, Valve, Values }

pub fn small_plant() -> Plant {
  Plant {
    pressures: [Gauge { name: "p", tolerance: 2, pair_tolerance: 1, safe: 0 }],
    valves: [Valve { name: "v", safe: :closed }],
    strikes_to_exclude: 2,
    probation_cycles: 2,
  }
}

pub fn reading(pressure: Pressure, valve: Position = :open) -> Values {
  Values { pressures: [pressure], valves: [valve] }
}
