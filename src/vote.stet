// The vote on one cycle's values. It knows nothing of channels or their history.
import ./plant { Gauge, Plant, Position, Pressure, Tolerance, Values }

// Two channels are held to tighter tolerances than three, since neither can be outvoted.
pub type Rules = triple | pair

// With no `rules`, no two channels agreed, and the values are the safe state.
pub data Outcome { rules: Rules?, values: Values }

// Votes on what the healthy channels submitted.
pub fn vote(plant: Plant, submitted: [Values]) -> Outcome {
  require submitted.size <= 3 and submitted.all(values => plant.fits(values))

  match submitted {
    [a, b, c] if any_two_agree(plant, a, b, c) => Outcome {
      rules: :triple,
      values: vote_on_three(a, b, c),
    }
    [a, b] if agree(plant, :pair, a, b) => Outcome { rules: :pair, values: vote_on_two(a, b) }
    else => Outcome { rules: none, values: plant.safe_state() }
  }
}

// Two sets of values agree if all of their valves match and all of their pressures are close.
pub fn agree(plant: Plant, rules: Rules, a: Values, b: Values) -> Bool {
  require plant.fits(a) and plant.fits(b)

  for index, gauge in plant.pressures {
    if (a.pressures[index] - b.pressures[index]).abs() > tolerance(gauge, rules) { return false }
  }

  a.valves == b.valves
}

fn tolerance(gauge: Gauge, rules: Rules) -> Tolerance {
  match rules {
    :triple => gauge.tolerance
    :pair => gauge.pair_tolerance
  }
}

fn any_two_agree(plant: Plant, a: Values, b: Values, c: Values) -> Bool {
  agree(plant, :triple, a, b) or agree(plant, :triple, a, c) or agree(plant, :triple, b, c)
}

fn vote_on_three(a: Values, b: Values, c: Values) -> Values {
  Values {
    pressures: List.filled_by(a.pressures.size, i => {
      middle(a.pressures[i], b.pressures[i], c.pressures[i])
    }),
    valves: List.filled_by(a.valves.size, i => majority(a.valves[i], b.valves[i], c.valves[i])),
  }
}

// The two are known to agree, so their valves are the same.
fn vote_on_two(a: Values, b: Values) -> Values {
  Values {
    pressures: List.filled_by(a.pressures.size, i => halfway(a.pressures[i], b.pressures[i])),
    valves: a.valves,
  }
}

fn middle(a: Pressure, b: Pressure, c: Pressure) -> Pressure { max(min(a, b), min(max(a, b), c)) }

fn halfway(a: Pressure, b: Pressure) -> Pressure { (a + b).div(2, :floor) }

fn majority(a: Position, b: Position, c: Position) -> Position {
  if a == b { a } else { c }
}
