// The vote on one cycle's values. It knows nothing of channels or their history.
import ./plant { Gauge, Plant, Position, Pressure, Tolerance, Values }

// Two channels are held to tighter tolerances than three, since neither can be outvoted.
pub type Rules = triple | pair

// With no `rules`, no two channels agreed, and the values are the safe state.
pub data Outcome { rules: Rules?, values: Values }

// Votes on what the healthy channels submitted.
pub fn vote(plant: Plant, submitted: [Values]) -> Outcome {
  require submitted.size <= 3 and submitted.all(values => plant.fits(values))
  claim plant.fits(result.values)

  // **Agreement.** The answer is voted exactly when two channels agree, and is otherwise safe.
  claim result.rules == rules_met(plant, submitted)
  claim if result.rules is none { is_safe_state(plant, result.values) }

  // **Three channels** give each pressure's middle value, and each valve's majority.
  claim if result.rules == :triple {
    is_middle_and_majority(result.values, submitted[0], submitted[1], submitted[2])
  }

  // **Two channels** give the value halfway between them, rounded down.
  claim if result.rules == :pair { is_halfway(result.values, submitted[0], submitted[1]) }

  // The saved voter is held to this much, since its tolerances may have changed since the vote.
  claim gives(plant, result.rules, submitted, result.values)

  // **One bad channel.** Whatever the third says, a voted answer lies between any two channels.
  claim if result.rules is not none {
    every i in 0..submitted.size {
      every j in 0..i { lies_between(result.values, submitted[i], submitted[j]) }
    }
  }

  // Two channels that agree with each other are never the ones who are outvoted.
  claim if result.rules is some(rules) {
    every i in 0..submitted.size {
      every j in 0..submitted.size {
        if i != j and in_agreement(plant, rules, submitted[i], submitted[j]) {
          in_agreement(plant, rules, submitted[i], result.values)
        }
      }
    }
  }

  match submitted {
    [a, b, c] if any_two_agree(plant, a, b, c) => Outcome {
      rules: :triple,
      values: vote_on_three(a, b, c),
    }
    [a, b] if agree(plant, :pair, a, b) => Outcome { rules: :pair, values: vote_on_two(a, b) }
    else => Outcome { rules: none, values: plant.safe_state() }
  }
}

// Whether these are the values that a vote by `rules` gives. That doesn't depend on the tolerances,
// which only decide whether there's a vote.
pub fn gives(plant: Plant, rules: Rules?, submitted: [Values], values: Values) -> Bool {
  require submitted.all(each => plant.fits(each))

  match submitted {
    _ if rules is none => values == plant.safe_state()
    [a, b, c] => rules == :triple and values == vote_on_three(a, b, c)
    [a, b] => rules == :pair and values == vote_on_two(a, b)
    else => false
  }
}

// Two sets of values agree if all of their valves match and all of their pressures are close.
pub fn agree(plant: Plant, rules: Rules, a: Values, b: Values) -> Bool {
  require plant.fits(a) and plant.fits(b)
  claim result == in_agreement(plant, rules, a, b)

  for index, gauge in plant.pressures {
    if (a.pressures[index] - b.pressures[index]).abs() > tolerance(gauge, rules) { return false }
  }

  a.valves == b.valves
}

fn tolerance(gauge: Gauge, rules: Rules) -> Tolerance {
  match rules {
    :triple => gauge.tolerance
    :pair => gauge.pair_tolerance
  }
}

fn any_two_agree(plant: Plant, a: Values, b: Values, c: Values) -> Bool {
  agree(plant, :triple, a, b) or agree(plant, :triple, a, c) or agree(plant, :triple, b, c)
}

fn vote_on_three(a: Values, b: Values, c: Values) -> Values {
  Values {
    pressures: List.filled_by(a.pressures.size, i => {
      middle(a.pressures[i], b.pressures[i], c.pressures[i])
    }),
    valves: List.filled_by(a.valves.size, i => majority(a.valves[i], b.valves[i], c.valves[i])),
  }
}

// The two are known to agree, so their valves are the same.
fn vote_on_two(a: Values, b: Values) -> Values {
  Values {
    pressures: List.filled_by(a.pressures.size, i => halfway(a.pressures[i], b.pressures[i])),
    valves: a.valves,
  }
}

fn middle(a: Pressure, b: Pressure, c: Pressure) -> Pressure { max(min(a, b), min(max(a, b), c)) }

fn halfway(a: Pressure, b: Pressure) -> Pressure { (a + b).div(2, :floor) }

fn majority(a: Position, b: Position, c: Position) -> Position {
  if a == b { a } else { c }
}

// ## The terms that the claims use

pub spec fn in_agreement(plant: Plant, rules: Rules, a: Values, b: Values) -> Bool {
  plant.fits(a) and plant.fits(b) and a.valves == b.valves and every i, gauge in plant.pressures {
    limit = if rules is :pair { gauge.pair_tolerance.units } else { gauge.tolerance.units }
    -limit <= a.pressures[i].units - b.pressures[i].units <= limit
  }
}

// The rules under which two of these channels agree, if there are any.
pub spec fn rules_met(plant: Plant, submitted: [Values]) -> Rules? {
  rules: Rules = if submitted.size == 3 { :triple } else { :pair }
  two_agree = any i in 0..submitted.size {
    any j in 0..i { in_agreement(plant, rules, submitted[j], submitted[i]) }
  }

  if two_agree { rules } else { none }
}

pub spec fn is_safe_state(plant: Plant, values: Values) -> Bool {
  plant.fits(values)
    and (every i, gauge in plant.pressures { values.pressures[i] == gauge.safe })
    and (every i, valve in plant.valves { values.valves[i] == valve.safe })
}

spec fn is_middle_and_majority(voted: Values, a: Values, b: Values, c: Values) -> Bool {
  are_middle = every i, pressure in voted.pressures {
    (x, y, z) = (a.pressures[i].units, b.pressures[i].units, c.pressures[i].units)
    pressure.units == x + y + z - min(x, min(y, z)) - max(x, max(y, z))
  }

  are_middle and every i, position in voted.valves {
    [a.valves[i], b.valves[i], c.valves[i]].count(each => each == position) >= 2
  }
}

spec fn is_halfway(voted: Values, a: Values, b: Values) -> Bool {
  voted.valves == a.valves and every i, pressure in voted.pressures {
    0 <= a.pressures[i].units + b.pressures[i].units - 2 * pressure.units <= 1
  }
}

spec fn lies_between(voted: Values, a: Values, b: Values) -> Bool {
  pressures_do = every i, pressure in voted.pressures {
    min(a.pressures[i], b.pressures[i]) <= pressure <= max(a.pressures[i], b.pressures[i])
  }

  pressures_do
    and every i, position in voted.valves { position == a.valves[i] or position == b.valves[i] }
}
