// The three controllers' channels, and what they submit.
import ./plant { Values }

pub table Channel | label: Str {
  a               | "A"
  b               | "B"
  c               | "C"
}

pub fn with_label(label: Str) -> Channel? {
  claim (result == :a) == (label == "A")
  claim (result == :b) == (label == "B")
  claim (result == :c) == (label == "C")

  Channel.all.first_where(each => each.label == label)
}

// The controllers count cycles from 1. Cycle 0 is the safe state that the voter starts in.
pub type Cycle = Int where 0 <= it

// This is the only way that a step of the voter can panic. At a cycle each microsecond, it would
// take 290,000 years.
pub fn next_cycle(cycle: Cycle) -> Cycle {
  cycle.checked_add(1) else panic("the cycle numbers have run out")
}

// One channel's values for one cycle.
pub data Ballot { cycle: Cycle, values: Values }
