// The voter's state from one cycle to the next. Nothing here waits or reads a clock.
import server/store
import ./plant { Plant, Values }

// The controllers count cycles from 1. Cycle 0 is the safe state that the voter starts in.
pub type Cycle = Int where 0 <= it

pub data Result { cycle: Cycle, values: Values }

pub type Voter { pub readonly plant: Plant, pub readonly latest: Result }

pub Voter is store.Row

pub fn Voter.new(plant: Plant) -> Voter {
  Voter { plant, latest: Result { cycle: 0, values: plant.safe_state() } }
}
