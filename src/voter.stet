// The voter's state from one cycle to the next. Nothing here waits or reads a clock.
import server/store
import ./channel { Channel }
import ./plant { Plant, Values }
import ./refusal { Refusal }
import ./vote { Outcome }

// The controllers count cycles from 1. Cycle 0 is the safe state that the voter starts in.
pub type Cycle = Int where 0 <= it

// One channel's values for one cycle.
pub data Ballot { cycle: Cycle, values: Values }

pub data Result { cycle: Cycle, outcome: Outcome }

// A channel's place in the voter. Its ballot is for the open cycle.
pub data Seat { ballot: Ballot? = none }

pub type Voter {
  pub readonly plant: Plant,
  pub readonly latest: Result,
  pub readonly seats: [Seat; 3] = [Seat {}, Seat {}, Seat {}],
}

pub Voter is store.Row

pub fn Voter.new(plant: Plant) -> Voter {
  Voter { plant, latest: Result { cycle: 0, outcome: vote.vote(plant, []) } }
}

// Only one cycle takes ballots at a time.
pub fn Voter.open_cycle(self) -> Cycle { @latest.cycle + 1 }

pub fn Voter.seat(self, channel: Channel) -> read Seat { @seats[Int(channel)] }

// Takes a channel's ballot, and publishes the cycle if that was the last one needed. A ballot may
// be sent again, and one that comes after its cycle's result is ignored.
pub fn Voter.submit(edit self, channel: Channel, ballot: Ballot) fails Refusal {
  require @plant.fits(ballot.values)

  if ballot.cycle > @open_cycle() { fail Refusal.early }
  if ballot.cycle < @open_cycle() { return }
  if @seat(channel).ballot is some(first) and first != ballot { fail Refusal.conflict }

  @seats[Int(channel)].ballot = ballot
  if @seats.all(seat => seat.ballot is not none) { @publish() }
}

// The cycle whose clock is running. That starts with its first ballot.
pub fn Voter.awaited_cycle(self) -> Cycle? {
  if @seats.any(seat => seat.ballot is not none) { @open_cycle() } else { none }
}

// Stops waiting for a cycle's missing ballots, unless they've arrived since the time ran out.
pub fn Voter.time_out(edit self, cycle: Cycle) {
  if @awaited_cycle() == cycle { @publish() }
}

fn Voter.publish(edit self) {
  submitted = @seats.filter_map(seat => seat.ballot?.values)
  @latest = Result { cycle: @open_cycle(), outcome: vote.vote(@plant, submitted) }
  for edit seat in @seats { seat.ballot = none }
}
