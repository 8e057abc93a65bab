// The voter's state from one cycle to the next. Nothing here waits or reads a clock.
import arrays
import server/store
import ./channel { Channel }
import ./plant { Plant, Values }
import ./refusal { Refusal }
import ./standing { Standing, Verdict }
import ./vote { Outcome }

// The controllers count cycles from 1. Cycle 0 is the safe state that the voter starts in.
pub type Cycle = Int where 0 <= it

// One channel's values for one cycle.
pub data Ballot { cycle: Cycle, values: Values }

pub data Result { cycle: Cycle, outcome: Outcome, verdicts: [Verdict; 3] }

// A channel's place in the voter. Its ballot is for the open cycle.
pub data Seat { standing: Standing = :healthy(0), ballot: Ballot? = none }

// The vote sees a seat only through this.
fn Seat.counted_values(self) -> Values? {
  if @standing is :healthy(_) { @ballot?.values } else { none }
}

fn Seat.is_missing(self) -> Bool { @standing is :healthy(_) and @ballot is none }

fn Seat.verdict(self, plant: Plant, outcome: Outcome) -> Verdict {
  if @standing is not :healthy(_) { return :ignored }
  ballot = @ballot else return :missing
  rules = outcome.rules else return :unconfirmed
  if vote.agree(plant, rules, ballot.values, outcome.values) { :agreed } else { :outvoted }
}

pub type Voter {
  pub readonly plant: Plant,
  pub readonly latest: Result,
  pub readonly seats: [Seat; 3] = [Seat {}, Seat {}, Seat {}],
}

pub Voter is store.Row

pub fn Voter.new(plant: Plant) -> Voter {
  start = Result { cycle: 0, outcome: vote.vote(plant, []), verdicts: [Verdict.missing; 3] }
  Voter { plant, latest: start }
}

// Only one cycle takes ballots at a time.
pub fn Voter.open_cycle(self) -> Cycle { @latest.cycle + 1 }

pub fn Voter.seat(self, channel: Channel) -> read Seat { @seats[Int(channel)] }

// Takes a channel's ballot, and publishes the cycle if that was the last one needed. A ballot may
// be sent again. It's ignored if it comes after its cycle's result, or from an excluded channel.
pub fn Voter.submit(edit self, channel: Channel, ballot: Ballot) fails Refusal {
  require @plant.fits(ballot.values)

  if ballot.cycle > @open_cycle() { fail Refusal.early }
  if ballot.cycle < @open_cycle() or @seat(channel).standing is :excluded { return }
  if @seat(channel).ballot is some(first) and first != ballot { fail Refusal.conflict }

  @seats[Int(channel)].ballot = ballot
  if not @seats.any(seat => seat.is_missing()) { @publish() }
}

// The cycle whose clock is running. That starts with its first ballot from a healthy channel.
pub fn Voter.awaited_cycle(self) -> Cycle? {
  if @seats.any(seat => seat.counted_values() is not none) { @open_cycle() } else { none }
}

// Stops waiting for a cycle's missing ballots, unless they've arrived since the time ran out.
pub fn Voter.time_out(edit self, cycle: Cycle) {
  if @awaited_cycle() == cycle { @publish() }
}

fn Voter.publish(edit self) {
  outcome = vote.vote(@plant, @seats.filter_map(seat => seat.counted_values()))
  verdicts = arrays.map(@seats, seat => seat.verdict(@plant, outcome))
  missing_count = @seats.count(seat => seat.is_missing())

  @latest = Result { cycle: @open_cycle(), outcome, verdicts }
  @seats = arrays.filled_by(index => Seat {
    standing: match @seats[index].standing {
      :healthy(strikes) => standing.after_vote(@plant, strikes, verdicts[index], missing_count)
      :excluded => :excluded
    },
  })
}
