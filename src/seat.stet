// A channel's place in the voter, and what a cycle's vote does to it.
import ./channel { Ballot, Cycle }
import ./plant { Plant }
import ./standing { Standing, Verdict }
import ./vote { Outcome }

// The ballot is for the open cycle.
pub data Seat { standing: Standing = :healthy(0), ballot: Ballot? = none }

// A cycle's vote: the healthy channels' ballots, how many of theirs were missing, and the outcome.
// If none was healthy, `vouching` has the ballots of the channels on probation.
pub data Tally {
  cycle: Cycle,
  ballots: List<Ballot>,
  missing_count: Int,
  outcome: Outcome,
  vouching: List<Ballot>?,
}

// The vote sees a seat only through this.
pub fn Seat.counted_ballot(self) -> Ballot? {
  if @standing is :healthy(_) { @ballot } else { none }
}

pub fn Seat.trial_ballot(self) -> Ballot? {
  if @standing is :probation(_, _) { @ballot } else { none }
}

pub fn Seat.is_missing(self) -> Bool { @standing is :healthy(_) and @ballot is none }

pub fn Seat.fits(self, plant: Plant) -> Bool {
  if @ballot is some(ballot) { plant.fits(ballot.values) } else { true }
}

pub fn Seat.owes(self, cycle: Cycle) -> Bool { @standing is :probation(_, due) and due == cycle }

pub fn Seat.verdict(self, plant: Plant, outcome: Outcome) -> Verdict {
  require @fits(plant) and plant.fits(outcome.values)

  if @standing is not :healthy(_) { return :ignored }
  ballot = @ballot else return :missing
  rules = outcome.rules else return :unconfirmed
  if vote.agree(plant, rules, ballot.values, outcome.values) { :agreed } else { :outvoted }
}

pub inline fn Seat.standing_after(self, plant: Plant, tally: Tally) -> Standing {
  match @standing {
    :healthy(strikes) =>
      standing.after_vote(plant, strikes, @verdict(plant, tally.outcome), tally.missing_count)
    :probation(clean, due) => match @ballot {
      some(ballot) => standing.after_trial(plant, clean, due, tally.confirms(plant, ballot))
      // It may yet come in time.
      none if due == tally.cycle and tally.vouching is none => @standing
      none => :excluded
    }
    :excluded | :out => @standing
  }
}

// The ballot is itself among those that vouch, so it takes two of them.
pub fn Tally.confirms(self, plant: Plant, ballot: Ballot) -> Bool {
  peers = @vouching else return is_clean(plant, ballot, @ballots)
  peers.size >= 2 and is_clean(plant, ballot, peers)
}

// A ballot on probation has to agree with every healthy one by the two-channel rules. The outcome
// won't do instead, since it's the safe state when only one healthy channel is left.
pub fn is_clean(plant: Plant, ballot: Ballot, counted: [Ballot]) -> Bool {
  require plant.fits(ballot.values) and counted.all(other => plant.fits(other.values))

  counted.all(other => vote.agree(plant, :pair, ballot.values, other.values))
}
