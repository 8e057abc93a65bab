// The voter's state from one cycle to the next. Nothing here waits or reads a clock.
import arrays
import server/store
import ./channel { Ballot, Channel, Cycle }
import ./plant { Plant, Values }
import ./refusal { Refusal }
import ./standing { Standing, Verdict }
import ./vote { Outcome }

pub data Result { cycle: Cycle, outcome: Outcome, verdicts: [Verdict; 3] }

// A channel's place in the voter. Its ballot is for the open cycle.
pub data Seat { standing: Standing = :healthy(0), ballot: Ballot? = none }

// The vote sees a seat only through this.
fn Seat.counted_ballot(self) -> Ballot? {
  if @standing is :healthy(_) { @ballot } else { none }
}

fn Seat.is_missing(self) -> Bool { @standing is :healthy(_) and @ballot is none }

fn Seat.owes(self, cycle: Cycle) -> Bool { @standing is :probation(_, due) and due == cycle }

fn Seat.verdict(self, plant: Plant, outcome: Outcome) -> Verdict {
  if @standing is not :healthy(_) { return :ignored }
  ballot = @ballot else return :missing
  rules = outcome.rules else return :unconfirmed
  if vote.agree(plant, rules, ballot.values, outcome.values) { :agreed } else { :outvoted }
}

pub type Voter {
  pub readonly plant: Plant,
  pub readonly latest: Result,
  counted: List<Ballot> = [],  // The ballots that `latest` was voted from.
  pub readonly seats: [Seat; 3] = [Seat {}, Seat {}, Seat {}],
}

pub Voter is store.Row

pub fn Voter.new(plant: Plant) -> Voter {
  start = Result { cycle: 0, outcome: vote.vote(plant, []), verdicts: [Verdict.missing; 3] }
  Voter { plant, latest: start }
}

// Only one cycle takes ballots at a time.
pub fn Voter.open_cycle(self) -> Cycle { @latest.cycle + 1 }

pub fn Voter.seat(self, channel: Channel) -> read Seat { @seats[Int(channel)] }

// Takes a channel's ballot, and publishes the cycle if that was the last one needed. A ballot may
// be sent again. One that comes after its cycle's result can count only toward a probation.
pub fn Voter.submit(edit self, channel: Channel, ballot: Ballot) fails Refusal {
  require @plant.fits(ballot.values)

  if ballot.cycle > @open_cycle() { fail Refusal.early }
  if @seat(channel).ballot is some(first) and first.cycle == ballot.cycle and first != ballot {
    fail Refusal.conflict
  }

  match @seat(channel).standing {
    :healthy(_) => if ballot.cycle == @open_cycle() {
      @seats[Int(channel)].ballot = ballot
      if not @seats.any(seat => seat.is_missing()) { @publish() }
    }
    :probation(clean, due) => if ballot.cycle >= due {
      @seats[Int(channel)] = @seat_on_trial(clean, due, ballot)
    }
    :excluded => {}
  }
}

// A ballot on probation is judged now if its cycle has been published, and otherwise when it is.
fn Voter.seat_on_trial(self, clean: Int, due: Cycle, ballot: Ballot) -> Seat {
  if ballot.cycle != due { return Seat { standing: :excluded } }
  if due == @open_cycle() { return Seat { standing: :probation(clean, due), ballot } }

  Seat { standing: standing.after_trial(@plant, clean, due, is_clean(@plant, ballot, @counted)) }
}

// Starts a channel's probation, or starts it over, if it has adopted exactly the latest result.
pub fn Voter.adopt(edit self, channel: Channel, cycle: Cycle, values: Values) fails Refusal {
  if @seat(channel).standing is :healthy(_) { fail Refusal.healthy }
  if cycle != @latest.cycle { fail Refusal.stale }
  if values != @latest.outcome.values { fail Refusal.mismatch }

  @seats[Int(channel)] = Seat { standing: :probation(0, @open_cycle()) }
}

// The cycle whose clock is running. That starts with its first ballot from a healthy channel, and
// runs on after the result for a channel on probation, until the next cycle's starts.
pub fn Voter.awaited_cycle(self) -> Cycle? {
  if @seats.any(seat => seat.counted_ballot() is not none) { return @open_cycle() }

  if @seats.any(seat => seat.owes(@latest.cycle)) { @latest.cycle } else { none }
}

// Stops waiting for a cycle's missing ballots, unless they've arrived since the time ran out.
pub fn Voter.time_out(edit self, cycle: Cycle) {
  if @awaited_cycle() != cycle { return }

  if cycle == @open_cycle() { @publish() }
  for edit seat in @seats {
    if seat.owes(cycle) { seat.standing = :excluded }
  }
}

fn Voter.publish(edit self) {
  cycle = @open_cycle()
  counted = @seats.filter_map(seat => seat.counted_ballot())
  outcome = vote.vote(@plant, counted.map(ballot => ballot.values))
  verdicts = arrays.map(@seats, seat => seat.verdict(@plant, outcome))
  missing_count = @seats.count(seat => seat.is_missing())

  @seats = arrays.filled_by(index => Seat {
    standing: match @seats[index].standing {
      :healthy(strikes) => standing.after_vote(@plant, strikes, verdicts[index], missing_count)
      :probation(clean, due) => match @seats[index].ballot {
        some(ballot) => standing.after_trial(@plant, clean, due, is_clean(@plant, ballot, counted))
        none => if due == cycle { :probation(clean, due) } else { :excluded }
      }
      :excluded => :excluded
    },
  })

  @latest = Result { cycle, outcome, verdicts }
  @counted = counted
}

// A ballot on probation has to agree with every healthy one by the two-channel rules. The result
// won't do instead, since it's the safe state when only one healthy channel is left.
fn is_clean(plant: Plant, ballot: Ballot, counted: [Ballot]) -> Bool {
  counted.all(other => vote.agree(plant, :pair, ballot.values, other.values))
}
