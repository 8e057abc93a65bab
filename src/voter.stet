// The voter's state from one cycle to the next. Nothing here waits or reads a clock.
import arrays
import server/store
import ./channel { Ballot, Channel, Cycle }
import ./plant { Plant, Values }
import ./refusal { Refusal }
import ./seat { Seat, Tally }
import ./standing { Verdict }
import ./vote { Outcome }

pub data Result { cycle: Cycle, outcome: Outcome, verdicts: [Verdict; 3] }

pub type Voter {
  pub readonly plant: Plant,
  pub readonly latest: Result,
  counted: List<Ballot> = [],  // The ballots that `latest` was voted from.
  pub readonly seats: [Seat; 3] = [Seat {}, Seat {}, Seat {}],
}
  // **Cycles.** Waiting ballots are for the open cycle, and a result is the vote on its own
  // cycle's.
  claim every seat in @seats {
    if seat.ballot is some(ballot) {
      ballot.cycle - 1 == @latest.cycle and @plant.fits(ballot.values)
    }
  }
  claim @counted.size <= 3
  claim every ballot in @counted { ballot.cycle == @latest.cycle and @plant.fits(ballot.values) }
  claim @latest.outcome == vote.vote(@plant, @counted.map(ballot => ballot.values))

  // **Results.** The latest result only ever gives way to the next cycle's.
  claim every method {
    @latest == old @latest or @latest.cycle == old @latest.cycle + 1
  }
  claim every method { @plant == old @plant }

pub Voter is store.Row

pub fn Voter.new(plant: Plant) -> Voter {
  start = Result { cycle: 0, outcome: vote.vote(plant, []), verdicts: [Verdict.missing; 3] }
  Voter { plant, latest: start }
}

// Only one cycle takes ballots at a time.
pub fn Voter.open_cycle(self) -> Cycle { @latest.cycle + 1 }

pub fn Voter.seat(self, channel: Channel) -> read Seat { @seats[Int(channel)] }

// Takes a channel's ballot, and publishes the cycle if that was the last one needed. A ballot may
// be sent again. One that comes after its cycle's result can count only toward a probation.
pub fn Voter.submit(edit self, channel: Channel, ballot: Ballot) fails Refusal {
  require @plant.fits(ballot.values)
  claim if fails { identical(self, old self) }

  // A cycle is published as soon as its last healthy channel submits, from the healthy ballots.
  spec seats = with_ballot(old @seats, channel, ballot)
  spec completes_cycle = succeeds
    and ballot.cycle == old @open_cycle()
    and old @seat(channel).standing is :healthy(_)
    and every seat in seats {
      if seat.standing is :healthy(_) { seat.ballot is not none }
    }

  claim (@latest.cycle != old @latest.cycle) == completes_cycle
  claim if completes_cycle { @counted == healthy_ballots(seats) }

  if ballot.cycle > @open_cycle() { fail Refusal.early }
  if @seat(channel).ballot is some(first) and first.cycle == ballot.cycle and first != ballot {
    fail Refusal.conflict
  }

  match @seat(channel).standing {
    :healthy(_) => if ballot.cycle == @open_cycle() {
      @seats[Int(channel)].ballot = ballot
      if not @seats.any(seat => seat.is_missing()) { @publish() }
    }
    :probation(clean, due) => if ballot.cycle >= due {
      @seats[Int(channel)] = @seat_on_trial(clean, due, ballot)
    }
    :excluded => {}
  }
}

// A ballot on probation is judged now if its cycle has been published, and otherwise when it is.
fn Voter.seat_on_trial(self, clean: Int, due: Cycle, ballot: Ballot) -> Seat {
  if ballot.cycle != due { return Seat { standing: :excluded } }
  if due == @open_cycle() { return Seat { standing: :probation(clean, due), ballot } }

  Seat {
    standing: standing.after_trial(@plant, clean, due, seat.is_clean(@plant, ballot, @counted)),
  }
}

// Starts a channel's probation, or starts it over, if it has adopted exactly the latest result.
pub fn Voter.adopt(edit self, channel: Channel, cycle: Cycle, values: Values) fails Refusal {
  if @seat(channel).standing is :healthy(_) { fail Refusal.healthy }
  if cycle != @latest.cycle { fail Refusal.stale }
  if values != @latest.outcome.values { fail Refusal.mismatch }

  @seats[Int(channel)] = Seat { standing: :probation(0, @open_cycle()) }
}

// The cycle whose clock is running. That starts with its first ballot from a healthy channel, and
// runs on after the result for a channel on probation, until the next cycle's starts.
pub fn Voter.awaited_cycle(self) -> Cycle? {
  if @seats.any(seat => seat.counted_ballot() is not none) { return @open_cycle() }

  if @seats.any(seat => seat.owes(@latest.cycle)) { @latest.cycle } else { none }
}

// Stops waiting for a cycle's missing ballots, unless they've arrived since the time ran out.
pub fn Voter.time_out(edit self, cycle: Cycle) {
  // A timeout publishes the open cycle if any healthy channel has submitted, from just those.
  spec ballots = healthy_ballots(old @seats)
  spec publishes = cycle == old @open_cycle() and ballots.size > 0
  claim (@latest.cycle != old @latest.cycle) == publishes
  claim if publishes { @counted == ballots }

  if @awaited_cycle() != cycle { return }

  if cycle == @open_cycle() { @publish() }
  for edit seat in @seats {
    if seat.owes(cycle) { seat.standing = :excluded }
  }
}

fn Voter.publish(edit self) {
  tally = take_tally(@plant, @open_cycle(), @seats)
  verdicts = arrays.map(@seats, seat => seat.verdict(@plant, tally.outcome))
  @seats = arrays.map(@seats, seat => Seat { standing: seat.standing_after(@plant, tally) })
  @latest = Result { cycle: tally.cycle, outcome: tally.outcome, verdicts }
  @counted = tally.ballots
}

fn take_tally(plant: Plant, cycle: Cycle, seats: [Seat; 3]) -> Tally {
  ballots = seats.filter_map(seat => seat.counted_ballot())
  Tally {
    cycle,
    ballots,
    missing_count: seats.count(seat => seat.is_missing()),
    outcome: vote.vote(plant, ballots.map(ballot => ballot.values)),
  }
}

// ## The terms that the claims use

spec fn healthy_ballots(seats: [Seat]) -> [Ballot] {
  seats.filter_map(seat => if seat.standing is :healthy(_) { seat.ballot } else { none })
}

spec fn with_ballot(seats: [Seat; 3], channel: Channel, ballot: Ballot) -> [Seat; 3] {
  var changed = seats
  changed[Int(channel)].ballot = ballot
  changed
}
