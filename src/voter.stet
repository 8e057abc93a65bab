// The voter's state from one cycle to the next, and the decisions that change it. Nothing here
// waits or reads a clock.
part voter/clock, voter/terms

import server/store
import ./channel { Ballot, Channel, Cycle, next_cycle }
import ./plant { Plant, Values, differ_only_in_tuning }
import ./refusal { Refusal }
import ./seat { Seat, Tally }
import ./standing { Standing, Verdict }
import ./vote { Outcome }

// A held result was voted during a trip, so its outcome has the vote's rules but the safe values.
pub data Result { cycle: Cycle, outcome: Outcome, verdicts: [Verdict; 3], is_held: Bool = false }

pub type Voter {
  pub readonly plant: Plant,
  pub readonly latest: Result,
  counted: List<Ballot> = [],  // The ballots that `latest` was voted from.
  pub readonly seats: [Seat; 3] = [Seat {}, Seat {}, Seat {}],
  pub readonly trip: Cycle? = none,  // The cycle that tripped the voter, until that's reset.

  // It takes both of these to record a stopped clock. The count is never reset, so that the timer
  // can tell a clock that has started again from the one that it was timing. It only asks if the
  // count has changed, so that may wrap. The flag is for the open cycle alone, and keeps the last
  // cycle's clock from running again for a late probation once this one's has stopped.
  pub readonly clock_stops: u64 = 0,
  was_stopped: Bool = false,
}
  // **Cycles.** Waiting ballots are for the open cycle, and a result has the values that its own
  // cycle's give.
  claim every seat in @seats {
    if seat.ballot is some(ballot) {
      ballot.cycle - 1 == @latest.cycle and @plant.fits(ballot.values)
    }
  }
  claim @counted.size <= 3
  claim every ballot in @counted { ballot.cycle == @latest.cycle and @plant.fits(ballot.values) }
  claim @latest.is_held
    or vote.gives(
      @plant,
      @latest.outcome.rules,
      @counted.map(ballot => ballot.values),
      @latest.outcome.values,
    )

  // **Tolerances.** A result is the vote by those in force when it's published. A later change of
  // them alters neither it nor the ballots that it was voted from.
  claim every method {
    if @latest == old @latest { @counted == old @counted } else { is_freshly_voted(self) }
  }
  claim every method except [retune] { @plant == old @plant }

  // **Trips.** Only a latching plant trips. Every vote is then held until a reset, even if the
  // latch is switched off.
  claim if @trip is some(cycle) {
    0 < cycle <= @latest.cycle and (@latest.is_held or @latest.outcome.rules is none)
  }
  claim if @latest.is_held {
    @latest.outcome.rules is not none and @latest.outcome.values == @plant.safe_state()
  }
  claim every method except [reset] { follows_latch(old self, self) }

  // **Results.** The latest result only ever gives way to the next cycle's.
  claim every method {
    @latest == old @latest or @latest.cycle == old @latest.cycle + 1
  }

  // A voted result names two channels that agreed, and a safe one sides with nobody.
  claim if @latest.outcome.rules is none {
    every verdict in @latest.verdicts { verdict is not (:agreed | :outvoted) }
  } else {
    @latest.verdicts.count(verdict => verdict is :agreed) >= 2
  }

  // **Standings.** Faults never exclude all three, and only the operator takes a channel out of
  // service or puts it back.
  claim every method except [remove] {
    if has_healthy(old @seats) { has_healthy(@seats) }
  }
  claim every method except [remove, restore] {
    every i in 0..3 {
      (@seats[i].standing is :out) == (old @seats[i].standing is :out)
    }
  }
  claim every method {
    every i in 0..3 { takes_no_shortcut(old self, self, i) }
  }

  // No channel votes with its strikes at the limit, or stays on probation after a whole one.
  claim every seat in @seats {
    match seat.standing {
      :healthy(strikes) => 0 <= strikes < @plant.strikes_to_exclude
      :probation(clean, _) => 0 <= clean < @plant.probation_cycles
      :excluded | :out => true
    }
  }

  // A probation owes either the open cycle or, if it hasn't submitted, the latest one. Only a
  // healthy channel's ballots can judge it late.
  claim every seat in @seats {
    if seat.standing is :probation(_, due) {
      due > 0 and (due - 1 == @latest.cycle or (due == @latest.cycle and seat.ballot is none))
    }
  }
  claim if @seats.any(seat => seat.owes(@latest.cycle)) {
    has_healthy(@seats) and @counted.size > 0
  }

  // **The clock** has stopped exactly when a cycle that was under way no longer is, and has no
  // result.
  claim every method { notes_each_stop(old self, self) }

pub Voter is store.Row

// ## Starting a run, and going on with one

pub fn Voter.new(plant: Plant) -> Voter {
  claim result.plant == plant and result.latest.cycle == 0
  claim vote.is_safe_state(plant, result.latest.outcome.values)
  claim every verdict in result.latest.verdicts { verdict is :missing }
  claim every seat in result.seats { seat.standing is :healthy(0) and seat.ballot is none }

  start = Result { cycle: 0, outcome: vote.vote(plant, []), verdicts: [Verdict.missing; 3] }
  Voter { plant, latest: start }
}

// Goes on with the run by another config. Returns false if that differs in more than it may.
pub fn Voter.retune(edit self, plant: Plant) -> Bool {
  claim never panics
  claim result == differ_only_in_tuning(old @plant, plant)
  claim @plant == if result { plant } else { old @plant }

  // It moves no standing, ballot or clock, and neither starts a trip nor ends one.
  claim identical(self, Voter { ..old self, plant: @plant })

  if not @plant.can_become(plant) { return false }

  @plant = plant
  true
}

// ## Looking at the voter

// Only one cycle takes ballots at a time.
pub fn Voter.open_cycle(self) -> Cycle { next_cycle(@latest.cycle) }

pub fn Voter.seat(self, channel: Channel) -> read Seat { @seats[Int(channel)] }

fn has_healthy(seats: [Seat; 3]) -> Bool {
  claim result == not none_is_healthy(seats)

  seats.any(seat => seat.standing is :healthy(_))
}

// Whether the open cycle has nobody left to wait for. A lone probation waits for another to adopt.
fn Voter.has_all_ballots(self) -> Bool {
  if has_healthy(@seats) { return not @seats.any(seat => seat.is_missing()) }

  on_probation = @seats.count(seat => seat.standing is :probation(_, _))
  on_probation >= 2 and @seats.count(seat => seat.trial_ballot() is not none) == on_probation
}

// ## The channels' requests

// Takes a channel's ballot, and publishes the cycle if that was the last one needed. A ballot may
// be sent again. One that comes after its cycle's result can count only toward a probation.
pub fn Voter.submit(edit self, channel: Channel, ballot: Ballot) fails Refusal {
  require @plant.fits(ballot.values)
  claim never panics except [next_cycle]

  spec open = old @latest.cycle + 1
  claim if fails { identical(self, old self) }
  claim fails == (ballot.cycle > open or contradicts(old @seat(channel), ballot))

  // **No influence.** A channel that's excluded or out changes nothing at all.
  claim if old @seat(channel).standing is :excluded | :out { identical(self, old self) }

  // A cycle is published as soon as the last channel that it needs submits, from the healthy
  // ballots.
  spec seats = with_ballot(old @seats, channel, ballot)
  spec completes_cycle = succeeds
    and ballot.cycle == open
    and sets_pace(seats, seats[Int(channel)])
    and is_complete(seats)

  claim (@latest.cycle != old @latest.cycle) == completes_cycle
  claim if completes_cycle { @counted == healthy_ballots(seats) }
  claim if completes_cycle {
    every i in 0..3 { is_truly_reported(self, seats[i], i) }
  }

  // Until then, a channel changes only its own seat, and a healthy one's ballot is kept as it is.
  claim if not completes_cycle {
    every i in 0..3 { i == Int(channel) or @seats[i] == old @seats[i] }
  }

  spec is_counted = succeeds and ballot.cycle == open and old @seat(channel).standing is :healthy(_)
  claim if is_counted and not completes_cycle { @seats == seats }
  claim if old @seat(channel).standing is :healthy(_) and not is_counted {
    identical(self, old self)
  }

  // No ballot is made up, altered or dropped, and one on probation waits if its cycle is open.
  spec is_on_trial = succeeds
    and ballot.cycle == open
    and old @seat(channel).standing is :probation(_, owed)
    and owed == ballot.cycle
  claim completes_cycle or @counted == old @counted
  claim every i in 0..3 {
    kept = if is_counted or is_on_trial { seats[i].ballot } else { old @seats[i].ballot }
    @seats[i].ballot == if completes_cycle { none } else { kept }
  }

  // This defines `is_waiting_for`. A running clock waits for exactly the new ballots that would be
  // taken or judged for its cycle.
  claim old @is_waiting_for(channel, ballot.cycle)
    == (old @awaited_cycle() == ballot.cycle
      and old @seat(channel).ballot is none
      and (completes_cycle or @seats[Int(channel)] != old @seats[Int(channel)])
      and not old @seat(channel).owes(ballot.cycle - 1))

  // Standings change only by the rules for probation and for strikes.
  claim if succeeds {
    every i in 0..3 { is_earned(self, seats, i, none) }
  }

  claim every i in 0..3 {
    if completes_cycle {
      is_fairly_judged(self, seats, i)
    } else {
      keeps_health(seats[i], @seats[i])
    }
  }

  claim if completes_cycle { spares_agreeing_channels(self, seats) }

  if ballot.cycle > @open_cycle() { fail Refusal.early }
  if @seat(channel).ballot is some(first) and first.cycle == ballot.cycle and first != ballot {
    fail Refusal.conflict
  }

  match @seat(channel).standing {
    :healthy(_) => if ballot.cycle == @open_cycle() {
      @seats[Int(channel)].ballot = ballot
      if @has_all_ballots() { @publish() }
    }
    :probation(clean, due) => if ballot.cycle >= due {
      @seats[Int(channel)] = @seat_on_trial(clean, due, ballot)
      if not has_healthy(@seats) and @has_all_ballots() { @publish() }
    }
    :excluded | :out => {}
  }
}

// A ballot on probation is judged now if its cycle has been published, and otherwise when it is.
inline fn Voter.seat_on_trial(self, clean: Int, due: Cycle, ballot: Ballot) -> Seat {
  if ballot.cycle != due { return Seat { standing: :excluded } }
  if due == @open_cycle() { return Seat { standing: :probation(clean, due), ballot } }

  Seat {
    standing: standing.after_trial(@plant, clean, due, seat.is_clean(@plant, ballot, @counted)),
  }
}

// Starts a channel's probation, or starts it over, if it has adopted exactly the latest result.
pub fn Voter.adopt(edit self, channel: Channel, cycle: Cycle, values: Values) fails Refusal {
  claim never panics except [next_cycle]

  spec is_exact = cycle == old @latest.cycle and values == old @latest.outcome.values
  claim succeeds == (is_exact and old @seat(channel).standing is not (:healthy(_) | :out))
  claim if succeeds {
    @seat(channel).standing is :probation(0, due)
      and due == cycle + 1
      and @seat(channel).ballot is none
  }

  claim if fails { identical(self, old self) }
  claim @latest == old @latest
    and @counted == old @counted
    and every i in 0..3 { i == Int(channel) or @seats[i] == old @seats[i] }

  if @seat(channel).standing is :healthy(_) { fail Refusal.healthy }
  if @seat(channel).standing is :out { fail Refusal.out }
  if cycle != @latest.cycle { fail Refusal.stale }
  if values != @latest.outcome.values { fail Refusal.mismatch }

  @withdraw_ballot(channel)
  @seats[Int(channel)].standing = :probation(0, @open_cycle())
}

// The open cycle's clock stops if this was the only ballot that kept it running.
fn Voter.withdraw_ballot(edit self, channel: Channel) {
  had_begun = @has_begun()
  @seats[Int(channel)].ballot = none
  if had_begun and not @has_begun() {
    @clock_stops = @clock_stops +% 1
    @was_stopped = true
  }
}

// ## The operator's commands

// Clears the trip that `cycle` caused, for the results that are published from now on.
pub fn Voter.reset(edit self, cycle: Cycle) fails Refusal {
  claim never panics
  claim succeeds == (old @trip == cycle and old @latest.is_held)
  claim identical(self, Voter { ..old self, trip: @trip })
  claim @trip == if succeeds { none } else { old @trip }

  if @trip != cycle { fail Refusal.stale }
  if not @latest.is_held { fail Refusal.unsafe }

  @trip = none
}

// Takes a channel out of service, and withdraws its ballot.
pub fn Voter.remove(edit self, channel: Channel) {
  claim never panics except [next_cycle]

  spec was_out = old @seat(channel).standing is :out
  claim @seat(channel).standing is :out
  claim if was_out { identical(self, old self) }

  // The cycle is published at once if the seats that are left complete it, and by the usual rules.
  spec seats = without(old @seats, channel)
  spec publishes = not was_out and is_complete(seats)
  claim (@latest.cycle != old @latest.cycle) == publishes
  claim @counted == if publishes { healthy_ballots(seats) } else { old @counted }
  claim was_out or publishes or @seats == seats
  claim if publishes {
    every i in 0..3 {
      @seats[i].ballot is none
        and is_truly_reported(self, seats[i], i)
        and is_earned(self, seats, i, none)
        and is_fairly_judged(self, seats, i)
    }
  }

  // The operator can't get the plant out of its safe state unless the other two channels agree.
  claim if @latest != old @latest and not vote.is_safe_state(@plant, @latest.outcome.values) {
    are_healthy_and_agree(
      @plant,
      old @seats[(Int(channel) + 1) % 3],
      old @seats[(Int(channel) + 2) % 3],
    )
  }

  if @seat(channel).standing is :out { return }

  @withdraw_ballot(channel)
  was_healthy = @seat(channel).standing is :healthy(_)
  @seats[Int(channel)].standing = :out

  // A probation that was judged against the last healthy channel is no better than that channel.
  if was_healthy and not has_healthy(@seats) {
    for edit seat in @seats {
      if seat.standing is :probation(_, _) { seat = Seat { standing: :excluded } }
    }
  }

  if @has_all_ballots() { @publish() }
}

// Lets a channel that's out adopt again.
pub fn Voter.restore(edit self, channel: Channel) {
  claim never panics
  claim identical(self, Voter { ..old self, seats: @seats })
  claim every i in 0..3 {
    is_restored = i == Int(channel) and old @seats[i].standing is :out
    @seats[i] == if is_restored { Seat { standing: :excluded } } else { old @seats[i] }
  }

  if @seat(channel).standing is :out { @seats[Int(channel)] = Seat { standing: :excluded } }
}

// ## The end of a cycle

// Stops waiting for a cycle's missing ballots, unless they've arrived since the time ran out. A
// probation that's `spared` may still send its own, to be judged late, but the result doesn't wait.
pub fn Voter.time_out(edit self, cycle: Cycle, spared: [Channel] = []) {
  claim never panics except [next_cycle]

  // A timeout publishes the open cycle if it's under way, from just the healthy ballots.
  spec ballots = healthy_ballots(old @seats)
  spec publishes = cycle == old @latest.cycle + 1 and is_under_way(old @seats)
  claim (@latest.cycle != old @latest.cycle) == publishes
  claim @counted == if publishes { ballots } else { old @counted }
  claim if publishes {
    every i in 0..3 { is_truly_reported(self, old @seats[i], i) }
  }

  claim every i in 0..3 {
    @seats[i].ballot == if publishes { none } else { old @seats[i].ballot }
  }

  // It calls a channel missing only if the clock was waiting for it.
  claim every channel: Channel {
    if publishes and @latest.verdicts[Int(channel)] is :missing {
      old @is_waiting_for(channel, cycle)
    }
  }

  // It's too late for a probation's ballot, unless it's spared or the next cycle's clock has taken
  // over.
  spec is_over =
    publishes or (cycle == old @latest.cycle and ballots.size == 0 and not old @was_stopped)

  // Standings change only by the rules for probation and for strikes.
  claim every i in 0..3 {
    timed_out = if is_over and not spared.has(Channel.all[i]) { some(cycle) } else { none }
    is_earned(self, old @seats, i, timed_out)
  }

  claim every i in 0..3 {
    if publishes {
      is_fairly_judged(self, old @seats, i)
    } else {
      keeps_health(old @seats[i], @seats[i])
    }
  }

  claim if publishes { spares_agreeing_channels(self, old @seats) }

  if @awaited_cycle() != cycle { return }

  if cycle == @open_cycle() { @publish() }
  for index, edit seat in @seats {
    if seat.owes(cycle) and not spared.has(Channel.all[index]) { seat.standing = :excluded }
  }
}

fn Voter.publish(edit self) {
  require @has_begun()
  claim @latest.cycle == old @latest.cycle + 1 and @counted == healthy_ballots(old @seats)
  claim every seat in @seats { seat.ballot is none }
  claim every i in 0..3 { is_truly_reported(self, old @seats[i], i) }
  claim every i in 0..3 { is_earned(self, old @seats, i, none) }
  claim every i in 0..3 { is_fairly_judged(self, old @seats, i) }
  claim spares_agreeing_channels(self, old @seats)
  claim if @latest.outcome.rules is not none and @counted.size < 3 {
    has_agreeing_pair(@plant, old @seats)
  }

  tally = take_tally(@plant, @open_cycle(), @seats)
  var verdicts = [Verdict.missing; 3]
  for index, seat in @seats { verdicts[index] = seat.verdict(@plant, tally.outcome) }

  // Some channel that submitted isn't at fault, which is why one is always left healthy.
  prove if has_healthy(@seats) {
    any i in 0..3 { verdicts[i] is :agreed | :unconfirmed }
  }

  for edit seat in @seats { seat = Seat { standing: seat.standing_after(@plant, tally) } }

  is_voted = tally.outcome.rules is not none
  if @plant.latch and not is_voted and @trip is none { @trip = tally.cycle }
  is_held = is_voted and @trip is not none
  @latest = Result { cycle: tally.cycle, outcome: tally.outcome, verdicts, is_held }
  if is_held { @latest.outcome.values = @plant.safe_state() }
  @counted = tally.ballots
  @was_stopped = false
}

fn take_tally(plant: Plant, cycle: Cycle, seats: [Seat; 3]) -> Tally {
  require seats.all(seat => seat.fits(plant))

  // These carry the vote's claims over from a list of values to the seats that they came from.
  claim if result.outcome.rules is not none {
    seats.count(seat => seat.standing is :healthy(_) and agrees_with(plant, result.outcome, seat))
      >= 2
  }

  claim every i in 0..3 {
    every j in 0..3 {
      if i != j and are_healthy_and_agree(plant, seats[i], seats[j]) {
        agrees_with(plant, result.outcome, seats[i])
      }
    }
  }

  claim if result.outcome.rules is not none and result.ballots.size < 3 {
    has_agreeing_pair(plant, seats)
  }

  claim every i in 0..3 {
    if none_is_healthy(seats) and seats[i].trial_ballot() is some(ballot) {
      result.confirms(plant, ballot) == is_vouched_for(plant, seats, i, ballot.values)
    }
  }

  ballots = seats.filter_map(seat => seat.counted_ballot())
  Tally {
    cycle,
    ballots,
    missing_count: seats.count(seat => seat.is_missing()),
    outcome: vote.vote(plant, ballots.map(ballot => ballot.values)),
    vouching: if has_healthy(seats) { none } else { seats.filter_map(seat => seat.trial_ballot()) },
  }
}

// A probation is judged against the healthy ballots, and not the result. Still, no channel can earn
// its way back with values that are at odds with a vote that the plant was given.
pub proof fn clean_ballot_agrees_with_result(voter: Voter, values: Values) {
  require voter.latest.outcome.rules is not none and not voter.latest.is_held
  require every other in voter.counted {
    vote.in_agreement(voter.plant, :pair, values, other.values)
  }

  claim vote.in_agreement(voter.plant, :pair, values, voter.latest.outcome.values)
}
