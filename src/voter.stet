// The voter's state from one cycle to the next. Nothing here waits or reads a clock.
import server/store
import ./channel { Ballot, Channel, Cycle, next_cycle }
import ./plant { Plant, Values, differ_only_in_tuning }
import ./refusal { Refusal }
import ./seat { Seat, Tally }
import ./standing { Standing, Verdict }
import ./vote { Outcome }

// A held result was voted during a trip, so its outcome has the vote's rules but the safe values.
pub data Result { cycle: Cycle, outcome: Outcome, verdicts: [Verdict; 3], is_held: Bool = false }

pub type Voter {
  pub readonly plant: Plant,
  pub readonly latest: Result,
  counted: List<Ballot> = [],  // The ballots that `latest` was voted from.
  pub readonly seats: [Seat; 3] = [Seat {}, Seat {}, Seat {}],
  pub readonly trip: Cycle? = none,   // The cycle that tripped the voter, until that's reset.
  pub readonly clock_stops: u64 = 0,  // The timer only asks if this has changed, so it may wrap.
  was_stopped: Bool = false,          // Whether the open cycle's clock has ever been stopped.
}
  // **Cycles.** Waiting ballots are for the open cycle, and a result has the values that its own
  // cycle's give.
  claim every seat in @seats {
    if seat.ballot is some(ballot) {
      ballot.cycle - 1 == @latest.cycle and @plant.fits(ballot.values)
    }
  }
  claim @counted.size <= 3
  claim every ballot in @counted { ballot.cycle == @latest.cycle and @plant.fits(ballot.values) }
  claim @latest.is_held
    or vote.gives(
      @plant,
      @latest.outcome.rules,
      @counted.map(ballot => ballot.values),
      @latest.outcome.values,
    )

  // **Tolerances.** A result is the vote by those in force when it's published. A later change of
  // them alters neither it nor the ballots that it was voted from.
  claim every method {
    if @latest == old @latest { @counted == old @counted } else { is_freshly_voted(self) }
  }
  claim every method except [retune] { @plant == old @plant }

  // **Trips.** Only a latching plant trips. Every vote is then held until a reset, even if the
  // latch is switched off.
  claim if @trip is some(cycle) {
    0 < cycle <= @latest.cycle and (@latest.is_held or @latest.outcome.rules is none)
  }
  claim if @latest.is_held {
    @latest.outcome.rules is not none and @latest.outcome.values == @plant.safe_state()
  }
  claim every method except [reset] { follows_latch(old self, self) }

  // **Results.** The latest result only ever gives way to the next cycle's.
  claim every method {
    @latest == old @latest or @latest.cycle == old @latest.cycle + 1
  }

  // A voted result names two channels that agreed, and a safe one sides with nobody.
  claim if @latest.outcome.rules is none {
    every verdict in @latest.verdicts { verdict is not (:agreed | :outvoted) }
  } else {
    @latest.verdicts.count(verdict => verdict is :agreed) >= 2
  }

  // **Standings.** Faults never exclude all three, and only the operator takes a channel out of
  // service or puts it back.
  claim every method except [remove] {
    if has_healthy(old @seats) { has_healthy(@seats) }
  }
  claim every method except [remove, restore] {
    every i in 0..3 {
      (@seats[i].standing is :out) == (old @seats[i].standing is :out)
    }
  }
  claim every method {
    every i in 0..3 { takes_no_shortcut(old self, self, i) }
  }

  // No channel votes with its strikes at the limit, or stays on probation after a whole one.
  claim every seat in @seats {
    match seat.standing {
      :healthy(strikes) => 0 <= strikes < @plant.strikes_to_exclude
      :probation(clean, _) => 0 <= clean < @plant.probation_cycles
      :excluded | :out => true
    }
  }

  // A probation owes either the open cycle or, if it hasn't submitted, the latest one. Only a
  // healthy channel's ballots can judge it late.
  claim every seat in @seats {
    if seat.standing is :probation(_, due) {
      due > 0 and (due - 1 == @latest.cycle or (due == @latest.cycle and seat.ballot is none))
    }
  }
  claim if @seats.any(seat => seat.owes(@latest.cycle)) {
    has_healthy(@seats) and @counted.size > 0
  }

  // **The clock** has stopped exactly when a cycle that was under way no longer is, and has no
  // result.
  claim every method except [stop_clock] { notes_each_stop(old self, self) }

pub Voter is store.Row

pub fn Voter.new(plant: Plant) -> Voter {
  claim result.plant == plant and result.latest.cycle == 0
  claim vote.is_safe_state(plant, result.latest.outcome.values)
  claim every verdict in result.latest.verdicts { verdict is :missing }
  claim every seat in result.seats { seat.standing is :healthy(0) and seat.ballot is none }

  start = Result { cycle: 0, outcome: vote.vote(plant, []), verdicts: [Verdict.missing; 3] }
  Voter { plant, latest: start }
}

// Goes on with the run by another config. Returns false if that differs in more than it may.
pub fn Voter.retune(edit self, plant: Plant) -> Bool {
  claim never panics
  claim result == differ_only_in_tuning(old @plant, plant)
  claim @plant == if result { plant } else { old @plant }

  // It moves no standing, ballot or clock, and neither starts a trip nor ends one.
  claim identical(self, Voter { ..old self, plant: @plant })

  if not @plant.can_become(plant) { return false }

  @plant = plant
  true
}

// Only one cycle takes ballots at a time.
pub fn Voter.open_cycle(self) -> Cycle { next_cycle(@latest.cycle) }

pub fn Voter.seat(self, channel: Channel) -> read Seat { @seats[Int(channel)] }

// Takes a channel's ballot, and publishes the cycle if that was the last one needed. A ballot may
// be sent again. One that comes after its cycle's result can count only toward a probation.
pub fn Voter.submit(edit self, channel: Channel, ballot: Ballot) fails Refusal {
  require @plant.fits(ballot.values)
  claim never panics except [next_cycle]

  spec open = old @latest.cycle + 1
  claim if fails { identical(self, old self) }
  claim fails == (ballot.cycle > open or contradicts(old @seat(channel), ballot))

  // **No influence.** A channel that's excluded or out changes nothing at all.
  claim if old @seat(channel).standing is :excluded | :out { identical(self, old self) }

  // A cycle is published as soon as the last channel that it needs submits, from the healthy
  // ballots.
  spec seats = with_ballot(old @seats, channel, ballot)
  spec completes_cycle = succeeds
    and ballot.cycle == open
    and sets_pace(seats, seats[Int(channel)])
    and is_complete(seats)

  claim (@latest.cycle != old @latest.cycle) == completes_cycle
  claim if completes_cycle { @counted == healthy_ballots(seats) }
  claim if completes_cycle {
    every i in 0..3 { is_truly_reported(self, seats[i], i) }
  }

  // Until then, a channel changes only its own seat, and a healthy one's ballot is kept as it is.
  claim if not completes_cycle {
    every i in 0..3 { i == Int(channel) or @seats[i] == old @seats[i] }
  }

  spec is_counted = succeeds and ballot.cycle == open and old @seat(channel).standing is :healthy(_)
  claim if is_counted and not completes_cycle { @seats == seats }
  claim if old @seat(channel).standing is :healthy(_) and not is_counted {
    identical(self, old self)
  }

  // No ballot is made up, altered or dropped, and one on probation waits if its cycle is open.
  spec is_on_trial = succeeds
    and ballot.cycle == open
    and old @seat(channel).standing is :probation(_, owed)
    and owed == ballot.cycle
  claim completes_cycle or @counted == old @counted
  claim every i in 0..3 {
    kept = if is_counted or is_on_trial { seats[i].ballot } else { old @seats[i].ballot }
    @seats[i].ballot == if completes_cycle { none } else { kept }
  }

  // A running clock waits for exactly the new ballots that would be taken or judged for its cycle.
  claim old @is_waiting_for(channel, ballot.cycle)
    == (old @awaited_cycle() == ballot.cycle
      and old @seat(channel).ballot is none
      and (completes_cycle or @seats[Int(channel)] != old @seats[Int(channel)])
      and not old @seat(channel).owes(ballot.cycle - 1))

  // Standings change only by the rules for probation and for strikes.
  claim if succeeds {
    every i in 0..3 { is_earned(self, seats, i, none) }
  }

  claim every i in 0..3 {
    if completes_cycle {
      is_fairly_judged(self, seats, i)
    } else {
      keeps_health(seats[i], @seats[i])
    }
  }

  claim if completes_cycle { spares_agreeing_channels(self, seats) }

  if ballot.cycle > @open_cycle() { fail Refusal.early }
  if @seat(channel).ballot is some(first) and first.cycle == ballot.cycle and first != ballot {
    fail Refusal.conflict
  }

  match @seat(channel).standing {
    :healthy(_) => if ballot.cycle == @open_cycle() {
      @seats[Int(channel)].ballot = ballot
      if @has_all_ballots() { @publish() }
    }
    :probation(clean, due) => if ballot.cycle >= due {
      @seats[Int(channel)] = @seat_on_trial(clean, due, ballot)
      if not has_healthy(@seats) and @has_all_ballots() { @publish() }
    }
    :excluded | :out => {}
  }
}

fn has_healthy(seats: [Seat; 3]) -> Bool {
  claim result == not none_is_healthy(seats)

  seats.any(seat => seat.standing is :healthy(_))
}

// A cycle begins with its first healthy ballot or, if no channel is healthy, its first on
// probation.
fn Voter.has_begun(self) -> Bool {
  if has_healthy(@seats) { return @seats.any(seat => seat.counted_ballot() is not none) }

  @seats.any(seat => seat.trial_ballot() is not none)
}

// Whether the open cycle has nobody left to wait for. A lone probation waits for another to adopt.
fn Voter.has_all_ballots(self) -> Bool {
  if has_healthy(@seats) { return not @seats.any(seat => seat.is_missing()) }

  on_probation = @seats.count(seat => seat.standing is :probation(_, _))
  on_probation >= 2 and @seats.count(seat => seat.trial_ballot() is not none) == on_probation
}

// A ballot on probation is judged now if its cycle has been published, and otherwise when it is.
inline fn Voter.seat_on_trial(self, clean: Int, due: Cycle, ballot: Ballot) -> Seat {
  if ballot.cycle != due { return Seat { standing: :excluded } }
  if due == @open_cycle() { return Seat { standing: :probation(clean, due), ballot } }

  Seat {
    standing: standing.after_trial(@plant, clean, due, seat.is_clean(@plant, ballot, @counted)),
  }
}

// Starts a channel's probation, or starts it over, if it has adopted exactly the latest result.
pub fn Voter.adopt(edit self, channel: Channel, cycle: Cycle, values: Values) fails Refusal {
  claim never panics except [next_cycle]

  spec is_exact = cycle == old @latest.cycle and values == old @latest.outcome.values
  claim succeeds == (is_exact and old @seat(channel).standing is not (:healthy(_) | :out))
  claim if succeeds {
    @seat(channel).standing is :probation(0, due)
      and due == cycle + 1
      and @seat(channel).ballot is none
  }

  claim if fails { identical(self, old self) }
  claim @latest == old @latest
    and @counted == old @counted
    and every i in 0..3 { i == Int(channel) or @seats[i] == old @seats[i] }

  if @seat(channel).standing is :healthy(_) { fail Refusal.healthy }
  if @seat(channel).standing is :out { fail Refusal.out }
  if cycle != @latest.cycle { fail Refusal.stale }
  if values != @latest.outcome.values { fail Refusal.mismatch }

  had_begun = @has_begun()
  @seats[Int(channel)] = Seat { standing: :probation(0, @open_cycle()) }
  if had_begun and not @has_begun() { @stop_clock() }
}

fn Voter.stop_clock(edit self) {
  @clock_stops = @clock_stops +% 1
  @was_stopped = true
}

// Clears the trip that `cycle` caused, for the results that are published from now on.
pub fn Voter.reset(edit self, cycle: Cycle) fails Refusal {
  claim never panics
  claim succeeds == (old @trip == cycle and old @latest.is_held)
  claim identical(self, Voter { ..old self, trip: @trip })
  claim @trip == if succeeds { none } else { old @trip }

  if @trip != cycle { fail Refusal.stale }
  if not @latest.is_held { fail Refusal.unsafe }

  @trip = none
}

// Takes a channel out of service, and withdraws its ballot.
pub fn Voter.remove(edit self, channel: Channel) {
  claim never panics except [next_cycle]

  spec was_out = old @seat(channel).standing is :out
  claim @seat(channel).standing is :out
  claim if was_out { identical(self, old self) }

  // The cycle is published at once if the seats that are left complete it, and by the usual rules.
  spec seats = without(old @seats, channel)
  spec publishes = not was_out and is_complete(seats)
  claim (@latest.cycle != old @latest.cycle) == publishes
  claim @counted == if publishes { healthy_ballots(seats) } else { old @counted }
  claim was_out or publishes or @seats == seats
  claim if publishes {
    every i in 0..3 {
      @seats[i].ballot is none
        and is_truly_reported(self, seats[i], i)
        and is_earned(self, seats, i, none)
        and is_fairly_judged(self, seats, i)
    }
  }

  // The operator can't get the plant out of its safe state unless the other two channels agree.
  claim if @latest != old @latest and not vote.is_safe_state(@plant, @latest.outcome.values) {
    are_healthy_and_agree(
      @plant,
      old @seats[(Int(channel) + 1) % 3],
      old @seats[(Int(channel) + 2) % 3],
    )
  }

  if @seat(channel).standing is :out { return }

  had_begun = @has_begun()
  was_healthy = @seat(channel).standing is :healthy(_)
  @seats[Int(channel)] = Seat { standing: :out }

  // A probation that was judged against the last healthy channel is no better than that channel.
  if was_healthy and not has_healthy(@seats) {
    for edit seat in @seats {
      if seat.standing is :probation(_, _) { seat = Seat { standing: :excluded } }
    }
  }

  if had_begun and not @has_begun() { @stop_clock() }
  if @has_all_ballots() { @publish() }
}

// Lets a channel that's out adopt again.
pub fn Voter.restore(edit self, channel: Channel) {
  claim never panics
  claim identical(self, Voter { ..old self, seats: @seats })
  claim every i in 0..3 {
    is_restored = i == Int(channel) and old @seats[i].standing is :out
    @seats[i] == if is_restored { Seat { standing: :excluded } } else { old @seats[i] }
  }

  if @seat(channel).standing is :out { @seats[Int(channel)] = Seat { standing: :excluded } }
}

// The cycle whose clock is running. That starts when the cycle begins, and runs on after the result
// for a channel on probation, until the next cycle's starts.
pub fn Voter.awaited_cycle(self) -> Cycle? {
  claim never panics except [next_cycle]

  spec has_begun = is_under_way(@seats)
  spec is_owed = any seat in @seats { seat.standing is :probation(_, due) and due == @latest.cycle }
  claim (result is not none) == (has_begun or (is_owed and not @was_stopped))
  claim if result is some(cycle) {
    cycle == @latest.cycle + if has_begun { 1 } else { 0 }
  }

  if @has_begun() { return @open_cycle() }

  if not @was_stopped and @seats.any(seat => seat.owes(@latest.cycle)) {
    @latest.cycle
  } else {
    none
  }
}

// Whether the clock is running for this cycle, and a ballot for it from this channel would count.
pub fn Voter.is_waiting_for(self, channel: Channel, cycle: Cycle) -> Bool {
  claim never panics except [next_cycle]

  // **No influence.** A channel that's excluded or out can't keep a cycle waiting.
  claim if @seat(channel).standing is :excluded | :out { not result }

  seat = @seat(channel)
  is_due = seat.owes(cycle) or (seat.standing is :healthy(_) and cycle > @latest.cycle)
  is_due and seat.ballot is none and @awaited_cycle() == cycle
}

// Whether a result may wait for this channel.
pub fn Voter.can_hold_up(self, channel: Channel) -> Bool {
  claim never panics
  claim result == sets_pace(@seats, @seat(channel))

  match @seat(channel).standing {
    :healthy(_) => true
    :probation(_, _) => not has_healthy(@seats)
    :excluded | :out => false
  }
}

// Stops waiting for a cycle's missing ballots, unless they've arrived since the time ran out. A
// probation that's `spared` may still send its own, to be judged late, but the result doesn't wait.
pub fn Voter.time_out(edit self, cycle: Cycle, spared: [Channel] = []) {
  claim never panics except [next_cycle]

  // A timeout publishes the open cycle if it's under way, from just the healthy ballots.
  spec ballots = healthy_ballots(old @seats)
  spec publishes = cycle == old @latest.cycle + 1 and is_under_way(old @seats)
  claim (@latest.cycle != old @latest.cycle) == publishes
  claim @counted == if publishes { ballots } else { old @counted }
  claim if publishes {
    every i in 0..3 { is_truly_reported(self, old @seats[i], i) }
  }

  claim every i in 0..3 {
    @seats[i].ballot == if publishes { none } else { old @seats[i].ballot }
  }

  // It calls a channel missing only if the clock was waiting for it.
  claim every channel: Channel {
    if publishes and @latest.verdicts[Int(channel)] is :missing {
      old @is_waiting_for(channel, cycle)
    }
  }

  // It's too late for a probation's ballot, unless it's spared or the next cycle's clock has taken
  // over.
  spec is_over =
    publishes or (cycle == old @latest.cycle and ballots.size == 0 and not old @was_stopped)

  // Standings change only by the rules for probation and for strikes.
  claim every i in 0..3 {
    timed_out = if is_over and not spared.has(Channel.all[i]) { some(cycle) } else { none }
    is_earned(self, old @seats, i, timed_out)
  }

  claim every i in 0..3 {
    if publishes {
      is_fairly_judged(self, old @seats, i)
    } else {
      keeps_health(old @seats[i], @seats[i])
    }
  }

  claim if publishes { spares_agreeing_channels(self, old @seats) }

  if @awaited_cycle() != cycle { return }

  if cycle == @open_cycle() { @publish() }
  for index, edit seat in @seats {
    if seat.owes(cycle) and not spared.has(Channel.all[index]) { seat.standing = :excluded }
  }
}

fn Voter.publish(edit self) {
  require @has_begun()
  claim @latest.cycle == old @latest.cycle + 1 and @counted == healthy_ballots(old @seats)
  claim every seat in @seats { seat.ballot is none }
  claim every i in 0..3 { is_truly_reported(self, old @seats[i], i) }
  claim every i in 0..3 { is_earned(self, old @seats, i, none) }
  claim every i in 0..3 { is_fairly_judged(self, old @seats, i) }
  claim spares_agreeing_channels(self, old @seats)
  claim if @latest.outcome.rules is not none and @counted.size < 3 {
    has_agreeing_pair(@plant, old @seats)
  }

  tally = take_tally(@plant, @open_cycle(), @seats)
  var verdicts = [Verdict.missing; 3]
  for index, seat in @seats { verdicts[index] = seat.verdict(@plant, tally.outcome) }

  // Some channel that submitted isn't at fault, which is why one is always left healthy.
  prove if has_healthy(@seats) {
    any i in 0..3 { verdicts[i] is :agreed | :unconfirmed }
  }

  for edit seat in @seats { seat = Seat { standing: seat.standing_after(@plant, tally) } }

  is_voted = tally.outcome.rules is not none
  if @plant.latch and not is_voted and @trip is none { @trip = tally.cycle }
  is_held = is_voted and @trip is not none
  @latest = Result { cycle: tally.cycle, outcome: tally.outcome, verdicts, is_held }
  if is_held { @latest.outcome.values = @plant.safe_state() }
  @counted = tally.ballots
  @was_stopped = false
}

fn take_tally(plant: Plant, cycle: Cycle, seats: [Seat; 3]) -> Tally {
  require seats.all(seat => seat.fits(plant))

  // These carry the vote's claims over from a list of values to the seats that they came from.
  claim if result.outcome.rules is not none {
    seats.count(seat => seat.standing is :healthy(_) and agrees_with(plant, result.outcome, seat))
      >= 2
  }

  claim every i in 0..3 {
    every j in 0..3 {
      if i != j and are_healthy_and_agree(plant, seats[i], seats[j]) {
        agrees_with(plant, result.outcome, seats[i])
      }
    }
  }

  claim if result.outcome.rules is not none and result.ballots.size < 3 {
    has_agreeing_pair(plant, seats)
  }

  claim every i in 0..3 {
    if none_is_healthy(seats) and seats[i].trial_ballot() is some(ballot) {
      result.confirms(plant, ballot) == is_vouched_for(plant, seats, i, ballot.values)
    }
  }

  ballots = seats.filter_map(seat => seat.counted_ballot())
  Tally {
    cycle,
    ballots,
    missing_count: seats.count(seat => seat.is_missing()),
    outcome: vote.vote(plant, ballots.map(ballot => ballot.values)),
    vouching: if has_healthy(seats) { none } else { seats.filter_map(seat => seat.trial_ballot()) },
  }
}

// A probation is judged against the healthy ballots, and not the result. Still, no channel can earn
// its way back with values that are at odds with a vote that the plant was given.
pub proof fn clean_ballot_agrees_with_result(voter: Voter, values: Values) {
  require voter.latest.outcome.rules is not none and not voter.latest.is_held
  require every other in voter.counted {
    vote.in_agreement(voter.plant, :pair, values, other.values)
  }

  claim vote.in_agreement(voter.plant, :pair, values, voter.latest.outcome.values)
}

// ## The terms that the claims use

spec fn healthy_ballots(seats: [Seat]) -> [Ballot] {
  seats.filter_map(seat => if seat.standing is :healthy(_) { seat.ballot } else { none })
}

spec fn with_ballot(seats: [Seat; 3], channel: Channel, ballot: Ballot) -> [Seat; 3] {
  var changed = seats
  changed[Int(channel)].ballot = ballot
  changed
}

// The seats once a channel has been removed. If it was the last healthy one, every probation ends.
spec fn without(seats: [Seat; 3], channel: Channel) -> [Seat; 3] {
  [left_in(seats, 0, channel), left_in(seats, 1, channel), left_in(seats, 2, channel)]
}

spec fn left_in(seats: [Seat; 3], index: Int, removed: Channel) -> Seat {
  if index == Int(removed) { return Seat { standing: :out } }
  was_last = every i in 0..3 { (seats[i].standing is :healthy(_)) == (i == Int(removed)) }
  is_ended = was_last and seats[index].standing is :probation(_, _)
  if is_ended { Seat { standing: :excluded } } else { seats[index] }
}

spec fn none_is_healthy(seats: [Seat; 3]) -> Bool {
  every seat in seats { seat.standing is not :healthy(_) }
}

// **Timing.** The healthy channels set a cycle's pace or, if there are none, those on probation.
spec fn sets_pace(seats: [Seat; 3], seat: Seat) -> Bool {
  seat.standing is :healthy(_) or (seat.standing is :probation(_, _) and none_is_healthy(seats))
}

spec fn is_under_way(seats: [Seat; 3]) -> Bool {
  any seat in seats { sets_pace(seats, seat) and seat.ballot is not none }
}

spec fn is_complete(seats: [Seat; 3]) -> Bool {
  are_enough =
    not none_is_healthy(seats) or seats.count(seat => seat.standing is :probation(_, _)) >= 2
  are_enough and every seat in seats {
    if sets_pace(seats, seat) { seat.ballot is not none }
  }
}

spec fn notes_each_stop(before: Voter, after: Voter) -> Bool {
  is_same_cycle = after.latest.cycle == before.latest.cycle
  stops = is_same_cycle and is_under_way(before.seats) and not is_under_way(after.seats)
  (after.clock_stops != before.clock_stops) == stops
    and after.was_stopped == (stops or (is_same_cycle and before.was_stopped))
}

spec fn contradicts(seat: Seat, ballot: Ballot) -> Bool {
  seat.ballot is some(first) and first.cycle == ballot.cycle and first.values != ballot.values
}

// **Trips.** A trip stays as it is, and keeps the plant in the safe state. One begins exactly when
// a latching plant gets a safe result, and no vote is held without one.
spec fn follows_latch(before: Voter, after: Voter) -> Bool {
  if before.trip is not none {
    return after.trip == before.trip
      and vote.is_safe_state(after.plant, after.latest.outcome.values)
  }

  if after.latest.cycle == before.latest.cycle { return after.trip is none }
  trips = after.plant.latch and after.latest.outcome.rules is none
  not after.latest.is_held and after.trip == if trips { some(after.latest.cycle) } else { none }
}

// **Verdicts.** The latest result's word for a channel says what that channel did in the cycle.
spec fn is_truly_reported(voter: Voter, before: Seat, index: Int) -> Bool {
  is_healthy = before.standing is :healthy(_)
  was_counted = is_healthy and before.ballot is not none
  is_voted = voter.latest.outcome.rules is not none
  agrees = agrees_with(voter.plant, latest_vote(voter), before)
  match voter.latest.verdicts[index] {
    :ignored => not is_healthy
    :missing => is_healthy and before.ballot is none
    :unconfirmed => was_counted and not is_voted
    :agreed => was_counted and agrees
    :outvoted => was_counted and is_voted and not agrees
  }
}

// Channels are judged by the vote, even if a trip held it back.
spec fn latest_vote(voter: Voter) -> Outcome {
  vote.vote(voter.plant, voter.counted.map(ballot => ballot.values))
}

spec fn is_freshly_voted(voter: Voter) -> Bool {
  if voter.latest.is_held {
    voter.latest.outcome.rules == latest_vote(voter).rules
  } else {
    voter.latest.outcome == latest_vote(voter)
  }
}

spec fn agrees_with(plant: Plant, outcome: Outcome, seat: Seat) -> Bool {
  seat.ballot is some(ballot)
    and outcome.rules is some(rules)
    and vote.in_agreement(plant, rules, ballot.values, outcome.values)
}

// **Probation.** Without adopting, an excluded channel stays excluded. A probation is judged as
// soon as the cycle that's due has both its ballot and a result. It ends in exclusion exactly when
// that ballot disagrees with a healthy one, or isn't vouched for while none is healthy, or the
// cycle is skipped or missed.
spec fn is_earned(voter: Voter, seats: [Seat; 3], index: Int, timed_out: Cycle?) -> Bool {
  before = seats[index]
  after = voter.seats[index].standing
  if before.standing is :healthy(_) { return after is not :probation(_, _) }
  :probation(clean, due) = before.standing else return after == before.standing

  if before.ballot is some(ballot) and ballot.cycle == due and voter.latest.cycle == due {
    was_clean = if none_is_healthy(seats) {
      is_vouched_for(voter.plant, seats, index, ballot.values)
    } else {
      voter.counted.size > 0 and every other in voter.counted {
        vote.in_agreement(voter.plant, :pair, ballot.values, other.values)
      }
    }

    return match after {
      :excluded => not was_clean
      :out => false
      :healthy(strikes) => was_clean and clean + 1 == voter.plant.probation_cycles and strikes == 0
      :probation(new_clean, new_due) =>
        was_clean and new_clean == clean + 1 < voter.plant.probation_cycles and new_due == due + 1
    }
  }

  is_skipped = before.ballot is some(later) and later.cycle > due
  is_missed = timed_out == due
    or voter.latest.cycle > due
    or (voter.latest.cycle == due and none_is_healthy(seats))
  if is_skipped or is_missed { after is :excluded } else { after == before.standing }
}

// Some other channel on probation submitted, and every one that did agrees.
spec fn is_vouched_for(plant: Plant, seats: [Seat; 3], index: Int, values: Values) -> Bool {
  has_peer = any i in 0..3 {
    i != index and seats[i].standing is :probation(_, _) and seats[i].ballot is not none
  }

  has_peer and every i in 0..3 {
    if i != index and seats[i].standing is :probation(_, _) and seats[i].ballot is some(other) {
      vote.in_agreement(plant, :pair, values, other.values)
    }
  }
}

// No method, even one that's added later, can forgive a channel between results, or let one back
// without a probation that starts from nothing and gains a cycle at a time.
spec fn takes_no_shortcut(before: Voter, after: Voter, index: Int) -> Bool {
  now = after.seats[index].standing
  match before.seats[index].standing {
    :healthy(strikes) =>
      after.latest.cycle != before.latest.cycle or now == :healthy(strikes) or now is :out
    :out => now is :out | :excluded
    :excluded => now is :out | :excluded | :probation(0, _)
    :probation(clean, due) => match now {
      :healthy(_) => clean + 1 == after.plant.probation_cycles and due == after.latest.cycle
      :probation(new_clean, _) =>
        new_clean <= clean or (new_clean == clean + 1 and due == after.latest.cycle)
      :excluded | :out => true
    }
  }
}

// **Strikes.** A healthy channel gets one exactly when it's outvoted or is the only one missing,
// and is excluded exactly when they reach the limit. It loses just one when it agrees with a voted
// result, and otherwise keeps them all.
spec fn is_fairly_judged(voter: Voter, before: [Seat; 3], index: Int) -> Bool {
  :healthy(strikes) = before[index].standing else return true
  agrees = agrees_with(voter.plant, latest_vote(voter), before[index])
  is_at_fault = if before[index].ballot is none {
    before.count(seat => seat.standing is :healthy(_) and seat.ballot is none) == 1
  } else {
    voter.latest.outcome.rules is not none and not agrees
  }

  is_forgiven = strikes > 0 and agrees
  owed = if is_at_fault { strikes + 1 } else if is_forgiven { strikes - 1 } else { strikes }
  match voter.seats[index].standing {
    :healthy(now) => now == owed and owed < voter.plant.strikes_to_exclude
    :excluded => owed == voter.plant.strikes_to_exclude
    :probation(_, _) | :out => false
  }
}

// Whatever the third does, two healthy channels that agree even by the two-channel rules get a
// voted result, and neither is any worse off for it.
spec fn spares_agreeing_channels(voter: Voter, before: [Seat; 3]) -> Bool {
  every i in 0..3 {
    every j in 0..3 {
      if i != j and are_healthy_and_agree(voter.plant, before[i], before[j]) {
        voter.latest.verdicts[i] is :agreed
          and before[i].standing is :healthy(strikes)
          and voter.seats[i].standing is :healthy(now)
          and now <= strikes
      }
    }
  }
}

spec fn has_agreeing_pair(plant: Plant, seats: [Seat; 3]) -> Bool {
  any i in 0..3 { are_healthy_and_agree(plant, seats[i], seats[(i + 1) % 3]) }
}

spec fn are_healthy_and_agree(plant: Plant, a: Seat, b: Seat) -> Bool {
  a.standing is :healthy(_)
    and b.standing is :healthy(_)
    and a.ballot is some(first)
    and b.ballot is some(second)
    and vote.in_agreement(plant, :pair, first.values, second.values)
}

spec fn keeps_health(before: Seat, after: Seat) -> Bool {
  if before.standing is :healthy(_) { after.standing == before.standing }
}
