// The terms that the voter's claims use. They restate its rules, so keep them apart from the code
// that they check, however alike the two look.
part of voter

spec fn healthy_ballots(seats: [Seat]) -> [Ballot] {
  seats.filter_map(seat => if seat.standing is :healthy(_) { seat.ballot } else { none })
}

spec fn with_ballot(seats: [Seat; 3], channel: Channel, ballot: Ballot) -> [Seat; 3] {
  var changed = seats
  changed[Int(channel)].ballot = ballot
  changed
}

// The seats once a channel has been removed. If it was the last healthy one, every probation ends.
spec fn without(seats: [Seat; 3], channel: Channel) -> [Seat; 3] {
  [left_in(seats, 0, channel), left_in(seats, 1, channel), left_in(seats, 2, channel)]
}

spec fn left_in(seats: [Seat; 3], index: Int, removed: Channel) -> Seat {
  if index == Int(removed) { return Seat { standing: :out } }
  was_last = every i in 0..3 { (seats[i].standing is :healthy(_)) == (i == Int(removed)) }
  is_ended = was_last and seats[index].standing is :probation(_, _)
  if is_ended { Seat { standing: :excluded } } else { seats[index] }
}

spec fn none_is_healthy(seats: [Seat; 3]) -> Bool {
  every seat in seats { seat.standing is not :healthy(_) }
}

// **Timing.** The healthy channels set a cycle's pace or, if there are none, those on probation.
spec fn sets_pace(seats: [Seat; 3], seat: Seat) -> Bool {
  seat.standing is :healthy(_) or (seat.standing is :probation(_, _) and none_is_healthy(seats))
}

spec fn is_under_way(seats: [Seat; 3]) -> Bool {
  any seat in seats { sets_pace(seats, seat) and seat.ballot is not none }
}

spec fn is_complete(seats: [Seat; 3]) -> Bool {
  are_enough =
    not none_is_healthy(seats) or seats.count(seat => seat.standing is :probation(_, _)) >= 2
  are_enough and every seat in seats {
    if sets_pace(seats, seat) { seat.ballot is not none }
  }
}

spec fn notes_each_stop(before: Voter, after: Voter) -> Bool {
  is_same_cycle = after.latest.cycle == before.latest.cycle
  stops = is_same_cycle and is_under_way(before.seats) and not is_under_way(after.seats)
  (after.clock_stops != before.clock_stops) == stops
    and after.was_stopped == (stops or (is_same_cycle and before.was_stopped))
}

spec fn contradicts(seat: Seat, ballot: Ballot) -> Bool {
  seat.ballot is some(first) and first.cycle == ballot.cycle and first.values != ballot.values
}

// **Trips.** A trip stays as it is, and keeps the plant in the safe state. One begins exactly when
// a latching plant gets a safe result, and no vote is held without one.
spec fn follows_latch(before: Voter, after: Voter) -> Bool {
  if before.trip is not none {
    return after.trip == before.trip
      and vote.is_safe_state(after.plant, after.latest.outcome.values)
  }

  if after.latest.cycle == before.latest.cycle { return after.trip is none }
  trips = after.plant.latch and after.latest.outcome.rules is none
  not after.latest.is_held and after.trip == if trips { some(after.latest.cycle) } else { none }
}

// **Verdicts.** The latest result's word for a channel says what that channel did in the cycle.
spec fn is_truly_reported(voter: Voter, before: Seat, index: Int) -> Bool {
  is_healthy = before.standing is :healthy(_)
  was_counted = is_healthy and before.ballot is not none
  is_voted = voter.latest.outcome.rules is not none
  agrees = agrees_with(voter.plant, latest_vote(voter), before)
  match voter.latest.verdicts[index] {
    :ignored => not is_healthy
    :missing => is_healthy and before.ballot is none
    :unconfirmed => was_counted and not is_voted
    :agreed => was_counted and agrees
    :outvoted => was_counted and is_voted and not agrees
  }
}

// Channels are judged by the vote, even if a trip held it back.
spec fn latest_vote(voter: Voter) -> Outcome {
  vote.vote(voter.plant, voter.counted.map(ballot => ballot.values))
}

spec fn is_freshly_voted(voter: Voter) -> Bool {
  if voter.latest.is_held {
    voter.latest.outcome.rules == latest_vote(voter).rules
  } else {
    voter.latest.outcome == latest_vote(voter)
  }
}

spec fn agrees_with(plant: Plant, outcome: Outcome, seat: Seat) -> Bool {
  seat.ballot is some(ballot)
    and outcome.rules is some(rules)
    and vote.in_agreement(plant, rules, ballot.values, outcome.values)
}

// **Probation.** Without adopting, an excluded channel stays excluded. A probation is judged as
// soon as the cycle that's due has both its ballot and a result. It ends in exclusion exactly when
// that ballot disagrees with a healthy one, or isn't vouched for while none is healthy, or the
// cycle is skipped or missed.
spec fn is_earned(voter: Voter, seats: [Seat; 3], index: Int, timed_out: Cycle?) -> Bool {
  before = seats[index]
  after = voter.seats[index].standing
  if before.standing is :healthy(_) { return after is not :probation(_, _) }
  :probation(clean, due) = before.standing else return after == before.standing

  if before.ballot is some(ballot) and ballot.cycle == due and voter.latest.cycle == due {
    was_clean = if none_is_healthy(seats) {
      is_vouched_for(voter.plant, seats, index, ballot.values)
    } else {
      voter.counted.size > 0 and every other in voter.counted {
        vote.in_agreement(voter.plant, :pair, ballot.values, other.values)
      }
    }

    return match after {
      :excluded => not was_clean
      :out => false
      :healthy(strikes) => was_clean and clean + 1 == voter.plant.probation_cycles and strikes == 0
      :probation(new_clean, new_due) =>
        was_clean and new_clean == clean + 1 < voter.plant.probation_cycles and new_due == due + 1
    }
  }

  is_skipped = before.ballot is some(later) and later.cycle > due
  is_missed = timed_out == due
    or voter.latest.cycle > due
    or (voter.latest.cycle == due and none_is_healthy(seats))
  if is_skipped or is_missed { after is :excluded } else { after == before.standing }
}

// Some other channel on probation submitted, and every one that did agrees.
spec fn is_vouched_for(plant: Plant, seats: [Seat; 3], index: Int, values: Values) -> Bool {
  has_peer = any i in 0..3 {
    i != index and seats[i].standing is :probation(_, _) and seats[i].ballot is not none
  }

  has_peer and every i in 0..3 {
    if i != index and seats[i].standing is :probation(_, _) and seats[i].ballot is some(other) {
      vote.in_agreement(plant, :pair, values, other.values)
    }
  }
}

// No method, even one that's added later, can forgive a channel between results, or let one back
// without a probation that starts from nothing and gains a cycle at a time.
spec fn takes_no_shortcut(before: Voter, after: Voter, index: Int) -> Bool {
  now = after.seats[index].standing
  match before.seats[index].standing {
    :healthy(strikes) =>
      after.latest.cycle != before.latest.cycle or now == :healthy(strikes) or now is :out
    :out => now is :out | :excluded
    :excluded => now is :out | :excluded | :probation(0, _)
    :probation(clean, due) => match now {
      :healthy(_) => clean + 1 == after.plant.probation_cycles and due == after.latest.cycle
      :probation(new_clean, _) =>
        new_clean <= clean or (new_clean == clean + 1 and due == after.latest.cycle)
      :excluded | :out => true
    }
  }
}

// **Strikes.** A healthy channel gets one exactly when it's outvoted or is the only one missing,
// and is excluded exactly when they reach the limit. It loses just one when it agrees with a voted
// result, and otherwise keeps them all.
spec fn is_fairly_judged(voter: Voter, before: [Seat; 3], index: Int) -> Bool {
  :healthy(strikes) = before[index].standing else return true
  agrees = agrees_with(voter.plant, latest_vote(voter), before[index])
  is_at_fault = if before[index].ballot is none {
    before.count(seat => seat.standing is :healthy(_) and seat.ballot is none) == 1
  } else {
    voter.latest.outcome.rules is not none and not agrees
  }

  is_forgiven = strikes > 0 and agrees
  owed = if is_at_fault { strikes + 1 } else if is_forgiven { strikes - 1 } else { strikes }
  match voter.seats[index].standing {
    :healthy(now) => now == owed and owed < voter.plant.strikes_to_exclude
    :excluded => owed == voter.plant.strikes_to_exclude
    :probation(_, _) | :out => false
  }
}

// Whatever the third does, two healthy channels that agree even by the two-channel rules get a
// voted result, and neither is any worse off for it.
spec fn spares_agreeing_channels(voter: Voter, before: [Seat; 3]) -> Bool {
  every i in 0..3 {
    every j in 0..3 {
      if i != j and are_healthy_and_agree(voter.plant, before[i], before[j]) {
        voter.latest.verdicts[i] is :agreed
          and before[i].standing is :healthy(strikes)
          and voter.seats[i].standing is :healthy(now)
          and now <= strikes
      }
    }
  }
}

spec fn has_agreeing_pair(plant: Plant, seats: [Seat; 3]) -> Bool {
  any i in 0..3 { are_healthy_and_agree(plant, seats[i], seats[(i + 1) % 3]) }
}

spec fn are_healthy_and_agree(plant: Plant, a: Seat, b: Seat) -> Bool {
  a.standing is :healthy(_)
    and b.standing is :healthy(_)
    and a.ballot is some(first)
    and b.ballot is some(second)
    and vote.in_agreement(plant, :pair, first.values, second.values)
}

spec fn keeps_health(before: Seat, after: Seat) -> Bool {
  if before.standing is :healthy(_) { after.standing == before.standing }
}
