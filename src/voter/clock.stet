// Which cycle's clock is running, and whom it waits for. The timer asks these, and keeps the time.
part of voter

// A cycle begins with its first healthy ballot or, if no channel is healthy, its first on
// probation.
fn Voter.has_begun(self) -> Bool {
  if has_healthy(@seats) { return @seats.any(seat => seat.counted_ballot() is not none) }

  @seats.any(seat => seat.trial_ballot() is not none)
}

// The cycle whose clock is running. That starts when the cycle begins, and runs on after the result
// for a channel on probation, until the next cycle's starts.
pub fn Voter.awaited_cycle(self) -> Cycle? {
  claim never panics except [next_cycle]

  spec has_begun = is_under_way(@seats)
  spec is_owed = any seat in @seats { seat.standing is :probation(_, due) and due == @latest.cycle }
  claim (result is not none) == (has_begun or (is_owed and not @was_stopped))
  claim if result is some(cycle) {
    cycle == @latest.cycle + if has_begun { 1 } else { 0 }
  }

  if @has_begun() { return @open_cycle() }

  if not @was_stopped and @seats.any(seat => seat.owes(@latest.cycle)) {
    @latest.cycle
  } else {
    none
  }
}

// Whether the clock is running for this cycle, and a ballot for it from this channel would count.
// The claim that says exactly when is in `Voter.submit`, since it's about what that would do with
// the ballot. Another, in `Voter.time_out`, says that no other channel is called missing.
pub fn Voter.is_waiting_for(self, channel: Channel, cycle: Cycle) -> Bool {
  claim never panics except [next_cycle]

  // **No influence.** A channel that's excluded or out can't keep a cycle waiting.
  claim if @seat(channel).standing is :excluded | :out { not result }

  seat = @seat(channel)
  is_due = seat.owes(cycle) or (seat.standing is :healthy(_) and cycle > @latest.cycle)
  is_due and seat.ballot is none and @awaited_cycle() == cycle
}

// Whether a result may wait for this channel.
pub fn Voter.can_hold_up(self, channel: Channel) -> Bool {
  claim never panics
  claim result == sets_pace(@seats, @seat(channel))

  match @seat(channel).standing {
    :healthy(_) => true
    :probation(_, _) => not has_healthy(@seats)
    :excluded | :out => false
  }
}
