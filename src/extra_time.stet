// When extra time was last given for a SUBMIT that got ERR down. The timer decides who gets it, and
// it lasts for a whole timeout.
import ./channel { Channel }

pub shared port ExtraTime = Grants {
  give_to_cycle,
  given_to_cycle_at,
  give_to_probation,
  given_to_probation_at,
}

pub type Grants {
  to_cycle: MonotonicTime = MonotonicTime.distant_past(),
  to_probations: [MonotonicTime; 3] = [MonotonicTime.distant_past(); 3],
}

pub fn Grants.new() -> Grants { Grants {} }

// Starts the running timeout afresh, for every channel. One that starts later isn't affected.
fn Grants.give_to_cycle(edit self, now: MonotonicTime) { @to_cycle = now }

fn Grants.given_to_cycle_at(self) -> MonotonicTime { @to_cycle }

// Gives one probation a deadline of its own, and leaves the running timeout as it is.
fn Grants.give_to_probation(edit self, channel: Channel, now: MonotonicTime) {
  @to_probations[Int(channel)] = now
}

fn Grants.given_to_probation_at(self, channel: Channel) -> MonotonicTime {
  @to_probations[Int(channel)]
}
