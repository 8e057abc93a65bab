// How a channel earns and loses the right to vote.
import ./channel { Cycle, next_cycle }
import ./plant { Plant }

// Only a healthy channel votes. One on probation has had `clean` good cycles in a row, and has to
// submit for the cycle that's `due` next. One that's out can't adopt until it's restored.
pub type Standing = healthy(strikes: Int) | excluded | probation(clean: Int, due: Cycle) | out

// What one cycle showed about a channel.
pub type Verdict =
  | agreed       // Its values agreed with the voted ones.
  | outvoted     // The other two agreed, and it didn't agree with the voted values.
  | unconfirmed  // It submitted, but no two channels agreed.
  | missing      // It didn't submit in time.
  | ignored      // It wasn't healthy.

// Returns a healthy channel's standing after a cycle. A good cycle takes off only one strike, so
// that a channel which is wrong more often than right is still excluded in the end.
pub fn after_vote(plant: Plant, strikes: Int, verdict: Verdict, missing_count: Int) -> Standing {
  require 0 <= strikes < plant.strikes_to_exclude

  if verdict is :agreed { return :healthy(max(strikes - 1, 0)) }
  if not is_at_fault(verdict, missing_count) { return :healthy(strikes) }

  if strikes + 1 < plant.strikes_to_exclude { :healthy(strikes + 1) } else { :excluded }
}

// Two missing channels aren't blamed, or a third that ran on by itself would get both excluded.
table is_at_fault(verdict: Verdict, missing_count: Int) -> Bool {
  :outvoted                           | _ => true
  :missing                            | 1 => true
  :missing                            | _ => false
  :agreed or :unconfirmed or :ignored | _ => false
}

// **No escape.** However its good and bad cycles are mixed, a channel that's still healthy has been
// outvoted fewer than `strikes_to_exclude` times more than it has agreed. Only the proof uses this.
pub fn cannot_escape(plant: Plant, cycles: [(Verdict, Int)]) -> ProofOnly<Bool> {
  claim result

  var strikes = 0
  for done, (verdict, missing_count) in cycles {
    invariant net_faults(cycles[..done]) <= strikes and 0 <= strikes < plant.strikes_to_exclude

    :healthy(now) = after_vote(plant, strikes, verdict, missing_count) else return proof_only(true)
    strikes = now
  }

  proof_only(net_faults(cycles) < plant.strikes_to_exclude)
}

spec fn net_faults(cycles: [(Verdict, Int)]) -> Int {
  cycles.count(cycle => cycle.0 is :outvoted) - cycles.count(cycle => cycle.0 is :agreed)
}

// Returns a channel's standing after the cycle of its probation that was due.
pub fn after_trial(plant: Plant, clean: Int, due: Cycle, is_clean: Bool) -> Standing {
  require clean < plant.probation_cycles

  if not is_clean { return :excluded }

  if clean + 1 < plant.probation_cycles {
    :probation(clean + 1, next_cycle(due))
  } else {
    :healthy(0)
  }
}
