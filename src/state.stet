// What's saved: the voter, and every result that it has published.
import server/rules
import server/saved_state
import server/store
import ./channel { Cycle }
import ./plant { Plant, differ_only_in_tuning }
import ./voter { Result, Voter }

pub type State {
  voter: Voter? = none,  // This is none only until main has called `set_up` for the first time.
  results: store.Table<Cycle, Result, store.OnDisk> = store.Table(),
}

pub State is store.Tables

pub const database = saved_state.Database<State>.new()

pub State is saved_state.Stored {
  // This runs after every change, and nothing is saved if a rule is broken.
  fn rules(before: State, after: State, edit tx: saved_state.Tx) {
    results_are_fixed = after.results.all_old_rows(before.results, _ => false)
    kept = tx.keeps_rule("a published result is never changed or removed", results_are_fixed)
    proved require kept

    goes_on = tx.keeps_rule("the run goes on a cycle at a time", after.follows(before))
    proved require goes_on

    published = after.published_since(before)
    only_published = after.results.all_changes(
      before.results,
      (cycle, _, saved) => published?.cycle == cycle and saved == published,
    )
    is_faithful = tx.keeps_rule("a result is saved as published, under its cycle", only_published)
    proved require is_faithful

    has_published = if published is some(result) { after.results.has(result.cycle) } else { true }
    is_complete = tx.keeps_rule("a result is saved in the change that publishes it", has_published)
    proved require is_complete

    if not tx.skips_proof {
      proved require if before.has_whole_run() { after.has_whole_run() }
    }
  }
}

// The voter is never removed or started over, and passes over no result. Its plant can only be
// retuned, in a change that does nothing else to the run.
fn State.follows(self, before: State) -> Bool {
  now = @voter else return before.voter is none
  was = before.voter else return now.latest.cycle == 0
  if now.plant == was.plant {
    return now.latest == was.latest or now.latest.cycle - 1 == was.latest.cycle
  }

  was.plant.can_become(now.plant)
    and now.latest == was.latest
    and now.seats == was.seats
    and now.trip == was.trip
}

fn State.published_since(self, before: State) -> Result? {
  now = try @voter
  if before.voter?.latest.cycle == now.latest.cycle { none } else { now.latest }
}

// Each cycle up to the voter's latest has its own result, the last is the voter's, and there are no
// others.
spec fn State.has_whole_run(self) -> Bool {
  now = @voter else return every cycle: Cycle { @results.row(cycle) is none }
  @results.row(now.latest.cycle) == now.latest and every cycle: Cycle {
    match @results.row(cycle) {
      some(saved) => cycle <= now.latest.cycle and saved.cycle == cycle
      none => cycle > now.latest.cycle
    }
  }
}

pub proof fn new_store_has_whole_run() { claim State {}.has_whole_run() }

// Starts a run in a new store, or goes on with the saved one by this config. Returns false if
// that's the run of a different plant, whose results would be misread with this one's names.
pub fn State.set_up(edit self, plant: Plant) -> Bool {
  claim if result { @voter?.plant == plant } else { identical(self, old self) }
  claim result
    == if old @voter is some(was) { differ_only_in_tuning(was.plant, plant) } else { true }

  if edit @voter is some(existing) { return existing.retune(plant) }

  created = Voter(plant)
  @results.insert(created.latest.cycle, created.latest)
  @voter = created
  true
}

pub fn State.current(self) -> read Voter { @voter else panic("main sets up the voter first") }

pub fn State.result(self, cycle: Cycle) -> Result? {
  claim result == @results.row(cycle)
  claim if @has_whole_run() and @voter is some(now) {
    result?.cycle == if cycle <= now.latest.cycle { some(cycle) } else { none }
  }

  @results.get(cycle)
}

// Edits the voter, and keeps the result that it published, if any.
fn State.edit_voter<E>(edit self, step: fn(edit Voter) fails E) {
  edit current = @voter else panic("main sets up the voter first")
  last_cycle = current.latest.cycle
  step(edit current)
  if current.latest.cycle != last_cycle { @results.insert(current.latest.cycle, current.latest) }
}

// Returns once the step is on disk.
pub fn change_voter<E: Copy + Owned>(step: pure fn(edit Voter) fails E) {
  database.change(rules.no_caller(), (state, _) => state.edit_voter(step))
}

// Waits until `test` is true of the saved voter. Returns false if the time ran out first, or if the
// task was canceled.
pub fn wait_until(timeout: Duration, test: pure fn(Voter) -> Bool) -> Bool {
  started = Clock.monotonic()
  loop {
    news = database.watch(state => test(state.current()))
    if test(database.state().current()) { return true }

    time_left = timeout - (Clock.monotonic() - started)
    if not news.key.wait_until(time_left, () => news.is_due()) { return false }
  }
}
