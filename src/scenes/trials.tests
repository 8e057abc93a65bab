// Compares the whole server with the model, on random requests, timeouts, power failures, changes
// of config and failed writes.
import server/scenarios { run_command, start, write_file }
import ../bench { Bench, mixed_setup, random_setup }
import ../model { Model, Setup, Step }
import ./harness { arguments, exchange, send, token, with_server }

with scenarios

// A healthy channel's SUBMIT, which gets its reply when the cycle is published.
data Waiter { connection: Text, cycle: Int }

// The real server, and the model that says what it should reply.
type Trial { model: Model, bench: Bench, waiters: List<Waiter> = [], connection_count: Int = 0 }

// This is longer than all of a trial's requests take, so it passes only when a step says so.
const trial_timeout = 1m
const trial_options = "--timeout 1m"

// Each request has a connection of its own, since an earlier one may still be waiting.
fn Trial.connect(edit self, name: Str) -> Text {
  @connection_count += 1
  connection = "{name} {@connection_count}"
  expect exchange(connection, "HELLO {token(name)}\n") == @model.reply(@model.latest)
  connection
}

fn Trial.take_step(edit self) {
  step = @bench.next_step(@model)
  if step is :time_out(_, _) {
    scenarios.wait(trial_timeout + 1s)
    @time_out()
  } else {
    @check_request(step)
  }

  @check_waiters()
}

fn Trial.check_request(edit self, step: Step) {
  request = @bench.request(@model.setup, step)
  connection = @connect(request.sender)
  reply = exchange(connection, "{request.line}\n")
  if @model.apply(step) is some(refusal) {
    expect reply == refusal
    return
  }

  match step {
    :submit(member, cycle, _) if cycle > @model.latest => {
      expect reply == ""
      if @model.is_healthy(member) { @waiters.push(Waiter { connection, cycle }) }
    }
    :submit(_, cycle, _) => { expect reply == @model.reply(cycle) }
    else => { expect reply == @model.reply(@model.latest) }
  }
}

fn Trial.time_out(edit self, spared: [Int] = []) {
  for cycle in [@model.latest, @model.latest + 1] { @model.time_out(cycle, spared) }
}

fn Trial.check_waiters(edit self) {
  for waiter in @waiters {
    if waiter.cycle <= @model.latest {
      expect exchange(waiter.connection, "") == @model.reply(waiter.cycle)
    }
  }

  @waiters.retain(waiter => waiter.cycle > @model.latest)
}

// Halfway through whatever timeout is running, the disk fails and this request gets ERR down.
fn Trial.fail_step(edit self, step: Step) {
  if step is :time_out(_, _) { return }

  request = @bench.request(@model.setup, step)
  (desk, connection) = (@connect("operator"), @connect(request.sender))
  scenarios.wait(trial_timeout / 2)

  // Once one write has failed, the store refuses even a request that would have changed nothing.
  scenarios.set_disk_fault(:error)
  is_out = @model.reply(@model.latest).contains("A=out ")
  expect send(desk, if is_out { "RESTORE A" } else { "REMOVE A" }) == "ERR down"
  expect send(connection, request.line) == "ERR down"
  scenarios.set_disk_fault(:ok)

  // First the timeout that was running comes to its end, and then any that began with the ERR down.
  excused = @model.excused_by(step)
  scenarios.wait(trial_timeout / 2 + 1s)
  match excused {
    :nobody => @time_out()
    :only(member) => @time_out(spared: [member])
    :everyone => {}
  }

  expect exchange(desk, "STATUS\n") == @model.reply(@model.latest)
  scenarios.wait(trial_timeout / 2 + 1s)
  if excused is not :nobody { @time_out() }
  expect exchange(desk, "STATUS\n") == @model.reply(@model.latest)

  // Those that were waiting may have given up by now.
  @waiters.clear()
  for name in [desk, connection] { scenarios.close(name) }
}

// Writes the config for the next start. If that's one to refuse, it's tried and then taken back.
fn Trial.change_config(edit self) {
  next = @bench.next_setup(@model.setup)
  write_file("plant.json", next.config())
  if not @model.restart_with(next) {
    expect run_command(arguments).exit_code == 2
    write_file("plant.json", @model.setup.config())
  }
}

// Takes random steps in both, and cuts the power after each round of them. Returns how the voter
// stood after each step.
fn compare_server(
  setup: Setup,
  seed: u64,
  has_operator: Bool,
  round_count: Int,
  retunes: Bool = false,
) -> List<Text> {
  var trial = Trial { model: Model(setup), bench: Bench(seed, has_operator) }
  var statuses = List<Text>()
  for _ in 0..round_count {
    for _ in 0..30 {
      trial.take_step()
      statuses.push(trial.model.reply(trial.model.latest))
    }

    scenarios.power_loss()
    if retunes { trial.change_config() }
    start([])
    trial.waiters.clear()
  }

  reader = trial.connect("observer")
  for cycle in 0..=trial.model.latest {
    expect exchange(reader, "RESULT {cycle}\n") == trial.model.reply(cycle)
  }

  expect exchange(reader, "RESULT {trial.model.latest + 1}\n") == "ERR pending\n"
  statuses
}

test "the server agrees with the model on any plant" (plant_seed: u64, seed: u64) {
  set_time_limit(120s)
  (has_operator, latch) = each((false, false), (true, false), (true, true))
  setup = random_setup(plant_seed, latch)
  with_server(setup.config(), trial_options, signs_in: false, () => {
    _ = compare_server(setup, seed, has_operator, 2)
  })
}

test "the server agrees with the model through exclusions, probations and power failures" {
  set_time_limit(120s)
  with_server(mixed_setup().config(), trial_options, signs_in: false, () => {
    statuses = compare_server(mixed_setup(), 1, has_operator: false, 20)
    for words in ["suspect:3/4", "excluded", "probation:2/3", "pair", "safe"] {
      expect statuses.any(reply => reply.contains(words))
    }
  })
}

test "the server agrees with the model through trips, removals and power failures" {
  set_time_limit(120s)
  setup = Setup { ..mixed_setup(), latch: true }
  with_server(setup.config(), trial_options, signs_in: false, () => {
    statuses = compare_server(setup, 1, has_operator: true, 20)
    for words in ["tripped=", "held", "pair", "A=out ", "A=ignored B=ignored C=ignored"] {
      expect statuses.any(reply => reply.contains(words))
    }
  })
}

test "the server agrees with the model when each start has another config" {
  set_time_limit(120s)
  with_server(mixed_setup().config(), trial_options, signs_in: false, () => {
    statuses = compare_server(mixed_setup(), 1, has_operator: true, 20, retunes: true)
    for words in ["triple", "pair", "held", "probation"] {
      expect statuses.any(reply => reply.contains(words))
    }
  })
}

test "ERR down puts a timeout off just when the model says so" (seed: u64) {
  set_time_limit(120s)
  with_server(mixed_setup().config(), trial_options, signs_in: false, () => {
    var trial = Trial { model: Model(mixed_setup()), bench: Bench(seed, has_operator: true) }
    for _ in 0..10 {
      for _ in 0..4 { trial.take_step() }
      step = trial.bench.next_step(trial.model)
      trial.fail_step(step)
    }
  })
}

// Few random requests are ones that a timeout awaits from a probation, so this looks for them.
test "ERR down gives a probation extra time just as the model says" {
  set_time_limit(120s)
  with_server(mixed_setup().config(), trial_options, signs_in: false, () => {
    var trial = Trial { model: Model(mixed_setup()), bench: Bench(1, has_operator: true) }
    var failed_count = 0
    while failed_count < 15 {
      for _ in 0..20 {
        trial.take_step()
        step = trial.bench.next_step(trial.model)
        if trial.model.excused_by(step) is :only(_) {
          trial.fail_step(step)
          failed_count += 1
        }
      }

      // This frees the trial's connections, of which a client may have only so many.
      scenarios.power_loss()
      start([])
      trial.waiters.clear()
    }
  })
}
