// Runs the real main on a simulated network, disk and clock, and talks to it as its clients would.
import tasks
import server/scenarios { Checkpoint, DiskFault, checkpoint, start, write_bytes }
import ../main

// ## Plants

// Most tests that write out their values use this one, since its lines are short.
pub const short_plant = """
  \{
    "pressures": [\{"name": "p", "tolerance": 2, "pair_tolerance": 1, "safe": 0}],
    "valves": [\{"name": "v", "safe": "closed"}],
    "strikes_to_exclude": 2,
    "probation_cycles": 2
  }
  """

pub const example_plant: Str = embed "../../plant.json"
pub const latching_plant = example_plant.replace(`"valves"`, `"latch": true, "valves"`)

pub fn tuned(tolerance: Str, pair_tolerance: Str) -> Text {
  example_plant
    .replace(`"tolerance": 0.5`, "\"tolerance\": {tolerance}")
    .replace(`"pair_tolerance": 0.25`, "\"pair_tolerance\": {pair_tolerance}")
}

// These are the example plant's values, and parts of its replies.
pub fn flowing(separator: Str) -> Text { "separator={separator} inlet=open blowdown=closed" }

pub const safe = "separator=0 inlet=closed blowdown=open"
pub const cycle_zero = "RESULT 0 safe A=missing B=missing C=missing {safe}"
pub const unvoted = "safe A=ignored B=ignored C=ignored {safe}"
pub const all_agreed = "triple A=agreed B=agreed C=agreed"
pub const all_healthy = "STANDING A=healthy B=healthy C=healthy"

// ## Starting the voter

pub const arguments = "--listen 127.0.0.1:8090 --config plant.json"
pub const clients = ["A", "B", "C", "observer", "operator"]

pub fn token(name: Str) -> Text { "the-secret-token-of-{name}" }

pub fn tokens_setting(names: [Str]) -> Text {
  "TOKENS=" + names.map(name => "{name}:{token(name)}").join(",")
}

// Runs a scenario on a voter whose data folder starts with the files in `data`. By default, each of
// `clients` has signed in on a connection with its own name, and the timeout is 1 s.
pub fn with_server(
  config: Str = short_plant,
  options: Str = "",
  data: [(Str, [u8])] = [],
  signs_in: Bool = true,
  scenario: fn(),
) {
  scenarios.run(
    main.main,
    autostart: data.is_empty(),
    settings: "{arguments} {options} {tokens_setting(clients)}".words().list(),
    files: [("plant.json", config)],
    () => {
      for (name, contents) in data { scenarios.write_file("data/{name}", contents) }
      if not data.is_empty() { start([]) }
      if signs_in { sign_in_all() }
      scenario()
    },
  )
}

pub fn restart_after(stop: fn()) {
  stop()
  start([])
  for name in clients { scenarios.close(name) }
  sign_in_all()
}

fn sign_in_all() {
  for name in clients {
    expect send(name, "HELLO {token(name)}").starts_with("RESULT ")
  }
}

// ## Requests

// A reply is returned this long after it has come.
pub const reply_lag = 100ms

// Writes on the named connection, which stays open. Returns just what came back in time. The
// default is long enough for any reply that isn't waiting for its cycle.
pub fn exchange(connection: Str, bytes: Str, patience: Duration = 20ms) -> Text {
  write_bytes(connection, bytes, patience).bytes().utf8_lossy()
}

// Returns the reply, which is empty if there wasn't one.
pub fn send(connection: Str, request: Str) -> Text {
  exchange(connection, "{request}\n", 10s).trim_end()
}

// Sends a request without waiting for its reply, which `receive` then gets.
pub fn post(connection: Str, request: Str) { _ = exchange(connection, "{request}\n", 10ms) }

pub fn receive(connection: Str) -> Text { exchange(connection, "", 10s).trim_end() }

// Returns the reply's lines.
pub fn ask(connection: Str, request: Str) -> List<Text> {
  send(connection, request).lines().map(line => "{line}")
}

pub fn status() -> List<Text> { ask("operator", "STATUS") }

pub fn first_line(reply: Str) -> Text { reply.cut('\n').0 }

// Returns the latest result as a new client sees it.
pub fn latest_result() -> Text { first_line(send("newcomer", "HELLO {token("observer")}")) }

// ## Cycles

// Has A, B and C submit these values at the same time, and returns their replies.
pub fn submit_together(cycle: Int, values: [Str]) -> List<Text> {
  tasks.map_index(values.size, i => send(clients[i], "SUBMIT {cycle} {values[i]}"))
}

// On the example plant, has A, B and C submit these pressures at the same time, and returns the
// lines of STATUS afterward. A channel whose pressure is "-" stays silent.
pub fn run_cycle(cycle: Int, pressures: Str) -> List<Text> {
  given = pressures.words().list()
  senders = [0, 1, 2].filter(i => given[i] != "-")
  replies = tasks.map(senders, i => send(clients[i], "SUBMIT {cycle} {flowing(given[i])}"))
  afterward = status()
  expect replies.all(reply => first_line(reply) == afterward[0])
  afterward
}

pub fn submit_fifty(name: Str, cycle: Int) -> Text { send(name, "SUBMIT {cycle} {flowing("50")}") }

// On the example plant, runs cycle 1 and then has the operator remove and restore these channels.
pub fn exclude(names: [Str]) {
  _ = run_cycle(1, "50 50 50")
  for command in ["REMOVE", "RESTORE"] {
    for name in names { _ = send("operator", "{command} {name}") }
  }
}

// These channels then owe cycle 2.
pub fn put_on_probation(names: [Str]) {
  exclude(names)
  for name in names {
    expect send(name, "ADOPT 1 {flowing("50")}").contains("{name}=probation:0/5")
  }
}

// ## Time and the disk

pub fn elapsed(since: Checkpoint) -> Duration { Duration.from_ms(checkpoint().at - since.at) }

pub fn sleep_until(since: Checkpoint, time: Duration) { _ = tasks.sleep(time - elapsed(since)) }

// Breaks the disk between these two times, so run it beside the clients. The test fails if nothing
// runs into the fault, unless that's `optional`. A `:full` disk doesn't end on time, since the
// store looks for room only once a second.
pub fn break_disk(
  since: Checkpoint,
  from: Duration,
  until: Duration,
  fault: DiskFault = :error,
  optional: Bool = false,
) {
  sleep_until(since, from)
  scenarios.set_disk_fault(fault, optional)
  sleep_until(since, until)
  scenarios.set_disk_fault(:ok)
}

// Submits 50, and again `gap` after each ERR down. Returns the first other reply.
pub fn keep_submitting(name: Str, cycle: Int, gap: Duration) -> Text {
  loop {
    reply = submit_fifty(name, cycle)
    if reply != "ERR down" { return reply }
    _ = tasks.sleep(gap - reply_lag)
  }
}
