// Runs the built voter on real sockets with the largest plants that it takes: three controllers go
// through a drift, an exclusion and a probation, and the results have to outlast a kill, as do a
// trip and a removal, and a change of config. It also runs out of connections, which a simulated
// voter never does.
//
// This starts in an empty folder, with the program's path in PROGRAM and a free port in PORT.
import exec
import io
import net
import settings
import tasks
import ./harness { Client, channels, observers, operator, sign_in, start_voter, take_connections }

const point_count = 1_000
const last_cycle = 60

// The pressures come first, and the rest of the points are valves. No two pressures have the same
// tolerances, safe value or readings, so a mix-up between points changes some reply.
// `slack` is added to each of the tolerances.
data Plant { pressure_count: Int, latch: Bool = false, slack: Int = 0 }

// Names and pressures are both as long as they can be.
fn name_of(point: Int) -> Text { "p{point.zero_pad(31)}" }
fn pressure(above_lowest: Int) -> Text { "-{999_999_999_999 - above_lowest}.999" }

fn pair_tolerance(point: Int) -> Int { 2 * (point + 1) }
fn tolerance(point: Int) -> Int { 3 * (point + 1) }

fn position(is_open: Bool) -> Str {
  if is_open { "open" } else { "closed" }
}

fn Plant.safe_value(self, point: Int) -> Text {
  if point < @pressure_count { pressure(point) } else { position(point % 3 == 0) }
}

// A and B are exactly the pair tolerance apart, and C is halfway between them.
type Source = a | b | c | voted

// C drifts in cycles 11 to 13, each time at one point, and only just far enough to be outvoted.
table drifting_point(cycle: Int) -> Int? {
  11   => 0
  12   => 500
  13   => point_count - 1
  else => none
}

fn Plant.value(self, source: Source, cycle: Int, point: Int) -> Text {
  is_drifting = drifting_point(cycle) == point
  if point >= @pressure_count {
    return position((point / cycle % 2 == 0) != (is_drifting and source is :c))
  }

  above_a = match source {
    :a => 0
    :b => pair_tolerance(point)
    :c if is_drifting => pair_tolerance(point) + tolerance(point) + 1
    :voted if is_drifting => pair_tolerance(point)
    :c | :voted => pair_tolerance(point) / 2
  }

  pressure(1_000_000 * point + 10_000 * cycle + above_a)
}

fn words(value_of: fn(Int) -> Text) -> List<Text> {
  List.filled_by(point_count, point => "{name_of(point)}={value_of(point)}")
}

fn Plant.write_config(self) {
  points = List.filled_by(point_count, point => {
    safe = @safe_value(point)
    if point >= @pressure_count {
      return "\{\"name\": \"{name_of(point)}\", \"safe\": \"{safe}\"}"
    }

    "\{\"name\": \"{name_of(point)}\", \"safe\": {safe}, \"tolerance\": {tolerance(point) + @slack}, "
      + "\"pair_tolerance\": {pair_tolerance(point) + @slack}}"
  })

  (gauges, valves) = (points[..@pressure_count].join(","), points[@pressure_count..].join(","))
  limits = `"strikes_to_exclude": 3, "probation_cycles": 5`
  latch = if @latch { `, "latch": true` } else { "" }
  io.save("plant.json", "\{\"pressures\": [{gauges}], \"valves\": [{valves}], {limits}{latch}}")
}

// After its drift, C adopts the state of cycle 20, and so is on probation in 21 to 25.
fn Plant.expected_result(self, cycle: Int) -> Text {
  if cycle == 0 {
    safe_state = words(point => @safe_value(point)).join(" ")
    return "RESULT 0 safe A=missing B=missing C=missing {safe_state}"
  }

  (basis, verdict) = match cycle {
    11..=13 => ("triple", "outvoted")
    14..=25 => ("pair", "ignored")
    else => ("triple", "agreed")
  }

  voted = words(point => @value(:voted, cycle, point)).join(" ")
  "RESULT {cycle} {basis} A=agreed B=agreed C={verdict} {voted}"
}

fn run_cycle(plant: Plant, edit controllers: [Client], cycle: Int) {
  expect_cycle(plant, edit controllers, cycle, plant.expected_result(cycle))
}

fn expect_cycle(plant: Plant, edit controllers: [Client], cycle: Int, expected: Str) {
  tasks.each(edit controllers, (index, controller) => {
    source = Source.all[index]
    var values = words(point => plant.value(source, cycle, point))
    if source is :b { values.reverse() }
    reply = controller.ask("SUBMIT {cycle} {values.join(" ")}")
    if reply[0] != expected { panic("cycle {cycle} has the wrong result") }
    if source is :c and cycle == 20 { _ = controller.ask(reply[2].replace("STATE", "ADOPT")) }
  })
}

fn run(plant: Plant, port: net.Port) {
  plant.write_config()
  data = "data-{plant.pressure_count}"
  first_run = start_voter(port, data)
  var controllers = channels.map(channel => sign_in(port, channel))
  for cycle in 1..=last_cycle { run_cycle(plant, edit controllers, cycle) }
  _ = exec.stop(first_run, :kill, 10s)

  second_run = start_voter(port, data)
  var reader = sign_in(port, "A")
  for cycle in 0..=last_cycle {
    if reader.ask("RESULT {cycle}")[0] != plant.expected_result(cycle) {
      panic("cycle {cycle}'s result has changed")
    }
  }

  if exec.stop(second_run, :term, 10s) is not :exited(0) { panic("the voter didn't stop cleanly") }
}

// The operator removes every channel. A and B vouch for each other, which trips the voter, and they
// get their vote once that's reset.
fn run_with_operator(port: net.Port) {
  plant = Plant { pressure_count: point_count, latch: true }
  plant.write_config()
  safe_state = words(point => plant.safe_value(point)).join(" ")
  first_run = start_voter(port, "data-operator")
  var desk = sign_in(port, operator), pair = channels[..2].map(name => sign_in(port, name))
  for line in ["REMOVE A", "REMOVE B", "REMOVE C", "RESTORE A", "RESTORE B"] { _ = desk.ask(line) }
  for edit controller in pair { _ = controller.ask("ADOPT 0 {safe_state}") }
  for cycle in 1..=13 {
    verdicts = if cycle <= 5 { "safe A=ignored B=ignored" } else { "held A=agreed B=agreed" }
    expect_cycle(plant, edit pair, cycle, "RESULT {cycle} {verdicts} C=ignored {safe_state}")
  }

  _ = exec.stop(first_run, :kill, 10s)

  second_run = start_voter(port, "data-operator")
  desk = sign_in(port, operator)
  standing = desk.ask("STATUS")[1]
  if standing != "STANDING A=healthy B=healthy C=out tripped=1" {
    panic("the kill left {standing}")
  }

  _ = desk.ask("RESET 1")
  pair = channels[..2].map(name => sign_in(port, name))
  run_cycle(plant, edit pair, 14)
  _ = exec.stop(second_run, :kill, 10s)
}

// C's drift is just enough to be outvoted, and so is within tolerances that are 1 wider. With those
// that are 1 narrower, A and B don't agree by themselves.
fn run_with_changes(port: net.Port) {
  plant = Plant { pressure_count: point_count }
  safe_state = words(point => plant.safe_value(point)).join(" ")
  for cycle in 1..=13 {
    slack = if cycle == 12 { 1 } else if cycle == 13 { -1 } else { 0 }
    Plant { ..plant, slack, latch: cycle % 2 == 1 }.write_config()
    voter = start_voter(port, "data-changes")
    var controllers = channels.map(channel => sign_in(port, channel))
    var expected = plant.expected_result(cycle)
    if cycle == 12 { expected = expected.replace("outvoted", "agreed") }
    if cycle == 13 {
      _ = sign_in(port, operator).ask("REMOVE C")
      expected = "RESULT 13 safe A=unconfirmed B=unconfirmed C=ignored {safe_state}"
    }

    expect_cycle(plant, edit controllers, cycle, expected)
    is_tripped = controllers[0].ask("STATUS")[1].contains("tripped=")
    if is_tripped != (cycle == 13) { panic("cycle {cycle} left the wrong trip") }
    _ = exec.stop(voter, :kill, 10s)
  }
}

// C is excluded and then leaks connections. B still has to be able to reconnect and vote.
fn run_with_leak(plant: Plant, port: net.Port) {
  plant.write_config()
  voter = start_voter(port, "data-leak")
  var controllers = channels.map(channel => sign_in(port, channel))
  for cycle in 1..=13 { run_cycle(plant, edit controllers, cycle) }

  _leaked = take_connections(port, "C")
  controllers[1] = sign_in(port, "B")
  run_cycle(plant, edit controllers[..2], 14)
  _ = exec.stop(voter, :kill, 10s)
}

// Whatever all of the other clients take between them, a channel can sign in and be counted.
fn run_with_crowd(plant: Plant, port: net.Port, channel: Str, file_limit: Int) {
  plant.write_config()
  voter = start_voter(port, "data-crowd-{channel}-{file_limit}", file_limit)
  request = "SUBMIT 1 {words(point => plant.value(:voted, 1, point)).join(" ")}"
  others = channels.filter(name => name != channel) + [operator] + observers
  var crowd = others.flat_map(name => take_connections(port, name))

  // The controllers' connections now wait for the result, and the observers' go back to being idle.
  for edit client in crowd {
    client.connection.send("{request}\n")
    client.connection.flush()
  }

  var latecomer = sign_in(port, channel)
  if latecomer.ask(request)[0] != plant.expected_result(1) { panic("{channel} wasn't counted") }
  _ = exec.stop(voter, :kill, 10s)
}

// Nor can the channels and the observers keep the operator out.
fn run_with_late_operator(plant: Plant, port: net.Port, file_limit: Int) {
  plant.write_config()
  voter = start_voter(port, "data-late-operator-{file_limit}", file_limit)
  _crowd = (channels + observers).flat_map(name => take_connections(port, name))
  _ = sign_in(port, operator)
  _ = exec.stop(voter, :kill, 10s)
}

fn main() {
  port = settings.port("PORT") else panic("PORT isn't set")
  run(Plant { pressure_count: point_count }, port)  // This one has the longest lines.
  run(Plant { pressure_count: 600 }, port)
  run_with_operator(port)
  run_with_changes(port)
  for file_limit in [harness.usual_file_limit, 256] {
    for channel in channels {
      run_with_crowd(Plant { pressure_count: 0 }, port, channel, file_limit)
    }

    run_with_late_operator(Plant { pressure_count: 0 }, port, file_limit)
  }

  run_with_leak(Plant { pressure_count: 0 }, port)
}
