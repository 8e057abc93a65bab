// Runs the built voter on real sockets with the largest plants that it takes, and kills it.
//
// This starts in an empty folder, with the program's path in PROGRAM and a free port in PORT.
import exec
import net
import settings
import ./harness { channels, operator, sign_in, start_voter }
import ./large_plant { Plant, expect_cycle, point_count, run_cycle }

const last_cycle = 60

// The controllers go through a drift, an exclusion and a probation.
fn check_results_outlast_kill(plant: Plant, port: net.Port) {
  plant.write_config()
  data = "data-{plant.pressure_count}"
  first_run = start_voter(port, data)
  var controllers = channels.map(channel => sign_in(port, channel))
  for cycle in 1..=last_cycle { run_cycle(plant, edit controllers, cycle) }
  _ = exec.stop(first_run, :kill, 10s)

  second_run = start_voter(port, data)
  var reader = sign_in(port, "A")
  for cycle in 0..=last_cycle {
    if reader.ask("RESULT {cycle}")[0] != plant.expected_result(cycle) {
      panic("cycle {cycle}'s result has changed")
    }
  }

  if exec.stop(second_run, :term, 10s) is not :exited(0) { panic("the voter didn't stop cleanly") }
}

// The operator removes every channel. A and B vouch for each other, which trips the voter, and they
// get their vote once that's reset.
fn check_trip_and_removal_outlast_kill(port: net.Port) {
  plant = Plant { pressure_count: point_count, latch: true }
  plant.write_config()
  safe_state = plant.safe_state()
  first_run = start_voter(port, "data-operator")
  var desk = sign_in(port, operator), pair = channels[..2].map(name => sign_in(port, name))
  for line in ["REMOVE A", "REMOVE B", "REMOVE C", "RESTORE A", "RESTORE B"] { _ = desk.ask(line) }
  for edit controller in pair { _ = controller.ask("ADOPT 0 {safe_state}") }
  for cycle in 1..=13 {
    verdicts = if cycle <= 5 { "safe A=ignored B=ignored" } else { "held A=agreed B=agreed" }
    expect_cycle(plant, edit pair, cycle, "RESULT {cycle} {verdicts} C=ignored {safe_state}")
  }

  _ = exec.stop(first_run, :kill, 10s)

  second_run = start_voter(port, "data-operator")
  desk = sign_in(port, operator)
  standing = desk.ask("STATUS")[1]
  if standing != "STANDING A=healthy B=healthy C=out tripped=1" {
    panic("the kill left {standing}")
  }

  _ = desk.ask("RESET 1")
  pair = channels[..2].map(name => sign_in(port, name))
  run_cycle(plant, edit pair, 14)
  _ = exec.stop(second_run, :kill, 10s)
}

// C's drift is just enough to be outvoted, and so is within tolerances that are 1 wider. With those
// that are 1 narrower, A and B don't agree by themselves.
fn check_each_start_uses_its_config(port: net.Port) {
  plant = Plant { pressure_count: point_count }
  safe_state = plant.safe_state()
  for cycle in 1..=13 {
    slack = if cycle == 12 { 1 } else if cycle == 13 { -1 } else { 0 }
    Plant { ..plant, slack, latch: cycle % 2 == 1 }.write_config()
    voter = start_voter(port, "data-changes")
    var controllers = channels.map(channel => sign_in(port, channel))
    var expected = plant.expected_result(cycle)
    if cycle == 12 { expected = expected.replace("outvoted", "agreed") }
    if cycle == 13 {
      _ = sign_in(port, operator).ask("REMOVE C")
      expected = "RESULT 13 safe A=unconfirmed B=unconfirmed C=ignored {safe_state}"
    }

    expect_cycle(plant, edit controllers, cycle, expected)
    is_tripped = controllers[0].ask("STATUS")[1].contains("tripped=")
    if is_tripped != (cycle == 13) { panic("cycle {cycle} left the wrong trip") }
    _ = exec.stop(voter, :kill, 10s)
  }
}

fn main() {
  port = settings.port("PORT") else panic("PORT isn't set")
  check_results_outlast_kill(Plant { pressure_count: point_count }, port)  // The longest lines.
  check_results_outlast_kill(Plant { pressure_count: 600 }, port)
  check_trip_and_removal_outlast_kill(port)
  check_each_start_uses_its_config(port)
}
