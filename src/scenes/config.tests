// Going on with a run by another config.
import server/scenarios { run_command, send_sigterm, start, write_file }
import ./harness {
  all_agreed, arguments, ask, example_plant, flowing, latching_plant, post, put_on_probation,
  restart_after, run_cycle, safe, status, tuned, with_server,
}

with scenarios

// Kills the voter, and starts it with this config, which mustn't change what STATUS shows.
fn restart_with(config: Str) {
  before = status()
  write_file("plant.json", config)
  restart_after(() => scenarios.kill())
  expect status() == before
}

// ## Tolerances

test "a tolerance may go up, and down again" {
  with_server(example_plant, () => {
    _ = run_cycle(1, "50 50 50")
    restart_with(tuned("1", "0.25"))
    expect run_cycle(2, "50 50.2 51")[0] == "RESULT 2 {all_agreed} {flowing("50.2")}"
    _ = run_cycle(3, "50 50 50")
    restart_with(example_plant)
    expect run_cycle(4, "50 50.2 51")[..2] == [
      "RESULT 4 triple A=agreed B=agreed C=outvoted {flowing("50.2")}",
      "STANDING A=healthy B=healthy C=suspect:1/3",
    ]
  })
}

test "new tolerances keep strikes and removals" {
  with_server(example_plant, () => {
    for cycle in 1..=2 { _ = run_cycle(cycle, "50 50 60") }
    expect ask("operator", "REMOVE A")[1] == "STANDING A=out B=healthy C=suspect:2/3"
    restart_with(tuned("0.5", "0.5"))
    expect run_cycle(3, "- 50 50.4")[..2] == [
      "RESULT 3 pair A=ignored B=agreed C=agreed {flowing("50.2")}",
      "STANDING A=out B=healthy C=suspect:1/3",
    ]
  })
}

test "the open cycle keeps its submissions, and is voted by the new tolerances" {
  with_server(example_plant, () => {
    post("A", "SUBMIT 1 {flowing("50")}")
    post("B", "SUBMIT 1 {flowing("50.7")}")
    restart_with(tuned("1", "0.25"))
    expect run_cycle(1, "- - 51.4")[0] == "RESULT 1 {all_agreed} {flowing("50.7")}"
  })
}

test "a probation keeps its clean cycles, and goes on by the new tolerances" {
  with_server(example_plant, () => {
    put_on_probation(["C"])
    _ = run_cycle(2, "50 50 50.2")
    expect run_cycle(3, "50 50 50.2")[1].ends_with("C=probation:2/5")
    restart_with(tuned("0.5", "0.1"))
    expect run_cycle(4, "50 50 50.1")[1].ends_with("C=probation:3/5")
    expect run_cycle(5, "50 50 50.2")[1].ends_with("C=excluded")
  })
}

test "a late submission on probation is judged by the new tolerances" {
  with_server(example_plant, () => {
    put_on_probation(["C"])
    _ = run_cycle(2, "50 50.2 -")
    (pair_tolerance, pressure, expected) = each(
      ("0.5", "50.5", "probation:1/5"),
      ("0.5", "50.501", "excluded"),
      ("0.1", "50.1", "probation:1/5"),
      ("0.1", "50.2", "excluded"),
    )
    restart_with(tuned("0.5", pair_tolerance))
    expect run_cycle(2, "- - {pressure}")[1].ends_with("C={expected}")
  })
}

// The saved voter is checked as it's read, so it takes a second start to see that it still can be.
test "a result stands, though the new tolerances would have voted otherwise" {
  with_server(example_plant, () => {
    (pressures, kind, config) = each(
      ("50 50.4 50.8", "triple", tuned("0", "0")),
      ("50 50.2 -", "pair", tuned("0", "0")),
      ("50 55 60", "safe", tuned("5", "5")),
    )
    published = run_cycle(1, pressures)
    expect published[0].starts_with("RESULT 1 {kind} ")
    for _ in 0..2 { restart_with(config) }
    expect ask("operator", "RESULT 1") == published
  })
}

// ## The latch

test "switching the latch on trips nothing until the next safe result" {
  with_server(example_plant, () => {
    expect run_cycle(1, "50 55 60")[0].starts_with("RESULT 1 safe ")
    restart_with(latching_plant)
    expect status()[1] == "STANDING A=healthy B=healthy C=healthy"
    expect run_cycle(2, "50 50 50")[0] == "RESULT 2 {all_agreed} {flowing("50")}"
    expect run_cycle(3, "50 55 60")[..2] == [
      "RESULT 3 safe A=unconfirmed B=unconfirmed C=unconfirmed {safe}",
      "STANDING A=healthy B=healthy C=healthy tripped=3",
    ]
    expect run_cycle(4, "50 50 50")[0] == "RESULT 4 held A=agreed B=agreed C=agreed {safe}"
  })
}

test "once the latch is switched off, a safe result trips nothing" {
  with_server(latching_plant, () => {
    _ = run_cycle(1, "50 50 50")
    restart_with(example_plant)
    expect run_cycle(2, "50 55 60")[..2] == [
      "RESULT 2 safe A=unconfirmed B=unconfirmed C=unconfirmed {safe}",
      "STANDING A=healthy B=healthy C=healthy",
    ]
    expect run_cycle(3, "50 50 50")[0] == "RESULT 3 {all_agreed} {flowing("50")}"
  })
}

test "a trip can't be ended by taking the latch out of the config" {
  with_server(latching_plant, () => {
    _ = run_cycle(1, "50 55 60")
    for _ in 0..2 { restart_with(example_plant) }
    expect ask("operator", "RESET 1") == ["ERR unsafe"]
    expect run_cycle(2, "50 55 60")[1].ends_with("tripped=1")
    expect run_cycle(3, "50 50 50")[..2] == [
      "RESULT 3 held A=agreed B=agreed C=agreed {safe}",
      "STANDING A=healthy B=healthy C=healthy tripped=1",
    ]

    // That's the last trip.
    expect ask("operator", "RESET 1")[1] == "STANDING A=healthy B=healthy C=healthy"
    expect run_cycle(4, "50 55 60")[1] == "STANDING A=healthy B=healthy C=healthy"
    expect run_cycle(5, "50 50 50")[0] == "RESULT 5 {all_agreed} {flowing("50")}"
  })
}

// ## A change that's refused, or can't be saved

test "a config that differs in anything else is refused, and changes nothing" {
  with_server(example_plant, () => {
    before = run_cycle(1, "50 50 50")
    send_sigterm()
    (inlet, blowdown) = (`"inlet", "safe": "closed"`, `"blowdown", "safe": "open"`)
    wider = tuned("1", "0.25")
    refused = each(
      wider.replace(`"safe": 0`, `"safe": 1`),
      wider.replace("separator", "header"),
      wider.replace(inlet, "?").replace(blowdown, inlet).replace("?", blowdown),
      wider.replace(blowdown, blowdown + `}, {"name": "vent", "safe": "open"`),
      wider.replace(`"strikes_to_exclude": 3`, `"strikes_to_exclude": 4`),
      wider.replace(`"probation_cycles": 5`, `"probation_cycles": 4`),
      tuned("1", "1.5"),
    )
    write_file("plant.json", refused)
    ended = run_command(arguments)
    expect ended.exit_code == 2
    expect ended.stderr.contains(
      if refused.contains("1.5") { "more than" } else { "another config" }
    )

    restart_after(() => write_file("plant.json", example_plant))
    expect status() == before
    expect run_cycle(2, "50 50.2 51")[0].contains("C=outvoted")
  })
}

test "whatever fails during a start with a new config, the next start goes by its own" {
  set_time_limit(120s)
  with_server(example_plant, () => {
    before = run_cycle(1, "50 50 60")
    send_sigterm()
    write_file("plant.json", tuned("1", "0.25"))
    simulate(() => start([]))

    scenarios.power_loss()
    (config, verdict) = each((tuned("0.5", "0.25"), "outvoted"), (tuned("1", "0.25"), "agreed"))
    restart_after(() => write_file("plant.json", config))
    expect status() == before
    expect run_cycle(2, "50 50.2 51")[0].contains("C={verdict}")
  })
}

test "on a full disk, the voter starts with the same config, but not with one that it can't save" {
  with_server(example_plant, () => {
    before = run_cycle(1, "50 50 60")
    restart_after(() => {
      send_sigterm()
      scenarios.set_disk_fault(:full)
    })

    expect status() == before
    send_sigterm()
    write_file("plant.json", tuned("1", "0.25"))
    expect run_command(arguments).exit_code == 1
  })
}

test "a second voter can't give new tolerances to one that's running" {
  with_server(example_plant, () => {
    write_file("plant.json", tuned("1", "0.25"))
    expect run_command(arguments).exit_code == 3
    expect run_cycle(1, "50 50.2 51")[0].contains("C=outvoted")
  })
}
