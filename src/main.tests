// How the voter starts and stops. The other tests of the whole server are in scenes/, with a file
// for each subject.
import server/scenarios { checkpoint, run_command, send_sigterm, start, write_file }
import ./scenes/harness {
  arguments, ask, elapsed, example_plant, flowing, run_cycle, safe, send, short_plant, status,
  tokens_setting, tuned, with_server,
}

with scenarios

// The last build without an operator wrote this, for cycles of 50, 50.2, 50.1 and of 50, 55, 60.
// The space that the store reserves is left out.
const old_data = embed "../test/old-data/"

// The last build whose config couldn't change wrote this, with the latch on. Cycle 1 tripped it,
// and 2 to 4 excluded C, which adopted. C still owes cycle 5, of 50 and 50.2, and A has sent 50
// for 6.
const tripped_data = embed "../test/tripped-data/"

// ## Bad settings

test "the voter won't start without a token for each channel" {
  with_server(() => {
    send_sigterm()
    since = checkpoint()
    start([tokens_setting(["A", "B"])])
    expect since.exit_codes() == [2]
  })
}

test "the voter won't start on a bad config, or on another config's data" {
  with_server(() => {
    send_sigterm()
    (from, to, complaint) = each(
      (`"v"`, `"p"`, "used twice"),
      (`"v"`, `"V"`, "lower-case"),
      (`"pair_tolerance": 1`, `"pair_tolerance": 3`, "more than tolerance"),
      (`"probation_cycles": 2`, `"probation_cycles": 0`, "probation_cycles"),
      (`"strikes_to_exclude": 2`, `"strikes_to_exclude": 0`, "strikes_to_exclude"),
      (`"safe": 0`, `"safe": 0.0001`, "safe"),
      (`"tolerance": 2`, `"tolerance": -2`, "tolerance"),
      (`"v"`, `"` + "v".repeat(33) + `"`, "1 to 32"),
      (`"safe": 0`, `"safe": 1`, "another config"),
      (`"closed"`, `"open"`, "another config"),
    )
    write_file("plant.json", short_plant.replace(from, to))
    ended = run_command(arguments)
    expect ended.exit_code == 2
    expect ended.stderr.contains(complaint)
  })
}

test "the voter won't start with a timeout of 0" {
  with_server(() => {
    send_sigterm()
    expect run_command("{arguments} --timeout 0s").exit_code == 2
  })
}

// ## Shutting down

test "a shutdown doesn't wait for an idle client" {
  with_server(() => {
    since = checkpoint()
    send_sigterm()
    expect since.exit_codes() == [0]
    expect elapsed(since) < 1s
  })
}

test "a shutdown doesn't wait for a refused client to hang up" {
  with_server(() => {
    expect send("stranger", "HELLO wrong") == "ERR denied"
    since = checkpoint()
    send_sigterm()
    expect since.exit_codes() == [0]
    expect elapsed(since) < 1s
  })
}

// ## Data from earlier builds

test "data from before there was an operator still opens" {
  with_server(each(example_plant, tuned("1", "0")), data: old_data, () => {
    expect status() == [
      "RESULT 2 safe A=unconfirmed B=unconfirmed C=unconfirmed {safe}",
      "STANDING A=healthy B=healthy C=healthy",
      "STATE 2 {safe}",
    ]
    expect run_cycle(3, "50 50.2 58")[0]
      == "RESULT 3 triple A=agreed B=agreed C=outvoted {flowing("50.2")}"
    expect ask("operator", "RESET 2") == ["ERR stale"]
    expect ask("operator", "RESULT 1")[0]
      == "RESULT 1 triple A=agreed B=agreed C=agreed {flowing("50.1")}"
  })
}

test "data from before the config could change goes on by a new one" {
  with_server(tuned("1", "0.1"), data: tripped_data, () => {
    expect status() == [
      "RESULT 5 held A=agreed B=agreed C=ignored {safe}",
      "STANDING A=healthy B=healthy C=probation:0/5 tripped=1",
      "STATE 5 {safe}",
    ]
    expect run_cycle(5, "- - 50.2")[1].ends_with("C=excluded tripped=1")
    _ = ask("operator", "RESET 1")
    expect run_cycle(6, "- 50.2 -")[..2] == [
      "RESULT 6 safe A=unconfirmed B=unconfirmed C=ignored {safe}",
      "STANDING A=healthy B=healthy C=excluded",
    ]
  })
}
