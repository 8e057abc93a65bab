// These tests run the real main on a simulated network, disk and clock.
import server/scenarios { checkpoint, run_command, send_sigterm, write_bytes, write_file }

with scenarios

const plant_json = """
  \{
    "pressures": [\{"name": "p", "tolerance": 2, "pair_tolerance": 1, "safe": 0}],
    "valves": [\{"name": "v", "safe": "closed"}],
    "strikes_to_exclude": 2,
    "probation_cycles": 2
  }
  """

const arguments = "--listen 127.0.0.1:8090 --config plant.json"

fn with_server(scenario: fn()) {
  scenarios.run(
    main,
    settings: arguments.words().list(),
    files: [("plant.json", plant_json)],
    scenario,
  )
}

// Sends a request on the named connection, which stays open. Returns the reply, which is empty if
// there wasn't one.
fn send(connection: Str, request: Str) -> Text {
  write_bytes(connection, "{request}\n", 10s).bytes().utf8_lossy().trim_end()
}

test "a new voter starts in the safe state" {
  with_server(() => {
    expect send("client", "RESULT 0") == "RESULT 0 p=0 v=closed"
    expect send("client", "RESULT 1") == "ERR pending"
    expect send("client", "RESULT -1") == "ERR syntax"
  })
}

test "a line that isn't a command, or is too long, closes the connection" {
  with_server(() => {
    (line, expected) = each(("NOPE", "ERR unknown\n"), ("x".repeat(70_000), "ERR long\n"))
    reply = write_bytes("client", "{line}\nRESULT 0\n", 1s)
    expect reply.bytes() == expected
    expect reply.is_closed()
  })
}

test "the voter won't start on a bad config, or on another config's data" {
  with_server(() => {
    send_sigterm()
    (from, to, complaint) = each(
      (`"v"`, `"p"`, "used twice"),
      (`"v"`, `"V"`, "lower-case"),
      (`"pair_tolerance": 1`, `"pair_tolerance": 3`, "more than tolerance"),
      (`"probation_cycles": 2`, `"probation_cycles": 0`, "probation_cycles"),
      (`"closed"`, `"open"`, "another config"),
    )
    write_file("plant.json", plant_json.replace(from, to))
    ended = run_command(arguments)
    expect ended.exit_code == 2
    expect ended.stderr.contains(complaint)
  })
}

test "a shutdown doesn't wait for an idle client" {
  with_server(() => {
    expect send("client", "RESULT 1") == "ERR pending"
    since = checkpoint()
    send_sigterm()
    expect since.exit_codes() == [0]
    expect checkpoint().at - since.at < 1000
  })
}
