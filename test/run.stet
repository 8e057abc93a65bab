// Runs the built voter on real sockets with the largest plant that it takes: three controllers go
// through a drift, an exclusion and a probation, and the results have to outlast a kill.
//
// This starts in an empty folder, with the program's path in PROGRAM and a free port in PORT.
import exec
import io
import net
import settings
import tasks
import server/listener

const point_count = 1_000
const last_cycle = 60
const tokens = "A:the-secret-token-of-A,B:the-secret-token-of-B,C:the-secret-token-of-C"

// Names and values are both as long as they can be.
const steady = "-999999999999.999"
const drifted = "-999999999000.001"

fn name_of(point: Int) -> Text { "p{point.zero_pad(31)}" }

fn values(pressure: Str) -> Text {
  List.filled_by(point_count, point => "{name_of(point)}={pressure}").join(" ")
}

fn write_config() {
  gauges = List.filled_by(point_count, point => {
    `{"tolerance": 2, "pair_tolerance": 1, "safe": 0, "name": "` + name_of(point) + `"}`
  })

  rest = `"valves": [], "strikes_to_exclude": 3, "probation_cycles": 5`
  io.save("plant.json", "\{\"pressures\": [{gauges.join(",")}], {rest}}")
}

fn start_voter(port: net.Port) -> exec.Child {
  program = Env.get("PROGRAM") else panic("PROGRAM isn't set")

  // The timeout is long so that a busy machine can't make a controller late.
  arguments: List<Text> = [
    "--listen",
    "127.0.0.1:{port}",
    "--config",
    "plant.json",
    "--timeout",
    "60s",
  ]
  options = exec.Start {
    output: :pipe,
    error: :inherit,
    settings: [exec.EnvVar { name: "TOKENS", value: tokens }],
  }

  :started(voter) =
    exec.start(exec.any_program(program, arguments), options) else panic("the voter didn't start")
  if Exec.stream(voter, :output)?.next() is none { panic("the voter didn't start") }
  voter
}

// The connection only refers to the socket, which closes when it's dropped.
type Client { socket: net.Conn, connection: listener.Connection }

// Returns the reply's three lines.
fn Client.ask(edit self, request: Str) -> List<Text> {
  @connection.send("{request}\n")
  var lines = List<Text>()
  for _ in 0..3 {
    line = @connection.read_line(1 << 20).utf8_lossy()
    if line.starts_with("ERR") { panic("the voter said {line}") }
    lines.push(line)
  }

  lines
}

fn sign_in(port: net.Port, channel: Str) -> Client {
  socket = net.connect("127.0.0.1", port)
  connection = listener.wrap_outgoing(socket.id(), 60s)
  var client = Client { socket, connection }
  _ = client.ask("HELLO the-secret-token-of-{channel}")
  client
}

// C drifts in cycles 11 to 13, adopts the state after 20, and so is on probation in 21 to 25.
fn expected_result(cycle: Int) -> Text {
  (basis, verdict) = match cycle {
    11..=13 => ("triple", "outvoted")
    14..=25 => ("pair", "ignored")
    else => ("triple", "agreed")
  }

  "RESULT {cycle} {basis} A=agreed B=agreed C={verdict} {values(steady)}"
}

fn run_cycle(edit controllers: [Client], cycle: Int) {
  tasks.each(edit controllers, (index, controller) => {
    is_c = index == 2
    pressure = if is_c and 11 <= cycle <= 13 { drifted } else { steady }
    reply = controller.ask("SUBMIT {cycle} {values(pressure)}")
    if reply[0] != expected_result(cycle) { panic("cycle {cycle} has the wrong result") }
    if is_c and cycle == 20 { _ = controller.ask(reply[2].replace("STATE", "ADOPT")) }
  })
}

fn main() {
  port = settings.port("PORT") else panic("PORT isn't set")
  write_config()
  first_run = start_voter(port)
  var controllers = ["A", "B", "C"].map(channel => sign_in(port, channel))
  for cycle in 1..=last_cycle { run_cycle(edit controllers, cycle) }
  _ = exec.stop(first_run, :kill, 10s)

  second_run = start_voter(port)
  var reader = sign_in(port, "A")
  for cycle in 1..=last_cycle {
    if reader.ask("RESULT {cycle}")[0] != expected_result(cycle) {
      panic("cycle {cycle}'s result has changed")
    }
  }

  if exec.stop(second_run, :term, 10s) is not :exited(0) { panic("the voter didn't stop cleanly") }
}
