// Starts the built voter and talks to it, for the scripts in this folder.
import exec
import net
import server/listener

pub const example_plant: Str = embed "../plant.json"
pub const usual_file_limit = 1_024
pub const channels: List<Text> = ["A", "B", "C"]
pub const operator: Text = "operator"
pub const observers: List<Text> = List.filled_by(20, i => "observer-{i}")

pub fn token(name: Str) -> Text { "the-secret-token-of-{name}" }

pub fn start_voter(port: net.Port, data: Str, file_limit: Int = usual_file_limit) -> exec.Child {
  program = Env.get("PROGRAM") else panic("PROGRAM isn't set")

  // The timeout is long so that a busy machine can't make a controller late.
  arguments: List<Text> = [
    "--listen",
    "127.0.0.1:{port}",
    "--config",
    "plant.json",
    "--data",
    data,
    "--timeout",
    "60s",
  ]
  tokens = (channels + [operator] + observers).map(name => "{name}:{token(name)}").join(",")
  options = exec.Start {
    output: :pipe,
    error: :inherit,
    limits: [exec.ResourceLimit { resource: :files, soft: file_limit, hard: file_limit }],
    settings: [exec.any_env("TOKENS", tokens)],
  }

  :started(voter) =
    exec.start(exec.any_program(program, arguments), options) else panic("the voter didn't start")
  if Exec.stream(voter, :output)?.next() is none { panic("the voter didn't start") }
  voter
}

// The connection only refers to the socket, which closes when it's dropped.
pub data Client { socket: net.Conn, connection: listener.Connection }

// Returns the reply's three lines.
pub fn Client.ask(edit self, request: Str) -> List<Text> {
  @connection.send("{request}\n")
  var lines = List<Text>()
  for _ in 0..3 {
    line = @connection.read_line(1 << 20).utf8_lossy()
    if line.starts_with("ERR") { panic("the voter said {line}") }
    lines.push(line)
  }

  lines
}

// Sends HELLO, and returns false if the voter is full.
pub fn Client.is_admitted(edit self, name: Str) -> Bool {
  {
    @connection.send("HELLO {token(name)}\n")
    first = @connection.read_line(1 << 20).utf8_lossy()
    if first == "ERR full" { return false }
    if first.starts_with("ERR") { panic("the voter said {first}") }
    for _ in 0..2 { _ = @connection.read_line(1 << 20) }
    true
  } catch :aborted {
    false  // In a crowd, the error line may be lost.
  }
}

pub fn connect(port: net.Port) -> Client {
  socket = net.connect("127.0.0.1", port)
  connection = listener.wrap_outgoing(socket.id(), 60s)
  Client { socket, connection }
}

pub fn sign_in(port: net.Port, channel: Str) -> Client {
  var client = connect(port)
  _ = client.ask("HELLO {token(channel)}")
  client
}

// Signs in again and again until the voter is full, and returns the connections, still open.
pub fn take_connections(port: net.Port, name: Str) -> List<Client> {
  var taken = List<Client>()
  loop {
    var client = connect(port)
    client.connection.send("HELLO {token(name)}\n")
    if client.connection.read_line(1 << 20) == "ERR full" { return taken }
    taken.push(client)
  }
}
