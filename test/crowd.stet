// Runs the built voter out of connections, which a simulated one never does. No crowd of other
// clients, signed in or refused, may keep a channel or the operator out.
//
// This starts in an empty folder, with the program's path in PROGRAM and a free port in PORT.
import exec
import io
import net
import settings
import tasks
import ./harness {
  Client, channels, connect, example_plant, observers, operator, sign_in, start_voter,
  take_connections, token,
}
import ./large_plant { Plant, run_cycle }

// ## Clients that have signed in

const valves_only = Plant { pressure_count: 0 }

// C is excluded and then leaks connections. B still has to be able to reconnect and vote.
fn check_leak_spares_others(port: net.Port) {
  valves_only.write_config()
  voter = start_voter(port, "data-leak")
  var controllers = channels.map(channel => sign_in(port, channel))
  for cycle in 1..=13 { run_cycle(valves_only, edit controllers, cycle) }

  _leaked = take_connections(port, "C")
  controllers[1] = sign_in(port, "B")
  run_cycle(valves_only, edit controllers[..2], 14)
  _ = exec.stop(voter, :kill, 10s)
}

// Whatever all of the other clients take between them, a channel can sign in and be counted.
fn check_channel_gets_in(port: net.Port, channel: Str, file_limit: Int) {
  valves_only.write_config()
  voter = start_voter(port, "data-crowd-{channel}-{file_limit}", file_limit)
  request = "SUBMIT 1 {valves_only.voted_values(1)}"
  others = channels.filter(name => name != channel) + [operator] + observers
  var crowd = others.flat_map(name => take_connections(port, name))

  // The controllers' connections now wait for the result, and the observers' go back to being idle.
  for edit client in crowd {
    client.connection.send("{request}\n")
    client.connection.flush()
  }

  var latecomer = sign_in(port, channel)
  if latecomer.ask(request)[0] != valves_only.expected_result(1) {
    panic("{channel} wasn't counted")
  }

  _ = exec.stop(voter, :kill, 10s)
}

// Nor can the channels and the observers keep the operator out.
fn check_operator_gets_in(port: net.Port, file_limit: Int) {
  valves_only.write_config()
  voter = start_voter(port, "data-late-operator-{file_limit}", file_limit)
  _crowd = (channels + observers).flat_map(name => take_connections(port, name))
  _ = sign_in(port, operator)
  _ = exec.stop(voter, :kill, 10s)
}

// ## Refused clients that ignore the replies and keep sending

// That's more than the voter has room for with the usual limit on open files.
const crowd_size = 500
const crowd_time = 10s
const fifty = "separator=50 inlet=open blowdown=closed"

// Each client sends STATUS every 50 ms, and starts over whenever that fails.
fn run_crowd(port: net.Port, opening: Str) {
  var sockets = List.filled_by(crowd_size, _ => join_crowd(port, opening))
  while tasks.sleep(50ms) is :woke {
    for edit socket in sockets {
      is_open = socket is some(open) and Net.write_some(open, "STATUS\n") is not :closed
      if not is_open { socket = join_crowd(port, opening) }
    }
  }
}

fn join_crowd(port: net.Port, opening: Str) -> net.Conn? {
  socket = net.connect("127.0.0.1", port) catch e {
    // A voter that's full may reset a connection at once.
    if e.cause is :down | :stopped { return none }
    panic("the crowd can't connect: {e}")
  }

  _ = Net.write(socket, opening)
  socket
}

// Until its HELLO is read, a controller can't be told from the crowd. So one that arrives just as
// all of them do may have to try again.
fn sign_in_through_crowd(port: net.Port, name: Str) -> Client {
  for _ in 0..3 {
    var client = connect(port)
    if client.is_admitted(name) { return client }
    _ = tasks.sleep(100ms)
  }

  panic("the crowd kept {name} out")
}

fn expect_triple(edit controllers: [Client], cycle: Int) {
  tasks.each(edit controllers, (_, controller) => {
    reply = controller.ask("SUBMIT {cycle} {fifty}")
    if reply[0] != "RESULT {cycle} triple A=agreed B=agreed C=agreed {fifty}"
        or reply[1] != "STANDING A=healthy B=healthy C=healthy" {
      panic("cycle {cycle} got {reply}")
    }
  })
}

// A loses its connection before each cycle.
fn vote_in_crowd(port: net.Port, edit controllers: [Client]) {
  for cycle in 2..=11 {
    Net.close(controllers[0].socket)
    _ = tasks.sleep(crowd_time / 10)
    controllers[0] = sign_in_through_crowd(port, "A")
    _ = sign_in_through_crowd(port, operator)
    expect_triple(edit controllers, cycle)
  }
}

fn check_vote_goes_on_in_crowd(port: net.Port) {
  io.save("plant.json", example_plant)
  hello = "HELLO {token("observer-0")}\n"
  openings: List<Text> = [hello, "HELLO wrong\n", "{hello}PING\n", "x".repeat(70_000) + "\n"]
  for index, opening in openings {
    voter = start_voter(port, "data-{index}")
    var controllers = channels.map(channel => sign_in(port, channel))
    expect_triple(edit controllers, 1)
    tasks.cancel_when(() => vote_in_crowd(port, edit controllers), () => run_crowd(port, opening))
    _ = exec.stop(voter, :kill, 10s)
  }
}

fn main() {
  port = settings.port("PORT") else panic("PORT isn't set")
  check_leak_spares_others(port)
  for file_limit in [harness.usual_file_limit, 256] {
    for channel in channels { check_channel_gets_in(port, channel, file_limit) }
    check_operator_gets_in(port, file_limit)
  }

  check_vote_goes_on_in_crowd(port)
}
