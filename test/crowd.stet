// Runs the built voter among 500 refused clients that ignore its replies and keep sending. That's
// more than it has room for with the usual limit on open files.
//
// This starts in an empty folder, with the program's path in PROGRAM and a free port in PORT.
import exec
import io
import net
import settings
import tasks
import ./harness { Client, channels, connect, example_plant, operator, sign_in, start_voter, token }

const crowd_size = 500
const crowd_time = 10s
const fifty = "separator=50 inlet=open blowdown=closed"

// Each client sends STATUS every 50 ms, and starts over whenever that fails.
fn run_crowd(port: net.Port, opening: Str) {
  var sockets = List.filled_by(crowd_size, _ => join_crowd(port, opening))
  while tasks.sleep(50ms) is :woke {
    for edit socket in sockets {
      is_open = socket is some(open) and Net.write_some(open, "STATUS\n") is not :closed
      if not is_open { socket = join_crowd(port, opening) }
    }
  }
}

fn join_crowd(port: net.Port, opening: Str) -> net.Conn? {
  socket = net.connect("127.0.0.1", port) catch e {
    // A voter that's full may reset a connection at once.
    if e.cause is :down | :stopped { return none }
    panic("the crowd can't connect: {e}")
  }

  _ = Net.write(socket, opening)
  socket
}

// Until its HELLO is read, a controller can't be told from the crowd. So one that arrives just as
// all of them do may have to try again.
fn sign_in_through_crowd(port: net.Port, name: Str) -> Client {
  for _ in 0..3 {
    var client = connect(port)
    if client.is_admitted(name) { return client }
    _ = tasks.sleep(100ms)
  }

  panic("the crowd kept {name} out")
}

fn expect_triple(edit controllers: [Client], cycle: Int) {
  tasks.each(edit controllers, (_, controller) => {
    reply = controller.ask("SUBMIT {cycle} {fifty}")
    if reply[0] != "RESULT {cycle} triple A=agreed B=agreed C=agreed {fifty}"
        or reply[1] != "STANDING A=healthy B=healthy C=healthy" {
      panic("cycle {cycle} got {reply}")
    }
  })
}

// A loses its connection before each cycle.
fn vote_in_crowd(port: net.Port, edit controllers: [Client]) {
  for cycle in 2..=11 {
    Net.close(controllers[0].socket)
    _ = tasks.sleep(crowd_time / 10)
    controllers[0] = sign_in_through_crowd(port, "A")
    _ = sign_in_through_crowd(port, operator)
    expect_triple(edit controllers, cycle)
  }
}

fn main() {
  port = settings.port("PORT") else panic("PORT isn't set")
  io.save("plant.json", example_plant)
  hello = "HELLO {token("observer-0")}\n"
  openings: List<Text> = [hello, "HELLO wrong\n", "{hello}PING\n", "x".repeat(70_000) + "\n"]
  for index, opening in openings {
    voter = start_voter(port, "data-{index}")
    var controllers = channels.map(channel => sign_in(port, channel))
    expect_triple(edit controllers, 1)
    tasks.cancel_when(() => vote_in_crowd(port, edit controllers), () => run_crowd(port, opening))
    _ = exec.stop(voter, :kill, 10s)
  }
}
