// Has the built voter refuse clients for every reason that ends a connection, whatever they go on
// sending. One alone has to get its error line, and no number of them may cost a channel or the
// operator a single connection of its share.
//
// This starts in an empty folder, with the program's path in PROGRAM and a free port in PORT.
import exec
import io
import net
import settings
import tasks
import ./harness { Client, connect, example_plant, operator, start_voter, take_connections, token }

// The voter then has room for 96 connections.
const file_limit = 256
const crowd_size = 150

const long_line = "x".repeat(70_000)

// What a client sends first, and the error that it gets. A web browser gets none.
data Offense { opening: Text, error: Text? }

// C and the observers have taken all of their connections.
const offenses: List<Offense> = [
  Offense { opening: "HELLO wrong\n", error: "ERR denied" },
  Offense { opening: "STATUS\n", error: "ERR denied" },
  Offense { opening: "{long_line}\n", error: "ERR long" },
  Offense { opening: "HELLO {token("B")}\n{long_line}", error: "ERR long" },
  Offense { opening: "HELLO {token("B")}\nPING\n", error: "ERR unknown" },
  Offense { opening: "HELLO {token(operator)}\nPING\n", error: "ERR unknown" },
  Offense { opening: "HELLO {token("C")}\n", error: "ERR full" },
  Offense { opening: "HELLO {token("observer-1")}\n", error: "ERR full" },
  Offense { opening: "GET / HTTP/1.1\r\n", error: none },
]

// What a refused client sends again and again.
const chatter: List<Text> = ["", "x", "STATUS\n", "HELLO {token("A")}\n".repeat(100)]

// Returns the error line, or none if the connection ends without one.
fn read_error(edit client: Client) -> Text? {
  loop {
    line = client.connection.read_line(1 << 20) catch _ { return none }
    if line.starts_with("ERR") { return line.utf8_lossy() }
  }
}

// The client sends more behind the refused request, and is slow to read.
fn check_alone(port: net.Port, offense: Offense) {
  var client = connect(port)
  _ = Net.write(client.socket, offense.opening + "STATUS\n".repeat(20))
  _ = tasks.sleep(300ms)
  if read_error(edit client) != offense.error { panic("a lone client got the wrong error") }
  if offense.error is none { return }

  // A reset could have cost it that line on a real network.
  var rest = List<u8>()
  if Net.peek(client.socket) is :broken or Net.read(client.socket, edit rest, 1) is not :closed {
    panic("a lone client's connection didn't end cleanly")
  }
}

// Each client joins once the last has been refused, so none of them is waiting to be heard.
fn check_crowd(port: net.Port, data: Str, offense: Offense, sent: Str) {
  voter = start_voter(port, data, file_limit)
  observers = take_connections(port, "observer-0")
  _taken = take_connections(port, "C")

  var crowd = List<Client>()
  for _ in 0..crowd_size {
    var client = connect(port)
    _ = Net.write(client.socket, offense.opening)
    _ = read_error(edit client)
    crowd.push(client)
    for member in crowd { _ = Net.write_some(member.socket, sent) }
  }

  admitted = ["A", "B", operator].flat_map(name => take_connections(port, name))
  if admitted.size != 3 * observers.size {
    panic("{data}: A, B and the operator got {admitted.size} connections between them")
  }

  _ = exec.stop(voter, :kill, 10s)
}

fn main() {
  port = settings.port("PORT") else panic("PORT isn't set")
  io.save("plant.json", example_plant)

  voter = start_voter(port, "data")
  _taken = ["observer-0", "C"].flat_map(name => take_connections(port, name))
  for offense in offenses { check_alone(port, offense) }
  _ = exec.stop(voter, :kill, 10s)

  for i, offense in offenses {
    for j, sent in chatter { check_crowd(port, "data-{i}-{j}", offense, sent) }
  }
}
