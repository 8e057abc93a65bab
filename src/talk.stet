// Handles one connection. A reply shows only what's safely on disk.
import error
import net
import server/listener
import server/store
import ./protocol
import ./refusal { Refusal }
import ./state { database }
import ./voter { Cycle }

pub const options: listener.Options = listener.Options { shutdown_timeout: 4s }

pub fn handle_connection(edit connection: listener.Connection) {
  loop {
    connection.mark_idle()  // A shutdown doesn't wait for a connection that is between requests.
    line = connection.read_line(protocol.max_line_size)
    reply = respond(line) catch e {
      match e {
        // The client may be speaking another protocol, so its later lines mustn't run as commands.
        Refusal(:unknown) => return connection.send(protocol.format_refusal(:unknown))
        Refusal(reason) => protocol.format_refusal(reason)
        error.Error(failure) => {
          Log.line("can't use the store: {failure}")
          "ERR down\n"
        }
      }
    }

    connection.send(reply)
  }
}

pub fn send_goodbye(socket: net.Conn, reason: listener.EndReason) {
  match reason {
    :full => _ = Net.write(socket, "ERR full\n")
    :too_long => _ = Net.write(socket, "ERR long\n")
    :draining | :idle | :stopped(_) | :closed | :aborted => {}
  }
}

fn respond(line: [u8]) -> Text {
  match protocol.parse(line) {
    :result(cycle) => report(cycle)
  }
}

fn report(cycle: Cycle) -> Text {
  store.read_state(database.state(), state => {
    result = state.result(cycle) else fail Refusal.pending
    protocol.format_reply(state.current().plant, result)
  })
}
