// A connection's life: signing in, taking a place in its client's share, passing requests on, and
// being turned away.
import error
import net
import tasks
import server/auth_throttle
import server/config
import server/listener
import server/slots
import ./protocol
import ./refusal { Refusal }
import ./requests
import ./role { Role }

// Each connection takes its turn at the processor, so a client with thousands could hold up a vote.
const max_connections_per_share = 32

// How long a refused client may be silent, and how long it may go on sending, before it's cut off.
const linger_silence = 2s
const linger_time = 8s

pub const options: listener.Options = listener.Options {
  read_timeout: 30s,
  shutdown_timeout: 4s,
  memory_per_connection: 8 * protocol.max_line_size,  // for a request, its values and the reply
}

pub fn handle_connection(
  edit connection: listener.Connection,
  tokens: config.Tokens,
  timeout: Duration,
) {
  // A request is handled only after a sign-in, and in the role that its token has.
  claim before requests.respond(from, _, _) {
    last sign_in returned some(owner) and from == role.of_token(owner)
  }

  // Until then, the client is sent nothing that depends on the tokens or on the voter. That takes
  // two claims, since there are two ways to send. This one covers all that goes by the connection.
  claim before listener.Connection.send(_, bytes) {
    sign_in returned some(_) or bytes == "ERR denied\n" or bytes == "ERR long\n"
  }

  // This one covers the line that `turn_away` writes straight to the socket in a crowd.
  claim before turn_away(_, line) {
    sign_in returned some(_) or line == "ERR denied\n" or line == "ERR long\n"
  }

  refusal = converse(edit connection, tokens, timeout) catch :too_long { Refusal.long }
  turn_away(edit connection, protocol.format_refusal(refusal))
}

// Returns the refusal that ends the connection.
fn converse(
  edit connection: listener.Connection,
  tokens: config.Tokens,
  timeout: Duration,
) -> Refusal {
  connection.mark_idle()  // A shutdown doesn't wait for a connection that is between requests.
  name = sign_in(edit connection, tokens) else return :denied
  client = role.of_token(name)
  slots.try_run(
    share_limit(one_in: 6),
    client.share(),
    () => serve(edit connection, client, timeout),
  ) else :full
}

// Returns the name that the client's token belongs to.
fn sign_in(edit connection: listener.Connection, tokens: config.Tokens) -> Text? {
  claim if succeeds and result is some(owner) {
    last auth_throttle.verify_token_text returned :valid(verified) and verified == owner
  }

  token = try protocol.parse_hello(connection.read_line(protocol.max_line_size))
  match auth_throttle.verify_token_text(connection.socket, token, tokens) {
    :valid(name) => name
    :invalid | :try_later => none
  }
}

// Each channel and the operator has a sixth of the listener's room, the observers have one between
// them, and refused clients have a twelfth. That leaves a twelfth for those yet to sign in.
fn share_limit(one_in: Int) -> slots.Limit {
  part = options.effective_max_connections() / one_in
  slots.Limit { name: "connections", max_per_key: part.clamp(1, max_connections_per_share) }
}

fn serve(edit connection: listener.Connection, client: Role, timeout: Duration) -> Refusal {
  connection.idle_timeout = forever  // A bench may stand still. TCP keepalive drops a dead client.
  connection.send(requests.status())
  connection.flush()
  loop {
    connection.mark_idle()
    line = connection.read_line(protocol.max_line_size)
    reply = requests.respond(client, line, timeout) catch e {
      match e {
        // The client may be speaking another protocol, so its later lines mustn't run as commands.
        Refusal(:unknown) => return :unknown
        Refusal(reason) => protocol.format_refusal(reason)
        error.Error(failure) => {
          Log.line("can't use the store: {failure}")
          protocol.format_refusal(:down)
        }
      }
    }

    connection.send(reply)
    connection.flush()  // The next request may wait for its cycle, and mustn't hold this back.
  }
}

// Sends a refused client its last line, and closes the socket. The listener would keep that open
// for as long as the client went on sending, however many such clients there were.
fn turn_away(edit connection: listener.Connection, line: Str) {
  if slots.try_run(share_limit(one_in: 12), "refused", () => linger(edit connection, line))
      is none {
    _ = Net.write_some(connection.socket, line)
  }

  Net.close(connection.socket)
}

// Closing a socket with unread input resets it, which can cost the client the line. So this drops
// whatever comes until the client hangs up, or the time runs out.
fn linger(edit connection: listener.Connection, line: Str) {
  connection.idle_timeout = linger_silence
  {
    connection.send(line)
    connection.flush()
    Net.shutdown(connection.socket)
    tasks.limit_waits(
      linger_time,
      () => loop {
        connection.mark_idle()
        _ = connection.read_some(protocol.max_line_size)
      },
    )
  } catch _ {}
}

// The listener has ended the connection itself. As in `turn_away`, it isn't left to linger.
pub fn send_goodbye(socket: net.Conn, reason: listener.EndReason) {
  if reason is :full { _ = Net.write_some(socket, protocol.format_refusal(:full)) }
  match reason {
    :full | :too_long | :idle | :closed => Net.close(socket)
    :draining | :stopped(_) | :aborted => {}
  }
}
