// Handles one connection. A reply shows only what's safely on disk.
import error
import net
import tasks
import server/auth_throttle
import server/config
import server/listener
import server/slots
import server/store
import ./channel { Ballot, Channel, Cycle }
import ./extra_time { ExtraTime }
import ./plant { Values }
import ./protocol { Command }
import ./refusal { Refusal }
import ./role { Role }
import ./saving { SavingSubmits, SavingTimeout }
import ./state { database }
import ./timer
import ./voter { Voter }

// How much longer than the cycle's timeout a SUBMIT waits, to allow for a slow disk.
const extra_patience = 5s

// Each connection takes its turn at the processor, so a client with thousands could hold up a vote.
const max_connections_per_share = 32

// How long a refused client may be silent, and how long it may go on sending, before it's cut off.
const linger_silence = 2s
const linger_time = 8s

pub const options: listener.Options = listener.Options {
  read_timeout: 30s,
  shutdown_timeout: 4s,
  memory_per_connection: 8 * protocol.max_line_size,  // for a request, its values and the reply
}

pub fn handle_connection(
  edit connection: listener.Connection,
  tokens: config.Tokens,
  timeout: Duration,
) {
  // A request is handled only after a sign-in, and in the role that its token has.
  claim before respond(from, _, _) {
    last sign_in returned some(owner) and from == role.of_token(owner)
  }

  // Until then, the client is sent nothing that depends on the tokens or on the voter.
  claim before listener.Connection.send(_, bytes) {
    sign_in returned some(_) or bytes == "ERR denied\n" or bytes == "ERR long\n"
  }

  claim before turn_away(_, line) {
    sign_in returned some(_) or line == "ERR denied\n" or line == "ERR long\n"
  }

  refusal = converse(edit connection, tokens, timeout) catch :too_long { Refusal.long }
  turn_away(edit connection, protocol.format_refusal(refusal))
}

// Returns the refusal that ends the connection.
fn converse(
  edit connection: listener.Connection,
  tokens: config.Tokens,
  timeout: Duration,
) -> Refusal {
  connection.mark_idle()  // A shutdown doesn't wait for a connection that is between requests.
  name = sign_in(edit connection, tokens) else return :denied
  client = role.of_token(name)
  slots.try_run(
    share_limit(one_in: 6),
    client.share(),
    () => serve(edit connection, client, timeout),
  ) else :full
}

// Each channel and the operator has a sixth of the listener's room, the observers have one between
// them, and refused clients have a twelfth. That leaves a twelfth for those yet to sign in.
fn share_limit(one_in: Int) -> slots.Limit {
  part = options.effective_max_connections() / one_in
  slots.Limit { name: "connections", max_per_key: part.clamp(1, max_connections_per_share) }
}

fn serve(edit connection: listener.Connection, client: Role, timeout: Duration) -> Refusal {
  connection.idle_timeout = forever  // A bench may stand still. TCP keepalive drops a dead client.
  connection.send(status())
  connection.flush()
  loop {
    connection.mark_idle()
    line = connection.read_line(protocol.max_line_size)
    reply = respond(client, line, timeout) catch e {
      match e {
        // The client may be speaking another protocol, so its later lines mustn't run as commands.
        Refusal(:unknown) => return :unknown
        Refusal(reason) => protocol.format_refusal(reason)
        error.Error(failure) => {
          Log.line("can't use the store: {failure}")
          "ERR down\n"
        }
      }
    }

    connection.send(reply)
    connection.flush()  // The next request may wait for its cycle, and mustn't hold this back.
  }
}

// Sends a refused client its last line, and closes the socket. The listener would keep that open
// for as long as the client went on sending, however many such clients there were.
fn turn_away(edit connection: listener.Connection, line: Str) {
  if slots.try_run(share_limit(one_in: 12), "refused", () => linger(edit connection, line))
      is none {
    _ = Net.write_some(connection.socket, line)
  }

  Net.close(connection.socket)
}

// Closing a socket with unread input resets it, which can cost the client the line. So this drops
// whatever comes until the client hangs up, or the time runs out.
fn linger(edit connection: listener.Connection, line: Str) {
  connection.idle_timeout = linger_silence
  {
    connection.send(line)
    connection.flush()
    Net.shutdown(connection.socket)
    tasks.limit_waits(
      linger_time,
      () => loop {
        connection.mark_idle()
        _ = connection.read_some(protocol.max_line_size)
      },
    )
  } catch _ {}
}

// The listener has ended the connection itself. As in `turn_away`, it isn't left to linger.
pub fn send_goodbye(socket: net.Conn, reason: listener.EndReason) {
  if reason is :full { _ = Net.write_some(socket, protocol.format_refusal(:full)) }
  match reason {
    :full | :too_long | :idle | :closed => Net.close(socket)
    :draining | :stopped(_) | :aborted => {}
  }
}

// Returns the name that the client's token belongs to.
fn sign_in(edit connection: listener.Connection, tokens: config.Tokens) -> Text? {
  claim if succeeds and result is some(owner) {
    last auth_throttle.verify_token_text returned :valid(verified) and verified == owner
  }

  token = try protocol.parse_hello(connection.read_line(protocol.max_line_size))
  match auth_throttle.verify_token_text(connection.socket, token, tokens) {
    :valid(name) => name
    :invalid | :try_later => none
  }
}

fn respond(client: Role, line: [u8], timeout: Duration) -> Text {
  // The voter gets just what was asked, and only in the client's own name, if it's a channel.
  claim before submit(sender, sent, _) {
    client == :controller(sender) and last protocol.parse returned :submit(asked) and asked == sent
  }

  claim before adopt(sender, adopted_cycle, adopted) {
    client == :controller(sender)
      and last protocol.parse returned :adopt(asked_cycle, asked)
      and asked_cycle == adopted_cycle
      and asked == adopted
  }

  claim before operate(given) {
    client is :operator and last protocol.parse returned :operate(asked) and asked == given
  }

  claim never uses state.change_voter except [submit, adopt, operate]
  claim never uses Voter.reset except [operate]
  claim never uses Voter.remove except [operate]
  claim never uses Voter.restore except [operate]
  claim never uses Voter.time_out
  claim never uses ExtraTime except [submit]
  claim never uses SavingSubmits except [submit]
  claim never uses SavingTimeout except [submit]

  request = protocol.parse(database.state().current().plant, line)
  match request {
    :status => status()
    :result(cycle) => report(cycle)
    :submit(ballot) => submit(client.own_channel(), ballot, timeout)
    :adopt(cycle, values) => adopt(client.own_channel(), cycle, values)
    :operate(command) => if client is :operator { operate(command) } else { fail Refusal.forbidden }
  }
}

fn submit(from: Channel, ballot: Ballot, timeout: Duration) -> Text {
  claim before Voter.submit(_, sender, sent) { sender == from and sent == ballot }
  claim before timer.save_submit(sender, cycle, _) { sender == from and cycle == ballot.cycle }
  claim never uses ExtraTime except [timer.save_submit]
  claim never uses SavingSubmits except [timer.save_submit]
  claim never uses SavingTimeout except [timer.save_submit]
  claim never uses Voter.adopt
  claim before report(cycle) { cycle == ballot.cycle }

  timer.save_submit(
    from,
    ballot.cycle,
    () => state.change_voter(voter => voter.submit(from, ballot)),
  )
  if not state.wait_until(timeout + extra_patience, voter => voter.latest.cycle >= ballot.cycle) {
    fail Refusal.pending
  }

  report(ballot.cycle)
}

fn adopt(from: Channel, cycle: Cycle, values: Values) -> Text {
  claim before Voter.adopt(_, sender, adopted_cycle, adopted) {
    sender == from and adopted_cycle == cycle and adopted == values
  }

  claim never uses Voter.submit

  state.change_voter(voter => voter.adopt(from, cycle, values))
  status()
}

fn operate(command: Command) -> Text {
  claim before Voter.reset(_, cycle) { command == :reset(cycle) }
  claim before Voter.remove(_, named) { command == :remove(named) }
  claim before Voter.restore(_, named) { command == :restore(named) }
  claim never uses Voter.submit
  claim never uses Voter.adopt

  state.change_voter(voter => match command {
    :reset(cycle) => voter.reset(cycle)
    :remove(named) => voter.remove(named)
    :restore(named) => voter.restore(named)
  })

  status()
}

fn status() -> Text {
  saved = database.state()
  protocol.format_reply(saved.current(), saved.current().latest)
}

fn report(cycle: Cycle) -> Text {
  store.read_state(database.state(), saved => {
    result = saved.result(cycle) else fail Refusal.pending
    protocol.format_reply(saved.current(), result)
  })
}
