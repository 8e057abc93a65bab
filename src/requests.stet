// Handles one request from a client that has signed in. A reply shows only what's safely on disk.
import server/store
import ./channel { Ballot, Channel, Cycle }
import ./extra_time { ExtraTime }
import ./plant { Values }
import ./protocol { Command }
import ./refusal { Refusal }
import ./role { Role }
import ./saving { SavingSubmits, SavingTimeout }
import ./state { database }
import ./timer
import ./voter { Voter }

// How much longer than the cycle's timeout a SUBMIT waits, to allow for a slow disk.
const extra_patience = 5s

// Fails with a Refusal, or with the store's own error.
pub fn respond(client: Role, line: [u8], timeout: Duration) -> Text {
  // The voter gets just what was asked, and only in the client's own name, if it's a channel.
  claim before submit(sender, sent, _) {
    client == :controller(sender) and last protocol.parse returned :submit(asked) and asked == sent
  }

  claim before adopt(sender, adopted_cycle, adopted) {
    client == :controller(sender)
      and last protocol.parse returned :adopt(asked_cycle, asked)
      and asked_cycle == adopted_cycle
      and asked == adopted
  }

  claim before operate(given) {
    client is :operator and last protocol.parse returned :operate(asked) and asked == given
  }

  claim never uses state.change_voter except [submit, adopt, operate]
  claim never uses Voter.reset except [operate]
  claim never uses Voter.remove except [operate]
  claim never uses Voter.restore except [operate]
  claim never uses Voter.time_out
  claim never uses ExtraTime except [submit]
  claim never uses SavingSubmits except [submit]
  claim never uses SavingTimeout except [submit]

  request = protocol.parse(database.state().current().plant, line)
  match request {
    :status => status()
    :result(cycle) => report(cycle)
    :submit(ballot) => submit(client.own_channel(), ballot, timeout)
    :adopt(cycle, values) => adopt(client.own_channel(), cycle, values)
    :operate(command) => if client is :operator { operate(command) } else { fail Refusal.forbidden }
  }
}

fn submit(from: Channel, ballot: Ballot, timeout: Duration) -> Text {
  claim before Voter.submit(_, sender, sent) { sender == from and sent == ballot }
  claim before timer.save_submit(sender, cycle, _) { sender == from and cycle == ballot.cycle }
  claim never uses ExtraTime except [timer.save_submit]
  claim never uses SavingSubmits except [timer.save_submit]
  claim never uses SavingTimeout except [timer.save_submit]
  claim never uses Voter.adopt
  claim before report(cycle) { cycle == ballot.cycle }

  timer.save_submit(
    from,
    ballot.cycle,
    () => state.change_voter(voter => voter.submit(from, ballot)),
  )
  if not state.wait_until(timeout + extra_patience, voter => voter.latest.cycle >= ballot.cycle) {
    fail Refusal.pending
  }

  report(ballot.cycle)
}

fn adopt(from: Channel, cycle: Cycle, values: Values) -> Text {
  claim before Voter.adopt(_, sender, adopted_cycle, adopted) {
    sender == from and adopted_cycle == cycle and adopted == values
  }

  claim never uses Voter.submit

  state.change_voter(voter => voter.adopt(from, cycle, values))
  status()
}

fn operate(command: Command) -> Text {
  claim before Voter.reset(_, cycle) { command == :reset(cycle) }
  claim before Voter.remove(_, named) { command == :remove(named) }
  claim before Voter.restore(_, named) { command == :restore(named) }
  claim never uses Voter.submit
  claim never uses Voter.adopt

  state.change_voter(voter => match command {
    :reset(cycle) => voter.reset(cycle)
    :remove(named) => voter.remove(named)
    :restore(named) => voter.restore(named)
  })

  status()
}

pub fn status() -> Text {
  saved = database.state()
  protocol.format_reply(saved.current(), saved.current().latest)
}

fn report(cycle: Cycle) -> Text {
  store.read_state(database.state(), saved => {
    result = saved.result(cycle) else fail Refusal.pending
    protocol.format_reply(saved.current(), result)
  })
}
