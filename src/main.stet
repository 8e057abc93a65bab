// TOKENS=A:TOKEN,B:TOKEN,C:TOKEN voter --listen HOST:PORT --config FILE [--data DIR] [--timeout 1s]
//
// Votes on the results of three redundant controllers. README.md describes the protocol.
import cli
import net
import settings
import system
import tasks
import server/config
import server/listener
import server/rules
import server/saved_state
import server/saved_state_disk
import ./channel { Channel }
import ./extra_time { ExtraTime, Grants }
import ./plant { Plant }
import ./saving { Attempts, SavingSubmits, SavingTimeout, TimeoutSlot }
import ./state { database }
import ./talk
import ./timer
import ./voter { Voter }

data Options {
  listen: net.Address,     // where the controllers connect
  config: cli.File,        // the JSON file that describes the plant
  data: cli.File?,         // the folder that holds the results (data by default)
  timeout: Duration = 1s,  // how long a cycle waits for the other channels after the first
}

Options is cli.Cli { config as "--config" }

const bad_setting: u8 = 2

// The exit code is 2 for a bad setting, 3 if the data is in use, 4 if it's damaged, and 1 for any
// other failure.
fn main() {
  system.private_file_modes()  // so that this machine's other users can't read what it saves
  options = cli.read<Options>("voter")
  if options.timeout <= 0s { fail cli.invalid("voter", "--timeout must be more than 0") }
  plant = settings.json_file<Plant>(options.config.path())
  if plant.problem() is some(problem) { fail config.exit_error(bad_setting, problem) }
  tokens = read_tokens()

  data: Path = options.data?.path() else "data"
  with saved_state.Store = saved_state_disk.open_in(database, data) {
    if not database.change(rules.no_caller(), (state, _) => state.set_up(plant)) {
      fail config.exit_error(
        bad_setting,
        "the data is from another config, so use a new folder (only tolerances and latch may change)",
      )
    }

    with ExtraTime = Grants(), SavingSubmits = Attempts(), SavingTimeout = TimeoutSlot() {
      database.upkeep().run(() => serve(options.listen, tokens, options.timeout))
    }
  }
}

fn read_tokens() -> config.Tokens {
  tokens = config.tokens_from_env("TOKENS")
  if not Channel.all.all(channel => tokens.has(channel.label)) {
    fail config.exit_error(bad_setting, "TOKENS needs a token for each of A, B and C")
  }

  tokens
}

fn serve(address: net.Address, tokens: config.Tokens, timeout: Duration) {
  // No request or timeout changes the config that the voter started with.
  claim never uses Voter.retune

  has_listened = listener.serve(
    address.host,
    address.port,
    talk.options,
    port => Console.line("listening on {address.line_with_port(port)}"),
    connection => talk.handle_connection(edit connection, tokens, timeout),
    talk.send_goodbye,
    background: () => timer.run(timeout),
  )
  if not has_listened { tasks.quit(1) }
}
