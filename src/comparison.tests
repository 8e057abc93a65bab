// Compares the voter with the model, from the text of a config and of each request to the reply.
import json
import ./bench { Bench, Request, mixed_setup, random_setup, small_setup }
import ./channel { Channel }
import ./model { Model, Setup, labels }
import ./plant { Plant }
import ./protocol
import ./voter { Voter }

fn channel_of(request: Request) -> Channel {
  Channel.all[labels.find(request.sender) else panic("the operator has no channel")]
}

// Returns the error, if the request is refused.
fn send(edit voter: Voter, request: Request) -> Text? {
  {
    match protocol.parse(voter.plant, request.line) {
      :submit(ballot) => voter.submit(channel_of(request), ballot)
      :adopt(cycle, values) => voter.adopt(channel_of(request), cycle, values)
      :operate(:reset(cycle)) => voter.reset(cycle)
      :operate(:remove(named)) => voter.remove(named)
      :operate(:restore(named)) => voter.restore(named)
      :status | :result(_) => panic("{request.line} was read as a query")
    }
  } catch refusal {
    return protocol.format_refusal(refusal)
  }

  none
}

// Takes random steps in both, and returns each error or STATUS reply. With `retune_every`, they're
// given a new config that often.
fn compare(
  setup: Setup,
  seed: u64,
  has_operator: Bool,
  step_count: Int,
  retune_every: Int? = none,
) -> List<Text> {
  var bench = Bench(seed, has_operator), model = Model(setup)
  var voter = Voter(json.decode<Plant>(setup.config()))
  var replies = List<Text>()
  for done in 0..step_count {
    if retune_every is some(period) and done % period == 0 {
      next = bench.next_setup(model.setup)
      expect voter.retune(json.decode<Plant>(next.config())) == model.restart_with(next)
      expect protocol.format_reply(voter, voter.latest) == model.reply(model.latest)
    }

    step = bench.next_step(model)
    refusal = match step {
      :submit(_, _, _) | :adopt(_, _, _) | :operate(_) =>
        send(edit voter, bench.request(setup, step))
      :time_out(cycle, spared) => {
        voter.time_out(cycle, spared.map(member => Channel.all[member]))
        none
      }
    }

    expect refusal == model.apply(step)
    status = protocol.format_reply(voter, voter.latest)
    expect status == model.reply(model.latest)
    replies.push(refusal else status)
  }

  replies
}

test "the voter agrees with the model on any plant" (plant_seed: u64, seed: u64) {
  (has_operator, latch) = each((false, false), (true, false), (true, true))
  _ = compare(random_setup(plant_seed, latch), seed, has_operator, 300)
}

test "the voter agrees with the model as its config changes" (plant_seed: u64, seed: u64) {
  (has_operator, period) = each((false, 7), (true, 2), (true, 25))
  _ = compare(random_setup(plant_seed, false), seed, has_operator, 300, retune_every: period)
}

test "a long run with a changing config agrees with the model, and reaches the rare states" {
  replies = compare(mixed_setup(), 1, has_operator: true, 20_000, retune_every: 10)
  rare_words: List<Text> = [
    "triple",
    "pair",
    "held",
    "probation:2/",
    "A=ignored B=ignored C=ignored",
  ]
  expect rare_words.filter(words => not replies.any(reply => reply.contains(words))) == []
}

test "a long run agrees with the model, and reaches the rare states" {
  setup = each(small_setup(), mixed_setup())
  replies = compare(setup, 1, has_operator: false, 20_000)
  rare_words: List<Text> = [
    "triple",
    "pair",
    "outvoted",
    "unconfirmed",
    "A=excluded B=excluded",
    "suspect:{setup.strike_limit - 1}/",
    "probation:{setup.probation_length - 1}/",
    "ERR early",
    "ERR conflict",
    "ERR healthy",
    "ERR stale",
    "ERR mismatch",
  ]
  expect rare_words.filter(words => not replies.any(reply => reply.contains(words))) == []

  expect any i in 1..replies.size {
    replies[i - 1].contains("C=probation") and replies[i].contains("C=healthy")
  }
}

test "a long run with a latch and an operator agrees with the model, and reaches the rare states" {
  setup = Setup { ..each(small_setup(), mixed_setup()), latch: true }
  replies = compare(setup, 1, has_operator: true, 20_000)
  rare_words: List<Text> = [
    "triple",
    "pair",
    "held",
    "tripped=",
    "ERR unsafe",
    "C=out",
    "ERR out",
    "A=ignored B=ignored C=ignored",
  ]
  expect rare_words.filter(words => not replies.any(reply => reply.contains(words))) == []

  expect any i in 1..replies.size {
    replies[i - 1].contains("tripped=")
      and replies[i].contains("held")
      and not replies[i].contains("tripped=")
  }

  // Some channel gets back by being vouched for.
  statuses = replies.filter(reply => reply.starts_with("RESULT"))
  has_healthy = statuses.map(status => status.contains("healthy") or status.contains("suspect"))
  expect any i in 1..statuses.size { has_healthy[i] and not has_healthy[i - 1] }
}
