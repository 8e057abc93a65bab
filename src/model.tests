// Compares the voter with a plain model of the rules, which shares none of its code. The model
// keeps every ballot that it's given, and works on the small plant with whole pressures.
import random
import ./channel { Ballot, Channel }
import ./plant { Pressure, Values }
import ./protocol
import ./samples { reading, small_plant }
import ./voter { Voter }

data Reading { pressure: Int, is_open: Bool }

type Status = healthy | excluded | probation

type Member {
  status: Status = :healthy,
  strikes: Int = 0,
  adopted: Int = 0,
  clean: Int = 0,
  sent: Map<Int, Reading> = Map(),
}

type Model {
  members: List<Member> = [Member {}, Member {}, Member {}],
  latest: Int = 0,
  result: Text = "safe A=missing B=missing C=missing",
  state: Text = "p=0 v=closed",
  voted_from: List<Reading> = [],
}

fn are_close(a: Reading, b: Reading, limit: Int) -> Bool {
  (a.pressure - b.pressure).abs() <= limit and a.is_open == b.is_open
}

fn Model.healthy(self) -> List<Member> { @members.filter(member => member.status is :healthy) }

fn Model.votes(self) -> List<Reading> { @healthy().filter_map(it => it.sent.get(@latest + 1)) }

fn Model.submit(edit self, index: Int, cycle: Int, sent: Reading) {
  edit member = @members[index]
  if cycle > @latest + 1 or member.status is :excluded or member.sent.has(cycle) { return }
  member.sent[cycle] = sent
  if member.status is :probation and cycle > member.adopted + member.clean + 1 {
    member.status = :excluded
  }

  if @votes().size == @healthy().size { @publish() }
  @judge_probations(@latest - 1)
}

fn Model.time_out(edit self, cycle: Int) {
  if @votes().is_empty() {
    if cycle == @latest { @judge_probations(cycle) }
  } else if cycle == @latest + 1 {
    @publish()
    @judge_probations(cycle)
  }
}

fn Model.adopt(edit self, index: Int) {
  if @members[index].status is :healthy { return }
  @members[index] = Member { status: :probation, adopted: @latest }
}

// It's too late to submit for `closed`, or any cycle before it.
fn Model.judge_probations(edit self, closed: Int) {
  for edit member in @members {
    due = member.adopted + member.clean + 1
    if member.status is not :probation or due > @latest { continue }
    if member.sent.get(due) is some(sent) {
      member.clean += 1
      if member.clean == 2 { member.status = :healthy }
      if @voted_from.any(other => not are_close(sent, other, 1)) { member.status = :excluded }
    } else if due <= closed {
      member.status = :excluded
    }
  }
}

fn Model.publish(edit self) {
  votes = @votes()
  limit = if votes.size == 3 { 2 } else { 1 }
  is_voted = votes.any(one => votes.count(other => are_close(one, other, limit)) >= 2)
  pressures = votes.map(it => it.pressure).sorted()
  middle = Reading {
    pressure: pressures[votes.size / 2],
    is_open: votes.count(it => it.is_open) >= 2,
  }

  missing_count = @healthy().size - votes.size
  @latest += 1
  @voted_from = votes
  @result = if not is_voted { "safe" } else if votes.size == 3 { "triple" } else { "pair" }
  @state = "p=0 v=closed"
  if is_voted {
    pressure = if votes.size == 3 { F64(middle.pressure) } else { F64(pressures.sum()) / 2.0 }
    @state = "p={pressure} v={if middle.is_open { "open" } else { "closed" }}"
  }

  for index, label in ["A", "B", "C"] {
    edit member = @members[index]
    verdict = match member.sent.get(@latest) {
      _ if member.status is not :healthy => "ignored"
      none => "missing"
      some(_) if not is_voted => "unconfirmed"
      some(sent) => if are_close(sent, middle, limit) { "agreed" } else { "outvoted" }
    }

    @result.add(" {label}={verdict}")
    if verdict == "agreed" and member.strikes > 0 { member.strikes -= 1 }
    if verdict == "outvoted" or (verdict == "missing" and missing_count == 1) {
      member.strikes += 1
    }

    if member.strikes == 2 and member.status is :healthy { member.status = :excluded }
  }
}

fn Model.status(self) -> Text {
  standings = @members.map(member => match member.status {
    :healthy => if member.strikes == 0 { "healthy" } else { "suspect:{member.strikes}/2" }
    :excluded => "excluded"
    :probation => "probation:{member.clean}/2"
  })

  "RESULT {@latest} {@result} {@state}\n"
    + "STANDING A={standings[0]} B={standings[1]} C={standings[2]}\n"
    + "STATE {@latest} {@state}\n"
}

fn Reading.values(self) -> Values {
  reading(Pressure.units(@pressure * 1000), if @is_open { :open } else { :closed })
}

// Takes random steps in both, and returns each STATUS reply. Most steps are sensible ones, or no
// probation would ever be completed.
fn compare(seed: u64, step_count: Int) -> List<Text> {
  var rng = random.new(seed), model = Model {}, voter = Voter(small_plant())
  var replies = List<Text>()
  for _ in 0..step_count {
    index = rng.below(3)
    channel = Channel.all[index]
    cycle = max(model.latest + [-1, 0, 0, 1, 1, 1, 1, 1, 1, 2][rng.below(10)], 0)
    roll = rng.below(20)
    if roll == 0 {
      model.time_out(cycle)
      voter.time_out(cycle)
    } else if roll <= 2 {
      model.adopt(index)
      voter.adopt(channel, voter.latest.cycle, voter.latest.outcome.values) catch :healthy {}
    } else {
      pressure = [50, 50, 50, 50, 50, 51, 51, 52, 53, 70][rng.below(10)]
      sent = Reading { pressure, is_open: rng.below(12) > 0 }
      model.submit(index, cycle, sent)
      voter.submit(channel, Ballot { cycle, values: sent.values() }) catch :early | :conflict {}
    }

    replies.push(protocol.format_reply(voter, voter.latest))
    expect replies.last() == model.status()
  }

  replies
}

test "the voter agrees with the model" (seed: u64) { _ = compare(seed, 300) }

test "a long run agrees with the model, and reaches the rare states" {
  replies = compare(1, 20_000)
  for words in ["triple", "pair", "outvoted", "A=excluded B=excluded", "probation:1/2"] {
    expect replies.any(reply => reply.contains(words))
  }

  expect any i in 1..replies.size {
    replies[i - 1].contains("C=probation") and replies[i].contains("C=healthy")
  }
}
