// A plain model of the rules, which shares none of the voter's code. It keeps every ballot that
// it's given, and writes its own config, requests and replies.

// A pressure is in thousandths. A valve is 1 if it's open and 0 if not, and has no tolerance.
pub data Point { name: Text, is_valve: Bool, tolerance: Int, pair_tolerance: Int, safe: Int }

// The pressures come before the valves.
pub data Setup {
  points: List<Point>,
  strike_limit: Int,
  probation_length: Int,
  latch: Bool = false,
}

// A value for each point.
pub type Reading = List<Int>

pub type Step =
  | submit(member: Int, cycle: Int, reading: Reading)
  | adopt(member: Int, cycle: Int, reading: Reading)
  | time_out(cycle: Int, spared: List<Int>)
  | operate(Order)

pub type Order = reset(cycle: Int) | remove(member: Int) | restore(member: Int)

pub fn Order.line(self) -> Text {
  match self {
    :reset(cycle) => "RESET {cycle}"
    :remove(member) => "REMOVE {labels[member]}"
    :restore(member) => "RESTORE {labels[member]}"
  }
}

pub const labels: List<Text> = ["A", "B", "C"]

fn decimal(thousandths: Int) -> Text { "{F64(thousandths) / 1000.0}" }

fn Point.write(self, value: Int) -> Text {
  if not @is_valve { decimal(value) } else if value == 1 { "open" } else { "closed" }
}

fn Point.config(self) -> Text {
  if @is_valve {
    return "\{\"name\": \"{@name}\", \"safe\": \"{@write(@safe)}\"}"
  }

  "\{\"name\": \"{@name}\", \"safe\": {decimal(@safe)}, \"tolerance\": {decimal(@tolerance)}, "
    + "\"pair_tolerance\": {decimal(@pair_tolerance)}}"
}

pub fn Setup.config(self) -> Text {
  pressures = @points.filter(point => not point.is_valve).map(point => point.config())
  valves = @points.filter(point => point.is_valve).map(point => point.config())
  "\{\"pressures\": [{pressures.join(", ")}], \"valves\": [{valves.join(", ")}], "
    + (if @latch { `"latch": true, ` } else { "" })
    + "\"strikes_to_exclude\": {@strike_limit}, \"probation_cycles\": {@probation_length}}"
}

pub fn Setup.words(self, reading: Reading) -> List<Text> {
  List.filled_by(@points.size, i => "{@points[i].name}={@points[i].write(reading[i])}")
}

fn Setup.are_close(self, a: Reading, b: Reading, is_strict: Bool) -> Bool {
  for i, point in @points {
    limit = if is_strict { point.pair_tolerance } else { point.tolerance }
    if (a[i] - b[i]).abs() > limit { return false }
  }

  true
}

type Status = healthy | excluded | probation | out

type Member {
  status: Status = :healthy,
  strikes: Int = 0,
  adopted: Int = 0,
  clean: Int = 0,
  sent: Map<Int, Reading> = Map(),
}

pub type Model {
  pub readonly setup: Setup,
  members: List<Member> = [Member {}, Member {}, Member {}],
  pub readonly latest: Int = 0,
  results: List<Text> = [],
  pub readonly state: Reading,
  voted_from: List<Reading> = [],
  pub readonly tripped_at: Int = 0,  // This is 0 while there's no trip.
  last_begun: Int = 0,  // The latest cycle that a healthy member has ever submitted for.
}

pub fn Model.new(setup: Setup) -> Model {
  var model = Model { setup, state: setup.points.map(point => point.safe) }
  model.results.push("safe A=missing B=missing C=missing {model.state_text()}")
  model
}

// Returns the error, if the step is refused.
pub fn Model.apply(edit self, step: Step) -> Text? {
  match step {
    :submit(member, cycle, reading) => @submit(member, cycle, reading)
    :adopt(member, cycle, reading) => @adopt(member, cycle, reading)
    :time_out(cycle, spared) => {
      @time_out(cycle, spared)
      none
    }
    :operate(:reset(cycle)) => @reset(cycle)
    :operate(:remove(member)) => {
      @remove(member)
      none
    }
    :operate(:restore(member)) => {
      if @members[member].status is :out { @members[member].status = :excluded }
      none
    }
  }
}

// Returns false if the config is refused.
pub fn Model.restart_with(edit self, setup: Setup) -> Bool {
  if setup.strike_limit != @setup.strike_limit
      or setup.probation_length != @setup.probation_length
      or setup.points.size != @setup.points.size {
    return false
  }

  for i, new in setup.points {
    was = @setup.points[i]
    if new.name != was.name or new.is_valve != was.is_valve or new.safe != was.safe { return false }
  }

  @setup = setup
  true
}

pub fn Model.is_healthy(self, index: Int) -> Bool { @members[index].status is :healthy }

pub fn Model.is_excluded(self, index: Int) -> Bool { @members[index].status is :excluded }

pub fn Model.cycle_owed(self, index: Int) -> Int {
  member = @members[index]
  if member.status is :probation { member.adopted + member.clean + 1 } else { @latest + 1 }
}

// Who gets a whole timeout from an ERR down.
pub type Excused = nobody | only(member: Int) | everyone

pub fn Model.excused_by(self, step: Step) -> Excused {
  :submit(index, cycle, _) = step else return :nobody
  if not @is_awaited(index, cycle) { return :nobody }

  if @is_healthy(index) or @healthy().is_empty() { :everyone } else { :only(index) }
}

// Whether a SUBMIT would count, for the cycle whose timeout is running.
fn Model.is_awaited(self, index: Int, cycle: Int) -> Bool {
  member = @members[index]
  if member.status is :excluded | :out or member.sent.has(cycle) { return false }
  if cycle != @cycle_owed(index) { return false }
  if @healthy().is_empty() { return not @offers().is_empty() }

  if @votes().is_empty() { cycle == @latest == @last_begun } else { cycle == @latest + 1 }
}

fn Model.healthy(self) -> List<Member> { @members.filter(member => member.status is :healthy) }

fn Model.votes(self) -> List<Reading> { @healthy().filter_map(it => it.sent.get(@latest + 1)) }

fn Model.submit(edit self, index: Int, cycle: Int, sent: Reading) -> Text? {
  if cycle > @latest + 1 { return "ERR early\n" }
  edit member = @members[index]
  if member.status is :excluded | :out { return none }
  if member.sent.get(cycle) is some(first) {
    return if cycle > @latest and first != sent { "ERR conflict\n" } else { none }
  }

  member.sent[cycle] = sent
  if member.status is :healthy { @last_begun = max(@last_begun, cycle) }
  if member.status is :probation and cycle > member.adopted + member.clean + 1 {
    member.status = :excluded
  }

  @settle()
  none
}

fn Model.settle(edit self) {
  if @healthy().is_empty() {
    if @offers().size == @on_probation().size >= 2 { @vouch() }
  } else {
    if @votes().size == @healthy().size { @publish() }
    @judge_probations(@latest - 1, [])
  }
}

fn Model.on_probation(self) -> List<Int> { [0, 1, 2].filter(i => @members[i].status is :probation) }

// What each member on probation has sent for the open cycle.
fn Model.offers(self) -> Map<Int, Reading> {
  Map.of_pairs(@on_probation().filter_map(i => (i, copy try @members[i].sent.get(@latest + 1))))
}

// Ends a cycle in which nobody is healthy.
fn Model.vouch(edit self) {
  offers = @offers()
  @publish()
  for index in @on_probation() {
    others = offers.filter((other, _) => other != index).values()
    is_clean = offers.get(index) is some(own)
      and not others.is_empty()
      and others.all(other => @setup.are_close(own, other, true))

    edit member = @members[index]
    member.clean += 1
    if member.clean == @setup.probation_length { member.status = :healthy }
    if not is_clean { member.status = :excluded }
  }
}

fn Model.remove(edit self, index: Int) {
  if @is_healthy(index) and @healthy().size == 1 {
    for edit member in @members {
      if member.status is :probation { member.status = :excluded }
    }
  }

  @members[index] = Member { status: :out }
  @settle()
}

// The members in `spared` have extra time for this cycle, if they're on probation.
pub fn Model.time_out(edit self, cycle: Int, spared: [Int]) {
  if @healthy().is_empty() {
    if cycle == @latest + 1 and not @offers().is_empty() { @vouch() }
  } else if @votes().is_empty() {
    if cycle == @latest == @last_begun { @judge_probations(cycle, spared) }
  } else if cycle == @latest + 1 {
    @publish()
    @judge_probations(cycle, spared)
  }
}

fn Model.adopt(edit self, index: Int, cycle: Int, adopted: Reading) -> Text? {
  if @members[index].status is :healthy { return "ERR healthy\n" }
  if @members[index].status is :out { return "ERR out\n" }
  if cycle != @latest { return "ERR stale\n" }
  if adopted != @state { return "ERR mismatch\n" }
  @members[index] = Member { status: :probation, adopted: @latest }
  none
}

fn Model.reset(edit self, cycle: Int) -> Text? {
  if @tripped_at == 0 or cycle != @tripped_at { return "ERR stale\n" }
  if not @results[@latest].starts_with("held") { return "ERR unsafe\n" }
  @tripped_at = 0
  none
}

// It's too late to submit for any cycle before `closed`, and for that one too, unless spared.
fn Model.judge_probations(edit self, closed: Int, spared: [Int]) {
  for index, edit member in @members {
    due = member.adopted + member.clean + 1
    if member.status is not :probation or due > @latest { continue }
    if member.sent.get(due) is some(sent) {
      member.clean += 1
      if member.clean == @setup.probation_length { member.status = :healthy }
      if @voted_from.any(other => not @setup.are_close(sent, other, true)) {
        member.status = :excluded
      }
    } else if due < closed or (due == closed and not spared.has(index)) {
      member.status = :excluded
    }
  }
}

fn median(values: [Int]) -> Int {
  sorted = values.sorted()
  (sorted[(sorted.size - 1) / 2] + sorted[sorted.size / 2]).floor_div(2)
}

fn Model.publish(edit self) {
  votes = @votes()
  is_strict = votes.size < 3
  is_voted = votes.any(one => votes.count(other => @setup.are_close(one, other, is_strict)) >= 2)
  missing_count = @healthy().size - votes.size
  @latest += 1
  @voted_from = votes
  @state = List.filled_by(@setup.points.size, i => {
    if is_voted { median(votes.map(vote => vote[i])) } else { @setup.points[i].safe }
  })

  var line: Text = if not is_voted { "safe" } else if votes.size == 3 { "triple" } else { "pair" }
  for index, label in labels {
    edit member = @members[index]
    verdict = match member.sent.get(@latest) {
      _ if member.status is not :healthy => "ignored"
      none => "missing"
      some(_) if not is_voted => "unconfirmed"
      some(sent) => if @setup.are_close(sent, @state, is_strict) { "agreed" } else { "outvoted" }
    }

    line.add(" {label}={verdict}")
    if verdict == "agreed" and member.strikes > 0 { member.strikes -= 1 }
    if verdict == "outvoted" or (verdict == "missing" and missing_count == 1) {
      member.strikes += 1
    }

    if member.strikes == @setup.strike_limit and member.status is :healthy {
      member.status = :excluded
    }
  }

  if @setup.latch and not is_voted and @tripped_at == 0 { @tripped_at = @latest }
  if @tripped_at > 0 {
    line = line.replace("triple", "held").replace("pair", "held")
    @state = @setup.points.map(point => point.safe)
  }

  @results.push("{line} {@state_text()}")
}

fn Model.state_text(self) -> Text { @setup.words(@state).join(" ") }

// The reply that gives a published cycle's result.
pub fn Model.reply(self, cycle: Int) -> Text {
  standings = @members.map(member => match member.status {
    :healthy if member.strikes == 0 => "healthy"
    :healthy => "suspect:{member.strikes}/{@setup.strike_limit}"
    :excluded => "excluded"
    :out => "out"
    :probation => "probation:{member.clean}/{@setup.probation_length}"
  })

  trip: Text = if @tripped_at > 0 { " tripped={@tripped_at}" } else { "" }
  "RESULT {cycle} {@results[cycle]}\n"
    + "STANDING A={standings[0]} B={standings[1]} C={standings[2]}{trip}\n"
    + "STATE {@latest} {@state_text()}\n"
}
