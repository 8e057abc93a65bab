// Reads requests and writes replies. README.md describes the protocol.
import ./channel { Ballot, Channel, Cycle }
import ./plant { Amount, Plant, Position, Pressure, Values }
import ./refusal { Refusal }
import ./standing { Standing }
import ./voter { Result, Voter }

pub const max_line_size = 64 << 10

pub type Request =
  | status
  | result(Cycle)
  | submit(Ballot)
  | adopt(cycle: Cycle, values: Values)
  | operate(Command)

// Only the operator may send these.
pub type Command = reset(Cycle) | remove(Channel) | restore(Channel)

// Returns the token from a connection's first line. A token may have spaces inside it.
pub fn parse_hello(line: [u8]) -> Text? {
  text = (try line.utf8()).trim()
  ["HELLO", _, ..] = text.words().list()[..] else return none
  text.trim_prefix("HELLO").trim_start()
}

pub fn parse(plant: Plant, line: [u8]) -> Request {
  spec written = line.word_list()
  claim if succeeds {
    match result {
      :status => written.size == 1 and written[0] == "STATUS"
      :result(cycle) => begins_with(written, "RESULT", cycle)
      :submit(ballot) => begins_with(written, "SUBMIT", ballot.cycle)
        and are_written(plant, written[2..], ballot.values)
      :adopt(cycle, values) =>
        begins_with(written, "ADOPT", cycle) and are_written(plant, written[2..], values)
      :operate(:reset(cycle)) => written.size == 2 and begins_with(written, "RESET", cycle)
      :operate(:remove(named)) => names_channel(written, "REMOVE", named)
      :operate(:restore(named)) => names_channel(written, "RESTORE", named)
    }
  }

  text = line.utf8() else fail Refusal.unknown
  words = text.words().list()
  match words[..] {
    ["STATUS"] => :status
    ["RESULT", cycle] => :result(parse_cycle(cycle))
    ["SUBMIT", cycle, ..] =>
      :submit(Ballot { cycle: parse_cycle(cycle), values: parse_values(plant, words[2..]) })
    ["ADOPT", cycle, ..] => :adopt(parse_cycle(cycle), parse_values(plant, words[2..]))
    ["RESET", cycle] => :operate(:reset(parse_cycle(cycle)))
    ["REMOVE", label] => :operate(:remove(parse_channel(label)))
    ["RESTORE", label] => :operate(:restore(parse_channel(label)))
    ["HELLO" | "STATUS" | "RESULT" | "SUBMIT" | "ADOPT" | "RESET" | "REMOVE" | "RESTORE", ..] =>
      fail Refusal.syntax
    else => fail Refusal.unknown
  }
}

fn parse_cycle(word: Str) -> Cycle { word.parse_digits(10) else fail Refusal.syntax }

fn parse_channel(word: Str) -> Channel { channel.with_label(word) else fail Refusal.syntax }

// Reads one `name=value` for each of the plant's points, in any order.
fn parse_values(plant: Plant, words: [Str]) -> Values {
  claim if succeeds { are_written(plant, words.map(word => word.bytes), result) }

  var given = Map<Text, Text>()
  for word in words {
    invariant every key, text in given { is_given(words.map(each => each.bytes), key, text) }

    (name, value) = word.cut('=')
    given[name] = value else fail Refusal.syntax
  }

  // With the count right and every point present, no name can be repeated or unknown.
  if words.size != plant.pressures.size + plant.valves.size { fail Refusal.points }
  Values {
    pressures: plant.pressures.map(gauge => parse_pressure(value_of(given, gauge.name))),
    valves: plant.valves.map(valve => parse_position(value_of(given, valve.name))),
  }
}

fn value_of(given: Map<Text, Text>, name: Str) -> Text { given.get(name) else fail Refusal.points }

fn parse_pressure(word: Str) -> Pressure {
  Pressure.of(Amount.read(word) else fail Refusal.syntax) else fail Refusal.syntax
}

fn parse_position(word: Str) -> Position { Position.from_name(word) else fail Refusal.syntax }

// The first line never changes for a given cycle. The rest describes the voter as it is now.
pub fn format_reply(voter: Voter, published: Result) -> Text {
  spec first = "RESULT {format_result(voter.plant, published)}"
  spec second = "STANDING {format_standings(voter)}"
  spec third =
    "STATE {voter.latest.cycle} {format_values(voter.plant, voter.latest.outcome.values)}"
  claim result == "{first}\n{second}\n{third}\n"

  standings = format_standings(voter)
  to_adopt = "{voter.latest.cycle} {format_values(voter.plant, voter.latest.outcome.values)}"
  "RESULT {format_result(voter.plant, published)}\nSTANDING {standings}\nSTATE {to_adopt}\n"
}

pub fn format_refusal(refusal: Refusal) -> Text { "ERR {refusal.name}\n" }

fn format_result(plant: Plant, published: Result) -> Text {
  // Each channel's letter is followed by its own word.
  spec words = published.verdicts
  claim result
    == "{published.cycle} {basis(published)} "
      + "A={words[0].name} B={words[1].name} C={words[2].name} "
      + format_values(plant, published.outcome.values)

  verdicts = by_channel(channel => published.verdicts[Int(channel)].name)
  "{published.cycle} {basis(published)} {verdicts} {format_values(plant, published.outcome.values)}"
}

fn basis(published: Result) -> Str {
  rules = published.outcome.rules else return "safe"
  if published.is_held { "held" } else { rules.name }
}

fn format_standings(voter: Voter) -> Text {
  claim result
    == "A={format_standing(voter.plant, voter.seats[0].standing)} "
      + "B={format_standing(voter.plant, voter.seats[1].standing)} "
      + "C={format_standing(voter.plant, voter.seats[2].standing)}"
      + format_trip(voter.trip)

  by_channel(channel => format_standing(voter.plant, voter.seat(channel).standing))
    + format_trip(voter.trip)
}

fn format_trip(trip: Cycle?) -> Text {
  if trip is some(cycle) { " tripped={cycle}" } else { "" }
}

fn format_standing(plant: Plant, standing: Standing) -> Text {
  match standing {
    :healthy(0) => "healthy"
    :healthy(strikes) => "suspect:{strikes}/{plant.strikes_to_exclude}"
    :excluded => "excluded"
    :out => "out"
    :probation(clean, _) => "probation:{clean}/{plant.probation_cycles}"
  }
}

fn by_channel(describe: fn(Channel) -> Text) -> Text {
  Channel.all.map(channel => "{channel.label}={describe(channel)}").join(" ")
}

fn format_values(plant: Plant, values: Values) -> Text {
  // The reply's claims are written with this function, so this carries `value_words`'s up to them.
  claim result == value_words(plant, values).join(" ")

  value_words(plant, values).join(" ")
}

fn value_words(plant: Plant, values: Values) -> List<Text> {
  require plant.fits(values)

  // Each point's name is followed by its own value, in the config's order.
  claim result.size == plant.pressures.size + plant.valves.size
  claim every i, gauge in plant.pressures {
    result[i] == "{gauge.name}={values.pressures[i].text().without_trailing_zeros()}"
  }

  claim every i, valve in plant.valves {
    result[plant.pressures.size + i] == "{valve.name}={values.valves[i].name}"
  }

  var words = List<Text>()
  for index, gauge in plant.pressures {
    words.push("{gauge.name}={values.pressures[index].text().without_trailing_zeros()}")
  }

  for index, valve in plant.valves { words.push("{valve.name}={values.valves[index].name}") }

  words
}

// ## The terms that the claims use

spec fn begins_with(words: [[u8]], command: Str, cycle: Cycle) -> Bool {
  words.size >= 2 and words[0] == command and words[1].parse_digits(10) == cycle
}

spec fn names_channel(words: [[u8]], command: Str, named: Channel) -> Bool {
  words.size == 2 and words[0] == command and words[1] == named.label
}

// Each point has the value that's written after its own name, and nothing else is written.
spec fn are_written(plant: Plant, words: [[u8]], values: Values) -> Bool {
  if not plant.fits(values) or words.size != plant.pressures.size + plant.valves.size {
    return false
  }

  pressures_are = every i, gauge in plant.pressures {
    any word in words {
      word.cut('=') is (name, some(value))
        and name == gauge.name
        and value.utf8() is some(text)
        and Amount.read(text) == values.pressures[i]
    }
  }

  pressures_are
    and every i, valve in plant.valves { is_given(words, valve.name, values.valves[i].name) }
}

spec fn is_given(words: [[u8]], name: Str, value: Str) -> Bool {
  any word in words {
    word.cut('=') is (before, some(after)) and before == name and after == value
  }
}
