// Reads requests and writes replies. README.md describes the protocol.
import ./channel { Ballot, Channel, Cycle }
import ./plant { Amount, Plant, Position, Pressure, Values }
import ./refusal { Refusal }
import ./standing { Standing }
import ./voter { Result, Voter }

pub const max_line_size = 64 << 10

pub type Request = status | result(Cycle) | submit(Ballot) | adopt(cycle: Cycle, values: Values)

// Returns the token from a connection's first line.
pub fn parse_hello(line: [u8]) -> Text? {
  ["HELLO", token] = (try line.utf8()).words().list()[..] else return none
  token
}

pub fn parse(plant: Plant, line: [u8]) -> Request {
  text = line.utf8() else fail Refusal.unknown
  words = text.words().list()
  match words[..] {
    ["STATUS"] => :status
    ["RESULT", cycle] => :result(parse_cycle(cycle))
    ["SUBMIT", cycle, ..] =>
      :submit(Ballot { cycle: parse_cycle(cycle), values: parse_values(plant, words[2..]) })
    ["ADOPT", cycle, ..] => :adopt(parse_cycle(cycle), parse_values(plant, words[2..]))
    ["HELLO" | "STATUS" | "RESULT" | "SUBMIT" | "ADOPT", ..] => fail Refusal.syntax
    else => fail Refusal.unknown
  }
}

fn parse_cycle(word: Str) -> Cycle { word.parse_digits(10) else fail Refusal.syntax }

// Reads one `name=value` for each of the plant's points, in any order.
fn parse_values(plant: Plant, words: [Str]) -> Values {
  var given = Map<Text, Text>()
  for word in words {
    (name, value) = word.cut('=')
    given[name] = value else fail Refusal.syntax
  }

  // With the count right and every point present, no name can be repeated or unknown.
  if words.size != plant.pressures.size + plant.valves.size { fail Refusal.points }
  Values {
    pressures: plant.pressures.map(gauge => parse_pressure(value_of(given, gauge.name))),
    valves: plant.valves.map(valve => parse_position(value_of(given, valve.name))),
  }
}

fn value_of(given: Map<Text, Text>, name: Str) -> Text { given.get(name) else fail Refusal.points }

fn parse_pressure(word: Str) -> Pressure {
  Pressure.of(Amount.read(word) else fail Refusal.syntax) else fail Refusal.syntax
}

fn parse_position(word: Str) -> Position { Position.from_name(word) else fail Refusal.syntax }

// The first line never changes for a given cycle. The rest describes the voter as it is now.
pub fn format_reply(voter: Voter, result: Result) -> Text {
  standings = by_channel(channel => format_standing(voter.plant, voter.seat(channel).standing))
  to_adopt = "{voter.latest.cycle} {format_values(voter.plant, voter.latest.outcome.values)}"
  "RESULT {format_result(voter.plant, result)}\nSTANDING {standings}\nSTATE {to_adopt}\n"
}

pub fn format_refusal(refusal: Refusal) -> Text { "ERR {refusal.name}\n" }

fn format_result(plant: Plant, result: Result) -> Text {
  basis = if result.outcome.rules is some(rules) { rules.name } else { "safe" }
  verdicts = by_channel(channel => result.verdicts[Int(channel)].name)
  "{result.cycle} {basis} {verdicts} {format_values(plant, result.outcome.values)}"
}

fn format_standing(plant: Plant, standing: Standing) -> Text {
  match standing {
    :healthy(0) => "healthy"
    :healthy(strikes) => "suspect:{strikes}/{plant.strikes_to_exclude}"
    :excluded => "excluded"
    :probation(clean, _) => "probation:{clean}/{plant.probation_cycles}"
  }
}

fn by_channel(describe: fn(Channel) -> Text) -> Text {
  Channel.all.map(channel => "{channel.label}={describe(channel)}").join(" ")
}

fn format_values(plant: Plant, values: Values) -> Text {
  var words = List<Text>()
  for index, gauge in plant.pressures {
    words.push("{gauge.name}={values.pressures[index].text().without_trailing_zeros()}")
  }

  for index, valve in plant.valves { words.push("{valve.name}={values.valves[index].name}") }

  words.join(" ")
}
