// Reads requests and writes replies. README.md describes the protocol.
import ./plant { Plant, Values }
import ./refusal { Refusal }
import ./voter { Cycle, Result }

pub const max_line_size = 64 << 10

pub type Request = status | result(Cycle)

// Returns the token from a connection's first line.
pub fn parse_hello(line: [u8]) -> Text? {
  ["HELLO", token] = (try line.utf8()).words().list()[..] else return none
  token
}

pub fn parse(line: [u8]) -> Request {
  text = line.utf8() else fail Refusal.unknown
  match text.words().list()[..] {
    ["STATUS"] => :status
    ["RESULT", cycle] => :result(parse_cycle(cycle))
    ["HELLO" | "STATUS" | "RESULT", ..] => fail Refusal.syntax
    else => fail Refusal.unknown
  }
}

fn parse_cycle(word: Str) -> Cycle { word.parse_digits(10) else fail Refusal.syntax }

pub fn format_reply(plant: Plant, result: Result) -> Text {
  "RESULT {result.cycle} {format_values(plant, result.values)}\n"
}

pub fn format_refusal(refusal: Refusal) -> Text { "ERR {refusal.name}\n" }

fn format_values(plant: Plant, values: Values) -> Text {
  var words = List<Text>()
  for index, gauge in plant.pressures {
    words.push("{gauge.name}={values.pressures[index].text().without_trailing_zeros()}")
  }

  for index, valve in plant.valves { words.push("{valve.name}={values.valves[index].name}") }

  words.join(" ")
}
