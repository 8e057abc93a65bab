import ./samples { reading, small_plant }

fn refusal_for(line: Str) -> Refusal? {
  _ = parse(small_plant(), line) catch reason { return reason }
  none
}

test "a submission names each point once, in any order" {
  line = each("SUBMIT 7 p=-1.5 v=open", "SUBMIT  7 v=open p=-1.500 ", "SUBMIT 7 p=-15e-1 v=open")
  expect parse(small_plant(), line) == :submit(Ballot { cycle: 7, values: reading(-1.5) })
}

test "a malformed request is told why" {
  for line in ["", "submit 1 p=1 v=open", "GET / HTTP/1.1"] { expect refusal_for(line) == :unknown }

  for values in ["", "p=1", "p=1 p=1", "p=1 w=open", "p=1 v=open w=open", "p=1 v=open v=open"] {
    expect refusal_for("SUBMIT 1 {values}") == :points
  }

  for pressure in ["", "nan", "1.0001", "1000000000000.001", "open"] {
    expect refusal_for("SUBMIT 1 p={pressure} v=open") == :syntax
  }

  for line in [
    "SUBMIT",
    "SUBMIT 1 p v",
    "SUBMIT 1 p=1 v=ajar",
    "SUBMIT -1 p=1 v=open",
    "SUBMIT 9223372036854775808 p=1 v=open",
    "RESULT",
    "STATUS 1",
    "RESET",
    "RESET -1",
    "RESET 1 1",
    "REMOVE",
    "REMOVE A B",
    "RESTORE AB",
  ] {
    expect refusal_for(line) == :syntax
  }
}

test "values read back as they were written" (pressure: Pressure, valve: Position) {
  written = format_values(small_plant(), reading(pressure, valve))
  expect parse_values(small_plant(), written.words().list()) == reading(pressure, valve)
}

// TOKENS refuses white space around a token, but not inside it.
test "HELLO gives a token back exactly, whatever is inside it" (left: Text, right: Text) {
  token = "<{left}{each("", " ", "  ", "\t", " HELLO ")}{right}>"
  line = each("HELLO {token}", " HELLO  {token} ", "HELLO\t{token}")
  expect parse_hello(line) == token
}

test "no line causes a panic" (line: List<u8>) {
  _ = parse_hello(line)
  _ = parse(small_plant(), concat([each("", "SUBMIT 1 v=open p="), line])) catch _ { return }
}
