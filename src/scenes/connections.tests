// Signing in, each client's share of the connections, and what closes one. The scripts in test/
// have the crowds, which need real sockets.
import tasks
import server/scenarios { checkpoint, send_sigterm, start, write_bytes }
import ./harness {
  all_agreed, all_healthy, ask, cycle_zero, example_plant, exchange, first_line, flowing, receive,
  safe, send, sleep_until, submit_fifty, submit_together, token, tokens_setting, with_server,
}

with scenarios

// Signs in as A and as strangers, and puts A's token where it doesn't belong. Returns the replies.
fn probe_as_a(world: Str) -> List<Text> {
  var replies = List<Text>()
  for index, guess in ["the-secret-token-of-", "the-secret-token-of-B2", "B", "B:{token("A")}"] {
    replies.push(send("stranger {index} in {world}", "HELLO {guess}"))
  }

  own = token("A")
  for request in ["HELLO {own}", "HELLO {own}", "RESULT {own}", "ADOPT 0 p={own} v=open", own] {
    replies.push(send("A in {world}", request))
  }

  replies
}

// ## Signing in

test "a client has to begin with a valid token" {
  with_server(() => {
    greeting = each(
      "HELLO the-secret-token-of-D",
      "HELLO {token("A")} and more",
      "HELLO{token("A")}",
      "HELLO",
      "STATUS",
      "",
    )
    reply = write_bytes("stranger", "{greeting}\nSTATUS\n", 1s)
    expect reply.bytes() == "ERR denied\n"
    expect reply.is_closed()
  })
}

test "a token may have spaces in it" {
  with_server(() => {
    send_sigterm()
    start(["{tokens_setting(["A", "B"])},C:correct horse battery staple"])
    expect send("C again", "HELLO correct horse battery staple").starts_with("RESULT 0 ")
  })
}

test "a second HELLO doesn't change who a client is" {
  with_server(example_plant, () => {
    expect send("A", "HELLO {token("operator")}") == "ERR syntax"
    expect send("A", "REMOVE B") == "ERR forbidden"
    expect ask("A", "STATUS")[..2] == [cycle_zero, all_healthy]
  })
}

test "no reply depends on the other clients' tokens, and no token is sent, logged or saved" {
  with_server(() => {
    since = checkpoint()
    _ = submit_together(1, ["p=50 v=open", "p=50 v=open", "p=50 v=open"])
    replies = probe_as_a("one world")
    expect not replies.any(reply => reply.contains("secret"))

    send_sigterm()
    start(["TOKENS=C:quite-another-secret,B:yet-one-more-secret,A:{token("A")}"])
    expect probe_as_a("another") == replies
    expect since.places_reached("secret") == []
    expect scenarios.count_writes_containing("secret") == 0
  })
}

// ## Staying connected

test "a client that has signed in may stay silent" {
  with_server(() => {
    scenarios.wait(1h, jumps: 10)
    expect send("A", "STATUS").starts_with("RESULT 0 ")
  })
}

test "requests that come in one write, with CR LF, are answered in turn" {
  with_server(example_plant, () => {
    since = checkpoint()
    requests = "HELLO {token("A")}\r\nSUBMIT 1 {flowing("50")}\r\nSTATUS\r\n"
    expect exchange("A again", requests) == "{cycle_zero}\n{all_healthy}\nSTATE 0 {safe}\n"

    sleep_until(since, 200ms)
    voted = tasks.map(["B", "C"], name => submit_fifty(name, 1))[0]
    expect first_line(voted) == "RESULT 1 {all_agreed} {flowing("50")}"
    expect receive("A again") == "{voted}\n{voted}"
  })
}

test "a line that isn't a command, or is too long, closes the connection" {
  with_server(() => {
    (line, expected) = each(("NOPE", "ERR unknown\n"), ("x".repeat(70_000), "ERR long\n"))
    reply = write_bytes("A", "{line}\nRESULT 0\n", 1s)
    expect reply.bytes() == expected
    expect reply.is_closed()
  })
}

// ## Shares

test "a client may hold 32 connections, and gets one back when it closes" {
  with_server(() => {
    name = each("C", "observer", "operator")
    hello = "HELLO {token(name)}"

    // It has one already, so of these that arrive at once, just one is too many.
    replies = tasks.map_index(32, i => send("extra {i}", hello))
    expect replies.count(reply => reply.starts_with("RESULT 0 ")) == 31
    expect replies.count(reply => reply == "ERR full") == 1

    refused = write_bytes("one more", "{hello}\nSTATUS\n", 1s)
    expect refused.bytes() == "ERR full\n" and refused.is_closed()
    expect send(name, "STATUS").starts_with("RESULT 0 ")

    scenarios.close(name)
    expect send("its successor", hello).starts_with("RESULT 0 ")
  })
}

test "the operator can sign in while the observers hold all the connections that they may" {
  with_server(() => {
    replies = tasks.map_index(32, i => send("extra {i}", "HELLO {token("observer")}"))
    expect replies.has("ERR full")
    expect send("operator again", "HELLO {token("operator")}").starts_with("RESULT 0 ")
  })
}
