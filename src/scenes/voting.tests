// A cycle's vote, the submissions that it takes, and that its result never changes.
import tasks
import server/scenarios { checkpoint, start }
import ./harness {
  all_agreed, ask, example_plant, first_line, flowing, latest_result, post, receive, run_cycle,
  send, sleep_until, submit_together, token, with_server,
}

with scenarios

// ## The vote

test "a new voter starts in the safe state" {
  with_server(() => {
    expect send("A", "RESULT 0").lines() == [
      "RESULT 0 safe A=missing B=missing C=missing p=0 v=closed",
      "STANDING A=healthy B=healthy C=healthy",
      "STATE 0 p=0 v=closed",
    ]
    expect send("A", "RESULT 1") == "ERR pending"
    expect send("A", "RESULT -1") == "ERR syntax"
  })
}

test "channels that submit at once all get the same result" {
  with_server(() => {
    replies = simulate(only: [], () => {
      submit_together(1, ["p=50 v=open", "v=open p=50.250", "p=51 v=closed"])
    })

    for reply in replies + [send("observer", "RESULT 1")] {
      expect first_line(reply) == "RESULT 1 triple A=agreed B=agreed C=outvoted p=50.25 v=open"
    }
  })
}

// ## Submissions

test "a channel can't run ahead, and an observer can't submit" {
  with_server(() => {
    expect send("A", "SUBMIT 2 p=50 v=open") == "ERR early"
    expect send("observer", "SUBMIT 1 p=50 v=open") == "ERR observer"
    expect send("observer", "ADOPT 0 p=0 v=closed") == "ERR observer"
  })
}

test "when a channel submits two ways at once, only one of them counts" {
  with_server(() => {
    _ = send("A again", "HELLO {token("A")}")
    post("B", "SUBMIT 1 p=50 v=open")
    replies = simulate(only: [], () => {
      tasks.map([("A", 49), ("A again", 51)], ((name, p)) => send(name, "SUBMIT 1 p={p} v=open"))
    })

    voted = "RESULT 1 pair A=agreed B=agreed C=missing"
    lines = replies.map(reply => first_line(reply))
    expect lines == ["{voted} p=49.5 v=open", "ERR conflict"]
      or lines == ["ERR conflict", "{voted} p=50.5 v=open"]
  })
}

test "a repeat may write the same pressure another way, and waits for the same result" {
  with_server(example_plant, () => {
    for name in ["A again", "A once more"] { _ = send(name, "HELLO {token("A")}") }
    post("A", "SUBMIT 1 {flowing("50.10000")}")
    post("A again", "SUBMIT 1 {flowing("50.1")}")
    expect send("A once more", "SUBMIT 1 {flowing("50.101")}") == "ERR conflict"

    _ = run_cycle(1, "- 50 50.2")
    for name in ["A", "A again"] {
      expect first_line(receive(name)) == "RESULT 1 {all_agreed} {flowing("50.1")}"
    }
  })
}

test "a submission counts though its connection has closed" {
  with_server(example_plant, () => {
    since = checkpoint()
    post("A", "SUBMIT 1 {flowing("50.2")}")
    sleep_until(since, 200ms)
    scenarios.close("A")
    post("B", "SUBMIT 1 {flowing("50")}")
    expect ask("C", "SUBMIT 1 {flowing("50.4")}")[0] == "RESULT 1 {all_agreed} {flowing("50.2")}"
  })
}

// ## A result never changes

test "a published result outlasts late values, later cycles and a power failure" {
  with_server(() => {
    published = first_line(submit_together(1, ["p=50 v=open", "p=50 v=open", "p=50 v=open"])[0])
    _ = submit_together(2, ["p=60 v=open", "p=60 v=open", "p=60 v=open"])
    late_replies = submit_together(1, ["p=9 v=open", "p=9 v=open", "p=9 v=open"])
    expect late_replies.all(reply => first_line(reply) == published)

    scenarios.power_loss()
    start([])
    expect latest_result() == "RESULT 2 triple A=agreed B=agreed C=agreed p=60 v=open"
    expect first_line(send("newcomer", "RESULT 1")) == published
  })
}

// This runs many times, each with a different fault inside `simulate`: a crash, a power loss, a
// full disk or a failed sync, at each write and sync in turn.
test "whatever fails, a result that anyone was told is kept, and so is an exclusion" {
  with_server(() => {
    drifting = ["p=50 v=open", "p=51 v=open", "p=60 v=open"]
    _ = submit_together(1, drifting)
    replies = simulate(() => submit_together(2, drifting))

    scenarios.wait(2s)
    scenarios.power_loss()
    start([])
    afterward = send("newcomer", "HELLO {token("observer")}")
    for reply in replies {
      if reply.starts_with("RESULT") { expect reply == afterward }
    }

    // The voter and its saved results have stayed in step.
    has_published = afterward.starts_with("RESULT 2 ")
    expect send("newcomer", "RESULT 2") == if has_published { afterward[..] } else { "ERR pending" }
  })
}
