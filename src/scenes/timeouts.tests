// When a cycle's timeout starts, stops and runs out, on a sound disk.
import tasks
import server/scenarios { checkpoint, send_sigterm, start, write_bytes }
import ./harness {
  ask, clients, cycle_zero, elapsed, example_plant, exclude, first_line, flowing, latest_result,
  post, put_on_probation, receive, send, submit_fifty, submit_together, token, with_server,
}

with scenarios

// ## Running out

test "after the timeout, two channels are voted by the stricter rules, and one gets the safe state" {
  with_server(() => {
    (values, expected): (List<Str>, Str) = each(
      (["p=50 v=open", "p=51 v=open"], "pair A=agreed B=agreed C=missing p=50.5 v=open"),
      (["p=50 v=open", "p=52 v=open"], "safe A=unconfirmed B=unconfirmed C=missing p=0 v=closed"),
      (["p=50 v=open"], "safe A=unconfirmed B=missing C=missing p=0 v=closed"),
    )
    scenarios.wait(1m)  // The clock doesn't start until the first submission.
    since = checkpoint()
    expect submit_together(1, values).all(reply => first_line(reply) == "RESULT 1 {expected}")
    expect 1s <= elapsed(since) < 1200ms
    expect first_line(send("C", "SUBMIT 1 p=50 v=open")) == "RESULT 1 {expected}"
  })
}

test "a channel that is slow but in time is counted" {
  with_server(() => {
    post("A", "SUBMIT 1 p=50 v=open")
    post("B", "SUBMIT 1 p=52 v=open")
    scenarios.wait(500ms)
    expect first_line(send("C", "SUBMIT 1 p=51 v=open"))
      == "RESULT 1 triple A=agreed B=agreed C=agreed p=51 v=open"
  })
}

test "later submissions, and repeats, don't put a timeout off" {
  with_server(() => {
    since = checkpoint()
    post("A", "SUBMIT 1 p=50 v=open")
    scenarios.wait(300ms)
    post("A again", "HELLO {token("A")}\nSUBMIT 1 p=50 v=open")
    scenarios.wait(200ms)
    expect send("B", "SUBMIT 1 p=50 v=open").starts_with("RESULT 1 pair ")
    expect 1s <= elapsed(since) < 1200ms
  })
}

test "a submission that races the timeout is either counted or missing, for everyone" {
  with_server(() => {
    delay = each(999ms, 1s, 1001ms)
    replies = simulate(only: [], () => tasks.map_index(3, i => {
      if i == 2 { _ = tasks.sleep(delay) }
      send(clients[i], "SUBMIT 1 p={50 + i * i} v=open")
    }))

    expect replies.all(reply => reply == send("observer", "RESULT 1"))
    expect first_line(replies[0]) == "RESULT 1 triple A=agreed B=agreed C=outvoted p=51 v=open"
      or first_line(replies[0]) == "RESULT 1 pair A=agreed B=agreed C=missing p=50.5 v=open"
  })
}

test "a change of date doesn't shorten or stretch a timeout" {
  with_server(() => {
    post("A", "SUBMIT 1 p=50 v=open")
    scenarios.move_clock(each(1h, -1h))
    expect send("observer", "RESULT 1") == "ERR pending"
    scenarios.wait(1s)
    expect send("observer", "RESULT 1").starts_with("RESULT 1 safe ")
  })
}

// ## Starting and stopping

test "a SUBMIT for cycle 0 gets its result, and starts no timeout" {
  with_server(example_plant, () => {
    expect first_line(submit_fifty("A", 0)) == cycle_zero
    scenarios.wait(2s)
    expect send("A", "RESULT 1") == "ERR pending"
  })
}

test "a channel that isn't healthy doesn't start a cycle's clock" {
  with_server(example_plant, () => {
    exclude(["C"])
    if each(true, false) { _ = send("C", "ADOPT 1 {flowing("50")}") }
    post("C", "SUBMIT 2 {flowing("50")}")
    scenarios.wait(900ms)
    since = checkpoint()
    expect submit_fifty("A", 2).starts_with("RESULT 2 safe ")
    expect 1s <= elapsed(since) < 1200ms
  })
}

test "a cycle gets a whole timeout, though the last one's clock still ran for a probation" {
  with_server(example_plant, () => {
    put_on_probation(["C"])
    _ = submit_together(2, [flowing("50"), flowing("50")])
    scenarios.wait(500ms)
    post("A", "SUBMIT 3 {flowing("50")}")
    scenarios.wait(600ms)
    expect submit_fifty("C", 2).contains("C=probation:1/5")
    expect submit_fifty("B", 3).starts_with("RESULT 3 pair ")
  })
}

test "a timeout runs on after a REMOVE that leaves a healthy submission" {
  with_server(() => {
    since = checkpoint()
    post("A", "SUBMIT 1 p=50 v=open")
    scenarios.wait(400ms)
    post("B", "SUBMIT 1 p=50 v=open")
    _ = ask("operator", "REMOVE A")
    expect receive("A").starts_with("RESULT 1 safe A=ignored B=unconfirmed C=missing ")
    expect 1s <= elapsed(since) < 1200ms
  })
}

// On a slow disk, the stop and the new start are saved together, and the old timeout may already be
// waiting for its turn.
test "a timeout that stops and starts again at once is a whole one" {
  with_server(() => {
    post("A", "SUBMIT 1 p=50 v=open")
    scenarios.wait(each(400ms, 700ms, 800ms, 900ms))
    scenarios.set_disk_fault(:slow(200ms))
    _ = tasks.map([("operator", "REMOVE A"), ("B", "SUBMIT 1 p=50 v=open")], ((name, line)) => {
      write_bytes(name, "{line}\n", 1ms)
    })

    scenarios.set_disk_fault(:ok)
    scenarios.wait(800ms)
    expect first_line(send("C", "SUBMIT 1 p=51 v=open"))
      == "RESULT 1 pair A=ignored B=agreed C=agreed p=50.5 v=open"
  })
}

// ## Restarts

test "a restart keeps the open cycle's values, and gives the others a whole timeout" {
  with_server(() => {
    post("A", "SUBMIT 1 p=50 v=open")
    scenarios.kill()
    scenarios.wait(1m)
    start([])
    post("B again", "HELLO {token("B")}\nSUBMIT 1 p=51 v=open")
    scenarios.wait(1s)
    expect latest_result() == "RESULT 1 pair A=agreed B=agreed C=missing p=50.5 v=open"
  })
}

test "a shutdown doesn't count against the channels that it cuts off" {
  with_server(() => {
    post("A", "SUBMIT 1 p=50 v=open")
    post("B", "SUBMIT 1 p=52 v=open")
    since = checkpoint()
    send_sigterm()
    expect since.exit_codes() == [0]

    start([])
    _ = send("C again", "HELLO {token("C")}")
    expect first_line(send("C again", "SUBMIT 1 p=51 v=open"))
      == "RESULT 1 triple A=agreed B=agreed C=agreed p=51 v=open"
  })
}
