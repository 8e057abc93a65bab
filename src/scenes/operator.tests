// The operator's commands, and trips.
import tasks
import server/scenarios { checkpoint, start }
import ./harness {
  ask, clients, elapsed, example_plant, first_line, flowing, latching_plant, post, receive,
  restart_after, run_cycle, safe, send, status, token, with_server,
}

with scenarios

const without_c: List<Text> = [
  "RESULT 1 pair A=agreed B=agreed C=ignored {flowing("50.1")}",
  "STANDING A=healthy B=healthy C=out",
  "STATE 1 {flowing("50.1")}",
]

// ## Who may do what

test "the operator may read, but not submit or adopt" {
  with_server(() => {
    expect send("operator", "SUBMIT 1 p=50 v=open") == "ERR forbidden"
    expect send("operator", "ADOPT 0 p=0 v=closed") == "ERR forbidden"
    expect send("operator", "SUBMIT 1 p=x v=open") == "ERR syntax"
    expect send("operator", "RESULT 0") == send("A", "STATUS")
  })
}

test "values that miss a point get ERR points, even from a token that may not send them" {
  with_server(example_plant, () => {
    for name in ["observer", "operator"] {
      for line in ["SUBMIT 1 separator=50", "ADOPT 0 separator=50"] {
        expect send(name, line) == "ERR points"
      }
    }
  })
}

test "only the operator may give its commands, and a refusal changes nothing" {
  with_server(example_plant, () => {
    before = ask("operator", "REMOVE C").join("\n")
    for name in ["A", "C", "observer"] {
      for line in ["REMOVE B", "RESTORE C", "RESET 1"] {
        expect send(name, line) == "ERR forbidden"
      }
    }

    expect ask("operator", "SUBMIT 1 {flowing("50")}") == ["ERR forbidden"]
    for name in clients {
      for line in ["REMOVE D", "REMOVE a", "RESTORE", "RESET x"] {
        expect send(name, line) == "ERR syntax"
      }

      expect send(name, "STATUS") == before
    }
  })
}

// ## Trips

test "a safe result trips a latching voter until that very trip is reset" {
  with_server(latching_plant, () => {
    agreed = "A=agreed B=agreed C=agreed"
    expect ask("operator", "RESET 0") == ["ERR stale"]
    expect run_cycle(1, "50 50.2 50.1")[0] == "RESULT 1 triple {agreed} {flowing("50.1")}"
    expect run_cycle(2, "50 55 60") == [
      "RESULT 2 safe A=unconfirmed B=unconfirmed C=unconfirmed {safe}",
      "STANDING A=healthy B=healthy C=healthy tripped=2",
      "STATE 2 {safe}",
    ]
    expect ask("operator", "RESET 2") == ["ERR unsafe"]

    held = run_cycle(3, "50 50.2 58")
    expect held == [
      "RESULT 3 held A=agreed B=agreed C=outvoted {safe}",
      "STANDING A=healthy B=healthy C=suspect:1/3 tripped=2",
      "STATE 3 {safe}",
    ]
    restart_after(() => scenarios.kill())
    expect status() == held
    expect ask("operator", "RESET 3") == ["ERR stale"]
    expect send("A", "RESET 2") == "ERR forbidden"
    expect ask("operator", "RESET 2")
      == [held[0], "STANDING A=healthy B=healthy C=suspect:1/3", held[2]]
    expect run_cycle(4, "50 50 50")[0] == "RESULT 4 triple {agreed} {flowing("50")}"
    expect ask("operator", "RESULT 3")[0] == held[0]

    // A repeat of that RESET doesn't clear the next trip.
    for cycle in 5..=6 {
      expect run_cycle(cycle, "50 55 60")[0].starts_with("RESULT {cycle} safe ")
    }

    expect run_cycle(7, "50 50 50")[..2]
      == ["RESULT 7 held {agreed} {safe}", "STANDING A=healthy B=healthy C=healthy tripped=5"]
    expect ask("operator", "RESET 2") == ["ERR stale"]
    expect run_cycle(8, "50 50 50")[0] == "RESULT 8 held {agreed} {safe}"
  })
}

test "a RESET that races a safe result leaves the voter tripped" {
  with_server(latching_plant, () => {
    _ = run_cycle(1, "50 55 60")
    _ = run_cycle(2, "50 50 50")
    post("A", "SUBMIT 3 {flowing("50")}")
    post("B", "SUBMIT 3 {flowing("55")}")
    requests: List<(Str, Text)> = [("operator", "RESET 1"), ("C", "SUBMIT 3 {flowing("60")}")]
    replies = simulate(only: [], () => tasks.map(requests, ((name, line)) => send(name, line)))
    expect status()[1].ends_with(if replies[0] == "ERR unsafe" { "tripped=1" } else { "tripped=3" })
  })
}

// ## Out of service

test "a removed channel isn't counted until it's restored and has passed a whole probation" {
  with_server(example_plant, () => {
    post("C", "SUBMIT 1 {flowing("50.4")}")
    post("A", "SUBMIT 1 {flowing("50")}")
    expect ask("operator", "REMOVE C")[0].starts_with("RESULT 0 ")
    expect send("B", "SUBMIT 1 {flowing("50.2")}") == without_c.join("\n")
    for name in ["A", "C"] { expect receive(name) == without_c.join("\n") }

    adoption = "ADOPT 1 {flowing("50.1")}"
    for line in [adoption, "ADOPT 0 {safe}", "ADOPT 1 {safe}"] {
      expect send("C", line) == "ERR out"
    }

    restart_after(() => scenarios.power_loss())
    expect send("C", adoption) == "ERR out"
    expect ask("operator", "RESTORE C")[1] == "STANDING A=healthy B=healthy C=excluded"
    expect send("C", adoption).contains("C=probation:0/5")

    for cycle in 2..=6 {
      expect run_cycle(cycle, "50 50 50")[0]
        == "RESULT {cycle} pair A=agreed B=agreed C=ignored {flowing("50")}"
    }

    expect status()[1] == "STANDING A=healthy B=healthy C=healthy"
    expect run_cycle(7, "50 50 50")[0].starts_with("RESULT 7 triple ")
  })
}

test "REMOVE publishes a cycle that it completes, and stops the timeout of one that it empties" {
  with_server(example_plant, () => {
    post("A", "SUBMIT 1 {flowing("50")}")
    post("B", "SUBMIT 1 {flowing("50.2")}")
    for line in ["REMOVE C", "REMOVE C", "RESTORE A"] { expect ask("operator", line) == without_c }
    for name in ["A", "B"] { expect receive(name) == without_c.join("\n") }

    post("A", "SUBMIT 2 {flowing("50")}")
    expect ask("operator", "REMOVE A")[0] == without_c[0]
    expect receive("A") == "ERR pending"
    since = checkpoint()
    expect first_line(send("B", "SUBMIT 2 {flowing("50")}"))
      == "RESULT 2 safe A=ignored B=unconfirmed C=ignored {safe}"
    expect elapsed(since) < 200ms
  })
}

test "a REMOVE that races the last submission either withdraws the channel or comes too late" {
  with_server(() => {
    post("A", "SUBMIT 1 p=50 v=open")
    post("C", "SUBMIT 1 p=52 v=open")
    requests = [("operator", "REMOVE C"), ("B", "SUBMIT 1 p=51 v=open")]
    replies = simulate(only: [], () => tasks.map(requests, ((name, line)) => send(name, line)))
    published = first_line(replies[1])
    expect ["A", "C"].all(name => first_line(receive(name)) == published)
    if published != "RESULT 1 pair A=agreed B=agreed C=ignored p=50.5 v=open" {
      expect published == "RESULT 1 triple A=agreed B=agreed C=agreed p=51 v=open"
      expect first_line(replies[0]) == published
    }
  })
}

// ## Saving a command

test "a repeated REMOVE isn't answered until the first is saved" {
  with_server(() => {
    _ = send("operator again", "HELLO {token("operator")}")
    scenarios.set_disk_fault(:slow(1s))
    post("operator", "REMOVE C")
    expect send("operator again", "REMOVE C").contains("C=out")
  })
}

test "whatever fails, a command that the operator saw succeed is kept" {
  set_time_limit(120s)
  with_server(latching_plant, () => {
    _ = ask("operator", "REMOVE C")
    _ = run_cycle(1, "50 55 -")
    _ = run_cycle(2, "50 50 -")
    command = each("RESET 1", "RESTORE C", "REMOVE B")
    before = status().join("\n")
    reply = simulate(() => send("operator", command))

    scenarios.power_loss()
    start([])
    afterward = send("newcomer", "HELLO {token("observer")}")
    expect first_line(afterward) == first_line(before)
    if reply.starts_with("RESULT") { expect afterward == reply and reply != before }
  })
}
