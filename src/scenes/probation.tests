// How a channel is excluded, and how it earns its way back.
import tasks
import server/scenarios { checkpoint }
import ./harness {
  ask, elapsed, example_plant, exclude, first_line, flowing, post, put_on_probation, run_cycle,
  safe, send, submit_fifty, submit_together, unvoted, with_server,
}

with scenarios

// Leaves A as the last healthy channel, removes it, and has B and C adopt cycle 6.
fn remove_last_healthy() {
  for cycle in 1..=3 { _ = run_cycle(cycle, "50 50 60") }
  for cycle in 4..=6 { _ = run_cycle(cycle, "50 - -") }
  expect send("B", "ADOPT 6 {safe}").contains("A=healthy B=probation:0/5 C=excluded")
  expect ask("operator", "REMOVE A")[1] == "STANDING A=out B=excluded C=excluded"
  for name in ["B", "C"] {
    expect send(name, "ADOPT 6 {safe}").contains("{name}=probation:0/5")
  }
}

// ## Exclusion and return

test "a channel that drifts is excluded, and then isn't counted or waited for" {
  with_server(() => {
    drifting = ["p=50 v=open", "p=51 v=open", "p=60 v=open"]
    expect submit_together(1, drifting)[2].contains("STANDING A=healthy B=healthy C=suspect:1/2")
    expect submit_together(2, drifting)[2].contains("STANDING A=healthy B=healthy C=excluded")

    since = checkpoint()
    expect first_line(submit_together(3, drifting[..2])[0])
      == "RESULT 3 pair A=agreed B=agreed C=ignored p=50.5 v=open"
    expect elapsed(since) < 200ms

    expect first_line(submit_together(4, ["p=50 v=open", "p=52 v=open", "p=51 v=open"])[2])
      == "RESULT 4 safe A=unconfirmed B=unconfirmed C=ignored p=0 v=closed"
    expect send("C", "SUBMIT 5 p=50 v=open") == "ERR pending"
  })
}

test "an excluded channel adopts the state, serves its probation and votes again" {
  with_server(() => {
    for cycle in 1..=2 {
      _ = submit_together(cycle, ["p=50 v=open", "p=51 v=open", "p=60 v=open"])
    }

    expect send("C", "RESULT 1").ends_with("C=excluded\nSTATE 2 p=51 v=open")
    expect send("A", "ADOPT 2 p=51 v=open") == "ERR healthy"
    expect send("C", "ADOPT 1 p=51 v=open") == "ERR stale"
    expect send("C", "ADOPT 2 p=51 v=closed") == "ERR mismatch"
    expect send("C", "ADOPT 2 p=51 v=open").contains("C=probation:0/2")

    values = ["p=50 v=open", "p=51 v=open", "p=50.1 v=open"]
    simulate(only: [], () => {
      expect submit_together(3, values)[2].contains("C=probation:1/2")
      expect submit_together(4, values)[2].lines() == [
        "RESULT 4 pair A=agreed B=agreed C=ignored p=50.5 v=open",
        "STANDING A=healthy B=healthy C=healthy",
        "STATE 4 p=50.5 v=open",
      ]
    })

    expect first_line(submit_together(5, values)[2])
      == "RESULT 5 triple A=agreed B=agreed C=agreed p=50.1 v=open"
  })
}

test "an ADOPT that races the next result is either stale, or owes that cycle" {
  with_server(example_plant, () => {
    exclude(["C"])
    post("A", "SUBMIT 2 {flowing("50")}")
    requests: List<(Str, Text)> = [
      ("B", "SUBMIT 2 {flowing("50")}"),
      ("C", "ADOPT 1 {flowing("50")}"),
    ]
    replies = simulate(only: [], () => tasks.map(requests, ((name, line)) => send(name, line)))
    expect first_line(replies[0]) == "RESULT 2 pair A=agreed B=agreed C=ignored {flowing("50")}"

    expected = if replies[1] == "ERR stale" { "C=excluded" } else { "C=probation:1/5" }
    expect submit_fifty("C", 2).contains(expected)
  })
}

// ## A late submission

test "a channel on probation isn't waited for, and is excluded if it misses the timeout" {
  with_server(example_plant, () => {
    put_on_probation(["C"])
    expect submit_together(2, [flowing("50"), flowing("50")])[0].contains("C=probation:0/5")
    scenarios.wait(1s)
    expect submit_fifty("C", 2).contains("C=excluded")
  })
}

test "a late probation has until the next result, even if a REMOVE stops that cycle's timeout" {
  with_server(example_plant, () => {
    put_on_probation(["C"])
    _ = submit_together(2, [flowing("50"), flowing("50")])
    post("A", "SUBMIT 3 {flowing("50")}")
    _ = ask("operator", "REMOVE A")
    scenarios.wait(1m)
    expect submit_fifty("C", 2).contains("C=probation:1/5")
  })
}

// ## With no healthy channel

test "with no healthy channel, two that agree vouch for each other" {
  with_server(example_plant, () => {
    remove_last_healthy()
    for cycle in 7..=11 {
      standing: Text = if cycle < 11 { "probation:{cycle - 6}/5" } else { "healthy" }
      expect run_cycle(cycle, "- 50 50.2")[..2]
        == ["RESULT {cycle} {unvoted}", "STANDING A=out B={standing} C={standing}"]
    }

    expect run_cycle(12, "- 50 50.2")[0]
      == "RESULT 12 pair A=ignored B=agreed C=agreed {flowing("50.1")}"
  })
}

test "with no healthy channel, two that disagree are excluded, and so is one that's alone" {
  with_server(example_plant, () => {
    remove_last_healthy()
    excluded: Text = "STANDING A=out B=excluded C=excluded"
    expect run_cycle(7, "- 50 50.3")[..2] == ["RESULT 7 {unvoted}", excluded]

    expect send("B", "ADOPT 7 {safe}").contains("B=probation:0/5")
    scenarios.wait(1m)
    since = checkpoint()
    expect send("B", "SUBMIT 8 {flowing("50")}").starts_with("RESULT 8 {unvoted}\n{excluded}\n")
    expect 1s <= elapsed(since) < 1200ms
  })
}
