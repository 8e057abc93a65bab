// A failing disk gets no channel blamed, and holds a cycle up no longer than it has to.
// extra_time.tests has the time that one probation gets for itself.
import tasks
import server/scenarios { DiskFault, checkpoint }
import ./harness {
  all_agreed, all_healthy, ask, break_disk, elapsed, example_plant, flowing, keep_submitting,
  latching_plant, latest_result, post, put_on_probation, receive, run_cycle, send, sleep_until,
  status, submit_fifty, submit_together, with_server,
}

with scenarios

// These are all in milliseconds.
type Margin = Int where 10 <= it <= 900
data Outage { start: Int where 0 <= it <= 1100, length: Int where 0 <= it <= 3000 }

// How much of the timeout a channel has to spare when it first submits, and after each ERR down.
data Pace { first: Margin, again: Margin }

// ## A channel that gets ERR down

test "channels that keep sending through a disk fault are counted, and trip nothing" {
  set_time_limit(120s)
  with_server(latching_plant, () => {
    _ = run_cycle(1, "50 50 50")
    (gap, length) = if each(true, false) { (800ms, 1700ms) } else { (200ms, 100ms * each(3..=40)) }
    post("A", "SUBMIT 2 {flowing("50")}")
    fault: DiskFault = each(:full, :error)
    since = checkpoint()
    (_, replies) = tasks.all(
      () => break_disk(since, 0s, length, fault),
      () => tasks.map(["B", "C"], name => keep_submitting(name, 2, gap)),
    )

    for reply in replies + [receive("A")] {
      expect reply.lines()[..2] == ["RESULT 2 {all_agreed} {flowing("50")}"[..], all_healthy]
    }
  })
}

test "a channel that doesn't send again after ERR down is missing" {
  with_server(example_plant, () => {
    _ = run_cycle(1, "50 50 50")
    post("A", "SUBMIT 2 {flowing("50")}")
    since = checkpoint()
    (_, b, c) = tasks.all(
      () => break_disk(since, 0s, 300ms, :full),
      () => keep_submitting("B", 2, 200ms),
      () => submit_fifty("C", 2),
    )

    expect c == "ERR down"
    expect b.lines()[..2] == [
      "RESULT 2 pair A=agreed B=agreed C=missing {flowing("50")}",
      "STANDING A=healthy B=healthy C=suspect:1/3",
    ]
  })
}

test "a late probation that keeps sending through a disk fault goes on" {
  with_server(example_plant, () => {
    put_on_probation(["C"])
    _ = submit_together(2, [flowing("50"), flowing("50")])
    since = checkpoint()
    (_, reply) =
      tasks.all(() => break_disk(since, 0s, 1700ms, :full), () => keep_submitting("C", 2, 800ms))
    expect reply.contains("C=probation:1/5")
  })
}

test "a SUBMIT gives up at its usual time while the timeout is put off, and still counts" {
  with_server(example_plant, () => {
    since = checkpoint()
    (_, _, replies) = tasks.all(
      () => break_disk(since, 300ms, 7s),
      () => {
        expect submit_fifty("A", 1) == "ERR pending"
        expect 6s <= elapsed(since) < 6.2s
      },
      () => {
        sleep_until(since, 500ms)
        tasks.map(["B", "C"], name => keep_submitting(name, 1, 500ms))
      },
    )

    for reply in replies {
      expect reply.starts_with("RESULT 1 {all_agreed} {flowing("50")}\n")
    }

    expect elapsed(since) < 7.8s
  })
}

test "no disk fault costs a channel that sends in time" (outage: Outage, b: Pace, c: Pace) {
  set_time_limit(120s)
  with_server(example_plant, () => {
    is_on_probation = each(false, true)
    if is_on_probation { put_on_probation(["C"]) } else { _ = run_cycle(1, "50 50 50") }

    fault: DiskFault = each(:full, :error, :slow(300ms))
    since = checkpoint()
    post("A", "SUBMIT 2 {flowing("50")}")
    from = max(Duration.from_ms(outage.start), elapsed(since))
    _ = tasks.all(
      () => break_disk(since, from, from + Duration.from_ms(outage.length), fault, optional: true),
      () => tasks.map([("B", b), ("C", c)], ((name, pace)) => {
        sleep_until(since, 1s - Duration.from_ms(pace.first))
        keep_submitting(name, 2, 1s - Duration.from_ms(pace.again))
      }),
    )

    afterward = status()
    expect afterward[0].starts_with("RESULT 2 ") and not afterward[0].contains("missing")
    expect afterward[1].ends_with(
      if is_on_probation { "B=healthy C=probation:1/5" } else { all_healthy }
    )
  })
}

// ## A timeout during a fault

test "nothing is published while the disk is full, and the cycle ends once there's room" {
  with_server(() => {
    post("A", "SUBMIT 1 p=50 v=open")
    scenarios.set_disk_fault(:full)
    expect send("B", "SUBMIT 1 p=50 v=open") == "ERR down"
    expect send("A", "RESULT 1").starts_with("ERR pending")

    scenarios.set_disk_fault(:ok)
    scenarios.wait(2s)
    expect latest_result() == "RESULT 1 safe A=unconfirmed B=missing C=missing p=0 v=closed"
  })
}

test "the operator's ERR down doesn't put a timeout off" {
  with_server(example_plant, () => {
    _ = run_cycle(1, "50 50 50")
    since = checkpoint()
    _ = tasks.map(["A", "B"], name => post(name, "SUBMIT 2 {flowing("50")}"))
    fault: DiskFault = each(:full, :error)
    _ = tasks.all(
      () => break_disk(since, 200ms, 600ms, fault),
      () => {
        sleep_until(since, 500ms)
        expect ask("operator", "REMOVE C") == ["ERR down"]
        expect receive("A").starts_with("RESULT 2 pair A=agreed B=agreed C=missing ")
      },
    )

    expect 1s <= elapsed(since) < 1200ms
  })
}

test "a timeout that runs out during a disk fault ends the cycle as soon as it can be saved" {
  with_server(example_plant, () => {
    since = checkpoint()
    _ = tasks.map(["A", "B"], name => post(name, "SUBMIT 1 {flowing("50")}"))
    _ = tasks.all(
      () => break_disk(since, 200ms, 1300ms, :full),
      () => {
        sleep_until(since, 200ms)
        expect ask("operator", "REMOVE C") == ["ERR down"]
        expect receive("A").starts_with("RESULT 1 pair A=agreed B=agreed C=missing ")
      },
    )

    expect 1300ms <= elapsed(since) < 1600ms
  })
}
