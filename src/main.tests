// These tests run the real main on a simulated network, disk and clock.
import random
import tasks
import server/scenarios {
  Checkpoint, DiskFault, checkpoint, run_command, send_sigterm, start, write_file,
}
import ./scenes/harness {
  all_agreed, all_healthy, arguments, ask, break_disk, elapsed, example_plant, flowing,
  keep_submitting, latching_plant, latest_result, post, put_on_probation, receive, reply_lag,
  run_cycle, safe, send, short_plant, sleep_until, status, submit_fifty, submit_together, token,
  tokens_setting, tuned, unvoted, with_server,
}

with scenarios

test "the voter won't start without a token for each channel" {
  with_server(() => {
    send_sigterm()
    since = checkpoint()
    start([tokens_setting(["A", "B"])])
    expect since.exit_codes() == [2]
  })
}

test "the voter won't start on a bad config, or on another config's data" {
  with_server(() => {
    send_sigterm()
    (from, to, complaint) = each(
      (`"v"`, `"p"`, "used twice"),
      (`"v"`, `"V"`, "lower-case"),
      (`"pair_tolerance": 1`, `"pair_tolerance": 3`, "more than tolerance"),
      (`"probation_cycles": 2`, `"probation_cycles": 0`, "probation_cycles"),
      (`"strikes_to_exclude": 2`, `"strikes_to_exclude": 0`, "strikes_to_exclude"),
      (`"safe": 0`, `"safe": 0.0001`, "safe"),
      (`"tolerance": 2`, `"tolerance": -2`, "tolerance"),
      (`"v"`, `"` + "v".repeat(33) + `"`, "1 to 32"),
      (`"safe": 0`, `"safe": 1`, "another config"),
      (`"closed"`, `"open"`, "another config"),
    )
    write_file("plant.json", short_plant.replace(from, to))
    ended = run_command(arguments)
    expect ended.exit_code == 2
    expect ended.stderr.contains(complaint)
  })
}

test "the voter won't start with a timeout of 0" {
  with_server(() => {
    send_sigterm()
    expect run_command("{arguments} --timeout 0s").exit_code == 2
  })
}

test "a shutdown doesn't wait for an idle client" {
  with_server(() => {
    since = checkpoint()
    send_sigterm()
    expect since.exit_codes() == [0]
    expect elapsed(since) < 1s
  })
}

test "a shutdown doesn't wait for a refused client to hang up" {
  with_server(() => {
    expect send("stranger", "HELLO wrong") == "ERR denied"
    since = checkpoint()
    send_sigterm()
    expect since.exit_codes() == [0]
    expect elapsed(since) < 1s
  })
}

test "nothing is published while the disk is full, and the cycle ends once there's room" {
  with_server(() => {
    post("A", "SUBMIT 1 p=50 v=open")
    scenarios.set_disk_fault(:full)
    expect send("B", "SUBMIT 1 p=50 v=open") == "ERR down"
    expect send("A", "RESULT 1").starts_with("ERR pending")

    scenarios.set_disk_fault(:ok)
    scenarios.wait(2s)
    expect latest_result() == "RESULT 1 safe A=unconfirmed B=missing C=missing p=0 v=closed"
  })
}

// ## The operator, on the example plant

// The last build without an operator wrote this, for cycles of 50, 50.2, 50.1 and of 50, 55, 60.
// The space that the store reserves is left out.
const old_data = embed "../test/old-data/"

test "data from before there was an operator still opens" {
  with_server(each(example_plant, tuned("1", "0")), data: old_data, () => {
    expect status() == [
      "RESULT 2 safe A=unconfirmed B=unconfirmed C=unconfirmed {safe}",
      "STANDING A=healthy B=healthy C=healthy",
      "STATE 2 {safe}",
    ]
    expect run_cycle(3, "50 50.2 58")[0]
      == "RESULT 3 triple A=agreed B=agreed C=outvoted {flowing("50.2")}"
    expect ask("operator", "RESET 2") == ["ERR stale"]
    expect ask("operator", "RESULT 1")[0]
      == "RESULT 1 triple A=agreed B=agreed C=agreed {flowing("50.1")}"
  })
}

// ## Changing the config, on the example plant

// The last build whose config couldn't change wrote this, with the latch on. Cycle 1 tripped it,
// and 2 to 4 excluded C, which adopted. C still owes cycle 5, of 50 and 50.2, and A has sent 50
// for 6.
const tripped_data = embed "../test/tripped-data/"

test "data from before the config could change goes on by a new one" {
  with_server(tuned("1", "0.1"), data: tripped_data, () => {
    expect status() == [
      "RESULT 5 held A=agreed B=agreed C=ignored {safe}",
      "STANDING A=healthy B=healthy C=probation:0/5 tripped=1",
      "STATE 5 {safe}",
    ]
    expect run_cycle(5, "- - 50.2")[1].ends_with("C=excluded tripped=1")
    _ = ask("operator", "RESET 1")
    expect run_cycle(6, "- 50.2 -")[..2] == [
      "RESULT 6 safe A=unconfirmed B=unconfirmed C=ignored {safe}",
      "STANDING A=healthy B=healthy C=excluded",
    ]
  })
}

// ## A failing disk, on the example plant

test "channels that keep sending through a disk fault are counted, and trip nothing" {
  set_time_limit(120s)
  with_server(latching_plant, () => {
    _ = run_cycle(1, "50 50 50")
    (gap, length) = if each(true, false) { (800ms, 1700ms) } else { (200ms, 100ms * each(3..=40)) }
    post("A", "SUBMIT 2 {flowing("50")}")
    fault: DiskFault = each(:full, :error)
    since = checkpoint()
    (_, replies) = tasks.all(
      () => break_disk(since, 0s, length, fault),
      () => tasks.map(["B", "C"], name => keep_submitting(name, 2, gap)),
    )

    for reply in replies + [receive("A")] {
      expect reply.lines()[..2] == ["RESULT 2 {all_agreed} {flowing("50")}"[..], all_healthy]
    }
  })
}

test "a channel that doesn't send again after ERR down is missing" {
  with_server(example_plant, () => {
    _ = run_cycle(1, "50 50 50")
    post("A", "SUBMIT 2 {flowing("50")}")
    since = checkpoint()
    (_, b, c) = tasks.all(
      () => break_disk(since, 0s, 300ms, :full),
      () => keep_submitting("B", 2, 200ms),
      () => submit_fifty("C", 2),
    )

    expect c == "ERR down"
    expect b.lines()[..2] == [
      "RESULT 2 pair A=agreed B=agreed C=missing {flowing("50")}",
      "STANDING A=healthy B=healthy C=suspect:1/3",
    ]
  })
}

test "a late probation that keeps sending through a disk fault goes on" {
  with_server(example_plant, () => {
    put_on_probation(["C"])
    _ = submit_together(2, [flowing("50"), flowing("50")])
    since = checkpoint()
    (_, reply) =
      tasks.all(() => break_disk(since, 0s, 1700ms, :full), () => keep_submitting("C", 2, 800ms))
    expect reply.contains("C=probation:1/5")
  })
}

test "a probation's ERR down puts off neither its own cycle's result, nor the next one's" {
  with_server(example_plant, () => {
    put_on_probation(["C"])
    open_cycle = each(2, 3)
    if open_cycle == 3 { _ = submit_together(2, [flowing("50"), flowing("50")]) }

    since = checkpoint()
    post("A", "SUBMIT {open_cycle} {flowing("50")}")
    _ = tasks.all(
      () => break_disk(since, 500ms, 700ms, :full),
      () => {
        sleep_until(since, 500ms)
        expect submit_fifty("C", 2) == "ERR down"
        expect receive("A").starts_with("RESULT {open_cycle} safe A=unconfirmed B=missing ")
      },
    )

    expect 1s <= elapsed(since) < 1200ms
  })
}

test "the operator's ERR down doesn't put a timeout off" {
  with_server(example_plant, () => {
    _ = run_cycle(1, "50 50 50")
    since = checkpoint()
    _ = tasks.map(["A", "B"], name => post(name, "SUBMIT 2 {flowing("50")}"))
    fault: DiskFault = each(:full, :error)
    _ = tasks.all(
      () => break_disk(since, 200ms, 600ms, fault),
      () => {
        sleep_until(since, 500ms)
        expect ask("operator", "REMOVE C") == ["ERR down"]
        expect receive("A").starts_with("RESULT 2 pair A=agreed B=agreed C=missing ")
      },
    )

    expect 1s <= elapsed(since) < 1200ms
  })
}

test "a timeout that runs out during a disk fault ends the cycle as soon as it can be saved" {
  with_server(example_plant, () => {
    since = checkpoint()
    _ = tasks.map(["A", "B"], name => post(name, "SUBMIT 1 {flowing("50")}"))
    _ = tasks.all(
      () => break_disk(since, 200ms, 1300ms, :full),
      () => {
        sleep_until(since, 200ms)
        expect ask("operator", "REMOVE C") == ["ERR down"]
        expect receive("A").starts_with("RESULT 1 pair A=agreed B=agreed C=missing ")
      },
    )

    expect 1300ms <= elapsed(since) < 1600ms
  })
}

// These are all in milliseconds.
type Margin = Int where 10 <= it <= 900
data Outage { start: Int where 0 <= it <= 1100, length: Int where 0 <= it <= 3000 }

// How much of the timeout a channel has to spare when it first submits, and after each ERR down.
data Pace { first: Margin, again: Margin }

test "no disk fault costs a channel that sends in time" (outage: Outage, b: Pace, c: Pace) {
  set_time_limit(120s)
  with_server(example_plant, () => {
    is_on_probation = each(false, true)
    if is_on_probation { put_on_probation(["C"]) } else { _ = run_cycle(1, "50 50 50") }

    fault: DiskFault = each(:full, :error, :slow(300ms))
    since = checkpoint()
    post("A", "SUBMIT 2 {flowing("50")}")
    from = max(Duration.from_ms(outage.start), elapsed(since))
    _ = tasks.all(
      () => break_disk(since, from, from + Duration.from_ms(outage.length), fault, optional: true),
      () => tasks.map([("B", b), ("C", c)], ((name, pace)) => {
        sleep_until(since, 1s - Duration.from_ms(pace.first))
        keep_submitting(name, 2, 1s - Duration.from_ms(pace.again))
      }),
    )

    afterward = status()
    expect afterward[0].starts_with("RESULT 2 ") and not afterward[0].contains("missing")
    expect afterward[1].ends_with(
      if is_on_probation { "B=healthy C=probation:1/5" } else { all_healthy }
    )
  })
}

// ## ERR down on probation, on the example plant

// A reply, and when it came.
data Heard { lines: List<Text>, at: Duration }

fn Heard.came_at(self, time: Duration) -> Bool { time <= @at < time + 100ms }

// Submits 50 at this time.
fn submit_at(since: Checkpoint, time: Duration, name: Str, cycle: Int = 2) -> Heard {
  sleep_until(since, time)
  lines = ask(name, "SUBMIT {cycle} {flowing("50")}")
  Heard { lines, at: elapsed(since) - reply_lag }
}

fn is_down_at(since: Checkpoint, time: Duration, name: Str) -> Bool {
  submit_at(since, time, name).lines == ["ERR down"]
}

fn standing_at(since: Checkpoint, time: Duration) -> Text {
  sleep_until(since, time)
  status()[1]
}

const without_b = "RESULT 2 safe A=unconfirmed B=missing C=ignored {safe}"

fn tripped_with(c: Str) -> List<Text> {
  [without_b, "STANDING A=healthy B=suspect:1/3 C={c} tripped=2", "STATE 2 {safe}"]
}

test "a probation's ERR down doesn't keep the plant from tripping" {
  with_server(latching_plant, () => {
    put_on_probation(["C"])
    sends_again = each(false, true)
    since = checkpoint()
    (a, b, _, _) = tasks.all(
      () => submit_at(since, 0s, "A"),
      () => submit_at(since, 1.4s, "B"),
      () => {
        expect is_down_at(since, 700ms, "C")
        if sends_again {
          expect submit_at(since, 1.5s, "C").lines == tripped_with("probation:1/5")
        }
      },
      () => break_disk(since, 600ms, 800ms),
    )

    expect a.lines == tripped_with("probation:0/5") and a.came_at(1s)
    expect b.lines == a.lines
    expect standing_at(since, 2s)
      == tripped_with(if sends_again { "probation:1/5" } else { "excluded" })[1]
  })
}

test "a probation that sends again before the timeout is judged with the result" {
  with_server(latching_plant, () => {
    put_on_probation(["C"])
    since = checkpoint()
    (a, c, _) = tasks.all(
      () => submit_at(since, 0s, "A"),
      () => {
        expect is_down_at(since, 700ms, "C")
        submit_at(since, 900ms, "C")
      },
      () => break_disk(since, 600ms, 800ms),
    )

    for heard in [a, c] {
      expect heard.lines == tripped_with("probation:1/5") and heard.came_at(1s)
    }
  })
}

test "a result that waited for the disk doesn't wait for a probation too" {
  with_server(latching_plant, () => {
    put_on_probation(["C"])
    since = checkpoint()
    (a, c, _) = tasks.all(
      () => submit_at(since, 0s, "A"),
      () => {
        for time in [900ms, 1.8s] { expect is_down_at(since, time, "C") }
        submit_at(since, 2.6s, "C")
      },
      () => break_disk(since, 500ms, 2s),
    )

    expect a.lines == tripped_with("probation:0/5") and 2s <= a.at < 2.2s
    expect c.lines == tripped_with("probation:1/5")
  })
}

test "a healthy channel's ERR down gives a probation the fresh timeout too" {
  with_server(latching_plant, () => {
    put_on_probation(["C"])
    since = checkpoint()
    (a, b, c, _) = tasks.all(
      () => submit_at(since, 0s, "A"),
      () => {
        expect is_down_at(since, 700ms, "B")
        submit_at(since, 1.5s, "B")
      },
      () => submit_at(since, 1.3s, "C"),
      () => break_disk(since, 600ms, 800ms),
    )

    for heard in [a, b, c] {
      expect heard.lines[..2] == [
        "RESULT 2 pair A=agreed B=agreed C=ignored {flowing("50")}",
        "STANDING A=healthy B=healthy C=probation:1/5",
      ]
    }
  })
}

test "with no healthy channel, a probation's ERR down puts off the result" {
  with_server(example_plant, () => {
    _ = send("operator", "REMOVE A")
    put_on_probation(["B", "C"])
    since = checkpoint()
    (b, c, _) = tasks.all(
      () => submit_at(since, 0s, "B"),
      () => {
        expect is_down_at(since, 700ms, "C")
        submit_at(since, 1.5s, "C")
      },
      () => break_disk(since, 600ms, 800ms),
    )

    for heard in [b, c] {
      expect heard.came_at(1.5s)
      expect heard.lines[..2]
        == ["RESULT 2 {unvoted}", "STANDING A=out B=probation:1/5 C=probation:1/5"]
    }
  })
}

test "the next cycle doesn't wait for a probation's extra time, and its result ends that" {
  with_server(example_plant, () => {
    put_on_probation(["C"])
    since = checkpoint()
    (replies, _, _) = tasks.all(
      () => {
        expect submit_at(since, 0s, "A").lines[0] == without_b
        tasks.map(["A", "B"], name => submit_at(since, 1.2s, name, 3))
      },
      () => { expect is_down_at(since, 700ms, "C") },
      () => break_disk(since, 600ms, 800ms),
    )

    for heard in replies {
      expect heard.came_at(1.2s)
      expect heard.lines[..2] == [
        "RESULT 3 pair A=agreed B=agreed C=ignored {flowing("50")}",
        "STANDING A=healthy B=healthy C=excluded",
      ]
    }
  })
}

test "a probation's extra time is one timeout from its ERR down, or lasts until the next result" {
  with_server(example_plant, () => {
    put_on_probation(["C"])
    (has_next_cycle, time, expected) = each(
      (false, 1650ms, "C=probation:1/5"),
      (false, 1750ms, "C=excluded"),
      (true, 2150ms, "C=probation:1/5"),
      (true, 2250ms, "C=excluded"),
    )
    since = checkpoint()
    (c, _, _) = tasks.all(
      () => {
        expect is_down_at(since, 700ms, "C")
        submit_at(since, time, "C")
      },
      () => {
        expect submit_at(since, 0s, "A").came_at(1s)
        if has_next_cycle { expect submit_at(since, 1.2s, "A", 3).came_at(2.2s) }
      },
      () => break_disk(since, 600ms, 800ms),
    )

    expect c.lines[0] == without_b and c.lines[1].ends_with(expected)
  })
}

test "a probation that has extra time at a restart gets a whole timeout again" {
  with_server(example_plant, () => {
    put_on_probation(["C"])
    since = checkpoint()
    _ = tasks.all(
      () => submit_at(since, 0s, "A"),
      () => { expect is_down_at(since, 700ms, "C") },
      () => break_disk(since, 600ms, 800ms),
    )

    scenarios.power_loss()
    scenarios.wait(1m)
    start([])
    expect send("newcomer", "HELLO {token("observer")}").contains("C=probation:0/5")
    scenarios.wait(1s)
    expect send("newcomer", "STATUS").contains("C=excluded")
  })
}

// A submits for cycle 2, and the disk fails for a while. B, which is healthy or on probation,
// submits in time or late, and again each `b_period` for as long as it gets ERR down.
data Mishap {
  fault: DiskFault,
  from: Duration,
  until: Duration,
  b_is_healthy: Bool,
  b_sends_at: Duration,
}

const b_period = 800ms

// While writes are failing, the store tries the disk only this often, whoever's write it's for.
const store_pause = 100ms

// A's reply, and the standings once all is quiet.
data Aftermath { heard: Heard, standing: Text }

fn Mishap.play(self, c_does: fn(Checkpoint)) -> Aftermath {
  var aftermath: Aftermath? = none
  with_server(latching_plant, () => {
    put_on_probation(if @b_is_healthy { ["C"][..] } else { ["B", "C"][..] })
    since = checkpoint()
    (_, heard, _, _) = tasks.all(
      () => c_does(since),
      () => submit_at(since, 0s, "A"),
      () => {
        var time = @b_sends_at
        while is_down_at(since, time, "B") { time += b_period }
      },
      () => break_disk(since, @from, @until, @fault, optional: true),
    )

    aftermath = Aftermath { heard, standing: standing_at(since, 10s) }
  })

  aftermath else panic("the scenario has run")
}

fn apart_from_c(line: Str) -> Text {
  line.words().filter(word => not word.starts_with("C=")).join(" ")
}

// C first submits in time and during the fault, and then keeps sending or gives up.
test "a probation's ERR down gives time to it, and changes nothing for anyone else" (seed: u64) {
  set_time_limit(120s)
  var rng = random.new(seed)
  (b_is_healthy, c_persists) = (each(true, false), each(true, false))
  c_sends_at = 100ms + 1ms * rng.below(800)
  c_gap = 200ms + 1ms * rng.below(700)
  var mishap = Mishap {
    fault: if rng.below(3) == 0 { :full } else { :error },
    from: c_sends_at - 50ms,
    until: c_sends_at + 100ms + 1ms * rng.below([200, 2500][rng.below(2)]),
    b_is_healthy,
    b_sends_at: 25ms + 50ms * rng.below(50),
  }

  // Just as the disk comes back, it's the store's pause that decides whether B gets ERR down.
  while (mishap.until - mishap.b_sends_at + 2 * store_pause).ms().floor_mod(b_period.ms())
      < 4 * store_pause.ms() {
    mishap.until += store_pause
  }

  silent = mishap.play(_ => {})
  sending = mishap.play(since => {
    expect is_down_at(since, c_sends_at, "C")
    if c_persists {
      _ = tasks.sleep(c_gap - reply_lag)
      _ = keep_submitting("C", 2, c_gap)
    }
  })

  expect sending.heard.lines.map(apart_from_c) == silent.heard.lines.map(apart_from_c)
  leeway = if mishap.until + store_pause > 1s { 50ms + store_pause } else { 50ms }
  expect (sending.heard.at - silent.heard.at).ms().abs() < leeway.ms()
  expect apart_from_c(sending.standing) == apart_from_c(silent.standing)
  expect sending.standing.contains(if c_persists { "C=probation:1/5" } else { "C=excluded" })
}

test "a late SUBMIT can't overtake a timeout that a probation's failed write has slowed" {
  mishap = Mishap {
    fault: :error,
    from: 600ms,
    until: 990ms,
    b_is_healthy: true,
    b_sends_at: 1010ms + 20ms * each(0..6),
  }

  c_sends_at = each(920ms, 950ms, 980ms)
  aftermath =
    mishap.play(since => for time in [650ms, c_sends_at] { expect is_down_at(since, time, "C") })

  expect aftermath.heard.lines == tripped_with("probation:0/5")
  expect 1s <= aftermath.heard.at < 1.2s
}
