// ERR down on probation gives extra time to that channel, and while any is healthy, to nobody else.
import random
import tasks
import server/scenarios { Checkpoint, DiskFault, checkpoint, start }
import ./harness {
  ask, break_disk, elapsed, example_plant, flowing, keep_submitting, latching_plant, post,
  put_on_probation, receive, reply_lag, safe, send, sleep_until, status, submit_fifty,
  submit_together, token, unvoted, with_server,
}

with scenarios

// A reply, and when it came.
data Heard { lines: List<Text>, at: Duration }

fn Heard.came_at(self, time: Duration) -> Bool { time <= @at < time + 100ms }

// Submits 50 at this time.
fn submit_at(since: Checkpoint, time: Duration, name: Str, cycle: Int = 2) -> Heard {
  sleep_until(since, time)
  lines = ask(name, "SUBMIT {cycle} {flowing("50")}")
  Heard { lines, at: elapsed(since) - reply_lag }
}

fn is_down_at(since: Checkpoint, time: Duration, name: Str) -> Bool {
  submit_at(since, time, name).lines == ["ERR down"]
}

fn standing_at(since: Checkpoint, time: Duration) -> Text {
  sleep_until(since, time)
  status()[1]
}

const without_b = "RESULT 2 safe A=unconfirmed B=missing C=ignored {safe}"

fn tripped_with(c: Str) -> List<Text> {
  [without_b, "STANDING A=healthy B=suspect:1/3 C={c} tripped=2", "STATE 2 {safe}"]
}

// A submits for cycle 2, and the disk fails for a while. B, which is healthy or on probation,
// submits in time or late, and again each `b_period` for as long as it gets ERR down.
data Mishap {
  fault: DiskFault,
  from: Duration,
  until: Duration,
  b_is_healthy: Bool,
  b_sends_at: Duration,
}

const b_period = 800ms

// While writes are failing, the store tries the disk only this often, whoever's write it's for.
const store_pause = 100ms

// A's reply, and the standings once all is quiet.
data Aftermath { heard: Heard, standing: Text }

fn Mishap.play(self, c_does: fn(Checkpoint)) -> Aftermath {
  var aftermath: Aftermath? = none
  with_server(latching_plant, () => {
    put_on_probation(if @b_is_healthy { ["C"][..] } else { ["B", "C"][..] })
    since = checkpoint()
    (_, heard, _, _) = tasks.all(
      () => c_does(since),
      () => submit_at(since, 0s, "A"),
      () => {
        var time = @b_sends_at
        while is_down_at(since, time, "B") { time += b_period }
      },
      () => break_disk(since, @from, @until, @fault, optional: true),
    )

    aftermath = Aftermath { heard, standing: standing_at(since, 10s) }
  })

  aftermath else panic("the scenario has run")
}

fn apart_from_c(line: Str) -> Text {
  line.words().filter(word => not word.starts_with("C=")).join(" ")
}

// ## The result doesn't wait for a probation

test "a probation's ERR down puts off neither its own cycle's result, nor the next one's" {
  with_server(example_plant, () => {
    put_on_probation(["C"])
    open_cycle = each(2, 3)
    if open_cycle == 3 { _ = submit_together(2, [flowing("50"), flowing("50")]) }

    since = checkpoint()
    post("A", "SUBMIT {open_cycle} {flowing("50")}")
    _ = tasks.all(
      () => break_disk(since, 500ms, 700ms, :full),
      () => {
        sleep_until(since, 500ms)
        expect submit_fifty("C", 2) == "ERR down"
        expect receive("A").starts_with("RESULT {open_cycle} safe A=unconfirmed B=missing ")
      },
    )

    expect 1s <= elapsed(since) < 1200ms
  })
}

test "a probation's ERR down doesn't keep the plant from tripping" {
  with_server(latching_plant, () => {
    put_on_probation(["C"])
    sends_again = each(false, true)
    since = checkpoint()
    (a, b, _, _) = tasks.all(
      () => submit_at(since, 0s, "A"),
      () => submit_at(since, 1.4s, "B"),
      () => {
        expect is_down_at(since, 700ms, "C")
        if sends_again {
          expect submit_at(since, 1.5s, "C").lines == tripped_with("probation:1/5")
        }
      },
      () => break_disk(since, 600ms, 800ms),
    )

    expect a.lines == tripped_with("probation:0/5") and a.came_at(1s)
    expect b.lines == a.lines
    expect standing_at(since, 2s)
      == tripped_with(if sends_again { "probation:1/5" } else { "excluded" })[1]
  })
}

test "a probation that sends again before the timeout is judged with the result" {
  with_server(latching_plant, () => {
    put_on_probation(["C"])
    since = checkpoint()
    (a, c, _) = tasks.all(
      () => submit_at(since, 0s, "A"),
      () => {
        expect is_down_at(since, 700ms, "C")
        submit_at(since, 900ms, "C")
      },
      () => break_disk(since, 600ms, 800ms),
    )

    for heard in [a, c] {
      expect heard.lines == tripped_with("probation:1/5") and heard.came_at(1s)
    }
  })
}

test "a result that waited for the disk doesn't wait for a probation too" {
  with_server(latching_plant, () => {
    put_on_probation(["C"])
    since = checkpoint()
    (a, c, _) = tasks.all(
      () => submit_at(since, 0s, "A"),
      () => {
        for time in [900ms, 1.8s] { expect is_down_at(since, time, "C") }
        submit_at(since, 2.6s, "C")
      },
      () => break_disk(since, 500ms, 2s),
    )

    expect a.lines == tripped_with("probation:0/5") and 2s <= a.at < 2.2s
    expect c.lines == tripped_with("probation:1/5")
  })
}

// C first submits in time and during the fault, and then keeps sending or gives up.
test "a probation's ERR down gives time to it, and changes nothing for anyone else" (seed: u64) {
  set_time_limit(120s)
  var rng = random.new(seed)
  (b_is_healthy, c_persists) = (each(true, false), each(true, false))
  c_sends_at = 100ms + 1ms * rng.below(800)
  c_gap = 200ms + 1ms * rng.below(700)
  var mishap = Mishap {
    fault: if rng.below(3) == 0 { :full } else { :error },
    from: c_sends_at - 50ms,
    until: c_sends_at + 100ms + 1ms * rng.below([200, 2500][rng.below(2)]),
    b_is_healthy,
    b_sends_at: 25ms + 50ms * rng.below(50),
  }

  // Just as the disk comes back, it's the store's pause that decides whether B gets ERR down.
  while (mishap.until - mishap.b_sends_at + 2 * store_pause).ms().floor_mod(b_period.ms())
      < 4 * store_pause.ms() {
    mishap.until += store_pause
  }

  silent = mishap.play(_ => {})
  sending = mishap.play(since => {
    expect is_down_at(since, c_sends_at, "C")
    if c_persists {
      _ = tasks.sleep(c_gap - reply_lag)
      _ = keep_submitting("C", 2, c_gap)
    }
  })

  expect sending.heard.lines.map(apart_from_c) == silent.heard.lines.map(apart_from_c)
  leeway = if mishap.until + store_pause > 1s { 50ms + store_pause } else { 50ms }
  expect (sending.heard.at - silent.heard.at).ms().abs() < leeway.ms()
  expect apart_from_c(sending.standing) == apart_from_c(silent.standing)
  expect sending.standing.contains(if c_persists { "C=probation:1/5" } else { "C=excluded" })
}

test "a late SUBMIT can't overtake a timeout that a probation's failed write has slowed" {
  mishap = Mishap {
    fault: :error,
    from: 600ms,
    until: 990ms,
    b_is_healthy: true,
    b_sends_at: 1010ms + 20ms * each(0..6),
  }

  c_sends_at = each(920ms, 950ms, 980ms)
  aftermath =
    mishap.play(since => for time in [650ms, c_sends_at] { expect is_down_at(since, time, "C") })

  expect aftermath.heard.lines == tripped_with("probation:0/5")
  expect 1s <= aftermath.heard.at < 1.2s
}

// ## How long a probation's extra time lasts

test "the next cycle doesn't wait for a probation's extra time, and its result ends that" {
  with_server(example_plant, () => {
    put_on_probation(["C"])
    since = checkpoint()
    (replies, _, _) = tasks.all(
      () => {
        expect submit_at(since, 0s, "A").lines[0] == without_b
        tasks.map(["A", "B"], name => submit_at(since, 1.2s, name, 3))
      },
      () => { expect is_down_at(since, 700ms, "C") },
      () => break_disk(since, 600ms, 800ms),
    )

    for heard in replies {
      expect heard.came_at(1.2s)
      expect heard.lines[..2] == [
        "RESULT 3 pair A=agreed B=agreed C=ignored {flowing("50")}",
        "STANDING A=healthy B=healthy C=excluded",
      ]
    }
  })
}

test "a probation's extra time is one timeout from its ERR down, or lasts until the next result" {
  with_server(example_plant, () => {
    put_on_probation(["C"])
    (has_next_cycle, time, expected) = each(
      (false, 1650ms, "C=probation:1/5"),
      (false, 1750ms, "C=excluded"),
      (true, 2150ms, "C=probation:1/5"),
      (true, 2250ms, "C=excluded"),
    )
    since = checkpoint()
    (c, _, _) = tasks.all(
      () => {
        expect is_down_at(since, 700ms, "C")
        submit_at(since, time, "C")
      },
      () => {
        expect submit_at(since, 0s, "A").came_at(1s)
        if has_next_cycle { expect submit_at(since, 1.2s, "A", 3).came_at(2.2s) }
      },
      () => break_disk(since, 600ms, 800ms),
    )

    expect c.lines[0] == without_b and c.lines[1].ends_with(expected)
  })
}

test "a probation that has extra time at a restart gets a whole timeout again" {
  with_server(example_plant, () => {
    put_on_probation(["C"])
    since = checkpoint()
    _ = tasks.all(
      () => submit_at(since, 0s, "A"),
      () => { expect is_down_at(since, 700ms, "C") },
      () => break_disk(since, 600ms, 800ms),
    )

    scenarios.power_loss()
    scenarios.wait(1m)
    start([])
    expect send("newcomer", "HELLO {token("observer")}").contains("C=probation:0/5")
    scenarios.wait(1s)
    expect send("newcomer", "STATUS").contains("C=excluded")
  })
}

// ## When the cycle's own timeout starts afresh

test "a healthy channel's ERR down gives a probation the fresh timeout too" {
  with_server(latching_plant, () => {
    put_on_probation(["C"])
    since = checkpoint()
    (a, b, c, _) = tasks.all(
      () => submit_at(since, 0s, "A"),
      () => {
        expect is_down_at(since, 700ms, "B")
        submit_at(since, 1.5s, "B")
      },
      () => submit_at(since, 1.3s, "C"),
      () => break_disk(since, 600ms, 800ms),
    )

    for heard in [a, b, c] {
      expect heard.lines[..2] == [
        "RESULT 2 pair A=agreed B=agreed C=ignored {flowing("50")}",
        "STANDING A=healthy B=healthy C=probation:1/5",
      ]
    }
  })
}

test "with no healthy channel, a probation's ERR down puts off the result" {
  with_server(example_plant, () => {
    _ = send("operator", "REMOVE A")
    put_on_probation(["B", "C"])
    since = checkpoint()
    (b, c, _) = tasks.all(
      () => submit_at(since, 0s, "B"),
      () => {
        expect is_down_at(since, 700ms, "C")
        submit_at(since, 1.5s, "C")
      },
      () => break_disk(since, 600ms, 800ms),
    )

    for heard in [b, c] {
      expect heard.came_at(1.5s)
      expect heard.lines[..2]
        == ["RESULT 2 {unvoted}", "STANDING A=out B=probation:1/5 C=probation:1/5"]
    }
  })
}
