// Plants with as many points as the voter takes, what three controllers submit for them, and the
// results that they should get.
import io
import tasks
import ./harness { Client }

pub const point_count = 1_000

// The pressures come first, and the rest of the points are valves. No two pressures have the same
// tolerances, safe value or readings, so a mix-up between points changes some reply.
// `slack` is added to each of the tolerances.
pub data Plant { pressure_count: Int, latch: Bool = false, slack: Int = 0 }

// Names and pressures are both as long as they can be.
fn name_of(point: Int) -> Text { "p{point.zero_pad(31)}" }
fn pressure(above_lowest: Int) -> Text { "-{999_999_999_999 - above_lowest}.999" }

fn pair_tolerance(point: Int) -> Int { 2 * (point + 1) }
fn tolerance(point: Int) -> Int { 3 * (point + 1) }

fn position(is_open: Bool) -> Str {
  if is_open { "open" } else { "closed" }
}

fn Plant.safe_value(self, point: Int) -> Text {
  if point < @pressure_count { pressure(point) } else { position(point % 3 == 0) }
}

// A and B are exactly the pair tolerance apart, and C is halfway between them.
type Source = a | b | c | voted

// C drifts in cycles 11 to 13, each time at one point, and only just far enough to be outvoted.
table drifting_point(cycle: Int) -> Int? {
  11   => 0
  12   => 500
  13   => point_count - 1
  else => none
}

fn Plant.value(self, source: Source, cycle: Int, point: Int) -> Text {
  is_drifting = drifting_point(cycle) == point
  if point >= @pressure_count {
    return position((point / cycle % 2 == 0) != (is_drifting and source is :c))
  }

  above_a = match source {
    :a => 0
    :b => pair_tolerance(point)
    :c if is_drifting => pair_tolerance(point) + tolerance(point) + 1
    :voted if is_drifting => pair_tolerance(point)
    :c | :voted => pair_tolerance(point) / 2
  }

  pressure(1_000_000 * point + 10_000 * cycle + above_a)
}

fn words(value_of: fn(Int) -> Text) -> List<Text> {
  List.filled_by(point_count, point => "{name_of(point)}={value_of(point)}")
}

pub fn Plant.safe_state(self) -> Text { words(point => @safe_value(point)).join(" ") }

pub fn Plant.voted_values(self, cycle: Int) -> Text {
  words(point => @value(:voted, cycle, point)).join(" ")
}

pub fn Plant.write_config(self) {
  points = List.filled_by(point_count, point => {
    safe = @safe_value(point)
    if point >= @pressure_count {
      return "\{\"name\": \"{name_of(point)}\", \"safe\": \"{safe}\"}"
    }

    "\{\"name\": \"{name_of(point)}\", \"safe\": {safe}, \"tolerance\": {tolerance(point) + @slack}, "
      + "\"pair_tolerance\": {pair_tolerance(point) + @slack}}"
  })

  (gauges, valves) = (points[..@pressure_count].join(","), points[@pressure_count..].join(","))
  limits = `"strikes_to_exclude": 3, "probation_cycles": 5`
  latch = if @latch { `, "latch": true` } else { "" }
  io.save("plant.json", "\{\"pressures\": [{gauges}], \"valves\": [{valves}], {limits}{latch}}")
}

// After its drift, C adopts the state of cycle 20, and so is on probation in 21 to 25.
pub fn Plant.expected_result(self, cycle: Int) -> Text {
  if cycle == 0 {
    return "RESULT 0 safe A=missing B=missing C=missing {@safe_state()}"
  }

  (basis, verdict) = match cycle {
    11..=13 => ("triple", "outvoted")
    14..=25 => ("pair", "ignored")
    else => ("triple", "agreed")
  }

  "RESULT {cycle} {basis} A=agreed B=agreed C={verdict} {@voted_values(cycle)}"
}

pub fn run_cycle(plant: Plant, edit controllers: [Client], cycle: Int) {
  expect_cycle(plant, edit controllers, cycle, plant.expected_result(cycle))
}

pub fn expect_cycle(plant: Plant, edit controllers: [Client], cycle: Int, expected: Str) {
  tasks.each(edit controllers, (index, controller) => {
    source = Source.all[index]
    var values = words(point => plant.value(source, cycle, point))
    if source is :b { values.reverse() }
    reply = controller.ask("SUBMIT {cycle} {values.join(" ")}")
    if reply[0] != expected { panic("cycle {cycle} has the wrong result") }
    if source is :c and cycle == 20 { _ = controller.ask(reply[2].replace("STATE", "ADOPT")) }
  })
}
