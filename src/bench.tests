// Makes up plants, and what three unreliable controllers and an operator might send for them.
import random { Rng }
import ./model { Model, Order, Point, Reading, Setup, Step, labels }

fn gauge(name: Text, tolerance: Int, pair_tolerance: Int, safe: Int) -> Point {
  Point { name, is_valve: false, tolerance, pair_tolerance, safe }
}

fn valve(name: Text, safe: Int) -> Point {
  Point { name, is_valve: true, tolerance: 0, pair_tolerance: 0, safe }
}

pub fn small_setup() -> Setup {
  Setup { points: [gauge("p", 2000, 1000, 0), valve("v", 0)], strike_limit: 2, probation_length: 2 }
}

// No two pressures or limits are alike. The names aren't sorted, and some begin with others.
pub fn mixed_setup() -> Setup {
  Setup {
    points: [
      gauge("riser", 2000, 501, 1500),
      gauge("flare", 7, 0, -250),
      gauge("riser-2", 90_000, 40_000, 12_000),
      valve("vent", 1),
      valve("inlet", 0),
      valve("in", 0),
    ],
    strike_limit: 4,
    probation_length: 3,
  }
}

fn random_tolerance(edit rng: Rng) -> Int { rng.below([2, 20, 5000][rng.below(3)]) }

// A plant with one to five points, which may be all pressures or all valves.
pub fn random_setup(seed: u64, latch: Bool) -> Setup {
  var rng = random.new(seed), names: List<Text> = ["p", "p1", "p10", "open", "0"]
  rng.shuffle(edit names)
  point_count = 1 + rng.below(names.size)
  gauge_count = rng.below(point_count + 1)
  points = List.filled_by(point_count, i => {
    if i >= gauge_count { return valve(names[i], rng.below(2)) }
    tolerance = random_tolerance(edit rng)
    gauge(names[i], tolerance, rng.below(tolerance + 1), rng.below(20_000) - 10_000)
  })

  Setup { points, strike_limit: 1 + rng.below(5), probation_length: 1 + rng.below(5), latch }
}

// Most steps are sensible ones, or no probation would ever be completed. One controller at a time
// has a bad spell, and any may be switched off for a while, or none would ever reach a high limit
// on strikes.
pub type Bench { rng: Rng, has_operator: Bool, unwell: Int = 2, running: List<Int> = [0, 1, 2] }

pub fn Bench.new(seed: u64, has_operator: Bool) -> Bench {
  Bench { rng: random.new(seed), has_operator }
}

pub fn Bench.next_step(edit self, model: Model) -> Step {
  if @rng.below(50) == 0 { @unwell = @rng.below(4) }  // At 3, they're all well.
  if @rng.below(150) == 0 {
    @running = @rng.sample([0, 1, 2], [1, 2, 3, 3, 3][@rng.below(5)])
  }

  if @has_operator and @rng.below(8) == 0 { return :operate(@next_order(model)) }

  member = @running[@rng.below(@running.size)]
  any_cycle = max(model.latest + [-1, 0, 0, 1, 1, 1, 2][@rng.below(7)], 0)
  match @rng.below(40) {
    0 => :time_out(any_cycle, [])
    1 => :time_out(any_cycle, [member])
    2 => :adopt(member, model.latest, model.state)
    3 => :adopt(member, any_cycle, @spoiled(model.setup, model.state))
    4..=12 if model.is_excluded(member) => :adopt(member, model.latest, model.state)
    else => {
      cycle = if @rng.below(4) == 0 { any_cycle } else { model.cycle_owed(member) }
      reading = @good_reading(model.setup, cycle)
      is_bad = @rng.below(10) < if member == @unwell { 8 } else { 1 }
      :submit(member, cycle, if is_bad { @spoiled(model.setup, reading) } else { reading })
    }
  }
}

// Channels are restored more often than they're removed, or few cycles would be voted. The last
// healthy one is the likeliest to go, or the others would seldom have to vouch for each other.
fn Bench.next_order(edit self, model: Model) -> Order {
  healthy = [0, 1, 2].filter(member => model.is_healthy(member))
  if healthy.size == 1 and @rng.below(5) == 0 { return :remove(healthy[0]) }

  match @rng.below(20) {
    0 => :remove(@rng.below(3))
    1..=9 => :restore(@rng.below(3))
    10..=15 => :reset(model.tripped_at)
    16..=17 => :reset(model.latest)
    else => :reset(@rng.below(model.latest + 2))
  }
}

// The config for the next start. Some of its tolerances are new, its latch may be switched if
// there's an operator to reset it, and now and then it has some other difference too.
pub fn Bench.next_setup(edit self, take setup: Setup) -> Setup {
  for edit point in setup.points {
    if point.is_valve or @rng.below(2) == 0 { continue }
    point.tolerance = random_tolerance(edit @rng)
    point.pair_tolerance = @rng.below(point.tolerance + 1)
  }

  if @has_operator { setup.latch = @rng.below(2) == 0 }

  index = @rng.below(setup.points.size)
  match @rng.below(24) {
    0 => setup.points[index].name = "renamed"
    1 => setup.points[index].safe = 1 - setup.points[index].safe
    2 => setup.points.push(valve("added", 0))
    3 if setup.points.size > 1 => { _ = setup.points.remove(index) }
    4 if index > 0 and setup.points[index - 1].is_valve == setup.points[index].is_valve =>
      setup.points.swap(index - 1, index)
    5 => setup.strike_limit += 1
    6 => setup.probation_length += 1
    else => {}
  }

  setup
}

// The true values differ from point to point and from cycle to cycle, so a mix-up of either shows.
// Any two good readings for a cycle agree, and often only just.
fn Bench.good_reading(edit self, setup: Setup, cycle: Int) -> Reading {
  var plant = random.new(cycle)
  setup.points.map(point => {
    if point.is_valve { return plant.below(2) }
    error = point.pair_tolerance * @rng.below(3) / 2
    plant.below(400_000) - 200_000 + error
  })
}

// Moves one point, most often to the edge of one of its tolerances.
fn Bench.spoiled(edit self, setup: Setup, take reading: Reading) -> Reading {
  index = @rng.below(reading.size)
  point = setup.points[index]
  if point.is_valve {
    reading[index] = 1 - reading[index]
  } else {
    error = [point.pair_tolerance, point.tolerance, 3 * point.tolerance][@rng.below(3)]
    reading[index] += (error + @rng.below(2)) * [1, -1][@rng.below(2)]
  }

  reading
}

// The sender is a channel's label, or "operator".
pub data Request { sender: Text, line: Text }

// Every step but a timeout is some client's request.
pub fn Bench.request(edit self, setup: Setup, step: Step) -> Request {
  match step {
    :submit(member, cycle, reading) => Request {
      sender: labels[member],
      line: @line(setup, "SUBMIT", cycle, reading),
    }
    :adopt(member, cycle, reading) => Request {
      sender: labels[member],
      line: @line(setup, "ADOPT", cycle, reading),
    }
    :operate(order) => Request { sender: "operator", line: order.line() }
    :time_out(_, _) => panic("nobody sends a timeout")
  }
}

// Writes the points in any order.
fn Bench.line(edit self, setup: Setup, command: Str, cycle: Int, reading: Reading) -> Text {
  var words = setup.words(reading)
  @rng.shuffle(edit words)
  "{command} {cycle} {words.join(" ")}"
}
