// The plant under control, as the config file describes it, and the values that it can be given.
import json { Json }
import server/store

// These two keep the longest request within the protocol's limit on a line.
const max_points = 1_000
const max_name_size = 32

// A pressure is exact to three places, in whatever unit the plant uses.
pub type Amount = Decimal(3)
pub type Pressure = Amount where -1_000_000_000_000 <= it <= 1_000_000_000_000
pub type Tolerance = Amount where 0 <= it <= 1_000_000_000_000

pub type Position = open | closed

pub type Name = Text where is_name(it), "must be 1 to 32 lower-case letters, digits, _ or -"
pub type CycleCount = Int where 1 <= it

// Two readings agree if they're within `tolerance` of each other, or within `pair_tolerance` when
// there's no third channel to settle a dispute.
pub data Gauge { name: Name, tolerance: Tolerance, pair_tolerance: Tolerance, safe: Pressure }
  where pair_tolerance <= tolerance, "pair_tolerance can't be more than tolerance"

pub data Valve { name: Name, safe: Position }

pub data Plant {
  pressures: List<Gauge>,
  valves: List<Valve>,
  strikes_to_exclude: CycleCount,
  probation_cycles: CycleCount,
  latch: Bool = false,  // Whether a safe result trips the voter.
}

pub Plant is Json, store.Row

// A value for each of the plant's points, in the config's order.
pub data Values { pressures: List<Pressure>, valves: List<Position> }

fn is_name(text: Str) -> Bool {
  1 <= text.size <= max_name_size and text.bytes.all(c => c is 'a'..='z' | '0'..='9' | '_' | '-')
}

// Returns what's wrong with the points as a whole, which their own types can't see.
pub fn Plant.problem(self) -> LogLine? {
  names = @pressures.map(gauge => gauge.name) + @valves.map(valve => valve.name)
  if not (1 <= names.size <= max_points) {
    return "there must be 1 to {max_points} pressures and valves in all"
  }

  var seen = Set<Text>()
  for name in names {
    if not seen.add(name) { return "the name {name} is used twice" }
  }

  none
}

pub fn Plant.safe_state(self) -> Values {
  Values {
    pressures: @pressures.map(gauge => gauge.safe),
    valves: @valves.map(valve => valve.safe),
  }
}

// Whether there's exactly one value for each point.
pub fn Plant.fits(self, values: Values) -> Bool {
  values.pressures.size == @pressures.size and values.valves.size == @valves.size
}

// Whether a run can go on with `other`, which may differ only in its tolerances and its latch.
pub fn Plant.can_become(self, other: Plant) -> Bool {
  claim result == differ_only_in_tuning(self, other)

  @untuned() == other.untuned()
}

fn Plant.untuned(self) -> Plant {
  pressures = @pressures.map(gauge => Gauge { ..gauge, tolerance: 0, pair_tolerance: 0 })
  Plant { ..self, pressures, latch: false }
}

// The points have the same names, order and safe values, and both limits are the same.
pub spec fn differ_only_in_tuning(a: Plant, b: Plant) -> Bool {
  a.strikes_to_exclude == b.strikes_to_exclude
    and a.probation_cycles == b.probation_cycles
    and a.valves == b.valves
    and a.pressures.size == b.pressures.size
    and every i, gauge in a.pressures {
      gauge.name == b.pressures[i].name and gauge.safe == b.pressures[i].safe
    }
}
