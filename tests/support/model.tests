// A slow, plain model of the package. It calls none of the package's code, so that one slip can't
// change both.

import speedcap { Conditions, Measurement }
import ./helpers { run }

// Draws each payload's curve through its worst stops from up to the tolerance faster, and takes the
// highest curve.
pub fn model_distance(measurements: [Measurement], tolerance: Int, speed: Int) -> Int? {
  var highest = 0
  for payload in Set.of(measurements.map(each => each.payload)) {
    runs = measurements.filter(each => each.payload == payload)
    speeds = runs.map(each => Int(each.speed))
    above = try speeds.filter(each => each >= speed).min()
    below = speeds.filter(each => each <= speed).max() else 0
    low = if speeds.has(below) { worst_up_to(runs, below + tolerance) } else { 0 }
    high = worst_up_to(runs, above + tolerance)

    rise = if above == below { 0 } else { ((high - low) * (speed - below)).ceil_div(above - below) }
    highest = max(highest, low + rise)
  }

  highest
}

// The same for the stopping time. Each payload's times are drawn as if they were distances, and
// read no slower than its slowest speed above 0.
pub fn model_time(measurements: [Measurement], tolerance: Int, speed: Int) -> Int? {
  var times = List<Measurement>()
  for each in measurements { times.push(run(each.speed, try each.time, each.payload)) }

  var highest = 0
  for payload in Set.of(times.map(each => each.payload)) {
    runs = times.filter(each => each.payload == payload)
    slowest = try runs.map(each => Int(each.speed)).filter(each => each > 0).min()
    highest = max(highest, try model_distance(runs, tolerance, max(speed, slowest)))
  }

  highest
}

fn worst_up_to(runs: [Measurement], speed: Int) -> Int {
  runs.filter(each => each.speed <= speed).map(each => Int(each.distance)).max() else 0
}

// The fastest speed that every payload's runs reach.
pub fn model_end(rows: [Measurement]) -> Int {
  require not rows.is_empty()

  var speed = 0
  while model_distance(rows, tolerance: 0, speed + 1) is not none { speed += 1 }
  speed
}

// The least separation that a speed needs, or none if no separation would do.
pub fn model_separation(
  rows: [Measurement],
  tolerance: Int,
  conditions: Conditions,
  speed: Int,
) -> Int? {
  Conditions { reaction_ms, margin, approach_speed, .. } = conditions
  distance = try model_distance(rows, tolerance, speed)
  if approach_speed < 0 or approach_speed > 1_000_000_000 { return none }
  var micrometres = speed * reaction_ms
  if approach_speed > 0 {
    time = try model_time(rows, tolerance, speed)
    micrometres += approach_speed * (reaction_ms + time)
  }

  margin + distance + (micrometres + 999) / 1000
}

pub fn model_passes(
  rows: [Measurement],
  tolerance: Int,
  conditions: Conditions,
  speed: Int,
) -> Bool {
  model_separation(rows, tolerance, conditions, speed) is some(needed)
    and needed <= conditions.separation
}
