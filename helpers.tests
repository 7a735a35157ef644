import ./measurement { Measurement, Millimetres, MillimetresPerSecond, Milliseconds }

pub fn run(speed: MillimetresPerSecond, distance: Millimetres, payload: Int = 0) -> Measurement {
  Measurement { speed, payload, distance }
}

pub fn timed(
  speed: MillimetresPerSecond,
  distance: Millimetres,
  time: Milliseconds,
  payload: Int = 0,
) -> Measurement {
  Measurement { speed, payload, distance, time }
}

// Few payloads and speeds, so that generated rows often share them, and every speed can be tried.
pub data SmallRun { speed: Int, payload: Int, distance: Int }
  where 0 <= speed <= 40 and 0 <= payload <= 2 and 0 <= distance <= 200

// Up to more than the widest spread of those speeds.
pub type SmallTolerance = Int where 0 <= it <= 41

pub fn table_of(runs: [SmallRun]) -> List<Measurement> {
  runs.map(small => run(small.speed, small.distance, small.payload))
}

// A plain model of the envelope, which calls none of the package's code. It draws each payload's
// curve through its worst stops from up to the tolerance faster, and takes the highest curve.
pub fn model_distance(measurements: [Measurement], tolerance: Int, speed: Int) -> Int? {
  var highest = 0
  for payload in Set.of(measurements.map(each => each.payload)) {
    runs = measurements.filter(each => each.payload == payload)
    speeds = runs.map(each => Int(each.speed))
    above = try speeds.filter(each => each >= speed).min()
    below = speeds.filter(each => each <= speed).max() else 0
    low = if speeds.has(below) { worst_up_to(runs, below + tolerance) } else { 0 }
    high = worst_up_to(runs, above + tolerance)

    var distance = low
    while (distance - low) * (above - below) < (high - low) * (speed - below) { distance += 1 }
    highest = max(highest, distance)
  }

  highest
}

fn worst_up_to(runs: [Measurement], speed: Int) -> Int {
  runs.filter(each => each.speed <= speed).map(each => Int(each.distance)).max() else 0
}
