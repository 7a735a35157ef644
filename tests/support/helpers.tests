import ../../measurement { Measurement, Millimetres, MillimetresPerSecond, Milliseconds }

pub fn run(speed: MillimetresPerSecond, distance: Millimetres, payload: Int = 0) -> Measurement {
  Measurement { speed, payload, distance }
}

pub fn timed(
  speed: MillimetresPerSecond,
  distance: Millimetres,
  time: Milliseconds,
  payload: Int = 0,
) -> Measurement {
  Measurement { speed, payload, distance, time }
}

// The table of README.md's example, which is loaded at a tolerance of 20.
pub const example_rows: List<Measurement> = [
  timed(500, 110, 340),
  timed(1000, 340, 580),
  timed(500, 160, 520, payload: 150),
  timed(1000, 520, 920, payload: 150),
]
