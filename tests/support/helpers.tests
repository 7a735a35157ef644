import ../../measurement { Measurement, Millimetres, MillimetresPerSecond, Milliseconds }

pub fn run(speed: MillimetresPerSecond, distance: Millimetres, payload: Int = 0) -> Measurement {
  Measurement { speed, payload, distance }
}

pub fn timed(
  speed: MillimetresPerSecond,
  distance: Millimetres,
  time: Milliseconds,
  payload: Int = 0,
) -> Measurement {
  Measurement { speed, payload, distance, time }
}

// Few payloads and speeds, so that generated rows often share them, and every speed can be tried.
pub data SmallRun { speed: Int, payload: Int, distance: Int, time: Int }
  where 0 <= speed <= 40 and 0 <= payload <= 2 and 0 <= distance <= 200 and 0 <= time <= 200

// Which rows of a generated table give their time.
pub type Timing = all_rows | no_rows | some_rows

// Up to more than the widest spread of those speeds.
pub type SmallTolerance = Int where 0 <= it <= 41

// Every generated time has this added, so that even 200 mm from 1 mm/s could have been measured.
const added_ms = 200_000

// How far a person walks in that added time. A test adds this to its separation, or nearly every
// answer would be a refusal.
pub fn added_walk(approach_speed: Int) -> Int { approach_speed * added_ms / 1000 }

pub fn table_of(runs: [SmallRun], timing: Timing) -> List<Measurement> {
  runs.map(small => {
    if timing == :all_rows or (timing == :some_rows and small.time % 2 == 0) {
      timed(small.speed, small.distance, added_ms + small.time, small.payload)
    } else {
      run(small.speed, small.distance, small.payload)
    }
  })
}

// The table of README.md's example, which is loaded at a tolerance of 20.
pub const example_rows: List<Measurement> = [
  timed(500, 110, 340),
  timed(1000, 340, 580),
  timed(500, 160, 520, payload: 150),
  timed(1000, 520, 920, payload: 150),
]
