// Runs a table far larger than anyone would measure by hand, up to the highest speed.

import speedcap {
  Conditions, Envelope, Measurement, MillimetresPerSecond, SpeedCap, fastest_allowed,
  steady_allowed,
}

const rows = 10_000

fn main() -> u8 {
  // Each of ten payloads has a row every kilometre a second. The last stops in 1 mm for each mm/s.
  untimed = List.filled_by(rows, row => {
    speed = (row / 10 + 1) * 1_000_000
    Measurement { speed, payload: row % 10, distance: speed / (10 - row % 10) }
  })

  // The first payload takes longest, at 1 ms for each mm/s.
  timed = untimed.map(run => Measurement { ..run, time: run.speed / (1 + run.payload) })
  if gives_caps(untimed, approach_speed: 0) and gives_caps(timed, approach_speed: 1000) {
    0
  } else {
    1
  }
}

fn gives_caps(measurements: [Measurement], approach_speed: MillimetresPerSecond) -> Bool {
  started = Clock.monotonic()
  envelope = Envelope.new(measurements, tolerance: 0)
  loaded = Clock.monotonic()
  var held: SpeedCap? = none
  for step in 1..=100 {
    // A second to react doubles the distance.
    speed = step * 9_999_999
    walked = approach_speed * (1000 + speed) / 1000
    conditions = Conditions {
      separation: 2 * speed + walked + 500,
      reaction_ms: 1000,
      margin: 500,
      approach_speed,
    }

    if not (fastest_allowed(envelope, conditions) is :granted(cap) and cap.speed() == speed) {
      Log.line("expected a cap of {speed} mm/s")
      return false
    }

    // The widest band keeps the first cap all the way.
    answer = steady_allowed(envelope, conditions, held, band: 1_000_000_000)
    held = if answer is :granted(cap) { cap } else { none }
    if held?.speed() != 9_999_999 {
      Log.line("expected the first cap to be kept, in place of {speed} mm/s")
      return false
    }
  }

  Console.print("{rows} rows, for a person at {approach_speed} mm/s:")
  Console.print("  {loaded - started} to load, {(Clock.monotonic() - loaded) / 200} a check")
  true
}
