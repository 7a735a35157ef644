// Runs a table far larger than anyone would measure by hand, up to the highest speed.

import speedcap { Conditions, Envelope, Measurement, fastest_allowed }

const rows = 10_000

fn main() -> u8 {
  // Each of ten payloads has a row every kilometre a second. The last stops in 1 mm for each mm/s.
  measurements = List.filled_by(rows, row => {
    speed = (row / 10 + 1) * 1_000_000
    Measurement { speed, payload: row % 10, distance: speed / (10 - row % 10) }
  })

  started = Clock.monotonic()
  envelope = Envelope.new(measurements, tolerance: 0)
  loaded = Clock.monotonic()
  for step in 1..=100 {
    // A second to react doubles the distance.
    speed = step * 9_999_999
    conditions = Conditions {
      separation: 2 * speed + 500,
      reaction_ms: 1000,
      margin: 500,
      approach_speed: 0,
    }

    if not (fastest_allowed(envelope, conditions) is :granted(cap) and cap.speed() == speed) {
      Log.line("expected a cap of {speed} mm/s")
      return 1
    }
  }

  Console.print(
    "{rows} rows: {loaded - started} to load, {(Clock.monotonic() - loaded) / 100} a check"
  )
  0
}
