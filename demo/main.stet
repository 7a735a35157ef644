// A warehouse cart slows down as a person walks up to it.

import speedcap { Conditions, Envelope, Measurement, SpeedCap, fastest_allowed }

// The drive takes a SpeedCap and not a number, so motion code has to go through the check.
port Drive {
  limit_to(cap: SpeedCap)
  stop()
}

// The empty cart was measured up to 2000 mm/s, but the loaded one only up to 1500.
const trials: List<Measurement> = [
  Measurement { speed: 500, payload: 0, distance: 110 },
  Measurement { speed: 1000, payload: 0, distance: 340 },
  Measurement { speed: 2000, payload: 0, distance: 1180 },
  Measurement { speed: 500, payload: 150, distance: 160 },
  Measurement { speed: 1000, payload: 150, distance: 520 },
  Measurement { speed: 1500, payload: 150, distance: 1090 },
]

fn on_reading(envelope: Envelope, separation: Int) {
  Console.print("person at {separation} mm")
  match fastest_allowed(envelope, Conditions {
    separation,
    reaction_ms: 120,
    margin: 500,
    approach_speed: 0,
  }) {
    :granted(cap) => Drive.limit_to(cap)
    :refused(refusal) => {
      Drive.stop()
      Console.print("  {refusal}")
    }
  }
}

type PrintedDrive {}

PrintedDrive is Drive {
  fn limit_to(self, cap: SpeedCap) {
    Console.print("  drive: at most {cap.speed()} mm/s")
    Console.print("  {cap.limit()}")
  }

  fn stop(self) { Console.print("  drive: stop") }
}

fn main() {
  envelope = Envelope.new(trials, tolerance: 20)
  with Drive = PrintedDrive {} {
    for separation in [4000, 1400, 650, 450] { on_reading(envelope, separation) }
  }
}
