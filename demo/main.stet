// A warehouse cart slows down as a person walks up to it.

import speedcap { Answer, Conditions, Envelope, Measurement, SpeedCap, fastest_allowed }

// The drive takes a SpeedCap and not a number, so motion code has to go through the check.
port Drive {
  limit_to(cap: SpeedCap)
  stop()
}

// The empty cart was measured up to 2000 mm/s, but the loaded one only up to 1500.
const trials: List<Measurement> = [
  Measurement { speed: 500, payload: 0, distance: 110, time: 340 },
  Measurement { speed: 1000, payload: 0, distance: 340, time: 580 },
  Measurement { speed: 2000, payload: 0, distance: 1180, time: 1100 },
  Measurement { speed: 500, payload: 150, distance: 160, time: 520 },
  Measurement { speed: 1000, payload: 150, distance: 520, time: 920 },
  Measurement { speed: 1500, payload: 150, distance: 1090, time: 1340 },
]

// In mm/s.
const walking_speed = 1600

fn conditions_at(separation: Int) -> Conditions {
  Conditions { separation, reaction_ms: 120, margin: 500, approach_speed: walking_speed }
}

fn obey(answer: Answer) {
  match answer {
    :granted(cap) => Drive.limit_to(cap)
    :refused(_) => Drive.stop()
  }
}

type PrintedDrive {}

PrintedDrive is Drive {
  fn limit_to(self, cap: SpeedCap) { Console.print("  drive: at most {cap.speed()} mm/s") }

  fn stop(self) { Console.print("  drive: stop") }
}

fn main() {
  envelope = Envelope.new(trials, tolerance: 20)
  with Drive = PrintedDrive {} {
    for separation in [5000, 3400, 1650, 1000] {
      Console.print("person at {separation} mm")
      answer = fastest_allowed(envelope, conditions_at(separation))
      obey(answer)
      match answer {
        :granted(cap) => Console.print("  {cap.limit()}")
        :refused(refusal) => Console.print("  {refusal}")
      }
    }
  }
}
