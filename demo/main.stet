// A warehouse cart stops as a person walks up to it, and then creeps on until they're too close.

import speedcap { Answer, Conditions, Envelope, Measurement, SpeedCap, fastest_allowed }

// The drive takes a SpeedCap and not a number, so motion code has to go through the check.
port Drive {
  // The present speed in mm/s, rounded up. If the cart has slowed since the reading was taken, it's
  // the fastest that it has gone since then.
  speed() -> Int
  limit_to(cap: SpeedCap)

  // Brakes fully, as in the trials.
  stop()
}

// The empty cart was measured up to 2000 mm/s, but the loaded one only up to 1500.
const trials: List<Measurement> = [
  Measurement { speed: 500, payload: 0, distance: 110, time: 340 },
  Measurement { speed: 1000, payload: 0, distance: 340, time: 580 },
  Measurement { speed: 2000, payload: 0, distance: 1180, time: 1100 },
  Measurement { speed: 500, payload: 150, distance: 160, time: 520 },
  Measurement { speed: 1000, payload: 150, distance: 520, time: 920 },
  Measurement { speed: 1500, payload: 150, distance: 1090, time: 1340 },
]

// In mm/s.
const walking_speed = 1600

// The longest time between two readings, and from a reading being taken to the stop command.
data Delays { between_readings_ms: Int, to_stop_command_ms: Int }

const cart_delays = Delays { between_readings_ms: 20, to_stop_command_ms: 100 }

fn conditions_at(separation: Int, delays: Delays) -> Conditions {
  // A cap has to last until the next reading can stop the cart, so both delays count.
  reaction_ms = delays.between_readings_ms + delays.to_stop_command_ms
  Conditions { separation, reaction_ms, margin: 500, approach_speed: walking_speed }
}

type Cart { is_stopping: Bool = false }

// A cap only leaves room for a cart that's already at or below it. So a lower one is a stop
// command, as a refusal is, and no later cap takes that back until the cart stands still.
fn Cart.obey(edit self, answer: Answer) {
  speed = Drive.speed().abs()
  if answer is :granted(cap) and speed <= cap.speed() and (speed == 0 or not @is_stopping) {
    @is_stopping = false
    Drive.limit_to(cap)
  } else {
    @is_stopping = true
    Drive.stop()
  }
}

// By the next reading shown, this drive has reached the cap or come to rest. It cruises at up to
// 1000 mm/s, so that it doesn't have to stop whenever the cap falls.
type PrintedDrive { speed_now: Int = 0 }

PrintedDrive is Drive {
  fn speed(self) -> Int { @speed_now }

  fn limit_to(edit self, cap: SpeedCap) {
    @speed_now = min(cap.speed(), 1000)
    Console.print("  drive: at most {cap.speed()} mm/s")
  }

  fn stop(edit self) {
    Console.print("  drive: stop from {@speed_now} mm/s")
    @speed_now = 0
  }
}

fn main() {
  envelope = Envelope.new(trials, tolerance: 20)
  var cart = Cart {}
  with Drive = PrintedDrive {} {
    for separation in [5000, 3400, 2000, 1650, 1000] {
      Console.print("person at {separation} mm")
      answer = fastest_allowed(envelope, conditions_at(separation, cart_delays))
      cart.obey(answer)
      match answer {
        :granted(cap) => Console.print("  {cap.limit()}")
        :refused(refusal) => Console.print("  {refusal}")
      }
    }
  }
}
