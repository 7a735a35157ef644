#!/bin/sh
# A user has to be able to release a program that only asks the steady check.
set -e
. test/support/user.sh

new_program
cat > src/main.stet <<'END'
import acme/speedcap { Conditions, Envelope, Measurement, SpeedCap, steady_allowed }

fn main() {
  envelope = Envelope.new([Measurement { speed: 500, payload: 0, distance: 100 }], tolerance: 0)
  var held: SpeedCap? = none
  for separation in [400, 405, 396, 300, 400] {
    conditions = Conditions { separation, reaction_ms: 100, margin: 300, approach_speed: 0 }
    match steady_allowed(envelope, conditions, held, band: 30) {
      :granted(cap) => {
        Console.print("{cap.speed()}")
        held = cap
      }
      :refused(_) => {
        Console.print("refused")
        held = none
      }
    }
  }
}
END
prove_and_release
out/main > printed
printf '%s\n' 330 330 320 refused 330 | diff - printed
