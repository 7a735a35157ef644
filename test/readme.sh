#!/bin/sh
# Callers copy README.md's samples. This releases them as a user would, and checks that they do what
# the text says.
set -e
. test/support/user.sh

new_program

# The later samples build on the first, so they all go in one file, under one import.
readme_sample > samples
names=$(sed -n 's/^import acme\/speedcap { \(.*\) }$/\1/p' samples | tr -s ', ' '\n' | sort -u)
{
  echo "import acme/speedcap { $(echo "$names" | paste -sd, - | sed 's/,/, /g') }"
  sed '/^import /d; s/^fn main()/fn first_example()/' samples
  cat <<'END'

fn main() {
  first_example()
  rows = [
    Measurement { speed: 500, payload: 0, distance: 110, time: 340 },
    Measurement { speed: 1000, payload: 0, distance: 340, time: 580 },
    Measurement { speed: 500, payload: 150, distance: 160, time: 520 },
    Measurement { speed: 1000, payload: 150, distance: 520, time: 920 },
  ]
  envelope = Envelope.new(rows, tolerance: 20)

  Console.print("a cap of 620, at 620 and then 621 mm/s, and more room while it brakes")
  control_loop(envelope, [(2000, 620), (2000, 621), (5000, 300), (5000, 0), (5000, 300)])
  Console.print("in reverse")
  control_loop(envelope, [(2000, -620), (2000, -621), (5000, -300)])
  Console.print("a refusal, and more room while it brakes")
  control_loop(envelope, [(1000, 600), (5000, 300), (5000, 0)])
  Console.print("jitter")
  control_loop(envelope, [(2000, 600), (2040, 600), (2060, 600), (2080, 600), (2070, 600)])

  Console.print("a drive checks an ordinary cap, a kept one, and one from a made-up table")
  conditions = Conditions { separation: 2000, reaction_ms: 120, margin: 500, approach_speed: 1600 }
  further = Conditions { ..conditions, separation: 2064 }
  made_up = Envelope.new([Measurement { speed: 621, payload: 0, distance: 1, time: 1 }], tolerance: 0)
  :granted(ordinary) = fastest_allowed(envelope, conditions) else return
  :granted(kept) = steady_allowed(envelope, further, ordinary, band: 30) else return
  :granted(too_fast) = fastest_allowed(made_up, conditions) else return
  for cap in [ordinary, kept, too_fast] {
    Console.print("{cap.speed()} mm/s: {drive_accepts(envelope, cap)}")
  }
}
END
} > src/main.stet
prove_and_release

out/main | sed 's/, given .*//' > printed
diff - printed <<'END'
at most 620 mm/s
a cap of 620, at 620 and then 621 mm/s, and more room while it brakes
at most 620 mm/s
stop: faster than the cap
stop: still braking
at most 1000 mm/s
at most 1000 mm/s
in reverse
at most 620 mm/s
stop: faster than the cap
stop: still braking
a refusal, and more room while it brakes
stop: moving needs 1526 mm of separation
stop: still braking
at most 1000 mm/s
jitter
at most 620 mm/s
at most 620 mm/s
at most 620 mm/s
at most 657 mm/s
at most 652 mm/s
a drive checks an ordinary cap, a kept one, and one from a made-up table
620 mm/s: true
620 mm/s: true
621 mm/s: false
END
