#!/bin/sh
# A user has to be able to release a program that never asks for a cap.
set -e
. test/support/user.sh

new_program
cat > src/main.stet <<'END'
import acme/speedcap { Envelope, Measurement }

fn main() {
  envelope = Envelope.new([Measurement { speed: 500, payload: 0, distance: 100 }], tolerance: 0)
  if envelope.stopping_distance(250) is some(distance) { Console.print("{distance}") }
}
END
prove_and_release
out/main > printed
echo 50 | diff - printed
