#!/bin/sh
# Wraps the package for a host in another language, as README.md advises: the host passes rows and
# readings, and envelopes and caps stay on the Stet side.
set -e
. test/support/user.sh

new_program

# Every public type can go to and from every language, apart from those that hold an envelope or a
# cap. The names are read from speedcap.stet, so that a new type is covered too.
types=$(sed -nE 's/^pub (type|data) ([A-Za-z0-9]+).*/\2/p' "$package/speedcap.stet" |
  grep -vxE 'Envelope|SpeedCap|Answer')
{
  echo 'import acme/speedcap'
  n=0
  for type in $types; do
    n=$((n + 1))
    echo "export fn echo_$n(value: speedcap.$type) -> speedcap.$type { value }"
  done
} > src/types.stet
quietly stet check src/types.stet --lib python,rust,go,swift,kotlin,c,js,wasm

# A Python host gets real answers and errors.
cat > src/cart.stet <<'END'
import acme/speedcap {
  Conditions, Envelope, Measurement, MillimetresPerSecond, SpeedCap, TableError, fastest_allowed,
  steady_allowed,
}

pub type Cart { envelope: Envelope, held: SpeedCap? = none }

export fn Cart.new(rows: [Measurement], tolerance: MillimetresPerSecond) -> Cart fails TableError {
  Cart { envelope: Envelope.new(rows, tolerance) }
}

export fn Cart.describe(self, conditions: Conditions) -> Text {
  match fastest_allowed(@envelope, conditions) {
    :granted(cap) => "at most {cap.speed()} mm/s"
    :refused(:too_close(shortfall)) => "stop until {shortfall.needed_separation} mm"
    :refused(:missing_time(run)) => "stop, and time the run from {run.speed} mm/s"
    :refused(:approach_out_of_range(speed)) => "stop, and check the reading of {speed} mm/s"
  }
}

export fn Cart.steady_speed(edit self, conditions: Conditions, band: MillimetresPerSecond) -> Int? {
  answer = steady_allowed(@envelope, conditions, @held, band)
  @held = if answer is :granted(cap) { cap } else { none }
  @held?.speed()
}
END
quietly stet build src/cart.stet --lib python -o wheel
python3 -m zipfile -e wheel/*.whl .

python3 - <<'END'
from stet_cart import Cart, Conditions, Measurement, TableError

with Cart([Measurement(speed=500, payload=0, distance=100)], 0) as cart:
    assert cart.describe(Conditions(separation=400, reaction_ms=100, margin=300, approach_speed=0)) == "at most 330 mm/s"
    assert cart.describe(Conditions(separation=300, reaction_ms=100, margin=300, approach_speed=0)) == "stop until 302 mm"

# At 712 mm/s it takes 71.2 mm to react, and 428 to stop on the line to 600 mm at 999.
short = Measurement(speed=999, payload=0, distance=400)
long = Measurement(speed=1000, payload=0, distance=600)
with Cart([short, long], 20) as cart:
    assert cart.describe(Conditions(separation=800, reaction_ms=100, margin=300, approach_speed=0)) == "at most 712 mm/s"

# A walking person adds 1.6 mm for each of the 100 ms to react and the 400 to stop.
timed = Measurement(speed=500, payload=0, distance=100, time=400)
walking = Conditions(separation=1200, reaction_ms=100, margin=300, approach_speed=1600)
with Cart([timed], 0) as cart:
    assert cart.describe(walking) == "at most 330 mm/s"
with Cart([timed, short], 0) as cart:
    assert cart.describe(walking) == "stop, and time the run from 999 mm/s"

# An approach speed out of range is a refusal, and not an error.
with Cart([timed], 0) as cart:
    for speed in (-200, 1_000_000_001, -2**63, 2**63 - 1):
        reading = Conditions(separation=1200, reaction_ms=100, margin=300, approach_speed=speed)
        assert cart.describe(reading) == f"stop, and check the reading of {speed} mm/s"

# The held cap stays on the Stet side too. The ordinary caps are 330, 350, 320, none and 330.
with Cart([timed], 0) as cart:
    readings = [Conditions(separation=s, reaction_ms=100, margin=300, approach_speed=0) for s in (400, 405, 396, 300, 400)]
    assert [cart.steady_speed(reading, 30) for reading in readings] == [330, 330, 320, None, 330]

try:
    Conditions(separation=1200, reaction_ms=100, margin=300)
except TypeError:
    pass
else:
    raise AssertionError("conditions without an approach speed were accepted")

try:
    Cart([Measurement(speed=0, payload=80, distance=0)], 0)
except TableError as error:
    assert str(error) == "payload 80 was only measured at 0 mm/s", error
else:
    raise AssertionError("a table that never moved was accepted")

try:
    Cart([Measurement(speed=500, payload=0, distance=100, time=1)], 0)
except TableError as error:
    assert str(error).startswith("the stop of 100 mm in 1 ms from 500 mm/s with payload 0 is impossible"), error
else:
    raise AssertionError("a table with an impossible row was accepted")
END
