#!/bin/sh
# Adds the package to a program, as a user would. Honest motion code has to build and run, and each
# attempt to make or change a cap or an envelope has to be rejected for the expected reason.
set -e
. test/support/user.sh

new_program

# Builds motion code with some declarations, and a statement that runs once it holds a cap.
build() {
  cat > src/main.stet <<END
import acme/speedcap { Conditions, Envelope, Measurement, SpeedCap, fastest_allowed }
$1
fn main() {
  var envelope = Envelope.new([Measurement { speed: 500, payload: 0, distance: 100 }], tolerance: 0)
  conditions = Conditions { separation: 400, reaction_ms: 100, margin: 300, approach_speed: 0 }
  :granted(cap) = fastest_allowed(envelope, conditions) else return
  var held = cap
  $2
  Console.print("{held.speed()}")
}
END
  stet build --dev -o motion
}

rejected() {
  if build "$2" "$3" > log 2>&1; then echo "this was accepted: $2 $3"; exit 1; fi
  grep -q "error: $1:" log || { echo "expected $1 for: $2 $3"; cat log; exit 1; }
}

quietly build '' ''
test "$(./motion)" = 330

# Loading a table without choosing a tolerance.
rejected arg-count '' 'envelope = Envelope.new(envelope.measurements)'

# Asking without saying how fast the person may approach.
rejected missing-field '' '_ = Conditions { separation: 400, reaction_ms: 100, margin: 300 }'

# Building or altering a cap.
rejected private-field '' 'held = SpeedCap {}'
rejected private-field '' 'held = SpeedCap { ..cap }'
rejected private-field '' 'held.grant = cap.grant'
rejected no-conversion '' 'held = SpeedCap(9000)'
rejected not-public '' '_ = speedcap.Checked(9000)'

# Getting one from outside the program.
rejected not-yours 'port Radio { receive() -> SpeedCap }' 'held = Radio.receive()'
rejected not-yours 'port Radio { adjust(edit cap: SpeedCap) }' 'Radio.adjust(edit held)'
rejected not-exportable 'export fn drive(cap: SpeedCap) -> Int { cap.speed() }' ''
rejected not-yours 'import json { Json }
SpeedCap is Json' ''
rejected unmet-trait 'import json { Json }
data Saved { cap: SpeedCap }
Saved is Json' ''

# Tampering with a loaded envelope.
rejected private-field '' 'envelope.distance_ramps.clear()'
rejected private-field '' 'envelope.time_ramps.clear()'
rejected private-field '' 'envelope.untimed = none'
rejected private-field '' 'envelope.measurements.clear()'
rejected private-field '' 'envelope.last.speed = 9000'
rejected private-field '' 'envelope.tolerance = 20'

# Building an envelope without Envelope.new, which would give caps that no table supports.
rejected private-field '' 'envelope = Envelope { ..envelope, measurements: [] }'
rejected not-listed 'import acme/speedcap/ramp { Ramp }' ''
rejected unmet-trait 'import json { Json }
data Saved { envelope: Envelope }
Saved is Json' ''
rejected unmet-trait 'import bytes { Bytes }
data Saved { envelope: Envelope }
Saved is Bytes' ''

# A port may return an envelope, since a provider in Stet has to get it from Envelope.new too.
quietly build 'port Radio { receive() -> Envelope }
type Stored { envelope: Envelope }
Stored is Radio { fn receive(self) -> Envelope { @envelope } }' \
  'with Radio = Stored { envelope } { envelope = Radio.receive() }'

# But a host in another language can't answer that port, or hand one in any other way.
rejected not-exportable 'pub port Radio { receive() -> Envelope }
export fn top_speed() -> Int { Radio.receive().last.speed }' ''
rejected not-exportable 'export fn top_speed(envelope: Envelope) -> Int { envelope.last.speed }' ''
rejected not-exportable 'export fn top_speed(get: fn() -> Envelope) -> Int { get().last.speed }' ''

# Nor can a foreign library.
echo 'import acme/speedcap { Envelope }
pub port Radio { receive() -> Envelope }' > src/radio.stet
touch src/radio.py
echo 'foreign src/radio sandboxed' >> package.stet
rejected type-shape 'import ./radio { Radio }' 'envelope = Radio.receive()'
