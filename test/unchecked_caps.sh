#!/bin/sh
# Adds functions to a copy of the package, as a later change might. The proofs have to fail for each
# one that would hand out a cap at a speed that didn't pass.
set -e

package=$PWD
copy=$(mktemp -d)
trap 'rm -rf "$copy"' EXIT
cp -R ./*.stet proved specs "$copy"
cd "$copy"

prove_with() {
  { cat "$package/speedcap.stet"; printf '\n%s\n' "$1"; } > speedcap.stet
  stet prove > log 2>&1
}

caught() {
  if prove_with "$2"; then echo "this was accepted: $2"; exit 1; fi
  grep -qF "this claim is false. Fails in \`$1\`" log ||
    { echo "expected a false claim in $1"; cat log; exit 1; }
}

# A function may rebuild a cap, so long as it still passes.
prove_with 'pub fn SpeedCap.rebuilt(self) -> SpeedCap {
  var cap = self
  cap.grant = Checked(Grant { speed: @speed(), conditions: @conditions(), limit: @limit() })
  cap
}' || { cat log; exit 1; }

caught SpeedCap.raised 'pub fn SpeedCap.raised(self) -> SpeedCap {
  var cap = self
  cap.grant = Checked(Grant { speed: 9000, conditions: @conditions(), limit: @limit() })
  cap
}'

# In place, and by as little as possible.
caught SpeedCap.nudge 'pub fn SpeedCap.nudge(edit self) {
  if @speed() == 833 { reveal @grant.speed = 834 }
}'

# At the same speed, but for conditions that it was never checked against.
caught SpeedCap.move_closer 'pub fn SpeedCap.move_closer(edit self) {
  reveal @grant.conditions.separation = 0
}'

# By letting the caller do it.
caught SpeedCap.knob 'pub fn SpeedCap.knob(edit self) -> edit MillimetresPerSecond {
  reveal @grant.speed
}'

# From nothing, with a real envelope.
caught flat_out 'pub fn flat_out(envelope: Envelope, conditions: Conditions) -> SpeedCap {
  grant = Grant { speed: envelope.last.speed, conditions, limit: :end_of_table(envelope.last) }
  SpeedCap { grant: Checked(grant), envelope: proof_only(envelope) }
}'
