#!/bin/sh
# Which of the package's claims a release proves, and how easily, depends on the program. This
# releases one for each set of the package's calls, and a library for Python. It takes several
# minutes. Run it from the package's folder.
set -e
. test/support/user.sh

conditions='speedcap.Conditions { separation, reaction_ms: 120, margin: 500, approach_speed: 1600 }'

# Prints a function that loads any table, and makes the calls whose bits are set in a number.
calls() {
  cat <<END
import acme/speedcap

export fn ask(rows: [speedcap.Measurement], separation: Int) -> Int fails speedcap.TableError {
  claim never panics

  envelope = speedcap.Envelope.new(rows, tolerance: 20)
  var most = max(separation, envelope.last.speed)
END
  if [ $(($1 & 1)) != 0 ]; then echo '  most = max(most, envelope.stopping_distance(250) else 0)'; fi
  if [ $(($1 & 2)) != 0 ]; then echo '  most = max(most, envelope.stopping_time(250) else 0)'; fi
  if [ $(($1 & 4)) != 0 ]; then
    echo "  ordinary = speedcap.fastest_allowed(envelope, $conditions)"
    echo '  if ordinary is :granted(cap) { most = max(most, cap.speed()) }'
  fi
  if [ $(($1 & 8)) != 0 ]; then
    echo "  steady = speedcap.steady_allowed(envelope, $conditions, held: none, band: 30)"
    echo '  if steady is :granted(cap) { most = max(most, cap.speed()) }'
  fi
  printf '  most\n}\n'
}

for bits in $(seq 0 15); do
  echo "calls $bits"
  new_program
  calls "$bits" | sed 's/^export //' > src/main.stet
  cat >> src/main.stet <<'END'

fn main() {
  row = speedcap.Measurement { speed: 500, payload: 0, distance: 110, time: 340 }
  Console.print("{ask([row], separation: 2000)}")
}
END
  prove_and_release
done

echo "every call, from Python"
new_program
calls 15 > src/cart.stet
stet_afresh release src/cart.stet --lib python -o wheel
no_search_was_long
