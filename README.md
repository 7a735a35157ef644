# speedcap
Speed caps for mobile robots that share a floor with people. You load a table of measured stopping distances. Motion code then asks for the fastest allowed speed, and gets either a cap to pass to the drive or a refusal, which means "stand still". Both name the measurement that blocked a faster speed.

Add it to a Stet program with `stet add DIR acme/speedcap`, where DIR is this folder and `acme` is a scope of your choice. It needs no permissions.

```stet
import acme/speedcap { Conditions, Envelope, Measurement, SpeedCap, fastest_allowed }

// Have your drive take a SpeedCap and never a number, so that the check can't be skipped.
fn drive(cap: SpeedCap) { Console.print("at most {cap.speed()} mm/s") }

fn main() {
  envelope = Envelope.new([
    Measurement { speed: 500, payload: 0, distance: 110 },
    Measurement { speed: 1000, payload: 0, distance: 340 },
    Measurement { speed: 500, payload: 150, distance: 160 },
    Measurement { speed: 1000, payload: 150, distance: 520 },
  ])

  // Ask again with every sensor reading.
  match fastest_allowed(envelope, Conditions { separation: 1000, reaction_ms: 120, margin: 500 }) {
    :granted(cap) => drive(cap)  // This prints "at most 833 mm/s".
    :refused(refusal) => Console.print("stop: {refusal}")
  }
}
```

demo/main.stet has the drive behind a port. Build it with `stet build demo/main.stet -o tmp/demo`.

| Call | What it does |
|-|-|
| `Envelope.new(rows)` | Loads a table, in any order. It fails if there are no rows, or a payload was only measured at 0 mm/s. |
| `envelope.stopping_distance(speed)` | Returns the envelope at a speed, or none above the fastest that every payload was measured at. |
| `fastest_allowed(envelope, conditions)` | Returns `:granted(cap)`, or `:refused(refusal)` if not even 1 mm/s passes. |
| `cap.speed()`, `cap.conditions()` | The cap, and what it was checked against. |
| `cap.limit()` | `:too_close(row)` if a faster stop wouldn't fit, or `:end_of_table(row)` if that row's payload was measured no faster. |
| `refusal.blocked_by`, `refusal.needed_separation` | The row that blocked moving, and the least separation that would get a cap. |

Values are whole millimetres, millimetres per second and milliseconds. Round stopping distances, reaction times and margins up, and measured speeds and separations down. A separation is any Int. The others go from 0 to 1,000,000,000, so check a number from outside with `speedcap.Millimetres.of(n)`, or the same on `MillimetresPerSecond` or `Milliseconds`. A payload is a label in any unit: give all runs with one load the same number.

## The envelope
Each payload gets its own curve, of straight lines from standing still through its longest stop so far at each measured speed. The envelope is the highest of those curves, rounded up. So a cap holds whichever measured payload is on board. For a known load, make an envelope from just its rows.

The package trusts the table and the conditions, and a cap doesn't expire. It assumes that real stopping distances don't bulge above the lines, and that your margin covers the person's own movement. NOTES.md has these open questions.

With 100 rows a check takes about 5 µs. With 10,000 it takes about 1 ms, and loading, which is quadratic, about 0.3 s.

## What's proved
For every table and all conditions (proved.stet, and the claims beside the code):
- At a granted cap, and at every speed below it, the reaction distance plus the envelope's stopping distance never exceeds the separation minus the margin.
- The cap is the fastest speed that passes, and there's a refusal only if no speed above 0 does. A refusal's needed separation is exact.
- A larger separation never yields a lower cap, or a refusal in place of a cap.
- The envelope exists for just the speeds that every payload's measurements reach, and no cap is faster.
- Over those speeds, it never decreases, and is never below a stop that was measured at that speed or a lower one. Nor is it below the exact line between one payload's neighbouring speeds, or from standing still to its slowest.
- A table is rejected only for the two reasons above, and the row that a cap or a refusal names is in the table.
- Loading and checking always finish, and never panic.

The compiler rejects motion code that builds or alters a cap, decodes one, takes one from a port or edits a loaded envelope. test/forgery.sh tries each.

These are only tested: that the envelope is no higher than described above, that the named row is the one that sets the envelope at the blocked speed, that the order of the rows changes no answer, and the wording of messages.
