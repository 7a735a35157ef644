# speedcap
Speed caps for mobile robots that share a floor with people. You load a table of measured stopping distances and times. Motion code then asks for the fastest allowed speed, given how fast a person may approach, and gets either a cap to pass to the drive or a refusal, which means "stand still". Both say what blocked a faster speed. If your readings jitter, a steady check keeps the cap from wandering with them.

Add it to a Stet program with `stet add DIR acme/speedcap`, where DIR is this folder and `acme` is a scope of your choice. It needs no permissions. Your `stet release` proves the package's claims that your program relies on, with no saved proofs or options, and you needn't mark it `trusted`.

```stet
import acme/speedcap { Conditions, Envelope, Measurement, SpeedCap, fastest_allowed }

type Drive { is_stopping: Bool = false }

// Have your drive take a SpeedCap and never a number, so that the check can't be skipped.
fn Drive.limit_to(edit self, cap: SpeedCap, present_speed: Int) {
  // A cap below the present speed is a stop command, and a stop goes on to standstill.
  if cap.speed() < present_speed.abs() { return @stop("faster than the cap") }
  if @is_stopping and present_speed != 0 { return @stop("still braking") }

  @is_stopping = false
  Console.print("at most {cap.speed()} mm/s")
}

// Brake fully here, as the machine did when its stops were measured.
fn Drive.stop(edit self, why: Str) {
  @is_stopping = true
  Console.print("stop: {why}")
}

fn main() {
  rows = [
    Measurement { speed: 500, payload: 0, distance: 110, time: 340 },
    Measurement { speed: 1000, payload: 0, distance: 340, time: 580 },
    Measurement { speed: 500, payload: 150, distance: 160, time: 520 },
    Measurement { speed: 1000, payload: 150, distance: 520, time: 920 },
  ]

  // The repeats of each run reached speeds within 20 mm/s of each other.
  envelope = Envelope.new(rows, tolerance: 20)
  var drive = Drive {}

  // Ask again with every sensor reading. This person may be walking closer at 1,600 mm/s.
  // The reaction time is up to 20 ms between readings, plus up to 100 from one to the stop command.
  conditions = Conditions { separation: 2000, reaction_ms: 120, margin: 500, approach_speed: 1600 }
  match fastest_allowed(envelope, conditions) {
    :granted(cap) => drive.limit_to(cap, present_speed: 600)  // This prints "at most 620 mm/s".
    :refused(refusal) => drive.stop("{refusal}")
  }
}
```

**For a drive, a cap below the machine's present speed is a stop command,** as a refusal is. A cap only leaves room for a machine that's already at or below it, so one that just slows down to each new cap can hit the person. Given the cap above, a drive keeps going at 620 mm/s, and stops at 621.
- **A stop brakes fully, to standstill,** whatever caps arrive on the way.
- **A machine that runs right at its cap stops whenever the cap falls,** even by 1 mm/s. To keep moving, run below the cap, and slow down before the cap reaches your speed.
- **If the machine has slowed since the reading was taken, count the fastest that it has gone since then as its present speed.** It has already covered that ground.

**The reaction time is the longest time between two readings, plus the longest from a reading being taken to the stop command.** A cap has to last until the next reading can stop the machine. With a reading every 100 ms and 120 ms to the stop command, pass 220. If an answer is later than that allows, stop. The time that the brakes take to bite is already in the table.

demo/main.stet has the drive behind a port. Build it with `stet build demo/main.stet -o tmp/demo`.

| Call | What it does |
|-|-|
| `Envelope.new(rows, tolerance)` | Loads a table, in any order, with a speed tolerance in mm/s. All, some or none of the rows may give a `time`, from the stop command to standstill. It fails with `:empty` if there are no rows, `:never_moved(payload)` if a payload was only measured at 0 mm/s, and otherwise `:impossible_row(row)` if a row's distance is more than its speed times its time, rounded up to a whole millimetre. A row at 0 mm/s, or with no time, is never impossible. |
| `envelope.stopping_distance(speed)` | Returns the envelope at a speed, or none above the fastest that every payload was measured at. |
| `envelope.stopping_time(speed)` | Returns the stopping time at a speed, or none above that same speed or if any row lacks a time. |
| `fastest_allowed(envelope, conditions)` | The ordinary check. Returns `:granted(cap)` for the fastest speed that passes, or `:refused(refusal)` if not even 1 mm/s does. |
| `steady_allowed(envelope, conditions, held, band)` | The steady check. Returns the ordinary answer, but keeps the held cap's speed if the ordinary cap is above that by no more than the band, in mm/s. `held` may be none. |
| `cap.speed()`, `cap.conditions()` | The cap, and what it was checked against. |
| `cap.limit()` | `:too_close(rows)` if a faster stop wouldn't fit, `:end_of_table(row)` if that row's payload was measured no faster, or `:kept_steady(speed)` if the steady check kept the held speed where the ordinary one would have granted that speed. |
| A refusal | `:approach_out_of_range(speed)` if the approach speed is below 0 or above 1,000,000,000, or else `:missing_time(row)` if it's above 0 and that row has no time. With those, no separation would get a cap. Any other is `:too_close(shortfall)`. |
| `shortfall.blocked_by`, `shortfall.needed_separation` | The rows that blocked moving, and the least separation that would get a cap. |
| `rows.for_distance`, `rows.for_time` | The row that sets the stopping distance, and the one that sets the stopping time, which is none at an approach speed of 0. |

Values are whole millimetres, millimetres per second and milliseconds. Round stopping distances and times, reaction times, approach speeds, margins and the machine's present speed up, and measured speeds and separations down. A separation or an approach speed is any Int, since they're live readings. The others go from 0 to 1,000,000,000, so check a number from outside with `speedcap.Millimetres.of(n)`, or the same on `MillimetresPerSecond` or `Milliseconds`. A payload is a label in any unit: give all runs with one load the same number.

## The check
A speed passes if these three together fit in the separation minus the margin:
- The reaction distance, which is the speed times the reaction time. That's the longest time between two readings, plus the longest from a reading being taken to the stop command.
- The stopping distance at that speed.
- The person's travel, which is the approach speed times the sum of the reaction time and the stopping time at that speed.

The approach speed has no default. At 0 the person is taken to stand still, and the table needs no times. Above 0, every row needs one. Below 0 or above 1,000,000,000, no speed passes, and both checks refuse. So pass 0 or more even for a person who walks away.

## Keeping the cap steady
With the example's person at 2,000 mm, read to within 25 mm, the ordinary cap wanders between 608 and 631 mm/s. To stop the drive from following it, give the steady check the cap that you now hold, and a band:

```stet
import acme/speedcap { Conditions, Envelope, SpeedCap, steady_allowed }

fn control_loop(envelope: Envelope, readings: [(Int, Int)]) {
  var drive = Drive {}, held: SpeedCap? = none
  for (separation, present_speed) in readings {
    conditions = Conditions { separation, reaction_ms: 120, margin: 500, approach_speed: 1600 }
    match steady_allowed(envelope, conditions, held, band: 30) {
      :granted(cap) => {
        drive.limit_to(cap, present_speed)  // This stops a machine that's faster than the cap.
        held = cap
      }
      :refused(refusal) => {
        drive.stop("{refusal}")
        held = none
      }
    }
  }
}
```

Separations of 2000, 2040, 2060, 2080 and 2070 get caps of 620, 620, 620, 657 and 652.
- **A rise** is held back until the ordinary cap is more than the band above the held speed. The band isn't measured from the last reading, so a slow drift still gets through.
- **A fall or a refusal gets through at once, whatever the band,** since the held speed no longer passes. So under jitter the cap steps down to the one for the closest reading, which is 608 mm/s in the example, and stays there. Each step down stops a machine that's faster than the new cap. And if some of the readings get a refusal, the machine keeps stopping and starting, at any band.

A kept cap is a new one, which passed the check for this call's envelope and conditions, and reports those conditions. So the held cap may come from any earlier check, with other conditions or another table.

## Choosing a band
**Set the band to at least the spread of the ordinary caps while a person stays at one distance.** Ask `fastest_allowed` at the closest and the farthest reading that your sensor would give, and subtract. In the example that's 631 - 608 = 23 mm/s, so 30 leaves some to spare. Try several distances, since the spread depends on the table: at 1,650 mm the same noise moves the cap by 113 mm/s. A narrower band lets some of the jitter through, and at 0 the two checks agree.

A wider band costs speed, and never safety. The machine may stay up to the band below the ordinary cap for as long as the readings last, even at a crawl or with nobody near. To let it catch up, ask once with no held cap.

## Choosing a tolerance
Repeats of a run never reach quite the same speed, and the rows can't say which runs are repeats. So **set the tolerance to the widest spread of speeds among one run's repeats.** If they reached 985, 992 and 1,003 mm/s, that's 18. A stop then also counts at each speed where its payload was measured, up to that much slower. There's no default, and at 0 only equal speeds are repeats. If in doubt, go higher, since that never raises a cap.

**Runs further apart than the tolerance can still hide each other.** Take 400 mm from 980 mm/s and 600 mm from 1,000. At a tolerance of 20, a cap of 980 has to leave room for 600 mm, but at 19 only for 400.

## The envelope
Each payload gets its own curve, of straight lines from standing still through a point at each speed where it was measured. That point is its longest stop from that speed plus the tolerance, or from any lower speed. The tolerance doesn't chain from run to run, reach another payload's runs or move the end of the table. The envelope is the highest of those curves, rounded up. So a cap holds whichever measured payload is on board. For a known load, make an envelope from just its rows.

The stopping time is built in the same way from the rows' times, so the longest time and the longest stop needn't come from one row or payload. But it doesn't start from 0, since brakes take time to bite at any speed. Below a payload's slowest measured speed above 0, its curve is level with its point there, even if it has a row at 0 mm/s. So a slow run with each payload lets the machine creep closer to people.

With 100 rows a check takes about 5 µs. With 10,000 it takes about 1 ms, and loading about 0.3 s. Loading is quadratic, so 100,000 rows take 20 to 40 s. Loading a table with times, and checking for a moving person, each take about twice as long. These times hold for rows in any order. The steady check takes as long as the ordinary one.

## Limits
- **The lines are only safe if real stopping distances and times don't bulge above them.** Those of steady braking don't. Times can if the brakes build up slowly, so then measure at more speeds.
- **Loading only catches a slip that makes a row impossible, and smaller ones still get through.** In the example, 92 typed for the last row's 920 ms doesn't load. But 520 does, and raises the cap from 620 to 804 mm/s. A distance that's too short is never caught, so check your table.
- **Your margin still has to cover what the check doesn't count.** That's the sensor's error, how far a person can reach or lean past where they were seen, any part of the machine or its load that sticks out, and the gap that you want left at standstill. It also has to cover any movement that's faster than the approach speed, which at 0 is all of the person's movement.
- **The table and the conditions are trusted, and a cap carries neither its table nor its age.** Motion code that loads made-up rows gets a real cap, as fast as it likes, and it can reuse an old cap. A drive with an envelope of its own can ask again with the cap's conditions, and compare, as below. That catches a made-up table, but not a made-up or stale reading. The sample takes the cap's conditions on trust, so the drive should also check that their reaction time, margin and approach speed are no less than its own.
- **A program that says `must not panic` can't be released if it loads a table or asks for a cap,** since that line can't use the package's own proof that it never panics. Write `claim never panics` at the top of your function instead.
- **A host in C can overwrite a cap or an envelope that it holds,** and nothing tests what it hands back. It can hold one if you wrap it in a handle of your own, or mark this package `trusted`. So have a host pass rows and readings, and keep envelopes and caps on the Stet side, as test/hosts.sh does for Python.

```stet
fn drive_accepts(own: Envelope, cap: SpeedCap) -> Bool {
  fastest_allowed(own, cap.conditions()) is :granted(again) and cap.speed() <= again.speed()
}
```

## What's proved
These hold for every table, every tolerance and all conditions. The claims are in proved.stet, order.stet and steady.stet, and beside the code.

The envelope and the stopping time:
- Both are exactly as "The envelope" describes them, rounded up to a whole millimetre or millisecond. The claims take those curves from curves.stet, which shares no code with the package.
- The envelope exists for just the speeds that every payload's measurements reach. So does the stopping time, if every row has a time.
- Neither decreases as speed rises, or is below a stop that was measured at that speed or a lower one.
- Neither is below the straight line between one payload's neighbouring speeds. Nor is the envelope below the line from standing still to a payload's slowest run, or the time ever below that of its slowest run above 0 mm/s.
- At a speed where a payload was measured, neither is below a stop that this payload made from up to the tolerance faster. So a cap of that speed or more leaves room for that stop.
- A table is rejected just when it's empty, a payload was only measured at 0 mm/s, or a row is impossible. The error gives the first of those that applies, and names such a payload, or the row that NOTES.md says it should. The tolerance changes neither that error nor the row that ends the table.

Both checks, where a rule that compares two steady answers keeps the same held cap and band:
- A cap is above 0, and reports the conditions that you gave. It and every speed below it pass "The check", for those conditions and your envelope.
- So a cap leaves room for the longest stop and the longest time that were measured at or below it, both at once.
- No payload gets a cap above its own fastest run.
- A larger separation never yields a lower cap, or a refusal in place of a cap.
- A faster person or a larger tolerance never yields a higher cap, or a cap in place of a refusal. That only compares approach speeds in range.
- Any separation and approach speed get an answer. An approach speed out of range always gets the refusal that gives that number, and one in range never does.
- No payload gets a higher cap than a table of just its own rows would give it, at the same tolerance.
- Given other numbers that are in range, loading and both checks always finish, and never panic.

The ordinary check:
- Its cap is the fastest speed that passes, and it only refuses if no speed above 0 does.
- It refuses for a missing time just when the approach speed is above 0 and in range, and some row lacks one. A `:too_close` refusal gives exactly the least separation that would get a cap.
- A cap or a refusal names the rows that NOTES.md says it should, including on a tie.
- Reordering the rows, or giving one twice, changes no envelope, stopping time, cap, refusal, named row or error.

The steady check, with any held cap and any band:
- It keeps the held speed just when the ordinary cap is above that by no more than the band. The limit then gives the ordinary speed. Any other answer is the ordinary one.
- So its cap is never above the ordinary one, or more than the band below it, and at a band of 0 the two checks agree.
- It refuses just when the ordinary check does, and with the same refusal.
- If you hold its last cap and only the separation changes, the next cap is no higher if the person came closer, and no lower if they moved away.

Who can make a cap:
- The compiler rejects motion code in Stet that builds, alters or decodes a cap, or takes one from a port. That code can only get an envelope from `Envelope.new`, and can't alter that either. test/forgery.sh tries each. A host in C isn't held to this, as "Limits" says.
- Inside the package, only the two checks make a cap. If a function is added that hands out a speed which doesn't pass, the proofs fail, and test/unchecked_caps.sh tries several. Two kinds can still get through, so a reviewer has to look for them: one that checks against a table or conditions that it made up, and a generic one that raises a cap for only some types or array sizes.

## What isn't proved
The proofs stop at the rows and the conditions that you pass in. They say nothing of how a real machine stops, of how fast a real person moves, of whether a reading is fresh, or of what your drive does with a cap.

**The ranges of a row's numbers, a tolerance, a reaction time, a margin and a band are checked at run time, and one that's out of range gets neither a cap nor a refusal.** In Stet your own code panics, and Python raises an error, as it does for any number beyond 64 bits. No other rule above relies on a check at run time.

These are only tested:
- The wording of messages.
- That the steady cap settles under jitter, if the band is wide enough and no reading gets a refusal.
- That rows and readings can be passed from other languages.
- That a machine which brakes steadily stops in time at speeds that nobody measured, for a person who stands or walks.
- That a simulated one, driven as documented with either check, is never moving inside the margin. That test runs the demo's code, and test/readme.sh runs the samples above.
- That a program which adds the package can be proved and released, with no saved proofs and an empty cache. test/readme.sh and test/release_*.sh try five, and slow/release_any_calls.sh, which is run by hand, tries each set of the calls that read an envelope. test/short_proofs.sh tests that no claim which a program could rely on takes a long search.

The running times above were measured by hand. test/any_order.stet tests that 10,000 rows in other orders take no more than twice as long to load as sorted ones.
