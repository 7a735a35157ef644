# speedcap
This package gives speed caps to mobile robots that share a floor with people. You measure how far and how long your machine takes to stop, at several speeds and payloads, and load that table. With each sensor reading, motion code asks for the fastest allowed speed. It gets either a cap to pass to the drive, or a refusal, which means "stand still". Both say what blocked a faster speed.

A speed *passes the check* if three distances together fit in the separation from the nearest person, minus a margin that you choose:
- The machine keeps going while it reacts. That's the speed times the reaction time.
- It then needs its stopping distance. That comes from the *envelope*, a curve that's never below your measured stops.
- The person keeps coming all the while. That's their approach speed times the sum of the reaction time and the stopping time.

## Getting a cap
Add the package to a Stet program with `stet add DIR acme/speedcap`, where DIR is this folder and `acme` is a scope of your choice. It needs no permissions, and `stet release` needs no saved proofs, options or `trusted` mark for it. This program runs as shown:

```stet
import acme/speedcap { Conditions, Envelope, Measurement, SpeedCap, fastest_allowed }

type Drive { is_stopping: Bool = false }

// Have your drive take a SpeedCap and never a number, so that the check can't be skipped.
fn Drive.limit_to(edit self, cap: SpeedCap, present_speed: Int) {
  // A cap below the present speed is a stop command, and a stop goes on to standstill.
  if cap.speed() < present_speed.abs() { return @stop("faster than the cap") }
  if @is_stopping and present_speed != 0 { return @stop("still braking") }

  @is_stopping = false
  Console.print("at most {cap.speed()} mm/s")
}

// Brake fully here, as the machine did when its stops were measured.
fn Drive.stop(edit self, why: Str) {
  @is_stopping = true
  Console.print("stop: {why}")
}

fn main() {
  rows = [
    Measurement { speed: 500, payload: 0, distance: 110, time: 340 },
    Measurement { speed: 1000, payload: 0, distance: 340, time: 580 },
    Measurement { speed: 500, payload: 150, distance: 160, time: 520 },
    Measurement { speed: 1000, payload: 150, distance: 520, time: 920 },
  ]

  // The repeats of each run reached speeds within 20 mm/s of each other.
  envelope = Envelope.new(rows, tolerance: 20)
  var drive = Drive {}

  // Ask again with every sensor reading. This person may be walking closer at 1,600 mm/s.
  // The reaction time is up to 20 ms between readings, plus up to 100 from one to the stop command.
  conditions = Conditions { separation: 2000, reaction_ms: 120, margin: 500, approach_speed: 1600 }
  match fastest_allowed(envelope, conditions) {
    :granted(cap) => drive.limit_to(cap, present_speed: 600)  // This prints "at most 620 mm/s".
    :refused(refusal) => drive.stop("{refusal}")
  }
}
```

**For a drive, a cap below the machine's present speed is a stop command,** as a refusal is. A cap only leaves room for a machine that's already at or below it, so one that just slows down to each new cap can hit the person. Given the cap above, a drive keeps going at 620 mm/s, and stops at 621.
- **A stop brakes fully, to standstill,** whatever caps arrive on the way.
- **A machine that runs right at its cap stops whenever the cap falls,** even by 1 mm/s. To keep moving, run below the cap, and slow down before the cap reaches your speed.
- **If the machine has slowed since the reading was taken, count the fastest that it has gone since then as its present speed.** It has already covered that ground.

**The reaction time is the longest time between two readings, plus the longest from a reading being taken to the stop command.** A cap has to last until the next reading can stop the machine. With a reading every 100 ms and 120 ms to the stop command, pass 220. If an answer is later than that allows, stop. The time that the brakes take to bite is already in the table.

Read "Limits" before you rely on a cap. For an example with the drive behind a port, see demo/main.stet, which `stet build demo/main.stet -o tmp/demo` builds.

## What's proved
These rules hold for every table, every tolerance and all conditions. There are two checks: the ordinary one above, and a steady one for readings that jitter. A rule about a cap covers both, with any held cap and band, so long as those stay the same when two answers are compared.

**A cap leaves room to stop.**
- A cap is above 0, and reports the conditions that you gave. It and every speed below it pass the check, for those conditions and your envelope.
- So it leaves room for the longest stop and the longest time that were measured at or below it, both at once.
- No payload gets a cap above its own fastest run, or above the cap that a table of just its own rows would give, at the same tolerance.
- A closer person, a larger tolerance or the faster of two approach speeds in range never yields a higher cap, or a cap in place of a refusal.
- Loading and both checks always finish and never panic, at any separation and approach speed, so long as the other numbers are in range.

**The envelope covers your measurements.**
- The stopping distance and time are exactly as "The envelope" describes them, and exist for just the speeds that it says.
- Neither decreases as speed rises, or is below a stop that was measured at that speed or a lower one. From a speed where a payload was measured, that includes its stops from up to the tolerance faster.
- Neither is below the straight line between one payload's neighbouring speeds.

**The answers are as the reference describes them.**
- A table is rejected in just the cases that "Loading a table" lists, and with those errors. The tolerance changes neither the error nor the row that ends the table.
- The ordinary check's cap is the fastest speed that passes, and it only refuses if no speed above 0 does. Each kind of refusal is given just when "Reading an answer" says, and a needed separation is exact.
- An ordinary cap, a refusal or an error names the rows that NOTES.md says it should, including on a tie.
- Reordering the rows, or giving one twice, changes no stopping distance or time, ordinary answer or error.
- The steady check keeps the held speed just when "Keeping the cap steady" says, and otherwise gives the ordinary cap or refusal. So its cap is never above the ordinary one, or more than the band below it.
- If you hold the steady check's last cap and only the separation changes, its next cap is no higher if the person came closer, and no lower if they moved away.

**Only the two checks make a cap,** apart from the gaps at the end of "Limits".
- The compiler rejects motion code in Stet that builds, alters or decodes a cap, or takes one from a port. That code can only get an envelope from `Envelope.new`, and can't alter that either. test/forgery.sh tries each.
- If a function is added to the package that hands out a speed which doesn't pass, the proofs fail. test/unchecked_caps.sh tries several.

## What's only tested
The proofs stop at the rows and the conditions that you pass in. They say nothing of how a real machine stops, of how fast a real person moves, of whether a reading is fresh, or of what your drive does with a cap. These things are tested, and not proved:
- A machine that brakes steadily stops in time at speeds that nobody measured, for a person who stands or walks.
- A simulated one, driven by the demo's code with either check, is never moving inside the margin.
- The steady cap settles under jitter, if the band is wide enough and no reading gets a refusal.
- The messages have the right wording, and this page's three samples behave as described.
- Rows and readings can be passed from other languages.
- A program that adds the package can be proved and released with an empty cache, and no claim that it could rely on takes a long search.
- A table of 10,000 rows in other orders takes no more than twice as long to load as a sorted one.

## Limits
- **Your margin still has to cover what the check doesn't count.** That's the sensor's error, how far a person can reach or lean past where they were seen, any part of the machine or its load that sticks out, and the gap that you want left at standstill. It also has to cover any movement that's faster than the approach speed, which at 0 is all of the person's movement.
- **In Go and C, an approach speed that's left out is 0,** so the person is taken to stand still, with no warning. The package can't tell that 0 from one that was meant, so always set it. Stet and Python make you give one.
- **The envelope's lines are only safe if real stopping distances and times don't bulge above them.** Those of steady braking don't. Times can if the brakes build up slowly, so then measure at more speeds.
- **Runs further apart than the tolerance can still hide each other.** Take 400 mm from 980 mm/s and 600 mm from 1,000. At a tolerance of 20, a cap of 980 has to leave room for 600 mm, but at 19 only for 400.
- **Loading only catches a slip that makes a row impossible, and smaller ones still get through.** In the example, 92 typed for the last row's 920 ms doesn't load. But 520 does, and raises the cap from 620 to 804 mm/s. A distance that's too short is never caught, so check your table.
- **A row's number, a tolerance, a reaction time, a margin or a band that's out of range gets neither a cap nor a refusal.** In Stet your own code panics, and Python raises an error, as it does for any number beyond 64 bits. Those ranges are checked at run time, and the proved rules rely on no other such check.
- **A program that says `must not panic` can't be released if it loads a table or asks for a cap,** since that line can't use the package's own proof that it never panics. Write `claim never panics` at the top of your function instead.
- **The table and the conditions are trusted, and a cap carries neither its table nor its age.** Motion code that loads made-up rows gets a real cap, as fast as it likes, and it can reuse an old cap. "Checking a cap in the drive" catches a made-up table, but not a made-up or stale reading.
- **A host in C can overwrite a cap or an envelope that it holds,** and nothing tests what it hands back. It can hold one if you wrap it in a handle of your own, or mark this package `trusted`. So have a host pass rows and readings, and keep envelopes and caps on the Stet side, as test/hosts.sh does for Python.
- **Two kinds of function could be added to the package and get past its proofs,** so a reviewer has to look for them. One checks against a table or conditions that it made up. The other is generic, and raises a cap for only some types or array sizes.

## Reference

### Units and ranges
Values are whole millimetres, millimetres per second and milliseconds. Round stopping distances and times, reaction times, approach speeds, margins and the machine's present speed up. Round measured speeds and separations down. A payload is a label in any unit, so give all runs with one load the same number.

You may pass any Int as a separation or an approach speed, since they're live readings. The other values go from 0 to 1,000,000,000, so check a number from outside with `speedcap.Millimetres.of(n)`, or the same on `MillimetresPerSecond` or `Milliseconds`.

### Loading a table
`Envelope.new(rows, tolerance)` takes the rows in any order. All, some or none of them may give a `time`, from the stop command to standstill. It fails with the first of these errors that applies:
1. `:empty` means that there are no rows.
2. `:never_moved(payload)` means that this payload was only measured at 0 mm/s.
3. `:impossible_row(row)` means that this row's distance is more than its speed times its time, rounded up to a whole millimetre. A row at 0 mm/s, or with no time, is never impossible.

Repeats of a run never reach quite the same speed, and the rows can't say which runs are repeats. So **set the tolerance to the widest spread of speeds among one run's repeats.** If they reached 985, 992 and 1,003 mm/s, that's 18. There's no default, and at 0 only equal speeds are repeats. If in doubt, go higher.

### The envelope
Each payload gets its own curve, of straight lines from standing still through a point at each speed where it was measured. That point is its longest stop from that speed plus the tolerance, or from any lower speed. The tolerance doesn't chain from run to run, or reach another payload's runs. The envelope is the highest of those curves, rounded up. So a cap holds whichever measured payload is on board. For a known load, make an envelope from just its rows.

The stopping time is built in the same way from the rows' times, so the longest time and the longest stop needn't come from one row or payload. But it doesn't start from 0, since brakes take time to bite at any speed. Below a payload's slowest measured speed above 0, its curve is level with its point there, even if it has a row at 0 mm/s. So a slow run with each payload lets the machine creep closer to people.

You can read the two with `envelope.stopping_distance(speed)` and `envelope.stopping_time(speed)`. The table ends at the fastest speed that every payload's measurements reach, and both return none above that. The stopping time is none at every speed if any row lacks a time.

### Reading an answer
`fastest_allowed(envelope, conditions)` is the ordinary check. It returns `:granted(cap)` or `:refused(refusal)`.

`cap.speed()` is the speed, and `cap.conditions()` is what it was checked against. `cap.limit()` says why it's no higher:
- `:too_close(rows)` means that a faster stop wouldn't fit. `rows.for_distance` is the row that sets its distance. `rows.for_time` is the one that sets its time, or none at an approach speed of 0.
- `:end_of_table(row)` means that this row's payload was measured no faster.
- `:kept_steady(speed)` means that the steady check kept the held speed, where the ordinary one would have granted this speed.

A refusal is the first of these that applies. With the first two, no separation would get a cap.
1. `:approach_out_of_range(speed)` gives an approach speed that's below 0 or above 1,000,000,000. So pass 0 or more, even for a person who walks away.
2. `:missing_time(row)` means that the approach speed is above 0, and this row has no time. At 0 the table needs no times.
3. `:too_close(shortfall)` means that not even 1 mm/s passes. `shortfall.blocked_by` has the rows for distance and time, and `shortfall.needed_separation` is the least separation that would get a cap.

### Keeping the cap steady
With the example's person at 2,000 mm, read to within 25 mm, the ordinary cap wanders between 608 and 631 mm/s. To stop the drive from following it, call `steady_allowed` with the cap that you now hold, if any, and a band in mm/s. It gives the ordinary answer, but keeps the held speed if the ordinary cap is above that by no more than the band. This loop uses the first example's drive:

```stet
import acme/speedcap { Conditions, Envelope, SpeedCap, steady_allowed }

fn control_loop(envelope: Envelope, readings: [(Int, Int)]) {
  var drive = Drive {}, held: SpeedCap? = none
  for (separation, present_speed) in readings {
    conditions = Conditions { separation, reaction_ms: 120, margin: 500, approach_speed: 1600 }
    match steady_allowed(envelope, conditions, held, band: 30) {
      :granted(cap) => {
        drive.limit_to(cap, present_speed)  // This stops a machine that's faster than the cap.
        held = cap
      }
      :refused(refusal) => {
        drive.stop("{refusal}")
        held = none
      }
    }
  }
}
```

Separations of 2000, 2040, 2060, 2080 and 2070 get caps of 620, 620, 620, 657 and 652. The band is measured from the held speed and not from the last reading, so a slow drift still gets through. A kept cap is a new one, for this call's envelope and conditions. So the held cap may come from any earlier check, with other conditions or another table.

**A fall or a refusal gets through at once, whatever the band,** since the held speed no longer passes. So under jitter the cap steps down to the one for the closest reading, and stays there. Each step down stops a machine that's faster than the new cap. And if some of the readings get a refusal, the machine keeps stopping and starting, at any band.

**Set the band to at least the spread of the ordinary caps while a person stays at one distance.** Ask `fastest_allowed` at the closest and the farthest reading that your sensor would give, and subtract. In the example that's 23 mm/s, so 30 leaves some to spare. Try several distances, since the spread depends on the table: at 1,650 mm the same noise moves the cap by 113 mm/s. A narrower band lets some of the jitter through, and at 0 the two checks agree.

A wider band costs speed, and never safety. The machine may stay up to the band below the ordinary cap for as long as the readings last, even at a crawl or with nobody near. To let it catch up, ask once with no held cap.

### Checking a cap in the drive
A drive with an envelope of its own can ask again with the cap's conditions, and compare:

```stet
fn drive_accepts(own: Envelope, cap: SpeedCap) -> Bool {
  fastest_allowed(own, cap.conditions()) is :granted(again) and cap.speed() <= again.speed()
}
```

This takes the cap's conditions on trust, so the drive should also check that their reaction time, margin and approach speed are no less than its own.

### Running times
These were measured by hand, and hold for rows in any order. With 100 rows either check takes about 5 µs. With 10,000 it takes about 1 ms, and loading about 0.3 s. Loading is quadratic, so 100,000 rows take 20 to 40 s. Loading a table with times, and checking for a moving person, each take about twice as long.

### Where things are
- speedcap.stet has the two checks, and measurement.stet has the rows and their units.
- envelope.stet looks up stops. It's built from loading.stet, which rejects a table or finds its end, and ramp.stet, which draws each row's line from the scans in points.stet.
- proved.stet lists the files of proofs in proved/, by subject. The terms that the claims use for curves and tables are in specs/, and share no code with the package.
- tests/ has a file of tests for each subject, and tests/support/ has their helpers, generated inputs and slow model. The curves' tests are in envelope.tests and ramp.tests.
- test/ has the scripts that `stet test --scripts` runs. slow/release_any_calls.sh is run by hand, and releases a program for each set of the calls that read an envelope.
