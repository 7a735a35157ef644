# Reviews

## 2027-01-07, at 6f84b14
No wrong cap, refusal or message was found. There's one minor bug, in the time to load a table.

### What was tried
- 38,585 random tables and 231,510 readings, from Python, against a new model in exact fractions. It compared the envelope, the stopping time, both checks and their messages. The input had many ties, rows at 0 mm/s, missing times, the largest values, separations within 1 mm of a known answer, bands at the edge, and caps held across tables. All agreed.
- README.md's three samples, built as a user's program, and jittery readings at four distances.
- Numbers out of range, from Stet, Python and C. Each was rejected.
- 15 more ways for Stet code to build, alter or decode a cap or an envelope. None compiled.
- Tables of 100, 10,000 and 100,000 rows: sorted, shuffled, and with a payload for each row.

### Bug
**1. A large table whose rows are in no order takes minutes to load.**
- Input: `Envelope.new(rows, tolerance: 20)`, built with `stet build`. For i in 0..n, a row has a speed and a distance of `1 + i * 3000 / n`, a payload of `i % 2` and no time. The rows are then shuffled by `random.new(1)`. A fleet's log of its stops would be in no order either.
- Right answer: README.md takes rows in any order, and gives about 0.3 s for 10,000 and 20 to 40 s for 100,000.
- What it did: 10,000 rows took 1.9 s, and 100,000 took 222 s. Before the shuffle, the same rows took 0.25 s and 31 s. A second table like it took 214 s shuffled, and 40 s sorted. A table that's measured by hand is too small to notice this.

### For the owner to decide
These look deliberate, but could hurt a user. The table and conditions are those of README.md's example, unless an item gives others.
1. **Near the stopping point, no band keeps the machine steady.** Readings of 1550, 1510, 1550, 1510 and 1550 mm get 58 mm/s, stop, 58, stop and 58, even at the widest band. A person at 1,530 mm, read to within 25, starts or stops it 481 times in 1,000 readings at a band of 30. The ticket asks for every refusal to get through, and with no cap held, for the ordinary answer. Should starting again need some extra room?
2. **The steady check doesn't hold a cap through a fall,** though the ticket asks for that. This is the open question in NOTES.md. I agree with the choice, since holding it would break SPEC.md's separation rule.
3. **Motion code can get any cap by making up its input.** A table of one row, 1 mm in 1 ms from 9,000 mm/s, gets a real cap of 9,000, which README.md's `drive_accepts` rejects. But a reaction time of 0 gets 753 mm/s in place of 620, and `drive_accepts` takes that, as it does a made-up separation. README.md told a drive to check only the margin and the approach speed. Should the sample check all three, since callers copy it?
4. **A number out of range panics in the caller.** An approach speed of -200, as a tracker might give for a person who walks away, ended a Stet program as it built its `Conditions`. That gives neither a cap nor a refusal, so the drive isn't told to stop. A separation takes any Int for this reason. Should the approach speed too?
5. **A lucky short stop can raise a cap.** With 600 mm from 1,000 mm/s, a person who stands at 1,018 mm gets 718 mm/s. Add 400 mm from 980 mm/s, and that's 980 at a tolerance of 19, or 707 at 20. The longer stop would then end 200 mm inside the margin, and nothing warns of it.
6. **Stops between measured speeds are taken to lie on the line.** With just the two loaded rows, at a tolerance of 0, a separation of 2,280 mm gets 752 mm/s. If the machine really needs 340 mm and 800 ms from 750 mm/s, where the line has 720 ms, only 702 is safe.
7. **A host in C can raise a cap.** With a `Cart` handle like the one in test/hosts.sh, overwriting the 1000s in its private words with 9000 got a cap of 9,000 mm/s, from a table that ends at 1,000.
8. **A generic function that's added to the package could raise a cap.** In a copy, one that sets 9,000 mm/s only for an array of 77 bytes passed `stet prove`. The package has no generic function today.

## 2027-01-07, a second review, at 6b9d022
No new bug was found. The slow load above is still open. There are five more gaps for the owner, and the first three can bring a moving machine inside the margin.

### What was tried
- Callers in Go and Rust, which the last review didn't run. On 20,000 random tables, Go gave the same caps, refusals, errors and messages as Python, with ties, the largest values and separations within 1 mm of a known answer. Rust got the caps of README.md's control loop.
- The package's tests as JavaScript, as Wasm and optimized. All 80 passed each time. No caller in JavaScript, Swift or Kotlin was run.
- From Go: editing the rows after loading, editing an answer, a failed reload, a rejected reading between good ones, and seven threads asking while another swaps the table. No cap was wrong.
- From Python: fractions, infinity, NaN, none and numbers beyond 64 bits. Each was rejected.
- Releasing the package, and README.md's example as a user's program, with and without `must` lines.
- 12 more attempts to alter or make a cap or an envelope, such as by a swap, a pattern, a constant or a port's failure. None compiled. Nor did a false claim in the caller get a negative margin through.
- Times for 100 and 10,000 rows that all tie, are level, fall or are reversed, at tolerances of 0, 20 and 1,000,000,000. No load took over 0.9 s, and no check over 7 ms.
- A simulated machine that follows its caps as a person walks up to it.

### For the owner to decide
The table and conditions are again those of README.md's example. In 9 and 10 the machine starts at 1,000 mm/s, about 4 m from the person. It takes 120 ms to react and 120 ms for its brakes to bite, and then slows at 1,250 mm/s², which gives exactly the table's two loaded rows. If it's told to stop as soon as a cap is below its speed, it ends 500 mm from the person, as it should.

9. **A machine that slows down to each new cap ends inside the margin.** A cap is safe for a machine that's already at or below it, but the check doesn't know how fast the machine is going. README.md's loop passes each lower cap to the drive, and only stops on a refusal. With a reading every millisecond and full braking down to each cap, the machine stopped 466 mm from the person, with either check. If it slows to a cap at half that rate, and brakes fully on a refusal, **the person meets it while it's still moving,** at 84 mm/s. README.md leaves the drive out of what's proved, but doesn't say what a drive has to do. Should a cap below the present speed count as a stop command?
10. **Nothing says to count the time between readings.** SPEC.md calls the input "the sensor's reaction time", and README.md's list of what the margin has to cover leaves that time out too. With a reading every 100 ms, a machine that stops as soon as a cap is below its speed ended as close as 240 mm. Passing a reaction time of 220 in place of 120 brought that back to 500. Should README.md say what the reaction time has to include?
11. **In Go and C, an approach speed that's left out is 0.** README.md says that it has no default, and Stet and Python do insist on it. But Go's `Conditions{Separation: 1200, ReactionMs: 120, Margin: 500}` gets 1,000 mm/s, where 1,600 mm/s of approach gets the refusal that needs 1,526 mm. C does the same, and neither `go vet` nor `gcc -Wall -Wextra` warns. The package can't tell that 0 from one that was meant. Should a caller have to say that the person stands still?
12. **A row that no machine could have measured loads, and raises the cap.** With each time given in seconds and rounded up to 1, a person at 1,400 mm gets 1,000 mm/s in place of a refusal. With 92 or 0 typed for the last row's 920 ms, the cap at 2,000 mm is 804 in place of 620. Each has a stop that's far longer than its speed times its time. README.md says that the table is trusted, but should loading refuse such a row?
13. **A program that says `must not panic` can't be released with this package.** With that line above README.md's example, `stet release` fails, saying that `new` and `fastest_allowed` may panic, even if the package is marked `trusted`. Neither does panic, and `claim never panics` in the caller's `main` is proved and released. But a control loop is a likely place for that line, and README.md, which says that these calls never panic, gives no warning. Should it work, or should README.md give the claim?
