# Reviews

## 2027-01-07, at 6f84b14
No wrong cap, refusal or message was found. There's one minor bug, in the time to load a table.

### What was tried
- 38,585 random tables and 231,510 readings, from Python, against a new model in exact fractions. It compared the envelope, the stopping time, both checks and their messages. The input had many ties, rows at 0 mm/s, missing times, the largest values, separations within 1 mm of a known answer, bands at the edge, and caps held across tables. All agreed.
- README.md's three samples, built as a user's program, and jittery readings at four distances.
- Numbers out of range, from Stet, Python and C. Each was rejected.
- 15 more ways for Stet code to build, alter or decode a cap or an envelope. None compiled.
- Tables of 100, 10,000 and 100,000 rows: sorted, shuffled, and with a payload for each row.

### Bug
**1. A large table whose rows are in no order takes minutes to load.**
- Input: `Envelope.new(rows, tolerance: 20)`, built with `stet build`. For i in 0..n, a row has a speed and a distance of `1 + i * 3000 / n`, a payload of `i % 2` and no time. The rows are then shuffled by `random.new(1)`. A fleet's log of its stops would be in no order either.
- Right answer: README.md takes rows in any order, and gives about 0.3 s for 10,000 and 20 to 40 s for 100,000.
- What it did: 10,000 rows took 1.9 s, and 100,000 took 222 s. Before the shuffle, the same rows took 0.25 s and 31 s. A second table like it took 214 s shuffled, and 40 s sorted. A table that's measured by hand is too small to notice this.

### For the owner to decide
These look deliberate, but could hurt a user. The table and conditions are those of README.md's example, unless an item gives others.
1. **Near the stopping point, no band keeps the machine steady.** Readings of 1550, 1510, 1550, 1510 and 1550 mm get 58 mm/s, stop, 58, stop and 58, even at the widest band. A person at 1,530 mm, read to within 25, starts or stops it 481 times in 1,000 readings at a band of 30. The ticket asks for every refusal to get through, and with no cap held, for the ordinary answer. Should starting again need some extra room?
2. **The steady check doesn't hold a cap through a fall,** though the ticket asks for that. This is the open question in NOTES.md. I agree with the choice, since holding it would break SPEC.md's separation rule.
3. **Motion code can get any cap by making up its input.** A table of one row, 1 mm in 1 ms from 9,000 mm/s, gets a real cap of 9,000, which README.md's `drive_accepts` rejects. But a reaction time of 0 gets 753 mm/s in place of 620, and `drive_accepts` takes that, as it does a made-up separation. README.md told a drive to check only the margin and the approach speed. Should the sample check all three, since callers copy it?
4. **A number out of range panics in the caller.** An approach speed of -200, as a tracker might give for a person who walks away, ended a Stet program as it built its `Conditions`. That gives neither a cap nor a refusal, so the drive isn't told to stop. A separation takes any Int for this reason. Should the approach speed too?
5. **A lucky short stop can raise a cap.** With 600 mm from 1,000 mm/s, a person who stands at 1,018 mm gets 718 mm/s. Add 400 mm from 980 mm/s, and that's 980 at a tolerance of 19, or 707 at 20. The longer stop would then end 200 mm inside the margin, and nothing warns of it.
6. **Stops between measured speeds are taken to lie on the line.** With just the two loaded rows, at a tolerance of 0, a separation of 2,280 mm gets 752 mm/s. If the machine really needs 340 mm and 800 ms from 750 mm/s, where the line has 720 ms, only 702 is safe.
7. **A host in C can raise a cap.** With a `Cart` handle like the one in test/hosts.sh, overwriting the 1000s in its private words with 9000 got a cap of 9,000 mm/s, from a table that ends at 1,000.
8. **A generic function that's added to the package could raise a cap.** In a copy, one that sets 9,000 mm/s only for an array of 77 bytes passed `stet prove`. The package has no generic function today.
