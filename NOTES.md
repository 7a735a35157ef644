# Notes

## Open questions
- **Should a program that says `must not panic` be releasable too?** It's refused, as it was before rule 17, since the package keeps a few guards and a `panic` that only its claims rule out. README.md doesn't show that use, so I took it as outside rule 17. It now warns of this, and gives `claim never panics`, which is released.

## Rules that must always hold
Each holds at every tolerance and every approach speed, and for the steady check with any held cap and band. A rule that compares two answers changes one input and keeps the others, including the held cap and the band.
1. At a granted cap, and at every speed below it, the reaction distance, the envelope's stopping distance and the person's travel together never exceed the separation minus the margin.
2. The envelope is never below a measured point, and every interpolation rounds upward. It's no higher than the highest payload's curve, rounded up.
3. The envelope never decreases as speed rises.
4. A larger separation never yields a lower cap.
5. Motion code can't build, raise or alter a cap, and every cap that it holds came from the ordinary or the steady check, on an envelope that `Envelope.new` built. No function in the package hands out a cap at a speed that didn't pass.
6. A machine is never allowed a speed on the strength of another payload's measurements.
7. The ordinary check's cap is the fastest speed that passes. Either check only refuses when none does.
8. At any speed where a payload was measured, the envelope, if it reaches that speed, is never below a stop that this payload made from up to the tolerance faster.
9. A larger tolerance never yields a higher cap, or a cap in place of a refusal.
10. The stopping time is never below one that was measured at that speed or a lower one, and never decreases as speed rises.
11. Of two approach speeds in range, the faster never yields a higher cap, or a cap in place of a refusal.
12. A steady cap is never above the ordinary one, and never further than the band below it, so at a band of 0 the two checks agree.
13. The steady check refuses just when the ordinary one does, and with the same refusal.
14. A machine that brakes steadily as its table says, and is driven as README.md says, stops no nearer than the margin to a person who keeps to the approach speed. README.md's samples and the demo drive it that way.
15. No table with an impossible row loads. That's one above 0 mm/s whose distance is more than its speed times its time, rounded up to a whole millimetre.
16. No separation or approach speed ends the caller's program. At an approach speed below 0 or above 1,000,000,000, no speed passes, so it never gets a cap.
17. A program that adds the package, and uses it as README.md says, can be proved and released. It needs no saved proofs, no cache, no extra options and no `trusted` mark. So no claim that a program can rely on may take a long search.

## Other rules
- The answer is a cap whenever some speed of 1 mm/s or more passes, and otherwise a refusal, which means "stand still". There's no cap of 0. Both name the measurement that blocked a faster speed, except that a cap which was kept steady gives the ordinary check's speed instead, and the refusal for an approach speed out of range gives that number.
- A cap has to hold for every payload in the table. If one was only measured up to 1,500 mm/s, no cap is higher, even if the others were measured faster. The envelope ends there too.
- Below a payload's slowest measurement, its curve is a straight line from standing still, at 0 mm.
- The reaction time is the longest time between two readings, plus the longest from a reading being taken to the stop command. That's what SPEC.md calls the sensor's reaction time.
- The reaction distance is the cap times the reaction time. The person's travel is the approach speed times the sum of the reaction time and the stopping time. The two are added exactly, and a fraction of a millimetre that's left counts against the cap.
- The stopping time is built as the envelope is, from the rows' times, and rounded up to a whole millisecond. But below a payload's slowest measured speed above 0, its curve is level with its point there, down to and including 0 mm/s, even if it has a row at 0 mm/s. There's no stopping time above the table's end, or if any row lacks a time.
- If the approach speed is above 0 and in range, and any row lacks a time, the answer is a refusal of its own kind, with no needed separation. Of the rows that lack one, it names the slowest, then the larger payload, then the longer stop.
- Rows at 0 mm/s are accepted. A distance there counts at every speed, and the first line starts from it. Such a row makes 0 mm/s a measured speed, so stops from up to the tolerance count there too. Without one, the curve starts at 0 mm at any tolerance.
- The blocking row is the one whose line is highest, before rounding, at 1 mm/s above the cap (or at 1 mm/s, for a refusal). A tie goes to the slower recorded speed, and then the larger payload. A row is always named as it was recorded.
- A row's line reaches its full distance at its payload's slowest measured speed that's no more than the tolerance below its own, and is level after that. It counts as 0 up to the measured speed before that one. In between it rises from the payload's curve, or is level if the curve is already higher.
- With an approach speed above 0, a too-close cap or refusal also names the row that sets the stopping time. It's chosen as the blocking row is, at the same speed, from lines of time. A line that's full by its payload's slowest measured speed above 0 is level all the way down.
- If several rows end the table at the same speed, a cap names the longest stop, and then the larger payload.
- If several payloads were only measured at 0 mm/s, the error picks one in the same way.
- Of several impossible rows, the error names the slowest, then the larger payload. A row counts even if it's past the table's end, or other rows lack a time.
- Any tie that's left between rows goes to the longer stop, and then the longer time. No time counts as shorter than 0 ms.
- A message gives the row for distance and the row for time, even if they're the same row. A row is shown with its time if it has one, at any approach speed.
- A person inside the margin gets the same refusal as any other, though no table could allow a speed there.
