# Notes

## Rules that must always hold
Each holds at every tolerance and every approach speed, and for the steady check with any held cap and band. A rule that compares two answers changes one input and keeps the others, including the held cap and the band.
1. At a granted cap, and at every speed below it, the reaction distance, the envelope's stopping distance and the person's travel together never exceed the separation minus the margin.
2. The ordinary check's cap is the fastest speed that passes, and it only refuses when none does.
3. The steady check refuses just when the ordinary one does, and with the same refusal. Its cap is never above the ordinary one, or further than the band below it, so at a band of 0 the two checks agree.
4. Neither the envelope nor the stopping time ever decreases as speed rises, or is below a stop that was measured at that speed or a lower one. At a speed where a payload was measured, the envelope, if it reaches that speed, also covers that payload's stops from up to the tolerance faster. Every interpolation rounds upward, and the envelope is no higher than the highest payload's curve, rounded up.
5. A smaller separation, a larger tolerance or the faster of two approach speeds in range never yields a higher cap, or a cap in place of a refusal.
6. A machine is never allowed a speed on the strength of another payload's measurements.
7. Motion code can't build, raise or alter a cap, and every cap that it holds came from the ordinary or the steady check, on an envelope that `Envelope.new` built. No function in the package hands out a cap at a speed that didn't pass.
8. A machine that brakes steadily as its table says, and is driven as README.md says, stops no nearer than the margin to a person who keeps to the approach speed. README.md's samples and the demo drive it that way.
9. No table with an impossible row loads. That's one above 0 mm/s whose distance is more than its speed times its time, rounded up to a whole millimetre.
10. No separation or approach speed ends the caller's program. At an approach speed below 0 or above 1,000,000,000, no speed passes, so it never gets a cap.
11. A program that adds the package, and uses it as README.md says, can be proved and released. It needs no saved proofs, no cache, no extra options and no `trusted` mark. So no claim that a program can rely on may take a long search.

## Other rules
The check and the curves:
- The reaction distance and the person's travel are added exactly, and a fraction of a millimetre that's left counts against the cap.
- A person inside the margin gets the same refusal as any other, though no table could allow a speed there.
- A distance that was measured at 0 mm/s counts at every speed, and the first line starts from it. Such a row makes 0 mm/s a measured speed, so stops from up to the tolerance count there too. Without one, the curve starts at 0 mm at any tolerance.

Which row is named:
- The row for distance is the one whose line is highest, before rounding, at 1 mm/s above the cap (or at 1 mm/s, for a refusal). The row for time is chosen in the same way, from lines of time. A row is always named as it was recorded.
- A row's line reaches its full distance or time at its payload's slowest measured speed that's no more than the tolerance below its own, and is level after that. It counts as 0 up to the measured speed before that one. In between it rises from the payload's curve, or is level if the curve is already higher. A line of time that's full by its payload's slowest measured speed above 0 is level all the way down.
- Of several rows whose lines tie, that lack a time or that are impossible, the one recorded as slowest is named, and then the larger payload, the longer stop and the longer time. No time counts as shorter than 0 ms. A row counts even if it's past the table's end, and can be impossible even if other rows lack a time.
- Of several rows that end the table at the same speed, the longest stop is named, and then the larger payload and the longer time. If several payloads were only measured at 0 mm/s, the error picks one in the same way.
- A message gives the row for distance and the row for time, even if they're the same row. A row is shown with its time if it has one, at any approach speed.
