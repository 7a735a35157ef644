# Notes

## Open questions
1. **When is there a refusal instead of a cap?** The spec's question has no requested speed. So the answer is a cap whenever some speed of 1 mm/s or more passes, and otherwise a refusal, which means "stand still". There's no cap of 0. Both name the measurement that blocked a faster speed.
2. **Which payload is on board?** The question doesn't say, so a cap has to hold for every payload in the table. If one was only measured up to 1,500 mm/s, no cap is higher, even if the others were measured faster. The envelope ends there too.
3. **What lies below the slowest measurement?** A straight line from standing still, at 0 mm. Like the lines between measurements, that's only safe if the real curve doesn't bulge above it, as a curve of steady braking doesn't.
4. **Does the person move?** The spec's rule has no term for it, so the margin has to cover how far a person can come while the machine reacts and stops.
5. **Who vouches for the inputs?** Every cap passed the check, but for the table and the conditions that the caller gave, and a cap doesn't expire. The package can't tell a false or stale reading from a true one, or notice that a host in C has overwritten a cap or an envelope in memory.

## Rules that must always hold
1. At a granted cap, the reaction distance plus the envelope's stopping distance never exceeds the separation minus the margin.
2. The envelope is never below a measured point, and every interpolation rounds upward. It's no higher than the highest payload's curve, rounded up.
3. The envelope never decreases as speed rises.
4. A larger separation never yields a lower cap.
5. Motion code can't build, raise or alter a cap, and every cap that it holds came from the check, on an envelope that `Envelope.new` built.
6. A machine is never allowed a speed on the strength of another payload's measurements.
7. The cap is the fastest speed that passes, and a machine is only told to stand still when none does.

## Other rules
- The reaction distance is the cap times the reaction time, and a fraction of a millimetre counts against the cap.
- Rows at 0 mm/s are accepted. A distance there counts at every speed, and the first line starts from it.
- Runs only count as repeats if their speeds are equal. A short stop at 999 mm/s sets the line up to that speed even if a run at 1,000 took much longer, so record repeats under the commanded speed.
- The blocking row is the one whose line is highest, before rounding, at 1 mm/s above the cap (or at 1 mm/s, for a refusal). A row's line counts as 0 up to its payload's next slower speed, and is level after the row. A tie goes to the slower row, and then the larger payload.
- If several rows end the table at the same speed, a cap names the longest stop, and then the larger payload.
- If several payloads were only measured at 0 mm/s, the error picks one in the same way.
- A person inside the margin gets the same refusal as any other, though no table could allow a speed there.
