# Notes

## Open questions
1. **Should runs at nearly the same speed count as repeats?** They only do if their speeds are equal, so one short stop can hide a long one just above it. Take 160 mm from 500 mm/s, and both 400 and 600 mm from 1,000, with 800 mm of separation, 100 ms to react and a margin of 300. The cap is 795 mm/s. Record the 400 mm run at 999 mm/s and the cap is 999, where a 600 mm stop would end 200 mm inside the margin. The alternatives are a speed tolerance that's given with the table, or lines that never dip below the one to a faster run, which would lower most caps.

## Rules that must always hold
1. At a granted cap, the reaction distance plus the envelope's stopping distance never exceeds the separation minus the margin.
2. The envelope is never below a measured point, and every interpolation rounds upward. It's no higher than the highest payload's curve, rounded up.
3. The envelope never decreases as speed rises.
4. A larger separation never yields a lower cap.
5. Motion code can't build, raise or alter a cap, and every cap that it holds came from the check, on an envelope that `Envelope.new` built.
6. A machine is never allowed a speed on the strength of another payload's measurements.
7. The cap is the fastest speed that passes, and a machine is only told to stand still when none does.

## Other rules
- The answer is a cap whenever some speed of 1 mm/s or more passes, and otherwise a refusal, which means "stand still". There's no cap of 0. Both name the measurement that blocked a faster speed.
- A cap has to hold for every payload in the table. If one was only measured up to 1,500 mm/s, no cap is higher, even if the others were measured faster. The envelope ends there too.
- Below a payload's slowest measurement, its curve is a straight line from standing still, at 0 mm.
- The reaction distance is the cap times the reaction time, and a fraction of a millimetre counts against the cap.
- Rows at 0 mm/s are accepted. A distance there counts at every speed, and the first line starts from it.
- The blocking row is the one whose line is highest, before rounding, at 1 mm/s above the cap (or at 1 mm/s, for a refusal). A row's line counts as 0 up to its payload's next slower speed, and is level after the row. A tie goes to the slower row, and then the larger payload.
- If several rows end the table at the same speed, a cap names the longest stop, and then the larger payload.
- If several payloads were only measured at 0 mm/s, the error picks one in the same way.
- A person inside the margin gets the same refusal as any other, though no table could allow a speed there.
