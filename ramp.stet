// What one measurement says about the stopping distance at other speeds.

import ./curves { counts_from, is_named_before, longest_stop, speed_before, stop_before }
import ./measurement { Measurement, Millimetres, MillimetresPerSecond }

// A straight line up to a run's distance, between two neighbouring speeds that were measured with
// its payload. It ends at the slowest that's no more than the tolerance below the run's own. After
// that it stays level, since going faster never shortens a stop.
pub data Ramp {
  start_speed: MillimetresPerSecond,
  start_distance: Millimetres,
  end_speed: MillimetresPerSecond,
  run: Measurement,
} where start_speed <= end_speed <= run.speed and start_distance <= run.distance

pub fn Ramp.up_to(
  run: Measurement,
  measurements: [Measurement],
  tolerance: MillimetresPerSecond,
) -> Ramp {
  claim result.run == run and result.follows(measurements, tolerance)

  var slower: MillimetresPerSecond? = none, end_speed = run.speed
  for row, other in measurements {
    invariant end_speed == counts_from(run, measurements[..row], tolerance)
    invariant (slower else 0)
      == speed_before(measurements[..row], run.payload, run.speed - tolerance)
    invariant (slower is none) == every earlier in measurements[..row] {
      earlier.payload != run.payload or earlier.speed >= run.speed - tolerance
    }

    if other.payload != run.payload { continue }
    if run.speed <= other.speed + tolerance {
      end_speed = min(end_speed, other.speed)
    } else {
      slower = max(slower else 0, other.speed)
    }
  }

  // Standing still isn't a measured speed, so the tolerance brings no stop down to it.
  start_speed = slower else return Ramp { start_speed: 0, start_distance: 0, end_speed, run }

  var longest: Millimetres = 0
  for row, other in measurements {
    invariant longest == longest_stop(measurements[..row], run.payload, start_speed + tolerance)

    if other.payload == run.payload and other.speed <= start_speed + tolerance {
      longest = max(longest, other.distance)
    }
  }

  // If a slower run took longer to stop, its own ramp is the higher one, and this one is level.
  Ramp { start_speed, start_distance: min(longest, run.distance), end_speed, run }
}

// Returns 0 up to the start, which is left to the slower measurements' ramps.
pub fn Ramp.distance_at(self, speed: MillimetresPerSecond) -> Millimetres {
  claim result <= @run.distance
  claim if speed >= @end_speed { result == @run.distance }

  // In between, it's the first whole millimetre that isn't below the line.
  claim if @start_speed < speed < @end_speed {
    covers_line(result, speed, self) and not covers_line(result - 1, speed, self)
  }

  exact = @exact_at(speed)
  exact.numerator.ceil_div(exact.denominator)
}

// Compares two ramps before rounding.
pub fn Ramp.outranks(self, other: Ramp, speed: MillimetresPerSecond) -> Bool {
  ours = @exact_at(speed)
  theirs = other.exact_at(speed)
  lead = i128(ours.numerator) * theirs.denominator - i128(theirs.numerator) * ours.denominator
  if lead != 0 { lead > 0 } else { @run.precedes(other.run) }
}

data Fraction { numerator: Int, denominator: Int } where numerator >= 0 and denominator > 0

fn Ramp.exact_at(self, speed: MillimetresPerSecond) -> Fraction {
  if speed >= @end_speed { return Fraction { numerator: @run.distance, denominator: 1 } }
  if speed <= @start_speed { return Fraction { numerator: 0, denominator: 1 } }
  Fraction {
    numerator: @start_distance * (@end_speed - speed) + @run.distance * (speed - @start_speed),
    denominator: @end_speed - @start_speed,
  }
}

pub proof fn ramp_never_falls(
  ramp: Ramp,
  slower: MillimetresPerSecond,
  faster: MillimetresPerSecond,
) {
  require slower <= faster

  claim ramp.distance_at(slower) <= ramp.distance_at(faster)
}

pub proof fn rounding_keeps_rank(high: Ramp, low: Ramp, speed: MillimetresPerSecond) {
  claim if high.distance_at(speed) > low.distance_at(speed) {
    high.outranks(low, speed) and not low.outranks(high, speed)
  }

  // The whole number that the low ramp rounds up to lies between the two.
  whole = low.distance_at(speed)
  if high.distance_at(speed) > whole {
    above = high.exact_at(speed)
    below = low.exact_at(speed)
    mul_monotonic(below.numerator, whole * below.denominator, above.denominator)
  }
}

// Ramps rank just as their rows should be named.
pub proof fn outranks_follows_rows(
  a: Ramp,
  b: Ramp,
  rows: [Measurement],
  tolerance: Int,
  speed: MillimetresPerSecond,
) {
  require a.follows(rows, tolerance), b.follows(rows, tolerance)

  claim a.outranks(b, speed) == is_named_before(a.run, b.run, rows, tolerance, speed)
}

pub proof fn above_ramp_covers_line(ramp: Ramp, distance: Int, speed: MillimetresPerSecond) {
  require ramp.start_speed < speed < ramp.end_speed, distance >= ramp.distance_at(speed)

  claim covers_line(distance, speed, ramp)
}

// Whether a distance at some speed is on or above the exact line between a ramp's ends.
pub spec fn covers_line(distance: Int, speed: Int, ramp: Ramp) -> Bool {
  distance * (ramp.end_speed - ramp.start_speed)
    >= ramp.start_distance * (ramp.end_speed - speed)
      + ramp.run.distance * (speed - ramp.start_speed)
}

// Whether the ramp ends where its run starts to count in full, and starts on its payload's curve
// at the next slower speed, as far as its own distance allows.
pub spec fn Ramp.follows(self, measurements: [Measurement], tolerance: Int) -> Bool {
  @end_speed == counts_from(@run, measurements, tolerance)
    and @start_speed == speed_before(measurements, @run.payload, @end_speed)
    and @start_distance
      == min(stop_before(measurements, tolerance, @run.payload, @end_speed), @run.distance)
}
