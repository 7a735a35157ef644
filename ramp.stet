// What one measurement says about the stopping distance at other speeds.

import ./curves { is_named_before, line_height, longest_stop, speed_before }
import ./measurement { Measurement, Millimetres, MillimetresPerSecond }

// A straight line up to a measurement, from the next slower speed that was measured with the same
// payload. After the measurement it stays level, since going faster never shortens a stop.
pub data Ramp { start_speed: MillimetresPerSecond, start_distance: Millimetres, run: Measurement }
  where start_speed <= run.speed and start_distance <= run.distance

// Starts from standing still if nothing slower was measured with this payload.
pub fn Ramp.up_to(run: Measurement, measurements: [Measurement]) -> Ramp {
  claim result.run == run and result.follows(measurements)

  var start_speed: MillimetresPerSecond = 0, longest: Millimetres = 0
  for other in measurements {
    if other.payload == run.payload and other.speed < run.speed {
      start_speed = max(start_speed, other.speed)
      longest = max(longest, other.distance)
    }
  }

  // If a slower run took longer to stop, its own ramp is the higher one, and this one is level.
  Ramp { start_speed, start_distance: min(longest, run.distance), run }
}

// Returns 0 up to the start, which is left to the slower measurements' ramps.
pub fn Ramp.distance_at(self, speed: MillimetresPerSecond) -> Millimetres {
  claim result <= @run.distance
  claim if speed >= @run.speed { result == @run.distance }

  // In between, it's the first whole millimetre that isn't below the line.
  claim if @start_speed < speed < @run.speed {
    covers_line(result, speed, @start_speed, @start_distance, @run)
      and not covers_line(result - 1, speed, @start_speed, @start_distance, @run)
  }

  exact = @exact_at(speed)
  exact.numerator.ceil_div(exact.denominator)
}

// Compares two ramps before rounding. A tie goes to the slower measurement and then the larger
// payload, so that the order of a table's rows never matters.
pub fn Ramp.outranks(self, other: Ramp, speed: MillimetresPerSecond) -> Bool {
  ours = @exact_at(speed)
  theirs = other.exact_at(speed)
  lead = i128(ours.numerator) * theirs.denominator - i128(theirs.numerator) * ours.denominator
  if lead != 0 { return lead > 0 }
  if @run.speed != other.run.speed { return @run.speed < other.run.speed }
  @run.payload > other.run.payload
}

data Fraction { numerator: Int, denominator: Int } where numerator >= 0 and denominator > 0

fn Ramp.exact_at(self, speed: MillimetresPerSecond) -> Fraction {
  if speed >= @run.speed { return Fraction { numerator: @run.distance, denominator: 1 } }
  if speed <= @start_speed { return Fraction { numerator: 0, denominator: 1 } }
  Fraction {
    numerator: @start_distance * (@run.speed - speed) + @run.distance * (speed - @start_speed),
    denominator: @run.speed - @start_speed,
  }
}

pub proof fn ramp_never_falls(
  ramp: Ramp,
  slower: MillimetresPerSecond,
  faster: MillimetresPerSecond,
) {
  require slower <= faster

  claim ramp.distance_at(slower) <= ramp.distance_at(faster)
}

pub proof fn rounding_keeps_rank(high: Ramp, low: Ramp, speed: MillimetresPerSecond) {
  claim if high.distance_at(speed) > low.distance_at(speed) {
    high.outranks(low, speed) and not low.outranks(high, speed)
  }

  // The whole number that the low ramp rounds up to lies between the two.
  whole = low.distance_at(speed)
  if high.distance_at(speed) > whole {
    above = high.exact_at(speed)
    below = low.exact_at(speed)
    mul_monotonic(below.numerator, whole * below.denominator, above.denominator)
  }
}

// Ramps rank just as their rows should be named.
pub proof fn outranks_follows_rows(
  a: Ramp,
  b: Ramp,
  rows: [Measurement],
  speed: MillimetresPerSecond,
) {
  require a.follows(rows), b.follows(rows)

  claim a.outranks(b, speed) == is_named_before(a.run, b.run, rows, speed)
}

pub proof fn above_ramp_covers_line(ramp: Ramp, distance: Int, speed: MillimetresPerSecond) {
  require ramp.start_speed < speed < ramp.run.speed, distance >= ramp.distance_at(speed)

  claim covers_line(distance, speed, ramp.start_speed, ramp.start_distance, ramp.run)
}

// Whether a distance at some speed is on or above the exact line from a start to a measurement.
pub spec fn covers_line(
  distance: Int,
  speed: Int,
  start_speed: Int,
  start_distance: Int,
  end: Measurement,
) -> Bool {
  distance * (end.speed - start_speed)
    >= start_distance * (end.speed - speed) + end.distance * (speed - start_speed)
}

// Whether the ramp starts at the next slower speed that was measured with its payload, and at the
// longest of the slower runs, as far as its own distance allows.
pub spec fn Ramp.follows(self, measurements: [Measurement]) -> Bool {
  @start_speed == speed_before(measurements, @run.payload, @run.speed)
    and @start_distance
      == min(longest_stop(measurements, @run.payload, @run.speed - 1), @run.distance)
}
