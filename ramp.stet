// What one measurement says about the stopping distance at other speeds.

import ./curves { is_named_before, line_height, longest_stop, speed_before }
import ./measurement { Measurement, Millimetres, MillimetresPerSecond }

// A straight line up to a measurement, from the next slower speed that was measured with the same
// payload. After the measurement it stays level, since going faster never shortens a stop.
pub data Ramp { start_speed: MillimetresPerSecond, start_distance: Millimetres, end: Measurement }
  where start_speed <= end.speed and start_distance <= end.distance

// Starts from standing still if nothing slower was measured with this payload.
pub fn Ramp.up_to(end: Measurement, measurements: [Measurement]) -> Ramp {
  claim result.end == end and result.follows(measurements)

  var start_speed: MillimetresPerSecond = 0, longest: Millimetres = 0
  for other in measurements {
    if other.payload == end.payload and other.speed < end.speed {
      start_speed = max(start_speed, other.speed)
      longest = max(longest, other.distance)
    }
  }

  // If a slower run took longer to stop, its own ramp is the higher one, and this one is level.
  Ramp { start_speed, start_distance: min(longest, end.distance), end }
}

// Returns 0 up to the start, which is left to the slower measurements' ramps.
pub fn Ramp.distance_at(self, speed: MillimetresPerSecond) -> Millimetres {
  claim result <= @end.distance
  claim if speed >= @end.speed { result == @end.distance }

  // In between, it's the first whole millimetre that isn't below the line.
  claim if @start_speed < speed < @end.speed {
    covers_line(result, speed, @start_speed, @start_distance, @end)
      and not covers_line(result - 1, speed, @start_speed, @start_distance, @end)
  }

  exact = @exact_at(speed)
  exact.numerator.ceil_div(exact.denominator)
}

// Compares two ramps before rounding. A tie goes to the slower measurement and then the larger
// payload, so that the order of a table's rows never matters.
pub fn Ramp.outranks(self, other: Ramp, speed: MillimetresPerSecond) -> Bool {
  ours = @exact_at(speed)
  theirs = other.exact_at(speed)
  lead = i128(ours.numerator) * theirs.denominator - i128(theirs.numerator) * ours.denominator
  if lead != 0 { return lead > 0 }
  if @end.speed != other.end.speed { return @end.speed < other.end.speed }
  @end.payload > other.end.payload
}

data Fraction { numerator: Int, denominator: Int } where numerator >= 0 and denominator > 0

fn Ramp.exact_at(self, speed: MillimetresPerSecond) -> Fraction {
  if speed >= @end.speed { return Fraction { numerator: @end.distance, denominator: 1 } }
  if speed <= @start_speed { return Fraction { numerator: 0, denominator: 1 } }
  Fraction {
    numerator: @start_distance * (@end.speed - speed) + @end.distance * (speed - @start_speed),
    denominator: @end.speed - @start_speed,
  }
}

pub proof fn ramp_never_falls(
  ramp: Ramp,
  slower: MillimetresPerSecond,
  faster: MillimetresPerSecond,
) {
  require slower <= faster

  claim ramp.distance_at(slower) <= ramp.distance_at(faster)
}

pub proof fn rounding_keeps_rank(high: Ramp, low: Ramp, speed: MillimetresPerSecond) {
  claim if high.distance_at(speed) > low.distance_at(speed) {
    high.outranks(low, speed) and not low.outranks(high, speed)
  }

  // The whole number that the low ramp rounds up to lies between the two.
  whole = low.distance_at(speed)
  if high.distance_at(speed) > whole {
    above = high.exact_at(speed)
    below = low.exact_at(speed)
    mul_monotonic(below.numerator, whole * below.denominator, above.denominator)
  }
}

// Ramps rank just as their rows should be named.
pub proof fn outranks_follows_rows(
  a: Ramp,
  b: Ramp,
  rows: [Measurement],
  speed: MillimetresPerSecond,
) {
  require a.follows(rows), b.follows(rows)

  claim a.outranks(b, speed) == is_named_before(a.end, b.end, rows, speed)
}

pub proof fn above_ramp_covers_line(ramp: Ramp, distance: Int, speed: MillimetresPerSecond) {
  require ramp.start_speed < speed < ramp.end.speed, distance >= ramp.distance_at(speed)

  claim covers_line(distance, speed, ramp.start_speed, ramp.start_distance, ramp.end)
}

// Whether a distance at some speed is on or above the exact line from a start to a measurement.
pub spec fn covers_line(
  distance: Int,
  speed: Int,
  start_speed: Int,
  start_distance: Int,
  end: Measurement,
) -> Bool {
  distance * (end.speed - start_speed)
    >= start_distance * (end.speed - speed) + end.distance * (speed - start_speed)
}

// Whether the ramp starts at the next slower speed that was measured with its payload, and at the
// longest of the slower runs, as far as its own distance allows.
pub spec fn Ramp.follows(self, measurements: [Measurement]) -> Bool {
  @start_speed == speed_before(measurements, @end.payload, @end.speed)
    and @start_distance
      == min(longest_stop(measurements, @end.payload, @end.speed - 1), @end.distance)
}
