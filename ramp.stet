// What one measurement says about the stopping distance, or the stopping time, at other speeds.

import ./measurement { Amount, Measurement, MillimetresPerSecond, Quantity }
import ./points { Points }
import ./specs/curves { counts_from, is_named_before, measured, speed_before, stop_before }
import ./specs/tables { is_timed, same_rows }

// A straight line up to a run's distance or time, between two neighbouring speeds that were
// measured with its payload. It ends at the slowest that's no more than the tolerance below the
// run's own. After that it stays level, since going faster never shortens a stop.
pub data Ramp {
  start_speed: MillimetresPerSecond,
  start_amount: Amount,
  end_speed: MillimetresPerSecond,
  end_amount: Amount,
  run: Measurement,
} where start_speed <= end_speed <= run.speed and start_amount <= end_amount

// Returns a ramp for each row. It takes time quadratic in their number.
pub fn ramps_for(
  quantity: Quantity,
  measurements: [Measurement],
  tolerance: MillimetresPerSecond,
) -> List<Ramp> {
  proved require quantity == :distance or is_timed(measurements)

  claim result.size == measurements.size
  claim every row, ramp in result {
    ramp.run == measurements[row] and ramp.follows(quantity, measurements, tolerance)
  }

  // Each ramp scans every point. They're sorted because that makes the scans far faster, and it
  // changes no ramp.
  points = Points.new(quantity, measurements)
  measurements.map(run => {
    ramp = Ramp.up_to(run, points, tolerance)

    // Without this step the search is long, and in some users' programs it reaches its limit.
    proof follows_in_any_order(quantity, ramp, points.rows, measurements, tolerance)
    ramp
  })
}

proof fn follows_in_any_order(
  quantity: Quantity,
  ramp: Ramp,
  a: [Measurement],
  b: [Measurement],
  tolerance: Int,
) {
  require same_rows(a, b), ramp.follows(quantity, a, tolerance)

  claim ramp.follows(quantity, b, tolerance)
}

fn Ramp.up_to(run: Measurement, points: Points, tolerance: MillimetresPerSecond) -> Ramp {
  proved require points.quantity == :distance or run.time is not none

  claim result.run == run and result.follows(points.quantity, points.rows, tolerance)

  stretch = points.stretch_for(run, tolerance)
  start_speed = stretch.start else 0
  end_amount = run.amount(points.quantity)

  // Brakes take time to bite at any speed, so a time never rises from standing still.
  if points.quantity == :time and start_speed == 0 { return Ramp.level(run, end_amount) }

  // Standing still isn't a measured speed, so the tolerance brings no stop down to it.
  curve_at_start =
    stretch.start.map(speed => points.longest_up_to(run.payload, speed + tolerance)) else 0

  // If a slower run took longer to stop, its own ramp is the higher one, and this one is level.
  start_amount = min(curve_at_start, end_amount)
  Ramp { start_speed, start_amount, end_speed: stretch.end, end_amount, run }
}

// Returns a ramp that has its full amount at every speed, even 0.
fn Ramp.level(run: Measurement, amount: Amount) -> Ramp {
  Ramp { start_speed: 0, start_amount: amount, end_speed: 0, end_amount: amount, run }
}

// Returns 0 up to the start, which is left to the slower measurements' ramps.
pub fn Ramp.amount_at(self, speed: MillimetresPerSecond) -> Amount {
  claim result <= @end_amount
  claim if speed >= @end_speed { result == @end_amount }

  // In between, it's the first whole number that isn't below the line.
  claim if @start_speed < speed < @end_speed {
    covers_line(result, speed, self) and not covers_line(result - 1, speed, self)
  }

  exact = @exact_at(speed)
  exact.numerator.ceil_div(exact.denominator)
}

// Compares two ramps before rounding.
pub fn Ramp.outranks(self, other: Ramp, speed: MillimetresPerSecond) -> Bool {
  ours = @exact_at(speed)
  theirs = other.exact_at(speed)
  lead = i128(ours.numerator) * theirs.denominator - i128(theirs.numerator) * ours.denominator
  if lead != 0 { lead > 0 } else { @run.is_named_ahead_of(other.run) }
}

data Fraction { numerator: Int, denominator: Int } where numerator >= 0 and denominator > 0

fn Ramp.exact_at(self, speed: MillimetresPerSecond) -> Fraction {
  if speed >= @end_speed { return Fraction { numerator: @end_amount, denominator: 1 } }
  if speed <= @start_speed { return Fraction { numerator: 0, denominator: 1 } }
  Fraction {
    numerator: @start_amount * (@end_speed - speed) + @end_amount * (speed - @start_speed),
    denominator: @end_speed - @start_speed,
  }
}

pub proof fn ramp_never_falls(
  ramp: Ramp,
  slower: MillimetresPerSecond,
  faster: MillimetresPerSecond,
) {
  require slower <= faster

  claim ramp.amount_at(slower) <= ramp.amount_at(faster)
}

pub proof fn rounding_keeps_rank(high: Ramp, low: Ramp, speed: MillimetresPerSecond) {
  claim if high.amount_at(speed) > low.amount_at(speed) {
    high.outranks(low, speed) and not low.outranks(high, speed)
  }

  // The whole number that the low ramp rounds up to lies between the two.
  whole = low.amount_at(speed)
  if high.amount_at(speed) > whole {
    above = high.exact_at(speed)
    below = low.exact_at(speed)
    mul_monotonic(below.numerator, whole * below.denominator, above.denominator)
  }
}

// Ramps rank just as their rows should be named.
pub proof fn outranks_follows_rows(
  quantity: Quantity,
  a: Ramp,
  b: Ramp,
  rows: [Measurement],
  tolerance: Int,
  speed: MillimetresPerSecond,
) {
  require a.follows(quantity, rows, tolerance), b.follows(quantity, rows, tolerance)

  claim a.outranks(b, speed) == is_named_before(quantity, a.run, b.run, rows, tolerance, speed)
}

pub proof fn above_ramp_covers_line(ramp: Ramp, amount: Int, speed: MillimetresPerSecond) {
  require ramp.start_speed < speed < ramp.end_speed, amount >= ramp.amount_at(speed)

  claim covers_line(amount, speed, ramp)
}

// Whether an amount at some speed is on or above the exact line between a ramp's ends.
pub spec fn covers_line(amount: Int, speed: Int, ramp: Ramp) -> Bool {
  amount * (ramp.end_speed - ramp.start_speed)
    >= ramp.start_amount * (ramp.end_speed - speed) + ramp.end_amount * (speed - ramp.start_speed)
}

// Whether the ramp ends where its run starts to count in full, and starts on its payload's curve
// at the next slower speed, as far as its own amount allows. A time that would start at 0 mm/s is
// full from there.
pub spec fn Ramp.follows(
  self,
  quantity: Quantity,
  measurements: [Measurement],
  tolerance: Int,
) -> Bool {
  to = counts_from(@run, measurements, tolerance)
  @end_amount == measured(quantity, @run)
    and @start_speed == speed_before(measurements, @run.payload, to)
    and if quantity == :time and @start_speed == 0 {
      @end_speed == 0
    } else {
      @end_speed == to
        and @start_amount
          == min(stop_before(quantity, measurements, tolerance, @run.payload, to), @end_amount)
    }
}
