// The upper envelope of a stopping-distance table: at each speed, the highest of its ramps. The
// stopping time is built in the same way, from ramps of its own.
//
// Each payload is interpolated by itself. If the rows were merged first, a light load's short stop
// would pull the line down between two measurements of a heavy one.

import ./loading { check_table, first_untimed }
import ./measurement {
  Amount, Measurement, Millimetres, MillimetresPerSecond, Milliseconds, Quantity, TableError,
}
import ./ramp { Ramp, ramp_never_falls, ramps_for, rounding_keeps_rank }
import ./specs/tables {
  is_first_impossible, is_first_untimed, is_last, is_possible, is_timed, reaches,
}

pub type Envelope {
  pub readonly measurements: List<Measurement>,
  // How much faster a stop may have been made, and still count at a speed that was measured.
  pub readonly tolerance: MillimetresPerSecond,
  internal readonly distance_ramps: List<Ramp>,
  // The first row that lacks a time. If there is one, the table has no ramps of time.
  internal readonly untimed: Measurement?,
  internal readonly time_ramps: List<Ramp>,
  // The fastest run of the payload whose measurements end first. The envelope ends there too.
  pub readonly last: Measurement,
}
  claim @last.speed > 0 and is_last(@last, @measurements)
  claim every run in @measurements { is_possible(run) }
  claim @distance_ramps.size == @measurements.size
  claim every row, ramp in @distance_ramps {
    ramp.run == @measurements[row] and ramp.follows(:distance, @measurements, @tolerance)
  }
  claim (@untimed is none) == is_timed(@measurements)
  claim if @untimed is some(run) { is_first_untimed(run, @measurements) }
  claim @time_ramps.size == if @untimed is none { @measurements.size } else { 0 }
  claim every row, ramp in @time_ramps {
    ramp.run == @measurements[row] and ramp.follows(:time, @measurements, @tolerance)
  }

// The rows may be in any order, and may repeat a speed. It takes time quadratic in their number.
// The tolerance should be the widest spread of speeds among one run's repeats.
pub fn Envelope.new(measurements: [Measurement], tolerance: MillimetresPerSecond) -> Envelope
    fails TableError {
  claim if succeeds {
    result.measurements == measurements and result.tolerance == tolerance
  }

  claim succeeds
    == (measurements.size > 0
      and reaches(measurements, 1)
      and every run in measurements { is_possible(run) })
  claim (fails :empty) == measurements.is_empty()
  claim if fails :never_moved(payload) {
    (any run in measurements { run.payload == payload and is_last(run, measurements) })
      and every run in measurements { run.payload != payload or run.speed == 0 }
  }

  claim if fails :impossible_row(run) {
    reaches(measurements, 1) and is_first_impossible(run, measurements)
  }

  last = check_table(measurements)
  distance_ramps = ramps_for(:distance, measurements, tolerance)
  untimed = first_untimed(measurements)
  time_ramps: List<Ramp> = if untimed is none {
    ramps_for(:time, measurements, tolerance)
  } else {
    []
  }

  Envelope { measurements: copy measurements, tolerance, distance_ramps, untimed, time_ramps, last }
}

// Returns none above the speed of `last`, where some payload's stopping distance isn't known.
pub fn Envelope.stopping_distance(self, speed: MillimetresPerSecond) -> Millimetres? {
  claim (result is not none) == reaches(@measurements, speed)

  if speed > @last.speed { none } else { @highest_at(:distance, speed).amount_at(speed) }
}

// Returns none above the speed of `last` too, and at every speed if any row lacks a time.
pub fn Envelope.stopping_time(self, speed: MillimetresPerSecond) -> Milliseconds? {
  claim (result is not none) == (reaches(@measurements, speed) and is_timed(@measurements))

  if speed > @last.speed or @untimed is not none { return none }
  @highest_at(:time, speed).amount_at(speed)
}

internal fn Envelope.ramps_of(self, quantity: Quantity) -> [Ramp] {
  if quantity == :distance { @distance_ramps } else { @time_ramps }
}

// Returns the ramp that sets the stopping distance, or the stopping time, at a speed.
internal fn Envelope.highest_at(self, quantity: Quantity, speed: MillimetresPerSecond) -> Ramp {
  proved require @knows(quantity)

  claim @ramps_of(quantity).has(result)
  claim every ramp in @ramps_of(quantity) { ramp.amount_at(speed) <= result.amount_at(speed) }
  claim every ramp in @ramps_of(quantity) { not ramp.outranks(result, speed) }

  ramps = @ramps_of(quantity)
  var highest = ramps[0], longest = highest.amount_at(speed)
  for row, ramp in ramps {
    invariant longest == highest.amount_at(speed)
    invariant every earlier in ramps[..row] { not earlier.outranks(highest, speed) }

    // Comparing the rounded amounts first never goes against the exact rank.
    proof rounding_keeps_rank(ramp, highest, speed)
    proof rounding_keeps_rank(highest, ramp, speed)
    amount = ramp.amount_at(speed)
    if amount > longest or (amount == longest and ramp.outranks(highest, speed)) {
      highest = ramp
      longest = amount
    }
  }

  highest
}

// Neither the stopping distance nor the stopping time ever decreases as speed rises.
pub proof fn envelope_never_falls(
  quantity: Quantity,
  envelope: Envelope,
  slower: MillimetresPerSecond,
  faster: MillimetresPerSecond,
) {
  require slower <= faster

  claim if envelope.stopping(quantity, faster) is some(far) {
    envelope.stopping(quantity, slower) is some(near) and near <= far
  }

  if envelope.knows(quantity) {
    ramp_never_falls(envelope.highest_at(quantity, slower), slower, faster)
  }
}

// Lets one claim cover both of the public calls.
internal spec fn Envelope.stopping(
  self,
  quantity: Quantity,
  speed: MillimetresPerSecond,
) -> Amount? {
  if quantity == :distance { @stopping_distance(speed) } else { @stopping_time(speed) }
}

internal spec fn Envelope.knows(self, quantity: Quantity) -> Bool {
  quantity == :distance or is_timed(@measurements)
}
