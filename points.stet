// A table's distances or its times, laid out for the two scans that each row's ramp needs.

import ./loading { in_scan_order }
import ./measurement { Amount, Measurement, MillimetresPerSecond, Quantity }
import ./specs/curves { counts_from, longest_stop, speed_before }
import ./specs/tables { is_timed, same_rows }

// It's smaller than a row, so a large table stays in the cache.
data Point { speed: u32, amount: u32, payload: Int }

pub type Points {
  pub readonly quantity: Quantity,
  sorted: List<Point>,
  // The row behind each point. Only proofs can read this, and it isn't stored.
  pub readonly rows: ProofOnly<List<Measurement>>,
}
  claim @quantity == :distance or is_timed(@rows)
  claim @sorted.size == @rows.size
  claim every row, point in @sorted { point == point_of(@quantity, @rows[row]) }

pub fn Points.new(quantity: Quantity, measurements: [Measurement]) -> Points {
  proved require quantity == :distance or is_timed(measurements)

  claim result.quantity == quantity and same_rows(result.rows, measurements)

  rows = in_scan_order(measurements)
  Points { quantity, sorted: rows.map(run => point_of(quantity, run)), rows: proof_only(rows) }
}

fn point_of(quantity: Quantity, run: Measurement) -> Point {
  proved require quantity == :distance or run.time is not none

  Point { speed: u32(run.speed), amount: u32(run.amount(quantity)), payload: run.payload }
}

// Two neighbouring speeds that were measured with one payload. There's no start below its slowest.
pub data Stretch { start: MillimetresPerSecond?, end: MillimetresPerSecond }

// Returns the stretch that ends at the slowest speed within the tolerance of a run's own.
pub fn Points.stretch_for(self, run: Measurement, tolerance: MillimetresPerSecond) -> Stretch {
  claim result.end == counts_from(run, @rows, tolerance)
  claim (result.start else 0) == speed_before(@rows, run.payload, run.speed - tolerance)
  claim (result.start is none) == has_none_below(@rows, run.payload, run.speed - tolerance)

  var start: MillimetresPerSecond? = none, end = run.speed
  for row, other in @sorted {
    // The claims hold of the rows so far. Saying so spares a user's release the search for that.
    invariant end == counts_from(run, @rows[..row], tolerance)
      and (start else 0) == speed_before(@rows[..row], run.payload, run.speed - tolerance)
      and (start is none) == has_none_below(@rows[..row], run.payload, run.speed - tolerance)

    if other.payload != run.payload { continue }
    if run.speed <= Int(other.speed) + tolerance {
      end = min(end, other.speed)
    } else {
      start = max(start else 0, other.speed)
    }
  }

  Stretch { start, end }
}

spec fn has_none_below(rows: [Measurement], payload: Int, speed: Int) -> Bool {
  every run in rows { run.payload != payload or run.speed >= speed }
}

// Returns a payload's longest stop from this speed or a lower one, or 0.
pub fn Points.longest_up_to(self, payload: Int, speed: Int) -> Amount {
  claim result == longest_stop(@quantity, @rows, payload, speed)

  var longest: Amount = 0
  for row, other in @sorted {
    // As in `stretch_for`, this spares a user's release a search.
    invariant longest == longest_stop(@quantity, @rows[..row], payload, speed)

    if other.payload == payload and other.speed <= speed { longest = max(longest, other.amount) }
  }

  longest
}
