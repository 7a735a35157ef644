// What loading works out from a table as a whole: whether to reject it, where it ends, and which
// row lacks a time.

import ./measurement { Measurement, TableError }
import ./specs/tables { is_fastest, is_first_on_a_tie, is_last, last_in_any_order, time_rank }

// Rejects a table that can't be loaded, and otherwise returns the row that ends it.
pub fn check_table(measurements: [Measurement]) -> Measurement fails TableError {
  last = find_last(measurements) else fail :empty
  if last.speed == 0 { fail :never_moved(last.payload) }
  if first_to_name(measurements.filter(run => run.is_impossible())) is some(run) {
    fail :impossible_row(run)
  }

  last
}

// Returns the row to name for a missing time, or none if every row has one.
pub fn first_untimed(measurements: [Measurement]) -> Measurement? {
  first_to_name(measurements.filter(run => run.time is none))
}

// Returns the row that is named ahead of all the others.
fn first_to_name(measurements: [Measurement]) -> Measurement? {
  claim (result is none) == measurements.is_empty()
  claim if result is some(run) {
    measurements.has(run) and every other in measurements { not is_first_on_a_tie(other, run) }
  }

  var first = try measurements.first()
  for run in measurements {
    if run.is_named_ahead_of(first) { first = run }
  }

  first
}

// Returns the fastest run of the payload whose measurements end first.
fn find_last(measurements: [Measurement]) -> Measurement? {
  claim (result is none) == measurements.is_empty()
  claim if result is some(last) { is_last(last, measurements) }

  rows = in_scan_order(measurements)
  var last = fastest_like(try rows.first(), rows)
  for row, run in rows {
    invariant rows.has(last) and is_fastest(last, rows)
    invariant every earlier in rows[..row] { ends_no_later(last, earlier.payload, rows) }

    // Every run of a payload has the same fastest one.
    if row > 0 and run.payload == rows[row - 1].payload { continue }
    fastest = fastest_like(run, rows)
    if fastest.speed < last.speed or fastest.ends_table_in_place_of(last) { last = fastest }
  }

  proof last_in_any_order(last, rows, measurements)
  last
}

// Whether a payload reaches this run's speed, and has no run that would end the table in its place.
spec fn ends_no_later(last: Measurement, payload: Int, rows: [Measurement]) -> Bool {
  (any other in rows { other.payload == payload and other.speed >= last.speed })
    and every other in rows {
      if other.payload == payload and is_fastest(other, rows) {
        not other.ends_table_in_place_of(last)
      }
    }
}

// Returns the fastest run that has the same payload as this one.
fn fastest_like(run: Measurement, measurements: [Measurement]) -> Measurement {
  claim result == run or measurements.has(result)
  claim result.payload == run.payload and is_fastest(result, measurements)
  claim every other in measurements {
    if other.payload == run.payload and other.speed == result.speed {
      other.distance < result.distance
        or (other.distance == result.distance and time_rank(other) <= time_rank(result))
    }
  }

  var fastest = run
  for other in measurements {
    if other.payload != run.payload { continue }
    if other.speed > fastest.speed or other.ends_table_in_place_of(fastest) { fastest = other }
  }

  fastest
}

// Loading scans the whole table for each row. In this order the processor can predict those scans'
// branches, and in no order they take about eight times as long.
pub fn in_scan_order(measurements: [Measurement]) -> List<Measurement> {
  claim every run in result { measurements.has(run) }
  claim every run in measurements { result.has(run) }

  measurements.sorted_by(run => (run.payload, run.speed))
}
