// What a table's rows say as a whole: whether it loads, where it ends, and which row to name. Only
// claims use this file, and it calls none of the package's code, so that one slip can't change
// both.

import ../measurement { Measurement }

pub spec fn same_rows(a: [Measurement], b: [Measurement]) -> Bool {
  (every run in a { b.has(run) }) and every run in b { a.has(run) }
}

pub spec fn is_timed(rows: [Measurement]) -> Bool {
  every run in rows { run.time is not none }
}

// Whether a machine that kept its full speed for a run's whole time would get into the last
// millimetre of its stop. That isn't asked of a run at rest, or with no time.
pub spec fn is_possible(run: Measurement) -> Bool {
  if run.speed > 0 and run.time is some(ms) {
    run.speed * ms > 1000 * (run.distance - 1)
  } else {
    true
  }
}

// Whether a run is the one to name for an impossible row.
pub spec fn is_first_impossible(run: Measurement, rows: [Measurement]) -> Bool {
  rows.has(run)
    and not is_possible(run)
    and every other in rows { is_possible(other) or not is_first_on_a_tie(other, run) }
}

// Whether a run is the one to name for a missing time.
pub spec fn is_first_untimed(run: Measurement, rows: [Measurement]) -> Bool {
  rows.has(run)
    and run.time is none
    and every other in rows { other.time is not none or not is_first_on_a_tie(other, run) }
}

// A tie goes to the run that was recorded as slower, then the larger payload, the longer stop and
// the longer time.
pub spec fn is_first_on_a_tie(run: Measurement, other: Measurement) -> Bool {
  (other.speed, run.payload, run.distance, time_rank(run))
    > (run.speed, other.payload, other.distance, time_rank(other))
}

// On a tie, no time counts as shorter than any.
pub spec fn time_rank(run: Measurement) -> Int {
  if run.time is some(ms) { ms } else { -1 }
}

// Whether every payload in the table was measured at this speed or a higher one.
pub spec fn reaches(measurements: [Measurement], speed: Int) -> Bool {
  every run in measurements {
    any other in measurements { other.payload == run.payload and other.speed >= speed }
  }
}

pub spec fn is_fastest(run: Measurement, measurements: [Measurement]) -> Bool {
  every other in measurements { other.payload != run.payload or other.speed <= run.speed }
}

// Whether a run ends the table. If several do, it has to be the longest stop, then the larger
// payload, and then the longer time.
pub spec fn is_last(run: Measurement, measurements: [Measurement]) -> Bool {
  measurements.has(run)
    and is_fastest(run, measurements)
    and reaches(measurements, run.speed)
    and every other in measurements {
      if other.speed == run.speed and is_fastest(other, measurements) {
        other.distance < run.distance
          or (other.distance == run.distance and other.payload < run.payload)
          or (other.distance == run.distance
            and other.payload == run.payload
            and time_rank(other) <= time_rank(run))
      }
    }
}

pub proof fn last_in_any_order(last: Measurement, a: [Measurement], b: [Measurement]) {
  require same_rows(a, b), is_last(last, a)

  claim is_last(last, b)
}
