// Neither the order of a table's rows nor a row that's given twice changes an answer. Like
// proved.stet, this file is only here for its proofs.

must be proved

import ./curves {
  clears_curve_to, is_blocking, is_named_before, line_height, longest_stop, same_runs_same_curve,
  speed_before,
}
import ./envelope { highest_is_blocking, is_last }
import ./proved { is_the_highest_curve }
import ./speedcap { Conditions, Envelope, Measurement, MillimetresPerSecond, fastest_allowed }

spec fn same_rows(a: [Measurement], b: [Measurement]) -> Bool {
  (every run in a { b.has(run) }) and every run in b { a.has(run) }
}

pub proof fn same_rejection(a: [Measurement], b: [Measurement], tolerance: MillimetresPerSecond) {
  require same_rows(a, b)

  claim if Envelope.new(a, tolerance) fails :empty { Envelope.new(b, tolerance) fails :empty }
  claim if Envelope.new(a, tolerance) fails :never_moved(payload) {
    Envelope.new(b, tolerance) fails :never_moved(payload)
  }
}

pub proof fn same_envelope(a: Envelope, b: Envelope, speed: MillimetresPerSecond) {
  require same_rows(a.measurements, b.measurements)

  claim a.last == b.last
  claim a.stopping_distance(speed) == b.stopping_distance(speed)

  same_last(a.last, b.last, a.measurements, b.measurements)

  // Neither is higher than the other.
  is_never_higher(a, b, speed)
  is_never_higher(b, a, speed)
}

pub proof fn same_answer(a: Envelope, b: Envelope, conditions: Conditions) {
  require same_rows(a.measurements, b.measurements)

  claim match fastest_allowed(a, conditions) {
    :granted(cap) => fastest_allowed(b, conditions) is :granted(other)
      and other.speed() == cap.speed()
      and other.limit() == cap.limit()
    :refused(refusal) => fastest_allowed(b, conditions) is :refused(other) and other == refusal
  }

  speed = fastest_allowed(a, conditions).allowed_speed()
  other_speed = fastest_allowed(b, conditions).allowed_speed()
  same_envelope(a, b, speed)
  same_envelope(a, b, other_speed)
  prove speed == other_speed
  if speed < a.last.speed {
    same_envelope(a, b, speed + 1)

    // Both tables name a blocking row, and there is only one.
    highest_is_blocking(a, speed + 1)
    highest_is_blocking(b, speed + 1)
    same_blocking_row(
      a.highest_at(speed + 1).run,
      b.highest_at(speed + 1).run,
      a.measurements,
      b.measurements,
      speed + 1,
    )
  }
}

proof fn same_last(ours: Measurement, theirs: Measurement, a: [Measurement], b: [Measurement]) {
  require same_rows(a, b), is_last(ours, a), is_last(theirs, b)

  claim ours == theirs
}

proof fn is_never_higher(a: Envelope, b: Envelope, speed: MillimetresPerSecond) {
  require same_rows(a.measurements, b.measurements)

  claim if a.stopping_distance(speed) is some(ours) and b.stopping_distance(speed) is some(theirs) {
    ours <= theirs
  }

  if a.stopping_distance(speed) is some(ours) and b.stopping_distance(speed) is some(theirs) {
    is_the_highest_curve(a, speed)
    prove every run in a.measurements { clears_curve_to(run, theirs, a.measurements, speed) } by {
      same_runs_same_curve(run, theirs, a.measurements, b.measurements, speed)
    }
  }
}

// The rule for naming a row leaves no choice.
proof fn same_blocking_row(
  ours: Measurement,
  theirs: Measurement,
  a: [Measurement],
  b: [Measurement],
  speed: Int,
) {
  require same_rows(a, b), speed > 0, is_blocking(ours, a, speed), is_blocking(theirs, b, speed)

  claim ours == theirs

  same_line(ours, a, b, speed)
  same_line(theirs, a, b, speed)
  prove not is_named_before(ours, theirs, b, speed) and not is_named_before(theirs, ours, a, speed)

  // Neither is named before the other, so they're repeats, and only their distances could differ.
  prove ours.speed == theirs.speed and ours.payload == theirs.payload
  has_started(ours, a, speed)
  longer_repeat_is_named(ours, theirs, a, speed)
  longer_repeat_is_named(theirs, ours, a, speed)
}

proof fn same_line(run: Measurement, a: [Measurement], b: [Measurement], speed: Int) {
  require same_rows(a, b)

  claim line_height(run, a, speed) == line_height(run, b, speed)
}

// A run whose line is yet to start is never named, since its payload's slower run would be.
proof fn has_started(run: Measurement, rows: [Measurement], speed: Int) {
  require speed > 0, is_blocking(run, rows, speed)

  claim speed_before(rows, run.payload, run.speed) < speed
}

proof fn longer_repeat_is_named(
  long: Measurement,
  short: Measurement,
  rows: [Measurement],
  speed: Int,
) {
  require long.speed == short.speed, long.payload == short.payload
  require speed_before(rows, long.payload, long.speed) < speed

  claim if long.distance > short.distance { is_named_before(long, short, rows, speed) }

  from = speed_before(rows, long.payload, long.speed)
  slower = longest_stop(rows, long.payload, long.speed - 1)
  if long.distance > short.distance {
    if speed < long.speed {
      mul_monotonic(min(slower, short.distance), min(slower, long.distance), long.speed - speed)
      mul_monotonic(short.distance + 1, long.distance, speed - from)
    }

    prove line_height(long, rows, speed).numerator > line_height(short, rows, speed).numerator
  }
}
