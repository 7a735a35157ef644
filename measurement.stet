// The package's units, one row of a stopping-distance table, and why a table can be rejected.
//
// This module is public because an alias of a private module's type can't be exported to Python,
// Rust, Go, Swift or Kotlin. Stet callers get all of it from speedcap.stet.

pub module

// Far beyond any machine, and small enough that the product of two values fits in an Int.
internal const max_value = 1_000_000_000

pub type Millimetres = Int where 0 <= it <= max_value
pub type MillimetresPerSecond = Int where 0 <= it <= max_value
pub type Milliseconds = Int where 0 <= it <= max_value

// How far a machine travelled after a stop command, and for how long.
pub data Measurement {
  speed: MillimetresPerSecond,
  // In any unit. It only says which measurements were made with the same load.
  payload: Int,
  distance: Millimetres,
  // From the stop command to standstill.
  time: Milliseconds? = none,
}

Measurement is Shown {
  fn text(self) -> Text {
    stop = if @time is some(ms) { "{@distance} mm in {ms} ms" } else { "{@distance} mm" }
    "{stop} from {@speed} mm/s with payload {@payload}"
  }
}

// Whether the stop is further than the machine would go in its time without braking at all.
internal fn Measurement.is_impossible(self) -> Bool {
  @speed > 0 and @time is some(ms) and @distance > (@speed * ms).ceil_div(1000)
}

// What a curve is drawn through.
internal type Quantity = distance | time

// Millimetres of distance, or milliseconds of time.
internal type Amount = Int where 0 <= it <= max_value

internal fn Measurement.amount(self, quantity: Quantity) -> Amount {
  proved require quantity == :distance or @time is not none

  match quantity {
    :distance => @distance
    :time => @time else panic("times are only drawn for a table that has them all")
  }
}

// These two orders break ties, so that a row's place in its table never matters.

// For rows whose lines tie, that lack a time or that are impossible. The slower is named, and then
// the larger payload, the longer stop and the longer time.
internal fn Measurement.is_named_ahead_of(self, other: Measurement) -> Bool {
  if @speed != other.speed { return @speed < other.speed }
  if @payload != other.payload { return @payload > other.payload }
  if @distance != other.distance { return @distance > other.distance }

  // No time counts as shortest.
  ours = @time else return false
  theirs = other.time else return true
  ours > theirs
}

// For rows that would end the table at the same speed. Here the longer stop counts before the
// payload does.
internal fn Measurement.ends_table_in_place_of(self, other: Measurement) -> Bool {
  if @speed != other.speed { return false }
  if @distance != other.distance { @distance > other.distance } else { @is_named_ahead_of(other) }
}

// Why a table can't be loaded.
pub type TableError = empty | never_moved(Int) | impossible_row(Measurement)

TableError is Shown {
  fn text(self) -> Text {
    match self {
      :empty => "the table has no measurements"
      :never_moved(payload) => "payload {payload} was only measured at 0 mm/s"
      :impossible_row(run) =>
        "the stop of {run} is impossible, since its distance is more than its speed times its time"
    }
  }
}
