// The package's units, one row of a stopping-distance table, and why a table can be rejected.
//
// This module is public because an alias of a private module's type can't be exported to Python,
// Rust, Go, Swift or Kotlin. Stet callers get all of it from speedcap.stet.

pub module

// Far beyond any machine, and small enough that the product of two values fits in an Int.
const max_value = 1_000_000_000

pub type Millimetres = Int where 0 <= it <= max_value
pub type MillimetresPerSecond = Int where 0 <= it <= max_value
pub type Milliseconds = Int where 0 <= it <= max_value

// How far a machine travelled after a stop command.
pub data Measurement {
  speed: MillimetresPerSecond,
  // In any unit. It only says which measurements were made with the same load.
  payload: Int,
  distance: Millimetres,
}

Measurement is Shown {
  fn text(self) -> Text { "{@distance} mm from {@speed} mm/s with payload {@payload}" }
}

// Why a table can't give a cap at any separation.
pub type TableError = empty | never_moved(Int)

TableError is Shown {
  fn text(self) -> Text {
    match self {
      :empty => "the table has no measurements"
      :never_moved(payload) => "payload {payload} was only measured at 0 mm/s"
    }
  }
}
