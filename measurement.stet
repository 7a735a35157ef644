// The package's units, and one row of a stopping-distance table.

// Far beyond any machine, and small enough that the product of two values fits in an Int.
const max_value = 1_000_000_000

pub type Millimetres = Int where 0 <= it <= max_value
pub type MillimetresPerSecond = Int where 0 <= it <= max_value
pub type Milliseconds = Int where 0 <= it <= max_value

// How far a machine travelled after a stop command.
pub data Measurement {
  speed: MillimetresPerSecond,
  // In any unit. It only says which measurements were made with the same load.
  payload: Int,
  distance: Millimetres,
}

Measurement is Shown {
  fn text(self) -> Text { "{@distance} mm from {@speed} mm/s with payload {@payload}" }
}
