// Inputs for generated tests. Take a SmallTable and a Scene as parameters. Then `small.load()` is
// an envelope, and `scene.conditions_for(small, approach_speed)` gives conditions that suit it.

import speedcap { Conditions, Envelope, Measurement }
import ./helpers { run, timed }
import ./model { model_end, model_separation }

// Few payloads and speeds, so that generated rows often share them, and every speed can be tried.
pub data SmallRun { speed: Int, payload: Int, distance: Int, seconds: Int }
  where 0 <= speed <= 40 and 0 <= payload <= 2 and 0 <= distance <= 200 and 0 <= seconds <= 200

// Up to more than any of those speeds.
pub type SmallSpeed = Int where 0 <= it <= 41

// Which rows give their time.
pub type Timing = all_rows | no_rows | some_rows

// No row is impossible, since none takes less time than its distance does at its full speed.
pub fn rows_of(runs: [SmallRun], timing: Timing) -> List<Measurement> {
  runs.map(small => {
    SmallRun { speed, payload, distance, seconds } = small
    if timing == :all_rows or (timing == :some_rows and seconds % 2 == 0) {
      shortest = if speed == 0 { 0 } else { (1000 * distance).ceil_div(speed) }
      timed(speed, distance, max(1000 * seconds, shortest), payload)
    } else {
      run(speed, distance, payload)
    }
  })
}

// Whether there are runs, and each payload has one that moved.
pub fn should_load(runs: [SmallRun]) -> Bool {
  not runs.is_empty()
    and runs.all(small => runs.any(other => other.payload == small.payload and other.speed > 0))
}

// A table that always loads.
pub data SmallTable { runs: List<SmallRun>, timing: Timing, tolerance: SmallSpeed }
  where should_load(runs)

pub fn SmallTable.rows(self) -> List<Measurement> { rows_of(@runs, @timing) }

pub fn SmallTable.load(self) -> Envelope { Envelope.new(@rows(), @tolerance) }

// A person who is `spare` millimetres further away than one of a table's speeds needs. With a
// separation that ignored the table, nearly every answer would be a refusal or the table's end.
pub data Scene { speed: SmallSpeed, spare: i8, reaction_ms: Int, margin: Int }
  where 0 <= reaction_ms <= 2500 and 0 <= margin <= 20

pub fn Scene.conditions_for(self, small: SmallTable, approach_speed: Int) -> Conditions {
  rows = small.rows()
  speed = 1 + @speed % model_end(rows)
  settings = Conditions {
    separation: 0,
    reaction_ms: @reaction_ms,
    margin: @margin,
    approach_speed,
  }

  // Where no separation should do, give one that would if the person stood still.
  needed = model_separation(rows, small.tolerance, settings, speed)
    else model_separation(
      rows,
      small.tolerance,
      Conditions { ..settings, approach_speed: 0 },
      speed,
    )
    else panic("the table reaches this speed")
  Conditions { ..settings, separation: needed + @spare }
}
