// A large table has to load about as fast in any order as it does sorted, and give the same
// answers.

import random
import speedcap { Conditions, Envelope, Measurement, Milliseconds, fastest_allowed }

const size = 10_000

type Order = shuffled | reversed | only_by_speed | only_by_payload

fn main() -> u8 {
  var failed = 0
  for (payloads, is_timed) in [(2, false), (1, false), (4, true)] {
    sorted = List.filled_by(size, row => {
      speed = 1 + row * 3000 / size
      time: Milliseconds? = if is_timed { 1000 + speed } else { none }
      Measurement { speed, payload: row % payloads, distance: speed, time }
    })

    for order in Order.all {
      name = "{payloads.with_noun("payload", "payloads")}, {order}"
      if not loads_alike(name, arranged(sorted, order), sorted) { failed += 1 }
    }
  }

  if failed == 0 { 0 } else { 1 }
}

fn arranged(sorted: [Measurement], order: Order) -> List<Measurement> {
  var shuffled = copy sorted, rng = random.new(1)
  rng.shuffle(edit shuffled)
  match order {
    :shuffled => shuffled
    :reversed => sorted.reversed()
    :only_by_speed => shuffled.sorted_by(run => run.speed)
    :only_by_payload => shuffled.sorted_by(run => run.payload)
  }
}

fn loads_alike(name: Str, rows: [Measurement], sorted: [Measurement]) -> Bool {
  // Other scripts run beside this one, so it has several tries, and compares times within each.
  for _ in 0..5 {
    (expected, sorted_time) = load(sorted)
    (envelope, time) = load(rows)
    if answers(envelope) != answers(expected) {
      Log.line("{name}: the answers differ from the sorted table's")
      return false
    }

    Console.print("{name}: {time} to load, and {sorted_time} sorted")
    if time <= sorted_time * 2 { return true }
  }

  false
}

fn load(rows: [Measurement]) -> (Envelope, Duration) {
  started = Clock.monotonic()
  envelope = Envelope.new(rows, tolerance: 20)
  (envelope, Clock.monotonic() - started)
}

// These run from a refusal to the end of the table.
fn answers(envelope: Envelope) -> List<Text> {
  List.filled_by(50, step => {
    approach_speed = if envelope.stopping_time(0) is none { 0 } else { 100 }
    conditions = Conditions {
      separation: 100 * step,
      reaction_ms: 120,
      margin: 500,
      approach_speed,
    }

    match fastest_allowed(envelope, conditions) {
      :granted(cap) => "{cap.speed()} mm/s: {cap.limit()}"
      :refused(refusal) => "{refusal}"
    }
  })
}
