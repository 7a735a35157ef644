// A machine that brakes steadily has to stop in time, from any cap that its trials give.

import speedcap { Envelope, fastest_allowed }
import ./support/helpers { run, simple, timed }

// A machine whose brakes take 80 ms to bite, and then slow it steadily, less so with more load.
fn real_stop(speed: Int, payload: Int) -> Int {
  deceleration = 2000 - 4 * payload
  (2 * deceleration * speed * 80 + 1000 * speed * speed).ceil_div(2000 * deceleration)
}

// The same machine's time to stop.
fn real_time(speed: Int, payload: Int) -> Int { 80 + (1000 * speed).ceil_div(2000 - 4 * payload) }

data Trial { speed: Int, payload: Int } where 1 <= speed <= 3000 and 0 <= payload <= 2

type Trials = List<Trial> where not it.is_empty()

test "a machine that brakes steadily stops in time, at speeds that nobody measured" (
  trials: Trials,
  tolerance: u8,
  separation: u16,
) {
  measurements = trials.map(
    trial => run(trial.speed, real_stop(trial.speed, 150 * trial.payload), 150 * trial.payload)
  )
  envelope = Envelope.new(measurements, tolerance)
  :granted(cap) = fastest_allowed(envelope, simple.standing_at(separation)) else return
  for each in measurements {
    // In exact arithmetic, with both sides multiplied by 2000 times the deceleration.
    deceleration = 2000 - 4 * each.payload
    travelled = 2 * deceleration * cap.speed() * (100 + 80) + 1000 * cap.speed() * cap.speed()
    expect travelled <= 2000 * deceleration * (Int(separation) - 300)
  }
}

test "a machine that brakes steadily has stopped before a walking person reaches the margin" (
  trials: Trials,
  tolerance: u8,
  separation: u16,
  pace: u8,
) {
  measurements = trials.map(trial => {
    payload = 150 * trial.payload
    timed(trial.speed, real_stop(trial.speed, payload), real_time(trial.speed, payload), payload)
  })

  envelope = Envelope.new(measurements, tolerance)
  approach_speed = 10 * Int(pace)
  room = Int(separation) / 8
  :granted(cap) =
    fastest_allowed(envelope, simple.walking_at(300 + room, approach_speed)) else return
  for each in measurements {
    // In exact arithmetic, with both sides multiplied by 2000 times the deceleration.
    deceleration = 2000 - 4 * each.payload
    before_braking = 2 * deceleration * (cap.speed() + approach_speed) * (100 + 80)
    while_braking = 1000 * cap.speed() * cap.speed() + 2000 * approach_speed * cap.speed()
    expect before_braking + while_braking <= 2000 * deceleration * room
  }
}
