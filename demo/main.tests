import speedcap { steady_allowed }
import system { FakeLog, FakeStdout }

test "the cart stops for a cap below its speed, creeps on, and stops for a refusal" {
  var stdout = FakeStdout.new()
  code = with Console = edit stdout, Log = FakeLog.new() { main() }
  expect code == 0

  fast = "1090 mm in 1340 ms from 1500 mm/s with payload 150"
  medium = "520 mm in 920 ms from 1000 mm/s with payload 150"
  slow = "160 mm in 520 ms from 500 mm/s with payload 150"
  expect stdout.out.utf8_lossy().trim() == """
    person at 5000 mm
      drive: at most 1500 mm/s
      nothing faster was measured than the stop of {fast}
    person at 3400 mm
      drive: at most 1228 mm/s
      a faster stop wouldn't fit, given the stop of {fast} for distance, and of {fast} for time
    person at 2000 mm
      drive: stop from 1000 mm/s
      a faster stop wouldn't fit, given the stop of {medium} for distance, and of {medium} for time
    person at 1650 mm
      drive: at most 284 mm/s
      a faster stop wouldn't fit, given the stop of {slow} for distance, and of {slow} for time
    person at 1000 mm
      drive: stop from 284 mm/s
      moving needs 1526 mm of separation, given the stop of {slow} for distance, and of {slow} for time
    """
}

// README.md's table.
fn example() -> Envelope {
  Envelope.new(trials.filter(run => run.speed <= 1000), tolerance: 20)
}

// A simulated machine. Its brakes give exactly the two loaded rows of README.md's table.
data Machine {
  delays: Delays = cart_delays,
  to_bite_ms: Int = 120,
  // These are in mm/s². The second is how fast it changes speed when it isn't told to stop.
  braking: Int = 1250,
  throttle: Int = 1250,
}

// Its drive does just what it was last told. Speeds are in µm/s, which is nanometres a millisecond.
type SimulatedDrive {
  machine: Machine,
  // Its speed at each millisecond so far.
  speeds: List<Int>,
  limit: Int,
  bites_in_ms: Int? = none,
}

fn SimulatedDrive.new(machine: Machine, speed: Int) -> SimulatedDrive {
  SimulatedDrive { machine, speeds: [1000 * speed], limit: 1000 * speed }
}

fn SimulatedDrive.speed_now(self) -> Int { @speeds[@speeds.size - 1] }

SimulatedDrive is Drive {
  fn speed(self) -> Int {
    since_reading = @speeds.last_items(@machine.delays.to_stop_command_ms + 1)
    (since_reading.max() else panic("it starts with a speed")).ceil_div(1000)
  }

  fn limit_to(edit self, cap: SpeedCap) {
    @limit = 1000 * cap.speed()
    @bites_in_ms = none
  }

  fn stop(edit self) { @bites_in_ms = @bites_in_ms else @machine.to_bite_ms }
}

// For some time, the machine tries to go at one speed, and the person comes closer at another.
data Leg { ms: Int, wanted: Int, walk: Int }

// Runs for a millisecond, and returns how many nanometres the gap has closed by its end, or by the
// moment that the machine comes to rest.
fn SimulatedDrive.advance(edit self, leg: Leg) -> Int {
  before = @speed_now()
  after = match @bites_in_ms {
    none =>
      min(1000 * leg.wanted, @limit).clamp(before - @machine.throttle, before + @machine.throttle)
    some(0) => max(before - @machine.braking, 0)
    some(_) => before
  }

  @speeds.push(after)
  @bites_in_ms = @bites_in_ms.map(ms => max(ms - 1, 0))
  closed = (before + after) / 2 + 1000 * leg.walk
  if @bites_in_ms == 0 and before > 0 and after == 0 {
    closed * before / @machine.braking
  } else {
    closed
  }
}

type Check = ordinary | steady

// Drives a machine as the demo does. Returns the least separation at which it was still moving, in
// millimetres, rounded down.
fn closest(
  machine: Machine,
  envelope: Envelope,
  check: Check,
  speed: Int,
  start: Int,
  legs: [Leg],
) -> Int {
  var cart = Cart {}, drive = SimulatedDrive.new(machine, speed)
  var held: SpeedCap? = none, gaps: List<Int> = [1_000_000 * start], least = gaps[0]
  for leg in legs {
    for _ in 0..leg.ms {
      now = gaps.size - 1
      taken = now - machine.delays.to_stop_command_ms
      if taken >= 0 and taken % machine.delays.between_readings_ms == 0 {
        conditions = conditions_at(gaps[taken].floor_div(1_000_000), machine.delays)
        answer = match check {
          :ordinary => fastest_allowed(envelope, conditions)
          :steady => steady_allowed(envelope, conditions, held, band: 30)
        }

        held = if answer is :granted(cap) { cap } else { none }
        with Drive = edit drive { cart.obey(answer) }
      }

      was_moving = drive.speed_now() > 0
      gap = gaps[now] - drive.advance(leg)
      gaps.push(gap)
      if was_moving or drive.speed_now() > 0 { least = min(least, gap) }
    }
  }

  least.floor_div(1_000_000)
}

// The person walks straight at the machine, for long enough to reach it.
fn head_on(machine: Machine, check: Check, speed: Int, start: Int) -> Int {
  leg = Leg { ms: 1000 * start / walking_speed, wanted: speed, walk: walking_speed }
  closest(machine, example(), check, speed, start, [leg])
}

// Gives the cart the answer for a separation, at some speed, and says whether it's told to stop.
fn Cart.stops(edit self, separation: Int, speed: Int) -> Bool {
  var drive = SimulatedDrive.new(Machine {}, speed)
  with Drive = edit drive {
    @obey(fastest_allowed(example(), conditions_at(separation, cart_delays)))
  }

  drive.bites_in_ms is not none
}

test "given a cap of 620, a cart keeps going at 620 mm/s, and stops at 621" {
  (speed, stops) = each((0, false), (620, false), (621, true), (-621, true))
  var cart = Cart {}
  expect cart.stops(2000, speed) == stops
}

test "a stop goes on to standstill, whatever caps follow" {
  var cart = Cart {}
  expect cart.stops(each(1000, 2000), speed: 621)
  expect cart.stops(5000, speed: 600) and cart.stops(5000, speed: 1)
  expect not cart.stops(5000, speed: 0) and not cart.stops(5000, speed: 600)
}

test "a machine that slows by itself, just ahead of its caps, keeps the margin" {
  // It gets down to 500 mm/s as a cap of 500 arrives, having gone faster since that reading.
  machine = Machine { throttle: 1000 }
  legs = [Leg { ms: 1000, wanted: 700, walk: 1600 }, Leg { ms: 2000, wanted: 500, walk: 1600 }]
  expect closest(machine, example(), each(Check.all), speed: 700, start: 4269, legs) >= 500
}

test "a machine that can only slow gently to a new cap still keeps the margin" {
  machine = Machine {
    delays: Delays { between_readings_ms: 1, to_stop_command_ms: 119 },
    throttle: 625,
  }

  expect head_on(machine, each(Check.all), speed: 1000, start: 4000) >= 500
}

test "a machine that reads every 100 ms, and takes 120 to give its stop command, keeps the margin" {
  machine = Machine { delays: Delays { between_readings_ms: 100, to_stop_command_ms: 120 } }
  expect conditions_at(3900, machine.delays)
    == Conditions { separation: 3900, reaction_ms: 220, margin: 500, approach_speed: 1600 }

  // The starts cover the 260 mm that the two can close between readings.
  (check, speed) = (each(Check.all), each(1000, 999, 750, 501, 500, 499, 101, 100))
  var least = 3900
  for start in 3900..=4160 { least = min(least, head_on(machine, check, speed, start)) }
  expect least >= 500

  // At a measured speed, it has no room to spare.
  if speed is 500 | 1000 { expect least == 500 }
}

// The row that a trial at this speed would give, rounded up.
fn Machine.measure(self, speed: Int) -> Measurement {
  distance = (2 * @braking * @to_bite_ms * speed + 1000 * speed * speed).ceil_div(2000 * @braking)
  Measurement { speed, payload: 0, distance, time: @to_bite_ms + (1000 * speed).ceil_div(@braking) }
}

// Generated numbers lean toward small ones, so these are in coarse steps.
type Step = Int where 0 <= it <= 10
type Steps = List<Step> where it.size <= 4
type Trip = List<(Step, Step, Step)> where it.size <= 6

test "however a machine and a person move, it's never moving inside the margin" (
  delays: (Step, Step),
  brakes: (Step, Step, Step),
  measured: Steps,
  trip: Trip,
  start: u8,
) {
  machine = Machine {
    delays: Delays { between_readings_ms: 1 + 30 * delays.0, to_stop_command_ms: 30 * delays.1 },
    to_bite_ms: 30 * brakes.0,
    braking: 1250 + 250 * brakes.1,
    throttle: 250 + 400 * brakes.2,
  }

  rows = (measured + [9]).map(step => machine.measure(100 + 100 * step))

  // The person may pause or back away, but in the end walks right up to the machine.
  var legs = trip.map(((ms, wanted, walk)) => Leg {
    ms: 70 * ms,
    wanted: 1200 - 120 * wanted,
    walk: 1600 - 320 * walk,
  })

  separation = 4000 + Int(start)
  walked = legs.sum(leg => leg.ms * leg.walk)
  rest = max(1000 * separation - walked, 0) / walking_speed
  legs.push(Leg { ms: rest, wanted: 1200, walk: walking_speed })

  envelope = Envelope.new(rows, tolerance: 20)
  expect closest(machine, envelope, each(Check.all), speed: 0, separation, legs) >= 500
}
