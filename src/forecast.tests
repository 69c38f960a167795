import random
import ./controller { all_hold }
import ./legs { Leg }
import ./samples { any_commands, any_train, odd_or_wild_layout }
import ./units

// Steps the train to its end, `delay` ticks after the forecast's first stop.
fn expect_to_come_true(forecaster: Forecaster, forecast: Forecast, start: Train, delay: Int) {
  var train = copy start, motion: train.Motion = :moving, ticks = 0
  while motion == :moving {
    motion = train.step(forecaster.course, forecaster.body, all_hold)
    ticks += 1
  }

  expect forecast.outcome
    == if motion is :failed(mishap) { :failed(mishap, train.section) } else { :parked }
  expect forecast.soonest <= delay + ticks and ticks <= forecast.longest
}

test "a forecast for a leg comes true at its ends and in between" (seed: u64) {
  var rng = random.new(seed)
  course = Course.new(odd_or_wild_layout(seed))
  forecaster = Forecaster.new(course, course.bodies[0])
  for _ in 0..10 {
    start = any_train(edit rng, course)
    leg = Leg.new(course, course.bodies[0], start, any_commands(edit rng), 2 << rng.below(10))
    if leg.ticks == 1 or leg.pace == :resting { continue }
    top_speed = forecaster.top_speed(start, if leg.pace == :steady { 1 } else { Int(leg.ticks) })
    forecast = forecaster.between(start, leg.end, top_speed) else continue
    expect_to_come_true(forecaster, forecast, start, 0)
    for delay in [leg.ticks - 1, 1 + rng.below(leg.ticks - 1)] {
      expect_to_come_true(forecaster, forecast, leg.after(course, course.bodies[0], delay), delay)
    }
  }
}

// The bounds matter most where a little more speed takes a train over a crest or off a device.
test "forecasts come true on both sides of a knife edge" (seed: u64) {
  var rng = random.new(seed)
  course = Course.new(odd_or_wild_layout(seed))
  forecaster = Forecaster.new(course, course.bodies[0])
  start = any_train(edit rng, course)
  var slow = rng.below(1 << 24), fast = rng.below(1 << 27)
  slow_end = end_of(course, start, slow)
  while fast - slow > 1 {
    middle = (slow + fast) / 2
    if end_of(course, start, middle) == slow_end { slow = middle } else { fast = middle }
  }

  for bits in 0..22 {
    for speed in [max(slow - rng.below(1 << bits), 0), fast + rng.below(1 << bits)] {
      train = Train { ..start, speed: i32(speed) }
      if forecaster.from(train) is some(forecast) {
        expect_to_come_true(forecaster, forecast, train, 0)
      }
    }
  }
}

test "a forecast for a leg comes true when its last branch is on a knife edge" (seed: u64) {
  set_time_limit(120s)
  var rng = random.new(seed)
  course = Course.new(odd_or_wild_layout(seed))
  (body, forecaster) = (course.bodies[0], Forecaster.new(course, course.bodies[0]))
  for _ in 0..20 {
    leg = Leg.new(course, body, any_train(edit rng, course), any_commands(edit rng), most: 4000)
    if leg.pace is :resting | :coasting { continue }
    first_end = end_of(course, leg.start, leg.start.speed)
    edge = 1 + List.filled_by(leg.ticks - 1, i => i + 1).partition_point(delay => {
      train = leg.after(course, body, delay)
      end_of(course, train, train.speed) == first_end
    })

    for ticks in max(edge - 1, 2)..=min(edge + 2, leg.ticks - 1) {
      top_speed = forecaster.top_speed(leg.start, if leg.pace == :steady { 1 } else { ticks })
      for first in [0, max(ticks - 20, 0), ticks - 2] {
        (from, to) = (leg.after(course, body, first), leg.after(course, body, ticks))
        forecast = forecaster.between(from, to, top_speed) else continue
        expect_to_come_true(forecaster, forecast, from, 0)
        expect_to_come_true(
          forecaster,
          forecast,
          leg.after(course, body, ticks - 1),
          ticks - 1 - first,
        )
      }
    }
  }
}

fn end_of(course: Course, start: Train, speed: Int) -> (train.Motion, u8) {
  trip = legs.travel(
    course,
    course.bodies[0],
    Train { ..start, speed: i32(speed) },
    all_hold,
    units.last_tick,
  )
  (trip.motion, trip.end.section)
}

test "nearly every train on an ordinary track gets a close forecast" {
  var rng = random.new(1), close = 0
  course = Course.new(samples.garden())
  forecaster = Forecaster.new(course, course.bodies[0])
  for _ in 0..1000 {
    train = Train { ..any_train(edit rng, course), speed: i32(rng.below(1 << 26)) }
    forecast = forecaster.from(train) else continue
    ticks = legs.travel(course, course.bodies[0], train, all_hold, units.last_tick).ticks
    if forecast.longest < ticks + 100 { close += 1 }
  }

  expect close > 950
}
