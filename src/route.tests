import random { Rng }
import ./course { Course }
import ./samples { any_commands, any_train, odd_or_wild_layout }

// A run of many legs, some of them cut short by new commands. It ends before any failure.
pub fn any_run(edit rng: Rng, course: Course) -> (List<TimedLeg>, Tick) {
  var train = any_train(edit rng, course), commands = any_commands(edit rng)
  var run = List<TimedLeg>(), tick = 0
  for _ in 0..30 {
    leg = Leg.new(course, course.bodies[0], train, commands, most: 2 << rng.below(12))
    is_cut = leg.motion != :moving or rng.below(6) == 0
    ticks = if is_cut { rng.below(leg.ticks) } else { Int(leg.ticks) }
    if ticks > 0 { run.push(TimedLeg { tick, leg }) }
    (train, tick) = (leg.after(course, course.bodies[0], ticks), tick + ticks)
    if is_cut { commands = any_commands(edit rng) }
  }

  (run, tick)
}

test "a train never exceeds the top speed between two waypoints" (seed: u64) {
  var rng = random.new(seed)
  course = Course.new(odd_or_wild_layout(seed))
  (run, end) = any_run(edit rng, course)
  route = Route { forecaster: Forecaster.new(course, course.bodies[0]), legs: run, end }
  for timed in run {
    from = route.waypoint(min(timed.tick + rng.below(2) * rng.below(timed.leg.ticks), end - 1))
    to = route.waypoint(min(from.tick + 1 + rng.below(1000), end))
    top_speed = route.top_speed(from, to)
    var at = copy from
    while at.tick < to.tick {
      at = route.waypoint(at.tick + 1, at)
      expect units.to_float(at.train.speed) <= top_speed
    }
  }
}
