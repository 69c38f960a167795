import random
import ./course { Course }
import ./forecast { Forecaster }
import ./route { TimedLeg }
import ./samples { any_commands, any_train, odd_or_wild_layout }

test "spans cover a leg, and hold for each of its branches however they're refined" (seed: u64) {
  var rng = random.new(seed)
  course = Course.new(odd_or_wild_layout(seed))
  body = course.bodies[0]
  var train = any_train(edit rng, course), tick = 100, spans = List<Span>()
  leg = legs.Leg.new(course, body, train, any_commands(edit rng), most: 200)
  if leg.pace == :resting or leg.motion != :moving { return }
  timed = [TimedLeg { tick, leg }]
  route = Route { forecaster: Forecaster.new(course, body), legs: timed, end: tick + leg.ticks }
  end = route.waypoint(tick + leg.ticks)
  branches = if leg.pace == :coasting {
    Branches.coasting(tick, end)
  } else {
    Branches.apart(route.waypoint(tick), end)
  }

  branches.resolve(route, edit spans)
  spans.reverse()
  while spans.pop() is some(span) {
    if not span.is_settled() and rng.below(3) > 0 {
      (early, late) = span.refine(route)
      if late is some(rest) { spans.push(rest) }
      spans.push(early)
      continue
    }

    expect span.branches.first == tick
    while tick < span.branches.end {
      fate = legs.travel(course, body, train, all_hold, units.last_tick)
      expect span.branches.fate(route, tick) == fate
      expect span.forecast.outcome
        == if fate.motion is :failed(mishap) { :failed(mishap, fate.end.section) } else { :parked }
      expect span.earliest() <= tick + fate.ticks <= span.latest()
      expect fate.ticks <= span.longest_from(tick)
      _ = train.step(course, body, leg.commands)
      tick += 1
    }
  }

  expect tick == 100 + leg.ticks
}
