import random
import ./controller { all_hold }
import ./forecast { Forecast }
import ./route { any_run }
import ./samples { any_commands, any_train, odd_or_wild_layout }
import ./slowest { SafeStop, slowest_stop }
import ./terrain { Outcome }
import ./train { Train }

// The ticks that a train takes to come to its end after a stop, a step at a time.
fn plain_fate(course: Course, start: Train) -> (Int, Outcome) {
  var train = copy start, ticks = 1
  loop {
    match train.step(course, course.bodies[0], all_hold) {
      :moving => ticks += 1
      :held => return (ticks, :parked)
      :failed(mishap) => return (ticks, :failed(mishap, train.section))
    }
  }
}

// Three trains take one leg, at the same tick or nearly, so that their failures race and tie.
test "the first failure wins, and the slowest stop is one at which no train fails" (seed: u64) {
  var rng = random.new(seed)
  course = Course.new(odd_or_wild_layout(seed))
  (body, commands) = (course.bodies[0], any_commands(edit rng))
  leader = Leg.new(course, body, any_train(edit rng, course), commands, most: 60)
  if leader.ticks < 5 { return }
  end = leader.ticks - 4
  legs = List.filled_by(3, _ => {
    start = leader.after(course, body, rng.below(3))
    nudge = if leader.pace == :resting { 0 } else { rng.below(2) * rng.below(100_000) }
    nudged = Train { ..start, speed: i32(start.speed + nudge) }
    [TimedLeg { tick: 0, leg: Leg.new(course, body, nudged, commands, most: end) }]
  })

  if legs.any(one => one[0].leg.ticks < end or one[0].leg.motion is :failed(_)) { return }
  forecaster = Forecaster.new(course, body)
  surveys = List.filled_by(3, i => Survey.new(Route { forecaster, legs: legs[i], end }, 0))
  blames = RideOutcomes.new(surveys, 0, end).blames

  var slowest: SafeStop? = none
  for tick in 0..Int(end) {
    fates = legs.map(one => plain_fate(course, one[0].leg.after(course, body, tick)))
    culprits = [0, 1, 2].filter(i => fates[i].1 != :parked)
    blame = blames.first_where(found => found.ticks.has(tick))
    if culprits.min_by(i => (fates[i].0, i)) is some(first) {
      expect blame is some(found)
        and (found.train, found.span.forecast.outcome) == (first, fates[first].1)
      continue
    }

    expect blame is none
    ticks_to_park = max(fates[0].0, max(fates[1].0, fates[2].0))
    if ticks_to_park > (slowest?.ticks_to_park else 0) {
      slowest = SafeStop { pressed_at: tick, ticks_to_park }
    }
  }

  expect slowest_stop(surveys, blames.map(blame => blame.ticks), 0, end) == slowest
}

fn span_with(outcome: Outcome, soonest: Int, longest: Int) -> Span {
  Span {
    branches: Branches { first: 0, end: 1, origin: :held(Train {}) },
    forecast: Forecast { outcome, soonest, longest },
  }
}

test "failures that may tie are looked into, and the first train wins a true tie" {
  (parked, stalled) = (span_with(:parked, 1, 1), span_with(:failed(:stall, 0), 50, 50))
  expect first_to_fail([parked, parked]) == :nobody
  expect first_to_fail([parked, stalled, stalled]) == :train(1)
  expect first_to_fail([stalled, span_with(:failed(:stall, 1), 50, 60)]) == :train(0)
  expect first_to_fail([span_with(:failed(:stall, 1), 50, 60), stalled]) == :unclear(0)
}

test "a failure counts even if its times make no sense" {
  expect first_to_fail([span_with(:failed(:stall, 0), soonest: 9, longest: 3)]) == :train(0)
}

fn expect_true_at(span: Span, route: Route, tick: Tick) {
  (course, body) = (route.forecaster.course, route.forecaster.body)
  fate = legs.travel(course, body, route.waypoint(tick).train, all_hold, span.longest_from(tick))
  expect fate.motion != :moving and span.earliest() <= tick + fate.ticks
  expect span.forecast.outcome
    == if fate.motion is :failed(mishap) { :failed(mishap, fate.end.section) } else { :parked }
}

// This tries `forecasts_hold`, on which the proofs rest.
test "the forecasts for a whole run come true, however they're refined" (seed: u64) {
  set_time_limit(120s)
  var rng = random.new(seed)
  course = Course.new(odd_or_wild_layout(seed))
  (run, end) = any_run(edit rng, course)
  route = Route { forecaster: Forecaster.new(course, course.bodies[0]), legs: run, end }
  for whole in Survey.new(route, 0).spans {
    var span = copy whole
    loop {
      (first, count) = (span.branches.first, span.branches.end - span.branches.first)
      for delay in [0, rng.below(count), count - 1] { expect_true_at(span, route, first + delay) }
      if span.is_settled() or rng.below(4) == 0 { break }
      (early, late) = span.refine(route)
      span = if rng.below(2) == 0 { early } else { late else early }
    }
  }
}

test "a pass that's forecast together has no halt, and enters one section at most" (seed: u64) {
  var rng = random.new(seed)
  course = Course.new(odd_or_wild_layout(seed))
  (run, end) = any_run(edit rng, course)
  route = Route { forecaster: Forecaster.new(course, course.bodies[0]), legs: run, end }
  for phase in phases(route, 0) {
    if phase.kind is :resting | :coasting or phase.end == phase.first + 1 { continue }
    joints = run.map(timed => timed.tick).filter(tick => phase.first <= tick < phase.end)
    trains = (joints + [phase.end]).map(tick => route.waypoint(tick).train)
    expect trains.all(train => train.speed > 0)
    var sections = trains.map(train => train.section)
    sections.dedup()
    expect sections.size <= 2
  }
}
