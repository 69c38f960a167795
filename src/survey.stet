// How one train ends up after a stop at each tick of a circuit, and how the trains' outcomes
// combine.
import parallel
import ./course { Course }
import ./forecast { Forecaster }
import ./legs { Leg }
import ./route { Route, TimedLeg, keeps_its_pace, keeps_its_pace_until, ticks_are_in_order }
import ./spans {
  Branches, Span, is_tiling, joint_forecasts_hold, outlasts, times_tell_the_order,
  single_forecasts_hold, tilings_are_in_order,
}
import ./terrain { Outcome }
import ./tick_range { TickRange }
import ./units { Tick }

part outcomes, proofs/survey

pub type Survey {
  pub readonly route: Route,
  pub readonly start: Tick,
  pub readonly spans: List<Span>,
}
  // Every tick is in exactly one span.
  claim is_tiling(@spans, @start, @route.end)

// How the train ends up after a stop at this tick, according to its span.
pub spec fn Survey.outcome_at(self, tick: Int) -> Outcome? {
  opaque

  @spans.first_where(span => span.branches.has(tick))?.forecast.outcome
}

// Covers the stops from `start` up to the route's end.
pub fn Survey.new(take route: Route, start: Tick) -> Survey {
  claim result.start == start and identical(result.route, old route)
  claim if (old route).is_exact() and forecasts_hold(old route, start) { result.is_true() }

  found = phases(route, start)
  parts = parallel.map(found, phase => phase.spans(route))
  var spans = List<Span>()
  for i, part in parts {
    invariant is_tiling(spans, start, if i == 0 { start } else { found[i - 1].end })

    spans.extend(part)
  }

  Survey { route, start, spans }
}

pub fn survey_trains(
  course: Course,
  legs: [List<TimedLeg>],
  start: Tick,
  end: Tick,
) -> List<Survey> {
  // No train is left out, or taken for another.
  claim result.size == course.bodies.size and every i, found in result {
    found.route.legs == legs[i] and found.route.forecaster.body == course.bodies[i]
  }

  parallel.filled_by(
    course.bodies.size,
    i => Survey.new(
      Route { forecaster: Forecaster.new(course, course.bodies[i]), legs: legs[i], end },
      start,
    ),
  )
}

// Some ticks on which a train is resting, coasting or passing over devices, or else one that starts
// or stops it.
data Phase { first: Tick, end: Tick, kind: PhaseKind }
type PhaseKind = resting | coasting | passing | starting_or_stopping

fn phases(route: Route, start: Tick) -> List<Phase> {
  claim are_consecutive(result, start, route.end)
  claim if route.is_exact() {
    every phase in result { phase.is_part_of(route) }
  }

  Route { legs, end, .. } = route
  var found = List<Phase>(), reached = start, sections_entered = 0
  for i, TimedLeg { tick, leg } in legs {
    invariant are_consecutive(found, start, reached)

    phase = Phase { first: reached, end: legs.get(i + 1)?.tick else end, kind: kind_of(leg) }
    if phase.first >= phase.end { continue }
    if phase.first < tick or phase.end > tick + leg.ticks { break }
    proof if route.is_exact() { ticks_are_in_order(route) }

    reached = phase.end
    enters = Int(leg.end.section != leg.start.section)
    sections_entered += enters
    may_join = phase.kind == :coasting or (phase.kind == :passing and sections_entered <= 1)
    if may_join and found.last()?.kind == phase.kind {
      found[found.size - 1].end = phase.end
    } else {
      found.push(phase)
      sections_entered = enters
    }
  }

  if reached != end { panic("a route has a leg for each tick") }
  found
}

fn kind_of(leg: Leg) -> PhaseKind {
  if leg.pace == :resting { return :resting }
  if leg.start.speed == 0 or leg.end.speed == 0 { return :starting_or_stopping }
  if leg.pace == :coasting { :coasting } else { :passing }
}

// Forecasts need narrow spans near the point of no return, so a pass is cut at these ticks from it.
// Halving would get there too, but with four times as many forecasts.
const cuts = [-256, -16, -1, 0, 1, 16]

fn Phase.spans(self, route: Route) -> List<Span> {
  spec is_sound = route.is_exact() and @is_part_of(route) and @forecasts_hold(route)
  claim is_tiling(result, @first, @end)
  claim if is_sound {
    every span in result { span.is_true(route) }
  }

  proof if is_sound { a_stop_changes_nothing(self, route) }
  var spans = List<Span>()
  if @kind == :resting {
    held = route.waypoint(@first).train
    Branches { first: @first, end: @end, origin: :held(held) }.resolve(route, edit spans)
    return spans
  }

  end = route.waypoint(@end)
  if @kind == :coasting {
    Branches.coasting(@first, end).resolve(route, edit spans)
    return spans
  }

  var from = route.waypoint(@first)
  edge = route.point_of_no_return(from, end)
  for offset in cuts {
    invariant is_tiling(spans, @first, from.tick)
    invariant if is_sound {
      route.passes(from) and @first <= from.tick and every span in spans { span.is_true(route) }
    }

    if not (@first < edge and from.tick < edge + offset < @end) { continue }
    to = route.waypoint(edge + offset, from)
    Branches.apart(from, to).resolve(route, edit spans)
    from = to
  }

  Branches.apart(from, end).resolve(route, edit spans)
  spans
}
