// Finds the stop that takes longest to park. It's only for the report, and decides no verdict.
import parallel
import ./route { Route }
import ./spans { Span }
import ./survey { Survey }
import ./tick_range { TickRange }
import ./units { Tick }

pub data SafeStop { pressed_at: Tick, ticks_to_park: Int }

// Of two that take equally long, the earlier counts as slower.
pub fn SafeStop.is_slower_than(self, other: SafeStop) -> Bool {
  (@ticks_to_park, other.pressed_at) > (other.ticks_to_park, @pressed_at)
}

// The safe stop that takes longest to park, or none if every stop fails.
//
// Thousands of stops on a lift can take nearly the same time, and telling them apart is slow. So
// this looks only above a bar, which starts high and is lowered until some stop clears it.
pub fn slowest_stop(surveys: [Survey], failing: [TickRange], start: Tick, end: Tick) -> SafeStop? {
  first_safe = first_safe_tick(failing, start)
  if first_safe >= end { return none }
  var bar = surveys.filter_map(survey => likeliest_span(survey)?.forecast.longest).max() else 0

  // Even if every train is still, it takes a tick to find that out.
  var slowest = SafeStop { pressed_at: first_safe, ticks_to_park: 1 }
  while slowest.ticks_to_park < bar {
    bar = if slowest.ticks_to_park > 1 { slowest.ticks_to_park } else { bar * 2 / 3 }
    for stop in parallel.map(
      surveys,
      survey => slowest_in(survey, failing, bar, to_beat: slowest),
    ) {
      if stop.is_slower_than(slowest) { slowest = stop }
    }
  }

  slowest
}

fn likeliest_span(survey: Survey) -> Span? {
  survey.spans.max_by(span => if span.forecast.outcome == :parked {
    span.forecast.longest
  } else {
    0
  })
}

fn slowest_in(survey: Survey, failing: [TickRange], bar: Int, to_beat: SafeStop) -> SafeStop {
  // The likeliest span goes first, so that its time rules out most of the others.
  likeliest = likeliest_span(survey) else return to_beat
  var slowest = copy to_beat
  if likeliest.forecast.longest >= bar {
    search(survey.route, likeliest, failing, bar, edit slowest)
  }

  for span in survey.spans {
    if span.forecast.longest >= bar and span.branches.first != likeliest.branches.first {
      search(survey.route, span, failing, bar, edit slowest)
    }
  }

  slowest
}

// A stop that has been stepped to its end counts even if it turns out to be below the bar.
fn search(route: Route, span: Span, failing: [TickRange], bar: Int, edit slowest: SafeStop) {
  pressed_at = first_safe_tick(failing, span.branches.first)
  at_worst = SafeStop { pressed_at, ticks_to_park: span.longest_from(pressed_at) }
  if pressed_at >= span.branches.end or not at_worst.is_slower_than(slowest) { return }
  if span.is_settled() {
    slowest = at_worst
    return
  }

  if at_worst.ticks_to_park < bar { return }
  (early, late) = span.refine(route)
  rest = late else return search(route, early, failing, bar, edit slowest)
  parts = if rest.forecast.longest > early.forecast.longest { [rest, early] } else { [early, rest] }
  for part in parts { search(route, part, failing, bar, edit slowest) }
}

// The first tick from `tick` on at which a stop doesn't fail.
fn first_safe_tick(failing: [TickRange], tick: Tick) -> Tick {
  var safe = tick
  for range in failing[failing.partition_point(earlier => earlier.end <= tick)..] {
    if range.first > safe { break }
    safe = range.end
  }

  safe
}
