// How one train ends up after a stop at each tick of a circuit, and how the trains' outcomes
// combine.
import ./findings { SafeStop }
import ./forecast { Forecaster }
import ./legs { Leg }
import ./spans { Branches, Span }
import ./units { Tick }

// A leg and its first tick. It may have been cut short by the next one.
pub data TimedLeg { tick: Tick, leg: Leg }

// The spans are in order. They leave out the ticks when the train is held, since it then stays so.
pub data Survey { forecaster: Forecaster, spans: List<Span> }

// Covers the stops from `start` up to `end`.
pub fn Survey.new(take forecaster: Forecaster, legs: [TimedLeg], start: Tick, end: Tick) -> Survey {
  (course, body) = (forecaster.course, forecaster.body)
  var spans = List<Span>(), coasted = 0
  for i, timed in legs {
    (from, to) = (max(timed.tick, start), legs.get(i + 1)?.tick else end)
    if timed.leg.pace == :resting or from >= to { continue }
    if timed.leg.pace == :coasting and legs.get(i + 1)?.leg.pace == :coasting {
      coasted += to - from
      continue
    }

    var leg = copy timed.leg
    if to < timed.tick + leg.ticks { leg = leg.split(course, body, to - timed.tick).0 }
    if from > timed.tick { leg = leg.split(course, body, from - timed.tick).1 }
    Branches.new(from, leg, replace(edit coasted, 0)).resolve(forecaster, edit spans)
  }

  Survey { forecaster, spans }
}

// The stops from `first` up to `end` all fail in the way that `span` does, which has the first of
// them.
pub data FailingRange { first: Tick, end: Tick, train: Int, span: Span }

// A ride ends at its earliest failure, or at the first train's if there's a tie. Where two trains
// fail after the same stop, their spans are refined until it's clear which that is.
pub fn failing_ranges(surveys: [Survey]) -> List<FailingRange> {
  var stacks =
    surveys.map(survey => survey.spans.filter(span => span.forecast.outcome != :parked).reversed())
  var ranges = List<FailingRange>(), tick: Tick = 0, rivals = List<(Int, Span)>()
  while tick < units.last_tick {
    var end = units.last_tick
    rivals.clear()
    for train, edit stack in stacks {
      while stack.last() is some(span) and span.branches.end <= tick { _ = stack.pop() }
      span = stack.last() else continue
      has_begun = span.branches.first <= tick
      if has_begun { rivals.push((train, span)) }
      end = min(end, if has_begun { span.branches.end } else { span.branches.first })
    }

    if rivals.min_by(((train, span)) => (span.latest(), train)) is some((leader, leading)) {
      deadline = (leading.latest(), leader)
      rivals.retain(((train, span)) => (span.earliest(), train) <= deadline)
    }

    match rivals {
      [] => {}
      [(train, span)] => add_range(edit ranges, FailingRange { first: tick, end, train, span })
      else => {
        (train, span) = rivals.max_by(((_, rival)) => rival.latest() - rival.earliest())
          else panic("there are rivals")
        (early, late) = span.refine(surveys[train].forecaster)
        _ = stacks[train].pop()
        if late is some(rest) { stacks[train].push(rest) }
        stacks[train].push(early)
        continue
      }
    }

    tick = end
  }

  ranges
}

fn add_range(edit ranges: List<FailingRange>, range: FailingRange) {
  if ranges.last() is some(open)
      and (open.end, open.train) == (range.first, range.train)
      and open.span.forecast.outcome == range.span.forecast.outcome {
    ranges[ranges.size - 1].end = range.end
  } else {
    ranges.push(range)
  }
}

// The first tick from `tick` on at which a stop doesn't fail.
pub fn first_safe_tick(failing: [FailingRange], tick: Tick) -> Tick {
  var safe = tick
  for range in failing[failing.partition_point(earlier => earlier.end <= tick)..] {
    if range.first > safe { break }
    safe = range.end
  }

  safe
}

// The safe stop after which this train takes longest to park, or `to_beat` if that's slower.
pub fn Survey.slowest(self, failing: [FailingRange], to_beat: SafeStop) -> SafeStop {
  var slowest = copy to_beat

  // The likeliest span goes first, so that its time rules out most of the others.
  if @spans.max_by(span => span.forecast.longest) is some(span) {
    @search(span, failing, edit slowest)
  }

  for span in @spans { @search(span, failing, edit slowest) }
  slowest
}

fn Survey.search(self, span: Span, failing: [FailingRange], edit slowest: SafeStop) {
  if span.forecast.longest < slowest.ticks_to_park { return }
  pressed_at = first_safe_tick(failing, span.branches.first)
  at_worst = SafeStop { pressed_at, ticks_to_park: span.longest_from(pressed_at) }
  if pressed_at >= span.branches.end or not at_worst.is_slower_than(slowest) { return }
  if span.is_settled() {
    slowest = at_worst
    return
  }

  (early, late) = span.refine(@forecaster)
  rest = late else return @search(early, failing, edit slowest)
  parts = if rest.forecast.longest > early.forecast.longest { [rest, early] } else { [early, rest] }
  for part in parts { @search(part, failing, edit slowest) }
}
