// Branches an emergency stop from every tick of one circuit.
import parallel
import ./course { Course }
import ./driver { Drive, Watcher }
import ./findings { FailingStops, Findings }
import ./forecast { Forecaster }
import ./laws { State }
import ./legs { Leg }
import ./replay { Replay, Script }
import ./ride { Breakdown, Failure, Ride }
import ./route { Route, TimedLeg }
import ./survey {
  Blame, Survey, RideOutcomes, every_train_parks, are_true, fails_first, is_failing, parked_count,
}
import ./tick_range { TickRange }
import ./units { Tick }

// The ticks from `start` up to `end`, and how the stops at them ended. `ride` is as it is at `end`.
pub data Sweep { start: Tick, end: Tick, findings: Findings, ride_at_start: Ride, ride: Ride }

pub fn sweep(course: Course, circuit: Int) -> Sweep {
  claim if succeeds {
    any Recording.sweep returned swept { identical(swept, result) }
  }

  record(course, Ride.new(course), circuit).sweep(course, wants_slowest: true)
}

// The legs that each train takes in one circuit. `ride` is as it is at the end.
pub data Recording { legs: List<List<TimedLeg>>, ride_at_start: Ride, ride: Ride }

// `from` is at start-up, or at the start of this circuit or an earlier one. The ticks before the
// first dispatch are circuit 0.
pub fn record(course: Course, from: Ride, circuit: Int) -> Recording {
  recorder = Recorder {
    circuit,
    is_early: from.circuit(course) < circuit,
    legs: course.bodies.map(_ => List<TimedLeg>()),
    ride_at_start: from,
  }

  Drive { replay, watcher } =
    driver.drive(course, from, Script { circuits: circuit }, recorder, _ => {})
  if replay.ending is some(ending) { fail Breakdown.of(ending) }
  Recorder { legs, ride_at_start, .. } = take watcher
  Recording { legs, ride_at_start, ride: replay.simulation.snapshot(course) }
}

// Finding the slowest stop can take far longer than all the rest.
pub fn Recording.sweep(self, course: Course, wants_slowest: Bool) -> Sweep {
  // The findings come from all the trains' surveys, over the whole circuit.
  claim before findings_of(surveys, _, _, _) {
    last survey_trains returned found and identical(found, surveys)
  }

  claim any findings_of(_, from, to, _) returned counted {
    (from, to) == (result.start, result.end) and identical(counted, result.findings)
  }

  claim (result.start, result.end) == (@ride_at_start.tick, @ride.tick) and result.ride == @ride
  claim result.findings.parked + result.findings.failed == result.end - result.start

  (start, end) = (@ride_at_start.tick, @ride.tick)
  findings = findings_of(survey_trains(course, @legs, start, end), start, end, wants_slowest)
  Sweep { start, end, findings, ride_at_start: @ride_at_start, ride: @ride }
}

fn survey_trains(course: Course, legs: [List<TimedLeg>], start: Tick, end: Tick) -> List<Survey> {
  // No train is left out, or taken for another.
  claim result.size == course.bodies.size and every i, found in result {
    found.route.legs == legs[i] and found.route.forecaster.body == course.bodies[i]
  }

  parallel.filled_by(
    course.bodies.size,
    i => Survey.new(
      Route { forecaster: Forecaster.new(course, course.bodies[i]), legs: legs[i], end },
      start,
    ),
  )
}

fn findings_of(surveys: [Survey], start: Tick, end: Tick, wants_slowest: Bool) -> Findings {
  claim result.is_safe() == every tick in start..end { every_train_parks(surveys, tick) }
  claim result.parked == parked_count(surveys, start, end)
  claim result.parked + result.failed == end - start

  // Each stop that fails is listed, and each that's listed fails as the list says.
  claim every tick in start..end { every_train_parks(surveys, tick) or result.lists(tick) }
  claim every stops in result.failing { is_borne_out(stops, surveys) }

  RideOutcomes { parked, blames } = RideOutcomes.new(surveys, start, end)
  stepped = parallel.map(blames, blame => step_first(blame, surveys[blame.train].route))
  var findings = Findings.new()
  for i, stops in stepped {
    invariant findings.parked == 0
    invariant findings.failed == blames[..i].sum(blame => blame.ticks.count())
    invariant every tick in start..end {
      if is_failing(blames[..i], tick) { findings.lists(tick) }
    }

    invariant every added in findings.failing { is_borne_out(added, surveys) }

    findings.add_failed(stops)
  }

  findings.add_parked(parked)
  failing = blames.map(blame => blame.ticks)
  first_safe = survey.first_safe_tick(failing, start)
  if wants_slowest and first_safe < end {
    findings.note_time(survey.slowest_stop(surveys, failing, first_safe))
  }

  findings
}

spec fn is_borne_out(stops: FailingStops, surveys: [Survey]) -> Bool {
  Failure { mishap, train, state } = stops.failure
  TickRange { first, end } = stops.ticks
  culprit = surveys.get(train) else return false
  printed = State.of(state, :failed(mishap))
  (rules, start) = (culprit.route.after_stop(), culprit.route.state_at(first))
  ticks = stops.failed_at - first
  is_exact = rules.keeps_moving(start, ticks) and rules.after(start, ticks) == printed

  (is_exact or not are_true(surveys)) and every tick in first..end {
    culprit.outcome_at(tick) == some(:failed(mishap, state.section))
      and (fails_first(surveys, train, tick) or not are_true(surveys))
  }
}

// Keeps the legs that each train takes in one circuit.
type Recorder { circuit: Int, is_early: Bool, legs: List<List<TimedLeg>>, ride_at_start: Ride }

Recorder is Watcher {
  // Until the circuit begins, only the leg that a train is on can be needed.
  fn see_leg(edit self, i: Int, tick: Tick, leg: Leg) {
    if @is_early { @legs[i].clear() }
    @legs[i].push(TimedLeg { tick, leg })
  }

  fn see_leap(edit self, course: Course, _before: Ride, after: Replay) {
    if @is_early and after.simulation.ride.circuit(course) == @circuit and after.ending is none {
      (@is_early, @ride_at_start) = (false, after.simulation.snapshot(course))
    }
  }
}

// The details come from stepping the first of the stops, which also tests its forecast.
fn step_first(blame: Blame, route: Route) -> FailingStops {
  claim (result.ticks, result.failure.train) == (blame.ticks, blame.train)
  claim blame.span.forecast.outcome == :failed(result.failure.mishap, result.failure.state.section)

  fate = blame.span.branches.fate(route, blame.ticks.first)
  :failed(mishap) = fate.motion else panic("a stop that's forecast to fail does")
  if blame.span.forecast.outcome != :failed(mishap, fate.end.section) {
    panic("a stop fails in the way that was forecast")
  }

  failure = Failure { mishap, train: blame.train, state: fate.end }
  FailingStops { ticks: blame.ticks, failed_at: blame.ticks.first + fate.ticks, failure }
}
