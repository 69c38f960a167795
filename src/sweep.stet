// Branches an emergency stop from every tick of one circuit.
import parallel
import ./course { Course }
import ./findings { FailingStops, Findings }
import ./forecast { Forecaster }
import ./laws { State }
import ./ride { Ending, Failure, Ride, Sensors, Simulation }
import ./route { Route, TimedLeg }
import ./supply { Supply }
import ./survey {
  Blame, Survey, RideOutcomes, every_train_parks, are_true, fails_first, is_failing, parked_count,
}
import ./tick_range { TickRange }
import ./timetable { Timetable }
import ./units { Tick }

// The ticks from `start` up to `end`, and how the stops at them ended. `ride` is as it is at `end`.
pub data Sweep { start: Tick, end: Tick, findings: Findings, ride_at_start: Ride, ride: Ride }

// The ride failed with no emergency stop, and every sensor working.
pub data Breakdown { tick: Tick, failure: Failure }

pub fn Breakdown.of(ending: Ending) -> Breakdown {
  failure = ending.failure else panic("with a spare section and working sensors, a train can move")
  Breakdown { tick: ending.tick, failure }
}

pub fn sweep(course: Course, circuit: Int) -> Sweep {
  claim if succeeds {
    any Recording.sweep returned swept { identical(swept, result) }
  }

  record(course, Ride.new(course), circuit).sweep(course, wants_slowest: true)
}

// The legs that each train takes in one circuit. `ride` is as it is at the end.
pub data Recording { legs: List<List<TimedLeg>>, ride_at_start: Ride, ride: Ride }

// `from` is at start-up, or at the start of this circuit or an earlier one. The ticks before the
// first dispatch are circuit 0.
pub fn record(course: Course, from: Ride, circuit: Int) -> Recording {
  recorder = Recorder {
    simulation: Simulation.resume(course, from),
    legs: course.bodies.map(_ => List<TimedLeg>()),
    ride_at_start: from,
  }

  circuits_left = circuit - max(from.circuit(course) - 1, 0)
  var timetable = Timetable.new(course, from, units.last_tick, circuits_left, recorder)
  timetable.drive(course, (state, supply) => state.leap(course, circuit, edit supply))

  Recorder { simulation, legs, ride_at_start, ending } = timetable.state()
  if ending is some(ended) { fail Breakdown.of(ended) }
  Recording { legs, ride_at_start, ride: simulation.snapshot(course) }
}

// Finding the slowest stop can take far longer than all the rest.
pub fn Recording.sweep(self, course: Course, wants_slowest: Bool) -> Sweep {
  // The findings come from all the trains' surveys, over the whole circuit.
  claim before findings_of(surveys, _, _, _) {
    last survey_trains returned found and identical(found, surveys)
  }

  claim any findings_of(_, from, to, _) returned counted {
    (from, to) == (result.start, result.end) and identical(counted, result.findings)
  }

  claim (result.start, result.end) == (@ride_at_start.tick, @ride.tick) and result.ride == @ride
  claim result.findings.parked + result.findings.failed == result.end - result.start

  (start, end) = (@ride_at_start.tick, @ride.tick)
  findings = findings_of(survey_trains(course, @legs, start, end), start, end, wants_slowest)
  Sweep { start, end, findings, ride_at_start: @ride_at_start, ride: @ride }
}

fn survey_trains(course: Course, legs: [List<TimedLeg>], start: Tick, end: Tick) -> List<Survey> {
  // No train is left out, or taken for another.
  claim result.size == course.bodies.size and every i, found in result {
    found.route.legs == legs[i] and found.route.forecaster.body == course.bodies[i]
  }

  parallel.filled_by(
    course.bodies.size,
    i => Survey.new(
      Route { forecaster: Forecaster.new(course, course.bodies[i]), legs: legs[i], end },
      start,
    ),
  )
}

fn findings_of(surveys: [Survey], start: Tick, end: Tick, wants_slowest: Bool) -> Findings {
  claim result.is_safe() == every tick in start..end { every_train_parks(surveys, tick) }
  claim result.parked == parked_count(surveys, start, end)
  claim result.parked + result.failed == end - start

  // Each stop that fails is listed, and each that's listed fails as the list says.
  claim every tick in start..end { every_train_parks(surveys, tick) or result.lists(tick) }
  claim every stops in result.failing { is_borne_out(stops, surveys) }

  RideOutcomes { parked, blames } = RideOutcomes.new(surveys, start, end)
  stepped = parallel.map(blames, blame => step_first(blame, surveys[blame.train].route))
  var findings = Findings.new()
  for i, stops in stepped {
    invariant findings.parked == 0
    invariant findings.failed == blames[..i].sum(blame => blame.ticks.count())
    invariant every tick in start..end {
      if is_failing(blames[..i], tick) { findings.lists(tick) }
    }

    invariant every added in findings.failing { is_borne_out(added, surveys) }

    findings.add_failed(stops)
  }

  findings.add_parked(parked)
  failing = blames.map(blame => blame.ticks)
  first_safe = survey.first_safe_tick(failing, start)
  if wants_slowest and first_safe < end {
    findings.note_time(survey.slowest_stop(surveys, failing, first_safe))
  }

  findings
}

spec fn is_borne_out(stops: FailingStops, surveys: [Survey]) -> Bool {
  Failure { mishap, train, state } = stops.failure
  TickRange { first, end } = stops.ticks
  culprit = surveys.get(train) else return false
  printed = State.of(state, :failed(mishap))
  (rules, start) = (culprit.route.after_stop(), culprit.route.state_at(first))
  ticks = stops.failed_at - first
  is_exact = rules.keeps_moving(start, ticks) and rules.after(start, ticks) == printed

  (is_exact or not are_true(surveys)) and every tick in first..end {
    culprit.outcome_at(tick) == some(:failed(mishap, state.section))
      and (fails_first(surveys, train, tick) or not are_true(surveys))
  }
}

// Runs the ride to the end of a circuit, and keeps the legs that each train takes in it.
type Recorder {
  simulation: Simulation,
  legs: List<List<TimedLeg>>,
  ride_at_start: Ride,
  ending: Ending? = none,
}

// Returns whether there's more to do.
fn Recorder.leap(edit self, course: Course, circuit: Int, edit supply: Supply) -> Bool {
  (tick, is_early) = (@simulation.ride.tick, @simulation.ride.circuit(course) < circuit)
  @ending = @simulation.leap(course, Sensors {}, units.last_tick, (i, train, commands) => {
    leg = supply.next_leg(course, i, train, commands)
    if is_early { @legs[i].clear() }
    @legs[i].push(TimedLeg { tick, leg })
    leg
  })

  reached = @simulation.ride.circuit(course)
  if is_early and reached == circuit and @ending is none {
    @ride_at_start = @simulation.snapshot(course)
  }

  @ending is none and reached <= circuit
}

// The details come from stepping the first of the stops, which also tests its forecast.
fn step_first(blame: Blame, route: Route) -> FailingStops {
  claim (result.ticks, result.failure.train) == (blame.ticks, blame.train)
  claim blame.span.forecast.outcome == :failed(result.failure.mishap, result.failure.state.section)

  fate = blame.span.branches.fate(route, blame.ticks.first)
  :failed(mishap) = fate.motion else panic("a stop that's forecast to fail does")
  if blame.span.forecast.outcome != :failed(mishap, fate.end.section) {
    panic("a stop fails in the way that was forecast")
  }

  failure = Failure { mishap, train: blame.train, state: fate.end }
  FailingStops { ticks: blame.ticks, failed_at: blame.ticks.first + fate.ticks, failure }
}
