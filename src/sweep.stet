// Branches an emergency stop from every tick of one circuit.
import parallel
import ./course { Course }
import ./findings { Findings, Window }
import ./forecast { Forecaster }
import ./ride { Ending, Failure, Sensors, Simulation }
import ./route { Route, TimedLeg }
import ./supply { Supply }
import ./survey { FailingRange, Survey, Verdicts }
import ./timetable { Timetable }
import ./units { Tick }

// The ticks from `start` up to `end`, and how the stops at them ended.
pub data Sweep { start: Tick, end: Tick, findings: Findings }

// The ride failed by the end of the circuit, with no emergency stop.
pub data Breakdown { tick: Tick, failure: Failure }

pub fn sweep(course: Course, circuit: Int) -> Sweep {
  recorder = Recorder {
    simulation: Simulation.new(course),
    legs: course.bodies.map(_ => List<TimedLeg>()),
  }

  var timetable = Timetable.new(course, units.last_tick, circuit, recorder)
  timetable.drive(course, (state, supply) => state.leap(course, circuit, edit supply))

  Recorder { simulation, legs, start, ending } = timetable.state()
  if ending is some(ended) {
    failure = ended.failure else panic("with a spare section and working sensors, a train can move")
    fail Breakdown { tick: ended.tick, failure }
  }

  end = simulation.ride.tick
  Sweep { start, end, findings: try_stops(course, legs, start, end) }
}

fn try_stops(course: Course, legs: [List<TimedLeg>], start: Tick, end: Tick) -> Findings {
  surveys = parallel.filled_by(
    legs.size,
    i => Survey.new(
      Route { forecaster: Forecaster.new(course, course.bodies[i]), legs: legs[i] },
      start,
      end,
    ),
  )

  Verdicts { parked, failing } = Verdicts.new(surveys, start, end)
  var findings = Findings.new()
  for window in parallel.map(failing, range => window_of(range, surveys[range.train].route)) {
    findings.add_failed(window)
  }

  findings.add_parked(parked)
  first_safe = survey.first_safe_tick(failing, start)
  if first_safe < end {
    findings.note_time(survey.slowest_stop(surveys, failing, first_safe))
  }

  findings
}

// Runs the ride to the end of a circuit, and keeps the legs that each train takes in it.
type Recorder {
  simulation: Simulation,
  legs: List<List<TimedLeg>>,
  start: Tick = 0,
  ending: Ending? = none,
}

// Returns whether there's more to do.
fn Recorder.leap(edit self, course: Course, circuit: Int, edit supply: Supply) -> Bool {
  (tick, is_early) = (@simulation.ride.tick, @simulation.ride.circuit(course) < circuit)
  @ending = @simulation.leap(course, Sensors {}, units.last_tick, (i, train, commands) => {
    leg = supply.next_leg(course, i, train, commands)
    if is_early { @legs[i].clear() }
    @legs[i].push(TimedLeg { tick, leg })
    leg
  })

  if is_early { @start = @simulation.ride.tick }
  @ending is none and @simulation.ride.circuit(course) <= circuit
}

fn window_of(range: FailingRange, route: Route) -> Window {
  :failed(mishap, _) = range.span.forecast.outcome else panic("only failures make a range")
  fate = range.span.branches.fate(route, range.first)
  failure = Failure { mishap, train: range.train, state: fate.train }
  Window { first: range.first, last: range.end - 1, failed_at: fate.tick, failure }
}
