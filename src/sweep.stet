// Branches an emergency stop from every tick of one circuit.
import ./course { Course }
import ./findings { Findings }
import ./ride { Ending, Failure, Ride }
import ./units { Tick }

// The ticks from `start` up to `end`, and how the stops at them ended.
pub data Sweep { start: Tick, end: Tick, findings: Findings }

// The ride failed by the end of the circuit, with no emergency stop.
pub data Breakdown { tick: Tick, failure: Failure }

pub fn sweep(course: Course, circuit: Int) -> Sweep {
  var ride = Ride.new(course), findings = Findings.new()
  while ride.circuit(course) < circuit { advance(edit ride, course) }

  start = ride.tick
  while ride.circuit(course) == circuit {
    findings.record(ride.tick, stop_from(ride, course))
    advance(edit ride, course)
  }

  Sweep { start, end: ride.tick, findings }
}

fn advance(edit ride: Ride, course: Course) {
  ending = ride.step(course) else return
  failure = ending.failure else panic("with a spare section and working sensors, a train can move")
  fail Breakdown { tick: ending.tick, failure }
}

fn stop_from(ride: Ride, course: Course) -> Ending {
  var branch = copy ride
  branch.emergency_stop()
  loop {
    if branch.step(course) is some(ending) { return ending }
  }
}
