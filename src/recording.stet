// Runs a ride through one circuit, and keeps the legs that its stops will branch from.
import ./course { Course }
import ./driver { Drive, Watcher }
import ./legs { Leg }
import ./replay { Replay, Script }
import ./ride { Breakdown, Ride }
import ./route { TimedLeg }
import ./units { Tick }

// The legs that each train takes in one circuit. `ride` is as it is at the end.
pub data Recording { legs: List<List<TimedLeg>>, ride_at_start: Ride, ride: Ride }

// `from` is at start-up, or at the start of this circuit or an earlier one. The ticks before the
// first dispatch are circuit 0.
pub fn Recording.new(course: Course, from: Ride, circuit: Int) -> Recording {
  recorder = Recorder {
    circuit,
    is_early: from.circuit(course) < circuit,
    legs: course.bodies.map(_ => List<TimedLeg>()),
    ride_at_start: from,
  }

  Drive { replay, watcher } =
    driver.drive(course, from, Script { circuits: circuit }, recorder, _ => {})
  if replay.ending is some(ending) { fail Breakdown.of(ending) }
  Recorder { legs, ride_at_start, .. } = take watcher
  Recording { legs, ride_at_start, ride: replay.simulation.snapshot(course) }
}

type Recorder { circuit: Int, is_early: Bool, legs: List<List<TimedLeg>>, ride_at_start: Ride }

Recorder is Watcher {
  // Until the circuit begins, only the leg that a train is on can be needed.
  fn see_leg(edit self, i: Int, tick: Tick, leg: Leg) {
    if @is_early { @legs[i].clear() }
    @legs[i].push(TimedLeg { tick, leg })
  }

  fn see_leap(edit self, course: Course, _before: Ride, after: Replay) {
    if @is_early and after.simulation.ride.circuit(course) == @circuit and after.ending is none {
      (@is_early, @ride_at_start) = (false, after.simulation.snapshot(course))
    }
  }
}
