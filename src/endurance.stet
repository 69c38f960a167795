// Runs a ride on past the circuit that was checked, with no stop pressed and every sensor working.
// The trains' spacing may still be changing, so a later circuit can fail where that one didn't.
import ./course { Course }
import ./driver { Drive, Watcher }
import ./replay { Replay, Script }
import ./ride { Breakdown, Ride }
import ./units { Tick }

pub const extra_circuits = 100

pub type Endurance = lasted(until: Tick) | broke_down(circuit: Int, Breakdown)

// Plays the rest of the run that `run --circuit` would, without telling its events.
pub fn run_on(course: Course, ride: Ride, last_circuit: Int) -> Endurance {
  script = Script { circuits: last_circuit }
  Drive { replay, watcher } = driver.drive(course, ride, script, CircuitCounter {}, _ => {})
  ending = replay.ending else return :lasted(replay.simulation.ride.tick)
  :broke_down(watcher.circuit, Breakdown.of(ending))
}

// `circuit` is the one that the last leap began in. A failure on the very tick of a dispatch ends
// that circuit's run, though the ride has then counted the next.
type CircuitCounter { circuit: Int = 0 }

CircuitCounter is Watcher {
  fn see_leap(edit self, course: Course, before: Ride, _after: Replay) {
    @circuit = before.circuit(course)
  }
}
