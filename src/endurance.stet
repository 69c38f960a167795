// Runs a ride on past the circuit that was checked, with no stop pressed and every sensor working.
// The trains' spacing may still be changing, so a later circuit can fail where that one didn't.
import ./course { Course }
import ./replay { Replay, Script }
import ./ride { Ride }
import ./supply { Supply }
import ./sweep { Breakdown }
import ./units { Tick }

pub const extra_circuits = 100

pub type Endurance = lasted(until: Tick) | broke_down(circuit: Int, Breakdown)

// Plays the rest of the run that `run --circuit` would, without telling its events.
pub fn run_on(course: Course, ride: Ride, last_circuit: Int) -> Endurance {
  script = Script { circuits: last_circuit }
  var trial = Trial { replay: Replay.resume(course, ride) }, supply = Supply.new(course)
  while not trial.replay.is_over(course, script) { trial.leap(course, script, edit supply) }

  ending = trial.replay.ending else return :lasted(trial.replay.simulation.ride.tick)
  :broke_down(trial.circuit, Breakdown.of(ending))
}

// `circuit` is the one that the last leap began in. A failure on the very tick of a dispatch ends
// that circuit's run, though the ride has then counted the next.
type Trial { replay: Replay, circuit: Int = 0 }

fn Trial.leap(edit self, course: Course, script: Script, edit supply: Supply) {
  @circuit = @replay.simulation.ride.circuit(course)
  @replay.leap(course, script, edit supply)
}
