// Runs a ride on past the circuit that was checked, with no stop pressed and every sensor working.
// The trains' spacing may still be changing, so a later circuit can fail where that one didn't.
import ./course { Course }
import ./replay { Replay, Script }
import ./ride { Ride }
import ./supply { Supply }
import ./sweep { Breakdown }
import ./timetable { Timetable }
import ./units { Tick }

pub const extra_circuits = 100

pub type Endurance = lasted(until: Tick) | broke_down(circuit: Int, Breakdown)

// Plays the rest of the run that `run --circuit` would, without telling its events.
pub fn run_on(course: Course, ride: Ride, last_circuit: Int) -> Endurance {
  script = Script { circuits: last_circuit }
  trial = RunningOn { replay: Replay.resume(course, ride) }
  circuits_left = last_circuit - ride.circuit(course) + 1
  var timetable = Timetable.new(course, ride, units.last_tick, circuits_left, trial)
  while not timetable.state().replay.is_over(course, script) {
    timetable.drive(course, (state, supply) => state.leap(course, script, edit supply))
  }

  RunningOn { replay, circuit } = timetable.state()
  ending = replay.ending else return :lasted(replay.simulation.ride.tick)
  :broke_down(circuit, Breakdown.of(ending))
}

// `circuit` is the one that the last leap began in. A failure on the very tick of a dispatch ends
// that circuit's run, though the ride has then counted the next.
type RunningOn { replay: Replay, circuit: Int = 0 }

// Returns whether there's more to do.
fn RunningOn.leap(edit self, course: Course, script: Script, edit supply: Supply) -> Bool {
  @circuit = @replay.simulation.ride.circuit(course)
  @replay.leap(course, script, edit supply)
  not @replay.is_over(course, script)
}
