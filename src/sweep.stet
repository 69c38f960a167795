// Branches an emergency stop from every tick of one circuit.
import parallel
import ./branches { Brancher }
import ./course { Course }
import ./findings { Findings }
import ./ride { Ending, Failure, Ride }
import ./units { Tick }

// The ticks from `start` up to `end`, and how the stops at them ended.
pub data Sweep { start: Tick, end: Tick, findings: Findings }

// The ride failed by the end of the circuit, with no emergency stop.
pub data Breakdown { tick: Tick, failure: Failure }

// A share of the circuit for one core. It's long enough that most branches can reuse the last one's
// work, and short enough to divide the slow parts, such as the top of a lift.
data Stretch { start: Ride, ticks: Int }
const stretch_ticks = 256

// Working in batches keeps memory small, even if a circuit takes hours.
const batch_stretches = 4096

pub fn sweep(course: Course, circuit: Int) -> Sweep {
  var ride = Ride.new(course), findings = Findings.new()
  while ride.circuit(course) < circuit { advance(edit ride, course) }

  start = ride.tick
  while ride.circuit(course) == circuit {
    batch = next_batch(edit ride, course, circuit)
    for found in parallel.map(batch, stretch => sweep_stretch(course, stretch)) {
      findings.append(found)
    }
  }

  Sweep { start, end: ride.tick, findings }
}

// Runs the ride on, keeping a copy of it at the start of each stretch.
fn next_batch(edit ride: Ride, course: Course, circuit: Int) -> List<Stretch> {
  var batch = List<Stretch>()
  for elapsed in 0..batch_stretches * stretch_ticks {
    if ride.circuit(course) != circuit { break }
    if elapsed % stretch_ticks == 0 { batch.push(Stretch { start: ride, ticks: 0 }) }
    batch[batch.size - 1].ticks += 1
    advance(edit ride, course)
  }

  batch
}

fn sweep_stretch(course: Course, stretch: Stretch) -> Findings {
  var ride = copy stretch.start, brancher = Brancher.new(), findings = Findings.new()
  for _ in 0..stretch.ticks {
    findings.record(ride.tick, brancher.stop(course, ride))
    advance(edit ride, course)
  }

  findings
}

fn advance(edit ride: Ride, course: Course) {
  ending = ride.step(course) else return
  failure = ending.failure else panic("with a spare section and working sensors, a train can move")
  fail Breakdown { tick: ending.tick, failure }
}
