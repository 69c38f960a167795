// Branches an emergency stop from every tick of one circuit.
import parallel
import ./branches { Brancher }
import ./course { Course }
import ./findings { Findings }
import ./ride { Ending, Failure, Ride }
import ./units { Tick }

// The ticks from `start` up to `end`, and how the stops at them ended.
pub data Sweep { start: Tick, end: Tick, findings: Findings }

// The ride failed by the end of the circuit, with no emergency stop.
pub data Breakdown { tick: Tick, failure: Failure }

// A share of the circuit for one core. It's long enough that most branches can reuse the last one's
// work, and short enough to divide the slow parts, such as the top of a lift.
data Stretch { start: Ride, ticks: Int }
const stretch_ticks = 256

pub fn sweep(course: Course, circuit: Int) -> Sweep {
  var ride = Ride.new(course), stretches = List<Stretch>()
  while ride.circuit(course) < circuit { advance(edit ride, course) }

  start = ride.tick
  while ride.circuit(course) == circuit {
    if (ride.tick - start) % stretch_ticks == 0 {
      stretches.push(Stretch { start: ride, ticks: 0 })
    }

    stretches[stretches.size - 1].ticks += 1
    advance(edit ride, course)
  }

  var findings = Findings.new()
  for found in parallel.map(stretches, stretch => sweep_stretch(course, stretch)) {
    findings.append(found)
  }

  Sweep { start, end: ride.tick, findings }
}

fn sweep_stretch(course: Course, stretch: Stretch) -> Findings {
  var ride = copy stretch.start, brancher = Brancher.new(), findings = Findings.new()
  for _ in 0..stretch.ticks {
    findings.record(ride.tick, brancher.stop(course, ride))
    advance(edit ride, course)
  }

  findings
}

fn advance(edit ride: Ride, course: Course) {
  ending = ride.step(course) else return
  failure = ending.failure else panic("with a spare section and working sensors, a train can move")
  fail Breakdown { tick: ending.tick, failure }
}
