// Tries a stop at every tick outside the circuit that was checked, from switching on to the end of
// running on. Trains start in a queue, and seldom take two laps alike, so no circuit can stand for
// another.
import parallel
import ./course { Course }
import ./findings { Findings, Window }
import ./ride { Ride }
import ./sweep { Recording, Sweep }
import ./units { Tick }

// The stop at the window's first tick, and the circuit that it's pressed in. That's 0 before the
// first dispatch.
pub data FailingStop { circuit: Int, window: Window }

pub type Others {
  pub readonly parked: Size = 0,
  pub readonly failed: Size = 0,
  pub readonly earliest: FailingStop? = none,
}
  claim (@earliest is none) == (@failed == 0)

// The ride has to get to `until` with no stop pressed, and a circuit has to end there.
pub fn try_all(course: Course, checked: Sweep, until: Tick) -> Others {
  var others = Others {}
  others.try_between(course, Ride.new(course), checked.start)
  others.try_between(course, checked.ride, until)
  others
}

fn Others.try_between(edit self, course: Course, from: Ride, end: Tick) {
  var ride = copy from
  while ride.tick < end {
    recordings = record_some(course, ride, end)
    for swept in parallel.map(recordings, one => one.sweep(course, wants_slowest: false)) {
      if swept.start != ride.tick { panic("a circuit starts where the last one ended") }
      @add(ride.circuit(course), swept.findings)
      ride = swept.ride
    }
  }

  if ride.tick != end {
    panic("a circuit ends at the same tick each time that it's run")
  }
}

// One stretch of one train's lap can take nearly all of a circuit's time, so it takes several
// circuits to keep every core busy. Any more would only use memory.
const circuits_at_once = 16

fn record_some(course: Course, from: Ride, end: Tick) -> List<Recording> {
  var recordings = List<Recording>(), ride = copy from
  while ride.tick < end and recordings.size < circuits_at_once {
    recording = sweep.record(course, ride, ride.circuit(course)) catch _ {
      panic("the ride gets through its circuits")
    }

    ride = recording.ride
    recordings.push(recording)
  }

  recordings
}

// Circuits have to be added in order.
fn Others.add(edit self, circuit: Int, findings: Findings) {
  @parked += findings.parked
  @failed += findings.failed
  if @earliest is none and findings.windows.first() is some(window) {
    @earliest = FailingStop { circuit, window }
  }
}
