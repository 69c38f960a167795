// Tries a stop at every tick outside the circuit that was checked, from switching on to the end of
// running on. Trains start in a queue, and seldom take two laps alike, so no circuit can stand for
// another. Each is swept in turn, which needs no more memory than one does.
import ./course { Course }
import ./findings { Findings, Window }
import ./ride { Ride }
import ./sweep { Sweep }
import ./units { Tick }

// The stop at the window's first tick, and the circuit that it's pressed in. That's 0 before the
// first dispatch.
pub data FailingStop { circuit: Int, window: Window }

pub type Others {
  pub readonly parked: Size = 0,
  pub readonly failed: Size = 0,
  pub readonly earliest: FailingStop? = none,
}
  claim (@earliest is none) == (@failed == 0)

// The ride has to get to `until` with no stop pressed, and a circuit has to end there.
pub fn try_all(course: Course, checked: Sweep, until: Tick) -> Others {
  var others = Others {}
  others.try_between(course, Ride.new(course), checked.start)
  others.try_between(course, checked.ride, until)
  others
}

fn Others.try_between(edit self, course: Course, from: Ride, end: Tick) {
  var ride = copy from
  while ride.tick < end {
    circuit = ride.circuit(course)
    swept = sweep.sweep_from(course, ride, circuit, wants_slowest: false) catch _ {
      panic("the ride gets through its circuits")
    }

    @add(circuit, swept.findings)
    ride = swept.ride
  }

  if ride.tick != end {
    panic("a circuit ends at the same tick each time that it's run")
  }
}

// Circuits have to be added in order.
fn Others.add(edit self, circuit: Int, findings: Findings) {
  @parked += findings.parked
  @failed += findings.failed
  if @earliest is none and findings.windows.first() is some(window) {
    @earliest = FailingStop { circuit, window }
  }
}
