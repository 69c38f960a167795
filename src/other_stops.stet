// Tries a stop at every tick outside the circuit that was checked, from switching on to the end of
// running on. Trains start in a queue, and seldom take two laps alike, so no circuit can stand for
// another.
import parallel
import ./course { Course }
import ./findings { FailingStops, Findings }
import ./recording { Recording }
import ./ride { Ride }
import ./sweep { Sweep }
import ./units { Tick }

// The first range of stops that fails, and the circuit that they're pressed in. That's 0 before the
// first dispatch.
pub data EarliestFailure { circuit: Int, stops: FailingStops }

pub type OtherStops {
  pub readonly parked: Size = 0,
  pub readonly failed: Size = 0,
  pub readonly earliest: EarliestFailure? = none,
}
  claim (@earliest is none) == (@failed == 0)

// The ride has to get to `until` with no stop pressed, and a circuit has to end there.
pub fn try_all(course: Course, checked: Sweep, until: Tick) -> OtherStops {
  // Each tick before or after the checked circuit is counted once.
  claim result.parked + result.failed == checked.start + until - checked.ride.tick

  // It finds no failure only if each of those ticks is in a circuit whose stops all parked.
  claim every tick in 0..until {
    result.failed > 0 or checked.start <= tick < checked.ride.tick or is_counted_safe(tick)
  }

  var stops = OtherStops {}
  stops.try_between(course, Ride.new(course), checked.start)
  stops.try_between(course, checked.ride, until)
  stops
}

spec fn is_counted_safe(tick: Int) -> Bool {
  any count_some returned circuits {
    any counted in circuits {
      counted.start <= tick < counted.ride.tick and counted.findings.is_safe()
    }
  }
}

fn OtherStops.try_between(edit self, course: Course, from: Ride, end: Tick) {
  claim @parked + @failed == old @parked + old @failed + end - from.tick
  claim @failed >= old @failed
  claim every tick in from.tick..end { @failed > 0 or is_counted_safe(tick) }

  var ride = copy from
  while ride.tick < end {
    for counted in count_some(course, ride, end) {
      if counted.start != ride.tick { panic("a circuit starts where the last one ended") }
      @add(ride.circuit(course), counted.findings)
      ride = counted.ride
    }
  }

  if ride.tick != end {
    panic("a circuit ends at the same tick each time that it's run")
  }
}

// One stretch of one train's lap can take nearly all of a circuit's time, so it takes several
// circuits to keep every core busy. Any more would only use memory.
const circuits_at_once = 16

// How the stops in one circuit ended. `ride` is as it is at the end of it.
data CountedCircuit { start: Tick, findings: Findings, ride: Ride }

// Counts the stops in the next few circuits.
fn count_some(course: Course, from: Ride, end: Tick) -> List<CountedCircuit> {
  var recordings = List<Recording>(), ride = copy from
  while ride.tick < end and recordings.size < circuits_at_once {
    recording = Recording.new(course, ride, ride.circuit(course)) catch _ {
      panic("the ride gets through its circuits")
    }

    ride = recording.ride
    recordings.push(recording)
  }

  parallel.map(recordings, recording => CountedCircuit {
    start: recording.ride_at_start.tick,
    findings: sweep.count_stops(course, recording),
    ride: recording.ride,
  })
}

// Circuits have to be added in order.
fn OtherStops.add(edit self, circuit: Int, findings: Findings) {
  claim (@parked, @failed) == (old @parked + findings.parked, old @failed + findings.failed)

  // A later failure never takes the place of an earlier one.
  claim @earliest == (old @earliest
    else findings.failing.first().map(stops => EarliestFailure { circuit, stops }))

  @parked += findings.parked
  @failed += findings.failed
  if @earliest is none and findings.failing.first() is some(stops) {
    @earliest = EarliestFailure { circuit, stops }
  }
}
