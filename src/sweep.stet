// Branches an emergency stop from every tick of one circuit. It records the circuit, surveys how
// each train would end up, and sums up the surveys.
import ./course { Course }
import ./findings { Findings }
import ./recording { Recording }
import ./ride { Ride }
import ./summary { findings_of }
import ./survey { survey_trains }
import ./units { Tick }

// The ticks from `start` up to `end`, and how the stops at them ended. `ride` is as it is at `end`.
pub data Sweep { start: Tick, end: Tick, findings: Findings, ride_at_start: Ride, ride: Ride }

pub fn sweep(course: Course, circuit: Int) -> Sweep {
  claim if succeeds {
    any Sweep.new returned swept { identical(swept, result) }
  }

  Sweep.new(course, Recording.new(course, Ride.new(course), circuit), wants_slowest: true)
}

// Finding the slowest stop can take far longer than all the rest.
pub fn Sweep.new(course: Course, recording: Recording, wants_slowest: Bool) -> Sweep {
  // The findings come from all the trains' surveys, over the whole circuit.
  claim before findings_of(surveys, _, _, _) {
    last survey_trains returned found and identical(found, surveys)
  }

  claim any findings_of(_, from, to, _) returned counted {
    (from, to) == (result.start, result.end) and identical(counted, result.findings)
  }

  claim (result.start, result.end) == (recording.ride_at_start.tick, recording.ride.tick)
    and result.ride == recording.ride
  claim result.findings.parked + result.findings.failed == result.end - result.start

  (start, end) = (recording.ride_at_start.tick, recording.ride.tick)
  findings =
    findings_of(survey_trains(course, recording.legs, start, end), start, end, wants_slowest)
  Sweep { start, end, findings, ride_at_start: recording.ride_at_start, ride: recording.ride }
}
