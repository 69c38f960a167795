// Branches an emergency stop from every tick of one circuit. It records the circuit, surveys how
// each train would end up, and sums up the surveys.
import ./course { Course }
import ./findings { Findings }
import ./recording { Recording }
import ./ride { Ride }
import ./slowest { SafeStop, slowest_stop }
import ./summary { findings_of }
import ./survey { survey_trains }
import ./units { Tick }

// The ticks from `start` up to `end`, and how the stops at them ended. `ride` is as it is at `end`.
pub data Sweep {
  start: Tick,
  end: Tick,
  findings: Findings,
  slowest: SafeStop?,
  ride_at_start: Ride,
  ride: Ride,
}

pub fn sweep(course: Course, circuit: Int) -> Sweep {
  claim if succeeds {
    any Sweep.new returned swept { identical(swept, result) }
  }

  Sweep.new(course, Recording.new(course, Ride.new(course), circuit))
}

pub fn Sweep.new(course: Course, recording: Recording) -> Sweep {
  claim come_from_the_surveys(result.findings, result.start, result.end)
  claim (result.start, result.end) == (recording.ride_at_start.tick, recording.ride.tick)
    and result.ride == recording.ride
  claim result.findings.parked + result.findings.failed == result.end - result.start

  (start, end) = (recording.ride_at_start.tick, recording.ride.tick)
  surveys = survey_trains(course, recording.legs, start, end)
  findings = findings_of(surveys, start, end)
  Sweep {
    start,
    end,
    findings,
    slowest: slowest_stop(surveys, findings.failing.map(stops => stops.ticks), start, end),
    ride_at_start: recording.ride_at_start,
    ride: recording.ride,
  }
}

// A sweep's findings alone. The search for its slowest stop can take far longer than all the rest.
pub fn count_stops(course: Course, recording: Recording) -> Findings {
  claim come_from_the_surveys(result, recording.ride_at_start.tick, recording.ride.tick)
  claim result.parked + result.failed == recording.ride.tick - recording.ride_at_start.tick

  (start, end) = (recording.ride_at_start.tick, recording.ride.tick)
  findings_of(survey_trains(course, recording.legs, start, end), start, end)
}

// The findings are those of all the trains' surveys, over the whole circuit.
spec fn come_from_the_surveys(findings: Findings, start: Tick, end: Tick) -> Bool {
  any findings_of(surveys, from, to) returned counted {
    (from, to) == (start, end)
      and identical(counted, findings)
      and any survey_trains returned found { identical(found, surveys) }
  }
}
