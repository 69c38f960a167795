// The stages of a check, and the verdict that they come to.
import ./course { Course }
import ./endurance { extra_circuits }
import ./other_stops { EarliestFailure, OtherStops }
import ./ride { Breakdown }
import ./silences { Silenced }
import ./sweep { Sweep }
import ./units { Tick }

// How far a check got, and what it found. It ends at the first stage that finds a failure.
pub type Inspection =
  | broke_down(Breakdown)  // The ride didn't get to the end of the checked circuit.
  | stops_failed(Sweep)  // Some of that circuit's stops failed.
  | broke_down_later(Sweep, circuit: Int, Breakdown)  // Running on found a failure.
  | other_stops_failed(AllStops, EarliestFailure)  // Some stops in other circuits failed.
  | stops_parked(AllStops)  // No stop failed, and silences weren't asked for.
  | silences_tried(AllStops, List<Silenced>)  // No stop failed, but silences may have.

// The stops from switching on up to `until`, which is where running on ended.
pub data AllStops { checked: Sweep, until: Tick, other_stops: OtherStops }

pub table Verdict   | is_safe: Bool {
  running_fails     | false
  stops_fail        | false
  silences_fail     | false
  safe_for_stops    | true
  safe_for_silences | true
}

pub fn Inspection.verdict(self) -> Verdict {
  match self {
    :broke_down(_) | :broke_down_later(_, _, _) => :running_fails
    :stops_failed(_) | :other_stops_failed(_, _) => :stops_fail
    :stops_parked(_) => :safe_for_stops
    :silences_tried(_, found) if silences.every_silence_parks(found) => :safe_for_silences
    :silences_tried(_, _) => :silences_fail
  }
}

pub fn inspect(course: Course, circuit: Int, tries_silences: Bool) -> Inspection {
  // It's safe exactly when every stop in the circuit parks, the ride then lasts for 100 more, and
  // every other stop up to their end parks. So must every silence in that circuit, if they're
  // tried.
  claim result.verdict().is_safe == any sweep.sweep(_, asked) returned swept {
    asked == circuit
      and swept.findings.is_safe()
      and any endurance.run_on(_, from, to) returned ran {
        from == swept.ride
          and to == circuit + 100
          and any other_stops.try_all(_, checked, until) returned tried {
            identical(checked, swept) and ran == :lasted(until) and tried.failed == 0
          }
      }
      and (not tries_silences or any silences.try_all(_, first, end) returned found {
        (first, end) == (swept.ride_at_start, swept.end)
          and every silenced in found { silenced.tally.failed == 0 }
      })
  }

  // The counts that are kept for the report agree with the verdict.
  claim result.verdict().is_safe == result.counts_no_failure()

  // The stops are tried with the trains that were given.
  claim before sweep.sweep(tried, _) { identical(tried, course) }

  // A ride that's already unsafe isn't run on.
  claim before endurance.run_on(_, _, _) {
    last sweep.sweep returned swept and swept.findings.is_safe()
  }

  // Silences are tried only if they're asked for, and the ride is safe without them.
  claim before silences.try_all(_, _, _) {
    tries_silences
      and last endurance.run_on returned ran
      and ran is :lasted(_)
      and last other_stops.try_all returned tried
      and tried.failed == 0
  }

  checked = sweep.sweep(course, circuit) catch breakdown { return :broke_down(breakdown) }
  if not checked.findings.is_safe() { return :stops_failed(checked) }

  until = match endurance.run_on(course, checked.ride, circuit + extra_circuits) {
    :lasted(tick) => tick
    :broke_down(failed_in, breakdown) => return :broke_down_later(checked, failed_in, breakdown)
  }

  stops = AllStops { other_stops: other_stops.try_all(course, checked, until), checked, until }
  if stops.other_stops.earliest is some(earliest) { return :other_stops_failed(stops, earliest) }
  if not tries_silences { return :stops_parked(stops) }

  silenced = silences.try_all(course, stops.checked.ride_at_start, stops.checked.end)
  :silences_tried(stops, silenced)
}

// Whether it ran on to the end, and none of its counts has a failure.
spec fn Inspection.counts_no_failure(self) -> Bool {
  match self {
    :broke_down(_) | :stops_failed(_) | :broke_down_later(_, _, _) => false
    :other_stops_failed(stops, _) | :stops_parked(stops) => stops.count_no_failure()
    :silences_tried(stops, found) => stops.count_no_failure()
      and every silenced in found { silenced.tally.failed == 0 }
  }
}

spec fn AllStops.count_no_failure(self) -> Bool {
  @checked.findings.failed == 0 and @other_stops.failed == 0
}
