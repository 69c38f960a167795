// Sums up the trains' surveys as the findings for a circuit.
import parallel
import ./findings { FailingStops, Findings }
import ./laws { State }
import ./ride { Failure }
import ./route { Route }
import ./survey {
  Blame, RideOutcomes, Survey, are_true, every_train_parks, fails_first, is_failing, parked_count,
}
import ./tick_range { TickRange }
import ./units { Tick }

pub fn findings_of(surveys: [Survey], start: Tick, end: Tick) -> Findings {
  claim result.is_safe() == every tick in start..end { every_train_parks(surveys, tick) }
  claim result.parked == parked_count(surveys, start, end)
  claim result.parked + result.failed == end - start

  // Each stop that fails is listed, and each that's listed fails as the list says.
  claim every tick in start..end { every_train_parks(surveys, tick) or result.lists(tick) }
  claim every stops in result.failing { is_borne_out(stops, surveys) }

  RideOutcomes { parked, blames } = RideOutcomes.new(surveys, start, end)
  stepped = parallel.map(blames, blame => step_first(blame, surveys[blame.train].route))
  var findings = Findings.new()
  for i, stops in stepped {
    invariant findings.parked == 0
    invariant findings.failed == blames[..i].sum(blame => blame.ticks.count())
    invariant every tick in start..end {
      if is_failing(blames[..i], tick) { findings.lists(tick) }
    }

    invariant every added in findings.failing { is_borne_out(added, surveys) }

    findings.add_failed(stops)
  }

  findings.add_parked(parked)
  findings
}

spec fn is_borne_out(stops: FailingStops, surveys: [Survey]) -> Bool {
  Failure { mishap, train, state } = stops.failure
  TickRange { first, end } = stops.ticks
  culprit = surveys.get(train) else return false
  printed = State.of(state, :failed(mishap))
  (rules, start) = (culprit.route.after_stop(), culprit.route.state_at(first))
  ticks = stops.failed_at - first
  is_exact = rules.keeps_moving(start, ticks) and rules.after(start, ticks) == printed

  (is_exact or not are_true(surveys)) and every tick in first..end {
    culprit.outcome_at(tick) == some(:failed(mishap, state.section))
      and (fails_first(surveys, train, tick) or not are_true(surveys))
  }
}

// The details come from stepping the first of the stops, which also tests its forecast.
fn step_first(blame: Blame, route: Route) -> FailingStops {
  claim (result.ticks, result.failure.train) == (blame.ticks, blame.train)
  claim blame.span.forecast.outcome == :failed(result.failure.mishap, result.failure.state.section)

  fate = blame.span.branches.fate(route, blame.ticks.first)
  :failed(mishap) = fate.motion else panic("a stop that's forecast to fail does")
  if blame.span.forecast.outcome != :failed(mishap, fate.end.section) {
    panic("a stop fails in the way that was forecast")
  }

  failure = Failure { mishap, train: blame.train, state: fate.end }
  FailingStops { ticks: blame.ticks, failed_at: blame.ticks.first + fate.ticks, failure }
}
