// What it means for a survey to be true, what that rests on, and the lemmas about its phases.
part of survey

pub spec fn Survey.is_true(self) -> Bool {
  every span in @spans { span.is_true(@route) }
}

// What a true survey says of a tick is what single steps come to, if the stop is pressed then.
pub proof fn true_surveys_agree_with_steps(survey: Survey, tick: Int) {
  require survey.is_true(), survey.start <= tick < survey.route.end

  claim survey.outcome_at(tick) is some(outcome) and any ticks: Int {
    survey.route.after_stop().ends_at(survey.route.state_at(tick), ticks, outcome)
  }

  i = survey.spans.find_where(span => tick < span.branches.end) else 0
  prove survey.spans[i].branches.has(tick) and survey.spans[i].is_true_at(survey.route, tick)
}

// This is only tested. The forecasts come from energy bounds in floats.
spec fn forecasts_hold(route: Route, start: Tick) -> Bool {
  if phases(route, start) returns found {
    every phase in found { phase.forecasts_hold(route) }
  }
}

spec fn Phase.forecasts_hold(self, route: Route) -> Bool {
  (@kind is :resting | :coasting or joint_forecasts_hold(route, @first, @end))
    and every tick in @first..@end { single_forecasts_hold(route, tick) }
}

spec fn Phase.is_part_of(self, route: Route) -> Bool {
  route.legs.first() is some(earliest)
    and earliest.tick <= @first < @end <= route.end
    and every tick in @first..@end {
      (@kind != :coasting or route.pace_at(tick) == :coasting)
        and (@kind != :resting or route.pace_at(tick) == :resting)
    }
}

proof fn a_stop_changes_nothing(phase: Phase, route: Route) {
  require route.is_exact(), phase.is_part_of(route)

  claim if phase.kind == :coasting {
    every tick in phase.first..=phase.end { route.coasts(phase.first, tick) }
  } by {
    prove every tick in phase.first..=phase.end { route.coasts(phase.first, tick) } by {
      keeps_its_pace_until(route, phase.first, tick, :coasting)
    }
  }

  spec start = route.state_at(phase.first)
  claim if phase.kind == :resting {
    route.after_stop().step(start).motion == :held
      and every tick in phase.first..phase.end { route.state_at(tick) == start }
  } by {
    keeps_its_pace(route, phase.first)
    prove every tick in phase.first..phase.end { route.state_at(tick) == start } by {
      keeps_its_pace_until(route, phase.first, tick, :resting)
    }
  }
}

spec fn are_consecutive(phases: [Phase], first: Int, end: Int) -> Bool {
  if phases.is_empty() { return first == end }
  phases[0].first == first
    and phases[phases.size - 1].end == end
    and every i in 1..phases.size { phases[i - 1].end == phases[i].first }
}

proof fn leader_fails_first(surveys: [Survey], spans: [Span], train: Int, tick: Int) {
  require are_true(surveys), spans.size == surveys.size, leads(spans, train)
  require every i, span in spans { surveys[i].bears_out(span) and span.branches.has(tick) }

  claim fails_first(surveys, train, tick)

  route = surveys[train].route
  prove every i, other in surveys {
    if i != train and spans[i].forecast.outcome != :parked {
      outlasts(other.route, route, tick, Int(i < train))
    }
  } by {
    times_tell_the_order(spans[train], route, spans[i], other.route, tick, Int(i < train))
  }
}
