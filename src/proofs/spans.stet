// What it means for a span to be true, and the lemmas that keep it so as spans are divided and
// joined. All that's taken on trust is in `single_forecasts_hold` and `joint_forecasts_hold`.
part of spans

// Whatever Forecaster.from says along the branch for this tick comes true.
pub spec fn single_forecasts_hold(route: Route, tick: Int) -> Bool {
  opaque

  every trip: Trip {
    if trip.motion == :moving
        and trip.is_exact(route.after_stop(), route.state_at(tick))
        and route.forecaster.from(trip.end) returns some(Forecast { outcome, soonest, longest }) {
      route.after_stop().ends_within(State.of(trip.end, :moving), soonest, longest, outcome)
    }
  }
}

// So does whatever Forecaster.between says of any two waypoints from `first` to `end`.
pub spec fn joint_forecasts_hold(route: Route, first: Int, end: Int) -> Bool {
  every from: Waypoint {
    every to: Waypoint {
      if first <= from.tick and from.tick + 1 < to.tick <= end {
        joint_forecast_holds(route, from, to)
      }
    }
  }
}

spec fn joint_forecast_holds(route: Route, from: Waypoint, to: Waypoint) -> Bool {
  opaque

  if route.passes(from)
      and route.passes(to)
      and route.forecast(from, to) returns some(Forecast { outcome, soonest, longest }) {
    every tick in from.tick..to.tick {
      route.after_stop()
        .ends_within(route.state_at(tick), from.tick + soonest - tick, longest, outcome)
    }
  }
}

// The branches really do leave the route as their origin says, and can be forecast.
pub spec fn Branches.are_on(self, route: Route) -> Bool {
  opaque

  route.is_exact() and @end <= route.end and match @origin {
    :apart(first, end) => @first + 1 < @end
      and route.state_at(@first).is_of(first)
      and route.state_at(@end).is_of(end)
      and joint_forecasts_hold(route, @first, @end)
      and every tick in @first..@end { single_forecasts_hold(route, tick) }
    :common(trip) => trip.is_exact(route.after_stop(), route.state_at(@first))
      and @end - 1 <= @first + trip.ticks
      and single_forecasts_hold(route, @first)
      and every tick in @first..@end { route.coasts(@first, tick) }
    :held(train) => every tick in @first..@end { route.holds(train, tick) }
  }
}

// Single steps bring each of the branches to the span's outcome, within its times.
pub spec fn Span.is_true(self, route: Route) -> Bool {
  opaque

  @branches.are_on(route)
    and every tick in @branches.first..@branches.end { @is_true_at(route, tick) }
}

pub spec fn Span.is_true_at(self, route: Route, tick: Int) -> Bool {
  Forecast { outcome, soonest, longest } = @forecast
  delay = tick - @branches.first
  most = if @branches.origin is :common(_) { longest - delay } else { longest }
  route.after_stop().ends_within(route.state_at(tick), soonest - delay, most, outcome)
}

proof fn common_branches_end_together(span: Span, route: Route) {
  require span.branches.origin is :common(_), span.branches.are_on(route)
  require span.is_true_at(route, span.branches.first)

  claim span.is_true(route)

  Branches { first, end, .. } = span.branches
  Forecast { outcome, soonest, longest } = span.forecast
  prove every tick in first..end { span.is_true_at(route, tick) } by {
    laws.ends_alike_from_later(
      route.after_stop(),
      route.state_at(first),
      tick - first,
      soonest,
      longest,
      outcome,
    )
  }
}

// `vague` says no more of this tick than `known` does.
proof fn says_less(vague: Span, known: Span, route: Route, tick: Int) {
  require known.is_true(route), known.branches.has(tick), vague.branches.has(tick)
  require vague.forecast.outcome == known.forecast.outcome
  require vague.branches.first + vague.forecast.soonest
    <= max(known.branches.first + known.forecast.soonest, tick)
  require vague.forecast.longest >= known.forecast.longest
  require vague.branches.origin is not :common(_)
    or tick == vague.branches.first
    or (known.branches.origin is :common(_) and known.branches.first == vague.branches.first)

  claim vague.is_true_at(route, tick)
}

spec fn goes_on_from(rules: Laws, trip: Trip, longer: Trip) -> Bool {
  if trip.motion != :moving { return longer == trip }
  (middle, more) = (State.of(trip.end, :moving), longer.ticks - trip.ticks)
  more >= 0
    and rules.keeps_moving(middle, more)
    and rules.after(middle, more) == State.of(longer.end, longer.motion)
}

proof fn trips_join(rules: Laws, start: State, trip: Trip, longer: Trip) {
  require goes_on_from(rules, trip, longer)

  claim if trip.is_exact(rules, start) { longer.is_exact(rules, start) }

  if trip.ticks >= 0 {
    laws.runs_join(rules, start, trip.ticks, longer.ticks - trip.ticks)
  }
}

// After a stop at this tick, the first train moves for at least `lead` ticks more than the second.
pub spec fn outlasts(later: Route, sooner: Route, tick: Int, lead: Int) -> Bool {
  opaque

  any ticks: Int {
    sooner.after_stop().after(sooner.state_at(tick), ticks).motion != :moving
      and later.after_stop().keeps_moving(later.state_at(tick), ticks + lead)
  }
}

pub spec fn Span.ends_before(self, other: Span, lead: Int) -> Bool {
  last_start = if @branches.origin is :common(_) { @branches.first } else { @branches.end - 1 }
  last_start + @forecast.longest + lead <= other.branches.first + other.forecast.soonest
}

pub proof fn times_tell_the_order(
  a: Span,
  sooner: Route,
  b: Span,
  later: Route,
  tick: Int,
  lead: Int,
) {
  require a.is_true(sooner), b.is_true(later), a.branches.has(tick), b.branches.has(tick)
  require lead >= 0, a.ends_before(b, lead)

  claim outlasts(later, sooner, tick, lead)

  prove a.is_true_at(sooner, tick) and b.is_true_at(later, tick)

  (rules, start) = (later.after_stop(), later.state_at(tick))
  prove every ticks in 0..=b.forecast.longest {
    every fewer in 0..=ticks {
      if rules.keeps_moving(start, ticks) { rules.keeps_moving(start, fewer) }
    }
  }
}
