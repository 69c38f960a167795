// Works out how one train would end up after a stop at each tick.
//
// After a stop every device holds, whatever the sensors say, and trains can't meet unless one has
// already failed. So each train's fate depends on its own state alone. Neighboring branches are
// forecast together. Where that can't tell, they're divided, and a single one is stepped on.
import ./controller { all_hold }
import ./forecast { Forecast }
import ./laws { Laws, State }
import ./legs { Trip }
import ./route { Route, Waypoint }
import ./train { Train }
import ./units { Tick }

part proofs/spans

// One train's branches, for the stops from tick `first` up to `end`.
pub data Branches { first: Tick, end: Tick, origin: Origin } where first < end

pub type Origin =
  | apart(first: Train, end: Train)  // Each leaves the route at its own tick.
  | common(Trip)  // They all go the way of the first, which has been stepped this far.
  | held(Train)  // It's already held, and each takes a tick to find that it stays so.

pub fn Branches.has(self, tick: Int) -> Bool { @first <= tick < @end }

// If there's more than one tick between the waypoints, the train has to be moving at all of them,
// and enter one new section at most.
pub fn Branches.apart(from: Waypoint, to: Waypoint) -> Branches {
  origin: Origin = if to.tick == from.tick + 1 {
    :common(Trip { end: from.train, ticks: 0, motion: :moving })
  } else {
    :apart(from.train, to.train)
  }

  Branches { first: from.tick, end: to.tick, origin }
}

// The train has to be coasting from `first` up to the waypoint.
pub fn Branches.coasting(first: Tick, to: Waypoint) -> Branches {
  trip = Trip { end: to.train, ticks: to.tick - first, motion: :moving }
  Branches { first, end: to.tick, origin: :common(trip) }
}

// Branches that are known to have the same outcome.
pub data Span { branches: Branches, forecast: Forecast }

// The spans go from `first` up to `end`, with no gap and no overlap.
pub spec fn is_tiling(spans: [Span], first: Int, end: Int) -> Bool {
  if spans.is_empty() { return first == end }
  spans[0].branches.first == first
    and spans[spans.size - 1].branches.end == end
    and every i in 1..spans.size { spans[i - 1].branches.end == spans[i].branches.first }
}

pub proof fn tilings_are_in_order(spans: [Span], first: Int, end: Int) {
  require is_tiling(spans, first, end)

  claim every j in 0..spans.size {
    every i in 0..j { spans[i].branches.end <= spans[j].branches.first }
  }
}

// Adds spans that cover the branches, in order.
pub fn Branches.resolve(self, route: Route, edit spans: List<Span>) {
  claim (old spans).is_prefix_of(spans) and is_tiling(spans[old spans.size..], @first, @end)
  claim if @origin is :common(_) { spans.size == old spans.size + 1 }
  claim if @are_on(route) {
    every i in old spans.size..spans.size { spans[i].is_true(route) }
  }

  if @forecast(route) is some(forecast) {
    spans.push(Span { branches: self, forecast })
    return
  }

  count = spans.size
  (early, late) = @refine(route)
  early.resolve(route, edit spans)
  if late is some(rest) { rest.resolve(route, edit spans) }

  // Halves that agree are joined again, so that memory stays small even if no forecast helps.
  if spans[count..] is [a, b] and a.forecast.outcome == b.forecast.outcome {
    forecast = Forecast {
      outcome: a.forecast.outcome,
      soonest: min(a.earliest(), b.earliest()) - @first,
      longest: max(a.forecast.longest, b.forecast.longest),
    }

    joined = Span { branches: self, forecast }
    proof if @are_on(route) {
      prove every tick in @first..@end { joined.is_true_at(route, tick) } by {
        says_less(joined, if a.branches.has(tick) { a } else { b }, route, tick)
      }
    }

    spans.truncate(count)
    spans.push(joined)
  }
}

// Whether the branches have been stepped to their end, so that the forecast is exact.
pub fn Span.is_settled(self) -> Bool {
  match @branches.origin {
    :apart(_, _) => false
    :common(trip) => trip.motion != :moving
    :held(_) => true
  }
}

// No branch fails before this tick.
pub fn Span.earliest(self) -> Tick { @branches.first + @forecast.soonest }

// Every branch has ended by this tick.
pub fn Span.latest(self) -> Tick { @branches.end - 1 + @longest_from(@branches.end - 1) }

// The most ticks that a branch takes, if it's stopped at `tick` or later.
pub fn Span.longest_from(self, tick: Tick) -> Int {
  match @branches.origin {
    :apart(_, _) | :held(_) => @forecast.longest
    :common(_) => @forecast.longest - (tick - @branches.first)
  }
}

// One or two spans for the same branches, which are nearer to being settled.
pub fn Span.refine(self, route: Route) -> (Span, Span?) {
  claim @branches.is_divided_into(result.0.branches, result.1?.branches)
  claim result.0.forecast.outcome == @forecast.outcome
  claim if result.1 is some(late) { late.forecast.outcome == @forecast.outcome }
  claim if @is_true(route) {
    result.0.is_true(route) and if result.1 is some(late) { late.is_true(route) }
  }

  (early, late) = @branches.refine(route)
  (@part(route, early), late.map(rest => @part(route, rest)))
}

fn Span.part(self, route: Route, branches: Branches) -> Span {
  proved require @branches.first <= branches.first and branches.end <= @branches.end
  proved require branches.origin is not :common(_)
    or branches.end == branches.first + 1
    or (@branches.origin is :common(_) and @branches.first == branches.first)

  claim if @is_true(route) and branches.are_on(route) { result.is_true(route) }

  inherited = Forecast { ..@forecast, soonest: max(@earliest() - branches.first, 0) }
  forecast = branches.forecast(route) else inherited
  if forecast.outcome != @forecast.outcome { panic("a closer look can't change a forecast") }
  Span { branches, forecast }
}

// Steps the branch for one stop to its end.
pub fn Branches.fate(self, route: Route, pressed_at: Tick) -> Trip {
  claim never allocates
  claim if @are_on(route) and @has(pressed_at) {
    result.is_exact(route.after_stop(), route.state_at(pressed_at))
  }

  so_far = match @origin {
    :apart(_, _) => Trip {
      end: route.waypoint(pressed_at).train,
      ticks: pressed_at - @first,
      motion: :moving,
    }
    :common(trip) => trip
    :held(train) => Trip { end: train, ticks: pressed_at - @first, motion: :moving }
  }

  whole = step_on(route, so_far, units.last_tick)
  proof if @are_on(route) and @has(pressed_at) and @origin is :common(_) {
    trips_join(route.after_stop(), route.state_at(@first), so_far, whole)
    delay = pressed_at - @first
    laws.runs_join(route.after_stop(), route.state_at(@first), delay, whole.ticks - delay)
  }

  Trip { ..whole, ticks: whole.ticks - (pressed_at - @first) }
}

fn step_on(route: Route, trip: Trip, most: Int) -> Trip {
  claim goes_on_from(route.after_stop(), trip, result)

  if trip.motion != :moving { return trip }
  more = legs.travel(route.forecaster.course, route.forecaster.body, trip.end, all_hold, most)
  Trip { ..more, ticks: trip.ticks + more.ticks }
}

// On a finely sampled track, a few branches of this length are quicker to step than to forecast.
const typical_branch_ticks = 3000

fn Branches.forecast(self, route: Route) -> Forecast? {
  claim never allocates
  claim if @are_on(route) and result is some(forecast) {
    Span { branches: self, forecast }.is_true(route)
  }

  forecaster = route.forecaster
  found: Forecast? = match @origin {
    :apart(_, _) if (@end - @first) * typical_branch_ticks < forecaster.price => none
    :apart(first, end) =>
      route.forecast(Waypoint { tick: @first, train: first }, Waypoint { tick: @end, train: end })
    :common(Trip { end, ticks, motion }) => match motion {
      :moving if ticks + typical_branch_ticks < forecaster.price => none
      :moving => forecaster.from(end).map(rest => Forecast {
        ..rest,
        soonest: ticks + rest.soonest,
        longest: ticks + rest.longest,
      })
      :held => Forecast { outcome: :parked, soonest: ticks, longest: ticks }
      :failed(mishap) => Forecast {
        outcome: :failed(mishap, end.section),
        soonest: ticks,
        longest: ticks,
      }
    }
    :held(_) => Forecast { outcome: :parked, soonest: 1, longest: 1 }
  }

  proof if @are_on(route) and found is some(forecast) {
    (rules, start) = (route.after_stop(), route.state_at(@first))

    if @origin is :held(_) {
      prove every tick in @first..@end { rules.ends_at(route.state_at(tick), 1, :parked) }
    }

    if @origin is :common(trip) {
      if trip.motion == :moving {
        laws.ends_alike_from_later(
          rules, start, trip.ticks, forecast.soonest, forecast.longest, forecast.outcome,
        )
      }

      common_branches_end_together(Span { branches: self, forecast }, route)
    }
  }

  found
}

fn Branches.refine(self, route: Route) -> (Branches, Branches?) {
  claim @is_divided_into(result.0, result.1) and (result.1 is none) == (@origin is :common(_))
  claim if @are_on(route) {
    result.0.are_on(route) and if result.1 is some(late) { late.are_on(route) }
  }

  match @origin {
    :apart(first, end) => {
      (from, to) = (Waypoint { tick: @first, train: first }, Waypoint { tick: @end, train: end })
      middle = route.waypoint((@first + @end) / 2, from)
      (Branches.apart(from, middle), Branches.apart(middle, to))
    }
    :common(trip) => {
      further = step_on(route, trip, route.forecaster.price + trip.ticks / 4)
      proof trips_join(route.after_stop(), route.state_at(@first), trip, further)
      (Branches { ..self, origin: :common(further) }, none)
    }
    :held(_) => panic("a held train's branches are settled")
  }
}

pub spec fn Branches.is_divided_into(self, early: Branches, late: Branches?) -> Bool {
  early.first == @first
    and if late is some(rest) {
      early.end == rest.first and rest.end == @end
    } else {
      early.end == @end
    }
}
