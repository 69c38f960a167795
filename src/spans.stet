// Works out how one train would end up after a stop at each tick.
//
// After a stop every device holds, whatever the sensors say, and trains can't meet unless one has
// already failed. So each train's fate depends on its own state alone. Neighboring branches are
// forecast together. Where that can't tell, they're divided, and a single one is stepped on.
import ./controller { all_hold }
import ./forecast { Forecast, Forecaster }
import ./legs { Leg, Trip }
import ./train { Train }
import ./units { Tick }

// One train's branches, for the stops from tick `first` up to `end`.
pub data Branches { first: Tick, end: Tick, origin: Origin }

pub type Origin =
  | along(Leg)    // Each leaves this leg at its own tick.
  | common(Trip)  // They all take the first one's path, which has been stepped this far.

// The branches of a leg that begins at `tick`. A coasting leg can also take in those of the ticks
// that the train `coasted` just before it.
pub fn Branches.new(tick: Tick, leg: Leg, coasted: Int = 0) -> Branches {
  require coasted == 0 or leg.pace == :coasting

  origin: Origin = if leg.pace == :coasting {
    :common(Trip { end: leg.end, ticks: coasted + leg.ticks, motion: leg.motion })
  } else if leg.ticks == 1 {
    :common(Trip { end: leg.start, ticks: 0, motion: :moving })
  } else {
    :along(leg)
  }

  Branches { first: tick - coasted, end: tick + leg.ticks, origin }
}

// Branches that are known to have the same outcome.
pub data Span { branches: Branches, forecast: Forecast }

// Adds spans that cover the branches, in order.
pub fn Branches.resolve(self, forecaster: Forecaster, edit spans: List<Span>) {
  if @forecast(forecaster) is some(forecast) {
    spans.push(Span { branches: self, forecast })
    return
  }

  count = spans.size
  (early, late) = @refine(forecaster)
  early.resolve(forecaster, edit spans)
  if late is some(rest) { rest.resolve(forecaster, edit spans) }

  // Halves that agree are joined again, so that memory stays small even if no forecast helps.
  if spans[count..] is [a, b] and a.forecast.outcome == b.forecast.outcome {
    forecast = Forecast {
      outcome: a.forecast.outcome,
      soonest: min(a.earliest(), b.earliest()) - @first,
      longest: max(a.forecast.longest, b.forecast.longest),
    }

    spans.truncate(count)
    spans.push(Span { branches: self, forecast })
  }
}

// Whether the branches have been stepped to their end, so that the forecast is exact.
pub fn Span.is_settled(self) -> Bool {
  @branches.origin is :common(trip) and trip.motion != :moving
}

// No branch fails before this tick.
pub fn Span.earliest(self) -> Tick { @branches.first + @forecast.soonest }

// Every branch has ended by this tick.
pub fn Span.latest(self) -> Tick { @branches.end - 1 + @longest_from(@branches.end - 1) }

// The most ticks that a branch takes, if it's stopped at `tick` or later.
pub fn Span.longest_from(self, tick: Tick) -> Int {
  match @branches.origin {
    :along(_) => @forecast.longest
    :common(_) => @forecast.longest - (tick - @branches.first)
  }
}

// One or two spans for the same branches, which are nearer to being settled.
pub fn Span.refine(self, forecaster: Forecaster) -> (Span, Span?) {
  (early, late) = @branches.refine(forecaster)
  (@part(forecaster, early), late.map(rest => @part(forecaster, rest)))
}

fn Span.part(self, forecaster: Forecaster, branches: Branches) -> Span {
  inherited = Forecast { ..@forecast, soonest: max(@earliest() - branches.first, 0) }
  Span { branches, forecast: branches.forecast(forecaster) else inherited }
}

// Steps the branch for one stop to its end, and returns that tick and the train's state then.
pub fn Branches.fate(self, forecaster: Forecaster, pressed_at: Tick) -> (Tick, Train) {
  (course, body) = (forecaster.course, forecaster.body)
  so_far = match @origin {
    :along(leg) => legs.travel(course, body, leg.start, leg.commands, pressed_at - @first)
    :common(trip) => trip
  }

  if so_far.motion != :moving { return (@first + so_far.ticks, so_far.end) }
  rest = legs.travel(course, body, so_far.end, all_hold, units.last_tick)
  (@first + so_far.ticks + rest.ticks, rest.end)
}

// On a finely sampled track, a few branches of this length are quicker to step than to forecast.
const typical_branch_ticks = 3000

fn Branches.forecast(self, forecaster: Forecaster) -> Forecast? {
  match @origin {
    :along(leg) if Int(leg.ticks) * typical_branch_ticks < forecaster.price => none
    :along(leg) => forecaster.along(leg)
    :common(Trip { end, ticks, motion }) => match motion {
      :moving if ticks + typical_branch_ticks < forecaster.price => none
      :moving => forecaster.from(end).map(rest => Forecast {
        ..rest,
        soonest: ticks + rest.soonest,
        longest: ticks + rest.longest,
      })
      :held => Forecast { outcome: :parked, soonest: ticks, longest: ticks }
      :failed(mishap) => Forecast {
        outcome: :failed(mishap, end.section),
        soonest: ticks,
        longest: ticks,
      }
    }
  }
}

fn Branches.refine(self, forecaster: Forecaster) -> (Branches, Branches?) {
  (course, body) = (forecaster.course, forecaster.body)
  match @origin {
    :along(leg) => {
      (early, late) = leg.split(course, body, leg.ticks / 2)
      (Branches.new(@first, early), Branches.new(@first + early.ticks, late))
    }
    :common(trip) => {
      more = legs.travel(course, body, trip.end, all_hold, forecaster.price + trip.ticks / 4)
      (Branches { ..self, origin: :common(Trip { ..more, ticks: trip.ticks + more.ticks }) }, none)
    }
  }
}
