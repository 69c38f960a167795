// One train's run through a circuit, which the branches leave from.
import ./controller { all_hold }
import ./forecast { Forecast, Forecaster }
import ./laws { Laws, State }
import ./legs { Leg, Pace }
import ./stride { resumes }
import ./train { Train }
import ./units { Tick }

part proofs/route

// A leg and its first tick. It may have been cut short by the next one.
pub data TimedLeg { tick: Tick, leg: Leg }

// The train as it is at some tick.
pub data Waypoint { tick: Tick, train: Train }

pub data Route { forecaster: Forecaster, legs: [TimedLeg], end: Tick }

// Up to `end`, each leg is exact, doesn't fail, and leads to the start of the next.
pub spec fn Route.is_exact(self) -> Bool {
  not @legs.is_empty() and every i in 0..@legs.size { @has_exact_leg(i) }
}

spec fn Route.has_exact_leg(self, i: Int) -> Bool {
  opaque

  TimedLeg { tick, leg } = @legs.get(i) else return false
  last = @state_in_leg(i, @end_of_leg(i))
  leg.is_exact(@forecaster.course, @forecaster.body)
    and tick < @end_of_leg(i) <= tick + leg.ticks
    and last.motion is not :failed(_)
    and if @legs.get(i + 1) is some(next) { last.is_of(next.leg.start) }
}

pub spec fn Route.end_of_leg(self, i: Int) -> Int {
  if @legs.get(i + 1) is some(next) { next.tick } else { @end }
}

// Where single steps have brought the train by a tick.
pub spec fn Route.state_at(self, tick: Int) -> State {
  opaque

  claim result.motion == :moving

  State { ..@state_in_leg(@leg_index(tick), tick), motion: :moving }
}

spec fn Route.state_in_leg(self, i: Int, tick: Int) -> State {
  timed = @legs.get(i) else return State.of(Train {}, :moving)
  stride = timed.leg.stride(@forecaster.course, @forecaster.body)
  stride.rules.after(stride.start, tick - timed.tick)
}

pub spec fn Route.leg_index(self, tick: Int) -> Int {
  @legs.find_last_where(timed => timed.tick <= tick) else 0
}

pub spec fn Route.pace_at(self, tick: Int) -> Pace {
  @legs.get(@leg_index(tick))?.leg.pace else :driven
}

pub spec fn Route.passes(self, waypoint: Waypoint) -> Bool {
  @state_at(waypoint.tick).is_of(waypoint.train)
}

pub spec fn Route.after_stop(self) -> Laws {
  Laws { course: @forecaster.course, body: @forecaster.body, commands: all_hold }
}

// Starts from the leg that has the tick, or from `earlier` if that's nearer.
pub fn Route.waypoint(self, tick: Tick, earlier: Waypoint? = none) -> Waypoint {
  claim result.tick == tick
  claim if @is_exact()
      and tick <= @end
      and (earlier is none or (earlier is some(known) and known.tick < tick and @passes(known))) {
    @passes(result)
  }

  index = @leg_at(tick)
  var timed = copy @legs[index]
  proof if @is_exact() and tick <= @end {
    unfold @has_exact_leg(index)
    tick_is_in_leg(self, index, tick)
    stride = timed.leg.stride(@forecaster.course, @forecaster.body)
    prove stride.lasts(tick - timed.tick)
      and stride.goes_on_from(stride.rules.after(stride.start, 0))
    if earlier is some(known) and timed.tick < known.tick < tick {
      tick_is_in_leg(self, index, known.tick)
      resumes(stride, known.tick - timed.tick, tick - known.tick)
    }
  }

  if earlier is some(known) and known.tick > timed.tick {
    (timed.tick, timed.leg.start) = (known.tick, known.train)
  }

  Waypoint { tick, train: timed.leg.after(@forecaster.course, @forecaster.body, tick - timed.tick) }
}

// For a stop at any tick from one waypoint up to the other.
pub fn Route.forecast(self, from: Waypoint, to: Waypoint) -> Forecast? {
  @forecaster.between(from.train, to.train, @top_speed(from, to))
}

// A speed that the train doesn't exceed between two waypoints.
fn Route.top_speed(self, from: Waypoint, to: Waypoint) -> F64 {
  var top = units.to_float(to.train.speed), end = to.tick
  for timed in reverse @legs[..@leg_at(to.tick - 1) + 1] {
    start = if timed.tick > from.tick {
      Waypoint { tick: timed.tick, train: timed.leg.start }
    } else {
      from
    }

    gaining_ticks = if timed.leg.pace == :steady { 1 } else { end - start.tick }
    top = max(top, @forecaster.top_speed(start.train, gaining_ticks))
    end = start.tick
    if end == from.tick { break }
  }

  top
}

// The first tick between two waypoints at which a stop seems too late to keep the train from the
// second.
pub fn Route.point_of_no_return(self, from: Waypoint, to: Waypoint) -> Tick {
  if @forecaster.seems_to_reach(from.train, to.train) { return from.tick }
  var caught = copy from, too_late = to.tick
  while caught.tick + 1 < too_late {
    middle = @waypoint((caught.tick + too_late) / 2, caught)
    if @forecaster.seems_to_reach(middle.train, to.train) {
      too_late = middle.tick
    } else {
      caught = middle
    }
  }

  too_late
}

fn Route.leg_at(self, tick: Tick) -> Int { @legs.partition_point(timed => timed.tick <= tick) - 1 }
