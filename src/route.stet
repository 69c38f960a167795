// One train's run through a circuit, which the branches leave from.
import ./forecast { Forecaster }
import ./legs { Leg }
import ./train { Train }
import ./units { Tick }

// A leg and its first tick. It may have been cut short by the next one.
pub data TimedLeg { tick: Tick, leg: Leg }

// The train as it is at some tick.
pub data Waypoint { tick: Tick, train: Train }

pub data Route { forecaster: Forecaster, legs: [TimedLeg] }

// Starts from the leg that has the tick, or from `earlier` if that's nearer.
pub fn Route.waypoint(self, tick: Tick, earlier: Waypoint? = none) -> Waypoint {
  claim result.tick == tick

  var timed = copy @legs[@leg_at(tick)]
  if earlier is some(known) and known.tick > timed.tick {
    (timed.tick, timed.leg.start) = (known.tick, known.train)
  }

  Waypoint { tick, train: timed.leg.after(@forecaster.course, @forecaster.body, tick - timed.tick) }
}

// A speed that the train doesn't exceed between two waypoints.
pub fn Route.top_speed(self, from: Waypoint, to: Waypoint) -> F64 {
  var top = units.to_float(to.train.speed), end = to.tick
  for timed in reverse @legs[..@leg_at(to.tick - 1) + 1] {
    start = if timed.tick > from.tick {
      Waypoint { tick: timed.tick, train: timed.leg.start }
    } else {
      from
    }

    gaining_ticks = if timed.leg.pace == :steady { 1 } else { end - start.tick }
    top = max(top, @forecaster.top_speed(start.train, gaining_ticks))
    end = start.tick
    if end == from.tick { break }
  }

  top
}

// The first tick between two waypoints at which a stop seems too late to keep the train from the
// second.
pub fn Route.point_of_no_return(self, from: Waypoint, to: Waypoint) -> Tick {
  if @forecaster.seems_to_reach(from.train, to.train) { return from.tick }
  var caught = copy from, too_late = to.tick
  while caught.tick + 1 < too_late {
    middle = @waypoint((caught.tick + too_late) / 2, caught)
    if @forecaster.seems_to_reach(middle.train, to.train) {
      too_late = middle.tick
    } else {
      caught = middle
    }
  }

  too_late
}

fn Route.leg_at(self, tick: Tick) -> Int { @legs.partition_point(timed => timed.tick <= tick) - 1 }
