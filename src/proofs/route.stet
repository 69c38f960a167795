// The lemmas that follow a train along its route.
part of route

pub proof fn ticks_are_in_order(route: Route) {
  require route.is_exact()

  claim every j in 0..route.legs.size {
    route.legs[j].tick < route.end and every i in 0..j { route.legs[i].tick < route.legs[j].tick }
  }

  unfold route.has_exact_leg(route.legs.size - 1)
}

// A leg's last tick leaves the train where the next leg starts, so this holds there too.
pub proof fn tick_is_in_leg(route: Route, i: Int, tick: Int) {
  require route.is_exact(), 0 <= i < route.legs.size
  require route.legs[i].tick <= tick <= route.end_of_leg(i)

  claim route.state_at(tick) == State { ..route.state_in_leg(i, tick), motion: :moving }
  claim if tick < route.end_of_leg(i) { route.leg_index(tick) == i }

  ticks_are_in_order(route)
}

// A stop makes no difference to a tick on which the train is coasting or at rest.
pub proof fn keeps_its_pace(route: Route, tick: Int) {
  require route.is_exact(), route.legs[0].tick <= tick < route.end

  spec stopped = route.after_stop().step(route.state_at(tick))
  claim if route.pace_at(tick) == :coasting { stopped == route.state_at(tick + 1) }
  claim if route.pace_at(tick) == :resting {
    stopped.motion == :held and route.state_at(tick + 1) == route.state_at(tick)
  }

  i = route.leg_index(tick)
  TimedLeg { tick: first, leg } = route.legs[i]
  stride = leg.stride(route.forecaster.course, route.forecaster.body)
  unfold route.has_exact_leg(i)
  tick_is_in_leg(route, i, tick)
  tick_is_in_leg(route, i, tick + 1)
  prove stride.goes_on_from(route.state_in_leg(i, tick))
  prove route.state_in_leg(i, tick + 1) == stride.rules.step(route.state_in_leg(i, tick))
  if tick + 1 < route.end_of_leg(i) { prove stride.goes_on_from(route.state_in_leg(i, tick + 1)) }
  prove stride.goes_on_from(stride.rules.after(stride.start, 0))
}

// A stop at `first` would leave the train just where the route has it at `tick`.
pub spec fn Route.coasts(self, first: Int, tick: Int) -> Bool {
  @after_stop().keeps_moving(@state_at(first), tick - first)
    and @after_stop().after(@state_at(first), tick - first) == @state_at(tick)
}

pub spec fn Route.holds(self, train: Train, tick: Int) -> Bool {
  @state_at(tick).is_of(train) and @after_stop().step(@state_at(tick)).motion == :held
}

pub proof fn keeps_its_pace_until(route: Route, first: Int, last: Int, pace: Pace) {
  require route.is_exact(), route.legs[0].tick <= first <= last <= route.end
  require every tick in first..last { route.pace_at(tick) == pace }

  claim if pace == :coasting { route.coasts(first, last) }
  claim if pace == :resting { route.state_at(last) == route.state_at(first) }

  if last > first {
    keeps_its_pace_until(route, first, last - 1, pace)
    keeps_its_pace(route, last - 1)
  }
}
