// Runs a ride from one event to the next. Between two, no sensor changes, so the controller would
// only repeat its commands, and each train can go through its leg by itself.
part of ride

pub type Simulation {
  // A train here is as it was at the start of its leg, so it's in the right section and on the
  // right sensors. Its place and speed are only brought up to date when the leg ends.
  pub readonly ride: Ride,
  journeys: [Journey; max_trains],
  covered: Sensors,
  commands: Commands = controller.all_hold,
}

// The leg that a train is on, and the sensors that it covers until that ends.
data Journey { leg: Leg, ends_at: Tick = 0, covered: Sensors = Sensors {} }

pub fn Simulation.new(course: Course) -> Simulation {
  ride = Ride.new(course)
  var journeys = [Journey { leg: Leg {} }; max_trains]
  for i, body in course.bodies {
    journeys[i].covered = sensors_under(course, body, ride.trains[i])
  }

  Simulation { ride, journeys, covered: covered_sensors(course, ride.trains) }
}

pub fn Simulation.emergency_stop(edit self) { @ride.emergency_stop() }

// Takes at least one tick, and goes on to the next event or to `until`. `next_leg` has to return a
// leg for that train from that state. If several trains fail at once, the first in the layout is
// reported.
pub inline fn Simulation.leap(
  edit self,
  course: Course,
  silent: Sensors,
  until: Tick,
  next_leg: fn(Int, Train, Commands) -> Leg,
) -> Ending? {
  require until > @ride.tick

  (now, before) = (@ride.tick, @ride.controller)
  commands = @ride.controller.step(course.plan, readings(course, @covered, silent))
  if commands.release & ~before.released & sections.station != 0 { @ride.dispatches += 1 }
  if commands != @commands { @give(course, commands) }

  var next_event = until, is_at_rest = @ride.controller == before
  for i in 0..course.bodies.size {
    edit journey = @journeys[i]
    if journey.ends_at == now {
      journey.leg = next_leg(i, @ride.trains[i], commands)
      journey.ends_at = now + journey.leg.ticks
    }

    next_event = min(next_event, journey.ends_at)
    is_at_rest &= journey.leg.motion is :held
  }

  @ride.tick += 1
  if not is_at_rest {
    @ride.tick += @ride.controller.wait(course.plan, before, next_event - now - 1)
  }

  failure = if @ride.tick == next_event { @finish_legs(course) } else { none }
  if is_at_rest or failure is not none { Ending { tick: @ride.tick, failure } } else { none }
}

// Cuts short the leg of any train that's in a section whose command changes.
fn Simulation.give(edit self, course: Course, commands: Commands) {
  changed = (commands.receive ^ @commands.receive) | (commands.release ^ @commands.release)
  @commands = commands
  for i, body in course.bodies {
    edit journey = @journeys[i]
    occupied = only(@ride.trains[i].section) | journey.covered.exit
    if changed & occupied == 0 or journey.ends_at == @ride.tick { continue }
    ticks_taken = journey.leg.ticks - (journey.ends_at - @ride.tick)
    @ride.trains[i] = journey.leg.after(course, body, ticks_taken)
    journey.ends_at = @ride.tick
  }
}

inline fn Simulation.finish_legs(edit self, course: Course) -> Failure? {
  var failure: Failure? = none, covered = Sensors {}
  for i, body in course.bodies {
    edit journey = @journeys[i]
    if journey.ends_at == @ride.tick {
      state = journey.leg.end
      @ride.trains[i] = state
      journey.covered = sensors_under(course, body, state)
      if journey.leg.motion is :failed(mishap) {
        failure = failure else Failure { mishap, train: i, state }
      }
    }

    covered.add(journey.covered)
  }

  @covered = covered
  failure
}
