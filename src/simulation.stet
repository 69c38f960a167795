// Runs a ride from one event to the next. Between two, no sensor changes, so the controller would
// only repeat its commands, and each train can go through its leg by itself.
part of ride

pub type Simulation {
  // A train here is as it was at the start of its leg, so it's in the right section and on the
  // right sensors. Its place and speed are only brought up to date when the leg ends.
  pub readonly ride: Ride,
  legs: [Leg; max_trains] = [Leg {}; max_trains],
  ends: [Tick; max_trains] = [units.last_tick; max_trains],  // When each leg ends.
  under: [Sensors; max_trains] = [Sensors {}; max_trains],   // The sensors that each train covers.
  between_legs: Trains,
  commands: Commands = controller.all_hold,
}

// Train i is bit i. Most events concern one train, and this finds it without a branch for each.
type Trains = u64

inline fn trains_where(test: fn(Int) -> Bool) -> Trains {
  var found: Trains = 0
  for i in 0..max_trains { found |= u64(test(i)) << i }
  found
}

inline fn pop_first(edit trains: Trains) -> Int? {
  if trains == 0 { return none }
  first = masks.first_set_bit(trains)
  trains = masks.clear_first_set_bit(trains)
  first
}

pub fn Simulation.new(course: Course) -> Simulation {
  claim result.has_current_sensors(course)

  ride = Ride.new(course)
  var simulation = Simulation { ride, between_legs: trains_where(i => i < course.bodies.size) }
  for i, body in course.bodies {
    simulation.under[i] = sensors_under(course, body, ride.trains[i])
  }

  simulation
}

pub fn Simulation.emergency_stop(edit self) {
  claim @ride.controller.is_stopped
  claim self == Simulation { ..old self, ride: Ride { ..old @ride, controller: @ride.controller } }

  @ride.emergency_stop()
}

// Takes at least one tick, and goes on to the next event or to `until`. `next_leg` has to return a
// leg for that train from that state. If several trains fail at once, the first in the layout is
// reported.
pub inline fn Simulation.leap(
  edit self,
  course: Course,
  silent: Sensors,
  until: Tick,
  next_leg: fn(Int, Train, Commands) -> Leg,
) -> Ending? {
  require until > @ride.tick

  // The sensors that are kept between legs never go stale, and never lie to the controller.
  claim if (old self).has_current_sensors(course) { @has_current_sensors(course) }
  claim before Controller.step(_, _, heard) {
    if (old self).has_current_sensors(course) {
      tell_the_truth(heard, course, old @ride.trains, silent)
    }
  }

  (now, before) = (@ride.tick, @ride.controller)
  commands = @ride.controller.step(course.plan, @listen(course, silent))
  if commands.release & ~before.released & sections.station != 0 { @ride.dispatches += 1 }
  @give(course, commands)
  var waiting = @between_legs
  while pop_first(edit waiting) is some(i) {
    @legs[i] = next_leg(i, @ride.trains[i], commands)
    @ends[i] = now + @legs[i].ticks
  }

  @ride.tick += 1
  is_at_rest = trains_where(i => @legs[i].motion is :held).count_ones() == course.bodies.size
    and @ride.controller == before
  if not is_at_rest {
    var next_event = until
    for end in @ends { next_event = min(next_event, end) }
    @ride.tick += @ride.controller.wait(course.plan, before, next_event - now - 1)
  }

  failure = @finish_legs(course)
  if is_at_rest or failure is not none { Ending { tick: @ride.tick, failure } } else { none }
}

spec fn Simulation.has_current_sensors(self, course: Course) -> Bool {
  every i in 0..max_trains {
    if course.bodies.get(i) is some(body) {
      @under[i].are_under(course, body, @ride.trains[i])
    } else {
      @under[i] == Sensors {}
    }
  }
}

inline fn Simulation.listen(self, course: Course, silent: Sensors) -> Readings {
  claim if @has_current_sensors(course) { tell_the_truth(result, course, @ride.trains, silent) }

  var covered = Sensors {}
  for done, sensors in @under {
    invariant every section in 0..32 {
      has(covered.arrival, section) == any i in 0..done { has(@under[i].arrival, section) }
    }

    invariant every section in 0..32 {
      has(covered.exit, section) == any i in 0..done { has(@under[i].exit, section) }
    }

    covered.add(sensors)
  }

  readings(course, covered, silent)
}

// Cuts short the leg of any train that's in a section whose command changes.
inline fn Simulation.give(edit self, course: Course, commands: Commands) {
  claim if (old self).has_current_sensors(course) { @has_current_sensors(course) }

  changed = (commands.receive ^ @commands.receive) | (commands.release ^ @commands.release)
  if changed == 0 { return }
  @commands = commands
  affected = trains_where(i => changed & (only(@ride.trains[i].section) | @under[i].exit) != 0)
  var cut = affected & ~@between_legs & trains_where(i => i < course.bodies.size)
  @between_legs |= cut
  while pop_first(edit cut) is some(i) {
    ticks_taken = @legs[i].ticks - (@ends[i] - @ride.tick)
    @place(course, i, @legs[i].after(course, course.bodies[i], ticks_taken))
  }
}

inline fn Simulation.place(edit self, course: Course, i: Int, train: Train) {
  @ride.trains[i] = train
  @under[i] = sensors_under(course, course.bodies[i], train)
}

inline fn Simulation.finish_legs(edit self, course: Course) -> Failure? {
  claim if (old self).has_current_sensors(course) { @has_current_sensors(course) }

  var failure: Failure? = none
  @between_legs = trains_where(i => @ends[i] == @ride.tick)
  var finished = @between_legs
  while pop_first(edit finished) is some(i) {
    state = @legs[i].end
    @place(course, i, state)
    if @legs[i].motion is :failed(mishap) {
      failure = failure else Failure { mishap, train: i, state }
    }
  }

  failure
}
