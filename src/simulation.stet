// Runs a ride from one event to the next. Between two, no sensor changes, so the controller would
// only repeat its commands, and each train can go through its leg by itself.
part of ride

pub type Simulation {
  // A train here is as it was at the start of its leg, so it's in the right section and on the
  // right sensors. Its place and speed are only brought up to date when the leg ends.
  pub readonly ride: Ride,
  legs: [Leg; max_trains] = [Leg {}; max_trains],
  ends: [Tick; max_trains] = [units.last_tick; max_trains],  // When each leg ends.
  under: [Sensors; max_trains] = [Sensors {}; max_trains],   // The sensors that each train covers.
  between_legs: Trains,
  commands: Commands = controller.all_hold,
  // Whether every leg that it has been given served the train and commands that it was asked for.
  was_well_served: ProofOnly<Bool> = proof_only(true),
}

// Train i is bit i. Most events concern one train, and this finds it without a branch for each.
type Trains = u64

inline fn trains_where(test: fn(Int) -> Bool) -> Trains {
  claim every i in 0..max_trains { includes(result, i) == test(i) }

  var found: Trains = 0
  for i in 0..max_trains { found |= u64(test(i)) << i }
  found
}

inline fn pop_first(edit trains: Trains) -> Int? {
  claim every i in 0..64 {
    if result is some(first) {
      includes(old trains, i) == (i == first or includes(trains, i))
        and (i > first or not includes(trains, i))
    } else {
      not includes(old trains, i) and not includes(trains, i)
    }
  }

  if trains == 0 { return none }
  first = masks.first_set_bit(trains)
  trains = masks.clear_first_set_bit(trains)
  first
}

// Every train of the ride has to be up to date, as in a snapshot.
pub fn Simulation.resume(course: Course, ride: Ride) -> Simulation {
  claim result.ride == ride and result.is_sound(course) and result.was_well_served

  var simulation = Simulation { ride, between_legs: trains_where(i => i < course.bodies.size) }
  for i, body in course.bodies {
    simulation.under[i] = sensors_under(course, body, ride.trains[i])
  }

  simulation
}

// The ride, with each train brought up to date.
pub fn Simulation.snapshot(self, course: Course) -> Ride {
  claim result == Ride { ..@ride, trains: result.trains }
  claim if @is_sound(course) {
    every i in 0..course.bodies.size { @progress(course, i).state().is_of(result.trains[i]) }
  }

  var ride = copy @ride
  for i, body in course.bodies {
    invariant if @is_sound(course) {
      every j in 0..i { @progress(course, j).state().is_of(ride.trains[j]) }
    }

    if (@between_legs >> i) & 1 == 0 {
      proof if @is_sound(course) {
        was = @progress(course, i)
        legs.serves_throughout(was.leg, was.rules, was.train, was.taken)
      }

      ride.trains[i] = @legs[i].after(course, body, @ticks_taken(i))
    }
  }

  ride
}

inline fn Simulation.ticks_taken(self, i: Int) -> Int { @legs[i].ticks - (@ends[i] - @ride.tick) }

pub fn Simulation.emergency_stop(edit self) {
  claim @ride.controller.is_stopped
  claim self == Simulation { ..old self, ride: Ride { ..old @ride, controller: @ride.controller } }

  @ride.emergency_stop()
}

// Whether the controller would do just the same on this tick if these sensors were silent.
pub inline fn Simulation.can_spare(self, course: Course, silent: Sensors) -> Bool {
  var usual = copy @ride.controller, deaf = copy @ride.controller
  commands = usual.step(course.plan, @listen(course, Sensors {}))
  deaf.step(course.plan, @listen(course, silent)) == commands and deaf == usual
}

// Takes at least one tick, and goes on to the next event or to `until`. `next_leg` has to return a
// leg for that train from that state. If several trains fail at once, the first in the layout is
// reported.
pub inline fn Simulation.leap(
  edit self,
  course: Course,
  silent: Sensors,
  until: Tick,
  next_leg: fn(Int, Train, Commands) -> Leg,
) -> Ending? {
  require until > @ride.tick

  // The sensors that are kept between legs never go stale, and never lie to the controller.
  claim if (old self).has_current_sensors(course) { @has_current_sensors(course) }
  claim before Controller.step(_, _, heard) {
    if (old self).has_current_sensors(course) {
      tell_the_truth(heard, course, old @ride.trains, silent)
    }
  }

  // The devices do what the controller says, and after a stop that's always to hold.
  claim last Controller.step returned given and given == @commands
  claim if old @ride.controller.is_stopped {
    @commands == controller.all_hold and @ride.controller.is_stopped
  }

  // Every train moves just as single steps under those commands would move it.
  claim if (old self).is_sound(course) and @was_well_served {
    @is_sound(course) and every i in 0..course.bodies.size {
      @progress(course, i)
        .follows((old self).progress(course, i).state(), @ride.tick - old @ride.tick)
    }
  }

  claim @has_first_failure(course, result?.failure)
  claim old @ride.tick < @ride.tick <= until

  (now, before) = (@ride.tick, @ride.controller)
  commands = @ride.controller.step(course.plan, @listen(course, silent))
  if commands.release & ~before.released & sections.station != 0 { @ride.dispatches += 1 }
  @give(course, commands)
  @start_legs(course, next_leg)
  spec started = self
  @ride.tick += 1
  is_at_rest = trains_where(i => @legs[i].motion is :held).count_ones() == course.bodies.size
    and @ride.controller == before
  if not is_at_rest {
    @ride.tick += @ride.controller.wait(course.plan, before, @next_event(until) - now - 1)
  }

  failure = @finish_legs(course)
  proof if (old self).is_sound(course) and @was_well_served {
    all_go_along_their_legs(old self, started, self, course)
  }

  if is_at_rest or failure is not none { Ending { tick: @ride.tick, failure } } else { none }
}

spec fn Simulation.has_current_sensors(self, course: Course) -> Bool {
  every i in 0..max_trains {
    if course.bodies.get(i) is some(body) {
      @under[i].are_under(course, body, @ride.trains[i])
    } else {
      @under[i] == Sensors {}
    }
  }
}

inline fn Simulation.listen(self, course: Course, silent: Sensors) -> Readings {
  claim if @has_current_sensors(course) { tell_the_truth(result, course, @ride.trains, silent) }

  var covered = Sensors {}
  for done, sensors in @under {
    invariant every section in 0..32 {
      has(covered.arrival, section) == any i in 0..done { has(@under[i].arrival, section) }
    }

    invariant every section in 0..32 {
      has(covered.exit, section) == any i in 0..done { has(@under[i].exit, section) }
    }

    covered.add(sensors)
  }

  readings(course, covered, silent)
}

// Cuts short the leg of any train that's in a section whose command changes.
inline fn Simulation.give(edit self, course: Course, commands: Commands) {
  claim if (old self).has_current_sensors(course) { @has_current_sensors(course) }
  claim @commands == commands and @ride.tick == old @ride.tick
  claim if (old self).is_sound(course) {
    every i in 0..course.bodies.size {
      @progress(course, i).is_sound()
        and @progress(course, i).state() == (old self).progress(course, i).state()
    }
  }

  changed = (commands.receive ^ @commands.receive) | (commands.release ^ @commands.release)
  if changed == 0 { return }
  @commands = commands
  affected = trains_where(i => changed & (only(@ride.trains[i].section) | @under[i].exit) != 0)
  var cut = affected & ~@between_legs & trains_where(i => i < course.bodies.size)
  @between_legs |= cut
  proof if (old self).is_sound(course) {
    prove every i in 0..course.bodies.size {
      includes(cut, i)
        or (@progress(course, i).is_sound()
          and @progress(course, i).state() == (old self).progress(course, i).state())
    } by {
      is_not_affected((old self).progress(course, i), @under[i], commands)
    }
  }

  while pop_first(edit cut) is some(i) {
    invariant if (old self).is_sound(course) {
      every j in 0..course.bodies.size {
        (was, now) = ((old self).progress(course, j), @progress(course, j))
        if includes(cut, j) {
          now.is_between_legs and not was.is_between_legs
        } else {
          now.is_sound() and now.state() == was.state()
        }
      }
    }

    ticks_taken = @ticks_taken(i)
    proof if (old self).is_sound(course) and i < course.bodies.size {
      was = (old self).progress(course, i)
      legs.serves_throughout(was.leg, was.rules, was.train, ticks_taken)
    }

    @place(course, i, @legs[i].after(course, course.bodies[i], ticks_taken))
  }
}

inline fn Simulation.start_legs(
  edit self,
  course: Course,
  next_leg: fn(Int, Train, Commands) -> Leg,
) {
  claim (@ride, @under, @commands, @between_legs) == (old @ride, old @under, old @commands, 0)
  claim if (old self).is_sound(course) and @was_well_served {
    every i in 0..course.bodies.size {
      @is_on_a_leg(course, i, (old self).progress(course, i).state())
    }
  }

  var waiting = @between_legs
  while pop_first(edit waiting) is some(i) {
    invariant if (old self).is_sound(course) and @was_well_served {
      every j in 0..course.bodies.size {
        if includes(waiting, j) {
          includes(@between_legs, j)
        } else {
          @is_on_a_leg(course, j, (old self).progress(course, j).state())
        }
      }
    }

    @legs[i] = next_leg(i, @ride.trains[i], @commands)
    @ends[i] = @ride.tick + @legs[i].ticks
    @was_well_served = proof_only(
      @was_well_served
        and course.bodies.get(i) is some(body)
        and @legs[i].serves(Laws { course, body, commands: @commands }, @ride.trains[i])
    )
  }

  @between_legs = 0
}

inline fn Simulation.next_event(self, until: Tick) -> Tick {
  claim result <= until and every end in @ends { result <= end }

  var next = until
  for end in @ends { next = min(next, end) }
  next
}

inline fn Simulation.place(edit self, course: Course, i: Int, train: Train) {
  @ride.trains[i] = train
  @under[i] = sensors_under(course, course.bodies[i], train)
}

inline fn Simulation.finish_legs(edit self, course: Course) -> Failure? {
  claim if (old self).has_current_sensors(course) { @has_current_sensors(course) }
  claim @has_first_failure(course, result)
  claim every i in 0..course.bodies.size {
    @progress(course, i) == (old self).progress(course, i).after(0)
  }

  var failure: Failure? = none
  @between_legs = trains_where(i => @ends[i] == @ride.tick)
  var finished = @between_legs
  while pop_first(edit finished) is some(i) {
    invariant if (old self).has_current_sensors(course) { @has_current_sensors(course) }
    invariant every j in 0..max_trains {
      is_done = includes(@between_legs, j) and not includes(finished, j)
      @ride.trains[j] == (if is_done { @legs[j].end } else { (old @ride).trains[j] })
        and (includes(@between_legs, j) or not includes(finished, j))
        and (failure is not none or not is_done or @legs[j].motion is not :failed(_))
    }

    invariant failure is none or @has_first_failure(course, failure)

    state = @legs[i].end
    @place(course, i, state)
    if @legs[i].motion is :failed(mishap) {
      failure = failure else Failure { mishap, train: i, state }
    }
  }

  failure
}
