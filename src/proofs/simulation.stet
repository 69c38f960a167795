// The terms and lemmas for the proof that a leap moves the trains as single steps would.
part of ride

// What a simulation keeps of one train. It has taken some ticks of its leg, unless it's between
// two.
spec data Progress { rules: Laws, train: Train, leg: Leg, taken: Int, is_between_legs: Bool }

spec fn Simulation.progress(self, course: Course, i: Int) -> Progress {
  require 0 <= i < course.bodies.size

  Progress {
    rules: Laws { course, body: course.bodies[i], commands: @commands },
    train: @ride.trains[i],
    leg: @legs[i],
    taken: @legs[i].ticks - (@ends[i] - @ride.tick),
    is_between_legs: includes(@between_legs, i),
  }
}

spec fn includes(trains: Trains, i: Int) -> Bool { 0 <= i < 64 and (trains >> i) & 1 == 1 }

spec fn Simulation.is_sound(self, course: Course) -> Bool {
  @has_current_sensors(course)
    and every i in 0..course.bodies.size { @progress(course, i).is_sound() }
}

spec fn Simulation.is_on_a_leg(self, course: Course, i: Int, state: State) -> Bool {
  require 0 <= i < course.bodies.size

  progress = Progress { ..@progress(course, i), is_between_legs: false }
  progress.is_sound() and progress.state() == state
}

// The failure is that of the first train in the layout to have just had a mishap, if any has.
spec fn Simulation.has_first_failure(self, course: Course, failure: Failure?) -> Bool {
  count = course.bodies.size
  first = failure?.train else count
  0 <= first <= count
    and (every i in 0..first { @progress(course, i).mishap() is none })
    and if failure is some(Failure { mishap, state, .. }) {
      first < count and @progress(course, first).mishap() == mishap and state == @ride.trains[first]
    }
}

spec fn Progress.is_sound(self) -> Bool {
  @is_between_legs or (@leg.serves(@rules, @train) and 0 <= @taken < @leg.ticks)
}

// Where the train really is.
spec fn Progress.state(self) -> State {
  start = State.of(@train, :moving)
  if @is_between_legs { start } else { State { ..@rules.after(start, @taken), motion: :moving } }
}

spec fn Progress.mishap(self) -> Mishap? {
  if @is_between_legs and @leg.motion is :failed(mishap) { mishap } else { none }
}

// Single steps bring the train here. Only the last can change a sensor, and it fails if this has.
spec fn Progress.follows(self, from: State, ticks: Int) -> Bool {
  opaque

  last = @rules.after(from, ticks)
  @state() == State { ..last, motion: :moving }
    and @mishap() == (if last.motion is :failed(mishap) { some(mishap) } else { none })
    and every tick in 0..ticks {
      @rules.look_alike(@rules.after(from, tick), from)
        and @rules.after(from, tick).motion is not :failed(_)
    }
}

spec fn Progress.after(self, ticks: Int) -> Progress {
  is_over = @taken + ticks == @leg.ticks
  Progress {
    ..self,
    train: if is_over { @leg.end } else { @train },
    taken: @taken + ticks,
    is_between_legs: is_over,
  }
}

proof fn is_not_affected(progress: Progress, under: Sensors, commands: Commands) {
  spec was = progress.rules.commands
  spec changed = (commands.receive ^ was.receive) | (commands.release ^ was.release)
  spec now = Progress { ..progress, rules: Laws { ..progress.rules, commands } }
  claim if progress.is_sound()
      and under.are_under(progress.rules.course, progress.rules.body, progress.train)
      and progress.train.section < 32
      and changed & (only(progress.train.section) | under.exit) == 0 {
    now.is_sound() and now.state() == progress.state()
  } by {
    Progress { rules, train, leg, taken, is_between_legs } = progress
    if not is_between_legs {
      legs.serves_throughout(leg, rules, train, taken)
      behind = rules.before(train.section)
      prove has(under.exit, behind) == (whole_mm(train.nose) < rules.body.length)
      prove rules.feel_alike(now.rules, State.of(train, :moving))
      legs.serves_throughout(leg, now.rules, train, taken)
    }
  }
}

proof fn goes_along_its_leg(progress: Progress, ticks: Int) {
  require progress.is_sound(), not progress.is_between_legs
  require 0 < ticks <= progress.leg.ticks - progress.taken

  claim progress.after(ticks).follows(progress.state(), ticks)

  Progress { rules, train, leg, taken, .. } = progress
  whole = Stride { rules, start: State.of(train, :moving), pace: leg.pace }
  rest = Stride { ..whole, start: progress.state() }
  legs.serves_throughout(leg, rules, train, leg.ticks)
  stride.resumes(whole, taken, ticks)
  prove every tick in 0..ticks {
    rest.goes_on_from(rules.after(rest.start, tick))
      and rules.after(rest.start, tick).motion is not :failed(_)
  }
}

proof fn all_go_along_their_legs(
  before: Simulation,
  started: Simulation,
  after: Simulation,
  course: Course,
) {
  spec ticks = after.ride.tick - started.ride.tick

  require ticks > 0, started.between_legs == 0
  require every i in 0..course.bodies.size {
    started.is_on_a_leg(course, i, before.progress(course, i).state())
      and after.ride.tick <= started.ends[i]
      and after.progress(course, i) == started.progress(course, i).after(ticks)
  }

  claim every i in 0..course.bodies.size {
    after.progress(course, i).is_sound()
      and after.progress(course, i).follows(before.progress(course, i).state(), ticks)
  } by {
    goes_along_its_leg(started.progress(course, i), ticks)
  }
}

// A simulation reads the sensors from where each leg began, and that's as good as where it has got
// to.
pub proof fn a_train_stays_on_its_sensors(
  simulation: Simulation,
  course: Course,
  i: Int,
  now: Train,
) {
  require 0 <= i < course.bodies.size, simulation.is_sound(course)
  require simulation.progress(course, i).state().is_of(now)

  claim simulation.under[i].are_under(course, course.bodies[i], now)

  Progress { rules, train, leg, taken, is_between_legs } = simulation.progress(course, i)
  if not is_between_legs {
    whole = Stride { rules, start: State.of(train, :moving), pace: leg.pace }
    legs.serves_throughout(leg, rules, train, leg.ticks)
    prove whole.goes_on_from(rules.after(whole.start, taken))
  }
}

// A leap needs no memory, unless its caller keeps the legs or plans them. Nothing calls this.
pub fn leap_on_demand(
  edit simulation: Simulation,
  course: Course,
  silent: Sensors,
  until: Tick,
) -> Ending? {
  claim never allocates

  simulation.leap(
    course,
    silent,
    until,
    (i, train, commands) => Leg.new(course, course.bodies[i], train, commands),
  )
}
