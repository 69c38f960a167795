// What holds on each tick of a leg, and the lemmas that build a leg up from its ticks. None of this
// is built.
import ./laws { Laws, State }
import ./legs { Pace }
import ./train { sticking_speed }
import ./units { whole_mm }

// A train that sets out from `start` and keeps to a pace.
pub spec data Stride { rules: Laws, start: State, pace: Pace }

pub spec fn Stride.lasts(self, ticks: Int) -> Bool {
  opaque

  every tick in 0..ticks { @goes_on_from(@rules.after(@start, tick)) }
}

// Nothing has happened yet that the rest of the ride could notice, and the next step keeps the
// pace.
pub spec fn Stride.goes_on_from(self, state: State) -> Bool {
  next = @rules.step(state)
  @rules.is_on_track(state) and @rules.look_alike(state, @start) and match @pace {
    :resting => next == State { ..@start, motion: :held } and @rules.stopped().step(state) == next
    :coasting =>
      state.motion == :moving and next.motion != :held and @rules.stopped().step(state) == next
    :steady => state.motion == :moving and next == @rules.move(state, @start.speed, @start.speed)
    :driven => state.motion == :moving
  }
}

// After `ticks`, single steps leave the train like this. `nose` may be past its section's end.
pub spec fn Stride.reaches(self, ticks: Int, nose: Int, speed: Int) -> Bool {
  ticks >= 0
    and nose >= @start.nose
    and speed > 0
    and @lasts(ticks)
    and @rules.after(@start, ticks) == @rules.move(@start, speed, nose - @start.nose)
}

// The train is moving, and no command is about to release it.
pub spec fn Stride.is_under_way(self) -> Bool {
  @rules.is_on_track(@start)
    and @start.speed > 0
    and @start.motion == :moving
    and (@start.is_released or @rules.mode(@start.section) != :release)
}

// A step from this cell and speed leaves the train moving at `next`, and keeps the pace.
pub spec fn Stride.allows(self, cell: Int, speed: Int, next: Int) -> Bool {
  opaque

  section = @start.section
  @is_under_way()
    and cell < @rules.block(section).length
    and @rules.sensors(section, cell) == @rules.sensors(section, whole_mm(@start.nose))
    and next == @rules.next_speed(section, cell, speed)
    and (next >= sticking_speed or next > speed)
    and match @pace {
      :resting => false
      :coasting => next == @rules.stopped().next_speed(section, cell, speed)
      :steady => next == @start.speed
      :driven => true
    }
}

pub proof fn one_more_tick(stride: Stride, ticks: Int, nose: Int, speed: Int, next: Int) {
  require stride.reaches(ticks, nose, speed), stride.allows(whole_mm(nose), speed, next)

  claim stride.reaches(ticks + 1, nose + next, next)

  state = State { ..stride.start, nose, speed }
  prove stride.rules.step(state) == stride.rules.move(state, next, next)
}

// A stride can be taken up again partway through.
pub proof fn resumes(stride: Stride, done: Int, more: Int) {
  require done >= 0, more > 0, stride.lasts(done + more), stride.start.motion == :moving

  spec rest = Stride {
    ..stride,
    start: State { ..stride.rules.after(stride.start, done), motion: :moving },
  }

  claim rest.lasts(more) and rest.rules.is_on_track(rest.start)
  claim rest.rules.after(rest.start, more) == stride.rules.after(stride.start, done + more)

  Stride { rules, start, .. } = stride
  prove stride.goes_on_from(rules.after(start, done + more - 1))
  if done > 0 { prove stride.goes_on_from(rules.after(start, done - 1)) }
  if more > 1 { resumes(stride, done, more - 1) }
}
