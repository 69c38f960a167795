// The terms and lemmas for the proof that a leg goes just where single steps do.
part of legs

// The leg so far is exact, and began with the train moving over devices that `contact` describes.
spec fn Leg.is_under_way(self, course: Course, body: Body, contact: Contact) -> Bool {
  stride = @stride(course, body)
  stride.is_under_way()
    and contact.describes(stride.rules, stride.start)
    and match @pace {
      :resting | :steady => false
      :coasting => not contact.has_open_brake
      :driven => true
    }
    and @end.section == @start.section
    and @end.is_released == @start.is_released
    and @motion == :moving
    and stride.rules.is_on_track(State.of(@end, @motion))
    and stride.reaches(@ticks, @end.nose, @end.speed)
}

spec fn Leg.extends(self, earlier: Leg, most: Int) -> Bool {
  (@start, @commands, @pace) == (earlier.start, earlier.commands, earlier.pace) and @ticks <= most
}

// A train that's held would be held by an emergency stop too, and stays held.
proof fn stays_held(stride: Stride, ticks: Int) {
  spec held = State { ..stride.start, motion: :held }

  require stride.pace == :resting, stride.rules.is_on_track(stride.start), ticks >= 1
  require stride.rules.step(stride.start) == held

  claim stride.lasts(ticks) and stride.rules.after(stride.start, ticks) == held

  Stride { rules, start, .. } = stride
  (section, cell) = (start.section, whole_mm(start.nose))
  prove start.speed == 0
    and rules.next_speed(section, cell, 0) == 0
    and rules.effect(section, cell, 0).is_holding
  prove rules.stopped().next_speed(section, cell, 0) == 0
    and rules.stopped().effect(section, cell, 0).is_holding
  if ticks > 1 { stays_held(stride, ticks - 1) }
}

proof fn leg_is_a_trip(leg: Leg, course: Course, body: Body, ticks: Int) {
  spec stride = leg.stride(course, body)

  require leg.is_exact(course, body), ticks == if leg.pace == :resting { 1 } else { Int(leg.ticks) }

  claim stride.rules.keeps_moving(stride.start, ticks)
  claim stride.rules.after(stride.start, ticks) == State.of(leg.end, leg.motion)

  if leg.pace != :resting { strides_keep_moving(stride, ticks) }
}

proof fn strides_keep_moving(stride: Stride, ticks: Int) {
  require stride.pace != :resting, stride.lasts(ticks)

  claim stride.rules.keeps_moving(stride.start, ticks)

  if ticks > 0 { strides_keep_moving(stride, ticks - 1) }
}

proof fn steady_ticks_add_up(stride: Stride, ticks: Int) {
  spec start = stride.start

  require stride.pace == :steady, ticks >= 0, stride.lasts(ticks)
  require stride.rules.is_on_track(start), start.motion == :moving

  claim stride.rules.after(start, ticks)
    == stride.rules.move(start, start.speed, ticks * start.speed)

  if ticks > 0 { steady_ticks_add_up(stride, ticks - 1) }
}

pub proof fn serves_throughout(leg: Leg, rules: Laws, train: Train, ticks: Int) {
  require leg.serves(rules, train), 0 <= ticks <= leg.ticks

  spec own = leg.stride(rules.course, rules.body)
  claim leg.start == train and own.lasts(ticks) and rules.is_on_track(own.start)
  claim Stride { ..own, rules }.lasts(ticks)
  claim rules.after(own.start, ticks) == own.rules.after(own.start, ticks)
  claim if ticks == leg.ticks {
    rules.after(own.start, ticks) == State.of(leg.end, leg.motion)
  }

  other_commands_do_as_well(own, rules.commands, ticks)
}

// Only the commands to the devices under a train matter to it.
proof fn other_commands_do_as_well(stride: Stride, commands: Commands, ticks: Int) {
  spec rules = stride.rules
  spec other = Laws { ..rules, commands }
  claim if stride.lasts(ticks) and rules.feel_alike(other, stride.start) {
    Stride { ..stride, rules: other }.lasts(ticks)
      and other.after(stride.start, ticks) == rules.after(stride.start, ticks)
  }

  if ticks > 0 and stride.lasts(ticks) {
    other_commands_do_as_well(stride, commands, ticks - 1)
    last = rules.after(stride.start, ticks - 1)
    prove stride.goes_on_from(last)
    steps_alike(rules, commands, last)
  }
}

proof fn steps_alike(rules: Laws, commands: Commands, state: State) {
  spec other = Laws { ..rules, commands }
  claim if rules.feel_alike(other, state) { other.step(state) == rules.step(state) } by {
    (here, cell) = (state.section, whole_mm(state.nose))
    prove other.effect(here, cell, state.speed) == rules.effect(here, cell, state.speed)
  }
}

// Extends a stride by a tick that was taken with Train.step.
proof fn one_more_step(stride: Stride, contact: Contact, ticks: Int, nose: Int, speed: Speed) {
  spec next = stride.rules.step(State { ..stride.start, nose, speed })

  require stride.is_under_way(), contact.describes(stride.rules, stride.start)
  require stride.reaches(ticks, nose, speed),
    whole_mm(nose) < whole_mm(stride.start.nose) + contact.cells
  require next.speed != 0
  require stride.pace == :driven
    or (stride.pace == :coasting and not contact.has_open_brake and next.speed != contact.chain)

  claim stride.reaches(ticks + 1, nose + next.speed, next.speed) and next.speed >= contact.chain
  claim stride.rules.after(stride.start, ticks + 1) == next

  cell = whole_mm(nose) - whole_mm(stride.start.nose)
  unfold contact.predicts(stride.rules, stride.start, cell, speed)
  one_more_tick(stride, ticks, nose, speed, next.speed)
}

proof fn gets_under_way(leg: Leg, course: Course, body: Body, contact: Contact) {
  spec stride = leg.stride(course, body)

  require leg.ticks == 1, stride.rules.step(stride.start) == State.of(leg.end, leg.motion)
  require stride.rules.is_on_track(stride.start), contact.describes(stride.rules, stride.start)
  require leg.end.section == leg.start.section, leg.end.is_released == leg.start.is_released
  require leg.start.speed != 0, leg.end.speed != 0
  require leg.pace == :driven
    or (leg.pace == :coasting and not contact.has_open_brake and leg.end.speed != contact.chain)

  claim leg.is_under_way(course, body, contact) and leg.end.speed >= contact.chain

  one_more_step(stride, contact, 0, leg.start.nose, leg.start.speed)
}

// On one side of its target, all of a grip slows a train, or all or none of it pushes.
proof fn grip_is_a_resistance(
  frame: Frame,
  contact: Contact,
  resistance: Grip,
  limits: Limits,
  cell: Int,
) {
  spec rules = frame.stride.rules
  spec start = frame.stride.start
  spec grip = contact.grip.plain_at(cell)
  spec slowing = resistance.plain_at(cell) - rules.course.friction
  spec front = rules.block(start.section).start + frame.first
  spec force = rolling.force_at(rules.course, rules.body, front, resistance, cell)

  require frame.stride.is_under_way(), frame.first == whole_mm(start.nose)
  require contact.describes(rules, start), contact.grip_count <= 1, 0 <= cell < contact.cells
  require frame.stride.pace == :driven
    or (frame.stride.pace == :coasting and not contact.has_open_brake)
  require limits.slowest >= sticking_speed, limits.slowest > contact.chain
  require (limits.slowest >= contact.grip.target and slowing == grip)
    or (limits.fastest <= contact.grip.target
      and slowing == if contact.grip.has_tires { -grip } else { 0 })

  claim frame.feels(cell, force, rules.course.drag, limits)

  prove every speed: Speed {
    next = speed - force - laws.drag(rules.course.drag, speed)
    if limits.slowest <= next <= limits.fastest {
      frame.stride.allows(frame.first + cell, speed, next)
    }
  } by {
    unfold contact.predicts(rules, start, cell, speed)
  }
}

spec fn is_steady_at(
  course: Course,
  body: Body,
  front: Int,
  speed: Int,
  contact: Contact,
  cell: Int,
) -> Bool {
  opaque

  rise = course.slopes.plain_rise(front + cell, body.length)
  slowed = speed - laws.drag(course.drag, speed) - course.friction
  contact.plain_govern(cell, slowed - laws.pull(rise, body.share_per_mm)) == speed
}

// The first cell is known to be steady from a step that was taken in it.
proof fn runs_steadily(stride: Stride, contact: Contact, cells: Int, ticks: Int) {
  spec rules = stride.rules
  spec start = stride.start
  spec first = whole_mm(start.nose)
  spec front = rules.block(start.section).start + first

  require stride.is_under_way(),
    stride.pace == :steady,
    sticking_speed <= start.speed <= i32.max_value()
  require contact.describes(rules, start), contact.grip_count <= 1, cells <= contact.cells
  require ticks >= 0, whole_mm(start.nose + (ticks - 1) * start.speed) < first + cells
  require rules.step(start).speed == start.speed
  require every cell in 1..cells {
    is_steady_at(rules.course, rules.body, front, start.speed, contact, cell)
  }

  claim stride.reaches(ticks, start.nose + ticks * start.speed, start.speed)

  prove every cell in first..first + cells { stride.allows(cell, start.speed, start.speed) } by {
    unfold is_steady_at(rules.course, rules.body, front, start.speed, contact, cell - first)
    unfold contact.predicts(rules, start, cell - first, start.speed)
  }

  keeps_its_speed(stride, cells, ticks)
}

proof fn keeps_its_speed(stride: Stride, cells: Int, ticks: Int) {
  spec speed = stride.start.speed
  spec first = whole_mm(stride.start.nose)

  require stride.is_under_way(),
    ticks >= 0,
    whole_mm(stride.start.nose + (ticks - 1) * speed) < first + cells
  require every cell in first..first + cells { stride.allows(cell, speed, speed) }

  claim stride.reaches(ticks, stride.start.nose + ticks * speed, speed)

  if ticks > 0 {
    keeps_its_speed(stride, cells, ticks - 1)
    one_more_tick(stride, ticks - 1, stride.start.nose + (ticks - 1) * speed, speed, speed)
  }
}

spec fn Climb.stays_steady(self, cell: Int, error: Int) -> Bool {
  @contact.plain_govern(@offset + cell, @slowed - @force(cell, 0) + error) == @speed
}

spec fn Climb.is_firmly_steady(self, cell: Int) -> Bool {
  @stays_steady(cell, -rounding_margin) and @stays_steady(cell, rounding_margin)
}

// The pull, with the grip added to it, left out or taken from it.
spec fn Climb.force(self, cell: Int, sign: Int) -> Int {
  laws.pull(@ramp.plain_rise(cell), @share) + sign * @contact.grip.plain_at(@offset + cell)
}

proof fn force_is_between_its_ends(climb: Climb, sign: Int, cell: Int, last: Int) {
  require -1 <= sign <= 1, 0 <= cell <= last

  claim climb.force(cell, sign)
    <= max(climb.force(0, sign), climb.force(last, sign)) + rounding_margin
  claim climb.force(cell, sign)
    >= min(climb.force(0, sign), climb.force(last, sign)) - rounding_margin

  Climb { ramp, share, contact, .. } = climb
  slopes.pull_is_near_a_line(ramp, share, 0)
  slopes.pull_is_near_a_line(ramp, share, cell)
  slopes.pull_is_near_a_line(ramp, share, last)
  slope = ramp.exact_pull(share, 1) - ramp.exact_pull(share, 0) + sign * (contact.grip.growth << 49)
  mul_monotonic(0, cell, slope.abs())
  mul_monotonic(cell, last, slope.abs())
  cases sign
}

proof fn is_steady_between(climb: Climb, cell: Int, last: Int) {
  spec contact = climb.contact

  require 0 <= cell <= last, climb.is_firmly_steady(0), climb.is_firmly_steady(last)
  require climb.speed == contact.chain or climb.speed == contact.grip.target
  require every i in 0..=last { contact.grip.plain_at(climb.offset + i) >= 0 }

  claim climb.stays_steady(cell, 0)

  force_is_between_its_ends(climb, -1, cell, last)
  force_is_between_its_ends(climb, 0, cell, last)
  force_is_between_its_ends(climb, 1, cell, last)
}
