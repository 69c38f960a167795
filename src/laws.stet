// The physics of train.stet in exact numbers, so that a claim can speak of any number of steps.
// None of this is built. Train.step is proved to follow it, so change the two together.
import ./controller { Commands, Mode, all_hold }
import ./course { Block, Body, Course }
import ./terrain { Outcome }
import ./train { Motion, Train, sticking_speed }
import ./units { product, whole_mm, one_mm }

// A train, and how it moved on its last tick.
pub spec data State { section: Int, nose: Int, speed: Int, is_released: Bool, motion: Motion }

pub spec fn State.of(train: Train, motion: Motion) -> State {
  Train { section, nose, speed, is_released } = train
  State { section, nose, speed, is_released, motion }
}

pub spec fn State.is_of(self, train: Train) -> Bool { self == State.of(train, @motion) }

// One train's laws of motion, while the commands stay the same.
pub spec data Laws { course: Course, body: Body, commands: Commands }

pub spec fn Laws.stopped(self) -> Laws { Laws { ..self, commands: all_hold } }

pub spec fn Laws.is_on_track(self, state: State) -> Bool {
  0 <= state.section < @course.blocks.size
    and 0 <= whole_mm(state.nose) < @block(state.section).length
    and state.speed >= 0
}

// Whether the train is over its section's arrival sensor, and the last one's exit and arrival.
pub spec fn Laws.sensors(self, section: Int, cell: Int) -> (Bool, Bool, Bool) {
  (tail, behind) = (cell - @body.length, @block(@before(section)))
  (tail < @block(section).sensor <= cell, tail < 0, tail < behind.sensor - behind.length)
}

// Neither the controller nor the narration can tell the two apart.
pub spec fn Laws.look_alike(self, a: State, b: State) -> Bool {
  (a.section, a.is_released, a.speed == 0) == (b.section, b.is_released, b.speed == 0)
    and @sensors(a.section, whole_mm(a.nose)) == @sensors(b.section, whole_mm(b.nose))
}

pub spec fn Laws.feel_alike(self, other: Laws, state: State) -> Bool {
  behind = @before(state.section)
  @mode(state.section) == other.mode(state.section)
    and (whole_mm(state.nose) >= @body.length or @mode(behind) == other.mode(behind))
}

pub spec fn Laws.after(self, start: State, ticks: Int) -> State {
  if ticks <= 0 { start } else { @step(@after(start, ticks - 1)) }
}

// It isn't held, and doesn't fail, before the last of the ticks.
pub spec fn Laws.keeps_moving(self, start: State, ticks: Int) -> Bool {
  ticks <= 0 or (@keeps_moving(start, ticks - 1) and @after(start, ticks - 1).motion == :moving)
}

// The train moves until one of these ticks, and is then held or fails, as `outcome` says.
pub spec fn Laws.ends_within(
  self,
  start: State,
  soonest: Int,
  longest: Int,
  outcome: Outcome,
) -> Bool {
  opaque

  any ticks in max(soonest, 0)..=longest { @ends_at(start, ticks, outcome) }
}

pub spec fn Laws.ends_at(self, start: State, ticks: Int, outcome: Outcome) -> Bool {
  end = @after(start, ticks)
  ticks >= 0 and @keeps_moving(start, ticks) and match outcome {
    :parked => end.motion == :held
    :failed(mishap, section) => end.motion == :failed(mishap) and end.section == section
  }
}

pub proof fn ends_alike_from_later(
  rules: Laws,
  start: State,
  delay: Int,
  soonest: Int,
  longest: Int,
  outcome: Outcome,
) {
  require delay >= 0, rules.keeps_moving(start, delay + 1)

  spec later = rules.after(start, delay)
  claim rules.ends_within(start, soonest, longest, outcome)
    == rules.ends_within(later, soonest - delay, longest - delay, outcome)

  prove every ticks in 0..=longest {
    rules.ends_at(start, ticks, outcome) == rules.ends_at(later, ticks - delay, outcome)
  } by {
    if ticks >= delay {
      runs_join(rules, start, delay, ticks - delay)
    } else {
      runs_join(rules, start, ticks + 1, delay - ticks)
    }
  }
}

pub proof fn runs_join(rules: Laws, start: State, first: Int, more: Int) {
  require first >= 0, more >= 0

  spec middle = rules.after(start, first)
  claim rules.after(start, first + more) == rules.after(middle, more)
  claim rules.keeps_moving(start, first + more)
    == (rules.keeps_moving(start, first) and rules.keeps_moving(middle, more))

  if more > 0 { runs_join(rules, start, first, more - 1) }
}

pub spec fn Laws.step(self, from: State) -> State {
  opaque

  cell = whole_mm(from.nose)
  speed = @next_speed(from.section, cell, from.speed)
  state = State { ..from, is_released: from.is_released or @mode(from.section) == :release }
  if speed >= sticking_speed or speed > from.speed { return @move(state, speed, distance: speed) }
  motion: Motion = if speed < 0 {
    :failed(:rollback)
  } else if from.speed != 0 {
    :moving
  } else if @effect(from.section, cell, from.speed).is_holding {
    :held
  } else {
    :failed(:stall)
  }

  State { ..state, speed: 0, motion }
}

pub spec fn Laws.move(self, from: State, speed: Int, distance: Int) -> State {
  beyond = from.nose + distance - @block(from.section).length * one_mm
  if beyond < 0 {
    return State { ..from, nose: from.nose + distance, speed, motion: :moving }
  }

  State {
    section: if from.section + 1 < @course.blocks.size { from.section + 1 } else { 0 },
    nose: beyond,
    speed,
    is_released: false,
    motion: if from.is_released { :moving } else { :failed(:overrun) },
  }
}

// Here and below, `cell` is the nose's, from the start of its section.
pub spec fn Laws.next_speed(self, section: Int, cell: Int, speed: Int) -> Int {
  opaque

  effect = @effect(section, cell, speed)
  rolling = toward(effect.speed, 0, @course.friction)
  if effect.has_ratchet { max(rolling, effect.chain) } else { rolling }
}

// The speed after a tick of gravity and air resistance.
pub spec fn Laws.falling_speed(self, section: Int, cell: Int, speed: Int) -> Int {
  opaque

  rise = @course.slopes.plain_rise(@block(section).start + cell, @body.length)
  speed - pull(rise, @body.share_per_mm) - drag(@course.drag, speed)
}

pub spec fn pull(rise: Int, share_per_mm: Int) -> Int {
  product(product(rise, share_per_mm), units.gravity)
}

pub spec fn drag(per_meter: Int, speed: Int) -> Int {
  product(product(speed, speed), per_meter) / 1000
}

pub spec data Effect {
  speed: Int,
  chain: Int = 0,
  has_ratchet: Bool = false,
  is_holding: Bool = false,
}

pub spec fn Laws.effect(self, section: Int, cell: Int, speed: Int) -> Effect {
  var effect = Effect { speed: @falling_speed(section, cell, speed) }
  if cell < @body.length {
    effect = @through(@before(section), @rear_grip(section, cell), effect)
  }

  if cell >= @block(section).device_start {
    effect = @through(section, @front_grip(section, cell), effect)
  }

  effect
}

pub spec fn Laws.rear_grip(self, section: Int, cell: Int) -> Int {
  behind = @block(@before(section))
  @grip(behind, overlap: min(@body.length - cell, behind.length - behind.device_start))
}

pub spec fn Laws.front_grip(self, section: Int, cell: Int) -> Int {
  @grip(@block(section), overlap: min(cell - @block(section).device_start, @body.length))
}

pub spec fn Laws.grip(self, block: Block, overlap: Int) -> Int {
  claim if overlap >= 0 { result >= 0 }

  product(block.grip, overlap * @body.share_per_mm)
}

spec fn Laws.through(self, section: Int, grip: Int, effect: Effect) -> Effect {
  block = @block(section)
  driven = toward(effect.speed, block.speed + @course.friction, grip)
  match (block.kind, @mode(section)) {
    (:lift, :hold) => Effect { ..effect, has_ratchet: true, is_holding: true }
    (:lift, _) => Effect { ..effect, has_ratchet: true, chain: max(effect.chain, block.speed) }
    (_, :hold) => Effect { ..effect, speed: toward(effect.speed, 0, grip), is_holding: true }
    (:brake, :receive) => Effect { ..effect, speed: min(effect.speed, driven) }
    (:brake, :release) => effect
    (:station, _) => Effect { ..effect, speed: driven }
  }
}

pub spec fn toward(speed: Int, target: Int, limit: Int) -> Int {
  if speed > target { max(speed - limit, target) } else { min(speed + limit, target) }
}

pub spec fn Laws.block(self, section: Int) -> Block {
  @course.blocks.get(section) else @course.blocks[0]
}

pub spec fn Laws.before(self, section: Int) -> Int {
  if section > 0 { section - 1 } else { @course.blocks.size - 1 }
}

pub spec fn Laws.mode(self, section: Int) -> Mode {
  if 0 <= section < @course.blocks.size { @commands.mode(section) } else { :hold }
}
