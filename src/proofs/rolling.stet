// The terms and lemmas for the proof that a roll takes the same steps as the laws of motion.
part of rolling

// Ties a Roll to a stride. Its place is from cell `first`, and its ticks count down from `most`.
pub spec data Frame { stride: Stride, first: Int, most: Int }

pub spec fn Frame.has(self, roll: Roll) -> Bool {
  opaque

  @stride.reaches(@most - roll.ticks_left, @first * units.one_mm + roll.place, roll.speed)
}

// If taking `force` and the drag from a speed leaves it in the limits, that's what a step does.
pub spec fn Frame.feels(self, cell: Int, force: Int, per_meter: Int, limits: Limits) -> Bool {
  opaque

  every speed: Speed {
    next = speed - force - laws.drag(per_meter, speed)
    if limits.slowest <= next <= limits.fastest { @stride.allows(@first + cell, speed, next) }
  }
}

// All that slows a train in a cell, apart from drag.
pub spec fn force_at(course: Course, body: Body, front: Int, resistance: Grip, cell: Int) -> Int {
  laws.pull(course.slopes.plain_rise(front + cell, body.length), body.share_per_mm)
    + resistance.plain_at(cell)
}

spec fn Forces.at(self, cell: Int) -> Int {
  laws.pull(@ramp.plain_rise(cell), @share) + @grip.plain_at(cell)
}

spec fn Forces.are_right(self, cells: Int, limits: Limits) -> Bool {
  @air.serves(limits.fastest)
    and every cell in 0..cells { @frame.feels(cell, @at(cell), @air.per_meter, limits) }
}

spec fn Roll.is_true_to(self, frame: Frame, limits: Limits) -> Bool {
  frame.has(self) and @speed <= limits.fastest
}

proof fn rolls_on(forces: Forces, cells: Int, limits: Limits, from: Roll, to: Roll) {
  spec cell = units.whole_mm(from.place)

  require forces.are_right(cells, limits), forces.frame.has(from), cell < cells
  require to.speed == from.speed - forces.at(cell) - laws.drag(forces.air.per_meter, from.speed)
  require limits.allow(to.speed),
    to.place == from.place + to.speed,
    to.ticks_left == from.ticks_left - 1

  claim forces.frame.has(to)

  Frame { stride, first, most } = forces.frame
  one_more_tick(
    stride,
    most - from.ticks_left,
    first * units.one_mm + from.place,
    from.speed,
    to.speed,
  )
}

proof fn serves_slower_trains(air: Air, fastest: Speed, speed: Speed) {
  claim if air.serves(fastest) and speed <= fastest { air.serves(speed) }
}

proof fn drag_is_nearly_exact(air: Air, speed: Speed) {
  require air.serves(speed)

  spec drag = laws.drag(air.per_meter, speed)
  claim 0 <= drag << 64 <= speed * speed * air.multiplier < ((drag + 1) << 64) + air.doubt

  rounded = units.product(speed, speed)
  mul_monotonic(speed * speed, (rounded + 1) * units.one_mm, air.multiplier)
}
