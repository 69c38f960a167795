// How one train moves in a tick.
import ./controller { Commands, Mode }
import ./course { Block, Body, Course }
import ./laws { Effect, Laws, State }
import ./units { Fixed, multiply }

// Static friction stops a train that's slower than this and isn't gaining speed. Without it, one
// could creep for days down a slope that just matches its rolling resistance.
pub const sticking_speed: Fixed = units.from_mm_per_second(1)

pub data Train {
  nose: Fixed = 0,  // From the start of its section.
  speed: i32 = 0,   // A Fixed.
  section: u8 = 0,  // The one that its nose is in. Its tail may be in the one before.
  is_released: Bool = false,
}

pub type Mishap =
  | overrun   // It entered a section that it wasn't released into.
  | rollback  // It began to move backward.
  | stall     // It's at rest with nothing holding it, so nothing can start it again.

pub type Motion = moving | held | failed(Mishap)

pub inline fn Train.step(edit self, course: Course, body: Body, commands: Commands) -> Motion {
  claim never allocates
  claim State.of(self, result) == Laws { course, body, commands }.step(State.of(old self, :moving))

  // No overrun goes unnoticed, and only the controller can release a train.
  claim if @section != old @section
      and not old @is_released
      and commands.mode(old @section) != :release {
    result == :failed(:overrun)
  }

  claim if @is_released {
    @section == old @section and (old @is_released or commands.mode(@section) == :release)
  }

  // A train counts as held only if it's standing still on a lift or a brake.
  claim if result == :held {
    @speed == 0 and old @speed == 0 and @nose == old @nose and @is_on_a_device(course, body)
  }

  // And one of the devices under it has been told to hold.
  claim if result == :held { @is_on_a_holding_device(course, body, commands) }

  block = course.blocks[@section]
  mode = commands.mode(@section)
  if mode == :release { @is_released = true }

  nose = units.to_mm(@nose)
  var forces = Forces { speed: falling_speed(course, body, block.start + nose, @speed) }
  spec rules = Laws { course, body, commands }
  prove forces.speed == rules.falling_speed(@section, nose, @speed)
  if nose < body.length {
    previous = course.previous(@section)
    behind = course.blocks[previous]
    overlap = min(body.length - nose, behind.length - behind.device_start)
    forces.add(behind, commands.mode(previous), overlap * body.share_per_mm, course.friction)
  }

  if nose >= block.device_start {
    overlap = min(nose - block.device_start, body.length)
    forces.add(block, mode, overlap * body.share_per_mm, course.friction)
  }

  // Friction comes after the tires, or the weakest of them could move a train from rest.
  speed = max(toward(forces.speed, 0, course.friction), forces.least_speed)
  prove forces.is_like(rules.effect(@section, nose, @speed))
  prove speed == rules.next_speed(@section, nose, @speed)
  if speed < sticking_speed and speed <= @speed {
    was_still = @speed == 0
    @speed = 0
    if speed < 0 { return :failed(:rollback) }
    return if not was_still { :moving } else if forces.is_holding { :held } else { :failed(:stall) }
  }

  @move(course, speed, distance: speed)
}

// Moves the train on, as far as the next section at most, and leaves it with the given speed.
pub inline fn Train.move(edit self, course: Course, speed: Fixed, distance: Fixed) -> Motion {
  length = units.from_mm(course.blocks[@section].length)
  @speed = i32(speed)
  @nose += distance
  if @nose >= length {
    @nose -= length
    @section = u8(course.next(@section))
    if not replace(edit @is_released, false) { return :failed(:overrun) }
  }

  :moving
}

pub inline fn Train.is_on_track(self, course: Course) -> Bool {
  course.blocks.get(@section) is some(block)
    and 0 <= units.to_mm(@nose) < block.length
    and @speed >= 0
}

// The cell of the slope table that its nose is in.
pub inline fn Train.cell(self, course: Course) -> Int {
  course.blocks[@section].start + units.to_mm(@nose)
}

// A train has no motor: between devices, it moves in the same way whatever the commands are. This
// is a proof, and nothing calls it.
pub fn coasting_ignores_commands(
  train: Train,
  course: Course,
  body: Body,
  a: Commands,
  b: Commands,
) -> Bool {
  claim result or train.is_on_a_device(course, body)

  var one = copy train, other = copy train
  _ = one.step(course, body, a)
  _ = other.step(course, body, b)
  (one.section, one.nose, one.speed) == (other.section, other.nose, other.speed)
}

// Each section ends with a device, so a tail that's in the section before is on one.
spec fn Train.is_on_a_device(self, course: Course, body: Body) -> Bool {
  nose = units.to_mm(@nose)
  nose < body.length or (course.blocks.get(@section) is some(block) and nose >= block.device_start)
}

spec fn Train.is_on_a_holding_device(self, course: Course, body: Body, commands: Commands) -> Bool {
  block = course.blocks.get(@section) else return false
  nose = units.to_mm(@nose)
  (nose >= block.device_start and commands.mode(@section) == :hold)
    or (nose < body.length and commands.mode(course.previous(@section)) == :hold)
}

// The speed after a tick of gravity and air resistance.
inline fn falling_speed(course: Course, body: Body, cell: Int, speed: Fixed) -> Fixed {
  speed - pull(course.slopes.rise(cell, body.length), body.share_per_mm) - drag(course.drag, speed)
}

// The speed that gravity takes from a train in a tick, if its nose is `rise` above its tail.
pub inline fn pull(rise: Fixed, share_per_mm: Fixed) -> Fixed {
  claim result == laws.pull(rise, share_per_mm)

  multiply(multiply(rise, share_per_mm), units.gravity)
}

// The speed that air resistance takes in a tick.
pub inline fn drag(per_meter: Fixed, speed: Fixed) -> Fixed {
  claim result == laws.drag(per_meter, speed)

  multiply(multiply(speed, speed), per_meter) / 1000
}

// What the devices under a train do to it in a tick. `speed` is before rolling resistance.
data Forces { speed: Fixed, least_speed: Fixed = Int.min_value(), is_holding: Bool = false }

spec fn Forces.is_like(self, effect: Effect) -> Bool {
  @speed == effect.speed
    and @is_holding == effect.is_holding
    and @least_speed == if effect.has_ratchet { effect.chain } else { Int.min_value() }
}

// Adds a device that's under `share` of the train's length.
inline fn Forces.add(edit self, block: Block, mode: Mode, share: Fixed, friction: Fixed) {
  grip = multiply(block.grip, share)
  target = block.speed + friction
  if mode == :hold { @is_holding = true }
  match (block.kind, mode) {
    // A chain only pushes, and its ratchet only stops a train from going back. Neither slips.
    (:lift, :hold) => @least_speed = max(@least_speed, 0)
    (:lift, :receive | :release) => @least_speed = max(@least_speed, block.speed)
    (:brake | :station, :hold) => @speed = toward(@speed, 0, grip)
    (:brake, :receive) => @speed = min(@speed, toward(@speed, target, grip))
    (:brake, :release) => {}
    // A station is a brake with drive tires, so it can be level.
    (:station, :receive | :release) => @speed = toward(@speed, target, grip)
  }
}

// Friction pulls a speed toward another, and never past it.
pub inline fn toward(speed: Fixed, target: Fixed, limit: Fixed) -> Fixed {
  if speed > target { max(speed - limit, target) } else { min(speed + limit, target) }
}
