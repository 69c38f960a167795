// How one train moves in a tick.
import ./controller { Commands, Mode }
import ./course { Block, Body, Course }
import ./units { Fixed, multiply }

// Static friction stops a train that's slower than this and isn't gaining speed. Without it, one
// could creep for days down a slope that just matches its rolling resistance.
const sticking_speed: Fixed = units.from_mm_per_second(1)

pub data Train {
  nose: Fixed = 0,  // From the start of its section.
  speed: i32 = 0,   // A Fixed.
  section: u8 = 0,  // The one that its nose is in. Its tail may be in the one before.
  is_released: Bool = false,
}

pub type Mishap =
  | overrun   // It entered a section that it wasn't released into.
  | rollback  // It began to move backward.
  | stall     // It's at rest with nothing holding it, so nothing can start it again.

pub type Motion = moving | held | failed(Mishap)

pub inline fn Train.step(edit self, course: Course, body: Body, commands: Commands) -> Motion {
  // No overrun goes unnoticed, and only the controller can release a train.
  claim if @section != old @section
      and not old @is_released
      and commands.mode(old @section) != :release {
    result == :failed(:overrun)
  }

  claim if @is_released {
    @section == old @section and (old @is_released or commands.mode(@section) == :release)
  }

  // A train counts as held only if it's standing still on a lift or a brake.
  claim if result == :held {
    @speed == 0 and old @speed == 0 and @nose == old @nose and @is_on_a_device(course, body)
  }

  block = course.blocks[@section]
  mode = commands.mode(@section)
  if mode == :release { @is_released = true }

  nose = units.to_mm(@nose)
  var speed = coasting_speed(course, body, block.start + nose, @speed), is_gripped = false
  if nose < body.length {
    previous = course.previous(@section)
    behind = course.blocks[previous]
    overlap = min(body.length - nose, behind.length - behind.device_start)
    speed = driven_speed(behind, commands.mode(previous), overlap * body.share_per_mm, speed)
    is_gripped = commands.mode(previous) == :hold
  }

  if nose >= block.device_start {
    overlap = min(nose - block.device_start, body.length)
    speed = driven_speed(block, mode, overlap * body.share_per_mm, speed)
    is_gripped = is_gripped or mode == :hold
  }

  if speed < sticking_speed and speed <= @speed {
    was_still = @speed == 0
    @speed = 0
    if speed < 0 { return :failed(:rollback) }
    return if not was_still { :moving } else if is_gripped { :held } else { :failed(:stall) }
  }

  @speed = i32(speed)
  @nose += speed
  if @nose >= units.from_mm(block.length) {
    @nose -= units.from_mm(block.length)
    @section = u8(course.next(@section))
    if not replace(edit @is_released, false) { return :failed(:overrun) }
  }

  :moving
}

// A train has no motor: between devices, it moves in the same way whatever the commands are. This
// is a proof, and nothing calls it.
pub fn coasting_ignores_commands(
  train: Train,
  course: Course,
  body: Body,
  a: Commands,
  b: Commands,
) -> Bool {
  claim result or train.is_on_a_device(course, body)

  var one = copy train, other = copy train
  _ = one.step(course, body, a)
  _ = other.step(course, body, b)
  (one.section, one.nose, one.speed) == (other.section, other.nose, other.speed)
}

// Each section ends with a device, so a tail that's in the section before is on one.
spec fn Train.is_on_a_device(self, course: Course, body: Body) -> Bool {
  nose = units.to_mm(@nose)
  nose < body.length or (course.blocks.get(@section) is some(block) and nose >= block.device_start)
}

// The speed after a tick of gravity, air and rolling resistance.
inline fn coasting_speed(course: Course, body: Body, cell: Int, speed: Fixed) -> Fixed {
  mean_slope = multiply(course.slopes.rise(cell, body.length), body.share_per_mm)
  drag = multiply(multiply(speed, speed), course.drag) / 1000
  toward(speed - multiply(mean_slope, units.gravity) - drag, 0, course.friction)
}

// The speed after a device has acted for a tick on `share` of the train's length.
inline fn driven_speed(block: Block, mode: Mode, share: Fixed, speed: Fixed) -> Fixed {
  grip = multiply(block.grip, share)
  match (block.kind, mode) {
    // A chain only pushes, and its ratchet only stops a train from going back.
    (:lift, :hold) => max(speed, 0)
    (:lift, :receive | :release) => max(speed, block.speed)
    (:brake | :station, :hold) => toward(speed, 0, grip)
    (:brake, :receive) => min(speed, toward(speed, block.speed, grip))
    (:brake, :release) => speed
    // A station is a brake with drive tires, so it can be level.
    (:station, :receive | :release) => toward(speed, block.speed, grip)
  }
}

// Friction pulls a speed toward another, and never past it.
inline fn toward(speed: Fixed, target: Fixed, limit: Fixed) -> Fixed {
  if speed > target { max(speed - limit, target) } else { min(speed + limit, target) }
}
