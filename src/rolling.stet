// The hot loop: a train rolls for many ticks, under forces that depend only on its cell and speed.
//
// A tick has to wait for the one before, so what counts is the longest chain of dependent
// instructions. The pull and the drag are each estimated with extra bits, which takes half the
// chain of their exact formulas. An estimate is high by less than its `doubt`, so it rounds down to
// the exact value unless it's just above a whole number. About one tick in 60 is, and uses the
// formulas.
import ./contact { Grip }
import ./course { Body, Course }
import ./laws
import ./slopes { Ramp, RampCell }
import ./stride { Stride, one_more_tick }
import ./train
import ./units { Fixed, Share }

part proofs/rolling

pub type Speed = Fixed where 0 <= it <= i32.max_value()

// Where a train is, from the start of some cell, and how many more ticks it may take.
pub data Roll { place: Size, speed: Speed, ticks_left: Size }

// The train rolls until its speed would leave this range.
pub data Limits { slowest: Speed, fastest: Speed }

inline fn Limits.allow(self, speed: Fixed) -> Bool { @slowest <= speed <= @fastest }

// The drag's doubt grows with the top speed, so a roll ends once it has gained this much.
const max_gain: Fixed = units.from_mm_per_second(8000)

// A ramp has to last longer than this to repay setting up its estimates.
const ticks_worth_estimating = 3

// Rolls on for up to `cells` cells from `front`. All of `resistance` slows the train on each tick.
pub fn Roll.over(
  edit self,
  course: Course,
  body: Body,
  front: Int,
  cells: Int,
  resistance: Grip,
  limits: Limits,
  frame: ProofOnly<Frame>,
) {
  proved require @is_true_to(frame, limits) and every cell in 0..cells {
    frame.feels(cell, force_at(course, body, front, resistance, cell), course.drag, limits)
  }

  claim frame.has(self) and @ticks_left <= old @ticks_left

  bounded = Limits { ..limits, fastest: min(limits.fastest, @speed + max_gain) }
  air = Air.new(course.drag, bounded.fastest)
  while units.to_mm(@place) < cells {
    cell = units.to_mm(@place)
    ramp = course.slopes.ramp(front + cell, body.length)
    run = min(ramp.cells, cells - cell)
    grip = Grip { ..resistance, strength: resistance.strength + resistance.growth * cell }
    @place -= units.from_mm(cell)
    forces = Forces {
      ramp,
      share: body.share_per_mm,
      grip,
      air,
      frame: proof_only(Frame { ..frame, first: frame.first + cell }),
    }

    if units.from_mm(run) > ticks_worth_estimating * @speed {
      @over_ramp(forces, run, bounded)
    } else {
      while units.to_mm(@place) < run and @step(forces, run, bounded) {
        invariant @is_true_to(forces.frame, bounded) and @ticks_left <= old @ticks_left
      }
    }

    is_stopped_short = units.to_mm(@place) < run
    @place += units.from_mm(cell)
    if is_stopped_short { return }
  }
}

data Forces { ramp: Ramp, share: Share, grip: Grip, air: Air, frame: ProofOnly<Frame> }

// These ranges let the loop do without tests for overflow. No force is over 12 g.
type RampCells = Int where 0 <= it <= slopes.max_row_cells
type Scaled = Int where -(1 << 54) <= it <= 1 << 54
type ScaledSlope = Int where -(1 << 46) <= it <= 1 << 46

// Each case gets a loop of its own, without the terms that stay the same.
fn Roll.over_ramp(edit self, forces: Forces, cells: RampCells, limits: Limits) {
  proved require forces.are_right(cells, limits) and @is_true_to(forces.frame, limits)

  claim @is_true_to(forces.frame, limits) and @ticks_left <= old @ticks_left

  var line = Line.of_pull(forces.ramp, forces.share)
  (strength, growth) = (Scaled(forces.grip.strength), ScaledSlope(forces.grip.growth))
  if growth != 0 {
    return @under(
      forces,
      cells,
      limits,
      cell => (try line.at(cell)) + units.to_mm(strength + growth * cell),
    )
  }

  line.start += units.to_mm(strength) << 32
  if line.slope == 0 and line.at(0) is some(force) {
    @under(forces, cells, limits, _ => force)
  } else {
    @under(forces, cells, limits, cell => line.at(cell))
  }
}

inline fn Roll.under(
  edit self,
  forces: Forces,
  cells: RampCells,
  limits: Limits,
  estimate: fn(RampCell) -> Fixed?,
) {
  proved require forces.are_right(cells, limits) and @is_true_to(forces.frame, limits)
  proved require every cell: RampCell {
    if estimate(cell) returns some(force) { force == forces.at(cell) }
  }

  claim @is_true_to(forces.frame, limits) and @ticks_left <= old @ticks_left

  loop {
    var place: Size = @place, speed: Speed = @speed, ticks_left: Size = @ticks_left
    while ticks_left > 0 and place < units.from_mm(cells) {
      spec roll = Roll { place, speed, ticks_left }

      invariant roll.is_true_to(forces.frame, limits) and ticks_left <= old @ticks_left

      spec before = Roll { place, speed, ticks_left }
      proof serves_slower_trains(forces.air, limits.fastest, speed)
      drag = forces.air.drag(speed) else break
      force = estimate(units.to_mm(place)) else break
      next = speed - force - drag
      if not limits.allow(next) { break }
      (place, speed, ticks_left) = (place + next, next, ticks_left - 1)
      proof rolls_on(forces, cells, limits, before, Roll { place, speed, ticks_left })
    }

    self = Roll { place, speed, ticks_left }
    if not @step(forces, cells, limits) { return }
  }
}

// Takes one tick by the exact formulas, unless the roll is over.
fn Roll.step(edit self, forces: Forces, cells: RampCells, limits: Limits) -> Bool {
  proved require forces.are_right(cells, limits) and @is_true_to(forces.frame, limits)

  claim @is_true_to(forces.frame, limits) and @ticks_left <= old @ticks_left

  cell = units.to_mm(@place)
  if @ticks_left == 0 or cell >= cells { return false }
  pull = train.pull(forces.ramp.rise(cell), forces.share)
  next = @speed - pull - forces.grip.at(cell) - train.drag(forces.air.per_meter, @speed)
  if not limits.allow(next) { return false }
  self = Roll { place: @place + next, speed: next, ticks_left: @ticks_left - 1 }
  true
}

// A force along a ramp, with 32 extra bits.
data Line { start: Scaled, slope: ScaledSlope, doubt: u32 }

inline fn Line.of_pull(ramp: Ramp, share: Share) -> Line {
  claim every cell: RampCell {
    result.estimates(cell, laws.pull(ramp.plain_rise(cell), share))
  }

  // On the level the pull is a whole number, so an estimate would always be in doubt.
  if ramp.is_constant() {
    return Line { start: train.pull(ramp.rise(0), share) << 32, slope: 0, doubt: 0 }
  }

  (start, slope) = ramp.pull_line(share)

  // The rise is rounded either way, and so is this line's slope. The mean slope is rounded down.
  rise_error = ((share * units.gravity) >> 8) + 2 * slopes.max_row_cells
  mean_slope_error = units.gravity << 8
  Line { start: start + rise_error, slope, doubt: u32(2 * rise_error + mean_slope_error) }
}

// The line is high by less than its doubt.
spec fn Line.estimates(self, cell: Int, force: Int) -> Bool {
  force << 32 <= @start + @slope * cell < ((force + 1) << 32) + @doubt
}

inline fn Line.at(self, cell: RampCell) -> Fixed? {
  estimate = @start + @slope * cell
  if u32.wrap(estimate) < @doubt { none } else { estimate >> 32 }
}

// Air resistance as a multiplier for the speed's square, with 64 extra bits.
data Air { per_meter: Fixed, multiplier: u32, doubt: u64 }

// The multiplier is rounded up, and the exact formula rounds the square down.
inline fn Air.new(per_meter: Fixed, fastest: Speed) -> Air {
  proved require per_meter >= 0

  claim result.per_meter == per_meter and result.serves(fastest)

  multiplier = u32((per_meter << 16).ceil_div(1000))
  Air { per_meter, multiplier, doubt: u64(fastest * fastest + units.from_mm(multiplier)) }
}

spec fn Air.serves(self, fastest: Int) -> Bool {
  @per_meter >= 0
    and 0 <= 1000 * @multiplier - (@per_meter << 16) < 1000
    and fastest * fastest + @multiplier * units.one_mm <= @doubt
}

inline fn Air.drag(self, speed: Speed) -> Fixed? {
  claim if @serves(speed) and result is some(drag) { drag == laws.drag(@per_meter, speed) }

  (square, multiplier) = (u64(speed * speed), u64(@multiplier))
  (whole, fraction) = (square.mul_high(multiplier), square *% multiplier)
  proof if @serves(speed) { drag_is_nearly_exact(self, speed) }
  if fraction < @doubt and whole > 0 { none } else { Int(whole) }
}
