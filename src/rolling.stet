// The hot loop: a train rolls for many ticks, under forces that depend only on its cell and speed.
import hint
import ./contact { Grip }
import ./course { Body, Course }
import ./slopes { Ramp, RampCell }
import ./train { pull }
import ./units { Fixed, Share }

pub type Speed = Fixed where 0 <= it <= i32.max_value()

// Where a train is, from the start of some cell, and how many more ticks it may take.
pub data Roll { place: Fixed, speed: Speed, ticks_left: Size }

// The train rolls until its speed would leave this range.
pub data Limits { slowest: Speed, fastest: Speed }

// Rolls on for up to `cells` cells from `front`. All of `resistance` slows the train on each tick.
pub fn Roll.over(
  edit self,
  course: Course,
  body: Body,
  front: Int,
  cells: Int,
  resistance: Grip,
  limits: Limits,
) {
  air = Air.new(course.drag)
  while units.to_mm(@place) < cells {
    cell = units.to_mm(@place)
    ramp = course.slopes.ramp(front + cell, body.length)
    run = min(ramp.cells, cells - cell)
    grip = Grip { ..resistance, strength: resistance.strength + resistance.growth * cell }
    @place -= units.from_mm(cell)
    @over_ramp(ramp, run, body.share_per_mm, grip, air, limits)
    is_stopped_short = units.to_mm(@place) < run
    @place += units.from_mm(cell)
    if is_stopped_short { return }
  }
}

type RampCells = Int where 0 <= it <= slopes.max_row_cells

// Each case gets a loop of its own, without the terms that stay the same.
fn Roll.over_ramp(
  edit self,
  ramp: Ramp,
  cells: RampCells,
  share: Share,
  grip: Grip,
  air: Air,
  limits: Limits,
) {
  hint.no_inline()
  (rise, resistance) = (ramp.rise(0), grip.at(0))
  is_even = ramp.is_straight()
    and pull(rise - slopes.rounding, share) == pull(rise + slopes.rounding, share)
  even_pull = pull(rise, share)
  match (is_even, grip.growth == 0) {
    (true, true) => @under(cells, air, limits, _ => even_pull + resistance)
    (true, false) => @under(cells, air, limits, cell => even_pull + grip.at(cell))
    (false, true) => @under(cells, air, limits, cell => pull(ramp.rise(cell), share) + resistance)
    (false, false) =>
      @under(cells, air, limits, cell => pull(ramp.rise(cell), share) + grip.at(cell))
  }
}

// A tick has to wait for the one before, so what counts is the longest chain of dependent
// instructions. The inner loop takes the next cell from the old speed, which lets its force be
// worked out a tick early. The outer loop mends that guess, on the few ticks when it's wrong.
inline fn Roll.under(
  edit self,
  cells: RampCells,
  air: Air,
  limits: Limits,
  force: fn(RampCell) -> Fixed,
) {
  var place: Size = @place, speed: Speed = @speed, ticks_left: Size = @ticks_left, is_done = false
  while not is_done {
    var cell: Size = units.to_mm(place)
    loop {
      is_done = true
      if cell >= cells or ticks_left == 0 { break }
      next = speed - force(cell) - air.drag(speed)
      if next < limits.slowest or next > limits.fastest { break }
      is_done = false
      cell = units.to_mm(place + speed)
      (place, speed, ticks_left) = (place + next, next, ticks_left - 1)
      if cell != units.to_mm(place) { break }
    }
  }

  self = Roll { place, speed, ticks_left }
}

// Air resistance as one multiplier, with the division by 1,000 folded in. It's rounded up by less
// than a part in 2^72, which is too little to change the drag at any Speed.
data Air { multiplier: u64 }

fn Air.new(drag: Fixed) -> Air {
  scaled = units.from_mm(drag)
  Air {
    multiplier: u64(units.from_mm(scaled / 1000) + units.from_mm(scaled % 1000).ceil_div(1000)),
  }
}

inline fn Air.drag(self, speed: Speed) -> Fixed {
  Int(u64(units.multiply(speed, speed)).mul_high(@multiplier) >> 8)
}
