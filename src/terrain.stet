// What slows one train at each place once every device holds: gravity, the brakes and friction.
// Apart from rounding, that's a straight line between two knots. Forces here are in mm per tick per
// tick.
import ./course { Block, Body, Course }
import ./train { Mishap }
import ./units { Fixed }

// How a train ends up after a stop.
pub type Outcome = parked | failed(mishap: Mishap, section: u8)

// The pull, two grips and the drag are each rounded down, which moves a force off its line by under
// 4.3 of a Fixed's last place. The rest of this covers the errors of floats.
const rounding: Fixed = 5
pub const noise: F64 = units.to_float(rounding)

data Knot { cell: i32, force: i32 }

pub type Terrain {
  // They cover a section more at each end of the lap, so that a forecast needs no wrapping.
  knots: List<Knot> = [],
  // Under any commands, only drag or a chain gives a greater force.
  pub readonly strongest: F64 = 0,
  pub readonly steepest: F64 = 0,  // The most that the force changes in a millimeter.
  pub readonly drag: F64,          // The share of its energy that the air takes in a millimeter.
}

pub fn Terrain.new(course: Course, body: Body) -> Terrain {
  var terrain = Terrain { drag: 2.0 * units.to_float(course.drag) / 1000.0 }
  count = course.blocks.size
  for index in -1..=count {
    section = index.floor_mod(count)
    (block, behind) = (course.blocks[section], course.blocks[course.previous(section)])
    start = block.start + index.floor_div(count) * course.lap
    edges = [
      body.length - (behind.length - behind.device_start),
      body.length,
      block.device_start,
      block.device_start + body.length,
    ]
    var nose = 0
    while nose < block.length {
      terrain.add(start + nose, Footing.new(course, body, section, nose))
      var next = nose + course.slopes.ramp(block.start + nose, body.length).cells
      for edge in edges {
        if nose < edge < next { next = edge }
      }

      nose = next
    }
  }

  terrain.add(course.lap + course.blocks[0].length, Footing.new(course, body, 1, 0))
  terrain
}

inline fn Terrain.add(edit self, cell: Int, footing: Footing) {
  @knots.push(Knot { cell: i32(cell), force: i32(footing.pull + footing.grip) })
  @strongest = max(@strongest, units.to_float(footing.pull.abs() + footing.grip + rounding))
  if @knots.size > 1 { @steepest = max(@steepest, @change(@knots.size - 2).abs()) }
}

// From `start` to `end`, the force begins at `force` and grows by `change` in each millimeter.
pub data Stretch { start: F64, end: F64, force: F64, change: F64, knot: Int }

pub inline fn Stretch.length(self) -> F64 { @end - @start }

pub inline fn Stretch.last_force(self) -> F64 { @force + @change * @length() }

pub fn Terrain.knots_per_meter(self) -> Int {
  (1000 * @knots.size).ceil_div(Int(@knots[@knots.size - 1].cell) - @knots[0].cell)
}

// The last knot that isn't after a cell.
pub fn Terrain.knot_at(self, cell: Int) -> Int {
  @knots.partition_point(knot => knot.cell <= cell) - 1
}

// The stretch from `start` to the next knot. The search begins at the knot `from`.
pub inline fn Terrain.stretch(self, start: F64, from: Int) -> Stretch {
  var knot = from
  while F64(@knots[knot + 1].cell) <= start { knot += 1 }
  change = @change(knot)
  force = units.to_float(@knots[knot].force) + change * (start - F64(@knots[knot].cell))
  Stretch { start, end: F64(@knots[knot + 1].cell), force, change, knot }
}

// The most that the force changes in a millimeter, within `reach` of a stretch.
pub fn Terrain.steepest_near(self, stretch: Stretch, reach: F64) -> F64 {
  var knot = stretch.knot, steepest = 0.0
  while knot > 0 and F64(@knots[knot].cell) > stretch.start - reach { knot -= 1 }
  while knot + 1 < @knots.size and F64(@knots[knot].cell) < stretch.end + reach {
    steepest = max(steepest, @change(knot).abs())
    knot += 1
  }

  steepest
}

inline fn Terrain.change(self, knot: Int) -> F64 {
  (from, to) = (@knots[knot], @knots[knot + 1])
  units.to_float(Int(to.force) - from.force) / F64(Int(to.cell) - from.cell)
}

// How a train ends up if it stops in any cell from `first` to `last`, provided that they clearly
// agree. There mustn't be a knot between them. A device may begin or end at `last`, if that's one.
pub fn resting_outcome(course: Course, body: Body, first: Int, last: Int) -> Outcome? {
  outcome = outcome_at(course, body, first)
  agrees = outcome == outcome_at(course, body, last)
    and outcome == outcome_at(course, body, max(first, last - 1))
  if agrees { outcome } else { none }
}

fn outcome_at(course: Course, body: Body, cell: Int) -> Outcome? {
  place = if cell < course.lap { cell } else { cell - course.lap }
  section = course.blocks.partition_point(block => block.start <= place) - 1
  footing = Footing.new(course, body, section, place - course.blocks[section].start)
  slip = footing.pull - footing.grip
  if footing.has_ratchet { return :parked }
  if slip.abs() < rounding { return none }
  if slip > 0 { return :failed(:rollback, u8(section)) }
  if footing.has_brake { :parked } else { :failed(:stall, u8(section)) }
}

// What acts on a train at one cell. `grip` includes friction.
data Footing { pull: Fixed, grip: Fixed, has_brake: Bool = false, has_ratchet: Bool = false }

inline fn Footing.new(course: Course, body: Body, section: Int, nose: Int) -> Footing {
  block = course.blocks[section]
  pull = train.pull(course.slopes.rise(block.start + nose, body.length), body.share_per_mm)
  var footing = Footing { pull, grip: course.friction }
  if nose < body.length {
    behind = course.blocks[course.previous(section)]
    footing.add(behind, body, overlap: min(body.length - nose, behind.length - behind.device_start))
  }

  if nose >= block.device_start {
    footing.add(block, body, overlap: min(nose - block.device_start, body.length))
  }

  footing
}

inline fn Footing.add(edit self, block: Block, body: Body, overlap: Int) {
  if block.kind == :lift { @has_ratchet = true } else { @has_brake = true }
  @grip += units.multiply(block.grip, overlap * body.share_per_mm)
}
