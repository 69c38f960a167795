// What the devices under a train do to it, over a stretch of track where that stays simple.
import ./controller { Commands, Mode }
import ./course { Block, Body, Course }
import ./laws { Laws, State }
import ./train { Train, toward }
import ./units { Fixed, whole_mm }

// A brake, or a station's tires, pulling the train's speed toward a target.
pub data Grip {
  target: Fixed = 0,
  has_tires: Bool = false,
  strength: Int = 0,  // A product of two Fixeds, which isn't rounded yet.
  growth: Int = 0,    // How much that changes with each cell, as the train goes in or out.
}

// The most speed that it can give or take in a tick, once the train has gone on by `cell` cells.
pub inline fn Grip.at(self, cell: Int) -> Fixed { units.to_mm(@strength + @growth * cell) }

pub spec fn Grip.plain_at(self, cell: Int) -> Int { whole_mm(@strength + @growth * cell) }

pub data Contact {
  cells: Int,        // How far this holds, from the nose's own cell. No sensor changes before then.
  chain: Fixed = 0,  // The speed of the fastest chain that's running.
  grip: Grip = Grip {},
  grip_count: Int = 0,           // If it's 2, `grip` has only one of them.
  has_open_brake: Bool = false,  // A brake or a station isn't holding.
}

pub inline fn Contact.new(course: Course, body: Body, train: Train, commands: Commands) -> Contact {
  spec rules = Laws { course, body, commands }
  spec start = State.of(train, :moving)
  proved require rules.is_on_track(start)

  claim result.describes(rules, start)

  block = course.blocks[train.section]
  nose = units.to_mm(train.nose)
  var contact = Contact { cells: block.length - nose }
  contact.end_at(block.sensor - nose)
  contact.end_at(block.sensor + body.length - nose)

  overhang = body.length - nose
  if overhang > 0 {
    previous = course.previous(train.section)
    behind = course.blocks[previous]
    contact.end_at(overhang)
    contact.end_at(overhang - (behind.length - behind.sensor))
    device_length = behind.length - behind.device_start
    beyond = overhang - device_length
    overlap = Overlap { mm: min(overhang, device_length), growth: -Int(beyond <= 0), cells: beyond }
    contact.add(behind, commands.mode(previous), body, overlap)
  }

  spec rear = contact
  prove every cell in 0..rear.cells {
    rear.grip_count == 0 or rear.grip.plain_at(cell) == rules.rear_grip(train.section, nose + cell)
  }

  inside = nose - block.device_start
  if inside < 0 {
    contact.end_at(-inside)
  } else {
    outside = body.length - inside
    overlap = Overlap { mm: min(inside, body.length), growth: Int(outside > 0), cells: outside }
    contact.add(block, commands.mode(train.section), body, overlap)
  }

  prove every cell in 0..contact.cells {
    contact.grip_count == rear.grip_count
      or contact.grip.plain_at(cell) == rules.front_grip(train.section, nose + cell)
  }

  prove every cell in 0..contact.cells {
    every speed: i32 { contact.predicts(rules, start, cell, speed) }
  } by {
    unfold contact.predicts(rules, start, cell, speed)
    unfold rules.next_speed(train.section, nose + cell, speed)
  }

  contact
}

pub spec fn Contact.describes(self, rules: Laws, start: State) -> Bool {
  (section, first) = (start.section, whole_mm(start.nose))
  0 < @cells <= rules.block(section).length - first
    and @grip.target >= 0
    and (@chain == 0 or (@chain > train.sticking_speed and @grip_count <= 1))
    and every cell in 0..@cells {
      rules.sensors(section, first + cell) == rules.sensors(section, first)
        and @grip.plain_at(cell) >= 0
        and every speed: i32 { @predicts(rules, start, cell, speed) }
    }
}

// `govern` is right, and with no open brake, a stop can't affect a train that outruns the chain.
pub spec fn Contact.predicts(self, rules: Laws, start: State, cell: Int, speed: Int) -> Bool {
  opaque

  (section, here) = (start.section, whole_mm(start.nose) + cell)
  next = rules.next_speed(section, here, speed)
  governed = @plain_govern(cell, rules.falling_speed(section, here, speed) - rules.course.friction)
  (next == governed or max(next, governed) <= 0 or @grip_count > 1)
    and (next == rules.stopped().next_speed(section, here, speed)
      or @has_open_brake
      or next <= @chain)
}

pub spec fn Contact.plain_govern(self, cell: Int, free_speed: Int) -> Int {
  gripped = laws.toward(free_speed, @grip.target, @grip.plain_at(cell))
  max(if @grip.has_tires { gripped } else { min(gripped, free_speed) }, @chain)
}

// The speed that the devices leave a train with, if it would have `free_speed` without them. It's
// only right for one grip at most, and a train that keeps moving.
pub inline fn Contact.govern(self, cell: Int, free_speed: Fixed) -> Fixed {
  gripped = toward(free_speed, @grip.target, @grip.at(cell))
  max(if @grip.has_tires { gripped } else { min(gripped, free_speed) }, @chain)
}

// How much of a train is in a device, and how that changes with each cell. If `cells` is positive,
// it changes in another way after that many.
data Overlap { mm: Int, growth: Int, cells: Int }

inline fn Contact.add(edit self, block: Block, mode: Mode, body: Body, overlap: Overlap) {
  if block.kind == :lift {
    if mode != :hold { @chain = max(@chain, block.speed) }
    return
  }

  if mode != :hold { @has_open_brake = true }
  if block.kind == :brake and mode == :release { return }
  per_mm = block.grip * body.share_per_mm
  @end_at(overlap.cells)
  @grip_count += 1
  @grip = Grip {
    target: if mode == :hold { 0 } else { block.speed },
    has_tires: block.kind == :station,
    strength: per_mm * overlap.mm,
    growth: per_mm * overlap.growth,
  }
}

// Ignores a place that the train has already reached.
inline fn Contact.end_at(edit self, cells: Int) {
  if 0 < cells < @cells { @cells = cells }
}
