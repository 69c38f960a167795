// Moves a train by many ticks at once, to exactly where single steps would take it.
import ./contact { Contact, Grip }
import ./controller { Commands, all_hold }
import ./course { Body, Course }
import ./laws { Laws, State }
import ./rolling { Frame, Limits, Roll, Speed }
import ./slopes { Ramp }
import ./stride { Stride, one_more_tick }
import ./train { Motion, Train, pull, sticking_speed }
import ./units { Fixed, Share, whole_mm }

part proofs/legs

pub type Pace =
  | resting   // It's held, and will be until the commands change.
  | coasting  // It would move just the same after an emergency stop.
  | steady    // A chain, a brake or tires keep it at one speed.
  | driven    // Anything else.

// Some ticks of one train's run under the same commands. Only the last of them can change its
// section or a sensor. A tick on which it starts, stops or is released is a leg by itself.
pub data Leg {
  start: Train = Train {},
  end: Train = Train {},
  commands: Commands = all_hold,
  ticks: u32 = 1,
  pace: Pace = :driven,
  motion: Motion = :moving,  // That of the last tick.
}

// Single steps keep to the leg's pace, change nothing that's noticed until the last, and end as it
// does.
pub spec fn Leg.is_exact(self, course: Course, body: Body) -> Bool {
  stride = @stride(course, body)
  @ticks > 0
    and stride.lasts(@ticks)
    and stride.rules.after(stride.start, @ticks) == State.of(@end, @motion)
}

pub spec fn Leg.stride(self, course: Course, body: Body) -> Stride {
  Stride {
    rules: Laws { course, body, commands: @commands },
    start: State.of(@start, :moving),
    pace: @pace,
  }
}

// A leg may be cut short by a new command, and this bounds the work that's then wasted.
const max_stepped_ticks = 4096

// The longest leg that's easy to find, of up to `most` ticks.
pub fn Leg.new(
  course: Course,
  body: Body,
  start: Train,
  commands: Commands,
  most: Int = units.last_tick,
) -> Leg {
  require most > 0 and start.is_on_track(course)

  claim never allocates
  claim (result.start, result.commands) == (start, commands) and result.ticks <= most
  claim result.is_exact(course, body) and result.serves(Laws { course, body, commands }, start)

  var end = copy start
  motion = end.step(course, body, commands)
  var leg = Leg { start, end, commands, motion }
  if end.is_released != start.is_released or end.section != start.section { return leg }
  if motion == :held {
    leg = Leg { ..leg, ticks: u32(min(most, u32.max_value())), pace: :resting }
    proof stays_held(leg.stride(course, body), leg.ticks)
    return leg
  }

  if end.speed == 0 or start.speed == 0 { return leg }

  contact = Contact.new(course, body, start, commands)
  is_governed = end.speed == contact.chain or end.speed == contact.grip.target
  if not is_governed and not contact.has_open_brake { leg.pace = :coasting }
  proof gets_under_way(leg, course, body, contact)
  if contact.grip_count > 1 or end.speed < sticking_speed {
    leg.step_on(course, body, contact, min(most, max_stepped_ticks))
  } else if not is_governed {
    leg.roll_on(course, body, contact, min(most, max_stepped_ticks))
  } else if end.speed == start.speed {
    cells = steady_cells(course, body, start.cell(course), start.speed, contact)
    distance = units.from_mm(units.to_mm(start.nose) + cells) - start.nose
    leg = leg.steady_for(course, min(most, distance.ceil_div(start.speed)))
    proof runs_steadily(leg.stride(course, body), contact, cells, leg.ticks)
  }

  leg
}

// The train after some of the leg's ticks.
pub fn Leg.after(self, course: Course, body: Body, ticks: Int) -> Train {
  spec stride = @stride(course, body)
  claim if ticks >= 0 and stride.lasts(ticks) and stride.rules.is_on_track(stride.start) {
    stride.rules.after(stride.start, ticks).is_of(result)
  }

  proof if @pace == :steady
      and ticks >= 0
      and stride.lasts(ticks)
      and stride.rules.is_on_track(stride.start) {
    steady_ticks_add_up(stride, ticks)
  }

  match @pace {
    :resting => @start
    :steady => @steady_for(course, ticks).end
    :coasting | :driven => travel(course, body, @start, @commands, ticks).end
  }
}

// Whether this is also a leg for that state and those commands.
pub inline fn Leg.suits(
  self,
  course: Course,
  body: Body,
  train: Train,
  commands: Commands,
) -> Bool {
  claim if result and @is_exact(course, body) { @serves(Laws { course, body, commands }, train) }

  (here, behind) = (train.section, course.previous(train.section))
  @start == train
    and @commands.mode(here) == commands.mode(here)
    and (units.to_mm(train.nose) >= body.length or @commands.mode(behind) == commands.mode(behind))
}

// It's exact, and the devices under the train have the commands that it was made for.
pub spec fn Leg.serves(self, rules: Laws, train: Train) -> Bool {
  opaque

  stride = @stride(rules.course, rules.body)
  @start == train
    and @is_exact(rules.course, rules.body)
    and stride.rules.feel_alike(rules, stride.start)
}

pub data Trip { end: Train, ticks: Int, motion: Motion }

// Single steps keep the train moving until the trip's last tick, and end as it does.
pub spec fn Trip.is_exact(self, rules: Laws, start: State) -> Bool {
  @ticks >= 0
    and rules.keeps_moving(start, @ticks)
    and rules.after(start, @ticks) == State.of(@end, @motion)
}

// Runs a train for `most` ticks, or up to the first on which it's held or fails.
pub fn travel(course: Course, body: Body, start: Train, commands: Commands, most: Int) -> Trip {
  spec rules = Laws { course, body, commands }
  claim result.is_exact(rules, State.of(start, :moving))
  claim result.ticks <= max(most, 0) and (result.ticks >= most or result.motion != :moving)
  claim never allocates

  var trip = Trip { end: start, ticks: 0, motion: :moving }
  while trip.motion == :moving and trip.ticks < most {
    leg = Leg.new(course, body, trip.end, commands, most - trip.ticks)
    ticks = if leg.pace == :resting { 1 } else { Int(leg.ticks) }
    proof leg_is_a_trip(leg, course, body, ticks)
    proof laws.runs_join(rules, State.of(start, :moving), trip.ticks, ticks)
    trip = Trip { end: leg.end, ticks: trip.ticks + ticks, motion: leg.motion }
  }

  trip
}

// Takes single steps, for the rare train that's creeping or is in two brakes.
fn Leg.step_on(edit self, course: Course, body: Body, contact: Contact, most: Int) {
  proved require @is_under_way(course, body, contact) and contact.chain == 0 and 0 < @ticks <= most

  claim @extends(old self, most) and @is_exact(course, body)

  limit = units.from_mm(units.to_mm(@start.nose) + contact.cells)
  while @ticks < most
      and @end.section == @start.section
      and @end.nose < limit
      and (contact.grip_count > 1 or @end.speed < sticking_speed) {
    invariant if @end.section == @start.section { @is_under_way(course, body, contact) }

    var next = copy @end
    motion = next.step(course, body, @commands)
    if next.speed == 0 { return }
    proof one_more_step(@stride(course, body), contact, @ticks, @end.nose, @end.speed)
    (@end, @motion, @ticks) = (next, motion, @ticks + 1)
  }
}

// Rolls on for as long as the speed stays above the chain's, and on one side of the grip's target.
inline fn Leg.roll_on(edit self, course: Course, body: Body, contact: Contact, most: Int) {
  proved require @is_under_way(course, body, contact)
    and contact.grip_count <= 1
    and @ticks == 1
    and most > 0

  claim @extends(old self, most) and @is_exact(course, body)

  grip = contact.grip
  var limits = Limits { slowest: max(sticking_speed, contact.chain + 1), fastest: i32.max_value() }
  var resistance = Grip {}
  if @end.speed > grip.target {
    limits.slowest = max(limits.slowest, grip.target)
    resistance = grip
  } else {
    limits.fastest = grip.target
    if grip.has_tires {
      // The push is rounded down, so as a resistance it's rounded up.
      resistance = Grip { strength: units.from_mm(1) - 1 - grip.strength, growth: -grip.growth }
    }
  }

  resistance.strength += units.from_mm(course.friction)
  place = @end.nose - units.from_mm(units.to_mm(@start.nose))
  var roll = Roll { place, speed: @end.speed, ticks_left: most - 1 }
  front = @start.cell(course)
  spec frame = Frame { stride: @stride(course, body), first: whole_mm(@start.nose), most }
  prove every cell in 0..contact.cells {
    frame.feels(cell, rolling.force_at(course, body, front, resistance, cell), course.drag, limits)
  } by {
    grip_is_a_resistance(frame, contact, resistance, limits, cell)
  }

  roll.over(course, body, front, contact.cells, resistance, limits, proof_only(frame))
  @ticks = u32(most - roll.ticks_left)
  @motion = @end.move(course, roll.speed, distance: roll.place - place)
}

fn Leg.steady_for(self, course: Course, ticks: Int) -> Leg {
  var end = copy @start
  motion = end.move(course, @start.speed, distance: ticks * @start.speed)
  Leg { ..self, end, ticks: u32(ticks), pace: :steady, motion }
}

// Along a ramp, the pull and the grip are within this much of straight lines.
const rounding_margin: Fixed = 3

// For how many cells from `front` the devices keep a train at `speed`, as they do in that one.
fn steady_cells(course: Course, body: Body, front: Int, speed: Fixed, contact: Contact) -> Int {
  proved require contact.cells > 0 and (speed == contact.chain or speed == contact.grip.target)
  proved require every cell in 0..contact.cells { contact.grip.plain_at(cell) >= 0 }

  claim 0 < result <= contact.cells
  claim every cell in 1..result { is_steady_at(course, body, front, speed, contact, cell) }

  slowed = speed - train.drag(course.drag, speed) - course.friction
  var cells = 1
  while cells < contact.cells {
    ramp = course.slopes.ramp(front + cells, body.length)
    climb = Climb { contact, ramp, share: body.share_per_mm, offset: cells, slowed, speed }
    found = climb.steady_prefix(min(ramp.cells, contact.cells - cells))
    if found == 0 { break }
    prove every cell in cells..cells + found {
      is_steady_at(course, body, front, speed, contact, cell)
    } by {
      if climb.is_firmly_steady(0) { is_steady_between(climb, cell - cells, found - 1) }
    }

    cells += found
  }

  cells
}

// A train on a ramp that begins `offset` cells into a contact. `slowed` is after drag and friction.
data Climb { contact: Contact, ramp: Ramp, share: Share, offset: Int, slowed: Fixed, speed: Fixed }

inline fn Climb.is_steady(self, cell: Int, error: Fixed) -> Bool {
  claim result == @stays_steady(cell, error)

  @contact.govern(@offset + cell, @slowed - pull(@ramp.rise(cell), @share) + error) == @speed
}

// Counts some of the steady cells at the start of a ramp, and at least one if there is one. If two
// cells are steady with a margin to spare, so are all those between them.
inline fn Climb.steady_prefix(self, cells: Int) -> Int {
  claim 0 <= result <= max(cells, 1)
  claim result == 0
    or (result == 1 and @stays_steady(0, 0))
    or (@is_firmly_steady(0) and @is_firmly_steady(result - 1))

  var count = 0, too_many = cells + 1, tried = 1
  while count + 1 < too_many {
    invariant 0 <= count <= max(cells, 0) and too_many <= cells + 1
    invariant if count + 1 < too_many { count < tried < too_many and (count > 0 or tried == 1) }
    invariant count == 0 or (@is_firmly_steady(0) and @is_firmly_steady(count - 1))

    if @is_steady(tried - 1, -rounding_margin) and @is_steady(tried - 1, rounding_margin) {
      count = tried
    } else {
      too_many = tried
    }

    tried = if too_many > cells { cells } else { (count + too_many) / 2 }
  }

  if count > 0 { count } else { Int(@is_steady(0, 0)) }
}
