// Says how a train will end up after a stop, and about when, for many branches at once. It follows
// the least and the most energy that they can have. If it can't be sure, it returns none.
import ./course { Body, Course }
import ./energy { Piece, margin_at, speed_limit, time_error }
import ./terrain { Outcome, Stretch, Terrain }
import ./train { Train }
import ./units { to_int }

// Every branch has this outcome. Each takes at most `longest` ticks from its own stop, and none
// fails within `soonest` of the first stop.
pub data Forecast { outcome: Outcome, soonest: Int, longest: Int }

// One train on a course.
pub type Forecaster {
  pub readonly course: read Course,
  pub readonly body: read Body,
  pub readonly price: Int,  // Stepping this many ticks costs about as much as a forecast.
  terrain: Terrain,
}

pub fn Forecaster.new(course: Course, body: Body) -> Forecaster {
  terrain = Terrain.new(course, body)
  Forecaster { course, body, price: 100 * terrain.knots_per_meter(), terrain }
}

// The fastest that a train can be after some ticks, unless a chain catches it.
pub inline fn Forecaster.top_speed(self, train: Train, ticks: Int) -> F64 {
  units.to_float(train.speed) + F64(ticks) * @terrain.strongest
}

// For a stop with the train in this state.
pub fn Forecaster.from(self, train: Train) -> Forecast? { @follow(train, @start(train)) }

// A bound that's carried along the track needs a margin at each end. The highest branch's is
// carried from its stop to the last state, which takes two, and then starts again from its stop,
// which takes a third. SAFE rests on this.
const margins_working_back = 3.0

// Working back divides by the share of the energy that drag leaves. Below this share, the bounds
// would be too wide to be of use. It only affects speed, since branches with no forecast are
// stepped.
const least_kept = 0.001

// For a stop at any tick while the train runs from one state to another, with no halt, into the
// next section at most. No device slows a train more than when it holds, so the first of those
// branches has the least energy at each place, and the last has the most.
pub fn Forecaster.between(self, first: Train, last: Train, top_speed: F64) -> Forecast? {
  if top_speed > speed_limit { return none }

  // Works back to the energy at the start that would leave a held train with the last one's.
  var start = @start(first), place = start.place, knot = start.knot, kept = 1.0, gained = 0.0
  laps = @lap_between(first, last)
  end = @place_of(last) + F64(laps)
  while place < end {
    stretch = @terrain.stretch(place, knot)
    piece = Piece.new(@terrain, Stretch { ..stretch, end: min(stretch.end, end) }, top_speed)
    (place, knot) = (piece.stretch.end, stretch.knot)
    (kept, gained) = (kept * piece.kept, piece.after(gained) - piece.slack)
    if kept < least_kept { return none }
  }

  start.band.high =
    (energy_of(last) + margins_working_back * margin_at(@terrain, top_speed) - gained) / kept
  forecast = try @follow(first, start)
  was_released = @overrun_cell(last) + laps > @overrun_cell(first)
  if was_released and forecast.outcome is :failed(:overrun, _) { none } else { forecast }
}

// A quick guess at whether a train would get as far as `goal` after a stop.
pub fn Forecaster.seems_to_reach(self, train: Train, goal: Train) -> Bool {
  end = @place_of(goal) + F64(@lap_between(train, goal))
  var at = @start(train), energy = energy_of(train)
  while at.place < end and energy > 0.0 {
    stretch = up_to_crest(@terrain.stretch(at.place, at.knot))
    piece = Piece.new(@terrain, Stretch { ..stretch, end: min(stretch.end, end) }, top_speed: 0)
    (at.place, at.knot, energy) = (piece.stretch.end, stretch.knot, piece.after(energy))
  }

  energy > 0.0
}

inline fn Forecaster.lap_between(self, earlier: Train, later: Train) -> Int {
  if later.section < earlier.section { @course.lap } else { 0 }
}

data Band { low: F64, high: F64 }

inline fn Band.cross(edit self, piece: Piece) {
  (@low, @high) = (piece.after(@low) - piece.slack, piece.after(@high) + piece.slack)
}

// How far all the branches are sure to get, and the fewest and most ticks that takes.
data Progress { place: F64, knot: Int, band: Band, soonest: F64 = 0, longest: F64 = 0 }

inline fn Forecaster.start(self, train: Train) -> Progress {
  (place, energy) = (@place_of(train), energy_of(train))
  margin = margin_at(@terrain, @top_speed(train, ticks: 1))
  band = Band { low: energy - margin, high: energy + margin }
  Progress { place, knot: @terrain.knot_at(to_int(place.floor())), band }
}

fn Forecaster.follow(self, train: Train, start: Progress) -> Forecast? {
  forecast = try @follow_timed(train, start, wants_soonest: false)
  if forecast.outcome == :parked {
    forecast
  } else {
    @follow_timed(train, start, wants_soonest: true)
  }
}

fn Forecaster.follow_timed(self, train: Train, start: Progress, wants_soonest: Bool) -> Forecast? {
  limit = @overrun_cell(train)
  var at = copy start
  loop {
    var stretch = up_to_crest(@terrain.stretch(at.place, at.knot))
    at.knot = stretch.knot
    if not at.cross(@terrain, stretch, wants_soonest) {
      // Parking needs only a rough time. Otherwise, get as near to the stop or the crest as we can.
      stop = @stop(train, at)
      if stop?.outcome == :parked { return stop }
      force = stretch.force + @terrain.drag * at.band.low
      var length = min(0.9 * reach(at.band.low, force, stretch.change), stretch.length() / 2.0)
      while not at.cross(@terrain, Stretch { ..stretch, end: at.place + length }, wants_soonest) {
        length /= 4.0
        if length < shortest_piece { return stop }
      }

      if length < shortest_piece { return stop }
    }

    if at.place >= F64(limit) { return @overrun(train, at) }
  }
}

const shortest_piece = 0.5

// Goes on over the stretch, unless some branch might stop there, or the slack would swamp it.
inline fn Progress.cross(
  edit self,
  terrain: Terrain,
  stretch: Stretch,
  wants_soonest: Bool,
) -> Bool {
  piece = Piece.for_energy(terrain, stretch, @band.high) else return false
  if piece.slack > @band.low / 4.0 { return false }
  ticks = piece.slowest_crossing(terrain, @band.low) else return false
  @longest += ticks
  if wants_soonest { @soonest += piece.fastest_crossing(terrain, @band.high) }
  @band.cross(piece)
  @place = piece.stretch.end
  true
}

// A piece is made long enough for a little more than the most energy, so that it usually holds the
// whole stop in spite of its slack. This only affects speed, since the bounds decide where the stop
// is.
const reach_headroom = 1.01

// The forecast if the branches all slow down from here until they stop, and all with one outcome.
fn Forecaster.stop(self, train: Train, from: Progress) -> Forecast? {
  var at = copy from, outcome: Outcome? = none, soonest = F64.infinity()
  loop {
    if at.place >= F64(@overrun_cell(train) - 1) { return none }
    var stretch = up_to_crest(@terrain.stretch(at.place, at.knot))
    furthest = reach(reach_headroom * at.band.high, stretch.force, stretch.change) + 2.0
    stretch.end = min(stretch.end, min(at.place + furthest, F64(@overrun_cell(train) - 1)))
    piece = try Piece.for_energy(@terrain, stretch, at.band.high)
    at.longest += try piece.slowest_stop(@terrain)

    first = max(to_int(at.place.floor()), train.cell(@course))
    last = max(to_int(piece.stretch.end.ceil()), first)
    here = try terrain.resting_outcome(@course, @body, first, last)
    if (outcome else here) != here { return none }
    outcome = here

    soonest = min(soonest, at.soonest + piece.fastest_stop(@terrain, at.band.low))
    at.soonest += piece.stretch.length() / piece.top_speed
    at.band.cross(piece)
    if at.band.high + piece.margin < 0.0 { return in_ticks(here, soonest, at.longest) }
    (at.place, at.knot) = (piece.stretch.end, stretch.knot)
  }
}

// The train overruns up to a tick and half a millimeter before the particle gets here.
fn Forecaster.overrun(self, train: Train, at: Progress) -> Forecast {
  next = @course.next(train.section)
  section = if train.is_released { @course.next(next) } else { next }
  least = at.band.low - @terrain.strongest - margin_at(@terrain, speed_limit)
  soonest = if least > 0.0 { at.soonest - 1.0 - 0.5 / (2.0 * least).sqrt() } else { 0.0 }
  in_ticks(:failed(:overrun, u8(section)), soonest, at.longest)
}

// It takes a tick to stop, and another to find that the train stays still.
fn in_ticks(outcome: Outcome, soonest: F64, longest: F64) -> Forecast {
  Forecast {
    outcome,
    soonest: to_int(max(soonest, 0.0) * (1.0 - time_error)),
    longest: to_int(longest * (1.0 + time_error)) + 2,
  }
}

// The first cell that the train hasn't been released into. It may be beyond the lap.
inline fn Forecaster.overrun_cell(self, train: Train) -> Int {
  block = @course.blocks[train.section]
  beyond = if train.is_released { @course.blocks[@course.next(train.section)].length } else { 0 }
  block.start + block.length + beyond
}

inline fn Forecaster.place_of(self, train: Train) -> F64 {
  F64(@course.blocks[train.section].start)
    + units.to_float(train.nose)
    - (units.to_float(train.speed) + 1.0) / 2.0
}

inline fn energy_of(train: Train) -> F64 {
  speed = units.to_float(train.speed)
  speed * speed / 2.0
}

// Ends a stretch where it stops slowing a train, which is where one comes nearest to stopping.
inline fn up_to_crest(stretch: Stretch) -> Stretch {
  if stretch.last_force() >= 0.0 or stretch.force + stretch.change <= 0.0 or stretch.change >= 0.0 {
    return stretch
  }

  Stretch { ..stretch, end: min(stretch.end, stretch.start - stretch.force / stretch.change) }
}

// Roughly how far this energy goes. It only guides the choice of pieces.
fn reach(energy: F64, force: F64, change: F64) -> F64 {
  if energy <= 0.0 { return 0.0 }
  mean_force = (force + (force * force + 2.0 * change * energy).sqrt()) / 2.0
  if mean_force > 0.0 { energy / mean_force } else { F64.infinity() }
}
