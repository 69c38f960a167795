// Bounds on a train's energy and time along a stretch of terrain, with no stepping. They hold for
// the fixed-point steps themselves, so floats never decide an answer, only how much work it takes.
//
// Picture a particle that goes from the middle of one step to the middle of the next, slowing
// evenly by just what the train loses in that tick. It keeps the train's time exactly, and its
// energy, speed² / 2, falls in each millimeter by that tick's force. Its place is taken half a
// millimeter back, so that the middle of a cell is a whole number. Its energy E then follows
//
//     E' = -force - drag * E
//
// except that the train rounds its forces, and reads them once in a tick and once in a cell. A
// Piece solves that equation, and bounds what the three exceptions can add up to.
//
// SAFE rests on every number here, unless its comment says that it only affects speed.
import ./terrain { Stretch, Terrain, noise }
import ./train
import ./units

// The bounds don't hold above this speed, which is twice what a train can reach.
pub const speed_limit = 32.0

const sticking_speed: F64 = units.to_float(train.sticking_speed)

pub type Piece {
  pub readonly stretch: Stretch,
  pub readonly top_speed: F64,  // The bounds assume that no tick near the stretch is faster.
  pub readonly kept: F64,  // The share of its first energy that drag leaves a train at the end.
  work: F64,  // The energy that the force has taken by then.
  pub readonly slack: F64,  // The most error that this piece can add, here or later.
  pub readonly margin: F64,  // The most that the track just beyond a place can add, for a moment.
}

// May stop short of the stretch's end, to keep its series accurate.
pub inline fn Piece.new(terrain: Terrain, whole: Stretch, top_speed: F64) -> Piece {
  var stretch = copy whole
  if terrain.drag * stretch.length() > 0.0625 {
    stretch.end = stretch.start + 0.0625 / terrain.drag
  }

  length = stretch.length()

  // e^-z, and its first and second integrals over the stretch.
  z = terrain.drag * length
  second =
    1.0 / 2.0 - z * (1.0 / 6.0) + z * z * (1.0 / 24.0 - z * (1.0 / 120.0) + z * z * (1.0 / 720.0))
  first = 1.0 - z * second

  // Each change in the force is felt up to half a cell early or late, and for a slow train only up
  // to half a step. The terms without `length` are for the cells and ticks that straddle the ends.
  by_cells = (length + top_speed + 1.0) / 2.0 + top_speed * top_speed
  by_steps = (length * top_speed + 1.0) / 2.0
  sampling = stretch.change.abs() * min(by_cells, by_steps)

  // Drag goes by the speed at the start of the tick.
  strongest = terrain.strongest + terrain.drag * top_speed * top_speed / 2.0
  stale_drag = terrain.drag * strongest * top_speed
  Piece {
    stretch,
    top_speed,
    kept: 1.0 - z * first,
    work: length * (stretch.force * first + stretch.change * length * second),

    // An error in the energy brings a further one in the drag.
    slack: (sampling + (noise + stale_drag) * length)
      * (1.0 + z + terrain.drag * 2.0 * speed_limit),
    margin: margin_at(terrain, top_speed),
  }
}

// The guess at a piece's slack and margin is a share of the peak energy, and a little more for a
// train that has almost none. These only affect speed, since a guess that's too small is found out
// and one that's too large only widens the bounds.
const allowance_share = 1.0 / 16.0
const least_allowance = 0.002

// The top speed allows for the peak energy, and for a tick and half a cell beyond the stretch. This
// adds a twentieth to spare. Nothing checks the top speed later, so SAFE rests on this being at
// least 1.
const top_speed_headroom = 1.05

// A piece for trains that begin it with up to `energy`. The slack depends on their top speed, and
// that on the slack, so this allows for some slack and returns none if it wasn't enough.
pub inline fn Piece.for_energy(terrain: Terrain, stretch: Stretch, energy: F64) -> Piece? {
  gain = stretch.length() * (max(-stretch.force, 0.0) + max(-stretch.last_force(), 0.0)) / 2.0
  peak = max(energy, 0.0) + gain
  allowance = peak * allowance_share + least_allowance
  top_speed =
    top_speed_headroom * ((2.0 * (peak + allowance) + terrain.strongest).sqrt() + terrain.strongest)
  piece = Piece.new(terrain, stretch, top_speed)
  if top_speed <= speed_limit and piece.slack + piece.margin <= allowance { piece } else { none }
}

// A train reads its force up to d = (speed + 1) / 2 from the particle's place. So the track on each
// side of a place can add up to steepest * d² / 2 to the energy there, which makes a factor of 1/4
// for the two. The rest is to spare. SAFE rests on this.
const margin_factor = 0.3

pub inline fn margin_at(terrain: Terrain, speed: F64) -> F64 {
  margin_factor * terrain.steepest * (speed + 1.0) * (speed + 1.0)
}

// The energy at the piece's end, before any slack.
pub inline fn Piece.after(self, energy: F64) -> F64 { energy * @kept - @work }

// The most ticks that a train with at least `energy` takes to cross, or none if it might stop.
pub inline fn Piece.slowest_crossing(self, terrain: Terrain, energy: F64) -> F64? {
  // A train can only stop from a speed that one tick takes below the sticking speed.
  last_speed = sticking_speed + max(@strongest_force(terrain.steepest), 0.0)
  spare = @slack + @margin + last_speed * last_speed / 2.0
  curve = @curve(terrain, energy)
  crossing_time(
    @stretch.length(),
    energy - spare,
    @after(energy) - spare,
    max(curve, curve * @kept),
  )
}

// The fewest ticks that a train with at most `energy` takes to cross.
pub inline fn Piece.fastest_crossing(self, terrain: Terrain, energy: F64) -> F64 {
  (length, spare, curve) = (@stretch.length(), @slack + @margin, @curve(terrain, energy))
  crossing_time(length, energy + spare, @after(energy) + spare, min(curve, curve * @kept))
    else (length / @top_speed)
}

// The most ticks that any train spends here, provided that every cell slows it. The slowest is one
// that stops at the very end.
pub fn Piece.slowest_stop(self, terrain: Terrain) -> F64? {
  error = @force_error(terrain.steepest_near(@stretch, (@top_speed + 1.0) / 2.0))
  (first, last) = (@stretch.force - error, @stretch.last_force() - error)
  if min(first, last) <= 0.0 { return none }
  length = @stretch.length()
  crossing_time(length, length * (first + last) / 2.0, 0.0, -@stretch.change)
}

// The fewest ticks in which a train with at least `energy` can stop here.
pub fn Piece.fastest_stop(self, terrain: Terrain, energy: F64) -> F64 {
  speed = (2.0 * max(energy - @margin, 0.0)).sqrt()
  force = @strongest_force(terrain.steepest) + terrain.drag * @top_speed * @top_speed / 2.0
  max(speed - sticking_speed, 0.0) / force
}

inline fn Piece.strongest_force(self, steepest: F64) -> F64 {
  max(@stretch.force, @stretch.last_force()) + @force_error(steepest)
}

inline fn Piece.force_error(self, steepest: F64) -> F64 {
  steepest * (@top_speed + 1.0) / 2.0 + noise
}

// E'' at the start. It shrinks by `kept` along the piece.
inline fn Piece.curve(self, terrain: Terrain, energy: F64) -> F64 {
  terrain.drag * (@stretch.force + terrain.drag * energy) - @stretch.change
}

// The time to go `length` if the energy is a parabola with those ends and a second derivative of
// `curve`, or none if it would run out. That's harmonic motion, with ω² = -curve, and in it
// tan(ωt / 2) = ω * length / (the sum of the speeds at the ends).
inline fn crossing_time(length: F64, first: F64, last: F64, curve: F64) -> F64? {
  if not (first > 0.0 and last >= 0.0) { return none }
  half = length / ((2.0 * first).sqrt() + (2.0 * last).sqrt())
  z = curve * half * half
  if z.abs() < 0.1 {
    return 2.0 * half * (1.0 + z * (1.0 / 3.0) + z * z * (0.2 + z * (1.0 / 7.0)))
  }

  if z > 0.999_999 { return none }
  root = z.abs().sqrt()
  half / root * if z < 0.0 { 2.0 * root.atan() } else { ((1.0 + root) / (1.0 - root)).ln() }
}

// The times above are within this share of the true ones.
pub const time_error = 0.0001
