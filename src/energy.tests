import random
import ./controller { all_hold }
import ./course { Course }
import ./layout { Layout }
import ./samples { any_train, odd_or_wild_layout }
import ./train { Train }

// The particle's place and energy at the start of a tick.
fn particle(course: Course, train: Train) -> (F64, F64) {
  speed = units.to_float(train.speed)
  nose = F64(course.blocks[train.section].start) + units.to_float(train.nose)
  (nose - speed / 2.0 - 0.5, speed * speed / 2.0)
}

fn expect_energy_in_bounds(course: Course, terrain: Terrain, from: Train, most_ticks: Int) {
  var train = copy from, ticks = 0
  section = train.section
  var (start, expected) = particle(course, train)
  var slack = margin_at(terrain, units.to_float(train.speed) + terrain.strongest)
  while train.step(course, course.bodies[0], all_hold) == :moving
      and train.speed > 0
      and train.section == section
      and ticks < most_ticks {
    ticks += 1
    (place, energy) = particle(course, train)
    loop {
      stretch = terrain.stretch(start, from: terrain.knot_at(units.to_int(start.floor())))
      so_far = Stretch { ..stretch, end: min(stretch.end, place) }
      piece = Piece.for_energy(terrain, so_far, expected + slack) else return
      error = slack * piece.kept + piece.slack
      if piece.stretch.end == place {
        expect (energy - piece.after(expected)).abs() < error + piece.margin
        expect units.to_float(train.speed) < piece.top_speed
        break
      }

      (start, expected, slack) = (piece.stretch.end, piece.after(expected), error)
    }
  }
}

test "at every tick, a train's energy is within the slack of the equation's" (seed: u64) {
  var rng = random.new(seed)
  course = Course.new(odd_or_wild_layout(seed))
  terrain = Terrain.new(course, course.bodies[0])
  expect_energy_in_bounds(course, terrain, any_train(edit rng, course), units.last_tick)
}

// Over a long run, errors mostly cancel, and the slack that's left would hide a missing term.
test "the bounds hold where they're tightest, for a few ticks around a device's edge" (seed: u64) {
  var rng = random.new(seed)
  course = Course.new(Layout { ..odd_or_wild_layout(seed), drag: 0 })
  terrain = Terrain.new(course, course.bodies[0])
  for _ in 0..300 {
    train = any_train(edit rng, course)
    edge = course.blocks[train.section].device_start + rng.below(2) * course.bodies[0].length

    // At a whole number of cells a tick, a train reads each force equally early or late.
    speed = if rng.below(2) == 0 { units.from_mm(1 + rng.below(4)) } else { Int(train.speed) }
    nose = units.from_mm(edge) + rng.below(units.from_mm(2)) - rng.below(2 * speed + 1)
    near = Train { ..train, nose, speed: i32(speed) }
    if near.is_on_track(course) {
      expect_energy_in_bounds(course, terrain, near, most_ticks: 30)
    }
  }
}

test "a train that's slow enough to stick isn't sure to cross, though it has the energy" {
  var layout = Layout { ..samples.garden(), heights: [(0, 0), (19_000, 0)], friction: 0, drag: 0 }
  for edit device in layout.devices { device.grip = min(device.grip, 0.0001) }
  course = Course.new(layout)
  terrain = Terrain.new(course, course.bodies[0])
  piece =
    Piece.new(terrain, Stretch { ..terrain.stretch(7000.0, from: 0), end: 7000.1 }, top_speed: 0.01)
  speed = each(0.9 * sticking_speed, 1.1 * sticking_speed)
  expect (piece.slowest_crossing(terrain, speed * speed / 2.0) is none) == (speed < sticking_speed)
}

test "the time to cross is that of harmonic motion" {
  // With ω = 1/100, a particle is at 100 sin(ωt), or on a crest at 100 sinh(ωt).
  angle = each(0.01, 0.6, 0.7, 1.5)
  (sinh, cosh) = ((angle.exp() - (-angle).exp()) / 2.0, (angle.exp() + (-angle).exp()) / 2.0)
  (place, speed, curve) = each((angle.sin(), angle.cos(), -0.0001), (sinh, cosh, 0.0001))
  expect crossing_time(100.0 * place, 0.5, speed * speed / 2.0, curve) is some(ticks)
    and (ticks / (100.0 * angle) - 1.0).abs() < time_error
}

test "a crest between the ends can't be crossed if it's too high" {
  expect crossing_time(100.0, 0.5, 0.5, curve: 0.00039) is not none
  expect crossing_time(100.0, 0.5, 0.5, curve: 0.00041) is none
}
