import random
import ./controller { all_hold }
import ./course { Course }
import ./samples { any_train, odd_or_wild_layout }
import ./train { Train }

// The particle's place and energy at the start of a tick.
fn particle(course: Course, train: Train) -> (F64, F64) {
  speed = units.to_float(train.speed)
  nose = F64(course.blocks[train.section].start) + units.to_float(train.nose)
  (nose - speed / 2.0 - 0.5, speed * speed / 2.0)
}

test "at every tick, a train's energy is within the slack of the equation's" (seed: u64) {
  var rng = random.new(seed)
  course = Course.new(odd_or_wild_layout(seed))
  terrain = Terrain.new(course, course.bodies[0])
  var train = any_train(edit rng, course)
  section = train.section
  var (start, expected) = particle(course, train)
  var slack = margin_at(terrain, units.to_float(train.speed) + terrain.strongest)
  while train.step(course, course.bodies[0], all_hold) == :moving
      and train.speed > 0
      and train.section == section {
    (place, energy) = particle(course, train)
    loop {
      stretch = terrain.stretch(start, from: 0)
      so_far = Stretch { ..stretch, end: min(stretch.end, place) }
      piece = Piece.for_energy(terrain, so_far, expected + slack) else return
      error = slack * piece.kept + piece.slack
      if piece.stretch.end == place {
        expect (energy - piece.after(expected)).abs() < error + piece.margin
        expect units.to_float(train.speed) < piece.top_speed
        break
      }

      (start, expected, slack) = (piece.stretch.end, piece.after(expected), error)
    }
  }
}

test "the time to cross is that of harmonic motion" {
  // With ω = 1/100, a particle is at 100 sin(ωt), or on a crest at 100 sinh(ωt).
  angle = each(0.01, 0.6, 0.7, 1.5)
  (sinh, cosh) = ((angle.exp() - (-angle).exp()) / 2.0, (angle.exp() + (-angle).exp()) / 2.0)
  (place, speed, curve) = each((angle.sin(), angle.cos(), -0.0001), (sinh, cosh, 0.0001))
  expect crossing_time(100.0 * place, 0.5, speed * speed / 2.0, curve) is some(ticks)
    and (ticks / (100.0 * angle) - 1.0).abs() < time_error
}

test "a crest between the ends can't be crossed if it's too high" {
  expect crossing_time(100.0, 0.5, 0.5, curve: 0.00039) is not none
  expect crossing_time(100.0, 0.5, 0.5, curve: 0.00041) is none
}
