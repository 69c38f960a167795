import random
import ./controller { all_hold }
import ./layout { Layout, Ratio }
import ./samples { any_train, odd_or_wild_layout }
import ./train { Train }

test "a step loses the terrain's force and drag, to within the noise" (seed: u64) {
  var rng = random.new(seed)
  course = Course.new(odd_or_wild_layout(seed))
  body = course.bodies[0]
  terrain = Terrain.new(course, body)
  for _ in 0..300 {
    before = any_train(edit rng, course)
    var after = copy before
    _ = after.step(course, body, all_hold)
    if after.speed == 0 { continue }
    (cell, speed) = (before.cell(course), units.to_float(before.speed))
    force = terrain.stretch(F64(cell), from: terrain.knot_at(cell)).force
    expected = speed - force - terrain.drag * speed * speed / 2.0
    expect (units.to_float(after.speed) - expected).abs() < noise
    expect force.abs() < terrain.strongest
  }
}

test "a train at rest does what its cell says" (seed: u64) {
  var rng = random.new(seed)
  course = Course.new(odd_or_wild_layout(seed))
  for _ in 0..300 {
    var train = Train { ..any_train(edit rng, course), speed: 0 }
    outcome = outcome_at(course, course.bodies[0], train.cell(course)) else continue
    expect match train.step(course, course.bodies[0], all_hold) {
      :held => outcome == :parked
      :failed(mishap) => outcome == :failed(mishap, train.section)
      :moving => train.speed > 0  // It couldn't have stopped here.
    }
  }
}

test "an outcome for several cells holds in each of them" (seed: u64) {
  var rng = random.new(seed)
  course = Course.new(odd_or_wild_layout(seed))
  knots = Terrain.new(course, course.bodies[0]).knots.filter(knot => 0 <= knot.cell < course.lap)
  for i in 1..knots.size {
    (start, last) = (Int(knots[i - 1].cell), Int(knots[i].cell))
    first = start + rng.below(2) * rng.below(last - start)
    outcome = resting_outcome(course, course.bodies[0], first, last) else continue
    for cell in [first, first + rng.below(last - first), last - 1, last] {
      expect outcome_at(course, course.bodies[0], cell) == outcome
    }
  }
}

test "rounding decides nothing where the slope just matches the friction" {
  // The garden climbs 1 in 5 from 16,300 to 17,200 mm.
  (friction, expected) = each(
    (Ratio(0.1999), some(Outcome.failed(:rollback, 3))),
    (0.2, none),
    (0.2001, :failed(:stall, 3)),
  )
  course = Course.new(Layout { ..samples.garden(), friction })
  expect resting_outcome(course, course.bodies[0], 16_950, 17_150) == expected
}
