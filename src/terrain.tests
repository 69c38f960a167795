import random
import ./controller { all_hold }
import ./samples { any_train, odd_or_wild_layout }
import ./train { Train }

test "a step loses the terrain's force and drag, to within the noise" (seed: u64) {
  var rng = random.new(seed)
  course = Course.new(odd_or_wild_layout(seed))
  body = course.bodies[0]
  terrain = Terrain.new(course, body)
  for _ in 0..300 {
    before = any_train(edit rng, course)
    var after = copy before
    _ = after.step(course, body, all_hold)
    if after.speed == 0 { continue }
    (cell, speed) = (before.cell(course), units.to_float(before.speed))
    force = terrain.stretch(F64(cell), from: terrain.knot_at(cell)).force
    expected = speed - force - terrain.drag * speed * speed / 2.0
    expect (units.to_float(after.speed) - expected).abs() < noise
    expect force.abs() < terrain.strongest
  }
}

test "a train at rest does what its cell says" (seed: u64) {
  var rng = random.new(seed)
  course = Course.new(odd_or_wild_layout(seed))
  for _ in 0..300 {
    var train = Train { ..any_train(edit rng, course), speed: 0 }
    outcome = outcome_at(course, course.bodies[0], train.cell(course)) else continue
    expect match train.step(course, course.bodies[0], all_hold) {
      :held => outcome == :parked
      :failed(mishap) => outcome == :failed(mishap, train.section)
      :moving => train.speed > 0  // It couldn't have stopped here.
    }
  }
}
