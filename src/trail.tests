import random
import ./samples { any_commands, any_train, odd_layout }

test "a trail gives the leg that would have been made, whatever it was asked before" (seed: u64) {
  course = Course.new(odd_layout(seed))
  var rng = random.new(seed), trail = Trail.new(course)

  // With so few choices, a run often repeats part of the last.
  trains = List.filled_by(2, _ => any_train(edit rng, course))
  orders = List.filled_by(2, _ => any_commands(edit rng))
  for _ in 0..10 {
    trail.rewind()
    for _ in 0..rng.below(8) {
      (i, train, commands) =
        (rng.below(course.bodies.size), trains[rng.below(2)], orders[rng.below(2)])
      expect Leg { ..trail.next_leg(course, i, train, commands), commands }
        == Leg.new(course, course.bodies[i], train, commands)
    }
  }
}
