import random
import ./samples { odd_layout }

type PerMeter = Fixed where 0 <= it <= 1 << 24

test "a drag that isn't in doubt is exact" (per_meter: PerMeter, fastest: Speed, seed: u64) {
  var rng = random.new(seed)
  air = Air.new(per_meter, fastest)
  for _ in 0..2000 {
    speed = rng.below(fastest + 1)
    if air.drag(speed) is some(drag) { expect drag == train.drag(per_meter, speed) }
  }
}

test "a pull that isn't in doubt is exact, in every cell" (seed: u64) {
  course = Course.new(odd_layout(seed))
  Body { length, share_per_mm, .. } = course.bodies[0]
  var front = 0
  while front < course.lap {
    ramp = course.slopes.ramp(front, length)
    line = Line.of_pull(ramp, share_per_mm)
    for cell in 0..ramp.cells {
      if line.at(cell) is some(pull) { expect pull == train.pull(ramp.rise(cell), share_per_mm) }
    }

    front += ramp.cells
  }
}
