import random
import ./controller { all_hold }
import ./samples { any_commands, any_train, odd_layout }

// Takes the leg a step at a time, and checks all that it says of itself.
fn expect_plain(course: Course, body: Body, leg: Leg) {
  var train = copy leg.start
  for tick in 1..=Int(leg.ticks) {
    var stopped = copy train
    stopped_motion = stopped.step(course, body, all_hold)
    motion = train.step(course, body, leg.commands)
    expect match leg.pace {
      :resting => motion == :held and stopped_motion == :held and train == leg.start
      :coasting => stopped == train and stopped_motion == motion
      :steady => train.speed == leg.start.speed
      :driven => true
    }

    if tick == leg.ticks {
      expect (train, motion) == (leg.end, leg.motion)
    } else if leg.pace != :resting {
      expect motion == :moving and leg.start.speed > 0 and train.speed > 0 and leg.end.speed > 0
      expect (train.section, train.is_released) == (leg.start.section, leg.start.is_released)
    }
  }
}

test "a leg and its two parts end where single steps do" (seed: u64) {
  var rng = random.new(seed)
  course = Course.new(odd_layout(seed))
  body = course.bodies[0]
  for _ in 0..10 {
    var train = any_train(edit rng, course)
    commands = any_commands(edit rng)
    for _ in 0..10 {
      leg = Leg.new(course, body, train, commands, most: 1 + rng.below(3000))
      expect_plain(course, body, leg)
      if leg.ticks > 1 {
        ticks = u32(1 + rng.below(leg.ticks - 1))
        middle = leg.after(course, body, ticks)
        motion: Motion = if leg.pace == :resting { :held } else { :moving }
        expect_plain(course, body, Leg { ..leg, end: middle, ticks, motion })
        expect_plain(course, body, Leg { ..leg, start: middle, ticks: leg.ticks - ticks })
      }

      if leg.motion != :moving { break }
      train = leg.end
    }
  }
}

test "a chain takes a train up to its sensor in one leg" {
  course = Course.new(samples.garden())
  lift = course.blocks[1]
  train = Train { section: 1, nose: units.from_mm(600), speed: i32(lift.speed) }
  leg = Leg.new(course, course.bodies[0], train, Commands { receive: 0b10, release: 0 }, 99_999)
  expect leg.pace == :steady and units.to_mm(leg.end.nose) == lift.sensor
}
