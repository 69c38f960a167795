import ./ride { Sensors, Simulation }
import ./samples { odd_layout }

// Runs with and without a timetable, and returns whether that was still in use at the end.
fn is_kept_to(course: Course, silent_from: Tick) -> Bool {
  var timetable = Timetable.new(course, units.last_tick, circuits: 2)
  var planned = Simulation.new(course), plain = Simulation.new(course)
  while planned.ride.circuit(course) <= 2 {
    is_silent = planned.ride.tick >= silent_from
    silent = Sensors { arrival: if is_silent { u32.max_value() } else { 0 } }
    ending = planned.leap(
      course,
      silent,
      if is_silent { units.last_tick } else { silent_from },
      (i, train, commands) => timetable.next_leg(course, i, train, commands),
    )

    while plain.ride.tick < planned.ride.tick {
      plain_ending = plain.leap(
        course,
        silent,
        planned.ride.tick,
        (i, train, commands) => Leg.new(course, course.bodies[i], train, commands),
      )
      expect plain_ending == if plain.ride.tick == planned.ride.tick { ending } else { none }
    }

    expect plain.ride.controller == planned.ride.controller
    if ending is not none { break }
  }

  not timetable.runners.is_empty()
}

test "a timetable changes nothing, and is only wrong if a sensor is silent" (seed: u64, tick: u16) {
  course = Course.new(odd_layout(seed, most_devices: 16))
  is_roomy = 1 < course.bodies.size and 2 * course.bodies.size < course.blocks.size
  expect is_kept_to(course, silent_from: units.last_tick) == is_roomy
  _ = is_kept_to(course, silent_from: tick)
}
