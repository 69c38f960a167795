import ./ride { Ride }
import ./samples { garden, odd_layout }

// Shows `watch` the ride before and after each leap.
pub fn play(course: Course, script: Script, watch: fn(Ride, Ride)) -> Ending? {
  var replay = Replay.resume(course, Ride.new(course)), supply = Supply.new(course)
  while not replay.is_over(course, script) {
    before = replay.simulation.ride
    replay.leap(course, script, edit supply, (_, _) => {})
    watch(before, replay.simulation.ride)
  }

  replay.ending
}

test "a sensor is named for its device" {
  course = Course.new(garden())
  expect find_sensor(course, "lift.arrival") == Sensors { arrival: 0b10 }
  expect find_sensor(course, "final.exit") == Sensors { exit: 0b1000 }
  expect find_sensor(course, each("lift", "lift.", "lift.top", "loop.exit", "")) is none
}

test "every sensor is listed in the layout's order, by the name that finds it" {
  var layout = garden()
  station = each(0..4)
  (layout.devices[0].kind, layout.devices[station].kind) = (:brake, :station)
  course = Course.new(layout)
  sensors = all_sensors(course)
  expect sensors.map(sensor => sensor.name)
    == layout.devices.flat_map(device => ["{device.name}.arrival", "{device.name}.exit"])
  for sensor in sensors { expect find_sensor(course, sensor.name) == sensor.bit }
}

test "a silent sensor halts the ride, and no train is released into its section" {
  course = Course.new(garden())
  (section, from) = (each(0..4), each(0, 20_000, 27_000, 34_000))
  sensors = each(Sensors { arrival: only(section) }, Sensors { exit: only(section) })
  script = Script { circuits: 1, silences: [Silence { sensors, from }] }
  ending = play(course, script, (before, after) => {
    newly_released = after.controller.released & ~before.controller.released
    if before.tick >= from { expect not sections.has(newly_released, (section + 3) % 4) }
  })

  expect ending is some(Ending { failure: none, .. })
}

// The controller only counts dispatches, so this checks that it's counting for the right train.
test "the station keeps each train for its own loading time" (seed: u64) {
  layout = odd_layout(seed, most_devices: 12)
  course = Course.new(layout)
  sensor = units.from_mm(course.blocks[0].sensor)
  var arrived_at: Tick? = none, clear_from = 0
  _ = play(course, Script { circuits: 3 }, (before, after) => {
    if sections.has(before.controller.reserved, 1) { clear_from = before.tick + 1 }
    waiting = before.trains.find_where(train => train.section == 0 and train.nose >= sensor)
    arrived_at = waiting.map(_ => arrived_at else before.tick)
    if sections.has(after.controller.released & ~before.controller.released, 0) {
      (some(i), some(arrival)) = (waiting, arrived_at) else panic("no train had arrived")
      loading = (layout.trains[i].loading * 1000).to_int(:down)
      expect before.tick == max(arrival + loading, clear_from)
    }
  })
}
