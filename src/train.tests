// The expected numbers come from textbook mechanics, worked out in floats.
import ./controller { all_hold }
import ./layout { Layout, Ratio }
import ./samples

const all_receive = Commands { receive: 0b111, release: 0 }
const all_release = Commands { receive: 0, release: 0b111 }
const g = 9806.65

// A level station, a lift, a drop of a meter, a long level run with a brake on it, and a hill.
fn test_course(friction: Ratio = 0, drag: Ratio = 0) -> Course {
  source = `{"heights": [[0,0], [1000,0], [3000,1000], [3500,1000], [5500,0], [16000,0],`
    + ` [17000,500], [18000,0], [20000,0]], "devices": [`
    + `{"name":"s", "kind":"station", "from":0, "sensor":800, "to":1000, "speed":400, "grip":0.2},`
    + `{"name":"l", "kind":"lift", "from":1000, "sensor":2800, "to":4000, "speed":300},`
    + `{"name":"b", "kind":"brake", "from":12000, "sensor":13800, "to":14000, "speed":500, "grip":0.5}`
    + `], "trains": [{"name":"t", "length":400, "loading":1}]}`
  Course.new(Layout { ..Layout.parse(source), friction, drag })
}

data Trip { motion: Motion, distance: Int, speed: Int }

// Runs a train from one of the builder's distances until it stops, fails or reaches another.
fn trip(course: Course, commands: Commands, from: Int, speed: Int, to: Int = 20_000) -> Trip {
  (section, start) = match from {
    0..1000 => (0, -6000)
    1000..4000 => (1, 1000)
    4000..14_000 => (2, 4000)
    else => (0, 14_000)
  }

  var train = Train {
    section: u8(section),
    nose: units.from_mm(from - start),
    speed: i32(units.from_mm_per_second(speed)),
  }

  loop {
    motion = train.step(course, course.bodies[0], commands)
    distance = course.distance(train.section, train.nose)
    if motion != :moving or distance >= to {
      return Trip { motion, distance, speed: units.to_mm_per_second(train.speed) }
    }
  }
}

fn is_near(actual: Int, expected: F64) -> Bool {
  (F64(actual) - expected).abs() <= expected * 0.005
}

test "a drop turns height into speed" {
  end = trip(test_course(), all_release, from: 3400, speed: 300, to: 7000)
  expect is_near(end.speed, (300.0 * 300.0 + 2.0 * g * 1000.0).sqrt())
}

test "rolling resistance strands a train on the level" {
  end = trip(test_course(friction: 0.02), all_hold, from: 6000, speed: 1000)
  expect end.motion == :failed(:stall)
  expect is_near(end.distance - 6000, 1000.0 * 1000.0 / (2.0 * 0.02 * g))
}

test "air resistance takes a share of the speed in each meter" {
  end = trip(test_course(drag: 0.1), all_hold, from: 6000, speed: 4000, to: 11_000)
  expect is_near(end.speed, 4000.0 * (-0.1 * 5.0).exp())
}

test "a train rolls back once its middle has climbed as far as its speed allows" {
  end = trip(test_course(), all_release, from: 15_000, speed: 2500)
  expect end.motion == :failed(:rollback)
  expect is_near(end.distance - 200 - 16_000, 2500.0 * 2500.0 / (2.0 * g) / 0.5)
}

test "a train drapes over a crest, so it needs less speed than a point would" {
  // On the crest its mean height is 450 mm, which takes 2,971 mm/s. A point would need 3,132.
  expect trip(test_course(), all_release, from: 15_000, speed: 2980, to: 19_000).motion == :moving
  expect trip(test_course(), all_release, from: 15_000, speed: 2960).motion == :failed(:rollback)
}

test "a brake grips in proportion to the part of the train that's in it" {
  end = trip(test_course(), all_hold, from: 11_000, speed: 3000)
  expect end.motion == :held
  expect is_near(end.distance - 12_000, 200.0 + 3000.0 * 3000.0 / (2.0 * 0.5 * g))
}

test "a train that's too fast for a closed brake overruns it" {
  end = trip(test_course(), each(all_hold, all_receive), from: 11_000, speed: 5000)
  expect end.motion == :failed(:overrun) and 14_000 <= end.distance <= 14_002
  expect is_near(end.speed, (5000.0 * 5000.0 - 2.0 * 0.5 * g * 1800.0).sqrt())
}

test "a brake can hold a train by its tail" {
  expect trip(test_course(), all_hold, from: 14_100, speed: 500).motion == :held
}

test "a receiving brake slows a train, and neither it nor an open one pushes" {
  course = test_course()
  expect trip(course, all_receive, from: 11_000, speed: 3000, to: 13_800).speed == 500
  expect trip(course, all_receive, from: 11_000, speed: 200, to: 13_800).speed == 200
  expect trip(course, all_release, from: 11_000, speed: 3000, to: 15_000).speed == 3000
  expect trip(course, all_release, from: 13_800, speed: 0).motion == :failed(:stall)
}

test "a station's tires start a train on the level" {
  expect trip(test_course(), all_release, from: 500, speed: 0, to: 900).speed == 400
}

test "a chain carries a train up, and its ratchet holds it there" {
  expect trip(test_course(), all_receive, from: 1500, speed: 0, to: 2500).speed == 300
  expect trip(test_course(), all_hold, from: 2000, speed: 300)
    == Trip { motion: :held, distance: 2009, speed: 0 }
}

test "a stopped chain can't hold a train that's over the top" {
  expect trip(test_course(), all_hold, from: 3700, speed: 0).motion == :failed(:overrun)
}

test "between devices, commands make no difference" (commands: Commands, speed: u8) {
  course = test_course(friction: 0.02, drag: 0.01)
  expect trip(course, commands, from: 4400, speed, to: 11_990)
    == trip(course, all_hold, from: 4400, speed, to: 11_990)
}

test "tires that are weaker than friction can't inch a train along" {
  expect trip(test_course(friction: 0.21), all_release, from: 500, speed: 0, to: 510)
    == Trip { motion: :failed(:stall), distance: 500, speed: 0 }
}

test "a running chain keeps its speed, even against a closed brake" {
  var layout = samples.garden()
  layout.devices[1].to = 3300
  layout.devices[2].from = 3300
  chain_only = Commands { receive: 0, release: 0b10 }
  course = Course.new(layout)
  var train = Train { section: 2, nose: units.from_mm(100) }
  expect train.step(course, course.bodies[0], chain_only) == :moving
  expect train.speed == units.from_mm_per_second(350)
}
