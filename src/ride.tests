import bytes
import random
import ./layout { Layout }
import ./samples { altered_garden, garden, odd_layout }

// The plain version of a leap, which takes one tick. If several trains fail on it, the first in the
// layout is the one reported.
fn Ride.step(edit self, course: Course, silent: Sensors = Sensors {}) -> Ending? {
  before = @controller
  commands =
    @controller.step(course.plan, readings(course, covered_sensors(course, @trains), silent))
  if commands.release & ~before.released & sections.station != 0 { @dispatches += 1 }
  @tick += 1

  var is_at_rest = @controller == before, failure: Failure? = none
  for i, body in course.bodies {
    match @trains[i].step(course, body, commands) {
      :held => {}
      :moving => is_at_rest = false
      :failed(mishap) => failure = failure else Failure { mishap, train: i, state: @trains[i] }
    }
  }

  if is_at_rest or failure is not none { Ending { tick: @tick, failure } } else { none }
}

pub fn plain_step(edit ride: Ride, course: Course, silent: Sensors = Sensors {}) -> Ending? {
  ride.step(course, silent)
}

// The ride at start-up, if these sensors were silent as its controller was switched on.
pub fn switched_on_without(course: Course, silent: Sensors) -> Ride {
  ride = Ride.new(course)
  heard = readings(course, covered_sensors(course, ride.trains), silent)
  Ride { ..ride, controller: Controller.new(course.plan, heard) }
}

// The ride as a circuit begins, unless it fails before then.
pub fn start_of(course: Course, circuit: Int) -> Ride? {
  var ride = Ride.new(course)
  while ride.circuit(course) < circuit {
    if ride.step(course) is not none { return none }
  }

  ride
}

// Every section that has some part of a train in it, once for each train.
fn occupied(course: Course, ride: Ride) -> List<Int> {
  var found = List<Int>()
  for i, body in course.bodies {
    train = ride.trains[i]
    found.push(train.section)
    if train.nose < units.from_mm(body.length) {
      found.push((Int(train.section) - 1).floor_mod(course.blocks.size))
    }
  }

  found
}

fn run_until(edit ride: Ride, course: Course, circuit: Int) {
  while ride.circuit(course) < circuit { expect ride.step(course) is none }
}

test "the trains start in a queue, and the first leaves when it has loaded" {
  course = Course.new(garden())
  var ride = Ride.new(course)
  expect occupied(course, ride) == [0, 3, 2]
  run_until(edit ride, course, circuit: 1)
  expect ride.tick == 6001
}

test "the trains go around, and a stop parks them" {
  course = Course.new(garden())
  var ride = Ride.new(course)
  run_until(edit ride, course, circuit: 3)
  ride.emergency_stop()
  loop {
    ending = ride.step(course) else continue
    expect ending.failure is none and ride.trains.all(train => train.speed == 0)
    break
  }
}

test "it makes no difference where the builder starts measuring" {
  plain = garden()
  shift = 9000
  turned = Layout {
    ..plain,
    heights: plain.heights[8..].map(((at, height)) => (at - shift, height))
      + plain.heights[1..9].map(((at, height)) => (at - shift + 19_000, height)),
    devices: (plain.devices[2..] + plain.devices[..2]).map(device => layout.Device {
      ..device,
      from: (device.from - shift).floor_mod(19_000),
      sensor: (device.sensor - shift).floor_mod(19_000),
      to: (device.to - shift).floor_mod(19_000),
    }),
  }

  turned.validate()

  (course, turned_course) = (Course.new(plain), Course.new(turned))
  var ride = Ride.new(course), turned_ride = Ride.new(turned_course)
  run_until(edit ride, course, circuit: 2)
  run_until(edit turned_ride, turned_course, circuit: 2)
  expect ride == turned_ride
  expect turned_course.distance(2, units.from_mm(5400)) == 100
}

test "a sensor is covered from the nose to just short of the tail" {
  course = Course.new(Layout { ..garden(), trains: garden().trains[..1] })
  (section, nose, expected) = each(
    (0, 799, Sensors {}),
    (0, 800, Sensors { arrival: 1 }),
    (1, 0, Sensors { arrival: 1, exit: 1 }),
    (1, 399, Sensors { arrival: 1, exit: 1 }),
    (1, 400, Sensors { exit: 1 }),
    (1, 599, Sensors { exit: 1 }),
    (1, 600, Sensors {}),
  )
  train = Train { section: u8(section), nose: units.from_mm(nose) }
  expect covered_sensors(course, [train; max_trains]) == expected
}

test "however sensors come and go, trains never share a section" {
  seed = u64(each(0..40))
  course = Course.new(altered_garden(seed))
  var rng = random.new(seed), ride = Ride.new(course), silent = Sensors {}
  for tick in 0..60_000 {
    if tick % 100 == 0 {
      silent = Sensors { arrival: only(rng.below(32)), exit: only(rng.below(8)) }
    }

    if ride.step(course, silent)?.failure is not none { break }
    taken = occupied(course, ride)
    expect taken.all(section => taken.count(other => other == section) == 1)
    for train in ride.trains {
      if train.is_released {
        expect not taken.has((train.section + 1) % course.blocks.size)
      }
    }
  }
}

test "a ride is small enough to copy freely" {
  expect bytes.memory_size(Ride.new(Course.new(garden()))) is some(size) and size < 200
}

// All that the controller, the narration and the other trains can tell about a ride.
fn Ride.outline(self, course: Course) -> Ride {
  var outline = copy self
  for i, body in course.bodies {
    train = @trains[i]
    covered = sensors_under(course, body, train)
    nose = Int(covered.arrival) * 3 + covered.exit
    outline.trains[i] = Train { ..train, nose, speed: i32(Int(train.speed != 0)) }
  }

  outline
}

fn expect_leaps_match_steps(layout: Layout, seed: u64) {
  course = Course.new(layout)
  var rng = random.new(seed), ride = Ride.new(course), simulation = Simulation.resume(course, ride)
  for round in 0..10 {
    silent = Sensors { arrival: only(rng.below(32)), exit: only(rng.below(32)) }
    until = ride.tick + 1 + rng.below(6000)
    if round == 9 {
      ride.emergency_stop()
      simulation.emergency_stop()
    }

    while ride.tick < until {
      before = simulation.ride.outline(course)
      ending = simulation.leap(course, silent, until, (i, train, commands) => {
        expect train == ride.trains[i]
        Leg.new(course, course.bodies[i], train, commands)
      })

      while ride.tick + 1 < simulation.ride.tick {
        expect ride.step(course, silent) is none
        expect ride.outline(course).trains == before.trains
        expect ride.controller.released == simulation.ride.controller.released
      }

      expect ride.step(course, silent) == ending
      expect ride.outline(course) == simulation.ride.outline(course)
      if ending is not none { return }
    }
  }
}

test "a leap ends where single steps do, and skips no event" (seed: u64) {
  expect_leaps_match_steps(
    if seed % 4 == 0 { altered_garden(seed) } else { odd_layout(seed) },
    seed,
  )
}
