import ./ride { Ending, Sensors, Simulation, start_of }
import ./samples { odd_layout, roomy_layout }

// The same ride, with and without planning.
type Pair {
  planned: Simulation,
  plain: Simulation,
  ending: Ending? = none,
  is_same: Bool = true,
  closed_at: Tick? = none,
}

// It pauses now and then, as a narrator does.
fn Pair.leap(edit self, course: Course, silent_from: Tick, edit supply: Supply) -> Bool {
  is_silent = @planned.ride.tick >= silent_from
  silent = Sensors { arrival: if is_silent { u32.max_value() } else { 0 } }
  @ending = @planned.leap(
    course,
    silent,
    if is_silent { units.last_tick } else { silent_from },
    (i, train, commands) => supply.next_leg(course, i, train, commands),
  )

  tick = @planned.ride.tick
  while @plain.ride.tick < tick {
    ending = @plain.leap(
      course,
      silent,
      tick,
      (i, train, commands) => Leg.new(course, course.bodies[i], train, commands),
    )
    @is_same &= ending == if @plain.ride.tick == tick { @ending } else { none }
  }

  @is_same &= @plain.ride.controller == @planned.ride.controller
  if supply.is_closed { @closed_at = @closed_at else tick }
  tick % 50 != 0 and not @is_over(course)
}

fn Pair.is_over(self, course: Course) -> Bool {
  @ending is not none or @planned.ride.circuit(course) > 2
}

// It starts as `first_circuit` begins, or at start-up if the ride doesn't get that far.
fn run_pair(
  course: Course,
  silent_from: Tick,
  last_planned: Int,
  first_circuit: Int = 0,
) -> Timetable<Pair> {
  ride = start_of(course, first_circuit) else Ride.new(course)
  pair = Pair { planned: Simulation.resume(course, ride), plain: Simulation.resume(course, ride) }
  var timetable = Timetable.new(course, ride, units.last_tick, last_planned, pair)
  while not timetable.state().is_over(course) {
    timetable.drive(course, (state, supply) => state.leap(course, silent_from, edit supply))
  }

  timetable
}

test "planning changes nothing, even if it's wrong or ends early" (seed: u64, tick: u16) {
  course = Course.new(odd_layout(seed, most_devices: 16))
  expect run_pair(course, each(tick, units.last_tick), last_planned: each(1, 2)).state().is_same
}

test "with working sensors and room to move, no guess is wrong" (seed: u64) {
  course = Course.new(odd_layout(seed, most_devices: 16))
  timetable = run_pair(course, units.last_tick, last_planned: 99, first_circuit: each(0..=2))
  is_roomy = 1 < course.bodies.size and 2 * course.bodies.size < course.blocks.size

  // The planning also ends if it comes to a failure, which brings the horizon in.
  if is_roomy and timetable.horizon == units.last_tick {
    expect timetable.state().closed_at is none
  }
}

test "the roomy layouts that the sweep's tests use really are planned ahead" {
  timetable = run_pair(
    Course.new(roomy_layout(u64(each(0..16)))),
    units.last_tick,
    last_planned: 99,
    first_circuit: each(0, 2),
  )
  expect timetable.state().closed_at is none
}
