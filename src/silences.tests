import random
import ./layout { Layout }
import ./replay { Script, Silence }
import ./ride { plain_step, start_of, switched_on_without }
import ./samples { altered_garden, odd_layout, roomy_layout }

// The plain version of a silence: copy the whole ride, and take single steps to its end.
fn plain_silence(course: Course, ride: Ride, silent: Sensors) -> Ending {
  var branch = copy ride
  loop {
    if plain_step(edit branch, course, silent) is some(ending) { return ending }
  }
}

// What `run --silence` does.
fn run_silence(course: Course, sensor: Sensor, from: Tick) -> Ending {
  sensors = replay.find_sensor(course, sensor.name) else panic("no sensor has that name")
  script = Script { circuits: 1, silences: [Silence { sensors, from }] }
  replay.play(course, script, (_, _) => {}) else panic("the run didn't end")
}

fn expect_listed(tally: Tally, tick: Tick, ending: Ending) {
  ways = tally.ways.filter(way => way.ticks.any(range => range.has(tick)))
  failure = ending.failure else {
    expect ways.is_empty()
    return
  }

  expect ways is [way]
    and (way.failure.mishap, way.failure.state.section) == (failure.mishap, failure.state.section)
  if tick == ways[0].ticks[0].first {
    expect (ways[0].failed_at, ways[0].failure) == (ending.tick, failure)
  }
}

// The ride on each tick of a circuit, unless it fails by the end of it.
fn rides_in(course: Course, circuit: Int) -> List<Ride>? {
  var ride = try start_of(course, circuit), rides = List<Ride>()
  while ride.circuit(course) == circuit {
    rides.push(ride)
    if plain_step(edit ride, course) is not none { return none }
  }

  rides
}

fn any_layout(seed: u64) -> Layout {
  each(
    Layout.parse(samples.underbraked_json),
    Layout.parse(samples.crowded_json),
    altered_garden(seed),
    odd_layout(seed),
    roomy_layout(seed),
  )
}

// Where the controller starts or stops changing, or a train reaches or leaves a device.
fn events(course: Course, rides: [Ride]) -> List<Int> {
  var found = List<Int>()
  for i in 1..rides.size - 1 {
    (was, now, next) = (rides[i - 1], rides[i], rides[i + 1])
    if (was.controller == now.controller) != (now.controller == next.controller)
        or on_devices(course, was) != on_devices(course, now) {
      found.push(i)
    }
  }

  found
}

fn on_devices(course: Course, ride: Ride) -> Int {
  ride.trains.count(train => units.to_mm(train.nose) >= course.blocks[train.section].device_start)
}

test "the silences around an event end as single steps do" (seed: u64) {
  course = Course.new(any_layout(seed))
  rides = rides_in(course, 1 + Int(seed % 2)) else return
  var rng = random.new(seed)
  event = rng.choice(events(course, rides)) else panic("nothing happens")
  tried = rides[max(event - rng.below(3), 0)..min(event + 1 + rng.below(3), rides.size)]
  for Silenced { sensor, tally } in try_all(course, tried[0], tried[0].tick + tried.size) {
    var plain = Tally.new()
    for ride in [Ride.new(course)] + tried {
      plain.add(TickRange.only(ride.tick), plain_silence(course, ride, sensor.bit))
    }

    expect tally == plain
  }
}

test "a silence from tick 0 ends as if its sensor was unplugged before switching on" (seed: u64) {
  course = Course.new(each(altered_garden(seed), odd_layout(seed)))
  for sensor in replay.all_sensors(course) {
    expect run_silence(course, sensor, from: 0)
      == plain_silence(course, switched_on_without(course, sensor.bit), sensor.bit)
  }
}

// Compares a circuit's silences with runs, at both ends of each range and at intervals. Returns the
// kinds of failure that it found.
fn compared_with_runs(course: Course, circuit: Int) -> List<Text> {
  rides = rides_in(course, circuit) else return []
  (start, end) = (rides[0].tick, rides[0].tick + rides.size)
  found = try_all(course, rides[0], end)
  for Silenced { sensor, tally } in found {
    expect tally.parked + tally.failed == rides.size + 1
    edges = tally.ways
      .flat_map(way => way.ticks)
      .flat_map(range => [range.first - 1, range.first, range.last(), range.end])
    for tick in edges + [0, end - 1] + List.filled_by(rides.size / 499, i => start + 499 * i) {
      if tick == 0 or start <= tick < end {
        expect_listed(tally, tick, run_silence(course, sensor, tick))
      }
    }
  }

  found.flat_map(silenced => silenced.tally.ways.map(way => "{way.failure.mishap.name}"))
}

test "the silences of a whole circuit end as runs do" {
  set_time_limit(120s)
  (layout, kinds) = each(
    (samples.garden(), ""),
    (altered_garden(105), "overrun"),
    (Layout.parse(samples.underbraked_json), "overrun"),
    (Layout.parse(samples.crowded_json), "rollback, stall"),
  )
  expect Set.of(compared_with_runs(Course.new(layout), 2)).keys().sorted().join(", ") == kinds
}
