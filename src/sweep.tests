import random
import ./findings { FailingStops, record_stop }
import ./layout { Layout, Ratio }
import ./replay { Replay, Script }
import ./ride { Breakdown, Ending, plain_step }
import ./samples { altered_garden, odd_layout, roomy_layout }
import ./supply { Supply }

// The plain version of a branch: copy the whole ride, press the stop, and run it with its
// controller.
fn plain_stop(course: Course, ride: Ride) -> Ending {
  var branch = copy ride
  branch.emergency_stop()
  loop {
    if plain_step(edit branch, course) is some(ending) { return ending }
  }
}

// The plain version of a sweep, which takes a plain stop at every tick.
fn plain_sweep(course: Course, circuit: Int) -> Sweep {
  var ride = Ride.new(course), findings = Findings.new(), ride_at_start = Ride.new(course)
  var slowest: SafeStop? = none
  while ride.circuit(course) <= circuit {
    is_early = ride.circuit(course) < circuit
    if not is_early {
      ending = plain_stop(course, ride)
      record_stop(edit findings, ride.tick, ending)
      ticks_to_park = ending.tick - ride.tick
      if ending.failure is none and ticks_to_park > (slowest?.ticks_to_park else 0) {
        slowest = SafeStop { pressed_at: ride.tick, ticks_to_park }
      }
    }

    if plain_step(edit ride, course) is some(Ending { tick, failure: some(failure) }) {
      fail Breakdown { tick, failure }
    }

    if is_early { ride_at_start = ride }
  }

  Sweep { start: ride_at_start.tick, end: ride.tick, findings, slowest, ride_at_start, ride }
}

// The rest of `run --stop-at`, from the ride as it is at that tick. It's quicker than a plain stop.
fn run_stop(course: Course, ride: Ride) -> Ending {
  var replay = Replay.resume(course, ride), supply = Supply.new(course)
  loop {
    replay.leap(course, Script { circuits: 1, stop_at: ride.tick }, edit supply, (_, _) => {})
    if replay.ending is some(ending) { return ending }
  }
}

// Runs a stop at every tick from start-up, and counts those of each circuit from 0 to `last`. It's
// none if the ride doesn't get that far.
pub fn plain_circuits(course: Course, last: Int) -> List<Findings>? {
  var ride = Ride.new(course), circuits = List.filled(last + 1, Findings.new())
  while ride.circuit(course) <= last {
    record_stop(edit circuits[ride.circuit(course)], ride.tick, run_stop(course, ride))
    if plain_step(edit ride, course) is not none { return none }
  }

  circuits
}

// Gives a device just enough grip for a circuit's stops to park. That may not do for the others.
pub fn barely_safe(take layout: Layout, device: Int, circuit: Int) -> Layout {
  var too_little = 0, enough = 30_000
  while too_little + 1 < enough {
    grip = (too_little + enough) / 2
    layout.devices[device].grip = Ratio.units(grip)
    is_safe = (sweep(Course.new(layout), circuit).findings.is_safe()) catch _ { false }
    if is_safe { enough = grip } else { too_little = grip }
  }

  layout.devices[device].grip = Ratio.units(enough)
  layout
}

fn expect_plain_throughout(layout: Layout, circuit: Int) {
  course = Course.new(layout)
  plain = plain_sweep(course, circuit) catch expected {
    _ = sweep(course, circuit) catch breakdown {
      expect breakdown == expected
      return
    }

    panic("the sweep missed a breakdown")
  }

  expect sweep(course, circuit) == plain
}

test "every branch ends as a copy of the whole ride does" {
  set_time_limit(120s)
  expect_plain_throughout(altered_garden(u64(each(0..24))), circuit: each(0, 1, 3))
}

test "a sweep from the end of one circuit is that of the next from start-up" (seed: u64) {
  course = Course.new(each(odd_layout(seed), roomy_layout(seed)))
  var ride = Ride.new(course)
  for circuit in 0..=2 {
    whole = sweep(course, circuit) catch _ { return }
    recording = Recording.new(course, ride, circuit)
    expect Sweep.new(course, recording) == whole
    expect count_stops(course, recording) == whole.findings
    ride = whole.ride
  }
}

const roomy_seeds = 16

test "every branch ends as a copy does when the trains are planned ahead" {
  set_time_limit(120s)
  expect_plain_throughout(roomy_layout(u64(each(0..roomy_seeds))), circuit: 3)
}

test "some of those rides are safe, and in others several trains fail" {
  found =
    List.filled_by(roomy_seeds, seed => sweep(Course.new(roomy_layout(u64(seed))), 3).findings)
  expect found.count(findings => findings.is_safe()) >= 2
  expect found.count(
    findings => Set.of(findings.failing.map(stops => stops.failure.train)).size > 1
  ) >= 2
}

// Compares a sweep with plain stops, near each tick that it reports and at others by chance.
fn expect_plain_at_samples(course: Course, circuit: Int, seed: u64) {
  swept = sweep(course, circuit) catch breakdown {
    var doomed = Ride.new(course)
    while doomed.tick + 1 < breakdown.tick { expect plain_step(edit doomed, course) is none }
    expect doomed.circuit(course) <= circuit
    expect plain_step(edit doomed, course)
      == Ending { tick: breakdown.tick, failure: breakdown.failure }
    return
  }

  slowest = swept.slowest
  var rng = random.new(seed), ride = Ride.new(course)
  marks = swept.findings.failing.flat_map(stops => [stops.ticks.first, stops.ticks.last()])
    + [slowest?.pressed_at else 0]
  while ride.tick < swept.end {
    tick = ride.tick
    expect (tick >= swept.start) == (ride.circuit(course) == circuit)
    expect tick != swept.start or ride == swept.ride_at_start
    if tick >= swept.start and (rng.below(200) == 0 or marks.any(mark => (mark - tick).abs() < 3)) {
      ending = plain_stop(course, ride)
      match swept.findings.failing.first_where(stops => stops.ticks.has(tick)) {
        some(FailingStops { ticks, failed_at, failure }) => {
          expect ending.failure is some(found)
            and (found.mishap, found.train) == (failure.mishap, failure.train)
            and found.state.section == failure.state.section
          expect tick > ticks.first or ending == Ending { tick: failed_at, failure }
        }
        none => {
          stop = SafeStop { pressed_at: tick, ticks_to_park: ending.tick - tick }
          expect ending.failure is none
          expect slowest is some(worst)
            and if tick == worst.pressed_at { worst == stop } else { worst.is_slower_than(stop) }
        }
      }
    }

    expect plain_step(edit ride, course) is none
  }

  expect ride.circuit(course) == circuit + 1 and ride == swept.ride
}

test "a sweep of an odd layout agrees with plain stops" (seed: u64) {
  expect_plain_at_samples(Course.new(odd_layout(seed, most_devices: 8)), each(0, 1, 3), seed)
}

test "a sweep of any circuit that's planned ahead agrees with plain stops" (seed: u64) {
  set_time_limit(120s)
  expect_plain_at_samples(Course.new(roomy_layout(seed)), circuit: 1 + Int(seed % 4), seed)
}

test "a sweep of the club layout agrees with plain stops" {
  set_time_limit(120s)
  expect_plain_at_samples(Course.new(Layout.parse(samples.club_json)), circuit: 3, seed: 0)
}

fn replayed(course: Course, stop_at: Tick?) -> Ending? {
  replay.play(course, Script { circuits: 2, stop_at }, (_, _) => {})
}

test "each kind of failure is found, and a run from start-up reproduces it exactly" {
  set_time_limit(120s)
  var seen = Set<Text>()
  for seed in 0..150 {
    course = Course.new(altered_garden(u64(seed)))
    swept = sweep(course, 2) catch breakdown {
      expect replayed(course, none) == Ending { tick: breakdown.tick, failure: breakdown.failure }
      seen.add("running {breakdown.failure.mishap.name}")
      continue
    }

    expect swept.findings.parked + swept.findings.failed == swept.end - swept.start
    if swept.findings.is_safe() { seen.add("safe") }
    for FailingStops { ticks, failed_at, failure } in swept.findings.failing {
      expect replayed(course, ticks.first) == Ending { tick: failed_at, failure }
      expect replayed(course, ticks.last())?.failure?.mishap == failure.mishap
      seen.add("stopping {failure.mishap.name}")
    }
  }

  expect seen.keys().sorted().join(", ")
    == "running overrun, running rollback, running stall, safe, stopping overrun, stopping rollback, stopping stall"
}
