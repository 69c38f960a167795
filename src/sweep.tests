import ./replay { Script }
import ./ride { Ending }
import ./samples { altered_garden }

// The plain version of a branch: copy the whole ride, press the stop, and run it with its
// controller.
fn plain_stop(course: Course, ride: Ride) -> Ending {
  var branch = copy ride
  branch.emergency_stop()
  loop {
    if branch.step(course) is some(ending) { return ending }
  }
}

const seeds = 24

test "every branch ends as a copy of the whole ride does" {
  set_time_limit(120s)
  course = Course.new(altered_garden(u64(each(0..seeds))))
  var ride = Ride.new(course), brancher = Brancher.new(), findings = Findings.new(), start = 0
  while ride.circuit(course) <= 1 {
    if ride.circuit(course) == 0 {
      start = ride.tick + 1
    } else {
      expected = plain_stop(course, ride)
      expect brancher.stop(course, ride) == expected
      findings.record(ride.tick, expected)
    }

    if ride.step(course) is some(Ending { tick, failure: some(failure) }) {
      _ = sweep(course, 1) catch breakdown {
        expect breakdown == Breakdown { tick, failure }
        return
      }

      panic("the sweep missed a breakdown")
    }
  }

  expect sweep(course, 1) == Sweep { start, end: ride.tick, findings }
}

fn replayed(course: Course, stop_at: Tick?) -> Ending? {
  replay.play(course, Script { circuits: 2, stop_at }, (_, _) => {})
}

test "each kind of failure is found, and a run from start-up reproduces it exactly" {
  set_time_limit(120s)
  var seen = Set<Text>()
  for seed in 0..150 {
    course = Course.new(altered_garden(u64(seed)))
    swept = sweep(course, 2) catch breakdown {
      expect replayed(course, none) == Ending { tick: breakdown.tick, failure: breakdown.failure }
      seen.add("running {breakdown.failure.mishap.name}")
      continue
    }

    expect swept.findings.parked + swept.findings.failed == swept.end - swept.start
    if swept.findings.is_safe() { seen.add("safe") }
    for window in swept.findings.windows {
      expect replayed(course, window.first)
        == Ending { tick: window.failed_at, failure: window.failure }
      expect replayed(course, window.last)?.failure?.mishap == window.failure.mishap
      seen.add("stopping {window.failure.mishap.name}")
    }
  }

  expect seen.keys().sorted().join(", ")
    == "running overrun, running rollback, running stall, safe, stopping overrun, stopping rollback, stopping stall"
}
