import ./layout { Layout, Seconds, Stock }
import ./ride { Ending, plain_step, start_of }
import ./samples { altered_garden, garden, odd_layout, roomy_layout, unsettled_layout }

// The plain version of running on, which takes single steps through one circuit after another.
fn plain_run_on(course: Course, take ride: Ride, last_circuit: Int) -> Endurance {
  for circuit in ride.circuit(course)..=last_circuit {
    while ride.circuit(course) == circuit {
      if plain_step(edit ride, course) is some(Ending { tick, failure: some(failure) }) {
        return :broke_down(circuit, Breakdown { tick, failure })
      }
    }
  }

  :lasted(ride.tick)
}

fn run_ending(course: Course, circuits: Int) -> Ending? {
  replay.play(course, Script { circuits }, (_, _) => {})
}

// Runs on from the start of one circuit to the end of another, and compares that with single steps
// and with runs from start-up.
fn tried(layout: Layout, first: Int, last: Int) -> Endurance? {
  course = Course.new(layout)
  ride = try start_of(course, first)
  endurance = run_on(course, ride, last)
  expect endurance == plain_run_on(course, ride, last)
  if endurance is :broke_down(circuit, Breakdown { tick, failure }) {
    expect run_ending(course, circuit) == Ending { tick, failure }
    expect run_ending(course, circuit - 1) is none
  }

  endurance
}

test "running on ends as single steps do, and a run reproduces its failure" (seed: u64) {
  layout = each(unsettled_layout(seed), odd_layout(seed, most_devices: 16), roomy_layout(seed))
  _ = tried(layout, first: 1 + Int(seed % 2), last: 4)
}

test "running on finds each kind of failure" {
  var seen = Set<Text>()
  for seed in 0..150 {
    if tried(altered_garden(u64(seed)), first: 1, last: 2) is some(:broke_down(_, breakdown)) {
      seen.add(breakdown.failure.mishap.name)
    }
  }

  expect seen.keys().sorted().join(", ") == "overrun, rollback, stall"
}

// Blue overruns at about the time that red is dispatched again.
fn close_call(red_loading: Seconds) -> Layout {
  var layout = garden()
  layout.devices[1].speed = 400
  (layout.devices[2].grip, layout.devices[3].grip) = (0.3, 0.3)
  layout.trains = [
    Stock { name: "red", length: 400, loading: red_loading },
    Stock { name: "blue", length: 800, loading: 6 },
  ]
  layout
}

test "a failure on the very tick of a dispatch is in the circuit that ends there" {
  (tie, near_miss) = (close_call(10.204), close_call(10.203))
  expect tried(tie, first: 1, last: each(1, 2))
    is some(:broke_down(1, Breakdown { tick: 33_690, .. }))
  expect tried(near_miss, first: 1, last: 1) == :lasted(33_688)
  expect tried(near_miss, first: 1, last: 2) is some(:broke_down(2, Breakdown { tick: 33_689, .. }))
}
