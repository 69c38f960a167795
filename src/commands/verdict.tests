// What SAFE means, held against runs.
import json
import server/scenarios { CommandResult }
import ../course { Course }
import ../layout { Layout, Seconds }
import ../main { coaster, run_ending }
import ../narration
import ../samples
import ../sweep { barely_safe, plain_circuits }

// There are too many other stops to run each, so the one that a report shows has to fail in a run.
fn expect_right_verdict(layout: Str, circuit: Int) {
  checked = coaster(layout, "check ride.json --circuit {circuit}")
  lines = checked.stdout.lines()
  does_circuit_park = lines.any(line => line.starts_with("Stops:") and line.ends_with(", 0 failed"))
  does_shown_stop_fail = lines
    .filter_map(line => line.strip_prefix("  coaster run ride.json --stop-at "))
    .any(tick => run_ending(layout, "--stop-at {tick}").0 == 1)
  is_safe = does_circuit_park
    and run_ending(layout, "--circuit {circuit + 100}").0 == 0
    and not does_shown_stop_fail
  expect checked.exit_code == if is_safe { 0 } else { 1 }
  expect checked.stdout.contains("\nSAFE") == is_safe
}

test "a ride is safe just if it runs 100 more circuits, and no stop until then fails" (seed: u64)
    with scenarios {
  layout = each(samples.unsettled_layout(seed), samples.altered_garden(seed))
  expect_right_verdict(json.encode(layout), circuit: 1 + Int(seed % 3))
}

test "that holds of a ride whose only failing stops are in another circuit" with scenarios {
  expect_right_verdict(samples.tiny_json, circuit: 3)
}

const borderline_seeds = 12

// A ride whose station or brake only just parks every stop in one circuit, and that circuit.
fn borderline(seed: Int) -> (Layout, Int) {
  circuit = 1 + seed % 3
  (barely_safe(samples.short_layout(u64(seed)), device: 2 * (seed % 2), circuit), circuit)
}

test "a check says what running a stop at every tick from switching on does" with scenarios {
  set_time_limit(120s)
  (layout, circuit) = borderline(each(0..borderline_seeds))
  course = Course.new(layout)
  plain = plain_circuits(course, last: circuit + 100)
  source = json.encode(layout)
  CommandResult { exit_code, stdout, .. } = coaster(source, "check ride.json --circuit {circuit}")
  is_safe = plain is some(found) and found.all(one => one.is_safe())
  expect (exit_code, stdout.contains("\nSAFE")) == (Int(not is_safe), is_safe)

  circuits = plain else return
  parked = circuits.sum(one => one.parked) - circuits[circuit].parked
  failed = circuits.sum(one => one.failed)
  counts = "{parked + failed} tried, {parked} safely parked, {failed} failed"
  expect stdout.contains("\nOther stops: {counts}\n")

  first = circuits.find_where(one => not one.is_safe()) else return
  when = if first == 0 { "before circuit 1" } else { "in circuit {first}" }
  stops = circuits[first].failing[0]
  option = "--stop-at {stops.ticks.first}"
  failure = narration.describe(course, stops.failure, stops.failed_at)
  expect stdout.contains("is {when}.\n  coaster run ride.json {option}\n  {failure}\n")
  expect run_ending(source, option) == (1, "FAILED: {failure}.")
}

test "some of those rides fail in an earlier circuit, and some in a later one" {
  var seen = Set<Int>()
  for seed in 0..borderline_seeds {
    (layout, circuit) = borderline(seed)
    for other in 1..=5 {
      swept = sweep.sweep(Course.new(layout), other) catch _ { break }
      if not swept.findings.is_safe() { seen.add((other - circuit).sign()) }
    }
  }

  expect seen.keys().sorted() == [-1, 1]
}

// These are README.md's warnings.
test "a verdict is for exactly the loading times that are given" with scenarios {
  set_time_limit(120s)
  var garden = samples.garden(), underbraked = Layout.parse(samples.underbraked_json)
  for (blue, exit_code) in [(8, 0), (7, 1)] {
    (garden.trains[0].loading, garden.trains[1].loading) = (8, Seconds.units(1000 * blue))
    checked = coaster(json.encode(garden), "check ride.json --without green --sensors")
    expect checked.exit_code == exit_code
  }

  for (red_ms, exit_code) in [(6000, 0), (6500, 1), (7000, 0)] {
    underbraked.trains[0].loading = Seconds.units(red_ms)
    expect coaster(json.encode(underbraked), "check ride.json").exit_code == exit_code
  }
}
