// These tests run the real main on a simulated machine.
import json
import server/scenarios { CommandResult, run_command }
import ./layout { Layout, Name, Ratio, Seconds, Stock }
import ./samples { daredevil_json, garden_json, unsettled_json }
import ./sweep { barely_safe, plain_circuits }

// Runs the command on a machine whose only file is ride.json, which holds this layout.
pub fn coaster(layout: Str, arguments: Str) -> CommandResult {
  var result = CommandResult {}
  scenarios.run(main, autostart: false, files: [("ride.json", layout)], () => {
    result = run_command(arguments)
  })

  result
}

// The exit code and the last line of `run`.
pub fn run_ending(layout: Str, options: Str) -> (Int, Text) {
  result = coaster(layout, "run ride.json {options}")
  (result.exit_code, result.stdout.lines().last() else "")
}

pub fn expect_events(layout: Str, options: Str, exit_code: Int, stdout: Str) {
  expect coaster(layout, "run ride.json {options}") == CommandResult { exit_code, stdout }
}

pub fn expect_report(layout: Str, options: Str, exit_code: Int, stdout: Str) {
  expect coaster(layout, "check ride.json {options}") == CommandResult { exit_code, stdout }
}

fn with_tool(scene: fn()) {
  weak = garden_json.replace(`"grip": 0.8`, `"grip": 0.1`)
  scenarios.run(
    main,
    autostart: false,
    files: [
      ("garden", garden_json),
      ("daredevil", daredevil_json),
      ("unsettled", unsettled_json),
      ("weak", weak),
    ],
    scene,
  )
}

fn outcome(arguments: Str) -> (Int, Text) {
  result = run_command(arguments)
  (result.exit_code, result.stdout.lines().last() else "")
}

test "a ride is safe just if its stops park and it runs 100 more circuits" (seed: u64)
    with scenarios {
  layout = each(samples.unsettled_layout(seed), samples.altered_garden(seed))
  circuit = 1 + Int(seed % 3)
  with_tool(() => {
    scenarios.write_file("ride", json.encode(layout))
    checked = run_command("check ride --circuit {circuit}")
    do_all_park = checked.stdout.contains(" safely parked, 0 failed")
    is_safe = do_all_park and outcome("run ride --circuit {circuit + 100}").0 == 0
    expect checked.exit_code == if is_safe { 0 } else { 1 }
    expect checked.stdout.contains("\nSAFE") == is_safe
  })
}

test "a stop before the first dispatch can make a ride unsafe" with scenarios {
  stdout = """
    Track:       11000 mm, 4 sections, 2 trains
    Circuit:     number 3 takes 21.630 s, from tick 42540 to 64170
    Throughput:  332.9 trains an hour
    Stops:       21630 tried, 21630 safely parked, 0 failed
    Slowest:     3.643 s to park, from tick 48397
    Running on:  no failure in circuits 4 to 103, to tick 2227170
    Average:     332.9 trains an hour in those circuits
    Other stops: 2205540 tried, 2202031 safely parked, 3509 failed

    The earliest stop that fails is before circuit 1.
      coaster run ride.json --stop-at 0
      blue overruns final at tick 4515 (0 mm, 221 mm/s)

    UNSAFE: some emergency stops fail.

    """
  expect_report(samples.slipping_json, "", exit_code: 1, stdout)
}

test "a failing stop is another stop only if it's outside the checked circuit" with scenarios {
  outside = """
    Track:       19000 mm, 4 sections, 2 trains
    Circuit:     number 3 takes 18.536 s, from tick 42152 to 60688
    Throughput:  388.4 trains an hour
    Stops:       18536 tried, 18536 safely parked, 0 failed
    Slowest:     5.976 s to park, from tick 54971
    Running on:  no failure in circuits 4 to 103, to tick 1914306
    Average:     388.4 trains an hour in those circuits
    Other stops: 1895770 tried, 1895766 safely parked, 4 failed

    The earliest stop that fails is in circuit 1.
      coaster run ride.json --stop-at 8345
      red overruns midway at tick 11671 (12000 mm, 26 mm/s)

    UNSAFE: some emergency stops fail.

    """
  inside = """
    Track:       19000 mm, 4 sections, 2 trains
    Circuit:     number 1 takes 18.615 s, from tick 5001 to 23616
    Throughput:  386.8 trains an hour
    Stops:       18615 tried, 18611 safely parked, 4 failed
    Slowest:     5.279 s to park, from tick 20546

    A stop at any tick from 8345 to 8348 fails like this one.
      coaster run ride.json --stop-at 8345
      red overruns midway at tick 11671 (12000 mm, 26 mm/s)

    UNSAFE: some emergency stops fail.

    """
  layout = unsettled_json.replace(`"speed": 600`, `"speed": 1010`)
  expect_report(layout, each("", "--sensors"), exit_code: 1, stdout: outside)
  expect_report(layout, "--circuit 1", exit_code: 1, stdout: inside)
}

test "the earliest stop that fails may be many circuits on" with scenarios {
  stdout = """
    Track:       18500 mm, 4 sections, 1 train
    Circuit:     number 3 takes 16.673 s, from tick 34005 to 50678
    Throughput:  215.9 trains an hour
    Stops:       16673 tried, 16673 safely parked, 0 failed
    Slowest:     5.968 s to park, from tick 45857
    Running on:  no failure in circuits 4 to 103, to tick 1718030
    Average:     215.9 trains an hour in those circuits
    Other stops: 1701357 tried, 1701345 safely parked, 12 failed

    The earliest stop that fails is in circuit 34.
      coaster run ride.json --stop-at 562735
      t0 stalls in the final section at tick 567941 (14222 mm, 0 mm/s)

    UNSAFE: some emergency stops fail.

    """
  expect_report(samples.drifting_json, "", exit_code: 1, stdout)
}

test "the other stops follow whichever circuit is checked" with scenarios {
  stdout = """
    Track:       24400 mm, 5 sections, 2 trains
    Circuit:     number 1 takes 20.246 s, from tick 2382 to 22628
    Throughput:  355.6 trains an hour
    Stops:       20246 tried, 20246 safely parked, 0 failed
    Slowest:     6.449 s to park, from tick 15174
    Running on:  no failure in circuits 2 to 101, to tick 2046788
    Average:     355.7 trains an hour in those circuits
    Other stops: 2026542 tried, 2026517 safely parked, 25 failed

    The earliest stop that fails is in circuit 2.
      coaster run ride.json --stop-at 35414
      t0 rolls back in the final section at tick 42114 (22577 mm, 0 mm/s)

    UNSAFE: some emergency stops fail.

    """
  expect_report(samples.marginal_json, "--circuit 1", exit_code: 1, stdout)
}

const borderline_seeds = 12

// A ride whose station or brake only just parks every stop in one circuit, and that circuit.
fn borderline(seed: Int) -> (Layout, Int) {
  circuit = 1 + seed % 3
  (barely_safe(samples.short_layout(u64(seed)), device: 2 * (seed % 2), circuit), circuit)
}

test "a check says what running a stop at every tick from switching on does" with scenarios {
  set_time_limit(120s)
  (layout, circuit) = borderline(each(0..borderline_seeds))
  course = Course.new(layout)
  plain = plain_circuits(course, last: circuit + 100)
  with_tool(() => {
    scenarios.write_file("ride", json.encode(layout))
    CommandResult { exit_code, stdout, .. } = run_command("check ride --circuit {circuit}")
    is_safe = plain is some(tallies) and tallies.all(one => one.is_safe())
    expect (exit_code, stdout.contains("\nSAFE")) == (Int(not is_safe), is_safe)

    circuits = plain else return
    parked = circuits.sum(one => one.parked) - circuits[circuit].parked
    failed = circuits.sum(one => one.failed)
    counts = "{parked + failed} tried, {parked} safely parked, {failed} failed"
    expect stdout.contains("\nOther stops: {counts}\n")

    first = circuits.find_where(one => not one.is_safe()) else return
    when = if first == 0 { "before circuit 1" } else { "in circuit {first}" }
    window = circuits[first].windows[0]
    command = "run ride --stop-at {window.first}"
    failure = narration.describe(course, window.failure, window.failed_at)
    expect stdout.contains("is {when}.\n  coaster {command}\n  {failure}\n")
    expect outcome(command) == (1, "FAILED: {failure}.")
  })
}

test "some of those rides fail in an earlier circuit, and some in a later one" {
  var seen = Set<Int>()
  for seed in 0..borderline_seeds {
    (layout, circuit) = borderline(seed)
    for other in 1..=5 {
      swept = sweep.sweep(Course.new(layout), other) catch _ { break }
      if not swept.findings.is_safe() { seen.add((other - circuit).sign()) }
    }
  }

  expect seen.keys().sorted() == [-1, 1]
}

// These are README.md's warnings.
test "a verdict is for exactly the loading times that are given" with scenarios {
  set_time_limit(120s)
  with_tool(() => {
    var garden = samples.garden(), underbraked = Layout.parse(samples.underbraked_json)
    for (blue, exit_code) in [(8, 0), (7, 1)] {
      (garden.trains[0].loading, garden.trains[1].loading) = (8, Seconds.units(1000 * blue))
      scenarios.write_file("ride", json.encode(garden))
      expect outcome("check ride --without green --sensors").0 == exit_code
    }

    for (red_ms, exit_code) in [(6000, 0), (6500, 1), (7000, 0)] {
      underbraked.trains[0].loading = Seconds.units(red_ms)
      scenarios.write_file("ride", json.encode(underbraked))
      expect outcome("check ride").0 == exit_code
    }
  })
}
