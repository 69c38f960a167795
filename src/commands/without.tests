// --without, in both commands. Its refusals are in refusals.tests.
import json
import random
import shlex
import server/scenarios
import ../layout { Layout, Stock }
import ../main { coaster, expect_events, expect_report }
import ../samples { weak_json }

// A copy with some of the trains deleted, and the options that leave those same ones off.
fn with_fewer_trains(layout: Layout, seed: u64) -> (Layout, Text) {
  var rng = random.new(seed), fewer = layout
  for _ in 0..1 + rng.below(layout.trains.size) {
    if fewer.trains.size > 1 { _ = fewer.trains.remove(rng.below(fewer.trains.size)) }
  }

  left_off = layout.trains.filter(train => not fewer.trains.has(train))
  (fewer, left_off.map(train => "--without={shlex.quote(train.name)}").join(" "))
}

test "a run with trains left off is that of a copy with them deleted" (seed: u64) with scenarios {
  layout = each(samples.altered_garden(seed), samples.odd_layout(seed))
  (fewer, without) = with_fewer_trains(layout, seed)
  sensor = shlex.quote("{layout.devices[1].name}.exit")
  for options in ["--circuit 2", "--stop-at 9000", "--silence {sensor}=9000"] {
    ran = coaster(json.encode(layout), "run ride.json {without} {options}")
    expect ran.exit_code != 2 and ran == coaster(json.encode(fewer), "run ride.json {options}")
  }
}

test "a run tells only of the trains that remain" with scenarios {
  stdout = """
       tick  event
          0  blue starts in the station section (800 mm)
          0  green starts in the final section (18850 mm)
       6501  blue is released from station
       7072  blue passes the end of station (1000 mm, 400 mm/s)
       7073  blue is released from lift
       8691  green is released from final
       9421  green passes the end of final (0 mm, 410 mm/s)
      11519  green stops in the station section (825 mm)
      14689  blue passes the end of lift (3700 mm, 350 mm/s)
      14690  blue is released from midway
      15653  green is released from station
      16159  green passes the end of station (1000 mm, 400 mm/s)
      18259  blue passes the end of midway (12000 mm, 2252 mm/s)
      18260  blue is released from final
      18503  green is released from lift
      20363  blue passes the end of final (2 mm, 3487 mm/s)
      20670  blue passes the end of station (1000 mm, 2822 mm/s)
    FAILED: blue overruns station at tick 20670 (1000 mm, 2822 mm/s).

    """
  expect_events(samples.garden_json, "--without red", exit_code: 1, stdout)
}

test "a check counts only the trains that remain" with scenarios {
  stdout = """
    Track:       18500 mm, 4 sections, 2 trains
    Without:     green
    Circuit:     number 3 takes 13.016 s, from tick 26657 to 39673
    Throughput:  553.2 trains an hour
    Stops:       13016 tried, 13016 safely parked, 0 failed
    Slowest:     4.021 s to park, from tick 28090
    Running on:  no failure in circuits 4 to 103, to tick 1337655
    Average:     554.7 trains an hour in those circuits
    Other stops: 1324639 tried, 1324639 safely parked, 0 failed
    Silences:    not tried; add --sensors

    SAFE: a stop at any tick of the circuit leaves every train parked.

    """
  expect_report(samples.brisk_json, "--without green", exit_code: 0, stdout)
}

test "the first train that remains starts in the station" with scenarios {
  stdout = """
    Track:       18500 mm, 4 sections, 2 trains
    Without:     red
    Circuit:     number 3 takes 17.612 s, from tick 37617 to 55229
    Throughput:  408.8 trains an hour
    Stops:       17612 tried, 17612 safely parked, 0 failed
    Slowest:     4.208 s to park, from tick 43080
    Running on:  no failure in circuits 4 to 103, to tick 1804248
    Average:     411.7 trains an hour in those circuits
    Other stops: 1786636 tried, 1786636 safely parked, 0 failed
    Silences:    not tried; add --sensors

    SAFE: a stop at any tick of the circuit leaves every train parked.

    """
  expect_report(samples.low_json, "--without red", exit_code: 0, stdout)
}

test "trains that are left off are named in the layout's order" with scenarios {
  set_time_limit(120s)
  stdout = """
    Track:       18500 mm, 4 sections, 1 train
    Without:     red, old blue
    Circuit:     number 3 takes 16.611 s, from tick 35002 to 51613
    Throughput:  216.7 trains an hour
    Stops:       16611 tried, 16611 safely parked, 0 failed
    Slowest:     3.426 s to park, from tick 47138
    Running on:  no failure in circuits 4 to 103, to tick 1712647
    Average:     216.7 trains an hour in those circuits
    Other stops: 1696036 tried, 1696036 safely parked, 0 failed
    Silences:    132896 tried, 132896 safely parked, 0 failed

    SAFE: a stop or a silent sensor at any tick of the circuit leaves every train parked.

    """
  expect_report(
    samples.tall_json,
    "--without 'old blue' --without red --sensors",
    exit_code: 0,
    stdout,
  )
}

test "a train may be named twice, or begin with a dash" with scenarios {
  stdout = """
    Track:       24400 mm, 5 sections, 2 trains
    Without:     -spare, Red
    Circuit:     number 2 takes 16.011 s, from tick 19355 to 35366
    Throughput:  449.7 trains an hour
    Stops:       16011 tried, 16011 safely parked, 0 failed
    Slowest:     5.132 s to park, from tick 26715
    Running on:  no failure in circuits 3 to 102, to tick 1638068
    Average:     449.2 trains an hour in those circuits
    Other stops: 1622057 tried, 1622057 safely parked, 0 failed
    Silences:    not tried; add --sensors

    SAFE: a stop at any tick of the circuit leaves every train parked.

    """
  expect_report(
    samples.spare_json,
    "--without Red --without=-spare --without Red --circuit 2",
    exit_code: 0,
    stdout,
  )
}

test "--without works with --circuit and --sensors" with scenarios {
  set_time_limit(120s)
  stdout = """
    Track:       18500 mm, 4 sections, 2 trains
    Without:     blue
    Circuit:     number 1 takes 16.141 s, from tick 2541 to 18682
    Throughput:  446.1 trains an hour
    Stops:       16141 tried, 16141 safely parked, 0 failed
    Slowest:     4.225 s to park, from tick 10706
    Running on:  no failure in circuits 2 to 101, to tick 1560682
    Average:     466.9 trains an hour in those circuits
    Other stops: 1544541 tried, 1544541 safely parked, 0 failed
    Silences:    129136 tried, 129136 safely parked, 0 failed

    SAFE: a stop or a silent sensor at any tick of the circuit leaves every train parked.

    """
  expect_report(samples.steady_json, "--without blue --circuit 1 --sensors", exit_code: 0, stdout)
}

test "a printed run leaves off the same trains" with scenarios {
  stdout = """
    Track:       19000 mm, 4 sections, 1 train
    Without:     -spare, old blue

    No stops were tried, since the ride doesn't complete circuit 3.
      coaster run ride.json --without=-spare --without 'old blue' --circuit 3
      green overruns station at tick 17946 (1000 mm, 2770 mm/s)

    UNSAFE: the ride fails in normal running.

    """
  layout = weak_json.replace("red", "-spare").replace("blue", "old blue")
  expect_report(layout, "--without 'old blue' --without=-spare", exit_code: 1, stdout)
}

test "the earliest stop's run leaves off the same trains" with scenarios {
  stdout = """
    Track:       11000 mm, 4 sections, 2 trains
    Without:     green
    Circuit:     number 2 takes 21.630 s, from tick 20910 to 42540
    Throughput:  332.9 trains an hour
    Stops:       21630 tried, 21630 safely parked, 0 failed
    Slowest:     3.543 s to park, from tick 37582
    Running on:  no failure in circuits 3 to 102, to tick 2205540
    Average:     332.9 trains an hour in those circuits
    Other stops: 2183910 tried, 2180401 safely parked, 3509 failed

    The earliest stop that fails is before circuit 1.
      coaster run ride.json --without green --stop-at 0
      blue overruns final at tick 4515 (0 mm, 221 mm/s)

    UNSAFE: some emergency stops fail.

    """
  var layout = Layout.parse(samples.slipping_json)
  layout.trains.insert(1, Stock { name: "green", length: 450, loading: 3 })
  expect_report(json.encode(layout), "--without green --circuit 2", exit_code: 1, stdout)
}
