// The first two stages of the check command: the checked circuit's stops, and running on.
import json
import server/scenarios
import ../layout { Layout, Ratio, Seconds }
import ../main { coaster, expect_report, run_ending }
import ../samples { daredevil_json, garden_json, unsettled_json, weak_json }

// The unsettled layout, with another lift speed, midway grip and loading times.
fn unsettled_with(speed: Int, grip: Ratio, red: Seconds, blue: Seconds) -> Text {
  var layout = Layout.parse(unsettled_json)
  (layout.devices[1].speed, layout.devices[2].grip) = (speed, grip)
  (layout.trains[0].loading, layout.trains[1].loading) = (red, blue)
  json.encode(layout)
}

test "a safe ride gets its throughput" with scenarios {
  stdout = """
    Track:       19000 mm, 4 sections, 3 trains
    Circuit:     number 3 takes 30.764 s, from tick 67607 to 98371
    Throughput:  351.1 trains an hour
    Stops:       30764 tried, 30764 safely parked, 0 failed
    Slowest:     5.329 s to park, from tick 75866
    Running on:  no failure in circuits 4 to 103, to tick 3174777
    Average:     351.1 trains an hour in those circuits
    Other stops: 3144013 tried, 3144013 safely parked, 0 failed
    Silences:    not tried; add --sensors

    SAFE: a stop at any tick of the circuit leaves every train parked.

    """
  expect_report(garden_json, "", exit_code: 0, stdout)
  expect coaster(garden_json, "check ride.json --circuit 1").stdout
    .contains("from tick 6001 to 36843")
}

test "a brake that slows a train without stopping it causes a rollback" with scenarios {
  stdout = """
    Track:       16000 mm, 4 sections, 2 trains
    Circuit:     number 3 takes 33.611 s, from tick 79299 to 112910
    Throughput:  214.2 trains an hour
    Stops:       33611 tried, 30107 safely parked, 3504 failed
    Slowest:     4.196 s to park, from tick 106171

    A stop at any tick from 87614 to 89365 fails like this one.
      coaster run ride.json --stop-at 87614
      red rolls back in the final section at tick 92712 (11011 mm, 0 mm/s)

    A stop at any tick from 104419 to 106170 fails like this one.
      coaster run ride.json --stop-at 104419
      blue rolls back in the final section at tick 109977 (11011 mm, 0 mm/s)

    UNSAFE: some emergency stops fail.

    """
  expect_report(daredevil_json, "", exit_code: 1, stdout)
  expect run_ending(daredevil_json, "--stop-at 87614")
    == (1, "FAILED: red rolls back in the final section at tick 92712 (11011 mm, 0 mm/s).")
  expect [87_613, 89_365, 89_366].map(tick => run_ending(daredevil_json, "--stop-at {tick}").0)
    == [0, 1, 0]
}

test "neighboring stops that fail in different ways get a paragraph each" with scenarios {
  stdout = """
    Track:       16000 mm, 4 sections, 2 trains
    Circuit:     number 1 takes 33.688 s, from tick 12001 to 45689
    Throughput:  213.7 trains an hour
    Stops:       33688 tried, 30184 safely parked, 3504 failed
    Slowest:     3.982 s to park, from tick 38951

    A stop at any tick from 20381 to 22131 fails like this one.
      coaster run ride.json --stop-at 20381
      red rolls back in the final section at tick 25130 (11011 mm, 0 mm/s)

    A stop at any tick from 22132 to 22132 fails like this one.
      coaster run ride.json --stop-at 22132
      red stalls in the final section at tick 24245 (11846 mm, 0 mm/s)

    A stop at any tick from 37199 to 38950 fails like this one.
      coaster run ride.json --stop-at 37199
      blue rolls back in the final section at tick 42312 (11011 mm, 0 mm/s)

    UNSAFE: some emergency stops fail.

    """
  expect_report(daredevil_json, "--circuit 1", exit_code: 1, stdout)
}

test "a failure in normal running comes with its run too" with scenarios {
  stdout = """
    Track:       19000 mm, 4 sections, 3 trains

    No stops were tried, since the ride doesn't complete circuit 3.
      coaster run ride.json --circuit 3
      green overruns final at tick 14245 (0 mm, 2245 mm/s)

    UNSAFE: the ride fails in normal running.

    """
  expect_report(weak_json, "", exit_code: 1, stdout)
}

test "a ride that fails in the circuit after the one that's checked is unsafe" with scenarios {
  stdout = """
    Track:       19000 mm, 4 sections, 2 trains
    Circuit:     number 3 takes 16.146 s, from tick 42964 to 59110
    Throughput:  445.9 trains an hour
    Stops:       16146 tried, 16146 safely parked, 0 failed
    Slowest:     5.172 s to park, from tick 50838

    With no stop pressed, the ride doesn't complete circuit 4.
      coaster run ride.json --circuit 4
      blue overruns station at tick 62268 (1000 mm, 2852 mm/s)

    UNSAFE: the ride fails in normal running.

    """
  expect_report(unsettled_json, "", exit_code: 1, stdout)
  expect run_ending(unsettled_json, "--circuit 1000")
    == (1, "FAILED: blue overruns station at tick 62268 (1000 mm, 2852 mm/s).")
}

test "a failure is named for its own circuit, however long after the checked one" with scenarios {
  stdout = """
    Track:       19000 mm, 4 sections, 2 trains
    Circuit:     number 3 takes 17.828 s, from tick 40945 to 58773
    Throughput:  403.9 trains an hour
    Stops:       17828 tried, 17828 safely parked, 0 failed
    Slowest:     5.392 s to park, from tick 57829

    With no stop pressed, the ride doesn't complete circuit 38.
      coaster run ride.json --circuit 38
      blue overruns station at tick 666569 (1000 mm, 2866 mm/s)

    UNSAFE: the ride fails in normal running.

    """
  layout = unsettled_with(speed: 687, grip: 0.33, red: 4.17, blue: 6.6)
  expect_report(layout, "", exit_code: 1, stdout)
  expect run_ending(layout, "--circuit 38")
    == (1, "FAILED: blue overruns station at tick 666569 (1000 mm, 2866 mm/s).")
  expect run_ending(layout, "--circuit 37").0 == 0
}

test "a check runs on from whichever circuit it's given" with scenarios {
  early = """
    Track:       19000 mm, 4 sections, 2 trains
    Circuit:     number 2 takes 18.536 s, from tick 24428 to 42964
    Throughput:  388.4 trains an hour
    Stops:       18536 tried, 18536 safely parked, 0 failed
    Slowest:     5.149 s to park, from tick 42151

    With no stop pressed, the ride doesn't complete circuit 4.
      coaster run ride.json --circuit 4
      blue overruns station at tick 62268 (1000 mm, 2852 mm/s)

    UNSAFE: the ride fails in normal running.

    """
  late = """
    Track:       19000 mm, 4 sections, 3 trains
    Circuit:     number 150 takes 30.764 s, from tick 4589925 to 4620689
    Throughput:  351.1 trains an hour
    Stops:       30764 tried, 30764 safely parked, 0 failed
    Slowest:     4.852 s to park, from tick 4598184
    Running on:  no failure in circuits 151 to 250, to tick 7697096
    Average:     351.1 trains an hour in those circuits
    Other stops: 7666332 tried, 7666332 safely parked, 0 failed
    Silences:    not tried; add --sensors

    SAFE: a stop at any tick of the circuit leaves every train parked.

    """
  expect_report(unsettled_json, "--circuit 2", exit_code: 1, stdout: early)
  expect_report(garden_json, "--circuit 150", exit_code: 0, stdout: late)
}

test "the average is for the circuits after the checked one" with scenarios {
  stdout = """
    Track:       19000 mm, 4 sections, 2 trains
    Circuit:     number 3 takes 19.246 s, from tick 43467 to 62713
    Throughput:  374.1 trains an hour
    Stops:       19246 tried, 19246 safely parked, 0 failed
    Slowest:     5.152 s to park, from tick 61014
    Running on:  no failure in circuits 4 to 103, to tick 1953370
    Average:     380.8 trains an hour in those circuits
    Other stops: 1934124 tried, 1934124 safely parked, 0 failed
    Silences:    not tried; add --sensors

    SAFE: a stop at any tick of the circuit leaves every train parked.

    """
  layout = unsettled_with(speed: 648, grip: 0.45, red: 5.26, blue: 6.1)
  expect_report(layout, "", exit_code: 0, stdout)
}

test "a ride that's already unsafe isn't run on" with scenarios {
  failed_stops = """
    Track:       19000 mm, 4 sections, 2 trains
    Circuit:     number 3 takes 18.615 s, from tick 42316 to 60931
    Throughput:  386.8 trains an hour
    Stops:       18615 tried, 18560 safely parked, 55 failed
    Slowest:     6.571 s to park, from tick 47199

    A stop at any tick from 47172 to 47198 fails like this one.
      coaster run ride.json --stop-at 47172
      red overruns midway at tick 51767 (12000 mm, 1045 mm/s)

    A stop at any tick from 55984 to 56011 fails like this one.
      coaster run ride.json --stop-at 55984
      blue overruns midway at tick 60927 (12000 mm, 1044 mm/s)

    UNSAFE: some emergency stops fail.

    """
  layout = unsettled_with(speed: 617, grip: 0.2, red: 5.93, blue: 4.95)
  expect_report(layout, "", exit_code: 1, stdout: failed_stops)

  circuit = each(4, Int.max_value())
  stdout = """
    Track:       19000 mm, 4 sections, 2 trains

    No stops were tried, since the ride doesn't complete circuit {circuit}.
      coaster run ride.json --circuit {circuit}
      blue overruns station at tick 62268 (1000 mm, 2852 mm/s)

    UNSAFE: the ride fails in normal running.

    """
  expect_report(unsettled_json, "--circuit {circuit}", exit_code: 1, stdout)
}
