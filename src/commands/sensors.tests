// check --sensors.
import server/scenarios
import ../main { coaster, expect_report }
import ../samples { daredevil_json, garden_json, unsettled_json, weak_json }

test "a ride is safe with --sensors if every silence parks" with scenarios {
  set_time_limit(120s)
  stdout = """
    Track:       19000 mm, 4 sections, 3 trains
    Circuit:     number 3 takes 30.764 s, from tick 67607 to 98371
    Throughput:  351.1 trains an hour
    Stops:       30764 tried, 30764 safely parked, 0 failed
    Slowest:     5.329 s to park, from tick 75866
    Running on:  no failure in circuits 4 to 103, to tick 3174777
    Average:     351.1 trains an hour in those circuits
    Other stops: 3144013 tried, 3144013 safely parked, 0 failed
    Silences:    246120 tried, 246120 safely parked, 0 failed

    SAFE: a stop or a silent sensor at any tick of the circuit leaves every train parked.

    """
  expect_report(garden_json, "--sensors", exit_code: 0, stdout)
}

test "a brake that never had to hold a train fails when a sensor falls silent" with scenarios {
  set_time_limit(120s)
  stdout = """
    Track:       19000 mm, 4 sections, 2 trains
    Circuit:     number 3 takes 18.810 s, from tick 43490 to 62300
    Throughput:  382.8 trains an hour
    Stops:       18810 tried, 18810 safely parked, 0 failed
    Slowest:     7.989 s to park, from tick 48943
    Running on:  no failure in circuits 4 to 103, to tick 1943251
    Average:     382.8 trains an hour in those circuits
    Other stops: 1924441 tried, 1924441 safely parked, 0 failed
    Silences:    150488 tried, 82086 safely parked, 68402 failed

    A train overruns midway if station.arrival falls silent.
      ticks: 43490 to 46880, 47448 to 56202, 56770 to 62299
      coaster run ride.json --silence station.arrival=43490
      red overruns midway at tick 52472 (12000 mm, 872 mm/s)

    A train overruns midway if station.exit falls silent.
      ticks: 43490 to 45096, 52758 to 54364
      coaster run ride.json --silence station.exit=43490
      red overruns midway at tick 52472 (12000 mm, 872 mm/s)

    A train overruns midway if midway.exit falls silent.
      ticks: 43997 to 48941, 53265 to 58209
      coaster run ride.json --silence midway.exit=43997
      red overruns midway at tick 52472 (12000 mm, 872 mm/s)

    A train overruns midway if final.arrival falls silent.
      ticks: 0, 43490 to 62299
      coaster run ride.json --silence final.arrival=0
      red overruns midway at tick 14578 (12000 mm, 871 mm/s)

    A train overruns midway if final.exit falls silent.
      ticks: 0, 43490 to 62299
      coaster run ride.json --silence final.exit=0
      red overruns midway at tick 14578 (12000 mm, 871 mm/s)

    UNSAFE: a silent sensor can make the ride fail.

    """
  expect_report(samples.underbraked_json, "--sensors", exit_code: 1, stdout)
}

test "a sensor has a paragraph for each way of failing" with scenarios {
  set_time_limit(120s)
  stdout = """
    Track:       24400 mm, 5 sections, 4 trains
    Circuit:     number 3 takes 44.926 s, from tick 94310 to 139236
    Throughput:  320.5 trains an hour
    Stops:       44926 tried, 44926 safely parked, 0 failed
    Slowest:     5.118 s to park, from tick 111485
    Running on:  no failure in circuits 4 to 103, to tick 4631707
    Average:     320.5 trains an hour in those circuits
    Other stops: 4586781 tried, 4586781 safely parked, 0 failed
    Silences:    449270 tried, 412721 safely parked, 36549 failed

    A train rolls back in the mid1 section if mid1.arrival falls silent.
      ticks: 94310 to 94608, 122938 to 128386, 134045 to 139235
      coaster run ride.json --silence mid1.arrival=94310
      green rolls back in the mid1 section at tick 98708 (14945 mm, 0 mm/s)

    A train stalls in the mid1 section if mid1.arrival falls silent.
      ticks: 94609 to 94818, 100364 to 105799, 128387 to 128583
      coaster run ride.json --silence mid1.arrival=94609
      green stalls in the mid1 section at tick 98708 (14958 mm, 0 mm/s)

    A train rolls back in the final section if final.arrival falls silent.
      ticks: 98708 to 103646, 110143 to 114941, 121425 to 126118, 132402 to 137311
      coaster run ride.json --silence final.arrival=98708
      green rolls back in the final section at tick 107287 (22759 mm, 0 mm/s)

    A train stalls in the final section if final.arrival falls silent.
      ticks: 103647 to 103783, 114942 to 115034, 126119 to 126187, 137312 to 137437
      coaster run ride.json --silence final.arrival=103647
      green stalls in the final section at tick 107287 (22894 mm, 0 mm/s)

    UNSAFE: a silent sensor can make the ride fail.

    """
  expect_report(samples.crowded_json, "--sensors", exit_code: 1, stdout)
}

test "a silence may fail only at start-up" with scenarios {
  set_time_limit(120s)
  stdout = """
    Track:       24400 mm, 5 sections, 3 trains
    Circuit:     number 3 takes 21.584 s, from tick 42307 to 63891
    Throughput:  500.4 trains an hour
    Stops:       21584 tried, 21584 safely parked, 0 failed
    Slowest:     5.481 s to park, from tick 43076
    Running on:  no failure in circuits 4 to 103, to tick 2287449
    Average:     485.7 trains an hour in those circuits
    Other stops: 2265865 tried, 2265865 safely parked, 0 failed
    Silences:    215850 tried, 215848 safely parked, 2 failed

    A train stalls in the final section if mid0.arrival falls silent.
      ticks: 0
      coaster run ride.json --silence mid0.arrival=0
      green stalls in the final section at tick 10811 (22902 mm, 0 mm/s)

    A train stalls in the final section if mid0.exit falls silent.
      ticks: 0
      coaster run ride.json --silence mid0.exit=0
      green stalls in the final section at tick 10811 (22902 mm, 0 mm/s)

    UNSAFE: a silent sensor can make the ride fail.

    """
  expect_report(samples.hasty_json, "--sensors", exit_code: 1, stdout)
}

test "sensors come in the layout's order, and their names are quoted" with scenarios {
  set_time_limit(120s)
  stdout = """
    Track:       19000 mm, 4 sections, 2 trains
    Circuit:     number 2 takes 18.821 s, from tick 24669 to 43490
    Throughput:  382.6 trains an hour
    Stops:       18821 tried, 18821 safely parked, 0 failed
    Slowest:     8.061 s to park, from tick 39403
    Running on:  no failure in circuits 3 to 102, to tick 1924441
    Average:     382.8 trains an hour in those circuits
    Other stops: 1905620 tried, 1905620 safely parked, 0 failed
    Silences:    150576 tried, 82141 safely parked, 68435 failed

    A train overruns -trim if -trim.exit falls silent.
      ticks: 25176 to 30120, 34457 to 39401
      coaster run ride.json --silence=-trim.exit=25176
      red overruns -trim at tick 33651 (4500 mm, 871 mm/s)

    A train overruns -trim if last brake.arrival falls silent.
      ticks: 0, 24669 to 43489
      coaster run ride.json --silence 'last brake.arrival'=0
      red overruns -trim at tick 14578 (4500 mm, 871 mm/s)

    A train overruns -trim if last brake.exit falls silent.
      ticks: 0, 24669 to 43489
      coaster run ride.json --silence 'last brake.exit'=0
      red overruns -trim at tick 14578 (4500 mm, 871 mm/s)

    A train overruns -trim if station.arrival falls silent.
      ticks: 24669 to 28072, 28640 to 37392, 37960 to 43489
      coaster run ride.json --silence station.arrival=24669
      red overruns -trim at tick 33651 (4500 mm, 871 mm/s)

    A train overruns -trim if station.exit falls silent.
      ticks: 24669 to 26275, 33950 to 35556
      coaster run ride.json --silence station.exit=24669
      red overruns -trim at tick 33651 (4500 mm, 871 mm/s)

    UNSAFE: a silent sensor can make the ride fail.

    """
  expect_report(samples.shifted_json, "--circuit 2 --sensors", exit_code: 1, stdout)
}

test "tick 0 shares a range with a circuit that starts at tick 1" with scenarios {
  set_time_limit(120s)
  stdout = """
    Track:       18500 mm, 4 sections, 1 train
    Circuit:     number 1 takes 11.608 s, from tick 1 to 11609
    Throughput:  310.1 trains an hour
    Stops:       11608 tried, 11608 safely parked, 0 failed
    Slowest:     3.642 s to park, from tick 5245
    Running on:  no failure in circuits 2 to 101, to tick 1171710
    Average:     310.3 trains an hour in those circuits
    Other stops: 1160102 tried, 1160102 safely parked, 0 failed
    Silences:    92872 tried, 74111 safely parked, 18761 failed

    A train overruns lift if lift.exit falls silent.
      ticks: 1 to 566
      coaster run ride.json --silence lift.exit=1
      red overruns lift at tick 5827 (4200 mm, 269 mm/s)

    A train overruns lift if mid0.arrival falls silent.
      ticks: 0 to 11608
      coaster run ride.json --silence mid0.arrival=0
      red overruns lift at tick 5827 (4200 mm, 269 mm/s)

    A train overruns lift if mid0.exit falls silent.
      ticks: 0 to 566, 5590 to 11608
      coaster run ride.json --silence mid0.exit=0
      red overruns lift at tick 5827 (4200 mm, 269 mm/s)

    UNSAFE: a silent sensor can make the ride fail.

    """
  expect_report(samples.lone_json, "--circuit 1 --sensors", exit_code: 1, stdout)
}

test "silences are tried once every other stop parks" with scenarios {
  set_time_limit(120s)
  stdout = """
    Track:       11000 mm, 4 sections, 2 trains
    Circuit:     number 3 takes 21.631 s, from tick 42540 to 64171
    Throughput:  332.9 trains an hour
    Stops:       21631 tried, 21631 safely parked, 0 failed
    Slowest:     3.744 s to park, from tick 48397
    Running on:  no failure in circuits 4 to 103, to tick 2227171
    Average:     332.9 trains an hour in those circuits
    Other stops: 2205540 tried, 2205540 safely parked, 0 failed
    Silences:    173056 tried, 173056 safely parked, 0 failed

    SAFE: a stop or a silent sensor at any tick of the circuit leaves every train parked.

    """
  layout = samples.slipping_json.replace(`"grip": 0.055`, `"grip": 0.8`)
  expect_report(layout, "--sensors", exit_code: 0, stdout)
}

test "no silence is tried on a ride that's already unsafe" with scenarios {
  layout = each(daredevil_json, unsettled_json, weak_json[..])
  checked = coaster(layout, "check ride.json --sensors")
  expect checked.exit_code == 1 and checked == coaster(layout, "check ride.json")
}

test "no silence is tried if a stop in a later circuit fails" with scenarios {
  stdout = """
    Track:       613 mm, 2 sections, 1 train
    Circuit:     number 3 takes 1.708 s, from tick 3421 to 5129
    Throughput:  2107.7 trains an hour
    Stops:       1708 tried, 1708 safely parked, 0 failed
    Slowest:     3.695 s to park, from tick 3812
    Running on:  no failure in circuits 4 to 103, to tick 175929
    Average:     2107.7 trains an hour in those circuits
    Other stops: 174221 tried, 174121 safely parked, 100 failed

    The earliest stop that fails is in circuit 4.
      coaster run ride.json --stop-at 6836
      red overruns station at tick 6844 (138 mm, 13 mm/s)

    UNSAFE: some emergency stops fail.

    """
  expect_report(samples.tiny_json, "--sensors", exit_code: 1, stdout)
}
