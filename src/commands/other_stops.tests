// The stops that check tries outside the checked circuit.
import server/scenarios
import ../main { expect_report }
import ../samples { unsettled_json }

test "a stop before the first dispatch can make a ride unsafe" with scenarios {
  stdout = """
    Track:       11000 mm, 4 sections, 2 trains
    Circuit:     number 3 takes 21.630 s, from tick 42540 to 64170
    Throughput:  332.9 trains an hour
    Stops:       21630 tried, 21630 safely parked, 0 failed
    Slowest:     3.643 s to park, from tick 48397
    Running on:  no failure in circuits 4 to 103, to tick 2227170
    Average:     332.9 trains an hour in those circuits
    Other stops: 2205540 tried, 2202031 safely parked, 3509 failed

    The earliest stop that fails is before circuit 1.
      coaster run ride.json --stop-at 0
      blue overruns final at tick 4515 (0 mm, 221 mm/s)

    UNSAFE: some emergency stops fail.

    """
  expect_report(samples.slipping_json, "", exit_code: 1, stdout)
}

test "a failing stop is another stop only if it's outside the checked circuit" with scenarios {
  outside = """
    Track:       19000 mm, 4 sections, 2 trains
    Circuit:     number 3 takes 18.536 s, from tick 42152 to 60688
    Throughput:  388.4 trains an hour
    Stops:       18536 tried, 18536 safely parked, 0 failed
    Slowest:     5.976 s to park, from tick 54971
    Running on:  no failure in circuits 4 to 103, to tick 1914306
    Average:     388.4 trains an hour in those circuits
    Other stops: 1895770 tried, 1895766 safely parked, 4 failed

    The earliest stop that fails is in circuit 1.
      coaster run ride.json --stop-at 8345
      red overruns midway at tick 11671 (12000 mm, 26 mm/s)

    UNSAFE: some emergency stops fail.

    """
  inside = """
    Track:       19000 mm, 4 sections, 2 trains
    Circuit:     number 1 takes 18.615 s, from tick 5001 to 23616
    Throughput:  386.8 trains an hour
    Stops:       18615 tried, 18611 safely parked, 4 failed
    Slowest:     5.279 s to park, from tick 20546

    A stop at any tick from 8345 to 8348 fails like this one.
      coaster run ride.json --stop-at 8345
      red overruns midway at tick 11671 (12000 mm, 26 mm/s)

    UNSAFE: some emergency stops fail.

    """
  layout = unsettled_json.replace(`"speed": 600`, `"speed": 1010`)
  expect_report(layout, each("", "--sensors"), exit_code: 1, stdout: outside)
  expect_report(layout, "--circuit 1", exit_code: 1, stdout: inside)
}

test "the earliest stop that fails may be many circuits on" with scenarios {
  stdout = """
    Track:       18500 mm, 4 sections, 1 train
    Circuit:     number 3 takes 16.673 s, from tick 34005 to 50678
    Throughput:  215.9 trains an hour
    Stops:       16673 tried, 16673 safely parked, 0 failed
    Slowest:     5.968 s to park, from tick 45857
    Running on:  no failure in circuits 4 to 103, to tick 1718030
    Average:     215.9 trains an hour in those circuits
    Other stops: 1701357 tried, 1701345 safely parked, 12 failed

    The earliest stop that fails is in circuit 34.
      coaster run ride.json --stop-at 562735
      t0 stalls in the final section at tick 567941 (14222 mm, 0 mm/s)

    UNSAFE: some emergency stops fail.

    """
  expect_report(samples.drifting_json, "", exit_code: 1, stdout)
}

test "the other stops follow whichever circuit is checked" with scenarios {
  stdout = """
    Track:       24400 mm, 5 sections, 2 trains
    Circuit:     number 1 takes 20.246 s, from tick 2382 to 22628
    Throughput:  355.6 trains an hour
    Stops:       20246 tried, 20246 safely parked, 0 failed
    Slowest:     6.449 s to park, from tick 15174
    Running on:  no failure in circuits 2 to 101, to tick 2046788
    Average:     355.7 trains an hour in those circuits
    Other stops: 2026542 tried, 2026517 safely parked, 25 failed

    The earliest stop that fails is in circuit 2.
      coaster run ride.json --stop-at 35414
      t0 rolls back in the final section at tick 42114 (22577 mm, 0 mm/s)

    UNSAFE: some emergency stops fail.

    """
  expect_report(samples.marginal_json, "--circuit 1", exit_code: 1, stdout)
}
