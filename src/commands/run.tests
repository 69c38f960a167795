// The run command.
import json
import shlex
import server/scenarios
import ../layout { Name }
import ../main { expect_events, run_ending }
import ../samples { daredevil_json, garden_json, weak_json }

test "a run ends after its circuits, at rest or at a failure" with scenarios {
  expect run_ending(garden_json, "--circuit 1")
    == (0, "No failure by the end of circuit 1, at tick 36843.")
  expect run_ending(garden_json, "--silence lift.exit=9000")
    == (0, "Every train is safely parked at tick 17371.")
  expect run_ending(weak_json, "")
    == (1, "FAILED: green overruns final at tick 14245 (0 mm, 2245 mm/s).")
}

test "a run with no stop ends as its last circuit does" with scenarios {
  stdout = """
       tick  event
          0  red starts in the station section (800 mm)
          0  blue starts in the final section (18850 mm)
          0  green starts in the midway section (11850 mm)
       6001  red is released from station
       6572  red passes the end of station (1000 mm, 400 mm/s)
       8191  blue is released from final
       8921  blue passes the end of final (0 mm, 410 mm/s)
      10372  green is released from midway
      11000  blue stops in the station section (825 mm)
      11107  green passes the end of midway (12000 mm, 407 mm/s)
      11651  red is released from lift
      14189  red passes the end of lift (3700 mm, 350 mm/s)
      16217  green stops in the final section (18860 mm)
      17371  blue is released from station
      17877  blue passes the end of station (1000 mm, 400 mm/s)
      19497  green is released from final
      19519  red stops in the midway section (11856 mm)
      20200  green passes the end of final (0 mm, 395 mm/s)
      21306  red is released from midway
      22026  red passes the end of midway (12000 mm, 399 mm/s)
      22309  green stops in the station section (825 mm)
      22692  blue is released from lift
      25495  blue passes the end of lift (3700 mm, 350 mm/s)
      26458  green is released from station
      26964  green passes the end of station (1000 mm, 400 mm/s)
      27000  red stops in the final section (18861 mm)
      28177  red is released from final
      28880  red passes the end of final (0 mm, 395 mm/s)
      30344  blue is released from midway
      30947  blue passes the end of midway (12000 mm, 633 mm/s)
      30972  red stops in the station section (825 mm)
      31500  green is released from lift
      34604  green passes the end of lift (3700 mm, 350 mm/s)
      35739  blue stops in the final section (18860 mm)
      36843  red is released from station
    No failure by the end of circuit 1, at tick 36843.

    """
  expect_events(garden_json, "--circuit 1", exit_code: 0, stdout)
}

test "a run tells each event" with scenarios {
  stdout = """
       tick  event
          0  red starts in the station section (800 mm)
          0  blue starts in the final section (18850 mm)
          0  green starts in the midway section (11850 mm)
       6001  red is released from station
       6572  red passes the end of station (1000 mm, 400 mm/s)
       8191  blue is released from final
       8921  blue passes the end of final (0 mm, 410 mm/s)
      10372  green is released from midway
      11000  blue stops in the station section (825 mm)
      11107  green passes the end of midway (12000 mm, 407 mm/s)
      11651  red is released from lift
      14189  red passes the end of lift (3700 mm, 350 mm/s)
      15000  EMERGENCY STOP
      15055  green stops in the final section (18396 mm)
      17592  red stops in the midway section (11277 mm)
    Every train is safely parked at tick 17593.

    """
  expect_events(garden_json, "--stop-at 15000", exit_code: 0, stdout)
}

test "a run tells the events up to its failure" with scenarios {
  stdout = """
       tick  event
          0  red starts in the station section (800 mm)
          0  blue starts in the final section (15850 mm)
      12001  red is released from station
      12572  red passes the end of station (1000 mm, 400 mm/s)
      12573  red is released from lift
      14204  blue is released from final
      14934  blue passes the end of final (0 mm, 410 mm/s)
      17013  blue stops in the station section (825 mm)
      20202  red passes the end of lift (3700 mm, 350 mm/s)
      20203  red is released from midway
      21000  EMERGENCY STOP
      22304  red passes the end of midway (8600 mm, 1756 mm/s)
      24061  red stops in the final section (11022 mm)
    FAILED: red rolls back in the final section at tick 24062 (11022 mm, 0 mm/s).

    """
  expect_events(daredevil_json, "--stop-at 21000", exit_code: 1, stdout)
}

test "several sensors can be silenced in one run" with scenarios {
  stdout = """
       tick  event
          0  red starts in the station section (800 mm)
          0  blue starts in the final section (18850 mm)
          0  green starts in the midway section (11850 mm)
       6001  red is released from station
       6572  red passes the end of station (1000 mm, 400 mm/s)
      12840  red stops in the lift section (3213 mm)
    Every train is safely parked at tick 12841.

    """
  expect_events(
    garden_json,
    "--silence lift.exit=9000 --silence final.exit=0",
    exit_code: 0,
    stdout,
  )
}

test "a run with a silence and a stop goes on past its --circuit" with scenarios {
  stdout = """
       tick  event
          0  red starts in the station section (800 mm)
          0  blue starts in the final section (18850 mm)
          0  green starts in the midway section (11850 mm)
       6001  red is released from station
       6572  red passes the end of station (1000 mm, 400 mm/s)
       8191  blue is released from final
       8921  blue passes the end of final (0 mm, 410 mm/s)
      10372  green is released from midway
      11000  blue stops in the station section (825 mm)
      11107  green passes the end of midway (12000 mm, 407 mm/s)
      11651  red is released from lift
      14189  red passes the end of lift (3700 mm, 350 mm/s)
      16217  green stops in the final section (18860 mm)
      17371  blue is released from station
      17877  blue passes the end of station (1000 mm, 400 mm/s)
      19497  green is released from final
      19519  red stops in the midway section (11856 mm)
      20200  green passes the end of final (0 mm, 395 mm/s)
      21306  red is released from midway
      22026  red passes the end of midway (12000 mm, 399 mm/s)
      22309  green stops in the station section (825 mm)
      22692  blue is released from lift
      25495  blue passes the end of lift (3700 mm, 350 mm/s)
      26458  green is released from station
      26964  green passes the end of station (1000 mm, 400 mm/s)
      27000  red stops in the final section (18861 mm)
      28177  red is released from final
      28880  red passes the end of final (0 mm, 395 mm/s)
      30344  blue is released from midway
      30947  blue passes the end of midway (12000 mm, 633 mm/s)
      30972  red stops in the station section (825 mm)
      31500  green is released from lift
      34055  blue stops in the final section (18187 mm)
      34604  green passes the end of lift (3700 mm, 350 mm/s)
      36843  red is released from station
      37349  red passes the end of station (1000 mm, 400 mm/s)
      38969  blue is released from final
      39883  green stops in the midway section (11856 mm)
      40000  EMERGENCY STOP
      40079  red stops in the lift section (1975 mm)
      40080  blue stops in the final section (18508 mm)
    Every train is safely parked at tick 40081.

    """
  expect_events(
    garden_json,
    "--circuit 1 --silence final.arrival=34000 --stop-at 40000",
    exit_code: 0,
    stdout,
  )
}

test "a brake that's too weak is overrun when a silent sensor keeps it closed" with scenarios {
  expect run_ending(daredevil_json, "--silence final.exit=0")
    == (1, "FAILED: red overruns midway at tick 22304 (8600 mm, 1756 mm/s).")
}

test "a sensor can be silenced if its device has an equals sign in its name" with scenarios {
  layout = garden_json.replace(`"name": "lift"`, `"name": "lift v=350"`)
  expect run_ending(layout, "--silence 'lift v=350.exit=9000'")
    == (0, "Every train is safely parked at tick 17371.")
}

test "a device's name makes no difference to silencing its sensors" (word: Name) with scenarios {
  for mark in ` !"#$%&'()*+,-./:;<=>?@[\]^_{|}~`.chars {
    name = "{mark}{word}{mark}7.exit{mark}"
    layout = garden_json.replace(`"name": "lift"`, `"name": ` + json.encode(name))
    expect run_ending(layout, shlex.quote("--silence={name}.exit=9000"))
      == (0, "Every train is safely parked at tick 17371.")
  }
}
