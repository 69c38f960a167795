// Bad input, which exits with 2 and prints nothing but its reason.
import server/scenarios { CommandResult }
import ../main { coaster }
import ../samples { brisk_json, daredevil_json, garden_json }

fn expect_refusal(layout: Str, arguments: Str, message: Str) {
  expect coaster(layout, arguments)
    == CommandResult { exit_code: 2, stderr: "coaster: {message}\n" }
}

test "a layout that's missing or can't be built is refused" with scenarios {
  expect_refusal(garden_json, "run x", `"x": no such file or folder`)
  expect_refusal(
    garden_json.replace("[3400, 1200]", "[1400, 1200]"),
    "{each("check", "run")} ride.json",
    "ride.json: the track from 1000 to 1400 is steeper than vertical",
  )
}

test "a silence needs a known sensor and a tick" with scenarios {
  expect_refusal(
    garden_json,
    "run ride.json --silence lift=5",
    "no sensor is named lift: write DEVICE.arrival or DEVICE.exit",
  )
  expect_refusal(
    garden_json,
    "run ride.json --silence lift.top=9000",
    "no sensor is named lift.top: write DEVICE.arrival or DEVICE.exit",
  )
  for ending in ["", "=", "=-1", "=1.5", "=72057594037927937"] {
    expect_refusal(
      garden_json,
      "run ride.json --silence lift.exit{ending}",
      "lift.exit{ending} doesn't end in a tick: write SENSOR=TICK",
    )
  }
}

test "a run refuses a bad option" with scenarios {
  for options in ["--circuit 0", "--stop-at=-1", "--silence lift.exit", "--sensors"] {
    expect coaster(garden_json, "run ride.json {options}").exit_code == 2
  }
}

test "a run can't leave off an unknown train, or all of them" with scenarios {
  expect_refusal(garden_json, "run ride.json --without Red", "no train is named Red")
  expect_refusal(garden_json, "run ride.json --without ''", "no train is named ")
  expect_refusal(
    daredevil_json,
    "run ride.json --without blue --without red",
    "at least one train must remain",
  )
}

test "a check can't leave off an unknown train, or all of them" with scenarios {
  expect_refusal(
    brisk_json,
    "check ride.json --without red --without Green",
    "no train is named Green",
  )
  expect_refusal(
    brisk_json,
    "check ride.json --without green --without red --without blue",
    "at least one train must remain",
  )
}

test "a layout has to be valid with all its trains" with scenarios {
  expect_refusal(
    brisk_json.replace(`"length": 336`, `"length": 2000`),
    "{each("check", "run")} ride.json --without {each("green", "gold")}",
    "ride.json: station's sensor is 865 mm into its section, too near for a train of 2000 mm",
  )
}
