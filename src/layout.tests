import ./samples { garden, garden_json }

fn refusal_of(source: Str) -> Text {
  _ = Layout.parse(source) catch e { return e.reason }
  "accepted"
}

fn refusal(change: fn(edit Layout)) -> Text {
  var layout = garden()
  change(edit layout)
  refusal_of(json.encode(layout))
}

test "the sample is read" {
  layout = garden()
  expect layout.lap() == 19_000 and layout.longest_train() == 600
  expect layout.trains[1].loading == 6.5
  expect [0, 1, 2, 3].map(i => layout.section_start(i)) == [0, 1000, 3700, 12_000]
}

test "heights that aren't a circuit are refused" {
  expect refusal(it => it.heights.clear()) == "heights must run from distance 0 to the lap's end"
  expect refusal(it => it.heights[0].0 = 1) == "heights must run from distance 0 to the lap's end"
  expect refusal(it => it.heights[1].0 = 0)
    == "heights must be in order of distance, but 0 follows 0"
  expect refusal(it => it.heights[1].1 = 1150) == "accepted"
  expect refusal(it => it.heights[1].1 = 1151)
    == "the track from 0 to 1000 is steeper than vertical"
  expect refusal(it => it.heights[0].1 = 151) == "the lap must end at its starting height"
}

test "devices that can't be built are refused" {
  expect refusal(it => it.devices.truncate(1)) == "there must be 2 to 32 devices"
  expect refusal(it => it.devices[0].kind = :brake) == "there must be exactly one station"
  expect refusal(it => it.devices[2].kind = :station) == "there must be exactly one station"
  expect refusal(it => it.devices[2].name = "lift") == "two devices are named lift"
  expect refusal(it => it.devices[1].sensor = 3700) == "lift must have from <= sensor < to"
  expect refusal(it => it.devices[3].to = 19_001) == "final runs past the end of the lap"
  expect refusal(it => it.devices[1].from = 999) == "lift begins before the device above it ends"
  expect refusal(it => it.devices[1].grip = 1) == "lift is a lift, so it has no grip"
  expect refusal(it => it.devices[2].grip = 0) == "midway needs a grip"
}

test "trains that don't fit are refused" {
  expect refusal(it => it.trains.clear()) == "there must be 1 to 8 trains"
  expect refusal(it => it.trains[1].name = "red") == "two trains are named red"
  expect refusal(it => it.devices.truncate(3))
    == "there must be more devices than trains, or none can move"
  expect refusal(it => it.trains[2].length = 800) == "accepted"
  expect refusal(it => it.trains[2].length = 801)
    == "station's sensor is 800 mm into its section, too near for a train of 801 mm"
}

test "a bad value or a misspelled field is pointed out" {
  expect refusal_of(garden_json.replace("450", "49")) == `"trains[2].length": must be 50 to 5000`
  expect refusal_of(garden_json.replace("grip", "grab"))
    == `"devices[0]": line 9: the name at column 96 isn't allowed here`
  expect refusal_of(garden_json.replace("red", each(" ", `a\nb`, `\u001b`)))
    == `"trains[0].name": can't be blank or have control characters`
}

test "a damaged file is read or refused, with no panic" (position: u16, byte: u8) {
  var source = copy garden_json.bytes
  source[Int(position) % source.size] = byte
  _ = refusal_of(source.utf8_lossy())
}

test "trains are taken off in the layout's order, however they're named" {
  var layout = garden()
  expect layout.take_off([]) == [] and layout == garden()
  expect layout.take_off(["green", "red", "green"]) == ["red", "green"]
  expect layout == Layout { ..garden(), trains: [garden().trains[1]] }
}

fn refusal_without(names: [Text]) -> Text {
  var layout = garden()
  _ = layout.take_off(names) catch e { return e.reason }
  "accepted"
}

test "a train that's taken off has to be named exactly, and can't be the last" {
  name = each("Red", "re", "red ", "red,blue", "lift", "")
  expect refusal_without(["blue", name, "gold"]) == "no train is named {name}"
  expect refusal_without(["red", "red", "red"]) == "accepted"
  expect refusal_without(["green", "red", "blue"]) == "at least one train must remain"
  expect refusal_without(["green", "red", "blue", name]) == "no train is named {name}"
}

test "a layout is still valid with trains taken off" (seed: u64) {
  var layout = samples.odd_layout(seed)
  kept = layout.trains[Int(seed % u64(layout.trains.size))]
  _ = layout.take_off(layout.trains.filter(train => train != kept).map(train => "{train.name}"))
  expect layout.trains == [kept] and refusal_of(json.encode(layout)) == "accepted"
}
