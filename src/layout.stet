// The builder's description of a coaster, and the checks that it describes one that can be built.
// Whether it's safe is for the simulation to find out.
import json { Json }
import ./slopes { Point }
import ./units { Distance, TrainLength }

// The state of a ride has a fixed size, so that it's cheap to copy.
pub const max_sections = 32
pub const max_trains = 8

pub type Name = Text where is_name(it), "can't be blank or have control characters"
pub type Kind = station | lift | brake

type MmPerSecond = Int where 10 <= it <= 5000
pub type Ratio = Decimal(4)
type Grip = Ratio where 0 <= it <= 10
type Resistance = Ratio where 0 <= it <= 1
pub type Seconds = Decimal(3)
type LoadingTime = Seconds where 0 <= it <= 3600

// Something that can stop a train. Each one ends a section, which begins where the last one ends.
pub data Device {
  name: Name,
  kind: Kind,
  from: Distance,
  sensor: Distance,  // The arrival sensor, where a train waits. The exit sensor is at `to`.
  to: Distance,
  speed: MmPerSecond,
  grip: Grip = 0,  // In g, on a train that's wholly inside it.
}

pub data Stock { name: Name, length: TrainLength, loading: LoadingTime }

pub data Layout {
  heights: List<Point>,
  devices: List<Device>,
  trains: List<Stock>,
  friction: Resistance = 0.015,  // Rolling resistance, in g.
  drag: Resistance = 0.01,       // Air resistance at 1 m/s, in m/s².
}

pub Layout is Json

pub data Invalid { reason: Text }

pub fn Layout.parse(source: [u8]) -> Layout {
  layout = json.decode_strict<Layout>(source) catch e { fail Invalid { reason: "{e}" } }
  layout.validate()
  layout
}

pub fn Layout.validate(self) {
  @check_heights()
  @check_counts()
  check_unique(@devices.map(device => device.name), "devices")
  check_unique(@trains.map(train => train.name), "trains")
  for i in 0..@devices.size { @check_device(i) }
  for i in 0..@devices.size { @check_room(i) }
}

// Deletes the named trains, and returns their names in the layout's order.
pub fn Layout.take_off(edit self, names: [Text]) -> List<Name> {
  spec before = old @trains
  spec kept = before.filter(train => not names.has(train.name))
  spec are_known = every name in names { before.any(train => train.name == name) }
  claim succeeds == (are_known and kept.size > 0)

  // The others stay as they were, in order, and so does the rest of the layout.
  claim if succeeds { identical(self, Layout { ..old self, trains: kept }) }

  // No train goes missing unless it's reported, and none that's reported is still on the track.
  claim if succeeds {
    before.all(train => result.has(train.name) != @trains.has(train))
  }

  for name in names {
    demand(@trains.any(train => train.name == name), "no train is named {name}")
  }

  left_off = @trains.map(train => train.name).filter(name => names.has(name))
  @trains.retain(train => not names.has(train.name))
  demand(not @trains.is_empty(), "at least one train must remain")
  left_off
}

pub fn Layout.lap(self) -> Distance { @heights[@heights.size - 1].0 }

pub fn Layout.longest_train(self) -> TrainLength {
  longest = @trains.max_by(train => train.length) else panic("a layout has a train")
  longest.length
}

// The first device's section begins on the lap before, so its start is 0 or less.
pub fn Layout.section_start(self, device: Int) -> Int {
  if device == 0 { @devices[@devices.size - 1].to - @lap() } else { @devices[device - 1].to }
}

fn Layout.check_heights(self) {
  demand(
    @heights.size >= 2 and @heights[0].0 == 0,
    "heights must run from distance 0 to the lap's end",
  )
  for i in 1..@heights.size {
    (from, from_height) = @heights[i - 1]
    (to, to_height) = @heights[i]
    demand(from < to, "heights must be in order of distance, but {to} follows {from}")
    demand(
      (to_height - from_height).abs() <= to - from,
      "the track from {from} to {to} is steeper than vertical",
    )
  }

  demand(@heights[0].1 == @heights[@heights.size - 1].1, "the lap must end at its starting height")
}

fn Layout.check_counts(self) {
  demand(2 <= @devices.size <= max_sections, "there must be 2 to {max_sections} devices")
  demand(
    @devices.count(device => device.kind == :station) == 1,
    "there must be exactly one station",
  )
  demand(1 <= @trains.size <= max_trains, "there must be 1 to {max_trains} trains")
  demand(@trains.size < @devices.size, "there must be more devices than trains, or none can move")
}

fn Layout.check_device(self, i: Int) {
  Device { name, kind, from, sensor, to, grip, .. } = @devices[i]
  demand(from <= sensor < to, "{name} must have from <= sensor < to")
  demand(to <= @lap(), "{name} runs past the end of the lap")
  demand(i == 0 or @devices[i - 1].to <= from, "{name} begins before the device above it ends")
  match kind {
    :lift => demand(grip == 0, "{name} is a lift, so it has no grip")
    :station | :brake => demand(grip > 0, "{name} needs a grip")
  }
}

// A waiting train that hung back into the last section would keep that one blocked too.
fn Layout.check_room(self, i: Int) {
  room = @devices[i].sensor - @section_start(i)
  demand(
    room >= @longest_train(),
    "{@devices[i].name}'s sensor is {room} mm into its section, too near for a train of {@longest_train()} mm",
  )
}

fn check_unique(names: [Name], things: Str) {
  for i, name in names {
    demand(not names[..i].has(name), "two {things} are named {name}")
  }
}

fn demand(holds: Bool, reason: Str) {
  if not holds { fail Invalid { reason } }
}

fn is_name(text: Str) -> Bool {
  not text.is_blank() and not text.chars.any(c => c.is_unsafe_to_print())
}
