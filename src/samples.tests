// The tests' layouts: first those in files, and then those that are generated.
import random { Rng }
import ./controller { Commands }
import ./course { Course }
import ./layout { Device, Kind, Layout, Ratio, Seconds, Stock }
import ./replay { Script }
import ./train { Train }
import ./units

// Three trains in four sections. It's SAFE, even with --sensors.
pub const garden_json: Str = embed "../layouts/garden.json"

// A stop can slow a train without catching it, and it then rolls back.
pub const daredevil_json: Str = embed "../layouts/daredevil.json"

// Every stop in circuit 3 parks, but the ride fails in circuit 4 with no stop pressed.
pub const unsettled_json: Str = embed "../layouts/unsettled.json"

// It's SAFE, but a silence makes a train wait on a brake that's too weak to hold it.
pub const underbraked_json: Str = embed "../layouts/underbraked.json"

// Eight trains on 250 m, with room for them to be planned ahead. Some stops fail.
pub const club_json: Str = embed "../layouts/club.json"

// The final brake can't hold the train that starts on it, so stops fail before circuit 1.
pub const slipping_json: Str = embed "../test/layouts/slipping.json"

// One train on 613 mm. Stops fail only from circuit 4 on.
pub const tiny_json: Str = embed "../test/layouts/tiny.json"

// One train whose laps differ slightly. No stop fails until circuit 34.
pub const drifting_json: Str = embed "../test/layouts/drifting.json"

// Every stop in circuit 1 parks, but not every stop in circuit 2.
pub const marginal_json: Str = embed "../test/layouts/marginal.json"

// Four trains in five sections. It's SAFE, but a silence can make one roll back or stall.
pub const crowded_json: Str = embed "../test/layouts/crowded.json"

// It's SAFE, and the only silences that fail are at start-up.
pub const hasty_json: Str = embed "../test/layouts/hasty.json"

// The underbraked ride, with the station listed third and names that a printed run has to quote.
pub const shifted_json: Str = embed "../test/layouts/shifted.json"

// One train with no loading time, so that circuit 1 starts at tick 1.
pub const lone_json: Str = embed "../test/layouts/lone.json"

// For leaving off the last of three trains, which changes the counts and the throughput.
pub const brisk_json: Str = embed "../test/layouts/brisk.json"

// For leaving off the first of three trains. With all of them, one rolls back on a hill.
pub const low_json: Str = embed "../test/layouts/low.json"

// For leaving off two of three trains, one with a space in its name.
pub const tall_json: Str = embed "../test/layouts/tall.json"

// For leaving off the middle one of three trains, along with --circuit and --sensors.
pub const steady_json: Str = embed "../test/layouts/steady.json"

// For leaving off trains with awkward names: "-spare", and "Red" beside "red".
pub const spare_json: Str = embed "../test/layouts/spare.json"

// The garden with brakes so weak that a train overruns one in circuit 1.
pub const weak_json: Text = garden_json.replace(`"grip": 0.8`, `"grip": 0.1`)

pub fn garden() -> Layout { Layout.parse(garden_json) }

// The garden as another builder might have made it. Some are safe, and the rest fail in every way.
pub fn altered_garden(seed: u64) -> Layout {
  var rng = random.new(seed), layout = garden()
  for i in 4..layout.heights.size - 2 { layout.heights[i].1 += rng.below(130) }
  if rng.below(4) == 0 { _ = layout.devices.remove(2) }
  if rng.below(4) == 0 { layout.devices[0].to -= 150 }
  layout.devices[1].to += rng.below(300) - 200
  for edit device in layout.devices {
    device.speed = 300 + rng.below(500)
    if device.kind == :brake { device.grip = Ratio.units(2000 + rng.below(8000)) }
  }

  layout.trains.truncate(1 + rng.below(layout.devices.size - 1))
  for edit train in layout.trains {
    train.length = 50 + rng.below(751)
    train.loading = Seconds.units(rng.below(2000))
  }

  layout.friction = Ratio.units(rng.below(250))
  layout.validate()
  layout
}

// Many of these get through a circuit or a few, and then fail as the trains' spacing changes.
pub fn unsettled_layout(seed: u64) -> Layout {
  var rng = random.new(seed), layout = Layout.parse(unsettled_json)
  layout.devices[1].speed = 550 + rng.below(150)
  layout.devices[2].grip = Ratio.units(2500 + rng.below(1500))
  for edit train in layout.trains { train.loading += Seconds.units(rng.below(2000) - 1000) }
  layout
}

// A lap of about a meter and two seconds, so that a test can step every stop in 100 circuits.
pub fn short_layout(seed: u64) -> Layout {
  var rng = random.new(seed)
  (top, slope) = (90 + rng.below(40), 20 + rng.below(20))
  var layout = Layout {
    heights: [(0, 0), (200, 0), (500, top), (750, slope), (1000, 0)],
    devices: [
      Device {
        name: "station",
        kind: :station,
        from: 0,
        sensor: 150,
        to: 200,
        speed: 400,
        grip: 3,
      },
      Device { name: "lift", kind: :lift, from: 200, sensor: 400, to: 500, speed: 400 },
      Device { name: "brake", kind: :brake, from: 750, sensor: 950, to: 1000, speed: 400, grip: 3 },
    ],
    trains: List.filled_by(1 + rng.below(2), i => Stock {
      name: "train {i}",
      length: 50 + rng.below(30),
      loading: Seconds.units(rng.below(300)),
    }),
    friction: 0.03,
  }

  for edit device in layout.devices { device.speed += rng.below(400) }
  layout.validate()
  layout
}

// Usually a number from `low` up to `high`, and now and then one of the extremes.
fn usually(edit rng: Rng, low: Int, high: Int, extremes: [Int]) -> Int {
  if rng.below(8) == 0 { extremes[rng.below(extremes.size)] } else { low + rng.below(high - low) }
}

// Adds a straight that gets as near to `height` as it can.
fn Layout.extend(edit self, run: Int, height: Int) {
  (distance, from) = @heights[@heights.size - 1]
  @heights.push((distance + run, height.clamp(max(from - run, 0), from + run)))
}

// A track that winds down from each lift, with devices that may touch, be tiny or be very strong.
pub fn odd_layout(seed: u64, most_devices: Int = 6) -> Layout {
  var rng = random.new(seed), layout = Layout { heights: [(0, 0)], devices: [], trains: [] }
  (count, longest) = (2 + rng.below(most_devices - 1), 50 + rng.below(500))
  var level = 0
  for i in 0..count {
    kind: Kind = if i == 0 { :station } else if level < 400 { :lift } else { :brake }
    start = layout.lap()
    for _ in 0..if level > 0 { rng.below(3) } else { 0 } {
      layout.extend(usually(edit rng, 200, 900, [1, 7]), level - 100 - rng.below(400))
      level = max(level - 20 - rng.below(120), 0)
      layout.extend(usually(edit rng, 200, 900, [1, 7]), level)
    }

    from = layout.lap()
    run = if kind == :lift { 1200 + rng.below(600) } else { usually(edit rng, 500, 1200, [40]) }
    to = max(from + run, start + longest + 30)
    level = match kind {
      :station => 0
      :lift => 700 + rng.below(400)
      :brake => level - run / 8
    }

    if kind == :lift { layout.extend(run - usually(edit rng, 1, 30, [400]), level) }
    layout.extend(to - layout.lap(), level)
    layout.devices.push(Device {
      name: "device {i}",
      kind,
      from,
      sensor: max(to - usually(edit rng, 30, 300, [1, 2000]), max(from, start + longest)),
      to,
      speed: usually(edit rng, 300, 900, [100, 2000]),
      grip: Ratio.units(if kind == :lift { 0 } else { usually(edit rng, 4000, 15_000, [100_000]) }),
    })
  }

  layout.extend(layout.heights[layout.heights.size - 1].1 + 1 + rng.below(500), 0)
  for i in 0..1 + rng.below(min(count - 1, 8)) {
    loading = Seconds.units(usually(edit rng, 0, 3000, [0, 1]))
    layout.trains.push(Stock { name: "train {i}", length: 50 + rng.below(longest - 49), loading })
  }

  layout.friction = Ratio.units(usually(edit rng, 0, 300, [0, 1]))
  layout.drag = Ratio.units(usually(edit rng, 0, 300, [0, 2000, 10_000]))
  layout.validate()
  layout
}

// A train anywhere on the course, which is often still, creeping or at a device's own speed.
pub fn any_train(edit rng: Rng, course: Course) -> Train {
  section = rng.below(course.blocks.size)
  (block, behind) = (course.blocks[section], course.blocks[course.previous(section)])
  speeds = [0, block.speed, behind.speed, rng.below(1 << (12 + rng.below(17))), rng.below(1 << 26)]
  Train {
    section: u8(section),
    nose: rng.below(units.from_mm(block.length)),
    speed: i32(speeds[rng.below(speeds.size)]),
    is_released: rng.below(2) == 0,
  }
}

pub fn any_commands(edit rng: Rng) -> Commands {
  Commands { receive: u32(rng.below(1 << 32)), release: u32(rng.below(1 << 32)) }
}

// An odd layout with room for its trains to be planned ahead, which gets through three circuits.
pub fn roomy_layout(seed: u64) -> Layout {
  var rng = random.new(seed)
  for _ in 0..1000 {
    layout = odd_layout(u64(rng.below(1 << 32)), most_devices: 12)
    if layout.trains.size == 1 or 2 * layout.trains.size >= layout.devices.size { continue }
    if replay.play(Course.new(layout), Script { circuits: 3 }, (_, _) => {}) is none {
      return layout
    }
  }

  panic("no ride gets through three circuits")
}

// From `low` to `high`, as often small as large, and now and then one of those two.
fn any_size(edit rng: Rng, low: Int, high: Int) -> Int {
  if rng.below(6) == 0 { return [low, high][rng.below(2)] }
  min(low + rng.below(2 << rng.below((high - low).bit_width() + 1)), high)
}

// Anything that a builder is allowed to describe, though few would get a train around: cliffs,
// jagged track, long level runs, and the extremes of length, grip, speed, friction and drag.
pub fn wild_layout(seed: u64) -> Layout {
  var rng = random.new(seed)
  (base, length) = (rng.below(10_001), any_size(edit rng, 50, 5000))
  var layout = Layout {
    heights: [(0, base)],
    devices: [],
    trains: [Stock { name: "train", length, loading: 0 }],
    friction: Ratio.units(any_size(edit rng, 0, 10_000)),
    drag: Ratio.units(any_size(edit rng, 0, 10_000)),
  }

  for i in 0..2 + rng.below(3) {
    start = layout.lap()
    to = start + length + any_size(edit rng, 1, 30_000)
    (longest_run, steepest) = (any_size(edit rng, 1, 30_000), any_size(edit rng, 0, 1000))
    while layout.lap() < to {
      run = min(1 + rng.below(longest_run), to - layout.lap())
      climb = (run * (rng.below(2 * steepest + 1) - steepest) + rng.below(1000)).floor_div(1000)
      layout.extend(run, min(layout.heights[layout.heights.size - 1].1 + climb, 10_000))
    }

    kind: Kind = if i == 0 { :station } else if rng.below(2) == 0 { :lift } else { :brake }
    from = to - any_size(edit rng, 1, to - start)
    layout.devices.push(Device {
      name: "device {i}",
      kind,
      from,
      sensor: to - any_size(edit rng, 1, to - max(from, start + length)),
      to,
      speed: any_size(edit rng, 10, 5000),
      grip: Ratio.units(if kind == :lift { 0 } else { any_size(edit rng, 1, 100_000) }),
    })
  }

  layout.extend((layout.heights[layout.heights.size - 1].1 - base).abs() + 1, base)
  layout.validate()
  layout
}

pub fn odd_or_wild_layout(seed: u64) -> Layout {
  if each(false, true) { wild_layout(seed) } else { odd_layout(seed) }
}
