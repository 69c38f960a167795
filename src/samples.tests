// Layouts that several modules' tests share.
import random
import ./layout { Layout, Ratio, Seconds }

pub const garden_json: Str = embed "../layouts/garden.json"
pub const daredevil_json: Str = embed "../layouts/daredevil.json"

pub fn garden() -> Layout { Layout.parse(garden_json) }

// The garden as another builder might have made it. Some are safe, and the rest fail in every way.
pub fn altered_garden(seed: u64) -> Layout {
  var rng = random.new(seed), layout = garden()
  for i in 4..layout.heights.size - 2 { layout.heights[i].1 += rng.below(130) }
  if rng.below(4) == 0 { _ = layout.devices.remove(2) }
  if rng.below(4) == 0 { layout.devices[0].to -= 150 }
  layout.devices[1].to += rng.below(300) - 200
  for edit device in layout.devices {
    device.speed = 300 + rng.below(500)
    if device.kind == :brake { device.grip = Ratio.units(2000 + rng.below(8000)) }
  }

  layout.trains.truncate(1 + rng.below(layout.devices.size - 1))
  for edit train in layout.trains {
    train.length = 50 + rng.below(751)
    train.loading = Seconds.units(rng.below(2000))
  }

  layout.friction = Ratio.units(rng.below(250))
  layout.validate()
  layout
}
