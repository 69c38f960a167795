// A layout in the form that the simulation reads: everything about a ride that never changes.
import ./controller { Plan }
import ./layout { Kind, Layout, Name, Ratio, Stock }
import ./sections { Section }
import ./slopes { SlopeTable }
import ./train { sticking_speed }
import ./units { Distance, Fixed, Share, TrainLength }

// A section, and the lift or brake at its end.
pub data Block {
  name: Name,
  kind: Kind,
  start: Distance,  // From the start of the station's section.
  length: Distance,
  device_start: Distance,  // This and the sensor are measured from the start of this section.
  sensor: Distance,
  speed: Fixed,
  grip: Fixed,
} where device_start <= sensor < length and speed > sticking_speed and grip >= 0

pub data Body {
  name: Name,
  length: TrainLength,
  share_per_mm: Share,  // 1 / length, so that a step needn't divide.
}

pub type Course {
  pub readonly slopes: SlopeTable,
  pub readonly blocks: List<Block>,  // The station's is first.
  pub readonly bodies: List<Body>,
  pub readonly plan: Plan,
  pub readonly friction: Fixed,
  pub readonly drag: Fixed,  // Per meter.
  pub readonly lap: Distance,
  pub readonly first_listed: Section,  // That of the layout's first device.
  origin: Distance,  // Where the station's section starts, in the builder's distances.
}
  where blocks.size == plan.section_count and bodies.size == plan.loading_ticks.size,
    friction >= 0 and drag >= 0

// The layout must be valid.
pub fn Course.new(layout: Layout) -> Course {
  count = layout.devices.size
  station = layout.devices.find_where(device => device.kind == :station)
    else panic("a layout has a station")
  origin = layout.section_start(station).floor_mod(layout.lap())
  Course {
    slopes: SlopeTable.new(layout.heights, origin, lead: layout.longest_train()),
    blocks: List.filled_by(count, i => block_of(layout, (station + i) % count, origin)),
    bodies: layout.trains.map(body_of),
    plan: Plan {
      section_count: count,
      loading_ticks: layout.trains.map(
        train => u32((train.loading * units.ticks_per_second).to_int(:down))
      ),
    },
    friction: scaled(units.gravity, layout.friction),
    drag: scaled(units.from_mm(1), layout.drag),
    lap: layout.lap(),
    first_listed: (count - station) % count,
    origin,
  }
}

pub inline fn Course.next(self, section: Section) -> Section {
  if section + 1 < @plan.section_count { section + 1 } else { 0 }
}

pub inline fn Course.previous(self, section: Section) -> Section {
  if section > 0 { section - 1 } else { @plan.section_count - 1 }
}

// Converts a place in a section back to the builder's distance along the track.
pub fn Course.distance(self, section: Section, offset: Fixed) -> Distance {
  (@origin + @blocks[section].start + units.to_mm(offset)) % @lap
}

fn block_of(layout: Layout, index: Int, origin: Distance) -> Block {
  device = layout.devices[index]
  start = layout.section_start(index)
  Block {
    name: device.name,
    kind: device.kind,
    start: (start - origin).floor_mod(layout.lap()),
    length: device.to - start,
    device_start: device.from - start,
    sensor: device.sensor - start,
    speed: units.from_mm_per_second(device.speed),
    grip: scaled(units.gravity, device.grip),
  }
}

fn body_of(stock: Stock) -> Body {
  Body { name: stock.name, length: stock.length, share_per_mm: units.from_mm(1) / stock.length }
}

fn scaled(unit: Fixed, ratio: Ratio) -> Fixed { (ratio * unit).to_int(:half_even) }
