// Sets of sections as bits, so that a rule is applied to the whole track in a few instructions.
import ./layout { max_sections }

pub type Section = Int where 0 <= it < max_sections
pub type SectionCount = Int where 2 <= it <= max_sections

// Section i is bit i. They're numbered in the direction of travel, from the station's.
pub type Sections = u32
pub const station: Sections = 1

pub inline fn only(section: Section) -> Sections { u32(1) << section }

pub inline fn has(set: Sections, section: Section) -> Bool { (set >> section) & 1 == 1 }

pub inline fn all(count: SectionCount) -> Sections { u32.max_value() >> (max_sections - count) }

// Moves each member one section on, around a track of `count` sections.
pub inline fn ahead_of(set: Sections, count: SectionCount) -> Sections {
  claim every i in 0..32 {
    has(result, i) == (i < count and has(set, if i == 0 { count - 1 } else { i - 1 }))
  } by bits

  ((set <<% 1) & all(count)) | ((set >> (count - 1)) & 1)
}

// Moves each member one section back.
pub inline fn behind(set: Sections, count: SectionCount) -> Sections {
  ((set & all(count)) >> 1) | ((set & 1) << (count - 1))
}

test "the first section follows the last" {
  for count in 2..=max_sections {
    for section in 0..count {
      next = (section + 1) % count
      expect ahead_of(only(section), count) == only(next)
      expect behind(only(next), count) == only(section)
    }
  }
}
