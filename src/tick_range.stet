// A range of ticks, such as those at which a stop or a silence fails.
import ./units { Tick }

// The ticks from `first` up to but not including `end`. There's at least one.
pub data TickRange { first: Tick, end: Tick } where first < end

pub fn TickRange.only(tick: Tick) -> TickRange { TickRange { first: tick, end: tick + 1 } }

pub fn TickRange.last(self) -> Tick { @end - 1 }

pub fn TickRange.count(self) -> Size {
  claim result == @end - @first

  @end - @first
}

pub fn TickRange.has(self, tick: Int) -> Bool { @first <= tick < @end }

test "a range includes its first tick and not its end" {
  range = TickRange { first: 4, end: 7 }
  expect [3, 4, 6, 7].map(tick => range.has(tick)) == [false, true, true, false]
  expect (range.last(), range.count()) == (6, 3)
  expect TickRange.only(4) == TickRange { first: 4, end: 5 }
}
