// How a circuit's emergency stops ended.
import ./ride { Failure }
import ./units { Tick }

// Stops at each tick from `first` to `last` fail in the same way. The details are the first one's.
pub data Window { first: Tick, last: Tick, failed_at: Tick, failure: Failure } where first <= last

pub data SafeStop { pressed_at: Tick, ticks_to_park: Int }

// Of two that take equally long, the earlier counts as slower.
pub fn SafeStop.is_slower_than(self, other: SafeStop) -> Bool {
  (@ticks_to_park, other.pressed_at) > (other.ticks_to_park, @pressed_at)
}

pub type Findings {
  pub readonly parked: Size = 0,
  pub readonly failed: Size = 0,
  pub readonly slowest: SafeStop? = none,
  pub readonly windows: List<Window> = [],
}
  // The windows account for every stop that failed.
  claim @failed == @windows.sum(window => window.last - window.first + 1)

pub fn Findings.new() -> Findings { Findings {} }

pub fn Findings.is_safe(self) -> Bool { @failed == 0 }

pub spec fn Findings.has_window_at(self, tick: Int) -> Bool {
  any window in @windows { window.first <= tick <= window.last }
}

// Windows should be added in order of their ticks.
pub fn Findings.add_failed(edit self, window: Window) {
  claim not @is_safe() and @failed == old @failed + window.last - window.first + 1
  claim @windows.last() is some(added)
    and added.last == window.last
    and is_alike(added.failure, window.failure)
  claim every tick: Int {
    @has_window_at(tick) == ((old self).has_window_at(tick) or window.first <= tick <= window.last)
  }

  @failed += window.last - window.first + 1
  if @windows.last() is some(open)
      and open.last + 1 == window.first
      and is_alike(open.failure, window.failure) {
    @windows[@windows.size - 1].last = window.last
  } else {
    @windows.push(window)
  }
}

pub fn Findings.add_parked(edit self, count: Size) {
  claim @failed == old @failed

  @parked += count
}

pub fn Findings.note_time(edit self, stop: SafeStop) {
  claim @failed == old @failed

  if @slowest is some(slowest) and not stop.is_slower_than(slowest) { return }
  @slowest = stop
}

fn is_alike(a: Failure, b: Failure) -> Bool {
  a.mishap == b.mishap and a.train == b.train and a.state.section == b.state.section
}
