// The tally of how a circuit's emergency stops ended.
import ./ride { Ending, Failure }
import ./units { Tick }

// Stops at each tick from `first` to `last` fail in the same way. The details are the first one's.
pub data Window { first: Tick, last: Tick, failed_at: Tick, failure: Failure } where first <= last

pub data SafeStop { pressed_at: Tick, ticks_to_park: Int }

pub type Findings {
  pub readonly parked: Size = 0,
  pub readonly failed: Size = 0,
  pub readonly slowest: SafeStop? = none,
  pub readonly windows: List<Window> = [],
}
  // The windows account for every stop that failed.
  claim @failed == @windows.sum(window => window.last - window.first + 1)

pub fn Findings.new() -> Findings { Findings {} }

pub fn Findings.is_safe(self) -> Bool { @failed == 0 }

// Stops should be recorded in order of their ticks.
pub fn Findings.record(edit self, pressed_at: Tick, ending: Ending) {
  claim @is_safe() == ((old self).is_safe() and ending.failure is none)
  claim if ending.failure is some(failure) {
    @windows.last() is some(window)
      and window.last == pressed_at
      and is_alike(window.failure, failure)
  }

  match ending.failure {
    some(failure) =>
      @add_window(Window { first: pressed_at, last: pressed_at, failed_at: ending.tick, failure })
    none => {
      @parked += 1
      @note_time(SafeStop { pressed_at, ticks_to_park: ending.tick - pressed_at })
    }
  }
}

// Adds the findings for the ticks that follow these.
pub fn Findings.append(edit self, later: Findings) {
  claim @failed == old @failed + later.failed

  @parked += later.parked
  if later.slowest is some(stop) { @note_time(stop) }
  for i, window in later.windows {
    invariant @failed == old @failed + later.windows[..i].sum(done => done.last - done.first + 1)

    @add_window(window)
  }
}

fn Findings.add_window(edit self, window: Window) {
  @failed += window.last - window.first + 1
  if @windows.last() is some(open)
      and open.last + 1 == window.first
      and is_alike(open.failure, window.failure) {
    @windows[@windows.size - 1].last = window.last
  } else {
    @windows.push(window)
  }
}

fn Findings.note_time(edit self, stop: SafeStop) {
  if @slowest is some(slowest) and slowest.ticks_to_park >= stop.ticks_to_park { return }
  @slowest = stop
}

fn is_alike(a: Failure, b: Failure) -> Bool {
  a.mishap == b.mishap and a.train == b.train and a.state.section == b.state.section
}
