// Drives a ride through a script, while other cores work out its legs ahead. Narrating a run,
// running on and recording a circuit differ only in who watches.
import ./course { Course }
import ./legs { Leg }
import ./replay { Replay, Script }
import ./ride { Ride }
import ./supply { Supply }
import ./timetable { Timetable }
import ./units { Tick }

// It may be called on any core, so it can only take notes.
pub trait Watcher: Owned {
  // Train `i` starts this leg at this tick, which is the first of a leap.
  see_leg(edit self, _i: Int, _tick: Tick, _leg: Leg) uses nothing {}

  see_leap(edit self, course: Course, before: Ride, after: Replay) uses nothing

  // Whether its notes have to be drained before the next leap.
  is_full(self) -> Bool uses nothing { false }
}

pub data Drive<W> { replay: Replay, watcher: W }

// `from` is at start-up or at the start of a circuit. `drain` is called on the caller's own core,
// whenever the watcher is full and after the last leap.
pub fn drive<W: Watcher>(
  course: Course,
  from: Ride,
  script: Script,
  take watcher: W,
  drain: fn(edit W),
) -> Drive<W> {
  var timetable = Timetable.new(
    course,
    from,
    horizon: script.first_change(from.tick),
    last_circuit: script.last_circuit(),
    state: Drive { replay: Replay.resume(course, from), watcher },
  )
  while not timetable.state().replay.is_over(course, script) {
    timetable.drive(course, (state, supply) => state.leap(course, script, edit supply))
    drain(edit timetable.state().watcher)
  }

  timetable.into_state()
}

// Returns whether to go straight on to another leap.
fn Drive.leap<W: Watcher>(edit self, course: Course, script: Script, edit supply: Supply) -> Bool {
  before = @replay.simulation.ride
  @replay.leap(course, script, edit supply, (i, leg) => @watcher.see_leg(i, before.tick, leg))
  @watcher.see_leap(course, before, @replay)
  not @watcher.is_full() and not @replay.is_over(course, script)
}
