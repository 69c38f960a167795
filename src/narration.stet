// Tells the story of a run.
import ./course { Course }
import ./driver { Drive, Watcher }
import ./replay { Replay, Script }
import ./ride { Ending, Failure, Ride }
import ./sections
import ./train { Train }
import ./units { Tick }

// The lines are printed whenever there are this many bytes of them.
const buffer_size = 1 << 17

type Narrator { lines: Text }

Narrator is Watcher {
  fn see_leap(edit self, course: Course, before: Ride, after: Replay) {
    tell_changes(course, before, after.simulation.ride, edit @lines)
  }

  fn is_full(self) -> Bool { @lines.size >= buffer_size }
}

// Plays the script, and passes `print` a line for each event, many at a time.
pub fn narrate(course: Course, script: Script, print: fn(Str)) -> Ending? {
  start = Ride.new(course)
  var lines = "   tick  event"
  lines.reserve(buffer_size)
  for i, body in course.bodies {
    tell(edit lines, 0, "{body.name} starts {place(course, start.trains[i])}")
  }

  Drive { replay, .. } = driver.drive(course, start, script, Narrator { lines }, narrator => {
    if not narrator.lines.is_empty() { print(narrator.lines) }
    narrator.lines.clear()
  })

  (last, ending) = (replay.simulation.ride, replay.ending)
  print(match ending {
    none => "No failure by the end of circuit {script.circuits}, at tick {last.tick}."
    some(Ending { tick, failure: none }) => "Every train is safely parked at tick {tick}."
    some(Ending { tick, failure: some(failure) }) => "FAILED: {describe(course, failure, tick)}."
  })

  ending
}

pub fn describe(course: Course, failure: Failure, tick: Tick) -> Text {
  name = course.bodies[failure.train].name
  "{name} {mishap(course, failure)} at tick {tick} ({motion(course, failure.state)})"
}

// What the train does, such as "overruns midway".
pub fn mishap(course: Course, failure: Failure) -> Text {
  section = failure.state.section
  match failure.mishap {
    :overrun => "overruns {course.blocks[course.previous(section)].name}"
    :rollback => "rolls back in the {course.blocks[section].name} section"
    :stall => "stalls in the {course.blocks[section].name} section"
  }
}

// The controller acts on the first tick of a leap, and the trains' events come on its last.
fn tell_changes(course: Course, before: Ride, after: Ride, edit lines: Text) {
  if after.controller.is_stopped and not before.controller.is_stopped {
    tell(edit lines, before.tick, "EMERGENCY STOP")
  }

  newly_released = after.controller.released & ~before.controller.released
  for i, body in course.bodies {
    (was, now) = (before.trains[i], after.trains[i])
    device = course.blocks[was.section].name
    if sections.has(newly_released, was.section) {
      tell(edit lines, before.tick + 1, "{body.name} is released from {device}")
    }

    if now.section != was.section {
      tell(edit lines, after.tick, "{body.name} passes the end of {device} ({motion(course, now)})")
    }

    if now.speed == 0 and was.speed != 0 {
      tell(edit lines, after.tick, "{body.name} stops {place(course, now)}")
    }
  }
}

fn tell(edit lines: Text, tick: Tick, what: Str) {
  if not lines.is_empty() { lines.push('\n') }
  lines.add("{"{tick}".pad_start(7)}  {what}")
}

fn place(course: Course, train: Train) -> Text {
  "in the {course.blocks[train.section].name} section ({course.distance(train.section, train.nose)} mm)"
}

fn motion(course: Course, train: Train) -> Text {
  "{course.distance(train.section, train.nose)} mm, {units.to_mm_per_second(train.speed)} mm/s"
}
