// Tells the story of a run.
import ./course { Course }
import ./replay { Script }
import ./ride { Ending, Failure, Ride }
import ./train { Train }
import ./units { Tick }
import ./sections

// Plays the script, and passes `print` a line for each event.
pub fn narrate(course: Course, script: Script, print: fn(Str)) -> Ending? {
  var last = Ride.new(course)
  print("   tick  event")
  for i, body in course.bodies {
    print(event(0, "{body.name} starts {place(course, last.trains[i])}"))
  }

  ending = replay.play(course, script, (before, after) => {
    tell_changes(course, before, after, print)
    last = after
  })

  print(match ending {
    none => "No failure by the end of circuit {script.circuits}, at tick {last.tick}."
    some(Ending { tick, failure: none }) => "Every train is safely parked at tick {tick}."
    some(Ending { tick, failure: some(failure) }) => "FAILED: {describe(course, failure, tick)}."
  })

  ending
}

pub fn describe(course: Course, failure: Failure, tick: Tick) -> Text {
  "{headline(course, failure)} at tick {tick} ({motion(course, failure.state)})"
}

fn headline(course: Course, failure: Failure) -> Text {
  name = course.bodies[failure.train].name
  section = failure.state.section
  match failure.mishap {
    :overrun => "{name} overruns {course.blocks[course.previous(section)].name}"
    :rollback => "{name} rolls back in the {course.blocks[section].name} section"
    :stall => "{name} stalls in the {course.blocks[section].name} section"
  }
}

// The controller acts on the first tick of a leap, and the trains' events come on its last.
fn tell_changes(course: Course, before: Ride, after: Ride, print: fn(Str)) {
  if after.controller.is_stopped and not before.controller.is_stopped {
    print(event(before.tick, "EMERGENCY STOP"))
  }

  newly_released = after.controller.released & ~before.controller.released
  for i, body in course.bodies {
    (was, now) = (before.trains[i], after.trains[i])
    device = course.blocks[was.section].name
    if sections.has(newly_released, was.section) {
      print(event(before.tick + 1, "{body.name} is released from {device}"))
    }

    if now.section != was.section {
      print(event(after.tick, "{body.name} passes the end of {device} ({motion(course, now)})"))
    }

    if now.speed == 0 and was.speed != 0 {
      print(event(after.tick, "{body.name} stops {place(course, now)}"))
    }
  }
}

fn event(tick: Tick, what: Str) -> Text { "{"{tick}".pad_start(7)}  {what}" }

fn place(course: Course, train: Train) -> Text {
  "in the {course.blocks[train.section].name} section ({course.distance(train.section, train.nose)} mm)"
}

fn motion(course: Course, train: Train) -> Text {
  "{course.distance(train.section, train.nose)} mm, {units.to_mm_per_second(train.speed)} mm/s"
}
