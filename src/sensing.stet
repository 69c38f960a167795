// What the simulated sensors report, and what it means for that to be the truth.
part of ride

fn readings(course: Course, covered: Sensors, silent: Sensors) -> Readings {
  claim every section in 0..course.plan.section_count {
    says(result.arrival, section, has(covered.arrival, section), silent.arrival)
      and says(result.exit, section, has(covered.exit, section), silent.exit)
  }

  all = sections.all(course.plan.section_count)
  Readings {
    arrival: reports(covered.arrival, heard: all & ~silent.arrival),
    exit: reports(covered.exit, heard: all & ~silent.exit),
  }
}

fn reports(covered: Sections, heard: Sections) -> Reports {
  Reports { covered: heard & covered, clear: heard & ~covered }
}

fn covered_sensors(course: Course, trains: [Train; max_trains]) -> Sensors {
  var covered = Sensors {}
  for i, body in course.bodies { covered.add(sensors_under(course, body, trains[i])) }
  covered
}

// A sensor is covered from when a train's nose reaches it until its tail does.
fn sensors_under(course: Course, body: Body, train: Train) -> Sensors {
  claim result.are_under(course, body, train)

  var covered = Sensors {}
  nose = units.to_mm(train.nose)
  tail = nose - body.length
  if tail < course.blocks[train.section].sensor <= nose { covered.arrival |= only(train.section) }
  if tail < 0 {
    previous = course.previous(train.section)
    behind = course.blocks[previous]
    covered.exit |= only(previous)
    if behind.length + tail < behind.sensor { covered.arrival |= only(previous) }
  }

  covered
}

spec fn Sensors.are_under(self, course: Course, body: Body, train: Train) -> Bool {
  opaque

  every section, block in course.blocks {
    has(@arrival, section) == is_over(course, body, train, section, block.sensor)
      and has(@exit, section) == has_tail_in(course, body, train, section)
  }
}

// Whether some part of the train is over the point that's `offset` mm into a section.
spec fn is_over(course: Course, body: Body, train: Train, section: Int, offset: Int) -> Bool {
  block = course.blocks.get(section) else return false
  (tail, point) = (train.nose - body.length * units.one_mm, offset * units.one_mm)
  if train.section == section { return tail < point <= train.nose }
  has_tail_in(course, body, train, section) and block.length * units.one_mm + tail < point
}

// The train straddles this section's end, which is where its exit sensor is.
spec fn has_tail_in(course: Course, body: Body, train: Train, section: Int) -> Bool {
  train.nose < body.length * units.one_mm
    and train.section == if section + 1 == course.blocks.size { 0 } else { section + 1 }
}

// Each sensor that isn't silent says whether some train is over it.
spec fn tell_the_truth(
  heard: Readings,
  course: Course,
  trains: [Train; max_trains],
  silent: Sensors,
) -> Bool {
  opaque

  reported = heard.arrival.covered | heard.arrival.clear | heard.exit.covered | heard.exit.clear
  reported & ~sections.all(course.plan.section_count) == 0
    and every section, block in course.blocks {
      on_arrival = any i, body in course.bodies {
        is_over(course, body, trains[i], section, block.sensor)
      }

      on_exit = any i, body in course.bodies { has_tail_in(course, body, trains[i], section) }
      says(heard.arrival, section, on_arrival, silent.arrival)
        and says(heard.exit, section, on_exit, silent.exit)
    }
}

spec fn says(heard: Reports, section: Section, is_covered: Bool, silent: Sections) -> Bool {
  has(heard.covered, section) == (is_covered and not has(silent, section))
    and has(heard.clear, section) == (not is_covered and not has(silent, section))
}

// That's all that the proof in separation.stet asks of the sensors.
pub proof fn true_readings_suit_the_proof_of_separation(
  heard: Readings,
  course: Course,
  trains: [Train; max_trains],
  silent: Sensors,
  traffic: Traffic,
) {
  require tell_the_truth(heard, course, trains, silent)
  require every section in 0..course.blocks.size {
    has_nose = any i in 0..course.bodies.size { trains[i].section == section }
    has_tail = any i, body in course.bodies { has_tail_in(course, body, trains[i], section) }
    has(traffic.noses, section) == has_nose and has(traffic.tails, section) == has_tail
  }

  claim is_truthful(heard, traffic)
}
