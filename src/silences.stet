// Silences each sensor in turn, from start-up and from every tick of a circuit.
//
// On most ticks, the ride would end up in just the same state without a given sensor. A silence
// from such a tick is then the same run as one from the next. So only the silences that make a
// difference on their first tick are played, and each stands for those since the one before it.
import parallel
import ./course { Course }
import ./legs { Leg }
import ./replay { Sensor }
import ./ride { Ending, Ride, Sensors, Simulation }
import ./tally { Tally }
import ./tick_range { TickRange }
import ./trail { Trail }
import ./units { Tick }

pub data Silenced { sensor: Sensor, tally: Tally }

pub fn every_silence_parks(found: [Silenced]) -> Bool {
  found.all(silenced => silenced.tally.failed == 0)
}

// Tries tick 0, and each tick from the ride's up to `end`. The ride has to get that far with every
// sensor working.
pub fn try_all(course: Course, ride: Ride, end: Tick) -> List<Silenced> {
  require 0 < ride.tick < end

  // Each sensor has one outcome for each of those ticks.
  claim result.size == 2 * course.blocks.size
  claim every i, silenced in result {
    silenced.sensor == replay.all_sensors(course)[i]
      and silenced.tally.parked + silenced.tally.failed == 1 + end - ride.tick
  }

  sensors = replay.all_sensors(course)
  marks = mark_out(course, ride, end)
  pieces =
    parallel.filled_by(marks.size - 1, i => try_piece(course, sensors, marks[i], marks[i + 1].tick))

  parallel.filled_by(sensors.size, i => {
    trials = pieces.flat_map(piece => piece[i])
    tally = tally_up(course, sensors[i].bit, ride.tick, trials, marks[marks.size - 1])
    Silenced { sensor: sensors[i], tally }
  })
}

// A few short stretches of a circuit take nearly all the time, so it takes this many pieces to keep
// every core busy.
const most_pieces = 512

// The ride at the start of each piece, and at the end of the last.
fn mark_out(course: Course, ride: Ride, end: Tick) -> List<Ride> {
  claim if ride.tick <= end { result.last() is some(mark) and mark.tick == end }

  ticks_each = (end - ride.tick).ceil_div(most_pieces)
  var marks: List<Ride> = [ride], simulation = Simulation.resume(course, ride)
  while simulation.ride.tick < end {
    until = min(simulation.ride.tick + ticks_each, end)
    while simulation.ride.tick < until {
      ending = simulation.leap(
        course,
        Sensors {},
        until,
        (i, train, commands) => Leg.new(course, course.bodies[i], train, commands),
      )

      if ending is not none { panic("the ride gets through its circuit") }
    }

    marks.push(simulation.snapshot(course))
  }

  marks
}

// The silences since the trial before, up to the one from `last`, all end as the first of them
// does.
data Trial { last: Tick, ending: Ending }

spec fn every_trial_parks(trials: [Trial]) -> Bool {
  every trial in trials { trial.ending.failure is none }
}

// Returns each sensor's trials from the ride's tick up to `end`.
fn try_piece(course: Course, sensors: [Sensor], ride: Ride, end: Tick) -> List<List<Trial>> {
  var trials = sensors.map(_ => List<Trial>()), trails = sensors.map(_ => Trail.new(course))
  var simulation = Simulation.resume(course, ride)
  for tick in ride.tick..end {
    before = copy simulation
    if step(edit simulation, course, Sensors {}) is not none {
      panic("the ride gets through its circuit")
    }

    for i, sensor in sensors {
      if is_missed(course, sensor.bit, before, simulation.ride) {
        ending = play_out(course, before.ride, sensor.bit, edit trails[i])
        add_trial(edit trials[i], Trial { last: tick, ending })
      }
    }
  }

  trials
}

fn add_trial(edit trials: List<Trial>, trial: Trial) {
  // Joining two trials hides no failure.
  claim every_trial_parks(trials)
    == (every_trial_parks(old trials) and trial.ending.failure is none)

  if trials.last() is some(open) and tally.ends_alike(open.ending, trial.ending) {
    trials[trials.size - 1].last = trial.last
  } else {
    trials.push(trial)
  }
}

// Whether the tick that leads from `before` to `after` would go differently without these sensors.
inline fn is_missed(course: Course, silent: Sensors, before: Simulation, after: Ride) -> Bool {
  if before.can_spare(course, silent) { return false }

  // A device may be told something else while there's no train on it.
  var branch = copy before
  step(edit branch, course, silent) is not none or branch.ride != after
}

// Takes one tick. No leg lasts any longer, so every train is then up to date.
fn step(edit simulation: Simulation, course: Course, silent: Sensors) -> Ending? {
  simulation.leap(
    course,
    silent,
    simulation.ride.tick + 1,
    (i, train, commands) => Leg.new(course, course.bodies[i], train, commands, most: 1),
  )
}

// No train is released into a section with a silent sensor, so the ride ends within about a lap.
fn play_out(course: Course, ride: Ride, silent: Sensors, edit trail: Trail) -> Ending {
  var simulation = Simulation.resume(course, ride)
  trail.rewind()
  loop {
    ending = simulation.leap(
      course,
      silent,
      units.last_tick,
      (i, train, commands) => trail.next_leg(course, i, train, commands),
    )

    if ending is some(ended) { return ended }
  }
}

// `at_end` is the ride just after the last tick that's tried.
fn tally_up(course: Course, silent: Sensors, start: Tick, trials: [Trial], at_end: Ride) -> Tally {
  require start <= at_end.tick and trials.all(trial => trial.last < at_end.tick)

  claim result.parked + result.failed == 1 + at_end.tick - start

  // It finds no failure only if there's none in any trial, at start-up or in the rest.
  claim if result.failed == 0 {
    every_trial_parks(trials) and every play_out returned ended { ended.failure is none }
  }

  var tally = Tally.new(), first = start, trail = Trail.new(course)
  tally.add(TickRange.only(0), play_out(course, Ride.new(course), silent, edit trail))
  for trial in trials {
    tally.add(TickRange { first, end: trial.last + 1 }, trial.ending)
    first = trial.last + 1
  }

  // The rest make no difference until after the circuit.
  if first < at_end.tick {
    tally.add(TickRange { first, end: at_end.tick }, play_out(course, at_end, silent, edit trail))
  }

  tally
}
