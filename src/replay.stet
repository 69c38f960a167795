// One run of a ride, from start-up. A layout and a script decide every tick of it.
import ./course { Course }
import ./ride { Ending, Ride, Sensors, Simulation }
import ./sections { only }
import ./timetable { Timetable }
import ./units { Tick }

pub data Silence { sensors: Sensors, from: Tick }

pub data Script { circuits: Int, stop_at: Tick? = none, silences: List<Silence> = [] }

// Looks up a name such as lift.arrival or lift.exit.
pub fn find_sensor(course: Course, name: Str) -> Sensors? {
  (device, role) = name.cut_last('.')
  section = try course.blocks.find_where(block => block.name == device)
  match try role {
    "arrival" => Sensors { arrival: only(section) }
    "exit" => Sensors { exit: only(section) }
    else => none
  }
}

// Shows `watch` the ride before and after each leap. A script with a stop or a silence runs until
// that has brought the ride to an end. Any other returns none if it completes its circuits.
pub fn play(course: Course, script: Script, watch: fn(Ride, Ride)) -> Ending? {
  is_undisturbed = script.stop_at is none and script.silences.is_empty()
  circuits = if is_undisturbed { script.circuits } else { Int.max_value() }
  var timetable = Timetable.new(course, script.first_change(from: 0), circuits)
  var simulation = Simulation.new(course)
  while not (is_undisturbed and simulation.ride.circuit(course) > script.circuits) {
    before = simulation.ride
    if script.stop_at == before.tick { simulation.emergency_stop() }
    ending = simulation.leap(
      course,
      script.silent_at(before.tick),
      script.first_change(from: before.tick + 1),
      (i, train, commands) => timetable.next_leg(course, i, train, commands),
    )
    watch(before, simulation.ride)
    if ending is not none { return ending }
  }

  none
}

fn Script.silent_at(self, tick: Tick) -> Sensors {
  var silent = Sensors {}
  for silence in @silences {
    if silence.from <= tick { silent.add(silence.sensors) }
  }

  silent
}

// The first tick from this one on at which the script does something.
fn Script.first_change(self, from: Tick) -> Tick {
  var next = if @stop_at is some(tick) and tick >= from { tick } else { units.last_tick }
  for silence in @silences {
    if silence.from >= from { next = min(next, silence.from) }
  }

  next
}
