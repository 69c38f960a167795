// One run of a ride, from start-up. A layout and a script decide every tick of it.
import ./course { Course }
import ./ride { Ending, Ride, Sensors }
import ./sections { only }
import ./units { Tick }

pub data Silence { sensors: Sensors, from: Tick }

pub data Script { circuits: Int, stop_at: Tick? = none, silences: List<Silence> = [] }

// Looks up a name such as lift.arrival or lift.exit.
pub fn find_sensor(course: Course, name: Str) -> Sensors? {
  (device, role) = name.cut_last('.')
  section = try course.blocks.find_where(block => block.name == device)
  match try role {
    "arrival" => Sensors { arrival: only(section) }
    "exit" => Sensors { exit: only(section) }
    else => none
  }
}

// Shows `watch` the ride before and after each tick. A script with a stop or a silence runs until
// that has brought the ride to an end. Any other returns none if it completes its circuits.
pub fn play(course: Course, script: Script, watch: fn(Ride, Ride)) -> Ending? {
  is_undisturbed = script.stop_at is none and script.silences.is_empty()
  var ride = Ride.new(course)
  while not (is_undisturbed and ride.circuit(course) > script.circuits) {
    before = ride
    if script.stop_at == ride.tick { ride.emergency_stop() }
    ending = ride.step(course, script.silent_at(ride.tick))
    watch(before, ride)
    if ending is not none { return ending }
  }

  none
}

fn Script.silent_at(self, tick: Tick) -> Sensors {
  var silent = Sensors {}
  for silence in @silences {
    if tick < silence.from { continue }
    silent.arrival |= silence.sensors.arrival
    silent.exit |= silence.sensors.exit
  }

  silent
}
