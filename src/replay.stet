// One run of a ride, from start-up. A layout and a script decide every tick of it.
import ./course { Course }
import ./legs { Leg }
import ./ride { Ending, Ride, Sensors, Simulation }
import ./sections { only }
import ./supply { Supply }
import ./units { Tick }

pub data Silence { sensors: Sensors, from: Tick }

pub data Script { circuits: Int, stop_at: Tick? = none, silences: List<Silence> = [] }

pub data Sensor { name: Text, bit: Sensors }

// They're in the layout's order, wherever the station comes, with each arrival before its exit.
pub fn all_sensors(course: Course) -> List<Sensor> {
  // No sensor is left out.
  claim result.size == 2 * course.blocks.size
  claim every i in 0..course.blocks.size { is_listed_at(result, course, i) }

  var sensors = List<Sensor>()
  for i in 0..course.blocks.size {
    invariant sensors.size == 2 * i and every done in 0..i { is_listed_at(sensors, course, done) }

    section = (course.first_listed + i) % course.blocks.size
    device = course.blocks[section].name
    sensors.push(Sensor { name: "{device}.arrival", bit: Sensors { arrival: only(section) } })
    sensors.push(Sensor { name: "{device}.exit", bit: Sensors { exit: only(section) } })
  }

  sensors
}

// Whether the two sensors of the layout's device `i` are in their places.
spec fn is_listed_at(sensors: [Sensor], course: Course, i: Int) -> Bool {
  bit = only((course.first_listed + i).floor_mod(course.blocks.size))
  sensors.get(2 * i)?.bit == some(Sensors { arrival: bit })
    and sensors.get(2 * i + 1)?.bit == some(Sensors { exit: bit })
}

// Looks up a name such as lift.arrival or lift.exit.
pub fn find_sensor(course: Course, name: Str) -> Sensors? {
  (device, role) = name.cut_last('.')
  section = try course.blocks.find_where(block => block.name == device)
  match try role {
    "arrival" => Sensors { arrival: only(section) }
    "exit" => Sensors { exit: only(section) }
    else => none
  }
}

pub type Replay { pub readonly simulation: Simulation, pub readonly ending: Ending? = none }

pub fn Replay.resume(course: Course, ride: Ride) -> Replay {
  Replay { simulation: Simulation.resume(course, ride) }
}

// Shows `see_leg` each leg that a train starts, with the train's index.
pub fn Replay.leap(
  edit self,
  course: Course,
  script: Script,
  edit supply: Supply,
  see_leg: fn(Int, Leg),
) {
  now = @simulation.ride.tick
  if script.stop_at == now { @simulation.emergency_stop() }
  @ending = @simulation.leap(
    course,
    script.silent_at(now),
    script.first_change(from: now + 1),
    (i, train, commands) => {
      leg = supply.next_leg(course, i, train, commands)
      see_leg(i, leg)
      leg
    },
  )
}

// If it completes its circuits, it's over with no ending.
pub inline fn Replay.is_over(self, course: Course, script: Script) -> Bool {
  @ending is not none or @simulation.ride.circuit(course) > script.last_circuit()
}

// A script with a stop or a silence runs until that has brought the ride to an end.
pub inline fn Script.last_circuit(self) -> Int {
  if @stop_at is none and @silences.is_empty() { @circuits } else { Int.max_value() }
}

fn Script.silent_at(self, tick: Tick) -> Sensors {
  var silent = Sensors {}
  for silence in @silences {
    if silence.from <= tick { silent.add(silence.sensors) }
  }

  silent
}

// The first tick from this one on at which the script does something.
pub fn Script.first_change(self, from: Tick) -> Tick {
  var next = if @stop_at is some(tick) and tick >= from { tick } else { units.last_tick }
  for silence in @silences {
    if silence.from >= from { next = min(next, silence.from) }
  }

  next
}
