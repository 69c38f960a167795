// The whole ride: the trains trip the sensors, the controller reads them, and its commands work the
// devices that move the trains.
import masks
import ./controller { Commands, Controller, Readings, Reports, Traffic, is_truthful }
import ./course { Body, Course }
import ./layout { max_trains }
import ./laws { Laws, State }
import ./legs { Leg }
import ./sections { Section, Sections, has, only }
import ./stride { Stride }
import ./train { Mishap, Train }
import ./units { Tick, whole_mm }

part sensing, simulation, proofs/simulation

pub data Sensors { arrival: Sections = 0, exit: Sections = 0 }

pub fn Sensors.add(edit self, more: Sensors) {
  @arrival |= more.arrival
  @exit |= more.exit
}

// `train` is an index, and `state` is that train just after the mishap.
pub data Failure { mishap: Mishap, train: Int, state: Train }

// A ride ends at its first failure, or when every train is held and will stay that way.
pub data Ending { tick: Tick, failure: Failure? }

// Everything that changes. It holds no pointers, so it's cheap to copy.
pub type Ride {
  pub readonly tick: Tick = 0,  // How many steps it has taken.
  dispatches: Size = 0,
  pub readonly trains: [Train; max_trains],  // Only as many as the course has bodies are in use.
  pub readonly controller: Controller,
}

// The first train starts in the station, and the others wait at the devices behind it.
pub fn Ride.new(course: Course) -> Ride {
  var trains = [Train {}; max_trains], section = 0
  for i in 0..course.bodies.size {
    trains[i] = Train { section: u8(section), nose: units.from_mm(course.blocks[section].sensor) }
    section = course.previous(section)
  }

  Ride {
    trains,
    controller: Controller.new(
      course.plan,
      readings(course, covered_sensors(course, trains), Sensors {}),
    ),
  }
}

// Each circuit begins as the first train is dispatched. Until it first is, this is 0.
pub fn Ride.circuit(self, course: Course) -> Int { @dispatches.ceil_div(course.bodies.size) }

pub fn Ride.emergency_stop(edit self) { @controller.emergency_stop() }

// The ride failed with no emergency stop, and every sensor working.
pub data Breakdown { tick: Tick, failure: Failure }

pub fn Breakdown.of(ending: Ending) -> Breakdown {
  failure = ending.failure else panic("with a spare section and working sensors, a train can move")
  Breakdown { tick: ending.tick, failure }
}
