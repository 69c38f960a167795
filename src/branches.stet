// Works out how an emergency stop would end, for one tick after another.
//
// After a stop every device holds, whatever the sensors say, and trains can't meet unless one has
// already failed. So each train's fate depends on its own state alone. And while a train is
// standing or coasting, a stop doesn't change its next tick, so the next branch gives it the same
// fate. Only a train that's being driven or let through a brake has to be run again.
import ./controller { all_hold }
import ./course { Body, Course }
import ./layout { max_trains }
import ./ride { Ending, Failure, Ride }
import ./train { Mishap, Train }
import ./units { Tick }

// When and how a train ends up, if it's left to itself. With no mishap, it's parked.
data Fate { tick: Tick = 0, mishap: Mishap? = none, state: Train = Train {} }

// The fate also applies to a branch that starts at `next_tick` with the train in `next_state`.
data Forecast { fate: Fate = Fate {}, next_tick: Tick = 0, next_state: Train? = none }

pub type Brancher { forecasts: [Forecast; max_trains] }

pub fn Brancher.new() -> Brancher { Brancher { forecasts: [Forecast {}; max_trains] } }

// Returns the ending that the ride would come to if it were stopped now. A Brancher serves one
// course, and is quickest when it's given consecutive ticks.
pub fn Brancher.stop(edit self, course: Course, ride: Ride) -> Ending {
  claim never allocates

  var ending = Ending { tick: 0, failure: none }
  for i, body in course.bodies {
    @forecasts[i].update(course, body, ride.trains[i], ride.tick)
    ending = with_train(ending, i, @forecasts[i].fate)
  }

  ending
}

fn Forecast.update(edit self, course: Course, body: Body, train: Train, now: Tick) {
  is_known = @next_tick == now and @next_state == train
  var state = copy train, tick = now + 1
  var motion = state.step(course, body, all_hold)
  @next_tick = tick
  @next_state = if motion == :moving { state } else { none }
  if is_known { return }

  while motion == :moving {
    motion = state.step(course, body, all_hold)
    tick += 1
  }

  @fate = Fate { tick, mishap: if motion is :failed(mishap) { mishap } else { none }, state }
}

// A ride ends at its earliest failure, or else when its last train has parked.
fn with_train(ending: Ending, train: Int, fate: Fate) -> Ending {
  claim (result.failure is none) == (ending.failure is none and fate.mishap is none)

  match fate.mishap {
    none if ending.failure is none => Ending { tick: max(ending.tick, fate.tick), failure: none }
    some(mishap) if ending.failure is none or fate.tick < ending.tick => Ending {
      tick: fate.tick,
      failure: Failure { mishap, train, state: fate.state },
    }
    else => ending
  }
}
