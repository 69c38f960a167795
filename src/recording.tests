import ./ride { plain_step }
import ./samples { roomy_layout }

// This tries Route.is_exact, on which the proofs rest.
test "the recorded legs follow the real ride through every tick of the circuit" (seed: u64) {
  course = Course.new(roomy_layout(seed))
  recording = Recording.new(course, Ride.new(course), 3)
  var ride = Ride.new(course)
  while ride.circuit(course) < 3 { expect plain_step(edit ride, course) is none }
  expect recording.ride_at_start == ride

  while ride.circuit(course) == 3 {
    before = copy ride
    expect plain_step(edit ride, course) is none
    for i, body in course.bodies {
      TimedLeg { tick, leg } = recording.legs[i].last_where(timed => timed.tick <= before.tick)
        else panic("no leg has this tick")
      var train = copy before.trains[i]
      expect tick < before.tick or leg.start == train
      _ = train.step(course, body, leg.commands)
      expect train == ride.trains[i]
      expect ride.tick < tick + leg.ticks or (ride.tick == tick + leg.ticks and leg.end == train)
    }
  }

  expect recording.ride == ride
}
