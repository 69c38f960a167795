// The legs that each train took in the last run, for a like run to use again. Silences from
// neighboring ticks move one train differently, and the others take the very same legs.
import ./controller { Commands }
import ./course { Course }
import ./laws { Laws }
import ./layout { max_trains }
import ./legs { Leg }
import ./supply
import ./train { Train }

pub type Trail { legs: List<List<Leg>>, taken: [Size; max_trains] = [0; max_trains] }

pub spec fn Trail.is_exact(self, course: Course) -> Bool {
  @legs.size == course.bodies.size and every i, legs in @legs { supply.are_exact(legs, course, i) }
}

pub fn Trail.new(course: Course) -> Trail {
  claim result.is_exact(course)

  Trail { legs: course.bodies.map(_ => List<Leg>()) }
}

// Starts another run.
pub fn Trail.rewind(edit self) {
  claim self == Trail { ..old self, taken: @taken }

  @taken = [0; max_trains]
}

// A leg for train `i` from this state.
pub inline fn Trail.next_leg(
  edit self,
  course: Course,
  i: Int,
  train: Train,
  commands: Commands,
) -> Leg {
  // It makes no difference which runs came before.
  claim if (old self).is_exact(course) {
    @is_exact(course) and result.serves(Laws { course, body: course.bodies[i], commands }, train)
  }

  (body, at) = (course.bodies[i], @taken[i])
  @taken[i] += 1
  if @legs[i].get(at) is some(known) and known.suits(course, body, train, commands) { return known }

  leg = Leg.new(course, body, train, commands)
  if at < @legs[i].size { @legs[i][at] = leg } else { @legs[i].push(leg) }
  leg
}
