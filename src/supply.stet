// The legs that have been worked out ahead of the simulation. They decide nothing: one is used only
// if the real controller gives the commands that it assumed.
import ./controller { Commands }
import ./course { Course }
import ./laws { Laws }
import ./legs { Leg }
import ./train { Train }

pub type Supply {
  queues: List<Queue>,
  empty_count: Size,
  // No more legs will come, so any others are made on demand.
  pub readonly is_closed: Bool = false,
}

type Queue { batches: Deque<List<Leg>> = Deque(), used: Size = 0 }

pub spec fn Supply.is_exact(self, course: Course) -> Bool {
  @queues.size == course.bodies.size and every i, queue in @queues {
    every batch in queue.batches { are_exact(batch, course, i) }
  }
}

pub spec fn are_exact(legs: [Leg], course: Course, train: Int) -> Bool {
  course.bodies.get(train) is some(body) and every leg in legs { leg.is_exact(course, body) }
}

pub fn Supply.new(course: Course) -> Supply {
  claim result.is_exact(course)

  Supply { queues: course.bodies.map(_ => Queue {}), empty_count: course.bodies.size }
}

pub fn Supply.add(edit self, train: Int, take legs: List<Leg>) {
  require not legs.is_empty()

  if @queues[train].batches.is_empty() { @empty_count -= 1 }
  @queues[train].batches.push_back(legs)
}

pub fn Supply.close(edit self) { @is_closed = true }

// Whether the simulation can take another leap without getting ahead of the planning.
pub inline fn Supply.is_ready(self) -> Bool { @is_closed or @empty_count == 0 }

// A leg for train `i` from this state.
pub fn Supply.next_leg(edit self, course: Course, i: Int, train: Train, commands: Commands) -> Leg {
  // It makes no difference which legs were planned, or in what order they came.
  claim if (old self).is_exact(course) {
    @is_exact(course) and result.serves(Laws { course, body: course.bodies[i], commands }, train)
  }

  if @pop(i) is some(leg) {
    if leg.suits(course, course.bodies[i], train, commands) { return leg }
    self = Supply { ..Supply.new(course), is_closed: true }
  }

  Leg.new(course, course.bodies[i], train, commands)
}

inline fn Supply.pop(edit self, train: Int) -> Leg? {
  edit queue = @queues[train]
  batch = try queue.batches.first()
  (leg, is_last) = (batch[queue.used], queue.used + 1 == batch.size)
  queue.used += 1
  if is_last {
    queue.batches.pop_front()
    queue.used = 0
    if queue.batches.is_empty() { @empty_count += 1 }
  }

  leg
}
