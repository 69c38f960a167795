// Works out the trains' legs ahead of the simulation, on all cores.
//
// With working sensors, a train's run through a section depends only on when the next section will
// be clear. So each train can keep its own clock here, and wait only for that news from the one
// ahead.
// This decides nothing: a leg is used only if the real controller gives the commands that it
// assumed.
import parallel
import ./controller { Commands }
import ./course { Course }
import ./layout { max_sections }
import ./legs { Leg }
import ./ride { Ride }
import ./sections { only }
import ./train { Train }
import ./units { Tick }

pub type Timetable {
  runners: List<Runner> = [],
  clear_from: [Tick?; max_sections] = [none; max_sections],  // Taken by the next train to need it.
  horizon: Tick = 0,  // Nothing is needed from this tick on, or after the last circuit.
  circuits: Int = 0,
  jobs_left: Int = 0,
  is_finished: Bool = true,
}

// How far a train has been planned, and the legs that haven't been used yet.
type Runner {
  train: Train,
  tick: Tick = 0,
  sections_passed: Int = 0,
  is_busy: Bool = false,
  legs: Deque<Leg> = Deque(),
}

// Planning in batches keeps memory small, however many circuits there are.
const batch_jobs = 1024

pub fn Timetable.new(course: Course, horizon: Tick, circuits: Int) -> Timetable {
  // On a crowded track, nearly every train would be waiting for another.
  count = course.bodies.size
  if count == 1 or 2 * count >= course.blocks.size or horizon == 0 { return Timetable {} }

  runners = Ride.new(course).trains[..count].map(train => Runner { train })
  var timetable = Timetable { runners, horizon, circuits, is_finished: false }
  for section in 1..=course.blocks.size - count { timetable.clear_from[section] = 0 }
  timetable
}

// A leg for train `i` from this state. Once a guess has been wrong, each leg is worked out on
// demand.
pub fn Timetable.next_leg(
  edit self,
  course: Course,
  i: Int,
  train: Train,
  commands: Commands,
) -> Leg {
  while not @is_finished and @runners[i].legs.is_empty() { @plan(course) }
  if i < @runners.size and @runners[i].legs.pop_front() is some(leg) {
    if leg.suits(course, course.bodies[i], train, commands) { return leg }
    self = Timetable {}
  }

  Leg.new(course, course.bodies[i], train, commands)
}

fn Timetable.plan(edit self, course: Course) {
  @jobs_left = batch_jobs
  self = parallel.work_through(
    replace(edit self, Timetable {}),
    at_once: course.bodies.size,
    next: timetable => timetable.next_job(course),
    run: job => job.run(course),
    finish: (timetable, job) => timetable.finish(course, job),
  )
  @is_finished = @jobs_left > 0
}

// One train's run through one section.
type Job {
  index: Int,
  train: Train,
  tick: Tick,
  clear_from: Tick,  // When the next section is known to be clear.
  horizon: Tick,
  legs: List<Leg> = [],
  vacated_at: Tick? = none,  // When its tail left the section before.
}

// Picks the train that has passed the fewest sections, which keeps them evenly spread.
fn Timetable.next_job(edit self, course: Course) -> Job? {
  if @jobs_left == 0 { return none }
  var job: Job? = none, fewest = Int.max_value()
  for index, Runner { train, tick, sections_passed, is_busy, .. } in @runners {
    if is_busy or tick >= @horizon or sections_passed >= fewest { continue }
    clear_from = @clear_from[course.next(train.section)] else continue
    job = Job { index, train, tick, clear_from, horizon: @horizon }
    fewest = sections_passed
  }

  chosen = try job
  @runners[chosen.index].is_busy = true
  @clear_from[course.next(chosen.train.section)] = none
  @jobs_left -= 1
  job
}

fn Job.run(take self, course: Course) -> Job {
  (section, body) = (@train.section, course.bodies[@index])
  var is_overhanging = units.to_mm(@train.nose) < body.length, has_arrived = false
  var release_at = if section == 0 { units.last_tick } else { @clear_from }
  @legs.reserve(16)
  while @train.section == section and @tick < @horizon {
    nose = units.to_mm(@train.nose)
    if is_overhanging and nose >= body.length { (is_overhanging, @vacated_at) = (false, @tick) }
    if not has_arrived and nose >= course.blocks[section].sensor {
      has_arrived = true
      if section == 0 {
        release_at = max(@clear_from, @tick + course.plan.loading_ticks[@index])
      }
    }

    is_released = @tick >= release_at
    commands = Commands {
      receive: if has_arrived { 0 } else { only(section) },
      release: only(course.previous(section)) | if is_released { only(section) } else { 0 },
    }

    most = if is_released { units.last_tick } else { release_at - @tick }
    leg = Leg.new(course, body, @train, commands, most)
    @legs.push(leg)
    (@train, @tick) = (leg.end, @tick + leg.ticks)
    if leg.motion is :failed(_) { @horizon = @tick }
  }

  self
}

fn Timetable.finish(edit self, course: Course, job: Job) {
  edit runner = @runners[job.index]

  // The controller doesn't reuse a section on the tick that it's vacated.
  if job.vacated_at is some(tick) {
    @clear_from[course.previous(runner.train.section)] = tick + 1
  }

  @horizon = min(@horizon, job.horizon)
  if job.index == 0 and runner.sections_passed / course.blocks.size >= @circuits {
    @horizon = min(@horizon, job.tick)
  }

  for leg in job.legs { runner.legs.push_back(leg) }
  (runner.train, runner.tick, runner.is_busy) = (job.train, job.tick, false)
  runner.sections_passed += 1
}
