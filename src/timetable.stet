// Works out the trains' legs on all cores, while the simulation follows behind on one of them.
//
// With working sensors, a train's run through a section depends only on when the next section will
// be clear. So each train can keep its own clock here, and wait only for that news from the one
// ahead.
import parallel
import ./controller { Commands }
import ./course { Course }
import ./legs { Leg }
import ./ride { Ride }
import ./sections { Section, has, only }
import ./supply { Supply }
import ./train { Train }
import ./units { Tick }

// The follower is the caller's state, with its simulation. It's away while it's a job.
pub type Timetable<F> {
  runners: List<Runner>,
  clear_from: List<Tick?>,      // For each section. The next train to need it takes it.
  horizon: Tick,                // Nothing is needed from this tick on, or after the last circuit.
  laps: Int,                    // How many the first train takes to end the last circuit.
  planned: List<Passage> = [],  // Those that the follower hasn't been given yet.
  follower: Box<Follower<F>>?,
}

// How far a train has been planned.
data Runner { train: Train, tick: Tick, sections_passed: Int = 0, is_busy: Bool = false }

type Follower<F> { state: F, supply: Supply, is_paused: Bool = false }

type Job<F> = plan(Passage) | follow(Box<Follower<F>>, List<Passage>)

// The follower moves between cores, so it waits until it has this much to do.
const passages_per_turn = 16

// `ride` is at start-up or at the start of a circuit. Planning too little or too much changes no
// answer, only the time that it takes.
pub fn Timetable.new<F>(
  course: Course,
  ride: Ride,
  horizon: Tick,
  last_circuit: Int,
  take state: F,
) -> Timetable<F> {
  count = course.bodies.size
  clear_from = List.filled_by(course.blocks.size, section => first_clear(course, ride, section))
  var supply = Supply.new(course)

  // On a crowded track, nearly every train would be waiting for another.
  if count == 1 or 2 * count >= course.blocks.size or horizon == 0 { supply.close() }
  runners = ride.trains[..count].map(train => Runner { train, tick: ride.tick })

  // The first train is in the station, and each lap from there takes it through one circuit. At
  // start-up, which is circuit 0, the first lap takes it through circuit 1.
  laps = last_circuit - max(ride.circuit(course), 1) + 1
  Timetable { runners, clear_from, horizon, laps, follower: Box.of(Follower { state, supply }) }
}

// When the controller will know a section to be clear, if no part of a train is in it now.
fn first_clear(course: Course, ride: Ride, section: Section) -> Tick? {
  for i, body in course.bodies {
    train = ride.trains[i]
    is_overhanging = units.to_mm(train.nose) < body.length
    if train.section == section or (is_overhanging and train.section == course.next(section)) {
      return none
    }
  }

  // If it's reserved, it has only just been vacated, or it's for a train that's already released.
  ride.tick + Int(has(ride.controller.reserved, section))
}

pub fn Timetable.state(self) -> edit F { @home().state }

pub fn Timetable.into_state(take self) -> F {
  follower = take @follower else panic("the follower is only away during a drive")
  take follower.value.state
}

// Calls `leap` until it returns false. Each call may take one leg for each train.
pub fn Timetable.drive<F: Owned>(
  edit self,
  course: Course,
  leap: pure fn(edit F, edit Supply) -> Bool,
) {
  @home().is_paused = false
  if @home().supply.is_closed { return @home().follow([], leap) }
  vacant = Timetable<F> { runners: [], clear_from: [], horizon: 0, laps: 0, follower: none }
  self = parallel.work_through(
    replace(edit self, vacant),
    at_once: course.bodies.size + 1,
    next: timetable => timetable.next_job(course),
    run: job => {
      match take job {
        :plan(passage) => Job<F>.plan(passage.run(course))
        :follow(follower, passages) => {
          var busy = take follower
          busy.value.follow(passages, leap)
          Job<F>.follow(busy, [])
        }
      }
    },
    finish: (timetable, job) => match take job {
      :plan(passage) => timetable.finish(course, passage)
      :follow(follower, _) => timetable.follower = follower
    },
  )
}

fn Timetable.home(self) -> edit Follower<F> {
  edit follower = @follower else panic("the follower is only away during a drive")
  follower.value
}

fn Follower.follow(edit self, take passages: List<Passage>, leap: fn(edit F, edit Supply) -> Bool) {
  for passage in take passages { @supply.add(passage.index, take passage.legs) }
  while not @is_paused and @supply.is_ready() { @is_paused = not leap(edit @state, edit @supply) }
}

fn Timetable.next_job(edit self, course: Course) -> Job<F>? {
  ready = @next_runner(course)
  if edit @follower is some(follower) {
    if follower.value.is_paused { return none }
    is_all_planned = ready is none and not @runners.any(runner => runner.is_busy)
    if is_all_planned { follower.value.supply.close() }
    if follower.value.supply.is_ready() or @planned.size >= passages_per_turn {
      return :follow(try @follower.take(), replace(edit @planned, []))
    }
  }

  // A follower that's been away this long has found a wrong guess, or can't keep up.
  if @planned.size >= 8 * passages_per_turn { return none }
  index = try ready
  edit runner = @runners[index]
  clear_from = try @clear_from[course.next(runner.train.section)].take()
  runner.is_busy = true
  :plan(Passage { index, train: runner.train, tick: runner.tick, clear_from, horizon: @horizon })
}

// Picks the train that has passed the fewest sections, which keeps them evenly spread.
fn Timetable.next_runner(self, course: Course) -> Int? {
  var chosen: Int? = none, fewest = Int.max_value()
  for i, runner in @runners {
    if runner.is_busy or runner.tick >= @horizon or runner.sections_passed >= fewest { continue }
    if @clear_from[course.next(runner.train.section)] is none { continue }
    (chosen, fewest) = (i, runner.sections_passed)
  }

  chosen
}

fn Timetable.finish(edit self, course: Course, take passage: Passage) {
  edit runner = @runners[passage.index]

  // The controller doesn't reuse a section on the tick that it's vacated.
  if passage.vacated_at is some(tick) {
    @clear_from[course.previous(runner.train.section)] = tick + 1
  }

  @horizon = min(@horizon, passage.horizon)
  if passage.index == 0 and runner.sections_passed / course.blocks.size >= @laps {
    @horizon = min(@horizon, passage.tick)
  }

  runner = Runner {
    train: passage.train,
    tick: passage.tick,
    sections_passed: runner.sections_passed + 1,
  }

  @planned.push(passage)
}

// One train's run through one section.
type Passage {
  index: Int,
  train: Train,
  tick: Tick,
  clear_from: Tick,  // When the next section is known to be clear.
  horizon: Tick,
  legs: List<Leg> = [],
  vacated_at: Tick? = none,  // When its tail left the section before.
}

fn Passage.run(take self, course: Course) -> Passage {
  claim if (old @legs).is_empty() { supply.are_exact(result.legs, course, result.index) }

  (section, body) = (@train.section, course.bodies[@index])
  var is_overhanging = units.to_mm(@train.nose) < body.length, has_arrived = false
  var release_at = if section == 0 { units.last_tick } else { @clear_from }
  @legs.reserve(10)
  while @train.section == section and @tick < @horizon {
    nose = units.to_mm(@train.nose)
    if is_overhanging and nose >= body.length { (is_overhanging, @vacated_at) = (false, @tick) }
    if not has_arrived and nose >= course.blocks[section].sensor {
      has_arrived = true
      if section == 0 {
        release_at = max(@clear_from, @tick + course.plan.loading_ticks[@index])
      }
    }

    is_released = @train.is_released or @tick >= release_at
    commands = Commands {
      receive: if has_arrived { 0 } else { only(section) },
      release: only(course.previous(section)) | if is_released { only(section) } else { 0 },
    }

    most = if is_released { units.last_tick } else { release_at - @tick }
    leg = Leg.new(course, body, @train, commands, most)
    @legs.push(leg)
    (@train, @tick) = (leg.end, @tick + leg.ticks)
    if leg.motion is :failed(_) { @horizon = @tick }
  }

  self
}
