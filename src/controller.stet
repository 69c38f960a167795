// The block controller. All that it learns about the trains comes from the sensors' readings.
import ./layout { max_trains }
import ./sections { Section, SectionCount, Sections, has, station }

part loading, separation

// What one kind of sensor reports in each section. A sensor that's in neither set is silent.
pub data Reports { covered: Sections, clear: Sections } where covered & clear == 0

// An arrival sensor is where a train waits, and an exit sensor is at its section's very end.
pub data Readings { arrival: Reports, exit: Reports }

// What a lift or a brake is told to do.
pub type Mode =
  | hold     // stop the train
  | receive  // bring it to the arrival sensor
  | release  // let it into the next section

// A device that's in neither set holds.
pub data Commands { receive: Sections, release: Sections }

pub const all_hold = Commands { receive: 0, release: 0 }

pub inline fn Commands.mode(self, section: Section) -> Mode {
  claim (result == :release) == has(@release, section)
  claim if @receive == 0 and @release == 0 { result == :hold }

  if has(@release, section) { :release } else if has(@receive, section) { :receive } else { :hold }
}

// What the controller is told beforehand. Trains can't pass each other, so it counts dispatches to
// know whose loading time applies.
pub data Plan { section_count: SectionCount, loading_ticks: List<u32> }
  where 1 <= loading_ticks.size <= max_trains

// A section joins each of these sets in turn as a train goes through it, and then leaves them all.
// A train that needn't wait is released before it has arrived.
pub type Controller {
  pub readonly reserved: Sections,      // It isn't known to be clear.
  entered: Sections = 0,                // Its train has been seen in it.
  arrived: Sections = 0,                // Its train has reached the arrival sensor.
  pub readonly released: Sections = 0,  // The next section is reserved for its train.
  leaving: Sections = 0,                // Its train has reached the exit sensor.
  ticks_loaded: u32 = 0,
  next_to_load: u8 = 0,
  pub readonly is_stopped: Bool = false,
}

// Starts up, with each train standing on an arrival sensor.
pub fn Controller.new(plan: Plan, readings: Readings) -> Controller {
  claim result.is_between_loads() and result.next_to_load == 0

  Controller { reserved: sections.all(plan.section_count) & ~readings.arrival.clear }
}

// There's no way to reset this.
pub fn Controller.emergency_stop(edit self) {
  claim self == Controller { ..old self, is_stopped: true }

  @is_stopped = true
}

pub fn Controller.step(edit self, plan: Plan, readings: Readings) -> Commands {
  claim never allocates
  claim if old @is_stopped { result.receive == 0 and result.release == 0 and @is_stopped }
  claim if not old @is_stopped { result.release == @released }

  // A train is newly released only if the next section was free and all its sensors say so.
  claim every i in 0..32 {
    if has(@released, i) and not has(old @released, i) {
      is_known_clear(old @reserved, readings, i, next(i, plan.section_count))
        and has(@reserved, next(i, plan.section_count))
    }
  } by bits

  // Outside the station, a train that has been seen isn't kept waiting once that's so.
  claim every i in 1..32 {
    if not @is_stopped
        and i < plan.section_count
        and has(@entered, i)
        and is_known_clear(old @reserved, readings, i, next(i, plan.section_count)) {
      has(@released, i)
    }
  } by bits

  // A section becomes free only when its exit sensor reports a train, and later reports none.
  claim every i in 0..32 {
    if has(@leaving, i) { has(old @leaving, i) or has(readings.exit.covered, i) }
  } by bits

  claim every i in 0..32 {
    if has(old @reserved, i) and not has(@reserved, i) {
      has(old @leaving, i) and has(readings.exit.clear, i)
    }
  } by bits

  // The station releases a train exactly when it has had its loading time and the way is clear.
  spec loading_time = plan.loading_time(old @next_to_load)
  claim is_dispatch(old self, self)
    == (not @is_stopped
      and has(@entered & @arrived & ~old @released, 0)
      and old @ticks_loaded >= loading_time
      and is_known_clear(old @reserved, readings, 0, 1))

  // A tick counts toward loading only if a train is waiting, and the next train starts from none.
  claim if is_dispatch(old self, self) {
    @ticks_loaded == 0 and @next_to_load == (old @next_to_load + 1) % plan.loading_ticks.size
  } else {
    is_loading = not @is_stopped and @has_train_to_load() and old @ticks_loaded < loading_time
    @ticks_loaded == old @ticks_loaded + Int(is_loading) and @next_to_load == old @next_to_load
  }

  // No train is driven toward an arrival sensor that's silent.
  claim result.receive & ~readings.arrival.clear == 0 by bits

  // Once an arrival sensor has reported a train, its device holds until that train is released.
  spec reported = old @arrived | (old @reserved & readings.arrival.covered)
  claim @is_stopped or is_within(reported, @arrived | old @leaving) by bits
  claim result.receive & @arrived == 0 by bits

  // The proof in separation.stet builds on this.
  claim if old @is_stopped {
    self == old self
  } else {
    is_lawful_step(old self, self, plan.section_count, readings)
  } by bits

  if @is_stopped { return all_hold }
  @follow_trains(plan.section_count, readings)

  // A section that's vacated on this tick can't be given to another train until the next.
  was_reserved = @reserved
  @free(@leaving & readings.exit.clear)
  known_clear = ~was_reserved & readings.arrival.clear & readings.exit.clear
  way_is_clear = sections.behind(known_clear, plan.section_count) & readings.exit.clear
  ready = if @load(plan) { @entered } else { @entered & ~station }
  @release(plan, ready & way_is_clear & ~@released)

  Commands {
    receive: @reserved & readings.arrival.clear & ~@arrived & ~@released,
    release: @released,
  }
}

// Skips up to `most` steps that would only repeat the last one, which started from `before`. The
// readings have to stay the same. Returns how many it skipped.
pub inline fn Controller.wait(edit self, plan: Plan, before: Controller, most: Size) -> Size {
  claim self == Controller { ..old self, ticks_loaded: @ticks_loaded }
  claim result <= most

  // Loading gains just the ticks that are skipped, and never runs past its time.
  claim if old self == before {
    @ticks_loaded == old @ticks_loaded and result == most
  } else {
    @ticks_loaded == old @ticks_loaded + result
      and (result == 0 or @ticks_loaded <= plan.loading_time(@next_to_load))
  }

  if self == before { return most }
  if self != Controller { ..before, ticks_loaded: @ticks_loaded } { return 0 }
  skipped = min(most, Int(plan.loading_ticks[@next_to_load]) - @ticks_loaded)
  @ticks_loaded += u32(skipped)
  skipped
}

inline fn Controller.follow_trains(edit self, count: SectionCount, readings: Readings) {
  @entered |= @reserved
    & (sections.ahead_of(readings.exit.covered, count) | readings.arrival.covered)
  @arrived |= @reserved & readings.arrival.covered
  @leaving |= @released & readings.exit.covered
}

inline fn Controller.free(edit self, vacated: Sections) {
  @reserved &= ~vacated
  @entered &= ~vacated
  @arrived &= ~vacated
  @released &= ~vacated
  @leaving &= ~vacated
}

// Counts a tick of loading, and returns whether a loaded train is waiting in the station.
inline fn Controller.load(edit self, plan: Plan) -> Bool {
  if @arrived & ~@released & station == 0 { return false }
  if @ticks_loaded >= plan.loading_ticks[@next_to_load] { return true }
  @ticks_loaded += 1
  false
}

inline fn Controller.release(edit self, plan: Plan, from: Sections) {
  @released |= from
  @reserved |= sections.ahead_of(from, plan.section_count)
  if from & station != 0 {
    @ticks_loaded = 0
    @next_to_load = u8((Int(@next_to_load) + 1) % plan.loading_ticks.size)
  }
}

spec fn next(section: Section, count: SectionCount) -> Section {
  if section + 1 < count { section + 1 } else { 0 }
}

// The sensor at the start of a section is the exit sensor of the one before it.
spec fn is_known_clear(
  reserved: Sections,
  readings: Readings,
  before: Section,
  section: Section,
) -> Bool {
  not has(reserved, section)
    and has(readings.exit.clear, before)
    and has(readings.arrival.clear, section)
    and has(readings.exit.clear, section)
}
