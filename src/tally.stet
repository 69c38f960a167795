// How the silences of one sensor ended.
import ./ride { Ending, Failure }
import ./tick_range { TickRange }
import ./train { Mishap }
import ./units { Tick }

// A kind of failure in one section, and the ticks from which a silence ends in it. The details are
// the first tick's.
pub data Way { ticks: List<TickRange>, failed_at: Tick, failure: Failure }
  where not ticks.is_empty()

spec fn Way.has(self, tick: Int) -> Bool {
  any range in @ticks { range.has(tick) }
}

spec fn Way.count(self) -> Int { @ticks.sum(range => range.count()) }

pub type Tally {
  pub readonly parked: Size = 0,
  pub readonly failed: Size = 0,
  pub readonly ways: List<Way> = [],
}
  // The ways account for every silence that failed, and none is listed twice.
  claim (@failed == 0) == @ways.is_empty()
  claim @failed == @ways.sum(way => way.count())
  claim every i, way in @ways {
    every earlier in 0..i { not is_same_way(@ways[earlier].failure, way.failure) }
  }

pub fn Tally.new() -> Tally { Tally {} }

spec fn Tally.lists(self, tick: Int, mishap: Mishap, section: Int) -> Bool {
  any way in @ways {
    way.failure.mishap == mishap and way.failure.state.section == section and way.has(tick)
  }
}

// Ranges should be added in order of their ticks. `ending` is that of the range's first.
pub fn Tally.add(edit self, range: TickRange, ending: Ending) {
  claim @parked + @failed == old @parked + old @failed + range.count()
  claim if ending.failure is none { @failed == old @failed } else { @parked == old @parked }

  // These ticks are listed under their own way of failing, and no other tick is gained or lost.
  claim every tick: Int, mishap: Mishap, section: Int {
    is_added = range.has(tick)
      and ending.failure is some(failure)
      and failure.mishap == mishap
      and failure.state.section == section
    @lists(tick, mishap, section) == ((old self).lists(tick, mishap, section) or is_added)
  }

  failure = ending.failure else {
    @parked += range.count()
    return
  }

  @failed += range.count()
  if @ways.find_where(way => is_same_way(way.failure, failure)) is some(i) {
    @ways[i].add(range)
  } else {
    @ways.push(Way { ticks: [range], failed_at: ending.tick, failure })
  }
}

fn Way.add(edit self, range: TickRange) {
  claim @failure == old @failure and @count() == (old self).count() + range.count()
  claim every tick: Int { @has(tick) == ((old self).has(tick) or range.has(tick)) }

  edit open = @ticks[@ticks.size - 1]
  if open.end == range.first { open.end = range.end } else { @ticks.push(range) }
}

// Whether a tally would put the two together.
pub fn ends_alike(a: Ending, b: Ending) -> Bool {
  match (a.failure, b.failure) {
    (some(one), some(other)) => is_same_way(one, other)
    (none, none) => true
    else => false
  }
}

// It doesn't matter which train it befalls.
fn is_same_way(a: Failure, b: Failure) -> Bool {
  a.mishap == b.mishap and a.state.section == b.state.section
}
