// How the silences of one sensor ended.
import ./ride { Ending, Failure }
import ./units { Tick }

pub data Range { first: Tick, last: Tick } where first <= last

// A kind of failure in one section, and the ticks from which a silence ends in it. The details are
// the first tick's.
pub data Way { ticks: List<Range>, failed_at: Tick, failure: Failure } where not ticks.is_empty()

pub type Tally {
  pub readonly parked: Size = 0,
  pub readonly failed: Size = 0,
  pub readonly ways: List<Way> = [],
}
  claim (@failed == 0) == @ways.is_empty()

pub fn Tally.new() -> Tally { Tally {} }

// Ranges should be added in order of their ticks. `ending` is that of the range's first.
pub fn Tally.add(edit self, range: Range, ending: Ending) {
  count = range.last - range.first + 1
  failure = ending.failure else {
    @parked += count
    return
  }

  @failed += count
  if @ways.find_where(way => is_same_way(way.failure, failure)) is some(i) {
    @ways[i].add(range)
  } else {
    @ways.push(Way { ticks: [range], failed_at: ending.tick, failure })
  }
}

fn Way.add(edit self, range: Range) {
  edit open = @ticks[@ticks.size - 1]
  if open.last + 1 == range.first { open.last = range.last } else { @ticks.push(range) }
}

// Whether a tally would put the two together.
pub fn ends_alike(a: Ending, b: Ending) -> Bool {
  match (a.failure, b.failure) {
    (some(one), some(other)) => is_same_way(one, other)
    (none, none) => true
    else => false
  }
}

// It doesn't matter which train it befalls.
fn is_same_way(a: Failure, b: Failure) -> Bool {
  a.mishap == b.mishap and a.state.section == b.state.section
}
