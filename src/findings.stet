// How a circuit's emergency stops ended.
import ./ride { Failure }
import ./tick_range { TickRange }
import ./units { Tick }

// The stops at these ticks all fail in the same way. The details are the first one's.
pub data FailingStops { ticks: TickRange, failed_at: Tick, failure: Failure }

pub type Findings {
  pub readonly parked: Size = 0,
  pub readonly failed: Size = 0,
  pub readonly failing: List<FailingStops> = [],
}
  // Every stop that failed is listed.
  claim @failed == @failing.sum(stops => stops.ticks.count())

pub fn Findings.new() -> Findings { Findings {} }

pub fn Findings.is_safe(self) -> Bool { @failed == 0 }

pub spec fn Findings.lists(self, tick: Int) -> Bool {
  any stops in @failing { stops.ticks.has(tick) }
}

// They should be added in order of their ticks.
pub fn Findings.add_failed(edit self, stops: FailingStops) {
  claim not @is_safe() and @failed == old @failed + stops.ticks.count()
  claim @failing.last() is some(added)
    and added.ticks.end == stops.ticks.end
    and is_alike(added.failure, stops.failure)
  claim every tick: Int {
    @lists(tick) == ((old self).lists(tick) or stops.ticks.has(tick))
  }

  @failed += stops.ticks.count()
  if @failing.last() is some(open)
      and open.ticks.end == stops.ticks.first
      and is_alike(open.failure, stops.failure) {
    @failing[@failing.size - 1].ticks.end = stops.ticks.end
  } else {
    @failing.push(stops)
  }
}

pub fn Findings.add_parked(edit self, count: Size) {
  claim @failed == old @failed

  @parked += count
}

fn is_alike(a: Failure, b: Failure) -> Bool {
  a.mishap == b.mishap and a.train == b.train and a.state.section == b.state.section
}
