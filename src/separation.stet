// The proof that two trains never share a section. Nothing calls these functions.
//
// It leaves out the physics. A nose may cross into the next section at any time that it's released,
// a tail may follow at any time after that, and any sensor may be silent on any tick. The
// controller has the trains accounted for at start-up, and neither its steps nor their moves can
// change that.
part of controller

// The sections that have a train's nose, and those that have the tail of a train whose nose has
// left.
pub data Traffic { noses: Sections, tails: Sections }

pub proof fn start_up_accounts_for_trains(plan: Plan, readings: Readings, noses: Sections) {
  require is_within(noses, sections.all(plan.section_count) & ~readings.arrival.clear)

  claim Controller.new(plan, readings)
    .accounts_for(Traffic { noses, tails: 0 }, plan.section_count) by bits
}

pub fn a_step_loses_no_train(
  edit controller: Controller,
  plan: Plan,
  readings: Readings,
  traffic: Traffic,
) {
  claim if (old controller).accounts_for(traffic, plan.section_count)
      and is_truthful(readings, traffic) {
    controller.accounts_for(traffic, plan.section_count)
  }

  spec before = controller
  _ = controller.step(plan, readings)
  proof lawful_steps_lose_no_train(before, controller, plan.section_count, readings, traffic)
}

proof fn lawful_steps_lose_no_train(
  before: Controller,
  after: Controller,
  count: SectionCount,
  readings: Readings,
  traffic: Traffic,
) {
  claim if is_lawful_step(before, after, count, readings)
      and before.accounts_for(traffic, count)
      and is_truthful(readings, traffic) {
    after.accounts_for(traffic, count)
  } by bits
}

// What a step does to the sets that matter here, leaving open which trains it chooses to release.
spec fn is_lawful_step(
  before: Controller,
  after: Controller,
  count: SectionCount,
  readings: Readings,
) -> Bool {
  seen = sections.ahead_of(readings.exit.covered, count) | readings.arrival.covered
  kept = ~(before.leaving & readings.exit.clear)
  fresh = after.released & ~before.released

  after.entered == (before.entered | (before.reserved & seen)) & kept
    and after.leaving == (before.leaving | (before.released & readings.exit.covered)) & kept
    and after.released == (before.released & kept) | fresh
    and after.reserved == (before.reserved & kept) | sections.ahead_of(fresh, count)
    and is_within(fresh, after.entered)
    and is_within(sections.ahead_of(fresh, count), ~before.reserved)
}

// `moves` has the noses and the tails that leave their sections on one tick.
pub proof fn released_trains_never_meet(
  controller: Controller,
  count: SectionCount,
  traffic: Traffic,
  moves: Traffic,
) {
  require controller.accounts_for(traffic, count)
  require is_within(moves.noses, traffic.noses & controller.released)

  claim sections.ahead_of(moves.noses, count) & (traffic.noses | traffic.tails) == 0 by bits
  claim controller.accounts_for(traffic.after(moves, count), count) by bits
}

spec fn Controller.accounts_for(self, traffic: Traffic, count: SectionCount) -> Bool {
  occupied = traffic.noses | traffic.tails
  promised = sections.ahead_of(traffic.noses & @released, count)

  traffic.noses & traffic.tails == 0
    and is_within(occupied, @reserved)
    and is_within(promised, @reserved & ~occupied & ~@entered)
    and is_within(traffic.tails, @released)
    and is_within(@leaving, @released & ~traffic.noses)
    and is_within(@released, @entered)
    and is_within(@entered, @reserved)
    and is_within(@reserved, sections.all(count))
}

// A sensor may be silent, but it doesn't lie.
pub spec fn is_truthful(readings: Readings, traffic: Traffic) -> Bool {
  is_within(readings.exit.covered, traffic.tails)
    and is_within(readings.exit.clear, ~traffic.tails)
    and is_within(readings.arrival.covered, traffic.noses | traffic.tails)
}

spec fn Traffic.after(self, moves: Traffic, count: SectionCount) -> Traffic {
  Traffic {
    noses: (@noses & ~moves.noses) | sections.ahead_of(moves.noses, count),
    tails: (@tails & ~moves.tails) | moves.noses,
  }
}

spec fn is_within(inner: Sections, outer: Sections) -> Bool { inner & ~outer == 0 }
