// Combines the trains' outcomes into the whole ride's.
part of survey

// A tick that some train has no span for doesn't count.
pub spec fn every_train_parks(surveys: [Survey], tick: Int) -> Bool {
  every survey in surveys { survey.outcome_at(tick) == some(:parked) }
}

// This train is the first to fail after a stop at any of these ticks. It always does so in the way
// that `span` does, which has the first of them.
pub data Blame { ticks: TickRange, train: Size, span: Span }

pub spec fn Blame.is_borne_out(self, surveys: [Survey]) -> Bool {
  @train < surveys.size
    and @span.forecast.outcome != :parked
    and @span.branches.has(@ticks.first)
    and surveys[@train].bears_out(@span)
    and every tick in @ticks.first..@ticks.end {
      surveys[@train].outcome_at(tick) == some(@span.forecast.outcome)
        and if are_true(surveys) { fails_first(surveys, @train, tick) }
    }
}

pub spec fn are_true(surveys: [Survey]) -> Bool {
  every survey in surveys { survey.is_true() }
}

// In single steps, this train comes to its end while every other that fails is still moving. One
// that's later in the layout may fail on the same tick.
pub spec fn fails_first(surveys: [Survey], train: Int, tick: Int) -> Bool {
  opaque

  culprit = surveys.get(train) else return false
  every i, other in surveys {
    i == train
      or other.outcome_at(tick) == some(:parked)
      or outlasts(other.route, culprit.route, tick, lead: Int(i < train))
  }
}

pub data RideOutcomes { parked: Size, blames: List<Blame> }

pub fn RideOutcomes.new(surveys: [Survey], start: Tick, end: Tick) -> RideOutcomes {
  require start <= end

  // A stop fails exactly when some train does, and it's blamed on the first to fail.
  claim every tick in start..end {
    every_train_parks(surveys, tick) or is_failing(result.blames, tick)
  }

  claim every blame in result.blames {
    start <= blame.ticks.first and blame.ticks.end <= end and blame.is_borne_out(surveys)
  }

  // Each stop is counted once, and as parked only if every train is.
  claim result.parked == parked_count(surveys, start, end)
  claim result.parked + result.blames.sum(blame => blame.ticks.count()) == end - start

  var cursors = List.filled(surveys.size, Cursor {}), spans = List<Span>()
  var parked: Size = 0, blames = List<Blame>(), now: Tick = start
  while now < end {
    invariant start <= now <= end and are_true_to(cursors, surveys)

    // No tick is passed over without an outcome.
    invariant every tick in start..now {
      every_train_parks(surveys, tick) or is_failing(blames, tick)
    }

    invariant every blame in blames {
      start <= blame.ticks.first and blame.ticks.end <= now and blame.is_borne_out(surveys)
    }

    invariant parked + blames.sum(blame => blame.ticks.count()) == now - start

    next = min(find_spans(surveys, now, edit cursors, edit spans), end)
    match first_to_fail(spans) {
      :nobody => {
        prove every tick in now..next { every_train_parks(surveys, tick) }
        parked += next - now
      }
      :train(train) => {
        prove every tick in now..next { not every_train_parks(surveys, tick) }
        prove every tick in now..next {
          if are_true(surveys) { fails_first(surveys, train, tick) }
        } by {
          leader_fails_first(surveys, spans, train, tick)
        }

        add_blame(edit blames, Blame {
          ticks: TickRange { first: now, end: next },
          train,
          span: spans[train],
        })
      }
      :unclear(train) => {
        cursors[train].refine(surveys[train], spans[train])
        continue
      }
    }

    now = next
  }

  RideOutcomes { parked, blames }
}

pub spec fn parked_count(surveys: [Survey], start: Int, end: Int) -> Int {
  range_list(start, end).count(tick => every_train_parks(surveys, tick))
}

pub spec fn is_failing(blames: [Blame], tick: Int) -> Bool {
  any blame in blames { blame.ticks.has(tick) }
}

fn add_blame(edit blames: List<Blame>, blame: Blame) {
  claim every tick: Int {
    is_failing(blames, tick) == (is_failing(old blames, tick) or blame.ticks.has(tick))
  }

  if blames.last() is some(open)
      and (open.ticks.end, open.train) == (blame.ticks.first, blame.train)
      and open.span.forecast.outcome == blame.span.forecast.outcome {
    blames[blames.size - 1].ticks.end = blame.ticks.end
  } else {
    blames.push(blame)
  }
}

type Culprit = nobody | train(Size) | unclear(vaguest: Size)

// A ride ends at its earliest failure, or at the first train's if there's a tie. Each train has a
// span here, for the same stop.
fn first_to_fail(spans: [Span]) -> Culprit {
  claim never allocates
  claim (result == :nobody) == every span in spans { span.forecast.outcome == :parked }
  claim if result is :train(culprit) { leads(spans, culprit) }

  var leader = spans.find_where(span => span.forecast.outcome != :parked) else return :nobody
  for i, span in spans {
    if span.forecast.outcome != :parked and span.latest() < spans[leader].latest() { leader = i }
  }

  var vaguest = leader, has_rival = false
  for i, span in spans {
    if i == leader or span.forecast.outcome == :parked { continue }
    if (span.earliest(), i) > (spans[leader].latest(), leader) { continue }
    has_rival = true
    if doubt(span) > doubt(spans[vaguest]) { vaguest = i }
  }

  if has_rival { :unclear(vaguest) } else { :train(leader) }
}

spec fn leads(spans: [Span], train: Int) -> Bool {
  spans.get(train) is some(leader)
    and leader.forecast.outcome != :parked
    and every i, span in spans {
      i == train
        or span.forecast.outcome == :parked
        or leader.ends_before(span, lead: Int(i < train))
    }
}

fn doubt(span: Span) -> Int { span.latest() - span.earliest() }

// Sets `spans` to each train's span for a stop at `now`, and returns where the shortest ends.
fn find_spans(
  surveys: [Survey],
  now: Tick,
  edit cursors: [Cursor],
  edit spans: List<Span>,
) -> Tick {
  proved require are_true_to(cursors, surveys) and now < units.last_tick

  claim are_true_to(cursors, surveys) and spans.size == surveys.size and now < result
  claim every i, span in spans {
    surveys[i].bears_out(span) and span.branches.first <= now and result <= span.branches.end
  }

  var next = units.last_tick
  spans.clear()
  for train, survey in surveys {
    invariant are_true_to(cursors, surveys) and spans.size == train and now < next

    found = cursors[train].advance(survey, now)
    next = min(next, found.branches.end)
    spans.push(found)
  }

  next
}

// A place in one train's survey. The parts of a refined span stand in for it, the earliest last.
data Cursor { index: Size = 0, parts: List<Span> = [] }

spec fn are_true_to(cursors: [Cursor], surveys: [Survey]) -> Bool {
  cursors.size == surveys.size and every i, cursor in cursors { cursor.is_true_to(surveys[i]) }
}

spec fn Cursor.is_true_to(self, survey: Survey) -> Bool {
  every part in @parts { survey.bears_out(part) }
}

spec fn Survey.bears_out(self, span: Span) -> Bool {
  (span.is_true(@route) or not @is_true())
    and every tick in span.branches.first..span.branches.end {
      @outcome_at(tick) == some(span.forecast.outcome)
    }
}

inline fn Cursor.advance(edit self, survey: Survey, tick: Tick) -> Span {
  proved require @is_true_to(survey)

  claim @is_true_to(survey) and survey.bears_out(result) and result.branches.has(tick)

  proof tilings_are_in_order(survey.spans, survey.start, survey.route.end)
  while @parts.last() is some(part) {
    if part.branches.has(tick) { return part }
    _ = @parts.pop()
  }

  while not survey.spans[@index].branches.has(tick) { @index += 1 }
  survey.spans[@index]
}

// `span` is the one that `advance` last gave.
fn Cursor.refine(edit self, survey: Survey, span: Span) {
  proved require @is_true_to(survey) and survey.bears_out(span)

  claim @is_true_to(survey)

  (early, late) = span.refine(survey.route)
  _ = @parts.pop()
  if late is some(rest) { @parts.push(rest) }
  @parts.push(early)
}
