import ./train { Train }

const rollback = Failure { mishap: :rollback, train: 0, state: Train {} }
const stall = Failure { ..rollback, mishap: :stall }

// Silence i is from tick i, and ends 10 ticks later.
fn tally_of(failures: [Failure?]) -> Tally {
  var tally = Tally.new()
  for i, failure in failures {
    tally.add(TickRange.only(i), Ending { tick: i + 10, failure })
  }

  tally
}

fn Tally.ranges(self) -> List<List<(Int, Int)>> {
  @ways.map(way => way.ticks.map(range => (range.first, range.last())))
}

test "a way has all its ticks and the details of its first, whichever train fails" {
  other_train = Failure { ..rollback, train: 1, state: Train { nose: 9 } }
  tally = tally_of([none, rollback, other_train, none, other_train])
  expect tally.ranges() == [[(1, 2), (4, 4)]]
  expect tally.ways[0].failure == rollback and tally.ways[0].failed_at == 11
  expect tally.parked == 2 and tally.failed == 3
}

test "another mishap or section is another way, and ways go by their earliest ticks" {
  other = each(stall, Failure { ..rollback, state: Train { section: 1 } })
  expect tally_of([other, rollback, other]).ranges() == [[(0, 0), (2, 2)], [(1, 1)]]
}

test "a range counts for each of its ticks, and a gap parts it from the last" {
  var tally = tally_of([stall])
  tally.add(TickRange { first: 2, end: 6 }, Ending { tick: 50, failure: stall })
  tally.add(TickRange { first: 6, end: 8 }, Ending { tick: 60, failure: stall })
  tally.add(TickRange { first: 8, end: 11 }, Ending { tick: 70, failure: none })
  expect tally.ranges() == [[(0, 0), (2, 7)]]
  expect tally.parked == 3 and tally.failed == 7
}
