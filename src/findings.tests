import ./ride { Ending }
import ./train { Train }

const rollback = Failure { mishap: :rollback, train: 0, state: Train {} }

// The plain way to keep findings, a stop at a time.
pub fn record_stop(edit findings: Findings, pressed_at: Tick, ending: Ending) {
  match ending.failure {
    some(failure) => findings.add_failed(FailingStops {
      ticks: TickRange.only(pressed_at),
      failed_at: ending.tick,
      failure,
    })
    none => findings.add_parked(1)
  }
}

// Stop i is pressed at tick i, and ends 10 ticks later.
fn findings_of(failures: [Failure?], from: Tick = 0) -> Findings {
  var findings = Findings.new()
  for i, failure in failures {
    record_stop(edit findings, from + i, Ending { tick: from + i + 10, failure })
  }

  findings
}

fn Findings.ranges(self) -> List<(Int, Int)> {
  @failing.map(stops => (stops.ticks.first, stops.ticks.last()))
}

test "neighboring stops that fail alike share a range" {
  further = Failure { ..rollback, state: Train { nose: 9 } }
  findings = findings_of([none, rollback, further, none, rollback])
  expect findings.ranges() == [(1, 2), (4, 4)]
  expect findings.failing[0].failure == rollback and findings.failing[0].failed_at == 11
  expect findings.parked == 2 and findings.failed == 3
}

test "another mishap, train or section starts a new range" {
  other = each(
    Failure { ..rollback, mishap: :stall },
    Failure { ..rollback, train: 1 },
    Failure { ..rollback, state: Train { section: 1 } },
  )
  expect findings_of([rollback, other]).ranges() == [(0, 0), (1, 1)]
}

test "findings in two parts are the same as in one" (first: List<Bool>, second: List<Bool>) {
  failures: List<Failure?> =
    (first + second).map(has_failed => if has_failed { some(rollback) } else { none })
  var joined = findings_of(failures[..first.size])
  later = findings_of(failures[first.size..], from: first.size)
  for stops in later.failing { joined.add_failed(stops) }
  joined.add_parked(later.parked)
  expect joined == findings_of(failures)
}
