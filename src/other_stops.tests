import ./ride { start_of }
import ./samples { roomy_layout }
import ./sweep { plain_circuits }

// These trains are planned ahead. Some of the rides have failing stops in every circuit.
test "the counts and the earliest failure are those of running each stop" {
  set_time_limit(120s)
  course = Course.new(roomy_layout(u64(each(0..12))))
  (some(circuits), some(next)) = (plain_circuits(course, last: 3), start_of(course, 4))
    else panic("the ride gets through three circuits")

  for checked in 1..=3 {
    rest = [0, 1, 2, 3].filter(circuit => circuit != checked)
    earliest = rest
      .first_where(circuit => not circuits[circuit].is_safe())
      .map(circuit => EarliestFailure { circuit, stops: circuits[circuit].failing[0] })

    expect try_all(course, sweep.sweep(course, checked), until: next.tick) == OtherStops {
      parked: rest.sum(circuit => circuits[circuit].parked),
      failed: rest.sum(circuit => circuits[circuit].failed),
      earliest,
    }
  }
}
