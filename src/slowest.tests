test "of equally slow stops, the first is kept" {
  first = SafeStop { pressed_at: 1, ticks_to_park: 10 }
  second = SafeStop { pressed_at: 2, ticks_to_park: 10 }
  expect first.is_slower_than(second) and not second.is_slower_than(first)
}
