// The proofs about loading that take more than one step. Nothing calls these functions.
part of controller

spec fn Plan.loading_time(self, train: Int) -> Int { @loading_ticks.get(train) else 0 }

spec fn Controller.has_train_to_load(self) -> Bool { has(@arrived, 0) and not has(@released, 0) }

spec fn is_dispatch(before: Controller, after: Controller) -> Bool {
  has(after.released, 0) and not has(before.released, 0)
}

// This is so at start-up, and from each dispatch until the next train arrives.
spec fn Controller.is_between_loads(self) -> Bool {
  @ticks_loaded == 0 and not @has_train_to_load()
}

// Nobody's loading is cut short. Whatever the sensors report on each tick, the next dispatch comes
// a whole loading time or more after the station's arrival sensor has reported a train.
pub fn next_dispatch(start: Controller, plan: Plan, history: [Readings]) -> Int? {
  claim if start.is_between_loads() and result is some(tick) {
    any arrival in 0..=tick {
      has(history[arrival].arrival.covered, 0)
        and arrival + plan.loading_time(start.next_to_load) <= tick
    }
  }

  var controller = copy start
  spec var arrival = 0
  for tick, readings in history {
    invariant controller.next_to_load == start.next_to_load
    invariant if start.is_between_loads() and not controller.is_between_loads() {
      0 <= arrival < tick
        and has(history[arrival].arrival.covered, 0)
        and arrival + controller.ticks_loaded <= tick
    }

    before = controller
    spec arrival = if before.is_between_loads() { tick } else { arrival }
    _ = controller.step(plan, readings)
    if has(controller.released, 0) and not has(before.released, 0) { return tick }
  }

  none
}

// Each step that `wait` skips would have repeated the commands, and they'd have left the controller
// just as it does.
pub fn waiting_is_stepping(before: Controller, plan: Plan, readings: Readings, most: Size) -> Bool {
  claim result

  var stepped = copy before
  commands = stepped.step(plan, readings)
  var waited = copy stepped
  spec first = stepped
  for tick in 0..waited.wait(plan, before, most) {
    invariant stepped == Controller { ..first, ticks_loaded: stepped.ticks_loaded }
    invariant stepped.ticks_loaded == first.ticks_loaded + if first == before { 0 } else { tick }

    if stepped.step(plan, readings) != commands { return false }
  }

  stepped == waited
}
