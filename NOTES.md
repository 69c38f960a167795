# Notes

## Open questions about the spec
- **What is a typical circuit?** We take the third time that the first train goes around, from one dispatch to its next, and `--circuit` picks another. But some rides haven't settled by then, so **a ride that's called SAFE can fail in its very next circuit**, as layouts/unsettled.json does, and its throughput can change. Should `check` run on, say for 100 circuits, before it says SAFE? That would take about 0.1 s for layouts/club.json. No count is enough for every ride, since many don't repeat exactly.
- **What is a silent sensor?** We take it to be one that reports nothing, which the controller can tell from a report of "no train". A sensor that lies isn't modeled.
- **Should `check` also try silent sensors?** The spec branches only emergency stops, so we don't. So a SAFE ride can overrun a weak brake when one sensor falls silent. `run --silence` tries one case at a time, and `check` could try each sensor in turn.
- **Does an emergency stop close a brake on a train that's already released?** We say yes: every brake closes and every chain stops. That train may still slide on into the section that was reserved for it, which isn't an overrun.
- **Must every branch be stepped to its end?** We say no, as long as the answer for every tick is exactly what stepping would give. `check` settles neighboring branches together where bounds leave only one outcome, and steps the rest.
- **Must the slope table have a row for each millimeter?** We say no. The millimeters of a straight share a row, which holds their slope and the prefix sum before them, and gives the same sums.
- **Should `check` ever cut its work short?** We say no, so a slow chain on long, level track can take minutes or far longer, with nothing printed (README.md, Speed). Giving the slowest stop only roughly, and refusing a `friction` of 0, would avoid most of that.
- **How large can a coaster be?** The spec gives no limits, but fixed point and a small state need some. README.md lists ours, such as 8 trains and 32 sections.

## Rules that must always hold
1. A train is released only when the whole next section is known to be clear, so two trains never share a section.
2. A silent sensor never counts as proof.
3. After an emergency stop, every lift and brake holds, and no train is released.
4. My ride is called safe only if a stop at every tick of the circuit leaves every train parked at a lift or a brake.
5. Every failure that I'm shown comes with a run that reproduces it exactly.
6. A train has no motor: away from the lifts and brakes, nothing that the controller does affects it.
7. No shortcut changes an answer: I get what stepping every tick of every branch would give, on any number of cores.
8. The station keeps each train for its own loading time.

## Other rules
- The first train starts on the station's arrival sensor, and the others on those of the devices behind it, in the layout's order.
- A section whose arrival sensor is silent at start-up is never taken to be clear.
- Outside the station, a train is released as soon as it's in a section and the next is known to be clear, so it may pass an open brake at full speed.
- Loading is timed from when the train reaches the station's arrival sensor, since the controller can't see it stop. So it stands still for a little less, and with a very short time it may not stop at all.
- A silent sensor doesn't press the emergency stop. The trains queue up behind it, and `run` counts that as safely parked.
- A train that's held while it straddles two sections is safely parked. Whether the ride could restart after a stop isn't checked.
- A run ends at its first failure, which may hide a later one. Of two on the same tick, the train that's first in the layout is reported.
- A run with `--stop-at` or `--silence` ignores `--circuit`, and goes on until the ride has parked or failed.
- A circuit's ticks include its start and not its end.
- Neighboring stops are reported as one range if the same train fails in the same way in the same section.
- If the ride fails in normal running by the end of the circuit, `check` reports only that, with no throughput.
- A train that's slower than 1 mm/s and isn't gaining speed sticks.
- Forces are rounded down, which gives a train as much speed as a fall of about 3 mm in a kilometer. Any `friction` but 0 outweighs that.
- A printed run names the layout as `check` was given it. If that was a pipe, the run needs the same input again.
- If stepping a stop ever contradicts its forecast, `check` panics and gives no verdict.
