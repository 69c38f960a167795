# Notes

## Open questions about the spec
- Is a wait of about 90 s acceptable on a long, slow, falling chain? You accepted 13 s for 6 m of it at 65 mm/s, but that was for circuit N's stops alone. The other stops add the rest, and I took it that an exact answer comes first.

## Rules that must always hold
1. A train is released only when the whole next section is known to be clear, so two trains never share a section.
2. A silent sensor never counts as proof.
3. After an emergency stop, every lift and brake holds, and no train is released.
4. My ride is called SAFE only if it runs to the end of circuit N + 100 with no failure, where N is the checked circuit, and a stop at every tick from switching on until then leaves every train parked at a lift or a brake.
5. Every failure that I'm shown, including one found by running on, comes with a run that reproduces it exactly, on any number of cores.
6. A train has no motor: away from the lifts and brakes, nothing that the controller does affects it.
7. No shortcut changes an answer: I get what stepping every tick of every branch would give, on any number of cores.
8. The station keeps each train for its own loading time.
9. With `--sensors`, my ride is called SAFE only if it's SAFE without, and any one sensor falling silent, at start-up or at any tick of the checked circuit, leaves every train parked.
10. The counts and ticks of silences are exactly what running each one would give, and each printed run reproduces its failure, on any number of cores.
11. Leaving a train off gives the verdict and the figures that I'd get by deleting it from the layout.
12. My layout file is never changed.
13. The counts of stops and the earliest failing stop are exactly what running each stop would give, and the printed run reproduces its failure, on any number of cores.

## Other rules
- The typical circuit is the third time that the first train goes around, from one dispatch to its next.
- Stops outside circuit N are tried only if that circuit's all park and running on finds no failure. They're from tick 0 up to but not including the end of circuit N + 100, and all are counted, even after one has failed.
- Such a stop has the outcome of `run --stop-at`, however much later the ride parks or fails. It's named for the circuit in which it's pressed.
- SAFE covers exactly the loading times given, and `check` tries no others.
- A silent sensor reports nothing, which the controller can tell from a report of "no train". A sensor that lies isn't modeled.
- `check` tries silent sensors only with `--sensors`, and only on a ride that's SAFE without it. A SAFE report without the option says that they weren't tried.
- A silence has the outcome of `run --silence`, however long after the circuit the ride parks or fails.
- Silences that fail get a paragraph for each sensor and way. A way is a kind of failure and the section that it names, whichever train it befalls, so consecutive ticks are one range even where the train changes.
- Those paragraphs follow the layout's order of devices, with arrival before exit, and then their earliest ticks. Each has the run for its earliest tick.
- A printed run quotes a sensor's name as it does the file's, and joins one that begins with a dash to the option, as in `--silence=-trim.exit=0`.
- `run` takes `--without` too, since a failure's run has to reproduce it. It prints just what it would for a layout with those trains deleted.
- A printed run leaves off the same trains as its check. They come right after the file, once each and in the layout's order, and are quoted and joined as a sensor's name is.
- Every report of a check with `--without` has the `Without:` line, even one that tries no stops.
- With `--without`, a fault in the layout is reported first, then the first unknown name as I typed them, and only then that no train remains.
- An emergency stop closes a brake even on a train that's already released. That train may still slide on into the section that was reserved for it, which isn't an overrun.
- Branches may be settled together, and a straight may share a row of the slope table, so long as every answer is exactly what stepping gives.
- `check` never cuts its work short or gives a rough answer, however long it takes, and shows no progress. A `friction` of 0 is allowed.
- A coaster's size is limited as README.md says, such as to 8 trains and 32 sections, since fixed point and a small state need limits.
- Of the trains that aren't left off, the first starts on the station's arrival sensor, and the others on those of the devices behind it, in the layout's order.
- A section whose arrival sensor is silent at start-up is never taken to be clear.
- Outside the station, a train is released as soon as it's in a section and the next is known to be clear, so it may pass an open brake at full speed.
- Loading is timed from when the train reaches the station's arrival sensor, since the controller can't see it stop. So it stands still for a little less, and with a very short time it may not stop at all.
- A silent sensor doesn't press the emergency stop. The trains queue up behind it, and `run` counts that as safely parked.
- A train that's held while it straddles two sections is safely parked. Whether the ride could restart after a stop isn't checked.
- A run ends at its first failure, which may hide a later one. Of two on the same tick, the train that's first in the layout is reported.
- A run with `--stop-at` or `--silence` ignores `--circuit`, and goes on until the ride has parked or failed.
- A circuit's ticks include its start and not its end.
- Neighboring stops are reported as one range if the same train fails in the same way in the same section.
- If the ride fails in normal running by the end of the circuit, `check` reports only that, with no throughput.
- A failure that's found by running on is named for the lowest circuit whose run ends in it. So one on the very tick of the first train's dispatch is in the circuit that ends there.
- The average is 100 dispatches of each train, over the time from the end of the checked circuit to the end of running on. It's rounded as the throughput is, to a tenth, with a tie going to the even digit.
- A train that's slower than 1 mm/s and isn't gaining speed sticks.
- Forces are rounded down, which gives a train as much speed as a fall of about 3 mm in a kilometer. Any `friction` but 0 outweighs that.
- A printed run names the layout as `check` was given it. If that was a pipe, the run needs the same input again.
- If stepping a stop ever contradicts its forecast, `check` panics and gives no verdict.
