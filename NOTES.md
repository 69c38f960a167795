# Notes

## Rules that must always hold
1. A train is released only when the whole next section is known to be clear, so two trains never share a section.
2. A silent sensor never counts as proof.
3. After an emergency stop, every lift and brake holds, and no train is released.
4. A train has no motor: away from the lifts and brakes, nothing that the controller does affects it.
5. The station keeps each train for its own loading time.
6. My ride is called SAFE only if it runs to the end of circuit N + 100 with no failure, where N is the checked circuit, and a stop at every tick from switching on until then leaves every train parked at a lift or a brake. With `--sensors`, so must any one sensor falling silent, at start-up or at any tick of circuit N.
7. Every answer is exact, however long it takes, and is the same on any number of cores. The counts, the ticks and the earliest failure are what stepping every tick of each stop or silence would give, and every failure that I'm shown comes with a run that reproduces it exactly.
8. Leaving a train off gives the verdict and the figures that I'd get by deleting it from the layout.
9. My layout file is never changed.

## Other rules

### The ride
- Of the trains that aren't left off, the first starts on the station's arrival sensor, and the others on those of the devices behind it, in the layout's order.
- Outside the station, a train is released as soon as it's in a section and the next is known to be clear, so it may pass an open brake at full speed.
- Loading is timed from when the train reaches the station's arrival sensor, since the controller can't see it stop. So it stands still for a little less, and with a very short time it may not stop at all.
- A train that's slower than 1 mm/s and isn't gaining speed sticks.
- Forces are rounded down, which gives a train as much speed as a fall of about 3 mm in a kilometer. Any `friction` but 0 outweighs that.

### Stops and silences
- An emergency stop closes a brake even on a train that's already released. That train may still slide on into the section that was reserved for it, which isn't an overrun.
- A train that's held while it straddles two sections is safely parked. Whether the ride could restart after a stop isn't checked.
- The controller can tell a silent sensor from a report of "no train". A sensor that lies isn't modeled.
- A section whose arrival sensor is silent at start-up is never taken to be clear.
- `check` gives a stop or a silence the outcome that `run` does, however much later the ride parks or fails.
- A run ends at its first failure, which may hide a later one. Of two on the same tick, the train that's first in the layout is reported.

### Reports
- A circuit's ticks include its start and not its end.
- Neighboring stops are reported as one range if the same train fails in the same way in the same section.
- If the ride fails in normal running by the end of the checked circuit, `check` reports only that, with no throughput.
- A failure that's found by running on is named for the lowest circuit whose run ends in it. So one on the very tick of the first train's dispatch is in the circuit that ends there.
- The average is 100 dispatches of each train, over the time from the end of the checked circuit to the end of running on. It's rounded as the throughput is, to a tenth, with a tie going to the even digit.
- The other stops are all counted, even after one has failed. The earliest to fail is named for the circuit in which it's pressed.
- For silences, a way of failing is a kind of failure and the section that it names, whichever train it befalls. So consecutive ticks are one range even where the train changes.
- The paragraphs on silences follow the layout's order of devices, with arrival before exit, and then their earliest ticks.
- Every report of a check with `--without` has the `Without:` line, even one that tries no stops.
- With `--without`, a fault in the layout is reported first, then the first unknown name as I typed them, and only then that no train remains.

### Printed runs
- A printed run names the layout as `check` was given it. If that was a pipe, the run needs the same input again.
- It leaves off the same trains as its check. They come right after the file, once each and in the layout's order.
- It quotes the name of a sensor or a train as it does the file's, and joins one that begins with a dash to the option, as in `--silence=-trim.exit=0`.
