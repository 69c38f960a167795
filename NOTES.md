# Notes

## Open questions about the spec
- **What is a typical circuit?** We take the third time that the first train goes around, from one dispatch to its next, so that the queue at start-up has cleared. `--circuit` picks another.
- **What is a silent sensor?** We take it to be one that reports nothing, which the controller can tell from a report of "no train". A sensor that lies isn't modeled.
- **Does an emergency stop close a brake on a train that's already released?** We say yes: every brake closes and every chain stops. That train may still slide on into the section that was reserved for it, which isn't an overrun.

## Rules that must always hold
1. A train is released only when the whole next section is known to be clear, so two trains never share a section.
2. A silent sensor never counts as proof.
3. After an emergency stop, every lift and brake holds, and no train is released.
4. My ride is called safe only if a stop at every tick of the circuit leaves every train parked at a lift or a brake.
5. Every failure that I'm shown comes with a run that reproduces it exactly.
6. A train has no motor: away from the lifts and brakes, nothing that the controller does affects it.
