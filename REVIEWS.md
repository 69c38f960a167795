# Reviews

## 2027-01-08, at e2843dd

**No bug found.**

### What I tried
- **Whole reports against a separate model** that steps every tick, with no forecasts. About 9,400 matched to the letter, 384 of them with `--sensors`. Some 7,000 had a grip, a speed, `friction` or `drag` just to either side of the value at which the outcome changes. The model copies the program's physics and controller, so it tests the shortcuts and not those rules.
- **55,000 more generated layouts,** on 1, 2 or 4 cores, with no panic. They had devices of a few millimeters, sensors at a device's very ends, trains that only just fit, no friction, and the station anywhere in the lap.
- **`--without`** against a copy with the trains deleted, for 3,400 line-ups with `--sensors`. All matched, and the runs that they printed reproduced their failures.
- **Odd input:** names that are empty, repeated, in the wrong case or not UTF-8; a layout that's cut short, doubled, piped in or nested a million deep; repeated and misspelled fields; numbers out of range; and a full disk for the output.
- **The largest layout** with a height for every millimeter, which takes 4 s.

### For the owner to decide
README.md names both of these gaps, so neither counts as a bug.

1. **A SAFE ride can fail at a stop in another circuit. Should `check` try stops in more than one?** Of 1,766 generated layouts that were SAFE with `--sensors`, 15 were UNSAFE for circuit 1, 2, 4, 5 or 150.
   - The first circuit, which every ride goes through: in layouts/unsettled.json, set the lift's `speed` to 1010. `check` says SAFE, but `run --stop-at 8345` ends with "red overruns midway at tick 11671".
   - Later circuits, even with one train: this is SAFE with `--sensors`, but one stop in each of circuits 4, 5, 6 and 150 fails, as `run --stop-at 6836` shows.

         {"heights": [[0, 19], [138, 19], [176, 4], [205, 0], [234, 19], [613, 19]],
          "devices": [
            {"name": "station", "kind": "station", "from": 0, "sensor": 137, "to": 138, "speed": 238, "grip": 2.8673},
            {"name": "lift", "kind": "lift", "from": 205, "sensor": 234, "to": 613, "speed": 421}],
          "trains": [{"name": "red", "length": 58, "loading": 0}], "friction": 0.005}

2. **A long, slow chain that's level or slopes down can keep `check` busy for over a minute, with no sign of progress. Is that acceptable?** Six of the 55,000 layouts ran past my limit of 20 s. The worst took 79 s on four cores, with `friction` 0 and 11 m of level chain at 176 mm/s. One took 24 s with an ordinary `friction` of 0.01, and 6 m of chain at 65 mm/s on a 1% downward slope.

I also tried two silent sensors at once, and a stop while one is silent, at random ticks on about 3,000 layouts that are SAFE with `--sensors`. None failed.
