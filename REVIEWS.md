# Reviews

The owner has since settled the three questions below. `check` now tries stops in every circuit up to N + 100, a long wait is acceptable, and SAFE covers exactly the loading times given.

## 2027-01-08, at e2843dd

**No bug found.**

### What I tried
- **Whole reports against a separate model** that steps every tick, with no forecasts. About 9,400 matched to the letter, 384 of them with `--sensors`. Some 7,000 had a grip, a speed, `friction` or `drag` just to either side of the value at which the outcome changes. The model copies the program's physics and controller, so it tests the shortcuts and not those rules.
- **55,000 more generated layouts,** on 1, 2 or 4 cores, with no panic. They had devices of a few millimeters, sensors at a device's very ends, trains that only just fit, no friction, and the station anywhere in the lap.
- **`--without`** against a copy with the trains deleted, for 3,400 line-ups with `--sensors`. All matched, and the runs that they printed reproduced their failures.
- **Odd input:** names that are empty, repeated, in the wrong case or not UTF-8; a layout that's cut short, doubled, piped in or nested a million deep; repeated and misspelled fields; numbers out of range; and a full disk for the output.
- **The largest layout** with a height for every millimeter, which takes 4 s.

### For the owner to decide
README.md names both of these gaps, so neither counts as a bug.

1. **A SAFE ride can fail at a stop in another circuit. Should `check` try stops in more than one?** Of 1,766 generated layouts that were SAFE with `--sensors`, 15 were UNSAFE for circuit 1, 2, 4, 5 or 150.
   - The first circuit, which every ride goes through: in layouts/unsettled.json, set the lift's `speed` to 1010. `check` says SAFE, but `run --stop-at 8345` ends with "red overruns midway at tick 11671".
   - Later circuits, even with one train: this is SAFE with `--sensors`, but one stop in each of circuits 4, 5, 6 and 150 fails, as `run --stop-at 6836` shows.

         {"heights": [[0, 19], [138, 19], [176, 4], [205, 0], [234, 19], [613, 19]],
          "devices": [
            {"name": "station", "kind": "station", "from": 0, "sensor": 137, "to": 138, "speed": 238, "grip": 2.8673},
            {"name": "lift", "kind": "lift", "from": 205, "sensor": 234, "to": 613, "speed": 421}],
          "trains": [{"name": "red", "length": 58, "loading": 0}], "friction": 0.005}

2. **A long, slow chain that's level or slopes down can keep `check` busy for over a minute, with no sign of progress. Is that acceptable?** Six of the 55,000 layouts ran past my limit of 20 s. The worst took 79 s on four cores, with `friction` 0 and 11 m of level chain at 176 mm/s. One took 24 s with an ordinary `friction` of 0.01, and 6 m of chain at 65 mm/s on a 1% downward slope.

I also tried two silent sensors at once, and a stop while one is silent, at random ticks on about 3,000 layouts that are SAFE with `--sensors`. None failed.

## 2027-01-08, second review, at 77f0e23

**No bug found.** I looked where the review above didn't. Its two questions are still open.

### What I tried
- **The physics and the controller,** against a model in floating point with ten steps to a tick, whose controller knows where the trains are. Of 1,998 runs with a stop, 1,977 ended the same way, and in a typical one the trains' times agreed to 2 ms. The program reported a failure in all the other 21. Eighteen were stops in a failing range of at most 13 ticks, and three were rides on the very edge of failing.
- **Curved and finely measured tracks,** with a height every 1 to 100 mm, some with a millimeter of noise, and up to 8 trains. On 13,515 layouts, 9,229 of them with over 300 heights, the counts, ranges, slowest stop or first failure matched stepping every stop. On 432 more, `--sensors` agreed with 12,252 runs. Another, of 217 m with a height every 10 mm, ran past my limit of 60 s, as README.md warns.
- **The events that `run` prints,** in 16,140 runs, most with a stop, silences or both. They were in order, and no train was released early, into an occupied section, past a silent sensor or after a stop. A stop or a silence changed nothing before its tick. Runs of 400 circuits printed the same on 1, 4 and 64 cores.
- **The same ride described another way,** with the lap starting elsewhere and the track raised to 10 m. All 1,446 reports were the same but for the distances.
- **Long running.** Of 4,115 SAFE layouts, none failed in normal running by circuit 1,000. `check layouts/garden.json --circuit 100000` takes 9 s and under 15 MB.
- **Odd input:** a byte order mark, CRLF, UTF-16, a link, a folder, the program's own output, exponents and extra decimals, names with emoji or joiners, and options that are repeated, misplaced or huge. The three reports that README.md shows with their commands still match.

### For the owner to decide
README.md names this gap, so it doesn't count as a bug.

3. **A second's change in one loading time can make a SAFE ride crash with no stop pressed. Should `check` try a range of loading times, or README.md warn of how little it takes?**
   - In layouts/garden.json, set red's and blue's `loading` to 8. `check --without green --sensors` says SAFE. Set blue's to 7, and "red overruns station at tick 46679".
   - Checking the shortest and the longest time isn't enough. layouts/underbraked.json is SAFE (without `--sensors`) with red's `loading` at 6 or at 7, but at 6.5 "red overruns station at tick 38467".
   - It depends on the track. Of 1,151 two-train variants of the garden track that are SAFE with `--sensors`, 334 failed when blue's time moved by a second. Of 1,367 generated layouts, none did.
