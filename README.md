# coaster

`coaster` tells the builder of a model roller coaster whether an emergency stop at any moment leaves every train safely parked. It can do the same for any one sensor falling silent.

The trains have no motors. They roll under gravity, and only a lift or a brake can stop them, so a stop at the wrong moment can leave one rolling back down a hill. You describe the track and the trains in a file. The program simulates them, along with a controller that works the lifts and brakes from track sensors alone. Each failure that it finds comes with a command that shows it happening again, exactly.

To build it, run these at the top of the project:

    stet build -o tmp/coaster
    PATH="$PWD/tmp:$PATH"

## The words that it uses

- A **tick** is a millisecond of simulated time. Ticks are counted from 0, when the ride is switched on.
- A **device** is a lift, a brake or the station.
- A **section** is the track from the end of one device to the end of the next, and is named for the device that ends it. The controller releases a train from a section only when it knows that the whole next one is clear.
- A **circuit** is the time from one dispatch of the first train, when the station releases it, to its next. Circuit 1 begins at its first dispatch.
- A **stop** is a press of the emergency stop, after which every device holds.
- A **silence** is a sensor that reports nothing from some tick on, as with a loose wire. It doesn't stop the ride, so trains queue on brakes that may never have had to hold one.
- A train is **parked** if it's standing still and a device holds it.
- A **failure** is an *overrun* (a train enters a section that it wasn't released into), a *rollback* (it starts to move backward) or a *stall* (it's at rest with nothing holding it).

## Describing a layout

A layout is a JSON file. This one is layouts/garden.json:

    {
      "heights": [
        [0, 150], [1000, 150], [3400, 1200], [3700, 1200], [5500, 50], [6000, 50],
        [7500, 850], [7900, 850], [9000, 300], [9400, 300], [10600, 800], [12000, 700],
        [13200, 50], [13600, 50], [14600, 550], [14900, 550], [15900, 100], [16300, 100],
        [17200, 280], [19000, 150]
      ],
      "devices": [
        {"name": "station", "kind": "station", "from": 0, "sensor": 800, "to": 1000, "speed": 400, "grip": 0.3},
        {"name": "lift", "kind": "lift", "from": 1000, "sensor": 3200, "to": 3700, "speed": 350},
        {"name": "midway", "kind": "brake", "from": 10700, "sensor": 11850, "to": 12000, "speed": 300, "grip": 0.8},
        {"name": "final", "kind": "brake", "from": 17300, "sensor": 18850, "to": 19000, "speed": 400, "grip": 0.8}
      ],
      "trains": [
        {"name": "red", "length": 600, "loading": 6},
        {"name": "blue", "length": 600, "loading": 6.5},
        {"name": "green", "length": 450, "loading": 4}
      ]
    }

Lengths are whole millimeters, and distances are measured along the rail. A train's position is its nose's.

| Field | What it holds |
|-|-|
| `heights` | `[distance, height]` points, joined by straight slopes. The first is at 0, and the last ends the lap at the same height. A lap can be up to 1 km long and 10 m high. |
| `devices` | 2 to 32 lifts and brakes in order of distance, one of which is the station. |
| `trains` | 1 to 8, and fewer than the devices. Each has a `name`, a `length` (50 to 5000) and a `loading` time in seconds (up to 3600). |
| `friction` | Rolling resistance in g, from 0 to 1. It's 0.015 if left out. |
| `drag` | Air resistance at 1 m/s, in m/s², from 0 to 1. It's 0.01 if left out. |

A device has a `name` and a `kind`, and runs `from` one distance `to` another. It has two sensors: `NAME.arrival` is at `sensor`, where a train waits, and `NAME.exit` is at `to`. The longest train has to fit in the device's section before `sensor`. `speed` is in mm/s (10 to 5000). `grip` is in g (up to 10), and acts in proportion to how much of the train is in the device.

| Kind | Bringing a train to its sensor | Holding it | Releasing it |
|-|-|-|-|
| `lift`, which has no `grip` | The chain pushes it at `speed` | The chain stops. A ratchet stops it rolling back, but not forward | The chain pushes it at `speed` |
| `brake` | Slows it to `speed` | Closes | Opens, so it needs a downward slope |
| `station` | Tires drive it at `speed` | Closes | Tires drive it at `speed` |

## Checking it

    $ coaster check layouts/garden.json
    Track:       19000 mm, 4 sections, 3 trains
    Circuit:     number 3 takes 30.764 s, from tick 67607 to 98371
    Throughput:  351.1 trains an hour
    Stops:       30764 tried, 30764 safely parked, 0 failed
    Slowest:     5.329 s to park, from tick 75866
    Running on:  no failure in circuits 4 to 103, to tick 3174777
    Average:     351.1 trains an hour in those circuits
    Other stops: 3144013 tried, 3144013 safely parked, 0 failed
    Silences:    not tried; add --sensors

    SAFE: a stop at any tick of the circuit leaves every train parked.

`check` looks most closely at one typical circuit, called circuit N below. That's the third, unless you pass `--circuit N`. It goes through four stages, and ends after the first that finds a failure.

1. It runs the ride to the end of circuit N, and tries a stop at every tick of that circuit.
2. It runs the ride on for 100 more circuits with no stop pressed, since the trains may not have settled into their spacing.
3. It tries a stop at every other tick, from switching on to the end of those circuits.
4. If you pass `--sensors`, it silences each sensor in turn, from switching on and from every tick of circuit N.

| Line | What it tells you |
|-|-|
| `Track:` | It gives the length of a lap, and how many sections and trains were checked. |
| `Without:` | It names any trains that you left off. |
| `Circuit:` | It says how long circuit N takes, and at which ticks it starts and ends. |
| `Throughput:` | It says how many trains would leave the station in an hour, at that circuit's pace. |
| `Stops:` | It counts the stops in circuit N, one for each tick. A stop is safely parked if every train is. |
| `Slowest:` | Of those that park, it gives the one that takes longest, and the tick at which it's pressed. |
| `Running on:` | It says that the next 100 circuits had no failure, and at which tick they end. |
| `Average:` | It gives the throughput over those 100 circuits. |
| `Other stops:` | It counts the stops at all the ticks before and after circuit N. |
| `Silences:` | It counts the silences, or says that they weren't tried. |
| `SAFE:` or `UNSAFE:` | This is the verdict. Read [What SAFE covers](#what-safe-covers) before you rely on it. |

The exit code is 0 if there's no failure, 1 if there is, and 2 for bad input.

### When a ride fails

Each failure gets a paragraph. It says when the failure happens, gives a command that reproduces it, and says which train fails, and how. The brackets hold that train's position and speed.

In layouts/daredevil.json, the midway brake can slow a train without catching it, and then it can't climb the next hill:

    $ coaster check layouts/daredevil.json
    Track:       16000 mm, 4 sections, 2 trains
    Circuit:     number 3 takes 33.611 s, from tick 79299 to 112910
    Throughput:  214.2 trains an hour
    Stops:       33611 tried, 30107 safely parked, 3504 failed
    Slowest:     4.196 s to park, from tick 106171

    A stop at any tick from 87614 to 89365 fails like this one.
      coaster run layouts/daredevil.json --stop-at 87614
      red rolls back in the final section at tick 92712 (11011 mm, 0 mm/s)

    A stop at any tick from 104419 to 106170 fails like this one.
      coaster run layouts/daredevil.json --stop-at 104419
      blue rolls back in the final section at tick 109977 (11011 mm, 0 mm/s)

    UNSAFE: some emergency stops fail.

In layouts/unsettled.json, every stop in the third circuit parks, but three seconds after it a train overruns the station:

    $ coaster check layouts/unsettled.json
    ...
    With no stop pressed, the ride doesn't complete circuit 4.
      coaster run layouts/unsettled.json --circuit 4
      blue overruns station at tick 62268 (1000 mm, 2852 mm/s)

    UNSAFE: the ride fails in normal running.

If some of the other stops fail, only the earliest is shown. In test/layouts/slipping.json, the final brake can't hold the train that starts on it:

    $ coaster check test/layouts/slipping.json
    ...
    Other stops: 2205540 tried, 2202031 safely parked, 3509 failed

    The earliest stop that fails is before circuit 1.
      coaster run test/layouts/slipping.json --stop-at 0
      blue overruns final at tick 4515 (0 mm, 221 mm/s)

    UNSAFE: some emergency stops fail.

Silences get a paragraph for each sensor and way of failing. It lists every tick tried that fails that way, and has the run for the earliest. layouts/underbraked.json is SAFE without `--sensors`, but its midway brake is too weak to hold a train:

    $ coaster check layouts/underbraked.json --sensors
    ...
    Silences:    150488 tried, 82086 safely parked, 68402 failed

    A train overruns midway if station.arrival falls silent.
      ticks: 43490 to 46880, 47448 to 56202, 56770 to 62299
      coaster run layouts/underbraked.json --silence station.arrival=43490
      red overruns midway at tick 52472 (12000 mm, 872 mm/s)
    ...
    UNSAFE: a silent sensor can make the ride fail.

### Watching one run

`run` prints each event from switching on to the end of circuit N, and has the same exit codes. `--stop-at TICK` presses the stop, and `--silence SENSOR=TICK` silences a sensor. You can combine them, and silence several sensors. With either, the run ignores `--circuit`, and goes on until the ride has parked or failed.

    $ coaster run layouts/garden.json --silence lift.exit=9000 --stop-at 12000
       tick  event
          0  red starts in the station section (800 mm)
          0  blue starts in the final section (18850 mm)
          0  green starts in the midway section (11850 mm)
       6001  red is released from station
       6572  red passes the end of station (1000 mm, 400 mm/s)
       8191  blue is released from final
       8921  blue passes the end of final (0 mm, 410 mm/s)
      10372  green is released from midway
      11000  blue stops in the station section (825 mm)
      11107  green passes the end of midway (12000 mm, 407 mm/s)
      12000  EMERGENCY STOP
      12079  red stops in the lift section (2947 mm)
      13981  green stops in the final section (17966 mm)
    Every train is safely parked at tick 13982.

### Leaving trains off

With fewer trains, the others queue less and reach the brakes at other speeds. `--without NAME` checks the ride as if that train were deleted from the layout, and leaves the file as it is. layouts/garden.json is SAFE with all three trains, but not with two:

    $ coaster check layouts/garden.json --without green
    Track:       19000 mm, 4 sections, 2 trains
    Without:     green

    No stops were tried, since the ride doesn't complete circuit 3.
      coaster run layouts/garden.json --without green --circuit 3
      red overruns station at tick 20264 (1001 mm, 2372 mm/s)

    UNSAFE: the ride fails in normal running.

Repeat the option to leave off more. It works with `--circuit` and `--sensors`, and `run` takes it too. The first train that remains starts in the station, and circuits are counted by it.

A name has to match exactly, and one that begins with a dash is joined to the option, as in `--without=-spare`. It's bad input if a name is unknown, if no train remains, or if the layout isn't valid with all its trains.

## What SAFE covers

SAFE means that the simulated ride runs to the end of circuit N + 100 with no failure, and that a stop at any tick from switching on until then leaves every train parked. That's more than the "any tick of the circuit" in the report's last line. With `--sensors`, it also means that any one sensor falling silent, at switching on or at any tick of circuit N, leaves every train parked.

It has these limits.

**It covers only the trains that were checked.** It says nothing about the ride with fewer of them or with more, so check each line-up that you run.

**It covers exactly the loading times given.** Each change to one needs a new check.
- **A second can be enough to crash the ride.** In layouts/garden.json, with red and blue both loading for 8 s, `check --without green --sensors` says SAFE. With blue at 7 s, red overruns the station with no stop pressed.
- **Checking the two ends of a range doesn't cover the middle.** Without `--sensors`, layouts/underbraked.json is SAFE with red loading for 6 s or for 7 s. At 6.5 s, red overruns the station.

**Without `--sensors`, it's for every sensor working.** A brake that's too weak can pass if it never has to hold a train.

**It doesn't cover two silent sensors at once, or a stop pressed while one is silent,** even with `--sensors`. `run` can try one such case at a time.

**It covers nothing after circuit N + 100,** which is circuit 103 unless you pass `--circuit`, and no silence that begins outside circuit N, except at switching on. No count covers every ride, so one could still fail at such a time. To look further, check a late circuit, which also tries the stops in all those before it:

    coaster check layouts/garden.json --circuit 1000

**It's about the simulation,** which hasn't been compared with a real model. Measure your own friction and grip.

## How long it takes

`check` never cuts its work short or gives a rough answer, and prints nothing until it's done. Most checks take under a second. These times are for four cores, and include about 1.5 ms to start the program.

| Command | Time | Memory |
|-|-|-|
| `check layouts/garden.json`, 3.2 million stops in 103 circuits | 35 ms | 2.9 MB |
| `check layouts/club.json`, 614,192 stops on 250 m with 8 trains, some of which fail | 10 ms | 3.5 MB |
| The first `run` that it prints | 6 ms | 2.8 MB |
| `check` on a variant of that layout that's SAFE, with about 60 million stops | 0.4 s | 8 MB |
| `check` on the layout in test/largest.py, 3 billion stops | 0.7 s | 11 MB |
| `check layouts/garden.json --circuit 1000`, 34 million stops | 0.35 s | 3.2 MB |
| `check layouts/garden.json --sensors`, 246,120 silences | 0.12 s | 3 MB |
| `check --sensors` on the SAFE variants of the club layout, 31 to 42 million silences | 12 to 21 s | 12 MB |
| `check --sensors` on the layout in test/largest.py, 1.9 billion silences | 30 s | 15 MB |

Without `--sensors`, the other stops take most of a SAFE check's time in these.

**Some layouts mean a long wait.** `check` usually settles many neighboring stops at once. Where it can't, it follows nearly every stop to its end, so its time is the number of stops times the length of each.
- A track with a height for every millimeter is slow. The club layout then takes about a second, a SAFE variant of it 25 s, and the layout in test/largest.py a minute and 360 MB. Such a track slows silences too: with `--sensors`, that variant takes 200 s.
- Stops that nearly tie for the slowest, as all those on a level stretch of chain do, are slow to tell apart. 20 m of it at 300 mm/s takes about 15 s if `friction` is 0.001.
- A long, slow chain that slopes down almost enough to make up for friction lets a stopped train slide on for a long time. With `friction` 0.01, a lift that ends in 6 m of chain at 65 mm/s, falling 59 mm, takes about 13 s for circuit N, and 90 s with the other stops of three trains.
- For a slow train on the level with no friction, the time grows with the square of the length. A 3 m lap at 10 mm/s takes about a minute of processor time for circuit N, and the other stops can take up to a hundred times that.

## What's proved, and what's only tested

A rule that's *proved* has been shown by the compiler to hold for every input. One that's *only tested* has held on all the examples that were tried. **A SAFE verdict isn't proved as a whole,** since it rests on some of each.

- It's proved that the controller releases a train only into a section that it knows to be clear, that it never takes a silent sensor as proof, and that after a stop it tells every device to hold.
- It's proved that `check` gives each stop and silence that it covers one place in its counts, and says SAFE only if it has counted none as failed and found no failure by running on.
- It's only tested that each stop and silence is counted rightly, as parked or as failed. `check` takes shortcuts there, and the tests compare them with running each one in full.
- It's only tested that your file is read rightly, that the physics follows the textbook, that running on finds any failure, and that the report prints what was found.

The rest of this section is the exact account, for a programmer. A *leg* is a run of ticks that's worked out at once for one train, and a *leap* takes the whole ride from one event to the next. A *forecast* says how a train will end up after a stop, without stepping it there a tick at a time. A *span* is a range of stops that share a forecast.

### Proved

**The controller**
- It releases a train only if it counts the next section as free, and three sensors report no train: this section's exit, and the next one's arrival and exit. Once that's so, it does release a train that it has seen, unless that train is still loading or the ride has been stopped.
- A silent sensor frees nothing. A section becomes free only when its exit sensor reports a train and later reports none. No device is told to bring a train to a sensor that's silent.
- Once an arrival sensor has reported a train in a section that isn't free, its device holds until that train is released.
- The station keeps a train for a whole loading time after its arrival sensor reports it, and takes the trains' times in turn. That the turn always belongs to the train that's really there is only tested.
- Skipping ticks while it waits gives the same state and commands as stepping through them.
- Two trains never share a section, whichever sensors are silent, as long as none overruns or rolls back and no sensor lies. This is proved of the real controller, on a model of which sections the trains are in. That the simulated trains move only as that model allows is only tested.
- After an emergency stop, it tells every device to hold, on every later tick.

**The trains and sensors**
- A train's single step reports an overrun whenever it leaves a section unreleased, and reports it held only if it's standing still on a device that's told to hold. Between devices, no command changes how it moves.
- A leg of many ticks ends exactly where single steps do, and no sensor changes before its last tick.
- Given such legs, the simulation moves every train as single steps under the controller's commands would, even when a command cuts a leg short. It reports the first failure, on its own tick. A leg that was planned ahead is used only if it fits the train and its commands.
- Each simulated sensor that isn't silent tells the controller whether a train is over it, as the proof of separation needs. What's kept from one leg to the next never goes stale.

**The verdict**
- For a stop at each tick that it covers, `check` gives each train exactly one outcome. The stop counts as parked if every train's outcome is parked, and otherwise as failed. The two counts add up to the stops tried.
- Each stop that's counted as failed is in one of the report's ranges. The train that a range names is given that failure at every tick of it.
- **If the forecasts come true and the recorded legs are the ride's,** each outcome is the one that single steps reach. A range then names the first train to fail, with the time, place and speed that single steps give for its first stop. Both conditions are only tested.
- The other stops are as many as the ticks outside circuit N, from switching on to the end of running on. If none is counted as failed, each of those ticks is in a circuit whose stops were all counted as parked. Otherwise a failing stop is kept for the report. That the circuits join up is checked on every call. That the one kept is the earliest, and is named for its circuit, is only tested.
- `check` exits with 0 exactly when no stop in circuit N and no other stop is counted as failed, running on to circuit N + 100 finds no failure, and, with `--sensors`, no silence is counted as failed. The running on itself is only tested.
- The report that it builds ends with SAFE by that same rule, and otherwise with UNSAFE. Printing it is only tested.
- `run` exits with 0 exactly when its run ends with no failure.

**The silences**
- They're tried only with `--sensors`, and only on a ride that's SAFE without it.
- Both sensors of every device get a tally, in which the parked and the failed add up to the circuit's ticks, and one more for start-up. That a tally comes from silencing its own sensor, and how each silence ends, are only tested.
- When ticks are added to a sensor's tally, those that failed are listed under their own way of failing, and no other tick is gained or lost. No way is listed twice, and the listed ticks add up to the count of failures. Joining neighboring silences hides no failure.
- A leg that's reused from another silence is exact for the train and its commands, whichever runs came before.

**Leaving trains off**
- `check --without` deletes just the named trains from the layout that was read, changes nothing else in it, and tries its stops on what's left. That running on, the other stops, the silences and `run --without` use those same trains is only tested.
- Deleting them is refused exactly when a name is unknown or no train would remain. Otherwise each of the layout's trains is either still there or listed as left off, and never both. Printing that list is only tested.

The compiler also checks that the program only reads files, so it can't change a layout. And it checks that no step, leg, forecast or branch allocates memory, and nor does a leap, unless its legs are planned or recorded.

### Checked at run time

If one of these fails, the program panics and gives no verdict.
- A train has a recorded leg for every tick of the circuit, and each leg starts on the track.
- The first stop of each range is stepped to its end, and has to fail as forecast. When a span is looked at more closely, its parts have to keep its outcome.
- When the ride is run again for the other stops, it has to get through each circuit. Each has to start where the last ended, and they have to end at the start of circuit N and at the end of running on.
- When the circuit is run again for the silences, the ride has to get through it with every sensor working.
- Overflow and indexes, wherever the compiler hasn't ruled a fault out.

### Only tested

- **That the forecasts come true. A SAFE verdict rests on this.** They come from bounds on a train's energy and time, in floats, and src/energy.stet gives the reasoning. Tests compare them with exact runs on layouts from the whole allowed range of lengths, grips, speeds and resistances, and on both sides of the speeds and ticks at which the outcome changes.
- That the proved parts are put together rightly: handing legs from one thread to another, recording them, counting circuits, telling the controller how long to wait, and seeing that a ride has come to rest. So is the choice of the slowest stop.
  - `check` is compared with running a copy of the whole ride for each stop. That's done at every tick before circuit 1 and in circuits 1 and 3 on 24 layouts, and of circuit 3 on 16 whose trains are planned ahead. It's done at chosen ticks on the club layout and on generated ones.
  - Those tests have one thread. test/cores.py has the built program print the same on 1, 2, 3, 4 and 8 cores, for 100 layouts. test/running_on.py adds nine that fail only when they run on, and test/other_stops.py eight that fail only at other stops.
- That the other stops' counts and earliest failure are those of `run --stop-at`. They're compared with running a stop at every tick: to the end of circuit N + 100 on 12 short rides with barely enough grip, and to the end of circuit 3 on 12 whose trains are planned ahead.
- That running on starts where the checked circuit ended, and finds the first failure and its circuit. It's compared with single steps over a few circuits, and with `run` over all 100, on generated layouts.
- **That each silence is given the outcome of `run --silence`. A SAFE verdict with `--sensors` rests on this.** That includes choosing which silences to play, and which ticks each stands for.
  - On generated layouts, the silences around an event are compared with single steps of the whole ride. Whole circuits are compared with `run`, on both sides of each range's ends and at other ticks.
  - test/silences.py does the latter with the built program, and has it print the same on 1, 3, 4 and 8 cores. It also checks the order of the paragraphs and their ranges.
- That the whole report with `--without`, and each run that it prints, match those for a copy with the trains deleted. test/without.py compares them for every line-up of 48 layouts.
- That each printed run reproduces its failure exactly, and works when it's pasted into a shell.
- The physics, including when a train rolls back, against textbook formulas, and the slope table's heights, against floating point.
- Throughput and its average, reading layouts and the rest of the printed text.

## Working on the program

Everything is simulated in fixed point, so every run repeats exactly.

`check` finds the outcome of a stop at every tick, but doesn't step each to its end. Neighboring stops are settled together when bounds on their energy, which allow for all the rounding, leave only one outcome. The others are copied and stepped in fixed point, as is every stop whose time or place is printed.

Silences need no bounds. On most ticks, the ride would end up in just the same state without a given sensor, so a silence from that tick is the same run as one from the next. The others are played to their ends in fixed point, reusing any legs that they share with the run before.

| Files in src/ | What they have |
|-|-|
| main | The two commands and their options |
| inspection, report | The stages of a check and its verdict, and the text for them |
| layout, course | The builder's file, and its form in fixed point |
| units, tick_range | Ticks, fixed-point numbers and ranges of ticks |
| slopes | The prefix-summed slope table, which gives the pull on a whole train from two rows. The millimeters of a straight share a row |
| train | One tick of one train. This defines the physics |
| laws, stride, proofs/ | The same physics in exact numbers, and the terms and lemmas that proofs use |
| contact, rolling, legs | Many ticks of one train at once, with exactly the same result |
| controller, sections, separation, loading | The block controller, which keeps sections as bits, and its proofs |
| ride, sensing, simulation | Trains, sensors and controller together, from one event to the next. A ride's state is under 200 bytes, with no pointers |
| replay, driver | A run that follows a script, and the one loop that drives it for a watcher |
| timetable, supply | Legs that other cores work out ahead. One is used only if the controller then gives the commands that it assumed |
| narration | The events that `run` prints |
| sweep | A stop at every tick of one circuit, put together from the next five rows |
| recording, route | The legs that each train takes in a circuit |
| terrain, energy, forecast | Bounds on how and when a train ends up after a stop, for many ticks at once |
| spans, survey | How one train ends up after a stop at each tick |
| outcomes, summary, findings | How the whole ride does, with the counts and the ranges that fail |
| slowest | The search for the slowest stop |
| endurance, other_stops | Running on, and the stops outside circuit N |
| silences, trail, tally | `check --sensors` |

| Other files | What they have |
|-|-|
| src/*.tests | Each module's tests and slow models. samples.tests has the tests' layouts, and main.tests the helpers that run a command |
| src/commands/ | Tests of whole commands, by subject |
| test/ | Scripts that try the built program. commands.py and samples.py are their helpers, and layouts/ has layouts that are for tests |
| layouts/ | Example layouts |
| bench/trials.py | A timer for twenty variants of the club layout, twelve of them SAFE, which take 4.7 s in all |
| proofs/found/ | Proofs that took a long search, which `stet prove` keeps |
| SPEC.md, NOTES.md | The owner's brief, and the rules that the program has to keep |

A change has to pass `stet prove --thorough`, and then `stet test --thorough --scripts`.
