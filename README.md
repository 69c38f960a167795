# coaster

Tests whether an emergency stop at any moment leaves every train on a model roller coaster safely parked.

The trains have no motors. They roll under gravity, and only a lift or a brake can stop them. A block controller works those from track sensors alone. `coaster` simulates all of it in ticks of a millisecond, in fixed point, so every run repeats exactly.

    stet build -o tmp/coaster
    PATH="$PWD/tmp:$PATH"

## Checking a layout

`check` branches an emergency stop from every tick of a typical circuit, which is the third unless you pass `--circuit N`. layouts/garden.json is safe. In layouts/daredevil.json, the midway brake can slow a train without catching it, and then it can't climb the next hill:

    $ coaster check layouts/daredevil.json
    Track:       16000 mm, 4 sections, 2 trains
    Circuit:     number 3 takes 33.611 s, from tick 79299 to 112910
    Throughput:  214.2 trains an hour
    Stops:       33611 tried, 30107 safely parked, 3504 failed
    Slowest:     4.196 s to park, from tick 106171

    A stop at any tick from 87614 to 89365 fails like this one.
      coaster run layouts/daredevil.json --stop-at 87614
      red rolls back in the final section at tick 92712 (11011 mm, 0 mm/s)

    A stop at any tick from 104419 to 106170 fails like this one.
      coaster run layouts/daredevil.json --stop-at 104419
      blue rolls back in the final section at tick 109977 (11011 mm, 0 mm/s)

    UNSAFE: some emergency stops fail.

`run` prints each event of one run from start-up. It can press the stop, and silence sensors from a given tick:

    coaster run layouts/daredevil.json --stop-at 87614
    coaster run layouts/garden.json --silence lift.exit=9000

`check` tries the one circuit, with the given loading times and every sensor working. A brake that's too weak can pass if it never has to hold a train there. To make it try, silence a sensor in the section after it:

    coaster run layouts/daredevil.json --silence final.exit=0

A failure is an **overrun** (a train enters a section that it wasn't released into), a **rollback** (it starts to move backward) or a **stall** (it's at rest with nothing holding it). Both commands exit with 0 if there's no failure, 1 if there is, and 2 for bad input.

## Describing a layout

A layout is a JSON file like those in layouts/. Lengths are whole millimeters, and distances are measured along the rail. A train's position is its nose's.

| Field | What it holds |
|-|-|
| `heights` | `[distance, height]` points, joined by straight slopes. The first is at 0, and the last ends the lap at the same height. A lap can be up to 1 km long and 10 m high. |
| `devices` | 2 to 32 lifts and brakes in order of distance, one of which is the station. |
| `trains` | 1 to 8, and fewer than the devices. Each has a `name`, a `length` (50 to 5000) and a `loading` time in seconds (up to 3600). |
| `friction` | Rolling resistance in g, from 0 to 1. It's 0.015 if left out. |
| `drag` | Air resistance at 1 m/s, in m/s², from 0 to 1. It's 0.01 if left out. |

A device has a `name` and a `kind`, and runs `from` one distance `to` another. It ends the section that's named after it, which begins where the last device ends. It has two sensors: `NAME.arrival` is at `sensor`, where a train waits, and `NAME.exit` is at `to`. The longest train has to fit in the section before `sensor`. `speed` is in mm/s (10 to 5000). `grip` is in g (up to 10), and acts in proportion to how much of the train is in the device.

| Kind | Bringing a train to its sensor | Holding it | Releasing it |
|-|-|-|-|
| `lift`, which has no `grip` | The chain pushes it at `speed` | The chain stops. A ratchet stops it rolling back, but not forward | The chain pushes it at `speed` |
| `brake` | Slows it to `speed` | Closes | Opens, so it needs a downward slope |
| `station` | Tires drive it at `speed` | Closes | Tires drive it at `speed` |

## How it works

| File in src/ | What it has |
|-|-|
| layout, course | The builder's file, and its form in fixed point (units) |
| slopes | The prefix-summed slope table, which gives the pull on a whole train from two rows. The millimeters of a straight share a row |
| train | One tick of one train. This defines the physics |
| contact, rolling, legs | Many ticks of one train at once, with exactly the same result |
| controller, sections, separation | The block controller, which keeps sections as bits, and its proof |
| ride, simulation | Trains, sensors and controller together, from one event to the next. A ride's state is under 200 bytes, with no pointers |
| timetable, supply | Legs that other cores work out ahead. One is used only if the controller then gives the commands that it assumed |
| terrain, energy, forecast | Bounds on how and when a train ends up after a stop, for many ticks at once |
| sweep, route, spans, survey, findings, report | `check` |
| replay, narration | `run` |

`check` finds the outcome of a stop at every tick, but doesn't step every branch to its end. Neighboring branches are settled together when bounds on their energy, which allow for all the rounding, leave only one outcome. The others are copied and stepped in fixed point, as is every stop whose time or place is printed.

## Speed

These times are for four cores, and include about 1.5 ms to start the program.

| Command | Time | Memory |
|-|-|-|
| `check layouts/garden.json`, 30,764 stops | 3 ms | 2.2 MB |
| `check layouts/club.json`, 614,192 stops on 250 m with 8 trains | 10 ms | 3.5 MB |
| The first `run` that it prints | 6 ms | 2.8 MB |
| `check` on the layout in test/largest.py, 29 million stops | 14 ms | 3.5 MB |

`bench/trials.py FOLDER PROGRAM` times twenty variants of the club layout, which take 0.25 s in all.

The bounds help little in two cases, where a check can take a second or more. One is a track with a height for every millimeter. The other is when thousands of stops nearly tie for the slowest, as on a very slow lift with a level top and almost no friction.

## What's proved

- The controller releases a train only if it has the next section down as free and all three of that section's sensors report no train. Once that's so, it does release a train that it has seen, except in the station or after a stop.
- A silent sensor frees nothing. A section becomes free only when its exit sensor reports a train and later reports none. No device is told to bring a train to a sensor that's silent.
- Two trains never share a section, whichever sensors are silent, as long as none overruns or rolls back and no sensor lies. This is proved of the real controller, on a model of which sections the trains are in. That the simulated trains and sensors keep to that model is only tested.
- After an emergency stop, the controller tells every device to hold, on every later tick.
- A train's single step reports an overrun whenever it leaves a section unreleased, and reports it held only if it's standing still on a device. Between devices, no command changes how it moves.
- The tally is safe only if no stop that was recorded in it failed, and its ranges of ticks add up to the number that did.

## What's only tested

- The physics, against textbook formulas, and the slope table, against floating point. Neither has been compared with a real model, so measure your own friction and grip.
- That taking many ticks at once, as both commands do, gives just what single steps of the trains and the controller would.
- That the bounds on a train's energy and time hold. src/energy.stet gives the reasoning, and tests compare them with single steps, on generated layouts and on both sides of the speeds at which the outcome changes.
- That `check` covers every tick, counts a stop as failed if any train fails, and reports just what running a copy of the whole ride for each stop does. That's compared in full on two dozen generated layouts, and at chosen ticks on more.
- That each printed run reproduces its failure exactly.
- Loading times, throughput, reading layouts and the printed text.

Overflow and indexes are checked at run time wherever the compiler hasn't ruled a fault out.
