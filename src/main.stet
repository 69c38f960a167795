// The coaster command.
import cli
import io
import system
import ./course { Course }
import ./endurance
import ./layout { Layout, Name }
import ./narration
import ./other_stops
import ./replay { Script, Silence }
import ./report { Subject }
import ./silences
import ./sweep
import ./units { Tick }

// The trains start in a queue. Most rides settle into their usual spacing in a circuit or two, but
// some take longer, which is why `check` runs on.
const typical_circuit = 3

const exit_safe: u8 = 0
const exit_unsafe: u8 = 1
const exit_bad_input: u8 = 2

// The layout's file is never changed, and nor is any other.
claim never uses files except [files.read]

// Simulates a model roller coaster. A tick is a millisecond.
type Command =
  | check(layout: cli.File, Check)  // try an emergency stop at every tick of a circuit
  | run(layout: cli.File, Run)      // print the events of one run

type Circuit = Int where it >= 1

data Check {
  circuit: Circuit = typical_circuit,  // which circuit to check
  sensors: Bool,                       // also try each sensor falling silent
  without: List<Text>,                 // leave this train off
}

data Run {
  circuit: Circuit = typical_circuit,  // end after this circuit, if there's no stop or silence
  stop_at: Tick?,                      // press the emergency stop at this tick
  silence: List<Text>,                 // silence DEVICE.arrival or DEVICE.exit from this tick on
  without: List<Text>,                 // leave this train off
}

Command is cli.Cli

Check is cli.Cli { circuit as "--circuit N", without as "--without NAME" }

Run is cli.Cli {
  circuit as "--circuit N",
  stop_at as "--stop-at TICK",
  silence as "--silence SENSOR=TICK",
  without as "--without NAME"
}

type BadInput { message: Text }

// Also returns the trains that were left off, in the layout's order.
fn load(file: cli.File, without: [Text]) -> (Course, List<Name>) {
  // The course is built from the layout as it was read, less the named trains.
  claim before Course.new(fewer) {
    last Layout.parse returned whole and identical(fewer, Layout {
      ..whole,
      trains: whole.trains.filter(train => not without.has(train.name)),
    })
  }

  claim if succeeds {
    last Course.new returned built and identical(built, result.0)
  }

  source = io.reader(file.path()).read_all() catch e { fail BadInput { message: "{e}" } }
  var layout = Layout.parse(source) catch e {
    fail BadInput { message: "{file.text()}: {e.reason}" }
  }

  left_off = layout.take_off(without) catch e { fail BadInput { message: e.reason } }
  (Course.new(layout), left_off)
}

fn check(file: cli.File, options: Check) -> u8 {
  // It's safe exactly when every stop in the circuit parks, the ride then lasts for 100 more, and
  // every other stop up to their end parks. With --sensors, so must every silence in that circuit.
  claim if succeeds {
    (result == 0) == any sweep.sweep(_, asked) returned swept {
      asked == options.circuit
        and swept.findings.is_safe()
        and any endurance.run_on(_, from, to) returned ran {
          from == swept.ride
            and to == options.circuit + 100
            and any other_stops.try_all(_, checked, until) returned tried {
              identical(checked, swept) and ran == :lasted(until) and tried.failed == 0
            }
        }
        and (not options.sensors or any silences.try_all(_, first, end) returned found {
          (first, end) == (swept.ride_at_start, swept.end)
            and every silenced in found { silenced.tally.failed == 0 }
        })
    }
  }

  // The stops are tried with the trains that were asked for.
  claim before sweep.sweep(tried, _) {
    last load(_, names) returned loaded and names == options.without and identical(loaded.0, tried)
  }

  // A ride that's already unsafe isn't run on.
  claim before endurance.run_on(_, _, _) {
    last sweep.sweep returned swept and swept.findings.is_safe()
  }

  // Silences are tried only if they're asked for, and the ride is safe without them.
  claim before silences.try_all(_, _, _) {
    options.sensors
      and last endurance.run_on returned ran
      and ran is :lasted(_)
      and last other_stops.try_all returned tried
      and tried.failed == 0
  }

  (course, left_off) = load(file, options.without)
  (subject, circuit) = (Subject { file: file.text(), left_off }, options.circuit)
  swept = sweep.sweep(course, circuit) catch breakdown {
    for line in report.breakdown_lines(course, subject, circuit, breakdown) { Console.print(line) }
    return exit_unsafe
  }

  later = if swept.findings.is_safe() {
    some(endurance.run_on(course, swept.ride, circuit + endurance.extra_circuits))
  } else {
    none
  }

  other = if later is some(:lasted(until)) {
    some(other_stops.try_all(course, swept, until))
  } else {
    none
  }

  do_all_stops_park = other is some(tried) and tried.failed == 0
  silenced = if options.sensors and do_all_stops_park {
    some(silences.try_all(course, swept.ride_at_start, swept.end))
  } else {
    none
  }

  for line in report.sweep_lines(course, subject, circuit, swept, later, other, silenced) {
    Console.print(line)
  }

  has_failed_silence = silenced is some(found) and not silences.every_silence_parks(found)
  if do_all_stops_park and not has_failed_silence { exit_safe } else { exit_unsafe }
}

// Reads SENSOR=TICK. A device's name may have equals signs of its own.
fn parse_silence(course: Course, option: Str) -> Silence {
  (name, tick) = option.cut_last('=')
  from = parse_tick(tick)
    else fail BadInput { message: "{option} doesn't end in a tick: write SENSOR=TICK" }

  sensors = replay.find_sensor(course, name)
    else fail BadInput { message: "no sensor is named {name}: write DEVICE.arrival or DEVICE.exit" }

  Silence { sensors, from }
}

fn parse_tick(text: Str?) -> Tick? { Tick.of(try text?.to_int()) }

fn run(file: cli.File, options: Run) -> u8 {
  claim if succeeds {
    (result == 0) == any narration.narrate returned ended { ended?.failure is none }
  }

  (course, _) = load(file, options.without)
  silences = options.silence.map(option => parse_silence(course, option))
  script = Script { circuits: options.circuit, stop_at: options.stop_at, silences }
  ending = narration.narrate(course, script, line => Console.print(line))
  if ending?.failure is none { exit_safe } else { exit_unsafe }
}

fn main() -> u8 {
  command = cli.read<Command>("coaster") catch e { return cli.report(e) }
  match command {
    :check(file, options) => check(file, options)
    :run(file, options) => run(file, options)
  } catch e {
    io.report(exit_bad_input, "coaster: {system.unquoted_line(e.message)}")
  }
}
