// The coaster command.
import cli
import io
import system
import ./course { Course }
import ./inspection { inspect }
import ./layout { Layout, Name }
import ./narration
import ./replay { Script, Silence }
import ./report { Subject }
import ./units { Tick }

// The trains start in a queue. Most rides settle into their usual spacing in a circuit or two, but
// some take longer, which is why `check` runs on.
const typical_circuit = 3

const exit_safe: u8 = 0
const exit_unsafe: u8 = 1
const exit_bad_input: u8 = 2

// The layout's file is never changed, and nor is any other.
claim never uses files except [files.read]

// Simulates a model roller coaster. A tick is a millisecond.
type Command =
  | check(layout: cli.File, Check)  // try an emergency stop at every tick of a circuit
  | run(layout: cli.File, Run)      // print the events of one run

type Circuit = Int where it >= 1

data Check {
  circuit: Circuit = typical_circuit,  // which circuit to check
  sensors: Bool,                       // also try each sensor falling silent
  without: List<Text>,                 // leave this train off
}

data Run {
  circuit: Circuit = typical_circuit,  // end after this circuit, if there's no stop or silence
  stop_at: Tick?,                      // press the emergency stop at this tick
  silence: List<Text>,                 // silence DEVICE.arrival or DEVICE.exit from this tick on
  without: List<Text>,                 // leave this train off
}

Command is cli.Cli

Check is cli.Cli { circuit as "--circuit N", without as "--without NAME" }

Run is cli.Cli {
  circuit as "--circuit N",
  stop_at as "--stop-at TICK",
  silence as "--silence SENSOR=TICK",
  without as "--without NAME"
}

type BadInput { message: Text }

// Also returns the trains that were left off, in the layout's order.
fn load(file: cli.File, without: [Text]) -> (Course, List<Name>) {
  // The course is built from the layout as it was read, less the named trains.
  claim before Course.new(fewer) {
    last Layout.parse returned whole and identical(fewer, Layout {
      ..whole,
      trains: whole.trains.filter(train => not without.has(train.name)),
    })
  }

  claim if succeeds {
    last Course.new returned built and identical(built, result.0)
  }

  source = io.reader(file.path()).read_all() catch e { fail BadInput { message: "{e}" } }
  var layout = Layout.parse(source) catch e {
    fail BadInput { message: "{file.text()}: {e.reason}" }
  }

  left_off = layout.take_off(without) catch e { fail BadInput { message: e.reason } }
  (Course.new(layout), left_off)
}

fn check(file: cli.File, options: Check) -> u8 {
  // The exit code is the verdict of the inspection that was asked for.
  claim if succeeds {
    (result == 0) == any inspect(_, circuit, tries_silences) returned found {
      (circuit, tries_silences) == (options.circuit, options.sensors) and found.verdict().is_safe
    }
  }

  // The report is of that same inspection.
  claim before report.check_lines(_, _, shown) {
    last inspect returned found and identical(found, shown)
  }

  // The stops are tried with the trains that were asked for.
  claim before inspect(tried, _, _) {
    last load(_, names) returned loaded and names == options.without and identical(loaded.0, tried)
  }

  (course, left_off) = load(file, options.without)
  inspection = inspect(course, options.circuit, tries_silences: options.sensors)
  subject = Subject { file: file.text(), left_off, circuit: options.circuit }
  for line in report.check_lines(course, subject, inspection) { Console.print(line) }
  if inspection.verdict().is_safe { exit_safe } else { exit_unsafe }
}

// Reads SENSOR=TICK. A device's name may have equals signs of its own.
fn parse_silence(course: Course, option: Str) -> Silence {
  (name, tick) = option.cut_last('=')
  from = parse_tick(tick)
    else fail BadInput { message: "{option} doesn't end in a tick: write SENSOR=TICK" }

  sensors = replay.find_sensor(course, name)
    else fail BadInput { message: "no sensor is named {name}: write DEVICE.arrival or DEVICE.exit" }

  Silence { sensors, from }
}

fn parse_tick(text: Str?) -> Tick? { Tick.of(try text?.to_int()) }

fn run(file: cli.File, options: Run) -> u8 {
  claim if succeeds {
    (result == 0) == any narration.narrate returned ended { ended?.failure is none }
  }

  (course, _) = load(file, options.without)
  silences = options.silence.map(option => parse_silence(course, option))
  script = Script { circuits: options.circuit, stop_at: options.stop_at, silences }
  ending = narration.narrate(course, script, line => Console.print(line))
  if ending?.failure is none { exit_safe } else { exit_unsafe }
}

fn main() -> u8 {
  command = cli.read<Command>("coaster") catch e { return cli.report(e) }
  match command {
    :check(file, options) => check(file, options)
    :run(file, options) => run(file, options)
  } catch e {
    io.report(exit_bad_input, "coaster: {system.unquoted_line(e.message)}")
  }
}
