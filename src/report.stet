// What the check command prints.
import shlex
import system
import ./course { Course }
import ./endurance { Endurance, extra_circuits }
import ./findings { Window }
import ./layout { Seconds }
import ./narration
import ./silences { Silenced }
import ./sweep { Breakdown, Sweep }
import ./tally { Range, Way }
import ./units { Tick }

type PerHour = Decimal(1)

const ticks_per_hour = 3600 * units.ticks_per_second

// `later` is how the ride ran on, which it does only if every stop parks. Silences may be tried if
// it lasted.
pub fn sweep_lines(
  course: Course,
  file: Str,
  circuit: Int,
  sweep: Sweep,
  later: Endurance?,
  silenced: List<Silenced>?,
) -> List<Text> {
  proved require (later is not none) == sweep.findings.is_safe()
  proved require silenced is none or later is some(:lasted(_))

  spec is_safe = later is some(:lasted(_)) and has_no_failure(silenced)
  claim result.last() is some(line) and line.starts_with("SAFE") == is_safe
  claim result.last() is some(line) and (line.starts_with("UNSAFE") or is_safe)

  ticks = sweep.end - sweep.start
  findings = sweep.findings
  var lines: List<Text> = [
    track_line(course),
    "Circuit:     number {circuit} takes {seconds(ticks)}, from tick {sweep.start} to {sweep.end}",
    "Throughput:  {throughput(course, circuits: 1, ticks)} trains an hour",
    "Stops:       {ticks} tried, {findings.parked} safely parked, {findings.failed} failed",
  ]
  if findings.slowest is some(stop) {
    lines.push("Slowest:     {seconds(stop.ticks_to_park)} to park, from tick {stop.pressed_at}")
  }

  for window in findings.windows { lines += window_lines(course, file, window) }
  lines + match later {
    none => ["", "UNSAFE: some emergency stops fail."]
    some(:lasted(until)) =>
      lasted_lines(course, circuit, sweep.end, until) + silence_lines(course, file, silenced)
    some(:broke_down(failed_in, breakdown)) =>
      incomplete_lines(course, file, "With no stop pressed,", failed_in, breakdown)
  }
}

pub fn breakdown_lines(
  course: Course,
  file: Str,
  circuit: Int,
  breakdown: Breakdown,
) -> List<Text> {
  claim result.last() is some(line) and line.starts_with("UNSAFE")

  [track_line(course)]
    + incomplete_lines(course, file, "No stops were tried, since", circuit, breakdown)
}

fn lasted_lines(course: Course, circuit: Int, from: Tick, until: Tick) -> List<Text> {
  (first, last) = (circuit + 1, circuit + extra_circuits)
  average = throughput(course, extra_circuits, until - from)
  [
    "Running on:  no failure in circuits {first} to {last}, to tick {until}",
    "Average:     {average} trains an hour in those circuits",
  ]
}

fn silence_lines(course: Course, file: Str, silenced: List<Silenced>?) -> List<Text> {
  claim result.last() is some(line) and line.starts_with("SAFE") == has_no_failure(silenced)
  claim result.last() is some(line) and (line.starts_with("UNSAFE") or has_no_failure(silenced))

  found = silenced else return [
    "Silences:    not tried; add --sensors",
    "",
    "SAFE: a stop at any tick of the circuit leaves every train parked.",
  ]

  (parked, failed) = (found.sum(one => one.tally.parked), found.sum(one => one.tally.failed))
  var lines: List<Text> = [
    "Silences:    {parked + failed} tried, {parked} safely parked, {failed} failed",
  ]
  for Silenced { sensor, tally } in found {
    for way in tally.ways { lines += way_lines(course, file, sensor.name, way) }
  }

  lines
    + if silences.all_park(found) {
      ["", "SAFE: a stop or a silent sensor at any tick of the circuit leaves every train parked."]
    } else {
      ["", "UNSAFE: a silent sensor can make the ride fail."]
    }
}

spec fn has_no_failure(silenced: List<Silenced>?) -> Bool {
  found = silenced else return true
  every one in found { one.tally.failed == 0 }
}

fn way_lines(course: Course, file: Str, sensor: Str, way: Way) -> List<Text> {
  // By itself, a name that begins with a dash would be taken for an option.
  option = if sensor.starts_with("-") { "--silence=" } else { "--silence " }
  [
    "",
    "A train {narration.mishap(course, way.failure)} if {sensor} falls silent.",
    "  ticks: {way.ticks.map(range_text).join(", ")}",
    "  {run_command(file)} {option}{shell_word(sensor)}={way.ticks[0].first}",
    "  {narration.describe(course, way.failure, way.failed_at)}",
  ]
}

fn range_text(range: Range) -> Text {
  if range.first == range.last { "{range.first}" } else { "{range.first} to {range.last}" }
}

fn incomplete_lines(
  course: Course,
  file: Str,
  opening: Str,
  circuit: Int,
  breakdown: Breakdown,
) -> List<Text> {
  [
    "",
    "{opening} the ride doesn't complete circuit {circuit}.",
    "  {run_command(file)} --circuit {circuit}",
    "  {narration.describe(course, breakdown.failure, breakdown.tick)}",
    "",
    "UNSAFE: the ride fails in normal running.",
  ]
}

fn throughput(course: Course, circuits: Int, ticks: Int) -> PerHour {
  PerHour.from_ratio(circuits * course.bodies.size * ticks_per_hour, ticks, :half_even)
    else panic("a circuit takes at least a tick")
}

fn track_line(course: Course) -> Text {
  trains = course.bodies.size.with_noun("train", "trains")
  "Track:       {course.lap} mm, {course.blocks.size} sections, {trains}"
}

fn window_lines(course: Course, file: Str, window: Window) -> List<Text> {
  [
    "",
    "A stop at any tick from {window.first} to {window.last} fails like this one.",
    "  {run_command(file)} --stop-at {window.first}",
    "  {narration.describe(course, window.failure, window.failed_at)}",
  ]
}

fn run_command(file: Str) -> Text {
  "coaster run {shell_word(if file.starts_with("-") { "./{file}" } else { file })}"
}

// Quotes the name of a file or a sensor, so that it can be copied from a terminal to a shell.
fn shell_word(name: Str) -> Text {
  var word = ""
  for chars in name.char_list().chunks_by(needs_printf) {
    piece = chars.map(c => "{c}").join("")
    word.add(if needs_printf(chars[0]) { by_printf(piece) } else { shlex.quote(piece) })
  }

  word
}

// A shell would drop a newline from the end of printf's output, and a quoted one copies well.
fn needs_printf(c: Char) -> Bool { c.is_unsafe_to_print() and c != '\n' }

fn by_printf(piece: Str) -> Text {
  escapes = system.raw_name_bytes(piece).map(byte => "\\{Int(byte).to_radix(8, 3)}")
  `"$(printf '` + escapes.join("") + `')"`
}

fn seconds(ticks: Int) -> Text { "{Seconds.units(ticks)} s" }
