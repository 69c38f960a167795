// What the check command prints.
import shlex
import system
import ./course { Course }
import ./endurance { extra_circuits }
import ./findings { FailingStops }
import ./inspection { AllStops, Inspection, Verdict }
import ./layout { Name, Seconds }
import ./narration
import ./other_stops { EarliestFailure }
import ./ride { Breakdown }
import ./silences { Silenced }
import ./sweep { Sweep }
import ./tally { Way }
import ./tick_range { TickRange }
import ./units

// What was checked: the layout's file, the trains that were left off it, in its order, and which
// circuit.
pub data Subject { file: Str, left_off: [Name], circuit: Int }

type PerHour = Decimal(1)

const ticks_per_hour = 3600 * units.ticks_per_second

pub fn check_lines(course: Course, subject: Subject, inspection: Inspection) -> List<Text> {
  spec is_safe = inspection.verdict().is_safe
  claim result.last() is some(line) and line.starts_with("SAFE") == is_safe
  claim result.last() is some(line) and (line.starts_with("UNSAFE") or is_safe)

  track_lines(course, subject)
    + stage_lines(course, subject, inspection)
    + ["", verdict_line(inspection.verdict())]
}

table verdict_line(verdict: Verdict) -> Str {
  :running_fails     => "UNSAFE: the ride fails in normal running."
  :stops_fail        => "UNSAFE: some emergency stops fail."
  :silences_fail     => "UNSAFE: a silent sensor can make the ride fail."
  :safe_for_stops    => "SAFE: a stop at any tick of the circuit leaves every train parked."
  :safe_for_silences => "SAFE: a stop or a silent sensor at any tick of the circuit leaves every train parked."
}

fn stage_lines(course: Course, subject: Subject, inspection: Inspection) -> List<Text> {
  match inspection {
    :broke_down(breakdown) =>
      breakdown_lines(course, subject, "No stops were tried, since", subject.circuit, breakdown)
    :stops_failed(checked) => circuit_lines(course, subject, checked)
    :broke_down_later(checked, circuit, breakdown) => circuit_lines(course, subject, checked)
      + breakdown_lines(course, subject, "With no stop pressed,", circuit, breakdown)
    :other_stops_failed(stops, earliest) =>
      all_stops_lines(course, subject, stops) + earliest_lines(course, subject, earliest)
    :stops_parked(stops) =>
      all_stops_lines(course, subject, stops) + ["Silences:    not tried; add --sensors"]
    :silences_tried(stops, found) =>
      all_stops_lines(course, subject, stops) + silence_lines(course, subject, found)
  }
}

fn circuit_lines(course: Course, subject: Subject, checked: Sweep) -> List<Text> {
  Sweep { start, end, findings, slowest, .. } = checked
  ticks = end - start
  var lines: List<Text> = [
    "Circuit:     number {subject.circuit} takes {seconds(ticks)}, from tick {start} to {end}",
    "Throughput:  {throughput(course, circuits: 1, ticks)} trains an hour",
    "Stops:       {counts(findings.parked, findings.failed)}",
  ]
  if slowest is some(stop) {
    lines.push("Slowest:     {seconds(stop.ticks_to_park)} to park, from tick {stop.pressed_at}")
  }

  for stops in findings.failing { lines += range_lines(course, subject, stops) }
  lines
}

fn all_stops_lines(course: Course, subject: Subject, stops: AllStops) -> List<Text> {
  AllStops { checked, until, other_stops } = stops
  (first, last) = (subject.circuit + 1, subject.circuit + extra_circuits)
  average = throughput(course, extra_circuits, until - checked.end)
  circuit_lines(course, subject, checked) + [
    "Running on:  no failure in circuits {first} to {last}, to tick {until}",
    "Average:     {average} trains an hour in those circuits",
    "Other stops: {counts(other_stops.parked, other_stops.failed)}",
  ]
}

fn earliest_lines(course: Course, subject: Subject, earliest: EarliestFailure) -> List<Text> {
  EarliestFailure { circuit, stops } = earliest
  when = if circuit == 0 { "before circuit 1" } else { "in circuit {circuit}" }
  stop_lines(course, subject, "The earliest stop that fails is {when}.", stops)
}

fn silence_lines(course: Course, subject: Subject, found: [Silenced]) -> List<Text> {
  (parked, failed) = (found.sum(one => one.tally.parked), found.sum(one => one.tally.failed))
  var lines: List<Text> = ["Silences:    {counts(parked, failed)}"]
  for Silenced { sensor, tally } in found {
    for way in tally.ways { lines += way_lines(course, subject, sensor.name, way) }
  }

  lines
}

fn way_lines(course: Course, subject: Subject, sensor: Str, way: Way) -> List<Text> {
  [
    "",
    "A train {narration.mishap(course, way.failure)} if {sensor} falls silent.",
    "  ticks: {way.ticks.map(range_text).join(", ")}",
    "  {run_command(subject)} {option("--silence", sensor)}={way.ticks[0].first}",
    "  {narration.describe(course, way.failure, way.failed_at)}",
  ]
}

fn range_text(range: TickRange) -> Text {
  if range.count() == 1 { "{range.first}" } else { "{range.first} to {range.last()}" }
}

fn breakdown_lines(
  course: Course,
  subject: Subject,
  opening: Str,
  circuit: Int,
  breakdown: Breakdown,
) -> List<Text> {
  [
    "",
    "{opening} the ride doesn't complete circuit {circuit}.",
    "  {run_command(subject)} --circuit {circuit}",
    "  {narration.describe(course, breakdown.failure, breakdown.tick)}",
  ]
}

fn counts(parked: Int, failed: Int) -> Text {
  "{parked + failed} tried, {parked} safely parked, {failed} failed"
}

fn throughput(course: Course, circuits: Int, ticks: Int) -> PerHour {
  PerHour.from_ratio(circuits * course.bodies.size * ticks_per_hour, ticks, :half_even)
    else panic("a circuit takes at least a tick")
}

fn track_lines(course: Course, subject: Subject) -> List<Text> {
  trains = course.bodies.size.with_noun("train", "trains")
  track = "Track:       {course.lap} mm, {course.blocks.size} sections, {trains}"
  if subject.left_off.is_empty() { return [track] }
  [track, "Without:     {subject.left_off.join(", ")}"]
}

fn range_lines(course: Course, subject: Subject, stops: FailingStops) -> List<Text> {
  heading =
    "A stop at any tick from {stops.ticks.first} to {stops.ticks.last()} fails like this one."
  stop_lines(course, subject, heading, stops)
}

// A paragraph with the run for the first of the stops.
fn stop_lines(course: Course, subject: Subject, heading: Str, stops: FailingStops) -> List<Text> {
  [
    "",
    heading,
    "  {run_command(subject)} --stop-at {stops.ticks.first}",
    "  {narration.describe(course, stops.failure, stops.failed_at)}",
  ]
}

// A run can only reproduce a failure if it has the same trains.
fn run_command(subject: Subject) -> Text {
  file = subject.file
  var command = "coaster run {shell_word(if file.starts_with("-") { "./{file}" } else { file })}"
  for name in subject.left_off { command.add(" {option("--without", name)}") }
  command
}

// By itself, a name that begins with a dash would be taken for an option.
fn option(flag: Str, name: Str) -> Text {
  "{flag}{if name.starts_with("-") { "=" } else { " " }}{shell_word(name)}"
}

// Quotes the name of a file, a sensor or a train, so it can be copied from a terminal to a shell.
fn shell_word(name: Str) -> Text {
  var word = ""
  for chars in name.char_list().chunks_by(needs_printf) {
    piece = chars.map(c => "{c}").join("")
    word.add(if needs_printf(chars[0]) { by_printf(piece) } else { shlex.quote(piece) })
  }

  word
}

// A shell would drop a newline from the end of printf's output, and a quoted one copies well.
fn needs_printf(c: Char) -> Bool { c.is_unsafe_to_print() and c != '\n' }

fn by_printf(piece: Str) -> Text {
  escapes = system.raw_name_bytes(piece).map(byte => "\\{Int(byte).to_radix(8, 3)}")
  `"$(printf '` + escapes.join("") + `')"`
}

fn seconds(ticks: Int) -> Text { "{Seconds.units(ticks)} s" }
