const plan = Plan { section_count: 3, loading_ticks: [2, 5] }

// A letter for each section's sensor: # is covered, a period is clear, and ? is silent.
fn reports(letters: Str) -> Reports {
  var covered: Sections = 0, clear: Sections = 0
  for section, letter in letters.bytes {
    if letter == '#' { covered |= sections.only(section) }
    if letter == '.' { clear |= sections.only(section) }
  }

  Reports { covered, clear }
}

fn start(arrival: Str) -> Controller {
  Controller.new(plan, Readings { arrival: reports(arrival), exit: reports("...") })
}

fn Controller.see(edit self, arrival: Str, exit: Str = "...") -> List<Mode> {
  commands = @step(plan, Readings { arrival: reports(arrival), exit: reports(exit) })
  List.filled_by(3, section => commands.mode(section))
}

test "a train waits until the tail of the one ahead has left the next section" {
  var controller = start(".##")
  expect controller.see(".##") == [:receive, :hold, :release]
  expect controller.see(".#.", "..#") == [:receive, :hold, :release]
  expect controller.see(".#.") == [:receive, :hold, :hold]
  expect controller.see(".#.") == [:receive, :release, :receive]
}

test "a train between two sensors still blocks its section" {
  var controller = start(".##")
  _ = controller.see(".##")
  for _ in 0..9 { expect controller.see(".#.") == [:receive, :hold, :release] }
}

test "an exit sensor that falls silent doesn't show that the train has gone" {
  var controller = start(".##")
  _ = controller.see(".##")
  _ = controller.see(".#.", "..#")
  for _ in 0..9 { expect controller.see(".#.", "..?")[1] == :hold }
  expect has(controller.reserved, 2)
}

test "any silent sensor in the next section holds the train, until it reports again" {
  var controller = start(".#.")
  (arrival, exit) = each((".#.", ".?."), (".#?", "..."), (".#.", "..?"))
  expect controller.see(arrival, exit)[1] == :hold
  expect controller.see(".#.")[1] == :release
}

test "a section that's silent at start-up is never taken to be clear" {
  var controller = start(".#?")
  for _ in 0..9 { expect controller.see(".#.")[1] == :hold }
}

test "a brake closes if its arrival sensor is silent, or a train has slid past it" {
  var controller = start("..#")
  expect controller.see("..#")[0] == :receive
  expect controller.see("?..", "..#")[0] == :hold
  expect controller.see("...")[0] == :receive
  expect controller.see("#..")[0] == :hold
  expect controller.see("...")[0] == :hold
}

test "a train with a clear way ahead is released as soon as it enters" {
  var controller = start(".#.")
  _ = controller.see(".#.")
  expect controller.see("...", ".#.") == [:receive, :release, :release]
}

test "each train in turn gets its own loading time" {
  var controller = start("#..")
  for ticks in [2, 5, 2] {
    for _ in 0..ticks { expect controller.see("#..")[0] == :hold }
    expect controller.see("#..")[0] == :release
    for exit in ["#..", "...", ".#.", "...", "..#", "..."] { _ = controller.see("...", exit) }
  }
}

test "an emergency stop closes a brake that was open, for good" {
  var controller = start(".#.")
  expect controller.see(".#.") == [:hold, :release, :receive]
  controller.emergency_stop()
  for _ in 0..9 { expect controller.see(".#.") == [:hold, :hold, :hold] }
}
