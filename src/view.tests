// Getting around the screen, and what it draws. The view_*.tests files have its other subjects.
import ./example
import ./pictures {
  deck_cells, lean_cells, swapped_with_lessons, thirds_in, thirds_of_pupil, wanderer,
}
import ./samples { barge, loaded, object, pupil, spot }
import ./screens {
  after, back_tab, down, far_down, far_right, left, render, right, up, verdict_screens,
}

// Checks the side and end views that are under this situation's title.
fn check_wanderer(lines: [Text], situation: Situation) {
  titles = lines.find_where(line => line.starts_with("{situation.title}. Side:"))
    else panic("the lean is drawn")
  (side, end) = lean_cells(lines, titles, 6, 80)
  expect (thirds_of_pupil(side).0, thirds_of_pupil(end).0) == thirds_in(situation)
}

// The lines between the heading and the verdict, without the situation's name.
fn drawings_in(boat: Plan, situation: Situation, keys: Str) -> List<Text> {
  screen = after(boat, "{Int(situation) + 1}{keys}", (100, 24)).1
  screen.cut_text("Clearance").0.lines()[1..].map(line => if line.contains("Side:") {
    line.words().list()[1..].join(" ")
  } else {
    Text(line)
  })
}

test "the clearance is the worst situation's, whichever one is on the screen" {
  (state, screen) = after(example.classroom(), each("1", "2", "3"))
  expect screen.count("Clearance") == 1
  expect screen.contains(wording.verdict_text(verdict.judge(state.boat)))
  expect screen.contains("at the starboard bow corner during boarding")
}

test "the cursor moves by 20 cm or a metre, and stops at the edge" {
  expect after(Plan.new(barge), "{right}{right}{left}{up}{far_right}").0.cursor == spot(620, -20)
  expect after(Plan.new(barge), far_down.repeat(3)).1
    .contains("5.00 m from stern, 1.50 m to starboard")
}

test "the cursor selects what's under it, and Tab reaches things that are stacked" {
  boat = loaded(barge, [object(:books, 40, spot(500, 60))], [pupil(spot(500, 60))])
  expect after(boat, "").0.selected is none
  expect after(boat, down.repeat(2)).1.contains("books (no. 1): 40 kg, 0.15 m up")
  expect after(boat, "\t\t").0.selected == :pupil(0)
    and after(boat, back_tab).0.selected == :pupil(0)
  expect after(boat, "\t\t\t").0.selected == :object(0)
}

test "any size of terminal can be drawn" {
  expect after(
    example.classroom(),
    each("", "v", "s", "?", "d", "r", "\t\r", "c", "c450\r4"),
    (each(0, 1, 12, 40, 250), each(0, 1, 5, 14, 70)),
  ) succeeds
}

test "v shows the side and the end in all three situations" {
  screen = after(example.classroom(), "v").1
  expect Situation.all.all(situation => screen.contains("{situation.title}. Side:"))
  expect screen.count("End:") == 3 and screen.contains("End: 1.66° to starboard")
  expect after(example.classroom(), "v\x1b").0.mode is :browsing
}

test "the screen draws the pupil at the spot for the situation that it names" {
  situation = each(Situation.all)
  lines = after(wanderer(), "{Int(situation) + 1}").1.lines().map(line => Text(line))
  expect thirds_of_pupil(deck_cells(lines)) == thirds_in(situation)
  check_wanderer(lines, situation)
  check_wanderer(after(wanderer(), "v").1.lines().map(line => Text(line)), situation)
}

test "a situation is drawn as lessons would be with the same spots, in a suggestion too" {
  (boat, situation, keys) =
    (example.classroom(), each(Situation.boarding, :dismissal), each("", "s"))
  drawings = drawings_in(boat, situation, keys)
  expect drawings == drawings_in(swapped_with_lessons(boat, situation), :lessons, keys)
  expect drawings != drawings_in(boat, :lessons, keys)
}

test "an unstable boat gets warnings, and neither a figure nor a picture of its lean" {
  screen = after(loaded(barge, [object(:other, 4000, spot(500, 0), 900)]), each("", "v")).1
  expect screen.contains("WARNING: unstable") and screen.contains("No estimate")
  expect not ["Clearance", " mm", "°", "level", "~"].any(figure => screen.contains(figure))
}

test "every screen has a warning in place of the clearance, whichever situation is shown" {
  var boat = loaded(barge, [object(:books, 1, spot(500, 0))], [pupil(spot(500, 0), 1800)])
  boat.move(:pupil(0), :dismissal, spot(500, 150))
  screen = after(boat, each(verdict_screens)).1
  expect screen.contains("WARNING during dismissal: leans over 7°")
  expect not screen.contains("Clearance") and not screen.contains(" mm")
}

test "the main screen and the help mention c and 4" {
  screen = after(example.classroom(), "").1
  expect screen.contains("4 Rush") and screen.lines()[23].contains("c rush test")
  expect help_text.contains("c  set the least clearance")
    and help_text.contains("4  show the worst rush")
}

test "? shows all of the help" {
  screen = after(Plan.new(barge), "?").1
  expect help_text.lines().all(line => screen.contains(line))
}

test "whatever is pressed, undo leads back to the start" (choices: List<u8>) {
  var start = loaded(barge, [object(:battery, 200, spot(500, 20))], [pupil(spot(500, 0))])
  if each(false, true) { start.set_needed(500) }
  var state = App.new(start), session = ui.Session.new((80, 24))
  _ = render(edit session, edit state)
  for choice in choices.first_items(60) {
    events = session.active_events()
    session.send_event(events[choice % events.size])
    _ = render(edit session, edit state)
    expect state.boat.hull.has(state.cursor)
    expect state.boat.needed_mm is not none or not state.shows_rush
  }

  while not state.past.is_empty() { state.undo() }
  expect state.boat == start
}
