// Getting around the screen, and what it draws. The view_*.tests files have its other subjects.
import ./example
import ./pictures {
  deck_cells, lean_cells, swapped_with_lessons, thirds_in, thirds_of_pupil, wanderer,
}
import ./plan { Hull }
import ./samples { bare_hull, barge, loaded, mixed_boat, narrow_hull, needing, object, pupil, spot }
import ./screens {
  after, back_tab, delete, down, far_down, far_right, left, lines_from, render, result_from, right,
  up, verdict_screens,
}

const example_rush = "Clearance 461 mm, at the starboard bow corner during a rush from boarding"

// Checks the side and end views that are under this situation's title.
fn check_wanderer(lines: [Text], situation: Situation) {
  titles = lines.find_where(line => line.starts_with("{situation.title}. Side:"))
    else panic("the lean is drawn")
  (side, end) = lean_cells(lines, titles, 6, 80)
  expect (thirds_of_pupil(side).0, thirds_of_pupil(end).0) == thirds_in(situation)
}

// The lines between the heading and the verdict, without the situation's name.
fn drawings_in(boat: Plan, situation: Situation, keys: Str) -> List<Text> {
  screen = after(boat, "{Int(situation) + 1}{keys}", (100, 24)).1
  screen.cut_text("Clearance").0.lines()[1..].map(line => if line.contains("Side:") {
    line.words().list()[1..].join(" ")
  } else {
    Text(line)
  })
}

test "the clearance is the worst situation's, whichever one is on the screen" {
  (state, screen) = after(example.classroom(), each("1", "2", "3"))
  expect screen.count("Clearance") == 1
  expect screen.contains(wording.verdict_text(verdict.judge(state.boat)))
  expect screen.contains("at the starboard bow corner during boarding")
}

test "the cursor moves by 20 cm or a metre, and stops at the edge" {
  expect after(Plan.new(barge), "{right}{right}{left}{up}{far_right}").0.cursor == spot(620, -20)
  expect after(Plan.new(barge), far_down.repeat(3)).1
    .contains("5.00 m from stern, 1.50 m to starboard")
}

test "the cursor selects what's under it, and Tab reaches things that are stacked" {
  boat = loaded(barge, [object(:books, 40, spot(500, 60))], [pupil(spot(500, 60))])
  expect after(boat, "").0.selected is none
  expect after(boat, down.repeat(2)).1.contains("books (no. 1): 40 kg, 0.15 m up")
  expect after(boat, "\t\t").0.selected == :pupil(0)
    and after(boat, back_tab).0.selected == :pupil(0)
  expect after(boat, "\t\t\t").0.selected == :object(0)
}

test "any size of terminal can be drawn" {
  expect after(
    example.classroom(),
    each("", "v", "s", "?", "d", "r", "\t\r", "c", "c450\r4"),
    (each(0, 1, 12, 40, 250), each(0, 1, 5, 14, 70)),
  ) succeeds
}

test "v shows the side and the end in all three situations" {
  screen = after(example.classroom(), "v").1
  expect Situation.all.all(situation => screen.contains("{situation.title}. Side:"))
  expect screen.count("End:") == 3 and screen.contains("End: 1.66° to starboard")
  expect after(example.classroom(), "v\x1b").0.mode is :browsing
}

test "the screen draws the pupil at the spot for the situation that it names" {
  situation = each(Situation.all)
  lines = after(wanderer(), "{Int(situation) + 1}").1.lines().map(line => Text(line))
  expect thirds_of_pupil(deck_cells(lines)) == thirds_in(situation)
  check_wanderer(lines, situation)
  check_wanderer(after(wanderer(), "v").1.lines().map(line => Text(line)), situation)
}

test "a situation is drawn as lessons would be with the same spots, in a suggestion too" {
  (boat, situation, keys) =
    (example.classroom(), each(Situation.boarding, :dismissal), each("", "s"))
  drawings = drawings_in(boat, situation, keys)
  expect drawings == drawings_in(swapped_with_lessons(boat, situation), :lessons, keys)
  expect drawings != drawings_in(boat, :lessons, keys)
}

test "an unstable boat gets warnings, and neither a figure nor a picture of its lean" {
  screen = after(loaded(barge, [object(:other, 4000, spot(500, 0), 900)]), each("", "v")).1
  expect screen.contains("WARNING: unstable") and screen.contains("No estimate")
  expect not ["Clearance", " mm", "°", "level", "~"].any(figure => screen.contains(figure))
}

test "every screen has a warning in place of the clearance, whichever situation is shown" {
  var boat = loaded(barge, [object(:books, 1, spot(500, 0))], [pupil(spot(500, 0), 1800)])
  boat.move(:pupil(0), :dismissal, spot(500, 150))
  screen = after(boat, each(verdict_screens)).1
  expect screen.contains("WARNING during dismissal: leans over 7°")
  expect not screen.contains("Clearance") and not screen.contains(" mm")
}

test "c turns the rush test on, and its line follows the clearance on every screen" {
  before = after(example.classroom(), "").1
  expect before.contains("Clearance 477 mm") and not before.contains("needed")
  expect lines_from(after(example.classroom(), "c450\r{each(verdict_screens)}").1, "Clearance")
    == (example_rush, "PASS: 450 mm needed. She takes up to 26 pupils.")
}

test "an empty entry turns the test off, and u takes back either change" {
  (off, on) = (example.classroom(), needing(example.classroom(), 450))
  expect after(on, each("c\r", "c \r")).0.boat == off and after(on, "c\ru").0.boat == on
  expect after(off, "c450\ru").1 == after(off, "").1
  expect after(on, "c 10000 \r").0.boat == needing(off, 10_000)
}

test "the hint under c says that a blank turns the test off, on one row" {
  expect lines_from(after(example.classroom(), "c").1, "Least clearance").1
    == "A number turns the rush test on; a blank turns it off.  Enter done  Esc cancel"
}

test "canceling c, or entering what's there already, isn't an action" {
  on = needing(example.classroom(), 450)
  state = after(on, each("c\x1b", "c9\x1b", "c450\r")).0
  expect state.boat == on and state.past.is_empty() and state.mode is :browsing
}

test "any other entry is refused, and leaves the setting as it was" {
  boat = each(example.classroom(), needing(example.classroom(), 470))
  entry = each("-1", "4.5", "10001", "abc", "q", "4 5", "99999999999999999999")
  (state, screen) = after(boat, "c{entry}\r{each("", "\r")}")
  expect screen.contains("It must be whole millimetres, from 0 to 10000.")
  expect state.boat == boat and state.mode == :asking(entry)
}

test "a suggestion has the rush test's line for before and after" {
  offer = after(example.classroom(), "c465\rs").1
  expect lines_from(offer, "Now:")
    == ("Now: {example_rush}", "FAIL: 465 mm needed. She takes up to 23 pupils.")
  promised = lines_from(offer, "Clearance")
  expect promised.1.starts_with("PASS: 465 mm needed.")
  expect lines_from(after(example.classroom(), "c465\rs\r").1, "Clearance") == promised
}

test "places that were suggested with the test off may fail it" {
  expect after(example.classroom(), "s\r").1.contains("Clearance 509 mm")
  expect lines_from(after(example.classroom(), "s\rc450\r").1, "Clearance")
    == (
      "Clearance 441 mm, at the port bow corner during a rush from boarding",
      "FAIL: 450 mm needed. She takes up to 22 pupils.",
    )
}

test "a warning in a rush replaces the clearance, and is followed by FAIL" {
  boat = loaded(narrow_hull, [], List.filled(6, pupil(spot(300, 0))))
  expect after(boat, "").1.contains("Clearance 391 mm")
  screen = after(boat, "c300\r{each("", "v", "\t\r")}").1
  expect not screen.contains("Clearance")
    and lines_from(screen, "WARNING")
      == (
        "WARNING during a rush from lessons: leans over 7°, beyond small angles",
        "FAIL: 300 mm needed. She takes up to 5 pupils.",
      )
}

test "a pupil who's at the rail already makes a rush no worse than lessons" {
  boat = loaded(bare_hull, [], [pupil(spot(600, 160), 300)])
  clearance = "Clearance 558 mm, at the starboard bow corner during lessons"
  expect result_from(after(boat, "c558\r").1, "Clearance")
    == (clearance, "PASS: 558 mm needed. She takes up to 1 pupil.")
  expect result_from(after(boat, "c559\r").1, "Clearance")
    == (clearance, "FAIL: 559 mm needed. She takes no pupils.")
}

test "she can pass and take no pupils, or take 500, or have none to count" {
  ballast = object(:other, 2200, spot(1200, 0), 30)
  balanced = loaded(bare_hull, [ballast], List.filled(20, pupil(spot(0, 0))))
  expect result_from(after(balanced, "c300\r").1, "Clearance")
    == (
      "Clearance 345 mm, at the port bow corner during a rush from lessons",
      "PASS: 300 mm needed. She takes no pupils.",
    )

  ferry = Hull { length: 4000, beam: 1000, depth: 200, weight: 100_000, centre_height: 100 }
  expect result_from(
    after(loaded(ferry, [], [pupil(spot(2000, 0))]), "c300\r").1,
    "Clearance 1749 mm",
  ).1 == "PASS: 300 mm needed. She takes 500 pupils or more."

  expect result_from(after(example.bare_boat(), "c300\r").1, "Clearance")
    == (
      "Clearance 590 mm, at the port bow corner during lessons",
      "PASS: 300 mm needed. Add a pupil to see how many she takes.",
    )
}

test "4 shows the worst rush, and v keeps its three situations" {
  screen = after(example.classroom(), "c450\r4").1
  (title, leans) = lines_from(screen, "Rush to")
  expect title == "Rush to starboard from boarding"
  expect leans.starts_with("Side: 0.24° bow down") and leans.ends_with("End: 2.22° to starboard")
  expect after(example.classroom(), "c450\r4v").1 == after(example.classroom(), "c450\rv").1
  expect after(example.classroom(), "c450\r4v").1.count("Side:") == 3
}

test "a rush is drawn with the pupil at the rail, even if a marked situation is as bad" {
  // The books are to starboard, and the pupil boards at the port bow.
  var boat = needing(wanderer(), 0)
  boat.add_object(object(:books, 200, spot(700, 140)))
  lines = after(boat, "4").1.lines().map(line => Text(line))
  title = lines.find("Rush to starboard from boarding") else panic("it's titled")
  (side, end) = lean_cells(lines, title + 1, 6, 80)
  expect thirds_of_pupil(deck_cells(lines)) == (2, 2)
  expect (thirds_of_pupil(side).0, thirds_of_pupil(end).0) == (2, 2)

  screen = after(needing(Plan.new(barge), 0), "4").1
  expect screen.contains("during lessons") and screen.contains("Rush to port from lessons")
}

test "the rush that's shown follows the plan, and a suggestion is drawn in its own" {
  boat = needing(loaded(barge, [object(:books, 90, spot(500, 20))], [pupil(spot(100, 0))]), 0)
  expect after(boat, "4").1.contains("Rush to starboard from lessons")
  expect after(boat, "4 {up}{up}").1.contains("Rush to port from lessons")

  (state, offer) = after(example.classroom(), "c470\r4s")
  :suggesting(moved) = state.mode else panic("there's a suggestion")
  expect offer.contains("shown during {verdict.worst_rush(moved).occasion()}")
}

test "in a rush, a pupil is selected where they've run to" {
  (state, screen) = after(needing(loaded(barge, [], [pupil(spot(100, 0))]), 0), "4\t{up}")
  expect state.selected == :pupil(0) and state.cursor == spot(100, -150)
  expect screen.contains("Pupil 1: 30 kg, 0.75 m up, 1.00 m from stern, 1.30 m to port")
}

test "in a rush, the keys for pupils change nothing, and say what to press" {
  boat = needing(mixed_boat(), 0)
  (state, screen) = after(boat, "4{back_tab}{each("p", "m", "g", " ", "\r", "x", delete)}")
  expect state.boat == boat and state.past.is_empty() and state.mode is :browsing
  expect screen.contains("Press 1, 2 or 3")
}

test "in a rush, objects, the deck and the roof change as usual" {
  boat = needing(mixed_boat(), 0)
  keys = "\t" + each("b", " {right} ", "\r9\r", "/", "x", "d{right}\r\r", "r\r\r", "s\r")
  state = after(boat, "4{keys}").0
  expect state.boat != boat and state.boat == after(boat, keys).0.boat and state.shows_rush
}

test "with the test off, 4 says to press c" {
  (state, screen) = after(example.classroom(), "24")
  expect screen.contains("Press c") and screen.contains("Boarding. Side:") and not state.shows_rush
}

test "turning the test off returns from a rush to lessons, and leaves a situation alone" {
  off = each("c\r", "u")
  screen = after(example.classroom(), "3c450\r4g{off}").1
  expect screen.contains("Lessons. Side:") and screen.contains("Clearance 477 mm")
  expect after(example.classroom(), "3c450\r{off}").1.contains("Dismissal. Side:")
  expect after(example.classroom(), "c450\r4c470\ru").0.shows_rush
}

test "m starts again from the first pupil after a rush is shown" {
  expect after(example.classroom(), "c0\rmmm4{each("", "u")}1m").1.contains("Marked pupil 1 of 24")
}

test "the main screen and the help mention c and 4" {
  screen = after(example.classroom(), "").1
  expect screen.contains("4 Rush") and screen.lines()[23].contains("c rush test")
  expect help_text.contains("c  set the least clearance")
    and help_text.contains("4  show the worst rush")
}

test "? shows all of the help" {
  screen = after(Plan.new(barge), "?").1
  expect help_text.lines().all(line => screen.contains(line))
}

test "whatever is pressed, undo leads back to the start" (choices: List<u8>) {
  var start = loaded(barge, [object(:battery, 200, spot(500, 20))], [pupil(spot(500, 0))])
  if each(false, true) { start.set_needed(500) }
  var state = App.new(start), session = ui.Session.new((80, 24))
  _ = render(edit session, edit state)
  for choice in choices.first_items(60) {
    events = session.active_events()
    session.send_event(events[choice % events.size])
    _ = render(edit session, edit state)
    expect state.boat.hull.has(state.cursor)
    expect state.boat.needed_mm is not none or not state.shows_rush
  }

  while not state.past.is_empty() { state.undo() }
  expect state.boat == start
}
