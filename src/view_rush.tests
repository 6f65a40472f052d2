// The rush test on the screen: setting it with c, its line, and the rush that 4 shows.
import ./example
import ./pictures { deck_cells, lean_cells, thirds_of_pupil, wanderer }
import ./plan { Hull, Plan }
import ./samples { bare_hull, barge, loaded, mixed_boat, narrow_hull, needing, object, pupil, spot }
import ./screens { after, back_tab, delete, lines_from, result_from, right, up, verdict_screens }
import ./verdict

const example_rush = "Clearance 461 mm, at the starboard bow corner during a rush from boarding"

test "c turns the rush test on, and its line follows the clearance on every screen" {
  before = after(example.classroom(), "").1
  expect before.contains("Clearance 477 mm") and not before.contains("needed")
  expect lines_from(after(example.classroom(), "c450\r{each(verdict_screens)}").1, "Clearance")
    == (example_rush, "PASS: 450 mm needed. She takes up to 26 pupils.")
}

test "an empty entry turns the test off, and u takes back either change" {
  (off, on) = (example.classroom(), needing(example.classroom(), 450))
  expect after(on, each("c\r", "c \r")).0.boat == off and after(on, "c\ru").0.boat == on
  expect after(off, "c450\ru").1 == after(off, "").1
  expect after(on, "c 10000 \r").0.boat == needing(off, 10_000)
}

test "the hint under c says that a blank turns the test off, on one row" {
  expect lines_from(after(example.classroom(), "c").1, "Least clearance").1
    == "A number turns the rush test on; a blank turns it off.  Enter done  Esc cancel"
}

test "canceling c, or entering what's there already, isn't an action" {
  on = needing(example.classroom(), 450)
  state = after(on, each("c\x1b", "c9\x1b", "c450\r")).0
  expect state.boat == on and state.past.is_empty() and state.mode is :browsing
}

test "any other entry is refused, and leaves the setting as it was" {
  boat = each(example.classroom(), needing(example.classroom(), 470))
  entry = each("-1", "4.5", "10001", "abc", "q", "4 5", "99999999999999999999")
  (state, screen) = after(boat, "c{entry}\r{each("", "\r")}")
  expect screen.contains("It must be whole millimetres, from 0 to 10000.")
  expect state.boat == boat and state.mode == :asking(entry)
}

test "a suggestion has the rush test's line for before and after" {
  offer = after(example.classroom(), "c465\rs").1
  expect lines_from(offer, "Now:")
    == ("Now: {example_rush}", "FAIL: 465 mm needed. She takes up to 23 pupils.")
  promised = lines_from(offer, "Clearance")
  expect promised.1.starts_with("PASS: 465 mm needed.")
  expect lines_from(after(example.classroom(), "c465\rs\r").1, "Clearance") == promised
}

test "places that were suggested with the test off may fail it" {
  expect after(example.classroom(), "s\r").1.contains("Clearance 509 mm")
  expect lines_from(after(example.classroom(), "s\rc450\r").1, "Clearance")
    == (
      "Clearance 441 mm, at the port bow corner during a rush from boarding",
      "FAIL: 450 mm needed. She takes up to 22 pupils.",
    )
}

test "a warning in a rush replaces the clearance, and is followed by FAIL" {
  boat = loaded(narrow_hull, [], List.filled(6, pupil(spot(300, 0))))
  expect after(boat, "").1.contains("Clearance 391 mm")
  screen = after(boat, "c300\r{each("", "v", "\t\r")}").1
  expect not screen.contains("Clearance")
    and lines_from(screen, "WARNING")
      == (
        "WARNING during a rush from lessons: leans over 7°, beyond small angles",
        "FAIL: 300 mm needed. She takes up to 5 pupils.",
      )
}

test "a pupil who's at the rail already makes a rush no worse than lessons" {
  boat = loaded(bare_hull, [], [pupil(spot(600, 160), 300)])
  clearance = "Clearance 558 mm, at the starboard bow corner during lessons"
  expect result_from(after(boat, "c558\r").1, "Clearance")
    == (clearance, "PASS: 558 mm needed. She takes up to 1 pupil.")
  expect result_from(after(boat, "c559\r").1, "Clearance")
    == (clearance, "FAIL: 559 mm needed. She takes no pupils.")
}

test "she can pass and take no pupils, or take 500, or have none to count" {
  ballast = object(:other, 2200, spot(1200, 0), 30)
  balanced = loaded(bare_hull, [ballast], List.filled(20, pupil(spot(0, 0))))
  expect result_from(after(balanced, "c300\r").1, "Clearance")
    == (
      "Clearance 345 mm, at the port bow corner during a rush from lessons",
      "PASS: 300 mm needed. She takes no pupils.",
    )

  ferry = Hull { length: 4000, beam: 1000, depth: 200, weight: 100_000, centre_height: 100 }
  expect result_from(
    after(loaded(ferry, [], [pupil(spot(2000, 0))]), "c300\r").1,
    "Clearance 1749 mm",
  ).1 == "PASS: 300 mm needed. She takes 500 pupils or more."

  expect result_from(after(example.bare_boat(), "c300\r").1, "Clearance")
    == (
      "Clearance 590 mm, at the port bow corner during lessons",
      "PASS: 300 mm needed. Add a pupil to see how many she takes.",
    )
}

test "4 shows the worst rush, and v keeps its three situations" {
  screen = after(example.classroom(), "c450\r4").1
  (title, leans) = lines_from(screen, "Rush to")
  expect title == "Rush to starboard from boarding"
  expect leans.starts_with("Side: 0.24° bow down") and leans.ends_with("End: 2.22° to starboard")
  expect after(example.classroom(), "c450\r4v").1 == after(example.classroom(), "c450\rv").1
  expect after(example.classroom(), "c450\r4v").1.count("Side:") == 3
}

test "a rush is drawn with the pupil at the rail, even if a marked situation is as bad" {
  // The books are to starboard, and the pupil boards at the port bow.
  var boat = needing(wanderer(), 0)
  boat.add_object(object(:books, 200, spot(700, 140)))
  lines = after(boat, "4").1.lines().map(line => Text(line))
  title = lines.find("Rush to starboard from boarding") else panic("it's titled")
  (side, end) = lean_cells(lines, title + 1, 6, 80)
  expect thirds_of_pupil(deck_cells(lines)) == (2, 2)
  expect (thirds_of_pupil(side).0, thirds_of_pupil(end).0) == (2, 2)

  screen = after(needing(Plan.new(barge), 0), "4").1
  expect screen.contains("during lessons") and screen.contains("Rush to port from lessons")
}

test "the rush that's shown follows the plan, and a suggestion is drawn in its own" {
  boat = needing(loaded(barge, [object(:books, 90, spot(500, 20))], [pupil(spot(100, 0))]), 0)
  expect after(boat, "4").1.contains("Rush to starboard from lessons")
  expect after(boat, "4 {up}{up}").1.contains("Rush to port from lessons")

  (state, offer) = after(example.classroom(), "c470\r4s")
  :suggesting(moved) = state.mode else panic("there's a suggestion")
  expect offer.contains("shown during {verdict.worst_rush(moved).occasion()}")
}

test "in a rush, a pupil is selected where they've run to" {
  (state, screen) = after(needing(loaded(barge, [], [pupil(spot(100, 0))]), 0), "4\t{up}")
  expect state.selected == :pupil(0) and state.cursor == spot(100, -150)
  expect screen.contains("Pupil 1: 30 kg, 0.75 m up, 1.00 m from stern, 1.30 m to port")
}

test "in a rush, the keys for pupils change nothing, and say what to press" {
  boat = needing(mixed_boat(), 0)
  (state, screen) = after(boat, "4{back_tab}{each("p", "m", "g", " ", "\r", "x", delete)}")
  expect state.boat == boat and state.past.is_empty() and state.mode is :browsing
  expect screen.contains("Press 1, 2 or 3")
}

test "in a rush, objects, the deck and the roof change as usual" {
  boat = needing(mixed_boat(), 0)
  keys = "\t" + each("b", " {right} ", "\r9\r", "/", "x", "d{right}\r\r", "r\r\r", "s\r")
  state = after(boat, "4{keys}").0
  expect state.boat != boat and state.boat == after(boat, keys).0.boat and state.shows_rush
}

test "with the test off, 4 says to press c" {
  (state, screen) = after(example.classroom(), "24")
  expect screen.contains("Press c") and screen.contains("Boarding. Side:") and not state.shows_rush
}

test "turning the test off returns from a rush to lessons, and leaves a situation alone" {
  off = each("c\r", "u")
  screen = after(example.classroom(), "3c450\r4g{off}").1
  expect screen.contains("Lessons. Side:") and screen.contains("Clearance 477 mm")
  expect after(example.classroom(), "3c450\r{off}").1.contains("Dismissal. Side:")
  expect after(example.classroom(), "c450\r4c470\ru").0.shows_rush
}

test "m starts again from the first pupil after a rush is shown" {
  expect after(example.classroom(), "c0\rmmm4{each("", "u")}1m").1.contains("Marked pupil 1 of 24")
}
