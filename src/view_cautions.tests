// No screen shows a clearance without its cautions.
import ./by_hand { cautions_due }
import ./example
import ./plan { Hull }
import ./samples {
  barge, caution_line, light_roof, loaded, narrow_hull, needing, object, pupil, roofed, spot,
  tender_barge, unmarked,
}
import ./screens { after, lines_from, unspaced, verdict_screens }
import ./sketches { Mark, class_boat }
import ./verdict
import ./wording

// Both cautions are due, and a clearance may be missing only if they are too.
fn check_cautions_show(name: Str, keys: Str, size: (Int, Int)) {
  boat = class_boat(tender_barge, [(:unmoved, :unmoved)], name)
  for shown in [boat, needing(boat, 0)] {
    screen = unspaced(after(shown, keys, size).1)
    expect screen.count(unspaced(cautions_due(boat).join(""))) >= screen.count("Clearance")
  }
}

test "every screen has the plan's own clearance, with a caution under it if it's barely stable" {
  hull = each(barge, tender_barge)
  roof = light_roof(spot(500, 0), 800, 300, 200)
  var boat = roofed(hull, roof, [object(:books, 1, spot(500, 0))], [pupil(spot(500, 0), 2)])
  boat.move(:pupil(0), :dismissal, spot(500, 150))
  screen = after(boat, each(verdict_screens)).1
  (clearance, under) = lines_from(screen, "Clearance")
  expect clearance == wording.verdict_text(verdict.judge(boat)) and screen.count("Clearance") == 1
  expect (under == caution_line) == (hull == tender_barge)
}

test "a suggestion's two clearances each have their own caution" {
  // Bringing the battery down from 6 m raises GM by 95 mm.
  (centre_height, was_tender, stays_tender) =
    each((340, false, false), (360, true, false), (372, true, true))
  roof = light_roof(spot(500, 0), 800, 300, 585)
  boat = roofed(Hull { ..barge, centre_height }, roof, [object(:battery, 100, spot(700, 0), 600)])
  screen = after(boat, "s").1
  (now, under_now) = lines_from(screen, "Now:")
  expect now == "Now: {wording.verdict_text(verdict.judge(boat))}"
  expect (under_now == caution_line) == was_tender
  expect (lines_from(screen, "Clearance").1 == caution_line) == stays_tender
}

test "a class that was never marked gets a caution under each clearance" {
  boat = unmarked(example.classroom())
  caution = "CAUTION: still on lesson spots: 24 pupils at boarding, 24 at dismissal"
  (clearance, under) = lines_from(after(boat, each("", "v")).1, "Clearance")
  expect clearance.starts_with("Clearance 531 mm") and under == caution
  offer = after(boat, "s").1
  expect lines_from(offer, "Now: Clearance 531 mm").1 == caution
  expect lines_from(offer, "Clearance").1 == caution
}

test "the caution leaves out a situation in which everyone is marked" {
  var boat = example.classroom()
  expect not after(boat, "").1.contains("CAUTION")
  boat.move(:pupil(0), :dismissal, boat.pupils[0].lessons)
  (clearance, under) = lines_from(after(boat, "").1, "Clearance")
  expect clearance.starts_with("Clearance 477 mm")
  expect under == "CAUTION: still on lesson spots: 1 pupil at dismissal"
}

test "barely stable comes before unmarked pupils, and a warning has neither" {
  (middle, class) = (spot(300, 0), [pupil(spot(300, 0))])
  screen = after(loaded(narrow_hull, [object(:other, 500, middle, 80)], class), "").1
  expect lines_from(screen, "Clearance 343 mm").1 == caution_line
  expect lines_from(screen, caution_line).1
    == "CAUTION: still on lesson spots: 1 pupil at boarding, 1 at dismissal"
  warned = after(loaded(narrow_hull, [object(:other, 500, middle, 120)], class), "").1
  expect warned.contains("WARNING: unstable") and not warned.contains("CAUTION")
}

test "each clearance has just the cautions that are due, however the class is marked" (
  marks: List<(Mark, Mark)>,
  is_tender: Bool,
  is_tested: Bool,
  screen_number: u8,
) {
  var boat = class_boat(if is_tender { tender_barge } else { barge }, marks)
  if is_tested { boat.set_needed(0) }
  screens = verdict_screens + ["s"]
  (state, screen) = after(boat, screens[screen_number % screens.size])
  due = cautions_due(state.boat)
  clearances = screen.count("Clearance")
  expect clearances == if state.mode is :suggesting(_) { 2 } else { 1 }
  expect screen.count("CAUTION") == clearances * due.size
  lines = screen.lines().map(line => Text(line))
  for row, line in lines {
    if not line.contains("Clearance") { continue }
    expect lines[row + 1..].first_items(due.size) == due
    expect lines[row + 1 + due.size].starts_with("PASS: 0 mm needed.") == is_tested
  }
}

test "no name is long enough to part a clearance from its cautions" {
  keys = each("s", "\t", "\t ", "\t\r", "\t\rx\r", "\t\r\t\t99\r", "\td\r", "\tr\r")
  for lines in 1..=24 {
    check_cautions_show("battery ".repeat(10 * lines), keys, (80, 24))
  }
}

test "no terminal is small enough to part a clearance from its cautions" {
  (keys, columns) = (each("", "v", "s", "\t\r", "\t\t\r", "d\r", "c"), each(20, 40, 60, 80))
  for rows in 1..24 { check_cautions_show("battery", keys, (columns, rows)) }
}
