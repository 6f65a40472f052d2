import ./example
import ./page_reader
import ./pictures {
  deck_cells, lean_cells, swapped_with_lessons, thirds_in, thirds_of_pupil, wanderer,
}
import ./plan { Hull, Length, Offset, Pupil, Roof, Weight }
import ./samples {
  barge, caution_line, loaded, needing, object, pupil, spot, tender_barge, unmarked,
}
import ./sketches { Sketch }

fn body_of(page: Str, title: Str) -> Text {
  rest = page.cut_text("\n{title}\n---").1 else panic("there's no section {title}")
  rest.cut_text("Total").0
}

test "the plan has the clearance once, and fits the page in ASCII" {
  page = text(example.classroom(), "From a test")
  expect page.count("Clearance") == 1
  expect page.contains("Clearance 477 mm, at the starboard bow corner during boarding")
  expect page.contains("Boarding   heel 1.66 deg to starboard, trim 0.24 deg bow down")
  expect page.count("Weight 5815 kg, with 15 objects and 24 pupils") == 3
  expect page.contains(
    "Centre of weight 328 mm forward of the middle, 144 mm to starboard, KG 710 mm"
  )
  expect page.is_ascii() and page.lines().all(line => line.size <= page_columns)
}

test "a centre of weight that's aft or to port says so, and zero is forward and to starboard" {
  expect page_reader.section(text(example.classroom(), ""), "Lessons")[1]
    == "Centre of weight 142 mm aft of the middle, 20 mm to starboard, KG 710 mm"
  expect text(loaded(barge, [object(:other, 2000, spot(500, -120))]), "")
    .contains("Centre of weight 0 mm forward of the middle, 300 mm to port, KG 538 mm\n")
  expect text(loaded(barge, [object(:other, 1, spot(499, -1))]), "")
    .contains("Centre of weight 0 mm forward of the middle, 0 mm to starboard, KG 400 mm\n")
}

test "a centre of weight that doesn't fit on one line is carried on to a second" {
  page = text(loaded(example.bare_boat().hull, [object(:other, 1800, spot(1100, 100), 200)]), "")
  expect page_reader.section(page, "Lessons")[1..3]
    == ["Centre of weight 1500 mm forward of the middle, 300 mm to starboard,", "KG 1055 mm"]
  expect fits_the_page(page)
}

test "each object and pupil has one row, with all of its numbers" {
  var boat = loaded(barge, [object(:battery, 55, spot(120, -130), -40)], [pupil(spot(1, 2), 28)])
  boat.move(:pupil(0), :boarding, spot(3, 4))
  boat.move(:pupil(0), :dismissal, spot(5, -6))
  page = text(boat, "")
  expect rows(body_of(page, "Objects")) == ["1 55 -0.40 1.20 -1.30 0.50 0.30 battery"]
  expect rows(body_of(page, "Pupils")) == ["1 28 0.75 0.01 0.02 0.03 0.04 0.05 -0.06"]
  expect rows(body_of(text(example.classroom(), ""), "Pupils")).size == 24
}

fn rows(table_text: Str) -> List<Text> {
  table_text.lines()
    .map(line => line.words().list().join(" "))
    .filter(row => row.size > 0 and row.bytes[0].is_digit())
}

test "a situation with a warning has no figures, and the plan has no clearance" {
  var boat = loaded(barge, [], [pupil(spot(500, 0), 1800)])
  boat.move(:pupil(0), :boarding, spot(500, 150))
  page = text(boat, "")
  expect page.contains("WARNING during boarding: leans over 7 deg")
    and not page.contains("Clearance")
  boarding = body_of(page, "Boarding").cut_text("Dismissal").0
  expect not ["draught", "GM", "Side:", "End:"].any(figure => boarding.contains(figure))
}

test "a boat that's barely stable has a caution under its clearance, and a stiff one has none" {
  expect text(Plan.new(tender_barge), "")
    .contains("Clearance 600 mm, at the port bow corner during lessons\n{caution_line}\n")
  expect not text(Plan.new(barge), "").contains("CAUTION")
}

test "a class that was never marked has a caution under its clearance, and the example has none" {
  lines = page_reader.section(text(unmarked(example.classroom()), ""), "Result")
  expect lines[0].starts_with("Clearance 531 mm")
  expect lines[1] == "CAUTION: still on lesson spots: 24 pupils at boarding, 24 at dismissal"
  expect not text(example.classroom(), "").contains("CAUTION")
}

test "each situation's three drawings have the pupil at that situation's spot" {
  situation = each(Situation.all)
  lines = page_reader.section(text(wanderer(), ""), situation.title)
  expect thirds_of_pupil(deck_cells(lines)) == thirds_in(situation)
  titles = lines.find_where(line => line.starts_with("Side:")) else panic("the lean is drawn")
  (side, end) = lean_cells(lines, titles, lean_rows, page_columns)
  expect (thirds_of_pupil(side).0, thirds_of_pupil(end).0) == thirds_in(situation)
}

test "a situation's page is the one that lessons would have with the same spots" (sketch: Sketch) {
  boat = sketch.boat()
  page = text(boat, "")
  for situation in [Situation.boarding, :dismissal] {
    expect page_reader.section(page, situation.title)
      == page_reader.section(text(swapped_with_lessons(boat, situation), ""), "Lessons")
  }
}

test "each deck plan shows every pupil once, whatever they stand on" (sketch: Sketch) {
  boat = sketch.boat()
  page = text(boat, "")
  for situation in Situation.all {
    marks = deck_cells(page_reader.section(page, situation.title)).flat_map(row => row)
    expect marks.sum(mark => if mark == 'o' { 1 } else { mark.to_digit(10) else 0 })
      == boat.pupils.size
  }
}

test "any plan can be printed, and leads with its verdict" (boat: Plan) {
  lines = text(boat, "").lines()
  first = if lines[7].ends_with(",") { "{lines[7]} {lines[8]}" } else { Text(lines[7]) }
  expect first == wording.verdict_text(verdict.judge(boat)).replace("°", " deg")
}

fn fits_the_page(page: Str) -> Bool { page.lines().all(line => line.size <= 78) }

test "no line of a school boat's plan passes 78 columns" (sketch: Sketch) {
  expect fits_the_page(text(sketch.boat(), ""))
    and fits_the_page(text(needing(sketch.boat(), 10_000), ""))
}

const largest_hull = Hull {
  length: 10_000,
  beam: 10_000,
  depth: 10_000,
  weight: 1_000_000,
  centre_height: 1,
}

test "no line passes 78 columns when the figures are as long as they can be" (
  along: Length,
  across: Offset,
  height: Length,
  weight: Weight,
) {
  at = spot(along, across / 2)
  var boat =
    loaded(largest_hull, [object(:other, weight, at, -height)], [pupil(at, weight, height)])
  boat.set_roof(Roof { at, length: height, width: height, height, weight })
  expect fits_the_page(text(boat, "")) and fits_the_page(text(needing(boat, 10_000), ""))
}

test "the caution fits the page, however many pupils it counts" {
  lines = result(loaded(largest_hull, [], List.filled(100_000, pupil(spot(5000, 0), 1))))
  expect fits_the_page(lines)
  expect lines.replace("\n", " ").contains("100,000 pupils at boarding, 100,000 at dismissal")
}

test "with the test off, the result says so, and nothing else speaks of a rush" {
  page = text(example.classroom(), "")
  expect page_reader.section(page, "Result").last() == "Rush to the rail: not tested"
  expect page.lower_ascii().count("rush") == 1
}

test "with the test on, the page has its line, each rush's lean, and a section for the worst" {
  page = text(needing(example.classroom(), 450), "")
  expect page_reader.section(page, "Result")[..3] == [
    "Clearance 461 mm, at the starboard bow corner during a rush from boarding",
    "PASS: 450 mm needed. She takes up to 26 pupils.",
    "",
  ]
  expect page.contains(
    "Rush to starboard from boarding\n           heel 2.22 deg to starboard, trim 0.24 deg bow down\n"
  )
  expect page.count("\nRush to port from") == 3 and page.count("\nRush to starboard from") == 4
  expect page.is_ascii() and fits_the_page(page) and not page.contains("not tested")
}

test "a rush's section is the one that lessons would have with the same spots" {
  boat = loaded(barge, [], [Pupil { ..pupil(spot(500, 0), 300), dismissal: spot(900, 20) }])
  expect page_reader.section(text(needing(boat, 0), ""), "Rush to port from dismissal")
    == page_reader.section(text(loaded(barge, [], [pupil(spot(900, -130), 300)]), ""), "Lessons")
}

test "the longest warning is carried on to a second line" {
  boat = loaded(barge, [], [Pupil { ..pupil(spot(500, 0), 1300), dismissal: spot(1000, 0) }])
  page = text(needing(boat, 0), "")
  expect fits_the_page(page)
    and page_reader.section(page, "Result")[..2]
      == ["WARNING during a rush from dismissal: the bottom lifts out,", "beyond small angles"]
}
