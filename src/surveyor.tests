// The surveyor's job: to get the boat back from the printed plan, and redo the estimate.
import ./by_hand { Working, cautions_due, slack, work_out }
import ./example
import ./page_reader { numbers, read_plan, section }
import ./paper
import ./plan { Hull, Object, Plan, Situation }
import ./samples { barge, loaded, pupil, spot, tender_barge }
import ./sketches { Mark, Sketch, class_of }

fn check_inputs(boat: Plan) {
  printed = read_plan(paper.text(boat, ""))
  expect printed.hull == boat.hull and printed.roof == boat.roof
  expect printed.objects == boat.objects.map(object => Object { ..object, kind: :other })
  expect printed.pupils == boat.pupils
}

test "the example can be read back from its page" { check_inputs(example.classroom()) }

test "any boat can be read back from its page" (sketch: Sketch) { check_inputs(sketch.boat()) }

// Floating point's own error.
const fuzz = 1e-6

// Checks words such as "1.66 deg to starboard". An angle is rounded up to a hundredth of a degree.
fn check_lean(words: Str, slope: F64, if_negative: Str, if_positive: Str) {
  if slope == 0.0 {
    expect words == "level"
    return
  }

  shown = numbers(words, "# deg {if slope < 0.0 { if_negative } else { if_positive }}")[0]
  expect -fuzz < shown - slope.abs().atan().to_degrees() < 0.0101
}

fn check_leans(heel: Str, trim: Str, working: Working) {
  check_lean(heel, working.heel, "to port", "to starboard")
  check_lean(trim, working.trim, "stern down", "bow down")
}

fn between(line: Str, start: Str, end: Str) -> Text {
  (line.cut_text(start).1 else panic("no {start} in {line}")).cut_text(end).0
}

// Each distance is to the nearest millimetre, and its direction is in words and not in a sign.
fn check_centre(line: Str, working: Working) {
  end = if working.forward < -0.5 { "aft" } else { "forward" }
  side = if working.starboard < -0.5 { "port" } else { "starboard" }
  centre = numbers(line, "Centre of weight # mm {end} of the middle, # mm to {side}, KG # mm")
  for index, exact in [working.forward.abs(), working.starboard.abs(), working.kg] {
    expect (centre[index] - exact).abs() < 0.5 + fuzz
  }
}

fn check_situation(page: Str, boat: Plan, situation: Situation, working: Working) {
  lines = section(page, situation.title)
  objects = boat.objects.size.with_noun("object", "objects")
  pupils = boat.pupils.size.with_noun("pupil", "pupils")
  expect lines[0] == "Weight {working.weight} kg, with {objects} and {pupils}"
  centre_rows = if lines[1].contains("KG") { 1 } else { 2 }
  check_centre(lines[1..=centre_rows].join(" "), working)
  rest = lines[1 + centre_rows..]

  summary = section(page, "Result").first_where(line => line.starts_with(situation.title))
    else panic("the result lists each situation")
  if working.warning() is some(rank) {
    warning = "WARNING: {working.margins()[rank].0}"
    expect rest[0] == warning and summary == situation.title.pad_end(11) + warning
    expect not rest[1..].any(line => line.contains(" deg") or line.contains(" mm"))
    return
  }

  figures = numbers(rest[0], "Mean draught # mm, GM # mm")
  expect -fuzz < figures[0] - working.draught < 1.0 + fuzz
  expect -fuzz < working.gm - figures[1] < 1.0 + fuzz
  check_leans(between(summary, "heel ", ","), between(summary, "trim ", ","), working)
  titles = lines.first_where(line => line.starts_with("Side:")) else panic("the lean is drawn")
  check_leans(between(titles, "End: ", " ("), between(titles, "Side: ", " ("), working)
}

fn check_verdict(lines: [Text], boat: Plan, workings: [Working]) {
  if workings.filter_map(working => working.warning()).min() is some(rank) {
    first = workings.find_where(working => working.warning() == rank) else panic("one has it")
    during = if rank < 2 { "" } else { " during {Situation.all[first].name}" }
    expect lines[..2] == ["WARNING{during}: {workings[first].margins()[rank].0}", ""]
    return
  }

  during = between(lines[0], "during ", ",")
  worst = workings[Int(Situation.from_name(during) else panic("it names a situation"))]
  side = if worst.heel > 0.0 { "starboard" } else { "port" }
  end = if worst.trim < 0.0 { "stern" } else { "bow" }
  shown = numbers(lines[0], "Clearance # mm, at the {side} {end} corner during {during}")[0]
  expect workings.all(working => shown < working.clearance + fuzz)
  expect worst.clearance < shown + 1.0 + slack
  expect lines[1..(lines.find("") else panic("a blank line follows"))] == cautions_due(boat)
}

// Returns false if the boat is too near a limit for floating point to judge it.
fn redo_estimate(page: Str) -> Bool {
  boat = read_plan(page)
  workings = Situation.all.map(situation => work_out(boat, situation))
  if workings.any(working => working.is_at_a_limit()) { return false }
  for index, situation in Situation.all { check_situation(page, boat, situation, workings[index]) }
  check_verdict(section(page, "Result"), boat, workings)
  true
}

test "the example's figures can be redone from its page" {
  expect redo_estimate(paper.text(example.classroom(), ""))
}

test "any boat's figures can be redone from its page" (sketch: Sketch) {
  _ = redo_estimate(paper.text(sketch.boat(), ""))
}

test "each warning, and the caution, can be redone from the page" {
  (hull, weight, at, words) = each(
    (barge, 19_000, spot(500, 0), "too heavy"),
    (tender_barge, 1800, spot(500, 0), "unstable"),
    (barge, 1800, spot(500, -150), "leans over"),
    (Hull { ..barge, weight: 23_000 }, 300, spot(0, 100), "goes under"),
    (barge, 1800, spot(1000, 60), "bottom lifts"),
    (tender_barge, 1, spot(0, -150), "CAUTION"),
  )
  var boat = loaded(hull, [], [pupil(spot(500, 0), weight)])
  boat.move(:pupil(0), each(Situation.all), at)
  page = paper.text(boat, "")
  expect section(page, "Result")[..2].join(" ").contains(words) and redo_estimate(page)
}

test "the page has the cautions that are due, however the class is marked" (
  marks: List<(Mark, Mark)>,
) {
  expect redo_estimate(paper.text(loaded(each(barge, tender_barge), [], class_of(marks)), ""))
}

fn method_of(page: Str) -> Text { section(page, "Method").join(" ").words().list().join(" ") }

test "a hull that's wider than it's long has its GM along it printed, and the page says so" {
  page = paper.text(Plan.new(Hull { ..barge, length: 300, beam: 1000 }), "")
  expect page.contains("GM 3450 mm") and redo_estimate(page)
  expect method_of(page).contains("The GM that's printed is the lesser of the two.")
}

test "the page says where it's from, and has the formulas that the surveyor needs" {
  page = paper.text(example.classroom(), "From a test")
  lines = page.lines()
  expect lines[1] == "From a test" and lines[3].contains("It isn't a certificate.")
  expect method_of(page).contains(
    each(
      "1,000 kg per cubic metre",
      "T = weight / (density x length x B)",
      "GM = T / 2 + B x B / (12 T) - KG",
      "tan(heel) = offset of the centre of weight / GM",
      "together pass 7 deg",
    )
  )
}
