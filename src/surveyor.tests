// The surveyor's job: to get the boat back from the printed plan, and redo the estimate.
import ./by_hand { Trial, Working, cautions_due, passes, slack, trials }
import ./example
import ./page_reader { numbers, outcome_line, read_plan, section }
import ./paper
import ./plan { Hull, Object, Plan, Situation }
import ./samples { barge, loaded, needing, pupil, spot, tender_barge }
import ./sketches { Mark, Sketch, marked_pupils }

fn check_inputs(boat: Plan) {
  printed = read_plan(paper.text(boat, ""))
  expect printed.hull == boat.hull and printed.roof == boat.roof
  expect printed.objects == boat.objects.map(object => Object { ..object, kind: :other })
  expect printed.pupils == boat.pupils and printed.needed_mm == boat.needed_mm
}

test "the example can be read back from its page" { check_inputs(example.classroom()) }

test "any boat can be read back from its page" (sketch: Sketch) {
  check_inputs(each(sketch.boat(), needing(sketch.boat(), 450)))
}

// Floating point's own error.
const fuzz = 1e-6

// Checks words such as "1.66 deg to starboard". An angle is rounded up to a hundredth of a degree.
fn check_lean(words: Str, slope: F64, if_negative: Str, if_positive: Str) {
  if slope == 0.0 {
    expect words == "level"
    return
  }

  shown = numbers(words, "# deg {if slope < 0.0 { if_negative } else { if_positive }}")[0]
  expect -fuzz < shown - slope.abs().atan().to_degrees() < 0.0101
}

fn check_leans(heel: Str, trim: Str, working: Working) {
  check_lean(heel, working.heel, "to port", "to starboard")
  check_lean(trim, working.trim, "stern down", "bow down")
}

fn between(line: Str, start: Str, end: Str) -> Text {
  (line.cut_text(start).1 else panic("no {start} in {line}")).cut_text(end).0
}

// Each distance is to the nearest millimetre, and its direction is in words and not in a sign.
fn check_centre(line: Str, working: Working) {
  end = if working.forward < -0.5 { "aft" } else { "forward" }
  side = if working.starboard < -0.5 { "port" } else { "starboard" }
  centre = numbers(line, "Centre of weight # mm {end} of the middle, # mm to {side}, KG # mm")
  for index, exact in [working.forward.abs(), working.starboard.abs(), working.kg] {
    expect (centre[index] - exact).abs() < 0.5 + fuzz
  }
}

// Checks the lean or the warning that the result lists. A rush's is on the line under its title.
fn check_summary(page: Str, trial: Trial) {
  lines = section(page, "Result")
  row = lines.find_where(line => line.starts_with(trial.title)) else panic("the result lists each")
  is_rush = trial.title.starts_with("Rush")
  summary = lines[if is_rush { row + 1 } else { row }]
  expect summary[..11].trim() == if is_rush { "" } else { trial.title }
  if trial.working.warning() is some(rank) {
    expect summary[11..] == "WARNING: {trial.working.margins()[rank].0}"
  } else {
    check_leans(between(summary, "heel ", ","), between(summary, "trim ", ","), trial.working)
  }
}

fn check_section(page: Str, boat: Plan, trial: Trial) {
  (lines, working) = (section(page, trial.title), trial.working)
  objects = boat.objects.size.with_noun("object", "objects")
  pupils = boat.pupils.size.with_noun("pupil", "pupils")
  expect lines[0] == "Weight {working.weight} kg, with {objects} and {pupils}"
  centre_rows = if lines[1].contains("KG") { 1 } else { 2 }
  check_centre(lines[1..=centre_rows].join(" "), working)
  rest = lines[1 + centre_rows..]

  if working.warning() is some(rank) {
    expect rest[0] == "WARNING: {working.margins()[rank].0}"
    expect not rest[1..].any(line => line.contains(" deg") or line.contains(" mm"))
    return
  }

  figures = numbers(rest[0], "Mean draught # mm, GM # mm")
  expect -fuzz < figures[0] - working.draught < 1.0 + fuzz
  expect -fuzz < working.gm - figures[1] < 1.0 + fuzz
  titles = lines.first_where(line => line.starts_with("Side:")) else panic("the lean is drawn")
  check_leans(between(titles, "End: ", " ("), between(titles, "Side: ", " ("), working)
}

// The first of the most serious warnings, or else each one that's as low as any, to the millimetre.
fn worst_of(all: [Trial]) -> List<Trial> {
  if all.filter_map(trial => trial.working.warning()).min() is some(rank) {
    return [all.first_where(trial => trial.working.warning() == rank) else panic("one has it")]
  }

  all.filter(
    trial => all.all(other => trial.working.clearance < other.working.clearance + 1.0 + slack)
  )
}

// `lines` are those of the verdict and its cautions.
fn check_verdict(lines: [Text], boat: Plan, all: [Trial]) {
  worst = worst_of(all)
  if worst[0].working.warning() is some(rank) {
    during = if rank < 2 { "" } else { " during {worst[0].occasion}" }
    expect lines.join(" ") == "WARNING{during}: {worst[0].working.margins()[rank].0}"
    return
  }

  shown = between(lines[0], "Clearance ", " mm").to_int() else panic("it's whole millimetres")
  expect all.all(trial => F64(shown) < trial.working.clearance + fuzz)
  expect worst.any(trial => {
    side = if trial.working.heel > 0.0 { "starboard" } else { "port" }
    end = if trial.working.trim < 0.0 { "stern" } else { "bow" }
    lines[0] == "Clearance {shown} mm, at the {side} {end} corner during {trial.occasion}"
      and trial.working.clearance < F64(shown) + 1.0 + slack
  })

  expect lines[1..] == cautions_due(boat)
}

// Returns none if some class is too near a limit for floating point to judge it.
fn outcome_due(boat: Plan, needed_mm: Int) -> Text? {
  start = "{if try passes(boat, needed_mm) { "PASS" } else { "FAIL" }}: {needed_mm} mm needed."
  if boat.pupils.is_empty() { return "{start} Add a pupil to see how many she takes." }
  var class = boat
  while not class.pupils.is_empty() { class.remove(:pupil(0)) }
  while try passes(class, needed_mm) {
    if class.pupils.size == 500 { return "{start} She takes 500 pupils or more." }
    class.add_pupil(boat.pupils[class.pupils.size % boat.pupils.size])
  }

  match class.pupils.size {
    0 | 1 => "{start} She takes no pupils."
    2 => "{start} She takes up to 1 pupil."
    else => "{start} She takes up to {class.pupils.size - 1} pupils."
  }
}

// Returns false if the boat is too near a limit for floating point to judge it.
fn redo_estimate(page: Str) -> Bool {
  boat = read_plan(page)
  all = trials(boat)
  if all.any(trial => trial.working.is_at_a_limit()) { return false }
  for trial in all { check_summary(page, trial) }
  for trial in all[..3] { check_section(page, boat, trial) }
  result = section(page, "Result")
  var lines = copy result[..(result.find("") else panic("a blank line follows"))]
  some(needed_mm) = boat.needed_mm else {
    check_verdict(lines, boat, all)
    return true
  }

  expect lines.pop() == outcome_line(page)
  check_verdict(lines, boat, all)
  [shown] = all[3..].filter(trial => page.contains("{trial.title}\n---"))
    else panic("just one rush has a section")
  expect worst_of(all[3..]).any(trial => trial.title == shown.title)
  check_section(page, boat, shown)
  expect outcome_line(page) == (outcome_due(boat, needed_mm) else return false)
  true
}

test "the example's figures can be redone from its page" {
  expect redo_estimate(paper.text(example.classroom(), ""))
  expect redo_estimate(paper.text(needing(example.classroom(), each(0, 450, 470)), ""))
}

test "any boat's figures can be redone from its page" (sketch: Sketch) {
  _ = redo_estimate(paper.text(sketch.boat(), ""))
}

type Needed = Int where 0 <= it <= 600

test "any boat's rushes and count can be redone from its page" (sketch: Sketch, needed: Needed) {
  _ = redo_estimate(paper.text(needing(sketch.boat(), needed), ""))
}

test "each warning, and the caution, can be redone from the page" {
  (hull, weight, at, words) = each(
    (barge, 19_000, spot(500, 0), "too heavy"),
    (tender_barge, 1800, spot(500, 0), "unstable"),
    (barge, 1800, spot(500, -150), "leans over"),
    (Hull { ..barge, weight: 23_000 }, 300, spot(0, 100), "goes under"),
    (barge, 1800, spot(1000, 60), "bottom lifts"),
    (tender_barge, 1, spot(0, -150), "CAUTION"),
  )
  var boat = loaded(hull, [], [pupil(spot(500, 0), weight)])
  boat.move(:pupil(0), each(Situation.all), at)
  page = paper.text(boat, "")
  expect section(page, "Result")[..2].join(" ").contains(words) and redo_estimate(page)
  expect redo_estimate(paper.text(needing(boat, 100), ""))
}

test "the page has the cautions that are due, however the class is marked" (
  marks: List<(Mark, Mark)>,
) {
  expect redo_estimate(paper.text(loaded(each(barge, tender_barge), [], marked_pupils(marks)), ""))
}

fn method_of(page: Str) -> Text { section(page, "Method").join(" ").words().list().join(" ") }

test "a hull that's wider than it's long has its GM along it printed, and the page says so" {
  page = paper.text(Plan.new(Hull { ..barge, length: 300, beam: 1000 }), "")
  expect page.contains("GM 3450 mm") and redo_estimate(page)
  expect method_of(page).contains("The GM that's printed is the lesser of the two.")
}

test "the page says where it's from, and has the formulas that the surveyor needs" {
  page = paper.text(example.classroom(), "From a test")
  lines = page.lines()
  expect lines[1] == "From a test" and lines[3].contains("It isn't a certificate.")
  expect method_of(page).contains(
    each(
      "1,000 kg per cubic metre",
      "T = weight / (density x length x B)",
      "GM = T / 2 + B x B / (12 T) - KG",
      "tan(heel) = offset of the centre of weight / GM",
      "together pass 7 deg",
    )
  )
}

test "with the test on, the method explains the rush and the count" {
  expect method_of(paper.text(needing(example.classroom(), 450), "")).contains(
    each(
      "straight across, ignoring furniture, to 0.20 m inside that edge",
      "a deck under 0.40 m wide uses its centreline",
      "the largest class that passes along with every smaller one",
      "The count stops at 500.",
    )
  )
}
