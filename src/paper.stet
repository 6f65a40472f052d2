// The plan that's printed for the surveyor. It has every input, so that the estimate can be redone
// by hand. Apart from the builder's own names it's plain ASCII, which any printer can manage.
import extra/tui { Frame }
import ./cautions
import ./deck_drawing
import ./dots
import ./lean_drawing { Aspect }
import ./plan { Plan, Situation, Spot }
import ./rush_test { max_class }
import ./scenes { Scene, marked, rail_gap }
import ./stability { max_degrees, nm_per_mm }
import ./verdict
import ./weights
import ./wording { metres, size_text, spot_text }

// The page starts with this, and is known by it.
pub const heading = "SCHOOL BOAT DECK PLAN"

const page_columns = 78
const side_columns = 50
const deck_rows = 13
const lean_rows = 9

const method = """
  The hull is a flat-bottomed box in still fresh water (1,000 kg per cubic
  metre), with its own weight at its middle. Every pupil is aboard, standing,
  in every situation. With T as the draught and B as the beam:

      T = weight / (density x length x B)      GM = T / 2 + B x B / (12 T) - KG
      tan(heel) = offset of the centre of weight / GM

  Trim is the same, with the length for B. The GM that's printed is the lesser
  of the two. The clearance is measured up the hull's side, from the water to
  the deck, and is rounded down. There's a warning in its place if the boat
  sinks, GM isn't positive, heel and trim together pass {max_degrees} deg, the deck goes
  under or the bottom lifts out.

  Left out: wind, waves, wash, turning, loose water in the bilge or in tanks,
  openings below the deck, and the strength of the hull and the roof.
  """

const rush_method = """
  Rush to the rail: from each situation, to port and then to starboard, every
  pupil goes straight across, ignoring furniture, to {metres(rail_gap)} m inside that edge.
  Half a centimetre is rounded outward, and a deck under {metres(2 * rail_gap)} m wide uses its
  centreline. A pupil who's already nearer that edge stays put, and pupils may
  share a spot. The clearance or warning is the worst of the three situations
  and the six rushes. She passes with no warning and the clearance needed.

  The count: a class is formed by taking the pupils above in order, with their
  weights, heights and spots, starting again from the first after the last.
  She takes the largest class that passes along with every smaller one, down
  to the empty boat. The count stops at {max_class}.
  """

const sign_off = """
  Surveyor ______________________________   Licence no. ____________________

  Signature _____________________________   Date ___________________________
  """

// `source` says which file this is from, and when.
pub fn text(boat: Plan, source: Str) -> Text {
  var sections: List<Text> = [
    "{heading}\n{source}\n\nAn estimate for a qualified surveyor to review. It isn't a certificate.",
    section("Result", result(boat)),
    section("Hull and roof", hull_and_roof(boat)),
  ]

  is_tested = boat.needed_mm is not none
  var shown = Situation.all.map(marked)
  if is_tested { shown.push(verdict.worst_rush(boat)) }
  for scene in shown {
    sections.push(section(scene.title(), scene_page(boat, scene)))
  }

  sections.push(section("Objects", object_table(boat)))
  sections.push(section("Pupils", pupil_table(boat)))
  sections.push(section("Method", if is_tested { "{method}\n\n{rush_method}" } else { method }))
  sections.push(section("Review", "\n{sign_off}"))
  sections.join("\n\n") + "\n"
}

fn section(title: Str, body: Str) -> Text { "{title}\n{"-".repeat(page_columns)}\n{body}" }

// If the line is too wide for the page, its last phrase goes on a second line.
fn fitted(line: Str) -> Text {
  if line.size <= page_columns { return line }
  var phrases = line.split_text(", ").list()
  last = phrases.pop() else panic("a split has a part")
  "{phrases.join(", ")},\n{last}"
}

fn result(boat: Plan) -> Text {
  var lines: List<Text> = [fitted(ascii(wording.verdict_text(verdict.judge(boat))))]
  for caution in cautions.due(boat) { lines.push(fitted(wording.caution_text(caution))) }
  if rush_test.run(boat) is some(outcome) { lines.push(wording.outcome_text(outcome)) }
  lines.push("")
  for scene in scenes.tested(boat) {
    // A rush's title is too long to share a line with its lean.
    label = if scene.rush is none {
      scene.title().pad_end(11)
    } else {
      "{scene.title()}\n{" ".repeat(11)}"
    }

    lines.push(label + wording.estimate_text(verdict.estimate_in(boat, scene)))
  }

  if boat.needed_mm is none { lines.push("Rush to the rail: not tested") }
  ascii(lines.join("\n"))
}

fn hull_and_roof(boat: Plan) -> Text {
  hull = boat.hull
  hull_lines = """
    Hull  {size_text(hull.length, hull.beam)}, {metres(hull.depth)} m deep, {hull.weight} kg
          centre of weight {metres(hull.centre_height)} m above the bottom
    """
  roof = boat.roof else return "{hull_lines}\nRoof  none"
  """
    {hull_lines}
    Roof  {size_text(roof.length, roof.width)}, {roof.weight} kg, {metres(roof.height)} m above the deck
          middle {spot_text(roof.at)}
    """
}

fn scene_page(boat: Plan, scene: Scene) -> Text {
  load = weights.totals(boat, scene)
  estimate = verdict.estimate_in(boat, scene)
  var lines: List<Text> = [
    "Weight {load.weight} kg, with {boat.objects.size.with_noun("object", "objects")} and {boat.pupils.size.with_noun("pupil", "pupils")}",
    fitted(centre_text(load)),
  ]

  if estimate is :floats(figures) {
    draught = figures.draught.ceil_div(nm_per_mm)
    lines.push("Mean draught {draught} mm, GM {stability.least_gm(boat.hull, load)} mm")
  } else {
    lines.push(wording.estimate_text(estimate))
  }

  var deck = Frame.new((page_columns, deck_rows))
  deck_drawing.draw(edit deck, boat, scene)
  lines.append(["", deck.text().trim_chars("\n"), deck_drawing.legend])
  if estimate is :floats(_) { lines.append(["", lean_views(boat, scene)]) }
  ascii(lines.join("\n"))
}

fn centre_text(load: weights.Totals) -> Text {
  centre = [load.forward, load.starboard, load.up].map(
    moment => moment.mul_div(1, load.weight, :half_even) else panic("a boat has weight")
  )
  along = "{centre[0].abs()} mm {if centre[0] < 0 { "aft" } else { "forward" }} of the middle"
  across = "{centre[1].abs()} mm to {if centre[1] < 0 { "port" } else { "starboard" }}"
  "Centre of weight {along}, {across}, KG {centre[2]} mm"
}

fn lean_views(boat: Plan, scene: Scene) -> Text {
  var both = Frame.new((page_columns, lean_rows))
  for (aspect, first, end) in [
    (Aspect.side, 0, side_columns - 2),
    (Aspect.end, side_columns, page_columns),
  ] {
    var view = Frame.new((end - first, lean_rows))
    lean_drawing.draw(edit view, boat, scene, aspect)
    both.put_frame(first, 0, view)
  }

  side_title = ascii(lean_drawing.title(boat, scene, :side)).pad_end(side_columns)
  "{side_title}{lean_drawing.title(boat, scene, :end)}\n{both.text().trim_end()}"
}

const position_note = """
  In metres: x is from the stern, y is to starboard (minus is port), and z is
  from the deck up to the centre of weight.
  """

fn object_table(boat: Plan) -> Text {
  var lines: List<Text> = [
    position_note,
    "",
    cells(["No.", "kg", "z", "x", "y", "length", "width"]) + "  Name",
  ]
  for index, object in boat.objects {
    numbers = load_cells(index, object.weight, object.height)
      + spot_cells(object.at)
      + [metres(object.length), metres(object.width)]
    lines.push("{cells(numbers)}  {object.name}")
  }

  lines.push(cells(["Total", "{boat.objects.sum(object => Int(object.weight))}"]))
  lines.join("\n")
}

fn pupil_table(boat: Plan) -> Text {
  var lines: List<Text> = [
    cells(["", "", ""])
      + Situation.all.map(situation => situation.title.pad_start(2 * cell_width)).join(""),
    cells(["No.", "kg", "z", "x", "y", "x", "y", "x", "y"]),
  ]

  for index, pupil in boat.pupils {
    spots = Situation.all.flat_map(situation => spot_cells(pupil.spot(situation)))
    lines.push(cells(load_cells(index, pupil.weight, pupil.height) + spots))
  }

  lines.push(cells(["Total", "{boat.pupils.sum(pupil => Int(pupil.weight))}"]))
  lines.join("\n")
}

const cell_width = 8

fn cells(values: [Text]) -> Text {
  values.map(value => " {value}".pad_start(cell_width)).join("")
}

fn load_cells(index: Int, weight: Int, height: Int) -> List<Text> {
  ["{index + 1}", "{weight}", metres(height)]
}

fn spot_cells(at: Spot) -> List<Text> { [metres(at.along), metres(at.across)] }

fn ascii(screen_text: Str) -> Text {
  var plain = ""
  for char in screen_text.chars {
    match char {
      '°' => plain.add(" deg")
      '×' => plain.add("x")
      '─' => plain.add("-")
      '│' => plain.add("|")
      '┌' | '┐' | '└' | '┘' => plain.add("+")
      else => plain.push_char(dots.ascii_likeness(char) else char)
    }
  }

  plain
}
