// Numbers and sentences, shared by the screen and the surveyor's plan so that the two agree.
import ./batteries
import ./cautions { Caution, usual_least_gm_mm }
import ./plan { Misfit, Plan, Roof, Spot, Thing }
import ./rush_test { Outcome, max_class }
import ./stability { Estimate, Warning, max_degrees, slope_scale }
import ./verdict { Verdict }

pub type Metres = Decimal(2)

// How many objects a line names, before it counts the rest.
const max_listed = 5

pub fn metres(centimetres: Int) -> Text { Metres.units(centimetres).text() }

pub fn size_text(length: Int, width: Int) -> Text { "{metres(length)} x {metres(width)} m" }

pub fn spot_text(spot: Spot) -> Text {
  side = if spot.across < 0 { "port" } else { "starboard" }
  across = if spot.across == 0 { "centre" } else { "{metres(spot.across.abs())} m to {side}" }
  "{metres(spot.along)} m from stern, {across}"
}

pub fn thing_name(boat: Plan, thing: Thing) -> Text {
  match thing {
    :object(index) => "{boat.objects[index].name} (no. {index + 1})"
    :pupil(index) => "Pupil {index + 1}"
  }
}

pub fn misfit_text(boat: Plan, misfit: Misfit) -> Text {
  match misfit {
    :roof_off_deck => "The middle of the roof would be off the deck."
    :off_deck(thing) => "{thing_name(boat, thing)} would be off the deck."
    :below_bottom(thing) => "{thing_name(boat, thing)} would be below the bottom."
  }
}

// Rounds up, so that a lean is never shown as less than it is.
fn degrees(slope: Int) -> Text {
  angle = (F64(slope.abs()) / F64(slope_scale)).atan().to_degrees()
  "{((angle * 100.0).ceil() / 100.0).to_fixed(2)}°"
}

pub fn heel_text(heel: Int) -> Text {
  if heel == 0 { return "level" }
  "{degrees(heel)} to {if heel < 0 { "port" } else { "starboard" }}"
}

pub fn trim_text(trim: Int) -> Text {
  if trim == 0 { return "level" }
  "{degrees(trim)} {if trim < 0 { "stern" } else { "bow" }} down"
}

pub fn warning_text(warning: Warning) -> Text {
  match warning {
    :sinks => "too heavy to float"
    :unstable => "unstable, and may capsize"
    :too_steep => "leans over {max_degrees}°, beyond small angles"
    :deck_awash => "a corner of the deck goes under"
    :bottom_lifts => "the bottom lifts out, beyond small angles"
  }
}

pub fn estimate_text(estimate: Estimate) -> Text {
  match estimate {
    :floats(figures) => "heel {heel_text(figures.heel)}, trim {trim_text(figures.trim)}"
    :warning(warning) => "WARNING: {warning_text(warning)}"
  }
}

pub fn verdict_text(answer: Verdict) -> Text {
  match answer {
    :clear(clearance) => "Clearance {clearance.millimetres} mm, at the {clearance.corner.title} corner during {clearance.scene.occasion()}"
    // These don't depend on where the pupils stand.
    :warning(:sinks, _) => "WARNING: {warning_text(:sinks)}"
    :warning(:unstable, _) => "WARNING: {warning_text(:unstable)}"
    :warning(warning, scene) => "WARNING during {scene.occasion()}: {warning_text(warning)}"
  }
}

pub fn caution_text(caution: Caution) -> Text {
  match caution {
    :barely_stable => "CAUTION: barely stable (GM under {usual_least_gm_mm} mm). Lower the weights."
    :unmarked(boarding, dismissal) =>
      "CAUTION: still on lesson spots: {unmarked_text(boarding, dismissal)}"
  }
}

fn unmarked_text(boarding: Int, dismissal: Int) -> Text {
  if boarding == 0 {
    return "{dismissal.with_noun("pupil", "pupils")} at dismissal"
  }

  first = "{boarding.with_noun("pupil", "pupils")} at boarding"
  if dismissal == 0 { first } else { "{first}, {dismissal.with_commas()} at dismissal" }
}

pub fn outcome_text(outcome: Outcome) -> Text {
  count = match outcome.takes {
    none => "Add a pupil to see how many she takes."
    some(0) => "She takes no pupils."
    some(size) if size == max_class => "She takes {size} pupils or more."
    some(size) => "She takes up to {size.with_noun("pupil", "pupils")}."
  }

  "{if outcome.passes { "PASS" } else { "FAIL" }}: {outcome.needed_mm} mm needed. {count}"
}

pub fn no_suggestion_text(boat: Plan) -> Text {
  if not boat.objects.any(object => object.kind is :battery) {
    return "There are no batteries to move."
  }

  match verdict.judge(boat) {
    :clear(_) => "No better places were found for the batteries."
    :warning(_, _) => "No places were found for the batteries that would clear the warning."
  }
}

// A line for each object that a suggestion moves.
pub fn moves_text(boat: Plan, moved: Plan) -> List<Text> {
  var lines = List<Text>()
  for index, after in moved.objects {
    before = boat.objects[index]
    if after == before { continue }
    lowering = if after.height < before.height { ", down to {metres(after.height)} m" } else { "" }
    is_brought_in = moved.shelters(after) and not boat.shelters(before)
    reason = if is_brought_in { ", out of the rain" } else { "" }
    lines.push("{thing_name(boat, :object(index))} to {spot_text(after.at)}{lowering}{reason}")
  }

  lines
}

pub fn rain_text(boat: Plan) -> Text? { listing("Still in the rain", batteries.left_out(boat)) }

// What the roof of `before` carried that's lower than this one.
pub fn below_roof_text(before: Plan, roof: Roof) -> Text? {
  left_behind = before.find_objects(
    (_, object) => before.level_of(object) is :roof and object.height < roof.height
  )
  listing("Now below the roof", left_behind)
}

// There's no line if there are no objects to list.
fn listing(heading: Str, indexes: [Size]) -> Text? {
  if indexes.is_empty() { return none }
  named = indexes.first_items(max_listed).map(index => "no. {index + 1}").join(", ")
  more = indexes.size - max_listed
  if more > 0 { "{heading}: {named} and {more} more" } else { "{heading}: {named}" }
}
