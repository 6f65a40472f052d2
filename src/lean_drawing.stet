// Draws the boat in the water, from the side or from the stern.
//
// A real lean is too slight to see on a terminal, so the hull's depth is stretched and the lean is
// magnified. The deck is never drawn under water, nor the bottom above it.
import extra/tui { Frame, Style }
import ./deck_drawing { kind_mark, pupil_style }
import ./dots { Dots, Point, nearest }
import ./plan { Hull, Plan, Spot }
import ./scenes { Scene }
import ./stability { Figures, slope_scale }
import ./verdict { estimate_in }
import ./wording

// The side is seen from starboard, with the bow to the right. The end is seen from astern, with
// starboard to the right.
pub type Aspect = side | end

const max_magnification = 4
const nm_per_cm = 1e7
const water_style = Style { color: :blue }

// Maps the boat's centimetres to dots. `slope` is down to the right, and is already magnified.
type Projection {
  middle_x: F64,
  water_y: F64,
  span_scale: F64,
  hull_scale: F64,
  top_scale: F64,
  freeboard: F64,
  slope: F64,
}

// The number of times that the lean is magnified. It's the same in every view, so that they can be
// compared.
pub fn magnification(boat: Plan) -> Int {
  var times = max_magnification
  for scene in scenes.tested(boat) {
    :floats(figures) = estimate_in(boat, scene) else continue
    draught = F64(figures.draught) / nm_per_cm
    room = [draught, F64(boat.hull.depth) - draught]
    for aspect in Aspect.all {
      dip = aspect.slope(figures).abs() * aspect.span(boat.hull) / 2.0
      while times > 1 and room.any(limit => F64(times) * dip >= limit) { times -= 1 }
    }
  }

  times
}

pub fn title(boat: Plan, scene: Scene, aspect: Aspect) -> Text {
  :floats(figures) = estimate_in(boat, scene)
    else return if aspect is :side { "Side" } else { "End" }
  match aspect {
    :side => "Side: {wording.trim_text(figures.trim)} (leans drawn ×{magnification(boat)})"
    :end => "End: {wording.heel_text(figures.heel)}"
  }
}

// With a warning there's no lean to draw, so this says why in its place.
pub fn draw(edit frame: Frame, boat: Plan, scene: Scene, aspect: Aspect) {
  match estimate_in(boat, scene) {
    :floats(figures) => draw_afloat(edit frame, boat, scene, aspect, figures)
    :warning(warning) => {
      text = "No estimate: {wording.warning_text(warning)}"
      lines = tui.wrap([tui.Run { text, style: Style { color: :red, bold: true } }], frame.columns)
      for row, runs in lines { frame.put_row(0, row + 1, runs) }
    }
  }
}

fn draw_afloat(edit frame: Frame, boat: Plan, scene: Scene, aspect: Aspect, figures: Figures) {
  hull = boat.hull
  view = Projection.new(frame, boat, aspect, figures)
  (half, bottom) = (aspect.span(hull) / 2.0, -hull.depth)
  (left, right) = (view.point(-half, 0), view.point(half, 0))
  water_row = Point { x: 0.0, y: view.water_y }.cell().1
  frame.put(0, water_row, "~".repeat(frame.columns), water_style)
  frame.put(left.cell().0, water_row, " ".repeat(right.cell().0 - left.cell().0), Style {})

  var lines = Dots.new()
  lines.line(left, right)
  lines.line(view.point(-half, bottom), view.point(half, bottom))
  for offset in [-half, half] {
    lines.line(view.point(offset, bottom), view.point(offset, 0))
  }

  if boat.roof is some(roof) {
    centre = aspect.offset(hull, roof.at)
    reach = F64(if aspect is :side { roof.length } else { roof.width }) / 2.0

    // Eaves are cut off at the hull's edge, where the posts stand.
    (from, to) = ((centre - reach).clamp(-half, half), (centre + reach).clamp(-half, half))
    lines.line(view.point(from, roof.height), view.point(to, roof.height))
    for post in [from, to] {
      lines.line(view.point(post, 0), view.point(post, roof.height))
    }
  }

  lines.draw(edit frame, Style {})
  for object in boat.objects {
    (column, row) = view.point(aspect.offset(hull, object.at), object.height).cell()
    (mark, style) = kind_mark(object.kind)
    frame.put(column, row, mark, style)
  }

  for pupil in boat.pupils {
    (column, row) = view.point(aspect.offset(hull, scene.spot(hull, pupil)), pupil.height).cell()
    frame.put(column, row, "o", pupil_style)
  }
}

fn Projection.new(frame: Frame, boat: Plan, aspect: Aspect, figures: Figures) -> Projection {
  (width, height) = (F64(frame.columns * dots.per_column), F64(frame.rows * dots.per_row))
  (depth, draught) = (F64(boat.hull.depth), F64(figures.draught) / nm_per_cm)
  hull_scale = 0.4 * height / depth

  // The water is in the middle of a row, with room below it for the bottom to dip by its draught.
  room_below = nearest(2.0 * draught * hull_scale) + 2
  water_row = frame.rows - max(room_below.ceil_div(dots.per_row), 1)
  water_y = F64(water_row * dots.per_row) + 1.0
  room_above = water_y - (depth - draught) * hull_scale - 0.1 * height
  Projection {
    middle_x: width / 2.0 - 0.5,
    water_y,
    span_scale: 0.75 * (width + 1.0) / aspect.span(boat.hull),
    hull_scale,
    top_scale: room_above.clamp(0.0, height) / F64(tallest(boat)),
    freeboard: depth - draught,
    slope: aspect.slope(figures) * F64(magnification(boat)),
  }
}

// The height that the space above the deck stands for.
fn tallest(boat: Plan) -> Int {
  var height = boat.roof?.height else 200
  for object in boat.objects { height = max(height, object.height) }
  for pupil in boat.pupils { height = max(height, pupil.height) }
  height
}

// `offset` is to the right of the middle, and `height` is above the deck.
fn Projection.point(self, offset: F64, height: Int) -> Point {
  rise = F64(height) * if height > 0 { @top_scale } else { @hull_scale }
  tipping = (@slope * @hull_scale / @span_scale).atan().sin()
  Point {
    x: @middle_x + offset * @span_scale + rise * tipping,
    y: @water_y - (@freeboard - @slope * offset) * @hull_scale - rise,
  }
}

fn Aspect.span(self, hull: Hull) -> F64 {
  F64(if self is :side { hull.length } else { hull.beam })
}

fn Aspect.slope(self, figures: Figures) -> F64 {
  F64(if self is :side { figures.trim } else { figures.heel }) / F64(slope_scale)
}

fn Aspect.offset(self, hull: Hull, at: Spot) -> F64 {
  if self is :side { F64(at.along) - F64(hull.length) / 2.0 } else { F64(at.across) }
}
