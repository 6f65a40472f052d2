// Draws the deck from above, to scale, with the bow to the right.
import extra/tui { Frame, Style }
import ./dots { nearest }
import ./plan { Hull, Kind, Plan, Spot, Thing }
import ./scenes { Scene }

pub const legend = "= bench  # books  B battery  * other  o pupil (2-9, + several)  . roof"

pub table kind_mark(kind: Kind) -> (Str, Style) {
  :bench   => ("=", Style { color: :yellow })
  :books   => ("#", Style { color: :magenta })
  :battery => ("B", Style { color: :red, bold: true })
  :other   => ("*", Style { color: :cyan })
}

pub const pupil_style = Style { color: :green, bold: true }
const faint = Style { dim: true }

// Room for the outline, and the words "stern" and "bow".
const left_margin = 7
const right_margin = 5

// Where the deck is in a frame. A cell is taken to be twice as tall as it's wide.
type Layout { cm_per_column: F64, stern_column: Int, centre_row: Int }

fn Layout.new(hull: Hull, columns: Int, rows: Int) -> Layout {
  room = max(columns - left_margin - right_margin - 1, 1)
  half_rows = max((rows - 3) / 2, 0)
  to_fit_length = F64(hull.length) / F64(room)
  to_fit_beam = F64(hull.beam) / 4.0 / (F64(half_rows) + 0.49)
  cm_per_column = if to_fit_length > to_fit_beam { to_fit_length } else { to_fit_beam }
  spare = room - nearest(F64(hull.length) / cm_per_column)
  Layout { cm_per_column, stern_column: left_margin + spare / 2, centre_row: (rows - 1) / 2 }
}

fn Layout.column(self, along: F64) -> Int { @stern_column + nearest(along / @cm_per_column) }
fn Layout.row(self, across: F64) -> Int { @centre_row + nearest(across / 2.0 / @cm_per_column) }
fn Layout.cell(self, at: Spot) -> (Int, Int) { (@column(F64(at.along)), @row(F64(at.across))) }

// Covers the cells whose centres are in a rectangle, and at least one.
fn Layout.fill(self, edit frame: Frame, at: Spot, size: (Int, Int), mark: Str, style: Style) {
  half_length = max(F64(size.0) - @cm_per_column, 0.0) / 2.0
  half_width = max(F64(size.1) - 2.0 * @cm_per_column, 0.0) / 2.0
  (along, across) = (F64(at.along), F64(at.across))
  (left, right) = (max(@column(along - half_length), 0), @column(along + half_length))
  (top, bottom) = (max(@row(across - half_width), 0), @row(across + half_width))
  marks = mark.repeat(max(min(right, frame.columns) - left + 1, 0))
  for row in top..=min(bottom, frame.rows) { frame.put(left, row, marks, style) }
}

pub fn draw(
  edit frame: Frame,
  boat: Plan,
  scene: Scene,
  selected: Thing? = none,
  cursor: Spot? = none,
) {
  layout = Layout.new(boat.hull, frame.columns, frame.rows)
  if boat.roof is some(roof) {
    layout.fill(edit frame, roof.at, (roof.length, roof.width), ".", faint)
  }

  // Batteries are drawn after the other objects, so that they can always be found.
  for kind in [Kind.other, Kind.bench, Kind.books, Kind.battery] {
    (mark, style) = kind_mark(kind)
    for index, object in boat.objects {
      if object.kind != kind { continue }
      shown = Style {
        ..style,
        dim: boat.level_of(object) is not :deck,
        underline: selected == :object(index),
      }

      layout.fill(edit frame, object.at, (object.length, object.width), mark, shown)
    }
  }

  draw_outline(edit frame, layout, boat.hull)
  var crowds = Map<(Int, Int), Int>()
  for pupil in boat.pupils { crowds.increment(layout.cell(scene.spot(boat.hull, pupil))) }
  for (column, row), count in crowds { frame.put(column, row, crowd_mark(count), pupil_style) }

  if cursor is some(at) { draw_cursor(edit frame, layout.cell(at)) }
}

fn crowd_mark(count: Int) -> Text {
  if count == 1 { "o" } else if count <= 9 { "{count}" } else { "+" }
}

fn draw_outline(edit frame: Frame, layout: Layout, hull: Hull) {
  (left, right) = (layout.stern_column - 1, layout.column(F64(hull.length)) + 1)
  (top, bottom) = (layout.row(-F64(hull.beam) / 2.0) - 1, layout.row(F64(hull.beam) / 2.0) + 1)
  side = "─".repeat(right - left - 1)
  frame.put(left, top, "┌{side}┐", Style {})
  frame.put(left, bottom, "└{side}┘", Style {})
  for row in top + 1..bottom {
    for column in [left, right] { frame.put(column, row, "│", Style {}) }
  }

  frame.put(left - 6, layout.centre_row, "stern", faint)
  frame.put(right + 2, layout.centre_row, "bow", faint)
  frame.put((left + right) / 2 - 2, top, " port ", faint)
  frame.put((left + right) / 2 - 4, bottom, " starboard ", faint)
}

// Reverses the cell, so that whatever is there still shows.
fn draw_cursor(edit frame: Frame, cell: (Int, Int)) {
  (column, row) = cell
  under = frame.text().lines().get(row)?.char_list().get(column) else ' '
  frame.put(column, row, "{under}", Style { reverse: true })
}
