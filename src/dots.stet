// A canvas for fine lines, made of Braille characters, which have 2 by 4 dots in a cell.
import extra/tui { Frame, Style }

pub const per_column = 2
pub const per_row = 4

const blank_braille = 0x2800

// The bit for each dot, by its row and then its column.
const bits: [[u8; 2]; 4] = [[0x01, 0x08], [0x02, 0x10], [0x04, 0x20], [0x40, 0x80]]

// In dots from the top left corner.
pub data Point { x: F64, y: F64 }

pub type Dots { cells: Map<(Int, Int), u8> }

pub fn Dots.new() -> Dots { Dots { cells: Map() } }

pub fn Point.cell(self) -> (Int, Int) {
  (nearest(@x).floor_div(per_column), nearest(@y).floor_div(per_row))
}

pub fn nearest(value: F64) -> Int { value.round().to_int() else panic("a drawing is finite") }

pub fn Dots.line(edit self, from: Point, to: Point) {
  steps = nearest(max((to.x - from.x).abs(), (to.y - from.y).abs()).ceil()) + 1
  for step in 0..=steps {
    share = F64(step) / F64(steps)
    point = Point { x: from.x + (to.x - from.x) * share, y: from.y + (to.y - from.y) * share }
    bit = bits[nearest(point.y).floor_mod(per_row)][nearest(point.x).floor_mod(per_column)]
    @cells.get_or_insert(point.cell(), 0) |= bit
  }
}

pub fn Dots.draw(self, edit frame: Frame, style: Style) {
  for (column, row), mask in @cells {
    char =
      Char.of(u32(blank_braille + Int(mask))) else panic("every Braille pattern is a character")
    frame.put(column, row, "{char}", style)
  }
}

// Returns the ASCII character that looks most like a Braille one, or none for any other character.
pub fn ascii_likeness(char: Char) -> Char? {
  mask = try u8.of(Int(char) - blank_braille)
  rows = [0, 1, 2, 3].filter(row => bits[row].any(bit => (mask & bit) != 0))
  if rows.size > 2 { '|' } else { ['"', '-', '-', '_'][try rows.last()] }
}

test "a line that slopes steps down a dot at a time" {
  var dots = Dots.new(), frame = Frame.new((4, 1))
  dots.line(Point { x: 0.0, y: 0.0 }, Point { x: 7.0, y: 3.0 })
  dots.draw(edit frame, Style {})
  expect frame.text().trim() == "⠉⠒⠤⣀"
  expect "⠉⠒⠤⣀⡇a".char_list().map(ascii_likeness) == ['"', '-', '-', '_', '|', none]
}
