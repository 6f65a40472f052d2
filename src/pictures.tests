// Reads the pupils back out of a drawing, on paper or on the screen.
import ./plan { Plan, Pupil, Situation, Spot }
import ./samples { barge, loaded, pupil, spot }

// One pupil, who's in a different third of the deck in each situation, both along it and across it.
pub fn wanderer() -> Plan {
  loaded(
    barge,
    [],
    [Pupil { ..pupil(spot(100, 0)), boarding: spot(900, -140), dismissal: spot(500, 140) }],
  )
}

// Those thirds, counted from the stern and from port.
pub table thirds_in(situation: Situation) -> (Int, Int) {
  :lessons   => (0, 1)
  :boarding  => (2, 0)
  :dismissal => (1, 2)
}

// The same boat, with each pupil's spots for lessons and for this situation exchanged.
pub fn swapped_with_lessons(boat: Plan, situation: Situation) -> Plan {
  var swapped = boat
  for index, each in boat.pupils {
    swapped.move(:pupil(index), :lessons, each.spot(situation))
    swapped.move(:pupil(index), situation, each.lessons)
  }

  swapped
}

// The cells inside the deck's outline, whose middle row is the one that's labelled "stern".
pub fn deck_cells(lines: [Text]) -> List<List<Char>> {
  rows = lines.map(line => line.char_list())
  middle = lines.find_where(line => line.contains("stern") and line.contains("bow"))
    else panic("there's no deck")
  left = rows[middle].find_where(is_edge) else panic("it has edges")
  right = rows[middle].find_last_where(is_edge) else panic("it has edges")
  var top = middle, bottom = middle
  while is_edge(rows[top - 1].get(left) else ' ') { top -= 1 }
  while is_edge(rows[bottom + 1].get(left) else ' ') { bottom += 1 }
  rows[top..=bottom].map(row => copy row[left + 1..right])
}

fn is_edge(char: Char) -> Bool { char is '|' | '│' }

// Which third of the columns and of the rows the only pupil is in.
pub fn thirds_of_pupil(cells: [List<Char>]) -> (Int, Int) {
  expect cells.sum(row => row.count(char => char == 'o')) == 1
  row = cells.find_where(each => each.has('o')) else panic("there's one")
  column = cells[row].find('o') else panic("there's one")
  (3 * column / cells[row].size, 3 * row / cells.size)
}

// The cells of the side view and of the end view, which are under the line that has their titles.
pub fn lean_cells(
  lines: [Text],
  title_row: Size,
  rows: Size,
  width: Size,
) -> (List<List<Char>>, List<List<Char>>) {
  split = lines[title_row].cut_text("End:").0.char_count()
  both = lines[title_row + 1..].first_items(rows).map(line => line.pad_end(width).char_list())
  (both.map(row => copy row[..split]), both.map(row => copy row[split..]))
}
