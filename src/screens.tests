// Types keys into the view, which a Session runs with no terminal, and reads the screen back.
import extra/term_ui as ui
import ./app { App }
import ./plan { Plan }
import ./view

pub const up = "\x1b[A"
pub const down = "\x1b[B"
pub const right = "\x1b[C"
pub const left = "\x1b[D"
pub const far_down = "\x1b[1;2B"
pub const far_right = "\x1b[1;2C"
pub const far_left = "\x1b[1;2D"
pub const back_tab = "\x1b[Z"
pub const delete = "\x1b[3~"

// Each of these leads to a different screen with the verdict on it, if there's an object to select.
pub const verdict_screens: List<Text> = [
  "1", "2", "3", "4", "v", "w", "d", "r", "\t ", "\t\r", "d\r", "r\r", "c", "cx\r",
]

pub fn render(edit session: ui.Session, edit state: App) -> Text {
  session.render((edit provider) => with ui.View = edit provider { view.show(edit state) }).text()
}

// Returns the state and the screen after these keys.
pub fn after(take boat: Plan, keys: Str, size: (Int, Int) = (80, 24)) -> (App, Text) {
  var state = App.new(boat), session = ui.Session.new(size)
  session.send_keys(keys, uses_alt: false)
  screen = render(edit session, edit state)
  (state, screen)
}

// The line that starts with this, and the one under it.
pub fn lines_from(screen: Str, start: Str) -> (Text, Text) {
  lines = screen.lines()
  row = lines.find_where(line => line.starts_with(start)) else panic("no {start} in {screen}")
  (lines[row].trim_end(), lines[row + 1].trim_end())
}

pub fn lines_with(screen: Str, words: Str) -> List<Text> {
  screen.lines().filter(line => line.contains(words)).map(line => Text(line.trim_end()))
}

// The first line that starts with this, and the rush test's line, which comes after any cautions.
pub fn result_from(screen: Str, start: Str) -> (Text, Text) {
  lines = screen.lines().filter(line => not line.starts_with("CAUTION"))
  lines_from(lines.join("\n"), start)
}

// Wrapping only moves the spaces about.
pub fn unspaced(text: Str) -> Text { text.words().list().join("") }

pub fn shows_whole(screen: Str, sentence: Str) -> Bool {
  unspaced(screen).contains(unspaced(sentence))
}

// The line that should list these objects, if there are any.
pub fn listing(heading: Str, numbers: [Int]) -> List<Text> {
  if numbers.is_empty() { return [] }
  var line = "{heading}: no. {numbers[0]}"
  for position in 1..min(numbers.size, 5) { line += ", no. {numbers[position]}" }
  if numbers.size > 5 { line += " and {numbers.size - 5} more" }
  [line]
}
