// A Session runs the view with no terminal.
import ./example
import ./samples { barge, loaded, object, pupil, spot }

const up = "\x1b[A"
const down = "\x1b[B"
const right = "\x1b[C"
const left = "\x1b[D"
const far_down = "\x1b[1;2B"
const far_right = "\x1b[1;2C"
const back_tab = "\x1b[Z"

fn render(edit session: ui.Session, edit state: App) -> Text {
  session.render((edit provider) => with ui.View = edit provider { show(edit state) }).text()
}

// Returns the state and the screen after these keys.
fn after(take boat: Plan, keys: Str, size: (Int, Int) = (80, 24)) -> (App, Text) {
  var state = App.new(boat), session = ui.Session.new(size)
  session.send_keys(keys, uses_alt: false)
  screen = render(edit session, edit state)
  (state, screen)
}

test "the clearance is the worst situation's, whichever one is on the screen" {
  (state, screen) = after(example.classroom(), each("1", "2", "3"))
  expect screen.count("Clearance") == 1
  expect screen.contains(wording.verdict_text(verdict.judge(state.boat)))
  expect screen.contains("at the starboard bow corner during boarding")
}

test "the cursor moves by 20 cm or a metre, and stops at the edge" {
  expect after(Plan.new(barge), "{right}{right}{left}{up}{far_right}").0.cursor == spot(620, -20)
  expect after(Plan.new(barge), far_down.repeat(3)).1
    .contains("5.00 m from stern, 1.50 m to starboard")
}

test "the cursor selects what's under it, and Tab reaches things that are stacked" {
  boat = loaded(barge, [object(:books, 40, spot(500, 60))], [pupil(spot(500, 60))])
  expect after(boat, "").0.selected is none
  expect after(boat, down.repeat(2)).1.contains("books (no. 1): 40 kg, 0.15 m up")
  expect after(boat, "\t\t").0.selected == :pupil(0)
    and after(boat, back_tab).0.selected == :pupil(0)
  expect after(boat, "\t\t\t").0.selected == :object(0)
}

test "any size of terminal can be drawn" {
  expect after(
    example.classroom(),
    each("", "v"),
    (each(0, 1, 12, 40, 250), each(0, 1, 5, 14, 70)),
  ) succeeds
}

test "v shows the side and the end in all three situations" {
  screen = after(example.classroom(), "v").1
  expect Situation.all.all(situation => screen.contains("{situation.title}. Side:"))
  expect screen.count("End:") == 3 and screen.contains("End: 1.66° to starboard")
  expect after(example.classroom(), "v\x1b").0.mode is :browsing
}

test "an unstable boat gets warnings, and neither a figure nor a picture of its lean" {
  screen = after(loaded(barge, [object(:other, 4000, spot(500, 0), 900)]), each("", "v")).1
  expect screen.contains("WARNING: unstable") and screen.contains("No estimate")
  expect not ["Clearance", " mm", "°", "level", "~"].any(figure => screen.contains(figure))
}
