// What the screen shows, and what each key does.
import extra/term_ui as ui
import extra/tui { Key, Run, Style }
import ./app { App, RoofCorner }
import ./cautions
import ./deck_drawing
import ./lean_drawing { Aspect }
import ./plan { Kind, Plan, Situation, Spot, Thing }
import ./rush_test
import ./scenes { Scene, marked }
import ./verdict
import ./wording { metres, size_text }

// How far an arrow goes in centimetres, alone and with Shift.
const step = 20
const long_step = 100

const arrows: [(Key, Int, Int); 4] = [(:left, -1, 0), (:right, 1, 0), (:up, 0, -1), (:down, 0, 1)]

const kind_keys: [(Char, Kind); 4] = [('b', :bench), ('k', :books), ('t', :battery), ('o', :other)]

const faint = Style { dim: true }
const attention = Style { color: :yellow, bold: true }
const alarm = Style { color: :red, bold: true, reverse: true }

const help_text = """
  Draw the boat    d  the deck, and then the hull's depth and weight
                   r  the roof, and then its height and weight
  Get around       Arrows  move the cursor 20 cm, or 1 m with Shift
                   Tab  go to the next object or pupil
                   1 2 3  show lessons, boarding or dismissal
  Add at cursor    b bench   k books   t battery   o other   p pupil
  Change a thing   Enter  type its weight, height, position and size
                   Space  carry it     /  turn it     x  remove it
  Mark the pupils  m  call the next pupil to the cursor, in this situation
                   g  gather the whole class there, in this situation
  See the result   v  side and end views of all three situations
                   s  suggest where to move the batteries
                   w  write the plan for the surveyor, as a file to print
  Rush to the rail c  set the least clearance, and test her against a rush
                   4  show the worst rush, with every pupil at one side
  Also             u  undo     q  quit

  Every pupil is aboard in all three situations. Enter a teacher or a boatman
  as a heavier pupil. A height is from the deck up to the centre of the weight,
  and is negative in the hold. The clearance is from the water up to the deck,
  at the lowest corner in the worst situation. It's an estimate for still
  water, and only a qualified surveyor can say that the boat is safe.
  """

// This runs again after every key or timer, so it changes the state only inside a handler.
pub fn show(edit state: App) {
  ui.intercept_keys(_ => {
    state.notice.clear()
    false
  })

  if state.save_problem is some(problem) { ui.text("NOT SAVED: {problem}", style: alarm) }
  match state.mode {
    :browsing => browsing(edit state)
    :carrying(thing) => carrying(edit state, thing)
    :editing(_) => editing(edit state)
    :asking(_) => asking(edit state)
    :drawing_deck => drawing_deck(edit state)
    :drawing_roof(corner) => drawing_roof(edit state, corner)
    :comparing => comparing(edit state)
    :suggesting(moved) => suggesting(edit state, moved)
    :helping => helping(edit state)
  }
}

fn deck_screen(state: App) {
  scene = state.scene()
  situation_tabs(state)
  ui.canvas((edit frame) => {
    deck_drawing.draw(edit frame, state.boat, scene, state.selected, pointer(state))
  })

  lean_views(state.boat, scene, :percent(34))

  // A form covers the middle of the screen. The lines under it are kept few, or they could push the
  // clearance out above it and leave the cautions covered.
  has_form = state.mode is :editing(_)
  verdict_lines(state.boat, may_wrap: not has_form)
  ui.column(height: if has_form { :at_most(3) } else { :auto }, () => if state.notice.is_empty() {
    ui.text(status(state))
  } else {
    ui.text(state.notice, style: attention)
  })
}

// The point that the arrows move.
fn pointer(state: App) -> Spot {
  hull = state.boat.hull
  if state.mode is :drawing_deck { return hull.nearest_spot(hull.length, hull.beam) }
  :drawing_roof(corner) = state.mode else return state.cursor
  roof = state.roof()
  hull.nearest_spot(
    roof.at.along + corner.outward * roof.length / 2,
    roof.at.across + corner.outward * roof.width / 2,
  )
}

fn situation_tabs(state: App) {
  var runs = List<Run>()
  for index, situation in Situation.all {
    runs.push(
      tab(" {index + 1} {situation.title} ", situation == state.situation and not state.shows_rush)
    )
  }

  runs.push(tab(" 4 Rush ", state.shows_rush))
  (hull, pupils) = (state.boat.hull, state.boat.pupils.size.with_noun("pupil", "pupils"))
  runs.push(Run { text: "  {size_text(hull.length, hull.beam)}, {pupils}", style: faint })
  ui.styled_text(runs, wraps: false)
}

fn tab(text: Str, is_shown: Bool) -> Run {
  Run { text, style: Style { reverse: is_shown, bold: is_shown } }
}

fn lean_views(boat: Plan, scene: Scene, height: ui.Length) {
  ui.column(height: height, () => {
    // A rush's title is too long to share a line with the side view's.
    if scene.rush is not none { ui.label(scene.title()) }
    ui.row(height: :fill, gap: 2, () => for aspect in Aspect.all { lean_view(boat, scene, aspect) })
  })
}

fn lean_view(boat: Plan, scene: Scene, aspect: Aspect) {
  ui.column(width: if aspect is :side { :fill } else { :percent(33) }, () => {
    title = lean_drawing.title(boat, scene, aspect)
    ui.label(
      if aspect is :side and scene.rush is none { "{scene.title()}. {title}" } else { title }
    )
    ui.canvas((edit frame) => lean_drawing.draw(edit frame, boat, scene, aspect))
  })
}

fn comparing(edit state: App) {
  for situation in Situation.all { lean_views(state.boat, marked(situation), :fill) }
  verdict_lines(state.boat)
  ui.label("v or Esc back to the deck", style: faint)
  if ui.is_pressed(:char('v')) or ui.is_pressed(:escape) { state.mode = :browsing }
  if ui.is_pressed(:char('q')) { ui.quit() }
}

fn verdict_lines(boat: Plan, may_wrap: Bool = true) {
  answer = verdict.judge(boat)
  style = if answer is :clear(_) { Style { bold: true } } else { alarm }
  result_block(boat, Run { text: wording.verdict_text(answer), style }, may_wrap)
}

// Shows the line that has the boat's verdict, its cautions under it, and then the rush test's line.
// If there are cautions and there isn't room for all of that, it shows none of it.
fn result_block(boat: Plan, verdict_line: Run, may_wrap: Bool = true) {
  due = cautions.due(boat)
  var runs = [verdict_line]
    + due.map(caution => Run { text: "\n{wording.caution_text(caution)}", style: attention })
  if rush_test.run(boat) is some(outcome) {
    style = if outcome.passes { Style { bold: true } } else { alarm }
    runs.push(Run { text: "\n{wording.outcome_text(outcome)}", style })
  }

  if runs.size == 1 { return ui.styled_text(runs) }

  // Its height is fixed, so that long text elsewhere on the screen can't squeeze it.
  lines = tui.wrap(runs, available_columns())
  ui.canvas(height: :fixed(if may_wrap { lines.size } else { runs.size }), (edit frame) => {
    if frame.rows < lines.size and not due.is_empty() {
      return frame.put(0, 0, "Enlarge the terminal.", attention)
    }

    for row, line in lines { frame.put_row(0, row, line) }
  })
}

// Only a widget is told how wide it may be, so this adds one with no height, which draws nothing.
fn available_columns() -> Size {
  var width: Size = 0
  ui.with_size(height: :fixed(0), (columns, _) => { width = columns })
  width
}

fn status(state: App) -> Text {
  if state.mode is :drawing_deck {
    return "Deck: {size_text(state.boat.hull.length, state.boat.hull.beam)}"
  }

  if state.mode is :drawing_roof(_) {
    return "Roof: {size_text(state.roof().length, state.roof().width)}"
  }

  thing = state.selected else return "Cursor: {wording.spot_text(state.cursor)}"
  (weight, height) = match thing {
    :object(index) => (state.boat.objects[index].weight, state.boat.objects[index].height)
    :pupil(index) => (state.boat.pupils[index].weight, state.boat.pupils[index].height)
  }

  place = wording.spot_text(state.scene().spot_of(state.boat, thing))
  "{wording.thing_name(state.boat, thing)}: {weight} kg, {metres(height)} m up, {place}"
}

fn hints(first: Str, second: Str) {
  for line in [first, second] { ui.text(line, style: faint) }
}

fn browsing(edit state: App) {
  deck_screen(state)
  hints(
    "d deck  r roof  b bench  k books  t battery  o other  p pupil  m mark  g gather",
    "Space carry  Enter edit  s suggest  v views  w plan  c rush test  ? help  q quit",
  )
  on_arrow((forward, starboard) => state.move_cursor(forward, starboard))
  for index, digit in "123".char_list() {
    if ui.is_pressed(:char(digit)) { state.show_situation(Situation.all[index]) }
  }

  if ui.is_pressed(:char('4')) { state.show_rush() }
  if ui.is_pressed(:tab) { state.select_next(1) }
  if ui.is_pressed(:tab, mods: :shift) { state.select_next(-1) }
  for (letter, kind) in kind_keys {
    if ui.is_pressed(:char(letter)) { state.add_object(kind) }
  }

  if ui.is_pressed(:char('p')) { state.add_pupil() }
  if ui.is_pressed(:char('w')) { state.wants_paper = true }
  if ui.is_pressed(:char('s')) { state.ask_for_suggestion() }
  if ui.is_pressed(:char('c')) { state.ask_for_needed() }
  if ui.is_pressed(:char('?')) { state.mode = :helping }
  if ui.is_pressed(:char('d')) { state.draw_deck() }
  if ui.is_pressed(:char('r')) { state.draw_roof() }
  if ui.is_pressed(:char('m')) { state.mark_next_pupil() }
  if ui.is_pressed(:char('g')) { state.gather_pupils() }
  if ui.is_pressed(:char(' ')) { state.pick_up() }
  if ui.is_pressed(:enter) { state.edit_selected() }
  if ui.is_pressed(:char('/')) { state.turn_selected() }
  if ui.is_pressed(:char('x')) or ui.is_pressed(:delete) { state.remove_selected() }
  if ui.is_pressed(:char('u')) { state.undo() }
  if ui.is_pressed(:char('v')) { state.mode = :comparing }
  if ui.is_pressed(:char('q')) { ui.quit() }
}

fn carrying(edit state: App, thing: Thing) {
  deck_screen(state)
  scope = if thing is :pupil(_) { "for {state.situation.name} only" } else { "for every situation" }
  hints(
    "Moving {wording.thing_name(state.boat, thing)}, {scope}.",
    "Arrows move  Space put down  Esc put back",
  )
  on_arrow((forward, starboard) => state.carry(thing, forward, starboard))
  if ui.is_pressed(:char(' ')) or ui.is_pressed(:enter) { state.finish() }
  if ui.is_pressed(:escape) { state.undo() }
}

fn drawing_deck(edit state: App) {
  deck_screen(state)
  hints(
    "Drawing the deck.",
    "Right longer  Left shorter  Down wider  Up narrower  Enter next  Esc cancel",
  )
  on_arrow((longer, wider) => state.stretch_deck(longer, wider))
  if ui.is_pressed(:enter) { state.weigh_hull() }
  if ui.is_pressed(:escape) { state.undo() }
}

fn drawing_roof(edit state: App, corner: RoofCorner) {
  deck_screen(state)
  hints(
    "Drawing the roof, by its {corner.title} corner.",
    "Arrows pull  Tab other corner  x no roof  Enter next  Esc cancel",
  )
  on_arrow((forward, starboard) => state.pull_roof(corner, forward, starboard))
  if ui.is_pressed(:tab) {
    state.mode = :drawing_roof(if corner is :port_stern { :starboard_bow } else { :port_stern })
  }

  if ui.is_pressed(:char('x')) { state.remove_roof() }
  if ui.is_pressed(:enter) { state.weigh_roof() }
  if ui.is_pressed(:escape) { state.undo() }
}

fn editing(edit state: App) {
  deck_screen(state)
  hints("Type over a value to change it.", "Up, Down or Tab next field  Enter done  Esc cancel")
  var is_done = false, is_canceled = false
  if edit state.mode is :editing(entries) {
    ui.dialog("form", entries.title, width: :fixed(76), () => {
      for edit field in entries.fields {
        ui.row(gap: 1, () => {
          ui.label(field.label.title, width: :fixed(16))
          width: ui.Length = if field.label is :called { :fill } else { :fixed(9) }
          if ui.text_input(
            field.label.name,
            edit field.typed,
            placeholder: field.current,
            width: width,
          ) {
            is_done = true
          }

          ui.label(field.label.unit, style: faint)
        })
      }

      if not entries.problem.is_empty() { ui.text(entries.problem, style: attention) }
      if ui.is_pressed(:escape) { is_canceled = true }
    })
  }

  if is_done { state.submit_form() }
  if is_canceled { state.undo() }
}

fn asking(edit state: App) {
  deck_screen(state)
  var is_done = false
  if edit state.mode is :asking(typed) {
    ui.row(gap: 1, () => {
      ui.label("Least clearance that you'll accept, in millimetres:")
      is_done = ui.text_input("needed", edit typed, width: :fixed(9))
    })
  }

  ui.text(
    "A number turns the rush test on; a blank turns it off.  Enter done  Esc cancel",
    style: faint,
  )
  if is_done { state.submit_needed() }
  if ui.is_pressed(:escape) { state.undo() }
}

fn suggesting(edit state: App, moved: Plan) {
  scene = state.scene_of(moved)
  ui.label("Suggested places for the batteries, shown during {scene.occasion()}", style: Style {
    bold: true,
  })

  ui.canvas((edit frame) => deck_drawing.draw(edit frame, moved, scene))
  moves = wording.moves_text(state.boat, moved)
  ui.scroll_list("moves", moves.size, height: :percent(25), index => ui.text(moves[index]))
  result_block(state.boat, Run { text: "Now: {wording.verdict_text(verdict.judge(state.boat))}" })
  ui.label("After these moves:")
  verdict_lines(moved)
  if wording.rain_text(moved) is some(line) { ui.text(line, style: attention) }
  ui.label("Enter move them  Esc leave them  Up, Down scroll the list", style: faint)
  if ui.is_pressed(:enter) { state.accept_suggestion() }
  if ui.is_pressed(:escape) { state.mode = :browsing }
}

fn helping(edit state: App) {
  ui.scroll("help", () => for line in help_text.lines() { ui.label(line) })
  ui.label(deck_drawing.legend)
  ui.label("? or Esc back to the deck", style: faint)
  if ui.is_pressed(:char('?')) or ui.is_pressed(:escape) { state.mode = :browsing }
  if ui.is_pressed(:char('q')) { ui.quit() }
}

fn on_arrow(move: fn(Int, Int)) {
  for (key, forward, starboard) in arrows {
    if ui.is_pressed(key) { move(forward * step, starboard * step) }
    if ui.is_pressed(key, mods: :shift) { move(forward * long_step, starboard * long_step) }
  }
}
