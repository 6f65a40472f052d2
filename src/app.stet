// The state of the interface, and what the builder can do to it. There are no ports here.
import ./batteries
import ./example
import ./form { Form }
import ./plan {
  Hull, Kind, Length, Misfit, Object, Offset, Plan, Pupil, Roof, Situation, Spot, Thing, pupil_size,
}
import ./scenes { Scene }
import ./verdict
import ./wording

// How far outside a thing the cursor can be and still select it, since a cell is a coarse target.
const reach = 10

// The distance between pupils in a crowd.
const crowd_spacing = 40

const no_pupils = "There are no pupils yet. Press p to add one."

// The corner that the arrows pull, and which way it is from the roof's middle.
pub table RoofCorner | outward: Int | title: Str {
  starboard_bow      | 1            | "starboard bow"
  port_stern         | -1           | "port stern"
}

// What the keys do at the moment.
pub type Mode =
  | browsing
  | comparing
  | carrying(Thing)
  | editing(Form)
  // What has been typed for the least clearance.
  | asking(Text)
  | drawing_deck
  | drawing_roof(RoofCorner)
  | suggesting(Plan)
  | helping

// What undo goes back to: a plan, and how far the register had got in the situation that was shown.
pub data Checkpoint { boat: Frozen<Plan>, situation: Situation, next_pupil: Size }

pub data App {
  boat: Plan,
  cursor: Spot,
  situation: Situation = :lessons,
  // Whether the worst rush is shown in that situation's place. Pupils can't be changed while it is.
  shows_rush: Bool = false,
  selected: Thing? = none,
  mode: Mode = :browsing,
  // The pupil whom `mark_next_pupil` calls next.
  next_pupil: Size = 0,
  // The latest is last.
  past: List<Checkpoint> = [],
  // Shown until the next key.
  notice: Text = "",
  // Set by a key, and cleared by main once it has written the surveyor's plan.
  wants_paper: Bool = false,
  // Why the latest save failed.
  save_problem: Text? = none,
}

pub fn App.new(take boat: Plan) -> App {
  var app = App { cursor: boat.hull.nearest_spot(boat.hull.length / 40 * 20, 0), boat }
  app.select_at_cursor()
  app
}

pub fn App.show_situation(edit self, situation: Situation) {
  if situation != @situation or @shows_rush { @next_pupil = 0 }
  (@situation, @shows_rush) = (situation, false)
  @select_at_cursor()
}

pub fn App.show_rush(edit self) {
  if @boat.needed_mm is none {
    return @notice.add("The rush test is off. Press c to turn it on.")
  }

  (@shows_rush, @next_pupil) = (true, 0)
  @select_at_cursor()
}

// What's shown of this plan, which is the builder's own or a suggestion.
pub fn App.scene_of(self, boat: Plan) -> Scene {
  if @shows_rush { verdict.worst_rush(boat) } else { scenes.marked(@situation) }
}

pub fn App.scene(self) -> Scene { @scene_of(@boat) }

// The cursor stops at the edge of the deck.
pub fn App.move_cursor(edit self, forward: Int, starboard: Int) {
  @cursor = @boat.hull.nearest_spot(@cursor.along + forward, @cursor.across + starboard)
  @select_at_cursor()
}

// Goes through the objects and then the pupils, which also reaches one that's under another.
pub fn App.select_next(edit self, step: Int) {
  all = things(@boat)
  if all.is_empty() { return }
  current = all.find_where(thing => @selected == thing) else if step > 0 { -1 } else { 0 }
  @select(all[(current + step).floor_mod(all.size)])
}

// A new object copies the last of its kind, so that a weight only has to be entered once. Two
// "other" objects needn't be alike, so those start afresh.
pub fn App.add_object(edit self, kind: Kind) {
  claim if plan.is_on_deck(old @boat.hull, old @cursor) {
    @boat.objects.last() is some(added)
      and plan.adds_object(old @boat, @boat, added)
      and added.kind == kind
      and added.at == old @cursor
  } else {
    @boat == old @boat
  }

  model = @boat.objects.last_where(object => object.kind == kind and kind is not :other)
    else example.usual_object(kind, @cursor)
  object = Object { ..model, at: @cursor }
  if @change((edit boat) => boat.add_object(object)) { @select(:object(@boat.objects.size - 1)) }
}

pub fn App.add_pupil(edit self) {
  claim if not old @shows_rush and plan.is_on_deck(old @boat.hull, old @cursor) {
    @boat.pupils.last() is some(added)
      and plan.adds_pupil(old @boat, @boat, added)
      and every situation: Situation { plan.spot_in(added, situation) == old @cursor }
  } else {
    @boat == old @boat
  }

  if not @may_change_pupils() { return }
  at = @cursor
  model = @boat.pupils.last() else example.usual_pupil(at)
  pupil = Pupil { ..model, lessons: at, boarding: at, dismissal: at }
  if @change((edit boat) => boat.add_pupil(pupil)) { @select(:pupil(@boat.pupils.size - 1)) }
}

// Calls the pupils to the cursor one by one, like a register.
pub fn App.mark_next_pupil(edit self) {
  claim if not old @shows_rush
      and (old @boat.pupils).size > 0
      and plan.is_on_deck(old @boat.hull, old @cursor) {
    @selected is some(:pupil(called))
      and plan.moves(old @boat, @boat, :pupil(called), old @situation, old @cursor)
  } else {
    @boat == old @boat
  }

  if not @may_change_pupils() { return }
  count = @boat.pupils.size
  if count == 0 { return @notice.add(no_pupils) }
  (index, situation, at) = (@next_pupil % count, @situation, @cursor)
  _ = @change((edit boat) => boat.move(:pupil(index), situation, at))
  @selected = :pupil(index)
  @next_pupil = index + 1
  @notice = "Marked pupil {index + 1} of {count} for {situation.name}."
}

// Crowds the whole class around the cursor. They share spots only if the deck has too few.
pub fn App.gather_pupils(edit self) {
  claim moves_only_pupils(old @boat, @boat, old @situation)
  claim if old @shows_rush { @boat == old @boat }

  if not @may_change_pupils() { return }
  if @boat.pupils.is_empty() { return @notice.add(no_pupils) }
  (spots, situation) = (spots_around(@boat.hull, @cursor), @situation)
  _ = @change(
    (edit boat) => for index in 0..boat.pupils.size {
      boat.move(:pupil(index), situation, spots[index % spots.size])
    }
  )
  @select_at_cursor()
  @notice = "Gathered every pupil here for {situation.name}. Press u to undo."
}

// The nearest come first.
fn spots_around(hull: Hull, centre: Spot) -> List<Spot> {
  port_edge = -(hull.beam / 2)
  first_across = port_edge + (centre.across - port_edge) % crowd_spacing
  var spots = List<Spot>()
  for along in centre.along % crowd_spacing..=hull.length by crowd_spacing {
    for across in first_across..=-port_edge by crowd_spacing { spots.push(Spot { along, across }) }
  }

  spots.sorted_by(spot => spot.squared_distance(centre))
}

pub fn App.remove_selected(edit self) {
  claim if old @selected is some(thing) and not (old @shows_rush and thing is :pupil(_)) {
    plan.removes(old @boat, @boat, thing)
  } else {
    @boat == old @boat
  }

  thing = @selection_to_change() else return
  @notice = "Removed {wording.thing_name(@boat, thing)} from every situation. Press u to undo."
  _ = @change((edit boat) => boat.remove(thing))

  // The later pupils move up the register.
  if thing is :pupil(index) and index < @next_pupil { @next_pupil -= 1 }
  @select_at_cursor()
}

pub fn App.turn_selected(edit self) {
  claim if old @selected is some(:object(index)) {
    was = (old @boat).objects[index]
    plan.changes_only(old @boat, @boat, :object(index))
      and @boat.objects[index] == Object { ..was, length: was.width, width: was.length }
  } else {
    @boat == old @boat
  }

  :object(index) = (@selection() else return) else return
  object = @boat.objects[index]
  turned = Object { ..object, length: object.width, width: object.length }
  _ = @change((edit boat) => boat.set_object(index, turned))
}

pub fn App.pick_up(edit self) {
  thing = @selection_to_change() else return
  @select(thing)
  @begin(:carrying(thing))
}

pub fn App.carry(edit self, thing: Thing, forward: Int, starboard: Int) {
  claim plan.moves(old @boat, @boat, thing, old @situation, @cursor)

  @move_cursor(forward, starboard)
  @boat.move(thing, @situation, @cursor) catch _ { panic("the cursor is on the deck") }
  @selected = thing
}

pub fn App.edit_selected(edit self) {
  thing = @selection_to_change() else return
  @begin(:editing(form.of_thing(@boat, thing, @situation)))
}

pub fn App.draw_deck(edit self) { @begin(:drawing_deck) }

// The stern and the centreline stay where they are, and so does everything aboard.
pub fn App.stretch_deck(edit self, longer: Int, wider: Int) {
  claim plan.keeps_things(old @boat, @boat) and @boat.roof == old @boat.roof
  claim @boat.hull == Hull { ..old @boat.hull, length: @boat.hull.length, beam: @boat.hull.beam }

  (some(length), some(beam)) =
    (Length.of(@boat.hull.length + longer), Length.of(@boat.hull.beam + wider)) else return
  @boat.set_hull(Hull { ..@boat.hull, length, beam }) catch misfit {
    @notice = wording.misfit_text(@boat, misfit)
  }

  @move_cursor(0, 0)
}

pub fn App.draw_roof(edit self) {
  claim plan.keeps_things(old @boat, @boat) and @boat.hull == old @boat.hull
  claim old @boat.roof is none or @boat.roof == old @boat.roof

  @begin(:drawing_roof(:starboard_bow))
  if @boat.roof is none {
    @boat.set_roof(example.usual_roof(@boat.hull)) catch _ {
      panic("it's over the middle of the deck")
    }
  }
}

// The opposite corner stays where it is.
pub fn App.pull_roof(edit self, corner: RoofCorner, forward: Int, starboard: Int) {
  claim plan.keeps_things(old @boat, @boat) and @boat.hull == old @boat.hull
  claim old @boat.roof is some(was)
    and @boat.roof is some(now)
    and now.weight == was.weight
    and now.height == was.height

  roof = @roof()
  length = Length.of(roof.length + corner.outward * forward) else return
  width = Length.of(roof.width + corner.outward * starboard) else return
  along = Offset.of(roof.at.along + forward / 2) else return
  at = Spot { along, across: roof.at.across + starboard / 2 }
  @boat.set_roof(Roof { ..roof, at, length, width }) catch misfit {
    @notice = wording.misfit_text(@boat, misfit)
  }
}

pub fn App.remove_roof(edit self) {
  claim plan.keeps_things(old @boat, @boat) and @boat.hull == old @boat.hull
  claim @boat.roof is none

  @boat.remove_roof()
  @finish()
}

// Drawing ends in a form, since a new size usually means a new weight.
pub fn App.weigh_hull(edit self) { @mode = :editing(form.of_hull(@boat.hull)) }
pub fn App.weigh_roof(edit self) { @mode = :editing(form.of_roof(@roof())) }

pub fn App.roof(self) -> Roof {
  @boat.roof else panic("there's a roof while it's being drawn")
}

// The form stays open if it has a problem.
pub fn App.submit_form(edit self) {
  claim @boat == old @boat
    or (old @mode is :editing(entries) and form.edits_only(old @boat, @boat, entries.subject))

  if edit @mode is :editing(entries) and entries.submit(@boat) is some(changed) {
    subject = entries.subject
    @boat = changed
    if subject is :roof and wording.below_roof_text(@settled_plan(), @roof()) is some(line) {
      @notice = line
    }

    @finish()
    if subject is :thing(thing, _) { @select(thing) } else { @move_cursor(0, 0) }
  }
}

pub fn App.ask_for_needed(edit self) { @begin(:asking("")) }

// The question stays open if the answer is refused.
pub fn App.submit_needed(edit self) {
  claim plan.sets_needed(old @boat, @boat, @boat.needed_mm)

  :asking(typed) = @mode else return
  needed_mm = form.read_needed(typed) catch entry { return @notice.add(entry.message) }
  @boat.set_needed(needed_mm)
  @finish()
  @leave_untested_rush()
}

pub fn App.ask_for_suggestion(edit self) {
  if batteries.suggest(@boat) is some(moved) {
    @mode = :suggesting(moved)
  } else {
    @notice.add(wording.no_suggestion_text(@boat))
    if wording.rain_text(@boat) is some(line) { @notice.add("\n{line}") }
  }
}

pub fn App.accept_suggestion(edit self) {
  :suggesting(moved) = @mode else return
  @remember(replace(edit @boat, moved))
  @mode = :browsing
  @select_at_cursor()
}

// Starts a change that takes several keys. It ends in `finish` or `undo`, and is undone as one.
fn App.begin(edit self, take mode: Mode) {
  @remember(@boat)
  @mode = mode
}

fn App.remember(edit self, take boat: Plan) {
  @past.push(Checkpoint { boat: Frozen.of(boat), situation: @situation, next_pupil: @next_pupil })
}

// The plan without a change that's been begun and not finished.
pub fn App.settled_plan(self) -> Plan {
  match @mode {
    :browsing | :comparing | :suggesting(_) | :helping => @boat
    :carrying(_) | :editing(_) | :asking(_) | :drawing_deck | :drawing_roof(_) =>
      (@past.last() else panic("`begin` kept the plan")).boat.value
  }
}

pub fn App.finish(edit self) {
  if @past.last() is some(before) and before.boat.value == @boat { _ = @past.pop() }
  @mode = :browsing
}

pub fn App.undo(edit self) {
  before = @past.pop() else return @notice.add("There's nothing to undo.")
  @boat = before.boat.value
  @next_pupil = if before.situation == @situation { before.next_pupil } else { 0 }
  @mode = :browsing
  @leave_untested_rush()
  @move_cursor(0, 0)
}

fn App.leave_untested_rush(edit self) {
  if @shows_rush and @boat.needed_mm is none { @show_situation(:lessons) }
}

// Makes a change that's one step of undo, even if it leaves the plan as it was. If it's refused,
// this says why and returns false.
fn App.change(edit self, apply: fn(edit Plan) fails Misfit) -> Bool {
  var changed = @boat
  apply(edit changed) catch misfit {
    @notice = wording.misfit_text(@boat, misfit)
    return false
  }

  @remember(replace(edit @boat, changed))
  true
}

fn App.selection(edit self) -> Thing? {
  if @selected is none {
    @notice = "There's nothing here. Tab goes to the next thing."
  }

  @selected
}

// Like `selection`, but refuses a pupil in a rush.
fn App.selection_to_change(edit self) -> Thing? {
  thing = try @selection()
  if thing is :pupil(_) and not @may_change_pupils() { return none }
  thing
}

// If not, this says why.
fn App.may_change_pupils(edit self) -> Bool {
  if @shows_rush {
    @notice = "Pupils can't be changed in a rush. Press 1, 2 or 3 first."
  }

  not @shows_rush
}

fn App.select(edit self, thing: Thing) {
  @selected = thing
  @cursor = @scene().spot_of(@boat, thing)
}

fn App.select_at_cursor(edit self) {
  scene = @scene()
  nearby = things(@boat).filter(thing => @is_under_cursor(thing, scene))
  @selected = nearby.min_by(thing => scene.spot_of(@boat, thing).squared_distance(@cursor))
}

fn App.is_under_cursor(self, thing: Thing, scene: Scene) -> Bool {
  at = scene.spot_of(@boat, thing)
  (length, width) = match thing {
    :object(index) => (@boat.objects[index].length, @boat.objects[index].width)
    :pupil(_) => (pupil_size, pupil_size)
  }

  (at.along - @cursor.along).abs() <= length / 2 + reach
    and (at.across - @cursor.across).abs() <= width / 2 + reach
}

fn things(boat: Plan) -> List<Thing> {
  List.filled_by(boat.objects.size, index => Thing.object(index))
    + List.filled_by(boat.pupils.size, index => Thing.pupil(index))
}

// Any pupil may be on a new spot in this situation. Everything else is as it was.
spec fn moves_only_pupils(before: Plan, after: Plan, situation: Situation) -> Bool {
  plan.keeps_hull_and_roof(before, after)
    and after.objects == before.objects
    and after.pupils.size == before.pupils.size
    and every index, was in before.pupils {
      now = after.pupils[index]
      plan.is_moved(was, now, situation, plan.spot_in(now, situation))
    }
}
