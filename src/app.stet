// The state of the interface, and what the builder can do to it. There are no ports here.
import ./plan { Plan, Situation, Spot, Thing, pupil_size }

// How far outside a thing the cursor can be and still select it, since a cell is a coarse target.
const reach = 10

// What the keys do at the moment.
pub type Mode = browsing | comparing

pub data App {
  boat: Plan,
  cursor: Spot,
  situation: Situation = :lessons,
  selected: Thing? = none,
  mode: Mode = :browsing,
}

pub fn App.new(take boat: Plan) -> App {
  var app = App { cursor: boat.hull.nearest_spot(boat.hull.length / 40 * 20, 0), boat }
  app.select_at_cursor()
  app
}

pub fn App.show_situation(edit self, situation: Situation) {
  @situation = situation
  @select_at_cursor()
}

// The cursor stops at the edge of the deck.
pub fn App.move_cursor(edit self, forward: Int, starboard: Int) {
  @cursor = @boat.hull.nearest_spot(@cursor.along + forward, @cursor.across + starboard)
  @select_at_cursor()
}

// Goes through the objects and then the pupils, which also reaches one that's under another.
pub fn App.select_next(edit self, step: Int) {
  all = things(@boat)
  if all.is_empty() { return }
  current = all.find_where(thing => @selected == thing) else if step > 0 { -1 } else { 0 }
  @select(all[(current + step).floor_mod(all.size)])
}

fn App.select(edit self, thing: Thing) {
  @selected = thing
  @cursor = @boat.spot_of(thing, @situation)
}

fn App.select_at_cursor(edit self) {
  nearby = things(@boat).filter(thing => @is_under_cursor(thing))
  @selected = nearby.min_by(thing => @boat.spot_of(thing, @situation).squared_distance(@cursor))
}

fn App.is_under_cursor(self, thing: Thing) -> Bool {
  at = @boat.spot_of(thing, @situation)
  (length, width) = match thing {
    :object(index) => (@boat.objects[index].length, @boat.objects[index].width)
    :pupil(_) => (pupil_size, pupil_size)
  }

  (at.along - @cursor.along).abs() <= length / 2 + reach
    and (at.across - @cursor.across).abs() <= width / 2 + reach
}

fn things(boat: Plan) -> List<Thing> {
  List.filled_by(boat.objects.size, index => Thing.object(index))
    + List.filled_by(boat.pupils.size, index => Thing.pupil(index))
}
