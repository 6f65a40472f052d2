// The boat as the builder has drawn it: its hull, its roof, and who and what is aboard.
//
// Lengths are in centimetres and weights in kilograms. Their ranges are far beyond any school boat,
// and are there so that the arithmetic can be exact.
import json { Json }

pub const max_length = 10_000
pub const max_weight = 1_000_000

// The side of the square that a pupil stands in.
pub const pupil_size = 30

pub type Length = Int where 1 <= it <= max_length
pub type Offset = Int where -max_length <= it <= max_length
pub type Weight = Int where 1 <= it <= max_weight
pub type Name = Text where is_name(it), "must be one line of text"

pub fn is_name(text: Str) -> Bool {
  not text.is_blank() and not text.char_list().any(char => char.is_unsafe_to_print())
}

pub table Situation | title: Str {
  lessons           | "Lessons"
  boarding          | "Boarding"
  dismissal         | "Dismissal"
}

// `along` is measured forward from the stern, and `across` to starboard from the centreline.
pub data Spot { along: Offset, across: Offset }

// A box whose top is the deck. Its weight acts at its middle, `centre_height` above the bottom.
pub data Hull { length: Length, beam: Length, depth: Length, weight: Weight, centre_height: Length }

// In these three, `at` and `height` place the centre of the weight, and `height` is above the deck.
// `length` runs along the boat and `width` across it.
pub data Roof { at: Spot, length: Length, width: Length, height: Length, weight: Weight }

pub data Object {
  kind: Kind,
  name: Name,
  at: Spot,
  length: Length,
  width: Length,
  height: Offset,
  weight: Weight,
}

// A pupil has one spot in each situation, so can be neither left out of one nor in it twice.
pub data Pupil { lessons: Spot, boarding: Spot, dismissal: Spot, height: Length, weight: Weight }

pub type Kind = bench | books | battery | other
pub type Level = hold | deck | roof

// Something that can be picked up, by its position in the plan's list.
pub type Thing = object(Size) | pupil(Size)

// Why a change was refused.
pub type Misfit = roof_off_deck | off_deck(Thing) | below_bottom(Thing)

pub type Plan {
  pub readonly hull: Hull,
  pub readonly roof: Roof? = none,
  pub readonly objects: List<Object> = [],
  pub readonly pupils: List<Pupil> = [],
}
  // The centre of every weight is on the boat, though an edge may overhang, as eaves do.
  claim if @roof is some(roof) { @hull.has(roof.at) }
  claim every object in @objects { @hull.has(object.at) and object.height >= -@hull.depth }
  claim every pupil in @pupils { @hull.has_pupil(pupil) }

pub Plan is Json { is_saved = true }

pub fn Spot.squared_distance(self, other: Spot) -> Int {
  (@along - other.along).pow(2) + (@across - other.across).pow(2)
}

pub fn Hull.has(self, spot: Spot) -> Bool {
  0 <= spot.along <= @length and -@beam <= 2 * spot.across <= @beam
}

fn Hull.has_pupil(self, pupil: Pupil) -> Bool {
  @has(pupil.lessons) and @has(pupil.boarding) and @has(pupil.dismissal)
}

pub fn Hull.middle(self) -> Spot { Spot { along: @length / 2, across: 0 } }

// Returns the spot on the deck that's nearest to a point, which may be in the water.
pub fn Hull.nearest_spot(self, along: Int, across: Int) -> Spot {
  Spot { along: along.clamp(0, @length), across: across.clamp(-(@beam / 2), @beam / 2) }
}

pub fn Pupil.spot(self, situation: Situation) -> Spot {
  match situation {
    :lessons => @lessons
    :boarding => @boarding
    :dismissal => @dismissal
  }
}

pub fn Pupil.moved(self, situation: Situation, to: Spot) -> Pupil {
  match situation {
    :lessons => Pupil { ..self, lessons: to }
    :boarding => Pupil { ..self, boarding: to }
    :dismissal => Pupil { ..self, dismissal: to }
  }
}

fn check_object(hull: Hull, index: Size, object: Object) {
  if not hull.has(object.at) { fail Misfit.off_deck(:object(index)) }
  if object.height < -hull.depth { fail Misfit.below_bottom(:object(index)) }
}

fn check_pupil(hull: Hull, index: Size, pupil: Pupil) {
  if not hull.has_pupil(pupil) { fail Misfit.off_deck(:pupil(index)) }
}

pub fn Plan.new(hull: Hull) -> Plan { Plan { hull } }

// Refuses a hull that would leave anything behind.
pub fn Plan.set_hull(edit self, hull: Hull) {
  claim @roof == old @roof and @objects == old @objects and @pupils == old @pupils
  claim @hull == if succeeds { hull } else { old @hull }

  if @roof is some(roof) and not hull.has(roof.at) { fail Misfit.roof_off_deck }
  for index, object in @objects { check_object(hull, index, object) }
  for index, pupil in @pupils { check_pupil(hull, index, pupil) }
  @hull = hull
}

pub fn Plan.set_roof(edit self, roof: Roof) {
  if not @hull.has(roof.at) { fail Misfit.roof_off_deck }
  @roof = roof
}

pub fn Plan.remove_roof(edit self) { @roof = none }

pub fn Plan.add_object(edit self, take object: Object) {
  check_object(@hull, @objects.size, object)
  @objects.push(object)
}

pub fn Plan.set_object(edit self, index: Size, take object: Object) {
  require index < @objects.size

  check_object(@hull, index, object)
  @objects[index] = object
}

pub fn Plan.add_pupil(edit self, pupil: Pupil) {
  check_pupil(@hull, @pupils.size, pupil)
  @pupils.push(pupil)
}

pub fn Plan.set_pupil(edit self, index: Size, pupil: Pupil) {
  require index < @pupils.size

  check_pupil(@hull, index, pupil)
  @pupils[index] = pupil
}

pub fn Plan.remove(edit self, thing: Thing) {
  match thing {
    :object(index) => _ = @objects.remove(index)
    :pupil(index) => _ = @pupils.remove(index)
  }
}

pub fn Plan.level_of(self, object: Object) -> Level {
  if object.height < 0 { return :hold }
  if @roof is some(roof) and object.height >= roof.height { :roof } else { :deck }
}

pub fn Plan.spot_of(self, thing: Thing, situation: Situation) -> Spot {
  match thing {
    :object(index) => @objects[index].at
    :pupil(index) => @pupils[index].spot(situation)
  }
}

// An object moves in every situation, and a pupil only in this one.
pub fn Plan.move(edit self, thing: Thing, situation: Situation, to: Spot) {
  match thing {
    :object(index) => @set_object(index, Object { ..@objects[index], at: to })
    :pupil(index) => @set_pupil(index, @pupils[index].moved(situation, to))
  }
}
