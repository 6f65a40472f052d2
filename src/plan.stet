// The boat as the builder has drawn it: its hull, its roof, and who and what is aboard.
//
// Lengths are in centimetres and weights in kilograms. Their ranges are far beyond any school boat,
// and are there so that the arithmetic can be exact.
import json { Json }

pub const max_length = 10_000
pub const max_weight = 1_000_000
pub const max_needed_mm = 10_000

// The side of the square that a pupil stands in.
pub const pupil_size = 30

pub type Length = Int where 1 <= it <= max_length
pub type Offset = Int where -max_length <= it <= max_length
pub type Weight = Int where 1 <= it <= max_weight
pub type NeededMm = Int where 0 <= it <= max_needed_mm
pub type Name = Text where is_name(it), "must be one line of text"

pub fn is_name(text: Str) -> Bool {
  not text.is_blank() and not text.char_list().any(char => char.is_unsafe_to_print())
}

pub table Situation | title: Str {
  lessons           | "Lessons"
  boarding          | "Boarding"
  dismissal         | "Dismissal"
}

// `along` is measured forward from the stern, and `across` to starboard from the centreline.
pub data Spot { along: Offset, across: Offset }

// A box whose top is the deck. Its weight acts at its middle, `centre_height` above the bottom.
pub data Hull { length: Length, beam: Length, depth: Length, weight: Weight, centre_height: Length }

// In these three, `at` and `height` place the centre of the weight, and `height` is above the deck.
// `length` runs along the boat and `width` across it.
pub data Roof { at: Spot, length: Length, width: Length, height: Length, weight: Weight }

pub data Object {
  kind: Kind,
  name: Name,
  at: Spot,
  length: Length,
  width: Length,
  height: Offset,
  weight: Weight,
}

// A pupil has one spot in each situation, so can be neither left out of one nor in it twice.
pub data Pupil { lessons: Spot, boarding: Spot, dismissal: Spot, height: Length, weight: Weight }

pub type Kind = bench | books | battery | other
pub type Level = hold | deck | roof

// Something that can be picked up, by its position in the plan's list.
pub type Thing = object(Size) | pupil(Size)

// Why a change was refused.
pub type Misfit = roof_off_deck | off_deck(Thing) | below_bottom(Thing)

pub type Plan {
  pub readonly hull: Hull,
  pub readonly roof: Roof? = none,
  pub readonly objects: List<Object> = [],
  pub readonly pupils: List<Pupil> = [],
  // The least clearance that the builder will accept. The rush test is on while there is one.
  pub readonly needed_mm: NeededMm? = none,
}
  // The centre of every weight is on the boat, though an edge may overhang, as eaves do.
  claim if @roof is some(roof) { @hull.has(roof.at) }
  claim every object in @objects { @hull.has(object.at) and object.height >= -@hull.depth }
  claim every pupil in @pupils { @hull.has_pupil(pupil) }

pub Plan is Json { is_saved = true }

pub fn Spot.squared_distance(self, other: Spot) -> Int {
  (@along - other.along).pow(2) + (@across - other.across).pow(2)
}

pub fn Hull.has(self, spot: Spot) -> Bool {
  claim result == is_on_deck(self, spot)

  0 <= spot.along <= @length and -@beam <= 2 * spot.across <= @beam
}

fn Hull.has_pupil(self, pupil: Pupil) -> Bool {
  claim result == pupil_fits(self, pupil)

  @has(pupil.lessons) and @has(pupil.boarding) and @has(pupil.dismissal)
}

pub fn Hull.middle(self) -> Spot { Spot { along: @length / 2, across: 0 } }

// Returns the spot on the deck that's nearest to a point, which may be in the water.
pub fn Hull.nearest_spot(self, along: Int, across: Int) -> Spot {
  Spot { along: along.clamp(0, @length), across: across.clamp(-(@beam / 2), @beam / 2) }
}

// Something that's as high as the roof but beyond it, such as a mast, stands on the deck.
pub fn Roof.carries(self, object: Object) -> Bool {
  object.height >= @height
    and 2 * (object.at.along - @at.along).abs() <= @length
    and 2 * (object.at.across - @at.across).abs() <= @width
}

pub fn Pupil.spot(self, situation: Situation) -> Spot {
  claim result == spot_in(self, situation)

  match situation {
    :lessons => @lessons
    :boarding => @boarding
    :dismissal => @dismissal
  }
}

pub fn Pupil.moved(self, situation: Situation, to: Spot) -> Pupil {
  claim is_moved(self, result, situation, to)

  match situation {
    :lessons => Pupil { ..self, lessons: to }
    :boarding => Pupil { ..self, boarding: to }
    :dismissal => Pupil { ..self, dismissal: to }
  }
}

fn check_object(hull: Hull, index: Size, object: Object) {
  if not hull.has(object.at) { fail Misfit.off_deck(:object(index)) }
  if object.height < -hull.depth { fail Misfit.below_bottom(:object(index)) }
}

fn check_pupil(hull: Hull, index: Size, pupil: Pupil) {
  if not hull.has_pupil(pupil) { fail Misfit.off_deck(:pupil(index)) }
}

pub fn Plan.new(hull: Hull) -> Plan { Plan { hull } }

// Refuses a hull that would leave anything behind.
pub fn Plan.set_hull(edit self, hull: Hull) {
  claim keeps_things(old self, self) and @roof == old @roof
  claim @hull == if succeeds { hull } else { old @hull }
  claim succeeds == all_fits(hull, old self)

  if @roof is some(roof) and not hull.has(roof.at) { fail Misfit.roof_off_deck }
  for index, object in @objects { check_object(hull, index, object) }
  for index, pupil in @pupils { check_pupil(hull, index, pupil) }
  @hull = hull
}

pub fn Plan.set_roof(edit self, roof: Roof) {
  claim succeeds == is_on_deck(old @hull, roof.at)
  claim if succeeds { @roof == roof } else { @roof == old @roof }
  claim keeps_things(old self, self) and @hull == old @hull

  if not @hull.has(roof.at) { fail Misfit.roof_off_deck }
  @roof = roof
}

pub fn Plan.remove_roof(edit self) {
  claim @roof is none
  claim keeps_things(old self, self) and @hull == old @hull

  @roof = none
}

pub fn Plan.set_needed(edit self, needed_mm: NeededMm?) {
  claim sets_needed(old self, self, needed_mm)

  @needed_mm = needed_mm
}

pub fn Plan.add_object(edit self, take object: Object) {
  claim succeeds == object_fits(old @hull, object)
  claim if succeeds { adds_object(old self, self, object) } else { self == old self }

  check_object(@hull, @objects.size, object)
  @objects.push(object)
}

pub fn Plan.set_object(edit self, index: Size, take object: Object) {
  require index < @objects.size
  claim succeeds == object_fits(old @hull, object)
  claim if succeeds { @objects[index] == object } else { self == old self }
  claim changes_only(old self, self, :object(index))

  check_object(@hull, index, object)
  @objects[index] = object
}

pub fn Plan.add_pupil(edit self, pupil: Pupil) {
  claim succeeds == pupil_fits(old @hull, pupil)
  claim if succeeds { adds_pupil(old self, self, pupil) } else { self == old self }

  check_pupil(@hull, @pupils.size, pupil)
  @pupils.push(pupil)
}

pub fn Plan.set_pupil(edit self, index: Size, pupil: Pupil) {
  require index < @pupils.size
  claim succeeds == pupil_fits(old @hull, pupil)
  claim if succeeds { @pupils[index] == pupil } else { self == old self }
  claim changes_only(old self, self, :pupil(index))

  check_pupil(@hull, index, pupil)
  @pupils[index] = pupil
}

pub fn Plan.remove(edit self, thing: Thing) {
  claim removes(old self, self, thing)

  match thing {
    :object(index) => _ = @objects.remove(index)
    :pupil(index) => _ = @pupils.remove(index)
  }
}

// The positions of the objects that match, in order.
pub fn Plan.find_objects(self, matches: fn(Size, Object) -> Bool) -> List<Size> {
  var found = List<Size>()
  for index, object in @objects {
    if matches(index, object) { found.push(index) }
  }

  found
}

pub fn Plan.level_of(self, object: Object) -> Level {
  if object.height < 0 { return :hold }
  if @roof is some(roof) and roof.carries(object) { :roof } else { :deck }
}

// Whether the deck or the roof keeps the rain off all of it.
pub fn Plan.shelters(self, object: Object) -> Bool {
  claim result == is_sheltered(self, object)

  if object.height < 0 { return true }
  roof = @roof else return false
  object.height < roof.height
    and 2 * (object.at.along - roof.at.along).abs() + object.length <= roof.length
    and 2 * (object.at.across - roof.at.across).abs() + object.width <= roof.width
}

// An object moves in every situation, and a pupil only in this one.
pub fn Plan.move(edit self, thing: Thing, situation: Situation, to: Spot) {
  claim succeeds == is_on_deck(old @hull, to)
  claim if succeeds { moves(old self, self, thing, situation, to) } else { self == old self }

  match thing {
    :object(index) => @set_object(index, Object { ..@objects[index], at: to })
    :pupil(index) => @set_pupil(index, @pupils[index].moved(situation, to))
  }
}

// The rest is what the claims mean by a thing that fits, and by each kind of change.

pub spec fn is_on_deck(hull: Hull, spot: Spot) -> Bool {
  0 <= spot.along <= hull.length and 2 * spot.across.abs() <= hull.beam
}

// It's in the hold, or it's lower than the roof and none of its edges is beyond the roof's.
pub spec fn is_sheltered(boat: Plan, object: Object) -> Bool {
  object.height < 0
    or (boat.roof is some(roof)
      and object.height < roof.height
      and 2 * object.at.along - object.length >= 2 * roof.at.along - roof.length
      and 2 * object.at.along + object.length <= 2 * roof.at.along + roof.length
      and 2 * object.at.across - object.width >= 2 * roof.at.across - roof.width
      and 2 * object.at.across + object.width <= 2 * roof.at.across + roof.width)
}

// They're positions of objects, in order, and none is there twice.
pub spec fn lists_objects(boat: Plan, indexes: [Size]) -> Bool {
  (every index in indexes { index < boat.objects.size })
    and every at in 1..indexes.size { indexes[at - 1] < indexes[at] }
}

pub spec fn spot_in(pupil: Pupil, situation: Situation) -> Spot {
  match situation {
    :lessons => pupil.lessons
    :boarding => pupil.boarding
    :dismissal => pupil.dismissal
  }
}

spec fn object_fits(hull: Hull, object: Object) -> Bool {
  is_on_deck(hull, object.at) and hull.depth + object.height >= 0
}

spec fn pupil_fits(hull: Hull, pupil: Pupil) -> Bool {
  is_on_deck(hull, pupil.lessons)
    and is_on_deck(hull, pupil.boarding)
    and is_on_deck(hull, pupil.dismissal)
}

spec fn all_fits(hull: Hull, boat: Plan) -> Bool {
  (if boat.roof is some(roof) { is_on_deck(hull, roof.at) })
    and (every object in boat.objects { object_fits(hull, object) })
    and (every pupil in boat.pupils { pupil_fits(hull, pupil) })
}

// These two also leave the rush test as it was.
pub spec fn keeps_hull_and_roof(before: Plan, after: Plan) -> Bool {
  after.hull == before.hull and after.roof == before.roof and after.needed_mm == before.needed_mm
}

pub spec fn keeps_things(before: Plan, after: Plan) -> Bool {
  after.objects == before.objects
    and after.pupils == before.pupils
    and after.needed_mm == before.needed_mm
}

pub spec fn sets_needed(before: Plan, after: Plan, needed_mm: NeededMm?) -> Bool {
  after.needed_mm == needed_mm
    and after.hull == before.hull
    and after.roof == before.roof
    and after.objects == before.objects
    and after.pupils == before.pupils
}

pub spec fn adds_object(before: Plan, after: Plan, object: Object) -> Bool {
  keeps_hull_and_roof(before, after)
    and after.objects == before.objects + [object]
    and after.pupils == before.pupils
}

pub spec fn adds_pupil(before: Plan, after: Plan, pupil: Pupil) -> Bool {
  keeps_hull_and_roof(before, after)
    and after.objects == before.objects
    and after.pupils == before.pupils + [pupil]
}

// The others keep their order.
pub spec fn removes(before: Plan, after: Plan, thing: Thing) -> Bool {
  keeps_hull_and_roof(before, after) and match thing {
    :object(index) => index < before.objects.size
      and after.objects == before.objects[..index] + before.objects[index + 1..]
      and after.pupils == before.pupils
    :pupil(index) => index < before.pupils.size
      and after.pupils == before.pupils[..index] + before.pupils[index + 1..]
      and after.objects == before.objects
  }
}

// Nothing is added or removed, and everything but this thing is as it was.
pub spec fn changes_only(before: Plan, after: Plan, thing: Thing) -> Bool {
  keeps_hull_and_roof(before, after) and match thing {
    :object(index) => index < before.objects.size == after.objects.size
      and (every other, was in before.objects { other == index or after.objects[other] == was })
      and after.pupils == before.pupils
    :pupil(index) => index < before.pupils.size == after.pupils.size
      and (every other, was in before.pupils { other == index or after.pupils[other] == was })
      and after.objects == before.objects
  }
}

// Only this thing changes, and only in where it is.
pub spec fn moves(before: Plan, after: Plan, thing: Thing, situation: Situation, to: Spot) -> Bool {
  changes_only(before, after, thing) and match thing {
    :object(index) => after.objects[index] == Object { ..before.objects[index], at: to }
    :pupil(index) => is_moved(before.pupils[index], after.pupils[index], situation, to)
  }
}

pub spec fn is_moved(was: Pupil, now: Pupil, situation: Situation, to: Spot) -> Bool {
  spot_in(now, situation) == to
    and keeps_other_spots(was, now, situation)
    and now.weight == was.weight
    and now.height == was.height
}

pub spec fn keeps_other_spots(was: Pupil, now: Pupil, situation: Situation) -> Bool {
  (situation is :lessons or now.lessons == was.lessons)
    and (situation is :boarding or now.boarding == was.boarding)
    and (situation is :dismissal or now.dismissal == was.dismissal)
}
