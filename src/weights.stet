// Adds up what the boat weighs in one scene, and where that weight is.
import ./plan { Hull, Object, Plan, Pupil, Spot }
import ./scenes { Scene }

// `weight` is in kilograms. The others are moments in kilogram-millimetres, about the middle of the
// bottom.
pub data Totals { weight: Int, forward: Int, starboard: Int, up: Int }

// `height` is above the deck.
pub fn Totals.add(edit self, hull: Hull, weight: Int, at: Spot, height: Int) {
  @weight += weight
  @forward += weight * (10 * at.along - 5 * hull.length)
  @starboard += weight * (10 * at.across)
  @up += weight * (10 * (hull.depth + height))
}

pub fn totals(boat: Plan, scene: Scene) -> Totals {
  // The hull, the roof, each object and each pupil are counted exactly once, where they are.
  claim adds_up(result, boat, boat.pupils, scene)

  var sum = without_pupils(boat)
  for pupil in boat.pupils {
    sum.add(boat.hull, pupil.weight, scene.spot(boat.hull, pupil), pupil.height)
  }

  sum
}

pub fn without_pupils(boat: Plan) -> Totals {
  hull = boat.hull
  var sum = Totals {
    weight: hull.weight,
    forward: 0,
    starboard: 0,
    up: hull.weight * 10 * hull.centre_height,
  }

  if boat.roof is some(roof) { sum.add(hull, roof.weight, roof.at, roof.height) }
  for object in boat.objects { sum.add(hull, object.weight, object.at, object.height) }
  sum
}

// The load is the boat's, with these pupils in place of its own.
pub spec fn adds_up(load: Totals, boat: Plan, pupils: [Pupil], scene: Scene) -> Bool {
  load.weight
      == boat.hull.weight
        + (if boat.roof is some(roof) { roof.weight } else { 0 })
        + boat.objects.sum(object => object.weight)
        + pupils.sum(pupil => pupil.weight)
    and load.forward
      == (if boat.roof is some(roof) { roof.weight * forward_of_middle(boat, roof.at) } else { 0 })
        + boat.objects.sum(object => object.weight * forward_of_middle(boat, object.at))
        + pupils.sum(pupil => pupil.weight * forward_of_middle(boat, scene.spot(boat.hull, pupil)))
    and load.starboard
      == (if boat.roof is some(roof) { roof.weight * to_starboard(roof.at) } else { 0 })
        + boat.objects.sum(object => object.weight * to_starboard(object.at))
        + pupils.sum(pupil => pupil.weight * to_starboard(scene.spot(boat.hull, pupil)))
    and load.up
      == boat.hull.weight * 10 * boat.hull.centre_height
        + (if boat.roof is some(roof) { roof.weight * above_bottom(boat, roof.height) } else { 0 })
        + boat.objects.sum(object => object.weight * above_bottom(boat, object.height))
        + pupils.sum(pupil => pupil.weight * above_bottom(boat, pupil.height))
}

// One load is the other with this object's weight moved to a new spot and height.
pub spec fn is_shifted(
  before: Totals,
  after: Totals,
  object: Object,
  to: Spot,
  height: Int,
) -> Bool {
  after.weight == before.weight
    and after.forward == before.forward + 10 * object.weight * (to.along - object.at.along)
    and after.starboard == before.starboard + 10 * object.weight * (to.across - object.at.across)
    and after.up == before.up + 10 * object.weight * (height - object.height)
}

// These are in millimetres.
spec fn forward_of_middle(boat: Plan, at: Spot) -> Int { 10 * at.along - 5 * boat.hull.length }
spec fn to_starboard(at: Spot) -> Int { 10 * at.across }
spec fn above_bottom(boat: Plan, height: Int) -> Int { 10 * (boat.hull.depth + height) }

pub proof fn lower_objects_weigh_lower(boat: Plan, before: [Object], after: [Object]) {
  require after.size == before.size
  require every index, was in before {
    after[index].weight == was.weight and after[index].height <= was.height
  }

  claim after.sum(object => object.weight) == before.sum(object => object.weight)
  claim after.sum(object => object.weight * above_bottom(boat, object.height))
    <= before.sum(object => object.weight * above_bottom(boat, object.height))

  if before.size > 0 {
    lower_objects_weigh_lower(boat, before[..before.size - 1], after[..after.size - 1])
  }
}

pub proof fn moving_one_shifts_the_load(
  boat: Plan,
  moved: Plan,
  index: Size,
  scene: Scene,
  before: Totals,
  after: Totals,
) {
  require plan.changes_only(boat, moved, :object(index))
  require moved.objects[index].weight == boat.objects[index].weight
  require adds_up(before, boat, boat.pupils, scene) and adds_up(after, moved, moved.pupils, scene)
  claim is_shifted(
    before,
    after,
    boat.objects[index],
    moved.objects[index].at,
    moved.objects[index].height,
  )

  prove moved.objects == boat.objects[..index] + [moved.objects[index]] + boat.objects[index + 1..]
  prove boat.objects == boat.objects[..index] + [boat.objects[index]] + boat.objects[index + 1..]
}
