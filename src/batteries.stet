// Looks for better places for the batteries, which are sheltered ones if the boat has a roof.
//
// It moves one battery at a time to its best free spot on a grid, until no move gains a millimetre
// or brings a battery in. So it finds a good arrangement, which may not be the best one. For a
// battery that's still outside, it then considers every centimetre.
import ./area { Area }
import ./plan { Hull, Object, Offset, Plan, Situation, Spot, pupil_size }
import ./scenes { Scene }
import ./stability { nm_per_mm }
import ./verdict { judge }
import ./weights { Totals }

part crowding, dry_places

// The centre of a usual battery that stands on the deck. None is brought down lower than this.
const standing_height = 15

// Higher is better. The first part is 0 if the boat sinks or is unstable, 1 for another warning and
// 2 for a clearance, and the second part measures progress within that.
type Score = (Int, i128)

// Whether a battery that's out in the rain comes in whatever it costs, or only for a gain.
type Priority = shelter | clearance

// Returns the plan with its batteries moved, or none if no move helps, or if a warning would
// remain.
pub fn suggest(boat: Plan) -> Plan? {
  claim if result is some(moved) { differs_only_in_batteries(boat, moved) }

  // On a boat with a roof, every battery that's moved ends up sheltered.
  claim if result is some(moved) and boat.roof is not none {
    every index, was in boat.objects {
      moved.objects[index] == was or plan.is_sheltered(moved, moved.objects[index])
    }
  }

  // On any boat, nothing that was dry gets wet.
  claim if result is some(moved) {
    every index, was in boat.objects {
      if plan.is_sheltered(boat, was) { plan.is_sheltered(moved, moved.objects[index]) }
    }
  }

  // Only what's on the roof changes height, and nothing has to get shorter to go where it's sent.
  claim if result is some(moved) {
    every index, was in boat.objects {
      was.height - floor_under(boat, was) <= moved.objects[index].height <= was.height
    }
  }

  // No battery that's still outside can come in, and keep the clearance that there was.
  claim if judge(boat) returns had {
    none_can_come_in(result else boat, if had is :clear(before) { before.millimetres } else { 0 })
  }

  // It ends with no warning, and with at least the clearance that there was.
  claim if result is some(moved) {
    judge(moved) is :clear(after)
      and if judge(boat) is :clear(before) { after.millimetres >= before.millimetres }
  }

  var moved = boat
  while improve_each(edit moved, :shelter) {}
  if not is_acceptable(boat, moved) { moved = shelter_some(boat) }
  if not is_acceptable(boat, moved) { moved = boat }
  moved = shelter_the_rest(boat, moved)
  if moved == boat { return none }
  if not is_acceptable(boat, moved) {
    panic("a battery comes in only where it keeps the clearance")
  }

  moved
}

fn is_acceptable(boat: Plan, moved: Plan) -> Bool {
  answer = judge(moved)
  answer is :clear(_) and not judge(boat).is_better_than(answer)
}

// For when bringing every battery in would leave the boat worse off. This gains what clearance it
// can, and then spends it on bringing them in, one at a time.
fn shelter_some(boat: Plan) -> Plan {
  claim differs_only_in_batteries(boat, result)

  var moved = boat
  while improve_each(edit moved, :clearance) {}
  for index in 0..boat.objects.size {
    if not is_left_out(moved, moved.objects[index]) { continue }
    var trial = copy moved
    if not improve(edit trial, index, :shelter) { continue }
    while not is_acceptable(boat, trial) and improve_each(edit trial, :clearance) {}
    if is_acceptable(boat, trial) { moved = trial }
  }

  while improve_each(edit moved, :clearance) {}
  moved
}

// Returns whether any battery moved.
fn improve_each(edit boat: Plan, priority: Priority) -> Bool {
  claim differs_only_in_batteries(old boat, boat)

  var has_moved = false
  for index in 0..boat.objects.size {
    if improve(edit boat, index, priority) { has_moved = true }
  }

  has_moved
}

// Returns whether this object moved, which only a battery can.
fn improve(edit boat: Plan, index: Size, priority: Priority) -> Bool {
  claim differs_only_in_batteries(old boat, boat)

  battery = boat.objects[index]
  if battery.kind is not :battery { return false }
  height = height_after_move(boat, battery)
  at = better_spot(boat, index, height, priority) else return false
  boat.set_object(index, Object { ..battery, at, height }) catch _ {
    panic("the search keeps to the deck")
  }

  true
}

// The positions in the plan's list of the batteries that are out in the rain.
pub fn left_out(boat: Plan) -> List<Size> {
  claim plan.lists_objects(boat, result)
  claim every index, object in boat.objects {
    result.has(index)
      == (object.kind is :battery and boat.roof is not none and not plan.is_sheltered(boat, object))
  }

  boat.find_objects((_, object) => object.kind is :battery and is_left_out(boat, object))
}

// On a boat with no roof, the rain isn't considered.
fn is_left_out(boat: Plan, battery: Object) -> Bool {
  boat.roof is not none and not boat.shelters(battery)
}

// One from the roof stands on the deck as it stood there. Any other may simply be that tall.
fn height_after_move(boat: Plan, battery: Object) -> Offset {
  if boat.roof is some(roof) and roof.carries(battery) {
    min(battery.height, max(battery.height - roof.height, standing_height))
  } else {
    battery.height
  }
}

// Of the free spots that would do the most good, returns the nearest.
fn better_spot(boat: Plan, index: Size, height: Offset, priority: Priority) -> Spot? {
  claim if result is some(at) {
    may_be_sent(boat, Object { ..boat.objects[index], at, height })
  }

  hull = boat.hull
  battery = boat.objects[index]
  lowered = Object { ..battery, height }
  area = try area_for(boat, lowered)
  taken = taken_areas(boat, index, lowered)
  var spots = area.grid()

  // The grid mustn't be what keeps a battery out in the rain.
  if is_left_out(boat, battery) {
    spots.push(try area.nearest_spot(battery.at))
    if not spots.any(at => is_free(taken, at)) { spots = area.gaps(taken) }
  }

  var loads = scenes.tested(boat).map(scene => weights.totals(boat, scene))
  var best: Spot? = none, best_distance = 0
  var best_score = score_after_move(hull, loads, battery, battery.at, battery.height)

  // A battery comes in even if it upsets the balance, which later moves can restore.
  if priority is :shelter and is_left_out(boat, battery) { best_score = (-1, 0) }
  for at in spots {
    // One scene is enough to rule a spot out. It's likely to rule out the next too, so it goes
    // first.
    if loads.find_where(load => score_after_move(hull, [load], battery, at, height) < best_score)
        is some(worse) {
      loads.swap(0, worse)
      continue
    }

    score = score_after_move(hull, loads, battery, at, height)
    distance = at.squared_distance(battery.at)
    is_better = score > best_score or (score == best_score and distance < best_distance)
    if is_better and is_free(taken, at) and not is_left_out(boat, Object { ..lowered, at }) {
      (best, best_score, best_distance) = (at, score, distance)
    }
  }

  best
}

fn is_free(taken: [Area], at: Spot) -> Bool { not taken.any(area => area.has(at)) }

// Where all of the battery is within the deck's outline, and any roof's unless it's in the hold.
// There's nowhere for one that's as high as the roof.
fn area_for(boat: Plan, battery: Object) -> Area? {
  half_length = battery.length.ceil_div(2)
  reach = (boat.hull.beam - battery.width).floor_div(2)
  deck = Area {
    stern: half_length,
    bow: boat.hull.length - half_length,
    port: -reach,
    starboard: reach,
  }

  roof = boat.roof else return deck
  if battery.height < 0 { return deck }
  if battery.height >= roof.height { return none }

  spare_along = (roof.length - battery.length).floor_div(2)
  spare_across = (roof.width - battery.width).floor_div(2)
  Area {
    stern: max(deck.stern, roof.at.along - spare_along),
    bow: min(deck.bow, roof.at.along + spare_along),
    port: max(deck.port, roof.at.across - spare_across),
    starboard: min(deck.starboard, roof.at.across + spare_across),
  }
}

// Where the battery's centre can't go, because of an object on the same level, or a pupil in any
// marked situation. A rush ignores what's in its way.
fn taken_areas(boat: Plan, index: Size, battery: Object) -> List<Area> {
  claim if boat.roof is some(roof) and 0 <= battery.height < roof.height {
    every area in result {
      every at: Spot {
        if area.has(at) { not has_free_place(boat, index, Object { ..battery, at }) }
      }
    }
  }

  var taken = List<Area>()
  for other_index, other in boat.objects {
    if other_index == index or is_parted_from(boat, battery, other) { continue }
    taken.push(overlap_area(battery, other.at, other.length, other.width))
  }

  if battery.height < 0 { return taken }
  for pupil in boat.pupils {
    for situation in Situation.all {
      taken.push(overlap_area(battery, pupil.spot(situation), pupil_size, pupil_size))
    }
  }

  taken
}

// Whether the deck or the roof is between them.
fn is_parted_from(boat: Plan, battery: Object, other: Object) -> Bool {
  (battery.height < 0) != (other.height < 0)
    or (boat.roof is some(roof) and battery.height < roof.height and roof.carries(other))
}

fn overlap_area(battery: Object, at: Spot, length: Int, width: Int) -> Area {
  (along, across) = ((battery.length + length - 1) / 2, (battery.width + width - 1) / 2)
  Area {
    stern: at.along - along,
    bow: at.along + along,
    port: at.across - across,
    starboard: at.across + across,
  }
}

// The score of the worst scene.
fn score_after_move(hull: Hull, loads: [Totals], battery: Object, to: Spot, height: Int) -> Score {
  loads.map(before => score_of(hull, load_after_move(hull, before, battery, to, height))).min()
    else panic("the marked situations always count")
}

fn load_after_move(hull: Hull, before: Totals, battery: Object, to: Spot, height: Int) -> Totals {
  var load = before
  load.add(hull, -battery.weight, battery.at, battery.height)
  load.add(hull, battery.weight, to, height)
  load
}

fn score_of(hull: Hull, load: Totals) -> Score {
  if stability.estimate(hull, load) is :floats(figures) {
    return (2, figures.freeboard(hull, figures.lowest_corner()) / nm_per_mm)
  }

  tilt = stability.tilt(hull, load) else return (0, 0)
  dip = tilt.heel.abs() * 5 * hull.beam + tilt.trim.abs() * 5 * hull.length
  (1, -dip / nm_per_mm)
}

// Batteries may be in new places that they may be sent to. Everything else is as it was.
spec fn differs_only_in_batteries(before: Plan, after: Plan) -> Bool {
  plan.keeps_hull_and_roof(before, after)
    and after.pupils == before.pupils
    and after.objects.size == before.objects.size
    and every index, was in before.objects {
      now = after.objects[index]
      now == was or is_allowed_move(before, was, now)
    }
}

spec fn is_allowed_move(boat: Plan, was: Object, now: Object) -> Bool {
  was.kind is :battery
    and now == Object { ..was, at: now.at, height: now.height }
    and may_be_sent(boat, now)
    and now.height == min(was.height, max(was.height - floor_under(boat, was), 15))
}

// It isn't on the roof, and it's sheltered if there is one.
spec fn may_be_sent(boat: Plan, battery: Object) -> Bool {
  floor_under(boat, battery) == 0 and (boat.roof is none or plan.is_sheltered(boat, battery))
}

// The roof's height if the object is on the roof, which means over it and at least as high. For any
// other object it's the deck's, which is 0.
spec fn floor_under(boat: Plan, object: Object) -> Int {
  roof = boat.roof else return 0
  is_over = -roof.length <= 2 * (object.at.along - roof.at.along) <= roof.length
    and -roof.width <= 2 * (object.at.across - roof.at.across) <= roof.width
  if is_over and object.height >= roof.height { roof.height } else { 0 }
}

// A suggestion never buys its clearance with stability.
pub proof fn never_lowers_gm(boat: Plan, scene: Scene, millimetres: Int) {
  claim if suggest(boat) is some(moved)
      and stability.has_gm_of(boat.hull, weights.totals(boat, scene), millimetres) {
    stability.has_gm_of(moved.hull, weights.totals(moved, scene), millimetres)
  }

  if suggest(boat) is some(moved) {
    weights.lower_objects_weigh_lower(boat, boat.objects, moved.objects)
    prove weights.totals(moved, scene).weight == weights.totals(boat, scene).weight
    prove weights.totals(moved, scene).up <= weights.totals(boat, scene).up
  }
}
