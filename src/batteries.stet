// Looks for better places for the batteries, which are sheltered ones if the boat has a roof.
//
// `suggest` gives the stages of the search, in order. It finds a good arrangement, which may not be
// the best one. Wherever there's a `layout`, `boat` is the plan as the builder left it, and the
// layout is that plan with some batteries moved.
import ./area { Area }
import ./plan { Hull, Object, Offset, Plan, Situation, Spot, pupil_size }
import ./scenes { Scene }
import ./stability { nm_per_mm }
import ./verdict { judge }
import ./weights { Totals }

part batteries/crowding, batteries/exact_search, batteries/grid_search
part batteries/room, batteries/scoring

// Returns the plan with its batteries moved, or none if no move helps, or if a warning would
// remain.
pub fn suggest(boat: Plan) -> Plan? {
  claim if result is some(moved) { differs_only_in_batteries(boat, moved) }

  // On a boat with a roof, every battery that's moved ends up sheltered.
  claim if result is some(moved) and boat.roof is not none {
    every index, was in boat.objects {
      moved.objects[index] == was or plan.is_sheltered(moved, moved.objects[index])
    }
  }

  // On any boat, nothing that was dry gets wet.
  claim if result is some(moved) {
    every index, was in boat.objects {
      if plan.is_sheltered(boat, was) { plan.is_sheltered(moved, moved.objects[index]) }
    }
  }

  // Only what's on the roof changes height, and nothing has to get shorter to go where it's sent.
  claim if result is some(moved) {
    every index, was in boat.objects {
      was.height - floor_under(boat, was) <= moved.objects[index].height <= was.height
    }
  }

  // No battery that's still outside can come in, and keep the clearance that there was.
  claim if judge(boat) returns had {
    none_can_come_in(result else boat, if had is :clear(before) { before.millimetres } else { 0 })
  }

  // It ends with no warning, and with at least the clearance that there was.
  claim if result is some(moved) {
    judge(moved) is :clear(after)
      and if judge(boat) is :clear(before) { after.millimetres >= before.millimetres }
  }

  // Every stage moves only batteries, and only to free places that any roof shelters.
  keep_mm = clearance_to_keep(boat)

  // 1. Arrange them on a grid. This leaves her no worse off, and so does each later stage.
  on_grid = arrange_on_grid(boat, keep_mm)

  // 2. The grid can miss a tight place, so try every centimetre. From here on, no battery is
  //    outside that can come in.
  var layout = fill_dry_places(boat, on_grid, keep_mm)

  // 3. Start again if a dry battery has taken another's last place, and this time move no dry one.
  //    From here on, no dry battery's move keeps another out.
  if takes_last_place(boat, layout, keep_mm) { layout = fill_dry_places(boat, boat, keep_mm) }

  // 4. If 2 or 3 changed the balance, gain what clearance those rules allow.
  if layout != on_grid { layout = rebalance(boat, layout, keep_mm) }

  if layout == boat { return none }
  if not judge(layout).keeps(keep_mm) { panic("every stage keeps the clearance") }
  layout
}

// A layout leaves her no worse off if its verdict keeps this. Any clearance beats a warning.
fn clearance_to_keep(boat: Plan) -> Int {
  if judge(boat) is :clear(now) { now.millimetres } else { 0 }
}

// Returns the layout as it is, if the better balanced one would take a battery's last place.
fn rebalance(boat: Plan, layout: Plan, keep_mm: Int) -> Plan {
  claim if differs_only_in_batteries(boat, layout) { differs_only_in_batteries(boat, result) }
  claim if none_can_come_in(layout, keep_mm) { none_can_come_in(result, keep_mm) }

  var balanced = copy layout
  while improve_each(edit balanced, :clearance) {}
  balanced = fill_dry_places(boat, balanced, keep_mm)
  if takes_last_place(boat, balanced, keep_mm) { layout } else { balanced }
}

// The positions in the plan's list of the batteries that are out in the rain.
pub fn left_out(boat: Plan) -> List<Size> {
  claim plan.lists_objects(boat, result)
  claim every index, object in boat.objects {
    result.has(index)
      == (object.kind is :battery and boat.roof is not none and not plan.is_sheltered(boat, object))
  }

  boat.find_objects((_, object) => object.kind is :battery and is_left_out(boat, object))
}

// On a boat with no roof, the rain isn't considered.
fn is_left_out(boat: Plan, battery: Object) -> Bool {
  boat.roof is not none and not boat.shelters(battery)
}

// Batteries may be in new places that they may be sent to. Everything else is as it was.
spec fn differs_only_in_batteries(before: Plan, after: Plan) -> Bool {
  plan.keeps_hull_and_roof(before, after)
    and after.pupils == before.pupils
    and after.objects.size == before.objects.size
    and every index, was in before.objects {
      now = after.objects[index]
      now == was or is_allowed_move(before, was, now)
    }
}

spec fn is_allowed_move(boat: Plan, was: Object, now: Object) -> Bool {
  was.kind is :battery
    and now == Object { ..was, at: now.at, height: now.height }
    and may_be_sent(boat, now)
    and now.height == min(was.height, max(was.height - floor_under(boat, was), 15))
}

// It isn't on the roof, and it's sheltered if there is one.
spec fn may_be_sent(boat: Plan, battery: Object) -> Bool {
  floor_under(boat, battery) == 0 and (boat.roof is none or plan.is_sheltered(boat, battery))
}

// The roof's height if the object is on the roof, which means over it and at least as high. For any
// other object it's the deck's, which is 0.
spec fn floor_under(boat: Plan, object: Object) -> Int {
  roof = boat.roof else return 0
  is_over = -roof.length <= 2 * (object.at.along - roof.at.along) <= roof.length
    and -roof.width <= 2 * (object.at.across - roof.at.across) <= roof.width
  if is_over and object.height >= roof.height { roof.height } else { 0 }
}

// A suggestion never buys its clearance with stability.
pub proof fn never_lowers_gm(boat: Plan, scene: Scene, millimetres: Int) {
  claim if suggest(boat) is some(moved)
      and stability.has_gm_of(boat.hull, weights.totals(boat, scene), millimetres) {
    stability.has_gm_of(moved.hull, weights.totals(moved, scene), millimetres)
  }

  if suggest(boat) is some(moved) {
    weights.lower_objects_weigh_lower(boat, boat.objects, moved.objects)
    prove weights.totals(moved, scene).weight == weights.totals(boat, scene).weight
    prove weights.totals(moved, scene).up <= weights.totals(boat, scene).up
  }
}
