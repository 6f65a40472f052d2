// Moves one battery at a time to its best free spot on a grid, until no move gains a millimetre or
// brings a battery in.
part of batteries

// Whether a battery that's out in the rain comes in whatever it costs, or only for a gain.
type Priority = shelter | clearance

// Returns the first of two arrangements that keeps this clearance, or else the boat as she stands.
fn arrange_on_grid(boat: Plan, keep_mm: Int) -> Plan {
  claim differs_only_in_batteries(boat, result)

  sheltered = arrange_shelter_first(boat)
  if judge(sheltered).keeps(keep_mm) { return sheltered }
  balanced = arrange_clearance_first(boat, keep_mm)
  if judge(balanced).keeps(keep_mm) { balanced } else { boat }
}

// Brings in every battery that there's room for, even if that leaves her worse off.
fn arrange_shelter_first(boat: Plan) -> Plan {
  claim differs_only_in_batteries(boat, result)

  var layout = boat
  while improve_each(edit layout, :shelter) {}
  layout
}

// Gains what clearance it can, and then spends it on bringing batteries in, one at a time.
fn arrange_clearance_first(boat: Plan, keep_mm: Int) -> Plan {
  claim differs_only_in_batteries(boat, result)

  var layout = boat
  while improve_each(edit layout, :clearance) {}
  for index in 0..boat.objects.size {
    if not is_left_out(layout, layout.objects[index]) { continue }
    var trial = copy layout
    if not improve(edit trial, index, :shelter) { continue }
    while not judge(trial).keeps(keep_mm) and improve_each(edit trial, :clearance) {}
    if judge(trial).keeps(keep_mm) { layout = trial }
  }

  while improve_each(edit layout, :clearance) {}
  layout
}

// Returns whether any battery moved.
fn improve_each(edit boat: Plan, priority: Priority) -> Bool {
  claim differs_only_in_batteries(old boat, boat)

  var has_moved = false
  for index in 0..boat.objects.size {
    if improve(edit boat, index, priority) { has_moved = true }
  }

  has_moved
}

// Returns whether this object moved, which only a battery can.
fn improve(edit boat: Plan, index: Size, priority: Priority) -> Bool {
  claim differs_only_in_batteries(old boat, boat)

  battery = boat.objects[index]
  if battery.kind is not :battery { return false }
  height = height_after_move(boat, battery)
  at = better_spot(boat, index, height, priority) else return false
  boat.set_object(index, Object { ..battery, at, height }) catch _ {
    panic("the search keeps to the deck")
  }

  true
}

// Of the free spots that would do the most good, returns the nearest.
fn better_spot(boat: Plan, index: Size, height: Offset, priority: Priority) -> Spot? {
  claim if result is some(at) {
    may_be_sent(boat, Object { ..boat.objects[index], at, height })
  }

  battery = boat.objects[index]
  lowered = Object { ..battery, height }
  area = try area_for(boat, lowered)
  taken = taken_areas(boat, index, lowered)
  spots = spots_to_try(boat, battery, area, taken)
  if spots.is_empty() { return none }

  var scorer = Scorer.new(boat, index, height)
  var best: Spot? = none, best_distance = 0

  // With no score to beat, it comes in even if that upsets the balance. Later moves can restore it.
  var best_score: Score? = none
  if priority is :clearance or not is_left_out(boat, battery) {
    best_score = scorer.score_unmoved()
  }

  for at in spots {
    if best_score is some(bar) and scorer.scores_below(at, bar) { continue }

    // It's at least as good as the best so far, so it loses only a tie, by being no nearer.
    score = scorer.score_at(at)
    distance = at.squared_distance(battery.at)
    if best_score == score and distance >= best_distance { continue }
    if is_free(taken, at) and not is_left_out(boat, Object { ..lowered, at }) {
      (best, best_score, best_distance) = (at, score, distance)
    }
  }

  best
}

// The grid mustn't be what keeps a battery out in the rain. So one that's outside also tries going
// straight in, or, if all of those spots are taken, the ends of the gaps between things.
//
// The exact search would find those gaps too, but only for a battery that can come in alone. From
// here one can come in at a loss, which the others' moves then make up.
fn spots_to_try(boat: Plan, battery: Object, area: Area, taken: [Area]) -> List<Spot> {
  var spots = area.grid()
  if not is_left_out(boat, battery) { return spots }
  if area.nearest_spot(battery.at) is some(straight_in) { spots.push(straight_in) }
  if spots.any(at => is_free(taken, at)) { spots } else { area.gap_ends(taken) }
}
