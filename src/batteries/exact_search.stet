// Finds where a battery that's outside can come in, to the centimetre.
part of batteries

// Brings in batteries one at a time, moving nothing else, until no more can come in.
fn bring_in_singly(edit boat: Plan, keep_mm: Int) {
  claim differs_only_in_batteries(old boat, boat)
  claim none_can_come_in(boat, keep_mm)

  // One that comes in changes the balance, which may let in another that was passed over. Each
  // pass but the last leaves fewer outside.
  loop {
    var has_moved = false
    for index in 0..boat.objects.size {
      battery = in_best_dry_place(boat, index, keep_mm, among: boat) else continue
      boat.set_object(index, battery) catch _ { panic("the search keeps to the deck") }
      has_moved = true
    }

    if not has_moved { return }
  }
}

fn can_come_in(boat: Plan, index: Size, keep_mm: Int, among: Plan) -> Bool {
  in_best_dry_place(boat, index, keep_mm, among) is not none
}

// If this object is a battery that's left out, returns it in its best free sheltered place. That's
// none only if each place would leave a warning, or less than this clearance. The weights are
// as in `boat`, and what's in its way is as in `among`.
fn in_best_dry_place(boat: Plan, index: Size, keep_mm: Int, among: Plan) -> Object? {
  claim if result is some(now) { is_allowed_move(boat, boat.objects[index], now) }
  claim if result is none and among == boat { has_no_way_in(boat, index, keep_mm) }

  battery = boat.objects[index]
  if battery.kind is not :battery or not is_left_out(boat, battery) { return none }
  height = height_after_move(boat, battery)
  lowered = Object { ..battery, height }
  area = try area_for(boat, lowered)
  scorer = Scorer.new(boat, index, height)
  prove every now: Object {
    if is_way_in(boat, index, keep_mm, now) {
      now == Object { ..lowered, at: now.at } and area.has(now.at)
    }
  }

  prove every now: Object {
    if is_way_in(boat, index, keep_mm, now) {
      every load in scorer.loads { not falls_short(scorer, load, now.at, keep_mm) }
    }
  }

  if not scorer.may_keep(area, keep_mm) { return none }
  var best: Object? = none, goal_mm = keep_mm
  parts = area.without(taken_areas(among, index, lowered))
  prove every now: Object {
    if among == boat and is_way_in(boat, index, keep_mm, now) {
      parts.any(part => part.has(now.at))
    }
  }

  for done, part in parts {
    invariant if best is none {
      goal_mm == keep_mm and every tried in parts[..done] { all_fall_short(scorer, tried, keep_mm) }
    }

    spec had_none = best is none
    while scorer.spot_keeping(part, goal_mm) is some((at, clearance_mm)) {
      invariant if best is none { had_none and goal_mm == keep_mm }

      best = Object { ..lowered, at }
      goal_mm = clearance_mm + 1
    }
  }

  best
}

// Returns a spot in the area that gives at least this clearance, and the clearance that it gives.
fn Scorer.spot_keeping(self, area: Area, mm: Int) -> (Spot, Int)? {
  claim if result is some((at, _)) { area.has(at) }
  claim if result is none { all_fall_short(self, area, mm) }

  nearest = try area.nearest_spot(@battery.at)
  if not @may_keep(area, mm) { return none }
  if @score_at(nearest) is :clear(found) and found >= mm { return (nearest, found) }
  (first, second) = area.halves()
  @spot_keeping(first, mm) else @spot_keeping(second, mm)
}

fn Scorer.may_keep(self, area: Area, mm: Int) -> Bool {
  claim result or all_fall_short(self, area, mm)

  @loads.all(load => @best_case(load, area).keeps(mm))
}

// No spot in the area gives this scene more clearance than this, since it's taken to be as near to
// level as any of them could bring it. For an area of one spot, it's that spot's score.
fn Scorer.best_case(self, before: Totals, area: Area) -> Score {
  claim every at: Spot, mm: Int {
    if area.has(at) and not result.keeps(mm) { falls_short(self, before, at, mm) }
  }

  (low, high) = area.corners() else return :sinks_or_unstable
  (least, most) = (@load_at(before, low), @load_at(before, high))
  levelled = Totals {
    ..least,
    forward: max(least.forward, min(most.forward, 0)),
    starboard: max(least.starboard, min(most.starboard, 0)),
  }

  prove every at: Spot, load: Totals {
    if area.has(at) and weights.is_shifted(before, load, @battery, at, @height) {
      stability.is_as_level(levelled, load)
    }
  }

  prove every load: Totals, mm: Int {
    if stability.is_as_level(levelled, load) and stability.clears(@hull, load, mm) {
      stability.clears(@hull, levelled, mm)
    }
  } by {
    stability.levelling_never_hurts(@hull, load, levelled)
  }

  score_of(@hull, levelled)
}

// The rest is what the claims mean by a battery that can come in.

// With the battery moved there, this scene has a warning or less than this clearance.
spec fn falls_short(scorer: Scorer, before: Totals, at: Spot, mm: Int) -> Bool {
  every load: Totals {
    if weights.is_shifted(before, load, scorer.battery, at, scorer.height) {
      not stability.clears(scorer.hull, load, mm)
    }
  }
}

spec fn all_fall_short(scorer: Scorer, area: Area, mm: Int) -> Bool {
  every at: Spot {
    if area.has(at) {
      any load in scorer.loads { falls_short(scorer, load, at, mm) }
    }
  }
}

spec fn none_can_come_in(boat: Plan, mm: Int) -> Bool {
  every index in 0..boat.objects.size { has_no_way_in(boat, index, mm) }
}

spec fn has_no_way_in(boat: Plan, index: Size, mm: Int) -> Bool {
  opaque
  every now: Object { not is_way_in(boat, index, mm, now) }
}

// The object at this index is a battery that's outside, and `now` has it in a free sheltered place.
spec fn is_brought_in(boat: Plan, index: Size, now: Object) -> Bool {
  index < boat.objects.size
    and boat.roof is not none
    and not plan.is_sheltered(boat, boat.objects[index])
    and is_allowed_move(boat, boat.objects[index], now)
    and has_free_place(boat, index, now)
}

// And then no scene has a warning, or less than this clearance.
spec fn is_way_in(boat: Plan, index: Size, mm: Int, now: Object) -> Bool {
  is_brought_in(boat, index, now) and every scene: Scene, load: Totals {
    if scenes.is_tested(boat, scene) and weights.adds_up(load, boat, boat.pupils, scene) {
      any after: Totals {
        weights.is_shifted(load, after, boat.objects[index], now.at, now.height)
          and stability.clears(boat.hull, after, mm)
      }
    }
  }
}

// All of it is on the deck, clear of each pupil's spots and of all that isn't in the hold or on the
// roof.
spec fn has_free_place(boat: Plan, index: Size, battery: Object) -> Bool {
  battery.length <= 2 * battery.at.along <= 2 * boat.hull.length - battery.length
    and 2 * battery.at.across.abs() + battery.width <= boat.hull.beam
    and (every other_index, other in boat.objects {
      other_index == index
        or other.height < 0
        or floor_under(boat, other) > 0
        or is_apart(battery, other.at, other.length, other.width)
    })
    and every pupil in boat.pupils {
      every situation: Situation { is_apart(battery, plan.spot_in(pupil, situation), 30, 30) }
    }
}

spec fn is_apart(battery: Object, at: Spot, length: Int, width: Int) -> Bool {
  2 * (battery.at.along - at.along).abs() >= battery.length + length
    or 2 * (battery.at.across - at.across).abs() >= battery.width + width
}

// Take a battery that's outside after a suggestion, or when there's none. Moving it alone to any
// free sheltered place gives a warning, or less clearance than she had at first.
pub proof fn leaves_out_none_that_can_come_in(boat: Plan, layout: Plan, index: Size, trial: Plan) {
  require plan.changes_only(layout, trial, :object(index))
    and is_brought_in(layout, index, trial.objects[index])
  claim if suggest(boat) returns offer
      and layout == (offer else boat)
      and judge(boat) returns had
      and judge(trial) returns :clear(after) {
    had is :clear(before) and after.millimetres < before.millimetres
  }

  if suggest(boat) returns offer
      and layout == (offer else boat)
      and judge(boat) returns had
      and judge(trial) returns :clear(after) {
    mm = if had is :clear(before) { before.millimetres } else { 0 }
    if after.millimetres >= mm { keeping_the_clearance_is_a_way_in(layout, index, mm, trial) }
  }
}

proof fn keeping_the_clearance_is_a_way_in(boat: Plan, index: Size, mm: Int, trial: Plan) {
  require plan.changes_only(boat, trial, :object(index))
    and is_brought_in(boat, index, trial.objects[index])
  require every scene: Scene {
    if scenes.is_tested(trial, scene) { verdict.clears_in(trial, trial.pupils, scene, mm) }
  }

  claim not has_no_way_in(boat, index, mm)

  now = trial.objects[index]
  prove every scene: Scene, before: Totals, after: Totals {
    if weights.adds_up(before, boat, boat.pupils, scene)
        and weights.adds_up(after, trial, trial.pupils, scene) {
      weights.is_shifted(before, after, boat.objects[index], now.at, now.height)
    }
  } by {
    weights.moving_one_shifts_the_load(boat, trial, index, scene, before, after)
  }

  prove is_way_in(boat, index, mm, now)
}
