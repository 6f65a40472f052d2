// Checks which batteries a suggestion leaves in the rain, by trying every centimetre under the
// roof. The boats are toys, so that it's quick.
import random { Rng }
import ./batteries
import ./plan { Hull, Kind, Object, Plan, Pupil, Roof, Spot }
import ./room_model { dry_places, is_dry, is_free, roof_of }
import ./samples { pupil, spot }
import ./verdict { judge }

fn between(edit rng: Rng, low: Int, high: Int) -> Int { low + rng.below(high - low + 1) }

fn spot_within(edit rng: Rng, reach: Int) -> Spot {
  spot(100 + between(edit rng, -2 * reach, 2 * reach), between(edit rng, -reach, reach))
}

// It's on the deck, in the hold or as high as the roof, and is often near the middle.
fn any_object(edit rng: Rng, kind: Kind) -> Object {
  reach = [8, 40][rng.below(2)]
  Object {
    kind,
    name: kind.name,
    at: spot_within(edit rng, reach),
    length: between(edit rng, 8, 20),
    width: between(edit rng, 8, 16),
    height: [15, 15, 15, 15, -5, 45][rng.below(6)],
    weight: between(edit rng, 1, 12),
  }
}

// Its roof is short of room, and she's often balanced as she stands, so that few places serve.
fn crowded_boat(edit rng: Rng) -> Plan {
  beam = between(edit rng, 80, 101)
  var boat = Plan.new(Hull { length: 200, beam, depth: 25, weight: 120, centre_height: 5 })
  reach = [4, 4, 40][rng.below(3)]
  boat.set_roof(Roof {
    at: spot_within(edit rng, reach),
    length: between(edit rng, 20, 50),
    width: between(edit rng, 14, 30),
    height: 40,
    weight: 1,
  })

  for _ in 0..between(edit rng, 1, 6) {
    battery = any_object(edit rng, :battery)
    boat.add_object(battery)
    opposite = spot(200 - battery.at.along, -battery.at.across)
    if rng.below(2) == 0 {
      boat.add_object(Object { ..battery, kind: :books, at: opposite, height: -5 })
    }
  }

  for _ in 0..rng.below(3) { boat.add_object(any_object(edit rng, :bench)) }
  if rng.below(2) == 0 {
    child = pupil(spot_within(edit rng, 40), 2, 10)
    boat.add_pupil(Pupil { ..child, boarding: spot_within(edit rng, 40) })
    if rng.below(2) == 0 { boat.set_needed(0) }
  }

  boat
}

// Whether moving just this battery of `layout` can shelter it, and do as well as `boat` does.
fn can_come_in(boat: Plan, layout: Plan, index: Size) -> Bool {
  can_come_in_among(boat, layout, index, layout)
}

// The same, with things in its way where `obstacles` has them.
fn can_come_in_among(boat: Plan, layout: Plan, index: Size, obstacles: Plan) -> Bool {
  had = judge(boat)
  var trial = copy layout
  for battery in dry_places(obstacles, index, step: 1) {
    trial.set_object(index, battery)
    answer = judge(trial)
    if answer is :clear(_) and not had.is_better_than(answer) { return true }
  }

  false
}

fn has_room_for_moves(boat: Plan, moved: Plan) -> Bool {
  for index, battery in moved.objects {
    if battery != boat.objects[index] and not is_free(moved, index, battery) { return false }
  }

  true
}

fn outside(boat: Plan) -> List<Size> {
  List.filled_by(boat.objects.size, index => Size(index)).filter(index => {
    boat.objects[index].kind is :battery and not is_dry(roof_of(boat), boat.objects[index])
  })
}

test "no battery that s leaves outside can come in" (seed: u64) {
  set_time_limit(120s)
  var rng = random.new(seed)
  for _ in 0..100 {
    boat = crowded_boat(edit rng)
    moved = batteries.suggest(boat) else boat
    for index in outside(moved) { expect not can_come_in(boat, moved, index) }

    // Nor is that managed by sending one where there's no room.
    expect has_room_for_moves(boat, moved)
  }
}

test "no dry battery is moved so as to keep another out" (seed: u64) {
  set_time_limit(120s)
  var rng = random.new(seed)
  for _ in 0..100 {
    boat = crowded_boat(edit rng)
    moved = batteries.suggest(boat) else continue

    // In these layouts one dry battery is left alone, or all of them are.
    var layouts = List<Plan>(), wet_moves = moved, dry_moves = copy boat
    for index, was in boat.objects {
      if moved.objects[index] == was or not is_dry(roof_of(boat), was) { continue }
      var layout = moved
      layout.set_object(index, was)
      layouts.push(layout)
      wet_moves.set_object(index, was)
      dry_moves.set_object(index, moved.objects[index])
    }

    layouts.push(wet_moves)
    for index in outside(moved) {
      had_place = can_come_in(boat, boat, index)
      if had_place { expect can_come_in_among(boat, boat, index, dry_moves) }
      for layout in layouts {
        if had_place or has_room_for_moves(boat, layout) {
          expect not can_come_in(boat, layout, index)
        }
      }
    }
  }
}
