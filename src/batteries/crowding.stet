// Sees that a suggestion's own moves don't keep a battery out in the rain.
part of batteries

// Brings in every battery that can come in, or that could if dry ones went back where they were.
fn fill_dry_places(boat: Plan, start: Plan, keep_mm: Int) -> Plan {
  claim if differs_only_in_batteries(boat, start) { differs_only_in_batteries(boat, result) }
  claim none_can_come_in(result, keep_mm)

  // This ends because each round takes back at least one dry battery's move, and makes no new one.
  // Only a battery that's outside is brought in, and a dry one never is.
  var layout = copy start
  loop {
    bring_in_singly(edit layout, keep_mm)
    outside = left_out(layout)
    layout = without_dry_moves(boat, layout).first_where(undone => {
      outside.any(index => can_come_in(undone, index, keep_mm, among: undone))
        and has_room_for_moves(boat, undone)
    }) else return layout
  }
}

// Whether a battery that could come in stays out, and the dry ones' moves are to blame.
fn takes_last_place(boat: Plan, moved: Plan, keep_mm: Int) -> Bool {
  dry_moves = put_back(boat, moved, left_out(boat))
  wet_moves = put_back(boat, moved, changed(boat, dry_moves))
  layouts = without_dry_moves(boat, moved)
  for index in left_out(moved) {
    if not can_come_in(boat, index, keep_mm, among: boat) { continue }

    // They stand on every place that it had, or leaving them alone would give it one.
    if not can_come_in(boat, index, keep_mm, among: dry_moves) { return true }
    if layouts.any(layout => can_come_in(layout, index, keep_mm, among: layout)) { return true }

    // Those layouts can all fail just because what's brought in relies on a dry battery's move. So
    // this weighs the dry moves alone, in the room that's left.
    if can_come_in(boat, index, keep_mm, among: wet_moves)
        and not can_come_in(dry_moves, index, keep_mm, among: moved) {
      return true
    }
  }

  false
}

// The plan with each dry battery's move taken back in turn, and then with all of them.
fn without_dry_moves(boat: Plan, moved: Plan) -> List<Plan> {
  claim if differs_only_in_batteries(boat, moved) {
    every layout in result { differs_only_in_batteries(boat, layout) }
  }

  dry = changed(boat, moved).filter(index => boat.shelters(boat.objects[index]))
  var layouts = dry.map(index => put_back(boat, moved, [index]))
  if dry.size > 1 { layouts.push(put_back(boat, moved, dry)) }
  layouts
}

fn put_back(boat: Plan, moved: Plan, indexes: [Size]) -> Plan {
  claim if differs_only_in_batteries(boat, moved) { differs_only_in_batteries(boat, result) }

  var layout = moved
  for index in indexes {
    layout.set_object(index, boat.objects[index]) catch _ { panic("it was on the deck before") }
  }

  layout
}

// A battery that's put back may be where another has been sent.
fn has_room_for_moves(boat: Plan, moved: Plan) -> Bool {
  changed(boat, moved).all(index => {
    battery = moved.objects[index]
    is_free(taken_areas(moved, index, battery), battery.at)
  })
}

fn changed(boat: Plan, moved: Plan) -> List<Size> {
  boat.find_objects((index, was) => moved.objects[index] != was)
}
