// Sees that a suggestion's own moves don't keep a battery out in the rain.
part of batteries

// Brings in every battery that can come in, or that could if dry ones went back where they were.
fn fill_dry_places(boat: Plan, start: Plan, keep_mm: Int) -> Plan {
  claim if differs_only_in_batteries(boat, start) { differs_only_in_batteries(boat, result) }
  claim none_can_come_in(result, keep_mm)

  // This ends because each round takes back at least one dry battery's move, and makes no new one.
  // Only a battery that's outside is brought in, and a dry one never is.
  var layout = copy start
  loop {
    bring_in_singly(edit layout, keep_mm)
    outside = left_out(layout)
    layout = without_dry_moves(boat, layout).first_where(undone => {
      outside.any(index => can_come_in(undone, index, keep_mm, among: undone))
        and has_room_for_moves(boat, undone)
    }) else return layout
  }
}

// Whether a battery that could come in stays out, and the dry ones' moves are to blame.
fn takes_last_place(boat: Plan, layout: Plan, keep_mm: Int) -> Bool {
  (dry, wet) = moved_batteries(boat, layout)
  only_dry_moved = with_moves_of(dry, boat, layout)
  only_wet_moved = with_moves_of(wet, boat, layout)
  undone = without_dry_moves(boat, layout)
  for index in left_out(layout) {
    if not can_come_in(boat, index, keep_mm, among: boat) { continue }

    // They stand on every place that it had, or leaving them alone would give it one.
    if not can_come_in(boat, index, keep_mm, among: only_dry_moved) { return true }
    if undone.any(other => can_come_in(other, index, keep_mm, among: other)) { return true }

    // Those layouts can all fail just because what's brought in relies on a dry battery's move. So
    // this weighs the dry moves alone, in the room that's left.
    if can_come_in(boat, index, keep_mm, among: only_wet_moved)
        and not can_come_in(only_dry_moved, index, keep_mm, among: layout) {
      return true
    }
  }

  false
}

// The layout with each dry battery's move taken back in turn, and then with all of them.
fn without_dry_moves(boat: Plan, layout: Plan) -> List<Plan> {
  claim if differs_only_in_batteries(boat, layout) {
    every undone in result { differs_only_in_batteries(boat, undone) }
  }

  (dry, wet) = moved_batteries(boat, layout)
  moved = dry + wet
  var layouts = dry.map(stays => with_moves_of(moved.filter(index => index != stays), boat, layout))
  if dry.size > 1 { layouts.push(with_moves_of(wet, boat, layout)) }
  layouts
}

// The batteries that the layout moves: those that were dry before, and those that weren't.
fn moved_batteries(boat: Plan, layout: Plan) -> (List<Size>, List<Size>) {
  moved = boat.find_objects((index, was) => layout.objects[index] != was)
  dry = moved.filter(index => boat.shelters(boat.objects[index]))
  wet = moved.filter(index => not boat.shelters(boat.objects[index]))
  (dry, wet)
}

// The boat with just these batteries moved, to where the layout has them.
fn with_moves_of(indexes: [Size], boat: Plan, layout: Plan) -> Plan {
  claim if differs_only_in_batteries(boat, layout) { differs_only_in_batteries(boat, result) }

  var partial = boat
  for index in indexes {
    partial.set_object(index, layout.objects[index]) catch _ { panic("they have the same deck") }
  }

  partial
}

// A battery whose move is taken back may be where another has been sent.
fn has_room_for_moves(boat: Plan, layout: Plan) -> Bool {
  (dry, wet) = moved_batteries(boat, layout)
  (dry + wet).all(index => {
    battery = layout.objects[index]
    is_free(taken_areas(layout, index, battery), battery.at)
  })
}
