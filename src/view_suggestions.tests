// What s offers and says on the screen.
import ./example
import ./pictures { deck_cells }
import ./plan { Hull, Kind, Object, Plan, Roof }
import ./samples {
  bare_hull, barge, battery_at, loaded, narrow_hull, needing, object, roofed, short_roof, spot,
  tender_barge, usual_battery, with_short_roof,
}
import ./screens { after, down, lines_from, lines_with, listing, shows_whole }
import ./sketches { class_boat }
import ./verdict
import ./wording

const no_better_places = "No better places were found for the batteries."

// It runs from 2 m to 10 m from the stern.
const long_roof = Roof { at: spot(600, 0), length: 800, width: 320, height: 200, weight: 300 }
const stub_roof = Roof { ..short_roof, length: 40 }

// Things to put on a boat whose roof is 2.10 m up, and as wide as its 3 m deck.
table Cargo | kind: Kind | height: Int | width: Int {
  dry       | :battery   | 15          | 30
  in_hold   | :battery   | -30         | 30
  on_roof   | :battery   | 225         | 30
  too_tall  | :battery   | 420         | 30
  too_wide  | :battery   | 15          | 301
  wet_books | :books     | 225         | 30
}

fn crate() -> Object {
  Object { ..example.usual_object(:other, spot(1100, 0)), weight: 200 }
}

// Returns the lines in the list of moves, having checked the clearances before and after them.
fn offered_moves(boat: Plan, now_mm: Int, after_mm: Int) -> List<Text> {
  offer = after(boat, "s").1
  expect offer.contains("Now: Clearance {now_mm} mm")
  expect offer.contains("After these moves:\nClearance {after_mm} mm")
  offer.lines().filter(line => line.starts_with("Battery")).map(line => Text(line.trim_end()))
}

fn check_offers_nothing(boat: Plan, now_mm: Int) {
  (state, screen) = after(boat, "s")
  expect state.mode is :browsing and state.boat == boat
  expect screen.contains("Clearance {now_mm} mm") and screen.contains(no_better_places)
}

fn check_brings_one_in(boat: Plan, now_mm: Int) {
  offer = after(boat, "s").1
  expect offer.contains("Now: Clearance {now_mm} mm") and offer.count(", out of the rain") == 1
  expect verdict.judge(after(boat, "s\r").0.boat) is :clear(found) and found.millimetres >= now_mm
}

// The example's roof is as wide as the deck, and runs from 1.40 m to 10.20 m.
fn count_under_example_roof(boat: Plan) -> Int {
  boat.objects.count(
    each => each.kind is :battery
      and each.height == 15
      and 165 <= each.at.along <= 995
      and each.at.across.abs() <= 147
  )
}

test "a suggestion changes nothing until it's accepted, and then gives what it promised" {
  start = example.classroom()
  (state, offer) = after(start, "s")
  expect state.boat == start and after(start, "s{each("\x1b", "\ru")}").0.boat == start

  moved = after(start, "s\r").0.boat
  expect verdict.judge(moved).is_better_than(verdict.judge(start))
  expect offer.contains("After these moves:\n{wording.verdict_text(verdict.judge(moved))}")
  expect offer.contains("Battery (no. 11) to {wording.spot_text(moved.objects[10].at)}")
}

test "a suggestion draws the batteries where they would go" {
  // The example's batteries are to starboard, and go to port.
  cells = deck_cells(after(example.classroom(), "s").1.lines().map(line => Text(line)))
  (port, starboard) = (cells[..cells.size / 2], cells[cells.size / 2..])
  expect port.any(row => row.has('B')) and not starboard.any(row => row.has('B'))
}

test "s doesn't clear a warning by lowering a cabinet that stands on the deck" {
  boat = loaded(narrow_hull, [usual_battery(600, spot(300, 0), 100)])
  expect after(boat, "").1.contains("WARNING: unstable")
  (state, screen) = after(boat, "s")
  expect state.mode is :browsing and state.boat == boat
  expect screen.contains("WARNING: unstable") and screen.contains("No places were found")
}

test "s moves a tall battery along the deck at its own height" {
  boat = loaded(bare_hull, [usual_battery(300, spot(600, 100), 60)])
  expect after(boat, "").1.contains("Clearance 567 mm")
  offer = after(boat, "s").1
  expect offer.contains("to 6.00 m from stern, centre") and not offer.contains("down to")
  (state, screen) = after(boat, "s\r")
  expect state.boat.objects == [usual_battery(300, spot(600, 0), 60)]
  expect screen.contains("Clearance 582 mm")
}

test "s brings a battery as far above the deck as it was above the roof, or to 0.15 m" {
  offer = after(roofed(bare_hull, long_roof, [usual_battery(300, spot(600, 100), 260)]), "s").1
  expect offer.contains("to 6.00 m from stern, centre, down to 0.60 m")
  expect offer.contains("After these moves:\nClearance 575 mm")
  expect after(roofed(bare_hull, long_roof, [usual_battery(300, spot(600, 100), 205)]), "s").1
    .contains("to 6.00 m from stern, centre, down to 0.15 m")
}

test "a battery that's beyond the roof isn't sent over it, to be lowered by the next s" {
  boat = roofed(bare_hull, long_roof, [usual_battery(300, spot(100, 100), 220)])
  expect after(boat, "s").1.contains("No better places")
  expect after(boat, each("s\r", "s\rs\r")).0.boat == boat
}

test "s shelters all of the example's batteries, and says which two it brings in" {
  start = example.classroom()
  brought_in = offered_moves(start, 477, 509).filter(line => line.ends_with(", out of the rain"))
  expect brought_in.map(line => Text(line.cut_text(" to ").0))
    == ["Battery (no. 11)", "Battery (no. 12)"]
  expect count_under_example_roof(after(start, "s\r").0.boat) == 4
  expect after(start, "s\ru").1.contains("Clearance 477 mm")
}

test "s shelters all of the example's batteries with the rush test on, and she passes" {
  start = needing(example.classroom(), 450)
  expect offered_moves(start, 461, 467).count(line => line.ends_with(", out of the rain")) == 2
  (state, screen) = after(start, "s\r")
  expect count_under_example_roof(state.boat) == 4 and screen.contains("PASS: 450 mm needed.")
}

test "s brings in two batteries that balance each other, though it gains nothing" {
  boat = with_short_roof([battery_at(100), battery_at(1100)])
  expect offered_moves(boat, 578, 578).count(line => line.ends_with(", out of the rain")) == 2
  expect after(boat, "s\r").0.boat.objects.all(each => 425 <= each.at.along <= 775)
}

test "s brings in a battery that sticks out by a centimetre, and not one that touches the edge" {
  expect offered_moves(with_short_roof([usual_battery(5, spot(776, 0), 15)]), 581, 581)
    == ["Battery (no. 1) to 7.75 m from stern, centre, out of the rain"]
  check_offers_nothing(with_short_roof([usual_battery(5, spot(775, 0), 15)]), 581)
}

test "s brings a battery in from on top of the roof" {
  expect offered_moves(with_short_roof([battery_at(600, 225)]), 580, 580)
    == ["Battery (no. 1) to 6.00 m from stern, centre, down to 0.15 m, out of the rain"]
}

test "all of each long line can be read, on the fullest screen and in a list that scrolls" {
  var boat = needing(class_boat(tender_barge, [(:unmoved, :unmoved)]), 0)
  name = "B".repeat(each(1..=12))
  for number in 1..=5 {
    boat.add_object(Object { ..usual_battery(1, spot(100 * number, 100), 225), name })
  }

  moves = wording.moves_text(boat, after(boat, "s\r").0.boat)
  expect moves.count(line => line.size > 80 and line.ends_with(", out of the rain")) >= 4

  // The scrollbar comes between the two rows of a line.
  screens = [0, 3, 6].map(rows => after(boat, "s{down.repeat(rows)}").1.replace("┃", " "))
  for line in moves { expect screens.any(screen => shows_whole(screen, line)) }
}

test "s doesn't send a battery out into the rain to balance a crate" {
  check_offers_nothing(with_short_roof([crate(), battery_at(425)]), 563)
}

test "s leaves a battery out in the rain if bringing it in would lower the clearance" {
  check_offers_nothing(with_short_roof([crate(), battery_at(150)]), 565)
}

test "s sends a battery in the hold beyond the roof, and says nothing of the rain" {
  boat = with_short_roof([crate(), battery_at(600, -30)])
  expect offered_moves(boat, 561, 565) == ["Battery (no. 2) to 1.50 m from stern, centre"]
  expect after(boat, "s\r").0.boat.objects[1] == battery_at(150, -30)
}

test "with no roof, s sends a battery anywhere, and says nothing of the rain" {
  boat = loaded(bare_hull, [battery_at(100)])
  expect offered_moves(boat, 585, 589) == ["Battery (no. 1) to 5.80 m from stern, centre"]
}

test "s leaves a battery where it is if the roof is too short to shelter it" {
  check_offers_nothing(roofed(bare_hull, stub_roof, [battery_at(100)]), 576)
}

test "s brings a battery into an aisle between two benches" {
  benches = [-70, 60].map(across => Object {
    ..object(:bench, 100, spot(600, across), 30),
    length: 400,
    width: 100,
  })

  check_brings_one_in(with_short_roof(benches + [battery_at(300)]), 572)
}

test "s brings a battery in, when only a few centimetres of the deck keep the clearance" {
  boat = roofed(bare_hull, Roof { ..short_roof, at: spot(680, 0), length: 120, width: 360 }, [
    Object { ..object(:other, 20, spot(400, 40), 30), width: 50 },
    usual_battery(55, spot(400, -60), 15),
  ])
  check_brings_one_in(boat, 576)
}

test "s doesn't move a dry battery into another's only dry place" {
  roof = Roof { at: spot(600, 0), length: 120, width: 40, height: 100, weight: 20 }
  (dry, wet) = (battery_at(565), usual_battery(55, spot(100, 100), 15))
  boat = roofed(bare_hull, roof, each([dry, wet], [wet, dry]))
  expect offered_moves(boat, 580, 587).count(line => line.ends_with(", out of the rain")) == 1
  expect not after(boat, "s").1.contains("Still in the rain")
  moved = after(boat, "s\r").0.boat
  expect moved.objects.all(battery => moved.shelters(battery))
}

test "s names a battery that stays out, when it has nothing to offer" {
  boat = with_short_roof([crate(), battery_at(100)])
  check_offers_nothing(boat, 565)
  expect lines_from(after(boat, "s").1, no_better_places).1 == "Still in the rain: no. 2"
}

test "s names a battery that stays out, when it moves another" {
  boat = roofed(bare_hull, stub_roof, [battery_at(100), usual_battery(55, spot(600, 100), -30)])
  expect offered_moves(boat, 572, 578) is [line] and line.starts_with("Battery (no. 2)")
  expect lines_from(after(boat, "s").1, "Still").0 == "Still in the rain: no. 1"
}

test "s uses an awning that's half over the water only if the battery fits on the deck under it" {
  awning = Roof { at: spot(600, 160), length: 400, width: 50, height: 210, weight: 20 }
  battery = usual_battery(55, spot(100, 147), 15)
  boat = roofed(bare_hull, awning, [battery])
  check_offers_nothing(boat, 579)
  expect lines_from(after(boat, "s").1, no_better_places).1 == "Still in the rain: no. 1"
  expect offered_moves(roofed(bare_hull, Roof { ..awning, width: 52 }, [battery]), 579, 582)
    == ["Battery (no. 1) to 4.80 m from stern, 1.47 m to starboard, out of the rain"]
}

test "s brings in one battery and names the other, if the roof has room for just one" {
  roof = Roof { at: spot(600, 0), length: 50, width: 25, height: 100, weight: 20 }
  boat = roofed(bare_hull, roof, [battery_at(100), battery_at(200)])
  expect offered_moves(boat, 580, 584)
    == ["Battery (no. 1) to 6.00 m from stern, centre, out of the rain"]
  expect lines_with(after(boat, "s").1, "Still") == ["Still in the rain: no. 2"]
}

test "s names five batteries that stay out and counts the rest, unless there's no roof" {
  boat = roofed(bare_hull, stub_roof, List.filled_by(7, index => battery_at(300 + 100 * index)))
  expect lines_from(after(boat, "s").1, no_better_places).1
    == "Still in the rain: no. 1, no. 2, no. 3, no. 4, no. 5 and 2 more"
  expect not after(boat, "rxs").1.contains("rain")
}

test "s names just the batteries that it leaves unsheltered, even on the fullest screen" (
  cargo: List<Cargo>,
) {
  set_time_limit(120s)

  // The second hull sinks, so that nothing is offered.
  (hull, has_roof) =
    (each(tender_barge, Hull { ..barge, depth: 30, weight: 9000 }), each(true, false))
  var boat = needing(class_boat(hull, [(:unmoved, :unmoved)]), 0)
  if not has_roof { boat.remove_roof() }
  for index, item in cargo.first_items(18) {
    boat.add_object(Object {
      ..object(item.kind, 1, spot(50 + 50 * index, 0), item.height),
      width: item.width,
    })
  }

  (state, screen) = after(boat, "s")
  moved = if state.mode is :suggesting(offer) { offer } else { boat }
  var wet = List<Int>()
  for index, thing in moved.objects {
    if has_roof and thing.kind is :battery and not moved.shelters(thing) { wet.push(index + 1) }
  }

  expect lines_with(screen, "in the rain") == listing("Still in the rain", wet)

  // It takes the place of nothing else.
  is_offered = moved != boat
  verdicts = if is_offered { 2 } else { 1 }
  expect screen.count("0 mm needed") == verdicts
  expect screen.count("CAUTION") == if hull == tender_barge { 2 * verdicts } else { 0 }
  expect screen.contains(if is_offered { "Enter move them" } else { "q quit" })
  expect screen.contains(if is_offered { "battery (no. " } else { "were found for the batteries" })
}

test "s says why it has no suggestion" {
  expect after(Plan.new(barge), "s").1.contains("no batteries")
  expect after(Plan.new(barge), "ts").1.contains("No better places")
  expect after(Plan.new(barge), "t\r30000\rs").1.contains("that would clear the warning")
}
