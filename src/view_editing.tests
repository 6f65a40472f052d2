// Changing the plan by its keys: things, pupils' spots, forms, the deck and the roof.
import ./example
import ./plan { Hull, Kind, Object, Plan, Pupil, Roof, Situation }
import ./samples {
  bare_hull, barge, battery_at, loaded, mixed_boat, object, pupil, spot, with_short_roof,
}
import ./screens {
  after, delete, down, far_down, far_left, far_right, left, lines_with, listing, right, shows_whole,
  up,
}
import ./wording { metres }

// Centimetres above the short roof, and forward of its edge at 8 m.
type Nudge = Int where -2 <= it <= 4

// Shows a situation, and selects the thing at this position, counting the objects first.
fn selecting(situation: Situation, position: Size) -> Text {
  "{Int(situation) + 1}{"\t".repeat(position + 1)}"
}

test "each letter adds its kind at the cursor, and a pupil is in every situation at once" {
  boat = after(Plan.new(barge), "2bkt{right}op").0.boat
  expect boat.objects.map(each => each.kind) == [:bench, :books, :battery, :other]
  expect boat.objects[3].at == spot(520, 0) and boat.pupils == [pupil(spot(520, 0))]
}

test "a new object or pupil copies the last of its kind" {
  start = loaded(barge, [object(:battery, 77, spot(0, 0), -50)], [pupil(spot(0, 0), 22)])
  boat = after(start, "btp").0.boat
  expect boat.objects[2] == object(:battery, 77, spot(500, 0), -50) and boat.pupils[1].weight == 22
}

test "of several of a kind, it's the last that's copied" {
  boat = after(mixed_boat(), "tp").0.boat
  expect boat.objects[3] == object(:battery, 42, spot(500, 0), 12)
  expect boat.pupils[3] == pupil(spot(500, 0), 22, 72)
}

test "another object doesn't copy the solar panels" {
  added = after(example.classroom(), "o").0.boat.objects[15]
  expect added == example.usual_object(:other, spot(600, 0))
}

test "a pupil is carried in the situation that's shown, over whatever is in the way" {
  boat = after(Plan.new(barge), "{right}b{left}p2 {right}{right} ").0.boat
  expect boat.pupils[0].boarding == spot(540, 0) and boat.pupils[0].lessons == spot(500, 0)
  expect boat.objects[0].at == spot(520, 0)
}

test "Esc puts back what's being carried, and u undoes a whole move" {
  placed = after(Plan.new(barge), "t").0.boat
  expect after(placed, " {right}{up}{each("\x1b", " u")}").0.boat == placed
  expect after(Plan.new(barge), "t  u").0.boat == Plan.new(barge)
  expect after(placed, "u").1.contains("nothing to undo")
}

test "Enter puts down what's carried, Delete removes it, and u brings it back there" {
  carry = "t {far_right}\r"
  (placed, screen) = after(example.bare_boat(), carry)
  expect placed.mode is :browsing and placed.boat.objects == [battery_at(700)]
  expect screen.contains("Clearance 588 mm")
  removed = after(example.bare_boat(), carry + delete).1
  expect removed.contains("Removed Battery (no. 1) from every situation. Press u to undo.")
  expect removed.contains("Clearance 590 mm")
  expect after(example.bare_boat(), "{carry}{delete}u").0.boat == placed.boat
}

test "x removes the selected thing, and / turns it" {
  boat = after(Plan.new(barge), "b/px").0.boat
  expect boat.pupils.is_empty() and (boat.objects[0].length, boat.objects[0].width) == (110, 30)
  expect after(Plan.new(barge), "x").1.contains("nothing here")
  expect not after(Plan.new(barge), "x{up}").1.contains("nothing here")
}

test "the keys for one object change that object alone" {
  (boat, index) = (mixed_boat(), each(0..3))
  was = boat.objects[index]
  outcomes: List<(Text, List<Object>)> = [
    (" {right} ", [Object { ..was, at: spot(was.at.along + 20, was.at.across) }]),
    ("\r9\t\t\t-1\r", [Object { ..was, weight: 9, at: spot(was.at.along, -100) }]),
    ("/", [Object { ..was, length: 30, width: 50 }]),
    ("x", []),
  ]
  (keys, in_its_place) = each(outcomes)
  objects = boat.objects[..index] + in_its_place + boat.objects[index + 1..]
  expect after(boat, selecting(each(Situation.all), index) + keys).0.boat
    == loaded(barge, objects, boat.pupils)
}

test "the keys for one pupil change that pupil alone, and only the spot that's shown" {
  (boat, index, situation) = (mixed_boat(), each(0..3), each(Situation.all))
  was = boat.pupils[index]
  from = was.spot(situation)
  outcomes: List<(Text, List<Pupil>)> = [
    (" {right} ", [was.moved(situation, spot(from.along + 20, from.across))]),
    ("\r9\t\t\t-1\r", [Pupil { ..was.moved(situation, spot(from.along, -100)), weight: 9 }]),
    ("/", [was]),
    ("x", []),
  ]
  (keys, in_their_place) = each(outcomes)
  pupils = boat.pupils[..index] + in_their_place + boat.pupils[index + 1..]
  expect after(boat, selecting(situation, 3 + index) + keys).0.boat
    == loaded(barge, boat.objects, pupils)
}

test "looking around, or opening something and leaving it as it is, changes nothing" {
  keys = each("123", "{up}{far_right}", "vv", "??", "s\x1b", "w", "  ", "\r\r", "d\r\r", "r\x1b")
  state = after(mixed_boat(), selecting(:boarding, each(1, 4)) + keys).0
  expect state.boat == mixed_boat() and state.past.is_empty()
}

test "the status line has the selected pupil's own figures, for the situation that's shown" {
  expect after(mixed_boat(), selecting(:dismissal, 4)).1
    .contains("Pupil 2: 21 kg, 0.71 m up, 6.00 m from stern, 0.40 m to starboard")
}

test "a change that's half made isn't part of the plan that's saved" {
  state = after(mixed_boat(), each("\t {right}", "d{right}", "d{right}\r", "r", "r{left}\r")).0
  expect state.boat != mixed_boat() and state.settled_plan() == mixed_boat()
}

test "m calls each pupil in turn, and starts again in another situation" {
  (state, screen) = after(Plan.new(barge), "ppp2{up}m{up}m3{right}m")
  expect state.boat.pupils.map(each => each.boarding)
    == [spot(500, -20), spot(500, -40), spot(500, 0)]
  expect state.boat.pupils.map(each => each.dismissal)
    == [spot(520, -40), spot(500, 0), spot(500, 0)]
  expect screen.contains("Marked pupil 1 of 3 for dismissal.")
  expect after(Plan.new(barge), each("m", "g")).1.contains("no pupils yet")
}

test "m calls a pupil again after their mark is undone" {
  expect after(example.classroom(), "2mum").1.contains("Marked pupil 1 of 24")
  expect after(example.classroom(), "2mmm3um").1.contains("Marked pupil 1 of 24 for dismissal")
}

test "m doesn't skip a pupil after one who's been called is removed" {
  expect after(example.classroom(), "2mxm").1.contains("Marked pupil 1 of 23")
}

test "u after marking or gathering takes back only that, even if nobody had to move" {
  expect after(Plan.new(barge), "p2{each("m", "g")}u").0.boat.pupils.size == 1
}

test "g crowds the class at the cursor, in one situation" {
  pupils = after(Plan.new(barge), "pppp2{far_down}{far_down}g").0.boat.pupils
  expect pupils.map(each => each.boarding)
    == [spot(500, 150), spot(460, 150), spot(500, 110), spot(540, 150)]
  expect pupils.all(each => each.lessons == spot(500, 0) and each.dismissal == spot(500, 0))
}

test "g brings all of a large class, each to a spot of their own" {
  class = loaded(barge, [], List.filled(60, pupil(spot(0, 0))))
  spots = after(class, "2g").0.boat.pupils.map(each => each.boarding)
  expect Set.of(spots.map(at => (at.along, at.across))).size == 60
  expect spots.all(at => at.squared_distance(spot(500, 0)) <= 200 * 200)
}

test "a class that's too big for the deck shares its spots, and nobody is lost" {
  raft = Hull { ..barge, length: 30, beam: 30 }
  expect after(Plan.new(raft), "pppg").0.boat.pupils == List.filled(3, pupil(spot(0, 0)))
}

test "Enter opens a form, whose entries are undone together" {
  (state, screen) = after(Plan.new(barge), "t\r600\t-0.5{down}2\r")
  expect screen.contains("Battery (no. 1): 600 kg, -0.50 m up, 2.00 m from stern, centre")
  expect state.cursor == spot(200, 0)
  expect after(state.boat, "\t\r5\t1{each("\ru", "\x1b")}").0.boat == state.boat
}

test "a form with a problem stays open, and letters in it aren't commands" {
  (state, screen) = after(Plan.new(barge), "t\rqx\r")
  expect screen.contains("Weight must be whole kilograms") and state.boat.objects.size == 1
}

test "a battery's height may be 0 and a pupil's may not, and a refusal gives that form's range" {
  expect shows_whole(
    after(example.bare_boat(), "p\r\t0\r").1,
    "Height must be metres, from 0.01 to 100.00, with two decimals at most.",
  )
  expect after(example.bare_boat(), "t\r\t0\r").0.boat.objects == [battery_at(600, 0)]
  :editing(entries) =
    after(example.bare_boat(), "t\r\t0.155\r").0.mode else panic("the form stays open")
  expect entries.problem
    == "Height must be metres, from -100.00 to 100.00, with two decimals at most."
}

test "the deck is drawn with the arrows, and then weighed" {
  keys = "d{far_right}{left}{down}\r7000"
  expect after(Plan.new(barge), "{keys}\r").0.boat.hull
    == Hull { ..barge, length: 1080, beam: 320, weight: 7000 }
  expect after(Plan.new(barge), "{keys}{each("\x1b", "\ru")}").0.boat.hull == barge
}

test "the deck can't be pulled out from under a pupil in another situation" {
  (state, screen) = after(Plan.new(barge), "p3{far_down}{far_down}m1d{up}")
  expect screen.contains("Pupil 1 would be off the deck.") and state.boat.hull == barge
}

test "the deck can't be pulled out from under the middle of the roof" {
  boat = with_short_roof([])
  refusal = "The middle of the roof would be off the deck."
  (shortened, accepted) = after(boat, "d{far_left.repeat(6)}")
  expect shortened.boat.hull.length == 600 and not accepted.contains(refusal)
  (state, screen) = after(boat, "d{far_left.repeat(6)}{left}")
  expect screen.contains(refusal) and screen.contains("Clearance 406 mm")
  expect state.boat == shortened.boat
}

test "the hull can be as shallow as a battery in the hold is deep, but no shallower" {
  boat = loaded(bare_hull, [battery_at(600, -60)])
  (refused, complaint) = after(boat, "d\r\t0.59\r")
  expect complaint.contains("Battery (no. 1) would be below the bottom.")
  expect refused.mode is :editing(_) and refused.boat == boat
  (state, screen) = after(boat, "d\r\t0.60\r")
  expect state.mode is :browsing and state.boat.hull.depth == 60
  expect screen.contains("Clearance 489 mm")
}

test "the roof starts over the whole deck, and is pulled in by two corners" {
  boat = after(Plan.new(barge), "r{left}{up}\t{far_right}\r200\t1.9\r").0.boat
  expect boat.roof == Roof { at: spot(540, -10), length: 880, width: 280, height: 190, weight: 200 }
  expect after(boat, "r\r\r").0.boat == boat and after(boat, "rx").0.boat.roof is none
  expect after(Plan.new(barge), "r\x1b").0.boat.roof is none
}

test "raising the roof names what it leaves behind, which keeps its height" {
  var boat = example.classroom()
  boat.set_object(13, battery_at(600, 225))
  cases: List<(Text, List<Text>)> = [
    ("2.50", ["Now below the roof: no. 14, no. 15"]),
    ("2.21", ["Now below the roof: no. 15"]),
    ("2.20", []),
    ("2.00", []),
  ]
  (height, lines) = each(cases)
  (state, screen) = after(boat, "r\r\t{height}\r")
  expect state.mode is :browsing and state.boat.objects == boat.objects
  expect lines_with(screen, "below the roof") == lines
}

test "however the roof is redrawn, it names just what was on it and is now lower" (
  things: List<(Kind, Nudge, Nudge)>,
  rise: Nudge,
) {
  objects =
    things.map(((kind, above, beyond)) => object(kind, 1, spot(800 + beyond, 0), 210 + above))
  var left_behind = List<Int>()
  for index, (_, above, beyond) in things {
    if beyond <= 0 and 0 <= above < rise { left_behind.push(index + 1) }
  }

  // It may be pulled or moved away from its load first, or over something else.
  keys = "r{each("", left, right)}\r\t{metres(210 + rise)}\t{each("", "3")}"
  screen = after(with_short_roof(objects), "{keys}\r").1
  expect lines_with(screen, "below the roof") == listing("Now below the roof", left_behind)
  expect not after(with_short_roof(objects), "{keys}\x1b").1.contains("below the roof")
  expect not after(with_short_roof(objects), "rx{keys}\r").1.contains("below the roof")
}

test "a battery can still be carried out into the rain by hand" {
  boat = after(with_short_roof([battery_at(600)]), " {far_right.repeat(4)} ").0.boat
  expect boat.objects == [battery_at(1000)]
}
