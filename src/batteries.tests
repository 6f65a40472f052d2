import ./example
import ./plan { Roof }
import ./room_model
import ./samples { barge, light_roof, loaded, needing, object, pupil, roofed, spot }

fn clearance(boat: Plan) -> Int? {
  if judge(boat) is :clear(found) { found.millimetres } else { none }
}

fn suggested(boat: Plan) -> Plan { suggest(boat) else panic("there should be a suggestion") }

test "a battery balances a weight on the other side" {
  boat = loaded(barge, [object(:books, 300, spot(700, 100)), object(:battery, 300, spot(800, 100))])
  moved = suggested(boat)
  expect moved.objects[1].at == spot(300, -100) and clearance(moved) == 580
  expect suggest(moved) is none
}

test "the example's batteries go to port, away from the boarding side" {
  moved = suggested(example.classroom())
  expect moved.objects.filter(each => each.kind is :battery).all(each => each.at.across < 0)
}

test "with the test on, the search aims at the clearance in a rush" {
  for_the_marks = suggested(example.classroom())
  expect clearance(for_the_marks) == 509 and clearance(needing(for_the_marks, 470)) == 441
  moved = suggested(needing(example.classroom(), 470))
  expect clearance(moved) is some(mm) and mm >= 465 and moved.needed_mm == 470
}

test "there's no suggestion if a rush would still have a warning" {
  boat = loaded(barge, [object(:battery, 50, spot(900, 100))], [pupil(spot(500, 0), 1800)])
  expect suggest(boat) is not none and suggest(needing(boat, 0)) is none
}

test "a battery keeps clear of objects, and of pupils in every situation" {
  var boat =
    loaded(barge, [object(:books, 300, spot(700, 100)), object(:battery, 300, spot(800, 100))])
  if each(true, false) {
    boat.add_object(object(:bench, 1, spot(300, -100)))
  } else {
    boat.add_pupil(pupil(spot(500, 0), 1))
    boat.move(:pupil(0), each(Situation.all), spot(300, -100))
  }

  at = suggested(boat).objects[1].at
  expect (at.along - 300).abs() >= 40 or (at.across + 100).abs() >= 30
}

test "a battery keeps clear of a mast that's taller than the roof, and stands beyond it" {
  mast = Object { ..object(:other, 1, spot(300, -100), 250), length: 100, width: 100 }
  boat = roofed(barge, light_roof(spot(700, 0), 400, 300), [
    object(:books, 300, spot(700, 100)),
    object(:battery, 300, spot(800, 100)),
    mast,
  ])
  at = suggested(boat).objects[1].at
  expect (at.along - 300).abs() >= 75 or (at.across + 100).abs() >= 65
}

test "a battery can go under what's on the roof" {
  boat = roofed(barge, light_roof(spot(500, 0), 800, 300), [
    object(:books, 300, spot(700, 100)),
    object(:battery, 300, spot(800, 100)),
    Object { ..object(:other, 1, spot(300, -100), 220), length: 200, width: 100 },
  ])
  at = suggested(boat).objects[1].at
  expect (at.along - 300).abs() <= 20 and at.across == -100
}

test "a battery in the hold stays at its height, and can go under a bench" {
  boat = loaded(barge, [
    object(:books, 300, spot(700, 100)),
    object(:battery, 300, spot(800, 100), -60),
    object(:bench, 1, spot(300, -100)),
  ])

  // Going on to 300 would gain less than a millimetre.
  expect suggested(boat).objects[1] == object(:battery, 300, spot(310, -100), -60)
}

test "batteries that make the boat unstable come down to the deck, if they're on the roof" {
  narrow = Hull { ..barge, beam: 180, weight: 3000 }
  var boat = loaded(narrow, List.filled(4, object(:battery, 300, spot(500, 0), 300)))
  expect suggest(boat) is none
  boat.set_roof(light_roof(spot(500, 0), 800, 180, 285))
  expect judge(boat) == :warning(:unstable, :lessons)
  expect suggested(boat).objects.all(each => each.height == 15)
}

test "a battery that would still be as high as the roof stays on it" {
  roof = light_roof(spot(500, 0), each(200, 1000), 300, 100)
  expect suggest(roofed(barge, roof, [object(:battery, 300, spot(500, 140), 250)])) is none
}

test "a battery is brought into a gap that just fits it, wherever the grid falls" {
  (along, across, is_tight) = (each(500, 503), each(0, 4), each(false, true))
  var boat =
    roofed(barge, light_roof(spot(500, 0), 100, 60), [object(:battery, 50, spot(900, 100))])
  for (forward, starboard) in [(-50, 0), (50, 0), (0, -30), (0, if is_tight { 29 } else { 30 })] {
    boat.add_object(object(:bench, 1, spot(along + forward, across + starboard)))
  }

  if is_tight {
    expect suggest(boat) is none
  } else {
    expect suggested(boat).objects[0].at == spot(along, across)
  }
}

// The corners of `Area.without`, in place of `Area.gap_ends`, would leave one of these out.
test "batteries that are sent to the ends of the gaps leave room for each other" {
  things: List<(plan.Kind, plan.Weight, Spot, Offset, plan.Length, plan.Length)> = [
    (:battery, 6, spot(114, -5), 45, 8, 16),
    (:battery, 7, spot(170, -14), 15, 20, 8),
    (:battery, 6, spot(108, 6), 15, 15, 13),
    (:battery, 12, spot(97, -21), 15, 10, 15),
    (:books, 12, spot(103, 21), -5, 10, 15),
    (:bench, 12, spot(155, -31), 15, 16, 11),
  ]
  objects = things.map(((kind, weight, at, height, length, width)) => {
    Object { ..object(kind, weight, at, height), length, width }
  })

  toy = Hull { length: 200, beam: 86, depth: 25, weight: 120, centre_height: 5 }
  boat = roofed(toy, light_roof(spot(99, 0), 38, 30, 40), objects)
  expect left_out(suggested(boat)).is_empty()
}

test "a battery goes straight in, if every spot on the grid would cost clearance" {
  boat = roofed(barge, light_roof(spot(500, 0), 400, 300), [
    object(:battery, 2000, spot(676, 45)),
    object(:books, 2000, spot(325, -45)),
  ])
  expect suggested(boat).objects[0].at == spot(675, 45)
}

test "a battery comes in at the very edge of a deck whose width is odd" {
  boat = roofed(Hull { ..barge, beam: 301 }, light_roof(spot(500, 0), 50, 301), [
    Object { ..object(:battery, 50, spot(900, 138)), width: 25 },
    Object { ..object(:bench, 1, spot(500, 0)), width: 251 },
  ])
  expect suggested(boat).objects[0].at == spot(500, 138)
}

test "a roof that just fits one battery gets one, and the other stays where it is" {
  boat = roofed(
    barge,
    light_roof(spot(503, -7), 50, 30),
    [900, 800].map(along => object(:battery, 50, spot(along, 100))),
  )
  expect suggested(boat).objects.map(battery => battery.at) == [spot(503, -7), spot(800, 100)]
}

// The first battery is out in the rain at the stern, and she needs it there to balance the books.
fn with_counterweight(others: [Object]) -> Plan {
  balanced: List<Object> = [object(:battery, 600, spot(50, 0)), object(:books, 600, spot(950, 0))]
  roofed(barge, light_roof(spot(500, 0), 300, 300), balanced + others)
}

test "a battery that has to stay out doesn't keep others out, even two that only come in together" {
  boat =
    with_counterweight([object(:battery, 100, spot(150, 0)), object(:battery, 100, spot(850, 0))])
  moved = suggested(boat)
  expect moved.objects[0] == boat.objects[0] and clearance(moved) == clearance(boat)
  expect moved.objects[2..].all(battery => 375 <= battery.at.along <= 625)
}

test "a battery that has to stay out doesn't stop a sheltered one from gaining clearance" {
  boat = with_counterweight([object(:battery, 100, spot(500, 100))])
  moved = suggested(boat)
  expect moved.objects[0] == boat.objects[0] and judge(moved).is_better_than(judge(boat))
}

test "what one battery gains is spent on bringing in another" {
  boat = with_counterweight([
    object(:battery, 50, spot(150, 0)),
    object(:books, 50, spot(850, 0)),
    object(:battery, 50, spot(500, 130)),
  ])
  moved = suggested(boat)
  expect moved.objects[0] == boat.objects[0] and 375 <= moved.objects[2].at.along <= 625
}

test "a lean that takes several moves to cure is cured" {
  boat = loaded(barge, List.filled(8, object(:battery, 400, spot(900, 130))))
  expect judge(boat) is :warning(_, _) and clearance(suggested(boat)) is some(mm) and mm >= 490
}

test "there's no suggestion when batteries can't help" {
  battery = object(:battery, 50, spot(500, 0))
  expect suggest(loaded(barge, [object(:books, 300, spot(0, 100))])) is none
  expect suggest(loaded(barge, [battery])) is none
  expect suggest(loaded(barge, [battery, object(:books, 20_000, spot(0, 0))])) is none
  expect suggest(loaded(barge, [battery, object(:books, 4000, spot(500, 150))])) is none
  expect suggest(loaded(barge, [Object { ..battery, at: spot(0, 0), width: 301 }])) is none
}

const small_hull = Hull { ..barge, length: 400, beam: 200, weight: 2000 }

// A spot on its deck.
type Along = Int where 0 <= it <= 400
type Across = Int where -100 <= it <= 100
type Place = (Along, Across)

test "no free spot beats the one that's suggested for one battery" (crowd: Place, from: Place) {
  var boat =
    loaded(small_hull, [object(:battery, 90, spot(from.0, from.1))], [pupil(spot(200, 0), 100)])
  boat.move(:pupil(0), :boarding, spot(crowd.0, crowd.1))
  if each(false, true) { boat.set_needed(0) }
  best = judge(suggest(boat) else boat)
  for along in 40..=360 by 40 {
    for across in -80..=80 by 20 {
      is_taken =
        [(200, 0), crowd].any(((x, y)) => (x - along).abs() < 40 and (y - across).abs() < 30)
      boat.move(:object(0), :lessons, spot(along, across))
      expect is_taken or judge(boat) is :warning(_, _) or not judge(boat).is_better_than(best)
    }
  }
}

table Tier | height: Int {
  in_hold  | -40
  on_deck  | 15
  tall     | 150
  aloft    | 250
}

// A hatch cover, and a roof over the bow, the stern or all of the deck.
table Cover | along: Int | length: Int | height: Int {
  hatch     | 100        | 100         | 10
  bow       | 300        | 200         | 210
  stern     | 100        | 200         | 210
  whole     | 200        | 400         | 210
}

fn Cover.roof(self) -> Roof { light_roof(spot(@along, 0), @length, 200, @height) }

test "a battery is only ever sent where it's dry, and there's room for all of it" (
  obstacle: Place,
  child: Place,
  second: Tier,
) {
  set_time_limit(120s)
  (first, tier, cover) = (each(Tier.in_hold, :aloft), each(Tier.all), each(Cover.all))
  boat = roofed(
    small_hull,
    cover.roof(),
    [
      object(:battery, 60, spot(380, 80), first.height),
      object(:battery, 60, spot(380, 40), second.height),
      object(:books, 100, spot(380, 0)),
      Object {
        ..object(:other, 1, spot(obstacle.0, obstacle.1), tier.height),
        length: 150,
        width: 150,
      },
    ],
    [pupil(spot(child.0, child.1), 1)],
  )

  moved = suggest(boat) else boat
  expect moved != boat or (first is :aloft and room_model.dry_places(boat, 0, step: 10).is_empty())
  for index, battery in moved.objects {
    if battery == boat.objects[index] { continue }
    expect room_model.is_dry(cover.roof(), battery) and room_model.is_free(moved, index, battery)
  }
}

test "a battery is left out only if it has no dry place, or each would lower the clearance" (
  from: Place,
  books: Place,
  tier: Tier,
) {
  set_time_limit(120s)
  cover = each(Cover.bow, :stern, :whole)
  var boat = roofed(small_hull, cover.roof(), [
    object(:battery, 40, spot(from.0, from.1), tier.height),
    object(:books, 40, spot(books.0, books.1)),
  ])

  battery = (suggest(boat) else boat).objects[0]
  if room_model.is_dry(cover.roof(), battery) { return }

  expect battery == boat.objects[0]
  now = judge(boat)
  for sheltered in room_model.dry_places(boat, 0, step: 10) {
    boat.set_object(0, sheltered)
    expect now.is_better_than(judge(boat))
  }
}

type Height = Int where -80 <= it <= 500

test "a battery that's moved ends off the roof, and is lower only if it was on it" (
  from: Place,
  height: Height,
) {
  cover = each(Cover.hatch, :bow, :stern)
  boat = roofed(small_hull, cover.roof(), [
    object(:battery, 30, spot(from.0, from.1), height),
    object(:books, 60, spot(380, 0)),
  ])
  was_on_roof = room_model.is_on_roof(cover.roof(), boat.objects[0])

  // Asking again doesn't bring it any lower.
  once = suggest(boat) else return
  for moved in [once, suggest(once) else once] {
    battery = moved.objects[0]
    expect not room_model.is_on_roof(cover.roof(), battery)
    expect battery.height
      == if was_on_roof and height > 15 { max(height - cover.height, 15) } else { height }
  }
}
