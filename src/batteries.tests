import ./example
import ./plan { Roof }
import ./samples { barge, loaded, object, pupil, spot }

fn clearance(boat: Plan) -> Int? {
  if judge(boat) is :clear(found) { found.millimetres } else { none }
}

fn suggested(boat: Plan) -> Plan { suggest(boat) else panic("there should be a suggestion") }

test "a battery balances a weight on the other side" {
  boat = loaded(barge, [object(:books, 300, spot(700, 100)), object(:battery, 300, spot(800, 100))])
  moved = suggested(boat)
  expect moved.objects[1].at == spot(300, -100) and clearance(moved) == 580
  expect suggest(moved) is none
}

test "the example's batteries go to port, away from the boarding side" {
  moved = suggested(example.classroom())
  expect moved.objects.filter(each => each.kind is :battery).all(each => each.at.across < 0)
}

test "a battery keeps clear of objects, and of pupils in every situation" {
  var boat =
    loaded(barge, [object(:books, 300, spot(700, 100)), object(:battery, 300, spot(800, 100))])
  if each(true, false) {
    boat.add_object(object(:bench, 1, spot(300, -100)))
  } else {
    boat.add_pupil(pupil(spot(500, 0), 1))
    boat.move(:pupil(0), each(Situation.all), spot(300, -100))
  }

  at = suggested(boat).objects[1].at
  expect (at.along - 300).abs() >= 40 or (at.across + 100).abs() >= 30
}

test "a battery keeps clear of a mast that's taller than the roof, and stands beyond it" {
  mast = Object { ..object(:other, 1, spot(300, -100), 250), length: 100, width: 100 }
  var boat = loaded(barge, [
    object(:books, 300, spot(700, 100)),
    object(:battery, 300, spot(800, 100)),
    mast,
  ])
  boat.set_roof(Roof { at: spot(700, 0), length: 400, width: 300, height: 210, weight: 1 })
  at = suggested(boat).objects[1].at
  expect (at.along - 300).abs() >= 75 or (at.across + 100).abs() >= 65
}

test "a battery in the hold stays at its height, and can go under a bench" {
  boat = loaded(barge, [
    object(:books, 300, spot(700, 100)),
    object(:battery, 300, spot(800, 100), -60),
    object(:bench, 1, spot(300, -100)),
  ])

  // Going on to 300 would gain less than a millimetre.
  expect suggested(boat).objects[1] == object(:battery, 300, spot(310, -100), -60)
}

test "batteries that make the boat unstable come down to the deck" {
  narrow = Hull { ..barge, beam: 180, weight: 3000 }
  boat = loaded(narrow, List.filled(4, object(:battery, 300, spot(500, 0), 300)))
  expect judge(boat) == :warning(:unstable, :lessons)
  expect suggested(boat).objects.all(each => each.height == 15)
}

test "a lean that takes several moves to cure is cured" {
  boat = loaded(barge, List.filled(8, object(:battery, 400, spot(900, 130))))
  expect judge(boat) is :warning(_, _) and clearance(suggested(boat)) is some(mm) and mm >= 490
}

test "there's no suggestion when batteries can't help" {
  battery = object(:battery, 50, spot(500, 0))
  expect suggest(loaded(barge, [object(:books, 300, spot(0, 100))])) is none
  expect suggest(loaded(barge, [battery])) is none
  expect suggest(loaded(barge, [battery, object(:books, 20_000, spot(0, 0))])) is none
  expect suggest(loaded(barge, [battery, object(:books, 4000, spot(500, 150))])) is none
  expect suggest(loaded(barge, [Object { ..battery, at: spot(0, 0), width: 301 }])) is none
}

type Along = Int where 0 <= it <= 400
type Across = Int where -100 <= it <= 100
type Place = (Along, Across)

test "no free spot beats the one that's suggested for one battery" (crowd: Place, from: Place) {
  small = Hull { ..barge, length: 400, beam: 200, weight: 2000 }
  var boat = loaded(small, [object(:battery, 90, spot(from.0, from.1))], [pupil(spot(200, 0), 100)])
  boat.move(:pupil(0), :boarding, spot(crowd.0, crowd.1))
  best = judge(suggest(boat) else boat)
  for along in 40..=360 by 40 {
    for across in -80..=80 by 20 {
      is_taken =
        [(200, 0), crowd].any(((x, y)) => (x - along).abs() < 40 and (y - across).abs() < 30)
      boat.move(:object(0), :lessons, spot(along, across))
      expect is_taken or judge(boat) is :warning(_, _) or not judge(boat).is_better_than(best)
    }
  }
}
