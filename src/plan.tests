import ./samples { barge, loaded, object, pupil, spot }
import ./scenes

test "things can go right up to the edge of the deck, and no further" {
  var boat = loaded(barge, [object(:bench, 20, spot(1000, 150), -80)], [pupil(spot(0, -150))])
  outside = each(spot(1001, 0), spot(-1, 0), spot(500, 151), spot(500, -151))
  expect boat.add_object(object(:bench, 20, outside)) fails :off_deck(:object(1))
  expect boat.move(:pupil(0), each(Situation.all), outside) fails :off_deck(:pupil(0))
  expect boat.add_object(object(:books, 20, spot(0, 0), -81)) fails :below_bottom(:object(1))
  expect boat.objects.size == 1 and boat.pupils == [pupil(spot(0, -150))]
}

test "a smaller hull is refused if it would leave anything behind" {
  var boat = loaded(barge, [object(:battery, 45, spot(100, 0), -60)], [pupil(spot(100, 0))])
  boat.move(:pupil(0), :dismissal, spot(100, 150))
  boat.set_roof(Roof { at: spot(500, 0), length: 800, width: 300, height: 200, weight: 300 })
  expect boat.set_hull(Hull { ..barge, beam: 299 }) fails :off_deck(:pupil(0))
  expect boat.set_hull(Hull { ..barge, depth: 59 }) fails :below_bottom(:object(0))
  expect boat.set_hull(Hull { ..barge, length: 499 }) fails :roof_off_deck
  boat.set_hull(Hull { ..barge, length: 500, depth: 60 })
  expect boat.hull.length == 500
}

test "a pupil moves in one situation, and an object in all of them" {
  var boat = loaded(barge, [object(:bench, 20, spot(0, 0))], [pupil(spot(0, 0))])
  (moved_in, seen_in) = (each(Situation.all), each(Situation.all))
  boat.move(:pupil(0), moved_in, spot(5, 5))
  boat.move(:object(0), moved_in, spot(7, 7))
  expect scenes.marked(seen_in).spot_of(boat, :object(0)) == spot(7, 7)
  expect scenes.marked(seen_in).spot_of(boat, :pupil(0))
    == if seen_in == moved_in { spot(5, 5) } else { spot(0, 0) }
}

test "removing a thing keeps the others, in their order" {
  objects = [1, 2, 3, 4].map(weight => object(:books, weight, spot(0, 0)))
  pupils = [1, 2, 3, 4].map(weight => pupil(spot(0, 0), weight))
  var boat = loaded(barge, objects, pupils)
  boat.remove(:object(1))
  boat.remove(:pupil(0))
  expect boat == loaded(barge, [objects[0], objects[2], objects[3]], pupils[1..])
}

expect is_name("পানির ট্যাংক")
  and not is_name(" ")
  and not is_name("a\nb")
  and not is_name("\x1b[2J")

test "a thing is sheltered in the hold, or below the roof and wholly within its outline" {
  var boat = Plan.new(barge)
  expect boat.shelters(object(:battery, 1, spot(0, 0), -1))
  expect not boat.shelters(object(:battery, 1, spot(500, 0), 0))

  boat.set_roof(Roof {
    at: spot(500, 20),
    length: each(400, 401),
    width: 200,
    height: 210,
    weight: 1,
  })

  for (along, across, height) in [(325, -65, 0), (675, 105, 209), (0, 150, -1)] {
    expect boat.shelters(object(:battery, 1, spot(along, across), height))
  }

  for (along, across, height) in [
    (324, 0, 0),
    (676, 0, 15),
    (500, -66, 15),
    (500, 106, 15),
    (500, 0, 210),
  ] {
    expect not boat.shelters(object(:battery, 1, spot(along, across), height))
  }
}
