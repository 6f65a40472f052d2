import ./example
import ./plan { Hull, Situation }
import ./samples { barge, loaded, needing, object, pupil, spot }
import ./scenes { marked }

test "the clearance is that of the worst situation, whichever it is" {
  // 7.5 t, with GM 2.5 m. Moving 1.5 t by half a metre heels it by 1 in 25, which is 60 mm.
  var boat = loaded(Hull { ..barge, centre_height: 50 }, [], [pupil(spot(500, 0), 1500, 32)])
  expect judge(boat) == :clear(Clearance { millimetres: 550, corner: :port_bow, scene: :lessons })

  situation = each(Situation.all)
  for other in Situation.all { boat.move(:pupil(0), other, spot(500, -20)) }
  boat.move(:pupil(0), situation, spot(500, 50))
  expect judge(boat)
    == :clear(Clearance { millimetres: 490, corner: :starboard_bow, scene: marked(situation) })
}

test "a warning in any one situation replaces the clearance" {
  var boat = loaded(barge, [], [pupil(spot(500, 0), 1800)])
  situation = each(Situation.all)
  boat.move(:pupil(0), situation, spot(500, 150))
  expect judge(boat) == :warning(:too_steep, marked(situation))
}

test "the most serious warning is the one that's given" {
  var boat = loaded(barge, [], [pupil(spot(500, 0), 1800)])
  boat.move(:pupil(0), :lessons, spot(1000, 60))
  expect judge(boat) == :warning(:bottom_lifts, :lessons)
  boat.move(:pupil(0), :dismissal, spot(500, 150))
  expect judge(boat) == :warning(:too_steep, :dismissal)
}

test "the largest hull has a clearance when it's nearly full" {
  hull = Hull { length: 10_000, beam: 10_000, depth: 10_000, weight: 1_000_000, centre_height: 1 }
  boat = loaded(hull, List.filled(949, object(:other, 1_000_000, spot(5000, 0), -10_000)))
  expect judge(boat) == :clear(Clearance { millimetres: 5000, corner: :port_bow, scene: :lessons })
}

type Along = Int where 0 <= it <= 1000
type Across = Int where -150 <= it <= 150
type Heavy = Int where 1 <= it <= 400

test "a mirror image of the boat has the same clearance" (loads: List<(Heavy, Along, Across)>) {
  boat = loaded(barge, loads.map(((weight, x, y)) => object(:other, weight, spot(x, y))))
  mirror = loaded(barge, loads.map(((weight, x, y)) => object(:other, weight, spot(1000 - x, -y))))
  expect not judge(boat).is_better_than(judge(mirror))
  expect not judge(mirror).is_better_than(judge(boat))
}

test "with the test on, the clearance is the worst of all nine" {
  expect judge(example.classroom()) is :clear(Clearance { millimetres: 477, scene: :boarding, .. })
  expect judge(needing(example.classroom(), 450))
    == :clear(Clearance { millimetres: 461, corner: :starboard_bow, scene: :boarding_to_starboard })
}

test "each of the six rushes can be the worst" {
  scene = each(Scene.all[3..])
  across = if scene.rush == :port { -100 } else { 100 }
  var boat = loaded(barge, [object(:books, 100, spot(500, across))], [pupil(spot(500, 0), 200)])
  boat.move(:pupil(0), scene.situation, spot(900, 0))
  expect judge(needing(boat, 0)) is :clear(clearance) and clearance.scene == scene
}

test "on a tie a marked situation is named, and then the earliest rush" {
  var boat = needing(loaded(barge, [], [pupil(spot(500, 0), 200)]), 0)
  expect judge(boat).scene() == :lessons_to_port
  boat.move(:pupil(0), :boarding, spot(900, 0))
  boat.move(:pupil(0), :dismissal, spot(900, 0))
  expect judge(boat).scene() == :boarding_to_port
  boat.move(:pupil(0), :dismissal, spot(900, 130))
  expect judge(boat).scene() == :dismissal
}

test "a rush's warning replaces the clearance, or a less serious warning" {
  var boat = loaded(barge, [], [pupil(spot(500, 0), 1800)])
  expect judge(boat) is :clear(_)
  expect judge(needing(boat, 0)) == :warning(:too_steep, :lessons_to_port)
  boat.move(:pupil(0), :lessons, spot(1000, 60))
  expect judge(boat) == :warning(:bottom_lifts, :lessons)
  expect judge(needing(boat, 0)) == :warning(:too_steep, :lessons_to_port)
}
