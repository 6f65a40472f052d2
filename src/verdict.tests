import ./plan { Hull }
import ./samples { barge, loaded, object, pupil, spot }

test "the clearance is that of the worst situation, whichever it is" {
  // 7.5 t, with GM 2.5 m. Moving 1.5 t by half a metre heels it by 1 in 25, which is 60 mm.
  var boat = loaded(Hull { ..barge, centre_height: 50 }, [], [pupil(spot(500, 0), 1500, 32)])
  expect judge(boat)
    == :clear(Clearance { millimetres: 550, corner: :port_bow, situation: :lessons })

  situation = each(Situation.all)
  for other in Situation.all { boat.move(:pupil(0), other, spot(500, -20)) }
  boat.move(:pupil(0), situation, spot(500, 50))
  expect judge(boat) == :clear(Clearance { millimetres: 490, corner: :starboard_bow, situation })
}

test "a warning in any one situation replaces the clearance" {
  var boat = loaded(barge, [], [pupil(spot(500, 0), 1800)])
  situation = each(Situation.all)
  boat.move(:pupil(0), situation, spot(500, 150))
  expect judge(boat) == :warning(:too_steep, situation)
}

test "the most serious warning is the one that's given" {
  var boat = loaded(barge, [], [pupil(spot(500, 0), 1800)])
  boat.move(:pupil(0), :lessons, spot(1000, 60))
  expect judge(boat) == :warning(:bottom_lifts, :lessons)
  boat.move(:pupil(0), :dismissal, spot(500, 150))
  expect judge(boat) == :warning(:too_steep, :dismissal)
}

test "the largest hull has a clearance when it's nearly full" {
  hull = Hull { length: 10_000, beam: 10_000, depth: 10_000, weight: 1_000_000, centre_height: 1 }
  boat = loaded(hull, List.filled(949, object(:other, 1_000_000, spot(5000, 0), -10_000)))
  expect judge(boat)
    == :clear(Clearance { millimetres: 5000, corner: :port_bow, situation: :lessons })
}

type Along = Int where 0 <= it <= 1000
type Across = Int where -150 <= it <= 150
type Heavy = Int where 1 <= it <= 400

test "a mirror image of the boat has the same clearance" (loads: List<(Heavy, Along, Across)>) {
  boat = loaded(barge, loads.map(((weight, x, y)) => object(:other, weight, spot(x, y))))
  mirror = loaded(barge, loads.map(((weight, x, y)) => object(:other, weight, spot(1000 - x, -y))))
  expect not judge(boat).is_better_than(judge(mirror))
  expect not judge(mirror).is_better_than(judge(boat))
}
