import ./plan { Roof }
import ./samples { barge, loaded, needing, object, pupil, spot }

test "the picture dips on the side where the pupils are, and keeps its deck dry and its bottom wet" {
  (along, across) = (each(200, 800), each(-120, 120))
  boat = loaded(barge, [], [pupil(spot(along, across), each(100, 1000))])
  :floats(figures) = estimate_in(boat, :lessons) else panic("it floats")
  aspect = each(Aspect.all)
  view = Projection.new(Frame.new((40, 8)), boat, aspect, figures)
  half = aspect.span(barge) / 2.0
  is_loaded_on_right = if aspect is :side { along > 500 } else { across > 0 }
  expect (view.point(half, 0).y > view.point(-half, 0).y) == is_loaded_on_right

  edge = each(-1.0, 1.0) * half
  expect view.point(edge, 0).y < view.water_y < view.point(edge, -barge.depth).y < 32.0
}

test "a slight lean is magnified, and a large one isn't" {
  expect magnification(loaded(barge, [], [pupil(spot(500, 100), 100)])) == 4
  expect magnification(loaded(barge, [], [pupil(spot(500, 150), 1200)])) == 1
}

test "a rush's lean isn't magnified until its bottom is out of the water" {
  boat = loaded(barge, [], [pupil(spot(500, 0), 1200)])
  expect magnification(boat) == 4 and magnification(needing(boat, 0)) == 1
}

test "an object at the starboard bow is drawn on the right, and a roof at the port stern on the left" {
  var boat = loaded(barge, [object(:battery, 1, spot(900, 120), 100)])
  boat.set_roof(Roof { at: spot(200, -90), length: 200, width: 60, height: 200, weight: 1 })
  var frame = Frame.new((40, 12))
  draw(edit frame, boat, :lessons, each(Aspect.all))
  rows = frame.text().lines().map(line => line.trim_end().char_list()).filter(row => row.size > 0)
  expect rows.filter_map(row => row.find('B')) is [column] and column > 30
  expect rows[0].size < 20
}
