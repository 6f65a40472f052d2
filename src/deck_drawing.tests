import ./plan { Object, Roof }
import ./samples { barge, loaded, object, pupil, spot }

test "things are drawn where they are, and pupils who share a cell are counted" {
  var boat = loaded(
    barge,
    [object(:battery, 50, spot(1000, 150)), object(:books, 50, spot(0, -150))],
    [pupil(spot(500, 0)), pupil(spot(500, 0)), pupil(spot(500, 0))],
  )
  boat.move(:pupil(0), :boarding, spot(800, -60))
  boat.set_roof(Roof { at: spot(200, 0), length: 200, width: 200, height: 200, weight: 100 })
  var frame = Frame.new((46, 7))
  draw(edit frame, boat, :boarding)
  expect frame.text().lines() == [
    "      ┌────────────── port ──────────────┐",
    "      │#                                 │",
    "      │    ......                o       │",
    "stern │    ......       2                │ bow",
    "      │    ......                        │",
    "      │                                 B│",
    "      └──────────── starboard ───────────┘",
  ]
}

test "an object's length is drawn along the boat, and a large crowd takes one cell" {
  bench = Object { ..object(:bench, 20, spot(200, 0)), length: 210, width: 30 }
  crowds = List.filled(9, pupil(spot(600, 0))) + List.filled(10, pupil(spot(800, 0)))
  var frame = Frame.new((46, 7))
  draw(edit frame, loaded(barge, [bench], crowds), :lessons)
  expect frame.text().lines()[3] == "stern │    =======         9     +       │ bow"
}
