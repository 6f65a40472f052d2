import ./plan { Roof }
import ./samples { barge, loaded, object, pupil, spot }

test "things are drawn where they are, and pupils who share a cell are counted" {
  var boat = loaded(
    barge,
    [object(:battery, 50, spot(1000, 150)), object(:books, 50, spot(0, -150))],
    [pupil(spot(500, 0)), pupil(spot(500, 0)), pupil(spot(500, 0))],
  )
  boat.move(:pupil(0), :boarding, spot(800, -60))
  boat.set_roof(Roof { at: spot(200, 0), length: 200, width: 200, height: 200, weight: 100 })
  var frame = Frame.new((46, 7))
  draw(edit frame, boat, :boarding)
  expect frame.text().lines() == [
    "      ┌────────────── port ──────────────┐",
    "      │#                                 │",
    "      │    ......                o       │",
    "stern │    ......       2                │ bow",
    "      │    ......                        │",
    "      │                                 B│",
    "      └──────────── starboard ───────────┘",
  ]
}
