import ./plan { Roof }
import ./samples { barge, loaded, object, pupil, spot }

test "the totals match a sum done by hand" {
  var boat = loaded(barge, [object(:battery, 50, spot(100, -100), -60)], [pupil(spot(500, 0))])
  boat.set_roof(Roof { at: spot(600, 10), length: 800, width: 300, height: 200, weight: 300 })
  boat.move(:pupil(0), :boarding, spot(1000, 150))
  up = 6000 * 400 + 300 * 2800 + 50 * 200 + 30 * 1550
  seated = Totals { weight: 6380, forward: 300_000 - 200_000, starboard: 30_000 - 50_000, up }
  expect totals(boat, :lessons) == seated and totals(boat, :dismissal) == seated
  expect totals(boat, :boarding) == Totals { ..seated, forward: 250_000, starboard: 25_000 }
}

test "pupils on the same spot all count" {
  boat = loaded(barge, [], List.filled(40, pupil(spot(0, 0))))
  expect totals(boat, each(Scene.all)).weight == 6000 + 40 * 30
}
