import ./samples { barge, needing, pupil, spot }

test "a rush goes straight across from that situation's spot, to 0.20 m inside the edge" {
  child = Pupil { ..pupil(spot(100, 0)), boarding: spot(200, -140), dismissal: spot(300, 131) }
  expect Scene.all.map(scene => scene.spot(barge, child)) == [
    spot(100, 0),
    spot(200, -140),
    spot(300, 131),
    spot(100, -130),
    spot(100, 130),
    spot(200, -140),
    spot(200, 130),
    spot(300, -130),
    spot(300, 131),
  ]
}

test "half a centimetre is rounded outward, and a narrow deck uses its centreline" {
  (beam, across) = each((301, 131), (42, 1), (41, 1), (40, 0), (39, 0), (1, 0))
  (hull, child) = (Hull { ..barge, beam }, pupil(spot(5, 0)))
  expect Scene.lessons_to_starboard.spot(hull, child) == spot(5, across)
  expect Scene.lessons_to_port.spot(hull, child) == spot(5, -across)
}

test "on a narrow deck, a pupil runs as far as the centreline and never back to it" {
  (hull, child) = (Hull { ..barge, beam: 30 }, pupil(spot(5, 10)))
  expect Scene.lessons_to_port.spot(hull, child) == spot(5, 0)
  expect Scene.lessons_to_starboard.spot(hull, child) == spot(5, 10)
}

test "the rushes count only while the test is on" {
  expect tested(Plan.new(barge)) == [:lessons, :boarding, :dismissal]
  expect tested(needing(Plan.new(barge), 0)) == Scene.all
}
