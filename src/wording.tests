import ./example
import ./samples { barge, loaded, needing, object, pupil, spot }

expect spot_text(spot(1205, -40)) == "12.05 m from stern, 0.40 m to port"
expect spot_text(spot(0, 0)) == "0.00 m from stern, centre"

expect caution_text(:unmarked(2000, 1500))
  == "CAUTION: still on lesson spots: 2,000 pupils at boarding, 1,500 at dismissal"

test "a lean names its side, and is rounded up" {
  expect heel_text(40_000) == "2.30° to starboard" and heel_text(-1) == "0.01° to port"
  expect trim_text(-6000) == "0.35° stern down" and trim_text(6000) == "0.35° bow down"
  expect heel_text(0) == "level" and trim_text(0) == "level"
}

test "every lean that can be shown is rounded up, by less than a hundredth of a degree" {
  for slope in 1..=122_784 {
    shown = degrees(slope).trim_suffix("°").to_float() else panic("it's a number")
    expect (shown - 0.01).to_radians().tan() * 1e6 < F64(slope) <= shown.to_radians().tan() * 1e6
  }
}

test "a verdict is a clearance or a warning, and never both" {
  var boat = loaded(barge, [], [pupil(spot(500, 0), 1800)])
  expect verdict_text(verdict.judge(boat))
    == "Clearance 540 mm, at the port bow corner during lessons"
  boat.move(:pupil(0), :boarding, spot(500, 150))
  expect verdict_text(verdict.judge(boat))
    == "WARNING during boarding: leans over 7°, beyond small angles"
}

test "a rush is named by the situation that it starts from" {
  expect verdict_text(verdict.judge(needing(example.classroom(), 450)))
    == "Clearance 461 mm, at the starboard bow corner during a rush from boarding"
  expect verdict_text(:warning(:deck_awash, :dismissal_to_port))
    == "WARNING during a rush from dismissal: a corner of the deck goes under"
}

test "a suggestion lists each battery that moves, and says if it comes down" {
  (still, level) = (object(:battery, 50, spot(0, 0)), object(:battery, 50, spot(100, 0)))
  boat = loaded(barge, [still, level, object(:battery, 50, spot(200, 0), 220)])
  moved =
    loaded(barge, [still, object(:battery, 50, spot(300, -40)), object(:battery, 50, spot(200, 0))])
  expect moves_text(boat, moved) == [
    "battery (no. 2) to 3.00 m from stern, 0.40 m to port",
    "battery (no. 3) to 2.00 m from stern, centre, down to 0.15 m",
  ]
}

test "the rush test's line has each of its endings" {
  expect outcome_text(Outcome { needed_mm: 450, passes: true, takes: 26 })
    == "PASS: 450 mm needed. She takes up to 26 pupils."
  endings: List<(Size?, Text)> = [
    (none, "Add a pupil to see how many she takes."),
    (0, "She takes no pupils."),
    (1, "She takes up to 1 pupil."),
    (499, "She takes up to 499 pupils."),
    (500, "She takes 500 pupils or more."),
  ]
  for (takes, ending) in endings {
    expect outcome_text(Outcome { needed_mm: 10_000, passes: false, takes })
      == "FAIL: 10000 mm needed. {ending}"
  }
}
