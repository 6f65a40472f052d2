import ./example
import ./plan { Pupil }
import ./samples { barge, loaded, needing, object, pupil, spot }
import ./sketches { Sketch }

fn outcome(boat: Plan, needed_mm: NeededMm) -> (Bool, Size?) {
  found = run(needing(boat, needed_mm)) else panic("the test is on")
  expect found.needed_mm == needed_mm
  (found.passes, found.takes)
}

expect run(example.classroom()) is none

test "the example takes fewer pupils as more clearance is needed" {
  expect outcome(example.classroom(), 0) == (true, 44)
  expect outcome(example.classroom(), 450) == (true, 26)
  expect outcome(example.classroom(), 470) == (false, 22)
}

test "a clearance that's exactly what's needed passes" {
  boat = loaded(example.bare_boat().hull, [], [pupil(spot(600, 160), 300)])
  expect outcome(boat, 558) == (true, 1) and outcome(boat, 559) == (false, 0)
}

test "she takes no pupils if the empty boat fails, though the whole class passes" {
  ballast = object(:other, 2200, spot(1200, 0), 30)
  boat = loaded(example.bare_boat().hull, [ballast], List.filled(20, pupil(spot(0, 0))))
  expect outcome(boat, 300) == (true, 0)
}

test "with no pupils there's no count, whether she passes or not" {
  expect outcome(Plan.new(barge), 600) == (true, none)
  expect outcome(Plan.new(barge), 601) == (false, none)
}

test "the count stops at 500, and the whole class is judged however large it is" {
  // Each kilogram sinks it by a millimetre, and it's so narrow that a rush moves nobody.
  hull = Hull { length: 500, beam: 20, depth: 1000, weight: 5000, centre_height: 1 }
  boat = loaded(hull, [], List.filled(600, pupil(spot(250, 0), 1, 1)))
  expect outcome(boat, 4400) == (true, 500) and outcome(boat, 4401) == (false, 500)
  expect outcome(boat, 4500) == (false, 500) and outcome(boat, 4501) == (false, 499)
}

// The count as the builder would make it: add the next pupil to the plan, and look at the
// clearance.
fn count_slowly(boat: Plan, needed_mm: NeededMm) -> Size {
  var class = needing(loaded(boat.hull, boat.objects), needed_mm), taken: Size = 0
  if boat.roof is some(roof) { class.set_roof(roof) }
  var waiting = List<Pupil>()
  while verdict.judge(class) is :clear(clearance) and clearance.millimetres >= needed_mm {
    taken = class.pupils.size
    if taken == 500 { break }
    if waiting.is_empty() { waiting = boat.pupils }
    class.add_pupil(waiting.remove(0))
  }

  taken
}

type Needed = Int where 0 <= it <= 600

test "the count is the one that adding pupils one at a time would give" (
  sketch: Sketch,
  needed: Needed,
) {
  boat = sketch.boat()
  if boat.pupils.is_empty() { return }
  expect outcome(boat, needed).1 == count_slowly(boat, needed)
}
