// Whether the boat keeps the clearance that the builder needs, and with how many pupils she would.
import ./plan { Hull, NeededMm, Plan }
import ./scenes { Scene }
import ./stability { nm_per_mm }
import ./verdict
import ./weights { Totals }

// The count stops here.
pub const max_class = 500

// `takes` is none if the plan has no pupil to form a class from.
pub data Outcome { needed_mm: NeededMm, passes: Bool, takes: Size? }

// Returns none while the test is off.
pub fn run(boat: Plan) -> Outcome? {
  needed_mm = try boat.needed_mm
  passes = verdict.judge(boat) is :clear(clearance) and clearance.millimetres >= needed_mm
  takes: Size? = if boat.pupils.is_empty() { none } else { largest_class(boat, needed_mm) }
  Outcome { needed_mm, passes, takes }
}

// A larger class can pass where a smaller one fails, as when pupils balance a weight at the bow. So
// this tries every size in turn. It's 0 if even the empty boat fails.
fn largest_class(boat: Plan, needed_mm: Int) -> Size {
  require boat.pupils.size > 0

  var failing: Size = max_class + 1
  for scene in Scene.all {
    failing = min(failing, first_to_fail(boat, scene, needed_mm))
  }

  max(failing - 1, 0)
}

// The size of the smallest class that fails in this scene, or one more than `max_class`.
fn first_to_fail(boat: Plan, scene: Scene, needed_mm: Int) -> Size {
  require boat.pupils.size > 0

  var load = weights.without_pupils(boat)
  for size in 0..max_class + 1 {
    if not keeps_clearance(boat.hull, load, needed_mm) { return size }
    pupil = boat.pupils[size % boat.pupils.size]
    load.add(boat.hull, pupil.weight, scene.spot(boat.hull, pupil), pupil.height)
  }

  max_class + 1
}

fn keeps_clearance(hull: Hull, load: Totals, needed_mm: Int) -> Bool {
  stability.estimate(hull, load) is :floats(figures)
    and figures.freeboard(hull, figures.lowest_corner()) >= needed_mm * nm_per_mm
}
