// Whether the boat keeps the clearance that the builder needs, and with how many pupils she would.
import ./plan { Hull, NeededMm, Plan, Pupil }
import ./scenes { Scene }
import ./stability
import ./verdict
import ./weights { Totals }

// The count stops here.
pub const max_class = 500

// `takes` is none if the plan has no pupil to form a class from.
pub data Outcome { needed_mm: NeededMm, passes: Bool, takes: Size? }

// Returns none while the test is off.
pub fn run(boat: Plan) -> Outcome? {
  claim (result is none) == (boat.needed_mm is none)
  claim if result is some(outcome) {
    boat.needed_mm == outcome.needed_mm
      and outcome.passes == is_safe(boat, outcome.needed_mm)
      and (outcome.takes is none) == (boat.pupils.size == 0)
  }

  claim if result is some(Outcome { needed_mm, takes: some(takes), .. }) {
    is_largest_class(boat, needed_mm, takes)
  }

  needed_mm = try boat.needed_mm
  answer = verdict.judge(boat)
  passes = answer.keeps(needed_mm)

  // If she fails, she does so in the scene that the verdict names.
  prove passes or not verdict.clears_in(boat, boat.pupils, answer.scene(), needed_mm)
  takes: Size? = if boat.pupils.is_empty() { none } else { largest_class(boat, needed_mm) }
  Outcome { needed_mm, passes, takes }
}

// A larger class can pass where a smaller one fails, as when pupils balance a weight at the bow. So
// this tries every size in turn. It's 0 if even the empty boat fails.
fn largest_class(boat: Plan, needed_mm: Int) -> Size {
  require boat.pupils.size > 0
  claim is_largest_class(boat, needed_mm, result)

  var failing: Size = max_class + 1
  for done, scene in Scene.all {
    invariant failing <= 501
    invariant every other: Scene, size: Int {
      if Int(other) < done and 0 <= size < failing { class_passes_in(boat, needed_mm, size, other) }
    }

    invariant failing == 501 or not class_passes(boat, needed_mm, failing)

    failing = min(failing, first_to_fail(boat, scene, needed_mm))
  }

  max(failing - 1, 0)
}

// The size of the smallest class that fails in this scene, or one more than `max_class`.
fn first_to_fail(boat: Plan, scene: Scene, needed_mm: Int) -> Size {
  require boat.pupils.size > 0
  claim result <= 501
  claim every size in 0..result { class_passes_in(boat, needed_mm, size, scene) }
  claim result == 501 or not class_passes_in(boat, needed_mm, result, scene)

  var load = weights.without_pupils(boat)
  for size in 0..max_class + 1 {
    invariant weights.adds_up(load, boat, first_pupils(boat, size), scene)
    invariant every smaller in 0..size { class_passes_in(boat, needed_mm, smaller, scene) }

    if not keeps_clearance(boat.hull, load, needed_mm) { return size }
    pupil = boat.pupils[size % boat.pupils.size]
    load.add(boat.hull, pupil.weight, scene.spot(boat.hull, pupil), pupil.height)
  }

  max_class + 1
}

fn keeps_clearance(hull: Hull, load: Totals, needed_mm: Int) -> Bool {
  stability.estimate(hull, load) is :floats(figures) and figures.clearance_mm(hull) >= needed_mm
}

// No situation and no rush has a warning, or a corner that's lower than this.
spec fn is_safe(boat: Plan, needed_mm: Int) -> Bool {
  every scene: Scene { verdict.clears_in(boat, boat.pupils, scene, needed_mm) }
}

// The plan's pupils in order, starting again from the first after the last.
spec fn first_pupils(boat: Plan, size: Int) -> [Pupil] {
  claim if boat.pupils.size > 0 { result.size == max(size, 0) }

  if size <= 0 or boat.pupils.size == 0 { return [] }
  first_pupils(boat, size - 1) + [boat.pupils[(size - 1) % boat.pupils.size]]
}

spec fn class_passes_in(boat: Plan, needed_mm: Int, size: Int, scene: Scene) -> Bool {
  verdict.clears_in(boat, first_pupils(boat, size), scene, needed_mm)
}

spec fn class_passes(boat: Plan, needed_mm: Int, size: Int) -> Bool {
  every scene: Scene { class_passes_in(boat, needed_mm, size, scene) }
}

// It passes along with every smaller class, and the next one fails. Or the empty boat fails.
spec fn is_largest_class(boat: Plan, needed_mm: Int, takes: Int) -> Bool {
  if class_passes(boat, needed_mm, 0) {
    (every size in 0..takes + 1 { class_passes(boat, needed_mm, size) })
      and (takes == 500 or (takes < 500 and not class_passes(boat, needed_mm, takes + 1)))
  } else {
    takes == 0
  }
}

// If I'm told that she takes some pupils, and I put that many aboard or fewer, she passes.
pub proof fn count_can_be_trusted(boat: Plan, class: Plan) {
  require plan.keeps_hull_and_roof(boat, class) and class.objects == boat.objects
  require class.pupils == first_pupils(boat, class.pupils.size)
  claim if run(boat) is some(Outcome { needed_mm, takes: some(takes), .. })
      and takes > 0
      and class.pupils.size <= takes {
    verdict.judge(class) is :clear(clearance) and clearance.millimetres >= needed_mm
  }

  if run(boat) is some(Outcome { needed_mm, takes: some(takes), .. })
      and takes > 0
      and class.pupils.size <= takes {
    scene = verdict.judge(class).scene()
    prove class_passes_in(boat, needed_mm, class.pupils.size, scene)
    load = weights.totals(class, scene)
    prove weights.adds_up(load, boat, first_pupils(boat, class.pupils.size), scene)
    prove load.weight > 0
    prove verdict.clears_in(class, class.pupils, scene, needed_mm)
  }
}
