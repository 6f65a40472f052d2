// The one answer for the whole plan: a clearance, or a warning in its place.
import ./plan { Plan, Pupil }
import ./scenes { Scene, is_tested }
import ./stability { Corner, Estimate, Warning }
import ./weights

pub data Clearance { millimetres: Int, corner: Corner, scene: Scene }
pub type Verdict = clear(Clearance) | warning(Warning, Scene)

pub fn estimate_in(boat: Plan, scene: Scene) -> Estimate {
  stability.estimate(boat.hull, weights.totals(boat, scene))
}

// If two scenes are as bad as each other, this names the earlier one.
pub fn judge(boat: Plan) -> Verdict {
  claim is_borne_out(boat, result) and is_tested(boat, result.scene())
  claim if result is :clear(clearance) { clearance.millimetres >= 0 }

  // A clearance means that no scene has a warning, and that no corner is ever lower.
  claim if result is :clear(clearance) {
    every scene: Scene, mm: Int {
      if is_tested(boat, scene) and mm <= clearance.millimetres {
        clears_in(boat, boat.pupils, scene, mm)
      }
    }
  }

  // Of several warnings, it gives the most serious.
  claim if result is :warning(warning, _) {
    every scene: Scene {
      if is_tested(boat, scene) { has_nothing_worse(boat, scene, warning) }
    }
  }

  marked =
    worse(worse(judge_in(boat, :lessons), judge_in(boat, :boarding)), judge_in(boat, :dismissal))
  if boat.needed_mm is none { marked } else { worse(marked, judge_rushes(boat)) }
}

pub fn worst_rush(boat: Plan) -> Scene { judge_rushes(boat).scene() }

fn judge_rushes(boat: Plan) -> Verdict {
  lessons = worse(judge_in(boat, :lessons_to_port), judge_in(boat, :lessons_to_starboard))
  boarding = worse(judge_in(boat, :boarding_to_port), judge_in(boat, :boarding_to_starboard))
  dismissal = worse(judge_in(boat, :dismissal_to_port), judge_in(boat, :dismissal_to_starboard))
  worse(worse(lessons, boarding), dismissal)
}

fn judge_in(boat: Plan, scene: Scene) -> Verdict {
  claim is_borne_out(boat, result)
  claim if result is :clear(clearance) {
    every mm: Int {
      if mm <= clearance.millimetres { clears_in(boat, boat.pupils, scene, mm) }
    }
  }

  claim if result is :clear(clearance) { clearance.millimetres >= 0 }
  claim result.scene() == scene

  match estimate_in(boat, scene) {
    :warning(warning) => :warning(warning, scene)
    :floats(figures) => :clear(Clearance {
      millimetres: figures.clearance_mm(boat.hull),
      corner: figures.lowest_corner(),
      scene,
    })
  }
}

fn worse(first: Verdict, second: Verdict) -> Verdict {
  if first.is_better_than(second) { second } else { first }
}

pub fn Verdict.scene(self) -> Scene {
  match self {
    :clear(clearance) => clearance.scene
    :warning(_, scene) => scene
  }
}

// Whether there's no warning, and at least this much clearance.
pub fn Verdict.keeps(self, millimetres: Int) -> Bool {
  self is :clear(clearance) and clearance.millimetres >= millimetres
}

pub fn Verdict.is_better_than(self, other: Verdict) -> Bool {
  match (self, other) {
    (:clear(ours), :clear(theirs)) => ours.millimetres > theirs.millimetres
    (:clear(_), :warning(_, _)) => true
    (:warning(_, _), :clear(_)) => false
    (:warning(ours, _), :warning(theirs, _)) => Int(ours) > Int(theirs)
  }
}

// The claims don't use `estimate_in`, so that a slip there can't change them too.
spec fn estimate_for(boat: Plan, scene: Scene) -> Estimate {
  stability.estimate(boat.hull, weights.totals(boat, scene))
}

// A warning is one that its scene really has. The corner that a clearance names is less than a
// millimetre higher than it says.
spec fn is_borne_out(boat: Plan, answer: Verdict) -> Bool {
  match answer {
    :warning(warning, scene) => estimate_for(boat, scene) == :warning(warning)
    :clear(clearance) => estimate_for(boat, clearance.scene) is :floats(figures)
      and stability.height_of(boat.hull, figures, clearance.corner)
        < (clearance.millimetres + 1) * 1_000_000
  }
}

// `stability.clears`, for the boat's load in this scene with these pupils aboard. It describes the
// load and doesn't call `weights.totals`, since not every proof can suppose that the call returns.
pub spec fn clears_in(boat: Plan, pupils: [Pupil], scene: Scene, millimetres: Int) -> Bool {
  any load: weights.Totals {
    weights.adds_up(load, boat, pupils, scene) and stability.clears(boat.hull, load, millimetres)
  }
}

spec fn has_nothing_worse(boat: Plan, scene: Scene, warning: Warning) -> Bool {
  if estimate_for(boat, scene) is :warning(other) { gravity(other) <= gravity(warning) }
}

spec fn gravity(warning: Warning) -> Int {
  match warning {
    :sinks => 5
    :unstable => 4
    :too_steep => 3
    :deck_awash => 2
    :bottom_lifts => 1
  }
}

// Turning the test on never raises the clearance, or removes a warning.
pub proof fn testing_never_flatters(off: Plan, on: Plan, needed_mm: plan.NeededMm) {
  require off.needed_mm is none and plan.sets_needed(off, on, needed_mm)
  claim if judge(on) is :clear(after) {
    judge(off) is :clear(before) and after.millimetres <= before.millimetres
  }
}
