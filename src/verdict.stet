// The one answer for the whole plan: a clearance, or a warning in its place.
import ./plan { Plan, Situation }
import ./stability { Corner, Estimate, Warning, nm_per_mm }
import ./weights

pub data Clearance { millimetres: Int, corner: Corner, situation: Situation }
pub type Verdict = clear(Clearance) | warning(Warning, Situation)

pub fn estimate_in(boat: Plan, situation: Situation) -> Estimate {
  stability.estimate(boat.hull, weights.totals(boat, situation))
}

// If two situations are as bad as each other, this names the earlier one.
pub fn judge(boat: Plan) -> Verdict {
  claim is_borne_out(boat, result)

  // A clearance means that no situation has a warning, and that no corner is ever lower.
  claim if result is :clear(clearance) {
    every situation: Situation { is_clear_by(boat, situation, clearance.millimetres) }
  }

  // Of several warnings, it gives the most serious.
  claim if result is :warning(warning, _) {
    every situation: Situation { has_nothing_worse(boat, situation, warning) }
  }

  worse(worse(judge_in(boat, :lessons), judge_in(boat, :boarding)), judge_in(boat, :dismissal))
}

fn judge_in(boat: Plan, situation: Situation) -> Verdict {
  claim is_borne_out(boat, result)
  claim if result is :clear(clearance) { is_clear_by(boat, situation, clearance.millimetres) }
  claim if result is :warning(_, named) { named == situation }

  match estimate_in(boat, situation) {
    :warning(warning) => :warning(warning, situation)
    :floats(figures) => {
      corner = figures.lowest_corner()
      millimetres = figures.freeboard(boat.hull, corner).floor_div(nm_per_mm)
      :clear(Clearance { millimetres, corner, situation })
    }
  }
}

fn worse(first: Verdict, second: Verdict) -> Verdict {
  if first.is_better_than(second) { second } else { first }
}

pub fn Verdict.is_better_than(self, other: Verdict) -> Bool {
  match (self, other) {
    (:clear(ours), :clear(theirs)) => ours.millimetres > theirs.millimetres
    (:clear(_), :warning(_, _)) => true
    (:warning(_, _), :clear(_)) => false
    (:warning(ours, _), :warning(theirs, _)) => Int(ours) > Int(theirs)
  }
}

// The claims don't use `estimate_in`, so that a slip there can't change them too.
spec fn estimate_for(boat: Plan, situation: Situation) -> Estimate {
  stability.estimate(boat.hull, weights.totals(boat, situation))
}

// A warning is one that its situation really has. The corner that a clearance names is less than a
// millimetre higher than it says.
spec fn is_borne_out(boat: Plan, answer: Verdict) -> Bool {
  match answer {
    :warning(warning, situation) => estimate_for(boat, situation) == :warning(warning)
    :clear(clearance) => estimate_for(boat, clearance.situation) is :floats(figures)
      and stability.height_of(boat.hull, figures, clearance.corner)
        < (clearance.millimetres + 1) * 1_000_000
  }
}

spec fn is_clear_by(boat: Plan, situation: Situation, millimetres: Int) -> Bool {
  estimate_for(boat, situation) is :floats(figures) and every corner: Corner {
    millimetres * 1_000_000 <= stability.height_of(boat.hull, figures, corner)
  }
}

spec fn has_nothing_worse(boat: Plan, situation: Situation, warning: Warning) -> Bool {
  if estimate_for(boat, situation) is :warning(other) { gravity(other) <= gravity(warning) }
}

spec fn gravity(warning: Warning) -> Int {
  match warning {
    :sinks => 5
    :unstable => 4
    :too_steep => 3
    :deck_awash => 2
    :bottom_lifts => 1
  }
}
