// How well the boat would sit with one battery somewhere else.
part of batteries

// From the worst to the best. Unlike a verdict, it tells two leans apart when both have a warning,
// so that the search can work its way out of one.
type Score =
  | sinks_or_unstable
  // Any other warning, with how far the lean takes the lowest corner down.
  | leans(dip_mm: i128)
  | clear(clearance_mm: Int)

fn Score.is_better_than(self, other: Score) -> Bool {
  match (self, other) {
    (:clear(ours), :clear(theirs)) => ours > theirs
    (:leans(ours), :leans(theirs)) => ours < theirs
    (:sinks_or_unstable, _) | (:leans(_), :clear(_)) => false
    (:clear(_), _) | (:leans(_), :sinks_or_unstable) => true
  }
}

// Whether there's no warning, and at least this much clearance.
fn Score.keeps(self, mm: Int) -> Bool { self is :clear(clearance_mm) and clearance_mm >= mm }

// Scores spots for one battery, without adding up the whole boat again for each.
type Scorer {
  hull: Hull,
  // One for each scene that counts, in any order, with the battery where it is now.
  loads: List<Totals>,
  battery: read Object,
  // The height that it would have after the move.
  height: Offset,
}

fn Scorer.new(boat: Plan, index: Size, height: Offset) -> Scorer {
  loads = scenes.tested(boat).map(scene => weights.totals(boat, scene))
  Scorer { hull: boat.hull, loads, battery: boat.objects[index], height }
}

fn Scorer.score_unmoved(self) -> Score { @worst(load => score_of(@hull, load)) }

fn Scorer.score_at(self, at: Spot) -> Score { @worst(load => @scene_score_at(load, at)) }

fn Scorer.worst(self, score_in: fn(Totals) -> Score) -> Score {
  var worst = score_in(@loads[0])  // The marked situations always count.
  for load in @loads[1..] {
    score = score_in(load)
    if worst.is_better_than(score) { worst = score }
  }

  worst
}

fn Scorer.scene_score_at(self, before: Totals, at: Spot) -> Score {
  score_of(@hull, @load_at(before, at))
}

fn Scorer.load_at(self, before: Totals, at: Spot) -> Totals {
  var load = before
  load.add(@hull, -@battery.weight, @battery.at, @battery.height)
  load.add(@hull, @battery.weight, at, @height)
  load
}

// This is quicker than `score_at`, since one scene is enough to rule a spot out. That scene is
// likely to rule out the next spot too, so it goes first.
fn Scorer.scores_below(edit self, at: Spot, bar: Score) -> Bool {
  worse = @loads.find_where(load => bar.is_better_than(@scene_score_at(load, at))) else return false
  @loads.swap(0, worse)
  true
}

fn score_of(hull: Hull, load: Totals) -> Score {
  if stability.estimate(hull, load) is :floats(figures) {
    return :clear(figures.clearance_mm(hull))
  }

  tilt = stability.tilt(hull, load) else return :sinks_or_unstable
  dip = tilt.heel.abs() * 5 * hull.beam + tilt.trim.abs() * 5 * hull.length
  :leans(dip / nm_per_mm)
}
