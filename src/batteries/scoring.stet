// How well the boat would sit with one battery somewhere else.
part of batteries

// From the worst to the best. Unlike a verdict, it tells two leans apart when both have a warning,
// so that the search can work its way out of one.
type Score =
  | sinks_or_unstable
  // Any other warning, with how far the lean takes the lowest corner down.
  | leans(dip_mm: i128)
  | clear(clearance_mm: Int)

fn Score.is_better_than(self, other: Score) -> Bool {
  match (self, other) {
    (:clear(ours), :clear(theirs)) => ours > theirs
    (:leans(ours), :leans(theirs)) => ours < theirs
    (:sinks_or_unstable, _) | (:leans(_), :clear(_)) => false
    (:clear(_), _) | (:leans(_), :sinks_or_unstable) => true
  }
}

// Whether there's no warning, and at least this much clearance.
fn Score.keeps(self, mm: Int) -> Bool { self is :clear(clearance_mm) and clearance_mm >= mm }

// The score of the worst scene.
fn score_after_move(hull: Hull, loads: [Totals], battery: Object, to: Spot, height: Int) -> Score {
  var worst = score_of(hull, load_after_move(hull, loads[0], battery, to, height))
  for before in loads[1..] {
    score = score_of(hull, load_after_move(hull, before, battery, to, height))
    if worst.is_better_than(score) { worst = score }
  }

  worst
}

fn load_after_move(hull: Hull, before: Totals, battery: Object, to: Spot, height: Int) -> Totals {
  var load = before
  load.add(hull, -battery.weight, battery.at, battery.height)
  load.add(hull, battery.weight, to, height)
  load
}

fn score_of(hull: Hull, load: Totals) -> Score {
  if stability.estimate(hull, load) is :floats(figures) {
    return :clear(figures.freeboard(hull, figures.lowest_corner()) / nm_per_mm)
  }

  tilt = stability.tilt(hull, load) else return :sinks_or_unstable
  dip = tilt.heel.abs() * 5 * hull.beam + tilt.trim.abs() * 5 * hull.length
  :leans(dip / nm_per_mm)
}
