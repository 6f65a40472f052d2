// How well the boat would sit with one battery somewhere else.
part of batteries

// Higher is better. The first part is 0 if the boat sinks or is unstable, 1 for another warning and
// 2 for a clearance, and the second part measures progress within that.
type Score = (Int, i128)

// The score of the worst scene.
fn score_after_move(hull: Hull, loads: [Totals], battery: Object, to: Spot, height: Int) -> Score {
  loads.map(before => score_of(hull, load_after_move(hull, before, battery, to, height))).min()
    else panic("the marked situations always count")
}

fn load_after_move(hull: Hull, before: Totals, battery: Object, to: Spot, height: Int) -> Totals {
  var load = before
  load.add(hull, -battery.weight, battery.at, battery.height)
  load.add(hull, battery.weight, to, height)
  load
}

fn score_of(hull: Hull, load: Totals) -> Score {
  if stability.estimate(hull, load) is :floats(figures) {
    return (2, figures.freeboard(hull, figures.lowest_corner()) / nm_per_mm)
  }

  tilt = stability.tilt(hull, load) else return (0, 0)
  dip = tilt.heel.abs() * 5 * hull.beam + tilt.trim.abs() * 5 * hull.length
  (1, -dip / nm_per_mm)
}
