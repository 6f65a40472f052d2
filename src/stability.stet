// Estimates how a loaded box sits in still fresh water, by the small-angle (metacentric) method:
//
//     draught   T  = weight / (density × length × beam)
//     stiffness GM = T / 2 + span² / (12 T) − height of the centre of weight
//     slope        = offset of the centre of weight / GM
//
// The span is the beam for heel, and the length for trim. It's all done in whole numbers, and each
// division rounds toward the worse answer.
import ./plan { Hull, Length }
import ./weights { Totals }

pub const nm_per_mm = 1_000_000
const nm_per_cm = 10_000_000

// A slope is the tangent of an angle, in millionths.
pub const slope_scale = 1_000_000
pub const max_degrees = 7
const max_slope = 122_784

// From the most serious to the least.
pub type Warning = sinks | unstable | too_steep | deck_awash | bottom_lifts

pub table Corner  | forward: Int | starboard: Int | title: Str {
  port_bow        | 1            | -1             | "port bow"
  starboard_bow   | 1            | 1              | "starboard bow"
  port_stern      | -1           | -1             | "port stern"
  starboard_stern | -1           | 1              | "starboard stern"
}

// `draught` is at the middle, in nanometres. `heel` is a slope down to starboard, and `trim` a
// slope down to the bow.
pub data Figures { draught: Int, heel: Int, trim: Int }

pub type Estimate = floats(Figures) | warning(Warning)

// The method's raw slopes, which may be far beyond the angles where it holds.
pub data Tilt { heel: i128, trim: i128 }

pub fn estimate(hull: Hull, load: Totals) -> Estimate {
  require load.weight > 0

  // No hull and no load is too large for the arithmetic.
  claim never panics

  // There are figures only if the boat floats and is stable both ways.
  claim (result is :warning(:sinks)) == (1000 * load.weight >= area_of(hull) * hull.depth)
  claim if result is not :warning(:sinks) {
    (result is :warning(:unstable)) == not is_stable(hull, load)
  }

  // They're the method's own, and are within the angles where it holds.
  claim if result is :floats(figures) {
    is_by_method(hull, load, figures) and is_in_range(hull, figures)
  }

  // Any other warning is for the first limit that the method's figures break.
  claim every figures: Figures {
    if result is :warning(:too_steep | :deck_awash | :bottom_lifts)
        and is_by_method(hull, load, figures) {
      (result is :warning(:too_steep)) == is_steep(figures)
        and (result is :warning(:deck_awash))
          == (not is_steep(figures) and not is_dry(hull, figures))
    }
  }

  // Figures that meet all of that are never withheld.
  claim every figures: Figures {
    if result is :warning(:too_steep | :deck_awash | :bottom_lifts)
        and is_by_method(hull, load, figures) {
      not is_in_range(hull, figures)
    }
  }

  if sinks(hull, load) { return :warning(:sinks) }
  Tilt { heel, trim } = tilt(hull, load) else return :warning(:unstable)
  prove every figures: Figures {
    if is_by_method(hull, load, figures) { figures.heel == heel and figures.trim == trim }
  } by {
    slope_is_unique(figures.heel, heel, hull, load.starboard, exact_gm(hull, load, hull.beam))
    slope_is_unique(figures.trim, trim, hull, load.forward, exact_gm(hull, load, hull.length))
  }

  proof steep_one_way_is_steep(heel, trim)
  if heel.abs() > max_slope or trim.abs() > max_slope { return :warning(:too_steep) }
  prove -max_slope <= heel <= max_slope and -max_slope <= trim <= max_slope
  if heel * heel + trim * trim > max_slope * max_slope { return :warning(:too_steep) }

  displaced = i128(load.weight) * 1000 * nm_per_cm
  draught = Int(ceil_div(displaced, hull.length * hull.beam))
  figures = Figures { draught, heel: Int(heel), trim: Int(trim) }
  prove every other: Figures {
    if is_by_method(hull, load, other) { other == figures }
  }

  clearance = figures.clearance_nm(hull)
  if clearance <= 0 { return :warning(:deck_awash) }

  // The opposite corner rises by as much as the lowest one dips. Once it's out of the water, the
  // hull is less stiff than the method supposes.
  dip = hull.depth * nm_per_cm - draught - clearance

  // That corner is the highest, so if its bottom is wet then every corner's is.
  prove height_of(hull, figures, opposite(figures.lowest_corner()))
    == hull.depth * nm_per_cm - draught + dip
  if dip >= draught { return :warning(:bottom_lifts) }
  :floats(figures)
}

// A kilogram of fresh water takes 1,000 cm³.
fn sinks(hull: Hull, load: Totals) -> Bool {
  claim result or load.weight < 1_000_000_000

  i128(load.weight) * 1000 >= hull.length * hull.beam * hull.depth
}

// Returns none if the boat sinks or is unstable.
pub fn tilt(hull: Hull, load: Totals) -> Tilt? {
  require load.weight > 0

  if sinks(hull, load) { return none }
  across = stiffness(hull, load, hull.beam)
  along = stiffness(hull, load, hull.length)
  if across <= 0 or along <= 0 { return none }
  Tilt { heel: slope(hull, load.starboard, across), trim: slope(hull, load.forward, along) }
}

// GM in millimetres, times 1,200 × area × weight, which clears its fractions.
fn stiffness(hull: Hull, load: Totals, span: Length) -> i128 {
  require 0 < load.weight <= 1_000_000_000  // Any more would sink the largest hull.

  area = i128(hull.length * hull.beam)
  weight = i128(load.weight)
  6_000_000 * weight * weight + area * area * span * span - 1200 * area * load.up
}

// Rounds away from level.
fn slope(hull: Hull, moment: Int, scaled_gm: i128) -> i128 {
  require scaled_gm > 0
  claim is_slope(result, hull, moment, scaled_gm)

  turning = i128(moment).abs() * 1200 * slope_scale * (hull.length * hull.beam)
  steepness = ceil_div(turning, scaled_gm)
  if moment < 0 { -steepness } else { steepness }
}

fn ceil_div(dividend: i128, divisor: i128) -> i128 {
  require divisor > 0

  dividend.div_round(divisor, :ceiling) else never
}

// The lesser of the two metacentric heights, in millimetres, for a boat that floats.
pub fn least_gm(hull: Hull, load: Totals) -> Int {
  require load.weight > 0

  // It's rounded down, so the boat never looks stiffer than it is.
  claim every millimetres: Int {
    has_gm_of(hull, load, millimetres) == (millimetres <= result)
  }

  scale = i128(1200 * hull.length * hull.beam) * load.weight
  least = stiffness(hull, load, min(hull.beam, hull.length))
  prove least == exact_gm(hull, load, min(hull.beam, hull.length))
  proof shorter_span_is_less_stiff(
    hull,
    load,
    min(hull.beam, hull.length),
    max(hull.beam, hull.length),
  )
  Int(least.floor_div(scale))
}

// The lowest corner's freeboard, rounded down.
pub fn Figures.clearance_mm(self, hull: Hull) -> Int { @clearance_nm(hull).floor_div(nm_per_mm) }

fn Figures.clearance_nm(self, hull: Hull) -> Int { @freeboard(hull, @lowest_corner()) }

// How far a corner of the deck is above the water, in nanometres, measured up the hull's side.
fn Figures.freeboard(self, hull: Hull, corner: Corner) -> Int {
  claim result == height_of(hull, self, corner)

  // Millionths times millimetres are nanometres, and 5 × a span is half of it in millimetres.
  hull.depth * nm_per_cm
    - @draught
    - corner.starboard * @heel * 5 * hull.beam
    - corner.forward * @trim * 5 * hull.length
}

// If two are level, this is the one at the bow, or to port.
pub fn Figures.lowest_corner(self) -> Corner {
  match (@trim >= 0, @heel > 0) {
    (true, false) => :port_bow
    (true, true) => :starboard_bow
    (false, false) => :port_stern
    (false, true) => :starboard_stern
  }
}

// The rest is the method as the claims state it, in exact arithmetic.

spec fn area_of(hull: Hull) -> Int { hull.length * hull.beam }

// KB + BM − KG in millimetres, times 1,200 × area × weight.
spec fn exact_gm(hull: Hull, load: Totals, span: Int) -> Int {
  kb = 6_000_000 * load.weight * load.weight
  bm = area_of(hull) * area_of(hull) * span * span
  kg = 1200 * area_of(hull) * load.up
  kb + bm - kg
}

spec fn gm_scale(hull: Hull, load: Totals) -> Int { 1200 * area_of(hull) * load.weight }

// GM is at least this, both across the boat and along it.
pub spec fn has_gm_of(hull: Hull, load: Totals, millimetres: Int) -> Bool {
  least = millimetres * gm_scale(hull, load)
  exact_gm(hull, load, hull.beam) >= least and exact_gm(hull, load, hull.length) >= least
}

spec fn is_stable(hull: Hull, load: Totals) -> Bool {
  exact_gm(hull, load, hull.beam) > 0 and exact_gm(hull, load, hull.length) > 0
}

// Each figure is rounded toward the worse answer, by less than one unit.
spec fn is_by_method(hull: Hull, load: Totals, figures: Figures) -> Bool {
  is_rounded_up(figures.draught, 10_000_000_000 * load.weight, area_of(hull))
    and is_slope(figures.heel, hull, load.starboard, exact_gm(hull, load, hull.beam))
    and is_slope(figures.trim, hull, load.forward, exact_gm(hull, load, hull.length))
}

// The lean is within 7°, with all of the deck above the water and all of the bottom below it.
spec fn is_in_range(hull: Hull, figures: Figures) -> Bool {
  figures.heel * figures.heel + figures.trim * figures.trim <= 122_784 * 122_784
    and every corner: Corner {
      0 < height_of(hull, figures, corner) < hull.depth * 10_000_000
    }
}

spec fn is_steep(figures: Figures) -> Bool {
  figures.heel * figures.heel + figures.trim * figures.trim > 122_784 * 122_784
}

spec fn is_dry(hull: Hull, figures: Figures) -> Bool {
  every corner: Corner { height_of(hull, figures, corner) > 0 }
}

spec fn is_rounded_up(quotient: Int, dividend: Int, divisor: Int) -> Bool {
  (quotient - 1) * divisor < dividend <= quotient * divisor
}

// The boat leans toward the weight, by its offset over GM.
spec fn is_slope(value: Int, hull: Hull, moment: Int, scaled_gm: Int) -> Bool {
  if moment < 0 {
    is_rounded_up(-value, -moment * 1_200_000_000 * area_of(hull), scaled_gm)
  } else {
    is_rounded_up(value, moment * 1_200_000_000 * area_of(hull), scaled_gm)
  }
}

proof fn slope_is_unique(a: Int, b: Int, hull: Hull, moment: Int, scaled_gm: Int) {
  require scaled_gm > 0
  claim if is_slope(a, hull, moment, scaled_gm) and is_slope(b, hull, moment, scaled_gm) { a == b }
}

proof fn shorter_span_is_less_stiff(hull: Hull, load: Totals, shorter: Int, longer: Int) {
  require 0 < shorter <= longer
  claim exact_gm(hull, load, shorter) <= exact_gm(hull, load, longer)
}

proof fn steep_one_way_is_steep(heel: Int, trim: Int) {
  claim if heel * heel + trim * trim <= 122_784 * 122_784 {
    -122_784 <= heel <= 122_784 and -122_784 <= trim <= 122_784
  }
}

spec fn opposite(corner: Corner) -> Corner {
  match corner {
    :port_bow => :starboard_stern
    :starboard_bow => :port_stern
    :port_stern => :starboard_bow
    :starboard_stern => :port_bow
  }
}

// A corner of the deck's height above the water, in nanometres.
pub spec fn height_of(hull: Hull, figures: Figures, corner: Corner) -> Int {
  level = hull.depth * 10_000_000 - figures.draught
  bow_dip = figures.trim * 5 * hull.length
  starboard_dip = figures.heel * 5 * hull.beam
  match corner {
    :port_bow => level - bow_dip + starboard_dip
    :starboard_bow => level - bow_dip - starboard_dip
    :port_stern => level + bow_dip + starboard_dip
    :starboard_stern => level + bow_dip - starboard_dip
  }
}

// What every claim means by keeping a clearance: there's no warning, and no corner is lower.
pub spec fn clears(hull: Hull, load: Totals, millimetres: Int) -> Bool {
  load.weight > 0
    and estimate(hull, load) is :floats(figures)
    and every corner: Corner { millimetres * 1_000_000 <= height_of(hull, figures, corner) }
}

// The same weight at the same height, and no further from the middle either way.
pub spec fn is_as_level(load: Totals, other: Totals) -> Bool {
  load.weight == other.weight
    and load.up == other.up
    and magnitude(load.forward) <= magnitude(other.forward)
    and magnitude(load.starboard) <= magnitude(other.starboard)
}

spec fn magnitude(value: Int) -> Int {
  if value < 0 { -value } else { value }
}

// Bringing the weight toward the middle never brings a warning, or lowers the lowest corner.
pub proof fn levelling_never_hurts(hull: Hull, load: Totals, levelled: Totals) {
  require load.weight > 0 and is_as_level(levelled, load)
  claim if estimate(hull, load) is :floats(before) {
    estimate(hull, levelled) is :floats(after)
      and height_of(hull, after, after.lowest_corner())
        >= height_of(hull, before, before.lowest_corner())
  }

  if estimate(hull, load) is :floats(before) {
    (across, along) = (exact_gm(hull, load, hull.beam), exact_gm(hull, load, hull.length))
    prove tilt(hull, levelled) is not none
    if tilt(hull, levelled) is some(lean) {
      less_moment_leans_less(
        hull, across, lean.heel, levelled.starboard, before.heel, load.starboard,
      )
      less_moment_leans_less(hull, along, lean.trim, levelled.forward, before.trim, load.forward)
      after = Figures { draught: before.draught, heel: Int(lean.heel), trim: Int(lean.trim) }
      less_lean_is_in_range(hull, before, after)
    }
  }
}

proof fn less_moment_leans_less(
  hull: Hull,
  scaled_gm: Int,
  less: Int,
  less_moment: Int,
  more: Int,
  more_moment: Int,
) {
  require scaled_gm > 0 and magnitude(less_moment) <= magnitude(more_moment)
  require is_slope(less, hull, less_moment, scaled_gm)
    and is_slope(more, hull, more_moment, scaled_gm)
  claim magnitude(less) <= magnitude(more)
}

proof fn less_lean_is_in_range(hull: Hull, before: Figures, after: Figures) {
  require is_in_range(hull, before) and after.draught == before.draught
  require magnitude(after.heel) <= magnitude(before.heel)
    and magnitude(after.trim) <= magnitude(before.trim)
  claim is_in_range(hull, after)
  claim height_of(hull, after, after.lowest_corner())
    >= height_of(hull, before, before.lowest_corner())

  // The lean is no steeper, and neither edge dips further.
  prove after.heel * after.heel <= before.heel * before.heel
  prove after.trim * after.trim <= before.trim * before.trim
  prove magnitude(after.heel) * hull.beam <= magnitude(before.heel) * hull.beam
  prove magnitude(after.trim) * hull.length <= magnitude(before.trim) * hull.length
}
