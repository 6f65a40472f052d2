import ./samples { barge }

// A weight whose centre is this many millimetres from the middle of the bottom.
fn load_at(weight: Int, forward: Int, starboard: Int, up: Int) -> Totals {
  Totals { weight, forward: weight * forward, starboard: weight * starboard, up: weight * up }
}

test "the figures match the textbook method, worked by hand" {
  // T = 0.25 m, so GM is 0.125 + 3 − 0.625 = 2.5 m across, and 32.833 m along.
  load = load_at(7500, -197, 100, 625)
  figures = Figures { draught: 250 * nm_per_mm, heel: 40_000, trim: -6000 }
  expect estimate(barge, load) == :floats(figures) and least_gm(barge, load) == 2500
  expect figures.lowest_corner() == :starboard_stern
  expect figures.freeboard(barge, :starboard_stern) == (800 - 250 - 60 - 30) * nm_per_mm
}

expect max_slope == (F64(max_degrees).to_radians().tan() * 1e6).floor().to_int()

test "each warning starts at its limit" {
  expect estimate(barge, load_at(23_999, 0, 0, 400)) is :floats(_)
  expect estimate(barge, load_at(24_000, 0, 0, 400)) == :warning(:sinks)

  // The metacentre is 3.125 m up. A boat that's perfectly balanced there is still unstable.
  expect estimate(barge, load_at(7500, 0, 0, 3124)) is :floats(_)
  expect estimate(barge, load_at(7500, 0, 0, 3125)) == :warning(:unstable)

  // 7° is 307 mm off centre.
  expect estimate(barge, load_at(7500, 0, -306, 625)) is :floats(_)
  expect estimate(barge, load_at(7500, 0, -307, 625)) == :warning(:too_steep)

  // At T = 0.75 m and GM = 1 m, a slope of 1 in 30 uses up the 50 mm that are left.
  expect estimate(barge, load_at(22_500, 0, 33, 375)) is :floats(_)
  expect estimate(barge, load_at(22_500, 0, 34, 375)) == :warning(:deck_awash)

  // A trim of 1 in 20 lifts the stern by the whole draught.
  expect estimate(barge, load_at(7500, 1641, 0, 625)) is :floats(_)
  expect estimate(barge, load_at(7500, 1642, 0, 625)) == :warning(:bottom_lifts)
}

test "heel and trim count together toward the small-angle limit" {
  square = Hull { ..barge, length: 300, depth: 200 }  // At 9 t, T is 1 m and GM is 1 m.
  expect estimate(square, load_at(9000, 0, 100, 250)) is :floats(_)
  expect estimate(square, load_at(9000, 100, 100, 250)) == :warning(:too_steep)
}

test "a hull that's wider than it's long can be unstable end over end" {
  sideways = Hull { ..barge, length: 300, beam: 1000 }
  expect estimate(sideways, load_at(7500, 0, 0, 3125)) == :warning(:unstable)
}

test "the largest and smallest hulls don't overflow" {
  (length, beam, depth) = (each(1, 10_000), each(1, 10_000), each(1, 10_000))
  hull = Hull { ..barge, length, beam, depth }
  weight = max(length * beam * depth / 1000 - 1, 1)
  up = each(0, 200_000)

  // With all its weight at a corner, only a thin spar that's weighted at the bottom stays upright.
  is_spar = (length, beam, depth, up) == (1, 1, 10_000, 0)
  expect (estimate(hull, load_at(weight, 5 * length, 5 * beam, up)) is :floats(_)) == is_spar
}

// Finds the lowest corner's clearance in metres, with no metacentre and no small angles. It cuts
// the water that's displaced into columns, and tips the box until their centre is straight below
// the centre of weight.
fn settled_clearance(hull: Hull, load: Totals) -> F64 {
  cuts = 40
  (length, beam, weight) = (F64(hull.length) / 100.0, F64(hull.beam) / 100.0, F64(load.weight))
  draught = weight / 1000.0 / length / beam
  (weight_x, weight_y) =
    (F64(load.forward) / weight / 1000.0, F64(load.starboard) / weight / 1000.0)
  weight_z = F64(load.up) / weight / 1000.0
  var heel = 0.0, trim = 0.0
  for _ in 0..60 {
    var volume = 0.0, x_sum = 0.0, y_sum = 0.0, z_sum = 0.0
    for i in 0..cuts {
      for j in 0..cuts {
        x = ((F64(i) + 0.5) / F64(cuts) - 0.5) * length
        y = ((F64(j) + 0.5) / F64(cuts) - 0.5) * beam
        column = max(draught + trim * x + heel * y, 0.0)
        volume += column
        x_sum += column * x
        y_sum += column * y
        z_sum += column * column / 2.0
      }
    }

    lever = weight_z - z_sum / volume
    trim += (weight_x + trim * lever - x_sum / volume) * 10.0 * draught / (length * length)
    heel += (weight_y + heel * lever - y_sum / volume) * 10.0 * draught / (beam * beam)
  }

  F64(hull.depth) / 100.0 - draught - heel.abs() * beam / 2.0 - trim.abs() * length / 2.0
}

test "the clearance is within 5 mm below that of a box that's left to settle, and never above it" {
  hull = each(barge, Hull { ..barge, length: 1501, beam: 333, depth: 110 })
  load = load_at(each(9000, 12_000), each(-400, 0, 90), each(-120, 0, 50), each(300, 1000))
  :floats(figures) = estimate(hull, load) else panic("these loads all float")
  clearance = F64(figures.clearance_nm(hull)) / 1e9

  // The columns' own error is up to 0.2 mm.
  expect -0.0002 < settled_clearance(hull, load) - clearance < 0.005
}
