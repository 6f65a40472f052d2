// The method that's printed on the plan, done in floating point and with none of the program's own
// sums. Lengths are in millimetres.
import ./plan { Plan, Situation, Spot }
import ./samples { caution_line }

pub data Working {
  weight: F64,
  forward: F64,
  starboard: F64,
  kg: F64,
  draught: F64,
  gm: F64,
  heel: F64,
  trim: F64,
  // The deck's height above the water, at its middle and at its lowest corner.
  reserve: F64,
  clearance: F64,
  // The bottom's depth below the water, at its highest corner.
  immersion: F64,
}

pub fn work_out(boat: Plan, situation: Situation) -> Working {
  hull = boat.hull
  (length, beam, depth) = (mm(hull.length), mm(hull.beam), mm(hull.depth))
  var loads: List<(Int, Spot, Int)> = []
  if boat.roof is some(roof) { loads.push((roof.weight, roof.at, roof.height)) }
  for object in boat.objects { loads.push((object.weight, object.at, object.height)) }
  for pupil in boat.pupils {
    at = [pupil.lessons, pupil.boarding, pupil.dismissal][Int(situation)]
    loads.push((pupil.weight, at, pupil.height))
  }

  var weight = F64(hull.weight), x = 0.0, y = 0.0, z = F64(hull.weight) * mm(hull.centre_height)
  for (kilograms, at, height) in loads {
    weight += F64(kilograms)
    x += F64(kilograms) * (mm(at.along) - length / 2.0)
    y += F64(kilograms) * mm(at.across)
    z += F64(kilograms) * (depth + mm(height))
  }

  (forward, starboard, kg) = (x / weight, y / weight, z / weight)
  draught = weight * 1e6 / (length * beam)
  gm_across = draught / 2.0 + beam * beam / (12.0 * draught) - kg
  gm_along = draught / 2.0 + length * length / (12.0 * draught) - kg
  (heel, trim) = (starboard / gm_across, forward / gm_along)
  dip = heel.abs() * beam / 2.0 + trim.abs() * length / 2.0
  Working {
    weight,
    forward,
    starboard,
    kg,
    draught,
    gm: min(gm_across, gm_along),
    heel,
    trim,
    clearance: depth - draught - dip,
    immersion: draught - dip,
    reserve: depth - draught,
  }
}

fn mm(centimetres: Int) -> F64 { 10.0 * F64(centimetres) }

// Each warning's words, from the most serious, with how far the boat is from earning it.
pub fn Working.margins(self) -> List<(Text, F64)> {
  lean = (@heel * @heel + @trim * @trim).sqrt()
  [
    ("too heavy to float", @reserve),
    ("unstable, and may capsize", @gm),
    ("leans over 7 deg, beyond small angles", 10_000.0 * (7.0.to_radians().tan() - lean)),
    ("a corner of the deck goes under", @clearance),
    ("the bottom lifts out, beyond small angles", @immersion),
  ]
}

// The program rounds each slope up to a millionth, which can move a corner of a 20 m hull by this.
pub const slack = 0.025

// Whether rounding could decide between two answers. stability.tests has the limits themselves.
pub fn Working.is_at_a_limit(self) -> Bool {
  (@gm - 150.0).abs() < slack or @margins().any(((_, margin)) => margin.abs() < slack)
}

pub fn Working.warning(self) -> Size? { @margins().find_where(((_, margin)) => margin < 0.0) }

// The boat after its pupils have run to starboard (1) or to port (-1), from each of their spots.
pub fn rushed(take boat: Plan, outward: Int) -> Plan {
  rail = max(F64(boat.hull.beam) / 2.0 - 20.0, 0.0).round().to_int() else panic("it's finite")
  for index in 0..boat.pupils.size {
    for situation in Situation.all {
      at = boat.pupils[index].spot(situation)
      if outward * at.across < rail {
        boat.move(:pupil(index), situation, Spot { ..at, across: outward * rail })
      }
    }
  }

  boat
}

// A situation or a rush: its title, what follows "during", and how the boat sits.
pub data Trial { title: Text, occasion: Text, working: Working }

// The three situations, and then the six rushes if the test is on.
pub fn trials(boat: Plan) -> List<Trial> {
  var found = Situation.all.map(situation => Trial {
    title: situation.title,
    occasion: situation.name,
    working: work_out(boat, situation),
  })

  if boat.needed_mm is none { return found }
  sides = [("port", rushed(boat, -1)), ("starboard", rushed(boat, 1))]
  for situation in Situation.all {
    for (side, after) in sides {
      found.push(Trial {
        title: "Rush to {side} from {situation.name}",
        occasion: "a rush from {situation.name}",
        working: work_out(after, situation),
      })
    }
  }

  found
}

// Whether the boat has no warning and the clearance that's needed, or none if rounding could
// decide.
pub fn passes(boat: Plan, needed_mm: Int) -> Bool? {
  workings = trials(boat).map(trial => trial.working)
  if workings.any(each => each.is_at_a_limit() or (each.clearance - F64(needed_mm)).abs() < slack) {
    return none
  }

  workings.all(each => each.warning() is none and each.clearance >= F64(needed_mm))
}

// The lines that belong under this boat's clearance.
pub fn cautions_due(boat: Plan) -> List<Text> {
  var lines = List<Text>(), boarding = 0, dismissal = 0
  if Situation.all.any(situation => work_out(boat, situation).gm < 150.0) {
    lines.push(caution_line)
  }

  for pupil in boat.pupils {
    if pupil.boarding == pupil.lessons { boarding += 1 }
    if pupil.dismissal == pupil.lessons { dismissal += 1 }
  }

  counts = match (boarding, dismissal) {
    (0, 0) => return lines
    (1, 0) => "1 pupil at boarding"
    (_, 0) => "{boarding} pupils at boarding"
    (0, 1) => "1 pupil at dismissal"
    (0, _) => "{dismissal} pupils at dismissal"
    (1, _) => "1 pupil at boarding, {dismissal} at dismissal"
    (_, _) => "{boarding} pupils at boarding, {dismissal} at dismissal"
  }

  lines + ["CAUTION: still on lesson spots: {counts}"]
}
