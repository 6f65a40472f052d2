// Boats and loads that several files' tests use.
import ./plan { Hull, Kind, Length, NeededMm, Object, Offset, Plan, Pupil, Roof, Spot, Weight }

// 10 m by 3 m, so every 300 kg sinks it by a centimetre.
pub const barge = Hull { length: 1000, beam: 300, depth: 80, weight: 6000, centre_height: 40 }

// Its metacentre is 3.85 m up, so its GM is 100 mm.
pub const tender_barge = Hull { ..barge, centre_height: 375 }

pub const caution_line = "CAUTION: barely stable (GM under 150 mm). Lower the weights."

pub fn spot(along: Offset, across: Offset) -> Spot { Spot { along, across } }

pub fn object(kind: Kind, weight: Weight, at: Spot, height: Offset = 15) -> Object {
  Object { kind, name: kind.name, at, length: 50, width: 30, height, weight }
}

pub fn pupil(at: Spot, weight: Weight = 30, height: Length = 75) -> Pupil {
  Pupil { lessons: at, boarding: at, dismissal: at, height, weight }
}

// It weighs too little to matter.
pub fn light_roof(at: Spot, length: Length, width: Length, height: Length = 210) -> Roof {
  Roof { at, length, width, height, weight: 1 }
}

pub fn loaded(hull: Hull, objects: [Object], pupils: [Pupil] = []) -> Plan {
  var boat = Plan.new(hull)
  for each in objects { boat.add_object(each) }
  for each in pupils { boat.add_pupil(each) }
  boat
}

pub fn roofed(hull: Hull, roof: Roof, objects: [Object], pupils: [Pupil] = []) -> Plan {
  var boat = loaded(hull, objects, pupils)
  boat.set_roof(roof)
  boat
}

// The same boat, with the rush test on.
pub fn needing(take boat: Plan, millimetres: NeededMm) -> Plan {
  boat.set_needed(millimetres)
  boat
}

// The same boat, as if nobody had been marked for boarding or dismissal.
pub fn unmarked(take boat: Plan) -> Plan {
  for index in 0..boat.pupils.size {
    at = boat.pupils[index].lessons
    boat.set_pupil(index, Pupil { ..boat.pupils[index], boarding: at, dismissal: at })
  }

  boat
}
