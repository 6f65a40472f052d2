// Boats and loads that several files' tests use.
import ./example
import ./plan { Hull, Kind, Length, NeededMm, Object, Offset, Plan, Pupil, Roof, Spot, Weight }

// 10 m by 3 m, so every 300 kg sinks it by a centimetre.
pub const barge = Hull { length: 1000, beam: 300, depth: 80, weight: 6000, centre_height: 40 }

// Its metacentre is 3.85 m up, so its GM is 100 mm.
pub const tender_barge = Hull { ..barge, centre_height: 375 }

// A new file's hull, 12 m by 3.2 m, and a roof over the middle third of it.
pub const bare_hull: Hull = example.bare_boat().hull
pub const short_roof = Roof { at: spot(600, 0), length: 400, width: 320, height: 210, weight: 350 }

pub const narrow_hull = Hull { length: 600, beam: 120, depth: 50, weight: 600, centre_height: 25 }

pub const caution_line = "CAUTION: barely stable (GM under 150 mm). Lower the weights."

pub fn spot(along: Offset, across: Offset) -> Spot { Spot { along, across } }

pub fn object(kind: Kind, weight: Weight, at: Spot, height: Offset = 15) -> Object {
  Object { kind, name: kind.name, at, length: 50, width: 30, height, weight }
}

// These two have the name and size of the battery that t adds.
pub fn usual_battery(weight: Weight, at: Spot, height: Offset) -> Object {
  Object { ..example.usual_object(:battery, at), weight, height }
}

pub fn battery_at(along: Offset, height: Offset = 15) -> Object {
  usual_battery(55, spot(along, 0), height)
}

pub fn pupil(at: Spot, weight: Weight = 30, height: Length = 75) -> Pupil {
  Pupil { lessons: at, boarding: at, dismissal: at, height, weight }
}

// It weighs too little to matter.
pub fn light_roof(at: Spot, length: Length, width: Length, height: Length = 210) -> Roof {
  Roof { at, length, width, height, weight: 1 }
}

pub fn loaded(hull: Hull, objects: [Object], pupils: [Pupil] = []) -> Plan {
  var boat = Plan.new(hull)
  for each in objects { boat.add_object(each) }
  for each in pupils { boat.add_pupil(each) }
  boat
}

pub fn roofed(hull: Hull, roof: Roof, objects: [Object], pupils: [Pupil] = []) -> Plan {
  var boat = loaded(hull, objects, pupils)
  boat.set_roof(roof)
  boat
}

pub fn with_short_roof(objects: [Object]) -> Plan { roofed(bare_hull, short_roof, objects) }

// No two things, and no two of a pupil's spots, are alike or near each other.
pub fn mixed_boat() -> Plan {
  objects = [0, 1, 2].map(n => object(:battery, 40 + n, spot(100 + 300 * n, 120), 10 + n))
  pupils = [0, 1, 2].map(n => Pupil {
    ..pupil(spot(100 + 300 * n, -120), 20 + n, 70 + n),
    boarding: spot(200 + 300 * n, -40),
    dismissal: spot(300 + 300 * n, 40),
  })

  loaded(barge, objects, pupils)
}

// The same boat, with the rush test on.
pub fn needing(take boat: Plan, millimetres: NeededMm) -> Plan {
  boat.set_needed(millimetres)
  boat
}

// The same boat, as if nobody had been marked for boarding or dismissal.
pub fn unmarked(take boat: Plan) -> Plan {
  for index in 0..boat.pupils.size {
    at = boat.pupils[index].lessons
    boat.set_pupil(index, Pupil { ..boat.pupils[index], boarding: at, dismissal: at })
  }

  boat
}
