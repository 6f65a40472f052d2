// What a new plan starts from.
import ./plan { Hull, Kind, Object, Plan, Pupil, Roof, Spot }

const usual_hull = Hull { length: 1200, beam: 320, depth: 70, weight: 4200, centre_height: 35 }

pub fn bare_boat() -> Plan { Plan.new(usual_hull) }

pub fn usual_roof(hull: Hull) -> Roof {
  Roof { at: hull.middle(), length: hull.length, width: hull.beam, height: 210, weight: 350 }
}

pub fn usual_object(kind: Kind, at: Spot) -> Object {
  match kind {
    :bench => Object { kind, name: "Bench", at, length: 30, width: 110, height: 30, weight: 20 }
    :books => Object { kind, name: "Books", at, length: 90, width: 30, height: 60, weight: 60 }
    :battery => Object { kind, name: "Battery", at, length: 50, width: 25, height: 15, weight: 55 }
    :other => Object { kind, name: "Other", at, length: 50, width: 50, height: 40, weight: 30 }
  }
}

// A standing child, who is on the same spot in every situation until they're moved.
pub fn usual_pupil(at: Spot) -> Pupil {
  Pupil { lessons: at, boarding: at, dismissal: at, height: 75, weight: 30 }
}

// A class of 24, who board and leave on the starboard side, where the batteries also are.
pub fn classroom() -> Plan {
  fitted_out() catch _ { panic("the example fits its own deck") }
}

fn fitted_out() -> Plan {
  var boat = bare_boat()
  boat.set_roof(Roof { at: spot(580, 0), length: 880, width: 320, height: 210, weight: 350 })
  for row in 0..4 {
    for side in [-1, 1] {
      boat.add_object(usual_object(:bench, spot(380 + 120 * row, 90 * side)))
    }
  }

  for along in [860, 960] { boat.add_object(usual_object(:books, spot(along, -140))) }
  for along in [100, 160, 220, 280] { boat.add_object(usual_object(:battery, spot(along, 130))) }
  boat.add_object(Object {
    ..usual_object(:other, spot(240, 0)),
    name: "Solar panels",
    length: 100,
    width: 160,
    height: 220,
    weight: 45,
  })

  seats = [-130, -90, -50, 50, 90, 130]
  for number in 0..24 {
    boat.add_pupil(Pupil {
      ..usual_pupil(spot(420 + 120 * (number / 6), seats[number % 6])),
      boarding: spot(840 + 40 * (number / 3), 140 - 40 * (number % 3)),
      dismissal: spot(460 + 40 * (number / 2), 20 + 40 * (number % 2)),
    })
  }

  boat
}

fn spot(along: Int, across: Int) -> Spot { Spot { along, across } }

expect classroom().objects.size == 15 and classroom().pupils.size == 24
