// Generated boats of a school's size. A generated Plan is nearly always empty, or sinks.
import ./plan { Hull, Kind, Object, Plan, Pupil, Roof, Spot }
import ./samples { light_roof, object, roofed, spot }

pub type Percent = Int where 0 <= it <= 100
pub type Span = Int where 150 <= it <= 2000
pub type Depth = Int where 30 <= it <= 150
pub type Figure = Int where 1 <= it <= 300

// How far along the deck a spot is, and how far across it from the port side.
pub type Place = (Percent, Percent)

pub data Load { place: Place, length: Figure, width: Figure, height: Figure, weight: Figure }
pub data Child { lessons: Place, boarding: Place, dismissal: Place, height: Figure, weight: Figure }

pub data Sketch {
  length: Span,
  beam: Span,
  depth: Depth,
  // The share of the weight that would sink the hull which the hull itself takes up.
  heaviness: Percent,
  centre_height: Figure,
  roof: Load?,
  objects: List<(Kind, Load)>,
  pupils: List<Child>,
}

pub fn Sketch.boat(self) -> Plan {
  weight = max(@length * @beam * @depth / 1000 * @heaviness / 100, 100)
  hull = Hull { length: @length, beam: @beam, depth: @depth, weight, centre_height: @centre_height }
  var boat = Plan.new(hull)
  if @roof is some(Load { place, length, width, height, weight: roof_weight }) {
    boat.set_roof(Roof { at: spot_at(hull, place), length, width, height, weight: roof_weight })
  }

  for index, (kind, load) in @objects.first_items(8) {
    boat.add_object(Object {
      kind,
      name: "{kind.name} {index}",
      at: spot_at(hull, load.place),
      length: load.length,
      width: load.width,
      height: load.height - @depth,
      weight: load.weight,
    })
  }

  for child in @pupils.first_items(8) {
    boat.add_pupil(Pupil {
      lessons: spot_at(hull, child.lessons),
      boarding: spot_at(hull, child.boarding),
      dismissal: spot_at(hull, child.dismissal),
      height: child.height,
      weight: child.weight,
    })
  }

  boat
}

fn spot_at(hull: Hull, place: Place) -> Spot {
  Spot { along: hull.length * place.0 / 100, across: hull.beam * (place.1 - 50) / 100 }
}

// Where a pupil has been marked, in centimetres from their lesson spot.
pub table Mark | along: Int | across: Int {
  unmoved      | 0          | 0
  forward      | 1          | 0
  aside        | 0          | 1
}

// A pupil of 1 kg for each pair of marks, which are for boarding and dismissal.
pub fn marked_pupils(marks: [(Mark, Mark)]) -> List<Pupil> {
  marks.first_items(30).map(((boarding, dismissal)) => Pupil {
    lessons: Spot { along: 500, across: 0 },
    boarding: Spot { along: 500 + boarding.along, across: boarding.across },
    dismissal: Spot { along: 500 + dismissal.along, across: dismissal.across },
    height: 75,
    weight: 1,
  })
}

// Its one battery is off the centreline, so there's a suggestion. It has a roof, since the one that
// r would add is heavy enough to capsize the tender barge.
pub fn class_boat(hull: Hull, marks: [(Mark, Mark)], name: Str = "battery") -> Plan {
  battery = Object { ..object(:battery, 5, spot(900, 150)), name }
  roofed(hull, light_roof(hull.middle(), hull.length, hull.beam), [battery], marked_pupils(marks))
}
