// Where the pupils stand when the boat is judged: as they were marked, or after a rush to the rail.
import ./plan { Hull, Offset, Plan, Pupil, Situation, Spot, Thing }

// How far inside the deck's edge a rush ends, in centimetres.
pub const rail_gap = 20

pub type Side = port | starboard

// A situation, or a rush from one. On a tie, the earlier of these is named.
pub table Scene          | situation: Situation | rush: Side? {
  lessons                | :lessons             | none
  boarding               | :boarding            | none
  dismissal              | :dismissal           | none
  lessons_to_port        | :lessons             | :port
  lessons_to_starboard   | :lessons             | :starboard
  boarding_to_port       | :boarding            | :port
  boarding_to_starboard  | :boarding            | :starboard
  dismissal_to_port      | :dismissal           | :port
  dismissal_to_starboard | :dismissal           | :starboard
}

pub table marked(situation: Situation) -> Scene {
  :lessons   => :lessons
  :boarding  => :boarding
  :dismissal => :dismissal
}

// The scenes that count toward this boat's clearance, in order.
pub fn tested(boat: Plan) -> List<Scene> {
  Scene.all.filter(scene => scene.rush is none or boat.needed_mm is not none)
}

pub fn Scene.title(self) -> Text {
  side = @rush else return @situation.title
  "Rush to {side.name} from {@situation.name}"
}

// What follows "during", as in "a rush from boarding".
pub fn Scene.occasion(self) -> Text {
  if @rush is none { @situation.name } else { "a rush from {@situation.name}" }
}

pub fn Scene.spot(self, hull: Hull, pupil: Pupil) -> Spot {
  claim stands_at(hull, pupil, self, result)

  // Nobody runs overboard.
  claim if plan.is_on_deck(hull, plan.spot_in(pupil, @situation)) { plan.is_on_deck(hull, result) }

  from = pupil.spot(@situation)
  match @rush {
    none => from
    some(:port) => Spot { ..from, across: min(from.across, -rail(hull)) }
    some(:starboard) => Spot { ..from, across: max(from.across, rail(hull)) }
  }
}

pub fn Scene.spot_of(self, boat: Plan, thing: Thing) -> Spot {
  match thing {
    :object(index) => boat.objects[index].at
    :pupil(index) => @spot(boat.hull, boat.pupils[index])
  }
}

// How far from the centreline a rush ends.
fn rail(hull: Hull) -> Offset { max(hull.beam.ceil_div(2) - rail_gap, 0) }

// The rest is what the claims mean by each scene. They don't use the table's columns, so that a
// slip there can't change them too.

pub spec fn is_tested(boat: Plan, scene: Scene) -> Bool {
  scene is :lessons | :boarding | :dismissal or boat.needed_mm is not none
}

spec fn stands_at(hull: Hull, pupil: Pupil, scene: Scene, at: Spot) -> Bool {
  match scene {
    :lessons => at == pupil.lessons
    :boarding => at == pupil.boarding
    :dismissal => at == pupil.dismissal
    :lessons_to_port => has_run(hull, pupil.lessons, at, -1)
    :lessons_to_starboard => has_run(hull, pupil.lessons, at, 1)
    :boarding_to_port => has_run(hull, pupil.boarding, at, -1)
    :boarding_to_starboard => has_run(hull, pupil.boarding, at, 1)
    :dismissal_to_port => has_run(hull, pupil.dismissal, at, -1)
    :dismissal_to_starboard => has_run(hull, pupil.dismissal, at, 1)
  }
}

// `outward` is 1 for starboard and -1 for port. The gaps to that edge are in millimetres.
spec fn has_run(hull: Hull, from: Spot, to: Spot, outward: Int) -> Bool {
  gap_before = 5 * hull.beam - 10 * outward * from.across
  gap_after = 5 * hull.beam - 10 * outward * to.across
  goal = min(200, 5 * hull.beam)
  to.along == from.along
    and if gap_before <= goal { to == from } else { goal - 5 <= gap_after <= goal }
}
