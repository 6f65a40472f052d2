// Decides which cautions have to come with the boat's clearance.
import ./plan { Plan, Situation }
import ./scenes
import ./stability
import ./verdict
import ./weights

// Why a clearance may be less safe than it looks.
pub type Caution =
  // A well-balanced boat can show a good clearance when one step by a pupil would tip it.
  | barely_stable
  // How many pupils are still on their lesson spots in each situation.
  | unmarked(boarding: Int, dismissal: Int)

// The least GM that's usually asked of a passenger boat.
pub const usual_least_gm_mm = 150

// What has to be said with the boat's clearance, in order.
pub fn due(boat: Plan) -> List<Caution> {
  // Barely stable comes first, exactly when there's a clearance and some GM is under 150 mm.
  claim (result.first() == :barely_stable)
    == (verdict.judge(boat) is :clear(_)
      and not (stability.has_gm_of(boat.hull, weights.totals(boat, :lessons), 150)
        and stability.has_gm_of(boat.hull, weights.totals(boat, :boarding), 150)
        and stability.has_gm_of(boat.hull, weights.totals(boat, :dismissal), 150)))

  // The counts come last, exactly when there's a clearance and a pupil is still on a lesson spot.
  claim (result.last() is some(:unmarked(_, _)))
    == (verdict.judge(boat) is :clear(_)
      and (boat.pupils.any(pupil => pupil.boarding == pupil.lessons)
        or boat.pupils.any(pupil => pupil.dismissal == pupil.lessons)))
  claim if result.last() is some(:unmarked(boarding, dismissal)) {
    boarding == boat.pupils.count(pupil => pupil.boarding == pupil.lessons)
      and dismissal == boat.pupils.count(pupil => pupil.dismissal == pupil.lessons)
  }

  // There are no others.
  claim result.size <= 1 or result is [:barely_stable, :unmarked(_, _)]

  if verdict.judge(boat) is :warning(_, _) { return [] }
  var found = List<Caution>()
  is_tender = Situation.all.any(
    situation => stability.least_gm(boat.hull, weights.totals(boat, scenes.marked(situation)))
      < usual_least_gm_mm
  )
  if is_tender { found.push(:barely_stable) }
  boarding = boat.pupils.count(pupil => pupil.boarding == pupil.lessons)
  dismissal = boat.pupils.count(pupil => pupil.dismissal == pupil.lessons)
  proof count_range(boat.pupils, pupil => pupil.boarding == pupil.lessons)
  proof count_range(boat.pupils, pupil => pupil.dismissal == pupil.lessons)
  if boarding > 0 or dismissal > 0 { found.push(:unmarked(boarding, dismissal)) }
  found
}
