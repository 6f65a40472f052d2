import ./plan { Hull }
import ./samples { barge, loaded, needing, pupil, spot }
import ./wording { verdict_text }

test "a rush's warning has no caution" {
  boat = loaded(barge, [], [pupil(spot(500, 0), 1800)])
  expect due(boat) == [:unmarked(1, 1)] and due(needing(boat, 0)) == []
}

test "a boat that's barely stable gets a caution beside its clearance" {
  // The empty barge's metacentre is 3.85 m up.
  expect due(Plan.new(Hull { ..barge, centre_height: 370 })) == []
  expect due(Plan.new(Hull { ..barge, centre_height: 371 })) == [:barely_stable]
  unstable = Plan.new(Hull { ..barge, centre_height: 385 })
  expect due(unstable) == []
  expect verdict_text(verdict.judge(unstable)) == "WARNING: unstable, and may capsize"
}
