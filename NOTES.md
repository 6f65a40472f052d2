# Notes

## Open questions about the spec
None.

## Rules that must always hold
1. Every situation and every rush counts the hull, the roof, each object and each pupil exactly once.
2. The clearance that I'm told is that of the lowest corner in the worst situation, counting the rushes while the rush test is on, and rounding never makes it look better.
3. If the boat is unstable or leans beyond small angles, I get a warning and no figure.
4. A suggestion moves only batteries, only to free places, and never leaves the boat worse off. It changes the height only of one that's on the roof.
5. Nothing is ever placed off the boat, or dropped when I redraw the deck.
6. The surveyor's plan says what the screen says.
7. My saved work is never lost or overwritten without my knowing.
8. Changing one thing leaves everything else as it was, and moving a pupil in one situation leaves their other two spots alone.
9. I never see a clearance, on the screen or on paper, without each caution that applies to it.
10. I'm never told PASS, or that she takes a number of pupils, unless that class keeps the clearance that I asked for, with no warning, in every situation and every rush.
11. Turning the rush test on never raises the clearance, removes a warning, or changes a spot that I marked.
12. On a boat with a roof, `s` sends batteries only to sheltered places, and names or counts exactly those that stay out. It leaves out none that can come in, as README.md defines that, even when it offers no moves. It never moves a dry battery so as to take the last such place from one that stays out.

## Other rules
- A small angle is up to 7°, heel and trim together. A flat hull can leave the estimate's range sooner, so there's also a warning once a corner of the deck reaches the water, or a corner of the bottom lifts out of it.
- There's one clearance, for the worst situation. Each situation shows its own lean.
- Every pupil is aboard in all three situations. Mark those who are waiting at the point where they step on.
- The clearance is measured up the hull's side to the deck.
- A plan with no pupils says "Add a pupil to see how many she takes.", even if it fails.
- A battery may stand where pupils would run to in a rush.
- `s` gives up no clearance to keep a battery dry, not even a millimetre.
- "worse off" in rule 4 goes by the clearance or warning for the class as it's marked. The number of pupils that she takes may fall.
- `s` may miss a way to clear a warning.
- A rush goes only sideways.
- The caution about lesson spots goes by the spots alone.
- A boat whose GM is positive but under 150 mm gets a caution under its clearance. The caution about pupils who are still on their lesson spots comes after it, and leaves out a situation whose count is zero. A warning has no caution, and a caution changes no figure and refuses nothing.
- A terminal that's too small for a clearance and all of its cautions says "Enlarge the terminal." in their place. While a form is open, the status line has three rows at most.
- If several situations have warnings, the most serious is given: sinking, instability, a lean over 7°, the deck under water, and then the bottom lifting.
- The clearance is rounded down to a millimetre. Angles are rounded up. On a tie, the earlier situation is named. The three marked ones come first, and then the rushes from lessons, boarding and dismissal, each to port and then to starboard.
- In a rush, each pupil goes straight across to 0.20 m inside the edge, unless they're already nearer to it. Half a centimetre is rounded outward, and a deck under 0.40 m wide uses its centreline. A rush's warning takes the place of a less serious one.
- The least clearance is whole millimetres from 0 to 10,000, typed with no comma. An entry that's refused stays open to be corrected. An empty one turns the test off, unlike a form's, which keeps its value.
- While the test is on, one line follows the clearance and its cautions, or the warning. It says PASS or FAIL for the whole class, however large, and how many pupils she takes. That count stops at the first class that fails, even if a larger one would pass, or at 500.
- The rush that `4` shows is the worst one for the plan as it stands, so it may change as things are moved. A suggestion that's asked for there is drawn in its own worst rush. A pupil can be selected there, but not changed. Turning the test off, by `c` or by `u`, returns from a rush to lessons.
- Lengths are whole centimetres up to 100 m, and weights are whole kilograms up to 1,000 t, so that the arithmetic is exact. There's no limit on the number of things.
- A height is from the deck up to the centre of the weight, and is negative in the hold. The hull's own weight acts at its middle.
- Pupils stand on the deck, at the same height in every situation. An adult is entered as a heavier pupil.
- A new pupil is on the same spot in all three situations until marked elsewhere. Removing one removes them from all three.
- `m` calls the pupils in order, and skips nobody after an undo or a removal. It starts again from the first when another situation or a rush is shown.
- A new bench, battery, pupil or set of books copies the last of its kind. Anything else starts with typical figures, and the builder should replace them.
- Things may overlap, and their edges may overhang the deck. Gathering the class ignores the furniture.
- The deck grows and shrinks at the bow, and evenly on both sides.
- A thing is on the roof if its centre is over the roof and at least as high.
- "Now below the roof" names each object that was on the roof before `r` was pressed and is lower than the new one, even if the roof no longer reaches over it. It's shown until the next key.
- A battery is sheltered if it's in the hold, or if it's lower than the roof and its whole outline is within the roof's. Their edges may touch.
- On a boat with a roof, a battery with no free sheltered place stays where it is. So does one that would still be as high as the roof. None is sent down into the hold, and batteries aren't packed together to make room for another. One that comes in may take the last place from another that's outside.
- A battery that a suggestion takes off the roof ends as far above the deck as it was above the roof, but no lower than 0.15 m, and is never raised.
- There's no suggestion if a warning would remain, even with a battery out in the rain.
- "Still in the rain" has a line of its own, under the result of the moves or under the message that there are none. It can all be read at 80 by 24, and takes the place of nothing else that's said.
- A suggestion may put a battery under something that's on the roof. Anything else above the deck is in the way. A place is free only if all of the battery is within the deck's outline, even where the roof overhangs it.
- The side and end views stretch the hull's depth, and magnify the lean up to four times, as their title says. It's by the same amount in every view, so turning the rush test on may lessen it.
- On paper, only the builder's own names and the file's path may make a line pass 78 columns. If the centre of weight, a warning or a caution is too wide, its last phrase goes on a second line.
- While the test is on, the paper lists each rush's lean or warning under its result, has a section for the worst rush, and explains the rush and the count under its method. While it's off, the result ends with "Rush to the rail: not tested".
- The centre of weight is given as forward or aft, and to starboard or to port, with no minus sign. One that rounds to zero reads as forward, or to starboard.
- `u` takes back one action, even a mark or a gathering that moved nobody. Opening or picking up something and leaving it as it was isn't an action. There's no redo.
- A change that's half made, such as a deck that's still being drawn, isn't saved.
- If saving fails, or something else has changed the file, the screen says so, even if nothing has been edited since. A file that's deleted meanwhile is written again. If saving still fails on quitting, the plan is printed as JSON and the exit code is 1.
- `w` replaces an earlier surveyor's plan of that name, which it knows by its first line, or an empty file. It leaves any other file alone, and says so.
