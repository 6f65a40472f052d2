# Notes

## Open questions about the spec
None.

## Rules that must always hold
1. Every situation and every rush counts the hull, the roof, each object and each pupil exactly once.
2. The clearance that I'm told is that of the lowest corner in the worst situation, counting the rushes while the rush test is on, and rounding never makes it look better.
3. If the boat is unstable or leans beyond small angles, I get a warning and no figure.
4. A suggestion moves only batteries, only to free places, and never leaves the boat worse off. It changes the height only of one that's on the roof.
5. Nothing is ever placed off the boat, or dropped when I redraw the deck.
6. The surveyor's plan says what the screen says.
7. My saved work is never lost or overwritten without my knowing.
8. Changing one thing leaves everything else as it was, and moving a pupil in one situation leaves their other two spots alone.
9. I never see a clearance, on the screen or on paper, without each caution that applies to it.
10. I'm never told PASS, or that she takes a number of pupils, unless that class keeps the clearance that I asked for, with no warning, in every situation and every rush.
11. Turning the rush test on never raises the clearance, removes a warning, or changes a spot that I marked.
12. On a boat with a roof, `s` sends batteries only to sheltered places, and names or counts exactly those that stay out. It leaves out none that can come in, as README.md defines that, even when it offers no moves. It never moves a dry battery so as to take the last such place from one that stays out.

## Other rules
**The result**
- Angles are rounded up. On a tie, the earlier situation is named: the three marked ones, and then the rushes from each in turn, to port before starboard.
- A caution changes no figure and refuses nothing. The one about lesson spots leaves out a situation whose count is zero.
- A terminal that's too small for a clearance and all of its cautions says "Enlarge the terminal." in their place. While a form is open, the status line has three rows at most.
- The side and end views stretch the hull's depth, and magnify the lean up to four times, as their title says. It's by the same amount in every view, so turning the rush test on may lessen it.

**The rush test**
- Where a rush ends, half a centimetre is rounded outward, and a deck under 0.40 m wide uses its centreline.
- The least clearance is whole millimetres, typed with no comma. An entry that's refused stays open to be corrected.
- The test's line follows the clearance and its cautions, or the warning. PASS or FAIL is for the whole class, however large. With no pupils it says "Add a pupil to see how many she takes.", even if she fails.
- The rush that `4` shows is the worst one for the plan as it stands, and a suggestion is drawn in its own. A pupil can be selected there, but not changed. Turning the test off, by `c` or by `u`, returns from a rush to lessons.

**Editing**
- Pupils stand on the deck, at the same height in every situation. A new one is on the same spot in all three until marked elsewhere.
- `m` calls the pupils in order, and skips nobody after an undo or a removal. It starts again from the first when another situation or a rush is shown.
- A new bench, battery, pupil or set of books copies the last of its kind, and anything else starts with typical figures. A form's field that's left empty keeps its value.
- Things may overlap, and their edges may overhang the deck. Gathering the class ignores the furniture.
- The deck grows and shrinks at the bow, and evenly on both sides. Pulling the deck or the roof to a new size leaves its weight and heights alone.
- A thing is on the roof if its centre is over the roof and at least as high. "Now below the roof" names each object that was on it before `r` was pressed and is lower than the new one, even if the roof no longer reaches over it. It's shown until the next key.
- `u` takes back one action, even a mark or a gathering that moved nobody. Opening or picking up something and leaving it as it was isn't an action. There's no redo.

**Suggestions**
- Whether a battery is in the hold, or below the roof, goes by the height of its centre of weight. A sheltered one's edges may touch the roof's.
- A battery that's taken off the roof ends as far above the deck as it was above the roof, but no lower than 0.15 m, and is never raised.
- A battery may go under something that's on the roof. Anything else above the deck is in the way.
- On a boat with a roof, a battery stays where it is if it has no free sheltered place, or would still be as high as the roof. One that comes in may take the last place from another that's outside.
- There's no suggestion if a warning would remain, even with a battery out in the rain.
- "Still in the rain" has a line of its own, under the result of the moves or under the message that there are none. It can all be read at 80 by 24, and takes the place of nothing else.

**The surveyor's plan, and saving**
- Only the builder's own names and the file's path may make a line pass 78 columns. If the centre of weight, a warning or a caution is too wide, its last phrase goes on a second line.
- While the rush test is on, the plan lists each rush's lean or warning under its result, has a section for the worst rush, and explains the rush and the count under its method. While it's off, the result ends with "Rush to the rail: not tested".
- The centre of weight is given as forward or aft, and to starboard or to port, with no minus sign. One that rounds to zero reads as forward, or to starboard.
- `w` knows an earlier surveyor's plan by its first line, and also replaces an empty file. It says so when it leaves any other file alone.
- A change that's half made, such as a deck that's still being drawn, isn't saved.
- If saving fails, or something else has changed the file, the screen says so, even if nothing has been edited since. A file that's deleted meanwhile is written again. If saving still fails on quitting, the plan is printed as JSON and the exit code is 1.
