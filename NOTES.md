# Notes

## Open questions about the spec
- **How small is a small angle?** Taken as 7°, heel and trim together, which is the cautious end of the usual 7° to 10°. A flat hull can leave the estimate's range sooner, so there's also a warning once a corner of the deck reaches the water, or a corner of the bottom lifts out of it.
- **May each situation show a clearance of its own?** Taken as no. There's one clearance, for the worst situation. Each situation shows its own lean.
- **Are some pupils ashore during boarding and dismissal?** Taken as no, since every situation counts each pupil. Mark those who are waiting at the point where they step on.

## Rules that must always hold
1. Every situation counts the hull, the roof, each object and each pupil exactly once.
2. The clearance that I'm told is that of the lowest corner in the worst situation, and rounding never makes it look better.
3. If the boat is unstable or leans beyond small angles, I get a warning and no figure.
4. A suggestion moves only batteries, and never leaves the boat worse off.
5. Nothing is ever placed off the boat, or dropped when I redraw the deck.
6. The surveyor's plan says what the screen says.
7. My saved work is never lost or overwritten without my knowing.
