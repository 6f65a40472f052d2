# Reviews

## 2027-01-07, at b43ad33
One bug, in `s`. I found no wrong clearance, lost work or crash.

### Bug: `s` leaves a battery in the rain, though a free sheltered place would cost nothing
**Input.** Open this file and press `s`. It's the bare boat with the ticket's short roof, two long benches with a 0.30 m aisle between them, and a usual battery aft of the roof.

    {"hull": {"length": 1200, "beam": 320, "depth": 70, "weight": 4200, "centre_height": 35},
     "roof": {"at": {"along": 600, "across": 0}, "length": 400, "width": 320, "height": 210, "weight": 350},
     "objects": [
      {"kind": "bench", "name": "Bench", "at": {"along": 600, "across": -70}, "length": 400, "width": 100, "height": 30, "weight": 100},
      {"kind": "bench", "name": "Bench", "at": {"along": 600, "across": 60}, "length": 400, "width": 100, "height": 30, "weight": 100},
      {"kind": "battery", "name": "Battery", "at": {"along": 300, "across": 0}, "length": 50, "width": 25, "height": 15, "weight": 55}],
     "pupils": []}

**Right answer.** `s` brings the battery in, with a line that ends ", out of the rain". She has 572 mm now. With the battery 4.25 m from the stern and 0.05 m to port, it's sheltered, it overlaps nothing, and the program itself still gives 572 mm. The ticket says that `s` brings in each battery that has a free sheltered place. README.md says that one "is brought in when there's a free sheltered place that costs no clearance, however tight". Rule 4 isn't at stake.

**What it did.** It said "No better places were found for the batteries." Yet with less room, it does bring the battery into the same aisle: make both benches 1.40 m wide, at 0.90 m to port and 0.80 m to starboard.

It also happens with plenty of room, though rarely (1 of 3,500 random boats). Take the bare boat, with a roof of 1.20 x 3.60 m and 350 kg, 2.10 m up and 6.80 m from the stern. Add an object of 0.50 x 0.50 m and 20 kg, 0.30 m up, 4.00 m from the stern and 0.40 m to starboard, and a usual battery 4.00 m from the stern and 0.60 m to port. She has 576 mm, and `s` offers nothing. With the battery sheltered, 6.45 m from the stern and 0.15 m to port, she still has 576 mm.

### For the owner to decide
README.md or NOTES.md names each of these, so I don't count them as bugs.
1. **A battery stays in the rain to save a millimetre, and nothing says so.** This is the open question in NOTES.md, and a boat that was arranged for clearance alone runs into it. In the example, put batteries 11 to 14 at 0.30, 0.80, 1.30 and 2.50 m from the stern, and 1.40, 1.47, 1.47 and 0.60 m to port, for 510 mm. `s` lists two as "out of the rain", and leaves no. 13 outside without a word, though all four fit under the roof at 509 mm. The ticket reads as if that millimetre is worth paying. Should `s` pay it, or at least name the batteries that stay out?
2. **PASS doesn't cover a rush to one end.** With 460 needed, the example passes with 461 mm. Gather the class at the starboard bow for boarding, and she fails with 446 mm. Should the test try the corners?
3. **Moving a pupil in lessons silences the caution about unmarked pupils.** Add a pupil and carry them one step. The caution goes, though their boarding and dismissal spots were never marked.
4. **`w` replaces another boat's surveyor's plan.** Two boats in one folder share survey-plan.txt, and the second says only "Wrote survey-plan.txt".

### What I tried
- `s` in the built program on 3,500 random boats with roofs, some with the rush test on. I checked each answer with sums of my own, and tried every centimetre under the roof for each battery that stayed out. No suggestion lowered the clearance, or sent a battery to a wet or taken place.
- The ticket's cases with a roof, a roof with room for exactly two batteries, a battery taller than the roof, `s` twice, and undo after it.
- The list of moves at 80 by 24, with wrapped lines, a caution and the rush test. The deck screen down to 10 by 3, and 120 runs of 400 random keys.
- A Bengali name, which is kept, and Bengali digits, which are refused with a message.
- A file that's cut short, empty, behind a link, piped in, in a missing folder, or replaced while in use. `--plan` as a link to the boat's file.
- The largest boat of test/large.py. `s` took 14 s at worst, with 100 batteries that can't all come in.

## 2027-01-07, second review, at 7e6dde7
One more bug, also in `s`. The code hasn't changed since the review above, so its bug is still open. I found no wrong clearance, lost work or crash.

### Bug: `s` moves a dry battery into the only free sheltered place, and leaves another in the rain
**Input.** Open this file and press `s`. It's the bare boat with a small roof that has room for two usual batteries, end to end. One is under it, at its aft end. The other is outside.

    {"hull": {"length": 1200, "beam": 320, "depth": 70, "weight": 4200, "centre_height": 35},
     "roof": {"at": {"along": 600, "across": 0}, "length": 120, "width": 40, "height": 100, "weight": 20},
     "objects": [
      {"kind": "battery", "name": "Battery", "at": {"along": 565, "across": 0}, "length": 50, "width": 25, "height": 15, "weight": 55},
      {"kind": "battery", "name": "Battery", "at": {"along": 100, "across": 100}, "length": 50, "width": 25, "height": 15, "weight": 55}],
     "pupils": []}

**Right answer.** `s` brings no. 2 in, with a line that ends ", out of the rain". She has 580 mm now. With no. 2 on the centreline, 6.35 m from the stern, it's sheltered and overlaps nothing, and the program gives 587 mm. The ticket says that `s` brings in each battery that has a free sheltered place. With the two batteries listed in the other order, `s` does bring it in, for 587 mm.

**What it did.** It offered only "Battery (no. 1) to 6.00 m from stern, 0.07 m to port", for 581 mm. That's the middle of the roof, so there's no longer room for no. 2, which stays in the rain unmentioned. After Enter, `s` says "No better places were found for the batteries."

README.md allows that "where room is short, the search may miss an arrangement that would shelter more". I count this all the same. Nothing had to be rearranged, coming in gains clearance, and it's the suggestion that takes the place away. It isn't the bug above, where the place stays free. It happened on 106 of 1,680 boats that I laid out like this one, and on 5 of 1,000 random boats with a small roof.

### For the owner to decide
README.md or NOTES.md allows each of these, so I don't count them as bugs.
1. **Raising the roof leaves behind what's on it, and nothing says so.** In the example, put battery 14 on the roof, 2.25 m up and 6.00 m from the stern. Raise the roof from 2.10 to 2.50 m. The battery and the solar panels keep their heights, as rule 8 asks, so they're now counted 0.40 m too low. `s` takes the battery to be sheltered, and moves it along at 2.25 m without bringing it down. Should they go up with the roof, or should the screen say that they didn't?
2. **`s` can miss a way to clear a warning.** Take a hull of 10.00 x 2.40 m, 0.60 m deep and 800 kg, its centre 0.30 m up, with no roof and 300 mm needed. Put eight usual batteries on the centreline, every 0.60 m from 2.90 m. Put 20 usual pupils in five rows, every 0.40 m from 7.80 m, at 0.20 and 0.60 m to each side. They board 0.20 m further forward, and leave 0.20 m further aft. The bottom lifts out in a rush, and `s` finds no places. Side by side, 0.25 m from the stern, the batteries give 448 mm and a PASS, though with "She takes no pupils." It errs on the safe side.
3. **A suggestion can lower the number of pupils that she takes.** It did on 2 of 3,000 random boats, as from 15 to 14 while the clearance rose from 338 to 350 mm. The screen shows both counts. Does "worse off" in rule 4 cover the count?

### What I tried
- `s` in the built program on 3,000 random boats: with no roof or a small one, with batteries in the hold or on the roof, and with up to 40 pupils. 105 started with a warning. Each clearance after `s` agreed with sums of my own, and no battery was sent to a taken place. Where a warning stayed, no single move on a 10 cm grid would have cleared it.
- Whether a suggestion that balances the class gives the empty boat a warning. It didn't, on some 30 light or lopsided boats.
- 400 boats made of extreme sizes and weights, from 1 cm to 100 m and from 1 kg to 1,000 t, through `--print` and most keys.
- Form entries such as "0,5", "1,200", ".5", "1e1" and "0.125". Names with joiners, as Bengali needs, and with quotes. Typing ahead, and pasting.
- Files with a key twice, two plans in one, a byte order mark, CRLF, nulls and fractions. File names in Bengali, with a newline, and of 255 bytes. A boat that's saved as survey-plan.txt.
- Closing the terminal just after a change, a kill while a form is open or a key is held, and deleting the file while it's in use.
- `--plan` as a pipe, a folder, a link to nothing, and a hard link to the boat's file.
