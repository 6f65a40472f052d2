# Reviews

## 2027-01-07, at b43ad33
One bug, in `s`. I found no wrong clearance, lost work or crash.

### Bug: `s` leaves a battery in the rain, though a free sheltered place would cost nothing
**Input.** Open this file and press `s`. It's the bare boat with the ticket's short roof, two long benches with a 0.30 m aisle between them, and a usual battery aft of the roof.

    {"hull": {"length": 1200, "beam": 320, "depth": 70, "weight": 4200, "centre_height": 35},
     "roof": {"at": {"along": 600, "across": 0}, "length": 400, "width": 320, "height": 210, "weight": 350},
     "objects": [
      {"kind": "bench", "name": "Bench", "at": {"along": 600, "across": -70}, "length": 400, "width": 100, "height": 30, "weight": 100},
      {"kind": "bench", "name": "Bench", "at": {"along": 600, "across": 60}, "length": 400, "width": 100, "height": 30, "weight": 100},
      {"kind": "battery", "name": "Battery", "at": {"along": 300, "across": 0}, "length": 50, "width": 25, "height": 15, "weight": 55}],
     "pupils": []}

**Right answer.** `s` brings the battery in, with a line that ends ", out of the rain". She has 572 mm now. With the battery 4.25 m from the stern and 0.05 m to port, it's sheltered, it overlaps nothing, and the program itself still gives 572 mm. The ticket says that `s` brings in each battery that has a free sheltered place. README.md says that one "is brought in when there's a free sheltered place that costs no clearance, however tight". Rule 4 isn't at stake.

**What it did.** It said "No better places were found for the batteries." Yet with less room, it does bring the battery into the same aisle: make both benches 1.40 m wide, at 0.90 m to port and 0.80 m to starboard.

It also happens with plenty of room, though rarely (1 of 3,500 random boats). Take the bare boat, with a roof of 1.20 x 3.60 m and 350 kg, 2.10 m up and 6.80 m from the stern. Add an object of 0.50 x 0.50 m and 20 kg, 0.30 m up, 4.00 m from the stern and 0.40 m to starboard, and a usual battery 4.00 m from the stern and 0.60 m to port. She has 576 mm, and `s` offers nothing. With the battery sheltered, 6.45 m from the stern and 0.15 m to port, she still has 576 mm.

### For the owner to decide
README.md or NOTES.md names each of these, so I don't count them as bugs.
1. **A battery stays in the rain to save a millimetre, and nothing says so.** This is the open question in NOTES.md, and a boat that was arranged for clearance alone runs into it. In the example, put batteries 11 to 14 at 0.30, 0.80, 1.30 and 2.50 m from the stern, and 1.40, 1.47, 1.47 and 0.60 m to port, for 510 mm. `s` lists two as "out of the rain", and leaves no. 13 outside without a word, though all four fit under the roof at 509 mm. The ticket reads as if that millimetre is worth paying. Should `s` pay it, or at least name the batteries that stay out?
2. **PASS doesn't cover a rush to one end.** With 460 needed, the example passes with 461 mm. Gather the class at the starboard bow for boarding, and she fails with 446 mm. Should the test try the corners?
3. **Moving a pupil in lessons silences the caution about unmarked pupils.** Add a pupil and carry them one step. The caution goes, though their boarding and dismissal spots were never marked.
4. **`w` replaces another boat's surveyor's plan.** Two boats in one folder share survey-plan.txt, and the second says only "Wrote survey-plan.txt".

### What I tried
- `s` in the built program on 3,500 random boats with roofs, some with the rush test on. I checked each answer with sums of my own, and tried every centimetre under the roof for each battery that stayed out. No suggestion lowered the clearance, or sent a battery to a wet or taken place.
- The ticket's cases with a roof, a roof with room for exactly two batteries, a battery taller than the roof, `s` twice, and undo after it.
- The list of moves at 80 by 24, with wrapped lines, a caution and the rush test. The deck screen down to 10 by 3, and 120 runs of 400 random keys.
- A Bengali name, which is kept, and Bengali digits, which are refused with a message.
- A file that's cut short, empty, behind a link, piped in, in a missing folder, or replaced while in use. `--plan` as a link to the boat's file.
- The largest boat of test/large.py. `s` took 14 s at worst, with 100 batteries that can't all come in.
