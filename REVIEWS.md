# Reviews

## 2027-01-09, of 6caf925
Two small bugs. I found no lift that's allowed against the rules, no panic and nothing slow.

### What I tried
All of it was in the built program, on a terminal.
- 6,000 random decks, with and without booms. A separate model followed 1,932 sheets of steps, 570
  of them handovers. None broke a chart, a hook's limit, a zone or a clearance from equipment. Each
  fault's two numbers agreed with its words.
- 24 random decks of about 500 obstacles, 40 landing areas, 8 cranes and 100 path points. Each
  opened in under 2 s. A sketch with its numbers at their limits opened too.
- About 40 names for a sheet: links, hard links, `..`, folders, and long, pasted or non-ASCII names.
- Sketch files that were empty, cut short, doubled, nested, foreign, or removed while open, and two
  runs on one file.
- Odd numbers and pasted charts, a whole sketch typed in one burst, keys under a dialog, `N` and
  then undo, and terminals from 1 by 1 to 500 by 200.

The cases below start from this sketch, unless they say otherwise. The deck is 80 by 40. Crane 1 is
at 5, 20, with the chart `3:10 28:10`, a Highest hook of 25, a 2 m pedestal and no boom. The load is
8 t, 4 long, 3 wide and 2 high, with 3 m of slings that weigh nothing, held east-west. The path runs
from 29, 14 to 29, 26. An area is placed by its south-west corner.

### Bugs
**1. The steps can say to unhook on a thing that can't bear the load, or isn't the handover's
area.**
- Input: add equipment Tank, 3 m high and 1 by 1, at 28.5, 25.5. The lift is forbidden, since "the
  load would overhang Tank". Then add a landing area Platform, 3 m high and 8 by 8, at 25, 22.
- Right: "Unhook on Platform". That's the one thing that bears the base (rule 9 in NOTES.md).
- Seen: `ALLOWED`, and step 5 is "Unhook on Tank". The bearing, radius and height are right.
- At a handover, one sheet then names two places. From the first sketch, add a like Crane 2 at 55,
  20, and make the path 15, 20 to 45, 20. Add landing areas at height 0: Hatch, 1 by 1, at 29.5,
  19.5, and then Laydown, 10 by 10, at 25, 15. Press `o`. It says "Crane 1 hands over to Crane 2 at
  Laydown", but step 4 is "Unhook on Hatch" and step 5 is "From Hatch". With the areas in the other
  order, all three say Laydown. The names disagreed in 23 of the 570 random handovers.

**2. A sheet can be written to the open sketch's file, through a link, once that file is removed.**
- Input: save the sketch as `drive/deck.json`, run `ln -s drive/deck.json deck.json`, and open
  `deck.json`. Remove `drive/deck.json` from outside. Press `s`, and type `drive/deck.json`.
- Right: a refusal, as there is for the name `deck.json`. NOTES.md says that a sheet is "refused for
  the open sketch's file", and that a removed file is left alone.
- Seen: "Wrote the lift sheet to drive/deck.json.", and `deck.json` now reads as the sheet. The same
  happens if the sketch is opened by its own name, and the link's name is typed. The sketch is still
  printed at `q`, so it isn't lost.

### For the owner to decide
These look deliberate, and some are settled already, but each could hurt a user. Each was seen.
1. **A sheet replaces a sketch that can't be opened, without a question.** That took one which
   lacked its last byte, one whose boom was too short, and one with an unknown field, of which the
   program itself says "a newer one may have saved it". Each could have been mended by hand. A
   sketch with something off the deck can't be opened either, but is protected.
2. **A sheet doesn't say that the lift needs tag lines.** Make the load 12 by 1, held north-south,
   with a zone 1 m east of the path. It's allowed, and nothing on the sheet mentions tag lines. If
   the load may spin, it passes over the zone. The operator may have only the sheet.
3. **Nor do the steps say which way to turn a load that may spin.** A 6 by 1 load is unhooked on a
   1 by 6 beam, 3 m high, which bears it only if it lies north-south.
4. **The steps can use up nearly all of the least side gap.** Set that to 0.3, with a zone 2.3 m
   east of a path from 29, 6 to 29, 34. Following the steps brings the load within 0.06 m of the
   zone.
5. **A drawn end has no margin.** On a 200 m deck, with the chart `3:10 100:10`, a set-down at 100,
   10.6 on a plinth of the load's own size is allowed. The steps land it 0.085 m off, and the rule
   allows 0.05 m.
6. **A level boom passes over nearly anything.** A 24.9 m tower 3 m from the crane's centre, between
   it and the load, is allowed. The screen and the sheet do say that the boom was taken as level.
7. **Another crane's boom is in nobody's way.** That goes for the load as well as the boom: a path
   4 m from a crane whose boom's foot is 2 m high is allowed.
8. **A very narrow handover comes and goes.** With the two cranes above, give the charts ends of
   25.6 and 24.8 m. A landing area from 10, 5 to 50, 35 gives a handover. With its west edge at 10.3
   it gives none, though the spot is 20 m from that edge.
9. **A file in which two cranes share a name gives "A hands over to A"**, with both headings alike.

## 2027-01-09, of 7aa494a
A second review of the same code, in the places that the first left out. Three more bugs: two need a
very large deck, and one a long name. I found no wrong verdict and no panic. The two above are still
open.

### What I tried
All of it was in the built program, on a terminal.
- 2,000 random decks with booms and 2,000 without, each against its mirror image with the areas in
  the other order. One lost its handover, as a very narrow one can (point 8 above). With booms,
  reversing the path never changed a verdict, and a lighter load or fewer zones never lost a lift.
- Rule 12 in NOTES.md: 1,000 random decks with no booms had the same verdict, faults, options and
  steps as in a build of 530ff5a. Rule 8: a sketch saved by each of four earlier builds opened.
- 200 runs of 250 random keys, typed singly and in one burst. The screens and files were the same
  both ways, and every file opened again.
- Signals and a closed terminal, just after an edit and during a long review. A limit on file size,
  a renamed folder, a lock on the file, and a pipe put in its place.
- Files with a repeated key, a null, a fraction, a byte-order mark or escape codes in a name.
- About 40 decks built to be slow, timing the opening and, on some, the keys after it. Those with up
  to 200 obstacles, 10 landing areas and 20 path points took under a second.

**The large deck** below is 160 by 80, with the load from the first review.
- 8 cranes, at 70, 80, 90 and 100 east, by 1 and 79 north. Each has the chart `3:20 120:20`, a
  Highest hook of 30, a 2 m pedestal and no boom.
- 40 landing areas of 10 by 10 at height 0, in 8 columns and 5 rows, 11 m apart from 2, 12.
- 499 pieces of equipment, 0.5 by 0.5 and 2 m high, in columns of 10, 1 m apart from 2, 0.
- Equipment Wall, 1 by 80 and 26 m high, at 120, 0. No crane can lift the load over it.
- 100 path points, 0.5 m apart, running east from 95, 40.

### Bugs
**3. A signal during a long review ends the program without saving or printing the sketch.**
- Input: open the large deck, and remove its file from outside. Press Space at 150, 50, and wait for
  "NOT SAVED". Press `l` and Space, and a second later send SIGTERM.
- Right: the sketch is printed, as it is when the program is idle. NOTES.md says "However the
  program ends, it checks the file", and that a sketch whose file was removed is printed.
- Seen: about 5 s later, "stopped: the grace period after a signal ran out". There's no file and no
  print, so the whole sketch is gone.
- With the file in place, the file survives but lacks the edit that was being reviewed. Closing the
  terminal does the same. Ctrl-C waits for the review, and saves.

**4. An edit takes six times as long as README.md says.**
- Input: open the large deck, and press Space at 150, 50.
- Right: "under 2 seconds", for a deck of just this size, or 7 with booms. Those are the times that
  the owner accepted.
- Seen: 12 s to open and 12.6 s for the edit, with the screen frozen. With a 130 m boom on each
  crane, its foot at 8 m, the edit took 15.6 s. Edits typed ahead each take as long again.
- It isn't a slow machine: the decks in test/large.py that have a handover and 10 m areas opened in
  0.1 to 1 s.

**5. With a long name, the screen doesn't say that the second crane's boom was taken as level.**
- Input: the handover in bug 1, without Hatch, at 80 by 24. Name the cranes "Port forward pedestal
  crane (50 t Liebherr BOS)" and "Starboard aft pedestal crane". Neither has a boom. Press `o`.
- Right: both are named. NOTES.md has "The screen says so whenever that crane's steps are listed."
- Seen: both cranes' steps, over "The boom was taken as level for Port forward pedestal crane (50 t
  Liebherr BOS)…".

### For the owner to decide
10. **A sheet can say `ALLOWED` for a sketch that a colleague has since made forbidden.** Open the
    first review's sketch in two runs. In one, add a 2 by 1 zone at 28, 19, and quit. The other
    still says `ALLOWED`, and `s` writes the five steps through the zone. Nothing warns that the
    file has changed until that run edits or quits.
11. **README.md's "over 20 s" can be minutes.** Make the large deck's landing areas 50 by 50, 1 m
    apart from 2, 12. It took 158 s to open, with nothing on the screen meanwhile.
12. **No room at an end gets no `X` on the map.** Add equipment Tank, 2 by 2 and 3 m high, at
    31.2, 25, to the first review's sketch. The list has an `X`, but the map has only the point's
    number, so without colour it shows no fault. No support at an end does get its `S`.
13. **"NOT SAVED" can lose its reason.** With a file name of 70 characters or more, in a folder
    that's missing, the line is cut off within the name. The reason is only given at the end.
