# Platform Crane Lift Plan
A full-screen terminal program for planning a lift across an offshore deck. Sketch the cranes,
equipment, landing areas and no-go zones, enter the load, and draw its path. It lists the swing,
reach and hoist steps, or marks where reach, capacity, height, a zone or a lack of support forbids
the lift. If one crane can't finish, it looks for a landing area where another can take over.

It's a planning sketch. It knows nothing of wind, sea state or deck strength.

## Running it
    stet build
    tmp/main              # an example to practise on, which isn't saved
    tmp/main deck.json    # your own sketch, saved as it changes

It needs a terminal of 80 by 24 or more, and `?` shows all the keys. In the example, `n` visits each
fault, `o` shows the handover, and `n` then walks through its steps.

To plan a lift of your own:

1. Move with the arrows, and press `c` at a crane. Type its chart, as in `5:20 20:8 30:4` for 20 t
   at 5 m, 8 t at 20 m and 4 t at 30 m, the hook's greatest height, and its boom (see below).
2. Press `e` for equipment, `a` for a landing area or `z` for a zone at one corner, and Enter at the
   opposite corner. A height is that of its top above the deck, even if it's on something else.
3. Press `w`, and type the weights and sizes of the load and its slings.
4. Press Space at the pick-up, at each turn and at the set-down. Tab changes the crane.

The map marks a forbidden stretch with `R` for reach, `W` for weight, `X` where the load is blocked,
`B` where the boom is, and `H` where the hook can't hold the height that the leg is flown at. `S`
marks a pick-up or a set-down where the load's base isn't supported. NOTES.md has the finer rules.

## The lift sheet
`s` writes what's listed beside the map to a plain text file for the crane operator: the verdict, and
every step or every fault, with nothing wrapped. For an option's steps, press `o` first.

It offers `lift.txt`, and then the last name that you wrote. A name is relative to the folder where
you started the program. A file that's already there is replaced without a question, unless it may
be a sketch. That's any file whose first character, after any byte-order mark and white space, is
`{`, and it's refused. So a sketch with a slip in it is kept, but one that no longer starts with `{`
is replaced like other text. A sheet doesn't follow later changes, so press `s` again after one.

The screen doesn't follow the sketch's file either. If something else changes that, such as a
colleague's run, the screen still shows your sketch and its verdict, but no sheet is written. Quit
and open the file again. A sketch's file that's missing or can't be read doesn't stop a sheet.

## The boom
A crane's form takes the boom's length, the height of its foot above the deck, and the hook's least
drop below the tip. To take the boom off again, type `none` as both its length and its foot.

The boom is a straight line from its foot, at the crane's centre, to its tip, above the load. At a
radius r, the tip is at foot + √(length² − r²). So it's low near the crane, and sinks as it reaches
out.

- The hook goes no higher than the tip less the drop, or than Highest hook. The line under the map
  gives that limit at the cursor, as `hook 20.3 m`.
- A leg is flown at one height. If that's too high for its far end, another path point may cure it.
- The boom keeps both gaps from equipment, landing areas and its own load. Closed zones and other
  cranes' pedestals stop it at any height.

The checks take the boom as 0.3 m shorter and its side gap as 0.3 m wider, so the heights that they
give are a little low. With no boom entered, it's taken as level at Highest hook, and the screen
says so with the steps. A real boom is lower than that near its foot.

## What's proved
The proofs are about what the program works out. What each key does, and the words on the screen and
on a sheet, are only tested. No proof says that the program can't panic.

**The lift.** If it's allowed, then all along the straight lines between its drawn points:
- The load and its slings are within the crane's chart. Between two entries they're within both.
- The load's whole outline, with its side gap, keeps off every zone and every pedestal. It clears
  all equipment by the gap underneath, at a height that the hook can reach.
- The boom keeps off closed zones and the other cranes' pedestals. A boom that wasn't entered also
  keeps off anything that's as high as Highest hook.

At both ends, nothing within the load's outline is higher than what's under its centre. One thing
of that height bears the whole base, but for 0.05 m at each edge.

Three things are left to the crew:
- The steps can take the load up to 0.3 m off those lines, and that comes out of the side gap.
- The load has to face the right way. If you said that tag lines hold it, they must, and the steps
  say so under each crane's heading. If it may spin, its base may fit at an end only east-west, or
  only north-south, and the steps don't mention that.
- Neither the load nor the boom is checked against another crane's boom.

**An entered boom** keeps these rules at the height that each leg is flown at, even with the load
0.3 m off its line, so long as that isn't past the end of the chart:
- The tip is above the hook by the least drop.
- Wherever the boom is within the side gap of equipment, a landing area or the load, it's above that
  thing by the gap underneath. The side gap is kept in full with the load 0.2 m off its line or a
  handover's spot. Farther off, it may be 0.1 m less.

**The steps** are only ever worked out for a lift that keeps those rules.
- They start and end at the height of what the load stands on. Each step between is at a height
  that keeps the gap underneath all along its leg, and that the hook and the boom allow.
- The load is never hoisted while it swings or reaches.
- Each step's hoist, swing and reach add up to the height, bearing and radius that it ends at.

Where the bearings and radii lead is only tested: that they start at the pick-up, follow each leg in
turn and end at the set-down. The steps keep within the chart and clear of everything only if they
do.

**The lift or option that's listed** is for the sketch as it is now.
- An allowed lift is the chosen crane on the drawn path. A forbidden lift is never one of its own
  options.
- Each crane's part keeps all the rules above. The capacity in its heading covers the load and its
  slings, and is within that crane's chart all the way.
- The place that's worked out for each hook-on and unhook bears the load's base. At the pick-up and
  the set-down it's the first area that does, or else the deck. At a handover it's that landing area
  for both cranes. Putting the place's name in the step is only tested.
- The path starts at the drawn pick-up and ends at the drawn set-down. A second crane takes the load
  from where the first left it, at the same height. For a handover, all this is checked as it runs
  (see below).

**The sketch.** No edit leaves anything off the deck, for which its file would be refused. If the
cranes' names all differ, no form makes two the same. The program uses files only to open, save and
check the sketch, and to write a lift sheet.

**A lift sheet** is only written by replacing the whole file at once. Opening its form and writing
it don't change the sketch, the cursor, the option shown or what undo does. The code that writes a
sheet reports success only once the write has succeeded. That the screen passes this on, that the
sheet goes to the name you typed, and what it says are only tested.

Before each write, two checks have passed. If the sketch's file was read, it held what this run had
noted as its own, and if the file to be replaced was read, its first character wasn't `{`. When each
is read, what's noted as this run's own, and finding the first character are only tested.

## What's checked as it runs
The search for a handover isn't proved. Each one that it finds is checked before it's offered, and
a failure is a panic. It's proved that one which passes has all of these:
- Two different cranes can each carry the weight anywhere within 0.2 m of the spot, and both halves
  are safe lifts.
- The load's whole outline is 0.2 m inside the landing area, and it stands at that area's height.
- The two halves keep to the drawn points, apart from the number that it says it leaves out.

## What's only tested
- That following the steps' words is safe. On 3,000 random decks, with and without booms, a model
  crane reads every route's words and makes the moves. It has to keep to the chart, the hook's limit
  and the gap underneath, stay within 0.3 m of the line, and visit the path's points in order. It
  has to keep the side gap too, less however far it is off the line.
- That a boom's checks refuse nothing that would pass with a boom 0.5 m shorter and both gaps 0.5 m
  wider, and that each fault gets the right letter.
- That a safe lift isn't refused, that a handover is found, and the order of the options. On a
  landing area of up to 50 m a side, one is found whenever the spots that would do include a square
  of 0.5 m, with its sides east-west and north-south. The middle of any area is tried. A narrower
  strip can be missed, and so can that square on a larger area.
- That a sketch isn't lost: `N` and `q` ask when they should, and saving goes through simulated
  crashes, power cuts, disk faults and changes by another program. However the program ends, it
  prints the sketch if the file no longer holds it. That includes SIGTERM during a long review, but
  not `kill -9`, or Ctrl-C before the screen is up.
- That each crane's steps say when tag lines must hold the load, on the screen and on a sheet.
- That a lift sheet has the screen's words, that it never replaces a file that starts with `{`, and
  that it's refused when something else has changed the sketch's file.
- That a crash, a power cut or a full disk leaves the earlier file or the whole sheet. A crash can
  also leave a hidden temporary file beside it, which the next write of that sheet removes.
- What each key does, and that a value which is typed by a label is the one that the sketch gets.
- Where on a leg a fault is marked, what the cursor picks, and all that's drawn or worded.

An edit to a deck of 500 obstacles, 40 landing areas of 10 by 10 m, 8 cranes and 100 path points
takes under 2 seconds to review, with or without booms. If something leaves every area without a
handover, booms can take that to 7 seconds. The time grows with the number and size of the landing
areas that give no handover. If all 40 are 50 by 50 m and none does, it can take over 20 s.
Ctrl-C, SIGTERM and a closed terminal all wait for an edit's review, and then the edit is saved.

## The code
| In src/ | What's there |
|-|-|
| units, geometry, chart, boom, load, plan | The sketch, and exact arithmetic on it |
| lift, sweep | What forbids a lift, and where a sloping boom is too low |
| steps, blame, handover, review, draft | The steps, where the faults are, and other ways to lift |
| lift_rules, sweep_rules, step_rules, review_rules | The rules that the claims are stated in |
| geometry_proofs, geometry_places, sweep_proofs | The algebra behind them |
| app, editing, form, entry | What the user can do |
| view, map, picture, viewport, listing, report, dialogs, help, styles | The screen and the keys |
| lift_sheet, sheet_file, encoding | The listed steps or faults as plain text, and writing that where it harms no sketch |
| main, storage, example | Starting and saving. The file is JSON, in decimetres and kilograms |
