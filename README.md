# Platform Crane Lift Plan
This is a full-screen terminal program that helps an offshore crew plan a crane lift across their
deck. You sketch the cranes, equipment, landing areas and no-go zones, enter the load, and draw its
path. The program lists the swing, reach and hoist steps, and writes them on a lift sheet for the
crane's operator. If reach, capacity, height, a zone or a lack of support forbids the lift, it marks
where. If one crane can't finish, it looks for a landing area where another can take over.

It's a planning sketch, and knows nothing of wind, sea state or deck strength.

## A first lift
You need a terminal of 80 by 24 or more. Build the program, and start it on a file that doesn't
exist yet:

    stet build
    tmp/main pump.json

It shows an empty deck of 60 by 40 m, and its top line says
`SKETCH  Move the cursor to a crane's place, and press c.` The arrows move the cursor, but these
steps use `g`, which asks how many metres east and north to go. In a form, Tab goes to the next
field and Enter finishes.

1. **Add a crane.** Type `g` `20` Tab `10` Enter, and then `c` `Aft` Tab `5:20 20:8 30:4` Tab `20`
   Enter. That chart means 20 t at 5 m, 8 t at 20 m and 4 t at 30 m, and the hook goes up to 20 m.
   The top line says `SKETCH  Press w to enter the load.`
2. **Enter the load.** Type `w` `7.7` Tab `0.3` Tab `4` Tab `3` Tab `2` Tab `3` Enter. It weighs
   7.7 t, with 0.3 t of slings. It's 4 m long, 3 m wide and 2 m high, and the slings are 3 m high.
   The top line says `SKETCH  Press Space at the pick-up, at each turn and at the set-down.`
3. **Draw the path.** Type `g` `13` Tab `26` Enter Space, and then `g` `27` Tab `26` Enter Space.
   The top line says `ALLOWED  Aft can make the whole lift.`
4. **Put a 15 m tank in the way.** Type `g` `18` Tab `24` Enter `e` for one corner, and `g` `22` Tab
   `28` Enter Enter for the opposite one. Then type `Tank` Tab `15` Enter. The top line says
   `FORBIDDEN  Aft can't make this lift.` The map marks the path with `X`, and the list beside it
   says `Too high: clearing Tank needs the hook at 21.0 m, but it stops at 20.0 m.`
5. **Make the tank 4 m high.** The cursor is still on it, so type Enter Tab `4` Enter. The lift is
   allowed again, and the list is headed `7 steps`.
6. **Write the lift sheet.** Type `s` Enter. Under the map, it says
   `Wrote the lift sheet to lift.txt.` Press `q` to quit.

The sketch was saved in pump.json as it changed, and lift.txt now holds this:

    ALLOWED  Aft can make the whole lift.
    The boom was taken as level for Aft.

    Aft: 8 t of 8 t allowed
    1 Hook on at 336.4°, 17.5 m out
      From the deck at 0.0 m
    2 Hoist up 5.0 m to 5.0 m
    3 Swing right 11.3° to 347.7°
      and reach in 1.1 m to 16.4 m
    4 Swing right 12.3° to 0.0°
      and reach in 0.4 m to 16.0 m
    5 Swing right 12.3° to 12.3°
      and reach out 0.4 m to 16.4 m
    6 Swing right 11.3° to 23.6°
      and reach out 1.1 m to 17.5 m
    7 Hoist down to 0.0 m
      Unhook on the deck

    Bearings run clockwise from north. Heights are of the load's underside, above the deck. In a step, swing and reach together, at steady rates.

## Planning your own
`?` shows all the keys. If you start the program with no file, it opens an example to practise on,
which isn't saved. There, `n` visits each fault, `o` shows the handover, and `n` then walks through
its steps.

You outline a landing area with `a` and a no-go zone with `z`, just as you do equipment with `e`. A
height is that of the thing's top above the deck, even if it stands on something else. Tab gives the
lift to the next crane.

The map marks a forbidden stretch with `R` for reach, `W` for weight, `X` where the load is blocked,
`B` where the boom is, and `H` where the hook can't hold the height that the leg is flown at. `S`
marks a pick-up or a set-down where the load's base isn't supported. NOTES.md has the finer rules.

### The lift sheet
`s` writes what's listed beside the map to a plain text file for the crane operator: the verdict, and
every step or every fault, with nothing wrapped. For an option's steps, press `o` first.

It offers `lift.txt`, and then the last name that you wrote. A name is relative to the folder where
you started the program. A file that's already there is replaced without a question, unless it may
be a sketch. That's any file whose first character, after any byte-order mark and white space, is
`{`, and it's refused. So a sketch with a slip in it is kept, but one that no longer starts with `{`
is replaced like other text. A sheet doesn't follow later changes, so press `s` again after one.

The screen doesn't follow the sketch's file either. If something else changes that, such as a
colleague's run, the screen still shows your sketch and its verdict, but no sheet is written. Quit
and open the file again. A sketch's file that's missing or can't be read doesn't stop a sheet.

### The boom
A crane's form takes the boom's length, the height of its foot above the deck, and the hook's least
drop below the tip. To take the boom off again, type `none` as both its length and its foot.

The boom is a straight line from its foot, at the crane's centre, to its tip, above the load. At a
radius r, the tip is at foot + √(length² − r²). So it's low near the crane, and sinks as it reaches
out.

- The hook goes no higher than the tip less the drop, or than Highest hook. The line under the map
  gives that limit at the cursor, as `hook 20.3 m`.
- A leg is flown at one height. If that's too high for its far end, another path point may cure it.
- The boom keeps both gaps from equipment, landing areas and its own load. Closed zones and other
  cranes' pedestals stop it at any height.

The checks take the boom as 0.3 m shorter and its side gap as 0.3 m wider, so the heights that they
give are a little low. With no boom entered, it's taken as level at Highest hook, and the screen
says so with the steps. A real boom is lower than that near its foot.

### Known limits
- Once the open sketch's file is removed, a sheet can take its place by way of a link. The sketch is
  still printed at the end.
- A very long name can cut short the line about a level boom, or the reason after "NOT SAVED".
- If there's no room for the load at an end, the list has an `X`, but the map has none.

### How long it takes
The program reviews the sketch when it opens and after each edit, and the screen waits meanwhile.
Nearly all of a long review is the search for a handover, which is slowest when many cranes reach
many large landing areas and none will do.

These times were measured with `stet build`'s program, on a machine with 4 cores, and can vary by a
third from run to run. Each deck has about 500 obstacles, 40 landing areas, 8 cranes and 100 path
points. An edit takes about as long as opening.

| The deck | Without booms | With booms |
|-|-|-|
| That of test/large.py, with 10 m landing areas and a handover | 0.2 s | 0.8 s |
| The same, with a wall that leaves no handover | 0.5 s | 0.6 s |
| That of test/signals.py, where every crane reaches every area and there's no handover | 11 s | 14 s |
| The same, with landing areas of 50 by 50 m | 120 s | 140 s |

Ctrl-C, SIGTERM and a closed terminal all wait for an edit's review, and then the edit is saved.

## What's proved, in short
It's proved that a lift which is allowed keeps within the crane's chart, keeps the load off every
zone and clear of all equipment, and starts and ends where the load is supported. It's also proved
that the steps are for the sketch as it is now, and that each is at a safe height.

The search for a handover isn't proved, but each one that it finds must pass a proved check before
it's offered.

The rest is only tested. That includes where the steps' bearings and radii lead, that a safe lift
isn't refused, that a sketch is never lost, what each key does, and the words on the screen and on a
sheet. No proof says that the program can't panic.

`stet prove --thorough` checks the proofs, and `stet test --thorough --scripts` runs the tests. The
next three sections give the detail.

## What's proved
**The lift.** If it's allowed, then all along the straight lines between its drawn points:
- The load and its slings are within the crane's chart. Between two entries they're within both.
- The load's whole outline, with its side gap, keeps off every zone and every pedestal. It clears
  all equipment by the gap underneath, at a height that the hook can reach.
- The boom keeps off closed zones and the other cranes' pedestals. A boom that wasn't entered also
  keeps off anything that's as high as Highest hook.

At both ends, nothing within the load's outline is higher than what's under its centre. One thing
of that height bears the whole base, but for 0.05 m at each edge.

Three things are left to the crew:
- The steps can take the load up to 0.3 m off those lines, and that comes out of the side gap.
- The load has to face the right way. If you said that tag lines hold it, they must, and the steps
  say so under each crane's heading. If it may spin, its base may fit at an end only east-west, or
  only north-south, and the steps don't mention that.
- Neither the load nor the boom is checked against another crane's boom.

**An entered boom** keeps these rules at the height that each leg is flown at, even with the load
0.3 m off its line, so long as that isn't past the end of the chart:
- The tip is above the hook by the least drop.
- Wherever the boom is within the side gap of equipment, a landing area or the load, it's above that
  thing by the gap underneath. The side gap is kept in full with the load 0.2 m off its line or a
  handover's spot. Farther off, it may be 0.1 m less.

**The steps** are only ever worked out for a lift that keeps those rules.
- They start and end at the height of what the load stands on. Each step between is at a height
  that keeps the gap underneath all along its leg, and that the hook and the boom allow.
- The load is never hoisted while it swings or reaches.
- Each step's hoist, swing and reach add up to the height, bearing and radius that it ends at.

Where the bearings and radii lead is only tested: that they start at the pick-up, follow each leg in
turn and end at the set-down. The steps keep within the chart and clear of everything only if they
do.

**The lift or option that's listed** is for the sketch as it is now.
- An allowed lift is the chosen crane on the drawn path. A forbidden lift is never one of its own
  options.
- Each crane's part keeps all the rules above. The capacity in its heading covers the load and its
  slings, and is within that crane's chart all the way.
- The place that's worked out for each hook-on and unhook bears the load's base. At the pick-up and
  the set-down it's the first area that does, or else the deck. At a handover it's that landing area
  for both cranes. Putting the place's name in the step is only tested.
- The path starts at the drawn pick-up and ends at the drawn set-down. A second crane takes the load
  from where the first left it, at the same height. For a handover, all this is checked as it runs
  (see below).

**The sketch.** No edit leaves anything off the deck, for which its file would be refused. If the
cranes' names all differ, no form makes two the same. The program uses files only to open, save and
check the sketch, and to write a lift sheet.

**A lift sheet** is only written by replacing the whole file at once. Opening its form and writing
it don't change the sketch, the cursor, the option shown or what undo does. The code that writes a
sheet reports success only once the write has succeeded. That the screen passes this on, that the
sheet goes to the name you typed, and what it says are only tested.

Before each write, two checks have passed. If the sketch's file was read, it held what this run had
noted as its own, and if the file to be replaced was read, its first character wasn't `{`. When each
is read, what's noted as this run's own, and finding the first character are only tested.

## What's checked as it runs
The search for a handover isn't proved. Each one that it finds is checked before it's offered, and
a failure is a panic. It's proved that one which passes has all of these:
- Two different cranes can each carry the weight anywhere within 0.2 m of the spot, and both halves
  are safe lifts.
- The load's whole outline is 0.2 m inside the landing area, and it stands at that area's height.
- The two halves keep to the drawn points, apart from the number that it says it leaves out.

## What's only tested
- That following the steps' words is safe. On 3,000 random decks, with and without booms, a model
  crane reads every route's words and makes the moves. It has to keep to the chart, the hook's limit
  and the gap underneath, stay within 0.3 m of the line, and visit the path's points in order. It
  has to keep the side gap too, less however far it is off the line.
- That a boom's checks refuse nothing that would pass with a boom 0.5 m shorter and both gaps 0.5 m
  wider, and that each fault gets the right letter.
- That a safe lift isn't refused, that a handover is found, and the order of the options. On a
  landing area of up to 50 m a side, one is found whenever the spots that would do include a square
  of 0.5 m, with its sides east-west and north-south. The middle of any area is tried. A narrower
  strip can be missed, and so can that square on a larger area.
- That a sketch isn't lost: `N` and `q` ask when they should, and saving goes through simulated
  crashes, power cuts, disk faults and changes by another program. However the program ends, it
  prints the sketch if the file no longer holds it. That includes SIGTERM during a long review, but
  not `kill -9`, or Ctrl-C before the screen is up.
- That each crane's steps say when tag lines must hold the load, on the screen and on a sheet.
- That a lift sheet has the screen's words, that it never replaces a file that starts with `{`, and
  that it's refused when something else has changed the sketch's file.
- That a crash, a power cut or a full disk leaves the earlier file or the whole sheet. A crash can
  also leave a hidden temporary file beside it, which the next write of that sheet removes.
- What each key does, and that a value which is typed by a label is the one that the sketch gets.
- Where on a leg a fault is marked, what the cursor picks, and all that's drawn or worded.

## The code
| In src/ | What's there |
|-|-|
| units, geometry, chart, boom, load, plan | The sketch, and exact arithmetic on it |
| lift, sweep | What forbids a lift, and where a sloping boom is too low |
| steps, blame, handover, review, draft | The steps, where the faults are, and other ways to lift |
| lift_rules, sweep_rules, step_rules, review_rules | The rules that the claims are stated in |
| geometry_proofs, geometry_places, sweep_proofs | The algebra behind them |
| app, editing, form, entry | What the user can do |
| view, map, picture, viewport, listing, report, dialogs, help, styles | The screen and the keys |
| lift_sheet, sheet_file, encoding | The listed steps or faults as plain text, and writing that where it harms no sketch |
| main, storage, example | Starting and saving. The file is JSON, in decimetres and kilograms |

Most modules have their tests beside them, in a .tests file of the same name. The other tests and
their helpers are these:

| Where | What's there |
|-|-|
| src/main.tests, main_saving.tests, main_sheet.tests | The whole program: starting and ending, keeping a sketch, and writing a sheet |
| src/rehearsal.tests | A model crane that follows the steps on random decks |
| src/boom_model.tests, order_reader.tests | Models for the tests, which share none of the program's checks |
| src/fixtures.tests, random_decks.tests | Sketches for the tests |
| src/desk.tests, main.fakes | A screen to type at, and a fake terminal and disk |
| test/ | Scripts that run the built program. Those in Python share harness.py |
