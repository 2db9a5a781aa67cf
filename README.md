# Platform Crane Lift Plan
A full-screen terminal program for planning a lift across an offshore deck. Sketch the cranes,
equipment, landing areas and no-go zones, enter the load, and draw its path. It lists the swing,
reach and hoist steps, or marks where reach, capacity, height or a zone forbids the lift. If one
crane can't finish, it looks for a landing area where another can take over.

It's a planning sketch. It knows nothing of wind, sea state, deck strength or the boom's slope.

## Running it
    stet build
    tmp/main              # an example to practise on, which isn't saved
    tmp/main deck.json    # your own sketch, saved as it changes

It needs a terminal of 80 by 24 or more, and `?` shows all the keys. In the example, `n` visits each
fault, `o` shows the handover, and `n` then walks through its steps.

To plan a lift of your own:

1. Move with the arrows, and press `c` at a crane. Type its chart, as in `5:20 20:8 30:4` for 20 t
   at 5 m, 8 t at 20 m and 4 t at 30 m, and the hook's greatest height.
2. Press `e` for equipment, `a` for a landing area or `z` for a zone at one corner, and Enter at the
   opposite corner.
3. Press `w`, and type the weights and sizes of the load and its slings.
4. Press Space at the pick-up, at each turn and at the set-down. Tab changes the crane.

The map marks a forbidden stretch with `R` for reach, `W` for weight, `X` where the load is blocked,
`B` where the boom is, and `H` if the hook can't lift the load off the deck. NOTES.md has the finer
rules.

## What's proved
If a lift is allowed, then at every place on its path, and not just at the drawn points:
- The load and its slings are within the crane's chart. Between two entries they're within both.
- The load's whole outline, with its side gap, keeps off every zone and the square that's worked out
  for each pedestal. It clears all equipment at a height that the hook can reach.
- The boom keeps off the other cranes, closed zones, and anything as high as the hook can go.

The load also has room to stand at both ends. Steps are only ever worked out for a lift that keeps
these rules, and the review that's kept with a sketch is the review of that sketch.

## What's checked as it runs
The search for a handover isn't proved. Each one that it finds is checked before it's offered: both
cranes can carry the weight at the spot, and both halves pass the proved check above.

## What's only tested
- That a safe lift isn't refused, that a handover is found, and that the load fits its landing area.
- That the steps follow the path. A model crane rehearses them on 1,500 random decks.
- Where on a leg a fault is marked, and all that's drawn, worded, typed in or saved.

An edit to a deck of 540 areas, 8 cranes and 100 path points takes up to about 3 seconds to review.

## The code
| In src/ | What's there |
|-|-|
| units, geometry, chart, load, plan | The sketch, and exact arithmetic on it |
| lift, lift_rules | What forbids a lift, and the rules that its claims are stated in |
| steps, trouble, handover, review, draft | The steps, where the faults are, and other ways to lift |
| app, editing, form, entry | What the user can do |
| view, map, sheet, viewport, listing, report, dialogs, help | The screen and the keys |
| main, storage, example | Starting and saving. The file is JSON, in decimetres and kilograms |
