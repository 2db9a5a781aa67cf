# Notes

## Open questions
None.

## Rules that must always hold
1. A crane is never asked to lift more than its chart allows, anywhere along the path. Between two
   entries the lower capacity applies, outside the chart there is none, and the slings count.
2. No part of the load's outline passes over a zone, or hits equipment.
3. The hook is never asked to go higher than it can at that radius.
4. A handover is offered only where both cranes can carry the load and its slings, and only if both
   halves of the lift keep the rules above.
5. The steps take the load along the path that was checked, and a forbidden lift gets no steps.
6. What the screen says is about the sketch as it is now, never an earlier one.
7. A sketch isn't lost without warning, even if it's never edited. That covers sheets and SIGTERM.
8. A sketch that an earlier version saved still opens.
9. A load is never hooked on or unhooked where its base isn't supported.
10. A load that lands up to 0.2 m from a handover's spot is still wholly in the landing area, and
    both cranes can still lift it.
11. A crew that follows the steps never brings an entered boom into anything on the deck, or into
    its own load.
12. A sketch with no booms gets the verdict, faults, options and steps that it got before a boom
    could be entered.
13. A lift sheet has exactly the steps or faults that were listed when it was written.
14. A write that fails never leaves part of a sheet.
15. The steps say whenever tag lines must hold the load.
16. No sheet is written once the sketch's file is found to have been changed by something else.
17. The steps name only a place that supports the load.

## Other rules
- Lengths are typed to 0.1 m and weights to 1 kg. Anything finer is refused, and never rounded.
- A deck's sides are 1 m to 1,000 m. Radii, heights and a load's sides go up to 200 m, and weights
  to 100,000 t. A boom may be up to 1,000 m long, so that any chart can have one. The deck can't
  shrink past what's on it.
- A chart has at least two entries. Exactly on an entry, that entry's own capacity applies, and a
  load that equals the capacity is allowed.
- A crane can't be given the name of another, even in other capitals, since the steps go by name.
  A file in which two share a name still opens. Areas may share a name, but only if it's typed.
- The map marks a crane with the first number in its name, so Crane 2 is C2. Those with no number
  get the lowest that are left.
- Every height is from the deck, even for a thing that stands on another.
- A crane swings all the way round.
- A boom's length and foot are given together or not at all, and the length has to exceed the
  chart's last radius. A form or a file that breaks this is refused, with the reason. The hook's
  least drop is 2 m by default, and is only kept with a boom.
- An entered boom is a straight line from its foot, at the crane's centre, to its tip, above the
  load's centre. The hook goes no higher than the tip less the drop, or than Highest hook.
- Where that's too low to lift the load over something, it's `X`. Where it's too low for the height
  that the leg is flown at, it's `H`, unless the leg has an `X` (one for no room at an end doesn't
  count). `H` suggests another path point, unless the load couldn't clear even the bare deck there.
- Within the side gap of equipment, a landing area or its own load's outline, an entered boom has to
  be above that thing's top by the gap underneath, or it's `B`. A thing that has an `X` on a leg
  gets no `B` there, and nor does the load at the height that would clear that thing.
- Those checks take the boom as 0.3 m shorter and its side gap as 0.3 m wider, and a fault gives the
  lowest height on its stretch as they take it. They never refuse a lift that would pass with a boom
  0.5 m shorter and both gaps 0.5 m wider. They aren't made outside the chart.
- With no boom entered, the hook has one height for every radius, and the boom is taken to be level
  at that height, so only what's at least that tall stops it. The screen says so whenever that
  crane's steps are listed.
- A zone is closed to the boom, at any height, as well as the load, unless its setting opens it to
  the boom.
- A load may spin, so its outline is the circle that its corners sweep, unless tag lines hold it
  east-west or north-south.
- For a held load, "Keep the load's length north-south with tag lines." (or east-west) is under each
  crane's heading, on the screen and on a sheet. It isn't a step. It's wrapped, and if the list is
  scrolled so that only part of it would show, none of it does.
- The path is straight lines, and the load's centre stays over the deck. In flight, its outline
  may overhang.
- The load keeps a gap at its side (0.5 m by default) and underneath (1 m). Exactly that gap is
  enough, once the outline and the pedestals are rounded outward to 0.1 m. The boom keeps the side
  gap too.
- A step swings and reaches together, at steady rates. That takes the load up to 0.3 m off the drawn
  line, which comes out of the side gap, so the gap can't be set lower.
- Steps give bearings to 0.1° and radii to 0.1 m, so a load may land up to 0.2 m from its point.
- So at a handover the whole outline (with no gap) is at least 0.2 m inside every edge of the landing
  area, and both cranes can carry the load at every radius within 0.2 m of the spot's. Exactly 0.2 m
  is enough. The drawn pick-up and set-down need no such margin. An entered boom keeps its rules
  anywhere within that 0.2 m too.
- The program chooses the heights. Each leg is flown as low as what's under it allows.
- At each end, the load stands on the highest thing under its centre. Anything higher within its
  outline and side gap forbids the lift.
- There its base (length by width, with no gap) has to lie on one thing of that height: a piece of
  equipment, a landing area or, at height 0, the deck. Two side by side don't add up. It may overhang
  each edge by 0.05 m. It lies as tag lines hold it, or else either east-west or north-south.
- At the pick-up and the set-down, the steps name the area that bears the base: the one added first,
  if several do, and "the deck" if none does. At a handover, both cranes' steps name the landing
  area that the verdict names.
- An end with no such support forbids the lift, and leaves no options. The map shows `S` there in
  place of the point's number.
- No load passes over a crane's pedestal, and no boom over another crane's.
- A raised landing area is an obstacle, like equipment of its height.
- When a lift is forbidden, the options are another crane alone, and then handovers from the chosen
  crane. Only if there are none are handovers from other cranes tried. A lift has one handover at
  most. Looking at an option doesn't change the drawn path.
- A handover's landing area may be off the path. The detour keeps as many drawn points as it can,
  and says how many it leaves out.
- A landing area is tried from its middle outward, on a grid of up to 101 by 101 spots. README.md
  gives the smallest handover that this is sure to find.
- A load isn't handed over in the area where it starts, to a crane that could do the whole lift. Nor
  is it in the area where it starts or ends, at a spot where either crane alone could go the way that
  keeps the most drawn points. The area's other spots are still tried.
- The cursor picks a path point, or else a crane, or else the smallest area, from up to 0.5 m away.
  Of two that tie, it picks the later, which is the one that the map shows.
- A file that isn't a valid sketch is refused. If something else changes the file while it's open,
  it isn't overwritten. While saving fails the screen says so, and the sketch is printed at the end.
- However the program ends, it checks the file, even if nothing was edited. If that's been removed or
  changed, or can't be read, it's left alone, the sketch is printed with the reason, and the exit
  code is 1, unless a signal ended it. A new name that was never written ends quietly.
- SIGTERM and a closed terminal wait for that check, with no time limit. So they wait for a review
  that's under way, even the first, for edits that were typed ahead and already read, and for a disk
  or a terminal that has stalled. Ctrl-C before the screen is up still ends it at once, unchecked.
- With a file, `N` asks before it erases the sketch, and only `y` agrees. Clearing the path or
  removing a thing doesn't ask, but says how to undo it. Undo lasts until the program ends.
- Without a file, `q` asks before it drops changes. Ctrl-C doesn't.
- `s` offers `lift.txt`, and then the last name that was written in this run. A name is relative to
  the folder where the program was started, and may lead out of it, or be a full path. No folder is
  created. With nothing listed, `s` says so and asks nothing.
- A sheet replaces a file without a question. It's refused for the open sketch's file, a file that
  can't be read, and a folder, a pipe or a device. It's also refused for any file whose first
  character is `{`, after any byte-order mark (UTF-8, UTF-16 or UTF-32) and Unicode white space. If
  it can't be written, the form stays open with the reason.
- Every sheet is refused if, at Enter, the sketch's file holds anything but what this run last
  opened or saved there. That's looked at afresh each time. A sketch's file that's missing or can't
  be read doesn't stop a sheet, and nor does a folder, a pipe or a device in its place.
- Writing a sheet isn't an edit: the cursor, the option, undo and whether `q` asks all stay the same.
- A sheet is UTF-8. A control character in a name is written as U+FFFD, so it can't start a line.
