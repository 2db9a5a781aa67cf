# Notes

## Open questions
None.

## Rules that must always hold
1. A crane is never asked to lift more than its chart allows, anywhere along the path. Between two
   entries the lower capacity applies, outside the chart there is none, and the slings count.
2. No part of the load's outline passes over a zone, or hits equipment.
3. The hook is never asked to go higher than it can at that radius.
4. A crew that follows the steps never brings an entered boom into anything on the deck, or into
   its own load.
5. A load is never hooked on or unhooked where its base isn't supported, and the steps name only a
   place that supports it.
6. A handover is offered only if both halves of the lift keep the rules above. A load that lands up
   to 0.2 m from its spot is still wholly in the landing area, and both cranes can still lift it and
   its slings.
7. The steps take the load along the path that was checked, and a forbidden lift gets no steps.
8. The steps say whenever tag lines must hold the load. "Keep the load's length north-south with tag
   lines." (or east-west) is under each crane's heading, on the screen and on a sheet, and isn't a
   step. It's wrapped, and if the list is scrolled so that only part of it would show, none does.
9. What the screen says is about the sketch as it is now, never an earlier one.
10. A sketch isn't lost without warning, even if it's never edited. That covers sheets and SIGTERM.
11. A sketch that an earlier version saved still opens.
12. A lift sheet has exactly the steps or faults that were listed when it was written, and a write
    that fails never leaves part of one.
13. No sheet is written if, at Enter, the sketch's file is found to hold anything but what this run
    last opened or saved there. That's looked at afresh each time. A folder, a pipe or a device in
    the file's place doesn't stop a sheet.

## Other rules

### What can be entered
- Lengths are typed to 0.1 m and weights to 1 kg. Anything finer is refused, and never rounded.
- A deck's sides are 1 m to 1,000 m. Radii, heights and a load's sides go up to 200 m, and weights
  to 100,000 t. A boom may be up to 1,000 m long, so that any chart can have one. The deck can't
  shrink past what's on it.
- A chart has at least two entries. Exactly on an entry, that entry's own capacity applies, and a
  load that equals the capacity is allowed.
- A crane can't be given the name of another, even in other capitals, since the steps go by name.
  A file in which two share a name still opens. Areas may share a name, but only if it's typed.
- A boom's length and foot are given together or not at all, and the length has to exceed the
  chart's last radius. A form or a file that breaks this is refused, with the reason. The hook's
  least drop is 2 m by default, and is only kept with a boom.

### The load in flight
- A crane swings all the way round.
- A load may spin, so its outline is the circle that its corners sweep, unless tag lines hold it
  east-west or north-south.
- The load's centre stays over the deck. In flight, its outline may overhang.
- The load keeps a gap at its side (0.5 m by default) and underneath (1 m). Exactly that gap is
  enough, once the outline and the pedestals are rounded outward to 0.1 m. The side gap can't be set
  below 0.3 m, which is how far the steps may stray. Every boom keeps the side gap too.
- A raised landing area is an obstacle, like equipment of its height.
- A zone is closed to the boom unless its setting opens it. It's always closed to the load.
- The program chooses the heights. Each leg is flown as low as what's under it allows.
- A step swings and reaches together, at steady rates. It gives bearings to 0.1° and radii to 0.1 m,
  so a load may land up to 0.2 m from its point.

### Faults of height
- A hook that's too low to lift the load over something gets `X`. One that's too low for the height
  that the leg is flown at gets `H`, unless the leg has an `X` (one for no room at an end doesn't
  count). `H` suggests another path point, unless the load couldn't clear even the bare deck there.
- A thing that has an `X` on a leg gets no `B` there, and nor does the load at the height that would
  clear that thing.
- A fault of an entered boom gives the lowest height on its stretch. Its height isn't checked
  outside the chart.
- A boom that's taken as level passes over any equipment or landing area below Highest hook.

### The ends of a lift
- The load stands on the highest thing under its centre. Anything higher within its outline and
  side gap forbids the lift.
- Its base (length by width, with no gap) lies on a piece of equipment, a landing area or, at
  height 0, the deck. Two side by side don't add up.
- If several areas bear the base, the steps name the one that was added first.
- An end with no support leaves no options. The map shows `S` there in place of the point's number.

### Options and handovers
- When a lift is forbidden, the options are another crane alone, and then handovers from the chosen
  crane. Only if there are none are handovers from other cranes tried. A lift has one handover at
  most. Looking at an option doesn't change the drawn path.
- A handover's 0.2 m is measured from the outline with no gap, and exactly that is enough. The drawn
  pick-up and set-down need no such margin.
- A handover's landing area may be off the path. The detour keeps as many drawn points as it can.
- A landing area is tried from its middle outward, on a grid of up to 101 by 101 spots.
- A load isn't handed over in the area where it starts, to a crane that could do the whole lift. Nor
  is it in the area where it starts or ends, at a spot where either crane alone could go the way that
  keeps the most drawn points. The area's other spots are still tried.

### The map and the keys
- The map marks a crane with the first number in its name, so Crane 2 is C2. Those with no number
  get the lowest that are left.
- The cursor picks a path point, or else a crane, or else the smallest area, from up to 0.5 m away.
  Of two that tie, it picks the later, which is the one that the map shows.
- With a file, `N` asks before it erases the sketch, and only `y` agrees. Clearing the path or
  removing a thing doesn't ask, but says how to undo it. Undo lasts until the program ends.
- Without a file, `q` asks before it drops changes. Ctrl-C doesn't.

### The sketch's file
- A file that isn't a valid sketch is refused. If something else changes the file while it's open,
  it isn't overwritten. While saving fails the screen says so, and the sketch is printed at the end.
- However the program ends, it checks the file. If that's been removed or changed, or can't be read,
  it's left alone, the sketch is printed with the reason, and the exit code is 1, unless a signal
  ended it. A new name that was never written ends quietly.
- SIGTERM and a closed terminal wait for that check, with no time limit. So they wait for the first
  review too, for edits that were typed ahead and already read, and for a disk or a terminal that
  has stalled.

### The lift sheet
- Its name may lead out of the working folder, or be a full path. No folder is created.
- With nothing listed, `s` says so and asks nothing.
- It's refused for the open sketch's file, a file that can't be read, and a folder, a pipe or a
  device. If it can't be written, the form stays open with the reason.
- The search for a file's opening `{` skips Unicode white space, and the byte-order mark of UTF-8,
  UTF-16 or UTF-32.
- Writing a sheet doesn't change whether `q` asks.
- A sheet is UTF-8. A control character in a name is written as U+FFFD, so it can't start a line.
