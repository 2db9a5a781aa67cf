# Notes

## Open questions
- **Does "nothing may pass over" include the boom?** It's taken to, since that's the safer reading.
  Each zone has a setting that opens it to the boom.
- **How high is the boom?** The spec gives no boom geometry. The boom is taken to be level at the
  crane's hook height, so only equipment at least that tall stops it. A real boom is lower near its
  foot, so draw tall equipment beside a crane as a zone.
- **Which way does the load face?** By default it may spin, so its outline is the circle that its
  corners sweep. The crew can say that tag lines hold it east-west or north-south.

## Rules that must always hold
1. A crane is never asked to lift more than its chart allows, anywhere along the path. Between two
   entries the lower capacity applies, outside the chart there is none, and the slings count.
2. No part of the load's outline passes over a zone, or hits equipment.
3. The hook is never asked to go higher than it can.
4. A handover is offered only where both cranes can carry the load and its slings, and only if both
   halves of the lift keep the rules above.
5. The steps take the load along the path that was checked, and a forbidden lift gets no steps.
6. What the screen says is about the sketch as it is now, never an earlier one.
7. A sketch isn't lost without warning.
