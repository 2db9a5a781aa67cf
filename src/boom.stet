// A crane's boom: a straight line from its foot, at the crane's centre, to its tip, above the load.
import ./units { Distance, Height }

pub const usual_drop = 20

// The length isn't a Length, since it has to exceed the longest radius.
pub data Boom {
  length: Distance,
  foot: Height,
  drop: Height = usual_drop,  // the least that the hook hangs below the tip
}
