// A crane's boom: a straight line from its foot, at the crane's centre, to its tip, above the load.
import ./load
import ./units { Distance, Height }

pub const usual_drop = 20

// The length isn't a Length, since it has to exceed the longest radius.
pub data Boom {
  length: Distance,
  foot: Height,
  drop: Height = usual_drop,  // the least that the hook hangs below the tip
}

// The checks take the boom as this much shorter, and the gap at its side as this much wider. That
// allows for wherever the steps stray to.
pub const drift_allowance = load.max_drift

// Returns how far the tip is above the foot, as the checks take it.
pub fn Boom.rise(self, squared_radius: Int) -> Int {
  claim result >= 0
  claim if result > 0 and squared_radius >= 0 {
    @length >= drift_allowance
      and result * result + squared_radius
        <= (@length - drift_allowance) * (@length - drift_allowance)
  }

  shorter = max(@length - drift_allowance, 0)
  max(shorter * shorter - squared_radius, 0).isqrt()
}
