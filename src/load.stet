// What's on the hook.
import ./geometry { Outline, root_above }
import ./units { Height, Length, Weight }

// How far the steps may take a load from the drawn line. The gap at its side is never less.
pub const max_drift = 3

pub type SideGap = Length where it >= max_drift

// Which way the load's length points. Without tag lines it can turn on the hook.
pub table Facing | title: Str {
  any            | "any way"
  east_west      | "east-west"
  north_south    | "north-south"
}

pub data Load {
  weight: Weight,
  sling_weight: Weight,
  length: Length,
  width: Length,
  height: Length,
  sling_height: Height,  // from the top of the load to the hook
  facing: Facing,
  side_gap: SideGap,
  under_gap: Length,
}

pub fn Load.gross_weight(self) -> Int { @weight + @sling_weight }

// The height of the load and its slings, which is how far its underside is below the hook.
pub fn Load.hanging_height(self) -> Int { @height + @sling_height }

// Returns the load's outline with the gap at its side. Half a side is rounded up.
pub fn Load.outline(self) -> Outline {
  claim match @facing {
    :any => result.radius >= @side_gap
      and 4 * (result.radius - @side_gap) * (result.radius - @side_gap)
        >= @length * @length + @width * @width
    :east_west => result.radius >= @side_gap
      and 2 * result.half_width >= @length
      and 2 * result.half_depth >= @width
    :north_south => result.radius >= @side_gap
      and 2 * result.half_width >= @width
      and 2 * result.half_depth >= @length
  }

  claim max(result.half_width, result.half_depth) + result.radius <= @length + @width + @side_gap

  (half_length, half_width) = (@length.ceil_div(2), @width.ceil_div(2))
  match @facing {
    :any => Outline {
      radius: root_above((@length * @length + @width * @width).ceil_div(4)) + @side_gap,
    }
    :east_west => Outline { half_width: half_length, half_depth: half_width, radius: @side_gap }
    :north_south => Outline { half_width, half_depth: half_length, radius: @side_gap }
  }
}
