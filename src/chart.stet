// A crane's load chart, which says how much it can lift at each radius.
import ./geometry { Span }
import ./units { Length, Weight }

pub data Entry { radius: Length, capacity: Weight }

pub data Chart { entries: List<Entry> }
  where entries.size >= 2
    and every i in 1..entries.size { entries[i - 1].radius < entries[i].radius }

pub fn Chart.min_radius(self) -> Length { @entries[0].radius }

pub fn Chart.max_radius(self) -> Length { @entries[@entries.size - 1].radius }

// The rule for a chart, in the specification's words: the span is within the chart, and the weight
// is within any entry that the load is on, and within both of any two that it's between.
pub spec fn allows(chart: Chart, span: Span, weight: Int) -> Bool {
  entries = chart.entries
  entries[0].radius <= span.near
    and span.far <= entries[entries.size - 1].radius
    and (every entry in entries {
      if span.near <= entry.radius <= span.far { weight <= entry.capacity }
    })
    and every i in 1..entries.size {
      if span.near < entries[i].radius and entries[i - 1].radius < span.far {
        weight <= entries[i - 1].capacity and weight <= entries[i].capacity
      }
    }
}

// Returns the most that the crane can carry all through the span, or none if that leaves the chart.
// Capacities needn't fall with the radius, since some cranes lift less close in.
pub fn Chart.capacity(self, span: Span) -> Weight? {
  claim (result is none) == (span.near < @min_radius() or span.far > @max_radius())
  claim if result is some(most) { allows(self, span, most) }
  claim if result is some(most) { most == units.max_weight or not allows(self, span, most + 1) }

  if span.near < @min_radius() or span.far > @max_radius() { return none }
  var least: Weight = units.max_weight
  for i, entry in @entries {
    is_too_far_in = i + 1 < @entries.size and @entries[i + 1].radius <= span.near
    is_too_far_out = i > 0 and @entries[i - 1].radius >= span.far
    if not is_too_far_in and not is_too_far_out { least = min(least, entry.capacity) }
  }

  least
}

pub fn Chart.can_carry(self, span: Span, weight: Int) -> Bool {
  claim if result { allows(self, span, weight) }

  @capacity(span) is some(most) and weight <= most
}

// Returns the radii at which a weight goes from liftable to not, or back.
pub fn Chart.limits_for(self, weight: Int) -> List<Length> {
  @entries.map(entry => entry.radius).filter(radius => {
    can_go_in = @can_carry(Span { near: radius - 1, far: radius }, weight)
    can_go_in != @can_carry(Span { near: radius, far: radius + 1 }, weight)
  })
}
