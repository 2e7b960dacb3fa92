// What a figure's packing is, with no queue or size limit. Only claims use this file.

import ./figures { Figure }
import ./gaps { Gap, Side }
import ./views { View }

// The way to a gap, and so to the circle that fills it. It begins at one of the figure's own gaps,
// and each side picks one of the three parts that a filler leaves.
pub spec data Route { start: Int, sides: List<Side> }

pub spec fn Route.then(self, side: Side) -> Route {
  Route { start: @start, sides: @sides + [side] }
}

pub spec fn Route.first(self, count: Int) -> Route {
  require 0 <= count <= @sides.size

  Route { start: @start, sides: @sides[..count] }
}

// Whether another route is this one, or goes on from it.
pub spec fn Route.leads_to(self, other: Route) -> Bool {
  @start == other.start and @sides.is_prefix_of(other.sides)
}

// The side that another route takes next, if it goes on from this one.
pub spec fn Route.turns_toward(self, other: Route) -> Side? {
  if @leads_to(other) { other.sides.get(@sides.size) } else { none }
}

// It's none if the figure has no such start, or if the gap's numbers don't fit in an IntCircle.
pub spec fn gap_at(figure: Figure, route: Route) -> Gap? {
  decreases route.sides.size

  side = route.sides.last() else return figure.starts.get(route.start)?.gap
  outer = gap_at(figure, route.first(route.sides.size - 1)) else return none
  if outer.part(side) returns inner { return inner }
  none
}

// Whether a view admits each gap along a route, including the last.
pub spec fn is_in_sight(view: View, figure: Figure, route: Route) -> Bool {
  every count in 0..route.sides.size + 1 {
    if gap_at(figure, route.first(count)) is some(gap) { view.admits_gap(gap) }
  }
}
