// The bookkeeping and the lemmas that tie the list of circles to their routes, and to their order.

part of listing

// The circles and the family point to each other.
pub spec fn has_shown(family: Family, circles: [Circle]) -> Bool {
  opaque

  (every at, circle in circles {
    circle.index == at
      and 0 <= Int(circle.id) < family.places.size
      and family.positions()[Int(circle.id)] == at
      and circle.bend == family.bend(Int(circle.id))
      and family.shown.get(circle.shape.location()) == circle.id
  })
    and every id, position in family.positions() {
      if position is some(at) { circles.get(at) is some(circle) and Int(circle.id) == id }
    }
}

// The family has the same route for each added circle, and none for a starting one.
pub spec fn has_routes(
  figure: Figure,
  places: [Place],
  circles: [Circle],
  routes: [Route],
) -> Bool {
  circles.size == figure.starter_count + routes.size and every at, circle in circles {
    places.get(Int(circle.id)) is some(place)
      and place.route()
        == if at < figure.starter_count { none } else { some(routes[at - figure.starter_count]) }
  }
}

pub spec fn calls_for(job: Job, route: Route, circle: Circle) -> Bool {
  job.is_due(route) and circle.radius >= job.smallest_radius
}

// Whether a circle is the one at the end of a route.
pub spec fn is_at(figure: Figure, route: Route, circle: Circle) -> Bool {
  circle.bend >= 0
    and circle.is_exact(figure)
    and gap_at(figure, route) is some(gap)
    and circle.shows(figure.scale, gap.filler)
}

// Whether the lists have only grown, and by circles that this job calls for.
spec fn has_extended(
  job: Job,
  old_circles: [Circle],
  old_routes: [Route],
  circles: [Circle],
  routes: [Route],
) -> Bool {
  circles.size == job.figure.starter_count + routes.size
    and old_circles.size <= circles.size
    and (every at, circle in old_circles { identical(circles[at], circle) })
    and old_routes.is_prefix_of(routes)
    and every at in old_routes.size..routes.size {
      calls_for(job, routes[at], circles[job.figure.starter_count + at])
        and is_at(job.figure, routes[at], circles[job.figure.starter_count + at])
    }
}

// Whether the lists have the same routes as before, each with the same circle.
pub spec fn has_reordered(
  figure: Figure,
  old_circles: [Circle],
  old_routes: [Route],
  circles: [Circle],
  routes: [Route],
) -> Bool {
  starter_count = figure.starter_count
  starter_count + old_routes.size == old_circles.size == circles.size == starter_count + routes.size
    and (every route in old_routes { routes.has(route) })
    and every at, route in routes {
      any from, own in old_routes {
        own == route and circles[starter_count + at].is_moved(old_circles[starter_count + from])
      }
    }
}

// Whether a disc's size, as a caller reads it, is that of its bend.
spec fn is_measured(figure: Figure, circle: Circle) -> Bool {
  circle.bend >= 0
    and circle.is_exact(figure)
    and identical(circle.radius, figure.scale.radius_of(circle.bend))
    and identical(circle.curvature, figure.scale.curvature_of(circle.bend))
}

pub spec fn are_measured(figure: Figure, circles: [Circle]) -> Bool {
  every at in figure.starter_count..circles.size { is_measured(figure, circles[at]) }
}

// A fill goes by bends, and a close-up by the sizes that a caller reads.
pub spec fn are_in_order(figure: Figure, circles: [Circle]) -> Bool {
  every at in figure.starter_count + 1..circles.size {
    if figure.has_ordered_sizes() {
      circles[at - 1].bend <= circles[at].bend or not circles[at].is_larger(circles[at - 1])
    }
  }
}

// Whether no added circle, up to this one, has a larger one after it.
pub spec fn is_settled(circles: [Circle], starter_count: Int, at: Int) -> Bool {
  every first, earlier in circles {
    every second, later in circles {
      if starter_count <= first <= at and first < second { not later.is_larger(earlier) }
    }
  }
}

pub spec fn keeps_settled(figure: Figure, old_circles: [Circle], circles: [Circle]) -> Bool {
  circles.size == old_circles.size and every at, circle in old_circles {
    if is_settled(old_circles, figure.starter_count, at) { identical(circles[at], circle) }
  }
}

pub spec fn are_distinct(routes: [Route]) -> Bool {
  every first in 0..routes.size {
    every second in first + 1..routes.size { routes[first] != routes[second] }
  }
}

// Each circle has its own place in the family, and each place has its own route.
pub proof fn routes_differ(figure: Figure, family: Family, circles: [Circle], routes: [Route]) {
  require has_shown(family, circles), has_routes(figure, family.places, circles, routes)
  claim are_distinct(routes)
  claim every route: Route { routes.count_of(route) <= 1 }
}

// The three readings of a size never disagree.
pub proof fn sizes_compare(figure: Figure, a: Circle, b: Circle) {
  require figure.has_ordered_sizes(), is_measured(figure, a), is_measured(figure, b)
  claim a.is_no_smaller(b) == not b.is_larger(a)
  claim if a.bend <= b.bend { a.is_no_smaller(b) }

  figure.scale.sizes_follow_bends(min(a.bend, b.bend), max(a.bend, b.bend))
}

proof fn sizes_can_be_sorted(figure: Figure, circles: [Circle]) {
  require figure.starter_count <= circles.size, are_measured(figure, circles)
  claim if figure.has_ordered_sizes() {
    is_strict_weak_order(circles[figure.starter_count..], Circle.is_larger)
  }

  if not figure.has_ordered_sizes() { return }
  prove every a in circles[figure.starter_count..] {
    every b in circles[figure.starter_count..] {
      a.is_no_smaller(b) == (not b.is_larger(a)) and (a.is_no_smaller(b) or b.is_no_smaller(a))
    }
  } by {
    sizes_compare(figure, a, b)
    sizes_compare(figure, b, a)
  }
}

// Until the circles are renumbered, each one's index says where it came from.
proof fn sort_keeps_all(figure: Figure, family: Family, circles: [Circle], sorted: [Circle]) {
  spec starter_count = figure.starter_count

  require has_shown(family, circles), starter_count <= circles.size == sorted.size
  require identical(sorted[..starter_count], circles[..starter_count]),
    is_permutation(sorted[starter_count..], circles[starter_count..])

  claim every at, circle in sorted {
    (if at < starter_count {
      circle.index == at
    } else {
      starter_count <= circle.index < circles.size
    }) and identical(circle, circles[circle.index])
  }

  claim every from in 0..circles.size {
    any circle in sorted { circle.index == from }
  }

  claim every first in 0..sorted.size {
    every second in first + 1..sorted.size { sorted[first].id != sorted[second].id }
  }
}

// A stable sort leaves the settled circles where they are.
proof fn settled_stays(
  figure: Figure,
  family: Family,
  circles: [Circle],
  sorted: [Circle],
  at: Int,
) {
  spec starter_count = figure.starter_count

  require has_shown(family, circles), starter_count <= at < circles.size == sorted.size
  require identical(sorted[..starter_count], circles[..starter_count]),
    is_settled(circles, starter_count, at)
  require sorted[starter_count..].sorted(Circle.is_larger),
    keeps_ties(sorted[starter_count..], circles[starter_count..], Circle.is_larger)
  decreases at

  claim every before in 0..at + 1 { sorted[before].index == before }

  sort_keeps_all(figure, family, circles, sorted)
  if at > starter_count { settled_stays(figure, family, circles, sorted, at - 1) }
  if sorted.find_where(circle => circle.index == at) is some(now) and now > at {
    tied_items_kept_order(
      sorted[starter_count..],
      circles[starter_count..],
      at - starter_count,
      now - starter_count,
      Circle.is_larger,
    )
  }
}
