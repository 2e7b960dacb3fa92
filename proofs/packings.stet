// The bookkeeping and the lemmas behind Packing's claims.

part of packings

spec fn calls_for(job: Job, route: Route, circle: Circle) -> Bool {
  job.is_due(route) and circle.radius >= job.smallest_radius
}

// Whether a circle is the one at the end of a route.
spec fn is_at(figure: Figure, route: Route, circle: Circle) -> Bool {
  circle.bend >= 0
    and circle.is_exact(figure)
    and gap_at(figure, route) is some(gap)
    and circle.shows(figure.scale, gap.filler)
}

spec fn accounts_for(job: Job, close_ups: [Job], route: Route, circle: Circle) -> Bool {
  is_at(job.figure, route, circle)
    and (calls_for(job, route, circle)
      or any close_up in close_ups { calls_for(close_up, route, circle) })
}

// Whether the lists have only grown, and by circles that this job calls for.
spec fn has_extended(
  job: Job,
  old_circles: [Circle],
  old_routes: [Route],
  circles: [Circle],
  routes: [Route],
) -> Bool {
  circles.size == job.figure.starter_count + routes.size
    and old_circles.size <= circles.size
    and (every at, circle in old_circles { identical(circles[at], circle) })
    and old_routes.is_prefix_of(routes)
    and every at in old_routes.size..routes.size {
      calls_for(job, routes[at], circles[job.figure.starter_count + at])
        and is_at(job.figure, routes[at], circles[job.figure.starter_count + at])
    }
}

// Whether the lists have the same routes as before, each with the same circle.
spec fn has_reordered(
  figure: Figure,
  old_circles: [Circle],
  old_routes: [Route],
  circles: [Circle],
  routes: [Route],
) -> Bool {
  starter_count = figure.starter_count
  starter_count + old_routes.size == old_circles.size == circles.size == starter_count + routes.size
    and (every route in old_routes { routes.has(route) })
    and every at, route in routes {
      any from, own in old_routes {
        own == route and circles[starter_count + at].is_moved(old_circles[starter_count + from])
      }
    }
}

// The circles and the family point to each other.
spec fn has_shown(family: Family, circles: [Circle]) -> Bool {
  opaque

  (every at, circle in circles {
    circle.index == at
      and 0 <= Int(circle.id) < family.places.size
      and family.positions()[Int(circle.id)] == at
      and circle.bend == family.bend(Int(circle.id))
      and family.shown.get(circle.shape.location()) == circle.id
  })
    and every id, position in family.positions() {
      if position is some(at) { circles.get(at) is some(circle) and Int(circle.id) == id }
    }
}

// The family has the same route for each added circle, and none for a starting one.
spec fn has_routes(figure: Figure, places: [Place], circles: [Circle], routes: [Route]) -> Bool {
  circles.size == figure.starter_count + routes.size and every at, circle in circles {
    places.get(Int(circle.id)) is some(place)
      and place.route()
        == if at < figure.starter_count { none } else { some(routes[at - figure.starter_count]) }
  }
}

// The id of the packing's own circle that's in the same place as this one.
spec fn Packing.id_at(self, circle: Circle) -> Id? { @family.shown.get(circle.shape.location()) }

// Whether a disc's size, as a caller reads it, is that of its bend.
spec fn is_measured(figure: Figure, circle: Circle) -> Bool {
  circle.bend >= 0
    and circle.is_exact(figure)
    and identical(circle.radius, figure.scale.radius_of(circle.bend))
    and identical(circle.curvature, figure.scale.curvature_of(circle.bend))
}

spec fn are_measured(figure: Figure, circles: [Circle]) -> Bool {
  every at in figure.starter_count..circles.size { is_measured(figure, circles[at]) }
}

// A fill goes by bends, and a close-up by the sizes that a caller reads.
spec fn are_in_order(figure: Figure, circles: [Circle]) -> Bool {
  every at in figure.starter_count + 1..circles.size {
    if figure.has_ordered_sizes() {
      circles[at - 1].bend <= circles[at].bend or not circles[at].is_larger(circles[at - 1])
    }
  }
}

// Whether no added circle, up to this one, has a larger one after it.
spec fn is_settled(circles: [Circle], starter_count: Int, at: Int) -> Bool {
  every first, earlier in circles {
    every second, later in circles {
      if starter_count <= first <= at and first < second { not later.is_larger(earlier) }
    }
  }
}

spec fn keeps_settled(figure: Figure, old_circles: [Circle], circles: [Circle]) -> Bool {
  circles.size == old_circles.size and every at, circle in old_circles {
    if is_settled(old_circles, figure.starter_count, at) { identical(circles[at], circle) }
  }
}

// The three readings of a size never disagree.
proof fn sizes_compare(figure: Figure, a: Circle, b: Circle) {
  require figure.has_ordered_sizes(), is_measured(figure, a), is_measured(figure, b)
  claim a.is_no_smaller(b) == not b.is_larger(a)
  claim if a.bend <= b.bend { a.is_no_smaller(b) }

  figure.scale.sizes_follow_bends(min(a.bend, b.bend), max(a.bend, b.bend))
}

proof fn sizes_can_be_sorted(figure: Figure, circles: [Circle]) {
  require figure.starter_count <= circles.size, are_measured(figure, circles)
  claim if figure.has_ordered_sizes() {
    is_strict_weak_order(circles[figure.starter_count..], Circle.is_larger)
  }

  if not figure.has_ordered_sizes() { return }
  prove every a in circles[figure.starter_count..] {
    every b in circles[figure.starter_count..] {
      a.is_no_smaller(b) == (not b.is_larger(a)) and (a.is_no_smaller(b) or b.is_no_smaller(a))
    }
  } by {
    sizes_compare(figure, a, b)
    sizes_compare(figure, b, a)
  }
}

// A stable sort leaves the settled circles where they are.
proof fn settled_stays(
  figure: Figure,
  family: Family,
  circles: [Circle],
  sorted: [Circle],
  at: Int,
) {
  spec starter_count = figure.starter_count

  require has_shown(family, circles), starter_count <= at < circles.size == sorted.size
  require identical(sorted[..starter_count], circles[..starter_count]),
    is_settled(circles, starter_count, at)
  require sorted[starter_count..].sorted(Circle.is_larger),
    keeps_ties(sorted[starter_count..], circles[starter_count..], Circle.is_larger)
  decreases at

  claim every before in 0..at + 1 { sorted[before].index == before }

  sort_keeps_all(figure, family, circles, sorted)
  if at > starter_count { settled_stays(figure, family, circles, sorted, at - 1) }
  if sorted.find_where(circle => circle.index == at) is some(now) and now > at {
    tied_items_kept_order(
      sorted[starter_count..],
      circles[starter_count..],
      at - starter_count,
      now - starter_count,
      Circle.is_larger,
    )
  }
}

// When circles are put after a packing's own, just a larger one can unsettle one of those.
proof fn Packing.only_new_ones_unsettle(self, circles: [Circle], at: Int) {
  spec starter_count = @job.figure.starter_count

  require @job.figure.has_ordered_sizes(), starter_count <= at < @circles.size <= circles.size
  require are_measured(@job.figure, circles), not is_settled(circles, starter_count, at)
  require every index, circle in @circles { identical(circles[index], circle) }

  claim any new in @circles.size..circles.size { circles[new].is_larger(circles[at]) }

  prove every first in starter_count..@circles.size {
    every second in first..@circles.size { @circles[first].is_no_smaller(@circles[second]) }
  } by {
    @sizes_are_in_order(first, second)
  }
}

proof fn Packing.gives_way_to_larger(
  self,
  unsorted: [Circle],
  unsorted_routes: [Route],
  circles: [Circle],
  routes: [Route],
) {
  spec starter_count = @job.figure.starter_count

  require has_reordered(@job.figure, unsorted, unsorted_routes, circles, routes),
    are_measured(@job.figure, unsorted)
  require @routes.is_prefix_of(unsorted_routes), are_distinct(unsorted_routes)
  require every at, circle in @circles { identical(unsorted[at], circle) }
  require if @job.figure.has_ordered_sizes() { keeps_settled(@job.figure, unsorted, circles) }

  claim if @job.figure.has_ordered_sizes() { @keeps_indexes_in(circles, routes) }

  if not @job.figure.has_ordered_sizes() { return }
  prove every new in @circles.size..unsorted.size {
    any other, route in routes {
      route == unsorted_routes[new - starter_count]
        and not @routes.has(route)
        and circles[starter_count + other].is_moved(unsorted[new])
    }
  }

  prove every at in 0..@circles.size {
    if not is_settled(unsorted, starter_count, at) {
      any new in @circles.size..unsorted.size { unsorted[new].is_larger(unsorted[at]) }
    }
  } by {
    @only_new_ones_unsettle(unsorted, at)
  }
}

spec fn are_distinct(routes: [Route]) -> Bool {
  every first in 0..routes.size {
    every second in first + 1..routes.size { routes[first] != routes[second] }
  }
}

// Each circle has its own place in the family, and each place has its own route.
proof fn routes_differ(figure: Figure, family: Family, circles: [Circle], routes: [Route]) {
  require has_shown(family, circles), has_routes(figure, family.places, circles, routes)
  claim are_distinct(routes)
  claim every route: Route { routes.count_of(route) <= 1 }
}

// Until the circles are renumbered, each one's index says where it came from.
proof fn sort_keeps_all(figure: Figure, family: Family, circles: [Circle], sorted: [Circle]) {
  spec starter_count = figure.starter_count

  require has_shown(family, circles), starter_count <= circles.size == sorted.size
  require identical(sorted[..starter_count], circles[..starter_count]),
    is_permutation(sorted[starter_count..], circles[starter_count..])

  claim every at, circle in sorted {
    (if at < starter_count {
      circle.index == at
    } else {
      starter_count <= circle.index < circles.size
    }) and identical(circle, circles[circle.index])
  }

  claim every from in 0..circles.size {
    any circle in sorted { circle.index == from }
  }

  claim every first in 0..sorted.size {
    every second in first + 1..sorted.size { sorted[first].id != sorted[second].id }
  }
}

internal proof fn Packing.sizes_are_in_order(self, first: Int, second: Int) {
  spec earlier = @circles[first]
  spec later = @circles[second]

  require @job.figure.starter_count <= first <= second < @circles.size

  decreases second

  claim if @job.figure.has_ordered_sizes() { earlier.is_no_smaller(later) }

  if not @job.figure.has_ordered_sizes() { return }
  before = max(first, second - 1)
  if first < second { @sizes_are_in_order(first, before) }
  sizes_compare(@job.figure, @circles[before], later)
}

internal proof fn Packing.has_added(self, route: Route, gap: Gap) {
  require @is_full(), gap_at(@job.figure, route) == gap
  require @job.figure.scale.radius_of(gap.filler.bend) >= @job.smallest_radius
  require gap.filler.bend <= Int.max_value() or rounding_keeps_order()
  require @job.view.admits_circle(gap.filler), is_in_sight(@job.view, @job.figure, route)
  claim any at in @job.figure.starter_count..@circles.size {
    @routes[at - @job.figure.starter_count] == route
      and @circles[at].shows(@job.figure.scale, gap.filler)
  }

  way_is_open(@job, route, gap, route, gap.filler.bend)
  prove @routes.has(route)
}

// Whichever of the four is newest fills the gap between the others.
internal proof fn Packing.four_fit(self, a: Circle, b: Circle, c: Circle, d: Circle) {
  require @has(a), @has(b), @has(c), @has(d)
  require @touch(a, b), @touch(a, c), @touch(a, d), @touch(b, c), @touch(b, d), @touch(c, d)
  claim if a.whole_curvature is some(p) {
    b.whole_curvature is some(q)
      and c.whole_curvature is some(r)
      and d.whole_curvature is some(s)
      and misfit(p, q, r, s) == 0
  }

  @is_placed(a)
  @is_placed(b)
  @is_placed(c)
  @is_placed(d)
  if not @job.figure.is_whole { return }
  (some(p), some(q), some(r), some(s)) = (@id_at(a), @id_at(b), @id_at(c), @id_at(d)) else return
  (i, j, k, l) = (Int(p), Int(q), Int(r), Int(s))
  newest = max(max(i, j), max(k, l))
  if newest == i { @family.four_make_a_gap(j, k, l, i) }
  if newest == j { @family.four_make_a_gap(i, k, l, j) }
  if newest == k { @family.four_make_a_gap(i, j, l, k) }
  if newest == l { @family.four_make_a_gap(i, j, k, l) }
  prove @job.place_fits(@family.places[newest])
}

proof fn Packing.is_placed(self, circle: Circle) {
  require @has(circle)
  claim @id_at(circle) is some(id)
    and Int(id) < @family.places.size
    and if circle.whole_curvature is some(whole) {
      @job.figure.is_whole and whole == @family.bend(Int(id))
    } else {
      not @job.figure.is_whole
    }
}

// A route says where its circle is, and how large.
proof fn Packing.agrees_with(self, other: Packing) {
  require identical(@job.figure, other.job.figure),
    every route in other.routes { @routes.has(route) }
  claim @takes_in(other)
}

internal proof fn Packing.joins(
  self,
  earlier: Packing,
  alone: Packing,
  window: Window,
  smallest: F64,
) {
  require @is_full(), earlier.is_full(), alone.is_full(), @is_close_up_of(earlier, window, smallest)
  require alone.fills(@job.figure, @source.view(window), smallest)
  claim @is_union_of(earlier, alone)

  spec close_up = @close_ups[@close_ups.size - 1]
  prove identical(close_up, alone.job)
  prove every route: Route {
    @routes.has(route) == (earlier.routes.has(route) or alone.routes.has(route))
  }

  @agrees_with(earlier)
  @agrees_with(alone)
}
