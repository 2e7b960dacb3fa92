// The bookkeeping and the lemmas behind Packing's claims.

part of packings

spec fn accounts_for(job: Job, close_ups: [Job], route: Route, circle: Circle) -> Bool {
  is_at(job.figure, route, circle)
    and (calls_for(job, route, circle)
      or any close_up in close_ups { calls_for(close_up, route, circle) })
}

// When circles are put after a packing's own, just a larger one can unsettle one of those.
proof fn Packing.only_new_ones_unsettle(self, circles: [Circle], at: Int) {
  spec starter_count = @job.figure.starter_count

  require @job.figure.has_ordered_sizes(), starter_count <= at < @circles.size <= circles.size
  require are_measured(@job.figure, circles), not is_settled(circles, starter_count, at)
  require every index, circle in @circles { identical(circles[index], circle) }

  claim any new in @circles.size..circles.size { circles[new].is_larger(circles[at]) }

  prove every first in starter_count..@circles.size {
    every second in first..@circles.size { @circles[first].is_no_smaller(@circles[second]) }
  } by {
    @sizes_are_in_order(first, second)
  }
}

proof fn Packing.gives_way_to_larger(
  self,
  unsorted: [Circle],
  unsorted_routes: [Route],
  circles: [Circle],
  routes: [Route],
) {
  spec starter_count = @job.figure.starter_count

  require has_reordered(@job.figure, unsorted, unsorted_routes, circles, routes),
    are_measured(@job.figure, unsorted)
  require @routes.is_prefix_of(unsorted_routes), are_distinct(unsorted_routes)
  require every at, circle in @circles { identical(unsorted[at], circle) }
  require if @job.figure.has_ordered_sizes() { keeps_settled(@job.figure, unsorted, circles) }

  claim if @job.figure.has_ordered_sizes() { @keeps_indexes_in(circles, routes) }

  if not @job.figure.has_ordered_sizes() { return }
  prove every new in @circles.size..unsorted.size {
    any other, route in routes {
      route == unsorted_routes[new - starter_count]
        and not @routes.has(route)
        and circles[starter_count + other].is_moved(unsorted[new])
    }
  }

  prove every at in 0..@circles.size {
    if not is_settled(unsorted, starter_count, at) {
      any new in @circles.size..unsorted.size { unsorted[new].is_larger(unsorted[at]) }
    }
  } by {
    @only_new_ones_unsettle(unsorted, at)
  }
}

internal proof fn Packing.sizes_are_in_order(self, first: Int, second: Int) {
  spec earlier = @circles[first]
  spec later = @circles[second]

  require @job.figure.starter_count <= first <= second < @circles.size

  decreases second

  claim if @job.figure.has_ordered_sizes() { earlier.is_no_smaller(later) }

  if not @job.figure.has_ordered_sizes() { return }
  before = max(first, second - 1)
  if first < second { @sizes_are_in_order(first, before) }
  sizes_compare(@job.figure, @circles[before], later)
}

internal proof fn Packing.has_added(self, route: Route, gap: Gap) {
  require @is_full(), gap_at(@job.figure, route) == gap
  require @job.figure.scale.radius_of(gap.filler.bend) >= @job.smallest_radius
  require gap.filler.bend <= Int.max_value() or rounding_keeps_order()
  require @job.view.admits_circle(gap.filler), is_in_sight(@job.view, @job.figure, route)
  claim any at in @job.figure.starter_count..@circles.size {
    @routes[at - @job.figure.starter_count] == route
      and @circles[at].shows(@job.figure.scale, gap.filler)
  }

  way_is_open(@job, route, gap, route, gap.filler.bend)
  prove @routes.has(route)
}

// Whichever of the four is newest fills the gap between the others.
internal proof fn Packing.four_fit(self, a: Circle, b: Circle, c: Circle, d: Circle) {
  require @has(a), @has(b), @has(c), @has(d)
  require @touch(a, b), @touch(a, c), @touch(a, d), @touch(b, c), @touch(b, d), @touch(c, d)
  claim if a.whole_curvature is some(p) {
    b.whole_curvature is some(q)
      and c.whole_curvature is some(r)
      and d.whole_curvature is some(s)
      and misfit(p, q, r, s) == 0
  }

  @is_placed(a)
  @is_placed(b)
  @is_placed(c)
  @is_placed(d)
  if not @job.figure.is_whole { return }
  (some(p), some(q), some(r), some(s)) = (@id_at(a), @id_at(b), @id_at(c), @id_at(d)) else return
  (i, j, k, l) = (Int(p), Int(q), Int(r), Int(s))
  newest = max(max(i, j), max(k, l))
  if newest == i { @family.four_make_a_gap(j, k, l, i) }
  if newest == j { @family.four_make_a_gap(i, k, l, j) }
  if newest == k { @family.four_make_a_gap(i, j, l, k) }
  if newest == l { @family.four_make_a_gap(i, j, k, l) }
  prove @job.place_fits(@family.places[newest])
}

proof fn Packing.is_placed(self, circle: Circle) {
  require @has(circle)
  claim @id_at(circle) is some(id)
    and Int(id) < @family.places.size
    and if circle.whole_curvature is some(whole) {
      @job.figure.is_whole and whole == @family.bend(Int(id))
    } else {
      not @job.figure.is_whole
    }
}

// A route says where its circle is, and how large.
proof fn Packing.agrees_with(self, other: Packing) {
  require identical(@job.figure, other.job.figure),
    every route in other.routes { @routes.has(route) }
  claim @takes_in(other)
}

internal proof fn Packing.joins(
  self,
  earlier: Packing,
  alone: Packing,
  window: Window,
  smallest: F64,
) {
  require @is_full(), earlier.is_full(), alone.is_full(), @is_close_up_of(earlier, window, smallest)
  require alone.fills(@job.figure, @source.view(window), smallest)
  claim @is_union_of(earlier, alone)

  spec close_up = @close_ups[@close_ups.size - 1]
  prove identical(close_up, alone.job)
  prove every route: Route {
    @routes.has(route) == (earlier.routes.has(route) or alone.routes.has(route))
  }

  @agrees_with(earlier)
  @agrees_with(alone)
}
