// A packing, and what a caller can do with one. walks.stet finds the circles to add, and
// listing.stet keeps the list of them.

part proofs/packings

import ./circles { Circle, Measures, show }
import ./drawings { Drawing }
import ./family { Family, Id, touch }
import ./figures { Figure }
import ./gaps { Gap, misfit }
import ./groups { Group }
import ./listing {
  are_distinct, are_in_order, are_measured, calls_for, has_reordered, has_routes, has_shown, is_at,
  is_settled, keeps_settled, put_in_order, routes_differ, show_filler, show_missing, sizes_compare,
}
import ./plane { Window }
import ./refusals { FillError }
import ./routes { Route, gap_at, is_in_sight }
import ./scales { rounding_keeps_order }
import ./sources { Source }
import ./views { View }
import ./walks { Job, Site, has_larger_filler, has_sites, owed, way_is_open }

// A figure that's being filled. Its circles are the starting ones, and then those that have been
// added to gaps and reach the window or a close-up, largest first.
pub type Packing {
  pub readonly circles: List<Circle>,
  internal readonly source: Source,
  job: Job,
  close_ups: ProofOnly<List<Job>>,
  is_reordered: Bool = false,  // Whether a circle that was handed out may have moved since.
  family: Family,
  waiting: Heap<Site>,
  internal readonly routes: ProofOnly<List<Route>>,  // One for each added circle.
}
  // No added circle is larger than the one before it, and none that's still to come will be.
  claim @circles.size >= @job.figure.starter_count
  claim every at in @job.figure.starter_count..@circles.size { @circles[at].bend >= 0 }
  claim are_in_order(@job.figure, @circles)
  claim is_heap(@waiting.items(), has_larger_filler)
  claim if @circles.size > @job.figure.starter_count {
    every site in @waiting.items() { @circles[@circles.size - 1].bend <= site.gap.filler.bend }
  }

  // No circle that's still to come is under the size limit.
  claim every site in @waiting.items() { @job.is_large_enough(site.gap.filler) }

  // In a whole group, every circle has a whole curvature that's exactly right for its gap.
  claim every circle in @circles { circle.is_exact(@job.figure) }
  claim every site in @waiting.items() { @job.figure.fits(site.gap) }

  // Each added circle is due, and meets the size limit, in the first window or in a close-up.
  claim @circles.size == @job.figure.starter_count + @routes.size
  claim every at, route in @routes {
    accounts_for(@job, @close_ups, route, @circles[@job.figure.starter_count + at])
  }

  // Each one that's due has been added once, or else is in just one of the gaps that are waiting.
  claim @job.can_wait(@waiting.items())
  claim every route: Route {
    if @job.is_due(route) { @routes.count_of(route) + owed(@waiting.items(), route) == 1 }
  }

  // A close-up is of the same figure, and each circle that's due in it has been added.
  claim every close_up in @close_ups {
    identical(close_up.figure, @job.figure) and close_up.is_done(@routes)
  }

  // The family knows each circle and each waiting gap.
  claim has_shown(@family, @circles)
    and @job.all_places_fit(@family)
    and has_sites(@family, @waiting.items())
  claim @job.has_first_gaps(@family) and has_routes(@job.figure, @family.places, @circles, @routes)

// Begins with just the starting group. Circles of exactly the smallest radius will be included.
pub fn Packing.new(group: Group, window: Window, smallest_radius: F64) -> Packing fails FillError {
  claim if succeeds {
    result.is_for_group(group, window, smallest_radius) and result.circles.size == 4
  }

  claim succeeds == Source.group(group).accepts(window, smallest_radius)

  source = Source.group(group)
  view = source.checked_view(window, smallest_radius)
  job = Job { figure: group.figure(), view, smallest_radius }
  int_circles = group.int_circles()
  var circles = List<Circle>(), family = Family.of_group(int_circles)
  for index, int_circle in int_circles {
    invariant circles.size == index and has_shown(family, circles) and job.all_places_fit(family)
    invariant every at, circle in circles {
      circle.is_starter(group, at) and circle.is_exact(job.figure)
    }

    measures = Measures.of(job.figure, int_circle, group.shape_of(int_circle))
    circles.push(show(edit family, family.starter(index), index, measures))
  }

  Packing.begin(source, job, family, circles)
}

// Begins with just the drawn circles, and is otherwise the same.
pub fn Packing.of_drawing(drawing: Drawing, window: Window, smallest_radius: F64) -> Packing
    fails FillError {
  claim if succeeds {
    result.is_for_drawing(drawing, window, smallest_radius)
      and result.circles.size == drawing.solids.size
  }

  claim succeeds == (not window.is_empty() and not drawing.precision.is_too_fine(smallest_radius))
  claim succeeds == Source.drawing(drawing.precision).accepts(window, smallest_radius)

  source = Source.drawing(drawing.precision)
  view = source.checked_view(window, smallest_radius)
  job = Job { figure: drawing.figure, view, smallest_radius }
  var circles = List<Circle>(), family = Family.of_drawing(drawing.touching)
  for index, solid in drawing.solids {
    invariant circles.size == index and has_shown(family, circles)
    invariant every at, circle in circles {
      identical(circle.shape, drawing.solids[at].shape()) and circle.is_exact(job.figure)
    }

    circles.push(show(edit family, family.starter(index), index, Measures.of_drawn(solid)))
  }

  Packing.begin(source, job, family, circles)
}

fn Packing.begin(
  source: Source,
  take job: Job,
  take family: Family,
  take circles: List<Circle>,
) -> Packing {
  proved require job.has_starters(family), has_shown(family, circles)
  proved require circles.size == job.figure.starter_count,
    every circle in circles { circle.is_exact(job.figure) }
  claim identical(result.source, source) and identical(result.job, old job)
  claim identical(result.circles, old circles) and result.close_ups.is_empty()

  waiting = job.first_queue(edit family)
  Packing {
    circles,
    source,
    job,
    close_ups: proof_only([]),
    family,
    waiting,
    routes: proof_only([]),
  }
}

// Adds the largest circle that's still missing and returns it, or returns none if there are no
// more.
pub fn Packing.add_next(edit self) -> Circle? {
  claim if result is some(circle) {
    identical(@circles, old @circles + [circle])
  } else {
    identical(@circles, old @circles) and @is_full()
  }

  claim @follows(old self, []) and (old @routes).is_prefix_of(@routes)

  site = try @job.next_in_view(edit @family, edit @waiting)
  circle = show_filler(@job.figure, edit @family, site, @circles)
  @circles.push(circle)
  @routes = proof_only(@routes + [site.route])
  circle
}

// Finishes the packing, and adds the circles that a fill of another window would. They go among the
// others by size, so a circle's index goes up if a larger one is added. The window and the radius
// are refused as that fill's would be, and then nothing changes.
//
// Finishing goes down to the radius that the packing began with, so one that was stopped by count
// can run out of memory. Fill it again at its last circle's radius, and give that the close-up.
pub fn Packing.add_close_up(edit self, window: Window, smallest_radius: F64) fails FillError {
  spec starter_count = (old @job).figure.starter_count
  spec earlier = old self

  claim succeeds == (old @source).accepts(window, smallest_radius)
  claim if fails { identical(self, old self) }
  claim if succeeds {
    @is_full() and @is_close_up_of(old self, window, smallest_radius)
  }

  claim identical(@circles[..starter_count], (old @circles)[..starter_count])
  claim if @job.figure.has_ordered_sizes() { earlier.keeps_indexes_in(@circles, @routes) }

  view = @source.checked_view(window, smallest_radius)
  while @add_next() is not none {}

  close_up = Job { ..@job, view, smallest_radius }
  show_missing(close_up, edit @family, edit @circles, edit @routes)
  @close_ups = proof_only(@close_ups + [close_up])
  prove every at, route in @routes {
    accounts_for(@job, @close_ups, route, @circles[starter_count + at])
  }

  spec unsorted = @circles
  spec unsorted_routes = @routes
  put_in_order(@job.figure, edit @family, edit @circles, edit @routes)
  @is_reordered = true
  proof routes_differ(@job.figure, @family, @circles, @routes)
  prove @job.is_done(@routes)
  proof earlier.gives_way_to_larger(unsorted, unsorted_routes, @circles, @routes)
}

// How many gaps have been opened or are queued, which is what the time and the memory go by.
pub fn Packing.gaps_opened(self) -> Int { @family.gap_count() }

// The starting circles are "A" to "D", and those that fill the group's own gaps are "a" to "d".
// Any other has the address of the circle that left its gap, followed by its own letter.
// In a drawing, the starting circles are "1" and up, and the one that fills gap 1-4-3 is "1-4-3:d".
// It panics unless the packing has the circle.
pub fn Packing.address(self, circle: Circle) -> Text {
  claim @has(circle)

  @family.address(@id_of(circle), @source)
}

// The circles that touch this one, out of those that have been added so far, and in the same order.
// It panics unless the packing has the circle.
pub fn Packing.contacts(self, circle: Circle) -> List<Circle> {
  claim @has(circle)
  claim every other in result {
    @circles.get(other.index) is some(own) and identical(own, other) and @touch(circle, other)
  }

  claim every other in @circles {
    if @touch(circle, other) {
      any listed in result { identical(listed, other) }
    }
  }

  @family.contacts(@id_of(circle)).map(index => @circles[index])
}

// Whether one of this packing's circles is equal to this one, which may be from any fill.
pub fn Packing.has(self, circle: Circle) -> Bool {
  claim result == @circles.has(circle)

  @find(circle) is not none
}

// This panic stands in for a `require @has(circle)`, which would search a second time.
fn Packing.id_of(self, circle: Circle) -> Id {
  claim @circles.has(circle) and result == @id_at(circle)

  @find(circle) else panic("the packing doesn't have this circle")
}

// The id of the packing's own circle that's equal to this one. The search by location would do by
// itself, but it takes several times as long as the shortcut. All three are inline, because the
// shortcut is only a few instructions, and a call would add much to it.
inline fn Packing.find(self, circle: Circle) -> Id? {
  claim (result is not none) == @circles.has(circle)
  claim result is none or result == @id_at(circle)

  @find_own(circle) else @find_by_location(circle)
}

// A circle that was taken from this packing says where it is. Its index is far quicker than its id,
// which has to be looked up, but a close-up can put the index out of date.
inline fn Packing.find_own(self, circle: Circle) -> Id? {
  position = if @is_reordered { try @family.position(circle.id) } else { circle.index }
  own = try @circles.get(position)
  if own == circle { own.id } else { none }
}

// Another fill's circle has that fill's index and id, which mean nothing here.
inline fn Packing.find_by_location(self, circle: Circle) -> Id? {
  id = try @family.shown.get(circle.shape.location())
  if @circles[try @family.position(id)] == circle { id } else { none }
}

// The rest are the terms in which the public claims above, and the laws in proved.stet, are worded.

internal spec fn Packing.starter_count(self) -> Int { @job.figure.starter_count }

// Whether `add_next` has nothing more to add.
internal spec fn Packing.is_full(self) -> Bool { @waiting.is_empty() }

// Whether it came from this group, whatever its windows are.
internal spec fn Packing.is_of_group(self, group: Group) -> Bool {
  group.figure() returns _
    and identical(@job.figure, group.figure())
    and identical(@source, Source.group(group))
}

internal spec fn Packing.is_of_drawing(self, drawing: Drawing) -> Bool {
  identical(@job.figure, drawing.figure) and identical(@source, Source.drawing(drawing.precision))
}

// Whether it was made with these arguments.
internal spec fn Packing.is_for_group(
  self,
  group: Group,
  window: Window,
  smallest_radius: F64,
) -> Bool {
  @is_of_group(group)
    and @fills(group.figure(), group.view(window), smallest_radius)
    and @circles.size >= 4
    and every at in 0..4 { @circles[at].is_starter(group, at) }
}

// The same for a drawing.
internal spec fn Packing.is_for_drawing(
  self,
  drawing: Drawing,
  window: Window,
  smallest_radius: F64,
) -> Bool {
  @is_of_drawing(drawing)
    and @fills(drawing.figure, drawing.precision.view(window), smallest_radius)
    and @circles.size >= drawing.solids.size
    and every at, solid in drawing.solids { identical(@circles[at].shape, solid.shape()) }
}

internal spec fn Packing.fills(self, figure: Figure, view: View, smallest_radius: F64) -> Bool {
  identical(@job, Job { figure, view, smallest_radius }) and @close_ups.is_empty()
}

// Whether it was asked for all that an earlier one was, and for these close-ups too.
internal spec fn Packing.follows(self, earlier: Packing, more: [Job]) -> Bool {
  identical(@job, earlier.job)
    and identical(@source, earlier.source)
    and identical(@close_ups, earlier.close_ups + more)
}

internal spec fn Packing.is_close_up_of(
  self,
  earlier: Packing,
  window: Window,
  smallest_radius: F64,
) -> Bool {
  @follows(earlier, [Job { ..@job, view: @source.view(window), smallest_radius }])
}

// Whether each of its circles has the same index in a later list, unless a larger one is new there.
spec fn Packing.keeps_indexes_in(self, circles: [Circle], routes: [Route]) -> Bool {
  every at, circle in @circles {
    identical(circles.get(at), some(circle)) or any other, route in routes {
      not @routes.has(route)
        and circles.get(@starter_count() + other) is some(new)
        and new.is_larger(circle)
    }
  }
}

// Whether its added circles are just those of two others, each in the same place and the same size.
internal spec fn Packing.is_union_of(self, first: Packing, second: Packing) -> Bool {
  @takes_in(first)
    and @takes_in(second)
    and every route in @routes { first.routes.has(route) or second.routes.has(route) }
}

internal spec fn Packing.takes_in(self, other: Packing) -> Bool {
  every from, route in other.routes {
    any at, own in @routes {
      own == route
        and @circles[@starter_count() + at].looks_like(other.circles[other.starter_count() + from])
    }
  }
}

// Whether either circle is one of the three around the other's gap, or they're drawn touching.
internal spec fn Packing.touch(self, first: Circle, second: Circle) -> Bool {
  @id_at(first) is some(a) and @id_at(second) is some(b) and touch(@family.places, Int(a), Int(b))
}

// The id of the packing's own circle that's in the same place as this one.
spec fn Packing.id_at(self, circle: Circle) -> Id? { @family.shown.get(circle.shape.location()) }
