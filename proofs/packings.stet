// The bookkeeping and the lemmas behind Packing's claims.

part of packings

spec fn Job.is_wanted(self, gap: Gap) -> Bool {
  opaque

  if @wants(gap) returns answer { answer }
}

// A wide gap is always split, and a narrow one is if it's wanted.
spec fn Job.opens(self, gap: Gap) -> Bool { not narrow(gap) or @is_wanted(gap) }

// Whether that's so of every gap before the one at the end of a route.
spec fn Job.opens_all(self, route: Route) -> Bool {
  decreases route.sides.size

  if route.sides.is_empty() { return true }
  outer = route.first(route.sides.size - 1)
  @opens_all(outer) and gap_at(@group, outer) is some(gap) and @opens(gap)
}

spec fn Job.reaches(self, site: Site) -> Bool {
  gap_at(@group, site.route) == site.gap and @opens_all(site.route) and @group.fits(site.gap)
}

// Whether the circle at the end of a route is one to add.
spec fn Job.is_due(self, route: Route) -> Bool {
  @opens_all(route)
    and gap_at(@group, route) is some(gap)
    and @is_wanted(gap)
    and @view.admits_circle(gap.filler)
}

// A wide gap is only queued for its filler's sake, and a narrow one for all that's in it.
spec fn Site.owes(self, route: Route) -> Bool {
  if narrow(@gap) { @route.leads_to(route) } else { @route == route }
}

spec fn owed(waiting: [Site], route: Route) -> Int { waiting.count(site => site.owes(route)) }

spec fn holding(sites: [Site], route: Route) -> Int {
  sites.count(site => site.route.leads_to(route))
}

// 1 if a route goes into a part of this gap from this side on.
spec fn Site.left(self, side: Int, route: Route) -> Int {
  Int(@route.turns_toward(route) is some(turn) and turn >= side)
}

spec fn Job.can_wait(self, waiting: [Site]) -> Bool {
  is_heap(waiting, has_larger_filler) and every site in waiting {
    @reaches(site)
      and @is_wanted(site.gap)
      and @is_large_enough(site.gap.filler)
      and site.gap.filler.bend >= 0
  }
}

spec fn none_before(bend: Int, waiting: [Site]) -> Bool {
  every site in waiting { bend <= site.gap.filler.bend }
}

// Going one gap further in.
proof fn part_is_reached(job: Job, site: Site, side: Side) {
  require job.reaches(site), job.opens(site.gap), site.gap.part(side) returns _
  claim gap_at(job.group, site.route.then(side)) == site.gap.part(side)
  claim job.opens_all(site.route.then(side))
  claim every route: Route {
    site.left(side, route)
      == site.left(side + 1, route) + Int(site.route.then(side).leads_to(route))
  }

  prove site.route.then(side).first(site.route.sides.size) == site.route
}

// Each gap on the way to a circle that's due is opened.
proof fn outer_is_opened(job: Job, outer: Route, route: Route) {
  decreases route.sides.size
  claim if job.opens_all(route) and outer.leads_to(route) and outer != route {
    gap_at(job.group, outer) is some(gap) and job.opens(gap)
  }

  if route.sides.size > 0 {
    outer_is_opened(job, outer, route.first(route.sides.size - 1))
  }
}

internal proof fn Packing.has_at_most_one(self, route: Route) { claim @routes.count_of(route) <= 1 }

internal proof fn Packing.sizes_are_in_order(self, first: Int, second: Int) {
  spec earlier = @circles[first]
  spec later = @circles[second]

  require 4 <= first <= second < @circles.size

  claim if later.whole_curvature is not none or rounding_keeps_order() {
    earlier.radius >= later.radius and earlier.curvature <= later.curvature
  }

  claim if earlier.whole_curvature is some(low) and later.whole_curvature is some(high) {
    low <= high
  }

  prove every at in first..second + 1 { earlier.bend <= @circles[at].bend }
  prove @job.is_due(@routes[first - 4]) and @job.is_due(@routes[second - 4])
  if later.whole_curvature is not none or rounding_keeps_order() {
    @job.group.sizes_follow_bends(earlier.bend, later.bend)
  }
}

// Nothing on the way to a circle that meets the size limit is dropped for its size.
proof fn way_is_open(job: Job, route: Route, gap: Gap, bend: i128) {
  require gap_at(job.group, route) == gap, is_in_sight(job.view, job.group, route)
  require job.group.radius_of(bend) >= job.smallest_radius
  require bend <= Int.max_value() or rounding_keeps_order()
  require if narrow(gap) { gap.filler.bend <= bend }
  decreases route.sides.size
  claim job.opens_all(route) and job.opens(gap)

  prove route.first(route.sides.size) == route

  if narrow(gap) {
    job.group.sizes_follow_bends(gap.filler.bend, bend)
    prove job.view.admits_gap(gap)
  }

  if route.sides.size > 0 {
    outer = route.first(route.sides.size - 1)
    prove every count in 0..route.sides.size { outer.first(count) == route.first(count) }
    if gap_at(job.group, outer) is some(around) { way_is_open(job, outer, around, bend) }
  }
}

internal proof fn Packing.has_added(self, route: Route, gap: Gap) {
  require @is_full(), gap_at(@job.group, route) == gap
  require @job.group.radius_of(gap.filler.bend) >= @job.smallest_radius
  require gap.filler.bend <= Int.max_value() or rounding_keeps_order()
  require @job.view.admits_circle(gap.filler), is_in_sight(@job.view, @job.group, route)
  claim any at in 4..@circles.size {
    @routes[at - 4] == route and @circles[at].shows(@job.group, gap.filler)
  }

  way_is_open(@job, route, gap, gap.filler.bend)
  prove @job.is_due(route)
  prove @routes.has(route)
  if @routes.find(route) is some(at) { prove @circles[4 + at].shows(@job.group, gap.filler) }
}
