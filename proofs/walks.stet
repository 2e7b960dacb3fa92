// The bookkeeping and the lemmas that show that a walk comes once to each circle that's due.

part of walks

spec fn Job.is_wanted(self, gap: Gap) -> Bool {
  opaque

  if @wants(gap) returns answer { answer }
}

spec fn Job.is_split(self, gap: Gap) -> Bool {
  opaque

  if @splits(gap) returns answer { answer }
}

// Whether a gap's parts are looked at.
spec fn Job.opens(self, gap: Gap) -> Bool {
  if narrow(gap) { @is_wanted(gap) } else { @is_split(gap) }
}

// Whether that's so of every gap before the one at the end of a route.
spec fn Job.opens_all(self, route: Route) -> Bool {
  decreases route.sides.size

  if route.sides.is_empty() { return true }
  outer = route.first(route.sides.size - 1)
  @opens_all(outer) and gap_at(@figure, outer) is some(gap) and @opens(gap)
}

pub spec fn Job.reaches(self, site: Site) -> Bool {
  gap_at(@figure, site.route) == site.gap and @opens_all(site.route) and @figure.fits(site.gap)
}

// Whether the circle at the end of a route is one to add.
pub spec fn Job.is_due(self, route: Route) -> Bool {
  @opens_all(route)
    and gap_at(@figure, route) is some(gap)
    and @is_wanted(gap)
    and @view.admits_circle(gap.filler)
}

pub spec fn Job.is_done(self, routes: [Route]) -> Bool {
  every route: Route {
    if @is_due(route) { routes.has(route) }
  }
}

// A wide gap is only queued for its filler's sake, and a narrow one for all that's in it.
spec fn Site.owes(self, route: Route) -> Bool {
  if narrow(@gap) { @route.leads_to(route) } else { @route == route }
}

// How many of the waiting gaps will lead to a circle.
pub spec fn owed(waiting: [Site], route: Route) -> Int { waiting.count(site => site.owes(route)) }

// The same for gaps that haven't been sorted into narrow and wide.
spec fn holding(sites: [Site], route: Route) -> Int {
  sites.count(site => site.route.leads_to(route))
}

// It's 1 if a route goes into the part at this side or a later one, and otherwise 0.
spec fn Site.left(self, side: Int, route: Route) -> Int {
  Int(@route.turns_toward(route) is some(turn) and turn >= side)
}

pub spec fn Job.can_wait(self, waiting: [Site]) -> Bool {
  is_heap(waiting, has_larger_filler) and every site in waiting {
    @reaches(site)
      and @is_wanted(site.gap)
      and @is_large_enough(site.gap.filler)
      and site.gap.filler.bend >= 0
  }
}

spec fn none_before(bend: Int, waiting: [Site]) -> Bool {
  every site in waiting { bend <= site.gap.filler.bend }
}

// Whether a circle of this bend is no larger than the filler at the head of the queue.
spec fn has_one_before(bend: Int, waiting: [Site]) -> Bool {
  waiting.first() is some(head) and head.gap.filler.bend <= bend
}

spec fn Site.place(self) -> Place { :filling(@gap, @walls, @route) }

pub spec fn Site.is_in(self, places: [Place]) -> Bool { places.get(Int(@filler)) == @place() }

// The family has these gaps under their ids.
pub spec fn has_sites(family: Family, sites: [Site]) -> Bool {
  every site in sites { site.is_in(family.places) }
}

// The family has just the starting circles, which are the walls of the figure's own gaps.
pub spec fn Job.has_starters(self, family: Family) -> Bool {
  family.places.size == family.starter_count
    and (every place in family.places { place.route() is none })
    and @all_places_fit(family)
    and every start in @figure.starts {
      @figure.fits(start.gap) and are_walls(family.places, start.walls, start.gap)
    }
}

// The family has each of the figure's own gaps, just after the starting circles.
pub spec fn Job.has_first_gaps(self, family: Family) -> Bool {
  every start in 0..@figure.starts.size { @has_start(family, start) }
}

spec fn Job.has_start(self, family: Family, start: Int) -> Bool {
  @figure.starts.get(start) is some(own)
    and family.places.get(family.starter_count + start) is some(:filling(gap, [a, b, c], route))
    and gap == own.gap
    and [Int(a), Int(b), Int(c)] == own.walls
    and route == Route { start, sides: [] }
}

// In a whole figure, each gap that the family has meets Descartes' equation.
pub spec fn Job.all_places_fit(self, family: Family) -> Bool {
  every place in family.places { @place_fits(place) }
}

pub spec fn Job.place_fits(self, place: Place) -> Bool {
  if place is :filling(gap, _, _) { @figure.fits(gap) } else { not @figure.is_whole }
}

// Going one gap further in.
proof fn part_is_reached(job: Job, site: Site, side: Side) {
  require job.reaches(site), job.opens(site.gap), site.gap.part(side) returns _
  claim gap_at(job.figure, site.route.then(side)) == site.gap.part(side)
  claim job.opens_all(site.route.then(side))
  claim every route: Route {
    site.left(side, route)
      == site.left(side + 1, route) + Int(site.route.then(side).leads_to(route))
  }

  prove site.route.then(side).first(site.route.sides.size) == site.route
}

// Each gap on the way to a circle that's due is opened.
proof fn outer_is_opened(job: Job, outer: Route, route: Route) {
  decreases route.sides.size
  claim if job.opens_all(route) and outer.leads_to(route) and outer != route {
    gap_at(job.figure, outer) is some(gap) and job.opens(gap)
  }

  if route.sides.size > 0 {
    outer_is_opened(job, outer, route.first(route.sides.size - 1))
  }
}

// What bounds the circles in a gap does so however far in you go. That's why a narrow gap whose
// filler is too small can be dropped.
proof fn bound_holds_inside(figure: Figure, outer: Route, route: Route, least: Int) {
  require outer.leads_to(route),
    gap_at(figure, outer) is some(around) and around.has_none_below(least)
  decreases route.sides.size
  claim if gap_at(figure, route) is some(gap) {
    gap.has_none_below(least) and gap.filler.bend >= least
  }

  if route != outer {
    before = route.first(route.sides.size - 1)
    bound_holds_inside(figure, outer, before, least)
    if gap_at(figure, before) is some(gap) {
      gap.parts_have_none_below(least, route.sides[route.sides.size - 1])
    }
  }

  if gap_at(figure, route) is some(gap) { gap.parts_have_none_below(least, 0) }
}

// Nothing on the way to a circle that meets the size limit is dropped for its size.
pub proof fn way_is_open(job: Job, route: Route, gap: Gap, goal: Route, bend: i128) {
  require gap_at(job.figure, route) == gap, is_in_sight(job.view, job.figure, route)
  require route.leads_to(goal), gap_at(job.figure, goal) is some(last) and last.filler.bend == bend
  require job.figure.scale.radius_of(bend) >= job.smallest_radius
  require bend <= Int.max_value() or rounding_keeps_order()
  decreases route.sides.size
  claim job.opens_all(route) and job.opens(gap)

  prove route.first(route.sides.size) == route
  prove job.view.admits_gap(gap)

  if narrow(gap) {
    bound_holds_inside(job.figure, route, goal, gap.filler.bend)
    job.figure.scale.sizes_follow_bends(gap.filler.bend, bend)
  } else if gap.crescent_bend() returns some(least) {
    bound_holds_inside(job.figure, route, goal, least)
    job.figure.scale.sizes_follow_bends(least, bend)
  }

  if route.sides.size > 0 {
    outer = route.first(route.sides.size - 1)
    if gap_at(job.figure, outer) is some(around) { way_is_open(job, outer, around, goal, bend) }
  }
}
