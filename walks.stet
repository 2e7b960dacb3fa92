// The walk through a figure's gaps, from the largest filler to the smallest. `first_queue` begins
// one and `next_in_view` goes on with it, for a fill and a close-up alike.

part proofs/walks

import ./family { Family, Id, Place, are_walls }
import ./figures { Figure, Start }
import ./gaps { Gap, IntCircle, Side, narrow }
import ./routes { Route, gap_at, is_in_sight }
import ./scales { rounding_keeps_order }
import ./views { View }

// What the caller asked for, in a fill or a close-up.
pub data Job { figure: Figure, view: View, smallest_radius: F64 }

// A gap, and the ids of its walls and its filler. A large fill spends most of its time moving these
// in the queue, so the gap is boxed, and the filler's bend is kept beside it.
pub data Site { gap: Box<Gap>, bend: i128, walls: [Id; 3], filler: Id, route: ProofOnly<Route> }
  where bend == gap.filler.bend

// A wide gap can lead to circles that are larger than its own filler. So it's split now or not at
// all, and once a circle has been added, every gap that's split is narrow.
pub fn Job.first_queue(self, edit family: Family) -> Heap<Site> {
  proved require @has_starters(family) or @has_first_gaps(family), @all_places_fit(family)
  claim @has_first_gaps(family)
  claim @all_places_fit(family) and has_sites(family, result.items()) and family.adds_to(old family)
  claim @can_wait(result.items())
  claim every route: Route {
    if @is_due(route) { owed(result.items(), route) == 1 }
  }

  var unsorted = @first_sites(edit family), waiting = Heap<Site>()
  while unsorted.pop() is some(site) {
    invariant @all_places_fit(family)
      and has_sites(family, waiting.items())
      and has_sites(family, unsorted)
    invariant @can_wait(waiting.items()) and every other in unsorted { @reaches(other) }
    invariant every route: Route {
      if @is_due(route) { holding(unsorted, route) + owed(waiting.items(), route) == 1 }
    }

    prove every route: Route {
      if @is_due(route) and site.route.leads_to(route) and route != site.route { @opens(site.gap) }
    } by {
      outer_is_opened(self, site.route, route)
    }

    is_wide = not site.gap.is_narrow()
    if is_wide and site.gap.filler.bend <= 0 { panic("a wide gap is in a ring, and holds a disc") }
    if @wants(site.gap) { @enqueue(site, edit waiting) }
    if is_wide and @splits(site.gap) {
      for side in 0..3 {
        invariant @all_places_fit(family)
          and has_sites(family, waiting.items())
          and has_sites(family, unsorted)
        invariant site.is_in(family.places) and family.adds_to(old family)
        invariant every route: Route {
          if @is_due(route) {
            holding(unsorted, route) + owed(waiting.items(), route) + site.left(side, route) == 1
          }
        }

        part = site.gap.part(side)
        proof part_is_reached(self, site, side)
        unsorted.push(site.part(edit family, side, part))
      }
    }
  }

  waiting
}

// The figure's own gaps. A packing's first job adds them to the family, and a close-up finds them.
fn Job.first_sites(self, edit family: Family) -> List<Site> {
  proved require @has_starters(family) or @has_first_gaps(family), @all_places_fit(family)
  claim @has_first_gaps(family), @all_places_fit(family), family.adds_to(old family)
  claim has_sites(family, result)
  claim every site in result { @reaches(site) }
  claim every route: Route {
    if @is_due(route) { holding(result, route) == 1 }
  }

  var sites = List<Site>()
  for start, Start { gap, walls: [a, b, c] } in @figure.starts {
    invariant @all_places_fit(family) and family.adds_to(old family)
    invariant if @has_starters(old family) {
      family.places.size == family.starter_count + start
    } else {
      family.places == old family.places
    }

    // Every route begins in just one of them.
    invariant every route: Route { holding(sites, route) == Int(0 <= route.start < start) }

    walls = [family.starter(a), family.starter(b), family.starter(c)]
    route: ProofOnly<Route> = proof_only(Route { start, sides: [] })
    filler = family.first_filler(start, walls, proof_only(Place.filling(gap, walls, route)))
    sites.push(Site.new(gap, walls, filler, route))
  }

  prove every route: Route {
    if @is_due(route) { 0 <= route.start < @figure.starts.size }
  } by {
    outer_is_opened(self, route.first(0), route)
  }

  sites
}

// Opens gaps, largest filler first, until it comes to one whose filler reaches the window.
pub fn Job.next_in_view(self, edit family: Family, edit waiting: Heap<Site>) -> Site? {
  spec before = (old waiting).items()

  proved require @can_wait(waiting.items())
  proved require @all_places_fit(family), has_sites(family, waiting.items())
  claim @all_places_fit(family), has_sites(family, waiting.items()), family.adds_to(old family)
  claim @can_wait(waiting.items())
  claim if result is some(site) {
    @reaches(site)
      and @is_due(site.route)
      and site.is_in(family.places)
      and @is_large_enough(site.gap.filler)
      and has_one_before(site.gap.filler.bend, before)
      and none_before(site.gap.filler.bend, waiting.items())
  } else {
    waiting.is_empty()
  }

  claim every route: Route {
    if @is_due(route) {
      owed(waiting.items(), route) + Int(result is some(site) and site.route == route)
        == owed(before, route)
    }
  }

  while waiting.pop(has_larger_filler) is some(site) {
    invariant @all_places_fit(family) and has_sites(family, waiting.items())
    invariant @can_wait(waiting.items()) and family.adds_to(old family)
    invariant every other in waiting.items() { has_one_before(other.gap.filler.bend, before) }
    invariant every route: Route {
      if @is_due(route) { owed(waiting.items(), route) == owed(before, route) }
    }

    prove @reaches(site) and site.gap.filler.bend >= 0 and @is_large_enough(site.gap.filler)
    @queue_parts(site, edit family, edit waiting)

    // The window may see part of a gap and not its filler.
    if @view.sees_circle(site.gap.filler) { return site }
  }

  none
}

// Queues the parts that are wanted of a gap that has just left the queue.
fn Job.queue_parts(self, site: Site, edit family: Family, edit waiting: Heap<Site>) {
  proved require @reaches(site), @is_wanted(site.gap), @can_wait(waiting.items())
  proved require none_before(site.gap.filler.bend, waiting.items())
  proved require @all_places_fit(family) and has_sites(family, waiting.items()),
    site.is_in(family.places)
  claim @all_places_fit(family)
    and has_sites(family, waiting.items())
    and family.adds_to(old family)
  claim @can_wait(waiting.items()), none_before(site.gap.filler.bend, waiting.items())
  claim every route: Route {
    if @is_due(route) {
      owed(waiting.items(), route) + Int(route == site.route)
        == owed((old waiting).items(), route) + Int(site.owes(route))
    }
  }

  if not site.gap.is_narrow() { return }
  for side in 0..3 {
    invariant @all_places_fit(family)
      and has_sites(family, waiting.items())
      and family.adds_to(old family)
    invariant every route: Route {
      if @is_due(route) {
        owed(waiting.items(), route) + site.left(side, route)
          == owed((old waiting).items(), route) + site.left(0, route)
      }
    }

    part = site.gap.part(side)
    proof part_is_reached(self, site, side)
    prove every route: Route {
      if @is_due(route) and site.route.then(side).leads_to(route) { @is_wanted(part) }
    } by {
      outer_is_opened(self, site.route.then(side), route)
    }

    if @wants(part) { @enqueue(site.part(edit family, side, part), edit waiting) }
  }
}

inline fn Job.enqueue(self, site: Site, edit waiting: Heap<Site>) {
  proved require @reaches(site), @is_wanted(site.gap), @can_wait(waiting.items())
  proved require @is_large_enough(site.gap.filler), site.gap.filler.bend >= 0
  claim @can_wait(waiting.items())
  claim every other in waiting.items() { other == site or (old waiting).items().has(other) }
  claim every route: Route {
    owed(waiting.items(), route) == owed((old waiting).items(), route) + Int(site.owes(route))
  }

  waiting.push(site, has_larger_filler)
}

// A wide gap is only queued for its filler's sake, since its parts have been dealt with.
fn Job.wants(self, gap: Gap) -> Bool {
  claim if result { @is_large_enough(gap.filler) }

  @is_large_enough(gap.filler)
    and if gap.is_narrow() { @view.sees_gap(gap) } else { @view.sees_circle(gap.filler) }
}

// Whether a wide gap's parts may hold a circle that's wanted.
//
// This trusts the window's test, so `none_is_skipped` has to as well. That law could do without the
// test for wide gaps in two ways, and neither works with cheap zooms.
// - Open every wide gap, and ask the window only about the narrow ones that it leaves. But each
//   leaves another wide gap, until the crescent's widest part. In
//   `Group.of_three(-1.0, 1.000001, 1e7)`, a zoom on the fourth circle opens 4 gaps in
//   microseconds. That way it opens nine million, in about five seconds, and the count grows as the
//   crescent thins.
// - Prove the test right, so that a wide gap that it turns down has no circle that reaches the
//   window. That takes the geometry of circles whose numbers are rounded, through square roots and
//   `hypot`. The prover can't follow `hypot` by itself, and its bounds on rounding need values
//   under 1e60, where ours go past 1e100.
//
// So views.tests tries the test on wide gaps, of both groups and drawings, with windows that just
// touch a circle inside them.
fn Job.splits(self, gap: Gap) -> Bool {
  if gap.crescent_bend() is some(least) and @figure.scale.radius_of(least) < @smallest_radius {
    return false
  }

  @view.sees_gap(gap)
}

pub fn Job.is_large_enough(self, int_circle: IntCircle) -> Bool {
  @figure.scale.radius_of(int_circle.bend) >= @smallest_radius
}

fn Site.new(gap: Gap, walls: [Id; 3], filler: Id, route: ProofOnly<Route>) -> Site {
  Site { gap: Box.of(gap), bend: gap.filler.bend, walls, filler, route }
}

// Gives ids to the part of this gap that's cut off from one side.
fn Site.part(self, edit family: Family, side: Side, gap: Gap) -> Site {
  proved require @is_in(family.places), @gap.part(side) returns _, @gap.part(side) == gap
  claim result.gap == gap and result.route == @route.then(side)
  claim result.is_in(family.places) and family.adds_to(old family)
  claim family.places == old family.places or family.places == old family.places + [result.place()]

  var walls = @walls
  walls[side] = @filler
  route: ProofOnly<Route> = proof_only(@route.then(side))
  filler = family.part(@filler, side, walls, proof_only(Place.filling(gap, walls, route)))
  Site.new(gap, walls, filler, route)
}

pub fn has_larger_filler(a: Site, b: Site) -> Bool { a.bend < b.bend }
