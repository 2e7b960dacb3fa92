// A packing's list of circles: adding those that a walk comes to, and putting them in order.

part proofs/listing

import ./circles { Circle, Measures, show }
import ./family { Family, Place }
import ./figures { Figure }
import ./gaps { misfit }
import ./plane { Shape }
import ./routes { Route, gap_at }
import ./walks { Job, Site, owed }

pub fn show_filler(figure: Figure, edit family: Family, site: Site, circles: [Circle]) -> Circle {
  spec walls = site.gap.walls

  proved require figure.fits(site.gap)
  proved require has_shown(family, circles), site.is_in(family.places)
  claim has_shown(family, circles + [result]) and family.places == old family.places
  claim result.id == site.filler
  claim result.shows(figure.scale, site.gap.filler) and result.bend == site.gap.filler.bend
  claim result.is_exact(figure) and identical(result.radius, figure.scale.radius_of(result.bend))
  claim if figure.is_whole {
    result.whole_curvature is some(whole)
      and misfit(walls[0].bend, walls[1].bend, walls[2].bend, whole) == 0
  }

  filler = site.gap.filler
  shape = Shape.disc(figure.scale.center_of(filler), figure.scale.radius_of(filler.bend))
  show(edit family, site.filler, circles.size, Measures.of(figure, filler, shape))
}

// Opens the same gaps as a fill of its own would, whatever the other windows see, and puts the
// circles that are new at the end.
pub fn show_missing(
  job: Job,
  edit family: Family,
  edit circles: List<Circle>,
  edit routes: ProofOnly<List<Route>>,
) {
  proved require job.has_first_gaps(family), job.all_places_fit(family)
  proved require has_shown(family, circles), has_routes(job.figure, family.places, circles, routes)
  claim job.has_first_gaps(family), job.all_places_fit(family)
  claim has_shown(family, circles), has_routes(job.figure, family.places, circles, routes)
  claim has_extended(job, old circles, old routes, circles, routes), job.is_done(routes)

  var waiting = job.first_queue(edit family)
  while job.next_in_view(edit family, edit waiting) is some(site) {
    invariant has_shown(family, circles) and has_routes(job.figure, family.places, circles, routes)
    invariant every route: Route {
      if job.is_due(route) { routes.has(route) or owed(waiting.items(), route) >= 1 }
    }

    if family.position(site.filler) is none {
      circle = show_filler(job.figure, edit family, site, circles)
      circles.push(circle)
      routes = proof_only(routes + [site.route])
    }

    prove routes.has(site.route)
  }
}

// The sort is stable, so a circle only moves to make room for larger ones.
pub fn put_in_order(
  figure: Figure,
  edit family: Family,
  edit circles: List<Circle>,
  edit routes: ProofOnly<List<Route>>,
) {
  spec starter_count = figure.starter_count

  proved require has_shown(family, circles), has_routes(figure, family.places, circles, routes)
  proved require are_measured(figure, circles)
  claim has_shown(family, circles), has_routes(figure, family.places, circles, routes)
  claim family.places == old family.places and circles.size == old circles.size
  claim identical(circles[..starter_count], (old circles)[..starter_count])
  claim are_in_order(figure, circles)
  claim if figure.has_ordered_sizes() { keeps_settled(figure, old circles, circles) }
  claim has_reordered(figure, old circles, old routes, circles, routes)

  circles[figure.starter_count..].sort_with(Circle.is_larger)
  spec sorted = circles
  proof sort_keeps_all(figure, family, old circles, sorted)
  proof sizes_can_be_sorted(figure, old circles)
  prove every at in starter_count..sorted.size {
    if figure.has_ordered_sizes() and is_settled(old circles, starter_count, at) {
      sorted[at].index == at
    }
  } by {
    settled_stays(figure, family, old circles, sorted, at)
  }

  routes = proof_only(sorted[starter_count..].map(circle => routes[circle.index - starter_count]))
  for index in figure.starter_count..circles.size {
    invariant every at, circle in circles {
      identical(circle, if at < index { sorted[at].moved_to(at) } else { sorted[at] })
    }

    invariant every at in 0..index { family.positions()[Int(sorted[at].id)] == at }
    invariant every id, position in family.positions() {
      (position is none) == ((old family).positions()[id] is none)
    }

    circles[index].move_to(edit family, index)
  }
}
