// Filling a group's gaps, from the largest circle to the smallest.

import ./family { Family, Id, Letter }
import ./gaps { Disc, Gap, Side, misfit }
import ./groups { Group }
import ./plane { Shape, Window }
import ./views { View }

pub type Circle {
  pub readonly index: Int,      // Its position in its Packing's circles.
  pub readonly letter: Letter,  // Circles that touch never share one, so it can pick a color.
  pub readonly shape: Shape,
  pub readonly radius: F64,            // A line's is infinite.
  pub readonly curvature: F64,         // One over the radius, and negative for a ring.
  pub readonly whole_curvature: Int?,  // The exact curvature, if the starting group is whole.
  bend: i128,
  id: Id,
}

pub Circle is Equal

spec fn Circle.is_exact(self, group: Group) -> Bool {
  if @whole_curvature is some(whole) {
    group.is_whole and whole == @bend
  } else {
    not group.is_whole
  }
}

// Every circle on the way to the window is kept for the addresses, so a window that's far along a
// strip would use up memory before it showed anything.
const max_strip_radii = 1e7

pub type FillError =
  | bad_window
  | bad_smallest_radius
  | too_fine(F64)  // It holds the smallest radius that would be accepted.
  | too_far_along_strip

FillError is Shown {
  fn text(self) -> Text {
    match self {
      :bad_window => "the window needs left <= right and bottom <= top"
      :bad_smallest_radius => "the smallest radius has to be more than 0"
      :too_fine(limit) => "in this figure, circles can't be placed below a radius of {limit}"
      :too_far_along_strip => "between two lines, the window has to end within ten million radii"
    }
  }
}

// A figure that's being filled. Its circles are the four of the starting group, and then those
// that have been added to gaps and reach the window, largest first.
pub type Packing {
  pub readonly circles: List<Circle>,
  job: Job,
  family: Family,
  waiting: Heap<Site>,
}
  // No added circle is larger than the one before it, and none that's still to come will be.
  claim @circles.size >= 4
  claim every at in 5..@circles.size { @circles[at - 1].bend <= @circles[at].bend }
  claim is_heap(@waiting.items(), has_larger_filler)
  claim if @circles.size > 4 {
    every site in @waiting.items() { @circles[@circles.size - 1].bend <= site.gap.filler.bend }
  }

  // No added circle is under the size limit.
  claim every at in 4..@circles.size { @circles[at].radius >= @job.smallest_radius }
  claim every site in @waiting.items() { @job.is_large_enough(site.gap.filler) }

  // In a whole group, every circle has a whole curvature that's exactly right for its gap.
  claim every circle in @circles { circle.is_exact(@job.group) }
  claim every site in @waiting.items() { @job.group.fits(site.gap) }

// What the caller asked for.
data Job { group: Group, view: View, smallest_radius: F64 }

// A gap, and the ids of its walls and its filler.
data Site { gap: Gap, walls: [Id; 3], filler: Id }

// Begins with just the starting group. Circles of exactly the smallest radius will be included.
pub fn Packing.new(group: Group, window: Window, smallest_radius: F64) -> Packing fails FillError {
  job = Job.new(group, window, smallest_radius)
  var circles = List<Circle>(), family = Family.new(), waiting = Heap<Site>()
  for index, disc in group.discs() {
    circles.push(job.show(edit family, family.starter(Letter.all[index]), disc, index))
  }

  var unsorted = List<Site>()
  for (gap, [a, b, c]) in group.gaps() {
    invariant every other in unsorted { group.fits(other.gap) }

    walls = [family.starter(a), family.starter(b), family.starter(c)]
    unsorted.push(Site { gap, walls, filler: family.add(walls) })
  }

  // A wide gap can lead to circles that are larger than its own filler. So it's split now, before
  // any circle has been added, and from then on every gap that's split is narrow.
  while unsorted.pop() is some(site) {
    invariant every other in unsorted { group.fits(other.gap) }
    invariant every other in waiting.items() { group.fits(other.gap) }

    if job.wants(site.gap) { waiting.push(site, has_larger_filler) }
    if not site.gap.is_narrow() {
      for side in 0..3 {
        invariant every other in unsorted { group.fits(other.gap) }

        unsorted.push(site.part(edit family, side, site.gap.part(side)))
      }
    }
  }

  Packing { circles, job, family, waiting }
}

// Adds the largest circle that's still missing and returns it, or returns none if there are no
// more.
pub fn Packing.add_next(edit self) -> Circle? {
  claim if result is some(circle) {
    identical(@circles, old @circles + [circle])
  } else {
    identical(@circles, old @circles) and @waiting.is_empty()
  }

  while @waiting.pop(has_larger_filler) is some(site) {
    if site.gap.is_narrow() {
      for side in 0..3 {
        part = site.gap.part(side)
        if @job.wants(part) {
          @waiting.push(site.part(edit @family, side, part), has_larger_filler)
        }
      }
    }

    // The window may see part of a gap and not its filler.
    if @job.view.sees_circle(site.gap.filler) {
      circle = @job.show_filler(edit @family, site, @circles.size)
      @circles.push(circle)
      return circle
    }
  }

  none
}

// How many gaps have been opened or are queued, which is what the time and the memory go by.
pub fn Packing.gaps_opened(self) -> Int { @family.gap_count() }

// The starting circles are "A" to "D", and those that fill the group's own gaps are "a" to "d".
// Any other has the address of the circle that left its gap, followed by its own letter.
pub fn Packing.address(self, circle: Circle) -> Text {
  require @has(circle)

  @family.address(circle.id)
}

// The circles that touch this one, out of those that have been added so far, and in the same order.
pub fn Packing.contacts(self, circle: Circle) -> List<Circle> {
  require @has(circle)

  @family.contacts(circle.id).map(index => @circles[index])
}

// Whether a circle is one of this packing's.
pub fn Packing.has(self, circle: Circle) -> Bool { @circles.get(circle.index) == circle }

fn has_larger_filler(a: Site, b: Site) -> Bool { a.gap.filler.bend < b.gap.filler.bend }

// Gives ids to the part of this gap that's cut off from one side.
fn Site.part(self, edit family: Family, side: Side, gap: Gap) -> Site {
  claim result.gap == gap

  var walls = @walls
  walls[side] = @filler
  Site { gap, walls, filler: family.add(walls) }
}

fn Job.new(group: Group, window: Window, smallest_radius: F64) -> Job fails FillError {
  if window.is_empty() { fail :bad_window }
  if not smallest_radius > 0.0 { fail :bad_smallest_radius }
  if group.extent(window) > group.largest_radius() * max_strip_radii { fail :too_far_along_strip }
  finest = group.finest_radius(window)
  if smallest_radius < finest { fail :too_fine(finest) }
  Job { group, view: View.new(group, window), smallest_radius }
}

// A wide gap is only queued for its filler's sake, since its parts are already known.
fn Job.wants(self, gap: Gap) -> Bool {
  @is_large_enough(gap.filler)
    and if gap.is_narrow() { @view.sees_gap(gap) } else { @view.sees_circle(gap.filler) }
}

fn Job.is_large_enough(self, disc: Disc) -> Bool { @group.radius_of(disc.bend) >= @smallest_radius }

fn Job.show_filler(self, edit family: Family, site: Site, index: Int) -> Circle {
  spec walls = site.gap.walls

  proved require @group.fits(site.gap)
  claim if @group.is_whole {
    result.whole_curvature is some(whole)
      and misfit(walls[0].bend, walls[1].bend, walls[2].bend, whole) == 0
  }

  @show(edit family, site.filler, site.gap.filler, index)
}

// Makes the Circle that the caller sees, and notes its position for the contact lists.
fn Job.show(self, edit family: Family, id: Id, disc: Disc, index: Int) -> Circle {
  family.show(id, index)
  Circle {
    index,
    letter: family.letter(id),
    shape: @group.shape_of(disc),
    radius: @group.radius_of(disc.bend),
    curvature: @group.curvature_of(disc.bend),
    whole_curvature: if @group.is_whole { Int(disc.bend) } else { none },
    bend: disc.bend,
    id,
  }
}
