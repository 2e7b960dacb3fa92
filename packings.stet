// Filling a group's gaps, from the largest circle to the smallest.

import ./gaps { Disc, Gap }
import ./groups { Group }
import ./plane { Shape }

pub type Circle {
  pub readonly index: Int,  // Its position in its Packing's circles.
  pub readonly shape: Shape,
  pub readonly radius: F64,  // A line's is infinite.
  pub readonly whole_curvature: Int,
  bend: i128,
}

pub Circle is Equal

pub type FillError = bad_smallest_radius | too_fine(F64)

FillError is Shown {
  fn text(self) -> Text {
    match self {
      :bad_smallest_radius => "the smallest radius has to be more than 0"
      :too_fine(limit) => "in this figure, circles can't be placed below a radius of {limit}"
    }
  }
}

// A figure that's being filled. Its circles are the four of the starting group, and then those
// that have been added to gaps, largest first.
pub type Packing { pub readonly circles: List<Circle>, job: Job, waiting: Heap<Gap> }

// What the caller asked for.
data Job { group: Group, smallest_radius: F64 }

// Begins with just the starting group. Circles of exactly the smallest radius will be included.
pub fn Packing.new(group: Group, smallest_radius: F64) -> Packing fails FillError {
  if not smallest_radius > 0.0 { fail :bad_smallest_radius }
  if smallest_radius < group.finest_radius() { fail :too_fine(group.finest_radius()) }

  job = Job { group, smallest_radius }
  var circles = List<Circle>(), waiting = Heap<Gap>()
  for index, disc in group.discs() { circles.push(job.circle(index, disc)) }

  // A wide gap can lead to circles that are larger than its own filler. So it's split now, before
  // any circle has been added, and from then on every gap that's split is narrow.
  var unsorted = group.gaps()
  while unsorted.pop() is some(gap) {
    job.offer(edit waiting, gap)
    if not gap.is_narrow() {
      for side in 0..3 { unsorted.push(gap.part(side)) }
    }
  }

  Packing { circles, job, waiting }
}

// Adds the largest circle that's still missing and returns it, or returns none if there are no
// more.
pub fn Packing.add_next(edit self) -> Circle? {
  gap = try @waiting.pop(has_larger_filler)
  if gap.is_narrow() {
    for side in 0..3 { @job.offer(edit @waiting, gap.part(side)) }
  }

  circle = @job.circle(@circles.size, gap.filler)
  @circles.push(circle)
  circle
}

fn has_larger_filler(a: Gap, b: Gap) -> Bool { a.filler.bend < b.filler.bend }

// Queues a gap if its filler is large enough.
fn Job.offer(self, edit waiting: Heap<Gap>, gap: Gap) {
  if @group.radius_of(gap.filler.bend) >= @smallest_radius { waiting.push(gap, has_larger_filler) }
}

fn Job.circle(self, index: Int, disc: Disc) -> Circle {
  Circle {
    index,
    shape: @group.shape_of(disc),
    radius: @group.radius_of(disc.bend.abs()),
    whole_curvature: Int(disc.bend),
    bend: disc.bend,
  }
}
