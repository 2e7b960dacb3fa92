// What a window can see. This is the one place where floats decide anything about the window, so
// every doubt is settled in favor of "it can": a wrong "yes" costs a little, and a wrong "no" would
// leave a hole in the picture.

import ./gaps { Gap, IntCircle }
import ./plane { Point, Window }
import ./scales { Scale }
import ./solids { Solid, cover_outline }

// As a share of the figure's extent, this is some tens of times the rounding of an F64, and a
// hundredth of the finest radius.
const slack_share = 1e-14

// A fence that's nearly straight is far larger than the figure, and its rounding is in proportion.
const fence_slack_share = 1e-12

// The window has already been grown by the slack.
pub type View { scale: Scale, window: Window, slack: F64 }

pub fn View.new(scale: Scale, extent: F64, window: Window) -> View {
  slack = extent * slack_share
  View { scale, window: window.grown_by(slack), slack }
}

pub fn View.sees_circle(self, circle: IntCircle) -> Bool {
  // The second test covers the first, which is there to spare most circles a slow `hypot`.
  center = @scale.center_of(circle)
  @window.has(center) or @window.least_distance(center) <= @scale.radius_of(circle.bend)
}

// Whether any circle in a gap might reach the window.
pub fn View.sees_gap(self, gap: Gap) -> Bool {
  // This settles most gaps, without working out their corners.
  if @window.has(@scale.center_of(gap.filler)) { return true }

  // A box around a ring's arc would take in much else. So the test is exact: a window that has some
  // of the gap, but not all, has part of its outline there.
  if gap.walls.any(wall => wall.bend < 0) { return not cover_outline(@solids_around(gap), @window) }

  seen = @window.overlap(@box_around(gap))
  not seen.is_empty() and not gap.walls.any(wall => @is_hidden_by(wall, seen))
}

// For claims: the two tests above don't say "no".
pub spec fn View.admits_circle(self, circle: IntCircle) -> Bool {
  opaque

  if @sees_circle(circle) returns answer { answer }
}

pub spec fn View.admits_gap(self, gap: Gap) -> Bool {
  opaque

  if @sees_gap(gap) returns answer { answer }
}

// All that isn't in a gap beside a ring, less some slack. A fence that's quite straight is left
// out, so the window may see that one gap from its far side.
fn View.solids_around(self, gap: Gap) -> List<Solid> {
  var solids = gap.walls.map(wall => @solid(wall, @slack))
  fence = gap.fence()
  if fence.bend != 0 {
    solids.push(@solid(fence, @slack + @scale.radius_of(fence.bend) * fence_slack_share))
  }

  solids
}

fn View.solid(self, circle: IntCircle, slack: F64) -> Solid {
  is_ring = circle.bend < 0
  radius = @scale.radius_of(circle.bend) + if is_ring { slack } else { -slack }
  Solid { center: @scale.center_of(circle), radius, is_ring }
}

// Without a ring, a gap lies within the triangle of its corners.
fn View.box_around(self, gap: Gap) -> Window {
  var box = Window.around(@scale.center_of(gap.filler), 0.0)
  for side, wall in gap.walls {
    next = gap.walls[(side + 1) % 3]
    last = gap.walls[(side + 2) % 3]
    if next.bend == 0 and last.bend == 0 {
      // Two lines meet at infinity, on the side of the third wall where the filler is.
      center = @scale.center_of(gap.filler)
      way = center.x - @scale.center_of(wall).x
      box = box.stretched_to(Point { ..center, x: F64.infinity().copysign(way) })
    } else {
      box = box.stretched_to(@meeting_point(next, last))
    }
  }

  box
}

// Two circles touch at the mean of their centers, weighted by curvature.
fn View.meeting_point(self, a: IntCircle, b: IntCircle) -> Point {
  @scale.center_of(IntCircle { bend: a.bend + b.bend, x: a.x + b.x, y: a.y + b.y })
}

// Whether an area is all inside a wall. The box around a gap already stops at a line.
fn View.is_hidden_by(self, wall: IntCircle, area: Window) -> Bool {
  wall.bend > 0
    and area.greatest_distance(@scale.center_of(wall)) < @scale.radius_of(wall.bend) - @slack
}
