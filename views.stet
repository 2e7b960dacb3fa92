// What a window can see. This is the one place where floats decide anything about the window, so
// every doubt is settled in favor of "it can": a wrong "yes" costs a little, and a wrong "no" would
// leave a hole in the picture.

import ./gaps { Disc, Gap }
import ./groups { Group }
import ./plane { Point, Window }

// As a share of the figure's extent, this is some tens of times the rounding of an F64, and a
// hundredth of the finest radius.
const slack_share = 1e-14

// The window has already been grown by the slack.
pub type View { group: Group, window: Window, slack: F64 }

pub fn View.new(group: Group, window: Window) -> View {
  slack = group.extent(window) * slack_share
  View { group, window: window.grown_by(slack), slack }
}

pub fn View.sees_circle(self, disc: Disc) -> Bool {
  @window.least_distance(@group.center_of(disc)) <= @group.radius_of(disc.bend)
}

// Whether any circle in a narrow gap might reach the window.
pub fn View.sees_gap(self, gap: Gap) -> Bool {
  // This settles most gaps, without working out their corners.
  if @window.has(@group.center_of(gap.filler)) { return true }

  seen = @window.overlap(@box_around(gap))
  not seen.is_empty() and not gap.walls.any(wall => @is_hidden_by(wall, seen))
}

// For claims: the two tests above don't say "no".
pub spec fn View.admits_circle(self, disc: Disc) -> Bool {
  opaque

  if @sees_circle(disc) returns answer { answer }
}

pub spec fn View.admits_gap(self, gap: Gap) -> Bool {
  opaque

  if @sees_gap(gap) returns answer { answer }
}

// A gap lies within the triangle of its corners, except where a ring bulges out of it.
fn View.box_around(self, gap: Gap) -> Window {
  var box = Window.around(@group.center_of(gap.filler), 0.0)
  for side, wall in gap.walls {
    next = gap.walls[(side + 1) % 3]
    last = gap.walls[(side + 2) % 3]
    if next.bend == 0 and last.bend == 0 {
      // Two lines meet at infinity, on the side of the third wall where the filler is.
      center = @group.center_of(gap.filler)
      way = center.x - @group.center_of(wall).x
      box = box.stretched_to(Point { ..center, x: F64.infinity().copysign(way) })
    } else {
      box = box.stretched_to(@meeting_point(next, last))
    }
  }

  box.grown_by(@bulge(gap))
}

// An arc that's at most half a circle rises above its chord by at most (chord / 2)^2 / radius.
fn View.bulge(self, gap: Gap) -> F64 {
  side = gap.walls.find_where(wall => wall.bend < 0) else return 0.0
  ring = gap.walls[side]
  start = @meeting_point(ring, gap.walls[(side + 1) % 3])
  half_chord = start.distance_to(@meeting_point(ring, gap.walls[(side + 2) % 3])) / 2.0
  half_chord * half_chord / @group.radius_of(ring.bend)
}

// Two circles touch at the mean of their centers, weighted by curvature.
fn View.meeting_point(self, a: Disc, b: Disc) -> Point {
  @group.center_of(Disc { bend: a.bend + b.bend, x: a.x + b.x, y: a.y + b.y })
}

// Whether an area is all on a wall's solid side.
fn View.is_hidden_by(self, wall: Disc, area: Window) -> Bool {
  match @group.shape_of(wall) {
    :disc(center, radius) => area.greatest_distance(center) < radius - @slack
    :ring(center, radius) => area.least_distance(center) > radius + @slack
    :line(_) => false  // The box around a gap already stops at a line.
  }
}
