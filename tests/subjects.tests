// Figures, windows and packings for tests to generate.

import apollonian { Drawing, Group, Packing, Point, Shape, Window }
import ./sketches { disc, parts, ring, rose, two_in_ring }

// Some have circles in common. The first three and the halves have the same ring, and the
// renumbered drawing has circles of the wide one under other addresses.
pub type Subject =
  | classic
  | wide
  | crescent
  | open
  | strip
  | rounded
  | rose
  | halves
  | drawn_wide
  | renumbered

// The radius of its largest circle.
fn Subject.size(self) -> F64 {
  match self {
    :rose => 30.0
    :rounded => 10.0
    :drawn_wide | :renumbered => 6.0
    :classic | :wide | :crescent | :open | :strip | :halves => 1.0
  }
}

// How far from touching two circles can be, if they're contacts.
pub fn Subject.doubt(self) -> F64 {
  if self is :rose { 2e-3 } else { 1e-10 }
}

pub data Request { window: Window, smallest: F64 }

pub fn Subject.begun(self, request: Request) -> Packing {
  Request { window, smallest } = request
  group = match self {
    :classic => Group.whole(-1, 2, 2, 3)
    :wide => Group.whole(-1, 2, 27, 38)
    :crescent => Group.of_three(-1.0, 1.13, 97.7)
    :open => Group.of_three(1.0, 1.1, 1.7)
    :strip => Group.whole(0, 0, 1, 1)
    :rounded => Group.of_three(-0.1, 0.2, 0.3)
    :rose => return Packing.of_drawing(Drawing.new(rose, 0.001), window, smallest)
    :halves =>
      return drawn([ring(0.0, 0.0, 1.0), disc(0.0, -0.5, 0.5), disc(0.0, 0.5, 0.5)], request)
    :drawn_wide => return drawn(two_in_ring, request)
    :renumbered => return drawn(two_in_ring.reversed(), request)
  }

  Packing.new(group, window, smallest)
}

fn drawn(exact: [Shape], request: Request) -> Packing {
  Packing.of_drawing(Drawing.new(exact, 1e-11), request.window, request.smallest)
}

pub fn Subject.filled(self, request: Request) -> Packing {
  var packing = @begun(request)
  while packing.add_next() is not none {}
  packing
}

pub type Level = Int where 0 <= it < 4

// A window on the rim of a circle, where the small ones crowd. It's from a point to the whole
// figure.
pub data Spot { pick: u8, turn: u8, reach: Level, depth: Level }
pub type Spots = List<Spot> where it.size <= 5

pub fn Subject.request(self, spot: Spot) -> Request {
  all = Window.around(Point { x: 0.0, y: 0.0 }, 5.0 * @size())
  discs = @filled(Request { window: all, smallest: @size() / 25.0 }).circles
    .filter(circle => circle.shape is :disc(_, _))

  (center, radius) = parts(discs[spot.pick % discs.size].shape)
  angle = F64(spot.turn)
  rim = Point { x: center.x + radius * angle.cos(), y: center.y + radius * angle.sin() }
  reach = [0.0, 0.02, 0.2, 3.0][spot.reach]
  smallest = max(reach / 70.0, 0.0005) * 3.0.powi(spot.depth)
  Request { window: Window.around(rim, reach * @size()), smallest: smallest * @size() }
}

// A packing at any point in its life: part-filled, finished or with close-ups.
pub data History { first: Spot, steps: u8, close_ups: Spots }

pub fn Subject.after(self, history: History) -> Packing {
  var packing = @begun(@request(history.first))
  for _ in 0..history.steps { _ = packing.add_next() }
  for request in history.close_ups.map(spot => @request(spot)) {
    packing.add_close_up(request.window, request.smallest)
  }

  packing
}
