// Compares a packing that has generated close-ups with the separate fills that it stands for.

import apollonian { Circle, Drawing, Group, Packing, Point, Shape, Window }
import ./helpers { by_address }
import ./measures { clearance }
import ./sketches { disc, parts, ring, rose, two_in_ring }

// Some have circles in common. The first three and the halves have the same ring, and the
// renumbered drawing has circles of the wide one under other addresses.
type Subject =
  | classic
  | wide
  | crescent
  | open
  | strip
  | rounded
  | rose
  | halves
  | drawn_wide
  | renumbered

// The radius of its largest circle.
fn Subject.size(self) -> F64 {
  match self {
    :rose => 30.0
    :rounded => 10.0
    :drawn_wide | :renumbered => 6.0
    :classic | :wide | :crescent | :open | :strip | :halves => 1.0
  }
}

// How far from touching two circles can be, if they're contacts.
fn Subject.doubt(self) -> F64 {
  if self is :rose { 2e-3 } else { 1e-10 }
}

data Request { window: Window, smallest: F64 }

fn Subject.begun(self, request: Request) -> Packing {
  Request { window, smallest } = request
  group = match self {
    :classic => Group.whole(-1, 2, 2, 3)
    :wide => Group.whole(-1, 2, 27, 38)
    :crescent => Group.of_three(-1.0, 1.13, 97.7)
    :open => Group.of_three(1.0, 1.1, 1.7)
    :strip => Group.whole(0, 0, 1, 1)
    :rounded => Group.of_three(-0.1, 0.2, 0.3)
    :rose => return Packing.of_drawing(Drawing.new(rose, 0.001), window, smallest)
    :halves =>
      return drawn([ring(0.0, 0.0, 1.0), disc(0.0, -0.5, 0.5), disc(0.0, 0.5, 0.5)], request)
    :drawn_wide => return drawn(two_in_ring, request)
    :renumbered => return drawn(two_in_ring.reversed(), request)
  }

  Packing.new(group, window, smallest)
}

fn drawn(exact: [Shape], request: Request) -> Packing {
  Packing.of_drawing(Drawing.new(exact, 1e-11), request.window, request.smallest)
}

fn Subject.filled(self, request: Request) -> Packing {
  var packing = @begun(request)
  while packing.add_next() is not none {}
  packing
}

type Level = Int where 0 <= it < 4

// A window on the rim of a circle, where the small ones crowd. It's from a point to the whole
// figure.
data Spot { pick: u8, turn: u8, reach: Level, depth: Level }
type Spots = List<Spot> where it.size <= 5

fn Subject.request(self, spot: Spot) -> Request {
  all = Window.around(Point { x: 0.0, y: 0.0 }, 5.0 * @size())
  discs = @filled(Request { window: all, smallest: @size() / 25.0 }).circles
    .filter(circle => circle.shape is :disc(_, _))

  (center, radius) = parts(discs[spot.pick % discs.size].shape)
  angle = F64(spot.turn)
  rim = Point { x: center.x + radius * angle.cos(), y: center.y + radius * angle.sin() }
  reach = [0.0, 0.02, 0.2, 3.0][spot.reach]
  smallest = max(reach / 70.0, 0.0005) * 3.0.powi(spot.depth)
  Request { window: Window.around(rim, reach * @size()), smallest: smallest * @size() }
}

// A packing at any point in its life: part-filled, finished or with close-ups.
data History { first: Spot, steps: u8, close_ups: Spots }

fn Subject.after(self, history: History) -> Packing {
  var packing = @begun(@request(history.first))
  for _ in 0..history.steps { _ = packing.add_next() }
  for request in history.close_ups.map(spot => @request(spot)) {
    packing.add_close_up(request.window, request.smallest)
  }

  packing
}

// All that a caller can read, apart from the index.
fn looks(circle: Circle) -> (Shape, F64, F64, Int?, Text) {
  (circle.shape, circle.radius, circle.curvature, circle.whole_curvature, circle.letter.name)
}

test "close-ups give just what the separate fills do" (
  first: Spot,
  steps: u8,
  spots: Spots,
  last: Spot,
) {
  subject = each(Subject.all)
  var packing = subject.begun(subject.request(first))
  starters = packing.circles
  for _ in 0..steps % 16 { _ = packing.add_next() }

  var expected = by_address(subject.filled(subject.request(first)))
  for spot in spots + [last] {
    (before, request) = (packing, subject.request(spot))
    packing.add_close_up(request.window, request.smallest)
    for address, circle in by_address(subject.filled(request)) { expected[address] = circle }

    found = by_address(packing)
    expect found.size == expected.size
    for address, circle in expected { expect found.get(address).map(looks) == looks(circle) }
    expect packing.add_next() is none

    // The earlier circles keep their order, and all are largest first.
    expect packing.circles[..starters.size] == starters
    expect packing.circles[starters.size..].map(circle => -circle.radius).is_sorted()
    expect before.circles.map(circle => found[packing.address(circle)].index).is_sorted()
    expect before.circles.all(circle => packing.address(circle) == before.address(circle))
  }
}

test "with close-ups, contacts are exactly the circles that touch" (first: Spot, spots: Spots) {
  subject = each(Subject.all)
  var packing = subject.begun(subject.request(first))
  for request in spots.map(spot => subject.request(spot)) {
    packing.add_close_up(request.window, request.smallest)
  }

  for circle in packing.circles {
    close = packing.circles.filter(other => {
      other.index != circle.index and clearance(circle.shape, other.shape) <= subject.doubt()
    })

    expect packing.contacts(circle) == close
    expect close.all(other => clearance(circle.shape, other.shape) >= -subject.doubt())
  }
}

test "a close-up opens only gaps that its own fill would, and none twice" (
  first: Spot,
  next: Spot,
) {
  subject = each(Subject.all)
  var packing = subject.filled(subject.request(first))
  (before, request) = (packing.gaps_opened(), subject.request(next))
  packing.add_close_up(request.window, request.smallest)
  opened = packing.gaps_opened()
  expect opened < before + subject.filled(request).gaps_opened()

  for again in [subject.request(first), request] {
    packing.add_close_up(again.window, again.smallest)
    expect packing.gaps_opened() == opened
  }
}

test "circles are equal just when they read the same, wherever they came from" (
  first: History,
  second: History,
  other: Subject,
) {
  subject = each(Subject.all)
  others = subject.after(second).circles + other.after(second).circles
  for circle in subject.after(first).circles {
    expect others.all(another => (circle == another) == (looks(circle) == looks(another)))
  }
}

test "an address names equal circles in every fill of a figure" (first: History, second: History) {
  subject = each(Subject.all)
  (packing, named) = (subject.after(first), by_address(subject.after(second)))
  for address, circle in by_address(packing) {
    expect named.all((other_address, other) => (circle == other) == (address == other_address))
  }
}

test "a packing answers for just the circles that read the same as one of its own" (
  first: History,
  second: History,
  other: Subject,
) {
  subject = each(Subject.all)
  packing = subject.after(first)
  for circle in subject.after(second).circles + other.after(second).circles {
    same = packing.circles.filter(own => looks(own) == looks(circle))
    expect same.size == Int(packing.has(circle))
    for own in same {
      expect packing.address(circle) == packing.address(own)
      expect packing.contacts(circle) == packing.contacts(own)
    }
  }
}

test "an index goes up by just the number of larger circles that are added" (
  history: History,
  spot: Spot,
) {
  subject = each(Subject.all)
  (before, request) = (subject.after(history), subject.request(spot))
  var packing = copy before
  packing.add_close_up(request.window, request.smallest)

  (earlier, later) = (by_address(before), by_address(packing))
  added = later.filter((address, _) => not earlier.has(address)).values()
  for circle in before.circles[subject.begun(request).circles.size..] {
    larger =
      added.count(other => other.radius > circle.radius or other.curvature < circle.curvature)
    expect later[before.address(circle)].index == circle.index + larger
  }
}

test "filling to where a count stopped gives the counted circles, and only ties besides" (
  spot: Spot,
  count: u8,
) {
  subject = each(Subject.all)
  request = subject.request(spot)
  var counted = subject.begun(request), reached = F64.infinity()
  for _ in 0..count {
    if counted.add_next() is some(circle) { reached = circle.radius }
  }

  packing = subject.filled(Request { ..request, smallest: reached })
  expect counted.circles.all(circle => packing.has(circle))
  expect packing.circles.all(circle => counted.has(circle) or circle.radius == reached)
}
