// Compares a packing that has generated close-ups with the separate fills that it stands for.

import ./helpers { by_address }
import ./measures { clearance, looks }
import ./subjects { History, Request, Spot, Spots, Subject }

test "close-ups give just what the separate fills do" (
  first: Spot,
  steps: u8,
  spots: Spots,
  last: Spot,
) {
  subject = each(Subject.all)
  var packing = subject.begun(subject.request(first))
  starters = packing.circles
  for _ in 0..steps % 16 { _ = packing.add_next() }

  var expected = by_address(subject.filled(subject.request(first)))
  for spot in spots + [last] {
    (before, request) = (packing, subject.request(spot))
    packing.add_close_up(request.window, request.smallest)
    for address, circle in by_address(subject.filled(request)) { expected[address] = circle }

    found = by_address(packing)
    expect found.size == expected.size
    for address, circle in expected { expect found.get(address).map(looks) == looks(circle) }
    expect packing.add_next() is none

    // The earlier circles keep their order, and all are largest first.
    expect packing.circles[..starters.size] == starters
    expect packing.circles[starters.size..].map(circle => -circle.radius).is_sorted()
    expect before.circles.map(circle => found[packing.address(circle)].index).is_sorted()
    expect before.circles.all(circle => packing.address(circle) == before.address(circle))
  }
}

test "with close-ups, contacts are exactly the circles that touch" (first: Spot, spots: Spots) {
  subject = each(Subject.all)
  var packing = subject.begun(subject.request(first))
  for request in spots.map(spot => subject.request(spot)) {
    packing.add_close_up(request.window, request.smallest)
  }

  for circle in packing.circles {
    close = packing.circles.filter(other => {
      other.index != circle.index and clearance(circle.shape, other.shape) <= subject.doubt()
    })

    expect packing.contacts(circle) == close
    expect close.all(other => clearance(circle.shape, other.shape) >= -subject.doubt())
  }
}

test "a close-up opens only gaps that its own fill would, and none twice" (
  first: Spot,
  next: Spot,
) {
  subject = each(Subject.all)
  var packing = subject.filled(subject.request(first))
  (before, request) = (packing.gaps_opened(), subject.request(next))
  packing.add_close_up(request.window, request.smallest)
  opened = packing.gaps_opened()
  expect opened < before + subject.filled(request).gaps_opened()

  for again in [subject.request(first), request] {
    packing.add_close_up(again.window, again.smallest)
    expect packing.gaps_opened() == opened
  }
}

test "an index goes up by just the number of larger circles that are added" (
  history: History,
  spot: Spot,
) {
  subject = each(Subject.all)
  (before, request) = (subject.after(history), subject.request(spot))
  var packing = copy before
  packing.add_close_up(request.window, request.smallest)

  (earlier, later) = (by_address(before), by_address(packing))
  added = later.filter((address, _) => not earlier.has(address)).values()
  for circle in before.circles[subject.begun(request).circles.size..] {
    larger =
      added.count(other => other.radius > circle.radius or other.curvature < circle.curvature)
    expect later[before.address(circle)].index == circle.index + larger
  }
}

test "filling to where a count stopped gives the counted circles, and only ties besides" (
  spot: Spot,
  count: u8,
) {
  subject = each(Subject.all)
  request = subject.request(spot)
  var counted = subject.begun(request), reached = F64.infinity()
  for _ in 0..count {
    if counted.add_next() is some(circle) { reached = circle.radius }
  }

  packing = subject.filled(Request { ..request, smallest: reached })
  expect counted.circles.all(circle => packing.has(circle))
  expect packing.circles.all(circle => counted.has(circle) or circle.radius == reached)
}
