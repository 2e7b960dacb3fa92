// A caller's own drawing: checking its measurements, and finding its contacts and its gaps.

import ./figures { Figure, Start }
import ./fitting { fit, scale_for }
import ./plane { Point, Shape, Window }
import ./refusals { FillError }
import ./solids { Solid }
import ./trees { Tree }
import ./trios {
  GapName, Trio, are_contacts, are_in_order, find_gaps, is_rising, name_of, names_a_gap,
}
import ./views { View }

const least_radius = 1e-100
const greatest_radius = 1e100
const max_size_ratio = 1e6

// As a share of the drawing's farthest reach, this is what moving or turning it may round away.
const rounding_share = 2e-15

// The Ints are circles' numbers, which begin at 1, and an F64 is the limit that was passed.
pub type DrawingError =
  | line(Int)
  | center_not_finite(Int)
  | radius_out_of_range(Int)
  | second_ring(Int)
  | too_uneven(Int, Int)  // The largest circle and the smallest.
  | tolerance_too_large(F64)
  | tolerance_too_small(F64)
  | overlap(Int, Int)
  | crosses_ring(Int, Int)  // As for an overlap, the lower number is first.

DrawingError is Shown {
  fn text(self) -> Text {
    match self {
      :line(number) => "circle {number} is a line, and a drawing can't have one"
      :center_not_finite(number) => "the center of circle {number} isn't finite"
      :radius_out_of_range(number) => "the radius of circle {number} isn't from 1e-100 to 1e100"
      :second_ring(number) => "circle {number} is a second ring, and a drawing can have only one"
      :too_uneven(large, small) =>
        "circle {large} is over a million times the size of circle {small}"
      :tolerance_too_large(limit) =>
        "the tolerance can be at most {limit}, a hundredth of the smallest drawn radius"
      :tolerance_too_small(limit) =>
        "the tolerance has to be at least {limit}, a trillionth of the reach from the origin"
      :overlap(a, b) => "circles {a} and {b} overlap by more than the tolerance"
      :crosses_ring(a, b) =>
        "of circles {a} and {b}, one crosses the ring by more than the tolerance"
    }
  }
}

// Circles that have been checked. Inside the package, each goes by its position, which is one less
// than its number.
pub type Drawing {
  internal readonly solids: List<Solid>,
  internal readonly touching: List<List<Int>>,  // For each circle, those that it touches, in order.
  internal readonly figure: Figure,
  internal readonly precision: Precision,
}
  claim @solids.size == @touching.size == @figure.starter_count and are_contacts(@touching)
  claim not @figure.is_whole
  claim every start in @figure.starts {
    [a, b, c] = start.walls
    0 <= a < b < @solids.size and a < c < @solids.size and b != c
  }

// What a drawing's windows and size limits go by.
pub type Precision {
  reach: F64,  // How far the drawing goes from the origin.
  tolerance: F64,
}

// Takes discs and at most one ring, which are numbered from 1. Two of them touch if they miss or
// overlap by no more than the tolerance, which is a length. A gap goes by its circles' centers as
// they're given, and a ring can greatly magnify an error in those. README.md has the limit.
pub fn Drawing.new(shapes: [Shape], tolerance: F64) -> Drawing fails DrawingError {
  claim if succeeds { identical(result.solids.map(solid => solid.shape()), shapes) }

  // Each gap is found once, and nothing else is.
  claim if succeeds {
    are_in_order(result.trios()) and every trio: Trio {
      result.trios().has(trio)
        == names_a_gap(result.solids, Tree.new(result.solids), result.touching, trio)
    }
  }

  solids = solids_of(shapes)
  reach = farthest_reach(solids)
  check_sizes(solids, tolerance)
  if not is_at_most(reach / 1e12, tolerance) { fail :tolerance_too_small(reach / 1e12) }

  tree = Tree.new(solids)
  touching = find_contacts(solids, tree, tolerance + reach * rounding_share)
  starts = find_gaps(solids, tree, touching).map(walls => {
    Start { gap: fit([solids[walls[0]], solids[walls[1]], solids[walls[2]]], reach), walls }
  })

  figure = Figure { starter_count: solids.size, scale: scale_for(reach), is_whole: false, starts }
  Drawing { solids, touching, figure, precision: Precision { reach, tolerance } }
}

// The spaces that three touching circles close in, with no drawn circle there, ordered by their
// first number, then their second and then their third.
pub fn Drawing.gaps(self) -> List<GapName> {
  claim result.size == @trios().size and every at, name in result {
    [a, b, c] = @trios()[at]
    name.first == a + 1 and name.second == b + 1 and name.third == c + 1
  }

  @figure.starts.map(start => name_of(start.walls))
}

spec fn Drawing.trios(self) -> [Trio] { @figure.starts.map(start => start.walls) }

// The smallest radius that can be asked for, which is ten times the tolerance.
pub fn Drawing.finest_radius(self) -> F64 { @precision.finest_radius() }

fn Precision.finest_radius(self) -> F64 { 10.0 * @tolerance }

internal fn Precision.is_too_fine(self, radius: F64) -> Bool {
  not is_at_most(@finest_radius(), radius)
}

// Refuses a fill that's past the drawing's limit.
internal fn Precision.checked_view(self, window: Window, smallest_radius: F64) -> View
    fails FillError {
  claim if succeeds { @view(window) returns _ and identical(result, @view(window)) }

  if @is_too_fine(smallest_radius) { fail :too_fine(@finest_radius()) }
  @view(window)
}

internal fn Precision.view(self, window: Window) -> View {
  View.new(scale_for(@reach), @reach, window)
}

fn solids_of(shapes: [Shape]) -> List<Solid> fails DrawingError {
  claim if succeeds { identical(result.map(solid => solid.shape()), shapes) }

  var solids = List<Solid>(), has_ring = false
  for at, shape in shapes {
    solid = match shape {
      :disc(center, radius) => Solid { center, radius, is_ring: false }
      :ring(center, radius) => Solid { center, radius, is_ring: true }
      :line(_) => fail :line(at + 1)
    }

    if not (solid.center.x.is_finite() and solid.center.y.is_finite()) {
      fail :center_not_finite(at + 1)
    }

    if not least_radius <= solid.radius <= greatest_radius { fail :radius_out_of_range(at + 1) }
    if solid.is_ring and has_ring { fail :second_ring(at + 1) }
    has_ring = has_ring or solid.is_ring
    solids.push(solid)
  }

  solids
}

fn farthest_reach(solids: [Solid]) -> F64 {
  origin = Point { x: 0.0, y: 0.0 }
  var reach = 0.0
  for solid in solids {
    reach = max(reach, solid.center.distance_to(origin) + solid.radius)
  }

  reach
}

// The limits that go by the smallest circle, if there are any circles.
fn check_sizes(solids: [Solid], tolerance: F64) fails DrawingError {
  smallest = solids.find_min_by(solid => solid.radius) else return
  largest = solids.find_max_by(solid => solid.radius) else return
  radius = solids[smallest].radius
  if not is_at_most(solids[largest].radius, radius * max_size_ratio) {
    fail :too_uneven(largest + 1, smallest + 1)
  }

  if not is_at_most(tolerance, radius / 100.0) { fail :tolerance_too_large(radius / 100.0) }
}

// It allows for the rounding of decimals, by which 0.007 is more than a hundredth of 0.7.
fn is_at_most(low: F64, high: F64) -> Bool { low <= high * (1.0 + 1e-15) }

// Pairs are tried in order, so the first that's refused is the lowest-numbered.
fn find_contacts(solids: [Solid], tree: Tree, tolerance: F64) -> List<List<Int>>
    fails DrawingError {
  proved require every at: Int { tree.count_of(at) == Int(0 <= at < solids.size) }
  claim if succeeds { result.size == solids.size and are_contacts(result) }

  var touching = solids.map(_ => List<Int>())
  for a, solid in solids {
    invariant every low, others in touching {
      every high in others { low < a or high < a }
    }

    nearby = tree.near(solid.box().grown_by(2.0 * tolerance))
    later = nearby.filter(other => other > a).sorted()
    prove is_rising(later)
    for i, b in later {
      invariant touching.size == solids.size and are_contacts(touching)
      invariant every low, others in touching {
        every high in others {
          low < a
            or high < a
            or (low == a and later[..i].has(high))
            or (high == a and later[..i].has(low))
        }
      }

      room = solid.room_to(solids[b])
      if room < -tolerance {
        if solid.is_ring or solids[b].is_ring { fail :crosses_ring(a + 1, b + 1) }
        fail :overlap(a + 1, b + 1)
      }

      if room <= tolerance {
        touching[a].push(b)
        touching[b].push(a)
      }
    }
  }

  touching
}
