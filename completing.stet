// Finding a fourth circle for three that touch. This takes the package's only square root, so it's
// done in big integers, to far more bits than are kept.

import big { Integer }
import ./groups { Group, GroupError, meets_descartes }
import ./scales { bend_bits }

// Beyond these, a figure's coordinates could leave the range of an F64.
const least_curvature = 1e-100
const greatest_curvature = 1e100

const working_bits = 2 * bend_bits

// Curvatures that are within 2^-48 of spanning a ring exactly are taken to.
const tolerance_bits = 48

// Which of the two circles that touch all three is wanted.
pub type Fourth = in_gap | ring

pub fn complete(given: [F64; 3], fourth: Fourth) -> Group fails GroupError {
  if not given.all(k => k == 0.0 or least_curvature <= k.abs() <= greatest_curvature) {
    fail :out_of_range
  }

  curvatures = given.sorted()
  [a, b, c] = curvatures else panic("there are three")
  if not (a + b > 0.0 or (a == 0.0 and c > 0.0)) { fail :cannot_touch }
  if fourth is :ring and a < 0.0 { fail :no_ring }
  if whole_group(a, b, c, fourth) is some(group) { return group }

  largest = curvatures.first_where(k => k != 0.0) else panic("c isn't 0")
  shift = working_bits - largest.frexp().1
  (first, second, third) =
    (exactly(a.ldexp(shift)), exactly(b.ldexp(shift)), exactly(c.ldexp(shift)))
  four = spanning(first, second, third) else solve(first, second, third, fourth)

  // The fourth circle may be the largest, so only now can the unit be chosen.
  widths = four.filter(bend => not bend.is_zero()).map(bend => bend.magnitude.bit_length())
  dropped = max((widths.min() else panic("c isn't 0")) - bend_bits, 0)
  var bends = [i128(0); 4]
  for at, bend in four {
    bends[at] = bend.shr(dropped).to_i128() else fail :too_uneven
  }

  Group.rounded(bends, 1.0.ldexp(shift - dropped))
}

// The group, if all four of its curvatures are whole and fit in an Int.
fn whole_group(a: F64, b: F64, c: F64, fourth: Fourth) -> Group? fails GroupError {
  (first, second, third) = (try as_whole(a), try as_whole(b), try as_whole(c))

  // Here a square root that isn't whole is too coarse to refuse by, so that's left to the caller.
  four = solve(exactly(a), exactly(b), exactly(c), fourth) catch _ { return none }
  last = try four[3].to_int()
  if not meets_descartes(first, second, third, last) { return none }
  Group.whole(first, second, third, last)
}

fn as_whole(k: F64) -> Int? {
  if k == k.floor() { k.to_int() } else { none }
}

fn exactly(k: F64) -> Integer { Integer.from_float(k) else panic("curvatures are finite") }

fn sum_of_products(a: Integer, b: Integer, c: Integer) -> Integer { a.mul(b).add(c.mul(a.add(b))) }

// Two circles that span a ring, such as 0.3 and 0.7 in 1, make the products add up to 0. Rounded to
// floats they may not quite fit, so the smaller is given the exact size. It's none for any others.
fn spanning(a: Integer, b: Integer, c: Integer) -> [Integer; 4]? {
  miss = sum_of_products(a, b, c).abs()
  if not a.negative or miss.shl(tolerance_bits).compare(b.mul(c)) > 0 { return none }

  resized = a.mul(b).neg().div_rounded(a.add(b), :half_even) else panic("a + b is positive")
  [a, b, resized, a.add(b).add(resized)]
}

// Solves Descartes' equation, where a <= b <= c: d = a + b + c ± 2√(ab + bc + ca).
fn solve(a: Integer, b: Integer, c: Integer, fourth: Fourth) -> [Integer; 4] fails GroupError {
  products = sum_of_products(a, b, c)
  if products.negative { fail :cannot_touch }
  root = products.magnitude.shl(2).sqrt().to_integer()
  sum = a.add(b).add(c)

  // Inside a ring, both answers are in gaps, and the larger circle is chosen.
  d = if fourth is :in_gap and not a.negative { sum.add(root) } else { sum.sub(root) }
  if fourth is :ring and not d.negative { fail :no_ring }
  [a, b, c, d]
}
