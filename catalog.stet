// Listing the starting groups whose curvatures are all whole.
//
// Any four touching circles of a packing would do as its starting group, so only its four largest
// are listed. They are the only four, in order of curvature, with a + b + c >= d. A packing that's
// just another one shrunk by a whole factor is left out.

import ./groups { Group }

// A ring's curvature without its minus sign, or 0 for two lines. A larger one would allow groups
// that are too uneven.
pub type RingCurvature = Int where 0 <= it <= 999_999_998

pub fn groups_in(ring: RingCurvature) -> List<Group> {
  roots(ring).map(((b, c, d)) => {
    Group.whole(-ring, b, c, d) catch e { panic("a root was refused: {e}") }
  })
}

// With a = -n, b = n + k, c = n + m and d = a + b + c - 2s, Descartes' equation says that
// km = n² + s², and the four are the largest when 0 <= 2s <= k <= m. So 3k² <= 4n².
fn roots(n: RingCurvature) -> List<(Int, Int, Int)> {
  if n == 0 { return [(0, 1, 1)] }

  var found = List<(Int, Int, Int)>()
  for k in 1..=(4 * n * n / 3).isqrt() {
    for s in 0..=k / 2 {
      product = n * n + s * s
      if product % k != 0 { continue }
      m = product / k
      if m >= k and n.gcd(k).gcd(m) == 1 { found.push((n + k, n + m, n + k + m - 2 * s)) }
    }
  }

  found
}
