// Listing the starting groups whose curvatures are all whole.
//
// Any four touching circles of a packing would do as its starting group, so only its four largest
// are listed, which are called its root. They are the only four, in order of curvature, with
// a + b + c >= d. A packing that's just another one shrunk by a whole factor is left out.
//
// With a = -n, b = n + k, c = n + m and d = a + b + c - 2s, Descartes' equation says that
// km = n² + s², and the four are a root when 0 <= 2s <= k <= m. So the search is over k and s.

import ./gaps { misfit }
import ./groups { Group }

// A ring's curvature without its minus sign, or 0 for two lines. A larger one would allow groups
// that are too uneven.
pub type RingCurvature = Int where 0 <= it <= 999_999_998

// The curvatures b, c and d.
type Inner = (Int, Int, Int)

pub fn groups_in(ring: RingCurvature) -> List<Group> {
  claim result.size == roots(ring).size
  claim every at, root in roots(ring) {
    result[at].is_whole and result[at].bends == [-ring, root.0, root.1, root.2]
  }

  roots(ring).map(((b, c, d)) => {
    Group.whole(-ring, b, c, d) catch e { panic("a root was refused: {e}") }
  })
}

fn roots(n: RingCurvature) -> List<Inner> {
  claim every root in result { is_root(n, root.0, root.1, root.2) }
  claim every k in 1..greatest_k(n) + 1 { has_searched(result, n, k, k / 2 + 1) }
  claim if n == 0 { result.has((0, 1, 1)) }
  claim is_rising(result)

  if n == 0 { return [(0, 1, 1)] }

  var found = List<Inner>()
  for k in 1..greatest_k(n) + 1 {
    for s in 0..k / 2 + 1 {
      invariant every done in 1..k { has_searched(found, n, done, done / 2 + 1) }
      invariant has_searched(found, n, k, s)
      invariant is_rising(found) and every root in found {
        root.0 < n + k or (root.0 == n + k and k * (root.1 - n) < n * n + s * s)
      }

      if root_at(n, k, s) is some(root) { found.push(root) }
    }
  }

  found
}

// k² <= km = n² + s² <= n² + k²/4
fn greatest_k(n: RingCurvature) -> Int { (4 * n * n / 3).isqrt() }

fn root_at(n: RingCurvature, k: Int, s: Int) -> Inner? {
  require 1 <= k <= 2 * n, 0 <= 2 * s <= k
  claim if result is some((b, c, d)) { is_root(n, b, c, d) }
  claim if result is some((b, c, _)) { b == n + k and k * (c - n) == n * n + s * s }

  product = n * n + s * s
  if product % k != 0 { return none }
  m = product / k
  (b, c, d) = (n + k, n + m, n + k + m - 2 * s)
  if m >= k and n.gcd(b).gcd(c).gcd(d) == 1 { (b, c, d) } else { none }
}

// The curvatures -n, b, c and d can touch, are the largest of their packing, and share no factor.
spec fn is_root(n: RingCurvature, b: Int, c: Int, d: Int) -> Bool {
  misfit(-n, b, c, d) == 0
    and 0 <= b <= c <= d <= b + c - n
    and d <= Int.max_value()
    and n.gcd(b).gcd(c).gcd(d) == 1
}

// Each comes strictly after those before it, so none is there twice.
spec fn is_rising(found: [Inner]) -> Bool {
  every at, later in found {
    every earlier in found[..at] {
      earlier.0 < later.0 or (earlier.0 == later.0 and earlier.1 < later.1)
    }
  }
}

spec fn has_searched(found: [Inner], n: RingCurvature, k: Int, end: Int) -> Bool {
  every s in 0..end {
    if 1 <= k <= 2 * n and 2 * s <= k and root_at(n, k, s) is some(root) { found.has(root) }
  }
}

pub proof fn no_root_is_missed(n: RingCurvature, b: Int, c: Int, d: Int) {
  require is_root(n, b, c, d)
  claim roots(n).has((b, c, d))

  k = b - n
  m = c - n
  twice = b + c - n - d
  prove 4 * k * m == 4 * n * n + twice * twice
  prove twice % 2 == 0
  s = twice / 2
  prove k * m == n * n + s * s
  prove 3 * k * k <= 4 * n * n
  if n > 0 {
    prove 1 <= k <= greatest_k(n)
    prove (n * n + s * s) % k == 0 and (n * n + s * s) / k == m
    prove root_at(n, k, s) == (b, c, d)
  } else {
    prove b == 0 and c == d
    prove n.gcd(b).gcd(c) == c
  }
}
