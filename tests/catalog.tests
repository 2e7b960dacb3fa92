// The list of whole starting groups.

import apollonian { Group, whole_groups, whole_groups_in }

fn numbers(groups: [Group]) -> List<[Int; 4]> {
  groups.map(group => group.whole_curvatures() else panic("a listed group isn't whole"))
}

test "the list begins as the published tables do" {
  expect numbers(whole_groups(6)) == [
    [0, 0, 1, 1],
    [-1, 2, 2, 3],
    [-2, 3, 6, 7],
    [-3, 4, 12, 13],
    [-3, 5, 8, 8],
    [-4, 5, 20, 21],
    [-4, 8, 9, 9],
    [-5, 6, 30, 31],
    [-5, 7, 18, 18],
    [-6, 7, 42, 43],
    [-6, 10, 15, 19],
    [-6, 11, 14, 15],
  ]
}

test "the list agrees with a search of every four numbers" {
  for n in 0..=9 {
    var expected = List<[Int; 4]>()
    for b in n..=110 {
      for c in b..=110 {
        for d in c..=b + c - n {
          sum = b + c + d - n
          if sum * sum == 2 * (n * n + b * b + c * c + d * d) and n.gcd(b).gcd(c).gcd(d) == 1 {
            expected.push([-n, b, c, d])
          }
        }
      }
    }

    expect numbers(whole_groups_in(n)) == expected
  }
}

// From Graham, Lagarias, Mallows, Wilks and Yan, "Apollonian circle packings: number theory".
fn published_count(n: Int) -> Int {
  var product = n, powers = if n % 4 == 2 { 1 } else { 2 }, left = n
  for prime in 2..=n {
    if left % prime != 0 { continue }
    while left % prime == 0 { left /= prime }
    character = if prime == 2 { 0 } else if prime % 4 == 1 { 1 } else { -1 }
    product = product / prime * (prime - character)
    powers *= 2
  }

  (product + powers) / 4
}

test "there are as many groups as the class number formula says" {
  for n in 2..=150 { expect whole_groups_in(n).size == published_count(n) }
  expect whole_groups_in(2027).size == published_count(2027)
}
