// Each style's chance is its share of the total.
fn chances_of(shares: [Int]) -> List<Fraction> {
  shares.map(share => Fraction.of(share, shares.sum()))
}

fn percents_of(shares: [Int]) -> List<Int> { whole_percents(chances_of(shares)) }

test "the missing points go to the styles that lost the most" {
  expect percents_of([50, 30, 20]) == [50, 30, 20]
  expect percents_of([6429, 2547, 1024]) == [64, 26, 10]
  expect percents_of([105, 308, 587]) == [10, 31, 59]
  expect percents_of([997, 3]) == [100, 0]
}

test "between equal losses, the style entered first gets the point" {
  expect percents_of([1, 7]) == [13, 87]
  expect percents_of([7, 1]) == [88, 12]
  expect percents_of([4, 1, 3]) == [50, 13, 37]
  expect percents_of([1, 1, 1]) == [34, 33, 33]
  expect percents_of([1, 4, 1]) == [17, 67, 16]
}

test "losses are compared exactly" {
  expect percents_of([1_000_000_000_000_000_000, 7_000_000_000_000_000_001]) == [12, 88]
}

// The ticket's words, a point at a time.
fn handed_out(shares: [Int]) -> List<Int> {
  var percents = shares.map(share => 100 * share / shares.sum())
  var losses = shares.map(share => 100 * share % shares.sum())
  while percents.sum() < 100 {
    most = losses.max() else panic("there are styles")
    first = losses.find(most) else panic("some style lost the most")
    percents[first] += 1
    losses[first] = -1
  }

  percents
}

test "it matches handing out the points one at a time" {
  for a in 1..=24 {
    for b in 1..=24 {
      expect percents_of([a, b]) == handed_out([a, b])
      for c in 1..=24 { expect percents_of([a, b, c]) == handed_out([a, b, c]) }
    }
  }
}
