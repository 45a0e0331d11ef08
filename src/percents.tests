import ./belief { Belief }

// Each style's chance is its share of the total.
fn chances_of(shares: [Int]) -> List<Fraction> {
  shares.map(share => Fraction.of(share, shares.sum()))
}

// Styles with the same number of successes are identical.
fn styles_with(successes: [Int]) -> Styles {
  start = Belief { successes: 1, failures: 1 }
  successes.map(count => Style { name: "any", successes: u32(count), failures: 0, start })
}

// Here no two styles are identical, even if their shares are equal.
fn percents_of(shares: [Int]) -> List<Int> {
  whole_percents(styles_with([0, 1, 2].first_items(shares.size)), chances_of(shares))
}

// Here styles with equal shares are identical.
fn percents_of_twins(shares: [Int]) -> List<Int> {
  whole_percents(styles_with(shares), chances_of(shares))
}

test "the missing points go to the styles that lost the most" {
  expect percents_of([50, 30, 20]) == [50, 30, 20]
  expect percents_of([6429, 2547, 1024]) == [64, 26, 10]
  expect percents_of([105, 308, 587]) == [10, 31, 59]
  expect percents_of([997, 3]) == [100, 0]
}

test "between equal losses, the style entered first gets the point" {
  expect percents_of([1, 7]) == [13, 87]
  expect percents_of([7, 1]) == [88, 12]
  expect percents_of([4, 1, 3]) == [50, 13, 37]
  expect percents_of([1, 1, 1]) == [34, 33, 33]
  expect percents_of([1, 4, 1]) == [17, 67, 16]
}

test "losses are compared exactly" {
  expect percents_of([1_000_000_000_000_000_000, 7_000_000_000_000_000_001]) == [12, 88]
}

// The ticket's words, a point at a time.
fn handed_out(shares: [Int]) -> List<Int> {
  var percents = shares.map(share => 100 * share / shares.sum())
  var losses = shares.map(share => 100 * share % shares.sum())
  while percents.sum() < 100 {
    most = losses.max() else panic("there are styles")
    first = losses.find(most) else panic("some style lost the most")
    percents[first] += 1
    losses[first] = -1
  }

  percents
}

test "it matches handing out the points one at a time" {
  for a in 1..=24 {
    for b in 1..=24 {
      expect percents_of([a, b]) == handed_out([a, b])
      for c in 1..=24 { expect percents_of([a, b, c]) == handed_out([a, b, c]) }
    }
  }
}

test "identical styles get a point together or not at all" {
  expect percents_of_twins([1, 1]) == [50, 50]
  expect percents_of_twins([484, 484, 32]) == [48, 48, 4]
  expect percents_of_twins([486, 28, 486]) == [49, 2, 49]
  expect percents_of_twins([4, 1, 1]) == [66, 17, 17]
}

test "a point is left out if no style can take it alone" {
  expect percents_of_twins([1, 1, 1]) == [33, 33, 33]
  expect percents_of_twins([3, 3, 2]) == [37, 37, 25]
}

test "identical styles only change the percents where they would have been parted" {
  for twin in 1..=60 {
    for other in 1..=60 {
      if other == twin { continue }
      for third in 0..3 {
        shares = List.filled_by(3, at => if at == third { other } else { twin })
        first = (third + 1) % 3
        second = (third + 2) % 3
        by_losses = handed_out(shares)
        percents = percents_of_twins(shares)
        expect percents[first] == percents[second]
        if by_losses[first] == by_losses[second] { expect percents == by_losses }
      }
    }
  }
}
