// Each style's chance is its share of the total.
fn percents_of(shares: [Int]) -> List<Int> {
  whole_percents(shares.map(share => Fraction.of(share, shares.sum())))
}

test "the missing points go to the styles that lost the most" {
  expect percents_of([50, 30, 20]) == [50, 30, 20]
  expect percents_of([6429, 2547, 1024]) == [64, 26, 10]
  expect percents_of([105, 308, 587]) == [10, 31, 59]
  expect percents_of([997, 3]) == [100, 0]
}

test "between equal losses, the style entered first gets the point" {
  expect percents_of([1, 7]) == [13, 87]
  expect percents_of([7, 1]) == [88, 12]
  expect percents_of([4, 1, 3]) == [50, 13, 37]
  expect percents_of([1, 4, 7]) == [9, 33, 58]
  expect percents_of([1, 4, 10]) == [7, 27, 66]
}

test "losses are compared exactly" {
  expect percents_of([1_000_000_000_000_000_000, 7_000_000_000_000_000_001]) == [12, 88]
}

// Cuts each chance down to a whole percent, and gives the missing points, one each, to the styles
// that lost the most. Between equal losses, the style entered first gets the point.
fn handed_out(shares: [Int]) -> List<Int> {
  var percents = shares.map(share => 100 * share / shares.sum())
  var losses = shares.map(share => 100 * share % shares.sum())
  while percents.sum() < 100 {
    most = losses.max() else panic("there are styles")
    first = losses.find(most) else panic("some style lost the most")
    percents[first] += 1
    losses[first] = -1
  }

  percents
}

test "it matches handing out the points one at a time, unless that parts equal chances" {
  for a in 1..=24 {
    for b in 1..=24 {
      expect percents_of([a, b]) == handed_out([a, b])
      for c in 1..=24 { expect percents_of([a, b, c]) == by_the_rules([a, b, c]) }
    }
  }
}

// Tries every way to raise some of three styles by a point, if the losses would part a tie.
fn by_the_rules(shares: [Int]) -> List<Int> {
  by_losses = handed_out(shares)
  if is_fair(by_losses, shares) { return by_losses }

  cuts = shares.map(share => 100 * share / shares.sum())
  for raised in 0..8 {
    percents = List.filled_by(3, at => cuts[at] + ((raised >> at) & 1))
    if percents.sum() == 100 and is_fair(percents, shares) { return percents }
  }

  cuts
}

fn is_fair(percents: [Int], shares: [Int]) -> Bool {
  for a, share in shares {
    if (percents[a] * shares.sum() - 100 * share).abs() >= shares.sum() { return false }
    for b, other in shares {
      if other >= share and percents[a] > percents[b] { return false }
    }
  }

  true
}

test "styles with equal chances get a point together or not at all" {
  expect percents_of([1, 1]) == [50, 50]
  expect percents_of([484, 484, 32]) == [48, 48, 4]
  expect percents_of([486, 28, 486]) == [49, 2, 49]
  expect percents_of([4, 1, 1]) == [66, 17, 17]
  expect percents_of([1, 4, 1]) == [17, 66, 17]
}

test "a point is left out if no style can take it alone" {
  expect percents_of([1, 1, 1]) == [33, 33, 33]
  expect percents_of([3, 3, 2]) == [37, 37, 25]
}

test "a point is left out if it would lift a style above a likelier one" {
  most = 1_000_000_000_000_000_000
  expect percents_of([most, most - 1, most]) == [33, 33, 33]
  expect percents_of([most, most + 1, most]) == [33, 34, 33]
  expect percents_of([334, 334, 332]) == [33, 33, 33]
  expect percents_of([335, 335, 330]) == [33, 33, 33]
  expect percents_of([336, 336, 328]) == [34, 34, 32]
}

test "equal chances only change the percents where they would have been parted" {
  for twin in 1..=120 {
    for other in 1..=120 {
      for third in 0..3 {
        shares = List.filled_by(3, at => if at == third { other } else { twin })
        expect percents_of(shares) == by_the_rules(shares)
      }
    }
  }
}
