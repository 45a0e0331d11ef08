// Turns the exact chances of being best into whole percents, for the summary.
import big { Integer }
import ./fraction { Fraction }

part percents_proof

// Cuts each chance down, and hands the missing points to the styles that lost the most.
pub fn whole_percents(chances: [Fraction]) -> List<Int> {
  proved require are_chances(chances)
  claim result.size == chances.size

  // Each percent is less than one point away from the exact chance.
  claim every at, percent in result { 0 <= percent <= 100 and is_near(percent, chances[at]) }

  // No style is shown above one whose exact chance is as high or higher.
  claim keeps_order(result, chances)

  // They add up to 100 if any percents that keep those two rules do, and otherwise to 99.
  claim result.sum() == 100 or (result.sum() == 99 and cannot_total_100(chances))

  // If no chances are equal, the points go to the largest losses, and then to the earlier style.
  claim if not any_are_equal(chances) {
    result.sum() == 100 and every up, raised in chances {
      every down, kept in chances {
        if result[up] > cut_of(raised) and result[down] == cut_of(kept) {
          loss_of(raised) > loss_of(kept) or (loss_of(raised) == loss_of(kept) and up < down)
        }
      }
    }
  }

  cuts = chances.map(chance => cut_down(chance))
  missing = 100 - cuts.sum(cut => cut.percent)
  proof cuts_stand_for_chances(chances, cuts, missing)
  points = hand_out(missing, cuts)
  proof best_way_keeps_the_rules(points, missing, cuts)
  List.filled_by(cuts.size, at => cuts[at].percent + points[at])
}

// A chance as a whole percent, and the part of a point that was lost. That's over the denominator
// that all the chances share.
data Cut { percent: Int, loss: Integer }

fn cut_down(chance: Fraction) -> Cut {
  proved require chance.is_within(1)
  claim result.is_of(chance)

  division = chance.numerator.mul_int(100).div_rem_floor(chance.denominator)
    else panic("a denominator is above zero")
  percent = division.quotient.to_int() else panic("a chance is from 0 to 1")
  Cut { percent, loss: division.remainder }
}

// Returns the points, 0 or 1, that each style gets. Of the fair ways to hand out all the missing
// points, it takes the first that makes up the most loss. If there's none, nobody gets a point.
fn hand_out(missing: Int, cuts: [Cut]) -> List<Int> {
  proved require can_hand_out(missing, cuts)
  claim is_best_way(result, ways_to_hand_out(cuts.size), missing, cuts)

  var best = List.filled(cuts.size, 0)
  ways = ways_to_hand_out(cuts.size)
  for tried, points in ways {
    invariant is_best_way(best, ways[..tried], missing, cuts)
    invariant best.sum() == 0 or every way in ways[tried..] { comes_first(best, way) }

    if points.sum() != missing or not is_fair_way(points, cuts) { continue }
    if loss_made_up(points, cuts).compare(loss_made_up(best, cuts)) > 0 { best = points }
  }

  best
}

// Each loss is under a point, so some style gets none. Ways that favor earlier styles come first.
fn ways_to_hand_out(style_count: Size) -> List<List<Int>> {
  if style_count == 2 { return [[1, 0], [0, 1]] }
  [[1, 1, 0], [1, 0, 1], [1, 0, 0], [0, 1, 1], [0, 1, 0], [0, 0, 1]]
}

// A point mustn't move a chance by a whole point, or lift a style above one that's as likely or
// likelier. So styles with equal chances get a point together or not at all.
fn is_fair_way(points: [Int], cuts: [Cut]) -> Bool {
  proved require points.size == cuts.size
  claim result == passes_nobody(points, cuts)

  for at, cut in cuts {
    if points[at] == 0 { continue }
    if cut.loss.is_zero() { return false }
    for other_at, other in cuts {
      is_passed = points[other_at] == 0 and other.percent == cut.percent
      if is_passed and other.loss.compare(cut.loss) >= 0 { return false }
    }
  }

  true
}

fn loss_made_up(points: [Int], cuts: [Cut]) -> Integer {
  proved require points.size == cuts.size and 2 <= cuts.size <= 3
  claim result.value() == made_up(points, cuts)

  var total = Integer.from_int(0)
  for at, cut in cuts {
    if points[at] == 1 { total = total.add(cut.loss) }
  }

  total
}

// The rest are the terms that the claims on `whole_percents` use.

// Whether there are two or three, which share a denominator and add up to 1.
spec fn are_chances(chances: [Fraction]) -> Bool {
  2 <= chances.size <= 3 and every chance in chances {
    chance.is_within(1)
      and chance.denominator.value() == chances.sum(each => each.numerator.value())
  }
}

spec fn any_are_equal(chances: [Fraction]) -> Bool {
  any later, chance in chances {
    any at in 0..later { chances[at].is_equal_to(chance) }
  }
}

spec fn keeps_order(percents: [Int], chances: [Fraction]) -> Bool {
  percents.size == chances.size and every a, chance in chances {
    every b, other in chances {
      if other.is_at_least(chance) { percents[a] <= percents[b] }
    }
  }
}

spec fn cannot_total_100(chances: [Fraction]) -> Bool {
  chances.size == 3 and every a: Int, b: Int, c: Int {
    if is_near(a, chances[0]) and is_near(b, chances[1]) and is_near(c, chances[2]) {
      a + b + c != 100 or not keeps_order([a, b, c], chances)
    }
  }
}

spec fn is_near(percent: Int, chance: Fraction) -> Bool {
  whole = chance.denominator.value()
  -whole < percent * whole - 100 * chance.numerator.value() < whole
}

spec fn cut_of(chance: Fraction) -> Int {
  100 * chance.numerator.value() / chance.denominator.value()
}

spec fn loss_of(chance: Fraction) -> Int {
  100 * chance.numerator.value() % chance.denominator.value()
}
