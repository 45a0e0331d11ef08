// Turns the exact chances of being best into whole percents, for the summary.
import big { Integer }
import ./fraction { Fraction }

// Cuts each chance down, and hands the missing points to the styles that lost the most.
pub fn whole_percents(chances: [Fraction]) -> List<Int> {
  proved require are_chances(chances)
  claim result.size == chances.size

  // Each percent is less than one point away from the exact chance.
  claim every at, percent in result { 0 <= percent <= 100 and is_near(percent, chances[at]) }

  // No style is shown above one whose exact chance is as high or higher.
  claim keeps_order(result, chances)

  // They add up to 100 if any percents that keep those two rules do, and otherwise to 99.
  claim result.sum() == 100 or (result.sum() == 99 and cannot_total_100(chances))

  // If no chances are equal, the points go to the largest losses, and then to the earlier style.
  claim if not any_are_equal(chances) {
    result.sum() == 100 and every up, raised in chances {
      every down, kept in chances {
        if result[up] > cut_of(raised) and result[down] == cut_of(kept) {
          loss_of(raised) > loss_of(kept) or (loss_of(raised) == loss_of(kept) and up < down)
        }
      }
    }
  }

  cuts = chances.map(chance => cut_down(chance))
  missing = 100 - cuts.sum(cut => cut.percent)
  proof losses_make_up_missing(chances, cuts, missing)
  proof cuts_keep_ranks(chances, cuts)
  prove if is_left_out(missing, cuts) { cannot_total_100(chances) } by {
    no_way_to_100(chances, cuts, missing)
  }

  points = hand_out(missing, cuts)
  List.filled_by(cuts.size, at => cuts[at].percent + points[at])
}

// Whether there are two or three, which share a denominator and add up to 1.
spec fn are_chances(chances: [Fraction]) -> Bool {
  2 <= chances.size <= 3 and every chance in chances {
    chance.is_within(1)
      and chance.denominator.value() == chances.sum(each => each.numerator.value())
  }
}

spec fn any_are_equal(chances: [Fraction]) -> Bool {
  any later, chance in chances {
    any at in 0..later { chances[at].is_equal_to(chance) }
  }
}

spec fn keeps_order(percents: [Int], chances: [Fraction]) -> Bool {
  percents.size == chances.size and every a, chance in chances {
    every b, other in chances {
      if other.is_at_least(chance) { percents[a] <= percents[b] }
    }
  }
}

spec fn cannot_total_100(chances: [Fraction]) -> Bool {
  chances.size == 3 and every a: Int, b: Int, c: Int {
    if is_near(a, chances[0]) and is_near(b, chances[1]) and is_near(c, chances[2]) {
      a + b + c != 100 or not keeps_order([a, b, c], chances)
    }
  }
}

spec fn is_near(percent: Int, chance: Fraction) -> Bool {
  whole = chance.denominator.value()
  -whole < percent * whole - 100 * chance.numerator.value() < whole
}

spec fn cut_of(chance: Fraction) -> Int {
  100 * chance.numerator.value() / chance.denominator.value()
}

spec fn loss_of(chance: Fraction) -> Int {
  100 * chance.numerator.value() % chance.denominator.value()
}

// A chance as a whole percent, and the part of a point that was lost. That's over the denominator
// that all the chances share.
data Cut { percent: Int, loss: Integer }

spec fn Cut.is_of(self, chance: Fraction) -> Bool {
  whole = chance.denominator.value()
  @percent == cut_of(chance)
    and @loss.value() == loss_of(chance)
    and @percent * whole + @loss.value() == 100 * chance.numerator.value()
    and 0 <= @loss.value() < whole
    and 0 <= @percent <= if @loss.value() == 0 { 100 } else { 99 }
}

spec fn Cut.is_at_least(self, other: Cut) -> Bool {
  @percent > other.percent or (@percent == other.percent and @loss.value() >= other.loss.value())
}

spec fn Cut.allows(self, percent: Int) -> Bool {
  percent == @percent or (percent == @percent + 1 and @loss.value() > 0)
}

// Whether the cuts compare as the chances do, and allow just the percents that are near them.
spec fn are_ranked_alike(chances: [Fraction], cuts: [Cut]) -> Bool {
  cuts.size == chances.size and every a, chance in chances {
    (every percent: Int { is_near(percent, chance) == cuts[a].allows(percent) })
      and every b, other in chances { other.is_at_least(chance) == cuts[b].is_at_least(cuts[a]) }
  }
}

proof fn cuts_keep_ranks(chances: [Fraction], cuts: [Cut]) {
  require are_chances(chances), cuts.size == chances.size
  require every at, cut in cuts { cut.is_of(chances[at]) }
  claim are_ranked_alike(chances, cuts)

  prove every a, chance in chances {
    every b, other in chances { other.is_at_least(chance) == cuts[b].is_at_least(cuts[a]) }
  } by {
    cuts_keep_order(chances[a], cuts[a], chances[b], cuts[b])
  }
}

proof fn cuts_keep_order(chance: Fraction, cut: Cut, other: Fraction, other_cut: Cut) {
  require cut.is_of(chance), other_cut.is_of(other)
  require chance.denominator.value() == other.denominator.value()
  claim other.is_at_least(chance) == other_cut.is_at_least(cut)
}

proof fn no_way_to_100(chances: [Fraction], cuts: [Cut], missing: Int) {
  require are_ranked_alike(chances, cuts), is_left_out(missing, cuts)
  require missing == 100 - cuts.sum(cut => cut.percent)
  claim cannot_total_100(chances)

  prove every a: Int, b: Int, c: Int {
    if keeps_order([a, b, c], chances) {
      (a <= b or not cuts[1].is_at_least(cuts[0]))
        and (a <= c or not cuts[2].is_at_least(cuts[0]))
        and (b <= a or not cuts[0].is_at_least(cuts[1]))
        and (b <= c or not cuts[2].is_at_least(cuts[1]))
        and (c <= a or not cuts[0].is_at_least(cuts[2]))
        and (c <= b or not cuts[1].is_at_least(cuts[2]))
    }
  }
}

fn cut_down(chance: Fraction) -> Cut {
  proved require chance.is_within(1)
  claim result.is_of(chance)

  division = chance.numerator.mul_int(100).div_rem_floor(chance.denominator)
    else panic("a denominator is above zero")
  percent = division.quotient.to_int() else panic("a chance is from 0 to 1")
  Cut { percent, loss: division.remainder }
}

// Returns the points, 0 or 1, that each style gets.
fn hand_out(missing: Int, cuts: [Cut]) -> List<Int> {
  proved require can_hand_out(missing, cuts)
  claim result.size == cuts.size
  claim every at, cut in cuts { cut.allows(cut.percent + result[at]) }
  claim every a, cut in cuts {
    every b, other in cuts {
      if other.is_at_least(cut) { cut.percent + result[a] <= other.percent + result[b] }
    }
  }

  claim result.sum() == missing or (result.sum() == 0 and is_left_out(missing, cuts))
  claim if not any_are_tied(cuts) {
    every up in 0..cuts.size {
      every down in 0..cuts.size {
        if result[up] > result[down] { is_ahead(cuts, up, down) }
      }
    }
  }

  if cuts.all(cut => styles_tied(cuts, cut) == 1) {
    return List.filled_by(cuts.size, at => if styles_ahead(cuts, at) < missing { 1 } else { 0 })
  }

  // Styles with equal chances get a point together or not at all. So two of them take two missing
  // points, and leave a single one to the third style. That's also what their losses would decide,
  // whenever that treats them alike.
  cuts.map(cut => if styles_tied(cuts, cut) == missing and can_rise(cuts, cut) { 1 } else { 0 })
}

// Each loss is under a point, so more styles lost something than there are points missing.
spec fn can_hand_out(missing: Int, cuts: [Cut]) -> Bool {
  2 <= cuts.size <= 3
    and (every cut in cuts { cut.loss.value() >= 0 })
    and (missing == 0 or 0 < missing < cuts.count(cut => cut.loss.value() > 0))
    and missing == 100 - cuts.sum(cut => cut.percent)
}

proof fn losses_make_up_missing(chances: [Fraction], cuts: [Cut], missing: Int) {
  require are_chances(chances), cuts.size == chances.size
  require every at, cut in cuts { cut.is_of(chances[at]) }
  require missing == 100 - cuts.sum(cut => cut.percent)
  claim can_hand_out(missing, cuts)

  whole = chances[0].denominator.value()
  prove missing * whole == cuts.sum(cut => cut.loss.value()) by { cases chances.size == 2 }
}

// Whether just one point is missing, and no style can be the only one to rise.
spec fn is_left_out(missing: Int, cuts: [Cut]) -> Bool {
  missing == 1
    and cuts.size == 3
    and any_are_tied(cuts)
    and is_stuck(cuts[0], cuts[1], cuts[2])
    and is_stuck(cuts[1], cuts[0], cuts[2])
    and is_stuck(cuts[2], cuts[0], cuts[1])
}

spec fn is_stuck(cut: Cut, second: Cut, third: Cut) -> Bool {
  cut.loss.value() == 0
    or (second.percent == cut.percent and second.is_at_least(cut))
    or (third.percent == cut.percent and third.is_at_least(cut))
}

spec fn are_tied(a: Cut, b: Cut) -> Bool { a.is_at_least(b) and b.is_at_least(a) }

spec fn any_are_tied(cuts: [Cut]) -> Bool {
  any later, cut in cuts {
    any at in 0..later { are_tied(cuts[at], cut) }
  }
}

// Counts the styles with exactly this chance, including the style itself.
fn styles_tied(cuts: [Cut], cut: Cut) -> Int {
  require cuts.size <= 3
  claim result == [0, 1, 2].count(at => at < cuts.size and are_tied(cuts[at], cut))

  cuts.count(other => other.percent == cut.percent and other.loss.compare(cut.loss) == 0)
}

// A point mustn't move a chance by a whole point, or lift a style above a likelier one.
fn can_rise(cuts: [Cut], cut: Cut) -> Bool {
  not cut.loss.is_zero()
    and not cuts.any(other => other.percent == cut.percent and other.loss.compare(cut.loss) > 0)
}

spec fn is_ahead(cuts: [Cut], a: Int, b: Int) -> Bool {
  lead = cuts[a].loss.value() - cuts[b].loss.value()
  lead > 0 or (lead == 0 and a < b)
}

// Counts the styles that lost more than this one, or lost as much and were entered before it.
fn styles_ahead(cuts: [Cut], style: Size) -> Int {
  require style < cuts.size <= 3
  claim result == [0, 1, 2].count(at => at < cuts.size and is_ahead(cuts, at, style))

  var ahead = 0
  for at, cut in cuts {
    order = cut.loss.compare(cuts[style].loss)
    if order > 0 or (order == 0 and at < style) { ahead += 1 }
  }

  ahead
}
