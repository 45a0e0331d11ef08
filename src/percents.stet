// Turns the exact chances of being best into whole percents, for the summary.
import big { Integer }
import ./fraction { Fraction }
import ./styles { Style, Styles }

// Cuts each chance down, and hands the missing points to the styles that lost the most.
pub fn whole_percents(styles: Styles, chances: [Fraction]) -> List<Int> {
  proved require are_chances_for(chances, styles)
  claim result.size == styles.size

  // Each percent is less than one point away from the exact chance.
  claim every at, percent in result { 0 <= percent <= 100 and is_near(percent, chances[at]) }

  // No style is shown above one whose exact chance is as high or higher.
  claim keeps_order(result, chances)

  // Identical styles get the same percent.
  claim twins_get_the_same(styles, result)

  // They add up to 100, unless that would part identical styles or move a chance by a whole point.
  claim result.sum() == 100
    or (result.sum() == 99
      and styles.size == 3
      and any_are_identical(styles)
      and (all_are_identical(styles) or any chance in chances { loss_of(chance) == 0 }))

  // If none are identical, the points go to the largest losses, and in a tie to the earlier style.
  claim if not any_are_identical(styles) {
    every up, raised in chances {
      every down, kept in chances {
        if result[up] > cut_of(raised) and result[down] == cut_of(kept) {
          loss_of(raised) > loss_of(kept) or (loss_of(raised) == loss_of(kept) and up < down)
        }
      }
    }
  }

  cuts = chances.map(chance => cut_down(chance))
  missing = 100 - cuts.sum(cut => cut.percent)
  proof losses_make_up_missing(styles, chances, cuts, missing)
  points = hand_out(missing, styles, cuts)
  List.filled_by(cuts.size, at => cuts[at].percent + points[at])
}

// Whether they share a denominator and add up to 1, and identical styles have equal ones.
spec fn are_chances_for(chances: [Fraction], styles: Styles) -> Bool {
  chances.size == styles.size
    and (every chance in chances {
      chance.is_within(1)
        and chance.denominator.value() == chances.sum(each => each.numerator.value())
    })
    and twins_get_the_same(styles, chances)
}

spec fn are_identical(a: Style, b: Style) -> Bool {
  (a.successes, a.failures, a.start) == (b.successes, b.failures, b.start)
}

spec fn any_are_identical(styles: Styles) -> Bool {
  any later, style in styles {
    any at in 0..later { are_identical(styles[at], style) }
  }
}

spec fn all_are_identical(styles: Styles) -> Bool {
  every style in styles { are_identical(style, styles[0]) }
}

spec fn twins_get_the_same<T: Exact>(styles: Styles, values: [T]) -> Bool {
  values.size == styles.size and every later, style in styles {
    every at in 0..later {
      if are_identical(styles[at], style) { identical(values[at], values[later]) }
    }
  }
}

spec fn keeps_order(percents: [Int], chances: [Fraction]) -> Bool {
  percents.size == chances.size and every a, chance in chances {
    every b, other in chances {
      if other.is_at_least(chance) { percents[a] <= percents[b] }
    }
  }
}

spec fn is_near(percent: Int, chance: Fraction) -> Bool {
  whole = chance.denominator.value()
  -whole < percent * whole - 100 * chance.numerator.value() < whole
}

spec fn cut_of(chance: Fraction) -> Int {
  100 * chance.numerator.value() / chance.denominator.value()
}

spec fn loss_of(chance: Fraction) -> Int {
  100 * chance.numerator.value() % chance.denominator.value()
}

// A chance as a whole percent, and the part of a point that was lost. That's over the denominator
// that all the chances share.
data Cut { percent: Int, loss: Integer }

spec fn Cut.is_of(self, chance: Fraction) -> Bool {
  whole = chance.denominator.value()
  @percent == cut_of(chance)
    and @loss.value() == loss_of(chance)
    and @percent * whole + @loss.value() == 100 * chance.numerator.value()
    and 0 <= @loss.value() < whole
    and 0 <= @percent <= if @loss.value() == 0 { 100 } else { 99 }
}

fn cut_down(chance: Fraction) -> Cut {
  proved require chance.is_within(1)
  claim result.is_of(chance)

  division = chance.numerator.mul_int(100).div_rem_floor(chance.denominator)
    else panic("a denominator is above zero")
  percent = division.quotient.to_int() else panic("a chance is from 0 to 1")
  Cut { percent, loss: division.remainder }
}

// Returns the points, 0 or 1, that each style gets. Identical styles have to get the same value, so
// they get a point together or not at all.
fn hand_out(missing: Int, styles: Styles, cuts: [Cut]) -> List<Int> {
  proved require can_hand_out(missing, styles, cuts)
  claim result.size == styles.size and twins_get_the_same(styles, result)
  claim every at, point in result { point == 0 or (point == 1 and cuts[at].loss.value() > 0) }
  claim result.sum() == missing
    or (result.sum() == missing - 1
      and styles.size == 3
      and any_are_identical(styles)
      and (all_are_identical(styles) or any cut in cuts { cut.loss.value() == 0 }))
  claim if not any_are_identical(styles) {
    every up in 0..styles.size {
      every down in 0..styles.size {
        if result[up] > result[down] { is_ahead(cuts, up, down) }
      }
    }
  }

  if styles.all(style => styles_like(styles, style) == 1) {
    return List.filled_by(cuts.size, at => if styles_ahead(cuts, at) < missing { 1 } else { 0 })
  }

  // Two twins take two missing points, and leave a single one to the third style. That's also what
  // their losses would decide, whenever that treats them alike.
  List.filled_by(cuts.size, at => {
    if styles_like(styles, styles[at]) == missing and not cuts[at].loss.is_zero() { 1 } else { 0 }
  })
}

// Each loss is under a point, so more styles lost something than there are points missing.
spec fn can_hand_out(missing: Int, styles: Styles, cuts: [Cut]) -> Bool {
  cuts.size == styles.size
    and (every cut in cuts { cut.loss.value() >= 0 })
    and (missing == 0 or 0 < missing < cuts.count(cut => cut.loss.value() > 0))
    and missing == 100 - cuts.sum(cut => cut.percent)
    and every later, style in styles {
      every at in 0..later {
        if are_identical(styles[at], style) {
          cuts[at].percent == cuts[later].percent
            and cuts[at].loss.value() == cuts[later].loss.value()
        }
      }
    }
}

proof fn losses_make_up_missing(styles: Styles, chances: [Fraction], cuts: [Cut], missing: Int) {
  require are_chances_for(chances, styles), cuts.size == chances.size
  require every at, cut in cuts { cut.is_of(chances[at]) }
  require missing == 100 - cuts.sum(cut => cut.percent)
  claim can_hand_out(missing, styles, cuts)

  whole = chances[0].denominator.value()
  prove missing * whole == cuts.sum(cut => cut.loss.value()) by { cases styles.size == 2 }
}

// Counts the styles with this record and this starting belief, including the style itself.
fn styles_like(styles: Styles, style: Style) -> Int {
  claim result == [0, 1, 2].count(at => at < styles.size and are_identical(styles[at], style))

  styles.count(
    other => other.successes == style.successes
      and other.failures == style.failures
      and other.start == style.start
  )
}

spec fn is_ahead(cuts: [Cut], a: Int, b: Int) -> Bool {
  lead = cuts[a].loss.value() - cuts[b].loss.value()
  lead > 0 or (lead == 0 and a < b)
}

// Counts the styles that lost more than this one, or lost as much and were entered before it.
fn styles_ahead(cuts: [Cut], style: Size) -> Int {
  require style < cuts.size <= 3
  claim result == [0, 1, 2].count(at => at < cuts.size and is_ahead(cuts, at, style))

  var ahead = 0
  for at, cut in cuts {
    order = cut.loss.compare(cuts[style].loss)
    if order > 0 or (order == 0 and at < style) { ahead += 1 }
  }

  ahead
}
