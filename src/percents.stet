// Turns the exact chances of being best into whole percents, for the summary.
import ./fraction { Fraction }
import ./styles { Style, Styles }

// Cuts each chance down, and hands the missing points to the styles that lost the most. Identical
// styles have to get the same value, so they get a point together or not at all.
pub fn whole_percents(styles: Styles, chances: [Fraction]) -> List<Int> {
  cuts = chances.map(chance => cut_down(chance))
  missing = 100 - cuts.sum(cut => cut.percent)
  has_twins = styles.any(style => styles_like(styles, style) > 1)

  var percents = List<Int>()
  for at, cut in cuts {
    // Two twins take two missing points, and leave a single one to the third style. That's also
    // what their losses would decide, whenever that treats them alike.
    gets_point = if has_twins {
      styles_like(styles, styles[at]) == missing and not cut.loss.numerator.is_zero()
    } else {
      styles_ahead(cuts, at) < missing
    }

    percents.push(if gets_point { cut.percent + 1 } else { cut.percent })
  }

  percents
}

// Counts the styles with this record and this starting belief, including the style itself.
fn styles_like(styles: Styles, style: Style) -> Int {
  styles.count(
    other => other.successes == style.successes
      and other.failures == style.failures
      and other.start == style.start
  )
}

// A chance as a whole percent, and the part of a point that was lost.
data Cut { percent: Int, loss: Fraction }

fn cut_down(chance: Fraction) -> Cut {
  division = chance.numerator.mul_int(100).div_rem_floor(chance.denominator)
    else panic("a denominator is above zero")
  percent = division.quotient.to_int() else panic("a chance is from 0 to 1")
  Cut { percent, loss: Fraction { numerator: division.remainder, denominator: chance.denominator } }
}

// Counts the styles that lost more than this one, or lost as much and were entered before it.
fn styles_ahead(cuts: [Cut], style: Size) -> Int {
  var ahead = 0
  for at, cut in cuts {
    order = cut.loss.compare(cuts[style].loss)
    if order > 0 or (order == 0 and at < style) { ahead += 1 }
  }

  ahead
}
