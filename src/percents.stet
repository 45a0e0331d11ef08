// Turns the exact chances of being best into whole percents, for the summary.
import ./fraction { Fraction }

// Cuts each chance down, and hands the missing points to the styles that lost the most.
pub fn whole_percents(chances: [Fraction]) -> List<Int> {
  cuts = chances.map(chance => cut_down(chance))
  missing = 100 - cuts.sum(cut => cut.percent)

  var percents = List<Int>()
  for at, cut in cuts {
    percents.push(if styles_ahead(cuts, at) < missing { cut.percent + 1 } else { cut.percent })
  }

  percents
}

// A chance as a whole percent, and the part of a point that was lost.
data Cut { percent: Int, loss: Fraction }

fn cut_down(chance: Fraction) -> Cut {
  division = chance.numerator.mul_int(100).div_rem_floor(chance.denominator)
    else panic("a denominator is above zero")
  percent = division.quotient.to_int() else panic("a chance is from 0 to 1")
  Cut { percent, loss: Fraction { numerator: division.remainder, denominator: chance.denominator } }
}

// Counts the styles that lost more than this one, or lost as much and were entered before it.
fn styles_ahead(cuts: [Cut], style: Size) -> Int {
  var ahead = 0
  for at, cut in cuts {
    order = cut.loss.compare(cuts[style].loss)
    if order > 0 or (order == 0 and at < style) { ahead += 1 }
  }

  ahead
}
