// Why whole percents keep the promises that percents.stet claims. These are only proofs.
part of percents

proof fn cuts_stand_for_chances(chances: [Fraction], cuts: [Cut], missing: Int) {
  require are_chances(chances), cuts.size == chances.size
  require every at, cut in cuts { cut.is_of(chances[at]) }
  require missing == 100 - cuts.sum(cut => cut.percent)
  claim can_hand_out(missing, cuts) and are_ranked_alike(chances, cuts)
  claim if is_left_out(missing, cuts) { cannot_total_100(chances) }

  losses_make_up_missing(chances, cuts, missing)
  cuts_keep_ranks(chances, cuts)
  if is_left_out(missing, cuts) { no_way_to_100(chances, cuts, missing) }
}

spec fn Cut.is_of(self, chance: Fraction) -> Bool {
  whole = chance.denominator.value()
  @percent == cut_of(chance)
    and @loss.value() == loss_of(chance)
    and @percent * whole + @loss.value() == 100 * chance.numerator.value()
    and 0 <= @loss.value() < whole
    and 0 <= @percent <= if @loss.value() == 0 { 100 } else { 99 }
}

spec fn Cut.is_at_least(self, other: Cut) -> Bool {
  @percent > other.percent or (@percent == other.percent and @loss.value() >= other.loss.value())
}

spec fn Cut.allows(self, percent: Int) -> Bool {
  percent == @percent or (percent == @percent + 1 and @loss.value() > 0)
}

// Whether the cuts compare as the chances do, and allow just the percents that are near them.
spec fn are_ranked_alike(chances: [Fraction], cuts: [Cut]) -> Bool {
  cuts.size == chances.size and every a, chance in chances {
    (every percent: Int { is_near(percent, chance) == cuts[a].allows(percent) })
      and every b, other in chances { other.is_at_least(chance) == cuts[b].is_at_least(cuts[a]) }
  }
}

proof fn cuts_keep_ranks(chances: [Fraction], cuts: [Cut]) {
  require are_chances(chances), cuts.size == chances.size
  require every at, cut in cuts { cut.is_of(chances[at]) }
  claim are_ranked_alike(chances, cuts)

  prove every a, chance in chances {
    every b, other in chances { other.is_at_least(chance) == cuts[b].is_at_least(cuts[a]) }
  } by {
    cuts_keep_order(chances[a], cuts[a], chances[b], cuts[b])
  }
}

proof fn cuts_keep_order(chance: Fraction, cut: Cut, other: Fraction, other_cut: Cut) {
  require cut.is_of(chance), other_cut.is_of(other)
  require chance.denominator.value() == other.denominator.value()
  claim other.is_at_least(chance) == other_cut.is_at_least(cut)
}

// Each loss is under a point, so more styles lost something than there are points missing.
spec fn can_hand_out(missing: Int, cuts: [Cut]) -> Bool {
  2 <= cuts.size <= 3
    and (every cut in cuts { cut.loss.value() >= 0 })
    and (missing == 0 or 0 < missing < cuts.count(cut => cut.loss.value() > 0))
    and missing == 100 - cuts.sum(cut => cut.percent)
}

proof fn losses_make_up_missing(chances: [Fraction], cuts: [Cut], missing: Int) {
  require are_chances(chances), cuts.size == chances.size
  require every at, cut in cuts { cut.is_of(chances[at]) }
  require missing == 100 - cuts.sum(cut => cut.percent)
  claim can_hand_out(missing, cuts)

  whole = chances[0].denominator.value()
  prove missing * whole == cuts.sum(cut => cut.loss.value()) by { cases chances.size == 2 }
}

// Whether just one point is missing, and no style can be the only one to rise.
spec fn is_left_out(missing: Int, cuts: [Cut]) -> Bool {
  missing == 1
    and cuts.size == 3
    and any_are_tied(cuts)
    and is_stuck(cuts[0], cuts[1], cuts[2])
    and is_stuck(cuts[1], cuts[0], cuts[2])
    and is_stuck(cuts[2], cuts[0], cuts[1])
}

spec fn is_stuck(cut: Cut, second: Cut, third: Cut) -> Bool {
  cut.loss.value() == 0
    or (second.percent == cut.percent and second.is_at_least(cut))
    or (third.percent == cut.percent and third.is_at_least(cut))
}

spec fn are_tied(a: Cut, b: Cut) -> Bool { a.is_at_least(b) and b.is_at_least(a) }

spec fn any_are_tied(cuts: [Cut]) -> Bool {
  any later, cut in cuts {
    any at in 0..later { are_tied(cuts[at], cut) }
  }
}

proof fn no_way_to_100(chances: [Fraction], cuts: [Cut], missing: Int) {
  require are_ranked_alike(chances, cuts), is_left_out(missing, cuts)
  require missing == 100 - cuts.sum(cut => cut.percent)
  claim cannot_total_100(chances)

  prove every a: Int, b: Int, c: Int {
    if keeps_order([a, b, c], chances) {
      (a <= b or not cuts[1].is_at_least(cuts[0]))
        and (a <= c or not cuts[2].is_at_least(cuts[0]))
        and (b <= a or not cuts[0].is_at_least(cuts[1]))
        and (b <= c or not cuts[2].is_at_least(cuts[1]))
        and (c <= a or not cuts[0].is_at_least(cuts[2]))
        and (c <= b or not cuts[1].is_at_least(cuts[2]))
    }
  }
}

spec fn is_ahead(cuts: [Cut], a: Int, b: Int) -> Bool {
  lead = cuts[a].loss.value() - cuts[b].loss.value()
  lead > 0 or (lead == 0 and a < b)
}

spec fn passes_nobody(points: [Int], cuts: [Cut]) -> Bool {
  every at, cut in cuts {
    points[at] == 0
      or (cut.loss.value() != 0 and every other_at, other in cuts {
        points[other_at] != 0
          or other.percent != cut.percent
          or other.loss.value() < cut.loss.value()
      })
  }
}

spec fn made_up(points: [Int], cuts: [Cut]) -> Int {
  (if points[0] == 1 { cuts[0].loss.value() } else { 0 })
    + (if points[1] == 1 { cuts[1].loss.value() } else { 0 })
    + (if cuts.size == 3 and points[2] == 1 { cuts[2].loss.value() } else { 0 })
}

spec fn is_allowed(points: [Int], missing: Int, cuts: [Cut]) -> Bool {
  points.sum() == missing and passes_nobody(points, cuts)
}

// Whether these are no points or an allowed way, and none of these ways is both allowed and better.
spec fn is_best_way(best: [Int], ways: [List<Int>], missing: Int, cuts: [Cut]) -> Bool {
  best.size == cuts.size
    and (every point in best { 0 <= point <= 1 })
    and ((every point in best { point == 0 }) or is_allowed(best, missing, cuts))
    and every way in ways { is_no_better(way, best, missing, cuts) }
}

spec fn is_no_better(way: [Int], best: [Int], missing: Int, cuts: [Cut]) -> Bool {
  way.size == cuts.size
    and if is_allowed(way, missing, cuts) {
      lead = made_up(best, cuts) - made_up(way, cuts)
      lead > 0 or (lead == 0 and comes_first(best, way))
    }
}

// Whether one way favors the earlier styles at least as much as another.
spec fn comes_first(way: [Int], other: [Int]) -> Bool {
  way[0] > other[0] or (way[0] == other[0] and way[1] >= other[1])
}

proof fn best_way_keeps_the_rules(points: [Int], missing: Int, cuts: [Cut]) {
  require can_hand_out(missing, cuts)
  require is_best_way(points, ways_to_hand_out(cuts.size), missing, cuts)
  claim points.size == cuts.size
  claim every at, cut in cuts { cut.allows(cut.percent + points[at]) }
  claim every a, cut in cuts {
    every b, other in cuts {
      if other.is_at_least(cut) { cut.percent + points[a] <= other.percent + points[b] }
    }
  }

  claim points.sum() == missing or (points.sum() == 0 and is_left_out(missing, cuts))
  claim if not any_are_tied(cuts) {
    every up in 0..cuts.size {
      every down in 0..cuts.size {
        if points[up] > points[down] { is_ahead(cuts, up, down) }
      }
    }
  }
}
