// The exact chance that each style really has the highest success rate.
//
// It's found by counting the orders of some random draws in which a style's rate is last.
// orders.stet says why that's the chance, and counting.stet why these sums give that count.
import big { Integer }
import ./belief { Belief, Beliefs }
import ./counting {
  both_among_lowest, both_among_one_more, exact_quotient, merges, merges_can_swap, merges_grow,
  merges_with_nothing, no_wins_without_room, one_rate_has_room, orders_by_two_merges, placings,
  placings_grow, rates_need_room, wins_add_up, wins_under,
}
import ./fraction { Fraction, divide_exactly }
import ./orders {
  all_orders, nobody, one_style_is_best, orders_among, orders_won, rivals_can_swap, row_at, row_of,
  rows_can_swap, winning_orders,
}

pub fn chances_of_being_best(beliefs: Beliefs) -> List<Fraction> {
  claim result.size == beliefs.size
  claim every style, chance in result { is_chance_of(chance, beliefs, style) }
  claim twins_agree(beliefs, result)

  // Each is from 0 to 1. They share a denominator, and add up to exactly 1.
  claim every chance in result { chance.is_within(1) }
  claim every chance in result {
    chance.denominator.value() == result.sum(each => each.numerator.value())
  }

  // There's always an answer, given enough memory, stack and time.
  claim never panics except ["deep recursion"]
  claim terminates

  proof one_style_is_best(beliefs)
  var chances = List<Fraction>()
  for style, belief in beliefs {
    // Twins face the same rivals, though perhaps in another order.
    prove every earlier in 0..style {
      if beliefs[earlier] == belief { orders_won(beliefs, earlier) == orders_won(beliefs, style) }
    } by {
      rivals_can_swap(row_at(beliefs, 0), row_at(beliefs, 1), row_at(beliefs, 2))
    }

    // Long records take a while, so a style's twin reuses its answer.
    twin = beliefs[..style].find(belief)
    chances.push(if twin is some(earlier) { chances[earlier] } else { chance_of(beliefs, style) })
  }

  chances
}

spec fn is_chance_of(chance: Fraction, beliefs: [Belief], style: Int) -> Bool {
  chance.numerator.value() == orders_won(beliefs, style)
    and chance.denominator.value() == orders_among(beliefs)
}

spec fn twins_agree(beliefs: [Belief], chances: [Fraction]) -> Bool {
  every a in 0..min(beliefs.size, chances.size) {
    every b in 0..a {
      if beliefs[a] == beliefs[b] { chances[a] == chances[b] }
    }
  }
}

fn chance_of(beliefs: Beliefs, style: Size) -> Fraction {
  require style < beliefs.size
  claim is_chance_of(result, beliefs, style)

  proof rows_can_swap(row_at(beliefs, 0), row_at(beliefs, 1), row_at(beliefs, 2))
  var rivals: List<Belief> = copy beliefs
  own = rivals.remove(style)
  if rivals.size == 1 {
    chance_over_one(own, rivals[0])
  } else {
    chance_over_two(own, rivals[0], rivals[1])
  }
}

fn chance_over_one(own: Belief, rival: Belief) -> Fraction {
  claim result.numerator.value() == winning_orders(row_of(own), row_of(rival), nobody())
  claim result.denominator.value() == all_orders(row_of(own), row_of(rival), nobody())

  proof no_wins_without_room(row_of(own), row_of(rival), nobody(), rival.successes)
  var orders = Orders(own, draws(rival)), wins = Integer.from_int(0)
  for below in rival.successes..draws(rival) + 1 {
    invariant wins.value() == wins_under(row_of(own), row_of(rival), nobody(), below)

    proof one_rate_has_room(row_of(rival), below)
    wins = wins.add(orders.with_below(below))
  }

  proof wins_add_up(row_of(own), row_of(rival), nobody())
  proof orders_by_two_merges(row_of(own), row_of(rival), nobody())
  proof merges_with_nothing(draws(rival))
  Fraction { numerator: wins, denominator: orders.total() }
}

fn chance_over_two(own: Belief, first: Belief, second: Belief) -> Fraction {
  spec own_row = row_of(own)
  spec first_row = row_of(first)
  spec second_row = row_of(second)
  claim result.numerator.value() == winning_orders(own_row, first_row, second_row)
  claim result.denominator.value() == all_orders(own_row, first_row, second_row)

  rival_draws = draws(first) + draws(second)
  var own_orders = Orders(own, rival_draws), wins = Integer.from_int(0)
  var first_orders = Orders(first, draws(second)), second_orders = Orders(second, draws(first))

  // This counts the orders of the rivals' draws that have both rates among the lowest `below`.
  var both_below = Integer.from_int(0)
  fewest = first.successes + second.successes
  proof rates_need_room(first_row, second_row, fewest - 1)
  proof no_wins_without_room(own_row, first_row, second_row, fewest)
  for below in fewest..rival_draws + 1 {
    invariant both_below.value() == both_among_lowest(first_row, second_row, below - 1)
    invariant wins.value() == wins_under(own_row, first_row, second_row, below)

    // The new ones are those in which the higher of the two rates is exactly at that place.
    proof both_among_one_more(first_row, second_row, below)
    both_below = both_below.add(first_orders.with_below(below - first.successes))
    both_below = both_below.add(second_orders.with_below(below - second.successes))
    wins = wins.add(own_orders.with_below(below).mul(both_below))
  }

  proof wins_add_up(own_row, first_row, second_row)
  proof orders_by_two_merges(own_row, first_row, second_row)
  Fraction { numerator: wins, denominator: own_orders.total().mul(first_orders.total()) }
}

fn draws(belief: Belief) -> Size { belief.posts() - 1 }

// Counts the ways to interleave a style's draws with some others, by how many of the others are
// below its rate. Each count comes from the one before, and only the latest is kept, since a long
// record has many counts of many digits.
type Orders { belief: Belief, others: Size, below: Size, count: Integer }
  claim @count.value() == placings(row_of(@belief), @others, @below)

// Whether it's for these draws, and hasn't yet gone past `below`.
spec fn Orders.is_ready(self, belief: Belief, others: Int, below: Int) -> Bool {
  @belief == belief and @others == others and @below <= below
}

fn Orders.new(belief: Belief, others: Size) -> Orders {
  claim result.is_ready(belief, others, 0)

  proof merges_with_nothing(belief.successes - 1)
  Orders { belief, others, below: 0, count: interleavings(belief.failures - 1, others) }
}

fn Orders.total(self) -> Integer { interleavings(draws(@belief), @others) }

fn Orders.with_below(edit self, below: Size) -> Integer {
  require below >= @below
  claim result.value() == placings(row_of(@belief), @others, below)
  claim @is_ready(old @belief, old @others, below)

  if below > @others { return Integer.from_int(0) }
  while @below < below {
    invariant @count.value() == placings(row_of(@belief), @others, @below)

    above = @others - @below
    grown = @count.mul_int(@belief.successes + @below).mul_int(above)
    divisor = Integer.from_int(@below + 1).mul_int(@belief.failures - 1 + above)
    proof placings_grow(row_of(@belief), @others, @below)
    proof exact_quotient(
      grown.value(),
      divisor.value(),
      placings(row_of(@belief), @others, @below + 1),
    )
    @count = whole_quotient(grown, divisor)
    @below += 1
  }

  @count
}

// The ways to merge two rows of these sizes while keeping each in order: a binomial coefficient.
fn interleavings(left: Size, right: Size) -> Integer {
  claim result.value() == merges(left, right)

  longer = max(left, right)
  proof merges_with_nothing(longer)
  proof merges_can_swap(left, right)
  var ways = Integer.from_int(1)
  for taken in 1..min(left, right) + 1 {
    invariant ways.value() == merges(longer, taken - 1)

    proof merges_grow(longer, taken)
    ways = whole_quotient(ways.mul_int(longer + taken), Integer.from_int(taken))
  }

  ways
}

// Divides, where the caller has proved that there's no remainder.
fn whole_quotient(dividend: Integer, divisor: Integer) -> Integer {
  proved require divisor.value() > 0
    and dividend.value() >= 0
    and dividend.value() % divisor.value() == 0
  claim result.value() == dividend.value() / divisor.value()
  claim never panics except ["deep recursion"]

  divide_exactly(dividend, divisor)
}
