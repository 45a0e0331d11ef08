// What "the chance of being best" means, for claims. None of this is built into the program.
//
// A belief with s successes and f failures says that the rate is distributed like the s-th lowest
// of s + f - 1 uniform random draws. When all the styles' draws are sorted together, every order
// is equally likely. So a style's chance is the share of the orders in which its rate is highest.
import ./belief { Belief }

// A style's draws. Its rate is the one at `rank`, counting from 1 at the lowest.
pub spec data Row { draws: Int, rank: Int }

pub spec fn row_of(belief: Belief) -> Row {
  Row { draws: belief.successes + belief.failures - 1, rank: belief.successes }
}

// Stands in for a third style when there are only two. It has no rate to beat.
pub spec fn nobody() -> Row { Row { draws: 0, rank: 0 } }

pub spec fn row_at(beliefs: [Belief], style: Int) -> Row {
  if 0 <= style < beliefs.size { row_of(beliefs[style]) } else { nobody() }
}

pub spec fn Row.without_highest(self) -> Row { Row { draws: @draws - 1, rank: @rank } }

pub spec fn Row.has_rate(self) -> Bool { @rank <= @draws }

// The ways to sort three rows together, counted by which row has the highest draw.
pub spec fn all_orders(a: Row, b: Row, c: Row) -> Int {
  claim result >= 0
  claim if a.draws >= 0 and b.draws >= 0 and c.draws >= 0 { result >= 1 }
  decreases a.draws + b.draws + c.draws

  if a.draws < 0 or b.draws < 0 or c.draws < 0 { return 0 }
  if a.draws + b.draws + c.draws == 0 { return 1 }
  all_orders(a.without_highest(), b, c)
    + all_orders(a, b.without_highest(), c)
    + all_orders(a, b, c.without_highest())
}

// Those in which `own` has the highest rate. Draws are taken off the top until one is a rate.
pub spec fn winning_orders(own: Row, first: Row, second: Row) -> Int {
  claim result >= 0
  decreases own.draws - own.rank + first.draws - first.rank + second.draws - second.rank + 1

  if not first.has_rate() or not second.has_rate() { return 0 }
  if not own.has_rate() { return all_orders(own, first, second) }
  winning_orders(own.without_highest(), first, second)
    + winning_orders(own, first.without_highest(), second)
    + winning_orders(own, first, second.without_highest())
}

pub spec fn orders_among(beliefs: [Belief]) -> Int {
  all_orders(row_at(beliefs, 0), row_at(beliefs, 1), row_at(beliefs, 2))
}

pub spec fn orders_won(beliefs: [Belief], style: Int) -> Int {
  first_rival = if style == 0 { 1 } else { 0 }
  second_rival = if style == 2 { 1 } else { 2 }
  winning_orders(
    row_at(beliefs, style),
    row_at(beliefs, first_rival),
    row_at(beliefs, second_rival),
  )
}

// In every order, exactly one style is best. So the chances add up to exactly 1.
pub proof fn one_style_is_best(beliefs: [Belief]) {
  require 2 <= beliefs.size <= 3
  claim orders_won(beliefs, 0)
      + orders_won(beliefs, 1)
      + (if beliefs.size == 3 { orders_won(beliefs, 2) } else { 0 })
    == orders_among(beliefs)

  one_row_wins(row_at(beliefs, 0), row_at(beliefs, 1), row_at(beliefs, 2))
  if beliefs.size == 2 { nobody_never_wins(row_at(beliefs, 0), row_at(beliefs, 1)) }
}

proof fn one_row_wins(a: Row, b: Row, c: Row) {
  require a.rank >= 1, b.rank >= 1, c.rank >= 0
  require (a.has_rate() and b.has_rate()) or (c.has_rate() and (a.has_rate() or b.has_rate()))
  claim winning_orders(a, b, c) + winning_orders(b, a, c) + winning_orders(c, a, b)
    == all_orders(a, b, c)
  decreases a.draws - a.rank + b.draws - b.rank + c.draws - c.rank + 1

  if a.has_rate() and b.has_rate() and c.has_rate() {
    one_row_wins(a.without_highest(), b, c)
    one_row_wins(a, b.without_highest(), c)
    one_row_wins(a, b, c.without_highest())
  } else {
    rows_can_swap(a, b, c)
  }
}

proof fn nobody_never_wins(a: Row, b: Row) {
  claim winning_orders(nobody(), a, b) == 0
  decreases a.draws - a.rank + b.draws - b.rank + 1

  if a.has_rate() and b.has_rate() {
    nobody_never_wins(a.without_highest(), b)
    nobody_never_wins(a, b.without_highest())
  }
}

pub proof fn rows_can_swap(a: Row, b: Row, c: Row) {
  claim all_orders(a, b, c) == all_orders(b, a, c) == all_orders(c, a, b) == all_orders(a, c, b)
  decreases a.draws + b.draws + c.draws

  if a.draws >= 0 and b.draws >= 0 and c.draws >= 0 and a.draws + b.draws + c.draws > 0 {
    rows_can_swap(a.without_highest(), b, c)
    rows_can_swap(a, b.without_highest(), c)
    rows_can_swap(a, b, c.without_highest())
  }
}

pub proof fn rivals_can_swap(own: Row, first: Row, second: Row) {
  claim winning_orders(own, first, second) == winning_orders(own, second, first)
  decreases own.draws - own.rank + first.draws - first.rank + second.draws - second.rank + 1

  if own.has_rate() and first.has_rate() and second.has_rate() {
    rivals_can_swap(own.without_highest(), first, second)
    rivals_can_swap(own, first.without_highest(), second)
    rivals_can_swap(own, first, second.without_highest())
  } else {
    rows_can_swap(own, first, second)
  }
}
