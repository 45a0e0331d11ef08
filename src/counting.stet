// Why the sums in chance.stet count the orders that orders.stet defines. These are only proofs.
import ./orders { Row, all_orders, nobody, winning_orders }

// The ways to merge two rows of these sizes while keeping each in order, by Pascal's rule.
pub spec fn merges(left: Int, right: Int) -> Int {
  claim result >= 0
  claim if left >= 0 and right >= 0 { result >= 1 }
  decreases left + right

  if left < 0 or right < 0 { return 0 }
  if left + right == 0 { 1 } else { merges(left - 1, right) + merges(left, right - 1) }
}

pub proof fn merges_with_nothing(size: Int) {
  require size >= 0
  claim merges(size, 0) == 1 and merges(0, size) == 1
}

pub proof fn merges_can_swap(left: Int, right: Int) {
  claim merges(left, right) == merges(right, left)
  decreases left + right

  if left >= 0 and right >= 0 and left + right > 0 {
    merges_can_swap(left - 1, right)
    merges_can_swap(left, right - 1)
  }
}

// Each count follows from its neighbor by one product and one exact division.
pub proof fn merges_grow(left: Int, right: Int) {
  require left >= 0, right >= 0
  claim merges(left, right) * right == merges(left, right - 1) * (left + right)
  claim merges(left, right) * left == merges(left - 1, right) * (left + right)
  decreases left + right

  if left > 0 and right > 0 {
    merges_grow(left - 1, right)
    merges_grow(left, right - 1)
  }
}

// Three rows can be sorted together by merging two, and then merging in the other.
pub proof fn orders_by_two_merges(a: Row, b: Row, c: Row) {
  claim all_orders(a, b, c) == merges(a.draws, b.draws + c.draws) * merges(b.draws, c.draws)
  decreases a.draws + b.draws + c.draws

  if a.draws >= 0 and b.draws >= 0 and c.draws >= 0 and a.draws + b.draws + c.draws > 0 {
    orders_by_two_merges(a.without_highest(), b, c)
    orders_by_two_merges(a, b.without_highest(), c)
    orders_by_two_merges(a, b, c.without_highest())
  }
}

// The ways to merge a row with some other draws, so that exactly `below` of them are below its
// rate.
pub spec fn placings(row: Row, others: Int, below: Int) -> Int {
  merges(row.rank - 1, below) * merges(row.draws - row.rank, others - below)
}

pub proof fn placings_grow(row: Row, others: Int, below: Int) {
  require 1 <= row.rank <= row.draws, 0 <= below < others

  spec above = others - below
  claim placings(row, others, below) * (row.rank + below) * above
    == placings(row, others, below + 1) * ((below + 1) * (row.draws - row.rank + above))

  merges_grow(row.rank - 1, below + 1)
  merges_grow(row.draws - row.rank, above)
}

// The ways to merge two rows so that both rates are among the lowest `count` draws.
pub spec fn both_among_lowest(first: Row, second: Row, count: Int) -> Int {
  decreases first.draws - first.rank + second.draws - second.rank + 1

  if not first.has_rate() or not second.has_rate() { return 0 }
  if first.draws + second.draws <= count { return merges(first.draws, second.draws) }
  both_among_lowest(first.without_highest(), second, count)
    + both_among_lowest(first, second.without_highest(), count)
}

pub proof fn rates_need_room(first: Row, second: Row, count: Int) {
  require count < first.rank + second.rank
  claim both_among_lowest(first, second, count) == 0
  decreases first.draws - first.rank + second.draws - second.rank + 1

  if first.has_rate() and second.has_rate() {
    rates_need_room(first.without_highest(), second, count)
    rates_need_room(first, second.without_highest(), count)
  }
}

pub proof fn one_rate_has_room(row: Row, count: Int) {
  require 0 <= row.rank <= row.draws, row.rank <= count
  claim both_among_lowest(row, nobody(), count) == 1
  decreases row.draws

  if row.draws > count {
    one_rate_has_room(row.without_highest(), count)
  } else {
    merges_with_nothing(row.draws)
  }
}

// With one more draw, the new orders are those in which the higher rate is that very draw.
pub proof fn both_among_one_more(first: Row, second: Row, count: Int) {
  require first.rank >= 1, second.rank >= 1, count >= first.rank + second.rank
  claim both_among_lowest(first, second, count)
    == both_among_lowest(first, second, count - 1)
      + placings(first, second.draws, count - first.rank)
      + placings(second, first.draws, count - second.rank)
  decreases first.draws - first.rank + second.draws - second.rank + 1

  if first.has_rate() and second.has_rate() {
    if first.draws + second.draws > count {
      both_among_one_more(first.without_highest(), second, count)
      both_among_one_more(first, second.without_highest(), count)
    } else if first.draws + second.draws == count {
      merges_can_swap(first.draws, second.draws - 1)
    }
  }
}

// Unless the rate is the highest draw of all, that's either another of the row's or one of the
// rest.
proof fn placings_split(row: Row, others: Int, below: Int) {
  require row.draws - row.rank + others - below > 0
  claim placings(row, others, below)
    == placings(row.without_highest(), others, below) + placings(row, others - 1, below)
}

// The orders that `own` wins with fewer than `limit` of its rivals' draws below its rate.
pub spec fn wins_under(own: Row, first: Row, second: Row, limit: Int) -> Int {
  if limit <= 0 { return 0 }
  wins_under(own, first, second, limit - 1)
    + placings(own, first.draws + second.draws, limit - 1) * both_among_lowest(
      first,
      second,
      limit - 1,
    )
}

pub proof fn no_wins_without_room(own: Row, first: Row, second: Row, limit: Int) {
  require limit <= first.rank + second.rank
  claim wins_under(own, first, second, limit) == 0
  decreases limit

  if limit > 0 {
    no_wins_without_room(own, first, second, limit - 1)
    rates_need_room(first, second, limit - 1)
  }
}

proof fn no_wins_without_rates(own: Row, first: Row, second: Row, limit: Int) {
  require not (own.has_rate() and first.has_rate() and second.has_rate())
  claim wins_under(own, first, second, limit) == 0
  decreases limit

  if limit > 0 { no_wins_without_rates(own, first, second, limit - 1) }
}

proof fn wins_split(own: Row, first: Row, second: Row, limit: Int) {
  require own.has_rate(), first.has_rate(), second.has_rate(), limit <= first.draws + second.draws
  claim wins_under(own, first, second, limit)
    == wins_under(own.without_highest(), first, second, limit)
      + wins_under(own, first.without_highest(), second, limit)
      + wins_under(own, first, second.without_highest(), limit)
  decreases limit

  if limit > 0 {
    wins_split(own, first, second, limit - 1)
    placings_split(own, first.draws + second.draws, limit - 1)
  }
}

// Summing over every place for its rate counts each order that a style wins, once.
pub proof fn wins_add_up(own: Row, first: Row, second: Row) {
  require own.has_rate(), first.rank >= 0, second.rank >= 0

  spec others = first.draws + second.draws
  claim winning_orders(own, first, second) == wins_under(own, first, second, others + 1)

  decreases own.draws - own.rank + first.draws - first.rank + second.draws - second.rank + 1

  if not first.has_rate() or not second.has_rate() {
    no_wins_without_rates(own, first, second, others + 1)
    return
  }

  wins_add_up(own, first.without_highest(), second)
  wins_add_up(own, first, second.without_highest())
  wins_split(own, first, second, others)
  merges_with_nothing(own.draws - own.rank)
  spec all_below = merges(own.rank - 1, others) * merges(first.draws, second.draws)
  spec rest = own.without_highest()
  prove winning_orders(rest, first, second)
      == wins_under(rest, first, second, others) + all_below by {
    if rest.has_rate() {
      wins_add_up(rest, first, second)
    } else {
      orders_by_two_merges(rest, first, second)
    }
  }
}

pub proof fn exact_quotient(dividend: Int, divisor: Int, quotient: Int) {
  require divisor > 0, quotient >= 0, dividend == quotient * divisor
  claim dividend >= 0 and dividend % divisor == 0 and dividend / divisor == quotient
}
