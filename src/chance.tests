import ./examples { SmallBeliefs, beliefs_from_counts }

fn exact_chances(counts: [(Int, Int)]) -> List<Text> {
  chances_of_being_best(beliefs_from_counts(counts)).map(chance => chance.exact())
}

test "cases that were integrated by hand" {
  expect exact_chances([(1, 1), (1, 1)]) == ["1/2", "1/2"]
  expect exact_chances([(2, 1), (1, 2)]) == ["5/6", "1/6"]
  expect exact_chances([(1, 1), (1, 1), (1, 1)]) == ["1/3", "1/3", "1/3"]
  expect exact_chances([(1, 1), (2, 1), (3, 1)]) == ["1/6", "1/3", "1/2"]
}

// The model integrates one style's density times its rivals' distribution functions. A polynomial
// is a list of whole coefficients, with the constant first.
fn product(left: [Integer], right: [Integer]) -> List<Integer> {
  var terms = List.filled(left.size + right.size - 1, Integer.from_int(0))
  for i, a in left {
    for j, b in right { terms[i + j] = terms[i + j].add(a.mul(b)) }
  }

  terms
}

// This is x^(s - 1) (1 - x)^(f - 1), which is the density apart from a constant factor.
fn density(belief: Belief) -> List<Integer> {
  var terms: List<Integer> = [Integer.from_int(1)]
  for _ in 1..belief.successes {
    terms = product(terms, [Integer.from_int(0), Integer.from_int(1)])
  }

  for _ in 1..belief.failures {
    terms = product(terms, [Integer.from_int(1), Integer.from_int(-1)])
  }

  terms
}

fn factorial(count: Int) -> Integer {
  var total = Integer.from_int(1)
  for factor in 1..=count { total = total.mul_int(factor) }
  total
}

// The integral from 0 to x, times `factorial(terms.size)`, which keeps its coefficients whole.
fn integral(terms: [Integer]) -> List<Integer> {
  scale = factorial(terms.size)
  var integrated: List<Integer> = [Integer.from_int(0)]
  for power, term in terms {
    share = scale.div_rem_floor(Integer.from_int(power + 1)) else panic("the divisor isn't zero")
    integrated.push(term.mul(share.quotient))
  }

  integrated
}

fn value_at_one(terms: [Integer]) -> Integer {
  var total = Integer.from_int(0)
  for term in terms { total = total.add(term) }
  total
}

fn area(terms: [Integer]) -> Fraction {
  Fraction { numerator: value_at_one(integral(terms)), denominator: factorial(terms.size) }
}

fn integrated_chance(beliefs: [Belief], style: Int) -> Fraction {
  var terms = density(beliefs[style])
  var whole = area(terms)
  for other, belief in beliefs {
    if other == style { continue }
    distribution = integral(density(belief))
    terms = product(terms, distribution)
    whole.numerator = whole.numerator.mul(value_at_one(distribution))
  }

  part = area(terms)
  Fraction {
    numerator: part.numerator.mul(whole.denominator),
    denominator: part.denominator.mul(whole.numerator),
  }
}

fn expect_integrated_chances(beliefs: Beliefs) {
  for style, chance in chances_of_being_best(beliefs) {
    expect chance.exact() == integrated_chance(beliefs, style).exact()
  }
}

test "the chances match direct integration" (small: SmallBeliefs) {
  expect_integrated_chances(small.beliefs())
}

type Tens = Int where 1 <= it <= 99
type CountsInTens = List<(Tens, Tens)> where 2 <= it.size <= 3

test "the chances match direct integration for tens of posts" (counts: CountsInTens) {
  set_time_limit(120s)
  expect_integrated_chances(counts.map(((successes, failures)) => Belief { successes, failures }))
}

const long_records: List<List<(Int, Int)>> = [
  [(121, 281), (139, 263)],          // a close race
  [(300, 1), (1, 300)],              // no race at all
  [(1, 1), (257, 130)],              // a newcomer
  [(61, 141), (70, 132), (33, 59)],  // a close race of three
  [(40, 260), (1, 1), (9, 31)],      // records of very different lengths
  [(1, 150), (130, 1), (66, 67)],    // no successes, and no failures
  [(45, 80), (80, 45), (45, 80)],    // twins, with a mirror image between them
  [(50, 70), (50, 71), (51, 70)],    // nearly twins
]

test "the chances match direct integration for hundreds of posts" {
  set_time_limit(120s)
  expect_integrated_chances(beliefs_from_counts(long_records[each(0..long_records.size)]))
}

type LongerCounts = List<(u8, u8)> where 2 <= it.size <= 3

test "the chances add up to exactly 1" (counts: LongerCounts) {
  beliefs = beliefs_from_counts(
    counts.map(((successes, failures)) => (Int(successes) + 1, Int(failures) + 1))
  )
  var total = Fraction.of(0, 1)
  for chance in chances_of_being_best(beliefs) { total = total.add(chance) }
  expect total.compare(Fraction.of(1, 1)) == 0
}
