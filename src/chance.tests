import ./examples { SmallBeliefs, beliefs_of }

fn exact_chances(counts: [(Int, Int)]) -> List<Text> {
  chances_of_being_best(beliefs_of(counts)).map(chance => chance.exact())
}

test "cases that were integrated by hand" {
  expect exact_chances([(1, 1), (1, 1)]) == ["1/2", "1/2"]
  expect exact_chances([(2, 1), (1, 2)]) == ["5/6", "1/6"]
  expect exact_chances([(1, 1), (1, 1), (1, 1)]) == ["1/3", "1/3", "1/3"]
  expect exact_chances([(1, 1), (2, 1), (3, 1)]) == ["1/6", "1/3", "1/2"]
}

// The model integrates one style's density times its rivals' distribution functions. A polynomial
// is a list of whole coefficients, with the constant first.
fn product(left: [Integer], right: [Integer]) -> List<Integer> {
  var terms = List.filled(left.size + right.size - 1, Integer.from_int(0))
  for i, a in left {
    for j, b in right { terms[i + j] = terms[i + j].add(a.mul(b)) }
  }

  terms
}

// This is x^(s - 1) (1 - x)^(f - 1), which is the density apart from a constant factor.
fn density(belief: Belief) -> List<Integer> {
  var terms: List<Integer> = [Integer.from_int(1)]
  for _ in 1..belief.successes {
    terms = product(terms, [Integer.from_int(0), Integer.from_int(1)])
  }

  for _ in 1..belief.failures {
    terms = product(terms, [Integer.from_int(1), Integer.from_int(-1)])
  }

  terms
}

// The integral from 0 to x, times 30!, which keeps its coefficients whole.
fn integral(terms: [Integer]) -> List<Integer> {
  require terms.size <= 30

  var integrated: List<Integer> = [Integer.from_int(0)]
  for power, term in terms {
    var scaled = term
    for factor in 1..=30 {
      if factor != power + 1 { scaled = scaled.mul_int(factor) }
    }

    integrated.push(scaled)
  }

  integrated
}

fn area(terms: [Integer]) -> Integer {
  var total = Integer.from_int(0)
  for term in integral(terms) { total = total.add(term) }
  total
}

fn integrated_chance(beliefs: [Belief], style: Int) -> Fraction {
  var terms = density(beliefs[style]), denominator = Integer.from_int(1)
  for other, belief in beliefs {
    if other != style { terms = product(terms, integral(density(belief))) }
    denominator = denominator.mul(area(density(belief)))
  }

  Fraction { numerator: area(terms), denominator }
}

test "the chances match direct integration" (small: SmallBeliefs) {
  beliefs = small.beliefs()
  for style, chance in chances_of_being_best(beliefs) {
    expect chance.exact() == integrated_chance(beliefs, style).exact()
  }
}

type LongerCounts = List<(u8, u8)> where 2 <= it.size <= 3

test "the chances add up to exactly 1" (counts: LongerCounts) {
  beliefs =
    beliefs_of(counts.map(((successes, failures)) => (Int(successes) + 1, Int(failures) + 1)))
  var total = Fraction.of(0, 1)
  for chance in chances_of_being_best(beliefs) { total = total.add(chance) }
  expect total.compare(Fraction.of(1, 1)) == 0
}
