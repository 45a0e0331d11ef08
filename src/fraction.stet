// Exact fractions of any size. They're only rounded to be shown.
import big { Integer }

// It isn't kept in lowest terms, so compare two with `compare` and not with `==`.
pub data Fraction { numerator: Integer, denominator: Integer } where denominator.sign() > 0

pub spec fn Fraction.equals(self, numerator: Int, denominator: Int) -> Bool {
  @numerator.value() * denominator == numerator * @denominator.value()
}

pub spec fn Fraction.is_equal_to(self, other: Fraction) -> Bool {
  @equals(other.numerator.value(), other.denominator.value())
}

pub spec fn Fraction.is_at_least(self, other: Fraction) -> Bool {
  @numerator.value() * other.denominator.value() >= other.numerator.value() * @denominator.value()
}

pub spec fn Fraction.is_within(self, most: Int) -> Bool {
  0 <= @numerator.value() <= most * @denominator.value()
}

pub fn Fraction.of(numerator: Int, denominator: Int) -> Fraction {
  require denominator > 0

  Fraction { numerator: Integer.from_int(numerator), denominator: Integer.from_int(denominator) }
}

pub fn Fraction.add(self, other: Fraction) -> Fraction {
  Fraction {
    numerator: @numerator.mul(other.denominator).add(other.numerator.mul(@denominator)),
    denominator: @denominator.mul(other.denominator),
  }
}

pub fn Fraction.sub(self, other: Fraction) -> Fraction { @add(other.times(-1)) }

pub fn Fraction.times(self, factor: Int) -> Fraction {
  Fraction { numerator: @numerator.mul_int(factor), denominator: @denominator }
}

// Returns -1, 0 or 1, as this is less than, equal to or greater than `other`.
pub fn Fraction.compare(self, other: Fraction) -> Int {
  claim (result == 0) == @is_equal_to(other) and (result >= 0) == @is_at_least(other)

  @numerator.mul(other.denominator).compare(other.numerator.mul(@denominator))
}

// Writes it in lowest terms, as in "5/6", or "2" if it's whole.
pub fn Fraction.exact(self) -> Text {
  common = @numerator.magnitude.gcd(@denominator.magnitude).to_integer()
  numerator = divide_exactly(@numerator, common)
  denominator = divide_exactly(@denominator, common)
  if denominator.to_int() == 1 { "{numerator}" } else { "{numerator}/{denominator}" }
}

// Writes an amount from 0 to `most`, to four places. One that's only close to either end is
// "<0.0001" or the like of ">29.9999", so that it doesn't look certain.
pub fn Fraction.decimal(self, most: Int) -> Text {
  proved require @numerator.value() >= 0, most >= 1
  claim if @is_just_above_zero() {
    result == "<0.0001"
  } else if @is_just_below(most) {
    result == ">{most - 1}.9999"
  } else {
    any count: Integer { @rounds_to(count) and result == with_point(count, 4) }
  }

  match @rounded(most) {
    :just_above_zero => "<0.0001"
    :just_below_most => ">{most - 1}.9999"
    :ten_thousandths(count) => with_point(count, 4)
  }
}

// Writes a chance as a percentage. One that's only close to 0 or 1 doesn't look certain.
pub fn Fraction.percent(self) -> Text {
  proved require @numerator.value() >= 0
  claim if @is_just_above_zero() {
    result == "<0.01%"
  } else if @is_just_below(1) {
    result == ">99.99%"
  } else {
    any count: Integer { @rounds_to(count) and result == "{with_point(count, 2)}%" }
  }

  match @rounded(1) {
    :just_above_zero => "<0.01%"
    :just_below_most => ">99.99%"
    :ten_thousandths(count) => "{with_point(count, 2)}%"
  }
}

// Whether this is the nearest count of ten-thousandths, with a half going up.
spec fn Fraction.rounds_to(self, count: Integer) -> Bool {
  whole = @denominator.value()
  -whole < 2 * (count.value() * whole - 10_000 * @numerator.value()) <= whole
}

// Whether it would round to 0, though it's more.
spec fn Fraction.is_just_above_zero(self) -> Bool {
  0 < 20_000 * @numerator.value() < @denominator.value()
}

// Whether it would round to `most`, though it's less.
spec fn Fraction.is_just_below(self, most: Int) -> Bool {
  0 < 20_000 * (most * @denominator.value() - @numerator.value()) <= @denominator.value()
}

type Rounded = just_above_zero | just_below_most | ten_thousandths(Integer)

fn Fraction.rounded(self, most: Int) -> Rounded {
  proved require @numerator.value() >= 0, most >= 1

  // The count is the nearest, with a half going up, but never down to 0 or up to `most`.
  spec scaled = 10_000 * @numerator.value()
  spec whole = @denominator.value()
  claim match result {
    :ten_thousandths(count) => @rounds_to(count)
      and (count.value() == 0) == (scaled == 0)
      and (count.value() != 10_000 * most or scaled >= 10_000 * most * whole)
    :just_above_zero => @is_just_above_zero()
    :just_below_most => @is_just_below(most)
  }

  claim never panics except ["deep recursion"]

  count = @numerator.mul_int(10_000).div_rounded(@denominator, :half_up)
    else panic("a denominator is above zero")
  proof count.equals_by_value(Integer.from_int(most).mul_int(10_000))
  if count.is_zero() and not @numerator.is_zero() { return :just_above_zero }
  if count == Integer.from_int(most).mul_int(10_000) and @compare(Fraction.of(most, 1)) < 0 {
    return :just_below_most
  }

  :ten_thousandths(count)
}

fn with_point(digits: Integer, places: Size) -> Text {
  padded = "{digits}".pad_start(places + 1, '0')
  point = padded.size - places
  "{padded[..point]}.{padded[point..]}"
}

// For a division that's known to leave no remainder.
pub fn divide_exactly(dividend: Integer, divisor: Integer) -> Integer {
  division = dividend.div_rem_floor(divisor) else panic("the divisor isn't zero")
  if not division.remainder.is_zero() { panic("the division leaves no remainder") }
  division.quotient
}

// Fractions that can be written over one denominator add and subtract by their numerators.
pub proof fn numerators_add(a: Fraction, b: Fraction, x: Int, y: Int, whole: Int) {
  require a.equals(x, whole), b.equals(y, whole)
  claim a.add(b).equals(x + y, whole)
}

pub proof fn numerators_subtract(a: Fraction, b: Fraction, x: Int, y: Int, whole: Int) {
  require a.equals(x, whole), b.equals(y, whole)
  claim a.sub(b).equals(x - y, whole)
}

// A fraction can be compared by way of any other that equals it.
pub proof fn order_by_equal_fraction(a: Fraction, b: Fraction, numerator: Int, denominator: Int) {
  require b.equals(numerator, denominator), denominator > 0
  require numerator * a.denominator.value() <= a.numerator.value() * denominator
  claim a.is_at_least(b)
}
