type Denominator = u16 where it > 0

test "a fraction is written in lowest terms" {
  expect Fraction.of(10, 12).exact() == "5/6"
  expect Fraction.of(12, 6).exact() == "2"
  expect Fraction.of(0, 7).exact() == "0"
  expect Fraction.of(-2, 4).exact() == "-1/2"
}

test "a decimal is rounded to the nearest, with a half going up" {
  expect Fraction.of(2, 3).decimal(30) == "0.6667"
  expect Fraction.of(61, 3).decimal(30) == "20.3333"
  expect Fraction.of(1, 20_000).decimal(30) == "0.0001"
  expect Fraction.of(1, 32).percent() == "3.13%"
}

test "only zero looks like zero, and only a certainty looks certain" {
  expect Fraction.of(0, 5).decimal(30) == "0.0000"
  expect Fraction.of(1, 20_001).decimal(30) == "<0.0001"
  expect Fraction.of(599_998, 20_000).decimal(30) == "29.9999"
  expect Fraction.of(599_999, 20_000).decimal(30) == ">29.9999"
  expect Fraction.of(30, 1).decimal(30) == "30.0000"
  expect Fraction.of(19_999, 20_000).decimal(1) == ">0.9999"
  expect Fraction.of(19_999, 20_000).decimal(2) == "1.0000"
  expect Fraction.of(0, 5).percent() == "0.00%"
  expect Fraction.of(1, 20_001).percent() == "<0.01%"
  expect Fraction.of(9999, 10_000).percent() == "99.99%"
  expect Fraction.of(19_999, 20_000).percent() == ">99.99%"
  expect Fraction.of(5, 5).percent() == "100.00%"
}

type Share = Int where 0 <= it <= 300_000

test "every digit is written in its place" (count: Share) {
  expect Fraction.of(count, 10_000).decimal(30) == "{count / 10_000}.{(count % 10_000).zero_pad(4)}"
}

test "every percentage is written in its place" {
  for count in 0..=10_000 {
    expect Fraction.of(count, 10_000).percent() == "{count / 100}.{(count % 100).zero_pad(2)}%"
  }
}

test "lowest terms keep the value, and share no factor" (a: u16, b: Denominator, c: Denominator) {
  written = Fraction.of(Int(a) * c, Int(b) * c).exact()
  (top, bottom) = written.cut('/')
  numerator = top.to_int() else panic("the numerator is a number")
  denominator = (bottom else "1").to_int() else panic("the denominator is a number")
  expect numerator * b == denominator * a and numerator.gcd(denominator) == 1
}

test "arithmetic agrees with whole numbers" (a: i16, b: Denominator, c: i16, d: Denominator) {
  left = Fraction.of(a, b)
  right = Fraction.of(c, d)
  ad = Int(a) * d
  cb = Int(c) * b
  expect left.add(right).exact() == Fraction.of(ad + cb, Int(b) * d).exact()
  expect left.sub(right).exact() == Fraction.of(ad - cb, Int(b) * d).exact()
  expect left.times(c).exact() == Fraction.of(Int(a) * c, b).exact()
  expect left.compare(right) == (ad - cb).sign()
}
