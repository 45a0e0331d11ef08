test "the last size repeats, the final batch shrinks, and spare sizes are unused" {
  expect cut_into_batches(15, [3, 5]) == [3, 5, 5, 2]
  expect cut_into_batches(15, [5]) == [5, 5, 5]
  expect cut_into_batches(4, [7, 2]) == [4]
  expect cut_into_batches(6, [2, 4, 9]) == [2, 4]
  expect cut_into_batches(30, [1]) == List<Slots>.filled(30, 1)
}

test "any sizes from 1 to 30 can be read" (sizes: Sizes) {
  expect parse_sizes(sizes.map(size => "{size}").join(",")) == sizes
}

test "a leading zero changes nothing" { expect parse_sizes("07,030") == [7, 30] }

test "nothing else can be read as sizes" {
  expect parse_sizes(each("", ",", "5,", ",5", "3,,5", " 5", "5 ", "3, 5", "3 5", "5\n")) is none
}

test "every size has to be a whole number from 1 to 30" {
  size = each("0", "31", "-1", "+5", "2.5", "1e1", "1_0", "five", "٥", "18446744073709551621")
  expect parse_sizes(size) is none
  expect parse_sizes("30,{size}") is none
}
