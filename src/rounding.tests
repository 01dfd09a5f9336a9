test "a length goes up to a power of two, unless it's one already" {
  expect [0, 1, 2, 3, 20, 38, 64, 65, 68, 104].map(length => Rounding.power_of_two.up(length))
    == [1, 1, 2, 4, 32, 64, 64, 128, 128, 128]
}

test "a limit goes down to a power of two, unless it's one already" {
  expect [1, 2, 3, 127, 128, 200, Int.max_value()].map(limit => Rounding.power_of_two.down(limit))
    == [1, 2, 2, 64, 128, 128, 1 << 62]
}

test "exact sizes stay as they are" (length: MaxSize) {
  expect Rounding.exact.up(length) == length and Rounding.exact.down(length) == length
}
