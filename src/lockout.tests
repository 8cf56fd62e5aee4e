test "the wait starts at the third failure, and doubles up to the ceiling" {
  policy = Policy { first_delay: 10s, ceiling: 10m }
  delays = List.filled_by(11, failures => policy.delay(failures))
  expect delays == [0s, 0s, 0s, 10s, 20s, 40s, 80s, 160s, 320s, 10m, 10m]
}

test "a ceiling below the first delay still holds" {
  expect Policy { first_delay: 10s, ceiling: 4s }.delay(3) == 4s
}

test "a huge count reaches the largest ceiling at once, and doesn't overflow" {
  expect Policy { first_delay: 1us, ceiling: forever }.delay(1 << 56) == forever
}
