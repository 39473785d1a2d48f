test "a rest is rounded up to a microsecond" {
  expect end_of_rest(0s, 10ms, 10) == 90ms
  expect end_of_rest(120ms, 10ms, 3) == 443_334us
  expect end_of_rest(0s, 1us, 99) == 1us
}

test "a share of 100 earns no rest" { expect end_of_rest(5s, each(1us, longest), 100) == 5s }

test "a long rest is exact, though the timeout times the percentage is too big for an Int" {
  expect end_of_rest(0s, longest / 2, 50) == longest / 2
  expect end_of_rest(0s, longest, 51) == 553_854_448_291_524_528us
}

test "a rest that's too long for the clock ends when it does" {
  expect end_of_rest(each(0s, longest), longest, each(1, 10, 49)) == longest
  expect end_of_rest(longest - 89ms, 10ms, 10) == longest
}
