expect Tolerance {}.limit(1000) == 1000
expect Tolerance { percent: 10 }.limit(1000) == 1100
expect Tolerance { percent: 7.5 }.limit(200) == 215
expect Tolerance { percent: 10 }.limit(0) == 0

test "a fraction of a cent isn't billed" {
  expect Tolerance { percent: 10 }.limit(99.99) == 109.98
  expect Tolerance { percent: 10 }.limit(0.09) == 0.09
}

test "the ceiling applies only where it's less than the percentage" {
  tolerance = Tolerance { percent: 10, ceiling: 50 }
  expect tolerance.limit(400) == 440
  expect tolerance.limit(900) == 950
}

test "the largest cap doesn't overflow" {
  expect Tolerance { percent: 100 }.limit(1_000_000_000_000_000) == 2_000_000_000_000_000
}
