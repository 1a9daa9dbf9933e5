// The expected numbers are from Abramowitz and Stegun, tables 9.1, 9.4 and 9.5.

test "values match the published tables" {
  expect (value(0, 1.0) - 0.7651976866).abs() < 1.0e-9
  expect (value(1, 10.0) - 0.0434727462).abs() < 1.0e-9
  expect (value(10, 10.0) - 0.2074861066).abs() < 1.0e-9
  expect (slope(0, 1.0) + 0.4400505857).abs() < 1.0e-9
}

fn has_zeros(order: Size, end: Int, expected: [F64]) -> Bool {
  found = zeros(order, end)
  found.size == expected.size and expected.all(x => found.any(zero => (zero - x).abs() < 1.0e-5))
}

test "zeros match the published tables" {
  expect has_zeros(0, 12, [2.40483, 5.52008, 8.65373, 11.79153])
  expect has_zeros(1, 11, [3.83171, 7.01559, 10.17347])
  expect has_zeros(2, 9, [5.13562, 8.41724])
  expect has_zeros(8, 17, [12.22509, 16.03777])
  expect has_zeros(8, 12, [])
}
