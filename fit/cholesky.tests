test "solves a system as it grows and shrinks" {
  var factor = Factor.new()
  expect factor.push([], 4.0) and factor.push([2.0], 10.0) and factor.push([-2.0, 5.0], 6.0)
  expect factor.solve([2.0, 37.0, 26.0]) == [1.0, 2.0, 3.0]

  factor.truncate(2)
  expect factor.solve([8.0, 22.0]) == [1.0, 2.0]
}

test "an unknown that repeats an earlier one isn't added" {
  var factor = Factor.new()
  expect factor.push([], 2.0)
  expect not factor.push([2.0], 2.0)
  expect not factor.push([0.0], 0.0)
  expect factor.rows.size == 1
}
