fn dose_of(amount: F64, start: F64, end: F64) -> Dose { Dose { amount, start, end } }

test "doses that overlap are added together, in order" {
  expect added_up([dose_of(4.0, 2.0, 6.0), dose_of(4.0, 2.0, 2.0), dose_of(8.0, 0.0, 4.0)]) == [
    dose_of(4.0, 0.0, 2.0),
    dose_of(4.0, 2.0, 2.0),
    dose_of(6.0, 2.0, 4.0),
    dose_of(2.0, 4.0, 6.0),
  ]
}

test "a very brief dose keeps its salt, and takes none from a slow one around it" {
  brief = each(1e-15, 1e-300, 1e-308, 5e-324)
  added = added_up([dose_of(3e9, -1.0, 2.0), dose_of(5e9, 0.0, brief)])
  expect (total(added) / 8e9 - 1.0).abs() < 1e-12
  expect added.last() is some(last) and (last.amount / 2e9 - 1.0).abs() < 1e-12
}
