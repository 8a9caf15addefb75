part of curves

// Says whether a curve only has salt where it had some before, or at the points in `low..=high` if
// what was added there is salt.
spec fn gains_salt_only_in(before: [F64], after: [F64], added: F64, low: Int, high: Int) -> Bool {
  every i in 0..after.size {
    if is_salt(after[i]) {
      i < before.size and is_salt(before[i]) or is_salt(added) and low <= i <= high
    }
  }
}

// Says whether salt that was added between two positions left the curve with none beyond them,
// wherever it had none before.
spec fn keeps_to_its_side(before: [F64], after: [F64], added: F64, from: F64, to: F64) -> Bool {
  every cut: u16 {
    (if has_no_salt_after(before, cut) and (not is_salt(added) or to < F64(cut)) {
      has_no_salt_after(after, cut)
    })
      and if has_no_salt_before(before, cut + 4)
          and (not is_salt(added) or from >= F64(cut) + 4.0) {
            has_no_salt_before(after, cut + 4)
          }
  }
}
