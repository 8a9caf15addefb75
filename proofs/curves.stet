part of curves

// Says whether the curves are still apart wherever they were, unless the parcel put salt on the
// wrong side of that place. It was added to the points in `low..=high`.
spec fn stay_apart(before: Curves, after: Curves, parcel: Parcel, low: Int, high: Int) -> Bool {
  every cut: u16 {
    if before.are_apart_at(cut)
        and (not is_salt(parcel.salt_out) or high <= cut)
        and (not is_salt(parcel.salt_in) or low >= cut + 4) {
      after.are_apart_at(cut)
    }
  }
}
