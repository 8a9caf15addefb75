// Lays the salt out by how much water had flowed, in place of by time.
//
// Water crosses the bed twice as fast when the flow doubles, so its delay in time keeps changing.
// Its delay in volume doesn't, and on that scale the outlet is a plain convolution of the inlet.

part proofs/curves

import math
import ./measured { Stretch }
import ./problem { Problem, max_bed_volumes }

// The curves have this many points for each bed volume of flow.
pub const steps_per_bed = 50
pub const max_points = max_bed_volumes * steps_per_bed + 2

// Salt that's even across the water between two volumes. They count from where the first reading
// after the pour begins, so they're negative for salt that went in before that.
pub data Slug { salt: F64, from: F64, to: F64 }

// A NaN doesn't count, since a slug that has one is refused.
pub spec fn enter_after(slugs: [Slug], stretch: Stretch) -> Bool {
  every slug in slugs { slug.from.is_nan() or stretch.ends_by(slug.from) }
}

// A NaN doesn't count, since curves that have one are refused.
pub spec fn is_salt(amount: F64) -> Bool { amount < 0.0 or amount > 0.0 }

pub spec fn has_no_salt_after(curve: [F64], point: Int) -> Bool {
  every i in 0..curve.size { i <= point or not is_salt(curve[i]) }
}

pub spec fn has_no_salt_before(curve: [F64], point: Int) -> Bool {
  every i in 0..curve.size { i >= point or not is_salt(curve[i]) }
}

// The salt that passed each end, at even steps of volume from the pour.
pub data Curves { inlet: List<F64>, outlet: List<F64> } where inlet.size == outlet.size

// Says whether the outlet's salt is all before a point, and the inlet's is all from that point on.
pub spec fn Curves.leave_before_entering(self, point: Int) -> Bool {
  every i in 0..@inlet.size {
    if i < point { @inlet[i] == 0.0 } else { @outlet[i] == 0.0 }
  }
}

// Says whether the outlet's salt is all up to a point, and the inlet's is all at least four later.
// That leaves room for the blur.
pub spec fn Curves.are_apart_at(self, point: Int) -> Bool {
  has_no_salt_after(@outlet, point) and has_no_salt_before(@inlet, point + 4)
}

// The shorter curve is carried on with no salt.
pub fn Curves.of(take inlet: List<F64>, take outlet: List<F64>) -> Curves {
  claim result.inlet.size == max((old inlet).size, (old outlet).size)
  claim every point: u16 {
    if has_no_salt_after(old outlet, point) and has_no_salt_before(old inlet, point + 4) {
      result.are_apart_at(point)
    }
  }

  inlet.grow_to(outlet.size, 0.0)
  outlet.grow_to(inlet.size, 0.0)
  Curves { inlet, outlet }
}

// Returns the curves of an inlet that's given as slugs. If some went in before the outlet's curve
// begins, both begin that much earlier.
pub fn Curves.of_slugs(slugs: [Slug], outlet: [F64], bed_volume: F64) -> Curves fails Problem {
  claim succeeds or fails :log_too_long
  claim if succeeds { outlet.size <= result.inlet.size <= max_points }
  claim if succeeds {
    every stretch: Stretch {
      if identical(stretch.bed_volume, bed_volume)
          and has_no_salt_after(outlet, stretch.start)
          and enter_after(slugs, stretch) {
        result.are_apart_at(stretch.start)
      }
    }
  }

  var earliest = 0.0
  for slug in slugs {
    invariant every stretch: Stretch {
      if identical(stretch.bed_volume, bed_volume) and enter_after(slugs, stretch) {
        earliest == 0.0 or earliest.is_nan()
      }
    }

    earliest = min(earliest, position_of(slug.from, bed_volume))
  }

  shift = point_before((-earliest).ceil())
  if shift + outlet.size > max_points { fail :log_too_long }

  prove every stretch: Stretch {
    if identical(stretch.bed_volume, bed_volume) and enter_after(slugs, stretch) { shift == 0 }
  }

  var inlet = List<F64>()
  for slug in slugs {
    invariant inlet.size <= max_points
    invariant every stretch: Stretch {
      if identical(stretch.bed_volume, bed_volume) and enter_after(slugs, stretch) {
        has_no_salt_before(inlet, stretch.start + 4)
      }
    }

    from = position_of(slug.from, bed_volume) + F64(shift)
    prove every stretch: Stretch {
      if identical(stretch.bed_volume, bed_volume) and enter_after(slugs, stretch) {
        from.is_nan() or from >= F64(stretch.start) + 4.0
      }
    }

    spread(edit inlet, slug.salt, from, position_of(slug.to, bed_volume) + F64(shift))
  }

  Curves.of(inlet, List.filled(shift, 0.0) + copy outlet)
}

// Adds a slug to one end's curve, which grows to hold it.
pub inline fn add_slug(edit curve: List<F64>, slug: Slug, bed_volume: F64) fails Problem {
  claim succeeds or fails :log_too_long
  claim if succeeds { 0 < curve.size <= max((old curve).size, max_points) }
  claim if succeeds {
    every stretch: Stretch {
      if identical(stretch.bed_volume, bed_volume)
          and has_no_salt_after(old curve, stretch.start)
          and (not is_salt(slug.salt) or stretch.starts_after(slug.to)) {
        has_no_salt_after(curve, stretch.start)
      }
    }
  }

  claim if succeeds {
    every stretch: Stretch {
      if identical(stretch.bed_volume, bed_volume)
          and has_no_salt_before(old curve, stretch.start + 4)
          and (not is_salt(slug.salt) or stretch.ends_by(slug.from)) {
        has_no_salt_before(curve, stretch.start + 4)
      }
    }
  }

  spread(
    edit curve,
    slug.salt,
    position_of(slug.from, bed_volume),
    position_of(slug.to, bed_volume),
  )
}

fn position_of(flowed: F64, bed_volume: F64) -> F64 { flowed / bed_volume * F64(steps_per_bed) }

// Adds salt that lies between two positions.
inline fn spread(edit curve: List<F64>, salt: F64, from: F64, to: F64) fails Problem {
  claim succeeds or fails :log_too_long
  claim if succeeds { 0 < curve.size <= max((old curve).size, max_points) }
  claim if succeeds {
    not from.is_nan() and keeps_to_its_side(old curve, curve, salt, from, to)
  }

  // In a long log nearly all of it is within the curve's last step, which is quick to test for.
  step = curve.size - 2
  if step >= 0 and F64(step) <= from <= to < F64(step + 1) {
    add_piece(edit curve, step, salt, 1.0, (from + to) / 2.0)
    return
  }

  first = point_before(from)
  last = point_before(to)
  curve.grow_to(last + 2, 0.0)

  for point in first..=last {
    low = max(from, F64(point))
    high = min(to, F64(point + 1))
    piece = if first == last { 1.0 } else { (high - low) / (to - from) }
    add_piece(edit curve, point, salt, piece, (low + high) / 2.0)
  }
}

// Splits a piece of some salt between the points on either side of its center, so that its amount
// and that center both stay as they were.
fn add_piece(edit curve: List<F64>, point: Size, salt: F64, piece: F64, center: F64) {
  require point + 1 < curve.size

  claim gains_salt_only_in(old curve, curve, salt, point, point + 1)

  ahead = piece * (center - F64(point))
  curve[point] += (piece - ahead) * salt
  curve[point + 1] += ahead * salt
}

fn point_before(position: F64) -> Size fails Problem {
  claim if succeeds {
    every cut: u16 {
      (position >= F64(cut) or result < cut) and (position < F64(cut) + 4.0 or result >= cut + 4)
    }
  }

  position.floor().to_int(0, max_bed_volumes * steps_per_bed) else fail :log_too_long
}

// Returns how far the outlet's salt is ahead of the inlet's. That's the part of it that has left
// less the part that has entered, averaged over the salt as it enters. It's above 0 if the salt
// leaves, on the whole, before it enters.
pub fn Curves.outlet_lead(self) -> F64 {
  total_in = math.sum(@inlet)
  total_out = math.sum(@outlet)
  if not (total_in > 0.0 and total_out > 0.0) { return 0.0 }

  // Within a point, salt enters before any leaves. So a pipe across the bed still has no lead.
  var entered = 0.0, left = 0.0, lead = 0.0
  for i, salt in @inlet {
    entering = salt / total_in
    entered += entering
    lead += entering * (left - entered)
    left += @outlet[i] / total_out
  }

  lead
}

// Says whether the inlet curve has no edge to tell early water from late by. An edge is a rise or a
// fall of a third of the curve's height within a tenth of a bed volume. Ask it of `shapes`, whose
// blur keeps noise from passing for one.
pub fn Curves.is_gradual(self) -> Bool {
  span = steps_per_bed / 10
  var sharpest = 0.0, amount = 0.0
  for i, salt in @inlet {
    rise = if i < span { salt } else { salt - @inlet[i - span] }

    // The log's end cuts the curve off, so a fall in its last bed volume shows nothing.
    sharpest = max(sharpest, if i < @inlet.size - steps_per_bed { rise.abs() } else { rise })
    amount += salt.abs()
  }

  // This is the mean height, weighed by the salt. A lull in the flow can make an even drip's peak
  // far higher than its ends.
  height = math.dot(@inlet, @inlet) / amount
  sharpest < height / 3.0
}

// Returns the curves blurred, and scaled so that no choice of units can overflow the fit. Both get
// the same treatment, so what turns one into the other is unchanged. `has_entered` is false if the
// inlet is known to have no salt.
pub fn Curves.shapes(self, has_entered: Bool = true) -> Curves fails Problem {
  claim succeeds or fails :out_of_range
  claim if succeeds {
    every point: u16 {
      if @are_apart_at(point) { result.leave_before_entering(point + 4) }
    }
  }

  inlet_peak = peak_of(@inlet)
  peak = max(inlet_peak, peak_of(@outlet))

  // The fit squares the inlet, which would underflow if it were much fainter than this.
  if has_entered and not (inlet_peak / peak > 1e-100) { fail :out_of_range }
  if peak == 0.0 { return self }

  Curves {
    inlet: blurred(@inlet.map(salt => salt / peak)),
    outlet: blurred(@outlet.map(salt => salt / peak)),
  }
}

// A sharp peak looks different on a point than between two, and the fit would take that for a
// change in its size. This hides the difference. It only looks back, so no salt moves earlier.
fn blurred(curve: [F64]) -> List<F64> {
  claim result.size == curve.size
  claim every i in 0..curve.size {
    if every j in max(i - 3, 0)..=i { curve[j] == 0.0 } { result[i] == 0.0 }
  }

  var out = List.filled(curve.size, 0.0)
  for lag, weight in [0.125, 0.375, 0.375, 0.125] {
    for i in lag..curve.size { out[i] += weight * curve[i - lag] }
  }

  out
}

fn peak_of(curve: [F64]) -> F64 fails Problem {
  claim if succeeds { curve.all(value => value.is_finite()) and result >= 0.0 }

  var peak = 0.0
  for value in curve {
    if not value.is_finite() { fail :out_of_range }
    peak = max(peak, value.abs())
  }

  peak
}
