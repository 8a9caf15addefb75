part of spread

spec fn edges_rise(lags: Lags, nominal_stay: F64) -> Bool {
  require nominal_stay > 0.0

  from = edge_before(lags.first, nominal_stay)
  to = edge_before(lags.end, nominal_stay)
  if 1e-50 <= nominal_stay <= 1e50 { from < to } else { from <= to }
}

proof fn later_lags_take_longer(lags: Lags, nominal_stay: F64) {
  require lags.end <= max_points, 1e-300 <= nominal_stay <= 1e300

  claim edges_rise(lags, nominal_stay)
}

// The prover only follows ranges up to 1e60, but it knows that rounding keeps the order.
proof fn product_is_finite(a: F64, b: F64) {
  claim if 0.0 < a <= 1e4 and 0.0 < b <= 1e300 { (a * b).is_finite() }

  products_rise(b, 1e300, 1e4)
}

proof fn products_rise(a: F64, b: F64, c: F64) {
  claim if 0.0 < a <= b <= 1e300 and 0.0 < c <= 1e300 { a * c <= b * c and c * a <= c * b }
}
