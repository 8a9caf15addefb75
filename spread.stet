// The spread of delays, in the log's own time, and the figures that are read from it.

part proofs/spread

import ./curves { Curves, steps_per_bed, max_points }
import ./deconvolve { Fit, Lags, are_gapless }
import ./problem { Problem }

// The share of the water that stays for between `from` and `to`, at the mean flow. Later bands are
// wider, so divide a share by its band's width before you plot it.
pub data Band { from: F64, to: F64, share: F64 }

// Says whether the bands run from a delay of zero upward, with no gap or overlap.
pub spec fn run_from_zero(bands: [Band]) -> Bool {
  bands.size > 0 and every k in 0..bands.size {
    bands[k].from == (if k == 0 { 0.0 } else { bands[k - 1].to }) and bands[k].from <= bands[k].to
  }
}

// The shares of the bands that end by a time, added up.
pub spec fn share_ended(bands: [Band], time: F64) -> F64 {
  last = bands.last() else return 0.0
  before = share_ended(bands[..bands.size - 1], time)
  if last.to <= time { before + last.share } else { before }
}

// The same, along with the band that the time falls in.
pub spec fn share_begun(bands: [Band], time: F64) -> F64 {
  last = bands.last() else return 0.0
  before = share_begun(bands[..bands.size - 1], time)
  if last.to <= time or last.from < time { before + last.share } else { before }
}

// The delays that best turn the inlet's curve into the outlet's, and how far to trust them. Report
// and Evidence describe each figure.
pub data Delays { bands: List<Band>, fitted_recovery: F64, misfit: F64, is_gradual: Bool }

// `entered` is the part of the salt that's in the inlet's curve.
pub fn Delays.of(curves: Curves, entered: F64, nominal_stay: F64) -> Delays fails Problem {
  proved require 0 < curves.inlet.size <= max_points, 1e-300 <= nominal_stay <= 1e300

  claim succeeds or fails :out_of_range | :unsettled
  claim if succeeds { run_from_zero(result.bands) }
  claim if succeeds {
    every band in result.bands {
      band.from >= 0.0 and band.to >= 0.0 and band.to.is_finite() and 0.0 <= band.share <= 1.0
    }
  }

  claim if succeeds and 1e-50 <= nominal_stay <= 1e50 {
    every band in result.bands { band.from < band.to }
  }

  claim if succeeds {
    every point: u16 {
      if curves.are_apart_at(point) {
        not (result.fitted_recovery > 0.0) and every band in result.bands { band.share == 0.0 }
      }
    }
  }

  shapes = curves.shapes(has_entered: entered > 0.0)
  fit = Fit.of(shapes)
  if not fit.recovery().is_finite() { fail :out_of_range }

  Delays {
    bands: bands_of(fit, nominal_stay),
    fitted_recovery: fit.recovery() * entered,
    misfit: fit.misfit,
    is_gradual: shapes.is_gradual(),
  }
}

// Returns shares that add up to 1, or are all 0 if the fit found no salt at the outlet.
// `nominal_stay` is how long one bed volume takes to flow.
fn bands_of(fit: Fit, nominal_stay: F64) -> List<Band> {
  proved require fit.recovery().is_finite(), 1e-300 <= nominal_stay <= 1e300
  proved require fit.runs.size > 0,
    are_gapless(fit.runs),
    every lags in fit.runs { lags.end <= max_points }

  claim result.size == fit.runs.size
  claim every band in result { band.from >= 0.0 and band.to >= 0.0 and band.share >= 0.0 }
  claim run_from_zero(result)
  claim if 1e-50 <= nominal_stay <= 1e50 {
    every band in result { band.from < band.to }
  }

  claim every band in result { band.to.is_finite() and band.share <= 1.0 }

  claim if every weight in fit.weights { weight == 0.0 } {
    every band in result { band.share == 0.0 }
  }

  prove every lags in fit.runs { edges_rise(lags, nominal_stay) } by {
    later_lags_take_longer(lags, nominal_stay)
  }

  total = fit.recovery()
  List.filled_by(fit.runs.size, k => Band {
    from: edge_before(fit.runs[k].first, nominal_stay),
    to: edge_before(fit.runs[k].end, nominal_stay),
    share: share_of(fit.amount(k), total),
  })
}

fn share_of(amount: F64, total: F64) -> F64 {
  require amount >= 0.0, total.is_finite()

  claim result >= 0.0
  claim if amount <= total { result <= 1.0 }

  if total > 0.0 { amount / total } else { 0.0 }
}

// A lag stands for the delays within half a step of it, apart from the negative ones. Returns the
// time at which those begin.
fn edge_before(lag: Size, nominal_stay: F64) -> F64 {
  require nominal_stay > 0.0

  claim result >= 0.0
  claim if lag <= max_points and nominal_stay <= 1e300 { result.is_finite() }

  if lag == 0 { return 0.0 }
  bed_volumes = (F64(lag) - 0.5) / F64(steps_per_bed)
  proof product_is_finite(bed_volumes, nominal_stay)
  bed_volumes * nominal_stay
}

// Returns the share that's out by a time. A band's water is taken to be even across it.
pub fn share_before(bands: [Band], time: F64) -> F64 {
  proved require every band in bands {
    band.from >= 0.0 and band.to.is_finite() and 0.0 <= band.share <= 1.0
  }

  claim 0.0 <= result <= 1.0
  claim min(share_ended(bands, time), 1.0) <= result <= share_begun(bands, time)

  var share = 0.0
  for k, band in bands {
    invariant 0.0 <= share_ended(bands[..k], time) <= share <= share_begun(bands[..k], time)

    if band.to <= time {
      share += band.share
    } else if band.from < time {
      share += band.share * ((time - band.from) / (band.to - band.from))
    }
  }

  min(share, 1.0)  // Rounding can take the sum of all the shares just past 1.
}

// Returns the mean of the delays up to a limit, since the fit takes noise in a long log for late
// salt. The limit follows the median too, in case the bed holds more water than it was said to.
pub fn mean_stay(bands: [Band], nominal_stay: F64) -> F64 {
  limit = 3.0 * max(nominal_stay, median_delay(bands))
  var counted = 0.0, sum = 0.0
  for band in bands {
    if band.from >= limit { break }
    to = min(band.to, limit)
    share = band.share * ((to - band.from) / (band.to - band.from))
    counted += share
    sum += share * (band.from / 2.0 + to / 2.0)
  }

  if counted == 0.0 { 0.0 } else { sum / counted }
}

// Returns the first time by which half of the water is out, or 0 if every share is 0.
fn median_delay(bands: [Band]) -> F64 {
  var out = 0.0
  for band in bands {
    if out + band.share >= 0.5 {
      return band.from + (band.to - band.from) * ((0.5 - out) / band.share)
    }

    out += band.share
  }

  0.0
}
