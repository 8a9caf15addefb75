// The spread of delays, in the log's own time, and the figures that are read from it.

import ./curves { steps_per_bed }
import ./deconvolve { Fit, Lags }

// The share of the water that stays for between `from` and `to`, at the mean flow. Later bands are
// wider, so divide a share by its band's width before you plot it.
pub data Band { from: F64, to: F64, share: F64 }

// Returns shares that add up to 1, or are all 0 if the fit found no salt at the outlet.
// `nominal_stay` is how long one bed volume takes to flow.
pub fn bands_of(fit: Fit, nominal_stay: F64) -> List<Band> {
  proved require fit.recovery().is_finite(), nominal_stay > 0.0

  claim result.size == fit.runs.size
  claim every band in result { band.from >= 0.0 and band.to >= 0.0 and band.share >= 0.0 }

  total = fit.recovery()
  List.filled_by(fit.runs.size, k => Band {
    from: edge_before(fit.runs[k].first, nominal_stay),
    to: edge_before(fit.runs[k].end, nominal_stay),
    share: share_of(fit.amount(k), total),
  })
}

fn share_of(amount: F64, total: F64) -> F64 {
  require amount >= 0.0, total.is_finite()

  claim result >= 0.0

  if total > 0.0 { amount / total } else { 0.0 }
}

// A lag stands for the delays within half a step of it, apart from the negative ones. Returns the
// time at which those begin.
fn edge_before(lag: Size, nominal_stay: F64) -> F64 {
  require nominal_stay > 0.0

  claim result >= 0.0

  if lag == 0 { return 0.0 }
  bed_volumes = (F64(lag) - 0.5) / F64(steps_per_bed)
  prove bed_volumes > 0.0
  bed_volumes * nominal_stay
}

// Returns the share that's out by a time. A band's water is taken to be even across it.
pub fn share_before(bands: [Band], time: F64) -> F64 {
  var share = 0.0
  for band in bands {
    if band.to <= time {
      share += band.share
    } else if band.from < time {
      share += band.share * ((time - band.from) / (band.to - band.from))
    }
  }

  min(share, 1.0)  // Rounding can take the sum of all the shares just past 1.
}

pub fn mean_stay(bands: [Band]) -> F64 {
  var mean = 0.0
  for band in bands { mean += band.share * (band.from / 2.0 + band.to / 2.0) }
  mean
}
