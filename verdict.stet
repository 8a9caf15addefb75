// Decides whether there's a shortcut, or whether the test can't tell.

part proofs/verdict

// Only `shortcut` and `no_shortcut` are verdicts on the bed. The others say why there's none.
// A new case goes last, so that the numbers that C sees stay the same.
pub type Verdict =
  | too_little_salt
  | too_much_salt
  | gap_in_log
  | poor_fit
  | too_close
  | shortcut
  | no_shortcut
  | too_gradual

Verdict is Shown {
  fn text(self) -> Text {
    match self {
      :too_little_salt => "no verdict: too little salt was recovered"
      :too_much_salt => "no verdict: more salt came out than went in"
      :gap_in_log => "no verdict: the log has a gap"
      :poor_fit => "no verdict: no spread of delays explains the outlet"
      :too_gradual => "no verdict: the salt went in too gradually"
      :too_close => "no verdict: too close to call"
      :shortcut => "the water has found a shortcut"
      :no_shortcut => "no shortcut was found"
    }
  }
}

// Start from `default_thresholds`, since C leaves a field that isn't named at zero.
pub data Thresholds {
  // Water is early if it's out within this part of the nominal stay. Above 0, and at most 1.
  early_fraction: F64 = 0.5,
  // A larger early share than this is a shortcut, unless it's within the margin. Above 0, and
  // below 1.
  max_early_share: F64 = 0.1,
  // The least salt out, as a part of the salt in, that allows a verdict. Above 0, and at most 1.
  min_recovery: F64 = 0.8,
  // The most that allows one. At least 1.
  max_recovery: F64 = 1.2,
  // The largest misfit that allows one. Above 0, and below 1.
  max_misfit: F64 = 0.5,
  // Neighboring readings that are further apart than this part of the nominal stay, or than this
  // part of the bed's volume in water, are a gap, which allows none. Above 0, and infinity turns it
  // off.
  max_gap: F64 = 0.1,
  // An early share that's within this part of `max_early_share`, on either side of it, is too close
  // to call. At least 0, and below 1.
  margin: F64 = 0.25,
}

export fn default_thresholds() -> Thresholds { Thresholds {} }

// What a verdict rests on. Report describes each figure.
pub data Evidence {
  recovery: F64,
  fitted_recovery: F64,
  misfit: F64,
  outlet_lead: F64,
  early_share: F64,
  first_gap: Size? = none,
  // The part of the salt that any water took into the bed.
  entered: F64 = 1.0,
  // Whether the inlet curve changes too gradually to tell early water from late.
  is_gradual: Bool = false,
}

pub fn Thresholds.verdict(self, evidence: Evidence) -> Verdict {
  claim if 0.0 < @max_early_share < 1.0
      and 0.0 <= @margin < 1.0
      and result is :shortcut | :no_shortcut {
    (result is :no_shortcut) == (evidence.early_share <= @max_early_share)
  }

  claim if 0.0 < @max_early_share < 1.0
      and 0.0 <= @margin < 1.0
      and not evidence.early_share.is_nan()
      and result is :too_close | :shortcut | :no_shortcut {
    (result is :too_close)
      == (@max_early_share * (1.0 - @margin)
        < evidence.early_share
        <= @max_early_share * (1.0 + @margin))
  }

  claim if result is :too_gradual | :too_close | :shortcut | :no_shortcut {
    (result is :too_gradual) == evidence.is_gradual
  }

  proof products_rise(1.0 - @margin, 1.0, @max_early_share)
  proof products_rise(1.0, 1.0 + @margin, @max_early_share)

  // Each test is written so that a NaN fails it.
  if not (evidence.recovery >= @min_recovery) { return :too_little_salt }
  if not (evidence.recovery <= @max_recovery) { return :too_much_salt }
  if evidence.first_gap is not none { return :gap_in_log }
  if not (evidence.misfit <= @max_misfit) { return :poor_fit }

  // Salt that never entered can't have come out, so the outlet's is from something else.
  if not (evidence.entered >= @min_recovery) { return :poor_fit }

  // After a slow pour the curves mostly overlap, so the misfit is small even if the outlet is
  // ahead.
  if not (evidence.outlet_lead <= 0.0) { return :poor_fit }

  // A fit can follow the background's rises but not its dips. The salt that it makes up that way
  // would water down the early share.
  if not (@min_recovery <= evidence.fitted_recovery <= @max_recovery) { return :poor_fit }

  // Even a little of it could tip the verdict, so a share that's within the threshold has to be so
  // by the measured salt too.
  early_salt = evidence.early_share * evidence.fitted_recovery
  is_little = early_salt <= @max_early_share * evidence.recovery
  if evidence.early_share <= @max_early_share and not is_little { return :poor_fit }

  // Many spreads then fit about equally well, so a small misfit doesn't show that this one's right.
  if evidence.is_gradual { return :too_gradual }

  if evidence.early_share <= @max_early_share * (1.0 - @margin) { return :no_shortcut }
  if evidence.early_share <= @max_early_share * (1.0 + @margin) { :too_close } else { :shortcut }
}
