fn by_default(recovery: F64, misfit: F64, early_share: F64) -> Verdict {
  default_thresholds()
    .verdict(Evidence { recovery, fitted_recovery: 1.0, misfit, outlet_lead: -0.5, early_share })
}

test by_default {
  1.0, 0.0, 0.075     => :no_shortcut
  1.0, 0.0, 0.0751    => :too_close
  1.0, 0.0, 0.125     => :too_close
  1.0, 0.0, 0.1251    => :shortcut
  0.799, 0.0, 0.1     => :too_little_salt
  1.201, 0.0, 0.1     => :too_much_salt
  1.0, 0.501, 0.1     => :poor_fit
  0.8, 0.5, 0.0       => :no_shortcut
  1.2, 0.5, 1.0       => :shortcut
  0.799, 0.0, 0.0     => :too_little_salt
  0.799, 0.9, 1.0     => :too_little_salt
  -1.0, 0.0, 1.0      => :too_little_salt
  F64.nan(), 0.0, 0.0 => :too_little_salt
  1.201, 0.0, 0.0     => :too_much_salt
  1.0, 0.501, 0.0     => :poor_fit
  1.0, F64.nan(), 0.0 => :poor_fit
}

test "a fit that makes up salt, or loses it, gives no verdict" {
  fitted_recovery = each(0.799, 1.201, F64.nan())
  evidence = Evidence {
    recovery: 1.0,
    fitted_recovery,
    misfit: 0.0,
    outlet_lead: -0.5,
    early_share: 0.0,
  }

  expect default_thresholds().verdict(evidence) == :poor_fit
}

test "salt that the fit made up can cost a bed its pass, and changes no other verdict" {
  (recovery, fitted_recovery, early_share, with_no_margin, with_margin) = each(
    (1.0, 1.0, 0.1, Verdict.no_shortcut, Verdict.too_close),
    (1.0, 1.0, 0.101, Verdict.shortcut, Verdict.too_close),
    (1.0, 1.15, 0.075, Verdict.no_shortcut, Verdict.no_shortcut),
    (0.8, 1.15, 0.075, Verdict.poor_fit, Verdict.poor_fit),
    (1.0, 1.15, 0.086, Verdict.no_shortcut, Verdict.too_close),
    (1.0, 1.15, 0.088, Verdict.poor_fit, Verdict.poor_fit),
    (0.85, 1.0, 0.086, Verdict.poor_fit, Verdict.poor_fit),
    (1.0, 1.15, 0.101, Verdict.shortcut, Verdict.too_close),
    (1.0, 0.85, 0.1, Verdict.no_shortcut, Verdict.too_close),
    (1.0, 0.85, 0.101, Verdict.shortcut, Verdict.too_close),
  )

  evidence = Evidence { recovery, fitted_recovery, misfit: 0.0, outlet_lead: -0.5, early_share }
  expect Thresholds { margin: 0.0 }.verdict(evidence) == with_no_margin
  expect default_thresholds().verdict(evidence) == with_margin
}
