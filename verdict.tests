fn by_default(recovery: F64, misfit: F64, early_share: F64) -> Verdict {
  default_thresholds()
    .verdict(Evidence { recovery, fitted_recovery: 1.0, misfit, outlet_lead: -0.5, early_share })
}

test by_default {
  1.0, 0.0, 0.1       => :no_shortcut
  1.0, 0.0, 0.101     => :shortcut
  0.8, 0.5, 0.0       => :no_shortcut
  1.2, 0.5, 1.0       => :shortcut
  0.799, 0.0, 0.0     => :too_little_salt
  0.799, 0.9, 1.0     => :too_little_salt
  -1.0, 0.0, 1.0      => :too_little_salt
  F64.nan(), 0.0, 0.0 => :too_little_salt
  1.201, 0.0, 0.0     => :too_much_salt
  1.0, 0.501, 0.0     => :poor_fit
  1.0, F64.nan(), 0.0 => :poor_fit
}

test "a fit that makes up salt, or loses it, gives no verdict" {
  fitted_recovery = each(0.799, 1.201, F64.nan())
  evidence = Evidence {
    recovery: 1.0,
    fitted_recovery,
    misfit: 0.0,
    outlet_lead: -0.5,
    early_share: 0.0,
  }

  expect default_thresholds().verdict(evidence) == :poor_fit
}

test "salt that the fit made up can cost a bed its pass, and changes no other verdict" {
  (recovery, fitted_recovery, early_share, wanted) = each(
    (1.0, 1.15, 0.086, Verdict.no_shortcut),
    (1.0, 1.15, 0.088, Verdict.poor_fit),
    (0.85, 1.0, 0.086, Verdict.poor_fit),
    (1.0, 1.15, 0.101, Verdict.shortcut),
    (1.0, 0.85, 0.1, Verdict.no_shortcut),
    (1.0, 0.85, 0.101, Verdict.shortcut),
  )

  evidence = Evidence { recovery, fitted_recovery, misfit: 0.0, outlet_lead: -0.5, early_share }
  expect default_thresholds().verdict(evidence) == wanted
}
