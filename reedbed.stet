// Finds how long water stays in a treatment bed, from a log of salt at its inlet and its outlet.

// A panic would abort the C program, and its unsaved logs with it.
must not panic

import ./doses { Dose }
import ./dry
import ./gaps { StepLimit }
import ./inlet_check { InletCheck }
import ./marks { Sifted }
import ./measured { Stretch }
import ./problem { Problem, Setting }
import ./readings { Readings, advances, is_first_bad_time }
import ./spread { Band, Delays }
import ./tracer { Tracer }
import ./verdict { Evidence, Thresholds, Verdict }

pub data Settings {
  // The volume of water that the bed should hold, without its gravel. Finite, and above 0.
  bed_volume: F64,
  // When the salt went in, on the log's clock. Earlier readings give the background. Finite.
  poured_at: F64,
  thresholds: Thresholds = Thresholds {},
  // The salt that was weighed, in any order. If there are any, they're believed in place of the
  // inlet probe.
  doses: [Dose] = [],
  // What the logger writes in place of a reading that's missing, such as 9999 or NaN. Anything
  // but 0. A line with it in its inlet, outlet or flow is left out, though its timestamp has to
  // increase. But if a probe has it while the flow is 0 or a trickle, the line is dry, and is kept
  // with a flow of 0. With doses, a mark in the inlet alone costs just that reading.
  missing_mark: F64? = none,
}

// Times are in the log's unit, and are what they'd be if the flow stayed at `mean_flow`. Shares are
// of the salt that came out, as the fit has it. Unless there's a verdict or it's too close to call,
// the figures only help to find what went wrong.
pub data Report {
  verdict: Verdict,
  // The share that's out by the time `early_before`.
  early_share: F64,
  early_before: F64,
  // The salt that came out, as a part of the doses' total, or else of what the inlet probe saw.
  recovery: F64,
  // The same, by the fitted delays.
  fitted_recovery: F64,
  // How much of the outlet curve is unexplained, from 0 for none to 1 for all.
  misfit: F64,
  // Above 0 if the salt left, on the whole, before it entered, as when the probes are swapped.
  // With doses it's the lead over them, or over the inlet probe's curve if that's greater and
  // `seen_at_inlet` is at least 0.5.
  outlet_lead: F64,
  // The index, counting from 0, of the reading that ends the log's first gap, whatever the verdict.
  // It's into the caller's arrays, so it includes any lines that were left out.
  first_gap: Size?,
  // Over the delays up to three times the nominal stay or the median delay, whichever is longer.
  mean_stay: F64,
  // How long water would stay if it used the whole bed.
  nominal_stay: F64,
  mean_flow: F64,
  // It's 0 if there are doses and no `seen_at_inlet`.
  inlet_background: F64,
  outlet_background: F64,
  // The spread of delays, from zero upward with no gaps.
  bands: List<Band>,
  // The salt that the inlet probe saw, as a part of the doses' total. It's absent unless there are
  // both doses and inlet readings, or if the inlet's marks leave too few of those to tell.
  seen_at_inlet: F64?,
  // How many lines were left out for having `missing_mark`. Dry lines don't count, and with doses,
  // nor do the inlet's marks.
  lines_left_out: Size,
}

// Analyzes one pour of salt. It keeps nothing, and doesn't change the arrays.
export fn analyze(log: Readings, settings: Settings) -> Report fails Problem {
  // In `dried`, each dry line is an ordinary one with a flow of 0. `kept` has its lines that aren't
  // left out, and `indexes` says where each is in the log. Beside doses those have no inlet, and
  // `answers` has what that probe read on them.
  spec mark = settings.missing_mark
  spec dried = measured.dried_for(log, mark, settings.poured_at, settings.doses.size > 0)
  spec kept = measured.unmarked(dried, mark)
  spec indexes = measured.unmarked_lines(dried, mark, log.time.size)
  spec answers = measured.answers_beside_doses(log, mark, settings.poured_at)
  spec is_usable = measured.is_usable(log, mark, settings.poured_at, settings.doses.size > 0)

  claim terminates

  // Timestamps that fail to increase are always refused, with the first bad index named.
  claim (fails :time_not_increasing(_)) == any i in 0..log.time.size { not advances(log.time, i) }
  claim if fails :time_not_increasing(index) { is_first_bad_time(log.time, index) }

  // Each marked line that isn't dry is counted once, and a mark of 0 is refused.
  claim if succeeds {
    result.lines_left_out
      == range_list(0, log.time.size).count(i => measured.is_marked(dried, i, mark))
  }

  claim if mark is some(value) and value == 0.0 { fails }

  // No delay is negative, or gets a negative share.
  claim if succeeds {
    every band in result.bands { band.from >= 0.0 and band.to >= 0.0 and band.share >= 0.0 }
  }

  // The bands run from zero upward with no gaps, and no share is more than all of the water.
  claim if succeeds { spread.run_from_zero(result.bands) }
  claim if succeeds {
    every band in result.bands { band.to.is_finite() and band.share <= 1.0 }
  }

  claim if succeeds { 0.0 <= result.early_share <= 1.0 }

  // Each band has some width. The prover can't follow rounding at more extreme scales than these.
  claim if succeeds and 1e-50 <= result.nominal_stay <= 1e50 {
    every band in result.bands { band.from < band.to }
  }

  // The early share has all of each band that's early, and nothing from one that's late.
  claim if succeeds {
    min(spread.share_ended(result.bands, result.early_before), 1.0) <= result.early_share
      and result.early_share <= spread.share_begun(result.bands, result.early_before)
  }

  // Water never leaves before it enters. If all of the outlet's salt had gone by before the inlet
  // saw any, no delay is said to explain it, and there's no verdict.
  claim if succeeds and settings.doses.is_empty() {
    every stretch: Stretch {
      if identical(stretch.bed_volume, settings.bed_volume)
          and measured.leaves_before_entering(
            kept, settings.poured_at, result.inlet_background, result.outlet_background, stretch,
          ) {
        result.verdict is not :too_close | :shortcut | :no_shortcut
          and every band in result.bands { band.share == 0.0 }
      }
    }
  }

  // Nor does any salt leave before its dose goes in, whatever the inlet probe shows.
  claim if succeeds and not settings.doses.is_empty() {
    every stretch: Stretch, moment: F64 {
      if identical(stretch.bed_volume, settings.bed_volume)
          and measured.leaves_before_entering(
            kept,
            settings.poured_at,
            0.0,
            result.outlet_background,
            stretch,
          )
          and measured.is_over_by(kept, settings.poured_at, stretch, moment)
          and doses.start_from(settings.doses, moment) {
        result.verdict is not :too_close | :shortcut | :no_shortcut
          and every band in result.bands { band.share == 0.0 }
      }
    }
  }

  // An impossible dose is always refused, and the first is named unless the log or a setting is
  // bad.
  claim (fails :bad_dose(_))
    == (is_usable
      and settings.first_bad() is none
      and any dose in settings.doses { not doses.is_possible(dose, kept.time, settings.poured_at) })

  claim if fails :bad_dose(index) {
    doses.is_first_bad(settings.doses, kept.time, settings.poured_at, index)
  }

  claim if succeeds {
    every dose in settings.doses { doses.is_possible(dose, kept.time, settings.poured_at) }
  }

  // A log is only told that no water flowed if its meter was read after the pour, and always
  // showed 0.
  claim if fails :no_flow { measured.shows_no_flow(kept, settings.poured_at) }

  // A log whose salt was out before a tenth of a bed volume flowed is refused, and no log with more
  // flow is told so.
  claim if succeeds and result.recovery >= settings.thresholds.min_recovery {
    not (measured.flowed_since(kept, settings.poured_at) < settings.bed_volume / 10.0)
  }

  claim if fails :out_too_soon {
    measured.flowed_since(kept, settings.poured_at) < settings.bed_volume / 10.0
  }

  // No report comes from a log with a missing or impossible reading on a line that's used.
  claim if succeeds { is_usable and kept.is_usable() }

  // Nor from one that has too few of those lines.
  claim if succeeds { measured.has_enough_lines(kept, settings.poured_at) }

  // Nor, without doses, does one come from a log whose inlet is missing or shows no salt.
  claim if succeeds and settings.doses.is_empty() {
    log.inlet.size == log.time.size
      and measured.salt_after(kept, settings.poured_at, kept.inlet, result.inlet_background) > 0.0
  }

  // Each end's background is the median of its own readings before the pour, while more than a
  // trickle flowed.
  claim if succeeds {
    measured.is_background(result.outlet_background, kept, kept.outlet, settings.poured_at)
      and if result.seen_at_inlet is none {
        measured.is_inlet_background(result.inlet_background, kept, settings.poured_at)
      } else {
        measured.is_median(
          result.inlet_background,
          measured.wet_answers(answers, kept, settings.poured_at),
        )
      }
  }

  // The recovery is the log's own, and so is the flow that the times are given at.
  claim if succeeds and settings.doses.is_empty() {
    result.recovery == measured.recovery(
      kept, settings.poured_at, result.inlet_background, result.outlet_background,
    )
  }

  claim if succeeds and not settings.doses.is_empty() {
    result.recovery
      == measured.salt_after(kept, settings.poured_at, kept.outlet, result.outlet_background)
        / measured.weighed(settings.doses)
  }

  // What the inlet probe saw is reported just when there's a probe with enough readings, and
  // doses to compare it with.
  claim if succeeds {
    (result.seen_at_inlet is none)
      == (settings.doses.is_empty()
        or log.inlet.is_empty()
        or not measured.has_enough_answers(answers, kept, settings.poured_at))
  }

  claim if succeeds and result.seen_at_inlet is some(seen) {
    seen
      == measured.salt_answered(answers, kept, settings.poured_at, result.inlet_background)
        / measured.weighed(settings.doses)
  }

  claim if succeeds {
    result.mean_flow == measured.mean_flow(kept, settings.poured_at)
      and result.nominal_stay == settings.bed_volume / result.mean_flow
      and result.early_before == settings.thresholds.early_fraction * result.nominal_stay
  }

  // There's no verdict when too little salt was recovered.
  claim if succeeds {
    (result.verdict is :too_little_salt) == (result.recovery < settings.thresholds.min_recovery)
  }

  // The other reasons to give none go by the caller's thresholds too, and by the reported figures.
  claim if succeeds {
    (result.verdict is :too_much_salt) == (result.recovery > settings.thresholds.max_recovery)
  }

  // No verdict comes from a log with a gap, and the report says where the first one ends.
  claim if succeeds and result.verdict is :shortcut | :no_shortcut {
    every i in 0..kept.time.size { not ends_gap(kept, settings, result, i) }
  }

  claim if succeeds and result.first_gap is some(index) {
    any i in 0..indexes.size {
      indexes[i] == index and is_first_gap(kept, settings, result, i)
    }
  }

  claim if succeeds and result.first_gap is none {
    every i in 0..kept.time.size { not ends_gap(kept, settings, result, i) }
  }

  // Only the wrong amount of salt is named ahead of a gap.
  claim if succeeds and result.verdict is not :too_little_salt | :too_much_salt {
    (result.verdict is :gap_in_log) == (result.first_gap is not none)
  }

  // Every other reason comes before a gradual pour or a close call.
  claim if succeeds {
    (result.verdict is :too_gradual | :too_close | :shortcut | :no_shortcut)
      == (is_within(result, settings.thresholds)
        and has_entered(kept, settings)
        and not is_watered_down(result, settings.thresholds))
  }

  // An early share that's inside the margin gets no verdict, and no other is too close to call.
  claim if succeeds and result.verdict is :too_close | :shortcut | :no_shortcut {
    (result.verdict is :too_close) == is_in_margin(result.early_share, settings.thresholds)
  }

  // Whatever the thresholds, a bed is never judged by a test in which no salt came out.
  claim if succeeds and result.verdict is :too_close | :shortcut | :no_shortcut {
    result.recovery > 0.0 and result.fitted_recovery > 0.0
  }

  // A verdict never contradicts the early share beside it.
  claim if succeeds and result.verdict is :shortcut | :no_shortcut {
    (result.verdict is :no_shortcut) == (result.early_share <= settings.thresholds.max_early_share)
  }

  // A bed never passes if the salt that left early is too large a part of what really came out.
  claim if succeeds and result.verdict is :no_shortcut {
    has_little_early_salt(result, settings.thresholds)
  }

  has_doses = not settings.doses.is_empty()
  sifted = Sifted.of(log, settings.missing_mark, settings.poured_at, has_doses)
  settings.check(sifted.kept())

  tracer = Tracer.of(sifted.kept(), settings.poured_at, settings.doses)
  nominal_stay = tracer.timeline.nominal_stay(settings.bed_volume)
  layout = tracer.laid_out(settings.bed_volume)
  prove (layout.entered >= settings.thresholds.min_recovery) == has_entered(kept, settings)
  check = InletCheck.of(sifted.answers, tracer, layout.logged_outlet, settings.bed_volume)
  delays = Delays.of(layout.curves, layout.entered, nominal_stay)

  // This comes after the fit, since every other refusal is named first.
  if is_out_too_soon(tracer, settings) { fail :out_too_soon }

  early_before = settings.thresholds.early_fraction * nominal_stay
  prove not early_before.is_nan()
  evidence = Evidence {
    recovery: tracer.recovery(),
    fitted_recovery: delays.fitted_recovery,
    misfit: delays.misfit,
    outlet_lead: inlet_check.greater_lead(layout.curves, check),
    early_share: spread.share_before(delays.bands, early_before),
    first_gap: gaps.first(tracer.outlet, tracer.salt_out, settings.step_limit(nominal_stay)),
    entered: layout.entered,
    is_gradual: delays.is_gradual,
  }

  prove if evidence.first_gap is some(i) {
    i < indexes.size and sifted.index_in_log(i) == indexes[i]
  }

  Report {
    verdict: settings.thresholds.verdict(evidence),
    early_share: evidence.early_share,
    early_before,
    recovery: evidence.recovery,
    fitted_recovery: evidence.fitted_recovery,
    misfit: evidence.misfit,
    outlet_lead: evidence.outlet_lead,
    first_gap: evidence.first_gap.map(index => sifted.index_in_log(index)),
    mean_stay: spread.mean_stay(delays.bands, nominal_stay),
    nominal_stay,
    mean_flow: tracer.timeline.mean_flow,
    inlet_background: check?.background else tracer.inlet_background(),
    outlet_background: tracer.outlet.background,
    bands: delays.bands,
    seen_at_inlet: check?.seen,
    lines_left_out: sifted.lines_left_out(),
  }
}

// Fails with the first setting or dose that's impossible.
fn Settings.check(self, kept: Readings) fails Problem {
  proved require kept.is_usable()

  // Spelling these out keeps the proofs of `analyze` short.
  claim if succeeds {
    0.0 < @thresholds.max_early_share < 1.0 and 0.0 <= @thresholds.margin < 1.0
  }

  claim if succeeds {
    0.0 < @thresholds.early_fraction <= 1.0 and 0.0 < @thresholds.min_recovery
  }

  if @first_bad() is some(setting) { fail :bad_setting(setting) }
  doses.check(@doses, kept.time, @poured_at)
}

// These aren't conditions on the types, because breaking one of those would abort a C caller.
fn Settings.first_bad(self) -> Setting? {
  if not (@bed_volume > 0.0 and @bed_volume.is_finite()) { return :bed_volume }
  if not @poured_at.is_finite() { return :poured_at }
  if not (0.0 < @thresholds.early_fraction <= 1.0) { return :early_fraction }
  if not (0.0 < @thresholds.max_early_share < 1.0) { return :max_early_share }
  if not (0.0 < @thresholds.min_recovery <= 1.0) { return :min_recovery }
  if not (@thresholds.max_recovery >= 1.0) { return :max_recovery }
  if not (0.0 < @thresholds.max_misfit < 1.0) { return :max_misfit }
  if not (@thresholds.max_gap > 0.0) { return :max_gap }
  if not (0.0 <= @thresholds.margin < 1.0) { return :margin }
  if @missing_mark is some(mark) and mark == 0.0 { return :missing_mark }
  none
}

fn Settings.step_limit(self, nominal_stay: F64) -> StepLimit {
  StepLimit { time: @thresholds.max_gap * nominal_stay, volume: @thresholds.max_gap * @bed_volume }
}

// No bed lets its salt out before a tenth of its volume has flowed, unless the units are mixed up.
const too_soon_parts_per_bed = 10.0

fn is_out_too_soon(tracer: Tracer, settings: Settings) -> Bool {
  require tracer.timeline.first < tracer.timeline.end()

  tracer.recovery() >= settings.thresholds.min_recovery
    and tracer.timeline.flowed_since_pour() < settings.bed_volume / too_soon_parts_per_bed
}

// Returns a refusal in words.
export fn problem_text(reason: Problem) -> Text { "{reason}" }

// Returns a verdict, or the reason that there's none, in words.
export fn verdict_text(outcome: Verdict) -> Text { "{outcome}" }

// With doses, what the inlet probe shows never changes a share or the recovery, and nor does
// leaving it out. It only changes the verdict by showing that the outlet is ahead of it.
pub proof fn probe_changes_no_share(log: Readings, settings: Settings) {
  require not settings.doses.is_empty()

  claim if analyze(log, settings) returns report
      and analyze(log.without_inlet(), settings) returns alone {
    identical(report.bands, alone.bands)
      and identical(report.early_share, alone.early_share)
      and identical(report.recovery, alone.recovery)
      and identical(report.fitted_recovery, alone.fitted_recovery)
  }

  claim if analyze(log, settings) returns report
      and analyze(log.without_inlet(), settings) returns alone {
    report.verdict == alone.verdict
      or report.verdict is :poor_fit
        and not (report.outlet_lead <= 0.0)
        and report.seen_at_inlet is some(seen)
        and seen >= 0.5
  }
}

// The answer is the same whichever mark the logger uses. So the value of a marked reading never
// counts as salt, flow or background.
pub proof fn mark_changes_nothing(
  log: Readings,
  settings: Settings,
  mark: F64,
  other: Readings,
  other_mark: F64,
) {
  require measured.differ_only_in_mark(log, mark, other, other_mark)

  claim if analyze(log, Settings { ..settings, missing_mark: mark }) returns report
      and analyze(other, Settings { ..settings, missing_mark: other_mark }) returns same {
    identical(report, same)
  }

  if mark == 0.0 or other_mark == 0.0 { return }

  dried = measured.dried_for(log, mark, settings.poured_at, settings.doses.size > 0)
  other_dried = measured.dried_for(other, other_mark, settings.poured_at, settings.doses.size > 0)
  dry.dries_the_same(log, mark, other, other_mark, settings.poured_at)
  dry.dries_the_same(
    log.without_inlet(),
    mark,
    other.without_inlet(),
    other_mark,
    settings.poured_at,
  )
  marks.leaves_the_same(dried, mark, other_dried, other_mark)
  prove log.inlet.size == other.inlet.size and log.time.size == other.time.size
  marks.has_same_answers(
    Readings { ..dried, inlet: log.inlet },
    mark,
    Readings { ..other_dried, inlet: other.inlet },
    other_mark,
    log.time.size,
  )
}

// Without doses, or without inlet readings, a log gets the figures that it would if its dry lines
// had a flow of 0 and no mark, and its other marked lines had never been written.
pub proof fn marked_lines_were_never_written(log: Readings, settings: Settings, rest: Readings) {
  require settings.doses.is_empty() or log.inlet.is_empty()
  require identical(
    rest,
    measured.unmarked(
      measured.dried(log, settings.missing_mark, settings.poured_at),
      settings.missing_mark,
    ),
  )

  claim if analyze(log, settings) returns report
      and analyze(rest, Settings { ..settings, missing_mark: none }) returns plain {
    identical(report, Report {
      ..plain,
      first_gap: report.first_gap,
      lines_left_out: report.lines_left_out,
    })
  }

  has_doses = not settings.doses.is_empty()
  prove if log.inlet.is_empty() {
    identical(log.without_inlet(), log) and identical(rest.without_inlet(), rest)
  }

  prove if Sifted.of(log, settings.missing_mark, settings.poured_at, has_doses) returns sifted
      and Sifted.of(rest, none, settings.poured_at, has_doses) returns plain {
    identical(sifted.kept(), plain.kept()) and identical(sifted.answers, plain.answers)
  }
}

// An inlet probe that always answered has enough readings, so what it saw of the doses is reported.
pub proof fn sound_probe_is_reported(log: Readings, settings: Settings) {
  require every i in 0..log.inlet.size { not measured.is_mark(log.inlet, i, settings.missing_mark) }

  claim if analyze(log, settings) returns report {
    (report.seen_at_inlet is none) == (settings.doses.is_empty() or log.inlet.is_empty())
  }

  mark = settings.missing_mark
  dried = measured.dried(log.without_inlet(), mark, settings.poured_at)
  answers = measured.answers_beside_doses(log, mark, settings.poured_at)
  kept = measured.unmarked(dried, mark)
  if log.has_equal_sizes() and not log.inlet.is_empty() {
    marks.always_answers(Readings { ..dried, inlet: log.inlet }, mark, log.time.size)
    inlet_check.has_enough_answers(answers, kept, settings.poured_at)
  }
}

spec fn ends_gap(log: Readings, settings: Settings, report: Report, index: Int) -> Bool {
  max_gap = settings.thresholds.max_gap
  limit = StepLimit { time: max_gap * report.nominal_stay, volume: max_gap * settings.bed_volume }
  measured.ends_gap(log, settings.poured_at, report.outlet_background, limit, index)
}

spec fn is_first_gap(log: Readings, settings: Settings, report: Report, index: Int) -> Bool {
  ends_gap(log, settings, report, index)
    and every i in 0..index { not ends_gap(log, settings, report, i) }
}

spec fn is_within(report: Report, thresholds: Thresholds) -> Bool {
  thresholds.min_recovery <= report.recovery <= thresholds.max_recovery
    and thresholds.min_recovery <= report.fitted_recovery <= thresholds.max_recovery
    and report.misfit <= thresholds.max_misfit
    and report.outlet_lead <= 0.0
    and report.first_gap is none
}

// Says whether enough of any weighed salt went in before the flow stopped for good.
spec fn has_entered(log: Readings, settings: Settings) -> Bool {
  settings.doses.size == 0
    or measured.poured_before(settings.doses, measured.flow_stops(log))
        / measured.weighed(settings.doses)
      >= settings.thresholds.min_recovery
}

spec fn is_in_margin(early_share: F64, thresholds: Thresholds) -> Bool {
  early_share > thresholds.max_early_share * (1.0 - thresholds.margin)
    and early_share <= thresholds.max_early_share * (1.0 + thresholds.margin)
}

// Both sides are parts of the salt that went in.
spec fn has_little_early_salt(report: Report, thresholds: Thresholds) -> Bool {
  report.early_share * report.fitted_recovery <= thresholds.max_early_share * report.recovery
}

// Says whether the early share is only low enough because the fit has more salt than came out.
spec fn is_watered_down(report: Report, thresholds: Thresholds) -> Bool {
  report.early_share <= thresholds.max_early_share and not has_little_early_salt(report, thresholds)
}
