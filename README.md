# Reed bed travel times
A library for C that finds how long water stays in a treatment bed, and whether it takes a shortcut.
Pour in salt, log its concentration at both ends along with the flow, and pass the arrays. If you
weigh the salt and note when it goes in, you only need a probe at the outlet.

It removes each end's background, lays the curves out by the volume that has flowed so that a
changing flow doesn't matter, and finds by nonnegative least squares the spread of delays that best
turns the inlet curve into the outlet curve. You get that spread, the share that's out early, and a
verdict.

## Try it
    stet release reedbed.stet --lib c -o out
    cc -O2 -iquote out hosts/c/report.c out/libreedbed.a -o out/report
    out/report 60 0 < examples/shortcut.csv

That's a simulated bed holding 60 m³, with salt poured at hour 0. It prints this, and then a chart:

    the water has found a shortcut
    salt recovered: 101%
    out within 23.4 h: 22%
    mean stay: 47.2 h, against a nominal 46.8 h

## Call it
```c
#include <stdio.h>
#include "reedbed.h"

int main(void) {
  double hour[]   = {-1, 0,  1, 2, 3,  4, 5, 6, 7, 8, 9, 10, 11, 12, 13, 14, 15};
  double inlet[]  = { 5, 5, 15, 5, 5,  5, 5, 5, 5, 5, 5,  5,  5,  5,  5,  5,  5};
  double outlet[] = { 7, 7,  7, 7, 7, 10, 7, 7, 7, 7, 7,  7,  7, 14,  7,  7,  7};
  double flow[]   = { 2, 2,  2, 2, 2,  2, 2, 2, 2, 2, 2,  2,  2,  2,  2,  2,  2};
  reedbed_Readings log = {.time = {hour, 17}, .inlet = {inlet, 17}, .outlet = {outlet, 17}, .flow = {flow, 17}};
  reedbed_Settings settings = {.bed_volume = 24, .poured_at = 0, .thresholds = reedbed_default_thresholds()};

  reedbed_ReportOrProblem result = reedbed_analyze(&log, &settings);
  if (result.kind == reedbed_ReportOrProblem_failed) {
    reedbed_Text why = reedbed_problem_text(&result.failed);
    fprintf(stderr, "%.*s\n", (int)why.size, why.data);
    reedbed_drop_Text(&why);
    return 1;
  }

  switch (result.ok.verdict) {
    case reedbed_Verdict_shortcut: printf("shortcut: %.0f%% early\n", 100 * result.ok.early_share); break;
    case reedbed_Verdict_no_shortcut: puts("no shortcut"); break;
    default: puts("no verdict");
  }
  reedbed_drop_Report(&result.ok);
}
```
This prints `shortcut: 30% early`. reedbed.h describes every field and every refusal.

- **Start logging before the pour.** Those readings give the background, which is taken to be steady.
- **Log often enough to trace each peak.** The times needn't be even, but a log with a gap gets no
  verdict, and `first_gap` has the index of the reading that ends the first one. A step of up to a
  tenth of the nominal stay, with up to a tenth of a bed volume of flow, is no gap. So a shortcut whose
  whole peak falls in one can still be missed, and so can a storm or a batch that neither end shows.
  So can salt that passed in a long step, after nine tenths of the salt that was logged.
- **Pass a flow of exactly 0 whenever a probe may be dry.** A trickle, which is under a twentieth of
  the mean flow, is left out of the background too. But a dry probe is believed at any greater flow,
  and after the pour at any flow above 0.
- **Start or stop the salt sharply.** A bucket or an even drip has an edge to time the water by, but
  salt that comes through a large tank or an earlier bed may not, and gets no verdict. The height in
  the table's rule is the inlet's mean rise, weighed by its salt. So a smooth rise and fall is too
  gradual if it takes over about one and a quarter nominal stays. Just short of that, the early share
  can be 2.5 points off, or more if water comes out near the limit. The rule only looks for one edge,
  so a stray spike at the inlet, a late burst or noise of 5% of its peak can still let a gradual pour
  through, to a wrong verdict.
- **Use any units,** as long as the flow is in `bed_volume`'s unit for each unit of time.
  `bed_volume` is the water that the bed should hold, without its gravel. A log is refused if over
  1,000 bed volumes flowed after the pour, or if enough salt for a verdict was out though under a tenth
  of one did. That catches liters mixed with cubic meters in a log of 1 to 100 stays, but a smaller
  slip can still give the wrong verdict.

| Verdict | When, with the default thresholds. The first that applies is given |
|-|-|
| `too_little_salt` (no verdict) | Under 80% of the salt came out. That's of the doses' total, or with none, of what the inlet probe saw |
| `too_much_salt` (no verdict) | Over 120% came out |
| `gap_in_log` (no verdict) | Two neighboring readings are over a tenth of the nominal stay apart, or over a tenth of a bed volume flowed between them at the mean of their two flows. `max_gap` sets both tenths, and only time after the pour counts. It's no gap unless the readings before those two hold under nine tenths of the outlet's salt |
| `poor_fit` (no verdict) | The outlet's salt is ahead of the inlet's, as with swapped probes. Or under 80% of the doses went in before the flow stopped for good. Or the fit misses over half of the outlet curve, its own salt is outside 80 to 120%, or the early share is only 10% or less because the fit has more salt than came out |
| `too_gradual` (no verdict) | The inlet curve never rises or falls by a third of its height within a tenth of a bed volume. A fall in the log's last bed volume doesn't count |
| `too_close` (no verdict) | The early share is over 7.5% and at most 12.5%, which is within a quarter (`margin`) of the 10% threshold. The report's figures are sound |
| `shortcut` | It's over 12.5% |
| `no_shortcut` | It's 7.5% or less |

The early share is the part of the fit's salt that was out before half a bed volume had flowed.
Missing salt isn't counted as early, though up to 20% may be missing.

The sample takes a few milliseconds. Five million readings over 1,000 bed volumes, the most flow
that's accepted, take about 4 seconds and 200 MB, or 400 MB with a million doses. Marks make the
library copy the log, so with both dry lines and lines that are left out, it takes up to 600 MB.

## Weigh the salt
Raw sewage swings the inlet's background, and a probe there misses a bucket that's tipped in between
two readings. So give the doses that you poured, and they're believed in its place. Here's the same
test with one probe, in a log of hour, outlet and flow. A dose of 10,000 went in from hour 0 to 4:

    cut -d, -f1,3,4 examples/shortcut.csv | out/report 60 0 10000,0,4

It prints this, and then a chart:

    the water has found a shortcut
    salt recovered: 100%
    out within 23.4 h: 22%
    mean stay: 48.1 h, against a nominal 46.8 h

In the C example, leave out `.inlet`, and add this before the call:

    reedbed_Dose doses[] = {{.amount = 20, .start = 0.5, .end = 1.5}};
    settings.doses = (reedbed_DoseSlice){doses, 1};

- **An amount is a concentration times a volume,** in the units of the outlet's readings and of
  `bed_volume`. With mg/L and m³ that's grams, so 10 kg of salt is 10000. If the probe reads
  conductivity, multiply the grams by what 1 mg/L of your salt adds to its reading.
- **A dose goes in evenly from its start to its end,** or all at once if they're the same. Both are on
  the log's clock, from the pour to the last reading. Doses may overlap, and come in any order.
- **Salt that's poured while nothing flows enters with the next water.** If none comes, it isn't recovered.
- **A wrong amount changes the recovery, and not the shares.** Note 110 for 100, and 91% is recovered.
  Note 130 or 80, and there's no verdict. An amount that's too low can also hide missing salt. With
  several doses, one wrong amount changes the inlet curve's shape, and so the shares too.
- **A wrong time shifts every delay, and can give the wrong verdict with no warning.** Noted too early,
  it makes the water look slow, which can hide a shortcut. Noted too late, it makes the water look
  fast, and salt that was out by then gets no share, which can hide one too.
- **An inlet probe is then only a check.** `seen_at_inlet` is the part of the doses' total that it saw,
  and if that's far from 1, suspect the amount or the probe. If it saw at least half, it's also used
  to catch swapped probes.

## Leave out missing readings
If your logger writes a mark such as 9999, -9999 or NaN when an instrument fails to answer, name it.
A line that has it as its inlet, outlet or flow is then left out, unless the probe was just dry, and
the log is judged as if that line had never been written. The sample caller takes the mark first, as
`--missing=9999` or `--missing=nan`:

    out/report --missing=9999 60 0 < log.csv

If any lines were left out, it prints `lines left out: N` after the recovery. A C caller finds that
number in the report's `lines_left_out`, and names the mark before the call:

    settings.missing_mark = (reedbed_F64OrNone){.is_some = true, .value = 9999};

- **A reading has to be exactly the mark,** and a mark of NaN matches any NaN. A mark of 0 is refused,
  since a flow of 0 is a real reading.
- **Timestamps still have to increase on every line.** The mark is never looked for among them.
- **A run of marked lines can be a gap.** `first_gap`, and the index in a refusal, are into your own
  arrays, marked lines and all.
- **A probe may write the mark while it's dry.** If the flow on that line is 0 or a trickle, the line
  is kept with a flow of 0, and isn't counted as left out. Here a trickle is under a twentieth of the
  mean flow over the lines whose flow is possible and unmarked. At any greater flow the line is left
  out, flow and all, so a meter that reads more than that between batches can still hide a shortcut.
  Resting days lower that mean. Check `mean_flow` and `lines_left_out`.
- **With doses, a mark in the inlet alone costs just that reading,** since that probe is only a
  check. It adds no salt and is no part of the background, and the line isn't counted as left out. If
  the probe has too little left to go on, you get the report for one probe, with no `seen_at_inlet`.

## How accurate it is
These figures come from tests on simulated beds. No log from a real bed has been tried.

A probe that reads at an instant can't tell when between two readings the pour began or ended, so
every delay may be off by half of that step. That matters most when a shortcut comes out near the
limit for early water. The table has the early share's worst error, in points, for a reading every
15 minutes with no noise, a shortcut that carries a quarter of the flow, pours of 1 and 30 hours,
and steady, daily, storm and batch flows.

| Nominal stay | Shortcut well before the limit | Across the limit | Sharp, and just before it |
|-|-|-|-|
| 12 h | 3.5 | 5 | 10 |
| 50 h | 0.2 | 1.2 | 3 |
| 200 h | 0.3 | 0.3 | 1 |

**The margin only covers an error of 2.5 points,** by default. That's what a log that stops with 20%
still inside adds to a share of 10%. A larger error, as in a small bed or a noisy log, can still give
the wrong verdict, so widen the margin there. Aim for at least 200 readings in each nominal stay, and
ten during the pour.

If each reading is the mean over its 15 minutes, a 50 h bed with no shortcut near the limit is
within 0.1 points. With daily swings in the flow and noise of 3% of the peak, it's within 4.

With doses and only the outlet's probe, the same 50 h bed is within 0.3 points with a reading at an
instant every 15 minutes and no noise, even if the pour takes five minutes.

**The mean stay leaves out the far tail,** since the fit takes noise there for late salt. It's over
the delays up to three times the nominal stay or the median delay, whichever is longer. With that
same noise and a steady flow, it's within 5% in logs of 4 to 24 nominal stays. But water that really
is slower, as from a stagnant corner, is left out too, so a bed that's mixed like a single tank reads
16% short. The bands keep the whole tail, noise and all.

## What can still give the wrong verdict
None of these gets a warning.
- **A few marks over a shortcut's peak,** as from a probe that's over its range, can be too few to be a
  gap and still hide it. That's so even if the meter shows a storm on those lines.
- **A spike at the outlet** that isn't the mark is believed, and can give a healthy bed a shortcut.
- **Salt that leaves before any enters** gets no share. If that's under 20% of it, as when a dose is
  noted late, the rest can pass a bad bed.
- **A `poured_at` that's too late** takes the first of the salt for background, and can give a healthy
  bed a shortcut.
- **A dose takes the flow of the nearest reading from the pour onward.** If the log is silent from the
  dose until a batch, but too briefly for a gap, the water looks slow, which can hide a shortcut.
- **Resting days lower the mean flow,** so a trickle before the pour may no longer count as one, and a
  dry probe's readings become the background. End the log when the feeding does.
- **Swapped probes with a dose** can give `shortcut` if the log stops before the inlet column has shown
  half of the salt. Check `seen_at_inlet`.
- **A dose that's noted too small, in a log that stops too soon,** can give a good recovery, and an early
  share that's too high.

## What's proved
These hold for every call of `reedbed_analyze`. They say that a verdict follows your thresholds, and
not that it's true of your bed, since finding the right delays is only tested. Apart from the rules on
timestamps and marks, they're about the lines that aren't left out, with a flow of 0 on each dry one.
They assume that Stet's own libraries work as they say.

**Refusals**
- Timestamps that aren't finite and increasing are always refused, even on a marked line, and the
  first bad index is named. No other log gets that refusal.
- A short array, an impossible reading or a mark of 0 is always refused. Without doses, so is an inlet
  that has no readings or shows no salt.
- An impossible dose is always refused. The first one is named, unless a timestamp, a reading or a
  setting is bad too. No other call gets that refusal.
- You're only told that no water flowed if there are two or more readings from the pour onward, and
  each has a flow of 0.
- You get no report whose recovery reaches your minimum if under a tenth of a bed volume flowed after
  the pour, and you're never told that the salt was out too soon if more did.
- The call ends, and doesn't panic. Running out of memory still aborts the program, unless you make
  the call inside `reedbed_TRY`.

**Verdicts**
- There's no verdict when the recovery is under your threshold, and that's the reason given.
- A log with a gap gets no verdict, and that's the reason given unless the recovery is out of range.
  `first_gap` has the index, in your arrays, of the reading that ends the first gap, and is absent if
  there's none. A gap is only what the table of verdicts says, so the water in a step is only known
  by the flows at its ends.
- You get a verdict, a close call or `too_gradual` just when all of these hold:
  - The recovery, the fitted recovery and the misfit are within your thresholds.
  - The log has no gap, and `outlet_lead` isn't above 0.
  - At least `min_recovery` of any doses went in before the flow stopped for good.
  - If the early share is within your threshold, it's still so as a part of the salt that really came
    out, and not only of the fit's salt.
- Unless it's `too_gradual`, it's then a close call just when the early share is inside your margin.
  Otherwise it's `shortcut` if that share is over your threshold, and `no_shortcut` if it isn't.

**Delays**
- The bands start at a delay of zero, and run upward with no gap or overlap. Each has some width, if
  the nominal stay is between 1e-50 and 1e50.
- Each band's share is between 0 and 1, and so is the early share. The early share has all of each
  band that's early, and nothing from one that's late. How it splits the band at the limit is only tested.
- Water never leaves before it enters, but only the plainest case is proved. If all of the outlet's
  salt has passed a tenth of a bed volume before any goes in, every share is 0 and there's no verdict.
  Salt goes in when the inlet leaves its background, or with doses, at the reading that's nearest to
  the first dose's start. The proof needs the other readings to be exactly at the background, so a
  noisy log is only tested. So is one in which just some of the salt leaves too soon, and if that's
  under 20%, the rest can still get a verdict.

**Figures**
- Each end's background is the median of its readings before the pour, leaving out those at which the
  flow was 0 or under a twentieth of the mean.
- The recovery is the outlet's salt over the doses' total, or without doses, over the inlet's salt. A
  probe's salt is what it read above its background, weighed by the flow.
- The mean flow is the volume that flowed after the pour over the time that it took, hours with no
  flow included. The nominal stay and the limit for early water follow from it.
- measured.stet defines these sums. The proofs don't bound their rounding.

**An inlet probe beside doses**
- The probe never changes the bands, the early share, the recovery or the fitted recovery.
- It can only change the verdict to `poor_fit`, and only if it saw at least half of the doses' total
  and `outlet_lead` is above 0. That lead isn't proved right.
- `seen_at_inlet` is the probe's salt over the doses' total. It and `inlet_background` come from the
  probe's unmarked readings, each of which stands for the same water as the outlet's on its line.
- `seen_at_inlet` is absent just when there are no doses or no inlet readings, or the marks leave too
  few. That's when they leave no background, or cut the readings with flow from the pour onward to under
  two. With doses, `inlet_background` is then 0.

**Marks**
- Two logs that differ only in which mark they use get exactly the same report. So the value of a
  marked reading never counts as salt, flow or background.
- Unless you give both doses and inlet readings, you get exactly the report of the log with 0 for each
  dry line's flow and marks, and without its other marked lines, apart from `lines_left_out` and the
  index in `first_gap`.
- `lines_left_out` counts each marked line once, unless it's dry. With doses, it ignores the inlet's marks.

Where a rule compares two calls, it's only proved if both get a report. A bad inlet reading, for
example, still gets a log refused that would be accepted without its inlet.

## What's only tested
- That the spread is the best fit, that its shares add up to 1 or are all 0, and that its delays are
  in the log's unit of time.
- That each dose enters with the right water, so that its delays count from when it went in.
- That the misfit, the fitted recovery, the outlet's lead and the mean stay are measured rightly.
- That the same bed gets the same answer whatever the background and the flow, and the accuracy above.
- Which pours are too gradual.
- That a good log is accepted and gets a verdict. The proofs would allow it to be refused.
- That swapped probes or mere noise get no verdict. If nearly all of the water takes a shortcut, the
  two curves can be too alike to tell, and swapped probes then still give `shortcut`. With doses, the
  inlet probe can only show a swap if it saw at least half of their total.
- That a mark while nothing flows gets the same answer as any ordinary number then.
- That with doses, the inlet's marks never get a log refused, or change which outlet readings are
  checked for a swap.
- That what the outlet shows before any salt has entered doesn't change the fit's delays.
- That a log with marks is refused in the same way whichever mark it uses, and that an impossible
  reading is named by its index in your arrays.
- Which of the other refusals is given, that they all come before the one for salt that was out too soon,
  that this one needs the recovery to reach your minimum, the messages, and the C callers.
