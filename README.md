# Reed bed travel times
This library for C finds how long water stays in a treatment bed, and whether it takes a shortcut.
You pour in salt, log its concentration at both ends along with the flow, and pass the arrays. If you
weigh the salt and note when it goes in, you only need a probe at the outlet.

The library removes each end's background, allows for changing flow, and finds by nonnegative least
squares the spread of delays that best turns the inlet curve into the outlet curve. You get that
spread, the share of the water that's out early, and a verdict.

## Try it
These commands build the library and its sample caller, and give it a log of hour, inlet, outlet and
flow. The log is from a simulated bed that holds 60 m³, with salt poured at hour 0.

    stet release reedbed.stet --lib c -o out
    cc -O2 -iquote out hosts/c/report.c out/libreedbed.a -o out/report
    out/report 60 0 < examples/shortcut.csv

The caller prints this, and then a chart:

    the water has found a shortcut
    salt recovered: 101%
    out within 23.4 h: 22%
    mean stay: 47.2 h, against a nominal 46.8 h

## Read the verdict
The *nominal stay* is the time that one bed volume takes to flow. The *early share* is the part of the
fit's salt that was out before half a bed volume had flowed. This table has the default thresholds.

| Verdict | What it means |
|-|-|
| `shortcut` | The early share is over 12.5%. |
| `no_shortcut` | The early share is 7.5% or less. |
| `too_close` | The early share is in between, within a quarter (`margin`) of the 10% threshold. There's no verdict, but the figures are sound. |

If the test can't be trusted, you get the first of these reasons that applies instead.

| Reason for no verdict | What it means |
|-|-|
| `too_little_salt` | Under 80% of the salt came out. That's of the weighed doses, or else of what the inlet probe saw. |
| `too_much_salt` | Over 120% came out. |
| `gap_in_log` | Two neighboring readings are over a tenth of the nominal stay apart, or over a tenth of a bed volume flowed between them at the mean of their two flows. `max_gap` sets both tenths. Only time after the pour counts, and only while the readings before those two hold under nine tenths of the outlet's salt. |
| `poor_fit` | The outlet's salt is ahead of the inlet's, as with swapped probes, or under 80% of the doses went in before the flow stopped for good. You also get this if the fit misses over half of the outlet curve, if its own salt is outside 80 to 120%, or if the early share is only 10% or less because the fit has more salt than came out. |
| `too_gradual` | The inlet curve never rises or falls by a third of its height within a tenth of a bed volume. |

## Test your own bed
1. **Start logging before the pour.** Those readings give the background, which is taken to be steady.
2. **Start or stop the salt sharply,** as a bucket or an even drip does. A smooth rise and fall, as from
   a large tank or an earlier bed, is too gradual if it takes over about one and a quarter nominal stays.
3. **Log often, until the salt is out.** Aim for at least 200 readings in each nominal stay, and ten
   during the pour. The times have to increase, but they needn't be even.
4. **Pass a flow of exactly 0 whenever a probe may be dry.** A *trickle*, which is under a twentieth of
   the mean flow, is left out of the background too.
5. **Use any units,** as long as the flow is in the bed volume's unit for each unit of time. That volume
   is the water that the bed should hold, without its gravel.

Read [Limits](#limits) before you act on a verdict.

## Call it from C
```c
#include <stdio.h>
#include "reedbed.h"

int main(void) {
  double hour[]   = {-1, 0,  1, 2, 3,  4, 5, 6, 7, 8, 9, 10, 11, 12, 13, 14, 15};
  double inlet[]  = { 5, 5, 15, 5, 5,  5, 5, 5, 5, 5, 5,  5,  5,  5,  5,  5,  5};
  double outlet[] = { 7, 7,  7, 7, 7, 10, 7, 7, 7, 7, 7,  7,  7, 14,  7,  7,  7};
  double flow[]   = { 2, 2,  2, 2, 2,  2, 2, 2, 2, 2, 2,  2,  2,  2,  2,  2,  2};
  reedbed_Readings log = {.time = {hour, 17}, .inlet = {inlet, 17}, .outlet = {outlet, 17}, .flow = {flow, 17}};
  reedbed_Settings settings = {.bed_volume = 24, .poured_at = 0, .thresholds = reedbed_default_thresholds()};

  reedbed_ReportOrProblem result = reedbed_analyze(&log, &settings);
  if (result.kind == reedbed_ReportOrProblem_failed) {
    reedbed_Text why = reedbed_problem_text(&result.failed);
    fprintf(stderr, "%.*s\n", (int)why.size, why.data);
    reedbed_drop_Text(&why);
    return 1;
  }

  switch (result.ok.verdict) {
    case reedbed_Verdict_shortcut: printf("shortcut: %.0f%% early\n", 100 * result.ok.early_share); break;
    case reedbed_Verdict_no_shortcut: puts("no shortcut"); break;
    default: puts("no verdict");
  }
  reedbed_drop_Report(&result.ok);
}
```
This prints `shortcut: 30% early`. The header, reedbed.h, describes every field and every refusal.

## Weigh the salt
Raw sewage swings the inlet's background, and a probe there misses a bucket that's tipped in between
two readings. So give the doses that you poured, and they're believed in its place. This is the first
test again with one probe, and a dose of 10,000 that went in from hour 0 to hour 4:

    cut -d, -f1,3,4 examples/shortcut.csv | out/report 60 0 10000,0,4

The caller prints this, and then a chart:

    the water has found a shortcut
    salt recovered: 100%
    out within 23.4 h: 22%
    mean stay: 48.1 h, against a nominal 46.8 h

In the C example, leave out `.inlet`, and add this before the call:

    reedbed_Dose doses[] = {{.amount = 20, .start = 0.5, .end = 1.5}};
    settings.doses = (reedbed_DoseSlice){doses, 1};

- **An amount is a concentration times a volume.** With mg/L and m³ that's grams, so 10 kg of salt is
  10000. If the probe reads conductivity, multiply the grams by what 1 mg/L of your salt adds to its reading.
- **A dose goes in evenly from its start to its end,** or all at once if they're the same. Both are on
  the log's clock, from the pour to the last reading. Doses may overlap, and come in any order.
- **Salt that's poured while nothing flows enters with the next water.** If none comes, it isn't recovered.
- **An inlet probe is then only a check.** `seen_at_inlet` is the part of the doses that it saw, and if
  that's far from 1, suspect the amount or the probe. If it saw at least half, it also catches swapped probes.

## Leave out missing readings
If your logger writes a *mark* such as 9999 or NaN when an instrument fails to answer, name it. The
sample caller takes `--missing=9999` or `--missing=nan` as its first argument. A C caller
names the mark before the call:

    settings.missing_mark = (reedbed_F64OrNone){.is_some = true, .value = 9999};

- **A line with the mark in its inlet, outlet or flow is left out,** as if it had never been written, and
  `lines_left_out` counts it. A run of such lines can be a gap.
- **A line is dry if a probe has the mark while the flow is 0 or a trickle.** It's kept with a flow of 0.
- **With doses, a mark in the inlet alone costs just that reading.** If that probe has too little left to
  go on, you get the report for one probe.

## Limits
No log from a real bed has been tried. The figures here come from simulated beds.

### What can still give the wrong verdict
None of these gets a warning.

**The readings**
- A shortcut is missed if its whole peak falls in a step that's too short to be a gap. So is a storm or
  a batch that neither end of a step shows, and so is salt that passed in a long step after nine tenths
  of the salt that was logged.
- A spike at the outlet that isn't the mark is believed, and can give a healthy bed a shortcut.
- A dry probe's number is believed at any flow above a trickle, and after the pour at any flow above 0.
- Resting days lower the mean flow, so a trickle before the pour may no longer count as one, and a dry
  probe's readings become the background. End the log when the feeding does.
- Up to 20% of the salt may be missing, and none of that is counted as early.
- Salt that leaves before any enters gets no share. If that's under 20% of it, the rest can pass a bad bed.
- Swapped probes still give `shortcut` if nearly all of the water takes one, since the curves are too alike.

**The pour and the units**
- A `poured_at` that's too late takes the first of the salt for background, and can give a healthy bed
  a shortcut.
- One sharp edge is enough for a verdict. So a stray spike at the inlet, a late burst or noise of 5% of
  its peak can let a gradual pour through. A pour that's nearly too gradual can be 2.5 points off, or
  more if water comes out near the limit for early water.
- A log is refused if over 1,000 bed volumes flowed after the pour, or if enough salt for a verdict was
  out though under a tenth of one did. That catches liters mixed with cubic meters in a log of 1 to 100
  stays, but it misses a smaller slip.

**Doses**
- A wrong time shifts every delay. A dose that's noted too early makes the water look slow, which can
  hide a shortcut. One that's noted too late makes it look fast, and salt that was out by then gets no
  share, which can hide one too.
- A wrong amount changes the recovery, and one that's too low can hide missing salt. In a log that stops
  too soon, that gives a good recovery and an early share that's too high. With several doses, one wrong
  amount changes the shares too.
- A dose takes the flow of the nearest reading from the pour onward. If the log is silent from the dose
  until a batch, but too briefly for a gap, the water looks slow, which can hide a shortcut.
- Swapped probes can give `shortcut` if the log stops before the inlet column has shown half of the
  salt. Check `seen_at_inlet`.

**Marks**
- A few marks over a shortcut's peak, as from a probe that's over its range, can be too few to be a gap
  and still hide it. That's so even if the meter shows a storm on those lines.
- If the meter reads more than a trickle between batches, a dry probe's marked lines are left out with
  their flow, which can hide a shortcut. Resting days make that likelier. Check `mean_flow` and
  `lines_left_out`.

### Accuracy
**The default margin only covers an error of 2.5 points.** That's what a log that stops with 20% still
inside adds to a share of 10%. A larger error, as in a small bed or a noisy log, can give the wrong
verdict, so widen the margin there.

A probe that reads at an instant can't tell when between two readings the pour began or ended, so every
delay may be off by half of that step. The table has the early share's worst error in points, with a
reading every 15 minutes and no noise. The shortcut carries a quarter of the flow, the pour takes 1 or
30 hours, and the flow is steady, daily, stormy or in batches.

| Nominal stay | Shortcut well before the limit | Across the limit | Sharp, and just before it |
|-|-|-|-|
| 12 h | 3.5 | 5 | 10 |
| 50 h | 0.2 | 1.2 | 3 |
| 200 h | 0.3 | 0.3 | 1 |

With no shortcut near the limit, the 50 h bed is within 0.3 points with doses and one probe, even if the
pour takes five minutes. If each reading is the mean over its 15 minutes, it's within 0.1 points, or
within 4 with daily swings in the flow and noise of 3% of the peak.

**The mean stay leaves out the far tail,** since the fit takes noise there for late salt. It's over the
delays up to three times the nominal stay or the median delay, whichever is longer, though the bands keep
them all. With that same noise and a steady flow, it's within 5% in logs of 4 to 24 nominal stays. But
water that really is slower is left out too, so a bed that's mixed like a single tank reads 16% short.

### Time and memory
The sample takes a few milliseconds. Five million readings over 1,000 bed volumes take about 3 seconds
and 130 MB. A million doses take that to about 400 MB, and so do marks.

## What's proved
These hold for every call of `reedbed_analyze`, if Stet's own libraries work as they say. They show that
a verdict follows your thresholds, and not that it's true of your bed. Apart from the rules on timestamps
and marks, they're about the lines that are kept.

- **The call ends, and doesn't panic.** Running out of memory still aborts your program, unless you make
  the call inside `reedbed_TRY`.
- **Bad input is refused.** That covers timestamps that aren't finite and increasing, a short array, an
  impossible reading or dose, a mark of 0, and without doses, an inlet that shows no salt. The first bad
  timestamp is named, and so is the first bad dose if the timestamps, readings and settings are sound.
- **Some refusals are never given wrongly.** Those are the ones for a timestamp, a dose and a lack of flow.
- **No report's recovery reaches your minimum if under a tenth of a bed volume flowed after the pour.** A
  log with more flow than that is never told that its salt was out too soon.
- **The verdict follows the tables above,** by your thresholds and the figures in the report, except
  that which pours are too gradual is only tested. So there's never a verdict when too little salt was
  recovered or the log has a gap. `first_gap` is the index in your arrays where the first gap ends.
- **No share is negative or over 1.** The bands of delay run upward from zero with no gap or overlap, and
  each has some width if the nominal stay is between 1e-50 and 1e50. The early share has all of each band
  that's early, and nothing from one that's late.
- **Water never leaves before it enters, in the plainest case.** If all of the outlet's salt has passed a
  tenth of a bed volume before any goes in, every share is 0 and there's no verdict. A dose counts from the
  reading that's nearest to its start. The proof needs the other readings to be exactly at the background.
- **The basic figures are the log's own.** Each background is the median of that probe's readings before
  the pour, while more than a trickle flowed. The recovery is the salt out over the salt in, and the mean
  flow is the volume after the pour over its time. measured.stet defines these sums, but their rounding
  isn't bounded.
- **With doses, the inlet probe never changes a share or the recovery.** It can only change the verdict
  to `poor_fit`, and only if it saw at least half of the salt and `outlet_lead` is above 0.
  `seen_at_inlet` comes from its unmarked readings, and is only absent if it has too few.
- **A mark's value never counts.** Two logs that differ only in their mark get the same report. Unless
  you give both doses and inlet readings, a log gets the figures that it would with its dry lines at a
  flow of 0 and its other marked lines deleted. Each line that's left out is counted once.

Where a rule compares two calls, it's only proved if both get a report.

## What's only tested
- The spread is the best fit, its shares add up to 1 or are all 0, and its delays are in the log's unit.
  The band at the limit for early water is split in proportion.
- The same bed gets the same answer whatever the background and the flow, with the accuracy given above.
- A good log is accepted and gets a verdict. The proofs would allow it to be refused.
- Each dose enters with the right water, so its delays count from when it went in.
- The misfit, the fitted recovery, the outlet's lead and the mean stay are measured rightly, and the right
  pours are called too gradual.
- Swapped probes and mere noise get no verdict, within the limits above. What the outlet shows before any
  salt has entered changes no delay, even in a noisy log.
- A mark while nothing flows gets the same answer as any ordinary number then. With doses, the inlet's
  marks never get a log refused, or change which outlet readings are checked for a swap.
- The other refusals come in the right order and name the right index, whichever mark a log uses. The one
  for salt that was out too soon needs the recovery to reach your minimum.
- The messages and the C callers are right.
