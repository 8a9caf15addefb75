# Reed bed travel times
A library for C that finds how long water stays in a treatment bed, and whether it takes a shortcut.
Pour in salt, log its concentration at both ends along with the flow, and pass the arrays.

It removes each end's background, lays the curves out by the volume that has flowed so that a
changing flow doesn't matter, and finds by nonnegative least squares the spread of delays that best
turns the inlet curve into the outlet curve. You get that spread, the share that's out early, and a
verdict.

## Try it
    stet release reedbed.stet --lib c -o out
    cc -O2 -iquote out hosts/c/report.c out/libreedbed.a -o out/report
    out/report 60 0 < examples/shortcut.csv

That's a simulated bed holding 60 m³, with salt poured at hour 0. It prints this, and then a chart:

    the water has found a shortcut
    salt recovered: 101%
    out within 23.4 h: 22%
    mean stay: 47.5 h, against a nominal 46.8 h

## Call it
```c
#include <stdio.h>
#include "reedbed.h"

int main(void) {
  double hour[]   = {-1, 0, 1, 2, 3, 4, 5, 6, 7};
  double inlet[]  = { 5, 5, 15, 5, 5, 5, 5, 5, 5};
  double outlet[] = { 7, 7, 7, 10, 7, 7, 14, 7, 7};
  double flow[]   = { 2, 2, 2, 2, 2, 2, 2, 2, 2};
  reedbed_Readings log = {.time = {hour, 9}, .inlet = {inlet, 9}, .outlet = {outlet, 9}, .flow = {flow, 9}};
  reedbed_Settings settings = {.bed_volume = 8, .poured_at = 0, .thresholds = reedbed_default_thresholds()};

  reedbed_ReportOrProblem result = reedbed_analyze(&log, &settings);
  if (result.kind == reedbed_ReportOrProblem_failed) {
    reedbed_Text why = reedbed_problem_text(&result.failed);
    fprintf(stderr, "%.*s\n", (int)why.size, why.data);
    reedbed_drop_Text(&why);
    return 1;
  }

  switch (result.ok.verdict) {
    case reedbed_Verdict_shortcut: printf("shortcut: %.0f%% early\n", 100 * result.ok.early_share); break;
    case reedbed_Verdict_no_shortcut: puts("no shortcut"); break;
    default: puts("no verdict");
  }
  reedbed_drop_Report(&result.ok);
}
```
This prints `shortcut: 30% early`. reedbed.h describes every field and every refusal.

- **Start logging before the pour.** Those readings give the background, which is taken to be steady.
- **Log often enough to trace each peak.** The times needn't be even.
- **Use any units,** as long as the flow is in `bed_volume`'s unit for each unit of time.
  `bed_volume` is the water that the bed should hold, without its gravel.

| Verdict | When, with the default thresholds |
|-|-|
| `too_little_salt` (no verdict) | Under 80% of the salt came out |
| `too_much_salt` (no verdict) | Over 120% came out |
| `poor_fit` (no verdict) | The fit misses over half of the outlet curve, or its own salt is outside 80 to 120% |
| `shortcut` | Over 10% of the recovered salt was out before half a bed volume had flowed |
| `no_shortcut` | Otherwise |

The sample takes a few milliseconds. Five million readings over 1,000 bed volumes, the most flow
that's accepted, take about 4 seconds and 200 MB.

## What's proved
For every call of `reedbed_analyze`:
- No delay in a report is negative, and none has a negative share.
- Timestamps that aren't finite and increasing are always refused, with the first bad index named.
  No other log gets that refusal.
- There's no verdict when the reported recovery is under your threshold. Measuring the recovery is
  only tested.
- A verdict agrees with the reported early share and your threshold for it.
- The call ends, and doesn't panic. Running out of memory still aborts the program, unless you make
  the call inside `reedbed_TRY`.

The fit's model of the outlet is a sum of delayed copies of the inlet. Each copy is proved to have no
salt until the inlet has had some. Laying the readings out as curves is only tested.

## What's only tested
- That the spread is the best fit, and that its shares add up to 1, or are all 0 if no salt was found.
- That a good log is accepted and gets a verdict, and that swapped probes or mere noise get none.
- Removing the background and allowing for the flow. On simulated beds with steady, daily, storm and
  batch flows, the early share is within 0.1 points of the truth. With daily swings and noise of 3%
  of the peak, it's within 4. No log from a real bed has been tried.
- The other refusals, and the C callers.
