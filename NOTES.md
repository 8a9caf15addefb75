# Notes

## Rules that must always hold
1. No delay gets a negative share.
2. Water never leaves before it enters, and no salt leaves before its dose goes in.
3. I get no verdict on shortcuts when too little salt was recovered. With doses, that's of the weighed
   salt, whatever the inlet probe shows.
4. Timestamps that fail to increase are refused, and I'm told the first bad index.
5. The spread of delays is the one that best turns my inlet curve into my outlet curve.
6. The same bed gets the same answer, whatever the background and however the flow changed.
7. No log, however bad, crashes or hangs my C program.
8. I get no verdict from a log with a gap, and I'm told where the first one ends. A step before the tail
   is a gap if too much time or water passed in it, and resting the bed afterward never excuses the
   water. A step's water goes by the flows at its two ends, and a line that's left out adds nothing to it.
9. I get no verdict on an early share that's inside my margin.
10. What a probe shows during a trickle never changes the background.
11. With doses, what the inlet probe shows never changes a share or the recovery, and its marks never
    change which outlet readings are checked for a swap.
12. A marked reading never counts as salt, flow or background, so my answer is the same whichever mark
    my logger uses.
13. A probe that writes the mark whenever nothing flows gets me the same answer as one that writes an
    ordinary number then.

## Other rules
These are the ones that neither SPEC.md nor README.md gives.

### Readings and gaps
- One flow serves both ends, and the bed is taken to hold a steady volume. That's only roughly so in
  a bed that drains between batches.
- A reading stands for the time halfway to each neighbor, however far off that is. The first one after
  the pour reaches no further back than forward.
- A long step is a gap whatever the flows at its ends, even if both are 0.
- The water in the step across the pour is its time after the pour, at the mean of the flows at its
  two ends, though one of those is from before the pour.
- A log whose outlet shows no salt can have a gap, since that may be where all of the salt went.

### Refusals
- A reading that isn't finite, or a negative flow, is refused by column and index, unless its line is
  left out. A negative concentration is accepted.
- Bad timestamps are named first, then bad readings, bad settings and the first impossible dose. Salt
  that was out too soon is named last. No refusal names a gap.
- A log is refused if it has no background, or under two readings from the pour onward. The background
  is named first. So short a log has no mean flow to tell a trickle by, so any flow above 0 counts there.
- A log whose outlet shows no salt isn't refused. It gets a report with no verdict.
- The tenth of a bed volume that has to flow includes the time before the first reading, at that
  reading's flow.

### The report
- Reported times are at the mean flow over the readings after the pour, hours with no flow included.
- The fitted recovery is a part of the same salt as the recovery.
- The margin doesn't apply to the early share of the measured salt, which is held to the threshold
  itself. So a bed that's reported at 7% passes even if that's 8% of the measured salt.
- Whether a pour is too gradual goes by the bed's volume, whatever `early_fraction` is. The curve's height
  is its mean rise, weighed by its salt, and a fall in the log's last bed volume is no edge. With doses
  it's asked of their curve, and the inlet probe plays no part.
- Delays are resolved to a fiftieth of the nominal stay, and past that stay to about 4% of the delay.
  Neighboring shares are lightly smoothed.
- Delays are only fitted up to the longest at which half of the salt would be out by the log's end.
- A band across the mean stay's limit counts in proportion. If half of the water is out before a pause,
  the median delay is the start of that pause.
- A report with no verdict still has its figures, for finding what went wrong.

### With doses
- The inlet curve is the doses added together, so scaling all of their amounts alike changes no share.
- A moment that's halfway between two readings has the later one's flow.
- Water that flows between a dose and the time that the first reading stands for counts toward the
  delays and the 1,000 bed volumes. It adds nothing to the mean flow or to the outlet's salt.
- Salt that no water follows stays in the total, and is left out of the fit. If that's all of it, every
  share is 0.
- Any inlet readings are checked as without doses, so a total that overflows is refused, but they needn't
  show salt. What the probe saw can be below 0.
- If the probe saw at least half of the total, the outlet's lead is the greater of its two leads.
- The probe has too little to go on if its marks leave it no background, or cut its readings with flow
  from the pour onward to under two. `inlet_background` is then 0, as it is with no inlet readings.

### With a mark for missing readings
- Any mark but 0 or -0 will do, even an infinite one. A reading is the mark if it's exactly equal to it,
  or if both are NaN. A timestamp never is, and has to increase even on a line that's left out.
- An index in a refusal is into the caller's arrays, so it counts the lines that are left out.
- The mean that tells a dry line's trickle is by time, from the pour onward, over the lines whose flow is
  possible and unmarked. With no such mean, only a flow of 0 is dry.
- A dry line isn't left out, so an impossible reading from its other probe is refused. With doses, only
  the outlet's mark makes a line dry (rule 11).
- A dose has to end by the last line that's kept.
- The reported mean flow, and with it the trickle that's no background, is that of the lines that are kept.

### The sample caller
- It takes its first line for headings, unless that starts with two numbers. It skips a blank line, which
  still counts in the line numbers.
- With doses, the first reading settles whether the log has three columns or four. If it has neither, the
  caller says "expected four numbers".
- With no verdict, it prints only the recovery, how many lines were left out if any were, what the inlet
  probe saw of any doses and where any gap ends, in that order. A close call gets its figures and chart too.
