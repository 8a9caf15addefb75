# Notes

## Open questions
- **Should the flow on a line that's left out count toward a gap?** If a probe writes the mark through a
  short storm, the meter shows that too much water passed, as in rule 18. But the ticket goes by the
  flows at a step's two ends, and leaves such lines out whole. I follow that, so it can be no gap.
- **Which mean tells a dry line's trickle?** The ticket says "the mean over the lines whose flow is
  possible and unmarked". I take it as every other mean flow here is taken: by time, from the pour onward.

## Rules that must always hold
1. No delay gets a negative share.
2. Water never leaves before it enters.
3. I get no verdict on shortcuts when too little salt was recovered.
4. Timestamps that fail to increase are refused, and I'm told the first bad index.
5. The spread of delays is the one that best turns my inlet curve into my outlet curve.
6. The same bed gets the same answer, whatever the background and however the flow changed.
7. No log, however bad, crashes or hangs my C program.
8. I get no verdict from a log with a gap, and I'm told where the first one ends.
9. I get no verdict on an early share that's inside my margin.
10. What a probe shows during a trickle never changes the background.
11. I get no verdict when too little of the weighed salt came out, whatever the inlet probe shows.
12. With doses, what the inlet probe shows never changes a share or the recovery.
13. No salt leaves before its dose goes in.
14. A marked reading never counts as salt, flow or background.
15. My answer is the same whichever mark my logger uses.
16. With doses, the inlet's marks never change which outlet readings are checked for a swap.
17. A probe that writes the mark whenever nothing flows gets me the same answer as one that writes an
    ordinary number then.
18. I get no verdict when too much water passed between two readings before the tail, however long the
    bed rests afterward.

## Other rules
- Shares are of the salt that came out, as the fit has it. So if a log stops with 20% still inside,
  the early share is a quarter too high. Missing salt isn't counted as early.
- One flow serves both ends, and the bed is taken to hold a steady volume. That's only roughly so in
  a bed that drains between batches.
- The recovery and the fitted recovery are parts of the doses' total, or with no doses, of the salt
  that the inlet probe saw.
- The margin doesn't apply to the early share of the measured salt, which is held to the threshold
  itself. So a bed that's reported at 7% passes even if that's 8% of the measured salt.
- Reported times are at the mean flow over the readings after the pour, hours with no flow included.
- Each end's background is the median of its readings before the pour. With none, the log is refused.
- A reading with no flow adds no salt, since the probe may be dry. Such a reading is left out of both
  backgrounds, and so is one in a trickle, whose flow is under a twentieth of the mean.
- A reading stands for the time halfway to each neighbor, however far off that is. The first one after
  the pour reaches no further back than forward.
- A long step is a gap whatever the flows at its ends, even if both are 0.
- The water in the step across the pour is its time after the pour, at the mean of the flows at its
  two ends, though one of those is from before the pour.
- A log whose outlet shows no salt can have a gap, since that may be where all of the salt went.
- A reading that isn't finite, or a negative flow, is refused by column and index, unless its line is
  left out. A negative concentration is accepted. Bad timestamps are named ahead of any other fault.
- A log with under two readings from the pour onward is refused. A missing background is named first.
  Such a log has no mean flow to tell a trickle by, so there any flow above 0 counts as a background.
- With no doses, a log whose inlet shows no salt is refused. One whose outlet shows none gets a report
  with no verdict.
- A report with no verdict still has its figures, for finding what went wrong. The sample caller
  prints only the recovery, how many lines were left out if any were, what the inlet probe saw of any
  doses and where any gap ends, in that order, except that a close call gets its figures and chart.
- The sample caller takes its first line for headings, unless that starts with two numbers.
- An inlet curve is too gradual unless it has an edge, as README.md says. That goes by the bed's volume,
  whatever `early_fraction` is. With doses it's their curve, and the inlet probe plays no part.
- Delays are resolved to a fiftieth of the nominal stay, and past that stay to about 4% of the delay.
  Neighboring shares are lightly smoothed.
- A band across the mean stay's limit counts in proportion. If half of the water is out before a pause,
  the median delay is the start of that pause.
- Delays are only fitted up to the longest at which half of the salt would be out by the log's end.
- A log is refused if over 1,000 bed volumes flowed after the pour. That bounds the fit's memory,
  and catches a flow in liters with a bed in cubic meters.
- The other way round, a log is refused if its recovery reaches the minimum though under a tenth of a
  bed volume flowed after the pour. That includes the time before the first reading, at that reading's
  flow. Every other refusal comes first, and like any refusal, this one names no gap.

### With doses
- The inlet curve is the doses added together. Each goes in evenly over its time, or all at once.
- The flow at a moment is that of the nearest reading from the pour onward. Halfway between two, it's
  the later one's.
- Water that flows between a dose and the time that the first reading stands for counts toward the
  delays and the 1,000 bed volumes. It adds nothing to the mean flow or to the outlet's salt.
- Salt that's poured while nothing flows enters all at once with the next water. If none comes, it
  stays in the total and is left out of the fit. If that's all of it, every share is 0.
- If the part of the doses that entered is under `min_recovery`, there's no verdict, whatever the outlet
  shows. The recovery is still the outlet's salt over the whole total. Unless another reason comes
  first, it's "no spread of delays explains the outlet".
- The inlet readings may be empty. Any that are given are checked as without doses, so a total that
  overflows is refused, but they needn't show salt. What the probe saw can be below 0.
- If the probe saw at least half of the total, the outlet's lead is the greater of its two leads.
- The first impossible dose is refused by its index, after bad timestamps, readings and settings, and
  ahead of every other refusal.
- The sample caller says "expected four numbers" of a first reading that has neither three nor four.

### With a mark for missing readings
- A line with a marked probe is dry if its flow is 0 or a trickle. Here that's under a twentieth of the
  mean flow after the pour, by the lines whose flow is possible and unmarked. With no such mean, it's just 0.
- A dry line counts as one with a flow of 0, so an impossible reading from its other probe is refused.
  With doses, only the outlet's mark makes a line dry (rule 12).
- Any other line whose inlet, outlet or flow reading is the mark is left out, and counted once. The log
  is judged as if it had never been written, except that its timestamp has to increase.
- A reading is the mark if it's exactly equal to it, or if both are NaN. A timestamp never is.
- A mark of 0 or -0 is a setting that's out of range. Any other will do, even an infinite one.
- An index in a refusal or in `first_gap` is into the caller's arrays, so it counts the lines left out.
- Lines that are left out can make a gap, and a dose has to end by the last line that's kept.
- A line that's left out takes its flow with it, even if only a probe was marked. So the reported mean
  flow, and with it the trickle that's no background, is that of the lines that are kept.
- With doses, a mark in the inlet alone costs just that reading, and never gets a log refused. If the
  marks leave that probe no background, or under two readings with flow from the pour onward, the
  report is the one for a log with no inlet readings.
