# Reviews

## 2027-01-07, at ff5959e
I called the released C library, and ran the sample caller. Two bugs turned up, and both need a dose,
an inlet probe and a mark.

The inputs below start from TICKET.md's plain log: a reading every hour from -4 to 200, a flow of 1,
a bed volume of 50 and a pour at 0. The inlet reads 5, except for 105 at hour 1. The outlet reads 7,
plus 1.8 at hours 5 to 14 and 2.05 at hours 41 to 80. "The dose" is 100, from 0.5 to 1.5.

### Bugs
**1. One marked inlet reading lets swapped probes give a healthy bed a shortcut.**
- Input: a healthy bed, whose outlet reads 7 except for 9.5 at hours 41 to 80. Its two columns are
  swapped, and the one that's passed as the inlet has 9999 at hour 1. With `report` built as in README.md:

      awk 'BEGIN { for (h = -4; h <= 200; h++)
        print h "," (h == 1 ? 9999 : h >= 41 && h <= 80 ? 9.5 : 7) "," (h == 1 ? 105 : 5) ",1" }' |
        out/report --missing=9999 50 0 100,0.5,1.5

- Right answer: no verdict. README.md says that an inlet probe that saw at least half of the dose is
  used to catch swapped probes. This one saw all of it, 40 hours and more after the "outlet" did. With
  7 in place of the mark, the log gets `poor_fit`. With that line deleted, as the ticket has it, the
  log gets `too_little_salt`.
- What it did: "the water has found a shortcut", "salt recovered: 100%", "the inlet probe saw 100% of
  the dose" and "out within 25.0 h: 100%". Nothing says that a reading was marked. A simulated healthy
  bed with light noise, swapped and marked for the hour of the pour, got "shortcut" in 93 of 100 logs.
  Unmarked, all 100 got `poor_fit`.

**2. An inlet probe that stops answering after the pour can cost a good test its verdict.**
- Input: the plain log with the dose and a mark of 9999. The inlet reads 9999 from hour 4 onward. The
  outlet has a trace of noise, reading 7.02 at hour 0 and 6.99 at hour 2.
- Right answer: "shortcut", with 18% early and 100% recovered. The log gets that with the inlet whole,
  and with no inlet at all. README.md says that the probe is only a check, and that one with too little
  to go on gets the report for one probe. None of its reasons for `poor_fit` holds, since the inlet's
  salt is all at hour 1 and the outlet's comes from hour 5 on.
- What it did: "no verdict: no spread of delays explains the outlet", with a misfit of 0.04 and an
  `outlet_lead` of 0.75, which says that the salt left before it entered. On a simulated healthy bed
  with hourly readings, noise under 1% of the peak and a 4 h pour, that happened to 10 to 13 of 100
  logs when the inlet stopped within four hours of the pour's end. All 100 pass with no inlet.

### For the owner to decide
Each follows the rules as they're written, and could still hurt a user. The first six can give a
wrong verdict.
1. **Should idle days loosen the limit on gaps?** The plain log without hours 5 to 14 has a gap. Go on
   logging to hour 500 with a flow of 0 after hour 200, as for a bed that's resting, and it gets "no
   shortcut", with 0% early and no gap. The nominal stay has become 125 h. README.md doesn't warn of this.
2. **Should a gap go by the water that passed?** In a storm of six times the usual flow, a simulated
   50 h bed with 18% early got "no shortcut" when a 4 h step, nearly half a bed volume, hid the peak.
3. **Should marks that are too few to be a gap be able to hide a shortcut?** Put the plain log's
   shortcut at hours 5 to 8, 4.5 high, and mark those four readings, as a probe that's over its range
   might. It gets "no shortcut", with 82% recovered and 4 lines left out.
4. **Should a dry probe's marks take the flow's pauses with them?** This is in NOTES.md, and a test
   shows a 25% shortcut passing. My own such bed went from 25% early to 9%, which is too close to call.
5. **Should salt that leaves before any enters stop the verdict?** The plain log with one probe, and
   its dose noted at hour 16, gets "no shortcut", though 18% of the salt was out before then. So does
   the log with two probes, if the inlet's peak is at hour 20 and the outlet's second rise at 61 to 100.
6. **Should a spike that isn't the mark be believed?** Adding 7.5 to the outlet at hours 5 and 6 of
   bug 1's healthy bed, unswapped and unmarked, gives "shortcut", with 115% recovered.
7. **Should a drifting inlet be able to overrule a dose?** The plain log with the dose, and an inlet
   that's 2 higher after hour 100, gets `poor_fit`. Such a drift is README.md's reason for weighing.
8. **Should `seen_at_inlet` be given across a long run of marks?** With the dose, and the plain inlet
   marked at hours 2 to 40, the probe is said to have seen 2,050% of it, with 0 lines left out.

### Tried, with nothing wrong
- About 1,000 beds with known delays, from a simulator of my own, each with two probes and with doses.
  They had four kinds of flow, pours of up to three stays, second pours, noise and short logs. None got
  a wrong verdict.
- 20,000 small logs with absurd numbers, doses and marks. None panicked, and four different marks gave
  the same report or refusal. Without doses or without an inlet, the verdict and the bands were those
  of deleting the marked lines by hand.
- A clock in milliseconds since 1970, a million tied doses, small steps in either background, and a
  sparse tail. Five million readings over 1,000 bed volumes took 5 to 7 s, passing the arrays included.
- The sample caller, on CRLF, semicolons, an empty log, a log cut short, a log twice over and its own output.

## 2027-01-07, at f0c7a8b
A second review of the same code, so the bugs and questions above still stand. I looked at inlet curves
with no sharp edge, at beds that are fed in short batches, and at what a C host can do to the library.
Two more bugs turned up.

### Bugs
**1. A slow, smooth inlet curve gets the wrong verdict from a perfect log.**
- Input: a 50 h bed with a steady flow, no noise and a reading every 15 minutes. The inlet rises and
  falls smoothly over 200 h, as when the salt comes through a large tank or an earlier bed. A fifth of
  the water takes 20 h, and the rest takes 45 h.

      awk 'function g(h) { return h > 0 && h < 200 ? 100 * sin(h * 3.14159265 / 200) ^ 2 : 0 }
        BEGIN { for (h = -24; h <= 400; h += 0.25)
          print h "," 5 + g(h) "," 7 + 0.2 * g(h - 20) + 0.8 * g(h - 45) ",1" }' | out/report 50 0

- Right answer: "shortcut", with 20% early, or else no verdict. Those two delays turn the inlet into
  the outlet exactly, so they're the best spread (rule 5), and an even drip of 200 h finds that 20%.
  README.md warns of errors in a small bed or a noisy log, and asks for 200 readings in each stay and
  ten in the pour. This log meets all of that, and the table's worst error for a 50 h bed is 3 points.
- What it did: "no shortcut was found", "salt recovered: 100%" and "out within 25.0 h: 6%". The chart
  has a single hump, and the misfit is 0.002, so nothing warns of it. It errs the other way too: if
  all of the water takes 30 h, so that none is early, it says "shortcut", with 15% early.
- How far it goes: the first bed reads 15% if the rise and fall takes 100 h, and 10% at 150 h. A
  simulated bed with 15% early and light noise, fed by a healthy bed four times its size, got "no
  shortcut" in 85 of 100 logs. Fed by one up to three times its size, it never did.

**2. With a dose, an inlet probe that's marked between batches can get a good log refused.**
- Input: a bed of 12 with a mean flow of 1, fed for three minutes every two hours, and logged every
  minute for 14 days. The inlet probe writes 9999 while it's dry. The outlet and the flow have no marks.

      awk 'BEGIN { for (m = -240; m < 14 * 1440; m++) {
        batch = int((m + 240) / 120) - 2; wet = (m + 240) % 120 < 3
        outlet = 7 + (batch == 1 ? 9 : batch >= 5 && batch <= 8 ? 10.25 : 0)
        print m / 60 "," (!wet ? 9999 : m == 1 ? 155 : 5) "," outlet "," 40 * wet } }' |
        out/report --missing=9999 12 0 100,0.01,0.02

- Right answer: "shortcut", with 18% early and 100% recovered. The log gets that with no inlet column,
  with 0 in place of the marks, or cut to 12 days. README.md says that with doses, a mark in the inlet
  alone doesn't cost the line. NOTES.md's limit is 1,000 bed volumes, and only 28 flowed.
- What it did: refused the log with "over 1000 bed volumes flowed: are the units the same?".

### For the owner to decide
Each follows the rules as they're written, and gave a wrong verdict. "The healthy bed" is the plain log
with an outlet of 7, except for 9.5 at hours 41 to 80.
1. **Should a dose take the flow of a reading that's hours later?** In a 50 h bed that's fed for three
   minutes every two hours, I tipped a dose in 90 minutes before a batch, and got 18% early. With no
   readings for those 90 minutes, which is no gap, it gets "no shortcut", 0% early and a mean stay of
   110 h. The reading a minute before the dose had a flow of 0.
2. **Should resting days be able to turn a trickle into background?** Take a healthy 50 h bed that's fed
   one hour in four. Before the pour, its dry probes read 0 and its meter 0.04 between batches. Logged
   for 200 h, it passes. With 100 h more at a flow of 0, it gets "shortcut", with 100% early.
3. **Should a bed volume that's far too large get a verdict?** The healthy bed with its volume in liters,
   as 50000, gets "shortcut", with 100% early, though just 0.004 bed volumes flowed. NOTES.md says that
   liters mixed with cubic meters are caught, but that's only so the other way round.
4. **Should salt at the inlet before `poured_at` stop the verdict?** A healthy 50 h bed with two probes
   and a drip of 200 h, whose pour is noted 24 h late, gets "shortcut", with 26% early and 114% recovered.
   README.md only warns of a wrong time for doses.
5. **Should a dose let swapped probes pass in a short log?** The healthy bed with the dose, swapped and
   stopped at hour 55, gets "shortcut", with 100% early and 36% seen at the inlet. With no dose, or
   unswapped, it gets no verdict. README.md names this gap.
6. **Should a wrong amount and a short log be able to cancel out?** A bed with 7% early, whose dose of
   100 is noted as 60 and whose log stops at hour 59, gets "shortcut", with 14% early and 83% recovered.
   README.md names this gap too.

### Tried, with nothing wrong
- 3,600 beds with known delays, with drips of up to 20 stays, drips that last until the log ends, up
  to ten doses at even steps, inlets that come through a tank or a bed, and pipes straight across.
  Leaving aside beds with 8 to 12% early, just one got a wrong verdict, and that was bug 1.
- Daily swings of up to two thirds of the peak in a healthy bed's outlet, probes that are dry in a
  trickle after the pour, and a bypass that's read only every five hours. None got a wrong verdict.
- Smooth, fading and daily inlet curves over nearly 1,000 bed volumes. Each fit settled within 4 s.
- From C: eight threads at once on small stacks, running out of memory inside `reedbed_TRY` at about
  300 limits, another rounding mode, flush to zero and floating-point traps. Every answer was the
  same, and valgrind found no leak.
- The sample caller, on odd marks, UTF-16, decimal commas and lines that end in a bare CR.
