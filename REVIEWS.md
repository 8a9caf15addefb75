# Reviews

## 2027-01-07, at ff5959e
I called the released C library, and ran the sample caller. Two bugs turned up, and both need a dose,
an inlet probe and a mark.

The inputs below start from TICKET.md's plain log: a reading every hour from -4 to 200, a flow of 1,
a bed volume of 50 and a pour at 0. The inlet reads 5, except for 105 at hour 1. The outlet reads 7,
plus 1.8 at hours 5 to 14 and 2.05 at hours 41 to 80. "The dose" is 100, from 0.5 to 1.5.

### Bugs
**1. One marked inlet reading lets swapped probes give a healthy bed a shortcut.**
- Input: a healthy bed, whose outlet reads 7 except for 9.5 at hours 41 to 80. Its two columns are
  swapped, and the one that's passed as the inlet has 9999 at hour 1. With `report` built as in README.md:

      awk 'BEGIN { for (h = -4; h <= 200; h++)
        print h "," (h == 1 ? 9999 : h >= 41 && h <= 80 ? 9.5 : 7) "," (h == 1 ? 105 : 5) ",1" }' |
        out/report --missing=9999 50 0 100,0.5,1.5

- Right answer: no verdict. README.md says that an inlet probe that saw at least half of the dose is
  used to catch swapped probes. This one saw all of it, 40 hours and more after the "outlet" did. With
  7 in place of the mark, the log gets `poor_fit`. With that line deleted, as the ticket has it, the
  log gets `too_little_salt`.
- What it did: "the water has found a shortcut", "salt recovered: 100%", "the inlet probe saw 100% of
  the dose" and "out within 25.0 h: 100%". Nothing says that a reading was marked. A simulated healthy
  bed with light noise, swapped and marked for the hour of the pour, got "shortcut" in 93 of 100 logs.
  Unmarked, all 100 got `poor_fit`.

**2. An inlet probe that stops answering after the pour can cost a good test its verdict.**
- Input: the plain log with the dose and a mark of 9999. The inlet reads 9999 from hour 4 onward. The
  outlet has a trace of noise, reading 7.02 at hour 0 and 6.99 at hour 2.
- Right answer: "shortcut", with 18% early and 100% recovered. The log gets that with the inlet whole,
  and with no inlet at all. README.md says that the probe is only a check, and that one with too little
  to go on gets the report for one probe. None of its reasons for `poor_fit` holds, since the inlet's
  salt is all at hour 1 and the outlet's comes from hour 5 on.
- What it did: "no verdict: no spread of delays explains the outlet", with a misfit of 0.04 and an
  `outlet_lead` of 0.75, which says that the salt left before it entered. On a simulated healthy bed
  with hourly readings, noise under 1% of the peak and a 4 h pour, that happened to 10 to 13 of 100
  logs when the inlet stopped within four hours of the pour's end. All 100 pass with no inlet.

### For the owner to decide
Each follows the rules as they're written, and could still hurt a user. The first six can give a
wrong verdict.
1. **Should idle days loosen the limit on gaps?** The plain log without hours 5 to 14 has a gap. Go on
   logging to hour 500 with a flow of 0 after hour 200, as for a bed that's resting, and it gets "no
   shortcut", with 0% early and no gap. The nominal stay has become 125 h. README.md doesn't warn of this.
2. **Should a gap go by the water that passed?** In a storm of six times the usual flow, a simulated
   50 h bed with 18% early got "no shortcut" when a 4 h step, nearly half a bed volume, hid the peak.
3. **Should marks that are too few to be a gap be able to hide a shortcut?** Put the plain log's
   shortcut at hours 5 to 8, 4.5 high, and mark those four readings, as a probe that's over its range
   might. It gets "no shortcut", with 82% recovered and 4 lines left out.
4. **Should a dry probe's marks take the flow's pauses with them?** This is in NOTES.md, and a test
   shows a 25% shortcut passing. My own such bed went from 25% early to 9%, which is too close to call.
5. **Should salt that leaves before any enters stop the verdict?** The plain log with one probe, and
   its dose noted at hour 16, gets "no shortcut", though 18% of the salt was out before then. So does
   the log with two probes, if the inlet's peak is at hour 20 and the outlet's second rise at 61 to 100.
6. **Should a spike that isn't the mark be believed?** Adding 7.5 to the outlet at hours 5 and 6 of
   bug 1's healthy bed, unswapped and unmarked, gives "shortcut", with 115% recovered.
7. **Should a drifting inlet be able to overrule a dose?** The plain log with the dose, and an inlet
   that's 2 higher after hour 100, gets `poor_fit`. Such a drift is README.md's reason for weighing.
8. **Should `seen_at_inlet` be given across a long run of marks?** With the dose, and the plain inlet
   marked at hours 2 to 40, the probe is said to have seen 2,050% of it, with 0 lines left out.

### Tried, with nothing wrong
- About 1,000 beds with known delays, from a simulator of my own, each with two probes and with doses.
  They had four kinds of flow, pours of up to three stays, second pours, noise and short logs. None got
  a wrong verdict.
- 20,000 small logs with absurd numbers, doses and marks. None panicked, and four different marks gave
  the same report or refusal. Without doses or without an inlet, the verdict and the bands were those
  of deleting the marked lines by hand.
- A clock in milliseconds since 1970, a million tied doses, small steps in either background, and a
  sparse tail. Five million readings over 1,000 bed volumes took 5 to 7 s, passing the arrays included.
- The sample caller, on CRLF, semicolons, an empty log, a log cut short, a log twice over and its own output.
