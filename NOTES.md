# Notes

## Open questions
None.

## Rules that must always hold
1. No step takes any bolt of my drum beyond the head's limit, even a bolt that I'm not turning.
2. No step leaves a bolt slack.
3. Every step is a whole number of eighths, and a bolt's steps add up exactly to its stated total.
4. A pitch that needs more than the limit is refused for that drum, and my other drums still get
   their turns.
5. The pitches and beats that I'm promised are those of the head after exactly the printed steps.
6. If I'm given turns, they bring the drum to the pitch that was asked, and all snares get the same
   one.
7. Without a `snare_pitch`, the snares' target is never more than 100 cents below their median, and
   lowering it never costs a snare its tuning.
8. A drum that's on pitch is never given turns that cut its error by less than 0.10. Its error is
   its worst beat plus its distance from its target in Hz, both unrounded.
9. The pitch that I'm told a head would sound at its limit is never then refused as needing more
   than the limit. That figure is rounded down, and "The nearest was" never prints above it.
10. No step takes any bolt above my `tap_limit`, and each `Tap after` is that of the head after
    exactly the steps so far.
11. With `heard_hz`, the pitch now is what I heard, and every promise about pitch holds for the
    corrected pitch. Taps, the other modes and their beats aren't corrected.
12. Entering the printed `per_eighth` in place of its trial gives the same turns.
13. `come_up` changes no drum's target, totals, tones or refusal.
14. With `come_up`, a drum's steps begin with exactly those that it gets without it.
15. After every step, the stress inside my head is at most 6% over its limit, or no more than it was
    before the first step. That's the largest principal stress anywhere in the head, by the model
    that gives the tones.
16. My snares are never matched by comparing a pitch that I heard with one that I didn't.
17. Without `snare_pitch`, no snare is brought down to a median that's more than 600 cents below it.

## Other rules
- A head that's beyond its limit already is refused, and the tuner is told to slacken it and measure
  again.
- The tension along the rim varies in a straight line from each bolt to the next, and a turn has the
  same effect on every bolt and at every tension.
- A step is safe if it keeps rules 1, 2 and 15. One whose stress is within a millionth of what's
  allowed may count as unsafe. A refusal, or a bolt that can't come up, is worded the same way
  whichever rule is the cause.
- A step is at most a quarter turn, or a sixteenth of the drum's largest total if that's more. So
  steps only grow once a bolt needs six whole turns.
- Steps cross the head in passes. If the bolts have no room for that, they're half the size, and
  each pass goes from the tightest bolt to the loosest. No sequence has more than 100 passes.
- If neither has room, or the passes would overstress the head, the steps keep every bolt near its
  share of the way, in no fixed order. They shrink to single eighths near slack or the limit, and
  there are at most 100 times as many as bolts.
- With `come_up`, each bolt whose total is a loosening then gets `loosen  1/8` and straight after it
  `tighten 1/8`, lowest bolt first, if that's safe. They're ordinary steps, with a `Tap after` if
  the drum has taps, and they count in the summary.
- A bolt whose extra eighth isn't safe gets neither step, the others get theirs, and a line names
  it.
- That last eighth is the only time that a bolt is turned against its total.
- A pitch within the limit is still refused if no safe whole eighths are found that reach it. The
  refusal gives the nearest pitch that the search found. If it found none, or only made a flat head
  flatter, it gives the head's pitch now.
- A head that's on pitch already is left as it is, beats and all, if no safe turns are found that
  keep it on pitch and cut its error by 0.10. The report says that it still beats, unless its worst
  beat prints as 0.00. A head that's off pitch gets its turns whatever they do to its error.
- The pitch comes before the beats, so a drum that still beats counts as tuned. If it gets steps,
  and its worst beat after them prints as more than 2.00, a warning comes just before them.
- A head that's so uneven that part of it is slack has no tones printed for now, but is still tuned.
- For the snares' median, each one's pitch is the one that it would have if its tension were evened
  out, which is a little above its pitch now. With an even count, the median is the mean of the two
  middle snares, or the higher of them if they're more than 100 cents apart.
- The 600 cents of rule 17 are from that evened pitch to the median, before any lowering. Exactly
  600 is allowed, to a millionth of a cent. A snare that's beyond its limit is left out, and a
  missing `heard_hz` is reported first.
- A `snare_pitch` is never lowered. Without one, a snare that's beyond its limit has no say in the
  median, and the pitch is lowered only for a snare that can then be tuned.
- A snare lowers the others to its pitch at the limit, or else to the nearest pitch that it reaches.
  If that's more than 100 cents below the median, it doesn't lower them at all. It still counts in
  the median, and another snare may still lower them.
- If a snare that's tuned at the median would be refused at the lowered pitch, they all stay at the
  median. No pitch between the two is tried, and the report doesn't say that they were lowered.
- A drum with taps is tuned as one with the tensions that they stand for. `Tap now`, and a refusal's
  bolt and limit, are the tuner's own figures, to the nearest tenth. `Tap after` comes from the
  rounded tension, so it can be below `Tap now` for a bolt that hasn't changed.
- A tap that stands for the same whole tension as `tap_limit` is at the limit, and not beyond it,
  even if it's a hair higher.
- The taps that a pitch needs are those of the whole N/m that it needs, rounded up to a tenth. So a
  `tap_limit` of that figure is enough.
- A trial's `per_eighth` is the mean change in tension at each distance from the bolt, divided by
  `eighths`. It's rounded to whole N/m, halves away from zero, and zeros are dropped from its end.
  It's printed as the drum's first paragraph, even if the drum is refused.
- The same file always gives the same turns.
- A file with any mistake is rejected whole, and that includes an unknown field, and a null for any
  field but `pitch` and `snare_pitch`.
- `come_up` is `true` or `false`, and applies to every drum. It's `false` if left out.
- A drum has `taps` and `tap_limit`, or else `tensions` and `limit`. It has `trial` or `per_eighth`,
  and not both.
- A drum has at least 3 bolts. Tensions and limits are 1 to 1,000,000 N/m, diameters 1 to 1,000
  inches, masses 1 to 100,000 g/m², and a number of Hz is 1 to 20,000. A tap or a `tap_limit` has
  to stand for a tension in that range, and so does each reading before a trial.
- In `per_eighth`, the first number is 1 to 100,000 and no other is larger in size. The list can't
  go past the opposite bolt, and tightening a bolt has to raise the mean tension.
- A trial names one of the drum's bolts, turns it by some eighths other than 0, and has one reading
  for each bolt. Its result has to meet the rules for `per_eighth`.
- `heard_hz` is 0.5 to 1.25 times the model's pitch now, so a head with no tones now can't have one.
- If any snare has `heard_hz`, every snare needs it, even one that's beyond its limit. The message
  names the first without it. A mistake within any one drum is reported before that.
