# Notes

## Open questions
None.

## Rules that must always hold
1. No step leaves any bolt slack, or takes it beyond my `limit` or `tap_limit`, even a bolt that I'm
   not turning.
2. After every step, the stress inside my head is at most 6% over its limit, or no more than it was
   before the first step. That's the largest principal stress anywhere in the head, by the model
   that gives the tones.
3. Every step is a whole number of eighths, and a bolt's steps add up exactly to its stated total.
4. A pitch that needs more than the limit is refused for that drum, and my other drums still get
   their turns. The pitch that I'm told the head would sound at its limit is rounded down, so it's
   never refused for that reason, and "The nearest was" never prints above it.
5. The pitches and beats that I'm promised are those of the head after exactly the printed steps,
   and each `Tap after` is that of the head after exactly the steps so far.
6. If I'm given turns, they bring the drum to the pitch that was asked, and all snares get the same
   one.
7. Without a `snare_pitch`, no snare is brought down to a median that's more than 600 cents below
   it. Their target is never more than 100 cents below that median, and lowering it never costs a
   snare its tuning.
8. A drum that's on pitch is never given turns that cut its error by less than 0.10. Its error is
   its worst beat plus its distance from its target in Hz, both unrounded.
9. With `heard_hz`, the pitch now is what I heard, and every promise about pitch holds for the
   corrected pitch. Nothing else is corrected, and my snares are never matched by comparing a pitch
   that I heard with one that I didn't.
10. Entering the printed `per_eighth` in place of its trial gives the same turns.
11. `come_up` only adds steps, after exactly those that a drum gets without it. It changes no drum's
    target, totals, tones or refusal.

## Other rules
These are the ones that neither SPEC.md nor README.md gives.

### Steps
- The tension along the rim varies in a straight line from each bolt to the next, and a turn has the
  same effect on every bolt and at every tension.
- A step is safe if it keeps rules 1 and 2. One whose stress is within a millionth of what's allowed
  may count as unsafe.
- Steps cross the head in passes. If the bolts have no room for that, they're half the size, and
  each pass goes from the tightest bolt to the loosest. No sequence has more than 100 passes.
- If neither has room, or the passes would overstress the head, the steps keep every bolt near its
  share of the way, in no fixed order. They shrink to single eighths near slack or the limit.
- The same file always gives the same turns.

### Tuned, left alone or refused
- The pitch comes before the beats. A head that's off pitch gets its turns whatever they do to its
  error, so even a jammed one that's left beating hard counts as tuned. It has a warning if its
  worst beat prints as more than 2.00.
- If a head is on pitch and gets no turns, the report says that it still beats, unless its worst
  beat prints as 0.00.
- A head that's so uneven that part of it is slack has no tones printed for now, but is still tuned.
- If the search found no pitch at all, or only made a flat head flatter, "The nearest was" gives the
  head's pitch now.

### The snares' pitch
- For the median, each snare's pitch is the one that it would have if its tension were evened out,
  which is a little above its pitch now. With an even count, the median is the mean of the two
  middle snares, or the higher of them if they're more than 100 cents apart. A snare that's beyond
  its limit has no say.
- The 600 cents of rule 7 are from that evened pitch to the median, before any lowering.
- A snare lowers the others to its pitch at the limit, or else to the nearest pitch that it reaches.
  If that's more than 100 cents below the median, it doesn't lower them at all. It still counts in
  the median, and another snare may still lower them.
- If a snare that's tuned at the median would be refused at the lowered pitch, they all stay at the
  median. No pitch between the two is tried, and the report doesn't say that they were lowered.

### Taps and trials
- `Tap now`, and a refusal's bolt and limit, are the tuner's own figures, to the nearest tenth.
  `Tap after` comes from the rounded tension, so it can be below `Tap now` for a bolt that hasn't
  changed.
- A tap that stands for the same whole tension as `tap_limit` is at the limit, and not beyond it,
  even if it's a hair higher.
- The taps that a pitch needs are those of the whole N/m that it needs, rounded up to a tenth.
- A trial's `per_eighth` is in whole N/m. It's printed as the drum's first paragraph, even if the
  drum is refused.

### Mistakes in the file
- A file with any mistake is rejected whole, and that includes an unknown field, and a null for any
  field but `pitch` and `snare_pitch`.
- A drum has `taps` and `tap_limit`, or else `tensions` and `limit`. It has `trial` or `per_eighth`,
  and not both.
- A drum has at least 3 bolts. Tensions and limits are 1 to 1,000,000 N/m, diameters 1 to 1,000
  inches, masses 1 to 100,000 g/m², and a number of Hz is 1 to 20,000. A tap or a `tap_limit` has
  to stand for a tension in that range, and so does each reading before a trial.
- In `per_eighth`, the first number is 1 to 100,000 and no other is larger in size. The list can't
  go past the opposite bolt, and tightening a bolt has to raise the mean tension.
- A trial names one of the drum's bolts, turns it by some eighths other than 0, and has one reading
  for each bolt. Its result has to meet the rules for `per_eighth`.
- A head with no tones now can't have `heard_hz`.
- If any snare has `heard_hz`, even one that's beyond its limit needs it, and the message names the
  first without it. A mistake within any one drum is reported before that, and a median that's too
  far below a snare is reported after.
