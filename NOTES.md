# Notes

## Open questions
- **Should "The nearest was" be rounded down too?** Only the pitch at the limit is. A jammed head with
  every bolt at its limit can be told that the nearest was 555.81 Hz, and asking for that is refused,
  with 555.80 Hz as the pitch at its limit.

## Rules that must always hold
1. No step takes any bolt of my drum beyond the head's limit, even a bolt that I'm not turning.
2. No step leaves a bolt slack.
3. Every step is a whole number of eighths, and a bolt's steps add up exactly to its stated total.
4. A pitch that needs more than the limit is refused for that drum, and my other drums still get
   their turns.
5. The pitches and beats that I'm promised are those of the head after exactly the printed steps.
6. If I'm given turns, they bring the drum to the pitch that was asked, and all snares get the same
   one.
7. Without a `snare_pitch`, the snares' target is never more than 100 cents below their median, and
   lowering it never costs a snare its tuning.
8. A drum that's on pitch is never given turns that cut its error by less than 0.10. Its error is its
   worst beat plus its distance from its target in Hz, both unrounded.
9. The pitch that I'm told a head would sound at its limit is never then refused as needing more than
   the limit. That one figure is rounded down.

## Other rules
- A head that's beyond its limit already is refused, and the tuner is told to slacken it and measure
  again.
- The tension along the rim varies in a straight line from each bolt to the next, and a turn has the
  same effect on every bolt and at every tension.
- A step is at most a quarter turn, or a sixteenth of the drum's largest total if that's more. So
  steps only grow once a bolt needs six whole turns.
- Steps cross the head in passes. If that can't be done safely, they're half the size, and each pass
  goes from the tightest bolt to the loosest. No sequence has more than 100 passes.
- A bolt is only ever turned in the direction of its total.
- A pitch within the limit is still refused if no safe whole eighths are found that reach it. The
  refusal gives the nearest pitch that the search found. If it found none, or only made a flat head
  flatter, it gives the head's pitch now.
- A head that's on pitch already is left as it is, beats and all, if no safe turns are found that
  keep it on pitch and cut its error by 0.10. The report says that it still beats, unless its worst
  beat prints as 0.00. A head that's off pitch gets its turns whatever they do to its error.
- The pitch comes before the beats, so a drum that still beats counts as tuned. If it gets steps,
  and its worst beat after them prints as more than 2.00, a warning comes just before them.
- A head that's so uneven that part of it is slack has no tones printed for now, but is still tuned.
- For the snares' median, each one's pitch is the one that it would have if its tension were evened
  out, which is a little above its pitch now. With an even count, the median is the mean of the two
  middle snares, or the higher of them if they're more than 100 cents apart.
- A `snare_pitch` is never lowered. Without one, a snare that's beyond its limit has no say in the
  median, and the pitch is lowered only for a snare that can then be tuned.
- A snare lowers the others to its pitch at the limit, or else to the nearest pitch that it reaches.
  If that's more than 100 cents below the median, it doesn't lower them at all. It still counts in
  the median, and another snare may still lower them.
- If a snare that's tuned at the median would be refused at the lowered pitch, they all stay at the
  median. No pitch between the two is tried, and the report doesn't say that they were lowered.
- The same file always gives the same turns.
- A file with any mistake is rejected whole, and that includes an unknown field.
- A drum has at least 3 bolts. Tensions and limits are 1 to 1,000,000 N/m, diameters 1 to 1,000
  inches, masses 1 to 100,000 g/m², and a number of Hz is 1 to 20,000.
- In `per_eighth`, the first number is 1 to 100,000 and no other is larger in size. The list can't go
  past the opposite bolt, and tightening a bolt has to raise the mean tension.
