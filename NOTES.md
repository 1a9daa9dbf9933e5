# Notes

## Open questions
- **Which tone is a drum's pitch?** The spec doesn't say. It's taken to be the lowest mode, (0,1), of
  one ideal head. The air, the shell and the other head aren't modeled.
- **Where is the tension limit measured?** It's taken to be a limit on the tension at each bolt,
  since that's what the tuner can read. Inside an uneven head, the stress can be higher. With bolts
  near the limit, the model puts it up to about 6% over, and a step can raise it. If the limit is the
  material's, the steps would have to be checked against that stress, and more would be refused.
- **What if a head is beyond its limit already?** That drum is refused, and the tuner is told to
  slacken it and measure again.
- **How far may the snares be lowered for one of them?** Without a `snare_pitch`, any distance. One
  with a limit of 4,000 N/m takes the rest from 556 Hz to 200 Hz, and one that's jammed at its own
  limit is then refused, though it was on the median. The alternative is to refuse the weak one.
- **Is a drum that still beats tuned?** The pitch comes before the beats, and no beat is too fast. If
  some bolts can't safely be moved, the others do all the work, and the head can end far less even
  than it began. The beats are printed, and the exit code is 0. The alternative is to refuse it.

## Rules that must always hold
1. No step takes any bolt of my drum beyond the head's limit, even a bolt that I'm not turning.
2. No step leaves a bolt slack.
3. Every step is a whole number of eighths, and a bolt's steps add up exactly to its stated total.
4. A pitch that needs more than the limit is refused for that drum, and my other drums still get
   their turns.
5. The pitches and beats that I'm promised are those of the head after exactly the printed steps.
6. If I'm given turns, they bring the drum to the pitch that was asked, and all snares get the same
   one.

## Other rules
- The tension along the rim varies in a straight line from each bolt to the next, and a turn has the
  same effect on every bolt and at every tension.
- A step is at most a quarter turn, or a sixteenth of the drum's largest total if that's more. So
  steps only grow once a bolt needs six whole turns.
- Steps cross the head in passes. If that can't be done safely, they're half the size, and each pass
  goes from the tightest bolt to the loosest. No sequence has more than 100 passes.
- A bolt is only ever turned in the direction of its total.
- A pitch within the limit is still refused if no safe whole eighths are found that reach it. The
  refusal gives the nearest pitch that the search found. If it found none, or only made a flat head
  flatter, it gives the head's pitch now.
- A head that's on pitch already is left as it is, beats and all, if no safe turns are found that
  even it out and keep it on pitch. The report says that it still beats.
- A head that's so uneven that part of it is slack has no tones printed for now, but is still tuned.
- For the snares' median, each one's pitch is the one that it would have if its tension were evened
  out, which is a little above its pitch now.
- A `snare_pitch` is never lowered. Without one, a snare that's beyond its limit has no say in the
  median, and the pitch is lowered only for a snare that can then be tuned.
- The same file always gives the same turns.
- A file with any mistake is rejected whole, and that includes an unknown field.
- A drum has at least 3 bolts. Tensions and limits are 1 to 1,000,000 N/m, diameters 1 to 1,000
  inches, masses 1 to 100,000 g/m², and a number of Hz is 1 to 20,000.
- In `per_eighth`, the first number is 1 to 100,000 and no other is larger in size. The list can't go
  past the opposite bolt, and tightening a bolt has to raise the mean tension.
