# Notes

## Open questions
- **Which tone is a drum's pitch?** The spec doesn't say. It's taken to be the lowest mode, (0,1), of
  one ideal head. The air, the shell and the other head aren't modeled.
- **Where is the tension limit measured?** It's taken to be a limit on the tension at each bolt,
  since that's what the tuner can read. Inside an uneven head, the stress can be higher.
- **What if a head is beyond its limit already?** That drum is refused, and the tuner is told to
  slacken it and measure again.

## Rules that must always hold
1. No step takes any bolt of my drum beyond the head's limit, even a bolt that I'm not turning.
2. No step leaves a bolt slack.
3. Every step is a whole number of eighths, and a bolt's steps add up exactly to its stated total.
4. A pitch that needs more than the limit is refused for that drum, and my other drums still get
   their turns.
5. The pitches and beats that I'm promised are those of the head after exactly the printed steps.
6. If I'm given turns, they bring the drum to the pitch that was asked, and all snares get the same
   one.
