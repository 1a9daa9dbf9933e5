# drumhead

Works out the key turns that bring a pipe band's snares to one pitch, and its tenors to their notes.
It solves the vibration modes of each unevenly tightened head, chooses the whole eighths of a turn
that hit the pitch with the slowest beats, and prints a safe order to make them in.

    stet build                # writes tmp/main
    tmp/main example.json     # with no file, it reads standard input

For each drum it prints the steps, each bolt's total, and the tones before and after. Here's part of
what it prints for [example.json](example.json):

    == High tenor: A3, 240.00 Hz ==

    Step  Bolt  Turn
       1     1  loosen  1/8
       2     5  loosen  2/8
       3     3  tighten 2/8
    ...
    Mode   Hz now           Beats/s  Hz after         Beats/s
    (0,1)  236.84                 -  239.88                 -
    (1,1)  374.83 & 379.88     5.05  382.08 & 382.35     0.27

Mode (m,n) has m still lines across the head and n still circles, and (0,1) is the drum's pitch. A
mode with lines is a pair of tones, which split and beat when the tension is uneven.

A drum that's on pitch already gets turns only if they cut its error by at least 0.10. That's its
worst beat plus its distance from its target in Hz. If turns would leave a head beating more than
2.00 times a second, a warning comes before them, and the drum still counts as tuned.

It exits with 0 if every drum can be tuned, 1 if any was refused, 2 for bad input and 3 if output was
lost, or 141 if that's because a pipe was closed. A refused drum gets a reason and no turns, and the
others still get theirs.

## Tuning by ear

A tuner that reads Hz can stand in for N/m. [by_ear.json](by_ear.json) has this drum:

    "name": "Low", "kind": "tenor", "pitch": "D3",
    "diameter_inches": 18, "grams_per_square_meter": 300, "tap_limit": 340,
    "trial": {"bolt": 3, "eighths": 4,
              "before": [285.9, 278.3, 282.3, 281.0, 282.1, 287.5, 283.3, 280.4]},
    "taps": [286.4, 281.2, 290.3, 283.9, 282.6, 287.5, 283.1, 280.4],
    "heard_hz": 156.3

Its tuner tapped beside every bolt (`before`), tightened bolt 3 by four eighths, tapped again
(`taps`), and read the drum's pitch (`heard_hz`). You can use any of the three fields without the
others. Each step then says what the bolt that you just turned should read:

    == Low: D3, 160.18 Hz ==

    From the trial turn, per_eighth is [48, 17, 3, 0, -1].

    Step  Bolt  Turn         Tap after
       1     1  loosen  1/8      284.4
       2     5  tighten 2/8      286.6
    ...
    Bolt  Total        Tap now  Tap after
       1  loosen  1/8    286.4      291.8
       2  tighten 6/8    281.2      291.4
    ...
    Mode   Hz now           Beats/s  Hz after         Beats/s
    (0,1)  156.30                 -  160.24                 -
    (1,1)  283.77 & 285.03     1.26  291.49 & 291.68     0.19

Next time, you can enter that `per_eighth` in place of a trial.

A tap stands for the tension that would put mode (1,1) at that many Hz on an even head, rounded down
to whole N/m. **That rule is an approximation, and hasn't been tried on a real drum.**

## Coming up to pitch

A bolt that was last loosened has play in its thread, and slips once the drum is struck. So drummers
go a little below, and come back up. To have those turns in the list, put `"come_up": true` beside
`drums`. Each drum first gets its usual steps. Then each bolt whose total is a loosening goes down
another eighth and straight back up, lowest bolt first. For the drum above, the list goes on:

      15     1  loosen  1/8      289.9
      16     1  tighten 1/8      291.8
      17     3  loosen  1/8      289.5
      18     3  tighten 1/8      291.5

These count in the summary's `Steps`. No target, total, tone or refusal changes.

A bolt gets neither step if that extra eighth would leave any bolt slack, overstress the head or, on
a hoop that rocks, pull a bolt beyond the limit. The drum still counts as tuned, and a line after
its steps says so, in the same words whatever the cause:

    Bolt 4 can't come up: another eighth down would leave a bolt slack or beyond the limit.

## The file

| Field | Meaning |
|-|-|
| `a4_hz` | The band's A4, which notes are counted from. It's 440 if left out. |
| `snare_pitch` | A pitch for all the snares. If left out, they meet at their median pitch, lowered by up to a semitone if one can't reach that. |
| `come_up` | `true` to have every drum's loosened bolts [come up to pitch](#coming-up-to-pitch). It's `false` if left out. |
| `drums` | A list of drums, each with the fields below. |

| Field | Meaning |
|-|-|
| `name` | Different for each drum. |
| `kind` | `"snare"` or `"tenor"`. Enter a bass drum as a tenor. |
| `pitch` | For a tenor only. A note such as `"A3"`, `"Bb3"` or `"F#4"`, or a number of Hz. |
| `diameter_inches` | Across the bearing edge. |
| `grams_per_square_meter` | The mass of the head's material. |
| `limit` | The most tension that any bolt may have, in whole N/m. |
| `tensions` | The tension at each bolt now, in whole N/m, in order around the rim from bolt 1. |
| `per_eighth` | The N/m that tightening one bolt by an eighth adds to that bolt, to each of its neighbors, to each of the next two, and so on. A negative number is for a hoop that rocks. |
| `taps`, `tap_limit` | In place of `tensions` and `limit`: the Hz that you read beside each bolt now, and the most that any may read. |
| `trial` | In place of `per_eighth`: the `bolt` that you turned, by how many `eighths` (negative loosens), and every bolt's reading `before` that. Those are in the same unit as the drum's `taps` or `tensions`, and may be beyond the limit. |
| `heard_hz` | Optional. The drum's pitch now, as you hear it. If any snare has it, every snare needs it. |

Set `snare_pitch` when most of the heads are fresh. Otherwise the median is a loose head's pitch,
and the others are brought down to it. If it's more than 600 cents below a snare that's within its
limit, the file is rejected, and the message names the first such snare.

If the snares are lowered for a weak one, it can end so near its limit that it still beats hard. A
`snare_pitch` that's a few cents lower may leave it room to be evened out.

The limit is on the tension at each bolt. If yours is the material's, leave a margin of 6%, since
the stress inside an uneven head is higher. No step takes that stress more than 6% over the limit.
If the head starts further over than that, no step takes it above where it started. A pitch that
can't be reached that way is refused, with "no way was found".

The head is modeled as an ideal membrane, with no air or shell, so a real drum sounds lower. To
allow for that, give `heard_hz`. The drum's pitch, at any tensions, is then multiplied by that over
the model's pitch now. Taps, the other modes and their beats aren't corrected. A `heard_hz` that's
under 0.5 or over 1.25 times the model's pitch is rejected, since it's probably an overtone.

A heard pitch can't be matched to the model's, so a file is rejected if only some of its snares have
`heard_hz`, with or without `snare_pitch`. Each tenor may have it or not. If a snare is so slack
that it has no clear tones, tune it in a file of its own first, with a `snare_pitch`. Then you can
hear it and enter it with the others.

## What's proved, and what's tested

The proofs leave these things out:
- They take `per_eighth` as exactly what a turn does. A trial's is rounded, so after many turns a
  real bolt can be a few percent tighter than predicted, even beyond the limit.
- Slack is about the tension at each bolt, and not the inside of the head. Working out the stress
  inside is only tested.
- They don't say that a drum which could be tuned will be, or that its beats will be slow.
- They start once each drum has been given the file's numbers, and stop before the results are put
  into words.
- They cover the runs that finish, and don't rule out a crash.

With `heard_hz`, every pitch below is the corrected one.

Proved, for every drum, from its own tensions, limit, `per_eighth`, size and mass:
- Every step is a whole number of eighths, and each bolt's steps add up exactly to its total.
- `come_up` changes no drum's target, totals, tones or refusal, and its steps begin with exactly
  those that it gets without it. The rest are an eighth down and an eighth up for each bolt whose
  total is a loosening, lowest first. Such a bolt is skipped exactly when going down would leave a
  bolt slack or beyond the limit, or fail the check on the stress. Printing the line that names it
  is only tested.
- The predicted tones are computed from exactly the tensions that the steps end with. That the
  solver gets them right is only tested.
- A head is refused as beyond its limit exactly when one of its bolts is. Otherwise, a pitch is
  refused as needing more than the limit exactly when it's above the pitch of that head with every
  bolt at the limit. That pitch is the textbook's times any correction, to a millionth of a Hz. That
  no uneven head sounds higher is only tested.
- Those two refusals aside, a drum that's on pitch already is never refused.
- If a flat drum is refused, the nearest pitch that's found is no flatter than the drum is now. The
  report never prints it above the pitch at the limit, but that's only tested.
- A pitch that you ask for is the drum's target, all snares get the same target, and each drum's
  outcome depends only on that drum and its target. Turning a note into Hz is only tested.
- If the snares are said to be lowered for one of them, you gave no `snare_pitch`, and that one is
  tuned.
- Without a `snare_pitch`, the snares' target is their median, unless they're said to be lowered.
  Then it's below the median by at most 100 cents, and every snare that would be tuned at the median
  is still tuned. Working out the median, and that they're lowered when they can be, are only
  tested.
- Each of your taps, and your `tap_limit`, becomes the highest whole tension that reads no higher by
  the rule for taps, to a millionth of a Hz. So a bolt within the limit is within your `tap_limit`.
- The tension behind each step's `Tap after` is that of the turned bolt after exactly the steps so
  far. Printing it as a tap is only tested.
- With `heard_hz`, the pitch now is exactly what you heard, and the other modes are the model's own.
  Without it, nothing is corrected.
- Drums are only tuned if every snare has `heard_hz`, or none has. That no other file is rejected
  for this, and the message, are only tested.
- Without a `snare_pitch`, drums are only tuned if the median is at most 600 cents below each snare
  that's within its limit, to a millionth of a cent. Working out each snare's pitch and the median,
  that no other file is rejected for this, and the message, are only tested.
- From a trial's tensions, each number of `per_eighth` is the mean change for an eighth at its
  distance, with halves rounded away from zero and no zero at the end. That those are the tensions
  and the bolt that you gave, and that entering the result gives the same turns, are only tested.
- No report is printed for a file that was rejected. Once a report is printed in full, the exit code
  is 0 if every drum was tuned, and 1 if not.

Checked on every run, with a proof that no turns are given without passing:
- After every step, every bolt's tension is above 0 and within the limit, and the stress inside is
  at most 6% over the limit or no more than it was at first. A step that fails isn't added.
- A bolt is only turned in the direction of its total, except for the last eighth that `come_up`
  gives it. A step is at most a quarter turn, or a sixteenth of the drum's largest total if that's
  more. Only a bug could fail this check, and it would stop the program.
- The drum's predicted pitch ends within 3 cents of its target, or within what one eighth on one
  bolt does if that's more, and never more than 50 cents off. A drum that fails is refused. What one
  eighth adds to the mean tension is only tested, but the 50 cents doesn't depend on it.
- If the drum is on pitch already, its turns cut its error by at least 0.10. One that fails is left
  alone. That it does get turns which gain more is only tested.

Only tested:
- The tones, against published values and against a second solver that uses another method, and
  where an uneven head goes slack. The solvers agree to 0.001 Hz on five tenor heads. A very uneven
  snare's tones are less exact: by up to about 0.3 Hz if its bolts are 20% from their mean, and by
  several Hz at 50%. From about 35%, the tones that are called (3,1) can be a higher pair's. They
  haven't been compared with a real drum.
- The largest stress in a head, against the second solver. They agree to 0.2% on very uneven heads.
  By that solver, the printed steps for lopsided heads and stiff hoops keep the margin to 0.05%.
- That the search finds the best totals, against trying them all on small drums, and that it finds a
  safe order when there's room, by crossing the head if that's safe. On sample heads that are fresh
  or have every bolt near the limit, on hoops that rock, that it finds a clean way up or down. **The
  search can miss**, and then it refuses a pitch that could be reached, or gives turns that leave
  the head beating. That can happen:
  - for a pitch within about an eighth of the limit, or that leaves the stress right at its margin
  - if a head is so near slack or its limit that it only gets clear by turning a bolt one way and
    later back. On a hoop that rocks, bring a fresh head up a little by hand, or let a tight one
    down, and measure it again
  - if only a very few orders are safe, since it follows the 16 likeliest at a time, or if it would
    take more than 100 steps a bolt.
- Reading the file, giving each drum its numbers, and printing the report. Tests follow the printed
  steps with their own arithmetic, for single drums and for whole corps with lowered and refused
  snares. They check the limit, each step's size and direction, the totals, the taps, the tones, the
  warning and the summary, with and without a corrected pitch, and that `come_up` adds just its own
  lines.
- That you can ask for the pitch that's printed for a head's limit, without being told that it needs
  more. The rounding is proved never to go up, but printing it and reading it back are only tested.
- That with the taps which a pitch is said to need as your `tap_limit`, you aren't told again that
  it needs more. The rounding is proved never to go down. The pitch may still be refused, with "no
  way was found", since the turns need some room below the limit.
