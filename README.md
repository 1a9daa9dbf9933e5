# drumhead

This command works out the key turns that bring a pipe band's snares to one pitch, and its tenors to
their notes. You tell it about each head and its bolts. It chooses the whole eighths of a turn that
reach the pitch with the slowest beats, and prints a safe order to make them in.

## Tuning your first drum

This file asks for a 16 inch tenor to be tuned to A3. Its six bolts are at about 3900 N/m, and none
may pass 6000. An eighth of a turn adds 60 N/m to the bolt that you turn, and 20 to each neighbor.

```json
{
  "drums": [
    {
      "name": "Tenor", "kind": "tenor", "pitch": "A3",
      "diameter_inches": 16, "grams_per_square_meter": 300, "limit": 6000,
      "per_eighth": [60, 20],
      "tensions": [4050, 3900, 3800, 3950, 4050, 3900]
    }
  ]
}
```

Save it as `tenor.json`. Then build the command, and give it the file:

    stet build
    tmp/main tenor.json

It prints this report:

```text
== Tenor: A3, 220.00 Hz ==

Step  Bolt  Turn
   1     1  loosen  1/8
   2     4  tighten 1/8
   3     2  tighten 2/8
   4     5  loosen  1/8
   5     3  tighten 2/8
   6     6  tighten 2/8
   7     3  tighten 2/8
   8     6  tighten 2/8

Bolt  Total        N/m now  N/m after
   1  loosen  1/8     4050       4110
   2  tighten 2/8     3900       4080
   3  tighten 4/8     3800       4100
   4  tighten 1/8     3950       4070
   5  loosen  1/8     4050       4090
   6  tighten 4/8     3900       4100

Mode   Hz now           Beats/s  Hz after         Beats/s
(0,1)  215.89                 -  219.97                 -
(1,1)  342.60 & 345.34     2.74  350.36 & 350.62     0.26
(2,1)  460.59 & 461.22     0.63  469.74 & 469.78     0.04
(0,2)  495.73                 -  504.93                 -
(3,1)  572.59 & 572.64     0.05  583.60 & 583.60     0.00

== Summary ==

Drum   Target Hz  Hz after  Cents off  Worst beat/s  Steps
Tenor     220.00    219.97       -0.2          0.26      8
```

Make the steps in order, from the top. The second table gives each bolt's total, and the tension
that it should end with.

The third table gives the head's tones, before and after. Mode (m,n) has m still lines across the
head and n still circles, and (0,1) is the drum's pitch. A mode with lines is a pair of tones, which
split and beat when the tension is uneven. Here the worst beat slows from 2.74 times a second to
0.26.

[example.json](example.json) has a whole corps, of three snares and two tenors. If you name no file,
the command reads standard input.

## The file

These fields are for the whole corps:

| Field | Meaning |
|-|-|
| `a4_hz` | The band's A4, which notes are counted from. It's 440 if left out. |
| `snare_pitch` | A pitch for all the snares. If left out, they meet at their median pitch, lowered by up to a semitone if one can't reach that. |
| `come_up` | `true` to have every drum's loosened bolts [come up to pitch](#coming-up-to-pitch). It's `false` if left out. |
| `drums` | A list of drums, each with the fields below. |

These are for each drum:

| Field | Meaning |
|-|-|
| `name` | Different for each drum. |
| `kind` | `"snare"` or `"tenor"`. Enter a bass drum as a tenor. |
| `pitch` | For a tenor only. A note such as `"A3"`, `"Bb3"` or `"F#4"`, or a number of Hz. |
| `diameter_inches` | Across the bearing edge. |
| `grams_per_square_meter` | The mass of the head's material. |
| `limit` | The most tension that any bolt may have, in whole N/m. |
| `tensions` | The tension at each bolt now, in whole N/m, in order around the rim from bolt 1. |
| `per_eighth` | The N/m that tightening one bolt by an eighth adds to that bolt, to each of its neighbors, to each of the next two, and so on. A negative number is for a hoop that rocks. |
| `taps`, `tap_limit` | In place of `tensions` and `limit`: the Hz that you read beside each bolt now, and the most that any may read. |
| `trial` | In place of `per_eighth`: the `bolt` that you turned, by how many `eighths` (negative loosens), and every bolt's reading `before` that. Those are in the same unit as the drum's `taps` or `tensions`, and may be beyond the limit. |
| `heard_hz` | Optional. The drum's pitch now, as you hear it. If any snare has it, every snare needs it. |

If you have a tuner that reads Hz and no way to measure N/m, see [Tuning by ear](#tuning-by-ear).

## What can happen to a drum

Most drums get turns that bring them on pitch. That means within 3 cents of the target, or within
what one eighth on one bolt does if that's more, and never more than 50 cents off. If the turns
would leave the head beating more than 2.00 times a second, a warning comes before them, and the
drum still counts as tuned.

A drum that's on pitch already is left alone, unless turns keep it there and cut its error by at
least 0.10. Its error is its worst beat plus its distance from its target in Hz.

A refused drum gets a reason and no turns, and the others still get theirs. There are three reasons:

- **A bolt is beyond the limit already.** Slacken the head, and measure it again.
- **The pitch needs more than the limit.** The report says what it needs, and what the head would
  sound at its limit. Raising the limit to that need ends this refusal, but you may then get the
  next one, since the turns need some room.
- **No way was found.** The search found no safe whole eighths that reach the pitch, and the report
  gives the nearest that it did find. The words are the same whether a slack bolt, the limit or the
  stress inside the head was in the way.

The command exits with 0 if every drum can be tuned, 1 if any was refused, and 2 for bad input. If
output was lost it exits with 3, or with 141 if that's because a pipe was closed.

## Matching the snares

All the snares get the same target, which is `snare_pitch` if you give one. Otherwise they meet at
their median pitch. If one is too weak to reach that, they're all lowered for it, by at most a
semitone. The weak one can then end so near its limit that it still beats hard, and a `snare_pitch`
that's a few cents lower may leave it room to be evened out.

Set `snare_pitch` when most of the heads are fresh. Otherwise the median is a loose head's pitch,
and the others are brought down to it. If it's more than 600 cents below a snare that's within its
limit, the file is rejected, and the message names the first such snare.

## Tuning by ear

A tuner that reads Hz can stand in for N/m. [by_ear.json](by_ear.json) has this drum:

    "name": "Low", "kind": "tenor", "pitch": "D3",
    "diameter_inches": 18, "grams_per_square_meter": 300, "tap_limit": 340,
    "trial": {"bolt": 3, "eighths": 4,
              "before": [285.9, 278.3, 282.3, 281.0, 282.1, 287.5, 283.3, 280.4]},
    "taps": [286.4, 281.2, 290.3, 283.9, 282.6, 287.5, 283.1, 280.4],
    "heard_hz": 156.3

Its tuner tapped beside every bolt (`before`), tightened bolt 3 by four eighths, tapped again
(`taps`), and read the drum's pitch (`heard_hz`). You can use any of the three fields without the
others. The report begins like this:

    == Low: D3, 160.18 Hz ==

    From the trial turn, per_eighth is [48, 17, 3, 0, -1].

    Step  Bolt  Turn         Tap after
       1     1  loosen  1/8      284.4
       2     5  tighten 2/8      286.6

With `taps`, each step says what the bolt that you just turned should read. A tap stands for the
tension that would put mode (1,1) at that many Hz on an even head, rounded down to whole N/m.

With a `trial`, the report says what an eighth did. Next time, you can enter that `per_eighth` in
place of the trial.

With `heard_hz`, the drum's pitch at any tensions is multiplied by what you heard over the model's
pitch now. Taps, the other modes and their beats aren't corrected. A `heard_hz` that's under 0.5 or
over 1.25 times the model's pitch is rejected, since it's probably an overtone.

A heard pitch can't be matched to the model's, so a file is rejected if only some of its snares have
`heard_hz`, with or without `snare_pitch`. Each tenor may have it or not. If a snare is so slack
that it has no clear tones, tune it in a file of its own first, with a `snare_pitch`. Then you can
hear it and enter it with the others.

## Coming up to pitch

A bolt that was last loosened has play in its thread, and slips once the drum is struck. So drummers
go a little below, and come back up. To have those turns in the list, put `"come_up": true` beside
`drums`. Each drum first gets its usual steps. Then each bolt whose total is a loosening goes down
another eighth and straight back up, lowest bolt first. For by_ear.json, the list goes on:

      15     1  loosen  1/8      289.9
      16     1  tighten 1/8      291.8
      17     3  loosen  1/8      289.5
      18     3  tighten 1/8      291.5

These count in the summary's `Steps`. No target, total, tone or refusal changes.

A bolt gets neither step if that extra eighth would leave any bolt slack, overstress the head or, on
a hoop that rocks, pull a bolt beyond the limit. The other bolts still get theirs, and the drum
still counts as tuned. A line after its steps names the bolt, in the same words whatever the cause:

    Bolt 4 can't come up: another eighth down would leave a bolt slack or beyond the limit.

## Limits to know about

**Nothing here has been compared with a real drum.** The head is modeled as an ideal membrane, with
no air or shell, so a real drum sounds lower unless you give `heard_hz`. The rule for taps is an
approximation too.

**Your limit is on the tension at each bolt.** If the figure that you have is the material's, leave
a margin of 6%, since the stress inside an uneven head is higher. No step takes that stress more
than 6% over the limit. If the head starts further over than that, no step takes it above where it
started.

**The turns are only as good as `per_eighth`.** A trial's is rounded, so after many turns a real
bolt can be a few percent tighter than predicted, even beyond the limit.

**A very uneven head's tones are less exact.** A snare's can be about 0.3 Hz off if its bolts are
20% from their mean, and several Hz off at 50%. From about 35%, the tones that are called (3,1) can
be a higher pair's.

**The search can miss.** It then refuses a pitch that could be reached, or gives turns that leave
the head beating. That can happen in these cases:

- The pitch is within about an eighth of the limit, or leaves the stress right at its margin.
- The head is so near slack or its limit that it only gets clear by turning a bolt one way and later
  back. On a hoop that rocks, bring a fresh head up a little by hand, or let a tight one down, and
  measure it again.
- Only a very few orders are safe, since it follows the 16 likeliest at a time. It also gives up on
  an order of more than 100 steps a bolt.

## What's proved, and what's only tested

What's **proved** holds for every drum. What's **checked on every run** is tested by the program
before it gives you turns, with a proof that none get past the check. What's **only tested** has
been tried on examples and on random drums.

The proofs start once each drum has been given the file's numbers, and stop before the results are
put into words. They take `per_eighth` as exactly what a turn does. They cover the runs that finish,
and don't rule out a crash. With `heard_hz`, every pitch below is the corrected one.

To run the proofs and the tests, use `stet prove --thorough` and `stet test --thorough --scripts`.

### The steps won't harm your head

It's checked on every run that after every step, every bolt's tension is above 0 and within the
limit, and the stress inside is at most 6% over the limit or no more than it was at first. A step
that fails isn't added. The check for slack is about the bolts, and not the inside of the head.

Working out that stress is only tested, against a second solver that uses another method. The two
agree to 0.2% on very uneven heads. By that solver, the printed steps for lopsided heads and stiff
hoops keep the margin to 0.05%.

### The steps are small, and they add up

It's proved that every step is a whole number of eighths, and that each bolt's steps add up exactly
to its total.

It's checked on every run that a step is at most a quarter turn, or a sixteenth of the drum's
largest total if that's more, and that a bolt is only turned in the direction of its total. Only a
bug could fail this check, and it would stop the program. The one exception to the direction is the
last eighth that `come_up` gives a bolt.

It's proved that `come_up` changes no target, total, tone or refusal, and only adds the pairs of
steps that are described above. A loosened bolt is skipped exactly when going down would leave a
bolt slack or beyond the limit, or fail the check on the stress.

### The drum ends on pitch

It's proved that a pitch which you ask for is the drum's target, and that the predicted tones are
computed from exactly the tensions that the steps end with. Turning a note into Hz is only tested.

It's checked on every run that the drum is predicted to end on pitch, and one that fails is refused.
What one eighth adds to the mean tension is only tested, but the bound of 50 cents doesn't depend on
it. If the drum was on pitch already, it's also checked that its turns cut its error by at least
0.10, and one that fails is left alone. That it does get turns which gain more is only tested.

The tones themselves are only tested, against published values and against the second solver. The
solvers agree to 0.001 Hz on five tenor heads. Where an uneven head goes slack is only tested too.

No proof says that a drum which could be tuned will be, or that its beats will be slow. Tests
compare the search with trying every total on small drums. They also check that it finds a safe
order when there's room, by crossing the head if that's safe, and a clean way up or down for fresh
and cramped heads on hoops that rock.

### A refusal gives the true reason

These are proved:

- A head is refused as beyond its limit exactly when one of its bolts is.
- Otherwise, a pitch is refused as needing more than the limit exactly when it's above the pitch of
  that head with every bolt at the limit. That pitch is the textbook's, times any correction, to a
  millionth of a Hz. That no uneven head sounds higher is only tested.
- Those two refusals aside, a drum that's on pitch already is never refused.
- If a flat drum is refused, the nearest pitch that's found is no flatter than the drum is now.
- Each drum's outcome depends only on that drum and its target.

The figures in a refusal are only tested. You can ask for the pitch that's printed for the limit, or
enter the taps that a pitch needs as your `tap_limit`, without being told again that it needs more.
The nearest pitch never prints above the one at the limit. Just the rounding is proved: it never
takes the pitch at the limit up, or the needed taps down.

### The snares match

These are proved:

- All snares get the same target. Without a `snare_pitch`, it's their median, unless they're said to
  be lowered.
- If they're said to be lowered for one of them, you gave no `snare_pitch`, and that one is tuned.
  The target is then at most 100 cents below the median, and every snare that would be tuned at the
  median is still tuned.
- Drums are only tuned if every snare has `heard_hz`, or none has.
- Without a `snare_pitch`, drums are only tuned if the median is at most 600 cents below each snare
  that's within its limit, to a millionth of a cent.

Working out each snare's pitch and the median is only tested. So is that the snares are lowered when
they can be, and that the last two rules reject no other file.

### Taps, trials and heard pitches follow their rules

These are proved:

- Each of your taps, and your `tap_limit`, becomes the highest whole tension that reads no higher by
  the rule for taps, to a millionth of a Hz. So a bolt within the limit is within your `tap_limit`.
- The tension behind each step's `Tap after` is that of the turned bolt after exactly the steps so
  far. Printing it as a tap is only tested.
- With `heard_hz`, the pitch now is exactly what you heard, and the other modes are the model's own.
  Without it, nothing is corrected.
- From a trial's tensions, each number of `per_eighth` is the mean change for an eighth at its
  distance, with halves rounded away from zero and no zero at the end. That those are the tensions
  and the bolt that you gave, and that entering the result gives the same turns, are only tested.

### The report says what was worked out

It's proved that no report is printed for a file that was rejected. Once a report is printed in
full, the exit code is 0 if every drum was tuned, and 1 if not.

Reading the file, giving each drum its numbers, and printing the report and the messages are only
tested. Tests follow the printed steps with their own arithmetic, for single drums and for whole
corps with lowered and refused snares. They check the limit, each step's size and direction, the
totals, the taps, the tones, the warning and the summary, with and without a corrected pitch. They
also check that `come_up` adds just its own lines.
