# Reviews

## 2027-01-09, of df60749

Two bugs, both seen in the built program. Neither is in `come_up`.

### 1. The steps stress a lopsided head far more than the 6% that the tuner is told to allow

    {"snare_pitch": 630, "drums": [{"name": "S", "kind": "snare", "diameter_inches": 14,
      "grams_per_square_meter": 450, "limit": 40000, "per_eighth": [300, 110, 30, 0, -9],
      "tensions": [30000, 30000, 30000, 30000, 30000, 30000, 30000, 30000, 30000, 30000, 30000, 20000]}]}

**Right answer:** the stress inside the head stays under about 42,400 N/m. The limit is on the
bolts, but README.md said, as the owner asked, to leave a margin for the material "since the stress
inside the head can be about 6% higher". A tuner who leaves that margin shouldn't be led to break
the head. It can be done: tuning this head to 548 Hz and then to 630 never passes 38,900.

**What it did:** exit 0, 72 steps and no warning. After step 57 the bolts are at 33659, 37202,
38605, 38772, 38485, 38582, 38547, 38971, 38454, 37232, 33890 and 25273. By the program's own model
(the larger principal stress from src/stress.stet), the head is then at 46,120 N/m, **15% over the
limit**. It starts at 33,250 and ends at 38,790, so the steps alone take it there.

At 640 Hz it's 18% over, or 38% if bolt 12 starts at 10000. No bolt need be that loose. With
`[33000, 32600, 31500, 30000, 28500, 27400, 27000, 27400, 28500, 30000, 31500, 32600]` at 640 Hz,
it's 14% over after step 72.

README.md no longer gives 6% as a safe margin. But the owner chose a limit on the bolts alone on the
strength of that figure, so should see this.

### 2. A fresh head on a hoop that rocks is refused an easy pitch, or given turns that spoil it

Both are 14 inch, 450 g/m² snares with `"limit": 40000` and `"snare_pitch": 560`. That pitch needs
about 30,450 N/m, which is nowhere near the limit.

| | `per_eighth` | `tensions` |
|-|-|-|
| a | `[300, 100, 0, -30, -40]` | `[90, 60, 90, 90, 60, 20, 20, 30, 60, 50, 50, 90]` |
| b | `[250, 100, 20, -10, -20]` | `[40, 10, 20, 50, 30, 20, 10, 20, 30, 20, 20, 20]` |

**Right answer:** each is tuned, with a worst beat under 1. Safe turns exist, and the program finds
all but the first. For (a), tighten bolt 7 by 1/8, which gives
`[90, 60, 50, 60, 60, 120, 320, 130, 60, 20, 10, 90]`. Enter that, and it ends at 560.23 Hz with a
worst beat of 0.23. For (b), tighten bolt 9 by 1/8, which gives
`[20, 10, 20, 50, 10, 10, 30, 120, 280, 120, 40, 10]`, and it ends at 559.93 Hz with 0.10.
NOTES.md lets the search miss, but README.md led one to expect that at the limit, and no owner would
accept (a) as optimized.

**What it did:** (a) exits 0 with 140 steps. They never touch bolt 1, which ends at 15810 N/m while
bolt 7 ends at 38980, and it warns of 10.70 beats a second. (b) exits 1 with "no way was found to
reach this pitch … The nearest was 15.66 Hz."

The same happens coming down from the limit, where commit 64a3308 mended other cases. With
`"limit": 32000`, `[315, 94, -32, -32]` and
`[31983, 31946, 31931, 31904, 31985, 31968, 31963, 31924, 31996, 31910]`, 517 Hz is refused. Loosen
bolt 10 by 1/8 first, and it's tuned to 516.94 Hz with 0.25.

It's uncommon: 51 of 8,000 random fresh heads, and none of those with example.json's
`[300, 110, 30, 0, -9]`.

### Known gaps that could hurt, for the owner to decide

- **A trial's rounding can carry a real head past its limit.** The limit is kept only if
  `per_eighth` is exact. Take a 15 inch, 300 g/m² tenor with 8 bolts at 1000 and a limit of 6000. A
  trial of 5 eighths on bolt 1 gives `[1242, 1087, 1017, 1002, 1002, 1002, 1017, 1087]`, which is
  rounded to `[48, 17, 3]`. For 283 Hz, it promises 5978 N/m at most. By the trial's unrounded
  figures, every bolt ends beyond the limit, at 6094 to 6156.
- **Fresh heads bring a good snare down, with no word that they did.** In example.json, put all of
  Snare 2's and Snare 3's bolts at 300. The lead snare gets 221 steps down to 56 Hz, with exit 0.
  README.md does say to set `snare_pitch`.
- **"Can't come up" arises without asking for a pitch at the limit,** since lowering puts the weak
  snare there. In example.json with `come_up`, give Snare 2 a limit of 30405, and its bolt 3 is left
  with play, with exit 0. This bears on the open question in NOTES.md.

### What was tried

- 12,000 random drums of 3 to 24 bolts, some with taps or `heard_hz`, each with and without
  `come_up`. Separate arithmetic followed the printed steps. The limit at the bolts, slack, totals,
  `Tap after`, the added steps and the skipped bolts were always right, and nothing panicked.
- 4,000 random corps with fresh, weak and over-tight snares, and 11,000 fresh or cramped heads
  against a separate search for a safe order.
- 150 tuned snares, entered again, against every turn of one or two eighths. None was sent round
  again. Two were left alone though a turn gained more than 0.10, by 0.14 and 0.18.
- Odd notes, names and numbers, every kind of `come_up` value, repeated and unknown fields, and
  files that were cut short, doubled, deeply nested or in UTF-16. No mistake got through.
- With `come_up`, 3,000 snares took 14 s, and one with 300 bolts near its limit took 22 s.
- The tones weren't checked against another solver.

## 2027-01-09, a second review, of 577b8f0

Three bugs, all seen in the built program. The first two widen those above, which are still open, to
heads that are even or nearly so. The third is small. The first gap, on `heard_hz`, is the likeliest
to hurt a tuner.

### 1. The steps stress a nearly even head 12% over its limit

    {"snare_pitch": 635, "drums": [{"name": "S", "kind": "snare", "diameter_inches": 14,
      "grams_per_square_meter": 450, "limit": 40000, "per_eighth": [500, 436, 333, 227, 135, 64, 17],
      "tensions": [36200, 35500, 36600, 35600, 35700, 36600, 36000, 35800, 35300, 35900, 36500, 35300]}]}

**Right answer:** the stress inside stays under about 42,400 N/m. Every bolt starts within 2% of the
mean, and README.md now says that a 6% margin is enough for a nearly even head. The same totals, an
eighth at a time with each bolt's spread evenly through the list, never pass 40,200 inside or 39,600
at a bolt.

**What it did:** exit 0, 36 steps and no warning. After step 19 the bolts are at 36603, 37412,
39404, 39278, 39333, 39206, 37585, 35873, 34432, 34115, 34757 and 34630. By a separate solution of
the same model, the stress is then **44,790 N/m**. It starts at 36,760 and ends at 39,480.

This is a stiff hoop, where a turn reaches far around the rim. Of 6,000 random snares within 2% of
even, 67 passed the margin, and none of those with example.json's `[300, 110, 30, 0, -9]`.

### 2. A perfectly even fresh head is refused a pitch that's well within its limit

Take a 14 inch, 450 g/m² snare with 12 bolts at 400, `"limit": 40000`, `"snare_pitch": 615` and a
`per_eighth` of `[300, 76, -6, -26, -39, -49, -52]`.

**Right answer:** tighten every bolt 227/8, which gives 614.92 Hz with no beat. An eighth at a time
in the usual crossing order, every bolt stays between 260 and 36860. README.md warns that the search
can miss when bolts start nearly slack, but here they all just need the same turn.

**What it did:** "no way was found to reach this pitch … The nearest was 609.54 Hz." It says the
same for 620, 625 and 630 Hz.

### 3. A lopsided snare's tones are further off than README.md says

Take a 14 inch, 450 g/m² snare with bolts 1 to 6 at 36000 and 7 to 12 at 24000.

**Right answer:** mode (3,1) is now 1407.40 & 1418.48 Hz, by a separate solver that gave the same
figures with a larger basis. README.md allows "up to about 0.05 Hz" when bolts are 20% from their
mean.

**What it did:** it printed 1407.62 & 1418.72, which is 0.24 Hz off. The pitch is right, and the
beats are within 0.02, so no tuner would hear it.

### Known gaps that could hurt, for the owner to decide

- **With `heard_hz` on only some snares, they're pulled apart and reported as matching.** README.md
  says that the field is optional and that a real drum sounds lower, so heard pitches get matched to
  uncorrected ones. In example.json, give just the lead snare `"heard_hz": 490`. It gets 94 steps,
  from about 30,700 to 39,100 N/m, with exit 0, no warning, and "The highest and lowest tuned snares
  beat 0.12 times a second." Snare 2 is the same make of drum, so it would really sound about
  482 Hz, against the lead's 553.
- **Lowering can stop at a pitch that leaves the weak snare beating hard.** Take two 14 inch,
  450 g/m² snares with `[300, 110, 30, 0, -9]`. One has 10 bolts at 31000 and a limit of 40000. The
  other has a limit of 30528 and
  `[30528, 30294, 29336, 29980, 30528, 30528, 30528, 29425, 30528, 30528]`. They're lowered to its
  own 557.84 Hz, so it gets no turns and beats 6.57 times a second, with exit 0. The report does say
  that it still beats. With `"snare_pitch": 556`, which is 6 cents lower, it ends at 1.20.
- **The taps that a pitch is said to need usually aren't enough to get it.** NOTES.md and README.md
  call that figure enough as a `tap_limit`, but it only ends that one refusal. In by_ear.json, ask
  for `"F3"`, and it "needs taps of 346.7 Hz". With that `tap_limit`, "no way was found", and 346.8
  works. That second refusal came in 1,403 of 1,956 random cases.

### What was tried

- The tones of 1,200 heads of 3 to 24 bolts, against a solver with its own stress and basis. With
  bolts within 5% of their mean, they agreed to 0.01 Hz. From 35%, the tones that are called (3,1)
  can be a higher pair's, and at 80%, two heads that are just slack were given tones.
- 6,000 drums with room to turn, against a separate search on worst beat plus miss in pitch. It beat
  the program by more than 0.2 in 16 of them, and never by 0.5.
- 7,600 corps with weak snares. 3,000 of them, some with taps or `heard_hz`, were also listed
  backward, which changed no drum's report. 600 were entered again after tuning, and their target
  fell by at most 1 Hz. The slowest of those took 6 s.
- 4,000 drums with taps and a trial. The printed `per_eighth` always gave the same report. Asking
  for "The nearest was" always tuned the drum, and the pitch at the limit never needed more.
- The ends of the ranges for size, mass, tension and pitch. Links, a folder, a slow pipe, closed and
  full streams, a byte order mark, CRLF, and the program piped into itself. Nothing panicked.
