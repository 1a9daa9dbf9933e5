// How the command chooses the snares' pitch, and what it says about it.
import server/scenarios { CommandResult, run_command, write_file }
import ../main { expect_rejected, summary_of, with_tool }
import ../sample_files { corps_of, even_snare, snare_a, snare_entry, tenor, tenor_entry }

test "a snare_pitch follows the band's reference, and leaves a tenor its own note" with scenarios {
  with_tool(() => {
    snare = tenor.replace(`"tenor", "pitch": "A3"`, `"snare"`).replace("Tenor", "Snare")
    file = corps_of([snare, tenor], `"a4_hz": 480, "snare_pitch": "Bb3"`)
    result = run_command("", input: file)
    expect result.exit_code == 0 and result.stdout.starts_with("== Snare: Bb3, 254.27 Hz ==")
    expect result.stdout.contains("== Tenor: A3, 240.00 Hz ==")
  })
}

test "a snare and a bass drum are tuned to a sharp and a flat, from a named file" with scenarios {
  with_tool(() => {
    lead = snare_entry("Lead", [35200, 34900, 35400, 35000, 35300, 34800])
    tensions = [4100, 4220, 4050, 4180, 4140, 4090, 4200, 4110]
    bass = tenor_entry("Bass", "Bb2", tensions, inches: 28, per_eighth: [45, 15, 3])
    write_file("corps.json", corps_of([lead, bass], `"a4_hz": 480, "snare_pitch": "C#5"`))
    expected = """
      == Lead: C#5, 604.76 Hz ==

      Step  Bolt  Turn
         1     4  tighten 2/8
         2     2  tighten 2/8
         3     5  loosen  1/8
         4     3  loosen  1/8
         5     6  tighten 2/8

      Bolt  Total        N/m now  N/m after
         1  leave          35200      35580
         2  tighten 2/8    34900      35510
         3  loosen  1/8    35400      35510
         4  tighten 2/8    35000      35500
         5  loosen  1/8    35300      35410
         6  tighten 2/8    34800      35410

      Mode   Hz now             Beats/s  Hz after           Beats/s
      (0,1)  601.20                   -  604.50                   -
      (1,1)  957.91 & 957.92       0.01  962.93 & 963.43       0.49
      (2,1)  1283.88 & 1283.89     0.01  1290.90 & 1290.98     0.08
      (0,2)  1379.99                  -  1387.59                  -
      (3,1)  1595.02 & 1595.02     0.01  1603.78 & 1603.78     0.00

      == Bass: Bb2, 127.14 Hz ==

      Step  Bolt  Turn
         1     1  tighten 2/8
         2     3  tighten 2/8
         3     7  loosen  2/8
         4     2  loosen  2/8
         5     6  tighten 2/8
         6     4  loosen  1/8
         7     8  tighten 2/8
         8     3  tighten 2/8
         9     2  loosen  1/8
        10     6  tighten 1/8

      Bolt  Total        N/m now  N/m after
         1  tighten 2/8     4100       4181
         2  loosen  3/8     4220       4178
         3  tighten 4/8     4050       4176
         4  loosen  1/8     4180       4195
         5  leave           4140       4176
         6  tighten 3/8     4090       4198
         7  loosen  2/8     4200       4191
         8  tighten 2/8     4110       4200

      Mode   Hz now           Beats/s  Hz after         Beats/s
      (0,1)  126.38                 -  127.15                 -
      (1,1)  201.31 & 201.42     0.11  202.54 & 202.65     0.11
      (2,1)  269.81 & 269.98     0.17  271.50 & 271.58     0.07
      (0,2)  290.08                 -  291.87                 -
      (3,1)  335.30 & 335.31     0.02  337.34 & 337.35     0.01

      == Summary ==

      Drum  Target Hz  Hz after  Cents off  Worst beat/s  Steps
      Lead     604.76    604.50       -0.7          0.49      5
      Bass     127.14    127.15       +0.2          0.11     10

      """
    expect run_command("corps.json") == CommandResult { stdout: expected }
  })
}

test "a snare that's beyond its limit is refused, and the other two meet halfway" with scenarios {
  with_tool(() => {
    over = snare_entry("Over", [20100, 20000, 20300, 19900, 20000, 20200], limit: 20_200)
    file = corps_of([over, snare_a, snare_entry("B", [31000, 31300, 30900, 31100, 31200, 30950])])
    expected = """
      == Over: 561.82 Hz ==

      Refused: bolt 3 is at 20300 N/m, which is beyond the limit of 20200 N/m.
      Slacken the head, and measure it again.

      Mode   Hz now             Beats/s
      (0,1)  454.76                   -
      (1,1)  723.56 & 725.61       2.06
      (2,1)  971.00 & 971.27       0.27
      (0,2)  1043.91                  -
      (3,1)  1206.48 & 1206.49     0.01

      == A: 561.82 Hz ==

      Step  Bolt  Turn
         1     1  tighten 1/8
         2     2  loosen  1/8
         3     5  tighten 1/8
         4     3  tighten 2/8
         5     6  tighten 1/8

      Bolt  Total        N/m now  N/m after
         1  tighten 1/8    30200      30590
         2  loosen  1/8    30400      30460
         3  tighten 2/8    30100      30650
         4  leave          30300      30630
         5  tighten 1/8    30250      30750
         6  tighten 1/8    30150      30640

      Mode   Hz now             Beats/s  Hz after           Beats/s
      (0,1)  557.97                   -  561.52                   -
      (1,1)  888.45 & 889.62       1.17  894.57 & 894.82       0.25
      (2,1)  1191.46 & 1191.65     0.19  1199.14 & 1199.18     0.04
      (0,2)  1280.78                  -  1288.93                  -
      (3,1)  1480.32 & 1480.32     0.00  1489.75 & 1489.75     0.00

      == B: 561.82 Hz ==

      Step  Bolt  Turn
         1     4  loosen  1/8
         2     2  loosen  2/8
         3     5  loosen  1/8

      Bolt  Total        N/m now  N/m after
         1  leave          31000      30750
         2  loosen  2/8    31300      30670
         3  leave          30900      30540
         4  loosen  1/8    31100      30630
         5  loosen  1/8    31200      30790
         6  leave          30950      30750

      Mode   Hz now             Beats/s  Hz after           Beats/s
      (0,1)  565.68                   -  562.15                   -
      (1,1)  900.38 & 902.26       1.88  895.45 & 895.94       0.49
      (2,1)  1207.88 & 1208.16     0.28  1200.45 & 1200.53     0.08
      (0,2)  1298.51                  -  1290.37                  -
      (3,1)  1500.77 & 1500.78     0.01  1491.41 & 1491.41     0.00

      == Summary ==

      Drum  Target Hz  Hz after  Cents off  Worst beat/s  Steps
      Over     561.82   refused
      A        561.82    561.52       -0.9          0.25      5
      B        561.82    562.15       +1.0          0.49      3

      The highest and lowest tuned snares beat 0.63 times a second.

      """
    expect run_command("", input: file) == CommandResult { exit_code: 1, stdout: expected }
  })
}

test "one fresh, loose head doesn't pull its only partner down" with scenarios {
  with_tool(() => {
    result =
      run_command("", input: corps_of([even_snare("A", 30_000), even_snare("Fresh", 26_185)]))
    expect result.exit_code == 0 and summary_of(result) == """
      Drum   Target Hz  Hz after  Cents off  Worst beat/s  Steps
      A         555.81    555.81        0.0          0.00      0
      Fresh     555.81    555.81        0.0          0.00     24

      The highest and lowest tuned snares beat 0.00 times a second.

      """
  })
}

fn good_and_two_fresh(fresh: Int) -> Text {
  snares = [("Good", 30_000), ("Fresh 1", fresh), ("Fresh 2", fresh)]
  corps_of(snares.map(((name, tension)) => even_snare(name, tension, per_eighth: [900, 330, 90])))
}

test "a file is rejected if fresh heads would bring a good snare down over 600 cents"
    with scenarios {
  with_tool(() => {
    expect_rejected(
      good_and_two_fresh(each(14_900, 300)),
      "the snares' median is more than 600 cents below Good, so set snare_pitch",
    )
  })
}

test "a good snare still comes down to a median that's just within 600 cents" with scenarios {
  with_tool(() => {
    expected = """
      == Good: 394.32 Hz ==

      Step  Bolt  Turn
         1     1  loosen  2/8
         2     4  loosen  2/8
         3     2  loosen  2/8
         4     5  loosen  2/8
         5     3  loosen  2/8
         6     6  loosen  2/8
         7     1  loosen  2/8
         8     4  loosen  2/8
         9     2  loosen  2/8
        10     5  loosen  2/8
        11     3  loosen  2/8
        12     6  loosen  2/8
        13     1  loosen  2/8
        14     4  loosen  2/8
        15     2  loosen  2/8
        16     5  loosen  2/8
        17     3  loosen  2/8
        18     6  loosen  2/8
        19     1  loosen  2/8
        20     4  loosen  2/8
        21     2  loosen  2/8
        22     5  loosen  2/8
        23     3  loosen  2/8
        24     6  loosen  2/8
        25     4  loosen  1/8
        26     2  loosen  1/8
        27     6  loosen  1/8

      Bolt  Total        N/m now  N/m after
         1  loosen  8/8    30000      15420
         2  loosen  9/8    30000      15000
         3  loosen  8/8    30000      15420
         4  loosen  9/8    30000      15000
         5  loosen  8/8    30000      15420
         6  loosen  9/8    30000      15000

      Mode   Hz now             Beats/s  Hz after           Beats/s
      (0,1)  555.81                   -  395.76                   -
      (1,1)  885.59 & 885.59       0.00  630.57 & 630.57       0.00
      (2,1)  1186.96 & 1186.96     0.00  845.16 & 845.16       0.00
      (0,2)  1275.82                  -  908.39                   -
      (3,1)  1474.60 & 1474.60     0.00  1049.97 & 1050.00     0.03

      == Fresh 1: 394.32 Hz ==

      No turns are needed.

      Mode   Hz now             Beats/s  Hz after           Beats/s
      (0,1)  394.32                   -  394.32                   -
      (1,1)  628.29 & 628.29       0.00  628.29 & 628.29       0.00
      (2,1)  842.10 & 842.10       0.00  842.10 & 842.10       0.00
      (0,2)  905.14                   -  905.14                   -
      (3,1)  1046.17 & 1046.17     0.00  1046.17 & 1046.17     0.00

      == Fresh 2: 394.32 Hz ==

      No turns are needed.

      Mode   Hz now             Beats/s  Hz after           Beats/s
      (0,1)  394.32                   -  394.32                   -
      (1,1)  628.29 & 628.29       0.00  628.29 & 628.29       0.00
      (2,1)  842.10 & 842.10       0.00  842.10 & 842.10       0.00
      (0,2)  905.14                   -  905.14                   -
      (3,1)  1046.17 & 1046.17     0.00  1046.17 & 1046.17     0.00

      == Summary ==

      Drum     Target Hz  Hz after  Cents off  Worst beat/s  Steps
      Good        394.32    395.76       +6.3          0.03     27
      Fresh 1     394.32    394.32        0.0          0.00      0
      Fresh 2     394.32    394.32        0.0          0.00      0

      The highest and lowest tuned snares beat 1.43 times a second.

      """
    expect run_command("", input: good_and_two_fresh(15_100)) == CommandResult { stdout: expected }
  })
}

test "the summary says how well the snares match, and which one held them down" with scenarios {
  with_tool(() => {
    snare = tenor.replace(`"tenor", "pitch": "A3"`, `"snare"`)
    weak = snare.replace("Tenor", "Weak").replace("6000", "4050")
    high = snare.replace("Tenor", "High").replace("300", "275")
    result = run_command("", input: corps_of([weak, high]))
    expect result.exit_code == 0
    expect result.stdout.cut_text("== Summary ==\n\n").1 == """
      Drum  Target Hz  Hz after  Cents off  Worst beat/s  Steps
      Weak     218.17    218.17        0.0          0.17      8
      High     218.17    218.23       +0.5          0.28      9

      The snares' pitch was lowered so that Weak can reach it.

      The highest and lowest tuned snares beat 0.06 times a second.

      """
  })
}

// Runs two sound snares at 555.81 Hz, and a weak one with every bolt at its limit.
fn run_with_weak_snare(limit: Int) -> CommandResult {
  weak = even_snare("Weak", limit, limit, mass: 451)
  run_command("", input: corps_of([even_snare("A", 30_000), weak, even_snare("C", 30_000)]))
}

test "the snares are lowered by just under a semitone" with scenarios {
  with_tool(() => {
    result = run_with_weak_snare(26_800)
    expect result.exit_code == 0 and summary_of(result) == """
      Drum  Target Hz  Hz after  Cents off  Worst beat/s  Steps
      A        524.75    524.64       -0.3          0.00     18
      Weak     524.75    524.75        0.0          0.00      0
      C        524.75    524.64       -0.3          0.00     18

      The snares' pitch was lowered so that Weak can reach it.

      The highest and lowest tuned snares beat 0.10 times a second.

      """
  })
}

test "a snare that would lower them by just over a semitone is refused" with scenarios {
  with_tool(() => {
    result = run_with_weak_snare(26_780)
    expect result.stdout.contains(
      "Refused: this pitch needs 30067 N/m, which is beyond the limit of 26780 N/m.\n"
        + "With every bolt at the limit, the head would sound 524.55 Hz.\n"
    )
    expect result.exit_code == 1 and summary_of(result) == """
      Drum  Target Hz  Hz after  Cents off  Worst beat/s  Steps
      A        555.81    555.81        0.0          0.00      0
      Weak     555.81   refused
      C        555.81    555.81        0.0          0.00      0

      The highest and lowest tuned snares beat 0.00 times a second.

      """
  })
}

test "the snares aren't lowered for a weak one if a jammed one would be refused" with scenarios {
  with_tool(() => {
    jammed = even_snare("Jammed", 30_000, limit: 30_010, per_eighth: [300, 92, 14, -21])
    weak = even_snare("Weak", 28_500, limit: 28_500, mass: 451)
    result = run_command("", input: corps_of([even_snare("A", 30_000), jammed, weak]))
    expect result.stdout.contains(
      "Refused: this pitch needs 30067 N/m, which is beyond the limit of 28500 N/m.\n"
        + "With every bolt at the limit, the head would sound 541.13 Hz.\n"
    )
    expect result.exit_code == 1 and summary_of(result) == """
      Drum    Target Hz  Hz after  Cents off  Worst beat/s  Steps
      A          555.81    555.81        0.0          0.00      0
      Jammed     555.81    555.81        0.0          0.00      0
      Weak       555.81   refused

      The highest and lowest tuned snares beat 0.00 times a second.

      """
  })
}
