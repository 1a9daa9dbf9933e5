// How the command matches snares by the pitches that were heard.
import server/scenarios { CommandResult, run_command }
import ../main { expect_rejected, with_tool }
import ../sample_files {
  corps_of, even_snare, snare_a, snare_entry, tapped_snare, tenor_entry, with_heard,
}

const snare_b = snare_entry("B", [32000, 32200, 31900, 32100, 32050, 31950])
const snare_c = tapped_snare("C", [921.4, 924.0, 919.8, 922.6, 923.1, 920.5], 1020)
const worn_snare = tapped_snare("Worn", [890.6, 891.2, 890.9, 891.3, 891.0, 890.8], 900)
const good_snare = snare_entry("Good", [28900, 29100, 28800, 29000, 28950, 28850])

test "the snares' median is that of their corrected pitches" with scenarios {
  with_tool(() => {
    file = corps_of([
      with_heard(snare_a, 557.97),
      with_heard(snare_b, 548.0),
      with_heard(snare_c, 551.5),
    ])
    expected = """
      == A: 551.50 Hz ==

      Step  Bolt  Turn
         1     1  loosen  1/8
         2     4  loosen  2/8
         3     2  loosen  2/8
         4     5  loosen  1/8
         5     6  loosen  1/8

      Bolt  Total        N/m now  N/m after
         1  loosen  1/8    30200      29540
         2  loosen  2/8    30400      29600
         3  leave          30100      29600
         4  loosen  2/8    30300      29500
         5  loosen  1/8    30250      29590
         6  loosen  1/8    30150      29510

      Mode   Hz now             Beats/s  Hz after           Beats/s
      (0,1)  557.97                   -  551.69                   -
      (1,1)  888.45 & 889.62       1.17  878.81 & 879.25       0.44
      (2,1)  1191.46 & 1191.65     0.19  1178.12 & 1178.19     0.07
      (0,2)  1280.78                  -  1266.36                  -
      (3,1)  1480.32 & 1480.32     0.00  1463.66 & 1463.66     0.00

      == B: 551.50 Hz ==

      Step  Bolt  Turn
         1     1  tighten 1/8
         2     2  loosen  1/8
         3     5  tighten 1/8
         4     3  tighten 2/8
         5     6  tighten 1/8

      Bolt  Total        N/m now  N/m after
         1  tighten 1/8    32000      32390
         2  loosen  1/8    32200      32260
         3  tighten 2/8    31900      32450
         4  leave          32100      32430
         5  tighten 1/8    32050      32550
         6  tighten 1/8    31950      32440

      Mode   Hz now             Beats/s  Hz after           Beats/s
      (0,1)  548.00                   -  551.30                   -
      (1,1)  914.54 & 915.68       1.14  920.50 & 920.74       0.24
      (2,1)  1226.43 & 1226.61     0.18  1233.88 & 1233.92     0.04
      (0,2)  1318.35                  -  1326.27                  -
      (3,1)  1523.75 & 1523.75     0.00  1532.92 & 1532.92     0.00

      == C: 551.50 Hz ==

      Step  Bolt  Turn         Tap after
         1     2  loosen  1/8      919.7
         2     5  loosen  1/8      918.8
         3     3  tighten 1/8      922.1
         4     6  tighten 1/8      922.8

      Bolt  Total        Tap now  Tap after
         1  leave          921.4      921.4
         2  loosen  1/8    924.0      921.7
         3  tighten 1/8    919.8      922.1
         4  leave          922.6      922.6
         5  loosen  1/8    923.1      920.8
         6  tighten 1/8    920.5      922.8

      Mode   Hz now             Beats/s  Hz after           Beats/s
      (0,1)  551.50                   -  551.50                   -
      (1,1)  921.22 & 922.56       1.34  921.67 & 922.12       0.46
      (2,1)  1235.49 & 1235.71     0.21  1235.57 & 1235.65     0.07
      (0,2)  1328.12                  -  1328.11                  -
      (3,1)  1535.03 & 1535.04     0.00  1535.04 & 1535.04     0.00

      == Summary ==

      Drum  Target Hz  Hz after  Cents off  Worst beat/s  Steps
      A        551.50    551.69       +0.6          0.44      5
      B        551.50    551.30       -0.6          0.24      5
      C        551.50    551.50        0.0          0.46      4

      The highest and lowest tuned snares beat 0.39 times a second.

      """
    expect run_command("", input: file) == CommandResult { stdout: expected }
  })
}

test "the snares are lowered to a corrected pitch" with scenarios {
  with_tool(() => {
    file = corps_of([with_heard(worn_snare, 532.0), with_heard(good_snare, 545.84)])
    expected = """
      == Worn: 537.39 Hz ==

      Step  Bolt  Turn         Tap after
         1     1  tighten 1/8      895.0
         2     4  tighten 1/8      895.7
         3     2  tighten 1/8      897.6
         4     5  tighten 1/8      897.4
         5     3  tighten 1/8      899.4
         6     6  tighten 1/8      899.3

      Bolt  Total        Tap now  Tap after
         1  tighten 1/8    890.6      899.1
         2  tighten 1/8    891.2      899.7
         3  tighten 1/8    890.9      899.4
         4  tighten 1/8    891.3      899.8
         5  tighten 1/8    891.0      899.5
         6  tighten 1/8    890.8      899.3

      Mode   Hz now             Beats/s  Hz after           Beats/s
      (0,1)  532.00                   -  537.06                   -
      (1,1)  890.91 & 891.01       0.10  899.38 & 899.48       0.10
      (2,1)  1194.14 & 1194.16     0.02  1205.49 & 1205.51     0.02
      (0,2)  1283.54                  -  1295.74                  -
      (3,1)  1483.53 & 1483.53     0.00  1497.63 & 1497.63     0.00

      == Good: 537.39 Hz ==

      Step  Bolt  Turn
         1     1  loosen  1/8
         2     4  loosen  2/8
         3     2  loosen  2/8
         4     5  loosen  2/8
         5     3  loosen  1/8
         6     6  loosen  1/8

      Bolt  Total        N/m now  N/m after
         1  loosen  1/8    28900      28180
         2  loosen  2/8    29100      28190
         3  loosen  1/8    28800      27970
         4  loosen  2/8    29000      27980
         5  loosen  2/8    28950      27960
         6  loosen  1/8    28850      28100

      Mode   Hz now             Beats/s  Hz after           Beats/s
      (0,1)  545.84                   -  537.57                   -
      (1,1)  869.11 & 870.31       1.20  856.38 & 856.68       0.30
      (2,1)  1165.56 & 1165.76     0.19  1147.97 & 1148.02     0.05
      (0,2)  1252.94                  -  1233.94                  -
      (3,1)  1448.14 & 1448.14     0.00  1426.19 & 1426.19     0.00

      == Summary ==

      Drum  Target Hz  Hz after  Cents off  Worst beat/s  Steps
      Worn     537.39    537.06       -1.1          0.10      6
      Good     537.39    537.57       +0.6          0.30      6

      The snares' pitch was lowered so that Worn can reach it.

      The highest and lowest tuned snares beat 0.51 times a second.

      """
    expect run_command("", input: file) == CommandResult { stdout: expected }
  })
}

test "snares that were all heard are matched, beside a tenor that wasn't" with scenarios {
  with_tool(() => {
    tensions = [4300, 4150, 4050, 4170, 4320, 4180, 4020, 4160]
    file = corps_of([
      with_heard(worn_snare, 532.0),
      with_heard(good_snare, 541.0),
      with_heard(snare_b.replace(`"B"`, `"Third"`), 548.0),
      tenor_entry("High tenor", "240", tensions, per_eighth: [60, 20, 4]),
    ])
    expected = """
      == Worn: 537.39 Hz ==

      Step  Bolt  Turn         Tap after
         1     1  tighten 1/8      895.0
         2     4  tighten 1/8      895.7
         3     2  tighten 1/8      897.6
         4     5  tighten 1/8      897.4
         5     3  tighten 1/8      899.4
         6     6  tighten 1/8      899.3

      Bolt  Total        Tap now  Tap after
         1  tighten 1/8    890.6      899.1
         2  tighten 1/8    891.2      899.7
         3  tighten 1/8    890.9      899.4
         4  tighten 1/8    891.3      899.8
         5  tighten 1/8    891.0      899.5
         6  tighten 1/8    890.8      899.3

      Mode   Hz now             Beats/s  Hz after           Beats/s
      (0,1)  532.00                   -  537.06                   -
      (1,1)  890.91 & 891.01       0.10  899.38 & 899.48       0.10
      (2,1)  1194.14 & 1194.16     0.02  1205.49 & 1205.51     0.02
      (0,2)  1283.54                  -  1295.74                  -
      (3,1)  1483.53 & 1483.53     0.00  1497.63 & 1497.63     0.00

      == Good: 537.39 Hz ==

      Step  Bolt  Turn
         1     1  loosen  1/8
         2     4  loosen  1/8
         3     2  loosen  1/8
         4     5  loosen  1/8

      Bolt  Total        N/m now  N/m after
         1  loosen  1/8    28900      28460
         2  loosen  1/8    29100      28660
         3  leave          28800      28520
         4  loosen  1/8    29000      28560
         5  loosen  1/8    28950      28510
         6  leave          28850      28570

      Mode   Hz now             Beats/s  Hz after           Beats/s
      (0,1)  541.00                   -  537.37                   -
      (1,1)  869.11 & 870.31       1.20  863.65 & 864.10       0.45
      (2,1)  1165.56 & 1165.76     0.19  1157.81 & 1157.89     0.07
      (0,2)  1252.94                  -  1244.53                  -
      (3,1)  1448.14 & 1448.14     0.00  1438.44 & 1438.44     0.00

      == Third: 537.39 Hz ==

      Step  Bolt  Turn
         1     1  loosen  2/8
         2     4  loosen  2/8
         3     2  loosen  2/8
         4     5  loosen  2/8
         5     3  loosen  1/8
         6     6  loosen  2/8
         7     4  loosen  1/8
         8     2  loosen  1/8

      Bolt  Total        N/m now  N/m after
         1  loosen  2/8    32000      30760
         2  loosen  3/8    32200      30820
         3  loosen  1/8    31900      30820
         4  loosen  3/8    32100      30720
         5  loosen  2/8    32050      30810
         6  loosen  2/8    31950      30730

      Mode   Hz now             Beats/s  Hz after           Beats/s
      (0,1)  548.00                   -  537.14                   -
      (1,1)  914.54 & 915.68       1.14  896.77 & 897.20       0.43
      (2,1)  1226.43 & 1226.61     0.18  1202.19 & 1202.26     0.07
      (0,2)  1318.35                  -  1292.23                  -
      (3,1)  1523.75 & 1523.75     0.00  1493.57 & 1493.57     0.00

      == High tenor: 240.00 Hz ==

      Step  Bolt  Turn
         1     1  loosen  1/8
         2     5  loosen  2/8
         3     3  tighten 2/8
         4     7  tighten 2/8
         5     2  tighten 1/8
         6     6  tighten 1/8
         7     4  tighten 1/8
         8     8  tighten 1/8
         9     3  tighten 1/8
        10     7  tighten 2/8

      Bolt  Total        N/m now  N/m after
         1  loosen  1/8     4300       4308
         2  tighten 1/8     4150       4258
         3  tighten 3/8     4050       4258
         4  tighten 1/8     4170       4258
         5  loosen  2/8     4320       4268
         6  tighten 1/8     4180       4288
         7  tighten 4/8     4020       4288
         8  tighten 1/8     4160       4288

      Mode   Hz now           Beats/s  Hz after         Beats/s
      (0,1)  236.84                 -  239.88                 -
      (1,1)  374.83 & 379.88     5.05  382.08 & 382.35     0.27
      (2,1)  505.21 & 505.73     0.52  512.24 & 512.32     0.08
      (0,2)  544.20                 -  550.64                 -
      (3,1)  627.93 & 628.24     0.32  636.42 & 636.43     0.02

      == Summary ==

      Drum        Target Hz  Hz after  Cents off  Worst beat/s  Steps
      Worn           537.39    537.06       -1.1          0.10      6
      Good           537.39    537.37       -0.1          0.45      4
      Third          537.39    537.14       -0.8          0.43      8
      High tenor     240.00    239.88       -0.8          0.27     10

      The snares' pitch was lowered so that Worn can reach it.

      The highest and lowest tuned snares beat 0.32 times a second.

      """
    expect run_command("", input: file) == CommandResult { stdout: expected }
  })
}

test "a file is rejected if just one of its snares wasn't heard" with scenarios {
  with_tool(() => {
    expect_rejected(
      corps_of([snare_a, with_heard(snare_b, 548.0), with_heard(snare_c, 551.5)]),
      `"drums[0].heard_hz": is needed for A, since another snare has it`,
    )
    expect_rejected(
      corps_of([with_heard(worn_snare, 532.0), good_snare]),
      `"drums[1].heard_hz": is needed for Good, since another snare has it`,
    )
  })
}

test "a file is rejected if only its lead snare was heard" with scenarios {
  with_tool(() => {
    expect_rejected(
      corps_of([
        with_heard(even_snare("Lead", 30_700), 490.0),
        even_snare("Snare 2", 29_700),
        even_snare("Snare 3", 30_000),
      ]),
      `"drums[1].heard_hz": is needed for Snare 2, since another snare has it`,
    )
  })
}

test "a missing heard_hz is reported before a median that's far below a snare" with scenarios {
  with_tool(() => {
    expect_rejected(
      corps_of([
        with_heard(snare_entry("Good", [30_000; 6]), 540.0),
        snare_entry("Fresh 1", [300; 6]),
        snare_entry("Fresh 2", [300; 6]),
      ]),
      `"drums[1].heard_hz": is needed for Fresh 1, since another snare has it`,
    )
  })
}
