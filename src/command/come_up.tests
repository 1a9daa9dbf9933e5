// What the command prints with `come_up`.
import server/scenarios { CommandResult, run_command }
import ../main { expect_rejected, summary_of, with_tool }
import ../sample_files { by_ear, corps_of, snare_entry, tenor_entry }

const high_tenor = tenor_entry("High", "A3", [4210, 4400, 4190, 4130, 4270, 4160, 4230, 4370])

// Returns a file for a band whose A4 is 480 Hz. `value` is any JSON.
fn with_come_up(value: Str, drums: [Text]) -> Text {
  corps_of(drums, "\"a4_hz\": 480, \"come_up\": {value}")
}

test "with come_up, each loosened bolt ends with an eighth down and an eighth up" with scenarios {
  with_tool(() => {
    expected = """
      == High: A3, 240.00 Hz ==

      Step  Bolt  Turn
         1     1  tighten 2/8
         2     5  loosen  1/8
         3     3  tighten 2/8
         4     7  tighten 1/8
         5     2  loosen  2/8
         6     6  tighten 2/8
         7     4  tighten 2/8
         8     8  loosen  2/8
         9     1  tighten 2/8
        10     2  loosen  2/8
        11     8  loosen  1/8
        12     2  loosen  1/8
        13     2  tighten 1/8
        14     5  loosen  1/8
        15     5  tighten 1/8
        16     8  loosen  1/8
        17     8  tighten 1/8

      Bolt  Total        N/m now  N/m after
         1  tighten 4/8     4210       4310
         2  loosen  4/8     4400       4280
         3  tighten 2/8     4190       4270
         4  tighten 2/8     4130       4270
         5  loosen  1/8     4270       4290
         6  tighten 2/8     4160       4280
         7  tighten 1/8     4230       4270
         8  loosen  3/8     4370       4290

      Mode   Hz now           Beats/s  Hz after         Beats/s
      (0,1)  238.98                 -  240.05                 -
      (1,1)  380.35 & 381.17     0.82  382.21 & 382.75     0.54
      (2,1)  510.08 & 510.55     0.47  512.60 & 512.65     0.05
      (0,2)  548.53                 -  551.01                 -
      (3,1)  633.96 & 634.01     0.05  636.84 & 636.87     0.03

      == Summary ==

      Drum  Target Hz  Hz after  Cents off  Worst beat/s  Steps
      High     240.00    240.05       +0.3          0.54     17

      """
    expect run_command("", input: with_come_up("true", [high_tenor]))
      == CommandResult { stdout: expected }
  })
}

test "the steps that come up have their taps" with scenarios {
  with_tool(() => {
    file = by_ear.replace(`"drums"`, `"come_up": true, "drums"`)
    expected = """
      == Low: D3, 160.18 Hz ==

      From the trial turn, per_eighth is [48, 17, 3, 0, -1].

      Step  Bolt  Turn         Tap after
         1     1  loosen  1/8      284.4
         2     5  tighten 2/8      286.6
         3     3  loosen  2/8      286.5
         4     7  tighten 2/8      287.3
         5     2  tighten 2/8      283.1
         6     4  tighten 2/8      288.1
         7     8  tighten 2/8      285.3
         8     5  tighten 1/8      290.0
         9     3  loosen  1/8      287.3
        10     2  tighten 2/8      286.9
        11     4  tighten 2/8      292.2
        12     8  tighten 2/8      289.4
        13     2  tighten 2/8      291.3
        14     8  tighten 1/8      291.6
        15     1  loosen  1/8      289.9
        16     1  tighten 1/8      291.8
        17     3  loosen  1/8      289.5
        18     3  tighten 1/8      291.5

      Bolt  Total        Tap now  Tap after
         1  loosen  1/8    286.4      291.8
         2  tighten 6/8    281.2      291.4
         3  loosen  3/8    290.3      291.5
         4  tighten 4/8    283.9      292.3
         5  tighten 3/8    282.6      291.3
         6  leave          287.5      291.8
         7  tighten 2/8    283.1      290.9
         8  tighten 5/8    280.4      291.6

      Mode   Hz now           Beats/s  Hz after         Beats/s
      (0,1)  156.30                 -  160.24                 -
      (1,1)  283.77 & 285.03     1.26  291.49 & 291.68     0.19
      (2,1)  380.86 & 381.46     0.60  390.76 & 390.86     0.11
      (0,2)  409.74                 -  420.07                 -
      (3,1)  473.50 & 473.60     0.10  485.51 & 485.52     0.01

      == Summary ==

      Drum  Target Hz  Hz after  Cents off  Worst beat/s  Steps
      Low      160.18    160.24       +0.7          0.19     18

      """
    expect run_command("", input: file) == CommandResult { stdout: expected }
  })
}

test "come_up adds nothing to a drum that's only tightened, left alone or refused" with scenarios {
  with_tool(() => {
    drums: List<Text> = [
      tenor_entry("Flat", "A3", [4050, 4010, 4080, 4040, 4000, 4070]),
      tenor_entry("Still", "A3", [4277; 6]),
      tenor_entry("Tight", "E4", [4200, 4350, 4180, 4260, 4310, 4230]),
    ]
    file = with_come_up("true", drums)
    expected = """
      == Flat: A3, 240.00 Hz ==

      Step  Bolt  Turn
         1     1  tighten 2/8
         2     4  tighten 2/8
         3     2  tighten 2/8
         4     5  tighten 2/8
         5     3  tighten 1/8
         6     6  tighten 2/8
         7     4  tighten 1/8
         8     2  tighten 1/8
         9     5  tighten 1/8

      Bolt  Total        N/m now  N/m after
         1  tighten 2/8     4050       4270
         2  tighten 3/8     4010       4250
         3  tighten 1/8     4080       4260
         4  tighten 3/8     4040       4300
         5  tighten 3/8     4000       4280
         6  tighten 2/8     4070       4290

      Mode   Hz now           Beats/s  Hz after         Beats/s
      (0,1)  233.20                 -  239.84                 -
      (1,1)  370.93 & 372.20     1.27  381.96 & 382.32     0.35
      (2,1)  497.88 & 498.10     0.21  512.15 & 512.21     0.06
      (0,2)  535.33                 -  550.53                 -
      (3,1)  618.67 & 618.68     0.01  636.30 & 636.30     0.00

      == Still: A3, 240.00 Hz ==

      No turns are needed.

      Mode   Hz now           Beats/s  Hz after         Beats/s
      (0,1)  239.89                 -  239.89                 -
      (1,1)  382.23 & 382.23     0.00  382.23 & 382.23     0.00
      (2,1)  512.30 & 512.30     0.00  512.30 & 512.30     0.00
      (0,2)  550.65                 -  550.65                 -
      (3,1)  636.45 & 636.45     0.00  636.45 & 636.45     0.00

      == Tight: E4, 359.59 Hz ==

      Refused: this pitch needs 9611 N/m, which is beyond the limit of 6000 N/m.
      With every bolt at the limit, the head would sound 284.13 Hz.

      Mode   Hz now           Beats/s
      (0,1)  239.28                 -
      (1,1)  380.07 & 382.41     2.34
      (2,1)  510.79 & 511.05     0.26
      (0,2)  549.35                 -
      (3,1)  634.75 & 634.77     0.02

      == Summary ==

      Drum   Target Hz  Hz after  Cents off  Worst beat/s  Steps
      Flat      240.00    239.84       -1.2          0.35      9
      Still     240.00    239.89       -0.8          0.00      0
      Tight     359.59   refused

      """
    expect run_command("", input: file) == CommandResult { exit_code: 1, stdout: expected }
  })
}

test "come_up applies to every snare" with scenarios {
  with_tool(() => {
    snares = [
      ("Lead", [30100, 29900, 30050, 30200, 29950, 30000, 30150, 29850, 30000, 30100]),
      ("Second", [31300, 30900, 31150, 30700, 31050, 31250, 30800, 31000, 31400, 31100]),
      ("Third", [29300, 29650, 29500, 30600, 29400, 29250, 29550, 29700, 29350, 29450]),
    ]
    drums =
      snares.map(((name, tensions)) => snare_entry(name, tensions, per_eighth: [300, 100, 20]))
    file = corps_of(drums, `"come_up": true`)
    expected = """
      == Lead: 556.09 Hz ==

      The head is on pitch. It still beats, but no safe turns were found that improve it.

      Mode   Hz now             Beats/s  Hz after           Beats/s
      (0,1)  556.09                   -  556.09                   -
      (1,1)  885.80 & 886.27       0.47  885.80 & 886.27       0.47
      (2,1)  1187.40 & 1187.71     0.31  1187.40 & 1187.71     0.31
      (0,2)  1276.45                  -  1276.45                  -
      (3,1)  1475.28 & 1475.39     0.11  1475.28 & 1475.39     0.11

      == Second: 556.09 Hz ==

      Step  Bolt  Turn
         1     1  loosen  2/8
         2     6  loosen  2/8
         3     3  loosen  2/8
         4     8  loosen  1/8
         5     5  loosen  2/8
         6    10  loosen  1/8
         7     2  loosen  1/8
         8     7  loosen  1/8
         9     9  loosen  2/8
        10     1  loosen  1/8
        11     6  loosen  1/8
        12     3  loosen  1/8
        13     9  loosen  2/8
        14     1  loosen  1/8
        15     1  tighten 1/8
        16     2  loosen  1/8
        17     2  tighten 1/8
        18     3  loosen  1/8
        19     3  tighten 1/8
        20     5  loosen  1/8
        21     5  tighten 1/8
        22     6  loosen  1/8
        23     6  tighten 1/8
        24     7  loosen  1/8
        25     7  tighten 1/8
        26     8  loosen  1/8
        27     8  tighten 1/8
        28     9  loosen  1/8
        29     9  tighten 1/8
        30    10  loosen  1/8
        31    10  tighten 1/8

      Bolt  Total        N/m now  N/m after
         1  loosen  3/8    31300      30060
         2  loosen  1/8    30900      29980
         3  loosen  3/8    31150      30050
         4  leave          30700      30120
         5  loosen  2/8    31050      30070
         6  loosen  3/8    31250      30030
         7  loosen  1/8    30800      29980
         8  loosen  1/8    31000      30120
         9  loosen  4/8    31400      29920
        10  loosen  1/8    31100      30060

      Mode   Hz now             Beats/s  Hz after           Beats/s
      (0,1)  565.59                   -  556.17                   -
      (1,1)  900.53 & 901.81       1.27  886.04 & 886.30       0.26
      (2,1)  1207.41 & 1208.24     0.83  1187.60 & 1187.86     0.25
      (0,2)  1298.27                  -  1276.64                  -
      (3,1)  1500.37 & 1500.69     0.32  1475.51 & 1475.60     0.09

      == Third: 556.09 Hz ==

      Step  Bolt  Turn
         1     1  tighten 2/8
         2     6  tighten 1/8
         3     3  tighten 2/8
         4     5  tighten 2/8
         5     2  loosen  1/8
         6     7  tighten 1/8
         7     4  loosen  2/8
         8     9  tighten 2/8
         9     1  tighten 1/8
        10     3  tighten 1/8
        11     5  tighten 1/8
        12     4  loosen  2/8
        13     2  loosen  1/8
        14     2  tighten 1/8
        15     4  loosen  1/8
        16     4  tighten 1/8

      Bolt  Total        N/m now  N/m after
         1  tighten 3/8    29300      30200
         2  loosen  1/8    29650      29870
         3  tighten 3/8    29500      30020
         4  loosen  4/8    30600      30000
         5  tighten 3/8    29400      30080
         6  tighten 1/8    29250      29870
         7  tighten 1/8    29550      30050
         8  leave          29700      30020
         9  tighten 2/8    29350      30030
        10  leave          29450      29930

      Mode   Hz now             Beats/s  Hz after           Beats/s
      (0,1)  551.85                   -  555.87                   -
      (1,1)  877.51 & 881.05       3.55  885.59 & 885.80       0.21
      (2,1)  1177.93 & 1178.93     0.99  1187.01 & 1187.18     0.17
      (0,2)  1266.83                  -  1275.96                  -
      (3,1)  1463.85 & 1464.20     0.35  1474.74 & 1474.81     0.07

      == Summary ==

      Drum    Target Hz  Hz after  Cents off  Worst beat/s  Steps
      Lead       556.09    556.09        0.0          0.47      0
      Second     556.09    556.17       +0.3          0.26     31
      Third      556.09    555.87       -0.7          0.21     16

      The highest and lowest tuned snares beat 0.30 times a second.

      """
    expect run_command("", input: file) == CommandResult { stdout: expected }
  })
}

test "bolts come up on a hoop that rocks, if there's room" with scenarios {
  with_tool(() => {
    tensions = [3560, 3490, 3610, 3420, 3530, 3580, 3450, 3500]
    mid = tenor_entry("Mid", "G3", tensions, per_eighth: [55, 18, 0, -2, -6])
    file = with_come_up("true", [mid])
    expected = """
      == Mid: G3, 213.82 Hz ==

      Step  Bolt  Turn
         1     1  loosen  2/8
         2     5  loosen  2/8
         3     3  loosen  2/8
         4     6  loosen  2/8
         5     4  tighten 1/8
         6     8  loosen  1/8
         7     1  loosen  1/8
         8     3  loosen  2/8
         9     6  loosen  1/8
        10     1  loosen  1/8
        11     1  tighten 1/8
        12     3  loosen  1/8
        13     3  tighten 1/8
        14     5  loosen  1/8
        15     5  tighten 1/8
        16     6  loosen  1/8
        17     6  tighten 1/8
        18     8  loosen  1/8
        19     8  tighten 1/8

      Bolt  Total        N/m now  N/m after
         1  loosen  3/8     3560       3393
         2  leave           3490       3386
         3  loosen  4/8     3610       3416
         4  tighten 1/8     3420       3379
         5  loosen  2/8     3530       3404
         6  loosen  3/8     3580       3393
         7  leave           3450       3400
         8  loosen  1/8     3500       3397

      Mode   Hz now           Beats/s  Hz after         Beats/s
      (0,1)  217.55                 -  213.76                 -
      (1,1)  345.86 & 347.40     1.53  340.50 & 340.69     0.20
      (2,1)  464.28 & 464.84     0.56  456.41 & 456.59     0.18
      (0,2)  499.40                 -  490.67                 -
      (3,1)  577.10 & 577.22     0.12  567.12 & 567.13     0.01

      == Summary ==

      Drum  Target Hz  Hz after  Cents off  Worst beat/s  Steps
      Mid      213.82    213.76       -0.4          0.20     19

      """
    expect run_command("", input: file) == CommandResult { stdout: expected }
  })
}

test "a bolt that can't safely come up is named, and the others still come up" with scenarios {
  with_tool(() => {
    // Bolt 1 of the first ends at 4290 N/m, and loosening bolt 4 would add 15 to that. Either of
    // the second's extra eighths would overstress it.
    tensions = [4275, 4200, 4260, 4265, 4295, 4200]
    rocking = tenor_entry("Rocking", "A3", tensions, limit: 4300, per_eighth: [60, 20, 0, -15])
    full = tenor_entry("Full", "209.3", [3332; 8], limit: 3332, per_eighth: [145, 56, 23, 7])
    file = with_come_up("true", [rocking, full])
    expected = """
      == Rocking: A3, 240.00 Hz ==

      Step  Bolt  Turn
         1     1  loosen  1/8
         2     4  loosen  1/8
         3     2  tighten 1/8
         4     6  tighten 2/8
         5     3  tighten 1/8
         6     1  loosen  1/8
         7     1  tighten 1/8

      Bolt 4 can't come up: another eighth down would leave a bolt slack or beyond the limit.

      Bolt  Total        N/m now  N/m after
         1  loosen  1/8     4275       4290
         2  tighten 1/8     4200       4260
         3  tighten 1/8     4260       4290
         4  loosen  1/8     4265       4240
         5  leave           4295       4300
         6  tighten 2/8     4200       4285

      Mode   Hz now           Beats/s  Hz after         Beats/s
      (0,1)  239.11                 -  239.91                 -
      (1,1)  380.62 & 381.34     0.72  382.05 & 382.46     0.41
      (2,1)  510.57 & 510.67     0.11  512.30 & 512.36     0.06
      (0,2)  548.86                 -  550.69                 -
      (3,1)  634.36 & 634.37     0.00  636.49 & 636.49     0.00

      == Full: 209.30 Hz ==

      Step  Bolt  Turn
         1     1  loosen  1/8
         2     3  loosen  1/8

      Bolt 1 can't come up: another eighth down would leave a bolt slack or beyond the limit.
      Bolt 3 can't come up: another eighth down would leave a bolt slack or beyond the limit.

      Bolt  Total        N/m now  N/m after
         1  loosen  1/8     3332       3164
         2  leave           3332       3220
         3  loosen  1/8     3332       3164
         4  leave           3332       3269
         5  leave           3332       3309
         6  leave           3332       3318
         7  leave           3332       3309
         8  leave           3332       3269

      Mode   Hz now           Beats/s  Hz after         Beats/s
      (0,1)  211.74                 -  209.18                 -
      (1,1)  337.37 & 337.37     0.00  333.26 & 333.30     0.04
      (2,1)  452.18 & 452.18     0.00  446.46 & 446.88     0.42
      (0,2)  486.03                 -  480.16                 -
      (3,1)  561.76 & 561.76     0.00  554.87 & 554.89     0.01

      == Summary ==

      Drum     Target Hz  Hz after  Cents off  Worst beat/s  Steps
      Rocking     240.00    239.91       -0.7          0.41      7
      Full        209.30    209.18       -1.0          0.42      2

      """
    expect run_command("", input: file) == CommandResult { stdout: expected }
  })
}

test "come_up is false if it's left out" with scenarios {
  with_tool(() => {
    file = with_come_up("false", [high_tenor])
    result = run_command("", input: file)
    expect result.stdout.contains("  11     8  loosen  1/8\n\nBolt")
    expect summary_of(result)
      .contains("High     240.00    240.05       +0.3          0.54     11\n")
    expect result == run_command("", input: file.replace(`"come_up": false, `, ""))
  })
}

test "any come_up but true or false is rejected" with scenarios {
  value = each(`"yes"`, `"true"`, "1", "0", "[]", "\{}")
  with_tool(() => {
    expect_rejected(with_come_up(value, [high_tenor]), `"come_up": must be true or false`)
    expect_rejected(with_come_up("null", [high_tenor]), `"come_up": is null`)
  })
}
