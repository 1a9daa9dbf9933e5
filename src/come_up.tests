import random
import ./corps { Corps, Drum }
import ./drawn_drums { measure_by_ear, random_drums, random_snare, share_of_median, with_taps }
import ./follow { follow_steps, rows_under, shown }
import ./head { Head }
import ./matching
import ./peak
import ./plain_drum { textbook_pitch, turn_bolt }
import ./report { describe_corps }
import ./sequence { arranged }

// Returns the steps that coming up adds to those for these totals, and the bolts that it skips.
fn coming_up(head: Head, totals: [Int]) -> (List<(Int, Int)>, List<Size>) {
  direct = arranged(head, totals) else panic("there's a safe order")
  var longer = copy direct
  skipped = bring_up(edit longer)
  expect longer.steps[..direct.steps.size] == direct.steps
  expect longer.totals == direct.totals and longer.tensions == direct.tensions
  (longer.steps[direct.steps.size..].map(step => (Int(step.bolt), step.eighths)), skipped)
}

test "each loosened bolt goes down an eighth and comes back up, lowest bolt first" {
  head = Head { tensions: [500, 500, 500, 500], limit: 1000, per_eighth: [50, 10] }
  expect coming_up(head, [2, -1, -3, 0]) == ([(1, -1), (1, 1), (2, -1), (2, 1)], [])
  expect coming_up(head, [each(0, 3), 0, 0, 0]) == ([], [])
}

test "a bolt is skipped if going down would rock the far one beyond the limit" {
  head = Head { tensions: [9900, 9900, 9990, 9900], limit: 10_000, per_eighth: [50, 0, -5] }
  expect coming_up(head, [-1, -1, 0, 0]) == ([(0, -1), (0, 1), (1, -1), (1, 1)], [])
  expect coming_up(Head { ..head, limit: 9999 }, [-1, -1, 0, 0]) == ([(1, -1), (1, 1)], [0])
}

test "a bolt is skipped if going down would overstress the head" {
  // Bolt 1 ends 50 below the others, which stresses the far side to 1041. Another 50 makes it 1081.
  head = Head { tensions: [1000, 1000, 1000, 1000], limit: 1020, per_eighth: [50] }
  expect coming_up(head, [-1, 0, 0, 0]) == ([(0, -1), (0, 1)], [])
  expect coming_up(Head { ..head, limit: 1019 }, [-1, 0, 0, 0]) == ([], [0])
}

test "a bolt is skipped if going down would leave it or its neighbor slack" {
  (taut, slack) =
    each(([111, 500, 500, 500], [110, 500, 500, 500]), ([500, 500, 500, 21], [500, 500, 500, 20]))
  head = Head { tensions: taut.map(start => start), limit: 1000, per_eighth: [50, 10] }
  expect coming_up(head, [-1, -1, 0, 0]).1 == []
  expect coming_up(Head { ..head, tensions: slack.map(start => start) }, [-1, -1, 0, 0])
    == ([(1, -1), (1, 1)], [0])
}

// How many loosened bolts came up, and how many couldn't.
data CameUp { done: Int = 0, skipped: Int = 0 }

// Returns a drum's section as it should be with `come_up`, from the one that it gets without.
fn section_with_come_up(drum: Drum, direct: Str, edit count: CameUp) -> Text {
  if not direct.contains("/8") { return direct }

  after = follow_steps(drum, direct)
  var number = rows_under(direct, "Step").size, rows = "", skipped = ""
  for bolt, total in rows_under(direct, "Bolt") {
    if total[1] != "loosen" { continue }

    var below = copy after
    turn_bolt(drum, edit below, bolt, -1)
    is_overstressed =
      peak.stress_of(below) > max(1.06 * F64(drum.limit), peak.stress_of(drum.tensions))
    if is_overstressed or below.any(tension => tension <= 0 or tension > drum.limit) {
      skipped.add("\nBolt {bolt + 1} can't come up: another eighth down would leave a bolt slack ")
      skipped.add("or beyond the limit.")
      count.skipped += 1
      continue
    }

    for (way, tension) in [("loosen", below[bolt]), ("tighten", after[bolt])] {
      number += 1
      tap_after = if drum.taps is none { "" } else { shown(drum, tension) }
      rows.add("\n{number} {bolt + 1} {way} 1/8 {tap_after}")
    }

    count.done += 1
  }

  if skipped != "" { rows.add("\n{skipped}") }
  direct.replace("\n\nBolt  Total", "{rows}\n\nBolt  Total")
}

fn words_by_line(text: Str) -> List<Text> {
  text.lines().map(line => line.words().list().join(" "))
}

// Checks that `come_up` adds just its own steps to the report, and counts them in the summary.
fn follow_come_up(band: Corps) -> CameUp {
  direct = describe_corps(matching.tune_corps(band))
  report = describe_corps(matching.tune_corps(Corps { ..band, come_up: true }))
  (before, sections) = (direct.split_text("== ").list()[1..], report.split_text("== ").list()[1..])
  expect sections.size == band.drums.size + 1

  var count = CameUp {}, closing = words_by_line(before[band.drums.size])
  for i, drum in band.drums {
    expected = section_with_come_up(drum, before[i], edit count)
    expect words_by_line(sections[i]) == words_by_line(expected)

    edit row = closing[3 + i]
    if not row.ends_with("refused") {
      row = "{row.cut_last(' ').0} {rows_under(expected, "Step").size}"
    }
  }

  expect words_by_line(sections[band.drums.size]) == closing
  count
}

test "come_up changes nothing else, even among lowered and refused snares" (seed: u16) {
  var rng = random.new(seed), drums = random_drums(edit rng)
  weak = share_of_median(drums, 0.958)
  drums.push(random_snare(edit rng, "Over", 600, room: -0.001))
  drums.push(random_snare(edit rng, "Weak", weak, room: 0.01))
  are_snares_heard = rng.below(2) > 0
  measure_by_ear(edit drums, are_snares_heard, edit rng)
  count = follow_come_up(Corps { snare_pitch: none, drums })
  expect count.done > 0 and count.skipped == 0
}

test "near the limit or near slack, exactly the bolts that safely can come up" {
  // A head's tensions are within 100 N/m of its limit. An eighth is 60, and the hoop rocks by 15.
  var rng = random.new(1), drums = List<Drum>()
  limit = each(4300, 150)
  for i in 0..60 {
    near = Drum {
      ..random_snare(edit rng, "Tenor{i}", 550),
      limit,
      tensions: List.filled_by(6, _ => limit - rng.below(100)),
      per_eighth: [60, 20, 0, -15],
    }

    asked = textbook_pitch(near, F64(limit - rng.between(20, 100)))
    drum = Drum { ..near, kind: :tenor, pitch: :hertz(asked) }
    drums.push(if i % 2 == 0 { drum } else { with_taps(drum, edit rng) })
  }

  count = follow_come_up(Corps { snare_pitch: none, drums })
  expect count.done > 0 and count.skipped > 0
}
