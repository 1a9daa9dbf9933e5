import random
import ./sample_files { corps_of, snare_entry, tapped_tenor, tenor_entry, with_heard, with_trial }

const tenor = tenor_entry("Tenor", "240", [4260, 4180, 4290, 4210], limit: 4400)

const tried = with_trial(tenor, bolt: 2, eighths: 2, before: [4220.0, 4060.0, 4250.0, 4210.0])

// Reads a file in which this drum comes second.
fn read_drum(drum: Str) -> Drum {
  read_corps(corps_of([tenor.replace("Tenor", "First"), drum])).drums[1]
}

fn expect_rejected(drum: Str, field: Str, problem: Str) {
  expect read_drum(drum) fails BadFile { message: "\"drums[1]{field}\": {problem}" }
}

test "a trial gives the same drum as its per_eighth does" {
  expect read_drum(tried) == Drum { ..read_drum(tenor), is_from_trial: true }
}

test "a drum has a trial or per_eighth, and not both" {
  both = tried.replace(`"trial"`, `"per_eighth": [60, 20], "trial"`)
  expect_rejected(both, "", "give per_eighth or a trial, but not both")
  neither = tenor.replace(`, "per_eighth": [60, 20]`, "")
  expect_rejected(neither, "", "a drum needs per_eighth or a trial")
}

test "a mistake in a trial is named" {
  (from, to, field, problem) = each(
    (`"bolt": 2`, `"bolt": 0`, ".trial.bolt", "must be 1 to 4"),
    (`"bolt": 2`, `"bolt": 5`, ".trial.bolt", "must be 1 to 4"),
    (`"eighths": 2`, `"eighths": 0`, ".trial.eighths", "can't be 0"),
    (`"eighths": 2`, `"eighths": 1.5`, ".trial.eighths", "must be a whole number"),
    ("[4220, ", "[", ".trial.before", "must list all 4 bolts"),
    ("[4220, ", "[4220, 4220, ", ".trial.before", "must list all 4 bolts"),
    ("4060", "0", ".trial.before[1]", "must be 1 to 1000000"),
    ("4060", "1000001", ".trial.before[1]", "must be 1 to 1000000"),
    ("4060", "4060.5", ".trial.before[1]", "must be a whole number"),
  )
  expect_rejected(tried.replace(from, to), field, problem)
}

test "a trial's result has to meet the rules for per_eighth" {
  out_of_range = "must begin with a number from 1 to 100000, and have none that's larger in size"
  (from, to, result, problem) = each(
    (`"eighths": 2`, `"eighths": -2`, "[-60, -20]", out_of_range),
    (`"eighths": 2`, `"eighths": 999`, "[]", out_of_range),
    ("4060", "4150", "[15, 20]", out_of_range),
    ("4180", "204062", "[100001, 20]", out_of_range),
    ("4220, 4060, 4250", "4320, 4060, 4350", "[60, -30]", "must raise the mean tension"),
  )
  drum = tried.replace(from, to)
  expect_rejected(drum, ".trial", "gives per_eighth {result}, which {problem}")
}

test "only a pitch may be null" {
  snare = tenor.replace(`"tenor", "pitch": 240`, `"snare", "pitch": null`)
  expect read_drum(snare).pitch is none
  expect_rejected(tenor.replace("240", "null"), "", "a tenor needs a pitch")
  expect_rejected(tenor.replace("[60, 20]", "null"), ".per_eighth", "is null")
}

// On this head, a tap of 378.2 Hz stands for 4187.3 N/m, and one of 5844.626 Hz for a million.
const tapped = with_trial(
  tapped_tenor("Tenor", "240", [378.2, 376.5, 383.0, 377.4], 380),
  bolt: 3,
  eighths: 2,
  before: [378.2, 374.7, 377.6, 375.6],
)

test "taps, their limit and a trial's readings stand for tensions, rounded down" {
  drum = read_drum(tapped)
  expect drum.tensions == [4187, 4149, 4294, 4169] and drum.limit == 4227
  expect drum.per_eighth == [61, 20]
  expect drum.taps == Taps { now: [378.2, 376.5, 383.0, 377.4], limit: 380.0 }
}

test "a drum has taps and a tap_limit, or tensions and a limit" {
  (drum, field, problem) = each(
    (
      tapped.replace(`"taps"`, `"tensions": [9, 9, 9, 9], "taps"`),
      "",
      "give taps or tensions, but not both",
    ),
    (
      tenor.replace(`"tensions": [4260, 4180, 4290, 4210],`, ""),
      "",
      "a drum needs taps or tensions",
    ),
    (tapped.replace("tap_limit", "limit"), "", "with taps, give tap_limit, not limit"),
    (tapped.replace("380,", `380, "limit": 4400,`), "", "with taps, give tap_limit, not limit"),
    (tenor.replace("limit", "tap_limit"), "", "with tensions, give limit, not tap_limit"),
    (
      tenor.replace("4400,", `4400, "tap_limit": 380,`),
      "",
      "with tensions, give limit, not tap_limit",
    ),
    (tapped.replace(`"tap_limit": 380,`, ""), ".tap_limit", "is needed"),
    (tenor.replace(`"limit": 4400,`, ""), ".limit", "is needed"),
    (tapped.replace("378.2, 376.5, ", ""), ".taps", "must list at least 3 bolts"),
  )
  expect_rejected(drum, field, problem)
}

test "a tap is rejected if it, or the tension that it stands for, is out of range" {
  (from, field) = each(("376.5", ".taps[1]"), ("380", ".tap_limit"), ("374.7", ".trial.before[1]"))
  expect_rejected(tapped.replace(from, each("0.99", "20000.1")), field, "must be 1.0 to 20000.0")
  drum = tapped.replace(from, each("5.8", "5844.629"))
  expect_rejected(drum, field, "must stand for a tension of 1 to 1000000 N/m")
}

test "a tap is accepted at both ends of the range of tensions" {
  expect read_drum(tapped.replace("380", "5.9")).limit == 1
  expect read_drum(tapped.replace("380", "5844.628")).limit == 1_000_000
}

fn sound_now(drum: Drum) -> membrane.Sound {
  drum.membrane().sound(drum.tensions) else panic("the head is taut")
}

test "the pitch now is exactly what was heard, and the other modes are as they were" {
  (drum, heard) = (each(tenor, tapped), 200.005 + 1.25 * F64(each(0..40)))
  (plain, corrected) = (sound_now(read_drum(drum)), sound_now(read_drum(with_heard(drum, heard))))
  expect corrected.pitch() == heard and corrected.tones[0].beat() == 0.0
  expect corrected.tones[1..] == plain.tones[1..]
}

test "heard_hz may be from 0.5 to 1.25 times the model's pitch now" {
  model = sound_now(read_drum(tenor)).pitch()
  (end, beyond) = each((0.5 * model, -0.0001), (1.25 * model, 0.0001))
  expect sound_now(read_drum(with_heard(tenor, end))).pitch() == end
  expect_rejected(
    with_heard(tenor, end + beyond),
    ".heard_hz",
    "must be 0.5 to 1.25 times the model's pitch now, which is {model.to_fixed(2)} Hz. "
      + "You may have read an overtone",
  )
}

test "heard_hz has to be a number of Hz, for a head that has tones" {
  expect_rejected(with_heard(tenor, each(0.99, 20_000.1)), ".heard_hz", "must be 1.0 to 20000.0")
  expect_rejected(
    with_heard(tenor.replace("4260, 4180", "50, 50"), 160.0),
    ".heard_hz",
    "can't be used, since part of the head is slack and it has no clear tones now",
  )
}

test "a file is rejected exactly when some snares were heard, and it names the first that wasn't" {
  var drums = List<Text>(), unheard = List<Int>(), is_any_heard = false
  for i in 0..3 {
    (is_snare, is_heard) = (each(true, false), each(true, false))
    var drum =
      (if is_heard { with_heard(tenor, 230.0) } else { tenor }).replace("Tenor", "Drum {i}")
    if is_snare {
      drum = drum.replace(`"tenor"`, `"snare"`).replace("240", "null")
      if is_heard { is_any_heard = true } else { unheard.push(i) }
    }

    drums.push(drum)
  }

  file = corps_of(drums, "\"snare_pitch\": {each("null", "235")}")
  if is_any_heard and unheard.first() is some(i) {
    expect read_corps(file) fails BadFile {
      message: "\"drums[{i}].heard_hz\": is needed for Drum {i}, since another snare has it",
    }
  } else {
    expect read_corps(file).drums.size == 3
  }
}

// A head of three bolts has no room for a longer `per_eighth`.
const two_changes = [300, 100]

fn far_below(name: Str) -> Text {
  "the snares' median is more than 600 cents below {name}, so set snare_pitch"
}

test "a file is rejected exactly when the median is far below a snare, and it names the first" {
  var rng = random.new(each(0..300)), drums: List<Text> = [tenor]
  var pitches = List<(Int, F64)>()  // of the snares that are within their limit, in any one unit
  for i in 0..rng.between(1, 6) {
    (mean, tilt) = (rng.between(3000, 36_000), rng.below(2000))
    (mass, is_beyond) = (rng.between(300, 600), rng.below(5) == 0)
    limit = mean + tilt - if is_beyond { 1 } else { 0 }
    drums.push(snare_entry("Snare {i}", [mean + tilt, mean, mean - tilt], limit, mass, two_changes))
    if not is_beyond { pitches.push((i, (F64(mean) / F64(mass)).sqrt())) }
  }

  var middle = pitches.map(snare => snare.1).sorted_by(pitch => pitch)
  while middle.size > 2 { middle = copy middle[1..middle.size - 1] }
  if middle is [low, high] and (high / low).powi(12) <= 2.0 { middle = [(low + high) / 2.0] }

  expect read_corps(corps_of(drums, `"snare_pitch": 300`)).drums.size == drums.size
  if middle.last() is some(median)
      and pitches.first_where(snare => (snare.1 / median).powi(2) > 2.0) is some(far) {
    expect read_corps(corps_of(drums)) fails BadFile { message: far_below("Snare {far.0}") }
  } else {
    expect read_corps(corps_of(drums)).drums.size == drums.size
  }
}

fn three_bolts(name: Str, tension: Int) -> Text {
  snare_entry(name, [tension; 3], per_eighth: two_changes)
}

fn read_with_fresh(good: Str, tension: Int, heard: F64? = none) -> Corps {
  unheard = three_bolts("Fresh", tension)
  fresh = if heard is some(hertz) { with_heard(unheard, hertz) } else { unheard }
  read_corps(corps_of([fresh, good, fresh.replace("Fresh", "Other")]))
}

test "half the tension is exactly 600 cents below, and is allowed" {
  half = 100 * each(100..200)
  good = three_bolts("Good", 2 * half)
  expect read_with_fresh(good, half).drums.size == 3
  expect read_with_fresh(good, half - 1) fails BadFile { message: far_below("Good") }
}

test "it's the heard pitches that have to be within 600 cents" {
  good = with_heard(three_bolts("Good", 30_000), 500.0)
  expect read_with_fresh(good, 10_000, heard: 354.0).drums.size == 3
  expect read_with_fresh(good, 30_000, heard: 353.0) fails BadFile { message: far_below("Good") }
}
