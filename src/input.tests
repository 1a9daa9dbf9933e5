import random

const tenor = """
  \{"name": "Tenor", "kind": "tenor", "pitch": 240, "diameter_inches": 15,
   "grams_per_square_meter": 300, "limit": 4400, "tensions": [4260, 4180, 4290, 4210],
   "per_eighth": [60, 20]}
  """

const trial_turn = `"trial": {"bolt": 2, "eighths": 2, "before": [4220, 4060, 4250, 4210]}`

fn with_trial(drum: Str) -> Text { drum.replace(`"per_eighth": [60, 20]`, trial_turn) }

// Reads a file in which this drum comes second.
fn read_drum(drum: Str) -> Drum {
  read_corps("\{\"drums\": [{tenor.replace("Tenor", "First")}, {drum}]}").drums[1]
}

fn expect_rejected(drum: Str, field: Str, problem: Str) {
  expect read_drum(drum) fails BadFile { message: "\"drums[1]{field}\": {problem}" }
}

test "a trial gives the same drum as its per_eighth does" {
  expect read_drum(with_trial(tenor)) == Drum { ..read_drum(tenor), is_from_trial: true }
}

test "a drum has a trial or per_eighth, and not both" {
  both = tenor.replace(`"per_eighth"`, "{trial_turn}, \"per_eighth\"")
  expect_rejected(both, "", "give per_eighth or a trial, but not both")
  neither = tenor.replace(",\n \"per_eighth\": [60, 20]", "")
  expect_rejected(neither, "", "a drum needs per_eighth or a trial")
}

test "a mistake in a trial is named" {
  (from, to, field, problem) = each(
    (`"bolt": 2`, `"bolt": 0`, ".trial.bolt", "must be 1 to 4"),
    (`"bolt": 2`, `"bolt": 5`, ".trial.bolt", "must be 1 to 4"),
    (`"eighths": 2`, `"eighths": 0`, ".trial.eighths", "can't be 0"),
    (`"eighths": 2`, `"eighths": 1.5`, ".trial.eighths", "must be a whole number"),
    ("[4220, ", "[", ".trial.before", "must list all 4 bolts"),
    ("[4220, ", "[4220, 4220, ", ".trial.before", "must list all 4 bolts"),
    ("4060", "0", ".trial.before[1]", "must be 1 to 1000000"),
    ("4060", "1000001", ".trial.before[1]", "must be 1 to 1000000"),
    ("4060", "4060.5", ".trial.before[1]", "must be a whole number"),
  )
  expect_rejected(with_trial(tenor).replace(from, to), field, problem)
}

test "a trial's result has to meet the rules for per_eighth" {
  out_of_range = "must begin with a number from 1 to 100000, and have none that's larger in size"
  (from, to, result, problem) = each(
    (`"eighths": 2`, `"eighths": -2`, "[-60, -20]", out_of_range),
    (`"eighths": 2`, `"eighths": 999`, "[]", out_of_range),
    ("4060", "4150", "[15, 20]", out_of_range),
    ("4180", "204062", "[100001, 20]", out_of_range),
    ("4220, 4060, 4250", "4320, 4060, 4350", "[60, -30]", "must raise the mean tension"),
  )
  drum = with_trial(tenor).replace(from, to)
  expect_rejected(drum, ".trial", "gives per_eighth {result}, which {problem}")
}

test "only a pitch may be null" {
  snare = tenor.replace(`"tenor", "pitch": 240`, `"snare", "pitch": null`)
  expect read_drum(snare).pitch is none
  expect_rejected(tenor.replace("240", "null"), "", "a tenor needs a pitch")
  expect_rejected(tenor.replace("[60, 20]", "null"), ".per_eighth", "is null")
}

// On this head, a tap of 378.2 Hz stands for 4187.3 N/m, and one of 5844.626 Hz for a million.
const tapped = """
  \{"name": "Tenor", "kind": "tenor", "pitch": 240, "diameter_inches": 15,
   "grams_per_square_meter": 300, "tap_limit": 380, "taps": [378.2, 376.5, 383.0, 377.4],
   "trial": \{"bolt": 3, "eighths": 2, "before": [378.2, 374.7, 377.6, 375.6]}}
  """

test "taps, their limit and a trial's readings stand for tensions, rounded down" {
  drum = read_drum(tapped)
  expect drum.tensions == [4187, 4149, 4294, 4169] and drum.limit == 4227
  expect drum.per_eighth == [61, 20]
  expect drum.taps == Taps { now: [378.2, 376.5, 383.0, 377.4], limit: 380.0 }
}

test "a drum has taps and a tap_limit, or tensions and a limit" {
  (drum, field, problem) = each(
    (
      tapped.replace(`"taps"`, `"tensions": [9, 9, 9, 9], "taps"`),
      "",
      "give taps or tensions, but not both",
    ),
    (
      tenor.replace(`"tensions": [4260, 4180, 4290, 4210],`, ""),
      "",
      "a drum needs taps or tensions",
    ),
    (tapped.replace("tap_limit", "limit"), "", "with taps, give tap_limit, not limit"),
    (tapped.replace("380,", `380, "limit": 4400,`), "", "with taps, give tap_limit, not limit"),
    (tenor.replace("limit", "tap_limit"), "", "with tensions, give limit, not tap_limit"),
    (
      tenor.replace("4400,", `4400, "tap_limit": 380,`),
      "",
      "with tensions, give limit, not tap_limit",
    ),
    (tapped.replace(`"tap_limit": 380,`, ""), ".tap_limit", "is needed"),
    (tenor.replace(`"limit": 4400,`, ""), ".limit", "is needed"),
    (tapped.replace("378.2, 376.5, ", ""), ".taps", "must list at least 3 bolts"),
  )
  expect_rejected(drum, field, problem)
}

test "a tap is rejected if it, or the tension that it stands for, is out of range" {
  (from, field) = each(("376.5", ".taps[1]"), ("380", ".tap_limit"), ("374.7", ".trial.before[1]"))
  expect_rejected(tapped.replace(from, each("0.99", "20000.1")), field, "must be 1.0 to 20000.0")
  drum = tapped.replace(from, each("5.8", "5844.629"))
  expect_rejected(drum, field, "must stand for a tension of 1 to 1000000 N/m")
}

test "a tap is accepted at both ends of the range of tensions" {
  expect read_drum(tapped.replace("380", "5.9")).limit == 1
  expect read_drum(tapped.replace("380", "5844.628")).limit == 1_000_000
}

fn with_heard(drum: Str, hertz: F64) -> Text {
  drum.replace(`"pitch"`, "\"heard_hz\": {hertz}, \"pitch\"")
}

fn sound_now(drum: Drum) -> membrane.Sound {
  drum.membrane().sound(drum.tensions) else panic("the head is taut")
}

test "the pitch now is exactly what was heard, and the other modes are as they were" {
  (drum, heard) = (each(tenor, tapped), 200.005 + 1.25 * F64(each(0..40)))
  (plain, corrected) = (sound_now(read_drum(drum)), sound_now(read_drum(with_heard(drum, heard))))
  expect corrected.pitch() == heard and corrected.tones[0].beat() == 0.0
  expect corrected.tones[1..] == plain.tones[1..]
}

test "heard_hz may be from 0.5 to 1.25 times the model's pitch now" {
  model = sound_now(read_drum(tenor)).pitch()
  (end, beyond) = each((0.5 * model, -0.0001), (1.25 * model, 0.0001))
  expect sound_now(read_drum(with_heard(tenor, end))).pitch() == end
  expect_rejected(
    with_heard(tenor, end + beyond),
    ".heard_hz",
    "must be 0.5 to 1.25 times the model's pitch now, which is {model.to_fixed(2)} Hz. "
      + "You may have read an overtone",
  )
}

test "heard_hz has to be a number of Hz, for a head that has tones" {
  expect_rejected(with_heard(tenor, each(0.99, 20_000.1)), ".heard_hz", "must be 1.0 to 20000.0")
  expect_rejected(
    with_heard(tenor.replace("4260, 4180", "50, 50"), 160.0),
    ".heard_hz",
    "can't be used, since part of the head is slack and it has no clear tones now",
  )
}

test "a file is rejected exactly when some snares were heard, and it names the first that wasn't" {
  var drums = List<Text>(), unheard = List<Int>(), is_any_heard = false
  for i in 0..3 {
    (is_snare, is_heard) = (each(true, false), each(true, false))
    var drum =
      (if is_heard { with_heard(tenor, 230.0) } else { tenor }).replace("Tenor", "Drum {i}")
    if is_snare {
      drum = drum.replace(`"tenor"`, `"snare"`).replace("240", "null")
      if is_heard { is_any_heard = true } else { unheard.push(i) }
    }

    drums.push(drum)
  }

  file = "\{\"snare_pitch\": {each("null", "235")}, \"drums\": [{drums.join(", ")}]}"
  if is_any_heard and unheard.first() is some(i) {
    expect read_corps(file) fails BadFile {
      message: "\"drums[{i}].heard_hz\": is needed for Drum {i}, since another snare has it",
    }
  } else {
    expect read_corps(file).drums.size == 3
  }
}

fn snare_entry(name: Str, tensions: [Int], limit: Int = 40_000, mass: Int = 450) -> Text {
  """
    \{"name": "{name}", "kind": "snare", "diameter_inches": 14, "grams_per_square_meter": {mass},
     "limit": {limit}, "per_eighth": [300, 100], "tensions": {tensions}}
    """
}

fn far_below(name: Str) -> Text {
  "the snares' median is more than 600 cents below {name}, so set snare_pitch"
}

test "a file is rejected exactly when the median is far below a snare, and it names the first" {
  var rng = random.new(each(0..300)), drums: List<Text> = [tenor]
  var pitches = List<(Int, F64)>()  // of the snares that are within their limit, in any one unit
  for i in 0..rng.between(1, 6) {
    (mean, tilt) = (rng.between(3000, 36_000), rng.below(2000))
    (mass, is_beyond) = (rng.between(300, 600), rng.below(5) == 0)
    limit = mean + tilt - if is_beyond { 1 } else { 0 }
    drums.push(snare_entry("Snare {i}", [mean + tilt, mean, mean - tilt], limit, mass))
    if not is_beyond { pitches.push((i, (F64(mean) / F64(mass)).sqrt())) }
  }

  var middle = pitches.map(snare => snare.1).sorted_by(pitch => pitch)
  while middle.size > 2 { middle = copy middle[1..middle.size - 1] }
  if middle is [low, high] and (high / low).powi(12) <= 2.0 { middle = [(low + high) / 2.0] }

  fields = "\"drums\": [{drums.join(", ")}]"
  expect read_corps("\{\"snare_pitch\": 300, {fields}}").drums.size == drums.size
  if middle.last() is some(median)
      and pitches.first_where(snare => (snare.1 / median).powi(2) > 2.0) is some(far) {
    expect read_corps("\{{fields}}") fails BadFile { message: far_below("Snare {far.0}") }
  } else {
    expect read_corps("\{{fields}}").drums.size == drums.size
  }
}

fn read_with_fresh(good: Str, tension: Int, heard: Str = "") -> Corps {
  fresh = snare_entry("Fresh", [tension; 3]).replace(`"kind"`, "{heard}\"kind\"")
  read_corps("\{\"drums\": [{fresh}, {good}, {fresh.replace("Fresh", "Other")}]}")
}

test "half the tension is exactly 600 cents below, and is allowed" {
  half = 100 * each(100..200)
  good = snare_entry("Good", [2 * half; 3])
  expect read_with_fresh(good, half).drums.size == 3
  expect read_with_fresh(good, half - 1) fails BadFile { message: far_below("Good") }
}

test "it's the heard pitches that have to be within 600 cents" {
  good = snare_entry("Good", [30_000; 3]).replace(`"kind"`, `"heard_hz": 500, "kind"`)
  expect read_with_fresh(good, 10_000, `"heard_hz": 354, `).drums.size == 3
  expect read_with_fresh(good, 30_000, `"heard_hz": 353, `) fails BadFile {
    message: far_below("Good"),
  }
}
