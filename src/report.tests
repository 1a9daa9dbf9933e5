// These tests check what's printed for drawn drums, mostly by following its steps.
import random
import ./corps { Corps, Taps }
import ./drawn_drums {
  measure_by_ear, random_drums, random_snare, share_of_median, with_heard_pitch, with_taps,
}
import ./follow {
  Followed, decimal, expect_tones, follow_corps, follow_steps, printed_for, rows_under,
}
import ./head { Tension }
import ./membrane { Correction, Tone }
import ./pitch { Hertz, Pitch }
import ./plain_drum { mean, sound_of, textbook_pitch }

type Wobble = Int where -500 <= it <= 500
type Near = Int where 0 <= it <= 30
type Far = Int where -12 <= it <= 12
type Bolts = Int where 6 <= it <= 12
type Room = Int where 0 <= it <= 800
type Target = Int where 150 <= it <= 260

test "the printed steps are safe, add up, and give the printed tones" (
  wobbles: [Wobble; 12],
  bolts: Bolts,
  near: Near,
  far: Far,
  room: Room,
  target: Target,
) {
  tensions = wobbles[..bolts].map(wobble => Tension(4000 + wobble))
  drum = Drum {
    name: "Tenor",
    kind: :tenor,
    diameter_inches: 16.0,
    grams_per_square_meter: 300.0,
    limit: (tensions.max() else panic("there are bolts")) + room,
    tensions,
    per_eighth: [60, near, near / 4, far],
    pitch: :hertz(F64(target)),
  }

  report = printed_for(drum)

  // The textbook's formula, for a radius of 0.2032 m and 0.3 kg on each square meter.
  needed = 0.3 * (2.0 * 3.14159265 * 0.2032 * F64(target) / 2.40482556).powi(2)
  expect report.contains("Refused: this pitch needs") == (needed > F64(drum.limit))
  if report.contains("Refused") {
    expect not report.contains("/8")
    return
  }

  sound = sound_of(drum, follow_steps(drum, report))
  expect_tones(report, [sound_of(drum, tensions), sound])

  // One eighth adds at most 146 / 6 N/m to the mean.
  expect ((sound.pitch() / F64(target)).powi(2) - 1.0).abs() * needed < 146.0 / 6.0 + 0.01
}

test "every drum's steps bring it to its pitch, and the snares to their median" (seed: u16) {
  var rng = random.new(seed), drums = random_drums(edit rng)
  if seed % 2 == 1 { drums.push(random_snare(edit rng, "Fourth", 500)) }
  expect follow_corps(Corps { snare_pitch: none, drums }) == Followed {}
}

test "every snare's steps bring it to a pitch that was lowered for the weakest" (seed: u16) {
  var rng = random.new(seed), drums = random_drums(edit rng)
  (weak, weakest) = (share_of_median(drums, 0.985), share_of_median(drums, 0.96))
  drums.insert(rng.below(5), random_snare(edit rng, "Weak", weak, room: 0.01))
  drums.insert(rng.below(6), random_snare(edit rng, "Weakest", weakest, room: 0.0))
  expect follow_corps(Corps { snare_pitch: none, drums }) == Followed { lowered_for: "Weakest" }
}

test "a snare that's over a semitone too weak is refused, and the others keep their median" (
  seed: u16,
) {
  var rng = random.new(seed), drums = random_drums(edit rng)
  drums.insert(rng.below(5), random_snare(edit rng, "Worn", 470, room: 0.0))
  expect follow_corps(Corps { snare_pitch: none, drums }) == Followed { refused: ["Worn"] }
}

test "refused drums get no steps, and the others' steps are still their own" (seed: u16) {
  var rng = random.new(seed), drums = random_drums(edit rng)
  weak = share_of_median(drums, 0.958)
  drums.insert(rng.below(2), random_snare(edit rng, "Over", 600, room: -0.001))
  drums.insert(2 + rng.below(4), random_snare(edit rng, "Weak", weak, room: 0.01))
  expect follow_corps(Corps { snare_pitch: :hertz(580.0), drums })
    == Followed { refused: ["Over", "Weak"] }
  expect follow_corps(Corps { snare_pitch: none, drums })
    == Followed { refused: ["Over"], lowered_for: "Weak" }
}

test "a tuned drum that's entered again gets only turns that are worth making" {
  var rng = random.new(each(0..100))
  first = random_snare(edit rng, "Again", 550)
  tensions = follow_steps(first, printed_for(first))
  again = Drum { ..first, tensions: tensions.map(tension => Tension(tension)) }
  asked = Hertz(textbook_pitch(first, mean(first.tensions)))
  expect follow_corps(Corps { snare_pitch: :hertz(asked), drums: [again] }) == Followed {}
}

test "a snare that's even and alone is told that it needs no turns" {
  var rng = random.new(1), drum = random_snare(edit rng, "Even", 550)
  drum.tensions = List.filled(drum.tensions.size, drum.tensions[0])
  expect follow_corps(Corps { snare_pitch: none, drums: [drum] }) == Followed {}
  expect printed_for(drum).contains("\n\nNo turns are needed.\n\n")
}

test "a head is told that it needs no turns exactly when it gets none and doesn't beat" {
  var rng = random.new(each(0..40)), drum = random_snare(edit rng, "Alone", 550)
  (base, wobble) = (drum.tensions[0], each(0, 30))
  drum.tensions = drum.tensions.map(_ => Tension(base + rng.below(wobble + 1)))
  report = printed_for(drum)
  summary = rows_under(report, "Drum")[0]
  (beat, steps) = (summary[4], summary[5])
  expect report.contains("No turns are needed") == (steps == "0" and beat == "0.00")
}

fn printed_at(drum: Drum, pitch: Str) -> Text {
  printed_for(Drum { ..drum, kind: :tenor, pitch: Pitch.read(pitch) else panic("not a pitch") })
}

test "the pitch that's printed for the limit is the highest hundredth that can be asked for" {
  var rng = random.new(each(0..100))
  var drum = random_snare(edit rng, "Tight", rng.between(300, 600))

  // Rounding is likeliest to go wrong where that pitch is within a hair of a whole hundredth.
  if each(false, true) {
    highest = textbook_pitch(drum, F64(drum.limit))
    drum.grams_per_square_meter *= (highest / highest.round_to(2)).powi(2)
  }

  expect_limit_is_offered(drum)
}

fn expect_limit_is_offered(drum: Drum) {
  (_, some(rest)) = printed_at(drum, "2000").cut_text("the head would sound ")
    else panic("2000 Hz needs more than the limit")
  offered = rest.cut(' ').0
  expect not printed_at(drum, offered).contains("this pitch needs")
  expect printed_at(drum, (decimal(offered) + 0.01).to_fixed(2)).contains("this pitch needs")
}

test "steps come with a warning exactly when the worst beat prints as more than 2.00" {
  var rng = random.new(1)
  drum = random_snare(edit rng, "Beating", 550)
  :tuned(done) = tuning.tune(drum.head(), drum.membrane(), 560.0) else panic("there's room")
  (beat, printed) = each((1.996, ""), (2.0, ""), (2.004, ""), (2.006, "2.01"), (10.0, "10.00"))
  mode = each(Mode.one_diameter, Mode.three_diameters)
  var beating = copy done
  beating.sound.tones[Int(mode)] = Tone { mode, low: 900.0, high: 900.0 + beat }

  var expected = describe_turns(done, Readings(drum))
  if printed != "" {
    expected.insert(0, "Warning: after these turns, the head beats {printed} times a second.\n")
  }

  expect describe_turns(beating, Readings(drum)) == expected
}

test "the printed taps are those of the steps so far, and none passes the tap_limit" (seed: u16) {
  var rng = random.new(seed), drums = random_drums(edit rng)
  weak = share_of_median(drums, 0.958)
  drums.push(random_snare(edit rng, "Over", 600, room: -0.001))
  drums.push(random_snare(edit rng, "Weak", weak, room: 0.01))
  drums.push(Drum {
    ..random_snare(edit rng, "Worn", 300, room: 0.0),
    kind: :tenor,
    pitch: :hertz(330.0),
  })

  for edit drum in drums { drum = with_taps(drum, edit rng) }
  expect follow_corps(Corps { snare_pitch: none, drums })
    == Followed { refused: ["Over", "Worn"], lowered_for: "Weak" }
}

test "a refusal gives the tuner's own taps, and not those of their rounded tensions" {
  // On so light a head, 1 N/m is more than 1 Hz.
  var rng = random.new(1)
  light = Drum {
    ..random_snare(edit rng, "Light", 550),
    diameter_inches: 15.0,
    grams_per_square_meter: 3.0,
    limit: 42,
    tensions: [41, 43, 41],
    taps: Taps { now: [375.0, 387.6, 375.0], limit: 383.0 },
    per_eighth: [1],
  }

  expect printed_for(light)
    .contains("bolt 2 is at 387.6 Hz, which is beyond the limit of 383.0 Hz.")
  expect explain(:out_of_reach(none), light, 200.0).ends_with("within the limit of 383.0 Hz.")
}

test "the taps that a pitch is said to need are the lowest tap_limit that ends that refusal" {
  var rng = random.new(each(0..40))
  drum = with_taps(random_snare(edit rng, "Short", rng.between(200, 500), room: 0.01), edit rng)
  pitch = "{rng.between(550, 600)}"
  (_, some(rest)) = printed_at(drum, pitch).cut_text("needs taps of ")
    else panic("the pitch needs more than the limit")
  shortfall = each(0.0, 0.1)
  tap_limit = Hertz(decimal(rest.cut(' ').0) - shortfall)
  limit = drum.membrane().tap_tension(tap_limit) else panic("the limit is in range")
  expect printed_at(Drum { ..drum, limit }, pitch).contains("this pitch needs") == (shortfall > 0.0)
}

test "every promise about pitch holds for the corrected pitch" (seed: u16) {
  var rng = random.new(seed), drums = random_drums(edit rng)
  weak = share_of_median(drums, 0.958)
  drums.push(random_snare(edit rng, "Weak", weak, room: 0.01))
  measure_by_ear(edit drums, true, edit rng)
  expect follow_corps(Corps { snare_pitch: none, drums }) == Followed { lowered_for: "Weak" }
  expect follow_corps(Corps { snare_pitch: :hertz(580.0), drums }) == Followed { refused: ["Weak"] }
}

test "an even head at its limit can be asked for the pitch that it was heard at" {
  var rng = random.new(each(0..30)), even = random_snare(edit rng, "Full", 550)
  even.tensions = List.filled(even.tensions.size, even.limit)
  heard = Hertz(F64(rng.between(450, 550)))
  correction = Correction { heard, model: sound_of(even, even.tensions).pitch() }
  expect printed_at(Drum { ..even, correction }, "{heard}").contains("No turns are needed")
}

test "the corrected pitch that's printed for the limit can be asked for, and no higher" {
  var rng = random.new(each(0..30))
  expect_limit_is_offered(with_heard_pitch(random_snare(edit rng, "Tight", 450), edit rng))
}
