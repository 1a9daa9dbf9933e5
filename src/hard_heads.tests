// Lopsided, fresh and cramped heads, which test the search and the margin for the stress. The
// stress after each printed step comes from the second solver.
import math { pi }
import random
import ./corps { Corps, Drum }
import ./drawn_drums { whole }
import ./follow { eighths, follow_steps, number, rows_under }
import ./head { Change, Tension }
import ./matching
import ./pitch { Hertz, Pitch }
import ./plain_drum { fastest_beat, interval, sound_of, turn_bolt }
import ./plain_membrane { Gauge }
import ./report { describe_corps }

// A 14 inch snare of 450 g/m².
fn usual_snare(tensions: [Int], per_eighth: [Int], limit: Int = 40_000) -> Drum {
  Drum {
    name: "Snare",
    kind: :snare,
    diameter_inches: 14.0,
    grams_per_square_meter: 450.0,
    limit,
    tensions: tensions.map(tension => Tension(tension)),
    per_eighth: per_eighth.map(change => Change(change)),
    pitch: none,
  }
}

// Returns the highest stress inside the head after any of the printed steps.
fn worst_stress(gauge: Gauge, drum: Drum, report: Str) -> F64 {
  var tensions = drum.tensions.map(tension => Int(tension)), worst = 0.0
  for step in rows_under(report, "Step") {
    turn_bolt(drum, edit tensions, number(step[1]) - 1, eighths(step[2..]))
    worst = max(worst, gauge.peak(tensions))
  }

  worst
}

// Checks that a snare gets safe steps to this pitch, and a worst beat under 1. Returns its report.
fn tuned_cleanly(drum: Drum, pitch: Hertz) -> Text {
  report = describe_corps(matching.tune_corps(Corps { snare_pitch: :hertz(pitch), drums: [drum] }))
  expect not report.contains("Refused")

  after = sound_of(drum, follow_steps(drum, report))
  expect interval(after.pitch(), pitch).abs() <= 3.0 and fastest_beat(after) < 0.995
  report
}

test "a head with one loose bolt, or a stiff hoop, is tuned within 6% over its limit" {
  one_loose = usual_snare(List.filled(11, 30_000) + [20_000], [300, 110, 30, 0, -9])
  stiff = usual_snare(
    [36200, 35500, 36600, 35600, 35700, 36600, 36000, 35800, 35300, 35900, 36500, 35300],
    [500, 436, 333, 227, 135, 64, 17],
  )

  (drum, pitch) = each((one_loose, 630.0), (stiff, 635.0))
  expect worst_stress(Gauge(12), drum, tuned_cleanly(drum, pitch)) <= 42_400.0
}

// A snare whose tightest bolt is 2% to 25% below its limit. Its hoop is stiff, or one bolt is
// loose, or one side is.
fn lopsided_snare(edit rng: random.Rng, count: Size) -> Drum {
  (shape, odd, drop) = (rng.below(3), rng.below(count), rng.between(2000, 10_000))
  (top, own, width) = (rng.between(30_000, 39_200), rng.between(200, 600), 0.2 + 0.1 * rng.float())
  tensions = List.filled_by(count, bolt => {
    top - rng.below(1200) - match shape {
      0 if bolt == odd => drop
      1 => whole(F64(drop) * (pi * F64(bolt - odd) / F64(count)).sin().powi(2))
      else => 0
    }
  })

  stiff = List.filled_by(count / 2 + 1, apart => {
    whole(F64(own) * (-(F64(apart) / (width * F64(count))).powi(2)).exp())
  })

  usual_snare(tensions, if shape == 2 { stiff } else { [own, rng.below(own / 2), rng.below(30)] })
}

test "no step overstresses a lopsided head, and it's still tuned" {
  (count, come_up) = (each(6, 8, 12), each(false, true))
  var rng = random.new(count + if come_up { 100 } else { 0 })
  gauge = Gauge(count)
  for _ in 0..20 {
    drum = lopsided_snare(edit rng, count)
    snare_pitch = Pitch.hertz(F64(rng.between(610, 635)))
    report = describe_corps(matching.tune_corps(Corps { snare_pitch, come_up, drums: [drum] }))
    expect not report.contains("Refused")

    // The two solvers' stresses differ a little.
    expect worst_stress(gauge, drum, report) <= 1.0005 * max(42_400.0, gauge.peak(drum.tensions))
  }
}

test "a fresh or cramped head on a hoop that rocks is tuned cleanly" {
  a = usual_snare([90, 60, 90, 90, 60, 20, 20, 30, 60, 50, 50, 90], [300, 100, 0, -30, -40])
  b = usual_snare([40, 10, 20, 50, 30, 20, 10, 20, 30, 20, 20, 20], [250, 100, 20, -10, -20])
  even = usual_snare(List.filled(12, 400), [300, 76, -6, -26, -39, -49, -52])
  tight = usual_snare(
    [31983, 31946, 31931, 31904, 31985, 31968, 31963, 31924, 31996, 31910],
    [315, 94, -32, -32],
    limit: 32_000,
  )

  (drum, pitch) = each((a, 560.0), (b, 560.0), (even, 615.0), (tight, 517.0))
  report = tuned_cleanly(drum, pitch)
  expect worst_stress(Gauge(drum.tensions.size), drum, report) <= 1.06 * F64(drum.limit)
}
