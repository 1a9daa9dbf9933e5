import ./plain_membrane

const tenor = Membrane { diameter: 16.0, density: 300.0 }

fn tenor_sound(tensions: [Int]) -> Sound { tenor.sound(tensions) else panic("the head is taut") }

fn beat_of(mode: Mode, tensions: [Int]) -> F64 { tenor_sound(tensions).tones[Int(mode)].beat() }

test "an even head has the textbook's tones, and no beats" {
  // 2.40483 * sqrt(4000 / 0.3) / (pi * 0.4064)
  sound = tenor_sound(List.filled(each(3, 8, 13), 4000))
  expect (sound.pitch() - 217.495).abs() < 0.001
  expect (tenor.even_pitch(4000.0) - 217.495).abs() < 0.001
  expect (tenor.even_tension(217.495) - 4000.0).abs() < 0.1
  for i, ratio in [1.0, 1.5933, 2.1355, 2.2954, 2.6531] {
    expect (sound.tones[i].low / sound.pitch() - ratio).abs() < 0.0001
    expect sound.tones[i].beat() < 1.0e-6
  }
}

test "a tap is mode (1,1) of an even head, and stands for its tension rounded down" {
  tension = each(2, 4000, 999_999)
  tap = tenor_sound(List.filled(6, tension)).tones[Int(Mode.one_diameter)].low
  expect (tenor.tap(F64(tension)) - tap).abs() < 1.0e-5
  expect tenor.tap_tension(tap + 0.0001) == tension
  expect tenor.tap_tension(tap - 0.0001) == tension - 1
  expect tenor.tap_tension(tenor.tap(F64(tension) + 0.99)) == tension
}

test "a pair splits when the rim has twice as many tight spots as it has diameters" {
  // Two spots also split the next pair a little, by mixing one of its tones with mode (0,2).
  two_spots = Uneven.two_spots.tensions
  expect beat_of(:one_diameter, two_spots) > 1.0
  expect beat_of(:two_diameters, two_spots) < beat_of(:one_diameter, two_spots) / 10.0

  four_spots = [4100, 3900, 4100, 3900, 4100, 3900, 4100, 3900]
  expect beat_of(:one_diameter, four_spots) < 1.0e-6 and beat_of(:two_diameters, four_spots) > 1.0
}

test "a pair keeps its tones when one of them passes the next mode" {
  sound = tenor_sound([6500, 1500, 6500, 1500, 6500, 1500, 6500, 1500])
  (pair, single) = (sound.tones[Int(Mode.two_diameters)], sound.tones[Int(Mode.two_circles)])
  expect pair.low < single.low < pair.high
}

test "a head that's slack in part has no sound" {
  expect tenor.sound([4000, 4000, 4000, 100, 100, 100]) is none
}

type Wobble = Int where -400 <= it <= 400

test "it doesn't matter where the bolts start, or which way they run" (wobbles: [Wobble; 7]) {
  tensions = wobbles.map(wobble => 4000 + wobble)
  sound = tenor_sound(tensions)
  for i, tone in tenor_sound((tensions[3..] + tensions[..3]).reversed()).tones {
    expect (tone.low - sound.tones[i].low).abs() < 1.0e-6
    expect (tone.high - sound.tones[i].high).abs() < 1.0e-6
  }
}

test "unevenness never raises the pitch" (wobbles: [Wobble; 8]) {
  tensions = wobbles.map(wobble => 4000 + wobble)
  expect tenor_sound(tensions).pitch() <= tenor.even_pitch(F64(tensions.sum()) / 8.0) + 1.0e-4
}

// Returns the furthest that any of the eight tones is from the plain solver's, in Hz.
fn disagreement(tensions: [Int]) -> F64 {
  found = tenor_sound(tensions).tones
    .flat_map(tone => if tone.mode.is_pair() { [tone.low, tone.high] } else { [tone.low] })
    .sorted_by(hertz => hertz)
  expected = plain_membrane.frequencies(0.4064, 0.3, tensions)
  var worst = 0.0
  for i, hertz in found { worst = max(worst, (hertz - expected[i]).abs()) }
  worst
}

table Uneven | tensions: List<Int> {
  slightly   | [4040, 3980, 4010, 3950, 4060, 4000, 3970, 4020]
  two_spots  | [4100, 4000, 3900, 4000, 4100, 4000, 3900, 4000]
  five_bolts | [4200, 3900, 4050, 3800, 4150]
  twelve     | [4400, 3700, 4100, 4300, 3600, 3900, 4250, 4000, 3800, 4350, 3650, 4100]
  badly      | [5000, 4200, 3000, 3900, 4800, 4100, 3300, 3600]
}

test "uneven heads agree with a plain solver" {
  expect disagreement(each(Uneven.all).tensions) < 0.001
}

test "a snare with one half 20% tight and the other 20% loose has its tones to 0.3 Hz" {
  snare = Membrane { diameter: 14.0, density: 450.0 }
  sound = snare.sound(List.filled(6, 36_000) + List.filled(6, 24_000)) else panic("it's taut")
  tone = sound.tones[Int(Mode.three_diameters)]
  expect (tone.low - 1407.4).abs() < 0.3 and (tone.high - 1418.5).abs() < 0.3
}

test "the beat weights agree with the full solution, the better the more even the head is" {
  mode = each(Mode.one_diameter, Mode.two_diameters, Mode.three_diameters)
  (base, tolerance) = each((40_000, 0.02), (400_000, 0.002))
  tensions = [10, -10, 4, 0, -15, 12, -5, 4].map(wobble => base + wobble)
  sums = mode.beat_weights(8).map(row => math.dot(row, tensions.map(tension => F64(tension))))
  estimate = tenor.even_pitch(F64(base) + sums[0].hypot(sums[1])) - tenor.even_pitch(F64(base))
  expect (estimate / beat_of(mode, tensions) - 1.0).abs() < tolerance
}
