import ./corps { Name }
import ./head { Change }
import ./pitch { cents_above }

// A snare with one bolt a little tight. At 30,000 N/m, it sounds 555.81 Hz.
fn snare(name: Name, tension: Int, limit: Int = 40_000) -> Drum {
  Drum {
    name,
    kind: :snare,
    diameter_inches: 14.0,
    grams_per_square_meter: 450.0,
    limit,
    tensions: [tension + 110, tension - 110] + List.filled(10, tension),
    per_eighth: [300, 110, 30],
    pitch: none,
  }
}

// An even snare with every bolt at its limit, so that it can be tuned no higher than it is.
fn worn(name: Name, limit: Int) -> Drum {
  Drum { ..snare(name, 30_000), tensions: List.filled(12, limit), limit }
}

// An even snare at 30,000 N/m. An eighth on any bolt moves them all by `change`.
fn coarse_snare(name: Name, change: Change) -> Drum {
  Drum { ..snare(name, 30_000), tensions: List.filled(3, 30_000), per_eighth: [change, change] }
}

fn reached(results: Results) -> List<F64> {
  results.verdicts.filter_map(verdict => {
    if verdict.outcome is :tuned(tuning) { tuning.sound.pitch() } else { none }
  })
}

fn meet_near(results: Results, count: Int, pitch: F64) -> Bool {
  reached(results).size == count and reached(results).all(at => cents_above(at, pitch).abs() < 3.0)
}

fn tune_all(drums: List<Drum>) -> Results { tune_corps(Corps { snare_pitch: none, drums }) }

test "snares meet at their median, however loose one is" {
  results = tune_all([snare("A", 31_000), snare("B", 9000), snare("C", 30_000)])
  expect meet_near(results, 3, 555.81) and results.snares_lowered_for is none
}

test "two middle snares meet halfway, or at the higher if they're over 100 cents apart" {
  // A semitone below 30,000 N/m is 26,726.96 N/m.
  (loose, median) = each((26_727, 540.21), (26_726, 555.81))
  outer: List<Drum> = if each(false, true) {
    [snare("High", 33_000), snare("Low", 9000)]
  } else {
    []
  }

  results = tune_all([snare("A", 30_000), snare("Loose", loose)] + outer)
  expect (results.verdicts[0].target - median).abs() < 0.01
  expect meet_near(results, 2 + outer.size, median) and results.snares_lowered_for is none
}

test "snares of different sizes meet in pitch, and not in tension" {
  small = Drum { ..snare("Small", 30_000), diameter_inches: 13.0 }
  expect meet_near(tune_all([snare("A", 30_000), small, snare("C", 30_000)]), 3, 555.81)
}

test "the snares come down to what the weakest can reach" {
  limit = 25_110 + 37 * each(0..24)
  results = tune_all([snare("A", 28_000), snare("Weak", 25_000, limit), snare("C", 28_000)])
  target = results.verdicts[0].target
  expect meet_near(results, 3, target) and results.snares_lowered_for == "Weak"
  expect cents_above(target, 555.81 * (F64(limit) / 30_000.0).sqrt()) > -15.0
}

test "a pitch that was asked for isn't lowered, and only the weak snare is refused" {
  drums: List<Drum> = [snare("A", 29_000), snare("Weak", 25_000, 26_000), snare("C", 31_000)]
  results = tune_corps(Corps { snare_pitch: :note("D5", 5), drums })
  expect meet_near(results, 2, 587.33)
  expect results.verdicts[1].outcome is :refused(:needs_more_than_limit)
}

test "a snare that's beyond its limit has no say" {
  over = snare("Over", 20_000, 15_000)
  expect meet_near(tune_all([over, snare("B", 30_000)]), 1, 555.81)
  expect tune_all([over]).verdicts[0].outcome is :refused(:already_beyond_limit)
}

test "a tenor keeps its own pitch, and has no say in the snares'" {
  tenor = Drum { ..snare("Tenor", 10_000, 11_000), kind: :tenor, pitch: :hertz(330.0) }
  pitches = reached(tune_all([tenor, snare("B", 30_000)]))
  expect pitches.map(pitch => pitch.round()) == [330.0, 556.0]
}

test "the snares aren't lowered for one that would be refused anyway" {
  hopeless = Drum {
    ..snare("Hopeless", 20_000, 21_000),
    tensions: List.filled_by(12, bolt => if bolt < 6 { 20_000 } else { 100 }),
    per_eighth: List.filled(7, 10),
  }

  results = tune_all([snare("A", 22_000), hopeless, snare("C", 22_000)])
  expect meet_near(results, 2, 475.97) and results.snares_lowered_for is none
}

test "the snares come down to one that has almost no room to be turned" {
  jammed = Drum {
    ..snare("Jammed", 21_000, 21_581),
    diameter_inches: 13.0,
    tensions: [21_225, 21_581, 20_990, 21_468, 20_973, 20_253, 21_576, 20_610],
    per_eighth: [600, 54, 22, -9, -34],
  }

  results = tune_all([snare("A", 27_000), jammed, snare("C", 27_000)])
  expect meet_near(results, 3, 501.78) and results.snares_lowered_for == "Jammed"
}

test "the snares aren't lowered for one at its limit that has a safe way to their median" {
  sharp = Drum {
    ..snare("Sharp", 30_000, 30_300),
    tensions: [30_250, 30_130, 29_730, 29_730, 30_300, 30_050],
    per_eighth: [600, 50, -57, -3],
  }

  results = tune_all([sharp, snare("B", 29_748)])
  expect meet_near(results, 2, 554.79) and results.snares_lowered_for is none
}

test "a snare that's sharp, and can only come down too far, brings the others with it" {
  // This one can be at 30,000 or 25,000 N/m, and the median is nearer the second.
  sharp = coarse_snare("Sharp", 5000)
  results = tune_all([sharp, snare("B", 27_000), snare("C", 27_000)])
  expect meet_near(results, 3, 507.38) and results.snares_lowered_for == "Sharp"
}

test "of many weak snares, the weakest sets the pitch" {
  weak = List.filled_by(10, i => snare("Weak {i}", 25_000 - 200 * i, 25_300 - 200 * i))
  results = tune_all(weak + List.filled_by(11, i => snare("Strong {i}", 26_000)))
  expect meet_near(results, 21, results.verdicts[0].target)
  expect results.snares_lowered_for == "Weak 9"
}

test "the pitch is lowered again if another snare's eighths jump over it" {
  // This one can be at 30,000 or 25,000 N/m, and at nothing between.
  coarse = coarse_snare("Coarse", 5000)
  results = tune_all([snare("A", 27_800), snare("Weak", 27_000, 27_200), coarse])
  expect meet_near(results, 3, 507.38) and results.snares_lowered_for == "Coarse"
}

test "the snares aren't lowered below the pitch that the weakest has already" {
  weak = Drum {
    ..snare("Weak", 16_000, 16_435),
    diameter_inches: 13.0,
    grams_per_square_meter: 394.0,
    tensions: [16_077, 16_435, 16_055, 16_398, 16_398],
    per_eighth: [367, 2, 7],
  }

  now = weak.membrane().sound(weak.tensions) else panic("the head is taut")
  results = tune_all([snare("A", 23_000), weak, snare("C", 23_000)])
  expect results.verdicts[0].target >= now.pitch() and meet_near(results, 3, now.pitch())
}

test "the snares come down to the weakest that's within a semitone, and weaker ones are refused" {
  // A semitone below 30,000 N/m is 26,726.96 N/m.
  (first, second) = (each(4000, 26_726, 26_727, 29_000), each(20_000, 26_800, 28_000))
  strong = List.filled_by(3, i => snare("Strong {i}", 30_000))
  results = tune_all([worn("First", first), worn("Second", second)] + strong)
  lowest = [first, second].filter(limit => limit >= 26_727).min() else 30_000
  expect meet_near(results, reached(results).size, 555.81 * (F64(lowest) / 30_000.0).sqrt())
  expect results.snares_lowered_for
    == if lowest == first { "First" } else if lowest == second { "Second" } else { none }
  for verdict in results.verdicts {
    is_too_weak = verdict.drum.limit < 26_727
    expect (verdict.outcome is :refused(:needs_more_than_limit)) == is_too_weak
    expect (verdict.outcome is :tuned(_)) == not is_too_weak
  }
}

test "a snare that's too weak to lower the others still counts in their median" {
  results = tune_all([worn("Worn", 4000), snare("B", 30_000), snare("C", 32_000)])
  expect meet_near(results, 2, 555.81) and results.snares_lowered_for is none
}

test "the semitone is counted from the median, and not from a pitch that was lowered already" {
  // This one can be at 30,000 or 25,000 N/m. The second is 101 cents below the median, though only
  // 73 below the weak snare.
  coarse = coarse_snare("Coarse", 5000)
  results = tune_all([snare("A", 28_100), worn("Weak", 27_200), coarse])
  expect meet_near(results, 2, 529.24) and results.snares_lowered_for == "Weak"
  expect results.verdicts[2].outcome is :refused(:out_of_reach(_))
}

test "the snares stay at their median if lowering them would cost one its tuning" {
  // Loosening any bolt of this one would pull the opposite bolt past the limit.
  jammed = Drum { ..worn("Jammed", 30_000), per_eighth: [300, 92, 14, 0, 0, 0, -21] }
  var drums: List<Drum> = [snare("A", 30_000), worn("Weak", each(27_000, 29_000))]
  drums.insert(each(0..3), jammed)
  results = tune_all(drums)
  expect meet_near(results, 2, 555.81) and results.snares_lowered_for is none
  for verdict in results.verdicts {
    expect (verdict.outcome is :refused(:needs_more_than_limit)) == (verdict.drum.name == "Weak")
  }
}

test "a snare that's refused on the way down, but tuned in the end, doesn't hold the others up" {
  // This one can be 45 cents above the median or 95 below it, and the weak one is 35 below it.
  coarse = coarse_snare("Coarse", 4480)
  results = tune_all([snare("A", 28_480), worn("Weak", 27_350), coarse])
  expect meet_near(results, 3, 512.63) and results.snares_lowered_for == "Coarse"
}
