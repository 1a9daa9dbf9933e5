import random
import ./cost { Cost }
import ./plan { Step }

const tenor = Membrane { diameter: 16.0, density: 300.0 }

const uneven = Head {
  tensions: [3900, 3650, 3500, 3720, 3950, 3600, 3480, 3700],
  limit: 6000,
  per_eighth: [60, 20, 4],
}

fn tuned(head: Head, target: F64) -> Tuning {
  :tuned(tuning) = tune(head, tenor, target) else panic("the pitch was refused")
  tuning
}

test "an uneven tenor comes up or down to its note, and its beats all but go" {
  target = each(174.61, 220.0, 261.63)
  before = tenor.sound(uneven.tensions) else panic("the head is taut")
  expect before.tones[1].beat() > 8.0

  sound = tuned(uneven, target).sound
  expect cents_above(sound.pitch(), target).abs() < 3.0
  expect sound.tones.all(tone => tone.beat() < 0.7)
}

test "a drum that's in tune is left alone" {
  expect tuned(Head { ..uneven, tensions: List.filled(8, 4093) }, 220.0).plan.steps.is_empty()
}

test "a drum that's on pitch gets turns if they cut its error by 0.10, and none if they don't" {
  // An eighth on any bolt moves all three by 8 N/m, which is 0.2 Hz, so this head never beats.
  even = Head { tensions: List.filled(3, 4008), limit: 6000, per_eighth: [8, 8] }
  midway = (tenor.even_pitch(4000.0) + tenor.even_pitch(4008.0)) / 2.0
  expect tuned(even, midway - 0.101 / 2.0).plan.tensions == [4000; 3]
  expect tuned(even, midway - 0.099 / 2.0).plan.steps.is_empty()
}

test "a drum that's on pitch still gets turns that slow its beats" {
  before = tenor.sound(uneven.tensions) else panic("the head is taut")
  expect tuned(uneven, before.pitch()).sound.worst_beat() < 0.7
}

test "a drum that's off pitch gets its turns, even if they raise its error" {
  // The two bolts at the limit can't be loosened, so the others do all the work.
  stuck = Head {
    tensions: [6000, 5900, 5900, 6000, 5900, 5900],
    limit: 6000,
    per_eighth: [200, 0, 0, -10],
  }

  before = tenor.sound(stuck.tensions) else panic("the head is taut")
  expect tuning_error(tuned(stuck, 253.0).sound, 253.0) > tuning_error(before, 253.0)
}

test "the pitch of the limit itself is allowed, and anything higher is refused" {
  even = Head { tensions: List.filled(8, 4000), limit: 4216, per_eighth: [60, 20, 4] }
  highest = tenor.even_pitch(4216.0)
  expect tuned(even, highest).plan.tensions == [4216; 8]
  expect tune(even, tenor, highest + 0.001) is :refused(:needs_more_than_limit)
}

test "a pitch is refused if the whole eighths that reach it would pass the limit" {
  // Every turn moves all three bolts alike, so the tight one meets the limit first.
  stiff = Head { tensions: [4000, 3800, 3800], limit: 4100, per_eighth: [10, 10] }
  outcome = tune(stiff, tenor, tenor.even_pitch(4080.0))
  expect outcome is :refused(:out_of_reach(some(nearest)))
    and cents_above(nearest, tenor.even_pitch(3966.7)).abs() < 1.0
}

test "a pitch is refused if one eighth jumps right over it" {
  coarse = Head { tensions: [4000, 4000, 4000], limit: 9000, per_eighth: [1000, 1000] }
  expect tune(coarse, tenor, tenor.even_pitch(4500.0)) is :refused(:out_of_reach(_))
}

fn sharper(frequency: F64, cents: F64) -> F64 { frequency * (cents / 1200.0).exp2() }

test "the tolerance is 3 cents, or what one eighth does, up to 50 cents" {
  // At 220 Hz the tension is 4092.7 N/m, and a quarter of 400 N/m more is 20.9 cents.
  (change, tolerance) = each((4, 3.0), (400, 20.9), (4000, 50.0))
  head = Head { tensions: List.filled(4, 4000), limit: 9000, per_eighth: [change] }
  way = each(-1.0, 1.0)
  expect is_on_pitch(head, tenor, sharper(220.0, way * (tolerance - 0.01)), 220.0)
  expect not is_on_pitch(head, tenor, sharper(220.0, way * (tolerance + 0.01)), 220.0)
}

test "however coarse its bolts are, a drum isn't left more than 50 cents off" {
  coarse = Head { tensions: [4000, 4000, 4000], limit: 9000, per_eighth: [1000, 1000] }
  now = tenor.even_pitch(4000.0)
  way = each(-1.0, 1.0)
  expect tuned(coarse, sharper(now, way * 49.9)).plan.steps.is_empty()
  expect tune(coarse, tenor, sharper(now, way * 50.1)) is :refused(:out_of_reach(some(nearest)))
    and (nearest - now).abs() < 0.001
}

test "a head that's beyond its limit is refused" {
  expect tune(Head { ..uneven, limit: 3949 }, tenor, 200.0) is :refused(:already_beyond_limit)
}

test "a head that's slack in part can still be tuned" {
  lopsided = Head { ..uneven, tensions: [4000, 4000, 4000, 4000, 200, 200, 200, 200] }
  expect cents_above(tuned(lopsided, 220.0).sound.pitch(), 220.0).abs() < 3.0
}

test "the pitch is right even if the turns can't even the head out" {
  stiff = Head { tensions: [4800, 4400, 3500, 3300, 4000], limit: 9000, per_eighth: [5, 5, 5] }
  expect cents_above(tuned(stiff, 230.0).sound.pitch(), 230.0).abs() < 3.0
}

test "a pitch with a turn's room below the limit is never refused, even from right at the limit" {
  var rng = random.new(each(0..200))
  count = rng.between(6, 12)
  head = Head {
    tensions: List.filled_by(count, _ => rng.between(4400, 5000)),
    limit: 5000,
    per_eighth: [60, rng.below(30), rng.below(8), -rng.below(12)],
  }

  target = tenor.even_pitch(F64(rng.between(4000, 4940)))
  expect tune(head, tenor, target) is :tuned(_)
}

test "a head that rocks, with every bolt near the limit, comes down" {
  tight = Head {
    tensions: [4960, 4958, 4989, 4988, 4974, 4951, 4982, 4987],
    limit: 5000,
    per_eighth: [60, 0, 1, -11],
  }

  expect tune(tight, tenor, tenor.even_pitch(4783.0)) is :tuned(_)
}

test "turns that almost cancel out are refused without a long search" {
  useless = Head { tensions: List.filled(6, 15), limit: 15, per_eighth: [100_000, 2, -50_000] }
  expect tune(useless, tenor, tenor.even_pitch(7.0)) is :refused(:out_of_reach(_))
}

// Two opposite bolts are at the limit and the hoop rocks, so loosening either would pull the other
// beyond it. The search finds no safe order for the turns that would even this head out.
const jammed = Head {
  tensions: [25_986, 25_727, 25_716, 25_987, 25_767, 25_786],
  limit: 25_987,
  per_eighth: [60, 23, 3, -6],
}

test "a head that's on pitch isn't refused, even if it can't be evened out" {
  expect tuned(jammed, tenor.even_pitch(25_828.0)).plan.steps.is_empty()
}

test "if no safe turns are found, the nearest pitch is the one that the head has now" {
  expect tune(jammed, tenor, tenor.even_pitch(25_987.0)) is :refused(:out_of_reach(some(nearest)))
    and cents_above(nearest, tenor.even_pitch(25_828.0)).abs() < 0.1
}

test "the pitch comes before the beats" {
  // An eighth on every bolt would keep this head even, but would go far past the pitch.
  even = Head { tensions: List.filled(8, 25_100), limit: 27_100, per_eighth: [600, 90, -24, -5] }
  expect not tuned(even, tenor.even_pitch(25_000.0)).plan.steps.is_empty()
}

test "if the best totals have no safe order, others are tried that leave more room" {
  tight = Head {
    tensions: [24_145, 24_096, 24_119, 24_106, 24_131, 24_144],
    limit: 24_145,
    per_eighth: [600, 104, 1, -49],
  }

  expect tune(tight, Membrane { diameter: 13.0, density: 450.0 }, 532.5) is :tuned(_)
}

const snare = Membrane { diameter: 14.0, density: 450.0 }

test "a head whose best totals have no safe order is brought down by others" {
  near = Head {
    tensions: [27_948, 27_520, 27_482, 27_965, 27_495, 27_743],
    limit: 27_965,
    per_eighth: [300, 92, 14, -21],
  }

  far = Head {
    tensions: [35_990, 35_982, 35_977, 35_987, 35_981, 35_977, 35_986, 35_991, 35_976, 35_982],
    limit: 35_991,
    per_eighth: [150, 36, 9, -10],
  }

  (tight, target) = each((near, 531.22), (far, 584.67))
  expect tune(tight, snare, target) is :tuned(_)
}

test "a clean head at its limit is still clean once it's brought down" {
  tight = Head {
    tensions: [21_907, 21_932, 21_927, 21_956, 21_966, 21_910, 21_962, 21_914],
    limit: 21_966,
    per_eighth: [600, 126, 40, -37],
  }

  expect tune(tight, snare, 470.55) is :tuned(done)
    and done.sound.tones.all(tone => tone.beat() < 1.0)
}

// One bolt is at the limit, and the others are so near it that loosening one can pull another past.
fn cramped_head(edit rng: random.Rng) -> Head {
  count = 2 * rng.between(3, 5)
  backlash = rng.between(5, 35)
  drops = List.filled_by(count, _ => rng.below(3 * backlash))
  least = drops.min() else panic("there are bolts")
  var per_eighth: List<head.Change> = [300, rng.between(30, 110), rng.below(30)]
  per_eighth.grow_to(rng.between(3, count / 2), 0)
  per_eighth.push(-backlash)
  Head { tensions: drops.map(drop => 30_000 + least - drop), limit: 30_000, per_eighth }
}

fn loosened(take plan: Plan, bolt: Size) -> Plan? {
  if plan.try_step(Step { bolt, eighths: -1 }) { plan } else { none }
}

test "a pitch that some safe steps lead down to isn't refused, however cramped the head is" {
  var rng = random.new(each(0..300))
  cramped = cramped_head(edit rng)
  var walk = plan.start(cramped) else panic("the head is within its limit")
  for _ in 0..rng.between(4, 60) {
    _ = walk.try_step(Step { bolt: rng.below(cramped.bolt_count()), eighths: -1 })
  }

  there = snare.sound(walk.tensions) else panic("the head is taut")
  expect tune(cramped, snare, there.pitch()) is :tuned(_)
}

// Returns a plan for all the totals that this many safe eighths of loosening can lead to.
fn every_way_down(head: Head, eighths: Int) -> List<Plan> {
  var ways: List<Plan> = [plan.start(head) else panic("the head is within its limit")]
  for _ in 0..eighths {
    var further = Map<List<Int>, Plan>()
    for way in ways {
      for bolt in 0..head.bolt_count() {
        if loosened(way, bolt) is some(next) { further[next.totals] = next }
      }
    }

    ways = further.values()
  }

  ways
}

fn worst_beat(tensions: [Int]) -> F64 {
  sound = snare.sound(tensions) else panic("the head is taut")
  sound.tones.map(tone => tone.beat()).max() else panic("there are tones")
}

// The search can miss the very best totals, so this allows it one more beat a second.
test "a cramped head is brought down about as cleanly as by the best of all the safe ways" {
  var rng = random.new(each(0..300))
  (cramped, eighths) = (cramped_head(edit rng), rng.between(2, 5))
  aim = mean_tension(cramped.tensions) - F64(eighths) * cramped.mean_effect()
  faults = Cost(cramped, aim)
  ways = every_way_down(cramped, eighths)
  best = ways.min_by(way => faults.at(way.totals).value) else return
  expect tune(cramped, snare, snare.even_pitch(aim)) is :tuned(done)
    and worst_beat(done.plan.tensions) < worst_beat(best.tensions) + 1.0
}

// A hoop that rocks more and more toward the far bolt.
fn rocking_spread(edit rng: random.Rng, count: Size) -> List<head.Change> {
  (own, backlash, half) = (rng.between(250, 300), rng.between(10, 50), count / 2)
  List.filled_by(half + 1, apart => match apart {
    0 => own
    1 => rng.between(own / 4, own * 2 / 5)
    else => -backlash * (apart - 2) / (half - 2)
  })
}

// Returns the least room that each bolt needs, for every bolt to be turned an eighth in some order.
// That moves them all alike, so each round has more room than the last.
fn room_for_a_round(edit rng: random.Rng, head: Head) -> List<Int> {
  var order = List.filled_by(head.bolt_count(), bolt => Size(bolt))
  rng.shuffle(edit order)
  var changes = List.filled(order.size, 0), room = List.filled(order.size, 0)
  for turned in order {
    head.apply_turn(edit changes, turned, 1)
    for bolt, change in changes { room[bolt] = max(room[bolt], -change) }
  }

  room
}

test "a head with just room to get clear of slack, or of its limit, is tuned cleanly" {
  var rng = random.new(each(0..40))
  (is_fresh, is_even, count) = (each(true, false), each(true, false), 2 * rng.between(4, 6))
  per_eighth = rocking_spread(edit rng, count)
  var head = Head { tensions: List.filled(count, 1), limit: 40_000, per_eighth }
  room = room_for_a_round(edit rng, head)
  most = room.max() else panic("there are bolts")
  for bolt, needed in room {
    gap = if is_even { most } else { needed + rng.below(10) }
    head.tensions[bolt] = if is_fresh { 1 + gap } else { head.limit - gap }
  }

  expect tune(head, snare, F64(rng.between(520, 630))) is :tuned(done)
    and done.sound.worst_beat() < 1.0
}

test "a pitch is refused if the head would have to end overstressed" {
  // Every turn moves all three bolts alike, and the stress is always 365 above the tight one.
  stiff = Head { tensions: [3000, 2600, 2600], limit: 4000, per_eighth: [10, 10] }
  expect tuned(stiff, tenor.even_pitch(3550.0)).plan.tensions[0] <= 3875
  expect tune(stiff, tenor, tenor.even_pitch(3700.0)) is :refused(:out_of_reach(some(nearest)))
    and nearest == tenor.sound([3870, 3470, 3470])?.pitch()
}

test "two loose bolts that face each other are brought up, though the center bears the most" {
  facing = Head {
    tensions: [17_000, 39_500, 39_500, 39_500, 17_000, 39_500, 39_500, 39_500],
    limit: 40_000,
    per_eighth: [600, 200, 60],
  }

  expect tune(facing, snare, 630.0) is :tuned(done) and done.sound.worst_beat() < 1.0
}
