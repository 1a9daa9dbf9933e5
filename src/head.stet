// A head's bolts, and what turning them does. Tensions are whole N/m, so that sums are exact.

// The ends of these ranges are far beyond what any head can take.
pub type Tension = Int where 1 <= it <= 1_000_000
pub type Change = Int where -100_000 <= it <= 100_000

// The tension at each bolt, in order around the rim.
pub type Tensions = List<Tension> where it.size >= 3, "must list at least 3 bolts"

// What tightening a bolt by one eighth adds to that bolt, to each of its two neighbors, to the next
// two, and so on. Bolts further away don't change.
pub type Spread = List<Change>
  where it.size > 0 and it[0] > 0, "must begin with a number above 0",
    it.all(change => change.abs() <= it[0]), "must begin with the turned bolt, which changes most"

pub data Head { tensions: Tensions, limit: Tension, per_eighth: Spread }

pub fn Head.bolt_count(self) -> Size { @tensions.size }

pub fn Head.is_beyond_limit(self) -> Bool { @tensions.any(tension => tension > @limit) }

pub fn mean_tension(tensions: [Int]) -> F64 { F64(tensions.sum()) / F64(tensions.size) }

// Returns what tightening the bolt `turned` by one eighth adds to the tension at `bolt`.
pub fn Head.effect(self, turned: Size, bolt: Size) -> Change {
  apart = (turned - bolt).abs()
  @per_eighth.get(min(apart, @bolt_count() - apart)) else 0
}

// Returns what one eighth on any bolt adds to the mean tension.
pub fn Head.mean_effect(self) -> F64 {
  F64(List.filled_by(@bolt_count(), bolt => Int(@effect(0, bolt))).sum()) / F64(@bolt_count())
}

// Returns why `per_eighth` can't be right for this many bolts, or none if it can.
pub fn Head.spread_problem(self) -> Str? {
  if @per_eighth.size > @bolt_count() / 2 + 1 { return "goes further than the opposite bolt" }
  if @mean_effect() <= 0.0 { return "must raise the mean tension" }
  none
}

// Changes `tensions` as a turn of one bolt does. Negative eighths loosen it.
pub fn Head.apply_turn(self, edit tensions: List<Int>, turned: Size, eighths: Int) {
  claim tensions.size == (old tensions).size
  claim every bolt in 0..tensions.size {
    tensions[bolt] == (old tensions)[bolt] + eighths * @effect(turned, bolt)
  }

  for bolt in 0..tensions.size { tensions[bolt] += eighths * @effect(turned, bolt) }
}

// Returns the tensions once each bolt has been turned by its total.
pub fn Head.tensions_after(self, totals: [Int]) -> List<Int> {
  var tensions = @tensions.map(tension => Int(tension))
  for bolt, total in totals { @apply_turn(edit tensions, bolt, total) }
  tensions
}

// A bolt's tension is in range if it's neither slack nor beyond the limit. That's only part of
// being safe, since `Plan.is_safe` also looks at the stress between the bolts.
pub fn Head.is_in_range(self, tension: Int) -> Bool { 0 < tension <= @limit }

// Returns whether a turn would leave every one of these tensions in range.
pub fn Head.turn_stays_in_range(self, tensions: [Int], turned: Size, eighths: Int) -> Bool {
  for bolt, tension in tensions {
    if not @is_in_range(tension + eighths * @effect(turned, bolt)) { return false }
  }

  true
}

test "a turn reaches both neighbors, across the first bolt too, and the far bolt once" {
  head = Head { tensions: [9, 9, 9, 9, 9, 9], limit: 99, per_eighth: [50, 20, 0, -3] }
  var tensions = List.filled(6, 1000)
  head.apply_turn(edit tensions, 5, 2)
  expect tensions == [1040, 1000, 994, 1000, 1040, 1100]
  expect head.mean_effect() == 14.5
}
