// A head's bolts. Tensions are whole N/m, so that the sums of turns are exact.

// The top of this range is far beyond what any head can take.
pub type Tension = Int where 1 <= it <= 1_000_000

// The tension at each bolt, in order around the rim.
pub type Tensions = List<Tension> where it.size >= 3, "must list at least 3 bolts"
