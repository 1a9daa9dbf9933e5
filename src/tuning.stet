// Brings one drum to a pitch, or says why it can't.
import ./head { Head, mean_tension }
import ./membrane { Membrane, Sound }
import ./pitch { cents_above }
import ./plan { Plan }
import ./search { Goal }
import ./sequence

// A drum is on pitch within this many cents, or within what one eighth does if that's more.
const fine_cents = 3.0

// However coarse its bolts are, a drum that's further off than this is on another note.
const coarse_cents = 50.0

// The search aims inside the tolerance, since it only estimates the pitch.
const leeway_share = 0.9

// A drum that's on pitch already gets turns only if they cut its error by this many Hz.
const least_gain = 0.10

const max_attempts = 8

pub data Tuning {
  plan: Plan,
  sound: Sound,
  cant_come_up: List<Size> = [],  // the bolts that were to come up to pitch, and can't safely
}

pub type Refusal =
  | already_beyond_limit
  | needs_more_than_limit
  | out_of_reach(nearest: F64?)  // the search's nearest pitch, or else the head's own

pub type Outcome = tuned(Tuning) | refused(Refusal)

pub fn tune(head: Head, membrane: Membrane, target: F64) -> Outcome {
  claim (result is :refused(:already_beyond_limit)) == head.tensions.any(now => now > head.limit)
  claim if target > membrane.even_pitch(F64(head.limit)) { result is :refused(_) }
  claim (result is :refused(:needs_more_than_limit))
    == (head.tensions.all(now => now <= head.limit)
      and target > membrane.even_pitch(F64(head.limit)))

  claim if result is :tuned(tuning) {
    tuning.is_right_for(head, membrane)
      and is_close_enough(head, membrane, tuning.sound.pitch(), target)
  }

  claim if result is :tuned(tuning) { tuning.is_worth_its_turns(head, membrane, target) }

  // A drum is never told that it can't reach the pitch that it has already.
  claim if result is :refused(:out_of_reach(_)) and membrane.sound(head.tensions) is some(now) {
    not is_close_enough(head, membrane, now.pitch(), target)
  }

  // Nor are steps thrown away that did reach the pitch.
  claim if result is :refused(:out_of_reach(some(nearest))) {
    not is_close_enough(head, membrane, nearest, target)
  }

  // If a head is flat, the nearest pitch that it's offered is no flatter.
  claim if result is :refused(:out_of_reach(some(nearest)))
      and membrane.sound(head.tensions) is some(now) {
    not (nearest < now.pitch() < target)
  }

  unturned = plan.start(head) else return :refused(:already_beyond_limit)
  if target > highest_pitch(head, membrane) { return :refused(:needs_more_than_limit) }

  left_alone = tuning_of(unturned, membrane)
  turned = nearest_tuning(unturned, membrane, target)

  // A drum gets turns if they bring it to its pitch. One that's there already is left alone, unless
  // they keep it there and gain enough. It's refused only if it's off pitch either way.
  match (if_on_pitch(left_alone, membrane, target), if_on_pitch(turned, membrane, target)) {
    (none, some(after)) => :tuned(after)
    (some(now), some(after)) if gain(now, after, target) >= least_gain => :tuned(after)
    (some(now), _) => :tuned(now)
    (none, none) => :refused(:out_of_reach(nearest_pitch(left_alone, turned, target)))
  }
}

// The plan starts from this head and goes straight to its totals in small steps, and the sound is
// that of the tensions that it ends with.
pub spec fn Tuning.is_right_for(self, head: Head, membrane: Membrane) -> Bool {
  @plan.head == head
    and sequence.goes_straight(@plan)
    and membrane.sound(@plan.tensions) is some(sound)
    and identical(sound, @sound)
}

// Returns none if the plan leaves part of the head slack, so that it has no tones.
fn tuning_of(plan: Plan, membrane: Membrane) -> Tuning? {
  Tuning { plan, sound: try membrane.sound(plan.tensions) }
}

// No tensions within the limit give a higher pitch than the limit all around.
pub fn highest_pitch(head: Head, membrane: Membrane) -> F64 { membrane.even_pitch(F64(head.limit)) }

fn if_on_pitch(tuning: Tuning?, membrane: Membrane, target: F64) -> Tuning? {
  found = try tuning
  if is_on_pitch(found.plan.head, membrane, found.sound.pitch(), target) { found } else { none }
}

fn is_on_pitch(head: Head, membrane: Membrane, reached: F64, target: F64) -> Bool {
  claim result == is_close_enough(head, membrane, reached, target)

  cents_off(reached, target) <= tolerance_in_cents(head, membrane, target)
}

fn tolerance_in_cents(head: Head, membrane: Membrane, target: F64) -> F64 {
  one_eighth_sharp = membrane.even_pitch(membrane.even_tension(target) + head.mean_effect())
  min(max(fine_cents, cents_above(one_eighth_sharp, target)), coarse_cents)
}

// The tolerance that README.md promises. It has its own numbers and its own formula for cents, so
// that a slip in the code's can't change both.
pub spec fn is_close_enough(head: Head, membrane: Membrane, reached: F64, target: F64) -> Bool {
  one_eighth_sharp = membrane.even_pitch(membrane.even_tension(target) + head.mean_effect())
  off = interval(reached, target).abs()
  off <= 50.0 and off <= max(3.0, interval(one_eighth_sharp, target))
}

pub spec fn interval(upper: F64, lower: F64) -> F64 { 1200.0 * (upper / lower).log2() }

// Returns how many Hz the turns cut a drum's error by.
fn gain(now: Tuning, after: Tuning, target: F64) -> F64 {
  tuning_error(now.sound, target) - tuning_error(after.sound, target)
}

fn tuning_error(sound: Sound, target: F64) -> F64 {
  claim identical(result, error_of(sound, target))

  sound.worst_beat() + (sound.pitch() - target).abs()
}

// A head that's on pitch already gets no steps, unless they cut its error by at least 0.10.
pub spec fn Tuning.is_worth_its_turns(self, head: Head, membrane: Membrane, target: F64) -> Bool {
  now = membrane.sound(head.tensions) else return true
  @plan.steps.is_empty()
    or not is_close_enough(head, membrane, now.pitch(), target)
    or error_of(now, target) - error_of(@sound, target) >= 0.10
}

spec fn error_of(sound: Sound, target: F64) -> F64 {
  (sound.tones.map(tone => tone.beat()).max() else 0.0) + (sound.pitch() - target).abs()
}

// Returns the pitch that a refusal offers. The search's comes first, since the snares may be able
// to come down to it. But a flat head is no nearer for being made flatter.
fn nearest_pitch(left_alone: Tuning?, turned: Tuning?, target: F64) -> F64? {
  (now, found) = (left_alone?.sound.pitch(), turned?.sound.pitch())
  if now is some(own) and found is some(reached) and reached < own < target { return own }
  found else now
}

// Searches until it has safe steps whose full solution is on pitch, or else returns the nearest.
fn nearest_tuning(unturned: Plan, membrane: Membrane, target: F64) -> Tuning? {
  claim if result is some(tuning) { tuning.is_right_for(unturned.head, membrane) }

  head = unturned.head
  needed = membrane.even_tension(target)
  flattest = target * (-leeway_share * tolerance_in_cents(head, membrane, target) / 1200.0).exp2()
  leeway = needed - membrane.even_tension(flattest)
  var goal = Goal { aim: needed, leeway }, nearest: Tuning? = none
  for _ in 0..max_attempts {
    found = tuning_of(search.best_plan(unturned, goal), membrane) else break
    if nearest is some(best) and not is_nearer(found.sound, best.sound, target) { break }
    nearest = found
    reached = found.sound.pitch()
    if is_on_pitch(head, membrane, reached, target) { break }

    // Unevenness that the turns can't remove flattens the pitch, so aim higher by as much.
    goal.aim = needed * mean_tension(found.plan.tensions) / membrane.even_tension(reached)
  }

  nearest
}

fn is_nearer(sound: Sound, other: Sound, target: F64) -> Bool {
  cents_off(sound.pitch(), target) < cents_off(other.pitch(), target)
}

fn cents_off(pitch: F64, target: F64) -> F64 { cents_above(pitch, target).abs() }
