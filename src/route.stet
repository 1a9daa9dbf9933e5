// Proposes steps for a head that passes can't safely bring to its totals.
//
// If every bolt could be turned at once, the tensions would move in a straight line, and no point
// on that line is less safe than both of its ends. So this looks for safe steps that stay close to
// it. The closest step can lead to a jam, so it follows several ways at once (a beam search).
import ./head { Head }
import ./plan { Plan, Step }

const ways_kept = 16

// A way that needs more steps than this is creeping between slack and the limit, and is given up.
const max_steps_per_bolt = 100

data Way { remaining: List<Int>, tensions: List<Int> }

// A step that one of the ways could take, and the square of its distance from the line after that.
data Choice { way: Size, step: Step, drift: F64 }

// The line has a `slope`, which is what an eighth along it adds to each tension. `effects` has what
// an eighth on each bolt really adds.
data Line { end: List<Int>, slope: List<F64>, effects: List<List<F64>> }

// Returns safe steps of at most `largest` eighths each, or none if it finds no way to the totals.
pub fn straightest(unturned: Plan, totals: [Int], largest: Int) -> List<Step>? {
  line = Line(unturned.head, totals)
  if not unturned.is_safe(line.end) { return none }

  var ways: List<Way> = [Way { remaining: copy totals, tensions: unturned.tensions }]
  var history = List<List<Choice>>()  // for each step so far, the choice that led to each way
  for _ in 0..=max_steps_per_bolt * totals.size {
    if ways.find_where(way => length(way.remaining) == 0) is some(finished) {
      return retrace(history, finished)
    }

    var choices = List<Choice>()
    for i, way in ways {
      line.add_choices(edit choices, i, way, step_size(unturned.head, way.tensions, largest))
    }

    (further, chosen) = take_closest(unturned, ways, choices)
    if further.is_empty() { break }
    ways = further
    history.push(chosen)
  }

  none
}

fn length(totals: [Int]) -> Int { totals.sum(total => total.abs()) }

// A step that's larger than the least room of any bolt could use up what the others need.
fn step_size(head: Head, tensions: [Int], largest: Int) -> Int {
  rooms = tensions.map(tension => min(tension - 1, head.limit - tension))
  ((rooms.min() else panic("a head has bolts")) / head.per_eighth[0]).clamp(1, largest)
}

fn Line.new(head: Head, totals: [Int]) -> Line {
  (count, end) = (head.bolt_count(), head.tensions_after(totals))
  Line {
    end,
    slope: List.filled_by(count, i => F64(end[i] - head.tensions[i]) / F64(length(totals))),
    effects: List.filled_by(count, turned => {
      List.filled_by(count, bolt => F64(head.effect(turned, bolt)))
    }),
  }
}

// Adds a choice for each bolt that this way still has to turn.
fn Line.add_choices(self, edit choices: List<Choice>, index: Size, way: Way, size: Int) {
  way_left = length(way.remaining)
  for turned, remaining in way.remaining {
    if remaining == 0 { continue }

    eighths = remaining.clamp(-size, size)
    left = F64(way_left - eighths.abs())
    var drift = 0.0
    for bolt, effect in @effects[turned] {
      short_of_end = F64(@end[bolt] - way.tensions[bolt]) - F64(eighths) * effect
      drift += (short_of_end - left * @slope[bolt]).powi(2)
    }

    choices.push(Choice { way: index, step: Step { bolt: turned, eighths }, drift })
  }
}

// Returns the safe ways that are closest to the line, all different, and the choice for each.
fn take_closest(unturned: Plan, ways: [Way], choices: [Choice]) -> (List<Way>, List<Choice>) {
  var further = List<Way>(), chosen = List<Choice>()
  for choice in choices.sorted_by(choice => choice.drift) {
    var way = copy ways[choice.way]
    way.remaining[choice.step.bolt] -= choice.step.eighths
    if further.any(other => other.remaining == way.remaining) { continue }

    unturned.head.apply_turn(edit way.tensions, choice.step.bolt, choice.step.eighths)
    if not unturned.is_safe(way.tensions) { continue }

    further.push(way)
    chosen.push(choice)
    if further.size == ways_kept { break }
  }

  (further, chosen)
}

// Returns the steps that led to one of the latest ways.
fn retrace(history: [List<Choice>], last_way: Size) -> List<Step> {
  var steps = List<Step>(), way = last_way
  for chosen in reverse history {
    steps.push(chosen[way].step)
    way = chosen[way].way
  }

  steps.reversed()
}
