// Chooses each bolt's total in whole eighths. It rounds the ideal totals in many ways, improves
// each by small moves until none helps, and keeps the best that sequence.stet can safely order.
import random
import ./cost { Cost, Estimate }
import ./head { Head, mean_tension }
import ./plan { Plan, Step }
import ./sequence

const starts = 48

// A real drum takes a few sweeps. Where turns almost cancel out, the moves could creep on for
// hours.
const max_sweeps = 100

// Looking for an order is slow on such a head too, so a search does it at most this often.
const max_orderings = 10_000

// The seed is fixed so that the same drum always gets the same turns.
const seed = 1

// The mean tension should end within `leeway` of `aim`.
pub data Goal { aim: F64, leeway: F64 }

type Search { head: Head, goal: Goal, cost: Cost, moves: List<List<Step>> }

data Candidate {
  totals: List<Int>,
  tensions: List<Int>,
  breach: Int,  // how far the bolts are above the limit or slack, added up
  miss: F64,    // how far the mean tension is outside its leeway
  cost: Estimate,
}

// Ending with every bolt in range comes first, then the pitch, and only then the beats.
fn Candidate.rank(self) -> (Int, F64, F64) { (@breach, @miss, @cost.value) }

fn Candidate.is_better_than(self, other: Candidate) -> Bool { @rank() < other.rank() }

// A candidate, and the safe steps that make its totals.
data Solution { candidate: Candidate, plan: Plan }

// Returns safe steps to the best totals that it finds, which may fall short of the goal.
pub fn best_plan(unturned: Plan, goal: Goal) -> Plan {
  require unturned.steps.is_empty()
  claim result.head == unturned.head and sequence.goes_straight(result)

  search = Search(unturned.head, goal)
  quick = search.quick(unturned) else return search.careful(unturned).plan
  if quick.candidate.miss == 0.0 { return quick.plan }

  careful = search.careful(unturned)
  if careful.candidate.is_better_than(quick.candidate) { careful.plan } else { quick.plan }
}

// Searches with no thought for the order, since away from the limit all totals have one. Returns
// none if the best turn out not to.
fn Search.quick(self, unturned: Plan) -> Solution? { solve(unturned, @explore(_ => true)[0]) }

// Near the limit, this only passes through totals that can be made in passes and end safely.
// Checking the stress after each step, or looking for another order, is too slow for every move.
fn Search.careful(self, unturned: Plan) -> Solution {
  var orderings = 0
  promising = @explore(totals => {
    orderings += 1
    orderings <= max_orderings
      and sequence.in_passes(@head, totals) is not none
      and unturned.is_safe(@head.tensions_after(totals))
  })

  for candidate in promising {
    if solve(unturned, candidate) is some(solution) { return solution }
  }

  Solution { candidate: @judge(unturned.totals), plan: unturned }
}

// Returns none if no safe order is found for the candidate's totals.
fn solve(unturned: Plan, candidate: Candidate) -> Solution? {
  Solution { candidate, plan: try sequence.arrange(copy unturned, candidate.totals) }
}

fn Search.new(head: Head, goal: Goal) -> Search {
  Search { head, goal, cost: Cost(head, goal.aim), moves: list_moves(head.bolt_count()) }
}

// Returns the totals that its starts lead to, best first. It keeps to those that it `may_visit`, or
// else turns nothing. That only steers it, and doesn't mean that they have a safe order.
fn Search.explore(self, may_visit: fn([Int]) -> Bool) -> List<Candidate> {
  ideal = @cost.ideal_totals()
  var rng = random.new(seed)
  var found: List<Candidate> = [
    @descend(back_off(ideal.map(nearest_whole), may_visit, edit rng), may_visit),
  ]
  for _ in 1..starts {
    start = ideal.map(total => nearest_whole(total + rng.normal()))
    found.push(@descend(back_off(start, may_visit, edit rng), may_visit))
  }

  found.sort_by(candidate => candidate.rank())
  found.dedup_by(candidate => candidate.totals)
  found
}

// Shrinks the totals by ever larger amounts, until they may be visited or nothing is left of them.
fn back_off(
  take totals: List<Int>,
  may_visit: fn([Int]) -> Bool,
  edit rng: random.Rng,
) -> List<Int> {
  var most = 1
  while totals.any(total => total != 0) and not may_visit(totals) {
    for edit total in totals {
      total -= total.sign() * min(total.abs(), rng.between(most / 2, most))
    }

    most *= 2
  }

  totals
}

fn nearest_whole(total: F64) -> Int {
  total.round().to_int() else panic("the cost of effort keeps the ideal totals small")
}

// A move turns one bolt, two bolts or all of them, by an eighth.
fn list_moves(bolt_count: Size) -> List<List<Step>> {
  var moves = List<List<Step>>()
  for eighths in [-1, 1] {
    moves.push(List.filled_by(bolt_count, bolt => Step { bolt, eighths }))
    for bolt in 0..bolt_count {
      step = Step { bolt, eighths }
      moves.push([step])
      for other in 0..bolt {
        for way in [-1, 1] { moves.push([step, Step { bolt: other, eighths: way }]) }
      }
    }
  }

  moves
}

// Makes moves until none helps. The stride grows while they do, so a long way takes few sweeps.
fn Search.descend(self, start: [Int], may_visit: fn([Int]) -> Bool) -> Candidate {
  var current = @judge(start), stride = 1
  for _ in 0..max_sweeps {
    var has_moved = false
    for move in @moves {
      if @after_move(current, move, stride) is some(next) and may_visit(next.totals) {
        current = next
        has_moved = true
      }
    }

    stride = if has_moved { stride * 2 } else { stride / 2 }
    if stride == 0 { break }
  }

  current
}

// Returns where a move leads, if that's better.
fn Search.after_move(self, current: Candidate, move: [Step], stride: Int) -> Candidate? {
  // Once the goal is met, only a lower cost is better, and that's much quicker to test.
  meets_goal = current.breach == 0 and current.miss == 0.0
  if meets_goal and @cost.change(current.cost, move, stride) >= 0.0 { return none }

  var totals = current.totals, tensions = current.tensions
  for step in move {
    totals[step.bolt] += step.eighths * stride
    @head.apply_turn(edit tensions, step.bolt, step.eighths * stride)
  }

  next = @candidate(totals, tensions)
  if next.is_better_than(current) { next } else { none }
}

fn Search.judge(self, totals: [Int]) -> Candidate {
  @candidate(totals, @head.tensions_after(totals))
}

fn Search.candidate(self, take totals: List<Int>, take tensions: List<Int>) -> Candidate {
  breach = tensions.sum(tension => max(0, tension - @head.limit) + max(0, 1 - tension))
  mean = mean_tension(tensions)
  miss = max(0.0, (mean - @goal.aim).abs() - @goal.leeway)
  cost = @cost.at(totals)
  Candidate { totals, tensions, breach, miss, cost }
}
