// Works out what an eighth does, from one turn and the tensions on either side of it.
import ./head { Tension }

// Bolts count from 0 here. Negative eighths loosened the bolt.
pub data Trial { bolt: Size, eighths: Int, before: List<Tension>, after: List<Tension> }
  where bolt < before.size, eighths != 0, before.size == after.size

// Returns a number for each distance from the turned bolt, without any zeros at the end. It needn't
// meet the rules for a `Spread`.
pub fn Trial.per_eighth(self) -> List<Int> {
  claim @gives(result)

  var changes = List.filled_by(@before.size / 2 + 1, distance => @change_per_eighth(distance))
  while changes.last() == 0 { _ = changes.pop() }
  changes
}

// Each number is the rounded mean for its distance, those that are left off round to 0, and the
// last one isn't 0.
pub spec fn Trial.gives(self, per_eighth: [Int]) -> Bool {
  per_eighth.size <= @before.size / 2 + 1
    and per_eighth.last() != 0
    and every distance in 0..=@before.size / 2 {
      @rounds_to(distance, per_eighth.get(distance) else 0)
    }
}

// The mean change over `eighths` is within a half of `rounded`, and a tie goes away from zero.
spec fn Trial.rounds_to(self, distance: Int, rounded: Int) -> Bool {
  ahead = if @bolt + distance < @before.size {
    @bolt + distance
  } else {
    @bolt + distance - @before.size
  }

  behind = if distance <= @bolt { @bolt - distance } else { @bolt - distance + @before.size }
  total = @rise(ahead) + @rise(behind)
  exact = 2 * @eighths * rounded
  miss = (total - exact).abs()
  miss < @eighths.abs() or (miss == @eighths.abs() and exact.abs() > total.abs())
}

spec fn Trial.rise(self, bolt: Int) -> Int {
  (@after.get(bolt) else 0) - (@before.get(bolt) else 0)
}

fn Trial.change_per_eighth(self, distance: Size) -> Int {
  claim if distance <= @before.size / 2 { @rounds_to(distance, result) }

  // Where there's only one bolt at this distance, both ways around lead to it.
  count = @before.size
  both = @change((@bolt + distance) % count) + @change((@bolt + count - distance) % count)

  // An odd number of halves rounds away from zero.
  halves = both / @eighths
  (halves + halves.sign()) / 2
}

fn Trial.change(self, bolt: Int) -> Int { @after[bolt] - @before[bolt] }
