// Works out what an eighth does, from one turn and the tensions on either side of it.
import ./head { Tension }

// Bolts count from 0 here. Negative eighths loosened the bolt.
pub data Trial { bolt: Size, eighths: Int, before: List<Tension>, after: List<Tension> }
  where bolt < before.size, eighths != 0, before.size == after.size

// Returns a number for each distance from the turned bolt, without any zeros at the end. It needn't
// meet the rules for a `Spread`.
pub fn Trial.per_eighth(self) -> List<Int> {
  var changes = List.filled_by(@before.size / 2 + 1, distance => @change_per_eighth(distance))
  while changes.last() == 0 { _ = changes.pop() }
  changes
}

fn Trial.change_per_eighth(self, distance: Size) -> Int {
  // Where there's only one bolt at this distance, both ways around lead to it.
  count = @before.size
  both = @change((@bolt + distance) % count) + @change((@bolt + count - distance) % count)

  // An odd number of halves rounds away from zero.
  halves = both / @eighths
  (halves + halves.sign()) / 2
}

fn Trial.change(self, bolt: Int) -> Int { @after[bolt] - @before[bolt] }
