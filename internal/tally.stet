// A row of counts. Changing one takes logarithmic time, and so does adding up those before a slot.

// The first level has the count of each slot. Each further level has the sums of the pairs in the
// one before, and the last has a single sum.
pub type Tally { levels: List<List<Int>> }

// Every count starts at 0.
pub fn Tally.new(slots: Size) -> Tally {
  var levels = [List.filled(slots + 1, 0)].list()
  while levels[levels.size - 1].size > 1 {
    levels.push(List.filled((levels[levels.size - 1].size + 1) / 2, 0))
  }

  Tally { levels }
}

pub fn Tally.add(edit self, slot: Int, amount: Int) { add_to(edit @levels, slot, amount) }

// Adds up the counts of the slots before this one, which may be just past the last.
pub fn Tally.total_before(self, slot: Int) -> Int { total_in(@levels, slot) }

fn add_to(edit levels: [List<Int>], slot: Int, amount: Int) {
  levels[0][slot] += amount
  if levels.size > 1 { add_to(edit levels[1..], slot / 2, amount) }
}

// The next level covers the whole pairs before the slot, which leaves one count at most.
fn total_in(levels: [List<Int>], slot: Int) -> Int {
  var total = 0, at = slot
  for level in levels {
    if at % 2 == 1 { total += level[at - 1] }
    at /= 2
  }

  total
}
