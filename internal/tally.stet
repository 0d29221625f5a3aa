// A row of counts. Changing one takes logarithmic time, and so does adding up those before a slot.

// The first level has the count of each slot. Each further level has the sums of the pairs in the
// one before, and the last has a single sum.
pub type Tally { levels: List<List<Int>> }
  claim is_pyramid(@levels)

// Every count starts at 0.
pub fn Tally.new(slots: Size) -> Tally {
  claim result.slots() == slots
  claim every slot in 0..=slots { result.before(slot) == 0 } by {
    zeros_add_up(result.levels, slot)
  }

  var levels = [List.filled(slots + 1, 0)].list()
  while levels[levels.size - 1].size > 1 {
    decreases levels[levels.size - 1].size

    levels.push(List.filled((levels[levels.size - 1].size + 1) / 2, 0))
  }

  Tally { levels }
}

pub fn Tally.slots(self) -> Int { @levels[0].size - 1 }

pub fn Tally.add(edit self, slot: Int, amount: Int) {
  require 0 <= slot < @slots()
  claim @slots() == (old self).slots()
  claim every other in 0..=@slots() {
    @before(other) == (old self).before(other) + if slot < other { amount } else { 0 }
  }

  add_to(edit @levels, slot, amount)
}

// Adds up the counts of the slots before this one, which may be just past the last.
pub fn Tally.total_before(self, slot: Int) -> Int {
  require 0 <= slot <= @slots()
  claim result == @before(slot)

  // The next level covers the whole pairs before the slot, which leaves one count at most.
  var total = 0, at = slot
  for level in @levels {
    if at % 2 == 1 { total += level[at - 1] }
    at /= 2
  }

  total
}

fn add_to(edit levels: [List<Int>], slot: Int, amount: Int) {
  proved require is_pyramid(levels), 0 <= slot < levels[0].size
  decreases levels.size
  claim every n, level in levels { level.size == (old levels)[n].size }
  claim every other in 0..levels[0].size {
    sum_before(levels, other)
      == sum_before(old levels, other) + if slot < other { amount } else { 0 }
  }

  levels[0][slot] += amount

  // allow(deep-input): each level is half as long as the one before, so there are under 64.
  if levels.size > 1 { add_to(edit levels[1..], slot / 2, amount) }
}

// The claims above are written in terms of these definitions, which are never compiled.

// The total of the slots before this one. What `new` and `add` claim of it is all that it means.
pub spec fn Tally.before(self, slot: Int) -> Int { sum_before(@levels, slot) }

spec fn sum_before(levels: [List<Int>], slot: Int) -> Int {
  if levels.size == 0 { return 0 }
  unpaired = if slot % 2 == 1 and slot <= levels[0].size { levels[0][slot - 1] } else { 0 }
  unpaired + sum_before(levels[1..], slot / 2)
}

spec fn is_pyramid(levels: [List<Int>]) -> Bool {
  levels.size > 0
    and levels[levels.size - 1].size == 1
    and every n in 1..levels.size { levels[n].size == (levels[n - 1].size + 1) / 2 }
}

proof fn zeros_add_up(levels: [List<Int>], slot: Int) {
  require every level in levels {
    every count in level { count == 0 }
  }

  claim sum_before(levels, slot) == 0

  if levels.size > 0 { zeros_add_up(levels[1..], slot / 2) }
}
