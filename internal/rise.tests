expect longest_rise([]) == []
expect longest_rise([0, 1, 2]) == [0, 1, 2]
expect longest_rise([2, 1, 0]).size == 1

// Taking each number that fits would stop at 4 and 5.
expect longest_rise([4, 0, 5, 1, 2]) == [1, 3, 4]

// The least numbers to end a rise of each length are 0, 3 and 4, which aren't a rise themselves.
expect longest_rise([2, 3, 4, 0]) == [0, 1, 2]

fn all_rises(numbers: [Size]) -> List<List<Size>> {
  var rises: List<List<Size>> = [[]]
  for number in numbers {
    rises += rises.filter(rise => rise.all(other => other < number)).map(rise => rise + [number])
  }

  rises
}

test "the result is a rise, and no other is longer" (picks: [u8; 10]) {
  numbers = picks.map(pick => Size(pick))
  (rise, rises) = (longest_rise(numbers).map(index => numbers[index]), all_rises(numbers))
  expect rises.has(rise) and rises.all(other => other.size <= rise.size)
}
