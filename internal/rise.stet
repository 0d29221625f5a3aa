// A *rise* is some of a list's numbers, in the list's order, each greater than the one before. It's
// also known as an increasing subsequence.

// Returns the indexes of a longest rise, in O(n log n) time.
pub fn longest_rise(numbers: [Size]) -> List<Size> {
  claim is_rise(result, numbers)
  claim any piles: List<Int> { is_dealt(numbers, piles, result.size) }

  // ends[n] is the index of the least number so far that ends a rise of n + 1 numbers.
  var ends = List<Size>()

  // For each index, the one before it in a longest rise that ends there.
  var previous = List<Size?>()

  // For each index, how many numbers come before it in that rise.
  spec var piles = List<Int>()
  for index, number in numbers {
    invariant previous.size == index and piles.size == index and ends.size <= index
    invariant every pile, end in ends { end < index and piles[end] == pile }

    // The ends rise too, which is what lets a binary search find a number's place among them.
    invariant every j in 0..ends.size {
      every i in 0..j { numbers[ends[i]] < numbers[ends[j]] }
    }

    invariant every at, pile in piles {
      0 <= pile < ends.size and numbers[ends[pile]] <= numbers[at]
    }

    // No pile ever goes up, so no rise so far is longer than there are piles.
    invariant is_dealt(numbers[..index], piles, ends.size)

    invariant every at, link in previous {
      if link is some(other) {
        other < at and numbers[other] < numbers[at] and piles[other] == piles[at] - 1
      } else {
        piles[at] == 0
      }
    }

    length = ends.partition_point(end => numbers[end] < number)
    previous.push(if length == 0 { none } else { ends[length - 1] })
    if length == ends.size { ends.push(index) } else { ends[length] = index }
    spec piles = piles + [length]
  }

  var rise = List.filled(ends.size, Size(0)), link: Size? = ends.last()
  for at in reverse 0..rise.size {
    invariant rise.size == ends.size and is_rise(rise[at..], numbers)
    invariant if at > 0 {
      link is some(next)
        and next < numbers.size
        and piles[next] == at - 1
        and every later in rise[at..] { next < later and numbers[next] < numbers[later] }
    }

    index = link else panic("the links go back as far as the rise is long")
    rise[at] = index
    link = previous[index]
  }

  // There are only as many piles as this rise has numbers, so no rise is longer.
  prove is_dealt(numbers, piles, rise.size)
  rise
}

// The claims above are written in terms of these definitions, which are never compiled.

pub spec fn is_rise(indexes: [Int], numbers: [Int]) -> Bool {
  (every index in indexes { 0 <= index < numbers.size }) and every j in 0..indexes.size {
    every i in 0..j {
      indexes[i] < indexes[j] and numbers[indexes[i]] < numbers[indexes[j]]
    }
  }
}

// Whether this deals each number to one of so many piles, none of which ever goes up. A rise can
// take only one number from each pile, so none is longer than the count.
pub spec fn is_dealt(numbers: [Int], piles: [Int], count: Int) -> Bool {
  piles.size == numbers.size
    and (every pile in piles { 0 <= pile < count })
    and every j in 0..numbers.size {
      every i in 0..j {
        if piles[i] == piles[j] { numbers[i] >= numbers[j] }
      }
    }
}
