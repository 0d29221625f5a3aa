// A *rise* is some of a list's numbers, in the list's order, each greater than the one before. It's
// also known as an increasing subsequence.

// Returns the numbers of a longest rise, in O(n log n) time.
pub fn longest_rise(numbers: [Size]) -> List<Size> {
  // ends[n] is the index of the least number so far that ends a rise of n + 1 numbers.
  var ends = List<Size>()

  // For each index, the one before it in a longest rise that ends there.
  var previous = List<Size?>()
  for index, number in numbers {
    length = ends.partition_point(end => numbers[end] < number)
    previous.push(if length == 0 { none } else { ends[length - 1] })
    if length == ends.size { ends.push(index) } else { ends[length] = index }
  }

  var rise = List.filled(ends.size, Size(0)), link: Size? = ends.last()
  for at in reverse 0..rise.size {
    index = link else panic("the links go back as far as the rise is long")
    rise[at] = numbers[index]
    link = previous[index]
  }

  rise
}
