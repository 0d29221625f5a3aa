fn after(change: Change) -> List<Int> {
  var rows: List<Int> = [10, 20, 30]
  change.replay(edit rows, _ => 99)
  rows
}

expect after(:inserted(3)) == [10, 20, 30, 99]
expect after(:removed(1)) == [10, 30]
expect after(:updated(1)) == [10, 99, 30]
expect after(:moved(0, 2, true)) == [20, 30, 99]
expect after(:moved(2, 0, true)) == [99, 10, 20]
expect after(:moved(0, 2, false)) == [20, 30, 10]
expect after(:moved(2, 0, false)) == [30, 10, 20]
expect after(:unchanged) == [10, 20, 30]
