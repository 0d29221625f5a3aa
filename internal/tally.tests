test "a tally agrees with a plain list of counts" (last_slot: u8, additions: List<(u8, i8)>) {
  slots = Int(last_slot) + 1
  var tally = Tally.new(slots), counts = List.filled(slots, 0)
  for (pick, amount) in additions {
    tally.add(Int(pick) % slots, amount)
    counts[Int(pick) % slots] += amount
  }

  for slot in 0..=slots { expect tally.total_before(slot) == counts[..slot].sum() }
}

expect Tally.new(0).total_before(0) == 0
