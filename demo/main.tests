import system { FakeLog, FakeStdout }

test "the screen follows each edit" {
  var stdout = FakeStdout.new()
  with Console = edit stdout, Log = FakeLog.new() { main() }
  expect stdout.out.utf8_lossy().lines() == [
    "Open the to-do tab",
    "  The screen shows Cook, Shop, Weed",
    "Make the third row urgent",
    "  to_do: moved(2, 0, true)",
    "  by_title: updated(2)",
    "  The screen shows Weed, Cook, Shop",
    "Tick off the second row",
    "  to_do: removed(1)",
    "  by_title: updated(0)",
    "  The screen shows Weed, Shop",
    "Add a task",
    "  to_do: inserted(2)",
    "  by_title: inserted(0)",
    "  The screen shows Weed, Shop, Bake",
    "Delete the first task in the source",
    "  to_do: removed(0)",
    "  by_title: removed(3)",
    "  The screen shows Shop, Bake",
  ]
}
