// Times refreshes of a long list and their replays, and checks what they report.
// Its argument is the number of items.

import liveviews { Direction, LiveList, Report }
import random

// The copy is only ever changed by replaying a report.
type Table { numbers: LiveList<Int, Text, Int>, screen: List<Int>, last_time: Duration = 0s }

fn Table.refresh(
  edit self,
  label: Str,
  key_of: fn(Int) -> Int?,
  direction: Direction = :ascending,
) -> ignorable Report {
  start = Clock.monotonic()
  report = @numbers.refresh_view("shown", (_, number) => key_of(number), direction)
  refresh_time = Clock.monotonic() - start

  (before, after) = (copy @screen, @numbers.view("shown").items())
  replay_start = Clock.monotonic()
  report.replay(edit @screen, row => after[row])
  replay_time = Clock.monotonic() - replay_start

  Console.print(
    "{label.pad_end(20)}{report.steps.size.with_commas().pad_start(10)} steps, "
      + "refresh {refresh_time.ms()} ms, replay {replay_time.ms()} ms"
  )

  @last_time = refresh_time + replay_time
  check(@screen == after, "the copy equals the view")
  for old_row, number in before {
    followed: Int? = if report.follow_selection(old_row) is some(row) { after[row] } else { none }
    check(followed == key_of(number).map(_ => number), "a selection stays on its item")
  }

  report
}

// The view has to be ascending by these keys, which all differ.
fn Table.turn_around(edit self, label: Str, key_of: fn(Int) -> Int?) {
  report = @refresh(label, key_of, :descending)
  last_row = @screen.size - 1
  check(report.steps.size == last_row, "a reversal takes a step for each row but one")
  check(report.steps.all(step => step is :moved(_, _)), "a reversal only has moves")
  check(report.follow_selection(0) == last_row, "a reversal takes the first row to the last")
  check(@last_time < 10s, "a reversal and its replay take under ten seconds")
}

fn time_cursor(report: Report, size: Int) {
  var rng = random.new(2), lost = 0
  start = Clock.monotonic()
  for _ in 0..size {
    if report.follow_cursor(rng.below(size)) is none { lost += 1 }
  }

  micros = F64((Clock.monotonic() - start).micros()) / F64(size)
  Console.print("follow_cursor takes {micros.to_fixed(2)} µs")
  check(lost == 0, "a cursor finds a row")
}

type Untrue { rule: Text }

Untrue is Shown {
  fn text(self) -> Text { "it isn't true that {@rule}" }
}

fn check(is_true: Bool, rule: Str) {
  if not is_true { fail Untrue { rule } }
}

fn main() -> u8 {
  size = Env.args().first()?.to_int() else 0
  if size < 2 {
    Log.line("give the number of items, which is at least 2")
    return 2
  }

  var table = Table { numbers: LiveList.new(), screen: List.filled_by(size, number => number) }
  for number in 0..size { table.numbers.push(number, (_, _) => none) }
  table.numbers.set_view("shown", (_, number) => number)
  var shuffled = copy table.screen, rng = random.new(1)
  rng.shuffle(edit shuffled)

  table.refresh("no change", number => number)
  time_cursor(table.refresh("hide half", n => if shuffled[n] % 2 == 0 { n } else { none }), size)
  table.refresh("show all", number => number)

  table.turn_around("reverse", number => number)
  table.refresh("shuffle", number => shuffled[number])
  table.turn_around("reverse a shuffle", number => shuffled[number])
  0
}
