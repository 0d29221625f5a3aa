#!/usr/bin/env python3
# Checks that no call's work grows faster than README.md says. It goes by the work that `stet eval`
# counts, and not by the clock, so a slow or busy machine gets the same answer.
import json
import subprocess
import sys

# Each is just past a power of two, so that no list has to grow during the calls that are counted.
SHORT, LONG = 1_100, 70_400

# The long list is 64 times the short one. That makes log n 1.6 times as large, and its square 2.5.
MAX_GROWTH = 3


def count_work(size):
    """Returns the work of each call, which is for each item if the call has to visit them all."""
    lines = (
        f"var numbers = numbers_below({size}), screen = screen_of({size})\n"
        "  repeat(edit numbers, each(Call.all))\n"
        "  replay_many(edit screen, each(Replay.all))\n"
        "  call_once(edit numbers, each(WholeListCall.all))\n"
        "  _ = refresh_once(edit numbers, each(Refresh.all))\n"
        f"var report = mixed_report({size}), screen = screen_of({size})\n"
        f"  follow_many(report, {size}, each(Follow.all))\n"
        "  report.replay(edit screen, row => row)\n"
    )
    command = ["stet", "eval", "bench/growth.stet", "--cost", "--json", "--for", "2m"]
    output = subprocess.run(command, input=lines, stdout=subprocess.PIPE, text=True, check=True)
    results = [line["cases"] for line in json.loads(output.stdout)["lines"]]
    (list_setup,), calls, replays, whole_list_calls, refreshes = results[:5]
    (report_setup,), follows, (replay_report,) = results[5:]
    replay_report["choices"] = ["replay_report"]  # Its line has no `each` to name it.

    work = {"building the list": list_setup["work"] / size}
    for setup, cases, divisor in (
        (list_setup, calls + replays, 1),
        (list_setup, whole_list_calls + refreshes, size),
        (report_setup, follows, 1),
        (report_setup, [replay_report], size),
    ):
        assert cases, output.stdout
        for case in cases:
            assert case["ending"] == "finished", case
            # A line's count includes the line that it continues from.
            assert case["work"] > setup["work"], case
            work[case["choices"][0]] = (case["work"] - setup["work"]) / divisor
    return work


short, long = count_work(SHORT), count_work(LONG)
assert short.keys() == long.keys(), "some calls weren't counted"
growths = {call: long[call] / short[call] for call in short}
for call, growth in growths.items():
    print(f"{call:20}{growth:6.1f} times the work", "(too much)" if growth > MAX_GROWTH else "")
sys.exit(max(growths.values()) > MAX_GROWTH)
