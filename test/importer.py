#!/usr/bin/env python3
# Uses the package as another program does, which the package's own proofs and tests can't show.
import re
import subprocess
import tempfile
from pathlib import Path

# What each of README.md's examples prints.
PRINTED = [
    "to_do: removed(0)\ndone: inserted(0)\nWeed\n",
    "[inserted(0, 6)]\n[removed(1, 3)]\ntrue true\n",
]

# The same for the examples that it links to.
PRINTED_BY_DEMO = {
    "demo/dragging.stet": "playlist: moved(0, 2, false)\nby_title: unchanged\nRain true\n",
    "demo/replaying_later.stet": "acai, apple, fig, pear\n",
}

package = Path.cwd()


def stet(*args, folder):
    done = subprocess.run(["stet", *args], cwd=folder, capture_output=True, text=True)
    assert done.returncode == 0, done.stdout + done.stderr
    return done.stdout


# One of these makes every importer prove it again, along with all the claims that it rests on.
for module in [package / "liveviews.stet", *package.glob("internal/*.stet")]:
    for declaration in re.split(r"\n(?=[a-z])", module.read_text()):
        if declaration.startswith("pub ") and re.search(r"\n +proved require ", declaration):
            raise SystemExit(f"{module.name}: a `proved require` on {declaration.split('(')[0]}")

examples = re.findall(r"```stet\n(.*?)```", (package / "README.md").read_text(), re.DOTALL)
assert len(examples) == len(PRINTED), "each example needs its output in PRINTED"
cases = list(zip(examples, PRINTED))
for path, expected in PRINTED_BY_DEMO.items():
    source = (package / path).read_text()
    cases.append((source.replace("import liveviews", "import me/liveviews"), expected))

with tempfile.TemporaryDirectory() as program:
    stet("new", ".", "tool", "empty", "--name", "importer", folder=program)
    stet("add", package, "me/liveviews", folder=program)
    for example, expected in cases:
        Path(program, "src/main.stet").write_text(example)
        printed = stet("run", "src/main.stet", folder=program)
        assert printed == expected, printed
        stet("prove", folder=program)
