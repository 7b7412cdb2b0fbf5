#!/usr/bin/env python3
"""Cites thousands of verses from a text far longer than any psalm, and checks which are printed."""
import os
import re
import subprocess
from pathlib import Path

VERSES = 20_000
text = "".join(f"@verse {n}a\nv{n}a\n@verse {n}b\n> v{n}b\n" for n in range(1, VERSES + 1))

# Each slot's list, with the parts that it's expected to print.
starts = range(1, VERSES, 10)
slots = [
    (f"1-{VERSES}", [f"{n}{part}" for n in range(1, VERSES + 1) for part in "ab"]),
    (
        ", ".join(f"{n}b-{n + 2}a" for n in starts),
        [part for n in starts for part in (f"{n}b", f"{n + 1}a", f"{n + 1}b", f"{n + 2}a")],
    ),
    *((f"{n}", [f"{n}a", f"{n}b"]) for n in range(1, VERSES, 1000)),
]

order = "".join(f"@use Long:{cited}\n" for cited, _ in slots)
files = {"calendar": "", "ranking": "", "orders/long": order, "texts/long": f"@text Long\n{text}"}
for name, contents in files.items():
    path = Path(f"cited/{name}.txt")
    path.parent.mkdir(parents=True, exist_ok=True)
    path.write_text(contents, encoding="utf-8")

command = [os.environ["PROGRAM"], "cited", "long", "2027-01-10", "--out", "out"]
subprocess.run(command, check=True)
booklet = Path("out/2027-01-10-long.html").read_text(encoding="utf-8")
assert re.findall(r"<span>v(\w+)</span>", booklet) == [part for _, parts in slots for part in parts]
