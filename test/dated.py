#!/usr/bin/env python3
"""Dates booklets of up to 99,999 pages, and checks each foot, the words and the note."""
import os
import re
import subprocess
from pathlib import Path

# No date is wider than this one.
DATE, IN_WORDS = "2027-09-29", "Wednesday, September 29, 2027"


def make(exchanges, *options):
    order = "".join(f"v{number}\n> r{number}\n\n" for number in range(exchanges))
    for name, contents in {"calendar": "", "ranking": "", "texts/a": "", "orders/long": order}.items():
        path = Path(f"dated/{name}.txt")
        path.parent.mkdir(parents=True, exist_ok=True)
        path.write_text(contents, encoding="utf-8")

    command = [os.environ["PROGRAM"], "dated", "long", DATE, "--out", "out", *options]
    return subprocess.run(command, capture_output=True, text=True)


def saved(ending):
    return Path(f"out/{DATE}-long{ending}").read_text(encoding="utf-8")


def length(booklet, pattern):
    return float(re.search(pattern + r"([\d.]+)pt", booklet)[1])


for exchanges, size, paper, paper_height in [
    (20_000, 20, "letter", 792),
    (20_000, 28, "a4", 841),
    (20_000, 48, "letter", 792),
    (99_999, 72, "letter", 792),
]:
    options = ["--size", str(size), "--paper", paper]
    assert make(exchanges, *options).returncode == 0
    words, note = re.findall(r"<span>(.*)</span>", saved(".html")), saved("-note.txt")

    made = make(exchanges, *options, "--dated")
    assert (made.returncode, made.stderr) == (0, "")
    booklet = saved(".html")
    assert re.findall(r"<span>(.*)</span>", booklet) == words and saved("-note.txt") == note

    # The margins are 54 points.
    pitch = length(booklet, r"p, footer \{.* height: ")
    rows_height = length(booklet, r"\.rows \{ height: ")
    foot_height = length(booklet, r"(?s).*footer \{[^}]* height: ")
    assert rows_height + foot_height <= paper_height - 108

    pages = booklet.split("<section>")[1:]
    for number, page in enumerate(pages, 1):
        [foot] = re.findall(r"(?s)<footer>(.*?)</footer>", page)
        assert foot.replace("\n", " ") == f"{IN_WORDS}, page {number} of {len(pages)}"
        assert len(foot.split("\n")) * pitch <= foot_height + 0.001
        assert page.count("<p") * pitch < rows_height
        assert re.findall(r"<span>v(\d+)", page) == re.findall(r"<span>r(\d+)", page)

# One more page needs a foot of five rows, and the booklet that's there is left alone.
refused = make(100_000, "--size", "72", "--dated")
assert refused.returncode == 2 and saved(".html") == booklet
assert refused.stderr == "booklet: --dated: at 72 points, the foot leaves no room for the service\n"
