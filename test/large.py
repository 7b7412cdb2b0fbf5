#!/usr/bin/env python3
"""Makes a booklet far longer than any service, and checks the saved HTML against what was supplied."""
import html
import os
import random
import re
import subprocess
from pathlib import Path

TEXTS = 2000
WORDS = ["O", "Lord,", "mercy", "everlasting;", "<b>", "&amp;", "Señor", "ἐλέησον", "אָמֵן", "“thee”"]
rng = random.Random(1)


def some_words(most):
    return rng.choices(WORDS, k=rng.randint(1, most))


# Each verse is expected to be printed as a prompt and then its response, which is the refrain.
expected, texts, order = [], [], []
for number in range(TEXTS):
    refrain = some_words(40)
    verses = [some_words(rng.choice([10, 60, 250])) for _ in range(3)]
    expected += [(verse, refrain) for verse in verses]
    texts.append(f"@text Refrain {number}\n{' '.join(refrain)}\n@text Psalm {number}\n")
    texts.append("\n\n".join(" ".join(verse) for verse in verses) + "\n")
    order.append(f"@refrain Refrain {number}\n@use Psalm for {{weekday}} | Psalm {number}\n@end\n")

files = {"calendar": [], "ranking": [], "orders/long": order, "texts/psalms": texts}
for name, parts in files.items():
    path = Path(f"church/{name}.txt")
    path.parent.mkdir(parents=True, exist_ok=True)
    path.write_text("".join(parts), encoding="utf-8")

for size, paper, paper_height in [(16, "a4", 841), (20, "letter", 792), (40, "letter", 792)]:
    options = ["--size", str(size), "--paper", paper, "--out", "out"]
    subprocess.run([os.environ["PROGRAM"], "church", "long", "2027-01-10", *options], check=True)
    booklet = Path("out/2027-01-10-long.html").read_text(encoding="utf-8")

    # A page has margins of 54 points, and two rows for its number.
    height = int((paper_height - 108) / (1.4 * size)) - 2
    paragraphs = []
    for page_number, page in enumerate(booklet.split("<section>")[1:]):
        assert page.count("<p") <= height
        for style, text in re.findall(r'<p class="(\w+)" dir="(?:ltr|rtl)"><span>(.*)</span>', page):
            if not paragraphs or paragraphs[-1]["style"] != style:
                paragraphs.append({"style": style, "words": [], "pages": []})
            paragraphs[-1]["words"] += html.unescape(text).split(" ")
            paragraphs[-1]["pages"].append(page_number)

    exchanges = list(zip(paragraphs[::2], paragraphs[1::2]))
    assert len(paragraphs) == 2 * len(expected)
    assert [(prompt["words"], response["words"]) for prompt, response in exchanges] == expected
    for prompt, response in exchanges:
        assert (prompt["style"], response["style"]) == ("plain", "strong")
        pages = prompt["pages"] + response["pages"]
        assert len(pages) > height or len(set(pages)) == 1
