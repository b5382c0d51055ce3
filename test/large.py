#!/usr/bin/env python3
"""Exports 100,000 versions from the built form, and measures the file against the rules afresh."""
import json
import random
import string
import sys
from functools import cache
from pathlib import Path

from terminal import Form

ROWS = int(sys.argv[1]) if len(sys.argv) > 1 else 5000
SPACES = 20
WORDINGS = {
    "Headline": ["{town}, your new {product} is here", "New in {town}", "Sale"],
    "Body": ["Take the {product} home for {price} with free delivery in {town}.", "Now {price}"],
    "Small print": ["Offer ends soon. {price} at our {town} store only, while stocks last."],
}

rng = random.Random(1)


def name():
    words = ("".join(rng.choices("ailmwöé", k=rng.randint(3, 14))) for _ in range(rng.randint(1, 3)))
    return " ".join(words)


def save_csv(file, header, records):
    lines = [header] + [",".join(f'"{cell}"' for cell in record) for record in records]
    Path(file).write_text("\n".join(lines), encoding="utf-8")


widths = {char: rng.randint(200, 900) for char in string.ascii_letters + string.digits + " ,.öé€"}
rows = [
    {"town": name(), "product": name(), "price": f"2 for 1 {rng.randint(100, 999)} €"}
    for _ in range(ROWS)
]
boxes = {
    (space, part): (rng.randint(8, 14), rng.randint(80, 400), rng.randint(1, 5))
    for space in range(SPACES)
    for part in WORDINGS
}


@cache
def word_width(word):
    return sum(widths[char] for char in word)


def fitted(wording, row, box):
    size, room, max_lines = box
    # Until the lines are made, a price's spaces are written as _.
    words = wording.format(**{**row, "price": row["price"].replace(" ", "_")}).split()
    lines, used = [], 0
    for word in (word.replace("_", " ") for word in words):
        used += widths[" "] + word_width(word)
        if lines and used * size <= room * 1000:
            lines[-1] += " " + word
        else:
            lines.append(word)
            used = word_width(word)
        if used * size > room * 1000 or len(lines) > max_lines:
            return None
    return lines


def expected_part(space, part, row):
    for rank, wording in enumerate(WORDINGS[part]):
        if lines := fitted(wording, row, boxes[space, part]):
            return [f"--- {part} fallback {rank}" if rank else f"--- {part}"] + lines
    return None


save_csv("widths.csv", "font,letter,width", (("Sans", *entry) for entry in widths.items()))
save_csv("data.csv", "town,product,price", (row.values() for row in rows))
save_csv("spaces.csv", "space,part,font,size,width,lines", ((*key, "Sans", *boxes[key]) for key in boxes))
Path("copy.json").write_text(json.dumps({"headlines": WORDINGS["Headline"], "bodies": WORDINGS["Body"]}))

form = Form(".")
form.press("", "Copy fitting")
form.press("\x1b[Z" + WORDINGS["Small print"][0], "last.")  # Shift-Tab goes round to the last field.
form.press("", "versions not ready")
form.press("\x18", "Wrote final.txt")
form.quit()

*entries, summary = Path("final.txt").read_text(encoding="utf-8").split("\n\n")
assert len(entries) == ROWS * SPACES
ready = 0
for number, entry in enumerate(entries):
    row, space = divmod(number, SPACES)
    title, *lines = entry.split("\n")
    assert title.startswith(f"=== {space} · Row {row + 1}: {rows[row]['town']}"), entry
    parts = [expected_part(space, part, rows[row]) for part in WORDINGS]
    if all(parts):
        assert lines == sum(parts, []), entry
        ready += 1
    else:
        assert [line[:13] for line in lines] == ["!!! NOT READY"] * parts.count(None), entry

assert 0 < ready < len(entries)
assert summary == f"=== {ready:,} versions ready, {len(entries) - ready:,} not ready\n", summary
