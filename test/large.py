#!/usr/bin/env python3
"""Exports 100,000 versions from the built form, and measures the file against the rules afresh."""
import json
import random
import string
import sys
from bisect import bisect_right
from functools import cache
from itertools import accumulate, pairwise
from pathlib import Path

from terminal import CTRL_X, SHIFT_TAB, Form

ROWS = int(sys.argv[1]) if len(sys.argv) > 1 else 5000
SPACES = 20
WORDINGS = {
    "Headline": ["{town}, your new {product} is here", "New in {town}", "Sale"],
    "Body": ["Take the {product} home for {price} with free delivery in {town}.", "Now {price}"],
    "Small print": ["Offer ends soon. {price} at our {town} store only, while stocks last."],
}

rng = random.Random(1)


def name():
    words = ("".join(rng.choices("ailmwöé", k=rng.randint(3, 14))) for _ in range(rng.randint(1, 3)))
    return " ".join(words)


def save_csv(file, header, records):
    lines = [header] + [",".join(f'"{cell}"' for cell in record) for record in records]
    Path(file).write_text("\n".join(lines), encoding="utf-8")


widths = {char: rng.randint(200, 900) for char in string.ascii_letters + string.digits + " ,.öé€"}
rows = [
    {"town": name(), "product": name(), "price": f"2 for 1 {rng.randint(100, 999)} €"}
    for _ in range(ROWS)
]
boxes = {
    (space, part): (rng.randint(8, 14), rng.randint(80, 400), rng.randint(1, 5))
    for space in range(SPACES)
    for part in WORDINGS
}
for row in rows:
    row["short town"] = rng.choice(["", row["town"].split()[0], name()])
    row["short price"] = rng.choice(["", row["price"].removeprefix("2 for ")])


def plain(text):
    """Until the lines are made, a price's spaces are _, and a word that continues a cell has a +."""
    return text.replace("_", " ").replace("+", "")


@cache
def word_width(word):
    return sum(widths[char] for char in plain(word))


def fitted(part, wording, row, box):
    """Lists the ways to break the wording that fit, and returns the lines of the best."""
    size, room, max_lines = box
    cells = {column: cell.replace(" ", "_" if "price" in column else " +") for column, cell in row.items()}
    words = wording.format(**cells).split()
    edges = [0, *accumulate(word_width(word) + widths[" "] for word in words)]
    furthest = [bisect_right(edges, edge + widths[" "] + room * 1000 // size) - 1 for edge in edges]

    def order(way):
        split_cells = sum(words[start][0] == "+" for start in way[:-1])
        if part == "Headline":
            squares = sum((edges[end] - edges[start] - widths[" "]) ** 2 for start, end in pairwise(way))
            return split_cells, len(way), squares
        return split_cells, len(way) > 2 and way[-2] == len(words) - 1 and "_" not in words[-1]

    # A way lists the words at which its lines start and end. The longest first lines come first.
    ways, whole = [[0]], []
    for _ in range(max_lines):
        whole += [way + [len(words)] for way in ways if way[-1] < furthest[way[-1]] == len(words)]
        if whole and part != "Headline":
            break
        ways = [way + [end] for way in ways for end in range(furthest[way[-1]], way[-1], -1)]
    return [plain(" ".join(words[start:end])) for start, end in pairwise(min(whole, key=order, default=[]))]


def expected_part(space, part, row):
    short_row = {column: row.get(f"short {column}") or cell for column, cell in row.items()}
    for rank, wording in enumerate(WORDINGS[part]):
        heading = f"--- {part} fallback {rank}" if rank else f"--- {part}"
        if lines := fitted(part, wording, row, boxes[space, part]):
            return [heading] + lines
        if part != "Small print" and (lines := fitted(part, wording, short_row, boxes[space, part])):
            return [f"{heading}, short"] + lines
    return None


save_csv("widths.csv", "font,letter,width", (("Sans", *entry) for entry in widths.items()))
save_csv("data.csv", "town,product,price,short town,short price", (row.values() for row in rows))
save_csv("spaces.csv", "space,part,font,size,width,lines", ((*key, "Sans", *boxes[key]) for key in boxes))
Path("copy.json").write_text(json.dumps({"headlines": WORDINGS["Headline"], "bodies": WORDINGS["Body"]}))

form = Form(".")
form.press("", "Copy fitting")
form.press(SHIFT_TAB + WORDINGS["Small print"][0], "last.")  # It goes round to the last field.
form.press("", "versions not ready")
form.press(CTRL_X, "Wrote final.txt")
form.quit()

*entries, summary = Path("final.txt").read_text(encoding="utf-8").split("\n\n")
assert len(entries) == ROWS * SPACES
ready = 0
for number, entry in enumerate(entries):
    row, space = divmod(number, SPACES)
    title, *lines = entry.split("\n")
    assert title.startswith(f"=== {space} · Row {row + 1}: {rows[row]['town']}"), entry
    parts = [expected_part(space, part, rows[row]) for part in WORDINGS]
    if all(parts):
        assert lines == sum(parts, []), entry
        ready += 1
    else:
        assert [line[:13] for line in lines] == ["!!! NOT READY"] * parts.count(None), entry

assert 0 < ready < len(entries)
assert any(", short\n" in entry for entry in entries)
assert summary == f"=== {ready:,} versions ready, {len(entries) - ready:,} not ready\n", summary
