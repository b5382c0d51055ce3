#!/usr/bin/env python3
"""Types beside long small print and 1,000 rows. Each letter must be shown and saved in a second."""
import json
import os
import re
import select
import time

from sample import copy_sample
from terminal import END_OF_FRAME, LEAVE_SCREEN, Form

LETTERS, GAP_SECONDS, LIMIT_SECONDS = 100, 0.15, 1
FORM_COLUMNS = 44  # The panel beside the form may quote what's typed.
TERMS = (
    "Representative example: borrow £1,299 over 36 months at 19.9% APR at our {town} store, "
    "subject to status."
)

folder = copy_sample("sale")
spaces, copy = folder / "spaces.csv", folder / "copy.json"
spaces.write_text("\n".join(spaces.read_text().splitlines()[:4]).replace("18,1000,2", "9,1000,20"))
(folder / "data.csv").write_bytes(("town,product,price\n" + "Newcastle upon Tyne,sofa,£499\n" * 1000).encode())
copy.write_text(json.dumps({**json.loads(copy.read_bytes()), "small_print": " ".join([TERMS] * 28)}))


class Rows:
    """The rows of the screen. One with a border is always drawn whole, from its first column."""

    def __init__(self, form):
        self.form, self.by_number, self.unfinished = form, {}, b""

    def count_letters(self, wait_seconds):
        if select.select([self.form.keyboard], [], [], wait_seconds)[0]:
            self.unfinished += os.read(self.form.keyboard, 65536)
            *frames, self.unfinished = self.unfinished.split(END_OF_FRAME.encode())
            for frame in frames:
                parts = re.split(r"\x1b\[(\d+);1H", frame.decode(errors="replace"))
                for number, drawn in zip(parts[1::2], parts[2::2]):
                    if text := re.sub(r"\x1b\[[\d;?]*[A-Za-z]", "", drawn):
                        self.by_number[number] = text
        return sum(text[:FORM_COLUMNS].count("Z") for text in self.by_number.values())


form = Form(folder)
form.press("", "Copy fitting")
rows, typed_at, due, start = Rows(form), [], 0, time.monotonic()
while due < LETTERS:
    now = time.monotonic()
    if len(typed_at) < LETTERS and now >= start + len(typed_at) * GAP_SECONDS:
        os.write(form.keyboard, b"Z")
        typed_at.append(now)

    due = sum(at < now - LIMIT_SECONDS for at in typed_at)
    shown, saved = rows.count_letters(0.01), copy.read_bytes().count(b"Z")
    assert min(shown, saved) >= due, f"{due} letters are due, with {shown} shown and {saved} saved"

form.program.terminate()
form.press("", LEAVE_SCREEN)
form.program.wait(10)

again = Form(folder)
again.press("", "Z" * 20)
again.quit()
assert json.loads(copy.read_bytes())["headlines"][0].endswith("is here" + "Z" * LETTERS)
