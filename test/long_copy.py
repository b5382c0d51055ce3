#!/usr/bin/env python3
"""Times exports of the sample with long small print, and with many rows."""
import json
import os
import subprocess

from sample import copy_sample


def sample_with(row_count):
    folder = copy_sample(f"rows{row_count}")
    header, *rows = (folder / "data.csv").read_bytes().splitlines()
    (folder / "data.csv").write_bytes(b"\n".join([header] + rows * (row_count // len(rows))))
    return folder


def check_export(folder, totals):
    command = [os.environ["PROGRAM"], folder, "--export"]
    printed = subprocess.run(command, capture_output=True, text=True, timeout=10).stdout
    assert printed == f"Wrote final.txt: {totals}\n", printed


folder = sample_with(1000)
spaces, copy = folder / "spaces.csv", folder / "copy.json"
spaces.write_text(spaces.read_text().replace("18,1000,2", "18,1000,60"))
deck = json.loads(copy.read_text())
copy.write_text(json.dumps({**deck, "small_print": " ".join([deck["small_print"]] * 40)}))
check_export(folder, "1,000 versions ready, 3,000 not ready")

check_export(sample_with(25_000), "93,750 versions ready, 6,250 not ready")
