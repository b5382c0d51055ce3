#!/usr/bin/env python3
"""Opens the built form on a town of 1,500,000 of the widest letter, in the largest type."""
import json
from pathlib import Path

from terminal import CTRL_R, CTRL_X, Form

Path("widths.csv").write_text("font,letter,width\nSans,W,65535\nSans,a,500\n")
Path("data.csv").write_text("town\n" + "W" * 1_500_000)
Path("copy.json").write_text(json.dumps({"headlines": ["{town}"], "small_print": "a"}))


def set_box_width(width):
    Path("spaces.csv").write_text(f"""space,part,font,size,width,lines
Bus,headline,Sans,1000000,{width},3
Bus,body,,,,0
Bus,small print,Sans,10,15,1
""")


set_box_width(1000)
form = Form(".")
form.press("", "98302499999.0 lines over")

set_box_width(0.01)
form.press(CTRL_X, "spaces.csv changed")
form.press(CTRL_R, "✗ Bus · Row 1: WWW")
form.press(CTRL_X, "0 versions ready")
form.quit()

assert Path("final.txt").read_text(encoding="utf-8").endswith("=== 0 versions ready, 1 not ready\n")
