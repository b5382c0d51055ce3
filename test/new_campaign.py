#!/usr/bin/env python3
"""Types a new campaign's copy into the built program, and checks what it saves and exports."""
import json
from pathlib import Path

from terminal import CTRL_X, Form

Path("widths.csv").write_text("font,letter,width\nSans,a,500\nSans,space,250\n")
Path("data.csv").write_text("town\naa aaa\n")
Path("spaces.csv").write_text("""space,part,font,size,width,lines
Bus,headline,Sans,10,15,2
Bus,body,,,,0
Bus,small print,Sans,10,15,1
""")

form = Form(".")
form.press("", "1 of 1 version not ready")
form.press("{town}\t\t\ta", "1 version ready")
form.press(CTRL_X, "Wrote final.txt")
form.quit()

saved = json.loads(Path("copy.json").read_text())
assert saved == {"headlines": ["{town}"], "bodies": [], "small_print": "a"}, saved
final = Path("final.txt").read_text(encoding="utf-8")
assert "--- Headline\naa\naaa\n--- Small print\na\n" in final, final
