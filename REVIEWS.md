# Reviews

## 2027-01-08, of commit 3233924
Two bugs, both in the form. I found none in short forms or in the choice of wordings and breaks.

### Bugs
**1. A quick Tab, Shift-Tab or click back to the last field is ignored, so typing changes the wrong wording.**
- **Input:** Open the sample. Press Shift-Tab, and 0.15 s later Tab. Then press Ctrl-U, type `New headline`, and press Ctrl-X.
- **Right answer:** README.md says that these keys move between fields, so Tab goes back to the preferred headline, and that's what is replaced.
- **What it did:** It stayed in the small print, and replaced that. copy.json had `"small_print": "New headline"`, and final.txt had 32 versions ready, without the offer's terms. The `▸` does stay on the wrong field, so someone who's watching can tell.
- **When:** On a pseudo-terminal, the Tab was lost in 7 of 10 runs with the keys 0.15 s apart, in 12 of 12 at 0.02 s, and never at 0.6 s. It's lost in tmux too. Shift-Tab is lost in the same way just after Tab, Enter, ↓ or Alt-↓, and so is a click on the field that you've just left by one of those. ↓ and then ↑ always worked.

**2. The form won't open a folder whose path ends in `/.`.** This one is small.
- **Input:** `tmp/main tmp/sale/.`
- **Right answer:** The form opens, as it does for `tmp/sale/`, `.` and `..`. `--export` accepts the same path.
- **What it did:** It exited with 1 and `copyfit: (an invalid path, such as one with a name that's empty, . or .., or contains a slash): the path or the operation is invalid`.

### For the owner to decide
I saw each of these, and none gives a warning. ⏎ is a forced break, and `/` parts final lines.

- **Should the form notice that copy.json has changed?** It's read only once, as NOTES.md says. I replaced it under an open form: Ctrl-X exported the earlier wordings, and the next letter that I typed saved over the new file. I also deleted it: neither Ctrl-X nor Ctrl-Q wrote it again, so the form exited with 0 and the copy was gone.
- **Should a model's name count as an amount?** With a price cell of `499`, `Galaxy S24 £⏎{price}` gives `Galaxy S24 £ / 499`, though `Only £⏎5` is joined.
- **Are the limits on prices still acceptable?** As README.md warns, `Now CHF⏎{price}` gives `Now CHF / 499`, and `Only 1⏎299 €` gives `Only 1 / 299 €`. With no forced break, the Skyscraper gets `Just Ksh / 500 each` and `Sofas five / pounds`.
- **Should a short price have to agree with its full one?** With the price `now only £449 each` and a stale short price of `£499 each`, `Sofas {price}` gives the Skyscraper `Sofas / £499 each`, and the version is ready.
- **Should a data.csv with no final line ending be queried?** The sample's, with its last two bytes cut off, exports St Ives at £11 and not £119. It's still valid CSV.
- **Should a no-break space count in `short town`?** With one in the header, the column gives no short forms, though it looks the same in a spreadsheet.

### What I tried
- **Fitting:** 7,200 versions from 300 random campaigns, with short forms, price cells, hyphens, ties and forced breaks, against a model of my own that tries every way to break. All agreed. Also 60 shapes of price.
- **Files:** About 55 odd CSV and JSON files, such as those with byte-order marks, semicolons, repeated columns, ragged rows, stray quotes and extreme numbers. Also links, and a folder replaced under an open form.
- **The form:** Every run of two or three moves among fields, reorderings, clicks, reviews and exports. Pastes, undo, and random keys in windows from 1×1 up. Three signals and a closed terminal each kept what was typed.
- **Size:** 400,000 versions with short forms exported in 9 s, and a key took about 10 ms. Small print of 10,000 letters, in a box about 900 letters wide, took 16 s for 1,000 rows.
