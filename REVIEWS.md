# Reviews

## 2027-01-08, of commit 3233924
Two bugs, both in the form. I found none in short forms or in the choice of wordings and breaks.

### Bugs
**1. A quick Tab, Shift-Tab or click back to the last field is ignored, so typing changes the wrong wording.**
- **Input:** Open the sample. Press Shift-Tab, and 0.15 s later Tab. Then press Ctrl-U, type `New headline`, and press Ctrl-X.
- **Right answer:** README.md says that these keys move between fields, so Tab goes back to the preferred headline, and that's what is replaced.
- **What it did:** It stayed in the small print, and replaced that. copy.json had `"small_print": "New headline"`, and final.txt had 32 versions ready, without the offer's terms. The `▸` does stay on the wrong field, so someone who's watching can tell.
- **When:** On a pseudo-terminal, the Tab was lost in 7 of 10 runs with the keys 0.15 s apart, in 12 of 12 at 0.02 s, and never at 0.6 s. It's lost in tmux too. Shift-Tab is lost in the same way just after Tab, Enter, ↓ or Alt-↓, and so is a click on the field that you've just left by one of those. ↓ and then ↑ always worked.

**2. The form won't open a folder whose path ends in `/.`.** This one is small.
- **Input:** `tmp/main tmp/sale/.`
- **Right answer:** The form opens, as it does for `tmp/sale/`, `.` and `..`. `--export` accepts the same path.
- **What it did:** It exited with 1 and `copyfit: (an invalid path, such as one with a name that's empty, . or .., or contains a slash): the path or the operation is invalid`.

### For the owner to decide
I saw each of these, and none gives a warning. ⏎ is a forced break, and `/` parts final lines.

- **Should the form notice that copy.json has changed?** It's read only once, as NOTES.md says. I replaced it under an open form: Ctrl-X exported the earlier wordings, and the next letter that I typed saved over the new file. I also deleted it: neither Ctrl-X nor Ctrl-Q wrote it again, so the form exited with 0 and the copy was gone.
- **Should a model's name count as an amount?** With a price cell of `499`, `Galaxy S24 £⏎{price}` gives `Galaxy S24 £ / 499`, though `Only £⏎5` is joined.
- **Are the limits on prices still acceptable?** As README.md warns, `Now CHF⏎{price}` gives `Now CHF / 499`, and `Only 1⏎299 €` gives `Only 1 / 299 €`. With no forced break, the Skyscraper gets `Just Ksh / 500 each` and `Sofas five / pounds`.
- **Should a short price have to agree with its full one?** With the price `now only £449 each` and a stale short price of `£499 each`, `Sofas {price}` gives the Skyscraper `Sofas / £499 each`, and the version is ready.
- **Should a data.csv with no final line ending be queried?** The sample's, with its last two bytes cut off, exports St Ives at £11 and not £119. It's still valid CSV.
- **Should a no-break space count in `short town`?** With one in the header, the column gives no short forms, though it looks the same in a spreadsheet.

### What I tried
- **Fitting:** 7,200 versions from 300 random campaigns, with short forms, price cells, hyphens, ties and forced breaks, against a model of my own that tries every way to break. All agreed. Also 60 shapes of price.
- **Files:** About 55 odd CSV and JSON files, such as those with byte-order marks, semicolons, repeated columns, ragged rows, stray quotes and extreme numbers. Also links, and a folder replaced under an open form.
- **The form:** Every run of two or three moves among fields, reorderings, clicks, reviews and exports. Pastes, undo, and random keys in windows from 1×1 up. Three signals and a closed terminal each kept what was typed.
- **Size:** 400,000 versions with short forms exported in 9 s, and a key took about 10 ms. Small print of 10,000 letters, in a box about 900 letters wide, took 16 s for 1,000 rows.

## 2027-01-08, second review, of commit 0ddc899
Three more bugs. The code hasn't changed since the review above, so its two are still open. ⏎ is a forced break, and `/` parts final lines. Each input starts from the sample.

### Bugs
**1. A forced break below a price is dropped if the next line starts like a currency or a multiple, and the ad can then state another price.**
- **Input:** The headline `Only {price}⏎Millions sold`, or `Sofas from {price}⏎P&P included`.
- **Right answer:** Row 1's Bus shelter has `Only £499 / Millions sold`, as it has `Only £499 / Hundreds sold`. Rule 7 keeps a break unless it's inside a price, and the price here is £499. NOTES.md does keep a price with "million", but no owner would want this ad, and `P&P` is no currency at all.
- **What it did:** It exported `Only £499 Millions sold` and `Sofas from £499 P&P included` as ready, and the review marks the first ✓. The Skyscraper got `Only / £499 Millions / sold`. Small print of `Sofa {price}⏎P&P £4.95` became `Sofa £499 P&P £4.95`.
- **The data can cause it, in just one row:** With the town `Thousand Oaks`, `Only {price}⏎{town}` gives `Only £499 Thousand Oaks`. That row's Skyscraper falls back to `Winter sale now on`, though `Only £499 / Thousand / Oaks` should fit.
- **Also joined:** `{price}` above `R&B classics`, `P.S. free delivery`, `Euro-style sofas` or `TRY IT TODAY`, and `Save 20%⏎Pound Lane store`, which has no price.

**2. A forced break below a typed price such as `499 €` is dropped if the next word has a digit inside it.**
- **Input:** The headline `Only 499 €⏎PS5 included`.
- **Right answer:** The Bus shelter has `Only 499 € / PS5 included`, by rule 7. The symbol has its own amount, and `€ PS5` isn't a price. The break is kept below `£499`, and below a price cell of `499 €`.
- **What it did:** It exported `Only 499 € PS5 included` as ready, and the Skyscraper got `Only / 499 € PS5 / included`. It also joins `Now 499 €` to `-20% today`, `+1 free` and `(24 months)`. The last gives the Skyscraper `Now 499 € (24 / months)`.

**3. With long small print and many rows, the form falls far behind the keys, and closing the terminal then loses some.**
- **Input:** Keep only the Bus shelter, and give its small print size 9 and 20 lines. Make data.csv 1,000 rows of `Newcastle upon Tyne,sofa,£499`. Make the small print 28 copies of `Representative example: borrow £1,299 over 36 months at 19.9% APR at our {town} store, subject to status. `, which is about 3,000 letters. Type 100 letters in the headline, 0.15 s apart.
- **Right answer:** The letters show as they're typed, while the rows are tried between keys, and all are there at the next start (rule 6).
- **What it did:** When the typing ended after 15 s, fewer than 40 letters were shown or saved. The screen stood still for about 10 s at a time, and took another 15 to 18 s to catch up. Closing the terminal at the end of the typing kept 68 letters in one run and 71 in another. SIGTERM kept 62 and 41. Ctrl-C waited 16 s, and kept all.
- **When:** It kept up with small print of about 1,000 letters. With 3,000 letters and four spaces, a key took 0.2 s.

### For the owner to decide
I saw each of these, and none gives a warning.

- **Is a price that's written with hyphens a price?** The Skyscraper gets `Win our / 10-million- / pound prize` and `Der / 5-Millionen- / Euro-Jackpot`, as README.md's rule on hyphens allows. It also gets `Jetzt 500 / US-Dollar`, though `500 US dollars` is kept whole.
- **Should undo survive a look at the review?** Ctrl-U empties a wording, and Ctrl-_ brings it back, even after Tab or an export. After Ctrl-R or Alt-↓ it doesn't, and the wording is gone from copy.json too.
- **Should a cell under a column with no name be queried?** With the header `town,product,price,` and the row `Ely,sofa,£1,299`, whose quotes were forgotten, the sofa is exported as ready at £1.
- **Should a repeated header be queried?** Where two data files were joined, the second header is a row, and its versions are ready.

### What I tried
- **Words that resemble prices:** About 35 wordings, most with a forced break beside a price.
- **Pastes:** Tabs, CR LF, soft returns, form feeds, escapes, soft hyphens and other invisible letters. Each became a space or a break, or was reported.
- **The form:** Undo across moves, reorderings, reviews and exports. Bursts of keys across screens, a paste into the review, scrolling the review in a short window, and Ctrl-Z followed by `fg` or by leaving the shell.
- **Files:** About 40 more odd CSV files, such as those with CR endings, tabs, a `sep=` line, no-break spaces as letters, and odd numbers.
- **Size:** 2,000 spaces, 100 fallbacks, 500 columns and a headline of 200 blanks. Each exported in under 4 s.
