# Notes

## What must always hold
A *version* is one ad space filled from one row of the campaign's data.

1. My small print is in every exported version, word for word. No short form stands in for any of it.
2. Every exported line fits its box by the supplied widths, and no box has too many lines.
3. A price is never split across lines.
4. My forced line breaks are kept, except inside a price. No price runs across a break below a percentage, below a whole price unless a lower-case word such as `million` follows, or above a number unless it parts a bare currency symbol from its amount.
5. Each box gets the wording that I most prefer, of those that any allowed breaks make fit, in full or with their short forms. Nicer breaks never cost it that wording.
6. A short form stands in only where the same wording in full is too long for that box.
7. Of the allowed ways to break a wording that fit its box, the designers get the best by my order.
8. Every version is either exported whole or reported. Nothing is cut off or left out silently.
9. An export is made only from the CSV files as they are when I ask for it, and only once the form has taken them in.
10. What I typed is there when I come back, and designers never get half a file.
11. What I type goes into the field that I moved to, however quickly I moved.
12. The panel never hides an overflow behind a milder one.

## Other rules
These are the ones that neither SPEC.md nor README.md gives.

### Wordings and short forms
- Every box needs a text, so nothing is ready until the small print is written.
- Copy can't have braces of its own.
- Runs of spaces become one, and empty lines are dropped. A line break in a cell is a space, and so is a word processor's soft return (U+000B or U+2028) in a wording.
- Empty wordings are skipped and aren't saved, so the ones after them have moved up at the next start.
- A short form doesn't make up for an empty cell in its full column, and is taken at its word even if it's the longer. `short short town` shortens `{short town}`, and never `{town}`.
- The form tries each fallback as if it were needed, so one that's too long in full counts as faulty if its short form has a letter with no width. That holds back only the versions that reach it.
- Only a text that fits has `, short` in its heading. If a wording is too long both ways, its reason and its lines in the review are those with the short forms, under the plain heading.

### Line breaks
- No hyphen is ever added, and there's no kerning.
- Of two lines from the same start, the longer is the one with more letters, even if those have no width.
- A letter beside a hyphen may be of any script, and its accent may be a separate character. No other dash counts as a hyphen.
- A line doesn't break at U+2007 or U+202F, but they aren't ties: they have no mark, need their own widths, and don't stop an overlong word beside them from breaking.
- A space inside a price counts as a space in a last line, so "2 for £150" isn't a lone word.

### Prices
- Outside a price column, an amount stays with a currency symbol, a currency code or a common name (src/prices.stet lists them), a word such as "million", and its own groups of digits. A symbol that touches a later number belongs to that one, as in "2 £5 vouchers", and takes no second currency before it but a code, as in "CAD $5". Punctuation around the price doesn't matter, and an abbreviation that's listed with a full stop may do without it.
- A price also stays with its country or its cents, as in "US $5", "5 Swiss francs", "19 €99" and "5 pounds 50", unless a line break is forced there.
- A price column's cell that has a digit is taken to have all of its amount, but still stays with a currency or a word such as "million" beside it.

### Forced breaks
- A symbol at the end of a line has an amount of its own if it follows one, as in "499€", "5,- €", "5 million €" and "5 US $", or is joined to one above it. It's bare if that amount touches another symbol or is followed by %, / or a dash, as in "£9 £", "20% £" and "5–£".
- The price above a forced break is all that's held together at the end of that line, once earlier breaks are settled. So it takes in punctuation, tied words and a whole price cell, as in "£499*" or "£499 for 2". It's whole if it has a digit and a symbol or a listed currency, and doesn't end in a bare symbol.
- In "499 € 429" or "5€–10" above "€", the second amount has no currency yet, so it's joined to the same one below it.
- A word that only follows an amount doesn't begin a price, so "5" above "pounds 50" is joined.

### The form
- An overflow's size is the width outside the box as a share of its line, and they're compared before that's rounded up to a tenth. Of rows that tie, the panel shows the first, and spaces that tie are in the order of spaces.csv.
- Only one form can have a folder open.
- A CSV file has changed if its bytes have, even if that's only its line endings. When new files are taken in, the review stays as far down its list, or goes to the last version if there are now too few.
- If the copy can't be saved, the form says so and keeps trying. At the end it's printed instead, and the exit code is 1.

### Files
- A CSV file may use semicolons. Sizes and widths of boxes have a decimal point and two decimals at most.
- A column with no name has no blank, and may hold anything if no named column comes before it.
- Rows are numbered from 1, without the header or empty rows.
- final.txt changes only at an export.
- Marks that set the direction of text aren't control characters, and stay in final.txt's titles.
- Copy isn't quoted in final.txt, so a line such as "=== SALE ===" looks like a title.
