# Notes

## Open questions
- **May small print have fallbacks?** SPEC.md offers "shorter fallbacks", and also says that small print is never shortened. The second wins here: small print has one wording.
- **What counts as a price?** SPEC.md doesn't say. Here it's the whole cell of a column with "price" in its name, and any amount that's written beside a currency.

## What must always hold
A *version* is one ad space filled from one row of the campaign's data.

1. My small print is in every exported version, word for word.
2. Every exported line fits its box by the supplied widths, and no box has too many lines.
3. A price is never split across lines.
4. Each version gets the wording that I most prefer, of those that fit.
5. Every version is either exported whole or reported. Nothing is cut off or left out silently.
6. What I typed is there when I come back, and designers never get half a file.
