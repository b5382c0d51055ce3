# copyfit

copyfit is a form for copywriters, which runs in a terminal. It checks that your copy fits every ad space, with every town, product and price that will go into it, and gives designers the final text with its line breaks.

You type a headline, a body and the small print, with blanks such as `{town}`. You can give the headline and the body shorter wordings to fall back on, but the small print has just one. Each of the three has its own box in an ad space. A *version* is one space filled from one row of your data. Each of its boxes gets your most preferred wording that fits. If a box has none, the version is reported as not ready, and nothing is cut off.

## From three CSV files to final.txt
### 1. Supply the campaign
Put three CSV files, in UTF-8, in a folder. sample/ has one of each.

- **widths.csv** says how wide each letter is. Its columns are `font,letter,width`. A width is a whole number of thousandths of the type size. A letter is written as itself, as `space`, or as a code such as `U+00A0`.
- **spaces.csv** describes the boxes. Its columns are `space,part,font,size,width,lines`, and it has a row for each space's `headline`, `body` and `small print`. The type's size and the box's width are in the same unit, such as points. A space with no headline or no body gives it 0 lines.
- **data.csv** has a column for each blank, such as `town,product,price`, and a row for each set of ads.

Put quotes around a cell that has a comma, as in `"£1,299"`. In all three files, a column with no name that comes after a named one must be empty, apart from white space. Otherwise the file is refused, with the first such line. That can't catch a cell that spills into a column that has a name. A file that's a link out of the folder is refused too.

### 2. Write the copy
Run these from the top of this project. They build the program, and open the form on a copy of the sample, which has some wordings already.

    stet build
    cp -r sample tmp/sale
    tmp/main tmp/sale

The top line says that 2 of the 32 versions aren't ready. Press Shift-Tab to go to the small print. The panel beside it shows its worst overflows, and here it's too long for the Phone banner. Press Ctrl-U to empty it, and type this, which makes all 32 ready:

    Offer ends 28 February. {price} in {town} only.

### 3. Export it
Press Ctrl-X. The form says `Wrote final.txt: 32 versions ready, 0 not ready`. Press Ctrl-Q to quit, and give tmp/sale/final.txt to the designers. It has every space for every row, and begins like this:

    === Bus shelter · Row 1: Ely · sofa · £499
    --- Headline
    Ely, your new sofa is here
    --- Body
    Take the sofa home for just £499, with free delivery anywhere
    in Ely.
    --- Small print
    Offer ends 28 February. £499 in Ely only.

A version that isn't ready has the reason in place of its lines. With the sample's own small print, this is one:

    === Phone banner · Row 5: Newcastle upon Tyne · bookcase · £89.99
    !!! NOT READY. Small print: needs 2 lines and has 1, so there's no room for “last.”

final.txt is for people to read. **Its titles show every column of data.csv, even those that no blank uses,** so leave out of that file anything that designers shouldn't see. Empty cells are left out of titles, and a control character in a title or a reason is shown as `?`.

To export your saved copy without opening the form, run `tmp/main tmp/sale --export`. That exits with 0 if all versions are ready, 3 if some aren't, and 1 if it couldn't write the file.

## Using the form
| Key | What it does |
|-|-|
| Tab, Shift-Tab, Enter, ↑, ↓ | Move between fields. There's always an empty one for another fallback. |
| Alt-↑, Alt-↓ | Make a wording more or less preferred. To remove one, empty it. |
| Ctrl-J | Force a line break. In a field that has one, ↑ and ↓ stay among its lines. |
| Ctrl-T | Type a tie: a space at which no line breaks. The field shows it as `‿`. |
| Page Up, Page Down | Scroll the overflows. |
| Ctrl-R | Review each version's lines. There, `n` finds the next that isn't ready, `a` the next that's awkward, and Esc goes back. |
| Ctrl-X | Save your copy, read the CSV files again, and export final.txt if they haven't changed. |
| Ctrl-Q | Quit. Your copy is saved in copy.json as you type. |

Above each wording are the numbers of versions in which it's **used**, is **over** its box, or is **faulty**. A faulty wording can't be measured, because it has a stray brace, an unknown blank, an empty cell or a letter with no width. It doesn't fall back, so a version that reaches it isn't ready. In a large campaign, these numbers and the overflows follow a little after your typing.

The review marks a version ✓ if it's ready, ✗ if it isn't, and △ if it's ready but awkward: it breaks a word at a hyphen, its headline splits a cell, or its body or small print has a [lone last word](#how-lines-are-broken). Each reason is below its part's lines. `a` finds the next awkward version or says that there's none. In a large campaign that takes a while, and moving in the list stops it. An awkward version counts as ready, and final.txt and the exit code say nothing of it.

You can edit the CSV files while the form is open. If Ctrl-X finds that any has changed, it exports nothing: the form takes in all three and names those that changed, so that you can check and press Ctrl-X again. If one is missing or refused, the form says why, exports nothing and keeps all that it had.

**Close the form before you change copy.json by any other means.** An open form doesn't notice the change, and saves over it.

## Short forms
To give a long name a short form, add a column to data.csv whose name is `short`, a space and the other column's name, in any case. An empty cell there means that the row has none, and isn't a fault.

    town,product,price,short town,short product
    Ashby-de-la-Zouch,extending dining table,£649,Ashby,dining table
    Wolverhampton,corner sofa bed,"£1,299",,sofa bed

When a headline or a body is too long for its box, it's tried once more, with all of its blanks that have a short form filled by those. If that fits, the box gets it, ahead of any fallback, and its heading in final.txt and the review ends in `, short`, as in `--- Headline fallback 1, short`. If not, the next fallback is tried, first in full and then short. Each box decides for itself.

- **Small print is never shortened,** so it takes no short forms. If you want the short name there, write `{short town}`. That's a blank of its own in any wording, and needs a cell in every row.
- **A short price isn't checked against its full one.** If you change a price, change its `short price` too, or the old one can be exported as ready.
- A faulty wording isn't tried again. A short form is a cell like any other for widths, breaks, prices and awkward marks, but a letter in it with no width is a fault only where the short form is tried.
- In the form, a wording that's chosen with short forms counts as used. It's over only if it's too long both ways, and the panel then measures it with the short forms.

## How lines are broken
A box gets your most preferred wording that fits, however it breaks. Of all the allowed ways to break it that fit, designers get the best. Each test settles only what the earlier ones leave level.

| | Headline | Body or small print |
|-|-|-|
| 1 | The fewest breaks at hyphens | The fewest breaks at hyphens |
| 2 | The fewest breaks at spaces inside cells | The fewest lines |
| 3 | The fewest lines | The fewest breaks at spaces inside cells |
| 4 | The most even lines: the smallest sum of the squares of their widths | No lone last word |

After that it's the longest first line, then the longest second, and so on. A *lone last word* is a last line that has no space or tie in it, below a break that you didn't force.

**Hyphens.** In a headline or a body, a word that's too wide for the box by itself, with its punctuation, may break after a `-` that has a letter on each side, as in `Ashby-de-` above `la-Zouch`. That never happens in small print, or in a word that has any of a price cell or is held to another word by a price or a tie. An overflow is measured with lines filled from the top, using these breaks too.

**Ties.** A tie is a no-break space (U+00A0), and is saved and exported as one. A line never breaks at it, whether you type it with Ctrl-T, paste it or have it in a cell. It's as wide as its font's space, unless widths.csv gives `U+00A0` a width. A tie beside a space, or at either end of a wording, is dropped.

## Prices
A price is kept on one line. A price is the whole cell of a column with "price" in its name, or an amount in digits beside a currency symbol or a listed currency. So outside a price column, `five pounds`, `£5 m`, `Ksh 500` and `2 for £5` can break, and `10-million-pound` can break at a hyphen. To keep such a phrase whole, write it with ties, or put it in a price column and use its blank.

## Forced breaks
A line break that you force with Ctrl-J is kept, unless it's inside a price. There the two lines are joined, as `5` is to `€` below it. This is judged once the blanks are filled. So that joining doesn't make up a different price, your break is kept in these places:

- **Below a percentage,** it's always kept.
- **Below a whole price,** which is one that has both its amount and its currency, whether typed or from a cell. So `Only £499` stays above `Millions sold`. There's one exception: a price such as `£5` is joined to a word such as `million` below it, if that word is all in lower case.
- **Above a number,** which is a line that begins with a digit, or with a currency and then its number, as in `€ 799` or `CHF 799`. There's one exception: a currency symbol with no amount of its own is joined to a digit below it. So `Only £` above `5` is joined, and `499 €` above `429 €` isn't.

The text can't always settle it, so these rules have limits.

- A break between `£5` and `MILLION`, `5 €` and `million`, `EUR` and `5`, or `1` and `299 €` is kept, and so the price is split.
- `Top 10` is joined to `Euro-style` below it.
- A price in an unlisted currency, such as the cell `Ksh 500`, is joined to `Millions sold` below it.

## Other limits
- The form won't open a path that ends in `/.`.
- Undo (Ctrl-_) is lost after a review or a reordering.
- The review is slow with tens of thousands of letters of small print.

## What's proved
These hold for any copy, and for any campaign once its files have been read.

- **Your words.** Tidying a wording or a cell changes only its white space. A ready version has all of its small print, and one whole wording in each of its other boxes. Each blank is replaced by its whole cell or its whole short form.
- **Short forms.** A headline or a body that's too long for its box in full is tried with short forms, and they're used nowhere else. Every blank that has one in its row gets it, and the others keep their cells. Small print never gets one, and nor does a campaign with no short column.
- **Fitting.** In a ready version, every line fits its box by the supplied widths, and no box has too many lines.
- **Breaks.** Lines break only at spaces, at your forced breaks and after hyphens. They never break at a tie, or at a hyphen in small print.
- **The best breaks.** Of the allowed ways to break the chosen wording that fit its box, none is better than the one that designers get, by the order above.
- **Prices.**
  - A line never breaks inside a price column's cell.
  - It never breaks at the space in prices shaped like `£ 5`, `5 €`, `EUR 5`, `5 euros`, `5 million` and `1 299`, whatever punctuation is around them. But a price cell that has a digit is never held to a number beside it, so `{price} 000` can break.
  - Ordinary words aren't taken for a price. Two words are held together as one only if they have an amount and also a currency or more of that amount, or if each has an amount, a currency or a country.
- **Forced breaks.** Each is kept, unless it would make an empty line, or is inside a blank's braces or what's taken for a price. Beside a price, these shapes are proved:

  | Above the break | Below it | The break is |
  |-|-|-|
  | `20%` | anything | kept |
  | `£499`, `£1,299.99`, `499€` or `499 €` | anything but a lower-case word such as `million` | kept |
  | anything | `€799`, `€ 799` or `CHF 799` | kept |
  | anything that doesn't end in a currency symbol | a digit | kept |
  | `Only £` | a digit | joined |
  | `£5` | a lower-case word such as `million`, on a line with no digit | joined |
  | `5`, with no letter, symbol or `%` held to it | `€`, `EUR`, `euros` or `million`, on a line with no digit | joined |

- **Choice.** Each box gets the first wording that fits, in full or short, unless a faulty one comes before it. A wording is skipped as empty only if it's all white space, and is too long only if no choice of allowed breaks would fit. It's faulty only in the four ways given above.
- **The designers' text.** It has every space for every row, once and in order, each with all of its lines or at least one reason that it isn't ready. A version is reported only if a box has no usable wording. The numbers of versions that are ready and not ready are right.
- **The worst overflows.** For each space, the form finds a wording's worst overflow among the rows tried so far. Each is real and has the right amount, and the worst comes first. One that leaves its box with no wording counts as worse than any that doesn't, and otherwise the larger is worse.
- **Fresh files.** Ctrl-X reads the campaign again, and exports it only if what it read is what the form last took in. The form takes in all of a new campaign or none of it, and doing so keeps your wordings and the field that you're in.
- **Saving.** Files are only written by replacing them whole, and a save or an export fails if its write does. Telling you so is only tested. The form tries to save your copy before each export.

The proofs don't rule out a crash, which ends an export and leaves the earlier final.txt.

## What's only tested
The rest is checked by tests, and isn't proved.

- The CSV files and copy.json are read correctly, so Ctrl-X sees every change to a CSV file. Generated files are read back, and some have cells under columns with no name.
- Ctrl-X exports the wordings in the form when no file has changed, and otherwise names the right files or gives the right reason. Files are edited at random under an open form, and each Ctrl-X is compared with `--export`.
- A blank finds its column, and a short column finds its full one, in any case.
- The right characters count as digits and currency symbols, and the right words as currencies or as being like `million`. Other shapes of price stay whole, such as `5,- €/month`, `kr. 49`, `5 million euros`, `US $5` and `19 €99`. Every listed currency is tried with a dozen kinds of amount.
- The right characters count as letters beside a hyphen, and the right words as too wide or as held by a price or a tie. A tie has the right width.
- The review marks the awkward versions and says why, `a` finds them, and its lines are those that are exported.
- What you type goes into the field that you moved to. Random runs of keys and clicks, with and without gaps, are compared with a model.
- Ties are typed and shown as described. In other ways, a field is compared with the library's own input, on random keys.
- Forced breaks follow their rules beside shapes that aren't in the table. One is kept below `5,- €`, `EUR 499`, `£5 million` and `(20%)` and above `US$ 5`, and is joined between `5` and `€ for 2`.
- The designers' text reaches final.txt, with the right titles, headings, reasons and last line, including `, short`. The export is compared with two independent models, and is all or nothing through crashes and disk faults.
- The screens and their counts are right, and the form goes on until it has tried every row. It opens on a cell of 1,500,000 letters in the largest type.
- Your copy is saved as you type and at the end, and survives crashes and disk faults. With 3,000 letters of small print and 1,000 rows, each letter is shown and saved within a second.
