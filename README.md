# copyfit

A copywriter's form for the terminal. You type a headline, a body and the small print, with shorter fallbacks and blanks such as `{town}`. As you type, it wraps them into every ad space with every row of the campaign's data, picks the most preferred wording that fits, and shows the worst overflows beside the field that you're in. Designers get a file of the final text, with its line breaks.

    stet build
    cp -r sample tmp/sale
    tmp/main tmp/sale             # opens the form
    tmp/main tmp/sale --export    # only writes tmp/sale/final.txt

Two of the sample's 32 versions aren't ready. Press Shift-Tab to see why, and reword the small print until they are.

| Key | What it does |
|-|-|
| Tab, Shift-Tab, Enter, ↑, ↓ | Move between fields. There's always an empty one for another fallback. |
| Alt-↑, Alt-↓ | Make a wording more or less preferred. To remove one, empty it. |
| Ctrl-J | Force a line break. In a field that has one, ↑ and ↓ stay among its lines. |
| Page Up, Page Down | Scroll the overflows. |
| Ctrl-R | Review each version's lines. There, `n` finds the next that isn't ready, and Esc goes back. |
| Ctrl-X | Export final.txt. |
| Ctrl-Q | Quit. Your copy is saved in copy.json as you type. |

Above each wording are the numbers of versions in which it's **used**, is **over** its box, or is **faulty**, which means that it can't be measured.

## A campaign's folder
You supply three CSV files in UTF-8. sample/ has one of each.

- **widths.csv** has `font,letter,width`. A width is a whole number of thousandths of the type size. A letter is written as itself, as `space`, or as a code such as `U+00A0`.
- **spaces.csv** has `space,part,font,size,width,lines`, with a row for each space's `headline`, `body` and `small print`. The type's size and the box's width are in the same unit, such as points. A space with no headline or no body gives it 0 lines.
- **data.csv** has a column for each blank. A cell is never broken across lines if its column has "price" in its name.

final.txt has every space for every row, either as its final lines or with the reason that it isn't ready:

    === Skyscraper · Row 5: Newcastle upon Tyne · bookcase · £89.99
    --- Headline fallback 1
    New in
    Newcastle
    upon Tyne:
    the bookcase
    --- Body
    …

    === Phone banner · Row 5: Newcastle upon Tyne · bookcase · £89.99
    !!! NOT READY. Small print: needs 2 lines and has 1, so there's no room for “last.”

`--export` exits with 0 if all versions are ready, 3 if some aren't, and 1 if it couldn't write the file.

## What's proved
For any campaign, once its files and wordings have been read:

- A ready version has all of its small print, and one whole wording in each of its other boxes.
- Each of its lines fits its box by the supplied widths, and no box has too many lines.
- Lines break only at spaces and at your own line breaks, and never inside a price column's cell.
- Each box gets the first wording that fits. A wording is called too long only if no choice of allowed breaks would fit.
- Each row has a version for every space, which is reported only if a box has no usable wording.

## What's only tested
- Reading the CSV files, and reading a wording: finding its blanks, its mistakes and which columns are prices.
- Recognizing other prices, such as a typed `19,99 €`.
- Writing the versions into final.txt, which is compared with two independent models, and is all or nothing through crashes and disk faults.
- The screens, their counts and their choice of the worst overflows, and saving your copy.
