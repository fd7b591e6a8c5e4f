# Reviews

All four bugs below have since been mended, and wide forms, narrow forms, `ș` and `ţ` now match their
other spellings. The owner chose to leave the other gaps as they are, and README.md gives them.

## 2027-01-06, after field codes (57ba8b4)

### What was tried
- 2,000 random tallies with codes, against a separate model that uses exact fractions. Every report
  and summary matched. A duplicate was added to 1,456 of them, and each was refused with both lines.
- About 100 tallies by hand: odd `species` lines, codes that look like keywords, layers or other
  codes, look-alike characters, line endings, huge point counts, and a tally joined to itself.
- Links, pipes, a folder, closed input and output, a full disk, and the report fed back in.
- 720,000 points in transects of 1,200 lengths, 200 layers, 100,000 codes on a line, and 300,000
  mistakes. None took over 7 s or 500 MB.

Nothing panicked, and no bug was found in the codes or the arithmetic.

### Bugs
**1. A name in German or Czech single quotes is another species, so a duplicate gets through.**

    layers: ground
    transect A: 1 point
    1 ground: Calluna vulgaris 'Alba'
    1 ground: Calluna vulgaris ‚Alba‘

The quotes on line 4 are U+201A and U+2018, which a word processor in those languages puts for `'`.
Cultivars are written in single quotes.

- Right answer: exit code 1, with line 4 a duplicate of line 3. NOTES.md says that two names are the
  same if they differ only in how a quote was typed. `‘Alba’` is refused so, as is `„Alba“` after `"Alba"`.
- What it did: exit code 0, with two rows of 100.0% and a total of 200.0%.

On two points, the same spellings give two rows of 50.0%, and not one of 100.0%. A list accepts both
as two species, and a list that has just the second refuses the first as unlisted.

**2. Tied species are out of order when a name has a hyphen.** No figure is wrong.

    layers: ground
    transect A: 1 point
    1 ground: Meadow buttercup, Meadow foxtail, Meadow-grass

- Right answer: the rows in that order. NOTES.md says that ties go by full name, ignoring case, and
  `Meadow-grass` is last whether one goes by characters, by words or by letters alone.
- What it did: it put `Meadow-grass` first, in the report and with `--site`.

### Known gaps, for the owner to decide
README.md or NOTES.md names each of these. Each was tried, and gave exit code 0 with no warning.

- **A file that's cut short can lose a whole layer.** Write a transect's `ground` lines for every
  point and then its `shrub` lines, and cut the file between them. Shrub cover is reported as 0.0%.
  A cut can also turn one code into another: a last entry of `C12` that's cut to `C1` counts as C1's
  species, list or no list. Should a tally have an end line?
- **With no list, remarks and slips count as plants.** `1 g: (none)` and `2 g: not surveyed` each give
  a vegetated, surveyed point. `Carex sp. (young, grazed)` is two species, two names with a tab between
  them are one, and `Poa, Poa.` isn't a duplicate. Should a tally with no list get a warning?
- **With no list, names that differ only in `i` and `ı` are merged.** `sıra` at one point and `sira` at
  the other give one row of 100.0%. This matters only for names in Turkish or a language like it.

## 2027-01-06, a second look at the same code (259dc0e)

### What was tried
This looks where the review above didn't. Its bugs and gaps are still open.

- About 139,000 Unicode characters inside a name: in each case, composed and decomposed, and against
  each other for false matches. Each sign and number with and without a space before it, each quote
  and dash, and 100,000 letters with stacked accents.
- Byte-order marks, UTF-16, Latin-1, direction marks, odd point numbers, options and file names.
- Input a byte at a time, from a terminal, and split at buffer boundaries. Non-blocking pipes, a full
  standard error, a limit on file size, signals during a read, and a file replaced during one.
- A 40 MB site of 3,000 transects and 3,000 species, 200,000 species at one point, 300,000 points in
  reverse, and a name with 200,000 accents. None took over 7 s.

Nothing panicked. Both bugs are in telling when two spellings are one name.

### Bugs
**1. An apostrophe typed as `´`, or a name in guillemets, makes another species.** This breaks the
same rule as bug 1 above, with other characters.

    layers: ground
    transect A: 1 point
    1 ground: Cat's-ear
    1 ground: Cat´s-ear

Line 4 has U+00B4, which people often type for an apostrophe on German, Nordic and Spanish keyboards.

- Right answer: exit code 1, with line 4 a duplicate of line 3, as it is for `Cat’s-ear`. NOTES.md says
  that two names are the same if they differ only in how a quote was typed.
- What it did: exit code 0, with two rows of 100.0% and a total of 200.0%. On two points, it gives two
  rows of 50.0%, and not one of 100.0%.

The same happens with ``Cat`s-ear``, and with `Rosa « Peace »` or `Rosa »Peace«` after `Rosa "Peace"`.
A French word processor puts `« »` for `"`. These also fail to match `'` or `"`: `′ ‛ ‟ ‹ › ＇ ＂`.
A list that has just the plain spelling does refuse `Cat´s-ear`, as unlisted.

**2. A space before a circled, Roman or raised number makes another name.** This is rarer.

    layers: ground
    transect A: 1 point
    1 ground: Carex ①
    1 ground: Carex①

- Right answer: exit code 1, with line 4 a duplicate of line 3, as it is for `Carex 1` and `Carex1`.
  NOTES.md says that a space counts only between two words or two numbers.
- What it did: exit code 0, with two rows of 100.0% and a total of 200.0%.

The same happens with `Ⅱ` (U+2161), `²` and `½`, and in other kinds of name. `species C①: Carex nigra`
and `species C ①: Carex flacca` are both accepted, so one code, by that rule, stands for two species.
So are two transects called `Plot ①` and `Plot①`.

### Gaps, for the owner to decide
Each was tried, and gave exit code 0 with no warning. README.md or NOTES.md names the first two.

- **One layer can't be skipped at a point.** Say that the canopy has Quercus at point 1, and couldn't be
  seen at point 2, where the ground was surveyed. `2 canopy: skipped` is refused, and leaving the line
  out gives Quercus 50.0%, though it was at every point where the canopy was seen. The only other way
  is to skip the whole point, and lose its ground entries. Should a layer have its own skips?
- **With no list, some names that look the same are two species.** Each of these pairs gave a total of
  200.0% at one point: `Carex 1` and `Carex １` (a wide digit), `ススキ` and `ｽｽｷ` (narrow kana), `Păiuș`
  and `Păiuş` (Romanian's two ways to type one letter), and `Poa` with a Latin and a Cyrillic `P`.
  Should the first three be one name?
- **A lost heading can merge two transects.** If one file ends in a comment with no line ending, and the
  next starts with `transect B: 1 point`, then `cat` makes that heading part of the comment. With
  `1 ground: Poa` in A and `1 ground: Carex` in B, the report has just A, with a total of 200.0%. A list
  doesn't help. It's refused only if B's lines clash with A's, as by a duplicate or an empty point, so
  long transects will seldom get through. Should a file with no final line ending get a warning?
- **A file that's overwritten in place during the read gives a mix of both versions.** With 100,000
  transects of one species, overwritten by as many of another, `--site` gave 74.4% and 25.6%. Replacing
  it by a rename gave the old figures, and truncating it first gave exit code 2. A tally of ordinary
  size is read too fast for this to be likely.
