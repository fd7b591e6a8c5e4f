# Reviews

## 2027-01-06, after field codes (57ba8b4)

### What was tried
- 2,000 random tallies with codes, against a separate model that uses exact fractions. Every report
  and summary matched. A duplicate was added to 1,456 of them, and each was refused with both lines.
- About 100 tallies by hand: odd `species` lines, codes that look like keywords, layers or other
  codes, look-alike characters, line endings, huge point counts, and a tally joined to itself.
- Links, pipes, a folder, closed input and output, a full disk, and the report fed back in.
- 720,000 points in transects of 1,200 lengths, 200 layers, 100,000 codes on a line, and 300,000
  mistakes. None took over 7 s or 500 MB.

Nothing panicked, and no bug was found in the codes or the arithmetic.

### Bugs
**1. A name in German or Czech single quotes is another species, so a duplicate gets through.**

    layers: ground
    transect A: 1 point
    1 ground: Calluna vulgaris 'Alba'
    1 ground: Calluna vulgaris ‚Alba‘

The quotes on line 4 are U+201A and U+2018, which a word processor in those languages puts for `'`.
Cultivars are written in single quotes.

- Right answer: exit code 1, with line 4 a duplicate of line 3. NOTES.md says that two names are the
  same if they differ only in how a quote was typed. `‘Alba’` is refused so, as is `„Alba“` after `"Alba"`.
- What it did: exit code 0, with two rows of 100.0% and a total of 200.0%.

On two points, the same spellings give two rows of 50.0%, and not one of 100.0%. A list accepts both
as two species, and a list that has just the second refuses the first as unlisted.

**2. Tied species are out of order when a name has a hyphen.** No figure is wrong.

    layers: ground
    transect A: 1 point
    1 ground: Meadow buttercup, Meadow foxtail, Meadow-grass

- Right answer: the rows in that order. NOTES.md says that ties go by full name, ignoring case, and
  `Meadow-grass` is last whether one goes by characters, by words or by letters alone.
- What it did: it put `Meadow-grass` first, in the report and with `--site`.

### Known gaps, for the owner to decide
README.md or NOTES.md names each of these. Each was tried, and gave exit code 0 with no warning.

- **A file that's cut short can lose a whole layer.** Write a transect's `ground` lines for every
  point and then its `shrub` lines, and cut the file between them. Shrub cover is reported as 0.0%.
  A cut can also turn one code into another: a last entry of `C12` that's cut to `C1` counts as C1's
  species, list or no list. Should a tally have an end line?
- **With no list, remarks and slips count as plants.** `1 g: (none)` and `2 g: not surveyed` each give
  a vegetated, surveyed point. `Carex sp. (young, grazed)` is two species, two names with a tab between
  them are one, and `Poa, Poa.` isn't a duplicate. Should a tally with no list get a warning?
- **With no list, names that differ only in `i` and `ı` are merged.** `sıra` at one point and `sira` at
  the other give one row of 100.0%. This matters only for names in Turkish or a language like it.
