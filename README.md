# tally

Reads a botanist's tally of point-intercept transects, and prints each species' cover in each layer.
Plants overlap, so a layer's total may be over 100%.

    stet build
    tmp/main examples/heath.tally
    tmp/main --site examples/site.tally

With no file, or `-`, it reads standard input. It exits with 1 if the tally has mistakes, 2 if the
arguments are wrong or the input can't be read, and 3 if the report can't be written (or 141 if
its reader went away, as `head` does).

## The tally
    # Heath survey, 14 June
    layers: ground, shrub, canopy

    transect North ridge: 6 points
    1 ground: Festuca ovina, Thymus praecox
    1 shrub: Calluna vulgaris
    2 ground: Festuca ovina, Calluna vulgaris
    2 shrub: Calluna vulgaris
    3 empty
    # Point 4 was under water.
    4 skipped
    5 ground: Festuca ovina, Thymus praecox
    6 ground: Festuca ovina

| Line | Meaning |
|-|-|
| `layers: A, B` | Declares the layers, once, before any transect. |
| `species: A, B` | Lists the species, on any number of lines between the layers and the first transect. Optional. |
| `species CODE, CODE: NAME` | Lists one species and gives it one code or more, wherever a `species:` line may stand. |
| `transect NAME: N points` | Starts a transect, whose points are numbered from 1 to N. |
| `POINT LAYER: SPECIES, SPECIES` | These touched the point in that layer. Leave out a layer where nothing did. |
| `POINT empty` | Nothing grew in any layer. The point counts as surveyed. |
| `POINT skipped` | Nobody looked. The point doesn't count. |
| `# text` | A comment, on a line of its own. |

Every point has to be recorded, in any order. Put a plain `,` between names. A remark goes in a
comment: `4 ground: skipped (flooded)` is refused, as is any species or layer whose first word is
`skipped` or `empty`.

Case and extra spaces don't matter. Nor does how a quote was typed, or a character's width. So
`Cat´s-ear` is `Cat's-ear`, `Ｐｏａ` is `Poa`, `Păiuş` is `Păiuș` and `Carex①` is `Carex ①`. NOTES.md says
just when two spellings are one name.

### Limits
- Look-alikes that NOTES.md doesn't name, such as a Latin and a Cyrillic `P`, are different names. A
  species list catches them.
- `i` and `ı` are one letter, so `sira` and `sıra` are one name.
- A point is skipped as a whole, and never in just one layer.
- A tally has no end line, so a file that's cut short can go unnoticed. It's refused only if what's
  left has a mistake, such as an unrecorded point. Whole transects can be lost without warning, and so
  can any entries at points that are already recorded, even a whole layer's.
- When files are joined, each must end with a line ending, or a last comment can swallow the next
  heading.
- A file mustn't be changed while it's being read.

## List your species
**Without a list, any name is a species.** A typo such as `Festuca ovna`, another spelling such as
`Salix x rubens` for `Salix × rubens`, and a remark such as `n/a` or `bare` each count as a plant of
their own. That can hide a duplicate and distort the figures, and only the report's rows show it. So
it's best to list the species:

    layers: ground, shrub
    species: Festuca ovina, Thymus praecox
    species: Salix × rubens

    transect Bank: 2 points
    1 shrub: Salix × rubens
    1 shrub: Salix x rubens
    2 empty

Together the lines make one list, for every layer and transect. Each entry that isn't on it is a
mistake:

    tally: line 7: "Salix x rubens" isn't one of the listed species

The report spells a species as the list does, and gives it a row only where it was noted. So one
checklist can serve for many tallies.

## Field codes
The list can give a species a code, or several with commas between them:

    layers: ground, shrub
    species FEOV: Festuca ovina
    species CAVU, ling: Calluna vulgaris
    species: Thymus praecox

    transect Bank: 2 points
    1 ground: FEOV, Thymus praecox
    2 ground: Festuca ovina, ling

Both kinds of line make one list, so once there's a code, every species has to be listed. At a point,
type any of a species' codes or its full name. They're all one species, so `1 ground: ling, CAVU` is a
duplicate. The report and the summary show the full name, and ties go by it.

A code follows the rules for a species' name, and a line with a code lists just one species. Nothing
may be on the list twice, as a code or as a name. Add `species CAVU: Carex vulpina` as line 5, and it says:

    tally: line 5: "CAVU" was already listed on line 3

## The report
    Transect North ridge: 5 points surveyed (including 1 empty), 1 skipped
    Layer   Species           Hits   Cover
    ground  Festuca ovina        4   80.0%
    ground  Thymus praecox       2   40.0%
    ground  Calluna vulgaris     1   20.0%
    ground  (total)              7  140.0%
    shrub   Calluna vulgaris     2   40.0%
    shrub   (total)              2   40.0%
    canopy  (total)              0    0.0%

Hits are the points that a species touched, and cover is their share of the surveyed points. Tied
species go word by word, as in a flora's index, so `Meadow-grass` stands between `Meadow foxtail` and
`Meadow vetchling`.

A tally with mistakes gets a message for each, and no report. Add `1 ground: thymus praecox` to the
example, and it says:

    tally: line 14: duplicate: "thymus praecox" in layer "ground" at point 1 was already noted on line 5

## The site summary
`--site` prints one summary in place of the transects' reports. It reads the same tallies, with the
same messages and exit codes. This is the summary of examples/site.tally:

    Site: 2 transects, 6 points surveyed (including 1 empty), 2 skipped
    Transect Bog is left out, since no point was surveyed.
    Layer        Species           Found    Mean     SE  Lowest  Highest
    ground       Festuca ovina         2   75.0%  25.0%   50.0%   100.0%
    ground       Thymus praecox        1   50.0%  50.0%    0.0%   100.0%
    ground       Calluna vulgaris      1   12.5%  12.5%    0.0%    25.0%
    ground       (total)               2  137.5%  62.5%   75.0%   200.0%
    ground       (any plant)           2   75.0%  25.0%   50.0%   100.0%
    shrub        Calluna vulgaris      1   25.0%  25.0%    0.0%    50.0%
    shrub        (total)               1   25.0%  25.0%    0.0%    50.0%
    shrub        (any plant)           1   25.0%  25.0%    0.0%    50.0%
    (any layer)  Festuca ovina         2   75.0%  25.0%   50.0%   100.0%
    (any layer)  Thymus praecox        1   50.0%  50.0%    0.0%   100.0%
    (any layer)  Calluna vulgaris      1   25.0%  25.0%    0.0%    50.0%
    (any layer)  (total)               2  150.0%  50.0%  100.0%   200.0%
    (any layer)  (any plant)           2   87.5%  12.5%   75.0%   100.0%

Each row is worked from one exact cover for each surveyed transect, which is 0% where nothing was
noted. A short transect weighs as much as a long one, and a wholly skipped one is left out.

| Column | Meaning |
|-|-|
| Found | How many of those covers are above zero. |
| Mean | Their plain average. Species go by it, highest first. |
| SE | The mean's standard error, or `-` with one transect. |
| Lowest, Highest | The least and the greatest of them. |

`(total)` comes from each transect's total, and `(any plant)` from its share of surveyed points where
at least one species was noted. With two or more layers, the `(any layer)` block ignores height, so a
species counts once at a point, however many layers it touched. No species or layer can have one of
these three labels as its name.

## What's proved and what's tested
The proofs don't cover working out what a line of text says: its kind, its numbers and its names. Nor
do they cover which spellings are one name, or how names are sorted. All that follows relies on those
jobs, which are only tested. REVIEWS.md lists the bugs that have been found in them.

**Proved, of the tally:**
- In an accepted tally, each transect has every entry under its heading, and no other.
- No accepted tally notes a species twice in one layer at one point, on one line or on two, by code
  or in full. Each of its points is recorded, as just one of vegetated, empty and skipped.
- If an accepted tally has a list of species, every entry is on it, as a name or a code. The report
  names no other species, and spells each as the list does.
- In an accepted tally, no code stands for two species, or is a listed name too. An entry that's a code
  counts as the species on that code's line, and any other counts as itself. No code gets a row.
- A line that can't be understood, or is out of place, is a mistake. Up to the first such line:
  - A duplicate is a mistake that gives both lines. So is marking a point as empty or skipped when it's
    already recorded, or noting a plant at an empty or skipped one.
  - An entry that's off the list is a mistake that gives its line. So is an undeclared layer, a point
    out of range, or a name or a code that's listed twice.
  - A line with a wrong layer or point may get just that one mistake.
- A line that breaks no rule gets no mistake, so a species may recur in another layer, point or
  transect. A tally with no mistakes, at least one transect and no point left out is accepted.
- A mistake is never dropped. Once the input has been read, each one's message is sent to standard
  error, no report is printed, and the exit code is 1.

**Proved, of the figures and the report:**
- A species' cover is its share of the points that weren't skipped, to the nearest tenth of a
  percent, and never over 100%. Each species that was noted in a layer has exactly one row, and the
  commonest comes first.
- A layer's total is the sum of the exact covers, rounded once and never capped.
- The table shows those figures, beside the right layer and species.
- A heading gives the true numbers of surveyed, empty and skipped points. Empty points are among
  those surveyed, and the surveyed and skipped add up to the transect's length.
- Standard output gets the accepted tally's report, or with `--site` its summary, and nothing else,
  apart from `--help`. The exit code is 0 only if all of it was written.
- If reading the input fails with an error, no figures are printed. A file or a pipe that just ends
  early gives no such error.

**Proved, of the site summary:**
- Each row is worked from one cover for each surveyed transect, all of the same weight, even where the
  species is absent or every point is empty. A wholly skipped transect adds nothing to any row.
- Found counts those covers that are above zero. Mean, SE, Lowest and Highest are the exact values to
  the nearest tenth of a percent, with a tie going up, for any number and lengths of transects.
- There's a block of rows for each declared layer, and then `(any layer)` if there are two or more.
  Each species that was noted there has exactly one row in it, and the highest exact mean comes first.
- A point counts once for a species and once for `(any plant)`, so their Mean, Lowest and Highest are
  never over 100%. A transect's total is the sum of its species' covers in the block, and isn't capped.
- The table shows those figures, beside the right layer and species. The heading gives the true
  numbers of transects and points, and just the wholly skipped transects are named as left out.

**Only tested:**
- Opening the right input, splitting it into lines, and passing on every line.
- Reading the notation, refusing remarks such as `skipped (flooded)` and labels such as `(any plant)`,
  and refusing two species on a line with a code.
- Telling when two spellings are one name, and putting tied species in the order of their names.
- That adding a list of an accepted tally's species changes no figure, and that typing codes gives the
  very same report as typing the full names.
- The layout: the columns' titles, lining them up, and joining the rows and tables into a report.
- The wording and order of the messages, the names that they quote, and which one a misplaced line or
  a repeated name gets.
- In a tally that's refused anyway, whether a later line counts as repeating one that had a mistake.

The tests compare the command's report, summary, messages and exit code with an independent model.
They draw tallies with several transects, varied spellings, lists, codes, comments and slips anywhere,
and try every three lines from a small set. Others sweep Unicode's quotes, widths and numbers, and draw
tied species that are typed in many ways. Scripts run a tally of 200,000 points, with and without a
list and codes, and sum up a site of 20,600 transects.

**Checked at run time:** overflow of the counts, and a few lookups and assumptions in the program.
If one failed, it would stop without a report. That isn't proved impossible, though damaged input is
tested, and the proofs cover the runs that finish.
