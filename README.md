# tally

This command reads a botanist's notes from a plant survey, and works out how much of the site each
species covers.

A **transect** is a straight line that you walk across the site. You stop at each of its numbered
**points**, and note which species touch that point in each **layer**, which is a band of height such
as ground, shrub or canopy. Those notes, typed as plain text, are a **tally**. A species' **cover** in a
layer is the percentage of the surveyed points where it was noted. Plants overlap, so a layer's total
may be over 100%.

## Your first report
The file examples/heath.tally is a tally of one transect:

    # Heath survey, 14 June
    layers: ground, shrub, canopy

    transect North ridge: 6 points
    1 ground: Festuca ovina, Thymus praecox
    1 shrub: Calluna vulgaris
    2 ground: Festuca ovina, Calluna vulgaris
    2 shrub: Calluna vulgaris
    3 empty
    # Point 4 was under water.
    4 skipped
    5 ground: Festuca ovina, Thymus praecox
    6 ground: Festuca ovina

From this folder, build the command and run it on that file:

    stet build
    tmp/main examples/heath.tally

It prints this report:

    Transect North ridge: 5 points surveyed (including 1 empty), 1 skipped
    Layer   Species           Hits   Cover
    ground  Festuca ovina        4   80.0%
    ground  Thymus praecox       2   40.0%
    ground  Calluna vulgaris     1   20.0%
    ground  (total)              7  140.0%
    shrub   Calluna vulgaris     2   40.0%
    shrub   (total)              2   40.0%
    canopy  (total)              0    0.0%

Hits are the points that a species touched. Point 3 was empty and still counts, while point 4 was
skipped and doesn't, so Festuca ovina's four hits are 80% of five points. The commonest species comes
first. Tied species go word by word, as in a flora's index, so `Meadow-grass` stands between
`Meadow foxtail` and `Meadow vetchling`.

A tally with mistakes gets a message for each, and no report. Add `1 ground: thymus praecox` to the end
of the example, and it says:

    tally: line 14: duplicate: "thymus praecox" in layer "ground" at point 1 was already noted on line 5

With no file, or with `-`, the command reads standard input. It exits with 1 if the tally has mistakes,
2 if the arguments are wrong or the input can't be read, and 3 if the report can't be written (or 141
if its reader went away, as `head` does).

## Writing a tally
Each line of a tally is blank, or is one of these:

| Line | Meaning |
|-|-|
| `layers: A, B` | Declares the layers, once, before any transect. |
| `species: A, B` | Lists the species, on any number of lines between the layers and the first transect. The list is optional. |
| `species CODE, CODE: NAME` | Lists one species and gives it one code or more, wherever a `species:` line may stand. |
| `transect NAME: N points` | Starts a transect, whose points are numbered from 1 to N. |
| `POINT LAYER: SPECIES, SPECIES` | These touched the point in that layer. Leave out a layer where nothing did. |
| `POINT empty` | Nothing grew in any layer. The point counts as surveyed. |
| `POINT skipped` | Nobody looked. The point doesn't count. |
| `# text` | This is a comment, which needs a line of its own. |

Every point has to be recorded, in any order. Put a plain `,` between names. A remark goes in a
comment: `4 ground: skipped (flooded)` is refused, as is any species or layer whose first word is
`skipped` or `empty`.

Case and extra spaces don't matter. Nor does how a quote was typed, or a character's width. So
`Cat´s-ear` is `Cat's-ear`, `Ｐｏａ` is `Poa`, `Păiuş` is `Păiuș` and `Carex①` is `Carex ①`. NOTES.md says
just when two spellings are one name.

## List your species
**Without a list, any name is a species.** A typo such as `Festuca ovna`, another spelling such as
`Salix x rubens` for `Salix × rubens`, and a remark such as `n/a` or `bare` each count as a plant of
their own. That can hide a duplicate and distort the figures, and only the report's rows show it. So
it's best to list the species:

    layers: ground, shrub
    species: Festuca ovina, Thymus praecox
    species: Salix × rubens

    transect Bank: 2 points
    1 shrub: Salix × rubens
    1 shrub: Salix x rubens
    2 empty

Together the lines make one list, for every layer and transect. Each entry that isn't on it is a
mistake:

    tally: line 7: "Salix x rubens" isn't one of the listed species

The report spells a species as the list does, and gives it a row only where it was noted. So one
checklist can serve for many tallies.

## Field codes
The list can give a species a code, or several with commas between them:

    layers: ground, shrub
    species FEOV: Festuca ovina
    species CAVU, ling: Calluna vulgaris
    species: Thymus praecox

    transect Bank: 2 points
    1 ground: FEOV, Thymus praecox
    2 ground: Festuca ovina, ling

Both kinds of line make one list, so once there's a code, every species has to be listed. At a point,
type any of a species' codes or its full name. They're all one species, so `1 ground: ling, CAVU` is a
duplicate. The report and the summary show the full name, and ties go by it.

A code follows the rules for a species' name, and a line with a code lists just one species. Nothing
may be on the list twice, as a code or as a name. Add `species CAVU: Carex vulpina` as line 5, and it says:

    tally: line 5: "CAVU" was already listed on line 3

## The site summary
A site is all the transects in a tally. `--site` prints one summary of them in place of their reports.
It reads the same tallies, with the same messages and exit codes. Try it on this tally, which has two
surveyed transects and one that was wholly skipped:

    tmp/main --site examples/site.tally

It prints this summary:

    Site: 2 transects, 6 points surveyed (including 1 empty), 2 skipped
    Transect Bog is left out, since no point was surveyed.
    Layer        Species           Found    Mean     SE  Lowest  Highest
    ground       Festuca ovina         2   75.0%  25.0%   50.0%   100.0%
    ground       Thymus praecox        1   50.0%  50.0%    0.0%   100.0%
    ground       Calluna vulgaris      1   12.5%  12.5%    0.0%    25.0%
    ground       (total)               2  137.5%  62.5%   75.0%   200.0%
    ground       (any plant)           2   75.0%  25.0%   50.0%   100.0%
    shrub        Calluna vulgaris      1   25.0%  25.0%    0.0%    50.0%
    shrub        (total)               1   25.0%  25.0%    0.0%    50.0%
    shrub        (any plant)           1   25.0%  25.0%    0.0%    50.0%
    (any layer)  Festuca ovina         2   75.0%  25.0%   50.0%   100.0%
    (any layer)  Thymus praecox        1   50.0%  50.0%    0.0%   100.0%
    (any layer)  Calluna vulgaris      1   25.0%  25.0%    0.0%    50.0%
    (any layer)  (total)               2  150.0%  50.0%  100.0%   200.0%
    (any layer)  (any plant)           2   87.5%  12.5%   75.0%   100.0%

Each row is worked from one exact cover for each surveyed transect, which is 0% where nothing was
noted. A short transect weighs as much as a long one, and a wholly skipped one is left out.

| Column | Meaning |
|-|-|
| Found | How many of those covers are above zero. |
| Mean | Their plain average. Species go by it, highest first. |
| SE | The mean's standard error, or `-` with one transect. |
| Lowest, Highest | The least and the greatest of them. |

`(total)` comes from each transect's total, and `(any plant)` from its share of surveyed points where
at least one species was noted. If two or more layers are declared, the `(any layer)` block ignores
height, so a species counts once at a point, however many layers it touched. No species or layer can
have one of these three labels as its name.

## Limits
- Look-alikes that NOTES.md doesn't name, such as a Latin and a Cyrillic `P`, are different names. A
  species list catches them.
- `i` and `ı` are one letter, so `sira` and `sıra` are one name.
- `İ` may not match `I`, or itself typed another way, when it carries an accent below it or a kana
  voicing mark.
- A point is skipped as a whole, and never in just one layer.
- A tally has no end line, so a file that's cut short can go unnoticed. It's refused only if what's
  left has a mistake, such as an unrecorded point. Whole transects can be lost without warning, and so
  can any entries at points that are already recorded, even a whole layer's.
- When files are joined, each must end with a line ending, or a last comment can swallow the next
  heading.
- A file mustn't be changed while it's being read.

## What's proved and what's tested
A rule that's **proved** has been checked by the compiler for every possible tally. One that's only
**tested** has been tried on many tallies, and could still fail on another. The proofs start once each
line has been read and its names have been matched. Those two jobs are only tested, and everything
below relies on them.

### Proved
- **Your notes are counted as you wrote them.** Each entry goes to its own transect, and none is lost
  or made up. Every point is recorded, as just one of vegetated, empty and skipped.
- **A duplicate is never counted.** A tally is refused if it notes a species twice in one layer at one
  point, by code or in full, and the message gives both lines.
- **Your list is kept to.** With a list, every entry is on it, and each species is spelled as you listed
  it. A code counts as its own species, and never stands for two.
- **A tally with a mistake gives no figures,** and nor does one whose reading fails with an error. A
  tally that breaks no rule is accepted. Each mistake that's found is reported, though those after a
  line that's unreadable or out of place may wait for the next run.
- **The report's figures are right,** to the nearest tenth of a percent. Empty points count as surveyed
  and skipped ones don't. No species covers over 100%, and a total is never capped.
- **So are the summary's figures.** Every surveyed transect weighs the same, a wholly skipped one adds
  nothing to any row, and no point counts twice for a species or for `(any plant)`.
- **The figures are shown in the right place.** Each species that was noted in a layer has one row
  there, with the commonest first, and the headings count the points truly. Once a tally is accepted,
  the exit code is 0 only if the whole report or summary was written.

### Only tested
- Tests check that the right input is opened and split into lines, and that each line is understood,
  which includes refusing remarks such as `skipped (flooded)` and labels such as `(total)`.
- They check which spellings are one name, and the order of names in a tie.
- They check that adding a list changes no figure, and that codes give the same report as full names.
- They check the layout of the tables, and the wording and order of the messages.
- In a tally that's refused anyway, they check whether a line counts as repeating one with a mistake.

The tests compare the command with a separately written model on random tallies, and sweep Unicode's
quotes, widths and numbers. They also run a transect of 200,000 points, and a site of 20,600 transects.

The program checks a few of its own assumptions as it runs, such as that no count overflows. If one
failed, it would stop without a report. That isn't proved impossible, so the proofs cover the runs that
finish.
