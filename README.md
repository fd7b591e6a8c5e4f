# tally

Reads a botanist's tally of point-intercept transects, and prints each species' cover in each layer.
Plants overlap, so a layer's total may be over 100%.

    stet build
    tmp/main examples/heath.tally

With no file, or `-`, it reads standard input. It exits with 1 if the tally has mistakes, 2 if the
arguments are wrong or the input can't be read, and 3 if the report can't be written.

## The tally
    # Heath survey, 14 June
    layers: ground, shrub, canopy

    transect North ridge: 6 points
    1 ground: Festuca ovina, Thymus praecox
    1 shrub: Calluna vulgaris
    2 ground: Festuca ovina, Calluna vulgaris
    2 shrub: Calluna vulgaris
    3 empty
    # Point 4 was under water.
    4 skipped
    5 ground: Festuca ovina, Thymus praecox
    6 ground: Festuca ovina

| Line | Meaning |
|-|-|
| `layers: A, B` | Declares the layers, once, before any transect. |
| `transect NAME: N points` | Starts a transect, whose points are numbered from 1 to N. |
| `POINT LAYER: SPECIES, SPECIES` | These touched the point in that layer. Leave out a layer where nothing did. |
| `POINT empty` | Nothing grew in any layer. The point counts as surveyed. |
| `POINT skipped` | Nobody looked. The point doesn't count. |
| `# text` | A comment, on a line of its own. |

Every point has to be recorded, in any order. Case and extra spaces don't matter.

## The report
    Transect North ridge: 5 points surveyed (including 1 empty), 1 skipped
    Layer   Species           Hits   Cover
    ground  Festuca ovina        4   80.0%
    ground  Thymus praecox       2   40.0%
    ground  Calluna vulgaris     1   20.0%
    ground  (total)              7  140.0%
    shrub   Calluna vulgaris     2   40.0%
    shrub   (total)              2   40.0%
    canopy  (total)              0    0.0%

Hits are the points that a species touched, and cover is their share of the surveyed points. A tally
with mistakes gets a message for each, and no report. Add `1 ground: thymus praecox` to the example,
and it says:

    tally: line 14: duplicate: "thymus praecox" in layer "ground" at point 1 was already noted on line 5

## What's proved and what's tested
Proved, of the entries once they've been read:
- A species' cover is its share of the points that weren't skipped, to the nearest tenth of a
  percent, and never over 100%. Each species that was noted in a layer has exactly one figure.
- A layer's total is the sum of the exact covers, rounded once and never capped.
- A transect refuses a second entry for a species in the same layer at the same point, and gives the
  line of the first. An entry in another layer or at another point never gets in the way.
- In an accepted tally, every point is recorded, and no empty or skipped point has a plant.
- The report isn't printed unless the tally was accepted.

Only tested: reading the notation, telling when two spellings are one name, passing each line to its
transect and each refusal to the user, and the text and order of the report and the messages. The
tests compare the whole command with an independent model on generated surveys, and run a tally of
200,000 points. Overflow of the counts is checked at run time.
