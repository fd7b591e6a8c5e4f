# Notes

## Open questions
None.

## Rules that must always hold
1. A species' cover in a layer is the percentage of the transect's surveyed points where it was noted
   in that layer, and a total is the sum of the species' covers. In the report and the summary alike, no
   point counts twice for a species or for `(any plant)`, so those never exceed 100%, and a total is
   never capped or rescaled.
2. Empty points count as surveyed, and skipped points don't.
3. A second entry for a species in the same layer at the same point is refused, and both lines are
   named, whether each was typed as a code or in full. The same species in another layer, or at
   another point, is welcome.
4. Every point is exactly one of vegetated, empty and skipped, and the program never guesses which.
5. A tally with a mistake in it gives no figures at all.
6. If a tally has a species list, nothing that's off the list is ever counted. It gets a mistake that
   gives its line.
7. Adding a list that names each of an accepted tally's species once, as a species and not as a code,
   changes no figure.
8. In the site summary, every surveyed transect weighs the same in each mean, even one where the
   species is absent or every point is empty. A wholly skipped one changes no row.
9. No code ever stands for two species. So nothing is on the list twice, as a code or as a name.
10. Retyping a name in any way that's the same name, by the rule below, never hides a duplicate, and
    changes no figure and no row's place.

## Other rules
- **Text.** A tally is UTF-8, with LF or CR LF line endings. Control characters other than tabs are
  refused, and so are the invisible marks that set the direction of text, even in a comment. Keywords
  and points' numbers are plain ASCII.
- **One name.** Two spellings of a species, a code, a layer or a transect are one name just when they
  differ only in case, in invisible characters, in how an accent or a dash was typed, or in these ways:

  | What | The same | Not the same |
  |-|-|-|
  | Any fullwidth or halfwidth form is its usual character. | `ｶﾞﾏ` and `ガマ` | |
  | `i`, `ı`, `I` and `İ` are one letter, apart from README.md's limit on `İ`. | `ısırgan` and `ISIRGAN` | |
  | `ș` is `ş`, and `ț` is `ţ`. | `Ghințură` and `Ghinţură` | |
  | The single quote is any of ' ‘ ’ ‚ ‛ ‹ › ´ ′ ＇, the backtick, U+02B9, U+02BB and U+02BC. The double quote is any of " “ ” „ ‟ « » ″ ＂. | `'Alba'` and `‚Alba‘` | `6'` and `6"` |
  | A space counts only between two words or two numbers. | `Salix ×rubens` and `Salix × rubens`; `sp2` and `sp 2` | `blue bell` and `bluebell`; `Plot 1 12` and `Plot 11 2` |
  | `①`, `Ⅱ`, `²` and `½` are numbers but not digits, and a space between one and a digit doesn't count. | `Plot 1½` and `Plot 1 ½` | `Carex ①` and `Carex 1`; `Plot 1²` and `Plot 12` |

- **Refused names.** Every name needs a letter or a digit, and no quote counts as a letter. That's all
  that a transect's name needs. A species, a code or a layer is also refused, however it's spelled, if:
  - it has a comma, colon, semicolon or `#` of any script in it, such as `，`, `、` or `،`.
  - its first run of letters is `empty` or `skipped`, as in `(skipped)` or `Empty - bare peat`. An accent
    counts as part of its letter.
  - it's just `none`. `None-so-pretty` is a plant.
  - it's one of the summary's labels, even without `--site`. The message spells the label as the
    report does.
- **Repeated names.** Two transects can't share a name, and nor can two layers, but either may be called
  the same as a code. A repeat on the species list gives the line where it was first listed, so a species
  has all its codes on one line, and can't be its own code. A repeated code keeps its first meaning,
  and the rest of its line is still listed.
- **Points.** A tally needs at least one transect. A point may have several lines for one layer, but can
  be marked empty or skipped only once.
- **Messages.** A duplicate or an entry that's off the list is quoted as it was typed, code or not, with
  its spaces tidied. An entry that's both gets both messages. A line that's refused for its layer or its
  point gets no message about the list.
- **What waits for the next run.** After a line that's out of place or can't be read, such as one with
  codes and two species, only the notation of later lines is checked. Unrecorded points are reported
  once there are no other mistakes.
- **Spelling in the output.** A layer is shown as it was declared. With no list, a species is shown as it
  was first spelled in the tally.
- **Order.** Transects and layers go in the tally's order, and species by their exact cover or mean, so
  two that show the same figure may not be tied. In a tie, a sign is passed over as if it were a space,
  and a name comes before a longer one that starts with its words. Words and numbers compare character
  by character, ignoring case, so `10` comes before `2`, accented letters after `z`, and `ș` and `ț` where
  `ş` and `ţ` do. Names that differ only in signs compare in that way too, with their signs left in.
- **Rounding.** Each figure is worked from the exact covers and rounded once, to one decimal place, with
  a tie going up. So three species at 33.3% each total 100.0%, and a cover below 0.05% shows as 0.0%.
- **Unknown cover.** A transect whose points were all skipped is reported as having unknown cover, and
  not as 0%.
