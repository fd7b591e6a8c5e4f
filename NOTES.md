# Notes

## Open questions
None.

## Rules that must always hold
1. A species' cover in a layer is the percentage of the transect's surveyed points where it was
   noted in that layer. So one species never covers more than 100%.
2. A layer's total is the sum of its species' covers. It's never capped or rescaled.
3. Empty points count as surveyed, and skipped points don't.
4. A second entry for a species in the same layer at the same point is refused, and both lines are
   named, whether each was typed as a code or in full. The same species in another layer, or at
   another point, is welcome.
5. Every point is exactly one of vegetated, empty and skipped, and the program never guesses which.
6. A tally with a mistake in it gives no figures at all.
7. If a tally has a species list, nothing that's off the list is ever counted. It gets a mistake that
   gives its line, and there are no figures.
8. Adding a list that names each of an accepted tally's species once, as a species and not as a code,
   changes no figure.
9. In the site summary, every surveyed transect weighs the same in each mean, even one where the
   species is absent or every point is empty. A wholly skipped one changes no row.
10. No point counts twice for a species or for `(any plant)`, so those never exceed 100%. The summary's
    totals are never capped either.
11. No code ever stands for two species. So nothing is on the list twice, as a code or as a name.
12. Codes change nothing for a tally that has none.
13. Retyping a name in any way that's the same name, by the rules below, never hides a duplicate, and
    changes no figure and no row's place.
14. Two spellings that are one name stay one name when those rules change.

## Other rules
- A tally is UTF-8, with LF or CR LF line endings. Control characters other than tabs are refused,
  and so are the invisible marks that set the direction of text, even in a comment.
- Two names are the same if they differ only in case, spacing, width, invisible characters or how an
  accent, a dash or a quote was typed. Any other difference, such as a misspelling or a letter from
  another alphabet, makes another name. This holds for species, codes, layers and transects alike.
- In a name, each of Unicode's fullwidth and halfwidth forms is its usual character. So `Ｐｏａ` is `Poa`,
  `ｶﾞﾏ` is `ガマ`, and `ｓｋｉｐｐｅｄ` is refused as a species. Keywords and points' numbers are plain ASCII.
- `ș` and `ş` are one letter, and so are `ț` and `ţ`. In a tie they stand where `ş` and `ţ` do.
- The single quote is any of ' ‘ ’ ‚ ‛ ‹ › ´ ′ ＇, the backtick, U+02B9, U+02BB and U+02BC. The double quote
  is any of " “ ” „ ‟ « » ″ ＂. The two are different signs, and no quote counts as a letter.
- A space counts only between two words or two numbers. So `Salix ×rubens` is `Salix × rubens` and
  `sp2` is `sp 2`, but `blue bell` isn't `bluebell`, and `Plot 1 12` isn't `Plot 11 2`.
- `①`, `Ⅱ`, `²` and `½` are numbers too, but not digits. So `Carex①` is `Carex ①`, but isn't `Carex 1`. A space
  between one of them and a digit doesn't count: `Plot 1½` is `Plot 1 ½`, and `Plot 1²` isn't `Plot 12`.
- `i` and the dotless `ı` are one letter, since `I` is the capital of both.
- A layer is shown as it was declared. A species is shown as the list spells it, or with no list, as
  it was first spelled in the tally. A listed species gets a row only where it was noted.
- A name needs a letter or a digit. A species or a layer can't have `,`, `:`, `;` or `#` in it, or be
  called `(total)`, `(any plant)` or `(any layer)`, with or without `--site`. The message gives the
  label as the report spells it, however it was typed. A transect may have any of these names.
- A species or a layer is refused if its first run of letters is `empty` or `skipped`, in any case, as
  in `(skipped)` or `Empty - bare peat`. An accent counts as part of its letter. `none` is refused only
  as a whole name, since `None-so-pretty` is a plant. A transect may have any of these names.
- Only a plain `,` parts two names. Another script's comma, colon, semicolon or `#`, such as `，`, `、`
  or `،`, is refused in a species or a layer.
- `species` lines, with codes or without, stand after the `layers:` line and before the first transect,
  and are out of place anywhere else. Each has at least one name. A code or a name that's listed again,
  as either and on one line or two, is a mistake that gives the line where it was first listed. So a
  species has all its codes on one line, and can't be its own code.
- A code follows the rules for a species' name: the same spellings match, and the same names are refused.
  A layer or a transect may be called the same as a code.
- A line with codes and more than one name counts as a line that can't be read.
- A code that's refused as a repeat keeps its first meaning, and the rest of its line is still listed.
- A duplicate is quoted as it was typed, so its message may give a code.
- An entry that's off the list is quoted as it was typed, with its spaces tidied, and checking goes on.
  If it's a duplicate too, it gets both messages. A line that's refused for its layer or its point
  gets no message about the list.
- Two transects can't share a name, and nor can two layers. A tally needs at least one transect.
- A point that's never mentioned is refused. That's why a transect says how many points it has.
- A point is skipped as a whole, never in one layer. So every layer of a transect has the same number
  of surveyed points.
- A tally has no end line.
- A point may have several lines for one layer, but can be marked empty or skipped only once.
- Transects and layers are reported in the tally's order. Species go by cover, highest first, and
  then by full name, word by word, with a sign passed over as if it were a space. So `Meadow-grass` is
  between `Meadow foxtail` and `Meadow vetchling`, and a name comes before a longer one that starts with
  its words. The summary's ties go the same way.
- Words and numbers compare character by character, ignoring case, so `10` comes before `2` and accented
  letters after `z`. Names that differ only in signs compare in that way too, with their signs left in.
- Cover has one decimal place, and a tie rounds up. A cover below 0.05% shows as 0.0%, beside its hits.
- A total is the exact sum, rounded once. So three species at 33.3% each total 100.0%, and not 99.9%.
- The summary's figures are worked from the exact covers and rounded once, however many transects there
  are and however their lengths differ. Its species go by exact mean, so two that show the same mean
  may not be in the order of their names.
- The summary has an `(any layer)` block if two or more layers are declared, even if only one was used.
- A transect whose points were all skipped is reported as having unknown cover, and not as 0%.
- After a line that can't be read or is out of place, only the notation of later lines is checked, so
  their duplicates and unlisted species wait for the next run. Unrecorded points are reported once
  there are no other mistakes.
