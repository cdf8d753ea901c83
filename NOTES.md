# Notes

## Rules that must always hold
1. Every planted plot is in the walk exactly once, at its place on the map, and no path or ditch is.
2. The walk starts at the corner that I chose, and turns back at the end of each planted row.
3. Each measurement goes to the plot where I took it. A path never uses one up, and a blank
   line in a column of measurements never moves one to another plot.
4. Measurements are refused if there are more or fewer of them than plots.
5. I'm told of every variety that's missing from a repeat or doubled in one. A declared check is
   never reported as either.
6. A plot's difference is from its nearest measured checks, and never from itself.
7. I'm told of each slip that README.md lists under "Slips that are reported", and a map with none
   of those gets no report of one.
8. A report never changes the book or the results, and never hides another report.
9. A ranking lists every variety on the map exactly once, and counts every plot once, under its own
   variety. No variety ranks ahead of one with a better `adjusted`.
10. How good a check is never favours its neighbours or harms them: adding the same whole number to
    every measurement of one check variety changes no other variety's `adjusted`.
11. Shuffling the rows under a sheet's `plot` heading never changes whether it's accepted, or any
    result.
12. I'm told whenever `rank` has no more check plots to adjust by than `--nearest`.
13. A sheet is refused whenever a number under `row`, `column` or `variety` contradicts its plot,
    whatever its other cells hold.

## Other rules
- A variety is a whole number below 2^64, and 007 is the same variety as 7.
- Checks may be declared anywhere in the map, on several lines, with or without commas.
- Brackets can't nest. Unnamed repeats are numbered from 1. Names are ASCII letters and digits,
  upper and lower case differ, and either every repeat has a name or none has.
- A map with no plots is refused.
- In finding an empty cell, a bracket counts as a word, and a no-break space as a space.
- Any line break ends a line of a map or a plain list, including a word processor's soft break or
  page break.
- A measurement has at most 9 digits on each side of its decimal point, so that sums are exact. A
  longer one is refused and not rounded, and so is a decimal comma. Zeros that only pad it don't
  count, and it may have an exponent, as in 1.5e3.
- A sheet may be saved with commas, semicolons, tabs or bars. Its first row that isn't blank has the
  headings. None of `plot`, `row`, `column`, `variety` and `measurement` may come twice, and other
  columns are ignored.
- Any space around a heading or a cell is ignored, including a no-break space.
- In a book with no `plot` heading, a row or a column may also be digits with a plus sign.
- Under a `plot` heading, a row too many is refused for its number, which has to be repeated or
  outside the walk, and not for the count.
- A row of a sheet that has more or fewer cells than the headings is refused, unless it's blank. So
  is a quotation mark in a cell that isn't quoted.
- If there are fewer measured checks than were asked for, or for `rank` fewer plots with a surplus,
  all are used. In `compare`, a plot with none has NA for its difference, and that's reported.
