# Reviews

## 2027-01-08, after measurements by plot number (ac3be98)
**No bug was found.** All of this was tried on the built program:

- About 4,000 random fields through `compare` and `rank`, against a separate model in exact
  fractions: every corner and direction, ties, lost plots, and the largest and finest measurements.
  Their sheets were shuffled, with every separator, quoting, blank rows and notes that look like
  headings. All matched, and the 578 with a lost, doubled or unknown plot number were all refused.
- About 90 odd files by hand, such as other encodings, stray quotation marks, decimal commas, a file
  given twice over or cut short, a link, a pipe, and the program's own output read back in.
- Size. 40,000 plots take 1 s if a tenth are checks, and 9 s if all are. 100,000 with a tenth take
  under 5 s.

### For the owner to decide
The program follows its notes in each of these, but each could hurt. Unless another map is given,
it's `checks: 9` above the row `9 1 2 9`, walked from `top-left`. A ` / ` is a new line.

Wrong results, with no report and exit code 0:

1. **Plot numbers can't show a wrong corner.** `plot,measurement / 1,4 / 2,8 / 3,2 / 4,4` ranked
   with `--from top-right` puts variety 2 first, though it was the worst. A plain list has the same
   gap. A `row` column alone doesn't show left mistaken for right, either.
2. **A variety written as `1.0` isn't checked.** With a `variety` column of `9, 1, 2, 9`, that same
   mistake is refused. With `9.0, 1.0, 2.0, 9.0`, as a script may save it, it's accepted.
   NOTES.md says that only digits are checked, but README.md said "any number".
3. **A logger's file with no headings can pass for a list,** if tabs or spaces separate its cells
   and it covers just half of the plots, such as one repeat of two. `2 8 / 1 4` is read as four
   measurements, of which two are plot numbers.
4. **A thousands separator is a decimal point.** In `plot;measurement / 1;980 / 2;1.500 / ...`,
   plot 2 gets one and a half.
5. **A file that's cut short within its last number is accepted.** A last row of `4,4123` that was
   cut to `4,41` gives 41. The only sign is the missing line break, which a typed file may lack too.
6. **Two slips in a map are quiet,** as README.md says. The row `#3 4` loses its plots, and a line
   of only tabs moves the rows below it up. Nor is a variety noticed that's left off the whole map.
7. **A check that's sown in only one rich corner hides that ground,** as README.md says. On the row
   `9 9 1 . . . 2`, the list `8 8 8 5` leaves variety 1 with all of its lead over variety 2.

Refused with exit code 2, although the ticket asks for "any sheet" with `plot` and `measurement`:

8. **A sheet with its own numbers under `row`, `column` or `variety`.** This is the open question in
   NOTES.md.
9. **A sheet that has all three of those columns, with a name or a blank in one,** even though
   nothing contradicts its plot numbers. With `plot,row,column,variety,measurement`, the row
   `1,1,1,Chinook,4` is refused with "Check its order, the map, --from and --along". Without the
   `row` or the `column` heading, the name is accepted. A second `variety` column is refused too.

## 2027-01-08, a second look: maps, formats and the command line (2323fdf)
**No bug was found.** The review above dwelt on sheets and sums, so this one tried the rest, again
on the built program:

- 3,000 random maps, each typed out from a known field, with named and unnamed brackets, paths,
  comments, tabs and mixed line breaks. The book, the exit code, and every report's words and order
  matched a separate model. For all three commands, `table` and `grid` agreed with `csv`.
- About 60 odd maps and 50 odd measurement files by hand, such as stray signs, invisible characters,
  huge exponents and numbers that would wrap round. Also each format of the book read as a map.
- The command line and the output: bad and doubled options, swapped files, odd file names, a full
  disk, closed streams and a non-blocking pipe.
- Shape and size. 40,000 plots take about 2 s at most, as one row, one column or a square in each
  format, as 2,000 repeats, or ranked with `--nearest 100000`.

### More for the owner to decide
These follow the notes too. They're numbered on from the list above, with the same default map.

Misleading results, with no report and exit code 0:

10. **With few check plots, `rank` allows nothing for the ground.** If no more plots have a surplus
    than `--nearest`, every new variety uses them all, and they average 0. On the row
    `9 1 . . . 2 9`, the list `8 8 5 4` puts variety 1 first, on plain means, though the check is
    spread as README.md asks. With `--nearest 1`, variety 2 is first. The report that "plain means
    are ranked" isn't given.
11. **A mistyped check is reported only if the wrong number isn't on the map.** In a nursery that's
    numbered from 1, it often is. Take `checks: 90 19`, meant as `90 91`, above
    `[90 19 91 2] / [2 91 19 90]`, and the list `4 2 8 5 4 2 8 5`. Variety 2 is shown as 2.0 above
    the checks, though it's 1.0 below the real ones.
12. **A plain list skips an empty line,** though a sheet refuses an empty cell. A pasted column with
    a lost plot left blank, and its average at the foot, has the right count. `4 / / 2 / 4 / 3.3`
    moves each later value back a plot, and gives the average to the last.
13. **README.md names two quiet slips in a map, but there are more.** Column numbers typed above the
    field become plots, as in `1 2 3 / 11 12 13 / 14 15 16`. So do checks on the line after
    `checks:`, if they're as many as a row's cells. Staggered rows that are indented with spaces
    slide left. And `# 4 5 ditch` or `# 4 5#` loses its plots as quietly as `#3 4` does.
14. **A no-break space is ignored around a cell, but not around a heading.** With one after
    `variety`, that column goes unchecked, so a wrong corner that it would have shown is accepted.
    With one after `measurement`, the sheet is refused with `no column is headed "measurement"`.

Too many reports:

15. **Blocks that share only their checks bury the other reports,** if they're bracketed. Each new
    variety is missing from every other block, so 2,000 plots in 40 blocks give 70,200 lines.
    20,000 in 200 give 3.6 million, which take 3 s and 500 MB.
