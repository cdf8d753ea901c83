# fieldbook

Reads a wheat trial's typed field map, and writes a field book in back-and-forth walking order.
Given measurements in that order or by plot number, it shows each plot's difference from its nearest
checks, and ranks the varieties, allowing for the ground.

Build it with `stet build -o out/fieldbook`, and then:

    out/fieldbook book examples/nursery.map --from bottom-left > book.csv
    out/fieldbook compare examples/nursery.map examples/yields.txt --from bottom-left --format grid
    out/fieldbook rank examples/nursery.map examples/yields.txt --from bottom-left --format table

| Option | Meaning |
|-|-|
| `--from CORNER` | Where the walk starts: `top-left`, `top-right`, `bottom-left` or `bottom-right`. Required. |
| `--along columns` | Walk up and down the columns, in place of along the rows. |
| `--nearest N` | For `compare` and `rank`, how many check plots to average. The default is 3. |
| `--best low` | For `rank`, put the lowest first, as for disease scores. The default is `high`. |
| `--format F` | `csv` (the default), `table` to read or print, or `grid` for the shape of the field. |

It exits with 0 if all is well, 1 if it wrote its output but reported something on standard error,
2 if it refused the input and wrote nothing, and 3 if the output couldn't be written. A closed pipe,
as with `| head`, ends it with 141.

## The map

    # Spring nursery, two repeats
    checks: 90 91

    [ 90  1  2  |   3  91
       4 91  5  |  90   6 ]
    ~~~~~~~~~~~~~~~~~~~~~~~
    [  5  3 90  |   6   1
      91  2  4  |  91   . ]

- Cells are separated by spaces or tabs, and how many doesn't matter. A number is a plot. A cell
  made of `. | - = + ~` is a path, a ditch or bare ground, and a line of only those crosses the field.
- Every row with a plot needs the same number of cells, so mark bare ground with a dot.
- Rows and columns count from 1 at the top left. Paths count, but blank lines, the `checks:` line
  and lines that start with `#` don't.
- A repeat runs from `[` to `]` in reading order. It should hold every variety on the map that isn't
  listed after `checks:`, and one that's missing from it or doubled in it is reported. So a border
  or filler variety is reported as missing, and one that was left off the whole map can't be
  noticed.
- A faulty repeat doesn't stop the work, since the field may really have been sown that way. The
  output is still written, and the exit code is 1.
- For repeats that lie side by side, name the brackets. Those with the same name are one repeat:

      [A: 1 2] | [B: 4 1]
      [A: 3 4] | [B: 2 3]

### Slips that are reported
Every command reports these on standard error, in this order and before any faults in the repeats.
A report changes nothing on standard output, and the exit code is 1.

- **A row that starts with `#`.** It's a comment, so its plots are left out. Each comment is
  reported that would hold a plot, and nothing but cells and brackets, if every `#` in it were a
  dot. So `# 3 4` and `# 2027` are reported, but not `# Spring 2027`, `#####` or `#3 4`.
- **An empty cell,** as from a spreadsheet. Tabs are mere spacing, so the plots after it slide left.
  A row with a plot has one if a tab comes before its first word, or two tabs with at most spaces
  between them come before its last word. Only the first such line is reported.
- **A declared check that has no plot.** If it was mistyped, the real check is taken for a new
  variety, and is left out of every mean. Each is reported once, in rising order.
- **Plots outside the brackets,** if the map has any brackets. They're in no repeat, so a repeat
  whose brackets were forgotten isn't checked. One report gives their count and the first in reading
  order. Checks aren't counted.

These slips aren't reported, so look for them yourself:

- `#3 4`, with the `#` touching the first plot, is a quiet comment, and its plots are left out. So
  are `# 4 5 ditch` and `# 4 5#`.
- A line of only tabs, such as a spreadsheet's wholly empty row, is blank and not a path. So the
  rows below it move up.
- A mistyped check isn't noticed if the wrong number is another variety on the map, as with
  `checks: 90 19` for `90 91` in a nursery that has a 19. That variety is taken for the check.
- Column numbers that are typed above the field become a row of plots.
- So do checks on the line after `checks:`, if they're as many as a row's cells.
- Staggered rows that are indented with spaces slide left.

## The measurements
Give one for each plot, with `NA` for a plot that was lost. The file is one of these:

- **A sheet with `plot` and `measurement` among its headings,** such as a logger's, or the book's
  CSV filled in. Its rows and columns may come in any order:

      plot,measurement
      3,4.1
      1,5.2
      2,NA

  Each measurement goes to the plot that `book` gives that number, for the same `--from` and
  `--along`. A plot number is written in digits, and 007 is plot 7. The sheet is refused if a number
  isn't in the walk, comes twice or is missing.

  Each number under `row`, `column` or `variety` has to be its plot's, so a filled-in book is
  refused for a wrong corner, however it's sorted. Any other cell there isn't checked, such as a
  name, a blank, `-1` or `2.5`. If one of those headings means something else in your sheet, rename
  it.
- **A filled-in book with no `plot` heading,** in walking order. It needs `row`, `column`,
  `variety` and `measurement`. Each row's position and variety are checked against the walk, so a
  wrong corner or a sorted sheet is refused.
- **A plain list of numbers** in walking order, separated by spaces or lines. If no line has more
  than one value, it's a column, and a blank line anywhere above its last value is refused like an
  empty cell. Lines end, and are blank, as in a map. Blank lines at the end are skipped.

  If any line has several values, every blank line is skipped. So a plot that's left blank in such a
  list shows only in the count, and a stray value, such as an average, would hide it.

Under `row`, `column` or `variety`, a number is digits, with or without a point and zeros after
them. So `90.0` is 90 there, but not under `plot`.

Nothing in a plain list, or in plot numbers alone, can show a wrong corner. So give the same
`--from` and `--along` as for the book, or the values will go to the wrong plots.

A point in a measurement is always a decimal point, so save a sheet without thousands separators.
1.500 is one and a half, even in a book with semicolons.

`difference` is the plot's measurement less `check_mean`, which is the mean of the plots listed in
`check_plots`. Those are the nearest measured checks, three unless `--nearest` says otherwise, with
any that tie for last place. They may be of any check variety, across a path or in another repeat.
A check is compared with the checks around it, and never with itself.

Distance is a straight line on the map, where every cell is a square and a path is one cell wide.
No allowance is made for long, narrow plots.

## The ranking
Averaging `difference` misleads, since a variety beside a good check looks worse than one beside a
poor check. So `rank` judges the ground by how each check did against its own variety's mean. It
reads and refuses its files just as `compare` does.

1. If a check variety has at least two measured plots, each has a *surplus*: its measurement less
   the exact mean of that variety's measurements.
2. A plot's *ground* is the mean surplus of the nearest plots that have one. They're chosen as in
   `compare`, with ties, and never the plot itself. If no plot has a surplus, every ground is 0.
3. A plot's *adjusted measurement* is its measurement less its ground. Checks are adjusted too.

Each surplus, ground and mean, except the exact one in step 1, is rounded like `check_mean`, and
later steps use the rounded value.

**Each check variety must be spread over the field,** or good ground is mistaken for a good check.
If all of a check's plots are in one rich corner, their surpluses average 0, so that corner is taken
for ordinary ground and its varieties keep their advantage. Nothing reports this.

As `csv` or `table`, there's a line for each variety on the map, checks included:

| Column | Meaning |
|-|-|
| `rank` | The best `adjusted` is first. Ties share a rank, as in 1, 2, 2, 4, and go by rising number. |
| `variety`, `check` | The variety's number, and whether it's a declared check. |
| `measured`, `lost` | How many of its plots have a number, and how many NA. Every plot counts alike, even if it's doubled in a repeat or outside the brackets. |
| `mean`, `adjusted` | The mean of its measurements, and of its adjusted measurements. A lost plot is in neither. |
| `vs_checks` | `adjusted` less the mean `adjusted` of all check varieties that have one, each counted once. It's NA if none has. `--best low` doesn't change its sign. |

Varieties with no measured plot come last, by rising number, with NA for the rank and the last three
columns. `--format grid` shows the workings instead: each plot's ground, and then its adjusted
measurement. A lost plot has a ground, and NA as its adjusted measurement.

After the map's reports, `rank` reports each check variety on the map that has fewer than two
measured plots, in rising order. Then, if no check has two, it reports that plain means are ranked.
If some plots have a surplus, but no more of them than `--nearest`, it reports their count last,
since every new variety then uses them all, and they average 0. The output is still written, and the
exit code is 1. That report goes by the count alone, so it isn't given if it's ties that make a plot
use them all.

## What's proved, and what's tested
The rules below are proved for every input, apart from what follows "Only tested". The proofs cover
the work between reading and printing, so for all of the rules these are only tested:

- Reading the command line, decoding the files, and splitting them into lines, words and cells.
- Everything that's printed, including the numbers in each format, and the exit codes.
- The order of the reports, and that none comes twice, except where a rule says so.

The rules:

- **The map.** If a map is accepted, each number in its rows is a plot at its own row and column,
  no plot or gap is lost or made up, and the checks are just those declared. Only tested: spotting
  the `checks:` label, which repeat the brackets put a plot in, and which maps are accepted.
- **The slips.** Just the declared checks that have no plot are reported as not on the map. Plots
  outside the brackets, other than checks, are reported with their true count and the first of them.
  Each comment that looks like a row is reported by its own line number, and so is the first row
  with an empty cell. Only tested: recognizing such a comment or an empty cell, and whether a map
  has brackets.
- **The walk.** It has every planted plot exactly once, with its own position and variety, and no
  path. It takes the rows (or columns) in order from the chosen corner, sets out away from that
  corner, and turns back after each planted one.
- **The measurements.** They're accepted only if there's exactly one number or NA for each plot.
  - A plain list's values go to the plots in walking order. A column also needs to have no blank
    line above a value, and the value on its nth line goes to the nth plot.
  - A book with no `plot` heading also needs the walk's positions and varieties, in order. Each
    value goes to its own row's plot.
  - A sheet with that heading also needs each plot's number once and no other, and each number
    under `row`, `column` or `variety` has to be that plot's, whatever the other cells hold. Each
    value goes to the plot with its number, and shuffling the rows changes neither that nor whether
    the sheet is accepted.

  A file that has what it needs is accepted, unless it's refused for its CSV, as with a missing or
  doubled heading, a stray quotation mark, or a row with too many or too few cells. Only tested:
  those refusals, telling the three forms apart, finding the columns and skipping blank rows.
- **The repeats.** Every variety on the map that's missing from a repeat or doubled in it is found,
  unless it's a declared check, and no other is. Each is listed once, with just its own plots in
  that repeat.
- **The differences.** Each plot is compared with exactly its nearest measured checks, each counted
  once, and never with itself. Their mean is rounded to one more place than the finest measurement
  needs, up to 9, with a half going away from zero. The difference is the measurement less that
  mean. Only tested: the report of plots that have no check.
- **The ground.** Each surplus, ground and adjusted measurement is as the three steps say, rounding
  included. Just the checks on the map that have fewer than two measured plots are reported. The
  means are called plain if, and only if, no more plots have a surplus than `--nearest`. If any
  have, that report gives their true count, and comes last.
- **The ranking.** Every variety on the map is listed exactly once, and its counts and means are of
  all its own plots and no others. The order, the ranks and `vs_checks` are as given above, and no
  variety ranks ahead of one with a better `adjusted`. Adding the same whole number to every
  measurement of one check variety changes no other variety's `adjusted`.
- **The commands.** All three read the whole of their files, use the walk that `--from` and
  `--along` ask for, and report each slip and then each fault in a repeat. `book` reports nothing
  else, and `rank` adds just its reports about checks. `compare` and `rank` give results only for
  measurements that were accepted for that walk.

Generated tests cover maps with brackets, names, paths, comments and any kind of line break, maps
pasted with empty cells, lists with blank lines, books and numbered sheets whose rows were moved,
dropped or added, books with extra columns and blank rows, cells with names, blanks or padded
numbers, and all three commands against slow models, from every corner and along rows and columns.
A script runs a field of 40,000 plots, in walking order and sorted.

The proofs don't rule out a crash. Overflow, indexes, and that no digit is dropped when a number is
printed, are checked at run time.
