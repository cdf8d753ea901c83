# fieldbook

fieldbook is a command for wheat breeders. It reads a typed map of a trial, and writes a *field
book*, which lists the plots in the order that you walk them, back and forth from one corner. Once
you've measured the plots, it ranks the varieties, allowing for good and poor ground.

A *check* is a familiar variety that's sown here and there among the new ones. Since it's the same
variety everywhere, its plots show how the ground varies. A *repeat* is one complete copy of the
trial, in which every new variety should be sown exactly once.

## From a map to a ranking
Build the program with `stet build -o out/fieldbook`. The commands below then run as shown, from the
top of the project.

**First, type the map.** Each number is a plot of that variety. This one has two checks, and two
repeats in brackets. A path runs down the field, a ditch crosses it, and one corner is bare.

    $ cat examples/nursery.map
    # Spring nursery, two repeats
    checks: 90 91

    [ 90  1  2  |   3  91
       4 91  5  |  90   6 ]
    ~~~~~~~~~~~~~~~~~~~~~~~
    [  5  3 90  |   6   1
      91  2  4  |  91   . ]

**Next, write the book,** and say at which corner you'll start.

    $ out/fieldbook book examples/nursery.map --from bottom-left > out/book.csv
    $ head -n 4 out/book.csv
    plot,row,column,repeat,variety,check,measurement
    1,5,1,2,91,yes,
    2,5,2,2,2,no,
    3,5,3,2,4,no,

The same walk can be drawn in the shape of the field.

    $ out/fieldbook book examples/nursery.map --from bottom-left --format grid
    Plot numbers (* is a check)
    row  c1   c2   c3   c4   c5   c6
      1  19*  18   17    |   16   15*
      2  10   11*  12    |   13*  14
      3   ~    ~    ~    ~    ~    ~
      4   9    8    7*   |    6    5
      5   1*   2    3    |    4*   .

**Then walk the field, and fill in the book's last column,** with `NA` for a plot that was lost.
This copy has been filled in with yields.

    $ head -n 4 examples/filled-book.csv
    plot,row,column,repeat,variety,check,measurement
    1,5,1,2,91,yes,4.1
    2,5,2,2,2,no,4.8
    3,5,3,2,4,no,4.4

**Last, rank the varieties,** giving the same corner.

    $ out/fieldbook rank examples/nursery.map examples/filled-book.csv --from bottom-left --format table
    rank  variety  check  measured  lost  mean  adjusted  vs_checks
       1        1     no         2     0  5.45      5.43       0.72
       2        5     no         1     1  5.10      5.35       0.64
       3        6     no         2     0  5.15      5.07       0.36
       4        2     no         2     0  5.00      5.05       0.34
       5       90    yes         3     0  4.80      4.91       0.20
       6        3     no         2     0  4.70      4.77       0.06
       7        4     no         2     0  4.50      4.62      -0.09
       8       91    yes         4     0  4.48      4.51      -0.20

Variety 1 did best, at 0.72 above the checks. Variety 5 has a lower `mean` than variety 6, but it
stood on poorer ground, so it ranks ahead once that's allowed for.

To look at single plots, `compare` shows each one's difference from its nearest checks. Here it's
given the same yields as a plain list.

    $ out/fieldbook compare examples/nursery.map examples/yields.txt --from bottom-left | head -n 4
    plot,row,column,repeat,variety,check,measurement,check_mean,difference,check_plots
    1,5,1,2,91,yes,4.1,4.63,-0.53,4 7 11 19
    2,5,2,2,2,no,4.8,4.40,0.40,1 4 7 11
    3,5,3,2,4,no,4.4,4.40,0.00,1 4 7

Before you rely on a result, read the [limits](#limits), since some mistakes can't be noticed.

## Options and exit codes
| Option | Meaning |
|-|-|
| `--from CORNER` | Where the walk starts: `top-left`, `top-right`, `bottom-left` or `bottom-right`. It has to be given. |
| `--along columns` | Walk up and down the columns, in place of along the rows. |
| `--nearest N` | For `compare` and `rank`, how many check plots to average. The default is 3. |
| `--best low` | For `rank`, put the lowest first, as for disease scores. The default is `high`. |
| `--format F` | `csv` (the default), `table` to read or print, or `grid` for the shape of the field. |

The program exits with 0 if all is well, 1 if it wrote its output but reported something on standard
error, 2 if it refused the input and wrote nothing, and 3 if the output couldn't be written. A
closed pipe, as with `| head`, ends it with 141.

## The map
- Cells are separated by spaces or tabs, and how many doesn't matter. A number is a plot. A cell
  made of `. | - = + ~` is a path, a ditch or bare ground, and a line of only those crosses the
  field.
- Every row with a plot needs the same number of cells, so mark bare ground with a dot.
- Rows and columns count from 1 at the top left. Paths count, but blank lines, the `checks:` line
  and lines that start with `#` don't.
- A repeat runs from `[` to `]` in reading order. It should hold every variety on the map that isn't
  listed after `checks:`, and one that's missing from it or doubled in it is reported. A plot
  outside all brackets is still walked and compared, but is in no repeat.
- A faulty repeat doesn't stop the work, since the field may really have been sown that way. The
  output is still written, and the exit code is 1.
- For repeats that lie side by side, name the brackets. Those with the same name are one repeat:

      [A: 1 2] | [B: 4 1]
      [A: 3 4] | [B: 2 3]

### Slips that are reported
Every command reports these on standard error, in this order and before any faults in the repeats.
A report changes nothing on standard output, and the exit code is 1.

- **A row that starts with `#`.** It's a comment, so its plots are left out. Each comment is
  reported that would hold a plot, and nothing but cells and brackets, if every `#` in it were a
  dot. So `# 3 4` and `# 2027` are reported, but not `# Spring 2027`, `#####` or `#3 4`.
- **An empty cell,** as from a spreadsheet. Tabs are mere spacing, so the plots after it slide left.
  A row with a plot has one if a tab comes before its first word, or two tabs with at most spaces
  between them come before its last word. Only the first such line is reported.
- **A declared check that has no plot.** If it was mistyped, the real check is taken for a new
  variety, and is left out of every mean. Each is reported once, in rising order.
- **Plots outside the brackets,** if the map has any brackets. They're in no repeat, so a repeat
  whose brackets were forgotten isn't checked. One report gives their count and the first in reading
  order. Checks aren't counted.

## The measurements
Give one measurement for each plot, with `NA` for a plot that was lost. An empty cell is refused,
since it may have been overlooked. The file has one of three forms.

- **A sheet with `plot` and `measurement` among its headings,** such as a logger's, or the book's
  CSV filled in. Its rows and columns may come in any order:

      plot,measurement
      3,4.1
      1,5.2
      2,NA

  Each measurement goes to the plot that `book` gives that number, for the same `--from` and
  `--along`. A plot number is written in digits, and 007 is plot 7. The sheet is refused if a number
  isn't in the walk, comes twice or is missing.

  Each number under `row`, `column` or `variety` has to be its plot's, so a filled-in book is
  refused for a wrong corner, however it's sorted.
- **A filled-in book with no `plot` heading,** in walking order. It needs `row`, `column`,
  `variety` and `measurement`. Each row's position and variety are checked against the walk, so a
  wrong corner or a sorted sheet is refused.
- **A plain list of numbers** in walking order, separated by spaces or lines. If no line has more
  than one value, it's a column, and a blank line anywhere above its last value is refused like an
  empty cell. Lines end, and are blank, as in a map. Blank lines at the end are skipped. If any
  line has several values, every blank line is skipped.

Under `row`, `column` or `variety`, a number is digits, with or without a point and zeros after
them. So `90.0` is 90 there, but not under `plot`.

## The differences
In what `compare` prints, `difference` is the plot's measurement less `check_mean`, which is the
mean of the plots listed in `check_plots`. Those are the nearest measured checks, three unless
`--nearest` says otherwise, with any that tie for last place. They may be of any check variety,
across a path or in another repeat. A check is compared with the checks around it, and never with
itself.

`check_mean` and `difference` have one more decimal place than the finest measurement needs,
up to 9. A half is rounded away from zero.

## The ranking
Averaging `difference` misleads, since a variety beside a good check looks worse than one beside a
poor check. So `rank` judges the ground by how each check did against its own variety's mean. It
reads and refuses its files just as `compare` does.

1. If a check variety has at least two measured plots, each has a *surplus*: its measurement less
   the exact mean of that variety's measurements.
2. A plot's *ground* is the mean surplus of the nearest plots that have one. They're chosen as in
   `compare`, with ties, and never the plot itself. If no plot has a surplus, every ground is 0.
3. A plot's *adjusted measurement* is its measurement less its ground. Checks are adjusted too.

Each surplus, ground and mean, except the exact one in step 1, is rounded like `check_mean`, and
later steps use the rounded value. A check variety with just one measured plot adjusts nothing, but
is itself adjusted and ranked, and counts towards `vs_checks`.

As `csv` or `table`, there's a line for each variety on the map, checks included:

| Column | Meaning |
|-|-|
| `rank` | The best `adjusted` is first. Ties share a rank, as in 1, 2, 2, 4, and go by rising number. |
| `variety`, `check` | The variety's number, and whether it's a declared check. |
| `measured`, `lost` | How many of its plots have a number, and how many NA. Every plot counts alike, even if it's doubled in a repeat or outside the brackets. |
| `mean`, `adjusted` | The mean of its measurements, and of its adjusted measurements. A lost plot is in neither. |
| `vs_checks` | `adjusted` less the mean `adjusted` of all check varieties that have one, each counted once. It's NA if none has. `--best low` doesn't change its sign. |

Varieties with no measured plot come last, by rising number, with NA for the rank and the last three
columns. `--format grid` shows the workings instead: each plot's ground, and then its adjusted
measurement. A lost plot has a ground, and NA as its adjusted measurement.

After the map's reports, `rank` reports each check variety on the map that has fewer than two
measured plots, in rising order. Then, if no check has two, it reports that plain means are ranked.
If some plots have a surplus, but no more of them than `--nearest`, it reports their count last,
since every new variety then uses them all, and they average 0. The output is still written, and the
exit code is 1.

## Limits
### In a map
These slips aren't reported, so look for them yourself:

- `#3 4`, with the `#` touching the first plot, is a quiet comment, and its plots are left out. So
  are `# 4 5 ditch` and `# 4 5#`.
- A line of only tabs, such as a spreadsheet's wholly empty row, is blank and not a path. So the
  rows below it move up.
- A mistyped check isn't noticed if the wrong number is another variety on the map, as with
  `checks: 90 19` for `90 91` in a nursery that has a 19. That variety is taken for the check.
- Column numbers that are typed above the field become a row of plots.
- So do checks on the line after `checks:`, if they're as many as a row's cells.
- Staggered rows that are indented with spaces slide left.
- A variety that was left off the whole map can't be noticed.

These maps are reported or refused, though they may be just what you meant:

- A border or filler variety is reported as missing from the repeats that don't have it.
- Bracketed blocks that share only their checks flood the reports, since each new variety is missing
  from every other block. 2,000 plots in 40 such blocks give about 70,000 lines.
- A map is refused if it has a no-break space before the colon of `checks:`.

### In the measurements
- Nothing in a plain list, or in plot numbers alone, can show a wrong corner. So give the same
  `--from` and `--along` as for the book, or the values will go to the wrong plots.
- In a sheet with a `plot` heading, a cell under `row`, `column` or `variety` isn't checked unless
  it's a number as described above. So a name, a blank, `-1`, `+2` and `2.5` all go unchecked.
- A sheet is refused if it has numbers of its own under one of those three headings. If a heading
  means something else in your sheet, rename it.
- In a list that has several values on a line, a plot that's left blank shows only in the count. A
  stray value, such as an average, would hide it.
- A logger's file with no headings can pass for a list, if tabs or spaces separate its cells and it
  covers just half of the plots. Its plot numbers are then read as measurements.
- A file that's cut short within its last number is accepted. If a last row of `4,4123` is cut to
  `4,41`, that plot gets 41.
- A point in a measurement is always a decimal point, so save a sheet without thousands separators.
  1.500 is one and a half, even in a book with semicolons.

### In the results
- Each check variety must be spread over the field, or good ground is mistaken for a good check. If
  all of a check's plots are in one rich corner, their surpluses average 0, so that corner is taken
  for ordinary ground and its varieties keep their advantage. Nothing reports this.
- The report of too few check plots goes by their count alone, so it isn't given if it's ties that
  make a plot use them all.
- Distance is a straight line on the map, where every cell is a square and a path is one cell wide.
  No allowance is made for long, narrow plots.

## What's proved, and what's tested
The rules below are proved for every input, apart from what follows "Only tested". The proofs cover
the work between reading and printing, so for all of the rules these are only tested:

- Reading the command line, decoding the files, and splitting them into lines, words and cells.
- Everything that's printed, including the numbers in each format, and the exit codes.
- The order of the reports, and that none comes twice, except where a rule says so.

These are the rules:

- **The map.** If a map is accepted, each number in its rows is a plot at its own row and column,
  no plot or gap is lost or made up, and the checks are just those declared. Only tested: spotting
  the `checks:` label, which repeat the brackets put a plot in, and which maps are accepted.
- **The slips.** Just the declared checks that have no plot are reported as not on the map. Plots
  outside the brackets, other than checks, are reported with their true count and the first of them.
  Each comment that looks like a row is reported by its own line number, and so is the first row
  with an empty cell. Only tested: recognizing such a comment or an empty cell, and whether a map
  has brackets.
- **The walk.** It has every planted plot exactly once, with its own position and variety, and no
  path. It takes the rows (or columns) in order from the chosen corner, sets out away from that
  corner, and turns back after each planted one.
- **The measurements.** They're accepted only if there's exactly one number or NA for each plot.
  - A plain list's values go to the plots in walking order. A column also needs to have no blank
    line above a value, and the value on its nth line goes to the nth plot.
  - A book with no `plot` heading also needs the walk's positions and varieties, in order. Each
    value goes to its own row's plot.
  - A sheet with that heading also needs each plot's number once and no other, and each number
    under `row`, `column` or `variety` has to be that plot's, whatever the other cells hold. Each
    value goes to the plot with its number, and shuffling the rows changes neither that nor whether
    the sheet is accepted.

  A file that has what it needs is accepted, unless it's refused for its CSV, as with a missing or
  doubled heading, a stray quotation mark, or a row with too many or too few cells. Only tested:
  those refusals, telling the three forms apart, finding the columns and skipping blank rows.
- **The repeats.** Every variety on the map that's missing from a repeat or doubled in it is found,
  unless it's a declared check, and no other is. Each is listed once, with just its own plots in
  that repeat.
- **The differences.** Each plot is compared with exactly its nearest measured checks, each counted
  once, and never with itself. Their mean is rounded to one more place than the finest measurement
  needs, up to 9, with a half going away from zero. The difference is the measurement less that
  mean. Only tested: counting the plots that have no check, for their report.
- **The ground.** Each surplus, ground and adjusted measurement is as the three steps say, rounding
  included. Just the checks on the map that have fewer than two measured plots are reported. The
  means are called plain if, and only if, no more plots have a surplus than `--nearest`. If any
  have, that report gives their true count, and comes last.
- **The ranking.** Every variety on the map is listed exactly once, and its counts and means are of
  all its own plots and no others. The order, the ranks and `vs_checks` are as given above, and no
  variety ranks ahead of one with a better `adjusted`. Adding the same whole number to every
  measurement of one check variety changes no other variety's `adjusted`.
- **The commands.** All three read the whole of their files, use the walk that `--from` and
  `--along` ask for, and report each slip and then each fault in a repeat. `book` reports nothing
  else, and `compare` and `rank` add just their own reports about checks. They give results only for
  measurements that were accepted for that walk.

Generated tests cover maps with brackets, names, paths, comments and any kind of line break, maps
pasted with empty cells, lists with blank lines, books and numbered sheets whose rows were moved,
dropped or added, books with extra columns and blank rows, cells with names, blanks or padded
numbers, and all three commands against slow models, from every corner and along rows and columns.
One script runs a field of 40,000 plots, in walking order and sorted, and another runs the example
above.

The proofs don't rule out a crash. Overflow, indexes, and that no digit is dropped when a number is
printed, are checked at run time.
