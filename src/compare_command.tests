// Tests of `compare`, through the real main.
import server/scenarios { CommandResult }
import ./main {
  FewChecks, four_plots, printed, refused, run_on, six_plots, small_map, warned, with_tool,
}
import ./on_foot { walk_on_foot }
import ./side_by_side { Sown, expected_comparison, varieties_of }
import ./walk

const four_plots_compared = """
  plot,row,column,repeat,variety,check,measurement,check_mean,difference,check_plots
  1,1,1,,9,yes,4,6.0,-2.0,4
  2,1,2,,1,no,8,5.0,3.0,1 4
  3,1,3,,2,no,2,5.0,-3.0,1 4
  4,1,4,,9,yes,6,4.0,2.0,1
  """

// The differences and their formats.

test "measurements are mapped back to their plots, and compared with the checks" with scenarios {
  with_tool(() => {
    expect run_on("compare", small_map, "4.5 4 NA 5", from: :bottom_left) == printed("""
      plot,row,column,repeat,variety,check,measurement,check_mean,difference,check_plots
      1,3,1,2,1,no,4.5,4.50,0.00,2 4
      2,3,3,2,90,yes,4.0,5.00,-1.00,4
      3,1,3,1,1,no,NA,4.50,NA,2 4
      4,1,1,1,90,yes,5.0,4.00,1.00,2
      """)
  })
}

test "three checks are used unless another number is asked for" with scenarios {
  with_tool(() => {
    (map, yields) = ("checks: 9\n1 9 9 9 9", "5 1 2 3 4")
    expect run_on("compare", map, yields).stdout.lines()[1] == "1,1,1,,1,no,5,2.0,3.0,2 3 4"
    expect run_on("compare", map, yields, options: "--nearest 1").stdout.lines()[1]
      == "1,1,1,,1,no,5,1.0,4.0,2"
    expect run_on("compare", map, yields, options: "--nearest 0").exit_code == 2
  })
}

test "a table shows measurements alike, however they were written" with scenarios {
  with_tool(() => {
    (map, yields) = ("checks: 8 9\n8 1 9\n2 3 4\n9 5 8\n", "1e1 12 11\nna 9 -2\n010 1.5e1 10.00\n")
    expect run_on("compare", map, yields, options: "--format table") == printed("""
      plot  row  column  repeat  variety  check  measurement  check_mean  difference  check_plots
         1    1       1                8    yes           10        10.3        -0.3        3 7 9
         2    1       2                1     no           12        10.3         1.7      1 3 7 9
         3    1       3                9    yes           11        10.0         1.0        1 7 9
         4    2       3                4     no           NA        10.3          NA      1 3 7 9
         5    2       2                3     no            9        10.3        -1.3      1 3 7 9
         6    2       1                2     no           -2        10.3       -12.3      1 3 7 9
         7    3       1                9    yes           10        10.3        -0.3        1 3 9
         8    3       2                5     no           15        10.3         4.7      1 3 7 9
         9    3       3                8    yes           10        10.3        -0.3        1 3 7
      """)
  })
}

test "a grid shows the results in the shape of the field" with scenarios {
  with_tool(() => {
    expect run_on("compare", small_map, "4.5 4 NA 5", from: :bottom_left, options: "--format grid")
      == printed("""
        Measurements (* is a check)
        row   c1   c2    c3
          1  5.0*   |    NA
          2    -    -     -
          3  4.5    |   4.0*

        Differences from the nearest checks (* is a check)
        row    c1   c2      c3
          1  1.00*   |      NA
          2     -    -       -
          3  0.00    |   -1.00*
        """)
  })
}

test "compare matches a slow model" (grid: List<[Sown?; 4]>, route: walk.Route, wanted: FewChecks)
    with scenarios {
  varieties = grid.map(row => varieties_of(row))
  var map = "checks: 0\n"
  for row in varieties {
    for cell in row { map += cell.map(variety => "{variety} ") else ". " }
    map += "\n"
  }

  walked = walk_on_foot(varieties, route.start, route.along).map(plot => {
    sown = grid[plot.at.row - 1][plot.at.column - 1] else panic("only plots are walked")
    (plot.at.row, plot.at.column, sown)
  })

  var values = List<Text>(), expected = List<Text>()
  for index, (row, column, sown) in walked {
    value = sown.value.map(value => "{value}") else "NA"
    variety = if sown.is_check { "0,yes" } else { "1,no" }
    comparison = expected_comparison(walked, index, wanted)
    values.push(value)
    expected.push("{index + 1},{row},{column},,{variety},{value},{comparison}")
  }

  with_tool(() => {
    options = "--along {route.along.name} --nearest {wanted}"
    result = run_on("compare", map, values.join("\n"), route.start, options)
    if walked.is_empty() {
      expect result == refused("field.map: the map has no plots")
    } else {
      expect result.stdout.lines()[1..].join("\n") == expected.join("\n")
    }
  })
}

// What's reported.

test "a mistyped check is reported" with scenarios {
  with_tool(() => {
    warning = "check 19 is declared but isn't on the map"
    expect run_on("compare", "checks: 90 19\n90 1 91 90\n", "4 5 8 6\n") == warned([warning], """
      plot,row,column,repeat,variety,check,measurement,check_mean,difference,check_plots
      1,1,1,,90,yes,4,6.0,-2.0,4
      2,1,2,,1,no,5,5.0,0.0,1 4
      3,1,3,,91,no,8,5.0,3.0,1 4
      4,1,4,,90,yes,6,4.0,2.0,1
      """)
  })
}

test "compare reports faulty repeats, and plots that have no checks" with scenarios {
  with_tool(() => {
    result = run_on("compare", "[1] 2", "5 6")
    expect result.exit_code == 1 and result.stdout.lines()[1] == "1,1,1,1,1,no,5,NA,NA,"
    expect result.stderr.lines() == [
      "fieldbook: plots outside the brackets: 1, the first at row 1 column 2",
      "fieldbook: variety 2 is missing from repeat 1",
      "fieldbook: 2 plots have no measured check to be compared with",
    ]
  })
}

test "a lone measured check is reported as having no check to be compared with" with scenarios {
  with_tool(() => {
    warning = "1 plot has no measured check to be compared with"
    expect run_on("compare", four_plots, "4.5 5 NA NA\n") == warned([warning], """
      plot,row,column,repeat,variety,check,measurement,check_mean,difference,check_plots
      1,1,1,,9,yes,4.5,NA,NA,
      2,1,2,,1,no,5.0,4.50,0.50,1
      3,1,3,,2,no,NA,4.50,NA,1
      4,1,4,,9,yes,NA,4.50,NA,1
      """)
  })
}

// Plain lists.

test "measurements are refused if their count is wrong" with scenarios {
  with_tool(() => {
    expect run_on("compare", small_map, "1 2 3 4 5")
      == refused("yields: 5 measurements for 4 plots. Each plot needs one, or NA if it was lost")
  })
}

test "a blank line in a pasted column is refused, though the count is right" with scenarios {
  with_tool(() => {
    expect run_on("compare", four_plots, "4\n\n2\n4\n3.3\n")
      == refused("yields: line 2: the measurement is empty. Write NA if the plot was lost")
  })
}

test "blank lines are skipped in a list with several values on a line" with scenarios {
  with_tool(() => {
    map = "checks: 9\n9 1 | 2\n3 4 | 9\n"
    expect run_on("compare", map, "\n4 5 6\n\n7 NA\n3\n", options: "--nearest 1") == printed("""
      plot,row,column,repeat,variety,check,measurement,check_mean,difference,check_plots
      1,1,1,,9,yes,4,7.0,-3.0,4
      2,1,2,,1,no,5,4.0,1.0,1
      3,1,4,,2,no,6,7.0,-1.0,4
      4,2,4,,9,yes,7,4.0,3.0,1
      5,2,2,,4,no,NA,4.0,NA,1
      6,2,1,,3,no,3,4.0,-1.0,1
      """)
  })
}

// Books with no plot numbers.

test "a book that was saved with points and zeros is accepted from its own corner" with scenarios {
  with_tool(() => {
    book = """
      row,column,variety,measurement
      1.0,1.0,9.0,4
      1.0,2.0,1.00,8
      1.0,3.0,02.0,2
      1.0,4.0,9.0,6
      """
    expect run_on("compare", four_plots, book) == printed(four_plots_compared)
    expect run_on("compare", four_plots, book, from: :top_right).exit_code == 2
  })
}

test "a book with no plot numbers may have signs on its rows and columns" with scenarios {
  with_tool(() => {
    book = "Variety;Row;Column;Measurement\n9;+1;+4;6\n2;1;+3;2\n1;1;2;8\n9;1;1;4\n"
    expect run_on("compare", four_plots, book, from: :top_right) == printed("""
      plot,row,column,repeat,variety,check,measurement,check_mean,difference,check_plots
      1,1,4,,9,yes,6,4.0,2.0,4
      2,1,3,,2,no,2,5.0,-3.0,1 4
      3,1,2,,1,no,8,5.0,3.0,1 4
      4,1,1,,9,yes,4,6.0,-2.0,1
      """)
  })
}

test "a book with no plot numbers can't name a variety" with scenarios {
  with_tool(() => {
    book = "row,column,variety,measurement\n1,1,9,4\n1,2,Avalon,8\n1,3,2,2\n1,4,9,6\n"
    expect run_on("compare", four_plots, book) == refused(
      "yields: line 3: the walk is at row 1 column 2, variety 1, but the book has row 1 column 2, "
        + "variety Avalon. Check its order, the map, --from and --along"
    )
  })
}

// Numbered sheets.

test "a logger's sheet is compared in walking order" with scenarios {
  with_tool(() => {
    sheet = "plot,measurement\n3,6\n4,7\n5,NA\n2,5\n1,4\n6,3\n"
    expect run_on("compare", six_plots, sheet, options: "--nearest 1") == printed("""
      plot,row,column,repeat,variety,check,measurement,check_mean,difference,check_plots
      1,1,1,,90,yes,4,7.0,-3.0,4
      2,1,2,,1,no,5,4.0,1.0,1
      3,1,4,,2,no,6,7.0,-1.0,4
      4,2,4,,90,yes,7,4.0,3.0,1
      5,2,2,,4,no,NA,4.0,NA,1
      6,2,1,,3,no,3,4.0,-1.0,1
      """)
  })
}

test "a sheet's plot numbers are those of the walk that was asked for" with scenarios {
  with_tool(() => {
    sheet = """
      Measurement;time;Plot
      4.5;09:10;006
       5.5 ;09:12; 5
      ;;
      6.5;09:15;04
      "7.5";09:20;3
      3.5;09:24;1
      2.5;09:30;2
      """
    options = "--nearest 1 --format grid"
    expect run_on("compare", six_plots, sheet, :bottom_left, options) == printed("""
      Measurements (* is a check)
      row   c1    c2   c3    c4
        1  4.5*  5.5    |   6.5
        2  3.5   2.5    |   7.5*

      Differences from the nearest checks (* is a check)
      row     c1      c2   c3      c4
        1  -3.00*   1.00    |   -1.00
        2  -1.00   -2.00    |    3.00*
      """)
  })
}

test "a filled-in book is accepted only for the walk that it was made for" with scenarios {
  with_tool(() => {
    along = "--along columns"
    blank = run_on("book", small_map, from: :top_right, options: along).stdout
    filled = "\u{feff}" + blank.replace(",\n", ",7\r\n")
    expect run_on("compare", small_map, filled, :top_right, along)
      == CommandResult { stdout: run_on("compare", small_map, "7 7 7 7", :top_right, along).stdout }

    result = run_on("compare", small_map, filled, from: :top_right)
    expect result.exit_code == 2 and result.stdout == ""
    expect result.stderr.starts_with("fieldbook: yields: line 3: the walk is at row 1 column 1,")
  })
}

test "a no-break space after a heading doesn't hide a wrong corner" with scenarios {
  with_tool(() => {
    sheet = "plot,variety\u{a0},measurement\n1,9,4\n2,1,8\n3,2,2\n4,9,4\n"
    expect run_on("compare", four_plots, sheet, from: :top_right) == refused(
      "yields: line 3: the walk is at row 1 column 3, variety 2, but the book has variety 1. "
        + "Check its order, the map, --from and --along"
    )
  })
}

test "a whole book with plot numbers may have names and blanks" with scenarios {
  with_tool(() => {
    book = """
      plot\u{a0},row,column,variety,\u{a0}measurement
      4,1,4,Chinook,6
      1,1,1,Chinook,4
      2,,2,1,8
      3,1,3,,2
      """
    expect run_on("compare", four_plots, book) == printed(four_plots_compared)
  })
}

test "a book that names its varieties still shows a wrong corner" with scenarios {
  with_tool(() => {
    book = """
      plot,row,column,variety,measurement
      1,1,1,Chinook,4
      2,1,2,Avalon,8
      3,1,3,Brock,2
      4,1,4,Chinook,6
      """
    expect run_on("compare", four_plots, book) == printed(four_plots_compared)
    expect run_on("compare", four_plots, book, from: :top_right) == refused(
      "yields: line 2: the walk is at row 1 column 4, variety 9, but the book has row 1 column 1, "
        + "variety Chinook. Check its order, the map, --from and --along"
    )
  })
}
