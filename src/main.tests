// These tests run the real main on a simulated machine.
import server/scenarios { CommandResult, run_command, start_command, write_file }
import ./by_hand { Harvest, trial_of }
import ./on_foot { expected_walk, walk_on_foot }
import ./proofread { expected_reports }
import ./side_by_side { Sown, expected_comparison, varieties_of }
import ./sketches { FewVarieties, Sketch }

const small_map = """
  checks: 90
  [90 | 1]
  ------
  [1 | 90]
  """

// The machine starts with the small map in a file named map, for tests that type their own command.
fn with_tool(scene: fn()) {
  scenarios.run(main, autostart: false, files: [("map", small_map)], scene)
}

fn printed(lines: Str) -> CommandResult { CommandResult { stdout: "{lines}\n" } }

fn refused(message: Str) -> CommandResult {
  CommandResult { exit_code: 2, stderr: "fieldbook: {message}\n" }
}

fn warned(warnings: [Str], lines: Str) -> CommandResult {
  stderr = warnings.map(warning => "fieldbook: {warning}\n").join("")
  CommandResult { ..printed(lines), exit_code: 1, stderr }
}

// Saves the map as field.map and any measurements as yields, and runs the command on them.
fn run_on(
  command: Str,
  map: Str,
  measurements: Str? = none,
  from: walk.Corner = :top_left,
  options: Str = "",
) -> CommandResult {
  write_file("field.map", map)
  var files = "field.map"
  if measurements is some(text) {
    write_file("yields", text)
    files += " yields"
  }

  run_command("{command} {files} --from {from.name.replace("_", "-")} {options}")
}

test "the book lists the plots in walking order" with scenarios {
  with_tool(() => {
    expect run_on("book", small_map, from: :bottom_left) == printed("""
      plot,row,column,repeat,variety,check,measurement
      1,3,1,2,1,no,
      2,3,3,2,90,yes,
      3,1,3,1,1,no,
      4,1,1,1,90,yes,
      """)
    expect run_on("book", small_map, from: :top_right, options: "--along columns --format table")
      == printed("""
        plot  row  column  repeat  variety  check  measurement
           1    1       3       1        1     no
           2    3       3       2       90    yes
           3    3       1       2        1     no
           4    1       1       1       90    yes
        """)
  })
}

test "a faulty repeat is reported, and the book is still written" with scenarios {
  with_tool(() => {
    result = run_on("book", "[1 2]\n[1 1]")
    expect result.exit_code == 1 and result.stdout.lines().size == 5
    expect result.stderr.lines() == [
      "fieldbook: variety 1 is in repeat 2 more than once: row 2 column 1, row 2 column 2",
      "fieldbook: variety 2 is missing from repeat 2",
    ]
  })
}

test "a row that starts with a ditch drawn as # is reported" with scenarios {
  with_tool(() => {
    warning = "line 3 starts with #, so its plots were left out"
    expect run_on("book", "checks: 9\n1 2 9\n# 3 4\n5 6 9\n") == warned([warning], """
      plot,row,column,repeat,variety,check,measurement
      1,1,1,,1,no,
      2,1,2,,2,no,
      3,1,3,,9,yes,
      4,2,3,,9,yes,
      5,2,2,,6,no,
      6,2,1,,5,no,
      """)
  })
}

test "a row that's a comment is reported before the faults in the repeats" with scenarios {
  with_tool(() => {
    warnings = [
      "line 2 starts with #, so its plots were left out",
      "variety 1 is in repeat B more than once: row 2 column 1, row 2 column 2",
      "variety 2 is missing from repeat B",
    ]
    expect run_on("book", "[A: 1 2] .\n## [A: 3 4]\n[B: 1 1] .\n") == warned(warnings, """
      plot,row,column,repeat,variety,check,measurement
      1,1,1,A,1,no,
      2,1,2,A,2,no,
      3,2,2,B,1,no,
      4,2,1,B,1,no,
      """)
  })
}

test "an empty cell that was pasted from a spreadsheet is reported" with scenarios {
  with_tool(() => {
    book = """
      plot,row,column,repeat,variety,check,measurement
      1,1,1,,1,no,
      2,1,2,,2,no,
      3,2,2,,4,no,
      4,2,1,,3,no,
      """
    expect run_on("book", "1\t\t2\n3\t4\t\n")
      == warned(["line 1 has an empty cell. Mark bare ground with a dot"], book)
    expect run_on("book", "# Pasted\n1\t2\t\n\t3\t4\n")
      == warned(["line 3 has an empty cell. Mark bare ground with a dot"], book)
  })
}

test "a mistyped check is reported" with scenarios {
  with_tool(() => {
    warning = "check 19 is declared but isn't on the map"
    expect run_on("compare", "checks: 90 19\n90 1 91 90\n", "4 5 8 6\n") == warned([warning], """
      plot,row,column,repeat,variety,check,measurement,check_mean,difference,check_plots
      1,1,1,,90,yes,4,6.0,-2.0,4
      2,1,2,,1,no,5,5.0,0.0,1 4
      3,1,3,,91,no,8,5.0,3.0,1 4
      4,1,4,,90,yes,6,4.0,2.0,1
      """)
  })
}

test "a repeat whose brackets were forgotten is reported" with scenarios {
  with_tool(() => {
    warning = "plots outside the brackets: 3, the first at row 2 column 2"
    expect run_on("book", "checks: 9\n[1 2 3] 9\n9 1 2 2\n") == warned([warning], """
      plot,row,column,repeat,variety,check,measurement
      1,1,1,1,1,no,
      2,1,2,1,2,no,
      3,1,3,1,3,no,
      4,1,4,,9,yes,
      5,2,4,,2,no,
      6,2,3,,2,no,
      7,2,2,,1,no,
      8,2,1,,9,yes,
      """)
  })
}

test "every slip is reported in order, by every command and in every format" with scenarios {
  with_tool(() => {
    (slipped, same_field, yields) = ("checks: 8\n[1] 2\n2\t\t1\n# 3 4", "[1] 2\n2 1", "1 2 3 4")
    options = "--format {each(layout.Format.all).name}"
    reports: List<Str> = [
      "fieldbook: line 4 starts with #, so its plots were left out",
      "fieldbook: line 3 has an empty cell. Mark bare ground with a dot",
      "fieldbook: check 8 is declared but isn't on the map",
      "fieldbook: plots outside the brackets: 3, the first at row 1 column 2",
      "fieldbook: variety 2 is missing from repeat 1",
    ]

    (command, measurements, own_reports): (Str, Str?, List<Str>) = each(
      ("book", none, []),
      ("compare", yields, ["fieldbook: 4 plots have no measured check to be compared with"]),
      ("rank", yields, ["fieldbook: no checks to adjust by, so plain means are ranked"]),
    )
    result = run_on(command, slipped, measurements, :bottom_right, options)
    expect result.exit_code == 1 and result.stderr.lines() == reports + own_reports
    expect result.stdout == run_on(command, same_field, measurements, :bottom_right, options).stdout
  })
}

test "a refusal comes with no report of a slip" with scenarios {
  with_tool(() => {
    map = "checks: 8\n[1] 2\n2\t\t1\n# 3 4"
    expect run_on("book", "{map}\n]") == refused("field.map: line 5: this ] has no [ before it")
    expect run_on("compare", map, "1 2 3")
      == refused("yields: 3 measurements for 4 plots. Each plot needs one, or NA if it was lost")
  })
}

test "a map with no slips gets no report" with scenarios {
  with_tool(() => {
    map = "# Spring 2027\n#####\nchecks:\t\t8 9\n9\t[1\t2]\t\t\n\t~\t\t~\n[2\t1\t8]\n"
    expect run_on("book", map) == printed("""
      plot,row,column,repeat,variety,check,measurement
      1,1,1,,9,yes,
      2,1,2,1,1,no,
      3,1,3,1,2,no,
      4,3,3,2,8,yes,
      5,3,2,2,1,no,
      6,3,1,2,2,no,
      """)
  })
}

test "the corner is never guessed" with scenarios {
  with_tool(() => {
    result = run_command("book map")
    expect result.exit_code == 2 and result.stdout == ""
    expect result.stderr.contains("--from is needed")
  })
}

test "a map that can't be read is refused" with scenarios {
  with_tool(() => {
    expect run_command("book x --from top-left") == refused("x: no such file or folder")
    expect run_on("book", "1 2\r3") == refused(
      "field.map: line 2: this row has 1 cell, but line 1 has 2. Mark bare ground with a dot"
    )
  })
}

test "measurements are mapped back to their plots, and compared with the checks" with scenarios {
  with_tool(() => {
    expect run_on("compare", small_map, "4.5 4 NA 5", from: :bottom_left) == printed("""
      plot,row,column,repeat,variety,check,measurement,check_mean,difference,check_plots
      1,3,1,2,1,no,4.5,4.50,0.00,2 4
      2,3,3,2,90,yes,4.0,5.00,-1.00,4
      3,1,3,1,1,no,NA,4.50,NA,2 4
      4,1,1,1,90,yes,5.0,4.00,1.00,2
      """)
  })
}

test "a filled-in book is accepted only for the walk that it was made for" with scenarios {
  with_tool(() => {
    along = "--along columns"
    blank = run_on("book", small_map, from: :top_right, options: along).stdout
    filled = "\u{feff}" + blank.replace(",\n", ",7\r\n")
    expect run_on("compare", small_map, filled, :top_right, along)
      == CommandResult { stdout: run_on("compare", small_map, "7 7 7 7", :top_right, along).stdout }

    result = run_on("compare", small_map, filled, from: :top_right)
    expect result.exit_code == 2 and result.stdout == ""
    expect result.stderr.starts_with("fieldbook: yields: line 3: the walk is at row 1 column 1,")
  })
}

test "a grid shows the walk and the results in the shape of the field" with scenarios {
  with_tool(() => {
    expect run_on("book", small_map, from: :bottom_left, options: "--format grid") == printed("""
      Plot numbers (* is a check)
      row  c1   c2   c3
        1   4*   |    3
        2   -    -    -
        3   1    |    2*
      """)

    expect run_on("compare", small_map, "4.5 4 NA 5", from: :bottom_left, options: "--format grid")
      == printed("""
        Measurements (* is a check)
        row   c1   c2    c3
          1  5.0*   |    NA
          2    -    -     -
          3  4.5    |   4.0*

        Differences from the nearest checks (* is a check)
        row    c1   c2      c3
          1  1.00*   |      NA
          2     -    -       -
          3  0.00    |   -1.00*
        """)
  })
}

test "three checks are used unless another number is asked for" with scenarios {
  with_tool(() => {
    (map, yields) = ("checks: 9\n1 9 9 9 9", "5 1 2 3 4")
    expect run_on("compare", map, yields).stdout.lines()[1] == "1,1,1,,1,no,5,2.0,3.0,2 3 4"
    expect run_on("compare", map, yields, options: "--nearest 1").stdout.lines()[1]
      == "1,1,1,,1,no,5,1.0,4.0,2"
    expect run_on("compare", map, yields, options: "--nearest 0").exit_code == 2
  })
}

test "compare reports faulty repeats, and plots that have no checks" with scenarios {
  with_tool(() => {
    result = run_on("compare", "[1] 2", "5 6")
    expect result.exit_code == 1 and result.stdout.lines()[1] == "1,1,1,1,1,no,5,NA,NA,"
    expect result.stderr.lines() == [
      "fieldbook: plots outside the brackets: 1, the first at row 1 column 2",
      "fieldbook: variety 2 is missing from repeat 1",
      "fieldbook: 2 plots have no measured check to be compared with",
    ]
  })
}

test "measurements are refused if their count is wrong" with scenarios {
  with_tool(() => {
    expect run_on("compare", small_map, "1 2 3 4 5")
      == refused("yields: 5 measurements for 4 plots. Each plot needs one, or NA if it was lost")
  })
}

test "a variety on poor ground ranks ahead of one with a higher mean" with scenarios {
  with_tool(() => {
    result =
      run_on("rank", "checks: 90 91\n90 1 91 | 90 2 91\n", "4 7 8 6 8 10", options: "--nearest 2")
    expect result == printed("""
      rank,variety,check,measured,lost,mean,adjusted,vs_checks
      1,91,yes,2,0,9.0,9.0,2.0
      2,1,no,1,0,7.0,8.0,1.0
      3,2,no,1,0,8.0,7.0,0.0
      4,90,yes,2,0,5.0,5.0,-2.0
      """)
  })
}

test "the lowest can be best, with ties sharing a rank and lost varieties last" with scenarios {
  with_tool(() => {
    result = run_on(
      "rank",
      "checks: 90 91\n[90 10 9 4 3 5 91]\n[90 10 9 4 3 5 91]\n",
      "1 3 2 NA NA 6 8 8 NA NA NA 4 3 1",
      options: "--best low",
    )
    expect result == printed("""
      rank,variety,check,measured,lost,mean,adjusted,vs_checks
      1,90,yes,2,0,1.0,1.0,-3.5
      2,9,no,2,0,3.0,3.0,-1.5
      2,10,no,2,0,3.0,3.0,-1.5
      4,5,no,1,1,6.0,6.0,1.5
      5,91,yes,2,0,8.0,8.0,3.5
      NA,3,no,0,2,NA,NA,NA
      NA,4,no,0,2,NA,NA,NA
      """)
  })
}

test "each step of a ranking uses the rounded value of the one before" with scenarios {
  with_tool(() => {
    result = run_on("rank", "checks: 9\n9 1 9 2 9 3 9\n", "1 2 1 2 1 2 2", options: "--nearest 1")
    expect result == printed("""
      rank,variety,check,measured,lost,mean,adjusted,vs_checks
      1,1,no,1,0,2.0,2.3,0.9
      1,2,no,1,0,2.0,2.3,0.9
      3,3,no,1,0,2.0,1.7,0.3
      4,9,yes,4,0,1.3,1.4,0.0
      """)
  })
}

test "a filled-in book is ranked as a table" with scenarios {
  with_tool(() => {
    nursery = """
      # Spring nursery, two repeats
      checks: 90 91

      [ 90  1  2  |   3  91
         4 91  5  |  90   6 ]
      ~~~~~~~~~~~~~~~~~~~~~~~
      [  5  3 90  |   6   1
        91  2  4  |  91   . ]
      """
    filled = """
      plot,row,column,repeat,variety,check,measurement
      1,1,6,1,91,yes,4.8
      2,2,6,1,6,no,5.4
      3,4,6,2,1,no,5.3
      4,5,5,2,91,yes,4.6
      5,4,5,2,6,no,4.9
      6,2,5,1,90,yes,4.9
      7,1,5,1,3,no,4.7
      8,1,3,1,2,no,5.2
      9,2,3,1,5,no,NA
      10,4,3,2,90,yes,4.5
      11,5,3,2,4,no,4.4
      12,5,2,2,2,no,4.8
      13,4,2,2,3,no,4.7
      14,2,2,1,91,yes,4.4
      15,1,2,1,1,no,5.6
      16,1,1,1,90,yes,5.0
      17,2,1,1,4,no,4.6
      18,4,1,2,5,no,5.1
      19,5,1,2,91,yes,4.1
      """
    result =
      run_on("rank", nursery, filled, from: :top_right, options: "--along columns --format table")
    expect result == printed("""
      rank  variety  check  measured  lost  mean  adjusted  vs_checks
         1        1     no         2     0  5.45      5.43       0.72
         2        5     no         1     1  5.10      5.35       0.64
         3        6     no         2     0  5.15      5.07       0.36
         4        2     no         2     0  5.00      5.05       0.34
         5       90    yes         3     0  4.80      4.91       0.20
         6        3     no         2     0  4.70      4.77       0.06
         7        4     no         2     0  4.50      4.62      -0.09
         8       91    yes         4     0  4.48      4.51      -0.20
      """)
  })
}

test "a ranking's grid shows the grounds and the adjusted measurements" with scenarios {
  with_tool(() => {
    result = run_on(
      "rank",
      "checks: 90 91\n90 1 | 91\n91 2 | 90\n",
      "4 5 9 7 NA 8",
      options: "--nearest 1 --format grid",
    )
    expect result == printed("""
      Ground (* is a check)
      row    c1     c2   c3    c4
        1  -0.5*  -1.5    |   1.5*
        2  -1.5*  -0.5    |   0.5*

      Adjusted measurements (* is a check)
      row   c1    c2   c3    c4
        1  4.5*  6.5    |   7.5*
        2  9.5*   NA    |   6.5*
      """)
  })
}

test "a check with one measured plot is reported, and is still ranked" with scenarios {
  with_tool(() => {
    result =
      run_on("rank", "checks: 90 92\n90 1 92 2 92 3 90\n", "4 5 9 6 NA 8 6", options: "--nearest 1")
    expect result
      == warned(["check 92 has fewer than two measured plots, so it adjusts nothing"], """
        rank,variety,check,measured,lost,mean,adjusted,vs_checks
        1,92,yes,1,1,9.0,10.0,2.5
        2,3,no,1,0,8.0,7.0,-0.5
        3,1,no,1,0,5.0,6.0,-1.5
        3,2,no,1,0,6.0,6.0,-1.5
        5,90,yes,2,0,5.0,5.0,-2.5
        """)
  })
}

test "with no checks, plain means are ranked and that's reported" with scenarios {
  with_tool(() => {
    result = run_on("rank", "[1 2 3]\n[2 2 1]\n", "4.1 5.0 4.4 4.6 5.1 5.1")
    warnings = [
      "variety 2 is in repeat 2 more than once: row 2 column 1, row 2 column 2",
      "variety 3 is missing from repeat 2",
      "no checks to adjust by, so plain means are ranked",
    ]
    expect result == warned(warnings, """
      rank,variety,check,measured,lost,mean,adjusted,vs_checks
      1,2,no,3,0,5.07,5.07,NA
      2,3,no,1,0,4.40,4.40,NA
      3,1,no,2,0,4.35,4.35,NA
      """)
  })
}

test "rank reports the map, then its unused checks in rising order, in every format"
    with scenarios {
  with_tool(() => {
    map = "checks: 10 9 8\n[10 1 9] [9 1 1]"
    result =
      run_on("rank", map, "4 5 NA NA 6 7", options: "--format {each(layout.Format.all).name}")
    expect result.exit_code == 1 and result.stdout != ""
    expect result.stderr.lines() == [
      "fieldbook: check 8 is declared but isn't on the map",
      "fieldbook: variety 1 is in repeat 2 more than once: row 1 column 5, row 1 column 6",
      "fieldbook: check 9 has fewer than two measured plots, so it adjusts nothing",
      "fieldbook: check 10 has fewer than two measured plots, so it adjusts nothing",
      "fieldbook: no checks to adjust by, so plain means are ranked",
    ]
  })
}

fn too_few_checks(count: Int) -> Text {
  "only {count} check plots to adjust by, so new varieties are ranked on plain means. "
    + "Try a smaller --nearest"
}

test "rank reports having no more check plots than --nearest, and compare doesn't" with scenarios {
  with_tool(() => {
    (map, yields) = ("checks: 9\n9 1 . . . 2 9\n", "8 8 5 4")
    expect run_on("rank", map, yields, options: "--nearest {each(2, 3)}")
      == warned([too_few_checks(2)], """
        rank,variety,check,measured,lost,mean,adjusted,vs_checks
        1,1,no,1,0,8.0,8.0,2.0
        2,9,yes,2,0,6.0,6.0,0.0
        3,2,no,1,0,5.0,5.0,-1.0
        """)

    nearer = run_on("rank", map, yields, options: "--nearest 1")
    expect nearer.exit_code == 0 and nearer.stdout.lines()[1] == "1,2,no,1,0,5.0,7.0,1.0"
    expect run_on("compare", map, yields).exit_code == 0
  })
}

test "a lost check plot isn't one to adjust by" with scenarios {
  with_tool(() => {
    result = run_on("rank", "checks: 9\n9 1 9 . 9 2 9\n", "8\n8\n6\nNA\n5\n4\n\n\n")
    expect result == warned([too_few_checks(3)], """
      rank,variety,check,measured,lost,mean,adjusted,vs_checks
      1,1,no,1,0,8.0,8.0,2.0
      2,9,yes,3,1,6.0,6.0,0.0
      3,2,no,1,0,5.0,5.0,-1.0
      """)
  })
}

test "having few check plots is reported last, and a lone check plot isn't counted" with scenarios {
  with_tool(() => {
    options = "--nearest 2 --format {each(layout.Format.all).name}"
    result = run_on("rank", "checks: 7 8 9\n9 1 8 9", "4 5 6 7", :top_left, options)
    expect result.exit_code == 1 and result.stdout != ""
    expect result.stderr.lines() == [
      "fieldbook: check 7 is declared but isn't on the map",
      "fieldbook: check 8 has fewer than two measured plots, so it adjusts nothing",
      "fieldbook: {too_few_checks(2)}",
    ]
  })
}

test "a field that was wholly lost is still listed" with scenarios {
  with_tool(() => {
    warning = "no checks to adjust by, so plain means are ranked"
    expect run_on("rank", "2 1", "NA NA", options: each("", "--format csv"))
      == warned([warning], """
        rank,variety,check,measured,lost,mean,adjusted,vs_checks
        NA,1,no,0,1,NA,NA,NA
        NA,2,no,0,1,NA,NA,NA
        """)
  })
}

test "rank refuses what compare does" with scenarios {
  with_tool(() => {
    expect run_on("rank", "checks: 9\n9 1 | 2 9\n", "4 5 6 7 8")
      == refused("yields: 5 measurements for 4 plots. Each plot needs one, or NA if it was lost")

    write_file("typo", "1 2 x 4")
    other_book = run_on("book", small_map, from: :top_right).stdout
    write_file("unwalked", other_book.replace(",\n", ",7\n"))
    arguments = each("map typo", "map unwalked", "map missing", "typo yields", "missing yields")
    result = run_command("rank {arguments} --from top-left")
    expect result.exit_code == 2 and result == run_command("compare {arguments} --from top-left")
  })
}

test "rank needs a corner, and refuses options that make no sense" with scenarios {
  with_tool(() => {
    write_file("yields", "1 2 3 4")
    options = each("--best low", "--from top-left --best 1", "--from top-left --nearest 0")
    result = run_command("rank map yields {options}")
    expect result.exit_code == 2 and result.stdout == ""
  })
}

const six_plots = "checks: 90\n90 1 | 2\n 3 4 | 90\n"

test "a logger's sheet is compared in walking order" with scenarios {
  with_tool(() => {
    sheet = "plot,measurement\n3,6\n4,7\n5,NA\n2,5\n1,4\n6,3\n"
    expect run_on("compare", six_plots, sheet, options: "--nearest 1") == printed("""
      plot,row,column,repeat,variety,check,measurement,check_mean,difference,check_plots
      1,1,1,,90,yes,4,7.0,-3.0,4
      2,1,2,,1,no,5,4.0,1.0,1
      3,1,4,,2,no,6,7.0,-1.0,4
      4,2,4,,90,yes,7,4.0,3.0,1
      5,2,2,,4,no,NA,4.0,NA,1
      6,2,1,,3,no,3,4.0,-1.0,1
      """)
  })
}

test "a sorted book is ranked, but only for the walk that it was made for" with scenarios {
  with_tool(() => {
    map = "checks: 90 91\n[ 90 1 2 91 ]\n~~~~~~~~~~~~~\n[ 2 91 90 1 ]\n"
    sorted = """
      plot,row,column,repeat,variety,check,measurement
      1,3,4,2,1,no,5.5
      6,1,2,1,1,no,NA
      3,1,3,1,2,no,5.1
      8,3,1,2,2,no,5.0
      4,3,3,2,90,yes,6.0
      7,1,1,1,90,yes,5.3
      2,1,4,1,91,yes,4.4
      5,3,2,2,91,yes,4.8
      """
    expect run_on("rank", map, sorted, from: :bottom_right, options: "--along columns")
      == printed("""
        rank,variety,check,measured,lost,mean,adjusted,vs_checks
        1,90,yes,2,0,5.65,5.65,0.52
        2,1,no,1,1,5.50,5.38,0.25
        3,2,no,2,0,5.05,5.05,-0.08
        4,91,yes,2,0,4.60,4.60,-0.53
        """)

    result = run_on("rank", map, sorted)
    expect result.exit_code == 2 and result.stdout == ""
    expect result.stderr.starts_with("fieldbook: yields: line 2: the walk is at row 1 column 1,")
  })
}

test "a sheet's plot numbers are those of the walk that was asked for" with scenarios {
  with_tool(() => {
    sheet = """
      Measurement;time;Plot
      4.5;09:10;006
       5.5 ;09:12; 5
      ;;
      6.5;09:15;04
      "7.5";09:20;3
      3.5;09:24;1
      2.5;09:30;2
      """
    options = "--nearest 1 --format grid"
    expect run_on("compare", six_plots, sheet, :bottom_left, options) == printed("""
      Measurements (* is a check)
      row   c1    c2   c3    c4
        1  4.5*  5.5    |   6.5
        2  3.5   2.5    |   7.5*

      Differences from the nearest checks (* is a check)
      row     c1      c2   c3      c4
        1  -3.00*   1.00    |   -1.00
        2  -1.00   -2.00    |    3.00*
      """)
  })
}

test "a sheet is refused unless it has each plot once, with a measurement" with scenarios {
  with_tool(() => {
    expect run_on("rank", six_plots, "plot,measurement\n1,4\n2,5\n3,6\n4,7\n02,5\n6,3\n")
      == refused("yields: line 6: plot 2 is listed twice")
    expect run_on("compare", six_plots, "plot,measurement\n1,4\n2,5\n17,6\n4,7\n5,2\n6,3\n")
      == refused(`yields: line 4: "17" isn't a plot in the walk`)
    expect run_on("compare", six_plots, "plot,measurement\n6,3\n1,4\n2,5\n4,7\n5,2\n")
      == refused("yields: 5 measurements for 6 plots. Each plot needs one, or NA if it was lost")
    expect run_on("rank", six_plots, "plot,measurement\n6,3\n1,4\n2,5\n4,7\n3,\n5,2\n")
      == refused("yields: line 6: the measurement is empty. Write NA if the plot was lost")
  })
}

test "a book with no plot numbers is read in walking order" with scenarios {
  with_tool(() => {
    book = """
      row,column,variety,measurement
      1,1,90,4
      1,2,1,5
      1,4,2,6
      2,4,90,7
      2,2,4,NA
      2,1,3,3
      """
    expect run_on("rank", six_plots, book, options: "--nearest 1") == printed("""
      rank,variety,check,measured,lost,mean,adjusted,vs_checks
      1,1,no,1,0,5.0,6.5,1.0
      2,90,yes,2,0,5.5,5.5,0.0
      3,2,no,1,0,6.0,4.5,-1.0
      3,3,no,1,0,3.0,4.5,-1.0
      NA,4,no,0,1,NA,NA,NA
      """)
  })
}

const four_plots = "checks: 9\n9 1 2 9\n"

test "a blank line in a pasted column is refused, though the count is right" with scenarios {
  with_tool(() => {
    expect run_on("compare", four_plots, "4\n\n2\n4\n3.3\n")
      == refused("yields: line 2: the measurement is empty. Write NA if the plot was lost")
  })
}

test "blank lines are skipped in a list with several values on a line" with scenarios {
  with_tool(() => {
    map = "checks: 9\n9 1 | 2\n3 4 | 9\n"
    expect run_on("compare", map, "\n4 5 6\n\n7 NA\n3\n", options: "--nearest 1") == printed("""
      plot,row,column,repeat,variety,check,measurement,check_mean,difference,check_plots
      1,1,1,,9,yes,4,7.0,-3.0,4
      2,1,2,,1,no,5,4.0,1.0,1
      3,1,4,,2,no,6,7.0,-1.0,4
      4,2,4,,9,yes,7,4.0,3.0,1
      5,2,2,,4,no,NA,4.0,NA,1
      6,2,1,,3,no,3,4.0,-1.0,1
      """)
  })
}

test "a variety that was saved as 9.0 still shows a wrong corner" with scenarios {
  with_tool(() => {
    yields = "plot,variety,measurement\n1,9.0,4\n2,1.0,8\n3,2.0,2\n4,9.0,4\n"
    expect run_on("rank", four_plots, yields, from: :top_right) == refused(
      "yields: line 3: the walk is at row 1 column 3, variety 2, but the book has variety 1.0. "
        + "Check its order, the map, --from and --along"
    )
  })
}

const four_plots_compared = """
  plot,row,column,repeat,variety,check,measurement,check_mean,difference,check_plots
  1,1,1,,9,yes,4,6.0,-2.0,4
  2,1,2,,1,no,8,5.0,3.0,1 4
  3,1,3,,2,no,2,5.0,-3.0,1 4
  4,1,4,,9,yes,6,4.0,2.0,1
  """

test "a book that was saved with points and zeros is accepted from its own corner" with scenarios {
  with_tool(() => {
    book = """
      row,column,variety,measurement
      1.0,1.0,9.0,4
      1.0,2.0,1.00,8
      1.0,3.0,02.0,2
      1.0,4.0,9.0,6
      """
    expect run_on("compare", four_plots, book) == printed(four_plots_compared)
    expect run_on("compare", four_plots, book, from: :top_right).exit_code == 2
  })
}

test "a no-break space after a heading doesn't hide a wrong corner" with scenarios {
  with_tool(() => {
    sheet = "plot,variety\u{a0},measurement\n1,9,4\n2,1,8\n3,2,2\n4,9,4\n"
    expect run_on("compare", four_plots, sheet, from: :top_right) == refused(
      "yields: line 3: the walk is at row 1 column 3, variety 2, but the book has variety 1. "
        + "Check its order, the map, --from and --along"
    )
  })
}

test "a whole book with plot numbers may have names and blanks" with scenarios {
  with_tool(() => {
    book = """
      plot\u{a0},row,column,variety,\u{a0}measurement
      4,1,4,Chinook,6
      1,1,1,Chinook,4
      2,,2,1,8
      3,1,3,,2
      """
    expect run_on("compare", four_plots, book) == printed(four_plots_compared)
  })
}

test "a book that names its varieties still shows a wrong corner" with scenarios {
  with_tool(() => {
    book = """
      plot,row,column,variety,measurement
      1,1,1,Chinook,4
      2,1,2,Avalon,8
      3,1,3,Brock,2
      4,1,4,Chinook,6
      """
    expect run_on("compare", four_plots, book) == printed(four_plots_compared)
    expect run_on("compare", four_plots, book, from: :top_right) == refused(
      "yields: line 2: the walk is at row 1 column 4, variety 9, but the book has row 1 column 1, "
        + "variety Chinook. Check its order, the map, --from and --along"
    )
  })
}

test "repeats that lie side by side are walked and checked" with scenarios {
  with_tool(() => {
    map = "checks: 9\n[A: 1 2] | [B: 9 1]\n[A: 9 3] | [B: 2 2]\n"
    warnings = [
      "variety 2 is in repeat B more than once: row 2 column 4, row 2 column 5",
      "variety 3 is missing from repeat B",
    ]
    result = run_on("book", map, from: :bottom_right, options: "--along columns --format table")
    expect result == warned(warnings, """
      plot  row  column  repeat  variety  check  measurement
         1    2       5       B        2     no
         2    1       5       B        1     no
         3    1       4       B        9    yes
         4    2       4       B        2     no
         5    2       2       A        3     no
         6    1       2       A        2     no
         7    1       1       A        1     no
         8    2       1       A        9    yes
      """)
  })
}

test "a book's grid keeps the paths and the bare ground" with scenarios {
  with_tool(() => {
    map = "checks: 90\n . 1 | 90\n~~~~~~~~~\n90 2 |  3\n 4 . |  5\n"
    expect run_on("book", map, from: :top_right, options: "--format grid") == printed("""
      Plot numbers (* is a check)
      row  c1   c2   c3   c4
        1   .    2    |    1*
        2   ~    ~    ~    ~
        3   3*   4    |    5
        4   7    .    |    6
      """)
  })
}

test "a short row is refused, even below a path" with scenarios {
  with_tool(() => {
    expect run_on("book", "checks: 9\n9 1 | 2\n-------\n3 4 9\n") == refused(
      "field.map: line 4: this row has 3 cells, but line 2 has 4. Mark bare ground with a dot"
    )
  })
}

test "a table shows measurements alike, however they were written" with scenarios {
  with_tool(() => {
    (map, yields) = ("checks: 8 9\n8 1 9\n2 3 4\n9 5 8\n", "1e1 12 11\nna 9 -2\n010 1.5e1 10.00\n")
    expect run_on("compare", map, yields, options: "--format table") == printed("""
      plot  row  column  repeat  variety  check  measurement  check_mean  difference  check_plots
         1    1       1                8    yes           10        10.3        -0.3        3 7 9
         2    1       2                1     no           12        10.3         1.7      1 3 7 9
         3    1       3                9    yes           11        10.0         1.0        1 7 9
         4    2       3                4     no           NA        10.3          NA      1 3 7 9
         5    2       2                3     no            9        10.3        -1.3      1 3 7 9
         6    2       1                2     no           -2        10.3       -12.3      1 3 7 9
         7    3       1                9    yes           10        10.3        -0.3        1 3 9
         8    3       2                5     no           15        10.3         4.7      1 3 7 9
         9    3       3                8    yes           10        10.3        -0.3        1 3 7
      """)
  })
}

test "a lone measured check is reported as having no check to be compared with" with scenarios {
  with_tool(() => {
    warning = "1 plot has no measured check to be compared with"
    expect run_on("compare", four_plots, "4.5 5 NA NA\n") == warned([warning], """
      plot,row,column,repeat,variety,check,measurement,check_mean,difference,check_plots
      1,1,1,,9,yes,4.5,NA,NA,
      2,1,2,,1,no,5.0,4.50,0.50,1
      3,1,3,,2,no,NA,4.50,NA,1
      4,1,4,,9,yes,NA,4.50,NA,1
      """)
  })
}

test "a book with no plot numbers may have signs on its rows and columns" with scenarios {
  with_tool(() => {
    book = "Variety;Row;Column;Measurement\n9;+1;+4;6\n2;1;+3;2\n1;1;2;8\n9;1;1;4\n"
    expect run_on("compare", four_plots, book, from: :top_right) == printed("""
      plot,row,column,repeat,variety,check,measurement,check_mean,difference,check_plots
      1,1,4,,9,yes,6,4.0,2.0,4
      2,1,3,,2,no,2,5.0,-3.0,1 4
      3,1,2,,1,no,8,5.0,3.0,1 4
      4,1,1,,9,yes,4,6.0,-2.0,1
      """)
  })
}

test "a book with no plot numbers can't name a variety" with scenarios {
  with_tool(() => {
    book = "row,column,variety,measurement\n1,1,9,4\n1,2,Avalon,8\n1,3,2,2\n1,4,9,6\n"
    expect run_on("compare", four_plots, book) == refused(
      "yields: line 3: the walk is at row 1 column 2, variety 1, but the book has row 1 column 2, "
        + "variety Avalon. Check its order, the map, --from and --along"
    )
  })
}

test "signs and fractions go unchecked in a sheet with plot numbers" with scenarios {
  with_tool(() => {
    sheet = "plot,row,column,variety,measurement\n3,-1,3,2.5,2\n1,+2,1,9,4\n4,1,4,9,6\n2,1,2,1,8\n"
    expect run_on("rank", four_plots, sheet, options: "--nearest 1 --best low") == printed("""
      rank,variety,check,measured,lost,mean,adjusted,vs_checks
      1,2,no,1,0,2.0,1.0,-4.0
      2,9,yes,2,0,5.0,5.0,0.0
      3,1,no,1,0,8.0,9.0,4.0
      """)
  })
}

test "a reader that goes away ends the tool with 141" with scenarios {
  with_tool(() => {
    process = start_command("book map --from top-left")
    process.close_output()
    expect process.wait_for_exit(1m) == 141
  })
}

type FewChecks = Int where 1 <= it <= 5

test "compare matches a slow model" (grid: List<[Sown?; 4]>, route: walk.Route, wanted: FewChecks)
    with scenarios {
  varieties = grid.map(row => varieties_of(row))
  var map = "checks: 0\n"
  for row in varieties {
    for cell in row { map += cell.map(variety => "{variety} ") else ". " }
    map += "\n"
  }

  walked = walk_on_foot(varieties, route.start, route.along).map(plot => {
    sown = grid[plot.at.row - 1][plot.at.column - 1] else panic("only plots are walked")
    (plot.at.row, plot.at.column, sown)
  })

  var values = List<Text>(), expected = List<Text>()
  for index, (row, column, sown) in walked {
    value = sown.value.map(value => "{value}") else "NA"
    variety = if sown.is_check { "0,yes" } else { "1,no" }
    comparison = expected_comparison(walked, index, wanted)
    values.push(value)
    expected.push("{index + 1},{row},{column},,{variety},{value},{comparison}")
  }

  with_tool(() => {
    options = "--along {route.along.name} --nearest {wanted}"
    result = run_on("compare", map, values.join("\n"), route.start, options)
    if walked.is_empty() {
      expect result == refused("field.map: the map has no plots")
    } else {
      expect result.stdout.lines()[1..].join("\n") == expected.join("\n")
    }
  })
}

test "a book is written, filled in and mapped back, with its slips and faults reported" (
  sketch: Sketch,
  route: walk.Route,
) with scenarios {
  if not sketch.has_plot() { return }
  drawn = sketch.draw()
  walked = expected_walk(drawn.field, route)
  reports = expected_reports(drawn, walked)

  // Each measurement spells out where it was taken.
  headings = "plot,row,column,repeat,variety,check,measurement"
  var blank = "{headings}\n", filled = "{headings}\n", list = ""
  var logged = List<Text>()
  for index, plot in walked {
    check = if drawn.field.checks.has(plot.variety) { "yes" } else { "no" }
    place = "{plot.at.row},{plot.at.column}"
    cells = "{index + 1},{place},{plot.repeat else ""},{plot.variety},{check}"
    value = 10 * plot.at.row + plot.at.column
    blank += "{cells},\n"
    filled += "{cells},{value}\n"
    list += "{value} "
    logged.push("{value},{index + 1}")
  }

  with_tool(() => {
    along = "--along {route.along.name}"
    expect run_on("book", drawn.text, none, route.start, along) == CommandResult {
      exit_code: if reports == "" { 0 } else { 1 },
      stdout: blank,
      stderr: reports,
    }

    result = run_on("compare", drawn.text, filled, route.start, along)
    expect result.stdout.lines().map(line => line.split(',').list()[..7].join(",") + "\n").join("")
      == filled
    expect result.stderr.starts_with(reports)
    expect result.stderr[reports.size..].lines().all(line => line.contains("no measured check"))
    expect run_on("compare", drawn.text, list, route.start, along) == result
    sheet = "measurement,plot\n" + logged.sorted().join("\n")  // In reading order.
    expect run_on("compare", drawn.text, sheet, route.start, along) == result

    // A grid has a title and headings above its rows, and each row starts with its number.
    numbers = run_on("book", drawn.text, none, route.start, "{along} --format grid").stdout
    values = run_on("compare", drawn.text, list, route.start, "{along} --format grid").stdout
    for index, plot in walked {
      (row, column) = (plot.at.row, plot.at.column)
      star = if drawn.field.checks.has(plot.variety) { "*" } else { "" }
      expect numbers.lines()[row + 1].words().list()[column] == "{index + 1}{star}"
      expect values.lines()[row + 1].words().list()[column] == "{10 * row + column}{star}"
    }
  })
}

test "rank matches a slow model" (
  sketch: Sketch,
  more_checks: [FewVarieties?; 2],
  harvest: Harvest,
  route: walk.Route,
  wanted: FewChecks,
  best: ranking.Best,
) with scenarios {
  if not sketch.has_plot() { return }
  var drawn = sketch.draw()
  for check in more_checks.filter_map(check => check) {
    drawn.text += "\nchecks: {check}"
    drawn.field.checks.add(check)
  }

  walked = expected_walk(drawn.field, route)
  trial = trial_of(walked, drawn.field.checks, harvest, wanted)
  reports = expected_reports(drawn, walked) + trial.reports()
  with_tool(() => {
    yields = trial.measurements()
    options = "--along {route.along.name} --nearest {wanted} --best {best.name}"
    expect run_on("rank", drawn.text, yields, route.start, options) == CommandResult {
      exit_code: if reports == "" { 0 } else { 1 },
      stdout: trial.ranking(best is :low),
      stderr: reports,
    }

    // Each drawing has a title and headings above its rows, and each row starts with its number.
    grids = run_on("rank", drawn.text, yields, route.start, "{options} --format grid").stdout
    (grounds, some(adjusted)) = grids.cut_text("\n\n") else panic("there are two drawings")
    for harvested in trial.plots {
      plot = harvested.plot
      star = if trial.checks.has(plot.variety) { "*" } else { "" }
      expect grounds.lines()[plot.at.row + 1].words().list()[plot.at.column]
        == trial.shown(trial.ground(plot)) + star
      expect adjusted.lines()[plot.at.row + 1].words().list()[plot.at.column]
        == trial.shown(trial.adjusted(harvested)) + star
    }
  })
}

// The variety and `adjusted` on each line of a ranking, apart from check 0's.
fn others_adjusted(ranked: Str) -> List<Text> {
  rows = ranked.lines()[1..].map(line => line.split(',').list())
  rows.filter(cells => cells[1] != "0").map(cells => "{cells[1]} {cells[6]}")
}

test "making a check better or worse moves no other variety" (
  sketch: Sketch,
  harvest: Harvest,
  wanted: FewChecks,
  added: i16,
) with scenarios {
  if not sketch.has_plot() { return }
  drawn = sketch.draw()
  walked = expected_walk(drawn.field, walk.Route { start: :top_left, along: :rows })
  trial = trial_of(walked, drawn.field.checks, harvest, wanted)
  var shifted = copy trial
  for edit harvested in shifted.plots {
    if harvested.plot.variety == 0 and harvested.value is some(value) {
      harvested.value = value + Int(added) * Int(10).pow(trial.places)
    }
  }

  with_tool(() => {
    map = drawn.text + "\nchecks: 0 1"
    before = run_on("rank", map, trial.measurements(), options: "--nearest {wanted}")
    after = run_on("rank", map, shifted.measurements(), options: "--nearest {wanted}")
    expect others_adjusted(after.stdout) == others_adjusted(before.stdout)
  })
}

// A spreadsheet's row of three filled cells and an empty one. Each row has as many, so it's
// accepted.
data PastedRow { filled: [u8?; 3], empty_at: CellIndex, blank: Blank, is_padded: Bool }
type CellIndex = Int where 0 <= it <= 3

table Blank      | text: Str {
  nothing        | ""
  spaces         | "  "
  no_break_space | "\u{a0}"
}

test "a pasted map is reported at the first row that slid, or else no plot has moved" (
  rows: List<PastedRow>,
) with scenarios {
  var map = "", sown = List<[u8?; 4]>(), first_slid: Int? = none
  for index, row in rows {
    var cells: List<Text> = row.filled.map(cell => cell.map(variety => "{variety}") else ".")
    cells.insert(row.empty_at, row.blank.text)
    map += cells.join(if row.is_padded { " \t " } else { "\t" }) + "\n"

    sown.push([none; 4])
    for column, cell in cells {
      sown[index][column] = cell.to_int().map(number => u8(number))
    }

    has_slid = row.empty_at < 3 and row.filled.any(cell => cell is not none)
    if has_slid and first_slid is none { first_slid = index + 1 }
  }

  var book = "plot,row,column,repeat,variety,check,measurement"
  walked = walk_on_foot(sown, :top_left, :rows)
  if walked.is_empty() { return }
  for index, plot in walked {
    book += "\n{index + 1},{plot.at.row},{plot.at.column},,{plot.variety},no,"
  }

  with_tool(() => {
    result = run_on("book", map)
    if first_slid is some(line) {
      expect result.exit_code == 1
      expect result.stderr
        == "fieldbook: line {line} has an empty cell. Mark bare ground with a dot\n"
    } else {
      expect result == printed(book)
    }
  })
}

// Changes one byte, or cuts the text off there.
fn damaged(text: Str, position: u16, new_byte: u8?) -> List<u8> {
  var bytes = copy text.bytes
  index = Int(position) % bytes.size
  if new_byte is some(byte) { bytes[index] = byte } else { bytes.truncate(index) }
  bytes
}

test "damaged input is used or refused, and never crashes" (
  position: u16,
  new_byte: u8?,
  is_map_damaged: Bool,
  is_numbered: Bool,
  format: layout.Format,
) with scenarios {
  map = "# a\nchecks: 9\n[A: 9 1] | [B: 9]\n~~\n. . | [B: 1]\n"
  book = if is_numbered {
    "plot,variety,measurement\n4,1,\"3\"\n1,9,1.5\n3,9,-2\n2,1,NA\n"
  } else {
    "row,column,variety,measurement\n1,1,9,1.5\n1,2,1,NA\n1,4,9,-2\n3,4,1,\"3\"\n"
  }

  with_tool(() => {
    write_file("map", map)
    write_file("book", book)
    if is_map_damaged {
      write_file("map", damaged(map, position, new_byte))
    } else {
      write_file("book", damaged(book, position, new_byte))
    }

    for command in ["compare", "rank"] {
      result = run_command("{command} map book --from top-left --format {format.name}")
      expect 0 <= result.exit_code <= 2
      expect result.stdout.is_empty() == (result.exit_code == 2)
      expect result.stderr.is_empty() == (result.exit_code == 0)
    }
  })
}
