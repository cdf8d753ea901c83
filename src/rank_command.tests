// Tests of `rank`, through the real main.
import server/scenarios { CommandResult, run_command, write_file }
import ./by_hand { Harvest, trial_of }
import ./layout
import ./main { FewChecks, four_plots, printed, refused, run_on, six_plots, warned, with_tool }
import ./on_foot { expected_walk }
import ./proofread { expected_reports }
import ./ranking
import ./sketches { FewVarieties, Sketch }
import ./walk

// The ranking and its formats.

test "a variety on poor ground ranks ahead of one with a higher mean" with scenarios {
  with_tool(() => {
    result =
      run_on("rank", "checks: 90 91\n90 1 91 | 90 2 91\n", "4 7 8 6 8 10", options: "--nearest 2")
    expect result == printed("""
      rank,variety,check,measured,lost,mean,adjusted,vs_checks
      1,91,yes,2,0,9.0,9.0,2.0
      2,1,no,1,0,7.0,8.0,1.0
      3,2,no,1,0,8.0,7.0,0.0
      4,90,yes,2,0,5.0,5.0,-2.0
      """)
  })
}

test "the lowest can be best, with ties sharing a rank and lost varieties last" with scenarios {
  with_tool(() => {
    result = run_on(
      "rank",
      "checks: 90 91\n[90 10 9 4 3 5 91]\n[90 10 9 4 3 5 91]\n",
      "1 3 2 NA NA 6 8 8 NA NA NA 4 3 1",
      options: "--best low",
    )
    expect result == printed("""
      rank,variety,check,measured,lost,mean,adjusted,vs_checks
      1,90,yes,2,0,1.0,1.0,-3.5
      2,9,no,2,0,3.0,3.0,-1.5
      2,10,no,2,0,3.0,3.0,-1.5
      4,5,no,1,1,6.0,6.0,1.5
      5,91,yes,2,0,8.0,8.0,3.5
      NA,3,no,0,2,NA,NA,NA
      NA,4,no,0,2,NA,NA,NA
      """)
  })
}

test "each step of a ranking uses the rounded value of the one before" with scenarios {
  with_tool(() => {
    result = run_on("rank", "checks: 9\n9 1 9 2 9 3 9\n", "1 2 1 2 1 2 2", options: "--nearest 1")
    expect result == printed("""
      rank,variety,check,measured,lost,mean,adjusted,vs_checks
      1,1,no,1,0,2.0,2.3,0.9
      1,2,no,1,0,2.0,2.3,0.9
      3,3,no,1,0,2.0,1.7,0.3
      4,9,yes,4,0,1.3,1.4,0.0
      """)
  })
}

test "a filled-in book is ranked as a table" with scenarios {
  with_tool(() => {
    nursery = """
      # Spring nursery, two repeats
      checks: 90 91

      [ 90  1  2  |   3  91
         4 91  5  |  90   6 ]
      ~~~~~~~~~~~~~~~~~~~~~~~
      [  5  3 90  |   6   1
        91  2  4  |  91   . ]
      """
    filled = """
      plot,row,column,repeat,variety,check,measurement
      1,1,6,1,91,yes,4.8
      2,2,6,1,6,no,5.4
      3,4,6,2,1,no,5.3
      4,5,5,2,91,yes,4.6
      5,4,5,2,6,no,4.9
      6,2,5,1,90,yes,4.9
      7,1,5,1,3,no,4.7
      8,1,3,1,2,no,5.2
      9,2,3,1,5,no,NA
      10,4,3,2,90,yes,4.5
      11,5,3,2,4,no,4.4
      12,5,2,2,2,no,4.8
      13,4,2,2,3,no,4.7
      14,2,2,1,91,yes,4.4
      15,1,2,1,1,no,5.6
      16,1,1,1,90,yes,5.0
      17,2,1,1,4,no,4.6
      18,4,1,2,5,no,5.1
      19,5,1,2,91,yes,4.1
      """
    result =
      run_on("rank", nursery, filled, from: :top_right, options: "--along columns --format table")
    expect result == printed("""
      rank  variety  check  measured  lost  mean  adjusted  vs_checks
         1        1     no         2     0  5.45      5.43       0.72
         2        5     no         1     1  5.10      5.35       0.64
         3        6     no         2     0  5.15      5.07       0.36
         4        2     no         2     0  5.00      5.05       0.34
         5       90    yes         3     0  4.80      4.91       0.20
         6        3     no         2     0  4.70      4.77       0.06
         7        4     no         2     0  4.50      4.62      -0.09
         8       91    yes         4     0  4.48      4.51      -0.20
      """)
  })
}

test "a ranking's grid shows the grounds and the adjusted measurements" with scenarios {
  with_tool(() => {
    result = run_on(
      "rank",
      "checks: 90 91\n90 1 | 91\n91 2 | 90\n",
      "4 5 9 7 NA 8",
      options: "--nearest 1 --format grid",
    )
    expect result == printed("""
      Ground (* is a check)
      row    c1     c2   c3    c4
        1  -0.5*  -1.5    |   1.5*
        2  -1.5*  -0.5    |   0.5*

      Adjusted measurements (* is a check)
      row   c1    c2   c3    c4
        1  4.5*  6.5    |   7.5*
        2  9.5*   NA    |   6.5*
      """)
  })
}

test "rank matches a slow model" (
  sketch: Sketch,
  more_checks: [FewVarieties?; 2],
  harvest: Harvest,
  route: walk.Route,
  wanted: FewChecks,
  best: ranking.Best,
) with scenarios {
  if not sketch.has_plot() { return }
  var drawn = sketch.draw()
  for check in more_checks.filter_map(check => check) {
    drawn.text += "\nchecks: {check}"
    drawn.field.checks.add(check)
  }

  walked = expected_walk(drawn.field, route)
  trial = trial_of(walked, drawn.field.checks, harvest, wanted)
  reports = expected_reports(drawn, walked) + trial.reports()
  with_tool(() => {
    yields = trial.measurements()
    options = "--along {route.along.name} --nearest {wanted} --best {best.name}"
    expect run_on("rank", drawn.text, yields, route.start, options) == CommandResult {
      exit_code: if reports == "" { 0 } else { 1 },
      stdout: trial.ranking(best is :low),
      stderr: reports,
    }

    // Each drawing has a title and headings above its rows, and each row starts with its number.
    grids = run_on("rank", drawn.text, yields, route.start, "{options} --format grid").stdout
    (grounds, some(adjusted)) = grids.cut_text("\n\n") else panic("there are two drawings")
    for harvested in trial.plots {
      plot = harvested.plot
      star = if trial.checks.has(plot.variety) { "*" } else { "" }
      expect grounds.lines()[plot.at.row + 1].words().list()[plot.at.column]
        == trial.shown(trial.ground(plot)) + star
      expect adjusted.lines()[plot.at.row + 1].words().list()[plot.at.column]
        == trial.shown(trial.adjusted(harvested)) + star
    }
  })
}

// The variety and `adjusted` on each line of a ranking, apart from check 0's.
fn others_adjusted(ranked: Str) -> List<Text> {
  rows = ranked.lines()[1..].map(line => line.split(',').list())
  rows.filter(cells => cells[1] != "0").map(cells => "{cells[1]} {cells[6]}")
}

test "making a check better or worse moves no other variety" (
  sketch: Sketch,
  harvest: Harvest,
  wanted: FewChecks,
  added: i16,
) with scenarios {
  if not sketch.has_plot() { return }
  drawn = sketch.draw()
  walked = expected_walk(drawn.field, walk.Route { start: :top_left, along: :rows })
  trial = trial_of(walked, drawn.field.checks, harvest, wanted)
  var shifted = copy trial
  for edit harvested in shifted.plots {
    if harvested.plot.variety == 0 and harvested.value is some(value) {
      harvested.value = value + Int(added) * Int(10).pow(trial.places)
    }
  }

  with_tool(() => {
    map = drawn.text + "\nchecks: 0 1"
    before = run_on("rank", map, trial.measurements(), options: "--nearest {wanted}")
    after = run_on("rank", map, shifted.measurements(), options: "--nearest {wanted}")
    expect others_adjusted(after.stdout) == others_adjusted(before.stdout)
  })
}

// What's reported.

test "a check with one measured plot is reported, and is still ranked" with scenarios {
  with_tool(() => {
    result =
      run_on("rank", "checks: 90 92\n90 1 92 2 92 3 90\n", "4 5 9 6 NA 8 6", options: "--nearest 1")
    expect result
      == warned(["check 92 has fewer than two measured plots, so it adjusts nothing"], """
        rank,variety,check,measured,lost,mean,adjusted,vs_checks
        1,92,yes,1,1,9.0,10.0,2.5
        2,3,no,1,0,8.0,7.0,-0.5
        3,1,no,1,0,5.0,6.0,-1.5
        3,2,no,1,0,6.0,6.0,-1.5
        5,90,yes,2,0,5.0,5.0,-2.5
        """)
  })
}

test "with no checks, plain means are ranked and that's reported" with scenarios {
  with_tool(() => {
    result = run_on("rank", "[1 2 3]\n[2 2 1]\n", "4.1 5.0 4.4 4.6 5.1 5.1")
    warnings = [
      "variety 2 is in repeat 2 more than once: row 2 column 1, row 2 column 2",
      "variety 3 is missing from repeat 2",
      "no checks to adjust by, so plain means are ranked",
    ]
    expect result == warned(warnings, """
      rank,variety,check,measured,lost,mean,adjusted,vs_checks
      1,2,no,3,0,5.07,5.07,NA
      2,3,no,1,0,4.40,4.40,NA
      3,1,no,2,0,4.35,4.35,NA
      """)
  })
}

test "a field that was wholly lost is still listed" with scenarios {
  with_tool(() => {
    warning = "no checks to adjust by, so plain means are ranked"
    expect run_on("rank", "2 1", "NA NA", options: each("", "--format csv"))
      == warned([warning], """
        rank,variety,check,measured,lost,mean,adjusted,vs_checks
        NA,1,no,0,1,NA,NA,NA
        NA,2,no,0,1,NA,NA,NA
        """)
  })
}

test "rank reports the map, then its unused checks in rising order, in every format"
    with scenarios {
  with_tool(() => {
    map = "checks: 10 9 8\n[10 1 9] [9 1 1]"
    result =
      run_on("rank", map, "4 5 NA NA 6 7", options: "--format {each(layout.Format.all).name}")
    expect result.exit_code == 1 and result.stdout != ""
    expect result.stderr.lines() == [
      "fieldbook: check 8 is declared but isn't on the map",
      "fieldbook: variety 1 is in repeat 2 more than once: row 1 column 5, row 1 column 6",
      "fieldbook: check 9 has fewer than two measured plots, so it adjusts nothing",
      "fieldbook: check 10 has fewer than two measured plots, so it adjusts nothing",
      "fieldbook: no checks to adjust by, so plain means are ranked",
    ]
  })
}

fn too_few_checks(count: Int) -> Text {
  "only {count} check plots to adjust by, so new varieties are ranked on plain means. "
    + "Try a smaller --nearest"
}

test "rank reports having no more check plots than --nearest, and compare doesn't" with scenarios {
  with_tool(() => {
    (map, yields) = ("checks: 9\n9 1 . . . 2 9\n", "8 8 5 4")
    expect run_on("rank", map, yields, options: "--nearest {each(2, 3)}")
      == warned([too_few_checks(2)], """
        rank,variety,check,measured,lost,mean,adjusted,vs_checks
        1,1,no,1,0,8.0,8.0,2.0
        2,9,yes,2,0,6.0,6.0,0.0
        3,2,no,1,0,5.0,5.0,-1.0
        """)

    nearer = run_on("rank", map, yields, options: "--nearest 1")
    expect nearer.exit_code == 0 and nearer.stdout.lines()[1] == "1,2,no,1,0,5.0,7.0,1.0"
    expect run_on("compare", map, yields).exit_code == 0
  })
}

test "a lost check plot isn't one to adjust by" with scenarios {
  with_tool(() => {
    result = run_on("rank", "checks: 9\n9 1 9 . 9 2 9\n", "8\n8\n6\nNA\n5\n4\n\n\n")
    expect result == warned([too_few_checks(3)], """
      rank,variety,check,measured,lost,mean,adjusted,vs_checks
      1,1,no,1,0,8.0,8.0,2.0
      2,9,yes,3,1,6.0,6.0,0.0
      3,2,no,1,0,5.0,5.0,-1.0
      """)
  })
}

test "having few check plots is reported last, and a lone check plot isn't counted" with scenarios {
  with_tool(() => {
    options = "--nearest 2 --format {each(layout.Format.all).name}"
    result = run_on("rank", "checks: 7 8 9\n9 1 8 9", "4 5 6 7", :top_left, options)
    expect result.exit_code == 1 and result.stdout != ""
    expect result.stderr.lines() == [
      "fieldbook: check 7 is declared but isn't on the map",
      "fieldbook: check 8 has fewer than two measured plots, so it adjusts nothing",
      "fieldbook: {too_few_checks(2)}",
    ]
  })
}

// What's accepted and refused.

test "a book with no plot numbers is read in walking order" with scenarios {
  with_tool(() => {
    book = """
      row,column,variety,measurement
      1,1,90,4
      1,2,1,5
      1,4,2,6
      2,4,90,7
      2,2,4,NA
      2,1,3,3
      """
    expect run_on("rank", six_plots, book, options: "--nearest 1") == printed("""
      rank,variety,check,measured,lost,mean,adjusted,vs_checks
      1,1,no,1,0,5.0,6.5,1.0
      2,90,yes,2,0,5.5,5.5,0.0
      3,2,no,1,0,6.0,4.5,-1.0
      3,3,no,1,0,3.0,4.5,-1.0
      NA,4,no,0,1,NA,NA,NA
      """)
  })
}

test "a sorted book is ranked, but only for the walk that it was made for" with scenarios {
  with_tool(() => {
    map = "checks: 90 91\n[ 90 1 2 91 ]\n~~~~~~~~~~~~~\n[ 2 91 90 1 ]\n"
    sorted = """
      plot,row,column,repeat,variety,check,measurement
      1,3,4,2,1,no,5.5
      6,1,2,1,1,no,NA
      3,1,3,1,2,no,5.1
      8,3,1,2,2,no,5.0
      4,3,3,2,90,yes,6.0
      7,1,1,1,90,yes,5.3
      2,1,4,1,91,yes,4.4
      5,3,2,2,91,yes,4.8
      """
    expect run_on("rank", map, sorted, from: :bottom_right, options: "--along columns")
      == printed("""
        rank,variety,check,measured,lost,mean,adjusted,vs_checks
        1,90,yes,2,0,5.65,5.65,0.52
        2,1,no,1,1,5.50,5.38,0.25
        3,2,no,2,0,5.05,5.05,-0.08
        4,91,yes,2,0,4.60,4.60,-0.53
        """)

    result = run_on("rank", map, sorted)
    expect result.exit_code == 2 and result.stdout == ""
    expect result.stderr.starts_with("fieldbook: yields: line 2: the walk is at row 1 column 1,")
  })
}

test "a variety that was saved as 9.0 still shows a wrong corner" with scenarios {
  with_tool(() => {
    yields = "plot,variety,measurement\n1,9.0,4\n2,1.0,8\n3,2.0,2\n4,9.0,4\n"
    expect run_on("rank", four_plots, yields, from: :top_right) == refused(
      "yields: line 3: the walk is at row 1 column 3, variety 2, but the book has variety 1.0. "
        + "Check its order, the map, --from and --along"
    )
  })
}

test "signs and fractions go unchecked in a sheet with plot numbers" with scenarios {
  with_tool(() => {
    sheet = "plot,row,column,variety,measurement\n3,-1,3,2.5,2\n1,+2,1,9,4\n4,1,4,9,6\n2,1,2,1,8\n"
    expect run_on("rank", four_plots, sheet, options: "--nearest 1 --best low") == printed("""
      rank,variety,check,measured,lost,mean,adjusted,vs_checks
      1,2,no,1,0,2.0,1.0,-4.0
      2,9,yes,2,0,5.0,5.0,0.0
      3,1,no,1,0,8.0,9.0,4.0
      """)
  })
}

test "rank needs a corner, and refuses options that make no sense" with scenarios {
  with_tool(() => {
    write_file("yields", "1 2 3 4")
    options = each("--best low", "--from top-left --best 1", "--from top-left --nearest 0")
    result = run_command("rank map yields {options}")
    expect result.exit_code == 2 and result.stdout == ""
  })
}
