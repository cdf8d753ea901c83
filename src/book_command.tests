// Tests of `book`, through the real main.
import server/scenarios { run_command }
import ./main { printed, refused, run_on, small_map, warned, with_tool }
import ./on_foot { walk_on_foot }
import ./typed { Padding }

// The walk and its formats.

test "the book lists the plots in walking order" with scenarios {
  with_tool(() => {
    expect run_on("book", small_map, from: :bottom_left) == printed("""
      plot,row,column,repeat,variety,check,measurement
      1,3,1,2,1,no,
      2,3,3,2,90,yes,
      3,1,3,1,1,no,
      4,1,1,1,90,yes,
      """)
    expect run_on("book", small_map, from: :top_right, options: "--along columns --format table")
      == printed("""
        plot  row  column  repeat  variety  check  measurement
           1    1       3       1        1     no
           2    3       3       2       90    yes
           3    3       1       2        1     no
           4    1       1       1       90    yes
        """)
  })
}

test "a grid shows the walk in the shape of the field" with scenarios {
  with_tool(() => {
    expect run_on("book", small_map, from: :bottom_left, options: "--format grid") == printed("""
      Plot numbers (* is a check)
      row  c1   c2   c3
        1   4*   |    3
        2   -    -    -
        3   1    |    2*
      """)
  })
}

test "a book's grid keeps the paths and the bare ground" with scenarios {
  with_tool(() => {
    map = "checks: 90\n . 1 | 90\n~~~~~~~~~\n90 2 |  3\n 4 . |  5\n"
    expect run_on("book", map, from: :top_right, options: "--format grid") == printed("""
      Plot numbers (* is a check)
      row  c1   c2   c3   c4
        1   .    2    |    1*
        2   ~    ~    ~    ~
        3   3*   4    |    5
        4   7    .    |    6
      """)
  })
}

// What's reported.

test "a map with no slips gets no report" with scenarios {
  with_tool(() => {
    map = "# Spring 2027\n#####\nchecks:\t\t8 9\n9\t[1\t2]\t\t\n\t~\t\t~\n[2\t1\t8]\n"
    expect run_on("book", map) == printed("""
      plot,row,column,repeat,variety,check,measurement
      1,1,1,,9,yes,
      2,1,2,1,1,no,
      3,1,3,1,2,no,
      4,3,3,2,8,yes,
      5,3,2,2,1,no,
      6,3,1,2,2,no,
      """)
  })
}

test "a row that starts with a ditch drawn as # is reported" with scenarios {
  with_tool(() => {
    warning = "line 3 starts with #, so its plots were left out"
    expect run_on("book", "checks: 9\n1 2 9\n# 3 4\n5 6 9\n") == warned([warning], """
      plot,row,column,repeat,variety,check,measurement
      1,1,1,,1,no,
      2,1,2,,2,no,
      3,1,3,,9,yes,
      4,2,3,,9,yes,
      5,2,2,,6,no,
      6,2,1,,5,no,
      """)
  })
}

test "a row that's a comment is reported before the faults in the repeats" with scenarios {
  with_tool(() => {
    warnings = [
      "line 2 starts with #, so its plots were left out",
      "variety 1 is in repeat B more than once: row 2 column 1, row 2 column 2",
      "variety 2 is missing from repeat B",
    ]
    expect run_on("book", "[A: 1 2] .\n## [A: 3 4]\n[B: 1 1] .\n") == warned(warnings, """
      plot,row,column,repeat,variety,check,measurement
      1,1,1,A,1,no,
      2,1,2,A,2,no,
      3,2,2,B,1,no,
      4,2,1,B,1,no,
      """)
  })
}

test "an empty cell that was pasted from a spreadsheet is reported" with scenarios {
  with_tool(() => {
    book = """
      plot,row,column,repeat,variety,check,measurement
      1,1,1,,1,no,
      2,1,2,,2,no,
      3,2,2,,4,no,
      4,2,1,,3,no,
      """
    expect run_on("book", "1\t\t2\n3\t4\t\n")
      == warned(["line 1 has an empty cell. Mark bare ground with a dot"], book)
    expect run_on("book", "# Pasted\n1\t2\t\n\t3\t4\n")
      == warned(["line 3 has an empty cell. Mark bare ground with a dot"], book)
  })
}

// A spreadsheet's row of three filled cells and an empty one. Each row has as many, so it's
// accepted.
data PastedRow { filled: [u8?; 3], empty_at: CellIndex, blank: Blank, is_padded: Bool }
type CellIndex = Int where 0 <= it <= 3
type Blank = Padding where it is not :tab  // A tab would start another cell.

test "a pasted map is reported at the first row that slid, or else no plot has moved" (
  rows: List<PastedRow>,
) with scenarios {
  var map = "", sown = List<[u8?; 4]>(), first_slid: Int? = none
  for index, row in rows {
    var cells: List<Text> = row.filled.map(cell => cell.map(variety => "{variety}") else ".")
    cells.insert(row.empty_at, row.blank.text)
    map += cells.join(if row.is_padded { " \t " } else { "\t" }) + "\n"

    sown.push([none; 4])
    for column, cell in cells {
      sown[index][column] = cell.to_int().map(number => u8(number))
    }

    has_slid = row.empty_at < 3 and row.filled.any(cell => cell is not none)
    if has_slid and first_slid is none { first_slid = index + 1 }
  }

  var book = "plot,row,column,repeat,variety,check,measurement"
  walked = walk_on_foot(sown, :top_left, :rows)
  if walked.is_empty() { return }
  for index, plot in walked {
    book += "\n{index + 1},{plot.at.row},{plot.at.column},,{plot.variety},no,"
  }

  with_tool(() => {
    result = run_on("book", map)
    if first_slid is some(line) {
      expect result.exit_code == 1
      expect result.stderr
        == "fieldbook: line {line} has an empty cell. Mark bare ground with a dot\n"
    } else {
      expect result == printed(book)
    }
  })
}

test "a repeat whose brackets were forgotten is reported" with scenarios {
  with_tool(() => {
    warning = "plots outside the brackets: 3, the first at row 2 column 2"
    expect run_on("book", "checks: 9\n[1 2 3] 9\n9 1 2 2\n") == warned([warning], """
      plot,row,column,repeat,variety,check,measurement
      1,1,1,1,1,no,
      2,1,2,1,2,no,
      3,1,3,1,3,no,
      4,1,4,,9,yes,
      5,2,4,,2,no,
      6,2,3,,2,no,
      7,2,2,,1,no,
      8,2,1,,9,yes,
      """)
  })
}

test "a faulty repeat is reported, and the book is still written" with scenarios {
  with_tool(() => {
    result = run_on("book", "[1 2]\n[1 1]")
    expect result.exit_code == 1 and result.stdout.lines().size == 5
    expect result.stderr.lines() == [
      "fieldbook: variety 1 is in repeat 2 more than once: row 2 column 1, row 2 column 2",
      "fieldbook: variety 2 is missing from repeat 2",
    ]
  })
}

test "repeats that lie side by side are walked and checked" with scenarios {
  with_tool(() => {
    map = "checks: 9\n[A: 1 2] | [B: 9 1]\n[A: 9 3] | [B: 2 2]\n"
    warnings = [
      "variety 2 is in repeat B more than once: row 2 column 4, row 2 column 5",
      "variety 3 is missing from repeat B",
    ]
    result = run_on("book", map, from: :bottom_right, options: "--along columns --format table")
    expect result == warned(warnings, """
      plot  row  column  repeat  variety  check  measurement
         1    2       5       B        2     no
         2    1       5       B        1     no
         3    1       4       B        9    yes
         4    2       4       B        2     no
         5    2       2       A        3     no
         6    1       2       A        2     no
         7    1       1       A        1     no
         8    2       1       A        9    yes
      """)
  })
}

// What's refused.

test "the corner is never guessed" with scenarios {
  with_tool(() => {
    result = run_command("book map")
    expect result.exit_code == 2 and result.stdout == ""
    expect result.stderr.contains("--from is needed")
  })
}

test "a map that can't be read is refused" with scenarios {
  with_tool(() => {
    expect run_command("book x --from top-left") == refused("x: no such file or folder")
    expect run_on("book", "1 2\r3") == refused(
      "field.map: line 2: this row has 1 cell, but line 1 has 2. Mark bare ground with a dot"
    )
  })
}

test "a short row is refused, even below a path" with scenarios {
  with_tool(() => {
    expect run_on("book", "checks: 9\n9 1 | 2\n-------\n3 4 9\n") == refused(
      "field.map: line 4: this row has 3 cells, but line 2 has 4. Mark bare ground with a dot"
    )
  })
}
