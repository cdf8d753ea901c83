// These tests run the real main on a simulated machine. A test of just one command is in
// book_command.tests, compare_command.tests or rank_command.tests, which use the helpers here.
import server/scenarios { CommandResult, run_command, start_command, write_file }
import ./on_foot { expected_walk }
import ./proofread { expected_reports }
import ./sketches { Sketch }

pub const small_map = """
  checks: 90
  [90 | 1]
  ------
  [1 | 90]
  """

pub const four_plots = "checks: 9\n9 1 2 9\n"

pub const six_plots = "checks: 90\n90 1 | 2\n 3 4 | 90\n"

pub type FewChecks = Int where 1 <= it <= 5

// The machine starts with the small map in a file named map, for tests that type their own command.
pub fn with_tool(scene: fn()) {
  scenarios.run(main, autostart: false, files: [("map", small_map)], scene)
}

// Saves the map as field.map and any measurements as yields, and runs the command on them.
pub fn run_on(
  command: Str,
  map: Str,
  measurements: Str? = none,
  from: walk.Corner = :top_left,
  options: Str = "",
) -> CommandResult {
  write_file("field.map", map)
  var files = "field.map"
  if measurements is some(text) {
    write_file("yields", text)
    files += " yields"
  }

  run_command("{command} {files} --from {from.name.replace("_", "-")} {options}")
}

pub fn printed(lines: Str) -> CommandResult { CommandResult { stdout: "{lines}\n" } }

pub fn refused(message: Str) -> CommandResult {
  CommandResult { exit_code: 2, stderr: "fieldbook: {message}\n" }
}

pub fn warned(warnings: [Str], lines: Str) -> CommandResult {
  stderr = warnings.map(warning => "fieldbook: {warning}\n").join("")
  CommandResult { ..printed(lines), exit_code: 1, stderr }
}

test "every slip is reported in order, by every command and in every format" with scenarios {
  with_tool(() => {
    (slipped, same_field, yields) = ("checks: 8\n[1] 2\n2\t\t1\n# 3 4", "[1] 2\n2 1", "1 2 3 4")
    options = "--format {each(layout.Format.all).name}"
    reports: List<Str> = [
      "fieldbook: line 4 starts with #, so its plots were left out",
      "fieldbook: line 3 has an empty cell. Mark bare ground with a dot",
      "fieldbook: check 8 is declared but isn't on the map",
      "fieldbook: plots outside the brackets: 3, the first at row 1 column 2",
      "fieldbook: variety 2 is missing from repeat 1",
    ]

    (command, measurements, own_reports): (Str, Str?, List<Str>) = each(
      ("book", none, []),
      ("compare", yields, ["fieldbook: 4 plots have no measured check to be compared with"]),
      ("rank", yields, ["fieldbook: no checks to adjust by, so plain means are ranked"]),
    )
    result = run_on(command, slipped, measurements, :bottom_right, options)
    expect result.exit_code == 1 and result.stderr.lines() == reports + own_reports
    expect result.stdout == run_on(command, same_field, measurements, :bottom_right, options).stdout
  })
}

test "a refusal comes with no report of a slip" with scenarios {
  with_tool(() => {
    map = "checks: 8\n[1] 2\n2\t\t1\n# 3 4"
    expect run_on("book", "{map}\n]") == refused("field.map: line 5: this ] has no [ before it")
    expect run_on("compare", map, "1 2 3")
      == refused("yields: 3 measurements for 4 plots. Each plot needs one, or NA if it was lost")
  })
}

test "a sheet is refused unless it has each plot once, with a measurement" with scenarios {
  with_tool(() => {
    expect run_on("rank", six_plots, "plot,measurement\n1,4\n2,5\n3,6\n4,7\n02,5\n6,3\n")
      == refused("yields: line 6: plot 2 is listed twice")
    expect run_on("compare", six_plots, "plot,measurement\n1,4\n2,5\n17,6\n4,7\n5,2\n6,3\n")
      == refused(`yields: line 4: "17" isn't a plot in the walk`)
    expect run_on("compare", six_plots, "plot,measurement\n6,3\n1,4\n2,5\n4,7\n5,2\n")
      == refused("yields: 5 measurements for 6 plots. Each plot needs one, or NA if it was lost")
    expect run_on("rank", six_plots, "plot,measurement\n6,3\n1,4\n2,5\n4,7\n3,\n5,2\n")
      == refused("yields: line 6: the measurement is empty. Write NA if the plot was lost")
  })
}

test "rank refuses what compare does" with scenarios {
  with_tool(() => {
    expect run_on("rank", "checks: 9\n9 1 | 2 9\n", "4 5 6 7 8")
      == refused("yields: 5 measurements for 4 plots. Each plot needs one, or NA if it was lost")

    write_file("typo", "1 2 x 4")
    other_book = run_on("book", small_map, from: :top_right).stdout
    write_file("unwalked", other_book.replace(",\n", ",7\n"))
    arguments = each("map typo", "map unwalked", "map missing", "typo yields", "missing yields")
    result = run_command("rank {arguments} --from top-left")
    expect result.exit_code == 2 and result == run_command("compare {arguments} --from top-left")
  })
}

test "a book is written, filled in and mapped back, with its slips and faults reported" (
  sketch: Sketch,
  route: walk.Route,
) with scenarios {
  if not sketch.has_plot() { return }
  drawn = sketch.draw()
  walked = expected_walk(drawn.field, route)
  reports = expected_reports(drawn, walked)

  // Each measurement spells out where it was taken.
  headings = "plot,row,column,repeat,variety,check,measurement"
  var blank = "{headings}\n", filled = "{headings}\n", list = ""
  var logged = List<Text>()
  for index, plot in walked {
    check = if drawn.field.checks.has(plot.variety) { "yes" } else { "no" }
    place = "{plot.at.row},{plot.at.column}"
    cells = "{index + 1},{place},{plot.repeat else ""},{plot.variety},{check}"
    value = 10 * plot.at.row + plot.at.column
    blank += "{cells},\n"
    filled += "{cells},{value}\n"
    list += "{value} "
    logged.push("{value},{index + 1}")
  }

  with_tool(() => {
    along = "--along {route.along.name}"
    expect run_on("book", drawn.text, none, route.start, along) == CommandResult {
      exit_code: if reports == "" { 0 } else { 1 },
      stdout: blank,
      stderr: reports,
    }

    result = run_on("compare", drawn.text, filled, route.start, along)
    expect result.stdout.lines().map(line => line.split(',').list()[..7].join(",") + "\n").join("")
      == filled
    expect result.stderr.starts_with(reports)
    expect result.stderr[reports.size..].lines().all(line => line.contains("no measured check"))
    expect run_on("compare", drawn.text, list, route.start, along) == result
    sheet = "measurement,plot\n" + logged.sorted().join("\n")  // In reading order.
    expect run_on("compare", drawn.text, sheet, route.start, along) == result

    // A grid has a title and headings above its rows, and each row starts with its number.
    numbers = run_on("book", drawn.text, none, route.start, "{along} --format grid").stdout
    values = run_on("compare", drawn.text, list, route.start, "{along} --format grid").stdout
    for index, plot in walked {
      (row, column) = (plot.at.row, plot.at.column)
      star = if drawn.field.checks.has(plot.variety) { "*" } else { "" }
      expect numbers.lines()[row + 1].words().list()[column] == "{index + 1}{star}"
      expect values.lines()[row + 1].words().list()[column] == "{10 * row + column}{star}"
    }
  })
}

// Changes one byte, or cuts the text off there.
fn damaged(text: Str, position: u16, new_byte: u8?) -> List<u8> {
  var bytes = copy text.bytes
  index = Int(position) % bytes.size
  if new_byte is some(byte) { bytes[index] = byte } else { bytes.truncate(index) }
  bytes
}

test "damaged input is used or refused, and never crashes" (
  position: u16,
  new_byte: u8?,
  is_map_damaged: Bool,
  is_numbered: Bool,
  format: layout.Format,
) with scenarios {
  map = "# a\nchecks: 9\n[A: 9 1] | [B: 9]\n~~\n. . | [B: 1]\n"
  book = if is_numbered {
    "plot,variety,measurement\n4,1,\"3\"\n1,9,1.5\n3,9,-2\n2,1,NA\n"
  } else {
    "row,column,variety,measurement\n1,1,9,1.5\n1,2,1,NA\n1,4,9,-2\n3,4,1,\"3\"\n"
  }

  with_tool(() => {
    write_file("map", map)
    write_file("book", book)
    if is_map_damaged {
      write_file("map", damaged(map, position, new_byte))
    } else {
      write_file("book", damaged(book, position, new_byte))
    }

    for command in ["compare", "rank"] {
      result = run_command("{command} map book --from top-left --format {format.name}")
      expect 0 <= result.exit_code <= 2
      expect result.stdout.is_empty() == (result.exit_code == 2)
      expect result.stderr.is_empty() == (result.exit_code == 0)
    }
  })
}

test "a reader that goes away ends the tool with 141" with scenarios {
  with_tool(() => {
    process = start_command("book map --from top-left")
    process.close_output()
    expect process.wait_for_exit(1m) == 141
  })
}
