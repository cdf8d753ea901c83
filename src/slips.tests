fn slips_of(map: Str) -> List<Slip> { find_slips(field_map.parse(map)) }

test "a comment is reported if it would be a row of plots, with a dot for each #" {
  comment = each("# 3 4", "# 2027", "  ##\t3 # -#-", "#[A:3 4]#", "# 3] [4", "# [[A: 3] [4")
  expect slips_of("1 2\n{comment}") == [:commented_row(2)]
}

test "a comment that has no plot, or anything but cells and brackets, is quiet" {
  expect slips_of("1 2\n{each("#", "#####", "# [ . ]", "# [3: #]")}").is_empty()
  comment = each("# Spring 2027", "#3 4", "# 3, 4", "# checks: 9", "# A: 3", "# [: 3", "# [A: B: 3")
  expect slips_of("1 2\n{comment}").is_empty()
}

test "each such comment is reported, by its line in the file" {
  expect slips_of("# 1\n\nchecks: 2\u{2028}# 3\n2") == [:commented_row(1), :commented_row(4)]
}

test "a tab before a row's first word, or two together before its last, is an empty cell" {
  row = each("\t1 2", "  \t 1 2", "1\t\t2", "1 \t \u{a0}\t 2", "\t[1 2]", "[1 2\t\t]", "1\t\t.")
  expect slips_of(row) == [:empty_cell(1)]
}

test "other tabs are mere spacing" {
  expect slips_of(each("1\t2", " 1 \t 2", "1\t2\t\t \t", "[\tA:\t1\t]\t")).is_empty()
  line = each("\t\t", "\t.\t\t.", "\t#\t\tnorth", "\tchecks:\t\t1")
  expect slips_of("{line}\n1 2").is_empty()
}

test "only the first empty cell is reported, after every row that's a comment" {
  expect slips_of("1\t2\n\n3\t\t4\n\t5\t6\n#\t\t7") == [:commented_row(5), :empty_cell(3)]
}

test "each declared check that has no plot is reported once, in rising order" {
  expect slips_of("checks: 100 19 90\n1 090\nchecks: 019, 2")
    == [:unplanted_check(2), :unplanted_check(19), :unplanted_check(100)]
}

test "a check needs just one plot, in a repeat or not, but one in a comment won't do" {
  expect slips_of("checks: 8 9\n[1 8] 9\n[1 .] .").is_empty()
  expect slips_of("checks: 9\n1 2\n# 9") == [:commented_row(3), :unplanted_check(9)]
}

test "plots outside the brackets are counted, with the first in reading order" {
  expect slips_of("[1 2 3]\n1 2 2") == [:outside_brackets(3, Position { row: 2, column: 1 })]
  expect slips_of("checks: 9\n---\n9 [A: 1] 2\n2 9 [A: 2]")
    == [:outside_brackets(2, Position { row: 2, column: 3 })]
}

test "empty brackets count, but those in a comment don't" {
  expect slips_of("[]\n1") == [:outside_brackets(1, Position { row: 1, column: 1 })]
  expect slips_of("# [north]\n1 2").is_empty()
}
