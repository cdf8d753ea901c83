fn slips_of(map: Str) -> List<Slip> { find_slips(field_map.parse(map)) }

test "a comment is reported if it would be a row of plots, with a dot for each #" {
  comment = each("# 3 4", "# 2027", "  ##\t3 # -#-", "#[A:3 4]#", "# 3] [4", "# [[A: 3] [4")
  expect slips_of("1 2\n{comment}") == [:commented_row(2)]
}

test "a comment that has no plot, or anything but cells and brackets, is quiet" {
  expect slips_of("1 2\n{each("#", "#####", "# [ . ]", "# [3: #]")}").is_empty()
  comment = each("# Spring 2027", "#3 4", "# 3, 4", "# checks: 9", "# A: 3", "# [: 3", "# [A: B: 3")
  expect slips_of("1 2\n{comment}").is_empty()
}

test "each such comment is reported, by its line in the file" {
  expect slips_of("# 1\n\nchecks: 2\u{2028}# 3\n2") == [:commented_row(1), :commented_row(4)]
}
