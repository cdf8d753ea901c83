import ./field_map

fn faults_of(map: Str) -> List<Text> {
  find_faults(field_map.parse(map).field).map(fault => "{fault}")
}

test "complete repeats have no faults, in any order" {
  expect faults_of("[1 2 3]\n[3 1 2]").is_empty()
  expect faults_of("[A: 1] [B: 2]\n[A: 2] [B: 1]").is_empty()
}

test "a variety typed in another's place is doubled, and the other is missing" {
  expect faults_of("[1 2 3]\n[3 1 3]") == [
    "variety 2 is missing from repeat 2",
    "variety 3 is in repeat 2 more than once: row 2 column 1, row 2 column 3",
  ]
}

test "a fault is reported once, with only its own repeat's plots" {
  expect faults_of("[A: 1 1] [B: 1 2]\n[A: 2 1] [B: . 1]\n1 . . .") == [
    "variety 1 is in repeat A more than once: row 1 column 1, row 1 column 2, row 2 column 2",
    "variety 1 is in repeat B more than once: row 1 column 3, row 2 column 4",
  ]
}

test "a declared check may be missing or doubled" {
  map = "[1 9 9]\n[1 8 .]"
  expect faults_of("checks: 7 8 9\n{map}").is_empty()
  expect faults_of("checks: 9\n{map}") == ["variety 8 is missing from repeat 1"]
}

test "a plot outside the brackets is in no repeat" {
  expect faults_of("[1 2] 3 1") == ["variety 3 is missing from repeat 1"]
  expect faults_of("[.] 1") == ["variety 1 is missing from repeat 1"]
  expect faults_of("1 1 2").is_empty()
}

type FewVarieties = Int where 0 <= it <= 3

test "the faults match a count by hand" (repeats: List<[FewVarieties; 3]>) {
  var map = "checks: 0\n0 0 0\n", expected = List<(Text, Int, Int)>()
  for index, repeat in repeats {
    map += "[{repeat[0]} {repeat[1]} {repeat[2]}]\n"
    for variety in 1..=3 {
      times = repeat.count(sown => sown == variety)
      is_in_trial = repeats.any(other => other.any(sown => sown == variety))
      if is_in_trial and times != 1 { expected.push(("{index + 1}", variety, times)) }
    }
  }

  faults = find_faults(field_map.parse(map).field)
  expect faults.map(fault => (fault.repeat, Int(fault.variety), fault.plots.size)) == expected
}
