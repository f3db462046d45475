import ./helpers { copy_of, person_problems, tree }

// Lists each structure that was placed, after its parent.
fn parents(file: Str) -> List<Text> {
  var report = Report.new()
  entries = lines.read(file, edit report)
  built = build(entries, edit report)
  built.nodes.map(node => {
    above = if node.parent is some(id) { built.nodes[id].line.tag } else { "" }
    "{above}>{node.line.tag}"
  })
}

test "levels nest lines" {
  expect parents("0 A\n1 B\n2 CONT x\n2 C\n1 D\n0 E") == [">A", "A>B", "B>C", "A>D", ">E"]
}

test "the lines under a bad one get no other parent" {
  expect parents("0 A\n1 B\n1 @X@\n2 C\n3 D\n1 E") == [">A", "A>B", "A>E"]
  expect parents("0 A\n0\n1 B\n0 C") == [">A", ">C"]
  expect parents("0 A\n1 B\n3 C\n4 D\n2 E") == [">A", "A>B", "B>E"]
  expect parents("1 A\n0 B") == [">B"]
}

test "a line with no level is passed over" {
  wrapped = each(
    "wrapped text",
    "1st son",
    "0.5 acres",
    "DATE unknown",
    "see @I2@ for more",
    "a@b.org or c@ NOTE",
  )
  expect parents("0 A\n1 B\n{wrapped}\n2 C") == [">A", "A>B", "B>C"]
}

test "a skipped level is one error, and its lines are still copied" {
  skipped = "1 NAME Ann\n3 GIVN Ann\n4 _X y\n3 SURN Ng\n1 SEX F\n3 _Y z"
  expect person_problems(skipped) == [
    "6: error: level 3 isn't under a structure of level 2",
    "10: error: level 3 isn't under a structure of level 2",
  ]
  file = tree("0 @I1@ INDI\n{skipped}")
  expect copy_of(file) == file.bytes
}

test "CONT follows its line, and has no id or children" {
  expect person_problems("1 NOTE a\n2 CONT b\n2 CONT c\n2 LANG en") == []
  expect person_problems("1 NOTE a\n2 LANG en\n2 CONT b")
    == ["7: error: CONT has to come right after the line that it continues"]
  expect person_problems("1 SEX F\n0 CONT b")
    == ["6: error: CONT has to come right after the line that it continues"]
  expect person_problems("1 NOTE a\n2 @C@ CONT b") == ["6: error: CONT can't have an id"]
  expect person_problems("1 NOTE a\n2 CONT b\n3 CONT c")
    == ["7: error: level 3 isn't under a structure of level 2"]
}

test "a parent is the nearest earlier line that's one level up" (steps: [u8]) {
  // Each level is at most one more than the last, so every line can be placed.
  var levels: List<Int> = [0]
  for step in steps { levels.push(Int(step) % (levels[levels.size - 1] + 2)) }

  var file = "", expected = List<Text>()
  for at, level in levels {
    file.add("{level} T{at}\n")
    above = levels[..at].find_last_where(earlier => earlier == level - 1)
    expected.push(if above is some(index) { "T{index}>T{at}" } else { ">T{at}" })
  }

  expect parents(file) == expected
}

test "no line gets another parent because the start of its own is mistyped" {
  written = "0 @I1@ INDI\n1 BIRT\n2 DATE 1900\n1 ADOP\n2 FAMC @F1@\n1 _X\n2 _Y\n"
    + "0 @F1@ FAM\n1 CHIL @I1@\n0 @X1@ _Z\n1 _W\n0 @N1@ SNOTE ann@example.org\n1 LANG en"
  right = parents(written)
  for line in written.lines() {
    (level, rest) = (line[..1], line[2..])
    var slips: List<Text> = ["{level}{rest}", line.replace(" ", "\t"), " {level}\t{rest}"]

    // An id shows that a line is at level 0, whatever has become of its level.
    if level == "0" {
      slips.append(["{rest}", "O {rest}", "\u{FEFF}{line}", "0\u{A0}{rest}"])
    }

    for slip in slips {
      found = parents(written.replace(line, slip))
      expect (slip, found.filter(pair => not right.has(pair))) == (slip, [])
    }
  }
}
