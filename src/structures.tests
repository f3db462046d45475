import ./helpers { person_problems, problems, tree }

test "a tag has to be in one of its places" {
  expect person_problems("1 BIRT\n2 PLAC Oslo\n3 MAP\n4 LATI N59.9\n4 LONG E10.7") == []
  expect person_problems("1 PLAC Oslo") == ["5: error: PLAC isn't allowed under INDI"]
  expect problems(tree("0 BIRT Y")) == ["4: error: BIRT isn't allowed at level 0"]
  expect person_problems("1 NOTE a\n2 CONC b") == [
    "6: error: CONC isn't allowed under NOTE: GEDCOM 7 has no CONC, so join it to the line above",
  ]
}

test "what's under a misplaced tag isn't reported as well" {
  expect person_problems("1 BRIT\n2 DATE 1900\n2 DATE 1901")
    == ["5: error: BRIT isn't allowed under INDI"]
}

test "some structures can't be repeated" {
  expect person_problems("1 NAME Ann\n1 NAME Nan\n1 BIRT Y\n1 BIRT Y") == []
  expect person_problems("1 SEX F\n1 NAME Ann\n1 SEX X") == ["7: error: INDI has more than one SEX"]
  expect problems(tree("0 @R1@ REPO\n1 NAME A\n1 NAME B"))
    == ["6: error: REPO has more than one NAME"]
  file = "1 FILE a.jpg\n2 FORM image/jpeg"
  expect problems(tree("0 @O1@ OBJE\n{file}\n{file}")) == []
}

test "some structures are required" {
  expect problems("0 HEAD\n0 TRLR") == ["1: error: HEAD needs GEDC under it"]
  expect person_problems("1 EVEN Won a prize") == ["5: error: EVEN needs TYPE under it"]
  expect person_problems("1 NOTE Hi\n2 TRAN Hei") == ["6: error: TRAN needs MIME or LANG under it"]
  expect person_problems("1 NOTE Hi\n2 TRAN Hei\n3 {each("LANG no", "MIME text/plain")}") == []
}

test "a line that can't be read isn't also reported as missing" {
  expect person_problems("1 EVEN Won a prize\n2TYPE Prize")
    == ["6: error: can't read this line, which needs a level and a tag"]
}

test "an empty structure is a warning" {
  expect person_problems("1 DEAT")
    == ["5: warning: DEAT has no value and nothing under it, so it says nothing"]
  expect person_problems("1 NOTE\n2 CONT text") == []
}
