import ./helpers { person_problems, problems, tree }

test "a pointer leads to a record of the right kind, before or after it" {
  source = "0 @S1@ SOUR\n1 TITL Parish book"
  expect problems(tree("{source}\n0 @I1@ INDI\n1 SOUR @S1@")) == []
  expect person_problems("1 SOUR @S1@\n{source}") == []
  expect person_problems("1 SOUR @VOID@") == []
  expect person_problems("1 BIRT\n2 SOUR @S2@\n{source}")
    == ["6: error: SOUR in INDI @I1@ points to @S2@, which isn't in this file"]
  expect person_problems("1 FAMS @S1@\n{source}")
    == ["5: error: FAMS in INDI @I1@ points to SOUR @S1@, but has to point to a record of type FAM"]
}

test "pointers and text can't stand in for each other" {
  expect person_problems("1 SOUR{each("", " a letter", " @@S1@")}")
    == ["5: error: SOUR in INDI @I1@ has to point to a record of type SOUR, or to @VOID@"]
  expect person_problems("1 NOTE @I1@")
    == ["5: error: NOTE in INDI @I1@ can't be a pointer: to begin text with @, write @@"]
  expect person_problems("1 ALIA @VOID@\n2 CONT x")
    == ["5: error: ALIA in INDI @I1@ is a pointer, so it can't have CONT"]
}

test "text that begins with @ has to double it" {
  unescaped = "error: only a pointer, such as @I1@, can begin with one @: in text, write @@"
  expect person_problems("1 NOTE {each("@ann", "@", "@home or @")}") == ["5: {unescaped}"]
  expect person_problems("1 NOTE a\n2 CONT @I1@") == ["6: {unescaped}"]
}

test "after a space, what looks like a pointer is text" {
  expect person_problems("1 NOTE  @I9@") == []
}

test "a pointer with a space after it is an error, but is still followed" {
  expect person_problems("1 ALIA @I2@ \n0 @I2@ INDI\n1 SEX U")
    == ["5: error: \"@I2@ \" isn't an id, which is A-Z, 0-9 and _ between @ signs"]
}

test "only records have ids, and each has its own" {
  expect person_problems("1 SEX F\n0 @I1@ SNOTE Hi")
    == ["6: error: @I1@ is already the id of the record on line 4"]
  expect person_problems("1 @N1@ NOTE Hi")
    == ["5: error: NOTE has the id @N1@, but only a record can have one"]
  expect problems("0 @H@ HEAD\n1 GEDC\n2 VERS 7.0\n0 TRLR")
    == ["1: error: HEAD has the id @H@, but only a record can have one"]
  expect problems(tree("0 @VOID@ SNOTE Hi")) == ["4: error: @VOID@ can't be a record's id"]
  expect problems(tree("0 SNOTE Nothing points here")) == []
}
