import ./gedcom
import ./helpers { copy_of, problems, tree }

fn with_version(version: Str) -> Text { "0 HEAD\n1 GEDC\n2 VERS {version}\n0 TRLR\n" }

test "a file has one header, first, and one trailer, last" {
  expect problems("0 @N1@ SNOTE Hi") == [
    "1: error: the file has to begin with 0 HEAD",
    "1: error: the file has no 0 TRLR at its end, so it may have been cut short",
  ]
  expect problems("0 HEAD\n1 GEDC\n2 VERS 7.0\n")
    == ["3: error: the file has no 0 TRLR at its end, so it may have been cut short"]
  expect problems(tree("0 TRLR")) == ["4: error: TRLR can only be at the end of the file"]
  expect problems(tree("0 SNOTE Hi") + "1 _X y\n")
    .has("5: error: TRLR can only be at the end of the file")
  expect problems(tree("0 HEAD\n1 GEDC\n2 VERS 7.0"))
    == ["4: error: HEAD can only be at the start of the file"]
}

test "the version is 7.0" {
  expect problems(with_version(each("7.0", "7.0.14"))) == []
  expect problems(with_version("7.1"))
    == ["3: warning: this is GEDCOM 7.1, which is checked as if it were 7.0"]
  version = each("7", "7.x", "7.0.1.2", "seven")
  expect problems(with_version(version))
    == ["3: error: \"{version}\" isn't a version, such as 7.0 or 7.0.14"]
}

test "GEDCOM's version can't be continued, but a program's can" {
  file = with_version("7.0\n3 CONT junk")
  expect problems(file) == ["3: error: VERS can't be continued with CONT"]
  expect copy_of(file) == file.bytes
  expect problems(with_version("7.0\n1 SOUR app\n2 VERS 1.0\n3 CONT beta")) == []
}

test "another format gets one error, and no copy" {
  older = with_version("5.5.1") + "oops\n"
  expect problems(older) == ["3: error: this is GEDCOM 5.5.1, and only 7.0 can be checked"]
  expect gedcom.process(older).product is :refused

  wide: List<u8> = [0xFF, 0xFE, '0', 0, ' ', 0]
  expect problems(wide) == ["1: error: this file is UTF-16, and GEDCOM 7 is always UTF-8"]
  expect gedcom.process(wide).product is :refused
}

test "a file with no header and no record gets one error, and no copy" {
  line = each(
    "",
    "0 TRLR",
    "0 INDI",
    "0 head",
    "0 HEADS",
    "1 HEAD",
    "HEAD",
    "0HEAD",
    "1 @I1@ INDI",
    "0@I1@ INDI",
    "O @I1@ INDI",
    "0 @I1@",
    "0 NOTE @I1@",
    "0 @ $5 each",
    "0 @home today",
    "0 @@ INDI",
  )
  file = each("", "\u{FEFF}", "Dear Ann,\n\n") + line
  expect problems(file)
    == ["1: error: this file isn't a GEDCOM tree: it has no header and no record"]
  expect gedcom.process(file).product is :refused
}

test "one header or record, anywhere in a file, makes it a tree" {
  line = each("0 HEAD", "0 HEAD x", "0 @I1@ INDI", "0 @i-1@ INDI", "0 @X@ _X", "0 @X@ CONT")
  (above, below) = (each("", "Dear Ann,\n"), each("", "Yours\n"))
  expect copy_of("{above}{each("", " \t0")}{line}\n{below}") == "{above}{line}\n{below}".bytes
}

test "a tree that has a NUL in it is still checked and copied" {
  file = each("", "\u{FEFF}") + tree("0 SNOTE a\u{0}b")
  expect problems(file) == ["4: error: the character U+0000 isn't allowed"]
  expect gedcom.process(file).clean_copy() is not none
}
