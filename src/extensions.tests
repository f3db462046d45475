import ./helpers { copy_of, person_problems, problems, schema_lines, standard, tree }
import ./gedcom

// The declarations start on line 5. If there's one, the person's lines start on line 7.
fn file_with(declarations: [Str], person: Str) -> Text {
  tree("{schema_lines(declarations)}\n0 @I1@ INDI\n{person}")
}

fn with_x(uri: Str, person: Str) -> List<Text> { problems(file_with(["_X {uri}"], person)) }

test "an unfamiliar extension may hold anything, and stays under its parent" {
  file = file_with(
    ["_X https://example.org/x"],
    "1 BIRT\n2 _X a\n3 DATE last spring\n3 DATE again\n4 WHATEVER\n2 DATE 1900\n1 _X b\n0 @X1@ _X\n1 _X @I1@",
  )
  expect problems(file) == []
  expect copy_of(file) == file.bytes
}

test "a pointer in an extension has to lead somewhere, but isn't a family link" {
  expect with_x("urn:x", "1 _X\n2 FAMC @F1@\n0 @F1@ FAM\n1 MARR Y") == []
  expect with_x("urn:x", "1 _X\n2 FAMC @F1@")
    == ["8: error: FAMC in INDI @I1@ points to @F1@, which isn't in this file"]
}

test "an undeclared tag gets one warning for each place that it's in" {
  expect person_problems("1 _X a\n1 BIRT\n2 _X b\n1 _X c\n1 SEX _Y\n0 _X d") == [
    "5: warning: _X under INDI isn't declared in the header's SCHMA (and 1 more line)",
    "7: warning: _X under BIRT isn't declared in the header's SCHMA",
    "9: warning: _Y in SEX isn't declared in the header's SCHMA",
    "10: warning: _X at level 0 isn't declared in the header's SCHMA",
  ]
  expect person_problems("1 BIRT\n2 DATE FROM _C 1 TO _C 2")
    == ["6: warning: _C in DATE isn't declared in the header's SCHMA"]
}

test "a declaration is an extension tag and a URI" {
  bad = each("_X", "X urn:x", "_x urn:x", "_X two words", "_X  urn:x")
  expect problems(file_with([bad], "1 SEX F"))
    == ["5: error: TAG can't be \"{bad}\": it takes an extension tag and a URI"]
  expect problems(file_with(["_X urn:x", "_X urn:x"], "1 _X a"))
    == ["6: warning: _X is already declared with this URI"]
}

test "a standard structure in a new place keeps its rules" {
  expect with_x("{standard}/DATE", "1 NAME Ann\n2 _X ABT 1900\n3 PHRASE or so") == []
  expect with_x("{standard}/DATE", "1 NAME Ann\n2 _X 30 FEB 1900\n3 SEX F") == [
    "8: error: _X can't be \"30 FEB 1900\": that month has no day 30",
    "9: error: SEX isn't allowed under _X",
  ]
}

test "a standard structure in its own place counts as that structure" {
  alias =
    "7: warning: _X under INDI stands for the standard FAMS, which more programs would understand"
  expect with_x("{standard}/FAMS", "1 _X @F1@\n0 @F1@ FAM\n1 WIFE @I1@") == [alias]
  expect with_x("{standard}/FAMS", "1 _X @F1@\n0 @F1@ FAM\n1 MARR Y") == [
    "7: error: one-way link: INDI @I1@ has _X to FAM @F1@ (line 8), which has no HUSB or WIFE back",
    alias,
  ]
  expect with_x("{standard}/SEX", "1 _X F\n1 SEX F").has("8: error: INDI has more than one SEX")
}

test "a record that's declared as a family is one" {
  expect with_x("{standard}/record-FAM", "1 FAMS @F1@\n0 @F1@ _X\n1 MARR Y") == [
    "7: error: one-way link: INDI @I1@ has FAMS to _X @F1@ (line 8), which has no HUSB or WIFE back",
    "8: warning: _X at level 0 stands for the standard FAM, which more programs would understand",
  ]
}

test "a person's link in a new place needs an answer, but isn't one" {
  (term, back, answer) = each(
    ("FAMC", "CHIL", "CHIL"),
    ("ADOP-FAMC", "CHIL", "CHIL"),
    ("INDI-FAMC", "CHIL", "CHIL"),
    ("FAMS", "HUSB or WIFE", "WIFE"),
  )
  person = "1 BAPM\n2 _X @F1@\n0 @F1@ FAM"
  expect with_x("{standard}/{term}", "{person}\n1 MARR Y") == [
    "8: warning: one-way link from an extension: INDI @I1@ has _X to FAM @F1@ (line 9), which has no {back} back",
  ]
  found = with_x("{standard}/{term}", "{person}\n1 {answer} @I1@")
  expect found.size == 1 and found[0].starts_with("10: error: one-way link: FAM @F1@")
}

test "a family's link in a new place needs an answer, but isn't one" {
  (term, back) = each(("CHIL", "FAMC"), ("FAM-HUSB", "FAMS"), ("FAM-WIFE", "FAMS"))
  family = "0 @F1@ FAM\n1 MARR\n2 _X @I1@"
  expect with_x("{standard}/{term}", "1 SEX F\n{family}") == [
    "10: warning: one-way link from an extension: FAM @F1@ has _X to INDI @I1@ (line 6), which has no {back} back",
  ]
  found = with_x("{standard}/{term}", "1 {back} @F1@\n{family}")
  expect found.size == 1 and found[0].starts_with("7: error: one-way link: INDI @I1@")
}

test "a person who's nested in a record can't answer for it" {
  expect with_x("{standard}/record-INDI", "1 _X\n2 FAMS @F1@\n0 @F1@ FAM\n1 WIFE @I1@")
    == ["10: error: one-way link: FAM @F1@ has WIFE to INDI @I1@ (line 6), which has no FAMS back"]
}

test "extensions add values, calendars and months" {
  expect with_x("urn:x", "1 SEX _X\n1 RESN LOCKED, _X\n1 BIRT\n2 DATE ABT _X 45 SNOW 0 _X") == []
  expect with_x("{standard}/{each("enum-ADOPTED", "later")}", "1 FAMC @VOID@\n2 PEDI _X") == []
  expect with_x("{standard}/cal-JULIAN", "1 BIRT\n2 DATE _X 29 FEB 1700") == []
  expect with_x("{standard}/month-FEB", "1 BIRT\n2 DATE 30 _X 1700")
    == ["8: error: DATE can't be \"30 _X 1700\": that month has no day 30"]
  expect with_x("urn:x", "1 BIRT\n2 DATE 1 _X 1700")
    == ["8: error: DATE can't be \"1 _X 1700\": the GREGORIAN calendar has no month _X"]
}

test "a tag has to be used as what it's declared to be" {
  (term, person, use) = each(
    ("month-JAN", "1 _X a", "a structure"),
    ("enum-BIRTH", "1 _X a", "a structure"),
    ("cal-JULIAN", "1 SEX _X", "a value"),
  )
  expect with_x("{standard}/{term}", person)
    == ["7: error: _X is used as {use}, but the header declares it as something else"]
}

test "a tag's place chooses among its declarations" {
  both =
    file_with(["_X {standard}/AGE", "_X {standard}/month-JAN"], "1 _X old\n1 BIRT\n2 DATE _X 1900")
  expect problems(both)
    == ["8: error: _X can't be \"old\": it takes an age such as 42y, 1y 6m or < 8d"]
  expect problems(file_with(["_X {standard}/AGE", "_X urn:x"], "1 _X old"))
    == ["8: warning: _X under INDI could mean more than one of its declarations"]
}

test "a tag that's both a family and the link to one still has its links checked" {
  file =
    file_with(["_X {standard}/record-FAM", "_X {standard}/FAMS"], "1 _X @F1@\n0 @F1@ _X\n1 MARR Y")
  expect problems(file).filter(found => found.contains(": error: ")) == [
    "8: error: one-way link: INDI @I1@ has _X to _X @F1@ (line 9), which has no HUSB or WIFE back",
  ]
}

// Structures that can't be in each other's places, with the start of a line that has each one.
table Alias | term: Str      | start: Str {
  person    | "record-INDI"  | "0 @I2@ INDI"
  family    | "record-FAM"   | "0 @F1@ FAM"
  note      | "record-SNOTE" | "0 @N1@ SNOTE"
  spouse    | "FAMS"         | "1 FAMS"
  adoption  | "ADOP-FAMC"    | "2 FAMC"
  child     | "CHIL"         | "1 CHIL"
  time      | "TIME"         | "3 TIME"
}

// Has two-way links, one-way links and a wrong time.
const aliased = """
  1 FAMS @F1@
  1 FAMC @F1@
  1 SNOTE @N1@
  1 BIRT
  2 DATE 1900
  3 TIME 25:00
  0 @I2@ INDI
  1 FAMS @F1@
  1 ADOP
  2 FAMC @F1@
  0 @F1@ FAM
  1 WIFE @I1@
  1 CHIL @I1@
  0 @N1@ SNOTE Hi
  """

fn faulty_lines(file: Str) -> List<Text> {
  problems(file)
    .filter(found => not found.contains("stands for the standard"))
    .map(found => found.words().list()[..2].join(" "))
}

test "a tag that stands for a different structure in each place is checked as that one" {
  (first, second) = (each(Alias.all), each(Alias.all))

  // One place can't tell two records apart.
  if first == second or [first, second].all(alias => alias.start.starts_with("0")) { return }

  var records = copy aliased
  for alias in [first, second] {
    records = records.replace(alias.start, "{alias.start.cut_last(' ').0} _X")
  }

  declarations: List<Text> = [first, second].map(alias => "_X {standard}/{alias.term}")
  expect faulty_lines(file_with([declarations[0], declarations[1]], records))
    == ["13: error:", "15: error:", "17: warning:"]
}

test "a tag is still ambiguous where two of its meanings could be" {
  (one, other) = each(("FAMS", "SEX"), ("FAMS", "later"), ("AGE", "TIME"))
  expect problems(file_with(["_X {standard}/{one}", "_X {standard}/{other}"], "1 _X a"))
    == ["8: warning: _X under INDI could mean more than one of its declarations"]
}

test "a tag with two unfamiliar URIs is ambiguous, and is still unfamiliar" {
  declarations = ["_X https://example.org/a"[..], "_X https://example.org/b"]
  for person in ["1 _X y", "1 _X y\n2 DATE last spring"] {
    file = file_with(declarations, person)
    expect problems(file)
      == ["8: warning: _X under INDI could mean more than one of its declarations"]
    expect copy_of(file) == file.bytes
  }
}

// Each line uses _X in one way. Each of its terms could be meant there, and none is at home there.
table Usage | line: Str                | terms: Str {
  structure | "1 _X"                   | "AGE DATE"
  value     | "1 SEX _X"               | "enum-BIRTH enum-ADOPTED AGE DATE"
  date_word | "1 BIRT\n2 DATE _X 1700" | "cal-JULIAN cal-HEBREW month-JAN"
}

test "a tag is ambiguous just when it has two different URIs that fit its use" {
  usage = each(Usage.all)
  uris = "{usage.terms} later".words().map(term => "{standard}/{term}") + ["urn:a", "urn:b"]
  for one in uris {
    for other in uris {
      found = problems(file_with(["_X {one}", "_X {other}"], usage.line))
      expect found.count(
        problem => problem.ends_with("could mean more than one of its declarations")
      ) == if one == other { 0 } else { 1 }
    }
  }
}

test "a link that's declared after a repeated and a malformed declaration is checked" {
  file = file_with(
    ["_A https://example.org/a", "_A https://example.org/a", "_B", "_PARTNER {standard}/FAMS"],
    "1 _PARTNER @F1@\n0 @F1@ FAM\n1 MARR Y",
  )
  expect problems(file) == [
    "6: warning: _A is already declared with this URI",
    "7: error: TAG can't be \"_B\": it takes an extension tag and a URI",
    "10: error: one-way link: INDI @I1@ has _PARTNER to FAM @F1@ (line 11), which has no HUSB or WIFE back",
    "10: warning: _PARTNER under INDI stands for the standard FAMS, which more programs would understand",
  ]
}

test "a continued declaration doesn't hide the link that a sound one declares" {
  file = file_with(
    ["_X {standard}/\n3 CONT FAMS", "_X {standard}/FAMS"],
    "1 _X @F1@\n0 @F1@ FAM\n1 MARR Y",
  )
  expect problems(file).filter(found => found.contains(": error: ")) == [
    "5: error: TAG can't be continued with CONT",
    "9: error: one-way link: INDI @I1@ has _X to FAM @F1@ (line 10), which has no HUSB or WIFE back",
  ]
}

test "a tag's only declaration counts, even if it's continued" {
  expect faulty_lines(
    file_with(["_X {standard}/FAMS\n3 CONT junk"], "1 _X @F1@\n0 @F1@ FAM\n1 MARR Y")
  ) == ["5: error:", "8: error:"]
}

table Declared | tag: Str | term: Str {
  spouse       | "_X"     | "FAMS"
  family       | "_X"     | "record-FAM"
  child        | "_C"     | "CHIL"
  month        | "_M"     | "month-FEB"
  unfamiliar   | "_U"     | "later"
}

fn Declared.line(self) -> Text { "2 TAG {@tag} {standard}/{@term}\n" }

// Each declaration makes a difference to the findings on these.
const declared_uses = """
  0 @I1@ INDI
  1 _X @F1@
  1 _U a
  1 BIRT
  2 DATE 30 _M 1900
  0 @F1@ _X
  1 _C @I1@
  0 TRLR
  """

type Slip =
  | repeated
  | empty
  | no_uri
  | two_words
  | extra_space
  | lower_case
  | not_utf8
  | wrong_tag
  | unreadable
  | wrapped
  | continued
  | repeated_and_continued
  | with_id

// Returns a second declaration of this tag, which is repeated or faulty.
fn Slip.lines(self, declared: Declared) -> List<u8> {
  tag = declared.tag
  text = match self {
    :repeated => declared.line()
    :empty => "2 TAG\n"
    :no_uri => "2 TAG {tag}\n"
    :two_words => "2 TAG {tag} urn:x urn:y\n"
    :extra_space => "2 TAG {tag}  urn:x\n"
    :lower_case => "2 TAG {tag.lower_ascii()} urn:x\n"
    :not_utf8 => return concat(["2 TAG {tag} urn:", [0xE9], "\n"])
    :wrong_tag => "2 TGA {tag} urn:x\n"
    :unreadable => "2TAG {tag} urn:x\n"
    :wrapped => "2 TAG {tag}\nurn:x\n"
    :continued => "2 TAG {tag} urn:\n3 CONT x\n"
    :repeated_and_continued => "{declared.line()}3 CONT x\n"
    :with_id => "2 @D@ TAG {tag} urn:x\n"
  }

  text.into_bytes()
}

// Each slip goes before the declaration at its position, or else last.
data Slipped { slip: Slip, declared: Declared, position: u8 }

test "no repeated or faulty declaration changes what the others mean" (slips: [Slipped]) {
  var header = copy "0 HEAD\n1 GEDC\n2 VERS 7.0\n1 SCHMA\n".bytes
  for at in 0..=Declared.all.size {
    for slipped in slips.filter(each => Int(each.position) % (Declared.all.size + 1) == at) {
      header.extend(slipped.slip.lines(slipped.declared))
    }

    if Declared.all.get(at) is some(declared) { header.extend(declared.line()) }
  }

  end = header.count(byte => byte == '\n')
  found = gedcom.process(concat([header, declared_uses])).report.findings
    .filter(finding => finding.line > end and not finding.message.contains("stands for"))
    .map(finding => "{finding.line - end}: {finding.severity.name}: {finding.message}")
  expect found.sorted() == [
    "2: error: one-way link: INDI @I1@ has _X to _X @F1@ (line {end + 6}), which has no HUSB or WIFE back",
    "5: error: DATE can't be \"30 _M 1900\": that month has no day 30",
    "7: error: one-way link: _X @F1@ has _C to INDI @I1@ (line {end + 1}), which has no FAMC back",
  ]
}
