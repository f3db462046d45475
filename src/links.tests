import ./helpers { problems, tree }

// The person is on line 4 with a link on line 5, and the family is on line 6 with a link on line 7.
fn pair(person_line: Str, family_line: Str) -> List<Text> {
  problems(tree("0 @I1@ INDI\n1 {person_line}\n0 @F1@ FAM\n1 {family_line}"))
}

test "a link from a person needs one back" {
  other = each("MARR Y", "HUSB @VOID@", "CHIL @VOID@")
  expect pair("FAMS @F1@", other) == [
    "5: error: one-way link: INDI @I1@ has FAMS to FAM @F1@ (line 6), which has no HUSB or WIFE back",
  ]
  expect pair("FAMC @F1@", other)
    == ["5: error: one-way link: INDI @I1@ has FAMC to FAM @F1@ (line 6), which has no CHIL back"]
}

test "a link from a family needs one back" {
  (tag, back) = each(("HUSB", "FAMS"), ("WIFE", "FAMS"), ("CHIL", "FAMC"))
  expect pair("SEX X", "{tag} @I1@") == [
    "7: error: one-way link: FAM @F1@ has {tag} to INDI @I1@ (line 4), which has no {back} back",
  ]
  expect pair("{back} @F1@", "{tag} @I1@") == []
}

test "a child's link doesn't answer a partner's" { expect pair("FAMS @F1@", "CHIL @I1@").size == 2 }

test "a record with no id is named by its line" {
  expect problems(tree("0 INDI\n1 FAMC @F1@\n0 @F1@ FAM\n1 MARR Y")) == [
    "5: error: one-way link: the INDI on line 4 has FAMC to FAM @F1@ (line 6), which has no CHIL back",
  ]
}

test "a link to a record that isn't there names both ends" {
  (record, tag) =
    each(("INDI", "FAMS"), ("INDI", "FAMC"), ("FAM", "HUSB"), ("FAM", "WIFE"), ("FAM", "CHIL"))
  expect problems(tree("0 @A@ {record}\n1 {tag} @B@"))
    == ["5: error: {tag} in {record} @A@ points to @B@, which isn't in this file"]
}

test "a misspelled link is an error, but still needs an answer and is one" {
  (id, pointer) = each(("@F1@", "@F1@ "), ("@f1@", "@f1@"))
  start = "0 @I1@ INDI\n1 FAMS {pointer}\n0 {id} FAM"
  expect problems(tree("{start}\n1 WIFE @I1@")).all(found => found.contains("isn't an id"))
  expect problems(tree("{start}\n1 MARR Y")).any(found => found.starts_with("5: error: one-way"))
}

test "a link with an extra space before its pointer is an error, but still answers" {
  expect pair("FAMS  @F1@", "WIFE @I1@")
    == ["5: error: FAMS in INDI @I1@ has more than one space before @F1@"]
}

test "if two people share an id, the family answers only the first" {
  person = "0 @I1@ INDI\n1 FAMS @F1@"
  expect problems(tree("{person}\n{person}\n0 @F1@ FAM\n1 WIFE @I1@")) == [
    "6: error: @I1@ is already the id of the record on line 4",
    "7: error: one-way link: INDI @I1@ has FAMS to FAM @F1@ (line 8), which has no HUSB or WIFE back",
  ]
}

test "a link on a line that can't be read doesn't count" {
  expect problems(tree("0 @I1@ INDI\n1FAMS @F1@\n0 @F1@ FAM\n1 WIFE @I1@")) == [
    "5: error: can't read this line, which needs a level and a tag",
    "7: error: one-way link: FAM @F1@ has WIFE to INDI @I1@ (line 4), which has no FAMS back",
  ]
}

test "a record whose first line is mistyped doesn't answer for the one before it" {
  people = "0 @I1@ INDI\n1 SEX F\n0@I2@ INDI\n1 SEX M\n1 FAMS @F1@"
  expect problems(tree("{people}\n0 @F1@ FAM\n1 WIFE @I1@")) == [
    "6: error: can't read this line, which needs a level and a tag",
    "10: error: one-way link: FAM @F1@ has WIFE to INDI @I1@ (line 4), which has no FAMS back",
  ]
}

test "links are still checked after a bad line" {
  found = problems(tree("0 @I1@ INDI\noops\n4 NAME Ann\n1 FAMC @F1@\n0 @F1@ FAM\n1 MARR Y"))
  expect found.size == 3 and found[2].starts_with("7: error: one-way link: INDI @I1@")
}

const events: List<Text> = ["BIRT", "CHR", "ADOP", "SLGC"]

test "an event whose family doesn't list the child is only a warning" {
  expect pair("{each(events)}\n2 FAMC @F1@", "MARR Y") == [
    "6: warning: one-way link from an event: INDI @I1@ has FAMC to FAM @F1@ (line 7), which has no CHIL back",
  ]
}

test "an event doesn't stand in for a child's own link" {
  expect pair("{each(events)}\n2 FAMC @F1@", "CHIL @I1@")
    == ["8: error: one-way link: FAM @F1@ has CHIL to INDI @I1@ (line 4), which has no FAMC back"]
}

fn couple(sex: Str, first_tag: Str, second_tag: Str) -> List<Text> {
  problems(
    tree(
      "0 @I1@ INDI\n1 SEX {sex}\n1 FAMS @F1@\n0 @I2@ INDI\n1 SEX {sex}\n1 FAMS @F1@\n"
        + "0 @F1@ FAM\n1 {first_tag} @I1@\n1 {second_tag} @I2@"
    )
  )
}

test "same-sex partners are never an error" {
  sex = each("M", "F", "X", "U")
  expect couple(sex, "HUSB", "WIFE") == []
  tag = each("HUSB", "WIFE")
  expect couple(sex, tag, tag) == [
    "12: warning: FAM has more than one {tag}, so other programs may drop one: "
      + "HUSB and WIFE each fit a partner of any sex",
  ]
}

test "a same-sex couple's ages at an event are only a warning" {
  (event, tag) = (each("MARR", "DIV", "RESI"), each("HUSB", "WIFE"))
  expect problems(tree("0 @F1@ FAM\n1 {event}\n2 {tag}\n3 AGE 30y\n2 {tag}\n3 AGE 31y")) == [
    "8: warning: {event} has more than one {tag}, so other programs may drop one: "
      + "HUSB and WIFE each fit a partner of any sex",
  ]
}

test "a child may have a single parent, an adoptive family and a foster family" {
  records = """
    0 @KID@ INDI
    1 ADOP
    2 FAMC @F2@
    3 ADOP HUSB
    1 FAMC @F1@
    2 PEDI BIRTH
    1 FAMC @F2@
    2 PEDI ADOPTED
    1 FAMC @F3@
    2 PEDI FOSTER
    0 @MUM@ INDI
    1 FAMS @F1@
    0 @DAD@ INDI
    1 FAMS @F2@
    0 @F1@ FAM
    1 WIFE @MUM@
    1 CHIL @KID@
    0 @F2@ FAM
    1 HUSB @DAD@
    1 WIFE @VOID@
    1 CHIL @KID@
    0 @F3@ FAM
    1 CHIL @KID@
    """
  expect problems(tree(records)) == []
}

test "one event that names two families is only a warning" {
  event = each(events)
  families = "0 @F1@ FAM\n1 CHIL @I1@\n0 @F2@ FAM\n1 CHIL @I1@"
  person = "0 @I1@ INDI\n1 {event}\n2 FAMC @F1@\n2 FAMC @F2@\n1 FAMC @F1@\n1 FAMC @F2@"
  expect problems(tree("{person}\n{families}")) == [
    "7: warning: {event} has more than one FAMC, so other programs may drop one: "
      + "give each family its own event",
  ]
}

type Few = Int where 0 <= it <= 2

// The ways to state a tie. `before` and `after` are the lines around the one that has the pointer.
table Way  | tag: Str | is_child: Bool | before: Str | after: Str {
  husband  | "1 HUSB" | false          | ""          | ""
  wife     | "1 WIFE" | false          | ""          | "2 PHRASE Partner"
  child    | "1 CHIL" | true           | ""          | ""
  spouse   | "1 FAMS" | false          | ""          | "2 NOTE Eloped"
  born     | "1 FAMC" | true           | ""          | ""
  adopted  | "1 FAMC" | true           | ""          | "2 PEDI ADOPTED"
  doubted  | "1 FAMC" | true           | ""          | "2 STAT DISPROVEN"
  birth    | "2 FAMC" | true           | "1 BIRT"    | ""
  baptism  | "2 FAMC" | true           | "1 CHR"     | ""
  adoption | "2 FAMC" | true           | "1 ADOP"    | "3 ADOP WIFE"
  sealing  | "2 FAMC" | true           | "1 SLGC"    | ""
}

fn Way.is_by_family(self) -> Bool { self is :husband | :wife | :child }

fn Way.is_by_event(self) -> Bool { not @before.is_empty() }

data Statement { person: Few, family: Few, way: Way }

table Sex | letter: Str {
  male    | "M"
  female  | "F"
  other   | "X"
  unknown | "U"
}

// Writes three people and three families. Returns the file's lines, with what each one states.
fn written(statements: [Statement], sexes: [Sex; 3]) -> List<(Text, Statement?)> {
  var file = List<(Text, Statement?)>()
  for n in 0..3 {
    file.push(("0 @I{n}@ INDI", none))
    file.push(("1 SEX {sexes[n].letter}", none))
    for s in statements.filter(s => s.person == n and not s.way.is_by_family()) {
      file.append(lines_of(s, "@F{s.family}@"))
    }

    file.push(("0 @F{n}@ FAM", none))
    for s in statements.filter(s => s.family == n and s.way.is_by_family()) {
      file.append(lines_of(s, "@I{s.person}@"))
    }
  }

  file
}

fn lines_of(s: Statement, pointer: Str) -> List<(Text, Statement?)> {
  lines: List<(Text, Statement?)> = [
    (s.way.before, none),
    ("{s.way.tag} {pointer}", s),
    (s.way.after, none),
  ]
  lines.filter(line => not line.0.is_empty())
}

// Returns all the errors, and the warnings about links.
fn blamed_in(file: [(Text, Statement?)]) -> List<Text> {
  problems(tree(file.map(line => line.0).join("\n")))
    .filter(found => found.contains(": error: ") or found.contains("one-way"))
}

test "what's blamed is exactly the one-way links, each with both records" (
  statements: [Statement],
  sexes: [Sex; 3],
) {
  file = written(statements, sexes)
  var blamed = blamed_in(file)
  for at, (_, stated) in reverse file {
    s = stated else continue
    is_answered = statements.any(other => {
      other.way.is_by_family() != s.way.is_by_family()
        and not other.way.is_by_event()
        and other.person == s.person
        and other.family == s.family
        and other.way.is_child == s.way.is_child
    })

    if is_answered { continue }
    found = blamed.pop() else ""
    severity = if s.way.is_by_event() { "warning" } else { "error" }
    expect found.starts_with("{at + 4}: {severity}: one-way link")
    expect found.contains("INDI @I{s.person}@") and found.contains("FAM @F{s.family}@")
  }

  expect blamed == []
}

test "no family whose links go both ways is an error" (statements: [Statement], sexes: [Sex; 3]) {
  var both_ways = copy statements
  for s in statements {
    if not s.way.is_by_family() {
      both_ways.push(Statement { ..s, way: if s.way.is_child { :child } else { :wife } })
    }

    if s.way.is_by_family() or s.way.is_by_event() {
      both_ways.push(Statement { ..s, way: if s.way.is_child { :born } else { :spouse } })
    }
  }

  expect blamed_in(written(both_ways, sexes)) == []
}

test "spaces around pointers don't change which links are one-way" (
  statements: [Statement],
  before: Few,
  after: Few,
) {
  file = written(statements, [:female, :male, :other])
  spaced = file.map(((line, stated)) => {
    padded = line.replace(" @", " {" ".repeat(before)}@") + " ".repeat(after)
    (if stated is none { line } else { padded }, stated)
  })

  expect blamed_in(spaced).filter(found => found.contains("one-way")) == blamed_in(file)
}
