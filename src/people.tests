import sim
import ./helpers { declaring, errors, selected_lines, tree }
import ./marks
import ./report { Report }

// Returns the ids of the people and families that are hidden for 1920.
fn hidden_in(written: Str) -> List<Text> {
  file = tree(written)
  expect errors(file) == []

  selected_lines(file, hidden_records).map(line => "{line.words().list()[1]}")
}

fn hidden_records(found: Tree) -> Selection {
  var report = Report.new()
  hidden = find_hidden(found, records.index(found, edit report), marks.find_marked(found), 1920)
  Selection.of(found.outline, id => hidden.people.has(id) or hidden.families.has(id))
}

fn is_hidden(details: Str) -> Bool {
  declarations = declaring([
    ("_DIED", "DEAT"),
    ("_BORN", "BIRT"),
    ("_WHEN", "DATE"),
    ("_WHERE", "PLAC"),
    ("_WORDS", "PHRASE"),
    ("_JEWISH", "cal-HEBREW"),
  ])
  hidden_in("{declarations}\n0 @I1@ INDI\n{details}") == ["@I1@"]
}

test "a death, a burial or a cremation needs Y, a date or a place" {
  event = each("DEAT", "BURI", "CREM", "_DIED")
  for sign in [
    " Y",
    "\n2 DATE 2020",
    "\n2 DATE\n3 PHRASE Lately",
    "\n2 PLAC York",
    "\n2 _WHERE York",
  ] {
    expect not is_hidden("1 BIRT\n2 DATE 1980\n1 {event}{sign}")
  }

  for other in ["", "\n2 NOTE Not found yet", "\n2 SDATE 1800", "\n2 _X\n3 DATE 1800"] {
    expect is_hidden("1 {event}{other}")
  }
}

// Returns a field of a form, on up to three lines. Each # is a gap that's left blank or filled in.
fn draw_field(level: Int, tags: [Str]) -> Text {
  starts = ["{level} {sim.one_of(tags)}"] + List.filled(Sim.below(3), "{level + 1} CONT")
  starts.map(start => "\n{start}{sim.one_of(["", " #", "  #", " ,#", " , #, ,  "])}").join("")
}

test "a death's form counts just when its date or its place is filled in" (_run: u32) {
  date = "\n2 {sim.one_of(["DATE", "_WHEN"])}"
  place = draw_field(2, ["PLAC", "_WHERE"])
  details = sim.one_of(["", date, date + draw_field(3, ["PHRASE", "_WORDS"])])
    + sim.one_of(["", place, "{place}\n3 FORM Town, County\n3 _WORDS Unknown"])
  form = "1 BIRT\n2 DATE 1990\n1 {sim.one_of(["DEAT", "BURI", "CREM", "_DIED"])}{details}"
  expect is_hidden(form.replace("#", ""))
  for at, byte in form.bytes {
    if byte != '#' { continue }
    expect not is_hidden(
      "{form[..at]}{sim.one_of(["York", "?", "京"])}{form[at..]}".replace("#", "")
    )
  }
}

test "nothing else is a death" {
  expect is_hidden(each("1 PROB Y", "1 NO DEAT", "1 _X\n2 DEAT Y", "1 NAME Ann\n2 _DIED Y"))
}

test "a marked person is hidden, though dead or old" {
  expect is_hidden("1 RESN PRIVACY\n{each("1 DEAT Y", "1 BIRT\n2 DATE 1700")}")
}

test "an early event or attribute makes a person old, even if it's marked" {
  event = each("BIRT", "CENS", "WILL", "OCCU Spy", "RESI York", "EVEN Flood\n2 TYPE x", "_BORN")
  for date in ["DATE 1919", "_WHEN 1919", "DATE _JEWISH 5679", "RESN PRIVACY\n2 DATE 1919"] {
    expect not is_hidden("1 {event}\n2 {date}")
  }

  expect is_hidden("1 {event}\n2 {each("DATE 1920", "DATE _JEWISH 5680", "SDATE 1800")}")
}

test "no other date makes a person old" {
  expect is_hidden(
    each(
      "1 BAPL\n2 DATE 1900",
      "1 NO MARR\n2 DATE TO 1900",
      "1 CHAN\n2 DATE 1 JAN 1900",
      "1 NAME Ann\n2 _WHEN 1900",
      "1 _MILT\n2 DATE 1900",
      "1 BIRT\n2 SOUR @VOID@\n3 DATA\n4 DATE 1900",
    )
  )
}

test "nobody is old whose birth names the year or a later one" {
  census = "1 CENS\n2 DATE 1911"
  date = each("1920", "BEF 1950", "AFT 1920", "BET 1900 AND 1920", "1900\n1 _BORN\n2 DATE 1980")
  expect is_hidden("{census}\n1 BIRT\n2 DATE {date}")
  expect not is_hidden("{census}\n1 BIRT\n2 DATE {each("ABT 1919", "AFT 1900", "_MAYAN 2000")}")
}

// Three generations, of whom each is the only partner in the family of the next.
fn line_of_descent(middle: Str, last_family: Str) -> Text {
  "0 @I1@ INDI\n1 FAMS @F1@\n0 @F1@ FAM\n1 WIFE @I1@\n1 CHIL @I2@\n"
    + "0 @I2@ INDI\n1 FAMC @F1@\n1 FAMS @F2@\n1 {middle}\n"
    + "0 @F2@ FAM\n1 HUSB @I2@\n1 CHIL @I3@\n1 {last_family}\n0 @I3@ INDI\n1 FAMC @F2@"
}

test "age passes from a family to its partners and their parents, but not to its children" {
  expect hidden_in(line_of_descent("SEX M", "{each("MARR", "RESI")}\n2 DATE 1919")) == ["@I3@"]
  expect hidden_in(line_of_descent("SEX M", each("MARR\n2 DATE 1920", "SLGS\n2 DATE 1900")))
    == ["@I1@", "@F1@", "@I2@", "@F2@", "@I3@"]
}

test "age passes through someone who's marked, but not through someone who was born late" {
  married = "MARR\n2 DATE 1900"
  expect hidden_in(line_of_descent("RESN PRIVACY", married)) == ["@I2@", "@F2@", "@I3@"]
  expect hidden_in(line_of_descent("BIRT\n2 DATE 1980", married))
    == ["@I1@", "@F1@", "@I2@", "@F2@", "@I3@"]
}

test "a dead child doesn't make their parent old" {
  expect hidden_in(line_of_descent("DEAT Y", "NCHI 1")) == ["@I1@", "@F1@", "@I3@"]
}

test "a marked family is hidden, and its partners needn't be" {
  expect hidden_in(line_of_descent("BIRT\n2 DATE 1900", "RESN PRIVACY")) == ["@F2@", "@I3@"]
}

// A family with these lines, and a dead person who's linked to it as `back` says.
fn is_family_hidden(details: Str, back: Str) -> Bool {
  declarations = declaring([("_SPOUSE", "FAM-WIFE")])
  hidden_in("{declarations}\n0 @F1@ FAM\n{details}\n0 @I1@ INDI\n1 DEAT Y\n{back}").has("@F1@")
}

test "a @VOID@ partner hides a family that isn't old, under any tag and in either order" {
  void = "1 {each("WIFE", "HUSB", "_SPOUSE")} @VOID@"
  couple = each("1 HUSB @I1@\n{void}", "{void}\n1 HUSB @I1@")
  expect is_family_hidden(couple, "1 FAMS @F1@\n1 BIRT\n2 DATE 1850")
  expect is_family_hidden("{couple}\n1 MARR\n2 DATE {each("1920", "85")}", "1 FAMS @F1@")
  expect not is_family_hidden("{couple}\n1 {each("MARR", "RESI")}\n2 DATE 1919", "1 FAMS @F1@")
}

test "only a family's own links are its partners" {
  expect not is_family_hidden("1 HUSB @I1@\n1 MARR\n2 _SPOUSE @VOID@", "1 FAMS @F1@")
  expect is_family_hidden("1 MARR\n2 _SPOUSE @I1@", "1 SEX F")
}

test "an old child shows a family with no partner, though marked, but a dead one doesn't" {
  old_child = "1 FAMC @F1@\n1 CENS\n2 DATE 1911"
  expect not is_family_hidden("1 CHIL @I1@", old_child + each("", "\n1 RESN PRIVACY"))
  expect is_family_hidden("1 CHIL @I1@", each("1 FAMC @F1@", "{old_child}\n1 BIRT\n2 DATE 1980"))
}

test "someone who's their own ancestor isn't old for that" {
  cycle = "0 @F1@ FAM\n1 WIFE @I1@\n1 CHIL @I1@\n0 @I1@ INDI\n1 FAMS @F1@\n1 FAMC @F1@"
  expect hidden_in(cycle) == ["@F1@", "@I1@"]
  expect hidden_in("{cycle}\n1 BIRT\n2 DATE 1900") == []
}

test "a family that only an adoption names doesn't have that child" {
  child = "0 @I2@ INDI\n1 ADOP\n2 DATE 1900\n2 FAMC @F1@"
  expect hidden_in("0 @I1@ INDI\n1 FAMS @F1@\n0 @F1@ FAM\n1 WIFE @I1@\n{child}") == ["@I1@", "@F1@"]
}
