// Compares private copies with a slow model, which follows README.md's rules one by one and shares
// no code with the program.
import sim
import ./dates { Year }
import ./drops { Tag }
import ./gedcom
import ./helpers { classified, declaring, errors, tree }
import ./outline { Id }

type Few = Int where 0 <= it <= 2

table Sort | letter: Str | tag: Str {
  person   | "I"         | "INDI"
  family   | "F"         | "FAM"
  other    | "X"         | "_THING"
}

data Record { sort: Sort, number: Few }

fn Record.id(self) -> Text { "@{@sort.letter}{@number}@" }

// Each of these may be in a record of any sort.
type Detail =
  | mark
  | event(birth: Bool, year: Text, is_marked: Bool)
  | death(sign: Text)
  | unrecorded(is_child: Bool)
  | pointer(Record, is_marked: Bool)
  | pointer_in_pointer(Record, Record)

data Tie { person: Few, family: Few, is_child: Bool, is_marked: Bool }

fn mark_at(level: Int, is_marked: Bool) -> Text {
  if is_marked { "{level} _RULE PRIVACY\n" } else { "" }
}

fn written(detail: Detail, owner: Sort) -> Text {
  match detail {
    :mark => if owner is :other { "1 RESN PRIVACY\n" } else { "1 RESN CONFIDENTIAL\n" }
    :event(birth, year, is_marked) => {
      tag = if birth and owner is :person { "BIRT" } else { "CENS" }
      "1 {tag}\n2 DATE {year}\n{mark_at(2, is_marked)}"
    }
    :death(sign) => if owner is :family { "1 DIV{sign}\n" } else { "1 DEAT{sign}\n" }
    :unrecorded(is_child) => {
      tags = if owner is :family { ("CHIL", "HUSB") } else { ("FAMC", "FAMS") }
      if owner is :other { return "1 _SEE @VOID@\n" }
      "1 {if is_child { tags.0 } else { tags.1 }} @VOID@\n2 _ABOUT someone\n"
    }
    :pointer(to, is_marked) => "1 _SEE {to.id()}\n{mark_at(2, is_marked)}"
    :pointer_in_pointer(outer, inner) => "1 _SEE {outer.id()}\n2 _ALSO {inner.id()}\n"
  }
}

// Writes three records of each sort. A record can have only one RESN, so no detail is repeated.
fn file_of(details: [(Record, Detail)], ties: [Tie]) -> Text {
  var text = declaring([("_RULE", "RESN")]) + "\n"
  for number in 0..3 {
    for sort in Sort.all {
      record = Record { sort, number }
      text.add("0 {record.id()} {sort.tag}\n")
      for detail in Set.of(details.filter(d => d.0 == record).map(d => written(d.1, sort))) {
        text.add(detail)
      }

      for tie in ties {
        under = "2 _ABOUT a link\n{mark_at(2, tie.is_marked)}"
        if sort is :person and tie.person == number {
          text.add("1 {if tie.is_child { "FAMC" } else { "FAMS" }} @F{tie.family}@\n{under}")
        } else if sort is :family and tie.family == number {
          text.add("1 {if tie.is_child { "CHIL" } else { "WIFE" }} @I{tie.person}@\n{under}")
        }
      }
    }
  }

  tree(text.trim_end())
}

data Row { text: Text, level: Int, id: Text, tag: Text, value: Text, parent: Int?, record: Int }

fn rows_of(file: Str) -> List<Row> {
  var rows = List<Row>()
  for at, text in file.lines() {
    var words = text.words().map(word => "{word}")
    level = words.remove(0).to_int() else panic("no level")
    id = if words[0].starts_with("@") { words.remove(0) } else { "" }
    parent = rows.find_last_where(row => row.level < level)
    record = if parent is some(above) { rows[above].record } else { at }
    rows.push(Row { text, level, id, tag: words[0], value: words[1..].join(" "), parent, record })
  }

  rows
}

// Adds each row that the rule calls for, given those so far, until there are no more.
fn closure(rows: [Row], rule: fn(Int, Set<Int>) -> Bool) -> Set<Int> {
  var found = Set<Int>()
  while range_of(rows).first_where(at => not found.has(at) and rule(at, found)) is some(next) {
    found.add(next)
  }

  found
}

fn range_of(rows: [Row]) -> List<Int> { List.filled_by(rows.size, at => at) }

fn has_child(rows: [Row], parent: Int, is_wanted: fn(Int) -> Bool) -> Bool {
  range_of(rows).any(at => rows[at].parent == parent and is_wanted(at))
}

fn points_into(rows: [Row], at: Int, targets: Set<Int>) -> Bool {
  targets.any(target => rows[target].id != "" and rows[target].id == rows[at].value)
}

fn is_marked(rows: [Row], at: Int) -> Bool {
  has_child(rows, at, child => rows[child].tag is "RESN" | "_RULE")
}

fn has_event(rows: [Row], at: Int, tags: [Str], values: [Str]) -> Bool {
  has_child(rows, at, event => {
    tags.has(rows[event].tag) and has_child(rows, event, detail => values.has(rows[detail].value))
  })
}

fn has_link(rows: [Row], at: Int, tag: Str, targets: Set<Int>) -> Bool {
  has_child(rows, at, link => rows[link].tag == tag and points_into(rows, link, targets))
}

fn is_dead(rows: [Row], at: Int) -> Bool {
  has_child(rows, at, event => rows[event].text == "1 DEAT Y")
    or has_event(rows, at, ["DEAT"], [", York"])
}

// Returns the old people, and the families that have an early event or an old child.
fn aged_records(rows: [Row]) -> Set<Int> {
  closure(rows, (at, found) => {
    if rows[at].tag is not "INDI" | "FAM" or has_event(rows, at, ["BIRT"], ["1920"]) {
      return false
    }

    has_event(rows, at, ["BIRT", "CENS"], ["1000", "1919"])
      or has_link(rows, at, "FAMS", found)
      or has_link(rows, at, "CHIL", found)
  })
}

fn hidden_people(rows: [Row]) -> Set<Int> {
  aged = aged_records(rows)
  closure(rows, (at, _) => {
    rows[at].tag == "INDI" and (is_marked(rows, at) or not (aged.has(at) or is_dead(rows, at)))
  })
}

fn hidden_families(rows: [Row], people: Set<Int>) -> Set<Int> {
  aged = aged_records(rows)
  closure(rows, (at, _) => {
    if rows[at].tag != "FAM" { return false }
    has_void_partner = has_child(rows, at, link => rows[link].text == "1 HUSB @VOID@")
    has_partner = has_child(rows, at, link => rows[link].tag is "HUSB" | "WIFE")
    is_marked(rows, at)
      or has_link(rows, at, "WIFE", people)
      or ((has_void_partner or not has_partner) and not aged.has(at))
  })
}

// Each drawn tree declares _RULE as RESN.
fn is_dropped(row: Row, tags: [Tag]) -> Bool {
  tags.any(tag => tag == row.tag or (tag == "RESN" and row.tag == "_RULE"))
}

// People, families and their links stay. Anything else goes if it's in something hidden, marked or
// dropped, or points to a hidden person or a removed record.
fn removed_rows(rows: [Row], people: Set<Int>, tags: [Tag]) -> Set<Int> {
  families = hidden_families(rows, people)
  closure(rows, (at, found) => {
    row = rows[at]
    if row.tag is "INDI" | "FAM" | "FAMS" | "FAMC" | "HUSB" | "WIFE" | "CHIL" { return false }
    people.has(row.record)
      or families.has(row.record)
      or points_into(rows, at, people)
      or points_into(rows, at, found)
      or is_marked(rows, at)
      or is_dropped(row, tags)
      or is_dropped(rows[row.record], tags)
      or (row.parent is some(parent)
        and (found.has(parent)
          or is_dropped(rows[parent], tags)
          or is_marked(rows, parent)
          or points_into(rows, parent, people)))
  })
}

// Returns the records that only removed lines lead to.
fn leftover_records(rows: [Row], removed: Set<Int>) -> Set<Int> {
  led_to = closure(rows, (at, found) => {
    rows[at].tag == "_THING" and range_of(rows).any(from => {
      rows[from].value == rows[at].id and (removed.has(from) or found.has(rows[from].record))
    })
  })

  needed = closure(rows, (at, found) => {
    led_to.has(at) and range_of(rows).any(from => {
      rows[from].value == rows[at].id
        and not removed.has(from)
        and (found.has(rows[from].record) or not led_to.has(rows[from].record))
    })
  })

  led_to.difference(needed)
}

// Two of these are early, one is late, and one is too short to be either.
const years: List<Text> = ["1000", "1919", "1920", "999"]

const signs_of_death: List<Text> = [" Y", "\n2 PLAC , York", "\n2 PLAC , ,", "\n2 DATE"]

fn draw_record() -> Record { Record { sort: sim.one_of(Sort.all), number: Sim.below(3) } }

fn draw_detail() -> Detail {
  is_marked = Sim.below(5) == 0
  match Sim.below(15) {
    0 => :mark
    1..=2 => :death(sim.one_of(signs_of_death))
    3..=6 => :event(Sim.below(2) == 0, sim.one_of(years), is_marked)
    7..=10 => :pointer(draw_record(), is_marked)
    11..=13 => :unrecorded(Sim.below(3) == 0)
    else => :pointer_in_pointer(draw_record(), draw_record())
  }
}

// The rules only meet in a tree with many details, so these are drawn evenly, and not as a list.
fn draw_file() -> Text {
  details = List.filled_by(8 + Sim.below(16), _ => (draw_record(), draw_detail()))
  ties = List.filled_by(Sim.below(6), _ => Tie {
    person: Sim.below(3),
    family: Sim.below(3),
    is_child: Sim.below(2) == 0,
    is_marked: Sim.below(5) == 0,
  })

  file_of(details, ties)
}

// Returns the private copy, and how many people it hides.
fn model_copy(file: Str, tags: [Tag]) -> (Text, Int) {
  rows = rows_of(file)
  people = hidden_people(rows)
  removed = removed_rows(rows, people, tags)
  leftovers = leftover_records(rows, removed)
  var expected = "\u{FEFF}"
  for at, row in rows {
    if not removed.has(at) and not leftovers.has(row.record) { expected.add("{row.text}\n") }
    if people.has(at) { expected.add("1 NAME Private\n") }
  }

  (expected, people.size)
}

fn expect_model(file: Str, tags: [Tag]) {
  (expected, hidden) = model_copy(file, tags)
  outcome = gedcom.process(file, 1920, tags)
  expect outcome.clean_copy()?.utf8_lossy() == expected
  expect outcome.privacy_summary() == "people hidden: {hidden} of 3"
  expect errors(expected) == []
}

test "a private copy is the model's, and has no errors" (_run: u32) {
  expect_model(draw_file(), [])
}

const droppable: List<Tag> = [
  "BIRT", "CENS", "DATE", "DEAT", "RESN", "FAMC", "WIFE", "FAM", "SSN", "_RULE", "_SEE", "_ALSO",
  "_ABOUT", "_THING",
]

test "a copy with dropped tags is the model's, and brings nothing back" (_run: u32) {
  file = draw_file()
  tags = List.filled_by(1 + Sim.below(3), _ => sim.one_of(droppable))
  expect_model(file, tags)
  expect is_part_of(private_paths(file, 1920, tags), private_paths(file, 1920, []))
}

const sample: [u8] = embed "../test/every_record.ged"

// Returns each line with all the lines that it's under.
fn paths_in(file: Str) -> List<Text> {
  var paths = List<Text>()
  for row in rows_of(file) {
    paths.push(if row.parent is some(parent) { "{paths[parent]} > {row.text}" } else { row.text })
  }

  paths
}

fn private_paths(file: Str, year: Year, tags: [Tag]) -> List<Text> {
  private = gedcom.process(file, year, tags).clean_copy() else panic("no copy")
  expect errors(private) == []
  paths_in(private.utf8_lossy().trim_prefix("\u{FEFF}"))
}

fn is_part_of(part: [Text], whole: [Text]) -> Bool {
  var unmatched = part
  for path in whole {
    if unmatched.first() == path { unmatched = unmatched[1..] }
  }

  unmatched.is_empty()
}

test "whichever line of a full sample is marked, what must hold of a private copy does" {
  declared = sample.utf8_lossy()
    .replace("1 SCHMA", declaring([("_RULE", "RESN")]))
    .replace("1 RESN CONFIDENTIAL, LOCKED\n", "")
  rows = rows_of(declared)
  for at, row in rows {
    if row.tag is "CONT" | "TRLR" { continue }
    var lines = rows.map(each => "{each.text}\n")
    end = range_of(rows).first_where(next => next > at and rows[next].tag != "CONT")
      else panic("no TRLR")
    lines.insert(end, "{mark_at(row.level + 1, true)}{row.level + 1} _SECRET\n")
    file = lines.join("")
    private = gedcom.process(file, 1950).clean_copy() else panic("no copy")
    expect errors(private) == []

    kept = paths_in(private.utf8_lossy().trim_prefix("\u{FEFF}").replace("1 NAME Private\n", ""))
    expect not kept.any(path => path.ends_with("_SECRET") or path.ends_with("PRIVACY"))

    var unmatched = kept[..]
    for path in paths_in(file) {
      if unmatched.first() == path {
        unmatched = unmatched[1..]
      } else {
        expect not is_place_in_family(path)
      }
    }

    expect unmatched.is_empty()
  }
}

// These are all the lines that a private copy can't do without, if it needs no declarations.
fn is_needed(path: Str) -> Bool {
  is_place_in_family(path)
    or path is "0 HEAD" | "0 HEAD > 1 GEDC" | "0 HEAD > 1 GEDC > 2 VERS 7.0" | "0 TRLR"
    or (not path.contains(" > ") and path.words().get(2) is some("INDI" | "FAM"))
    or path.ends_with("INDI > 1 NAME Private")
}

fn has_tag(path: Str, tag: Str) -> Bool {
  path.replace("AGE > 30y", "AGE").split_text(" > ").any(line => rows_of(line)[0].tag == tag)
}

test "whichever tag of a full sample is dropped, what must hold of a private copy does" {
  file = sample.utf8_lossy().replace("1 RESN CONFIDENTIAL, LOCKED\n", "1 RESN LOCKED\n")
  whole = private_paths(file, 1950, [])
  for name in Set.of(rows_of(file).map(row => row.tag)) {
    tag = Tag(name)
    kept = private_paths(file, 1950, [tag])
    expect is_part_of(kept, whole)
    expect kept.filter(is_needed) == whole.filter(is_needed)
    expect kept.filter(path => has_tag(path, tag) and not is_needed(path)) == []
  }
}

test "whichever line of a full sample has a declared tag, dropping SCHMA causes no error" {
  file = sample.utf8_lossy().replace("1 RESN CONFIDENTIAL, LOCKED\n", "")
  found = classified(file)
  for id: Id, node in found.outline.nodes {
    kind = found.kind(id) else continue
    if kind is :head | :gedc | :gedc_vers | :schma | :tag | :trlr { continue }
    var lines = file.lines().map(line => "{line}\n")
    lines[node.number - 1] = lines[node.number - 1].replace(" {node.line.tag}", " _X")
    declared = lines.join("").replace("1 SCHMA", declaring([("_X", kind.term)]))
    expect private_paths(declared, 1950, ["SCHMA"]).filter(path => not path.contains("SCHMA"))
      == private_paths(declared, 1950, []).filter(path => not path.contains("SCHMA"))
  }
}

fn is_place_in_family(path: Str) -> Bool {
  ["INDI > 1 FAMS", "INDI > 1 FAMC", "FAM > 1 HUSB", "FAM > 1 WIFE", "FAM > 1 CHIL"].any(link => {
    path.contains(link) and path.count(" > ") == 1
  })
}
