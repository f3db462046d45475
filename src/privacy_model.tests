// Compares private copies with a slow model, which follows README.md's rules one by one and shares
// no code with the program.
import sim
import ./drawn_trees { draw_file }
import ./drops { Tag }
import ./gedcom
import ./helpers { errors }
import ./plain_rows { Row, is_part_of, private_paths, rows_of }

// Adds each row that the rule calls for, given those so far, until there are no more.
fn closure(rows: [Row], rule: fn(Int, Set<Int>) -> Bool) -> Set<Int> {
  var found = Set<Int>()
  while range_of(rows).first_where(at => not found.has(at) and rule(at, found)) is some(next) {
    found.add(next)
  }

  found
}

fn range_of(rows: [Row]) -> List<Int> { List.filled_by(rows.size, at => at) }

fn has_child(rows: [Row], parent: Int, is_wanted: fn(Int) -> Bool) -> Bool {
  range_of(rows).any(at => rows[at].parent == parent and is_wanted(at))
}

fn points_into(rows: [Row], at: Int, targets: Set<Int>) -> Bool {
  targets.any(target => rows[target].id != "" and rows[target].id == rows[at].value)
}

fn is_marked(rows: [Row], at: Int) -> Bool {
  has_child(rows, at, child => rows[child].tag is "RESN" | "_RULE")
}

fn has_event(rows: [Row], at: Int, tags: [Str], values: [Str]) -> Bool {
  has_child(rows, at, event => {
    tags.has(rows[event].tag) and has_child(rows, event, detail => values.has(rows[detail].value))
  })
}

fn has_link(rows: [Row], at: Int, tag: Str, targets: Set<Int>) -> Bool {
  has_child(rows, at, link => rows[link].tag == tag and points_into(rows, link, targets))
}

fn is_dead(rows: [Row], at: Int) -> Bool {
  has_child(rows, at, event => rows[event].text == "1 DEAT Y")
    or has_event(rows, at, ["DEAT"], [", York"])
}

// Returns the old people, and the families that have an early event or an old child.
fn aged_records(rows: [Row]) -> Set<Int> {
  closure(rows, (at, found) => {
    if rows[at].tag is not "INDI" | "FAM" or has_event(rows, at, ["BIRT"], ["1920"]) {
      return false
    }

    has_event(rows, at, ["BIRT", "CENS"], ["1000", "1919"])
      or has_link(rows, at, "FAMS", found)
      or has_link(rows, at, "CHIL", found)
  })
}

fn hidden_people(rows: [Row]) -> Set<Int> {
  aged = aged_records(rows)
  closure(rows, (at, _) => {
    rows[at].tag == "INDI" and (is_marked(rows, at) or not (aged.has(at) or is_dead(rows, at)))
  })
}

fn hidden_families(rows: [Row], people: Set<Int>) -> Set<Int> {
  aged = aged_records(rows)
  closure(rows, (at, _) => {
    if rows[at].tag != "FAM" { return false }
    has_void_partner = has_child(rows, at, link => rows[link].text == "1 HUSB @VOID@")
    has_partner = has_child(rows, at, link => rows[link].tag is "HUSB" | "WIFE")
    is_marked(rows, at)
      or has_link(rows, at, "WIFE", people)
      or ((has_void_partner or not has_partner) and not aged.has(at))
  })
}

// Each drawn tree declares _RULE as RESN.
fn is_dropped(row: Row, tags: [Tag]) -> Bool {
  tags.any(tag => tag == row.tag or (tag == "RESN" and row.tag == "_RULE"))
}

// People, families and their links stay. Anything else goes if it's in something hidden, marked or
// dropped, or points to a hidden person or a removed record.
fn removed_rows(rows: [Row], people: Set<Int>, tags: [Tag]) -> Set<Int> {
  families = hidden_families(rows, people)
  closure(rows, (at, found) => {
    row = rows[at]
    if row.tag is "INDI" | "FAM" | "FAMS" | "FAMC" | "HUSB" | "WIFE" | "CHIL" { return false }
    people.has(row.record)
      or families.has(row.record)
      or points_into(rows, at, people)
      or points_into(rows, at, found)
      or is_marked(rows, at)
      or is_dropped(row, tags)
      or is_dropped(rows[row.record], tags)
      or (row.parent is some(parent)
        and (found.has(parent)
          or is_dropped(rows[parent], tags)
          or is_marked(rows, parent)
          or points_into(rows, parent, people)))
  })
}

// Returns the records that only removed lines lead to.
fn leftover_records(rows: [Row], removed: Set<Int>) -> Set<Int> {
  led_to = closure(rows, (at, found) => {
    rows[at].tag == "_THING" and range_of(rows).any(from => {
      rows[from].value == rows[at].id and (removed.has(from) or found.has(rows[from].record))
    })
  })

  needed = closure(rows, (at, found) => {
    led_to.has(at) and range_of(rows).any(from => {
      rows[from].value == rows[at].id
        and not removed.has(from)
        and (found.has(rows[from].record) or not led_to.has(rows[from].record))
    })
  })

  led_to.difference(needed)
}

// Returns the private copy, and how many people it hides.
fn model_copy(file: Str, tags: [Tag]) -> (Text, Int) {
  rows = rows_of(file)
  people = hidden_people(rows)
  removed = removed_rows(rows, people, tags)
  leftovers = leftover_records(rows, removed)
  var expected = "\u{FEFF}"
  for at, row in rows {
    if not removed.has(at) and not leftovers.has(row.record) { expected.add("{row.text}\n") }
    if people.has(at) { expected.add("1 NAME Private\n") }
  }

  (expected, people.size)
}

fn expect_model(file: Str, tags: [Tag]) {
  (expected, hidden) = model_copy(file, tags)
  outcome = gedcom.process(file, 1920, tags)
  expect outcome.clean_copy()?.utf8_lossy() == expected
  expect outcome.privacy_summary() == "people hidden: {hidden} of 3"
  expect errors(expected) == []
}

test "a private copy is the model's, and has no errors" (_run: u32) {
  expect_model(draw_file(), [])
}

const droppable: List<Tag> = [
  "BIRT", "CENS", "DATE", "DEAT", "RESN", "FAMC", "WIFE", "FAM", "SSN", "_RULE", "_SEE", "_ALSO",
  "_ABOUT", "_THING",
]

test "a copy with dropped tags is the model's, and brings nothing back" (_run: u32) {
  file = draw_file()
  tags = List.filled_by(1 + Sim.below(3), _ => sim.one_of(droppable))
  expect_model(file, tags)
  expect is_part_of(private_paths(file, 1920, tags), private_paths(file, 1920, []))
}
