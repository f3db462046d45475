// Tries every rule of test/grammar.txt on the whole checker, so that a slip in the tables of kinds,
// shapes or enumerations can't turn a valid file into an error, or let a wrong one through.
import ./gedcom

const standard: [u8] = embed "../test/grammar.txt"

// Each row is a line's depth and its words.
const rows: List<(Int, Text)> = standard.utf8_lossy()
  .lines()
  .filter(line => not line.trim().starts_with("//"))
  .map(line => (line.bytes.skip(0, " ") / 2, "{line.trim()}"))

data Rule { row: Int, tag: Text, is_required: Bool, may_repeat: Bool, values: List<Text> }

fn rules_under(parent_row: Int) -> List<Rule> {
  var rules = List<Rule>()
  for row in parent_row + 1..rows.size {
    (depth, text) = rows[row]
    if depth <= rows[parent_row].0 { break }
    if depth > rows[parent_row].0 + 1 { continue }
    if text.starts_with("<") {
      name = text.trim_prefix("<").trim_suffix(">")
      rules.append(rules_under(rows.find((0, "{name}")) else panic("no rules named {name}")))
      continue
    }

    (tags, some(rest)) = text.cut(' ') else panic("a rule has a count")
    (count, values) = rest.cut(' ')
    for tag in tags.split('|') {
      rules.push(Rule {
        row,
        tag,
        is_required: count is "1" | "+",
        may_repeat: count is "*" | "+",
        values: (values else "").split('|').map(value => "{value}"),
      })
    }
  }

  rules
}

fn Rule.line(self, level: Int, value: Str) -> Text { "{level} {@tag} {value}".trim_end() + "\n" }

// Writes the structure with only what it needs under it.
fn Rule.smallest(self, level: Int, value: Str) -> Text {
  @line(level, value) + needed(rules_under(@row), level + 1, but: "")
}

fn needed(rules: [Rule], level: Int, but: Str) -> Text {
  rules
    .filter(rule => rule.is_required and rule.tag != but)
    .map(rule => rule.smallest(level, rule.values[0]))
    .join("")
}

// A structure, with the start of a file that leads to it and ends with its line.
data Place { rule: Rule, level: Int, start: Text }

// Returns a place for each rule, apart from the trailer, which src/frame.tests covers.
fn find_places() -> List<Place> {
  var found = List<Place>(), seen = Set<(Int, Text)>(), next = 0
  for rule in rules_under(0).filter(rule => rule.tag != "TRLR") {
    header = if rule.tag == "HEAD" { "" } else { "0 HEAD\n1 GEDC\n2 VERS 7.0\n" }
    found.push(Place { rule, level: 0, start: header + rule.line(0, rule.values[0]) })
  }

  while next < found.size {
    parent = found[next]
    next += 1
    for rule in rules_under(parent.rule.row) {
      if seen.has((rule.row, rule.tag)) { continue }
      seen.add((rule.row, rule.tag))
      level = parent.level + 1
      start = parent.without(rule.tag) + rule.line(level, rule.values[0])
      found.push(Place { rule, level, start })
    }
  }

  found
}

const places: List<Place> = find_places()

// Goes on with all the required children, except for the one with this tag.
fn Place.without(self, tag: Str) -> Text {
  @start + needed(rules_under(@rule.row), @level + 1, but: tag)
}

fn error_lines(start: Str) -> List<Int> {
  findings = gedcom.process("{start}0 TRLR\n").report.findings
  findings.filter(finding => finding.severity is :error).map(finding => finding.line).sorted()
}

test "each structure may have each of its children, with each of their values" {
  for place in places {
    for child in rules_under(place.rule.row) {
      start = place.without(child.tag)
      for value in child.values {
        file = start + child.smallest(place.level + 1, value)
        expect (file, error_lines(file)) == (file, [])
      }
    }
  }
}

test "a second child is an error only if it can't repeat, and isn't a partner or a family" {
  for place in places {
    for child in rules_under(place.rule.row) {
      written = child.smallest(place.level + 1, child.values[0])
      once = place.without(child.tag) + written
      is_allowed = child.may_repeat or child.tag is "HUSB" | "WIFE" | "FAMC"
      expected: List<Int> = if is_allowed { [] } else { [once.count("\n") + 1] }
      expect (once, error_lines(once + written)) == (once, expected)
    }
  }
}

test "a missing child is an error if it's required" {
  for place in places {
    for child in rules_under(place.rule.row).filter(rule => rule.is_required) {
      file = place.without(child.tag)
      expect (file, error_lines(file)) == (file, [place.start.count("\n")])
    }
  }
}

test "any other tag is an error" {
  tags = Set.of(places.map(place => place.rule.tag))
  for place in places {
    children = rules_under(place.rule.row)
    var file = place.without(""), number = file.count("\n"), expected = List<Int>()
    for tag in tags.filter(tag => not children.any(child => child.tag == tag)) {
      file.add("{place.level + 1} {tag} x\n")
      number += 1
      expected.push(number)
    }

    found = gedcom.process("{file}0 TRLR\n").report.findings
      .filter(finding => finding.message.contains("isn't allowed under {place.rule.tag}"))
    expect (place.start, found.map(finding => finding.line)) == (place.start, expected)
  }
}

test "only text may be anything" {
  for place in places {
    for child in rules_under(place.rule.row) {
      start = place.without(child.tag)
      file = start + child.smallest(place.level + 1, "any/ thing")
      expected: List<Int> = if child.values == ["text"] { [] } else { [start.count("\n") + 1] }
      expect (file, error_lines(file)) == (file, expected)
    }
  }
}

test "only text may be continued" {
  for place in places {
    file = place.start
      + "{place.level + 1} CONT more\n"
      + needed(rules_under(place.rule.row), place.level + 1, but: "")
    expected: List<Int> = if place.rule.values == ["text"] { [] } else { [place.start.count("\n")] }
    expect (file, error_lines(file)) == (file, expected)
  }
}
