// Reads a tidy file without the program's code, so that tests can compare a tree with its copies.
import ./dates { Year }
import ./drops { Tag }
import ./gedcom
import ./helpers { errors }

pub data Row { text: Text, level: Int, id: Text, tag: Text, value: Text, parent: Int?, record: Int }

pub fn rows_of(file: Str) -> List<Row> {
  var rows = List<Row>()
  for at, text in file.lines() {
    var words = text.words().map(word => "{word}")
    level = words.remove(0).to_int() else panic("no level")
    id = if words[0].starts_with("@") { words.remove(0) } else { "" }
    parent = rows.find_last_where(row => row.level < level)
    record = if parent is some(above) { rows[above].record } else { at }
    rows.push(Row { text, level, id, tag: words[0], value: words[1..].join(" "), parent, record })
  }

  rows
}

// Returns each line's path, which is all the lines that it's under and then the line itself.
pub fn paths_in(file: Str) -> List<Text> {
  var paths = List<Text>()
  for row in rows_of(file) {
    paths.push(if row.parent is some(parent) { "{paths[parent]}\n{row.text}" } else { row.text })
  }

  paths
}

pub fn private_paths(file: Str, year: Year, tags: [Tag]) -> List<Text> {
  private = gedcom.process(file, year, tags).clean_copy() else panic("no copy")
  expect errors(private) == []
  paths_in(private.utf8_lossy().trim_prefix("\u{FEFF}"))
}

pub fn is_part_of(part: [Text], whole: [Text]) -> Bool {
  var unmatched = part
  for path in whole {
    if unmatched.first() == path { unmatched = unmatched[1..] }
  }

  unmatched.is_empty()
}
