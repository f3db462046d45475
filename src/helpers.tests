import ./drops { Tag }
import ./gedcom
import ./lines
import ./outline { Id }
import ./report { Report }
import ./selections { Selection }
import ./structures { Tree }

pub const standard = "https://gedcom.io/terms/v7"

// A tree with every kind of record, and no problems.
pub const sample: [u8] = embed "../test/every_record.ged"

// The sample's mark would hide the person who has most of its lines. This keeps only her lock.
pub fn unmarked_sample() -> Text {
  sample.utf8_lossy().replace("1 RESN CONFIDENTIAL, LOCKED\n", "1 RESN LOCKED\n")
}

// Wraps records in a header and a trailer. The records start on line 4.
pub fn tree(records: Str) -> Text { "0 HEAD\n1 GEDC\n2 VERS 7.0\n{records}\n0 TRLR\n" }

pub fn problems(file: [u8]) -> List<Text> { gedcom.process(file).report.messages() }

pub fn errors(file: [u8]) -> List<Text> {
  problems(file).filter(found => found.contains(": error: "))
}

// Returns the problems of one person, whose lines start on line 5.
pub fn person_problems(details: Str) -> List<Text> { problems(tree("0 @I1@ INDI\n{details}")) }

// Returns the clean copy, without its byte-order mark.
pub fn copy_of(file: [u8]) -> List<u8> {
  clean_copy = gedcom.process(file).clean_copy() else panic("no copy")
  clean_copy.strip_prefix("\u{FEFF}") else panic("no byte-order mark")
}

// Returns the header's SCHMA, to go before records, with a TAG line for each of these values.
pub fn schema_lines(declarations: [Str]) -> Text {
  "1 SCHMA" + declarations.map(declaration => "\n2 TAG {declaration}").join("")
}

// Returns a SCHMA that declares each tag as a term of the standard.
pub fn declaring(tags: [(Str, Str)]) -> Text {
  declarations = tags.map(((tag, term)) => "{tag} {standard}/{term}")
  schema_lines(declarations.map(declaration => declaration[..]))
}

// Returns the line of each structure that `select` finds in a file.
pub fn selected_lines(file: Str, select: fn(Tree) -> Selection) -> List<Text> {
  found = classified(file)
  selection = select(found)
  var written = List<Text>()
  for id: Id, node in found.outline.nodes {
    if selection.has(id) { written.push(file.lines()[node.number - 1]) }
  }

  written
}

pub fn classified(file: [u8]) -> Tree {
  var report = Report.new()
  structures.classify(outline.build(lines.read(file, edit report), edit report), edit report)
}

// Returns the records of the private copy for 1920, which has to have no errors of its own.
fn private_records(records: Str, dropped_tags: [Tag]) -> Text {
  file = tree(records)
  expect errors(file) == []
  private = gedcom.process(file, 1920, dropped_tags).clean_copy() else panic("no copy")
  expect errors(private) == []

  (before, some(after)) = tree("|").cut('|') else panic("no gap")
  text = private.utf8_lossy()
  expect text.starts_with("\u{FEFF}{before}") and text.ends_with(after)
  text.trim_prefix("\u{FEFF}{before}").trim_suffix(after)
}

// Checks that the private copy loses just the lines that begin with "-", and gains those that begin
// with "+".
pub fn expect_changes(changes: Str, dropping: [Tag] = []) {
  expect private_records(without(changes, "+"), dropping) == without(changes, "-")
}

pub fn without(changes: Str, sign: Str) -> Text {
  changes.lines()
    .filter(line => not line.starts_with(sign))
    .map(line => line.trim_prefix("+").trim_prefix("-"))
    .join("\n")
}
