// The extension tags that the header declares, and what each one stands for.
import ./dates { Calendar }
import ./formats
import ./frame
import ./kinds { Kind }
import ./outline { Node, Outline }
import ./report { Report }

const standard_terms = "https://gedcom.io/terms/v7/"

// A URI may be one of the standard's own, which lets a file use that thing in a new place.
type Meaning = structure(Kind) | enumeration_value | date_word(Text) | unfamiliar

// Where a tag appears.
pub table Use       | description: Str {
  structure         | "a structure"
  enumeration_value | "a value"
  date_word         | "a calendar, month or epoch"
}

// Some enumerations take structure types as their values, as in NO MARR.
table can_be(meaning: Meaning, use: Use) -> Bool {
  :unfamiliar        | _                                => true
  :structure(_)      | :structure or :enumeration_value => true
  :enumeration_value | :enumeration_value               => true
  :date_word(_)      | :date_word                       => true
  _                  | _                                => false
}

// A tag may be declared with several URIs, if its place shows which one is meant.
pub type Schema { by_tag: Map<Text, List<Meaning>> }

// A malformed declaration declares nothing, and is reported with the other values.
pub fn read(outline: Outline, edit report: Report) -> Schema {
  var schema = Schema { by_tag: Map() }, seen = Set<(Text, Text)>()
  head = frame.header(outline) else return schema
  declarations = outline.child(head, "SCHMA") else return schema
  for id in declarations.children {
    node = outline.nodes[id]
    (tag, uri) = declared_by(node) else continue
    if seen.has((tag, uri)) {
      report.warn(node.number, "{tag} is already declared with this URI")
      continue
    }

    seen.add((tag, uri))
    schema.by_tag.get_or_insert(tag, []).push_unique(meaning_of(uri))
  }

  schema
}

fn declared_by(node: Node) -> (Str, Str)? {
  if node.line.tag == "TAG" { formats.tag_definition(try node.line.payload.utf8()) } else { none }
}

fn meaning_of(uri: Str) -> Meaning {
  term = uri.strip_prefix(standard_terms) else return :unfamiliar
  if Kind.all.first_where(kind => kind.term == term) is some(kind) { return :structure(kind) }
  match term.cut('-') {
    ("enum", some(_)) => :enumeration_value
    ("cal", some(word)) if Calendar.all.any(each => each.keyword == word) => :date_word(word)
    ("month", some(word)) if Calendar.all.any(each => each.months.words().has(word)) =>
      :date_word(word)
    else => :unfamiliar
  }
}

pub fn Schema.declares(self, tag: Str) -> Bool { @by_tag.has(tag) }

fn Schema.meanings(self, tag: Str, use: Use) -> List<Meaning> {
  meanings = @by_tag.get(tag) else return []
  meanings.filter(meaning => can_be(meaning, use))
}

pub fn Schema.allows(self, tag: Str, use: Use) -> Bool { not @meanings(tag, use).is_empty() }

pub fn Schema.is_ambiguous(self, tag: Str, use: Use) -> Bool { @meanings(tag, use).size > 1 }

// Returns the standard structure that an extension tag stands for, if there's just one.
pub fn Schema.kind_of(self, tag: Str) -> Kind? {
  if @meanings(tag, :structure) is [:structure(kind)] { kind } else { none }
}

// Replaces each tag that stands for a standard calendar or month with that one's own name.
pub fn Schema.standard_date(self, date: Str) -> Text {
  date.split(' ')
    .map(word => {
      if @meanings(word, :date_word) is [:date_word(standard)] { "{standard}" } else { "{word}" }
    })
    .join(" ")
}
