// The extension tags that the header declares, and what each one stands for.
import ./dates { Calendar }
import ./formats
import ./frame
import ./grammar
import ./kinds { Kind }
import ./outline { Node, Outline }
import ./report { Report }

const standard_terms = "https://gedcom.io/terms/v7/"

// A URI may be one of the standard's own, which lets a file use that thing in a new place.
type Meaning = structure(Kind) | enumeration_value | date_word(Text) | unfamiliar

// Where a tag appears.
pub table Use       | description: Str {
  structure         | "a structure"
  enumeration_value | "a value"
  date_word         | "a calendar, month or epoch"
}

// Some enumerations take structure types as their values, as in NO MARR.
table can_be(meaning: Meaning, use: Use) -> Bool {
  :unfamiliar        | _                                => true
  :structure(_)      | :structure or :enumeration_value => true
  :enumeration_value | :enumeration_value               => true
  :date_word(_)      | :date_word                       => true
  _                  | _                                => false
}

// Where a structure sits. Its parent may have no kind.
pub type Site = top | under(Kind?)

// Says whether the standard itself puts this kind of structure here.
pub fn Site.is_home_of(self, kind: Kind) -> Bool {
  match self {
    :top => grammar.kind_of(kind.standard_tag(), none) == kind
    :under(some(parent)) => grammar.kind_of(kind.standard_tag(), parent) == kind
    :under(none) => false
  }
}

// A tag may be declared with several URIs, if its place shows which one is meant. It has a meaning
// for each, even if they look alike here, as two unfamiliar ones do.
pub type Schema { by_tag: Map<Text, List<Meaning>>, tags_and_uris: Set<(Text, Text)> }

// A malformed declaration declares nothing, and is reported with the other values. One that's
// faulty but can be read counts only if its tag has no sound one, which it could make ambiguous.
pub fn read(outline: Outline, edit report: Report) -> Schema {
  var schema = Schema { by_tag: Map(), tags_and_uris: Set() }
  head = frame.header(outline) else return schema
  declarations = outline.child(head, "SCHMA") else return schema
  sound_tags = soundly_declared(outline, declarations)
  for id in declarations.children {
    node = outline.nodes[id]
    (tag, uri) = declared_by(node) else continue
    if is_faulty(node) and sound_tags.has(tag) { continue }
    if schema.tags_and_uris.has((tag, uri)) {
      report.warn(node.number, "{tag} is already declared with this URI")
      continue
    }

    schema.tags_and_uris.add((tag, uri))
    schema.by_tag.get_or_insert(tag, []).push(meaning_of(uri))
  }

  schema
}

fn soundly_declared(outline: Outline, declarations: Node) -> Set<Text> {
  var tags = Set<Text>()
  for id in declarations.children {
    node = outline.nodes[id]
    if not is_faulty(node) and declared_by(node) is some((tag, _)) { tags.add(tag) }
  }

  tags
}

fn is_faulty(node: Node) -> Bool { node.is_continued or node.line.xref is not none }

fn declared_by(node: Node) -> (Str, Str)? {
  if node.line.tag == "TAG" { formats.tag_definition(try node.line.payload.utf8()) } else { none }
}

fn meaning_of(uri: Str) -> Meaning {
  term = uri.strip_prefix(standard_terms) else return :unfamiliar
  if Kind.all.first_where(kind => kind.term == term) is some(kind) { return :structure(kind) }
  match term.cut('-') {
    ("enum", some(_)) => :enumeration_value
    ("cal", some(word)) if Calendar.all.any(each => each.keyword == word) => :date_word(word)
    ("month", some(word)) if Calendar.all.any(each => each.months.words().has(word)) =>
      :date_word(word)
    else => :unfamiliar
  }
}

pub fn Schema.declares(self, tag: Str) -> Bool { @by_tag.has(tag) }

// Says whether any of the tag's declarations is this term of the standard, such as enum-PRIVACY.
pub fn Schema.declares_as(self, tag: Str, term: Str) -> Bool {
  @declares(tag) and @tags_and_uris.has((tag, "{standard_terms}{term}"))
}

// Says whether any of the tag's declarations is a structure that has this standard tag.
pub fn Schema.may_stand_for(self, tag: Str, standard_tag: Str) -> Bool {
  meanings = @by_tag.get(tag) else return false
  meanings.any(meaning => meaning is :structure(kind) and kind.standard_tag() == standard_tag)
}

fn Schema.meanings(self, tag: Str, use: Use) -> List<Meaning> {
  meanings = @by_tag.get(tag) else return []
  meanings.filter(meaning => can_be(meaning, use))
}

pub fn Schema.allows(self, tag: Str, use: Use) -> Bool { not @meanings(tag, use).is_empty() }

// Records are at level 0, and other structures below it. Among standard structures, one that's at
// home here wins, but an unfamiliar one could belong anywhere.
fn Schema.meanings_at(self, tag: Str, site: Site) -> List<Meaning> {
  on_level = preferring(@meanings(tag, :structure), kind => kind.is_record() == (site is :top))
  if on_level.has(:unfamiliar) {
    on_level
  } else {
    preferring(on_level, kind => site.is_home_of(kind))
  }
}

// Leaves out the standard structures that don't fit, unless nothing would be left.
fn preferring(meanings: [Meaning], fits: fn(Kind) -> Bool) -> List<Meaning> {
  fitting = meanings.filter(meaning => if meaning is :structure(kind) { fits(kind) } else { true })
  if fitting.is_empty() { meanings } else { fitting }
}

pub fn Schema.is_ambiguous(self, tag: Str, use: Use, site: Site) -> Bool {
  meanings = if use is :structure { @meanings_at(tag, site) } else { @meanings(tag, use) }
  meanings.size > 1
}

// Returns the standard structure that an extension tag stands for here, if there's just one.
pub fn Schema.kind_of(self, tag: Str, site: Site) -> Kind? {
  if @meanings_at(tag, site) is [:structure(kind)] { kind } else { none }
}

// Replaces each tag that stands for a standard calendar or month with that one's own name.
pub fn Schema.standard_date(self, date: Str) -> Text {
  date.split(' ')
    .map(word => {
      if @meanings(word, :date_word) is [:date_word(standard)] { "{standard}" } else { "{word}" }
    })
    .join(" ")
}
