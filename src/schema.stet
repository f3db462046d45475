// The extension tags that the header declares, and what each one stands for.
import ./dates { Calendar }
import ./formats
import ./frame
import ./grammar
import ./kinds { Kind }
import ./outline { Node, Outline }
import ./report { Report }

const standard_terms = "https://gedcom.io/terms/v7/"

// A URI may be one of the standard's own, which lets a file use that thing in a new place.
type Meaning = structure(Kind) | enumeration_value(Text) | date_word(Text) | unfamiliar

// Says whether the standard itself writes the thing as this word.
fn Meaning.is_spelled(self, word: Str) -> Bool {
  match self {
    :structure(kind) => kind.standard_tag() == word
    :enumeration_value(standard) | :date_word(standard) => standard == word
    :unfamiliar => false
  }
}

// Where a tag appears.
pub table Use       | description: Str {
  structure         | "a structure"
  enumeration_value | "a value"
  date_word         | "a calendar, month or epoch"
}

// Some enumerations take structure types as their values, as in NO MARR.
table can_be(meaning: Meaning, use: Use) -> Bool {
  :unfamiliar           | _                                => true
  :structure(_)         | :structure or :enumeration_value => true
  :enumeration_value(_) | :enumeration_value               => true
  :date_word(_)         | :date_word                       => true
  _                     | _                                => false
}

// Where a structure sits. Its parent may have no kind.
pub type Site = top | under(Kind?)

// Says whether the standard itself puts this kind of structure here.
pub fn Site.is_home_of(self, kind: Kind) -> Bool {
  match self {
    :top => grammar.kind_of(kind.standard_tag(), none) == kind
    :under(some(parent)) => grammar.kind_of(kind.standard_tag(), parent) == kind
    :under(none) => false
  }
}

// A tag may be declared with several URIs, if its place shows which one is meant. It has a meaning
// for each, even if they look alike here, as two unfamiliar ones do.
pub type Schema { by_tag: Map<Text, List<Meaning>> }

// A malformed declaration declares nothing, and is reported with the other values. One that's
// faulty but can be read counts only if its tag has no sound one, which it could make ambiguous.
pub fn read(outline: Outline, edit report: Report) -> Schema {
  var schema = Schema { by_tag: Map() }
  head = frame.header(outline) else return schema
  declarations = outline.child(head, "SCHMA") else return schema
  sound_tags = soundly_declared(outline, declarations)
  var seen = Set<(Text, Text)>()
  for id in declarations.children {
    node = outline.nodes[id]
    (tag, uri) = declared_by(node) else continue
    if is_faulty(node) and sound_tags.has(tag) { continue }
    if seen.has((tag, uri)) {
      report.warn(node.number, "{tag} is already declared with this URI")
      continue
    }

    seen.add((tag, uri))
    schema.by_tag.get_or_insert(tag, []).push(meaning_of(uri))
  }

  schema
}

fn soundly_declared(outline: Outline, declarations: Node) -> Set<Text> {
  var tags = Set<Text>()
  for id in declarations.children {
    node = outline.nodes[id]
    if not is_faulty(node) and declared_by(node) is some((tag, _)) { tags.add(tag) }
  }

  tags
}

fn is_faulty(node: Node) -> Bool { node.is_continued or node.line.xref is not none }

fn declared_by(node: Node) -> (Str, Str)? {
  if node.line.tag == "TAG" { formats.tag_definition(try node.line.payload.utf8()) } else { none }
}

fn meaning_of(uri: Str) -> Meaning {
  term = uri.strip_prefix(standard_terms) else return :unfamiliar
  if Kind.all.first_where(kind => kind.term == term) is some(kind) { return :structure(kind) }
  match term.cut('-') {
    ("enum", some(word)) => :enumeration_value(word)
    ("cal", some(word)) if Calendar.all.any(each => each.keyword == word) => :date_word(word)
    ("month", some(word)) if Calendar.all.any(each => each.months.words().has(word)) =>
      :date_word(word)
    else => :unfamiliar
  }
}

pub fn Schema.tags(self) -> List<Text> { @by_tag.keys() }

pub fn Schema.declares(self, tag: Str) -> Bool { @by_tag.has(tag) }

fn Schema.all_meanings(self, tag: Str) -> [Meaning] {
  meanings = @by_tag.get(tag) else return []
  meanings
}

fn Schema.meanings(self, tag: Str, use: Use) -> List<Meaning> {
  @all_meanings(tag).filter(meaning => can_be(meaning, use))
}

pub fn Schema.allows(self, tag: Str, use: Use) -> Bool {
  @all_meanings(tag).any(meaning => can_be(meaning, use))
}

// Says whether any of a tag's declarations is this word of the standard, such as RESN or PRIVACY.
pub fn Schema.may_stand_for(self, tag: Str, use: Use, standard: Str) -> Bool {
  @all_meanings(tag).any(meaning => can_be(meaning, use) and meaning.is_spelled(standard))
}

// Records are at level 0, and other structures below it. Among standard structures, one that's at
// home here wins, but an unfamiliar one could belong anywhere.
fn Schema.meanings_at(self, tag: Str, site: Site) -> List<Meaning> {
  on_level = preferring(@meanings(tag, :structure), kind => kind.is_record() == (site is :top))
  if on_level.has(:unfamiliar) {
    on_level
  } else {
    preferring(on_level, kind => site.is_home_of(kind))
  }
}

// Leaves out the standard structures that don't fit, unless nothing would be left.
fn preferring(meanings: [Meaning], fits: fn(Kind) -> Bool) -> List<Meaning> {
  fitting = meanings.filter(meaning => if meaning is :structure(kind) { fits(kind) } else { true })
  if fitting.is_empty() { meanings } else { fitting }
}

pub fn Schema.is_ambiguous(self, tag: Str, use: Use, site: Site) -> Bool {
  if use is :structure { return @meanings_at(tag, site).size > 1 }
  @all_meanings(tag).count(meaning => can_be(meaning, use)) > 1
}

// Returns the standard structure that an extension tag stands for here, if there's just one.
pub fn Schema.kind_of(self, tag: Str, site: Site) -> Kind? {
  if @meanings_at(tag, site) is [:structure(kind)] { kind } else { none }
}

// Replaces each tag that stands for a standard calendar or month with that one's own name.
pub fn Schema.standard_date(self, date: Str) -> Text {
  date.split(' ')
    .map(word => {
      if @meanings(word, :date_word) is [:date_word(standard)] { "{standard}" } else { "{word}" }
    })
    .join(" ")
}
