// The standard's small value formats, and the words that each enumeration allows.
import ./grammar
import ./kinds { Enumeration, Kind }
import ./lines

pub fn is_number(text: Str) -> Bool { not text.is_empty() and text.bytes.all(c => c.is_digit()) }

fn is_at_most(digits: Str, limit: Int) -> Bool {
  digits.bytes.parse_digits(10) is some(number) and number <= limit
}

// For example 9:05, or 23:59:59.5Z.
pub fn is_time(text: Str) -> Bool {
  (clock, fraction) = text.trim_suffix("Z").cut('.')
  (hour, some(rest)) = clock.cut(':') else return false
  sixtieths = rest.split(':').list()
  if fraction is some(digits) and not (is_number(digits) and sixtieths.size == 2) { return false }
  hour.size <= 2
    and is_at_most(hour, 23)
    and sixtieths.size <= 2
    and sixtieths.all(part => part.size == 2 and is_at_most(part, 59))
}

// For example > 3y 2m. Each unit may appear once, from the largest to the smallest.
pub fn is_age(text: Str) -> Bool {
  if text.is_empty() { return true }
  var units = "ymwd"[..]
  for part in (text.strip_prefix("< ") else text.strip_prefix("> ") else text).split(' ') {
    unit = part.last_bytes(1)
    if not is_number(part.trim_suffix(unit)) or unit.is_empty() { return false }
    (_, some(smaller)) = units.cut_text(unit) else return false
    units = smaller
  }

  true
}

pub fn is_personal_name(text: Str) -> Bool {
  not text.is_empty() and not text.has('\t') and text.count("/") is 0 | 2
}

// This checks the shape of a BCP 47 tag, and not the registry.
pub fn is_language(text: Str) -> Bool {
  subtags = text.split('-').list()
  subtags[0].bytes.all(c => c.is_letter()) and text.size > 1 and subtags.all(subtag => {
    1 <= subtag.size <= 8 and subtag.bytes.all(c => c.is_letter() or c.is_digit())
  })
}

const token_marks = ascii_set("!#$%&'*+-.^_`|~")

// Any parameters, after a semicolon, aren't checked.
pub fn is_media_type(text: Str) -> Bool {
  names = text.cut(';').0.trim_end().split('/').list()
  names.size == 2 and names.all(name => is_made_of(name, token_marks))
}

const uri_marks = ascii_set("-._~:/?#[]@!$&'()*+,;=%")

// Returns the tag and the URI, of which only the characters are checked.
pub fn tag_definition(text: Str) -> (Str, Str)? {
  (tag, some(uri)) = text.cut(' ') else return none
  if lines.is_extension_tag(tag) and is_made_of(uri, uri_marks) { (tag, uri) } else { none }
}

// Letters and digits are allowed too.
fn is_made_of(text: Str, marks: AsciiSet) -> Bool {
  not text.is_empty() and text.bytes.all(c => c.is_letter() or c.is_digit() or marks.has(c))
}

pub fn is_latitude(text: Str) -> Bool {
  (text.strip_prefix("N") else text.strip_prefix("S")) is some(angle) and is_degrees(angle, 90)
}

pub fn is_longitude(text: Str) -> Bool {
  (text.strip_prefix("E") else text.strip_prefix("W")) is some(angle) and is_degrees(angle, 180)
}

fn is_degrees(text: Str, limit: Int) -> Bool {
  (whole, decimals) = text.cut('.')
  fraction = decimals else "0"
  is_whole = fraction.bytes.all(c => c == '0')
  is_number(fraction) and is_at_most(whole, if is_whole { limit } else { limit - 1 })
}

pub fn words_of(enumeration: Enumeration) -> List<Text> {
  events = grammar.person_events + grammar.family_events
  match enumeration {
    :adopter => listed("HUSB WIFE BOTH")
    :child_status => listed("CHALLENGED DISPROVEN PROVEN")
    :event => tags_of(events).filter(tag => tag != "EVEN")
    :event_or_attribute => tags_of(events + grammar.person_attributes + grammar.family_attributes)
    :medium => listed(
      "AUDIO BOOK CARD ELECTRONIC FICHE FILM MAGAZINE MANUSCRIPT MAP NEWSPAPER "
        + "PHOTO TOMBSTONE VIDEO OTHER"
    )
    :name_type => listed("AKA BIRTH IMMIGRANT MAIDEN MARRIED PROFESSIONAL OTHER")
    :ordinance_status => listed(
      "BIC CANCELED CHILD COMPLETED EXCLUDED DNS DNS_CAN INFANT PRE_1970 "
        + "STILLBORN SUBMITTED UNCLEARED"
    )
    :pedigree => listed("ADOPTED BIRTH FOSTER SEALING OTHER")
    :quality => listed("0 1 2 3")
    :restriction => listed("CONFIDENTIAL LOCKED PRIVACY")
    :role => listed(
      "CHIL CLERGY FATH FRIEND GODP HUSB MOTH MULTIPLE NGHBR OFFICIATOR PARENT "
        + "SPOU WIFE WITN OTHER"
    )
    :sex => listed("M F X U")
  }
}

fn listed(words: Str) -> List<Text> { words.words().map(word => "{word}") }

fn tags_of(kinds: [Kind]) -> List<Text> {
  Set.of(kinds.map(kind => "{kind.standard_tag()}")).keys()
}
