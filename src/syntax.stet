// What a file's bytes say, for the claims. None of this is built, and it shares nothing with the
// code in lines.stet that it judges.

pub spec data Fields { level: Int, xref: List<u8>?, tag: List<u8>, payload: List<u8> }

const blanks = ascii_set(" \t")

spec fn first_word(bytes: [u8]) -> [u8] { bytes[bytes.skip(0, " ")..].cut(' ').0 }

// One space ends a word, and any more belong to what follows.
spec fn after_word(bytes: [u8]) -> [u8] { bytes[bytes.skip(0, " ")..].cut(' ').1 else [] }

// A line is a level, an id if the next word begins with @, a tag, and then its payload.
pub spec fn fields_of(line: [u8]) -> Fields? {
  text = line[line.skip(0, blanks)..]
  level = try first_word(text).parse_digits(10)
  rest = after_word(text)
  fields = if first_word(rest).starts_with("@") {
    Fields {
      level,
      xref: first_word(rest),
      tag: first_word(after_word(rest)),
      payload: after_word(after_word(rest)),
    }
  } else {
    Fields { level, xref: none, tag: first_word(rest), payload: after_word(rest) }
  }

  if is_readable(fields) { fields } else { none }
}

spec fn is_readable(fields: Fields) -> Bool {
  0 <= fields.level <= Size.largest()
    and is_word(fields.tag)
    and if fields.xref is some(xref) {
      is_word(xref) and xref.starts_with("@")
    } else {
      not fields.tag.starts_with("@")
    }
}

spec fn is_word(bytes: [u8]) -> Bool { bytes.size > 0 and not bytes.has(' ') and is_utf8(bytes) }

// The line as the standard writes it.
pub spec fn written(fields: Fields) -> [u8] {
  signed_decimal(fields.level)
    + (if fields.xref is some(xref) { [' '] + xref } else { [] })
    + [' ']
    + fields.tag
    + (if fields.payload.size > 0 { [' '] + fields.payload } else { [] })
}

// Whatever a payload holds, as `ABT 1900` does a space, no part of it is taken for anything else.
pub proof fn reads_back(fields: Fields) {
  require is_readable(fields)
  claim fields_of(written(fields)) == fields

  level = signed_decimal(fields.level)
  from_tag = joined(fields.tag, fields.payload)
  rest = if fields.xref is some(xref) { joined(xref, from_tag) } else { from_tag }
  number_reads_back(fields.level, 0)
  prove every byte in level { '0' <= byte <= '9' }
  prove written(fields) == joined(level, rest)
  prove written(fields).skip(0, blanks) == 0
  words_read_back(level, rest)
  words_read_back(fields.tag, fields.payload)
  if fields.xref is some(xref) { words_read_back(xref, from_tag) }
}

spec fn joined(word: [u8], rest: [u8]) -> [u8] {
  if rest.size > 0 { word + [' '] + rest } else { word }
}

proof fn words_read_back(word: [u8], rest: [u8]) {
  require word.size > 0, not word.has(' ')
  claim first_word(joined(word, rest)) == word and after_word(joined(word, rest)) == rest

  prove joined(word, rest).skip(0, " ") == 0
  prove if rest.size > 0 { joined(word, rest).find(' ') == word.size }
}
