// What a file's bytes say, for the claims. None of this is built, and it shares only the list of
// tags with the code in lines.stet that it judges.
import ./kinds

pub spec data Fields { level: Int, xref: List<u8>?, tag: List<u8>, payload: List<u8> }

const mark: [u8; 3] = [0xEF, 0xBB, 0xBF]
const blanks = ascii_set(" \t")
const line_ends = ascii_set("\r\n")

spec fn is_one_line(bytes: [u8]) -> Bool {
  every byte in bytes { not line_ends.has(byte) }
}

// A line ends with CR LF, CR or LF, or with the file.
pub spec fn split(bytes: [u8]) -> List<List<u8>> {
  decreases bytes.size
  claim every line in result { is_one_line(line) }

  if bytes.size == 0 { return [] }
  end = bytes.find_in(line_ends) else return [bytes]
  is_pair = bytes[end] == '\r' and bytes.get(end + 1) == '\n'
  [bytes[..end]] + split(bytes[end + if is_pair { 2 } else { 1 }..])
}

// The first of these is line 1.
pub spec fn lines_of(file: [u8]) -> List<List<u8>> { split(file.strip_prefix(mark) else file) }

pub spec fn is_blank(line: [u8]) -> Bool {
  every byte in line { blanks.has(byte) }
}

pub spec fn filled_lines(file: [u8]) -> List<List<u8>> {
  lines_of(file).filter(line => not is_blank(line))
}

spec fn first_word(bytes: [u8]) -> [u8] { bytes[bytes.skip(0, " ")..].cut(' ').0 }

// One space ends a word, and any more belong to what follows.
spec fn after_word(bytes: [u8]) -> [u8] { bytes[bytes.skip(0, " ")..].cut(' ').1 else [] }

pub spec fn level_of(line: [u8]) -> Size? {
  Size.of(try first_word(line[line.skip(0, blanks)..]).parse_digits(10))
}

// A line is a level, an id if the next word begins with @, a tag, and then its payload.
pub spec fn fields_of(line: [u8]) -> Fields? {
  level = try level_of(line)
  rest = after_word(line[line.skip(0, blanks)..])
  fields = if first_word(rest).starts_with("@") {
    Fields {
      level,
      xref: first_word(rest),
      tag: first_word(after_word(rest)),
      payload: after_word(after_word(rest)),
    }
  } else {
    Fields { level, xref: none, tag: first_word(rest), payload: after_word(rest) }
  }

  if is_readable(fields) and not has_zeros_to_keep(line, fields) { fields } else { none }
}

// Leading zeros are layout only in a level below 10 that's followed by a tag, and not by any word.
spec fn has_zeros_to_keep(line: [u8], fields: Fields) -> Bool {
  is_tag = kinds.standard_tags.has(fields.tag) or fields.tag.starts_with("_")
  first_word(line[line.skip(0, blanks)..]) != signed_decimal(fields.level)
    and (fields.level >= 10 or not is_tag)
}

spec fn is_readable(fields: Fields) -> Bool {
  0 <= fields.level <= Size.largest()
    and is_word(fields.tag)
    and if fields.xref is some(xref) {
      is_word(xref) and xref.starts_with("@")
    } else {
      not fields.tag.starts_with("@")
    }
}

spec fn is_word(bytes: [u8]) -> Bool { bytes.size > 0 and not bytes.has(' ') and is_utf8(bytes) }

// Some line at level 0 is a header, or has an id.
pub spec fn is_tree(file: [u8]) -> Bool {
  any line in lines_of(file) {
    fields_of(line) is some(fields) and is_header_or_record(fields)
  }
}

// Some line at level 0 is a trailer.
pub spec fn has_trailer(file: [u8]) -> Bool {
  any line in lines_of(file) {
    fields_of(line) is some(fields) and fields.level == 0 and fields.tag == "TRLR"
  }
}

// An id may be misspelled, but it has something between two @ signs.
pub spec fn is_header_or_record(fields: Fields) -> Bool {
  has_id = fields.xref is some(xref) and xref.size > 2 and xref.ends_with("@")
  fields.level == 0 and (fields.tag == "HEAD" or has_id)
}

// The line as the standard writes it.
pub spec fn written(fields: Fields) -> [u8] {
  signed_decimal(fields.level)
    + (if fields.xref is some(xref) { [' '] + xref } else { [] })
    + [' ']
    + fields.tag
    + (if fields.payload.size > 0 { [' '] + fields.payload } else { [] })
}

pub spec fn tidied(line: [u8]) -> [u8] {
  if fields_of(line) is some(fields) { written(fields) } else { line }
}

pub spec fn clean_copy(file: [u8]) -> [u8] {
  mark + filled_lines(file).flat_map(line => tidied(line) + ['\n'])
}

// Whoever reads the copy finds the file's lines, in order, and each has the same level, id, tag and
// payload. So nothing gets another parent. A line that can't be read has the same bytes.
pub proof fn copy_says_the_same(file: [u8]) {
  claim lines_of(clean_copy(file)).size == filled_lines(file).size
  claim every at, line in filled_lines(file) {
    copied = lines_of(clean_copy(file))[at]
    fields_of(copied) == fields_of(line) and (fields_of(line) is not none or copied == line)
  }

  kept = filled_lines(file)
  prove every line in kept { is_one_line(tidied(line)) } by { stays_one_line(line) }
  prove every line in kept { fields_of(tidied(line)) == fields_of(line) } by {
    if fields_of(line) is some(fields) { reads_back(fields) }
  }

  flat_map_same(kept, line => tidied(line) + ['\n'], kept.map(tidied), line => line + ['\n'])
  splits_back(kept.map(tidied))

  // So the copy's lines are the file's, each tidied.
  prove lines_of(clean_copy(file)) == kept.map(tidied)
}

proof fn stays_one_line(line: [u8]) {
  require is_one_line(line)
  claim is_one_line(tidied(line))

  text = line[line.skip(0, blanks)..]
  words_stay_one_line(text)
}

proof fn words_stay_one_line(bytes: [u8]) {
  require is_one_line(bytes)
  claim is_one_line(first_word(bytes)) and is_one_line(after_word(bytes))
}

proof fn splits_back(lines: [List<u8>]) {
  require every line in lines { is_one_line(line) }
  decreases lines.size
  claim split(lines.flat_map(line => line + ['\n'])) == lines

  if lines.first() is some(first) {
    rest = lines[1..].flat_map(line => line + ['\n'])
    splits_back(lines[1..])
    prove lines == [first] + lines[1..]
    prove (first + ['\n'] + rest).find_in(line_ends) == first.size
  }
}

// Whatever a payload holds, as `ABT 1900` does a space, no part of it is taken for anything else.
pub proof fn reads_back(fields: Fields) {
  require is_readable(fields)
  claim fields_of(written(fields)) == fields

  level = signed_decimal(fields.level)
  from_tag = joined(fields.tag, fields.payload)
  rest = if fields.xref is some(xref) { joined(xref, from_tag) } else { from_tag }
  number_reads_back(fields.level, 0)
  prove written(fields) == joined(level, rest)
  prove written(fields).skip(0, blanks) == 0
  words_read_back(level, rest)
  words_read_back(fields.tag, fields.payload)
  if fields.xref is some(xref) { words_read_back(xref, from_tag) }
}

spec fn joined(word: [u8], rest: [u8]) -> [u8] {
  if rest.size > 0 { word + [' '] + rest } else { word }
}

proof fn words_read_back(word: [u8], rest: [u8]) {
  require word.size > 0, not word.has(' ')
  claim first_word(joined(word, rest)) == word and after_word(joined(word, rest)) == rest
}
