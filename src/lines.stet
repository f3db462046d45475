// Reads a file's lines, and prints them again. Nothing here knows what a tag means, so the copy
// can't depend on whether a value was understood.
import ./kinds
import ./report { Report }
import ./syntax { Fields }

const byte_order_mark = "\u{FEFF}"
const line_ends = ascii_set("\r\n")
const indentation = ascii_set(" \t")

// The payload is kept as it was written, with its escapes, even if it isn't UTF-8.
pub data Line { level: Size, xref: Str?, tag: Str, payload: [u8] }

// A misspelled pointer still counts as one, so that its link isn't reported as missing too.
pub fn Line.pointer(self) -> Str? {
  claim if is_xref(@payload) and @tag != "CONT" { result is some(xref) and xref.bytes == @payload }

  if @payload.starts_with("@") { @spaced_pointer() } else { none }
}

// Also allows spaces before it. That's only for a line that has to hold a pointer, since any other
// may hold text that begins with a space.
pub fn Line.spaced_pointer(self) -> Str? {
  claim if is_xref(@payload.trim()) and @tag != "CONT" {
    result is some(xref) and xref.bytes == @payload.trim()
  }

  text = try @payload.trim().utf8()
  is_pointer = text.size > 2
    and text.starts_with("@")
    and text.ends_with("@")
    and not text.bytes[1..text.size - 1].has('@')
    and not text.has(' ')
    and @tag != "CONT"
  if is_pointer { text } else { none }
}

pub type Content = line(Line) | unreadable(bytes: [u8], level: Size?)

// A line of the file that isn't blank.
pub data Entry { number: Int, content: Content }

// There's an entry for each line that isn't blank, in order, with that line's number.
pub spec fn are_entries_of(entries: [Entry], lines: [List<u8>]) -> Bool {
  numbers = range_list(1, lines.size + 1).filter(number => not syntax.is_blank(lines[number - 1]))
  entries.map(entry => entry.number) == numbers and every entry in entries {
    lines.get(entry.number - 1) is some(bytes) and entry.content.is_read_from(bytes)
  }
}

pub spec fn are_in_order(entries: [Entry]) -> Bool {
  every later in 0..entries.size {
    every earlier in 0..later { entries[earlier].number < entries[later].number }
  }
}

pub spec fn are_unreadable_reported(input: [u8], report: Report) -> Bool {
  every at, line in syntax.lines_of(input) {
    syntax.is_blank(line) or syntax.fields_of(line) is not none or report.has_error_at(at + 1)
  }
}

pub fn read(input: [u8], edit report: Report) -> List<Entry> {
  claim are_entries_of(result, syntax.lines_of(input))
  claim are_in_order(result)
  claim are_unreadable_reported(input, report)
  claim result.map(entry => entry.content.written())
    == syntax.filled_lines(input).map(syntax.tidied)

  var entries = List<Entry>(), blank = List<Int>(), untidy = List<Int>()
  written = split(input.strip_prefix(byte_order_mark) else input)
  for index, bytes in written {
    invariant entries.map(entry => entry.content.written())
      == written[..index].filter(done => not syntax.is_blank(done)).map(syntax.tidied)

    number = index + 1
    if is_blank(bytes) {
      blank.push(number)
      continue
    }

    content = parse(bytes)
    if printed(content) != bytes { untidy.push(number) }
    entries.push(Entry { number, content })
  }

  report.warn_once(blank, "a blank line, which the copy leaves out")
  report.warn_once(untidy, "stray spaces or leading zeros, which the copy leaves out")

  for at, entry in entries {
    invariant every done in entries[..at] {
      done.content is :line(_) or report.has_error_at(done.number)
    }

    check_spelling(entry, edit report)
  }

  entries
}

fn is_blank(bytes: [u8]) -> Bool { bytes.all(byte => indentation.has(byte)) }

fn split(input: [u8]) -> List<[u8]> {
  claim result == syntax.split(input)

  var lines = List<[u8]>(), rest = input
  while not rest.is_empty() {
    invariant lines + syntax.split(rest) == syntax.split(input)

    end = rest.find_in(line_ends) else rest.size
    lines.push(rest[..end])
    rest = rest[end..]
    rest = rest.strip_prefix("\r") else rest
    rest = rest.strip_prefix("\n") else rest
  }

  lines
}

pub spec fn Line.fields(self) -> Fields {
  xref: List<u8>? = if @xref is some(id) { id.bytes } else { none }
  Fields { level: @level, xref, tag: @tag.bytes, payload: @payload }
}

// The content has this line's level, id, tag and payload, or else all its bytes if it has no
// fields.
pub spec fn Content.is_read_from(self, bytes: [u8]) -> Bool {
  match self {
    :line(line) => syntax.fields_of(bytes) == line.fields()
    :unreadable(kept, level) => syntax.fields_of(bytes) is none
      and kept == bytes
      and level == (syntax.level_of(bytes) else apparent_level(bytes))
  }
}

pub spec fn Content.written(self) -> [u8] {
  match self {
    :line(line) => syntax.written(line.fields())
    :unreadable(kept, _) => kept
  }
}

fn parse(bytes: [u8]) -> Content {
  claim result.is_read_from(bytes)

  (digits, rest) = first_word(bytes[bytes.skip(0, indentation)..])
  number = digits.parse_digits(10) else return :unreadable(bytes, apparent_level(bytes))
  level = Size.of(number) else return :unreadable(bytes, apparent_level(bytes))
  line = parse_after_level(level, rest) else return :unreadable(bytes, level)

  // In wrapped text such as 01097 Dresden, the zero isn't layout, so the copy mustn't drop it.
  is_padded = digits != "{level}".bytes
  if is_padded and not (level < 10 and kinds.is_recognized(line.tag)) {
    return :unreadable(bytes, level)
  }

  :line(line)
}

// Returns the level that a mistyped line such as 0@I2@ INDI or 1DEAT was meant to have, so that
// what's under it isn't taken for part of the structure before it.
fn apparent_level(bytes: [u8]) -> Size? {
  // Ordinary wrapped text has none.
  claim result is none
    or bytes.has('@')
    or (bytes.trim_start().first() is some(first) and first.is_digit())

  // Only a record has an id.
  (_, after_sign) = bytes.cut('@')
  if after_sign is some(rest)
      and rest.cut('@') is (id, some(after_id))
      and not id.has(' ')
      and begins_with_tag(after_id) {
    return 0
  }

  text = bytes.trim_start()
  end = text.find_where(byte => not byte.is_digit()) else text.size
  if begins_with_tag(text[end..]) { Size.of(try text[..end].parse_digits(10)) } else { none }
}

fn begins_with_tag(bytes: [u8]) -> Bool {
  bytes.words().first() is some(word) and kinds.is_recognized(word)
}

fn parse_after_level(level: Size, bytes: [u8]) -> Line? {
  (word, rest) = first_word(bytes)
  if word.is_empty() { return none }
  if not word.starts_with("@") {
    return Line { level, xref: none, tag: try word.utf8(), payload: rest }
  }

  (tag, payload) = first_word(rest)
  if tag.is_empty() { return none }
  Line { level, xref: try word.utf8(), tag: try tag.utf8(), payload }
}

// Only one space after the word is dropped, because a payload may begin with spaces of its own.
fn first_word(bytes: [u8]) -> ([u8], [u8]) {
  (word, rest) = bytes[bytes.skip(0, " ")..].cut(' ')
  (word, rest else [])
}

// Returns the clean copy.
pub fn print(entries: [Entry]) -> List<u8> {
  claim result
    == byte_order_mark.bytes + entries.flat_map(entry => entry.content.written() + ['\n'])

  var output = copy byte_order_mark.bytes
  for entry in entries {
    output.extend(printed(entry.content))
    output.push('\n')
  }

  output
}

fn printed(content: Content) -> List<u8> {
  claim result == content.written()

  match content {
    :unreadable(bytes, _) => bytes
    :line(line) => {
      xref = if line.xref is some(xref) { " {xref}" } else { "" }
      head = "{line.level}{xref} {line.tag}"
      if line.payload.is_empty() { head.into_bytes() } else { concat([head, " ", line.payload]) }
    }
  }
}

const tag_chars = ascii_set_where(c => c is 'A'..='Z' | '0'..='9' | '_')

fn is_tag_chars(text: [u8]) -> Bool { not text.is_empty() and text.all(c => tag_chars.has(c)) }

pub fn is_standard_tag(tag: Str) -> Bool { is_tag_chars(tag) and tag[0].is_letter() }

pub fn is_extension_tag(tag: Str) -> Bool {
  tag.strip_prefix("_") is some(name) and is_tag_chars(name)
}

fn is_xref(text: [u8]) -> Bool {
  text.strip_prefix("@") is some(rest)
    and rest.strip_suffix("@") is some(name)
    and is_tag_chars(name)
}

fn is_banned(char: Char) -> Bool {
  Int(char) is 0..=0x08 | 0x0B | 0x0C | 0x0E..=0x1F | 0x7F..=0x9F | 0xFFFE | 0xFFFF
}

fn check_spelling(entry: Entry, edit report: Report) {
  claim report.keeps(old report)
  claim entry.content is :line(_) or report.has_error_at(entry.number)

  :line(line) = entry.content
    else return report.error(entry.number, "can't read this line, which needs a level and a tag")

  if not is_standard_tag(line.tag) and not is_extension_tag(line.tag) {
    report.error(entry.number, "\"{line.tag}\" isn't a tag, which is made of A-Z, 0-9 and _")
  }

  if line.xref is some(xref) { check_xref(xref, entry.number, edit report) }

  text = line.payload.utf8() else return report.error(entry.number, "this line isn't UTF-8")
  if text.char_list().first_where(is_banned) is some(char) {
    report.error(entry.number, "the character U+{Int(char).hex(4).upper_ascii()} isn't allowed")
  }

  if line.pointer() is not none {
    check_xref(text, entry.number, edit report)
  } else if text.starts_with("@") and not text.starts_with("@@") {
    report.error(
      entry.number,
      "only a pointer, such as @I1@, can begin with one @: in text, write @@",
    )
  }
}

fn check_xref(xref: Str, number: Int, edit report: Report) {
  if not is_xref(xref) {
    report.error(number, "\"{xref}\" isn't an id, which is A-Z, 0-9 and _ between @ signs")
  }
}
