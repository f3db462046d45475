// Checks what every GEDCOM 7 file has: a header with its version, and a trailer.
import ./lines { Entry, Line }
import ./outline { Node, Outline }
import ./report { Report }
import ./syntax

// The file is in some other format, so checking it or copying it as GEDCOM 7 would only mislead.
pub data OtherFormat { line: Int, reason: Text }

// It begins with UTF-16's byte-order mark, or with the header's 0 in two bytes.
pub spec fn is_utf16(input: [u8]) -> Bool {
  input.be16(0) is some(0xFFFE | 0xFEFF | 0x3000 | 0x0030)
}

// Archives, databases and pictures have NUL bytes. So may a damaged tree, but that still begins
// with a byte-order mark or a level of 0.
pub spec fn is_binary(input: [u8]) -> Bool {
  input.has(0) and not input.starts_with("\u{FEFF}") and not input.trim_start().starts_with("0 ")
}

pub spec fn names_other_version(tag: [u8], payload: [u8]) -> Bool {
  tag == "VERS" and payload.cut('.').0.parse_digits(10) is some(major) and major != 7
}

spec fn has_other_version(outline: Outline) -> Bool {
  any node in outline.nodes { names_other_version(node.line.tag.bytes, node.line.payload) }
}

pub fn check_encoding(input: [u8]) {
  claim fails == (is_utf16(input) or is_binary(input))

  starts: [[u8; 2]; 4] = [[0xFF, 0xFE], [0xFE, 0xFF], ['0', 0], [0, '0']]
  if starts.any(start => input.starts_with(start)) {
    fail OtherFormat { line: 1, reason: "this file is UTF-16, and GEDCOM 7 is always UTF-8" }
  }

  begins_as_tree = input.starts_with("\u{FEFF}") or input.trim_start().starts_with("0 ")
  if not begins_as_tree and input.has(0) {
    fail OtherFormat {
      line: 1,
      reason: "this file isn't text: if it's an archive, such as GEDZIP, unpack it first",
    }
  }
}

pub fn check_is_tree(entries: [Entry]) {
  claim succeeds == any entry in entries {
    entry.content is :line(line) and syntax.is_header_or_record(line.fields())
  }

  if not entries.any(entry => entry.content is :line(line) and is_header_or_record(line)) {
    fail OtherFormat {
      line: 1,
      reason: "this file isn't a GEDCOM tree: it has no header and no record",
    }
  }
}

// A misspelled id counts, but a word with one @, as in "0 @ $5 each", doesn't.
fn is_header_or_record(line: Line) -> Bool {
  has_id = line.xref is some(xref) and xref.size > 2 and xref.ends_with("@")
  line.level == 0 and (line.tag == "HEAD" or has_id)
}

pub fn header(outline: Outline) -> read Node? {
  outline.nodes.first_where(node => is_top(node, "HEAD"))
}

fn is_top(node: Node, tag: Str) -> Bool { node.parent is none and node.line.tag == tag }

// The outline lacks a trailer just when its file does.
pub proof fn trailer_is_found(input: [u8], entries: [Entry], outline: Outline) {
  require lines.are_entries_of(entries, syntax.lines_of(input)), outline.nests(entries)
  claim syntax.has_trailer(input)
    == any node in outline.nodes { node.parent is none and node.line.tag == "TRLR" }

  prove syntax.has_trailer(input) == any entry in entries {
    entry.content is :line(line) and line.level == 0 and line.tag == "TRLR"
  }
}

pub fn is_cut_short(outline: Outline) -> Bool {
  not outline.nodes.any(node => is_top(node, "TRLR"))
}

pub fn check(outline: Outline, edit report: Report) {
  claim report.keeps(old report)
  claim if fails { has_other_version(outline) }

  check_version(outline, edit report)

  records = outline.nodes.filter(node => node.parent is none)
  if not (records.first() is some(first) and is_top(first, "HEAD")) {
    report.error(records.first()?.number else 1, "the file has to begin with 0 HEAD")
  }

  for index, record in records {
    if is_top(record, "HEAD") and index > 0 {
      report.error(record.number, "HEAD can only be at the start of the file")
    }

    if is_top(record, "TRLR") and (index < records.size - 1 or not record.children.is_empty()) {
      report.error(record.number, "TRLR can only be at the end of the file")
    }
  }

  if is_cut_short(outline) {
    line = outline.nodes.last()?.number else 1
    report.error(line, "the file has no 0 TRLR at its end, so it may have been cut short")
  }
}

// A version that's missing is left to the check of the header's structure.
fn check_version(outline: Outline, edit report: Report) {
  claim report.keeps(old report)
  claim if fails { has_other_version(outline) }

  head = header(outline) else return
  format = outline.child(head, "GEDC") else return
  node = outline.child(format, "VERS") else return
  version = node.line.payload.utf8_lossy()
  if node.line.payload.cut('.').0.parse_digits(10) is some(major) and major != 7 {
    fail OtherFormat {
      line: node.number,
      reason: "this is GEDCOM {version}, and only 7.0 can be checked",
    }
  }

  numbers = version.split('.').map(part => part.bytes.parse_digits(10))
  if numbers.size is not 2..=3 or numbers.any(number => number is none) {
    report.error(node.number, "\"{version}\" isn't a version, such as 7.0 or 7.0.14")
  } else if numbers[1] != 0 {
    report.warn(node.number, "this is GEDCOM {version}, which is checked as if it were 7.0")
  }
}
