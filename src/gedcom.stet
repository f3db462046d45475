// Checks a file and makes its copy. Nothing from here down uses a port.
import ./dates { Year }
import ./drops { Tag }
import ./extensions
import ./frame
import ./lines { Entry }
import ./links
import ./outline
import ./privacy { Headcount }
import ./records { Records }
import ./report { Report }
import ./structures { Tree }
import ./syntax
import ./values

// A file in another format has no copy, and a tree with errors has no private one.
pub data Outcome {
  report: Report,
  clean_copy: List<u8>?,
  hiding: Hiding? = none,
  is_cut_short: Bool = false,  // The report says that the tree has no trailer.
}

// What came of asking for a tree's private copy.
pub type Hiding = done(Headcount) | stopped_by_errors

pub fn Hiding.summary(self) -> Text {
  match self {
    :done(people) => "people hidden: {people.hidden} of {people.total}"
    :stopped_by_errors => "no private copy until the errors are mended"
  }
}

// The tree is made of these entries, and the report has its skipped levels and its one-way links.
spec fn is_checked(entries: [Entry], tree: Tree, report: Report) -> Bool {
  tree.outline.nests(entries)
    and tree.outline.has_skips_reported(entries, report)
    and tree.is_classified()
    and links.are_reported(tree, report)
}

spec fn is_report_on(input: [u8], report: Report) -> Bool {
  lines.are_unreadable_reported(input, report) and any lines.read(_, _) returned entries {
    lines.are_entries_of(entries, syntax.lines_of(input))
      and any structures.classify(_, _) returned tree { is_checked(entries, tree, report) }
  }
}

// The copy is printed from just those lines of the input that `privacy.hide` returned for this
// year and these tags.
spec fn is_private_copy(input: [u8], year: Year, dropped_tags: [Tag], private_copy: [u8]) -> Bool {
  any privacy.hide(entries, tree, _, given_year, given_tags) returned (kept, _) {
    lines.are_entries_of(entries, syntax.lines_of(input))
      and tree.outline.nests(entries)
      and tree.is_classified()
      and given_year == year
      and given_tags == dropped_tags
      and private_copy
        == "\u{FEFF}".bytes + kept.flat_map(entry => entry.content.written() + ['\n'])
  }
}

spec fn is_other_format(input: [u8]) -> Bool {
  frame.is_utf16(input)
    or frame.is_binary(input)
    or not syntax.is_tree(input)
    or any line in syntax.lines_of(input) {
      syntax.fields_of(line) is some(fields)
        and frame.names_other_version(fields.tag, fields.payload)
    }
}

// Given a year, this makes a private copy in place of the whole one, without the dropped tags.
pub fn process(input: [u8], private: Year? = none, dropped_tags: [Tag] = []) -> Outcome {
  claim if private is none { result.hiding is none }
  claim if private is none and result.clean_copy is some(clean_copy) {
    clean_copy == syntax.clean_copy(input)
  }

  claim if result.clean_copy is not none or result.hiding is not none {
    is_report_on(input, result.report)
  }

  claim if private is some(year) and result.clean_copy is some(private_copy) {
    is_private_copy(input, year, dropped_tags, private_copy)
  }

  claim if result.clean_copy is not none { result.is_cut_short != syntax.has_trailer(input) }

  // An error could hide the wrong lines.
  claim if private is not none { (result.clean_copy is none) == result.report.has_errors() }

  // Tidying would ruin a file that isn't made of lines of bytes.
  claim if frame.is_utf16(input) or frame.is_binary(input) { result.clean_copy is none }

  // A copy of anything else could be saved over a tree.
  claim if not syntax.is_tree(input) { result.clean_copy is none }

  // No bad line can stop the check.
  claim if result.clean_copy is none and result.hiding is none {
    is_other_format(input) and result.report.has_errors()
  }

  check_and_copy(input, private, dropped_tags) catch other {
    var report = Report.new()
    report.error(other.line, other.reason)
    Outcome { report, clean_copy: none }
  }
}

fn check_and_copy(input: [u8], private: Year?, dropped_tags: [Tag]) -> Outcome {
  claim if succeeds { (result.hiding is none) == (private is none) }
  claim if succeeds and private is none {
    result.clean_copy is some(clean_copy) and clean_copy == syntax.clean_copy(input)
  }

  claim if succeeds and private is not none {
    (result.clean_copy is none) == result.report.has_errors()
  }

  claim if succeeds and private is some(year) and result.clean_copy is some(private_copy) {
    is_private_copy(input, year, dropped_tags, private_copy)
  }

  claim if succeeds { is_report_on(input, result.report) }
  claim if succeeds { result.is_cut_short != syntax.has_trailer(input) }
  claim if fails { is_other_format(input) }
  claim if frame.is_utf16(input) or frame.is_binary(input) or not syntax.is_tree(input) { fails }

  frame.check_encoding(input)
  var report = Report.new()
  entries = lines.read(input, edit report)
  frame.check_is_tree(entries)
  proof flat_map_same(
    entries,
    entry => entry.content.written() + ['\n'],
    syntax.filled_lines(input),
    line => syntax.tidied(line) + ['\n'],
  )

  (tree, index) = check(entries, edit report)
  proof frame.trailer_is_found(input, entries, tree.outline)
  is_cut_short = frame.is_cut_short(tree.outline)
  year = private else return Outcome { report, clean_copy: lines.print(entries), is_cut_short }
  if report.has_errors() {
    return Outcome { report, clean_copy: none, hiding: :stopped_by_errors, is_cut_short }
  }

  (kept, headcount) = privacy.hide(entries, tree, index, year, dropped_tags)
  Outcome { report, clean_copy: lines.print(kept), hiding: :done(headcount), is_cut_short }
}

fn check(entries: [Entry], edit report: Report) -> (Tree, Records) {
  proved require lines.are_in_order(entries)
  claim report.keeps(old report)
  claim if succeeds {
    result.0.outline.nests(entries) and result.0.is_classified() and result.1.is_index_of(result.0)
  }

  claim if succeeds {
    any structures.classify(_, _) returned classified { is_checked(entries, classified, report) }
  }

  claim if fails {
    any entry in entries {
      entry.content is :line(line) and frame.names_other_version(line.tag.bytes, line.payload)
    }
  }

  nested = outline.build(entries, edit report)
  frame.check(nested, edit report)
  tree = structures.classify(nested, edit report)
  structures.check(tree, edit report)
  values.check(tree, edit report)
  index = records.index(tree, edit report)
  index.check_pointers(tree, edit report)
  links.check(tree, index, edit report)
  extensions.check(tree, edit report)
  (tree, index)
}
