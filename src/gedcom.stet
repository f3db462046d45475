// Checks a file and makes its copy. Nothing from here down uses a port.
import ./dates { Year }
import ./drops { Tag }
import ./extensions
import ./frame
import ./lines { Entry }
import ./links
import ./outline
import ./privacy { Headcount }
import ./records { Records }
import ./report { Report }
import ./structures { Tree }
import ./syntax
import ./values

pub data Outcome { report: Report, product: Product }

// What came of a file, besides its report.
pub type Product =
  | refused  // It's in another format.
  | whole_copy(bytes: List<u8>, is_cut_short: Bool)
  | stopped_by_errors  // A private copy was asked for.
  | private_copy(bytes: List<u8>, people: Headcount)

pub fn Outcome.clean_copy(self) -> [u8]? {
  match @product {
    :whole_copy(bytes, _) | :private_copy(bytes, _) => bytes
    :refused | :stopped_by_errors => none
  }
}

// Returns the report's last line, if a tree's private copy was asked for.
pub fn Outcome.privacy_summary(self) -> Text? {
  match @product {
    :private_copy(_, people) => "people hidden: {people.hidden} of {people.total}"
    :stopped_by_errors => "no private copy until the errors are mended"
    :refused | :whole_copy(_, _) => none
  }
}

// The tree is made of these entries, and the report has its skipped levels and its one-way links.
spec fn is_checked(entries: [Entry], tree: Tree, report: Report) -> Bool {
  tree.outline.nests(entries)
    and tree.outline.has_skips_reported(entries, report)
    and tree.is_classified()
    and links.are_reported(tree, report)
}

spec fn is_report_on(input: [u8], report: Report) -> Bool {
  lines.are_unreadable_reported(input, report) and any lines.read(_, _) returned entries {
    lines.are_entries_of(entries, syntax.lines_of(input))
      and any structures.classify(_, _) returned tree { is_checked(entries, tree, report) }
  }
}

// The copy is printed from just those lines of the input that `privacy.hide` returned for this
// year and these tags.
spec fn is_private_copy(input: [u8], year: Year, dropped_tags: [Tag], private_copy: [u8]) -> Bool {
  any privacy.hide(entries, tree, _, given_year, given_tags) returned (kept, _) {
    lines.are_entries_of(entries, syntax.lines_of(input))
      and tree.outline.nests(entries)
      and tree.is_classified()
      and given_year == year
      and given_tags == dropped_tags
      and private_copy
        == "\u{FEFF}".bytes + kept.flat_map(entry => entry.content.written() + ['\n'])
  }
}

spec fn is_other_format(input: [u8]) -> Bool {
  frame.is_utf16(input)
    or frame.is_binary(input)
    or not syntax.is_tree(input)
    or any line in syntax.lines_of(input) {
      syntax.fields_of(line) is some(fields)
        and frame.names_other_version(fields.tag, fields.payload)
    }
}

// Given a year, this makes a private copy in place of the whole one, without the dropped tags.
pub fn process(input: [u8], private: Year? = none, dropped_tags: [Tag] = []) -> Outcome {
  // No bad line can stop the check.
  claim if result.product is :refused {
    is_other_format(input) and result.report.has_errors()
  } else {
    is_report_on(input, result.report)
  }

  // Tidying would ruin a file that isn't made of lines of bytes.
  claim if frame.is_utf16(input) or frame.is_binary(input) { result.product is :refused }

  // A copy of anything else could be saved over a tree.
  claim if not syntax.is_tree(input) { result.product is :refused }

  claim if result.product is :whole_copy(bytes, is_cut_short) {
    private is none
      and bytes == syntax.clean_copy(input)
      and is_cut_short != syntax.has_trailer(input)
  }

  // An error could hide the wrong lines.
  claim if result.product is :stopped_by_errors {
    private is not none and result.report.has_errors()
  }

  claim if result.product is :private_copy(bytes, _) {
    not result.report.has_errors()
      and private is some(year)
      and is_private_copy(input, year, dropped_tags, bytes)
  }

  check_and_copy(input, private, dropped_tags) catch other {
    var report = Report.new()
    report.error(other.line, other.reason)
    Outcome { report, product: :refused }
  }
}

fn check_and_copy(input: [u8], private: Year?, dropped_tags: [Tag]) -> Outcome {
  frame.check_encoding(input)
  var report = Report.new()
  entries = lines.read(input, edit report)
  frame.check_is_tree(entries)
  proof flat_map_same(
    entries,
    entry => entry.content.written() + ['\n'],
    syntax.filled_lines(input),
    line => syntax.tidied(line) + ['\n'],
  )

  (tree, index) = check(entries, edit report)
  proof frame.trailer_is_found(input, entries, tree.outline)
  year = private else {
    is_cut_short = frame.is_cut_short(tree.outline)
    return Outcome { report, product: :whole_copy(lines.print(entries), is_cut_short) }
  }

  if report.has_errors() { return Outcome { report, product: :stopped_by_errors } }
  (kept, headcount) = privacy.hide(entries, tree, index, year, dropped_tags)
  Outcome { report, product: :private_copy(lines.print(kept), headcount) }
}

fn check(entries: [Entry], edit report: Report) -> (Tree, Records) {
  proved require lines.are_in_order(entries)
  claim report.keeps(old report)
  claim if succeeds {
    result.0.outline.nests(entries) and result.0.is_classified() and result.1.is_index_of(result.0)
  }

  claim if succeeds {
    any structures.classify(_, _) returned classified { is_checked(entries, classified, report) }
  }

  claim if fails {
    any entry in entries {
      entry.content is :line(line) and frame.names_other_version(line.tag.bytes, line.payload)
    }
  }

  nested = outline.build(entries, edit report)
  frame.check(nested, edit report)
  tree = structures.classify(nested, edit report)
  structures.check(tree, edit report)
  values.check(tree, edit report)
  index = records.index(tree, edit report)
  index.check_pointers(tree, edit report)
  links.check(tree, index, edit report)
  extensions.check(tree, edit report)
  (tree, index)
}
