// What's wrong with a file, line by line.
import printf

// An error breaks the standard, and is still there in the copy. A warning is something that the
// copy mends, or that deserves a look but needn't stop anyone from sharing the file.
pub type Severity = error | warning

pub data Finding { line: Int, severity: Severity, message: Text }

pub type Report { pub readonly findings: List<Finding> = [] }

pub fn Report.new() -> Report { Report {} }

// No finding has been dropped or changed since then.
pub spec fn Report.keeps(self, earlier: Report) -> Bool { earlier.findings.is_prefix_of(@findings) }

pub spec fn Report.has_error_at(self, line: Int) -> Bool {
  any finding in @findings { finding.line == line and finding.severity is :error }
}

pub fn Report.error(edit self, line: Int, take message: Text) {
  @findings.push(Finding { line, severity: :error, message })
}

pub fn Report.warn(edit self, line: Int, take message: Text) {
  @findings.push(Finding { line, severity: :warning, message })
}

// Warns once, at the first of these lines, since a habit of the program that wrote the file would
// otherwise bury the errors.
pub fn Report.warn_once(edit self, lines: [Int], message: Str) {
  first = lines.first() else return
  others = if lines.size > 1 { " (and {(lines.size - 1).with_noun("more line")})" } else { "" }
  @warn(first, "{message}{others}")
}

pub fn Report.has_errors(self) -> Bool { @findings.any(finding => finding.severity is :error) }

// Returns a line of text for each finding, in the file's order. Messages quote the file, so
// anything that a terminal would act on is replaced.
pub fn Report.messages(self) -> List<Text> {
  claim result.size == @findings.size
  claim every finding in @findings { result.has(finding.shown()) }

  @findings.sorted_by(finding => finding.line).map(finding => finding.shown())
}

pub fn Finding.shown(self) -> Text {
  printf.replace_control_chars("{@line}: {@severity.name}: {@message}")
}

pub fn Report.summary(self) -> Text {
  errors = @findings.count(finding => finding.severity is :error)
  "{errors.with_noun("error")}, {(@findings.size - errors).with_noun("warning")}"
}
