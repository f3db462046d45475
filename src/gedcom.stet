// Checks a file and makes its copy. Nothing from here down uses a port.
import ./lines
import ./report { Report }

pub data Outcome { report: Report, clean_copy: List<u8> }

pub fn process(input: [u8]) -> Outcome {
  var report = Report.new()
  entries = lines.read(input, edit report)
  Outcome { report, clean_copy: lines.print(entries) }
}
