// gedcheck [FILE] [--out FILE | --check]
//
// Reports a GEDCOM 7.0 file's problems on standard error, and prints a clean copy of it.
import cli
import io
import printf
import ./gedcom
import ./report { Report }

// Checks a GEDCOM 7.0 family tree, reports its problems by line, and prints a clean copy.
data Options {
  file: cli.FileOrDash?,  // the tree, or else standard input
  out: cli.File?,         // save the copy here, and don't print it
  check: Bool,            // only report, and make no copy
} where not (check and out is not none), "--check makes no copy, so it can't go with --out"

Options is cli.Cli {
  file as "FILE", out as "-o --out FILE", check as "-c --check"
}

fn print_report(file_name: Str, report: Report) {
  name = printf.replace_control_chars(file_name)
  for message in report.messages() { io.print_error("{name}:{message}") }
  io.print_error("{name}: {report.summary()}")
}

fn main() -> u8 {
  options = cli.read<Options>("gedcheck") catch e { return cli.report(e) }
  run(options)
}

fn run(options: Options) -> u8 {
  claim if result == 0 {
    any gedcom.process(_) returned checked {
      every finding in checked.report.findings { finding.severity is :warning }
    }
  }

  input = io.reader_or_stdin(options.file?.path()).read_all() catch e {
    return io.report(2, "gedcheck: {e}")
  }

  outcome = gedcom.process(input)
  print_report(options.file?.text() else "-", outcome.report)
  if not options.check and outcome.clean_copy is some(clean_copy) {
    io.save_or_print(options.out?.path(), add => add(clean_copy)) catch e {
      return io.report(3, "gedcheck: the copy wasn't written: {e}")
    }
  }

  if outcome.report.has_errors() { 1 } else { 0 }
}
