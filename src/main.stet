// gedcheck [FILE] [--out FILE | --check] [--private YEAR [--drop TAG]...]
//
// Reports a GEDCOM 7.0 file's problems on standard error, and prints a clean copy of it.
import cli
import io
import printf
import ./dates { Year }
import ./drops { Tag }
import ./gedcom { Outcome }
import ./syntax

// Checks a GEDCOM 7.0 family tree, reports its problems by line, and prints a clean copy.
data Options {
  file: cli.FileOrDash?,  // the tree, or else standard input
  out: cli.File?,         // save the copy here, and don't print it
  check: Bool,            // only report, and make no copy
  private: Year?,         // hide what's marked, and whoever isn't dead or dated before YEAR
  drop: List<Tag>,        // with --private, also leave out each line with TAG, and all under it
}
  where not (check and out is not none), "--check makes no copy, so it can't go with --out",
    drop.is_empty() or private is not none,
    "--drop only changes a private copy, so it needs --private"

Options is cli.Cli {
  file as "FILE",
  out as "-o --out FILE",
  check as "-c --check",
  private as "--private YEAR",
  drop as "--drop TAG"
}

spec fn was_printed(message: Str) -> Bool {
  any io.print_error(text) returned _ { text.ends_with(message) }
}

fn print_report(file_name: Str, outcome: Outcome) {
  claim every finding in outcome.report.findings { was_printed(finding.shown()) }

  name = printf.replace_control_chars(file_name)
  messages = outcome.report.messages()
  for at, message in messages {
    invariant every done in messages[..at] { was_printed(done) }

    io.print_error("{name}:{message}")
  }

  io.print_error("{name}: {outcome.report.summary()}")
  if outcome.privacy_summary() is some(summary) { io.print_error("{name}: {summary}") }
}

fn write_copy(out: Path?, clean_copy: [u8], may_replace: Bool) {
  claim if succeeds and out is none { io.printed() == clean_copy }
  claim never uses files except [io.save_new, replace_or_print]
  claim before replace_or_print(to, bytes) {
    to == out and bytes == clean_copy and (out is none or may_replace)
  }

  claim before io.save_new(to, bytes, _) { out == to and bytes == clean_copy and not may_replace }
  claim if succeeds { replace_or_print returned _ or io.save_new returned _ }

  if not may_replace and out is some(path) {
    io.save_new(path, clean_copy)
  } else {
    replace_or_print(out, clean_copy)
  }
}

fn replace_or_print(out: Path?, clean_copy: [u8]) {
  claim if succeeds and out is none { io.printed() == clean_copy }
  claim before io.save_or_print(to, _) { to == out }
  claim if succeeds {
    any io.save_or_print(to, _) returned _ { to == out }
  }

  // Wherever it goes, the whole copy is added, once.
  claim before add_all(bytes, _) { bytes == clean_copy }
  claim if succeeds { add_all.calls.size == 1 and add_all returned _ }

  io.save_or_print(out, add => add_all(clean_copy, add))
}

// A claim can't name `add`, so it names this. Since this isn't told where the bytes go, it gives a
// file the same ones that it's proved to print.
fn add_all(bytes: [u8], add: fn([u8]) fails io.Error) { add(bytes) }

fn main() -> u8 {
  // Nothing but the copy is saved or printed, apart from the help.
  claim never uses files except [files.read, write_copy]
  claim never uses Stdout except [cli.read, cli.report, write_copy]

  // The options are the command line's, and the exit code is the run's.
  claim run.calls.size <= 1
  claim cli.read<Options> failed _ or any cli.read<Options>(_, _, _, _, _) returned parsed {
    any run(given) returned code { identical(given, parsed) and result == code }
  }

  options = cli.read<Options>("gedcheck") catch e { return cli.report(e) }
  run(options)
}

// This is all that's in the named file, or in standard input if there's no name.
spec fn is_input(options: Options, input: [u8]) -> Bool {
  any io.reader_or_stdin(path) returned reader {
    path == options.file?.path() and any io.Reader.read_all(source, _) returned contents {
      identical(source, reader) and contents == input
    }
  }
}

fn run(options: Options) -> u8 {
  // One input is checked, and the exit code says whether that has errors.
  claim gedcom.process.calls.size <= 1
  claim before gedcom.process(checked, year, dropped_tags) {
    is_input(options, checked) and year == options.private and dropped_tags == options.drop
  }

  claim (result == 2) == (io.reader_or_stdin failed _ or io.Reader.read_all failed _)
  claim result <= 3 and (result == 3) == write_copy failed _
  claim if result <= 1 {
    any gedcom.process(_, _, _) returned checked {
      (result == 0) == every finding in checked.report.findings { finding.severity is :warning }
    }
  }

  // Its report is printed, unless it couldn't be read.
  claim if result != 2 {
    any gedcom.process(_, _, _) returned checked {
      any print_report(_, printed) returned _ { identical(printed, checked) }
    }
  }

  // Its copy is written once, to where the options say, or else the exit code says that it wasn't.
  claim write_copy.calls.size <= 1
  claim before write_copy(out, written, may_replace) {
    not options.check
      and out == options.out?.path()
      and any gedcom.process(_, _, _) returned checked {
        match checked.product {
          :whole_copy(bytes, is_cut_short) => written == bytes and may_replace != is_cut_short
          :private_copy(bytes, _) => written == bytes and not may_replace
          :refused | :stopped_by_errors => false
        }
      }
  }

  claim if result <= 1 and not options.check {
    write_copy returned _ or any gedcom.process(_, _, _) returned checked {
      checked.product is :refused | :stopped_by_errors
    }
  }

  // Nothing is written unless the input is a tree.
  claim before write_copy(_, _, _) {
    any gedcom.process(checked, _, _) returned _ { syntax.is_tree(checked) }
  }

  // No other call can replace a file, and this one names a file only if the input has its end,
  // and the copy isn't a private one.
  claim before replace_or_print(out, _) { out is none or options.private is none }
  claim before replace_or_print(out, _) {
    out is none or any gedcom.process(checked, _, _) returned _ { syntax.has_trailer(checked) }
  }

  input = io.reader_or_stdin(options.file?.path()).read_all() catch e {
    return io.report(2, "gedcheck: {e}")
  }

  outcome = gedcom.process(input, options.private, options.drop)
  print_report(options.file?.text() else "-", outcome)
  if not options.check and outcome.clean_copy() is some(clean_copy) {
    // A copy of only part of a tree never replaces a file, which might be the only full one.
    may_replace = outcome.product is :whole_copy(_, is_cut_short) and not is_cut_short
    write_copy(options.out?.path(), clean_copy, may_replace) catch e {
      return io.report(3, "gedcheck: the copy wasn't written: {e}")
    }
  }

  if outcome.report.has_errors() { 1 } else { 0 }
}
