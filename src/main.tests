// These tests run the real main on a simulated machine.
import server/scenarios {
  CommandResult, check_all_or_nothing, check_concurrent, read_file, read_file_bytes, run_command,
  start_command, write_file,
}
import ./helpers { copy_of, tree }

fn good() -> Text { tree("0 @I1@ INDI\n1 NAME Ann") }

fn bad() -> Text { tree("0 @I1@ INDI\n1 NAME Ann\noops") }

fn with_tool(scene: fn()) {
  scenarios.run(main, autostart: false, files: [("good.ged", good()), ("bad.ged", bad())], scene)
}

test "a good tree is copied, from a file or from standard input" with scenarios {
  with_tool(() => {
    stdout = "\u{FEFF}{good()}"
    expect run_command("good.ged")
      == CommandResult { stdout, stderr: "good.ged: 0 errors, 0 warnings\n" }
    for arguments in ["", "-"] {
      expect run_command(arguments, input: good())
        == CommandResult { stdout, stderr: "-: 0 errors, 0 warnings\n" }
    }
  })
}

test "an error makes the exit code 1, and a warning doesn't" with scenarios {
  with_tool(() => {
    expect run_command("bad.ged") == CommandResult {
      exit_code: 1,
      stdout: "\u{FEFF}{bad()}",
      stderr: "bad.ged:6: error: can't read this line, which needs a level and a tag\n"
        + "bad.ged: 1 error, 0 warnings\n",
    }

    expect run_command("", input: "\n{good()}") == CommandResult {
      stdout: "\u{FEFF}{good()}",
      stderr: "-:1: warning: a blank line, which the copy leaves out\n-: 0 errors, 1 warning\n",
    }
  })
}

test "a one-way link is printed, in line order, and the copy is saved" with scenarios {
  with_tool(() => {
    records = "0 @I1@ INDI\n1 FAMC @F1@\n1 BIRT\n2 DATE ABT 1900\n3 _X y\n0 @F1@ FAM\n1 MARR Y"
    input = tree(records.replace("3 _X", "  03  _X")).replace("\n", "\r\n")
    expect run_command("-o copy.ged", input: input) == CommandResult {
      exit_code: 1,
      stderr: """
        -:5: error: one-way link: INDI @I1@ has FAMC to FAM @F1@ (line 9), which has no CHIL back
        -:8: warning: stray spaces or leading zeros, which the copy leaves out
        -:8: warning: _X under DATE isn't declared in the header's SCHMA
        -: 1 error, 2 warnings

        """,
    }

    expect read_file("copy.ged") == "\u{FEFF}{tree(records)}"
  })
}

test "two wives, an adoption and vague dates are copied, with no error" with scenarios {
  file = tree("""
    0 @I1@ INDI
    1 NAME Ann /Ng/
    1 SEX F
    1 BIRT
    2 DATE ABT 1950
    2 _WEATHER Snow
    1 FAMS @F1@
    0 @I2@ INDI
    1 NAME Mary /Hale/
    1 SEX F
    1 BIRT
    2 DATE BET 1948 AND 1952
    1 FAMS @F1@
    0 @I3@ INDI
    1 NAME Sam /Ng/
    1 ADOP
    2 FAMC @F1@
    3 ADOP BOTH
    1 FAMC @F1@
    2 PEDI ADOPTED
    1 FAMC @F2@
    0 @F1@ FAM
    1 WIFE @I1@
    1 WIFE @I2@
    1 CHIL @I3@
    0 @F2@ FAM
    1 CHIL @I3@
    """)
  with_tool(() => {
    result = run_command("", input: file.replace("\n", "\r\n"))
    expect result.exit_code == 0 and result.stdout == "\u{FEFF}{file}"
    expect result.stderr.ends_with("\n-: 0 errors, 2 warnings\n")
  })
}

test "a missing file or a wrong option makes the exit code 2" with scenarios {
  with_tool(() => {
    expect run_command("x")
      == CommandResult { exit_code: 2, stderr: "gedcheck: \"x\": no such file or folder\n" }
    expect run_command("--nonsense").exit_code == 2
  })
}

test "--check only reports" with scenarios {
  with_tool(() => {
    expect run_command("--check good.ged")
      == CommandResult { stderr: "good.ged: 0 errors, 0 warnings\n" }
    result = run_command("-c bad.ged")
    expect result.exit_code == 1 and result.stdout == ""
    expect run_command("--check good.ged --out copy.ged").exit_code == 2
  })
}

test "--out saves the copy, or exits with 3" with scenarios {
  with_tool(() => {
    expect run_command("good.ged -o copy.ged")
      == CommandResult { stderr: "good.ged: 0 errors, 0 warnings\n" }
    expect read_file("copy.ged") == "\u{FEFF}{good()}"
    expect read_file("good.ged") == good()
    expect run_command("good.ged -o nowhere/copy.ged").exit_code == 3
  })
}

test "a tree that's cleaned in place has all that would be printed, and reads back" with scenarios {
  var people = ""
  for number in 1..=each(150, 2500) { people.add("0 @I{number}@ INDI\n1 NAME Ann /Ng/\n") }
  file = tree(people.trim_end())
  with_tool(() => {
    write_file("tree.ged", file)
    stderr = "tree.ged: 0 errors, 0 warnings\n"
    expect run_command("tree.ged -o tree.ged") == CommandResult { stderr }
    expect read_file("tree.ged") == "\u{FEFF}{file}"
    expect run_command("tree.ged") == CommandResult { stdout: "\u{FEFF}{file}", stderr }
  })
}

test "--out saves just the copy, whatever its bytes" (value: [u8], line: [u8]) with scenarios {
  out = each("new.ged", "longer.ged", "tree.ged")
  trailer = if out == "new.ged" { "" } else { "0 TRLR\n" }  // Replacing a file takes one.
  file = concat(["0 HEAD\n", trailer, "1 NOTE ", value, "\n", line])
  with_tool(() => {
    write_file("tree.ged", file)
    write_file("longer.ged", concat([file, good()]))
    expect run_command("tree.ged -o {out}").exit_code == 1
    expect read_file_bytes(out) == concat(["\u{FEFF}", copy_of(file)])
  })
}

test "a file in another format leaves --out alone" with scenarios {
  with_tool(() => {
    expect run_command("-o good.ged", input: good().replace("7.0", "5.5.1")).exit_code == 1
    expect read_file("good.ged") == good()
  })
}

test "a GEDZIP archive isn't ruined by cleaning it in place" with scenarios {
  with_tool(() => {
    // An archive may hold its files as they are, so it can have lines that look right.
    archive = concat(["PK\u{3}\u{4}\n\u{0}\u{0}\u{0}gedcom.ged", good(), "PK\u{5}\u{6}\r\u{0}"])
    write_file("tree.gdz", archive)
    result = run_command("tree.gdz -o tree.gdz")
    expect read_file_bytes("tree.gdz") == archive
    expect result == CommandResult {
      exit_code: 1,
      stderr: "tree.gdz:1: error: this file isn't text: if it's an archive, such as GEDZIP, unpack it first\n"
        + "tree.gdz: 1 error, 0 warnings\n",
    }
  })
}

fn refusal_of(name: Str) -> CommandResult {
  CommandResult {
    exit_code: 1,
    stderr: "{name}:1: error: this file isn't a GEDCOM tree: it has no header and no record\n"
      + "{name}: 1 error, 0 warnings\n",
  }
}

test "an empty input isn't saved over a tree" with scenarios {
  with_tool(() => {
    result = run_command("-o good.ged", input: "")
    expect read_file("good.ged") == good()
    expect result == refusal_of("-")
  })
}

test "a letter isn't printed, saved over a tree or saved as a new file" with scenarios {
  with_tool(() => {
    write_file("letter.txt", "Dear Ann,\n\nThe census gives her\n0 children on\n2 APR 1911.\n")
    for options in ["-o good.ged", "-o new.ged", "--check", ""] {
      result = run_command("letter.txt {options}")
      expect read_file("good.ged") == good() and read_file("new.ged") is none
      expect result == refusal_of("letter.txt")
    }
  })
}

test "a branch with no header or trailer is still checked, copied and saved" with scenarios {
  with_tool(() => {
    branch = "Here is the branch:\n0 @I1@ INDI\n1 FAMC @F1@\n0 @F1@ FAM\n1 MARR Y\n"
    result = run_command("", input: branch)
    expect result.exit_code == 1 and result.stdout == "\u{FEFF}{branch}"
    expect result.stderr.contains("-:3: error: one-way link")
    expect run_command("-o new.ged", input: branch).exit_code == 1
    expect read_file("new.ged") == result.stdout
  })
}

fn cut() -> Text { good().trim_suffix("0 TRLR\n") }

test "a tree that's cut short replaces no file, but can be printed or saved anew" with scenarios {
  input = each(cut(), "Dear Ann,\nIt begins with\n0 HEAD\nYours\n")
  with_tool(() => {
    write_file("cut.ged", input)
    printed = run_command("cut.ged")
    expect printed.exit_code == 1 and printed.stdout == "\u{FEFF}{input}"
    expect printed.stderr.contains("may have been cut short")
    for out in ["good.ged", "cut.ged"] {
      result = run_command("cut.ged -o {out}")
      expect read_file("good.ged") == good() and read_file("cut.ged") == input
      expect result == CommandResult {
        exit_code: 3,
        stderr: "{printed.stderr}gedcheck: the copy wasn't written: \"{out}\": it already exists\n",
      }
    }

    expect run_command("cut.ged -o new.ged") == CommandResult { ..printed, stdout: "" }
    expect read_file("new.ged") == printed.stdout
  })
}

test "wherever a tree is cut, it replaces a file only if it isn't reported as cut" with scenarios {
  with_tool(() => {
    whole = tree("0 @I1@ INDI\n1 _X\n2 TRLR\n1 SEX may have been cut short")
    for size in "0 HEAD".size..=whole.size {
      write_file("good.ged", good())
      result = run_command("-o good.ged", input: whole[..size])
      if size < whole.trim_end().size {
        expect result.stderr.contains("no 0 TRLR at its end")
        expect read_file("good.ged") == good() and result.exit_code == 3
      } else {
        expect not result.stderr.contains("no 0 TRLR at its end")
        expect read_file("good.ged") == "\u{FEFF}{whole}" and result.exit_code == 1
      }
    }
  })
}

test "a tree whose trailer isn't at its end still replaces a file" with scenarios {
  with_tool(() => {
    joined = "{good()}0 @I2@ INDI\n1 NAME Jo /Ng/\n"
    result = run_command("-o good.ged", input: joined)
    expect result.exit_code == 1 and result.stdout == ""
    expect result.stderr.contains("-:6: error: TRLR can only be at the end of the file")
    expect read_file("good.ged") == "\u{FEFF}{joined}"
  })
}

test "whatever fails, a tree that's cleaned in place is the old one or the new one" with scenarios {
  with_tool(() => check_all_or_nothing("good.ged -o good.ged"))
}

test "whatever fails, a tree that's cut short is saved whole or not at all" with scenarios {
  with_tool(() => {
    write_file("cut.ged", cut())
    check_all_or_nothing("cut.ged -o new.ged")
  })
}

test "a tree that's cut short doesn't replace one that's saved at the same time" with scenarios {
  with_tool(() => {
    write_file("cut.ged", cut())

    // A save that may replace a file doesn't wait for one that may not. It exits with 3 as busy.
    check_concurrent("cut.ged -o new.ged", "good.ged -o new.ged", busy: ["it's busy"])
  })
}

test "a reader that goes away ends the tool with 141" with scenarios {
  with_tool(() => {
    process = start_command("good.ged")
    process.close_output()
    expect process.wait_for_exit(1m) == 141
  })
}

fn private_good() -> Text { "\u{FEFF}{good().replace("Ann", "Private")}" }

const private_report = "good.ged: 0 errors, 0 warnings\ngood.ged: people hidden: 1 of 1\n"

test "--private takes a year from 1 to 9999" with scenarios {
  with_tool(() => {
    for year in [1, 1920, 9999] {
      expect run_command("--private {year} good.ged")
        == CommandResult { stdout: private_good(), stderr: private_report }
    }

    for year in ["0", "10000", "-5", "19.5", "soon", "99999999999999999999", ""] {
      result = run_command("good.ged --private {year}")
      expect result.exit_code == 2 and result.stdout == ""
    }
  })
}

test "--private reports on the whole input, and --check gives the same report" with scenarios {
  with_tool(() => {
    input = tree("0 @I1@ INDI\n  1 _DNA kit").replace("\n", "\r\n")
    stderr = run_command("", input: input).stderr + "-: people hidden: 1 of 1\n"
    expect stderr.contains("-:5: warning: _DNA")
    expect run_command("--private 1920", input: input)
      == CommandResult { stdout: private_good(), stderr }
    expect run_command("--private 1920 --check", input: input) == CommandResult { stderr }
  })
}

test "a tree with errors gets no private copy" with scenarios {
  with_tool(() => {
    stderr =
      run_command("bad.ged").stderr + "bad.ged: no private copy until the errors are mended\n"
    for options in ["", "--check", "-o new.ged", "-o good.ged"] {
      expect run_command("--private 1920 bad.ged {options}")
        == CommandResult { exit_code: 1, stderr }
      expect read_file("good.ged") == good() and read_file("new.ged") is none
    }
  })
}

test "a tree that's cut short gets no private copy, even if the name is taken" with scenarios {
  with_tool(() => {
    result = run_command("--private 1920 -o good.ged", input: cut())
    expect result.exit_code == 1 and read_file("good.ged") == good()
    expect result.stderr.ends_with("\n-: no private copy until the errors are mended\n")
  })
}

test "a one-way link stops a private copy" with scenarios {
  with_tool(() => {
    write_file("tree.ged", tree("0 @I1@ INDI\n1 NAME Sam /Ng/\n1 FAMC @F1@\n0 @F1@ FAM\n1 NCHI 1"))
    result = run_command("--private 1920 tree.ged")
    expect result.exit_code == 1 and result.stdout == ""
    expect result.stderr.ends_with("\ntree.ged: no private copy until the errors are mended\n")
  })
}

test "--private changes nothing for a file that's refused" with scenarios {
  input = each("", "Dear Ann", "PK\u{0}", "0\u{0} \u{0}", "0 HEAD\n1 GEDC\n2 VERS 5.5.1\n")
  with_tool(() => {
    expect run_command("--private 1920 -o new.ged", input: input) == run_command("", input: input)
    expect read_file("new.ged") is none
  })
}

test "a tree in another version gets one error, and no word of a private copy" with scenarios {
  with_tool(() => {
    expect run_command("--private 1920", input: good().replace("7.0", "5.5.1")) == CommandResult {
      exit_code: 1,
      stderr: "-:3: error: this is GEDCOM 5.5.1, and only 7.0 can be checked\n"
        + "-: 1 error, 0 warnings\n",
    }
  })
}

test "a private copy is saved as it would be printed, but never over a file" with scenarios {
  with_tool(() => {
    expect run_command("--private 1920 good.ged -o new.ged")
      == CommandResult { stderr: private_report }
    expect read_file("new.ged") == private_good()

    write_file("empty.ged", "")
    for out in ["good.ged", "./good.ged", "bad.ged", "new.ged", "empty.ged"] {
      before = read_file(out.trim_prefix("./"))
      expect run_command("--private 1920 good.ged -o {out}") == CommandResult {
        exit_code: 3,
        stderr: "{private_report}gedcheck: the copy wasn't written: \"{out}\": it already exists\n",
      }

      expect read_file(out.trim_prefix("./")) == before
    }
  })
}

test "whatever fails, a private copy is saved whole or not at all" with scenarios {
  with_tool(() => check_all_or_nothing("--private 1920 good.ged -o new.ged"))
}

test "of two private copies that are saved at once, neither replaces the other" with scenarios {
  with_tool(() => {
    write_file("dead.ged", tree("0 @I1@ INDI\n1 DEAT Y"))
    check_concurrent("--private 1920 good.ged -o new.ged", "--private 1920 dead.ged -o new.ged")
  })
}

fn noted() -> Text {
  tree("0 @I1@ INDI\n1 DEAT Y\n1 NOTE A weaver\n1 SSN 7\n1 _UID 77")
}

test "every --drop counts, and one that the tree doesn't have changes nothing" with scenarios {
  with_tool(() => {
    plain = run_command("--private 1920", input: noted())
    expect plain.stderr.contains("warning: _UID")
    expect run_command("--private 1920 --drop ADDR --drop _DNA", input: noted()) == plain
    expect run_command(
      "--drop _UID --private 1920 --drop NOTE --drop=SSN --drop NOTE",
      input: noted(),
    ) == CommandResult { ..plain, stdout: "\u{FEFF}{tree("0 @I1@ INDI\n1 DEAT Y")}" }
  })
}

test "a slip in --drop makes the exit code 2, and shares nothing" with scenarios {
  with_tool(() => {
    for slip in ["note", "NOTES", "NOTE,ADDR", "_uid", "_", "''", "'NOTE ADDR'", "--check", ""] {
      for options in ["--drop ADDR --drop {slip}", "-o new.ged --drop {slip} --drop ADDR"] {
        result = run_command("--private 1920 {options}", input: noted())
        expect result.exit_code == 2 and result.stdout == "" and read_file("new.ged") is none
        expect result.stderr.lines()[0].contains("--drop")
      }
    }
  })
}

test "--drop without --private makes the exit code 2" with scenarios {
  with_tool(() => {
    for options in ["", "--check", "-o new.ged"] {
      result = run_command("--drop NOTE {options}", input: noted())
      expect result.exit_code == 2 and result.stdout == "" and read_file("new.ged") is none
      expect result.stderr.lines()[0].contains("--drop")
    }
  })
}

test "an error under a dropped line still stops a private copy" with scenarios {
  with_tool(() => {
    write_file("tree.ged", tree("0 @I1@ INDI\n1 DEAT Y\n1 NOTE A weaver\n2 SOUR @S9@"))
    result = run_command("--private 1920 --drop NOTE tree.ged")
    expect result == run_command("--private 1920 tree.ged")
    expect result.exit_code == 1 and result.stdout == ""
    expect result.stderr.ends_with("\ntree.ged: no private copy until the errors are mended\n")
  })
}

test "with --drop, --check only reports, and --out saves only a new file" with scenarios {
  with_tool(() => {
    write_file("tree.ged", noted())
    command = "--private 1920 --drop NOTE tree.ged"
    printed = run_command(command)
    for options in ["--check", "-o new.ged"] {
      expect run_command("{command} {options}") == CommandResult { stderr: printed.stderr }
    }

    expect read_file("new.ged") == printed.stdout
    expect run_command("{command} -o tree.ged").exit_code == 3
    expect read_file("tree.ged") == noted()
  })
}

test "the help shows --drop" with scenarios {
  with_tool(() => { expect run_command("--help").stdout.contains("--drop TAG") })
}
