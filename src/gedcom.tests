import ./helpers { copy_of, problems, sample }

test "a file with every kind of record has no problems, and is its own copy" {
  expect problems(sample) == []
  expect copy_of(sample) == sample
}

test "whichever line is damaged, that line is reported, and nothing is lost" {
  written = sample.split('\n').list()
  for at in 0..written.size - 1 {
    for damage in ["?", "999 "] {
      var file = List<u8>()
      for index, line in written[..written.size - 1] {
        file.extend(concat([if index == at { damage } else { "" }, line, "\n"]))
      }

      expect problems(file).any(found => found.starts_with("{at + 1}: error: "))
      expect copy_of(file) == file
    }
  }
}

test "whichever line is damaged, each later check still finds its problem" {
  faults = "0 @X1@ INDI\n1 SEX male\n1 PLAC Oslo\n1 EVEN x\n1 ALIA @X9@\n1 _Z z\n1 FAMS @X2@\n"
    + "0 @X2@ FAM\n1 note x\n0 TRLR\n"
  written = sample.utf8_lossy().replace("0 TRLR\n", "").lines().map(line => "{line}\n")
  expected = problems(written.join("") + faults)
  expect expected.size == 7
  for at, line in written {
    for damaged in ["?{line}", "999 {line}", "{line.first_bytes(1)}\n", "0 {line}"] {
      var file = copy written
      file[at] = damaged
      found = problems(file.join("") + faults)
      expect expected.filter(problem => not found.has(problem)) == []
    }
  }
}

test "any changed byte leaves a copy that's stable" (position: u16, byte: u8) {
  var file = copy sample
  file[Int(position) % file.size] = byte
  once = process(file).clean_copy() else return
  expect process(once).clean_copy() == once
}
