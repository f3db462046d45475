import ./helpers { copy_of, person_problems, problems, tree }

test "any line ending is read, with or without a byte-order mark" {
  file = tree("0 @I1@ INDI\n1 NAME Zoë /Ng/")
  written = each("", "\u{FEFF}") + file.replace("\n", each("\n", "\r\n", "\r"))
  expect problems(written) == []
  expect copy_of(written) == file.bytes
  expect copy_of(written.trim_end()) == file.bytes
}

test "layout is mended, with one warning for each habit" {
  file = tree("0  @I1@  INDI \n\n \t\n\t 01 NAME Ann")
  expect copy_of(file) == tree("0 @I1@ INDI\n1 NAME Ann").bytes
  expect problems(file) == [
    "4: warning: stray spaces or leading zeros, which the copy leaves out (and 1 more line)",
    "5: warning: a blank line, which the copy leaves out (and 1 more line)",
  ]
}

test "a small level's leading zeros are mended before any tag" {
  line = each("2 LANG en", "2 CONT b", "2 _X b")
  file = tree("0 @I1@ INDI\n1 NOTE a\n00{line}")
  expect copy_of(file) == tree("0 @I1@ INDI\n1 NOTE a\n{line}").bytes
  expect problems(file).all(found => found.contains(": warning: "))
}

test "a payload keeps its spaces and escapes" {
  file = tree("0 @I1@ INDI\n1 NOTE   two spaces \n2 CONT\n2 CONT  \n2 CONT @@ann, ann@example.org")
  expect problems(file) == []
  expect copy_of(file) == file.bytes
}

test "spaces before a value are part of it, even where that makes it wrong" {
  file = tree("0 @I1@ INDI\n1 SEX  M")
  expect problems(file) == ["5: error: SEX can't be \" M\": it takes one of M, F, X, U"]
  expect copy_of(file) == file.bytes
}

test "an unreadable line is reported, and copied as it is" {
  line = each("  and so on", "1NAME Ann", "1", "1 @I2@", "-1 SEX F", "99999999999999999999 SEX F")
  file = tree("0 @I1@ INDI\n1 SEX F\n{line}")
  expect problems(file) == ["6: error: can't read this line, which needs a level and a tag"]
  expect copy_of(file) == file.bytes
}

test "wrapped text that begins with a zero keeps it" {
  wrapped = each("01097 Dresden", "0161 496 0000", "02 MAR 1850", "0123 CITY ROAD")
  file = tree("0 @I1@ INDI\n1 NOTE From the letter:\n{wrapped}")
  expect copy_of(file) == file.bytes
  expect problems(file) == ["6: error: can't read this line, which needs a level and a tag"]
}

test "tags and ids are spelled as the standard says" {
  tag = each("name", "_", "_my", "1ST", "_A-B")
  expect person_problems("1 {tag} x")
    == ["5: error: \"{tag}\" isn't a tag, which is made of A-Z, 0-9 and _"]
  id = each("@i1@", "@@", "@I1", "@")
  expect problems(tree("0 {id} INDI\n1 SEX F"))
    == ["4: error: \"{id}\" isn't an id, which is A-Z, 0-9 and _ between @ signs"]
}

test "bad characters are reported, and never reach the terminal in a message" {
  expect person_problems("1 NOTE a\u{1B}b") == ["5: error: the character U+001B isn't allowed"]
  expect person_problems("1 NOTE a\u{85}b") == ["5: error: the character U+0085 isn't allowed"]
  expect person_problems("1 NOTE a\tb") == []
  expect person_problems("1 \u{1B}[31m x")
    == ["5: error: \"\u{FFFD}[31m\" isn't a tag, which is made of A-Z, 0-9 and _"]

  latin_1 = tree("0 @I1@ INDI\n1 NAME Jos?").bytes.replace("?", [0xE9])
  expect problems(latin_1) == ["5: error: this line isn't UTF-8"]
  expect copy_of(latin_1) == latin_1
}

table Piece | text: Str {
  space     | " "
  tab       | "\t"
  line_feed | "\n"
  cr        | "\r"
  zero      | "0"
  level     | "\n1 "
  at        | "@"
  id        | "@I1@"
  tag       | "NOTE"
  accent    | "é"
}

test "a copy has every line's words in order, and copying it changes nothing" (pieces: [Piece]) {
  // Only a tree has a copy.
  text = pieces.map(piece => piece.text).join("")
  file = each("0 HEAD\n{text}", "{text}\n0 HEAD")
  clean = copy_of(file)
  expect copy_of(clean) == clean

  // Spaces and zeros are all that a line may lose.
  before = file.replace("\r", "\n").split('\n').filter(line => not line.is_blank())
  after = clean.utf8_lossy()
  expect after.lines().map(essence) == before.map(essence)
}

fn essence(line: Str) -> List<Text> { line.words().map(word => word.replace("0", "")) }

table Word | text: Str {
  zero     | "0"
  day      | "02"
  postcode | "01097"
  year     | "1850"
  month    | "MAR"
  town     | "Dresden"
  capitals | "DRESDEN"
  id       | "@I1@"
  gap      | ""
}

test "text that's wrapped onto its own line loses nothing but spaces" (words: [Word]) {
  file = tree("0 @I1@ INDI\n1 NOTE From the letter:\n{words.map(word => word.text).join(" ")}")
  expect copy_of(file).utf8_lossy().words().list() == file.words().list()
}
