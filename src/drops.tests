import ./helpers { declaring, selected_lines, tree }

// Returns the lines that are found to have these tags, in a file with one person.
fn dropped_in(details: Str, tags: [Tag]) -> List<Text> {
  declarations =
    declaring([("_MEMO", "NOTE"), ("_ALIAS", "INDI-NAME"), ("_VAGUE", "NOTE"), ("_VAGUE", "OCCU")])
  selected_lines(tree("{declarations}\n0 @I1@ INDI\n{details}"), found => find_dropped(found, tags))
}

test "a tag is one of the standard's, or an extension tag" {
  expect Tag.of(each("NOTE", "ADR1", "INDI", "CONT", "_UID", "_1", "__")) is not none
  expect Tag.of(each("note", "NOTES", "NOTE,ADDR", "NOTE ADDR", " NOTE", "CONC", "")) is none
  expect Tag.of(each("_", "_uid", "_UID,_DNA", "_É", "@N1@", "INDI-NAME")) is none
}

test "a tag is found at any level, even inside an unfamiliar extension" {
  details = "1 NOTE a\n1 BIRT\n2 NOTE b\n1 _FARM c\n2 NOTE d"
  expect dropped_in(details, ["NOTE"]) == ["1 NOTE a", "2 NOTE b", "2 NOTE d"]
  expect dropped_in(details, ["_FARM", "INDI", "SSN"]) == ["0 @I1@ INDI", "1 _FARM c"]
  expect dropped_in(details, []) == []
}

test "a value or a similar tag isn't that tag" {
  expect dropped_in("1 OCCU NOTE\n1 SNOTE @VOID@\n1 _NOTE a\n1 NO MARR", ["NOTE", "MARR"]) == []
}

test "a tag that's declared as a standard one is found by either name" {
  details = "1 NOTE a\n1 _MEMO b\n1 _FARM\n2 _MEMO c\n1 _ALIAS d"
  expect dropped_in(details, ["NOTE"]) == ["1 NOTE a", "1 _MEMO b", "2 _MEMO c"]
  expect dropped_in(details, ["_MEMO"]) == ["1 _MEMO b", "2 _MEMO c"]
  expect dropped_in(details, ["NAME"]) == ["1 _ALIAS d"]
}

test "an ambiguous tag is each thing that it may be, unless its place settles that" {
  details = "1 _VAGUE a\n1 BIRT\n2 _VAGUE b"
  expect dropped_in(details, [each("NOTE", "_VAGUE")]) == ["1 _VAGUE a", "2 _VAGUE b"]
  expect dropped_in(details, ["OCCU"]) == ["1 _VAGUE a"]
  expect dropped_in(details, ["SSN"]) == []
}

test "CONT finds the lines that are continued" {
  expect dropped_in("1 NOTE a\n2 CONT b\n1 NOTE c", ["CONT"]) == ["1 NOTE a"]
}
