import ./helpers { declaring, selected_lines, tree }

// Returns the lines that are marked, in a file with one person.
fn marked_in(details: Str) -> List<Text> {
  declarations = declaring([
    ("_RULE", "RESN"),
    ("_SECRET", "enum-CONFIDENTIAL"),
    ("_FIXED", "enum-LOCKED"),
    ("_EITHER", "enum-LOCKED"),
    ("_EITHER", "enum-PRIVACY"),
    ("_VAGUE", "RESN"),
    ("_VAGUE", "NOTE"),
  ])
  selected_lines(tree("{declarations}\n0 @I1@ INDI\n{details}"), find_marked)
}

test "a RESN that lists CONFIDENTIAL or PRIVACY marks just what it's directly under" {
  tag = each("RESN", "_RULE")
  value = each("CONFIDENTIAL", "PRIVACY", "LOCKED, PRIVACY", "PRIVACY,LOCKED", "_SECRET", "_EITHER")
  expect marked_in("1 {tag} {value}") == ["0 @I1@ INDI"]
  expect marked_in("1 OCCU Spy\n2 {tag} {value}") == ["1 OCCU Spy"]
  expect marked_in("1 _MILT\n2 _UNIT Six\n3 {tag} {value}") == ["2 _UNIT Six"]
}

test "no other value or tag is a mark" {
  line = each("RESN LOCKED", "RESN _FIXED", "RESN _PRIVACY", "NOTE PRIVACY", "_RESN PRIVACY")
  expect marked_in("1 {line}\n1 _MILT\n2 {line}") == []
}

test "inside an unfamiliar extension, a doubtful RESN is a mark" {
  lines = each("RESN privacy", "RESN  PRIVACY ", "RESN LOCKED,\n3 CONT PRIVACY", "_VAGUE PRIVACY")
  expect marked_in("1 _MILT\n2 {lines}") == ["1 _MILT"]
}

test "a tag that its place shows to be something else isn't a mark" {
  expect marked_in("1 NAME Ann\n2 _VAGUE PRIVACY") == []
}
