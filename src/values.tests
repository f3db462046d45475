import ./helpers { person_problems }

// Puts the value in place of the $ in these lines.
fn problems_with(lines: Str, value: Str) -> List<Text> {
  person_problems(lines.replace(" $", if value.is_empty() { "" } else { " {value}" }))
}

// A bad value has to be the only error.
fn try_values(lines: Str, good: [Str], bad: [Str]) {
  for value in good { expect problems_with(lines, value) == [] }
  for value in bad {
    found = problems_with(lines, value)
    expect found.size == 1 and found[0].contains(": error: ") and found[0].contains("\"{value}\"")
  }
}

test "flags, numbers and structures with no value" {
  try_values("1 DEAT $\n2 CAUS age", ["Y", ""], ["N", "y", "1900"])
  try_values("1 NCHI $", ["0", "012"], ["-1", "two", "2 ", ""])
  try_values("1 BAPL $\n2 TEMP SLAKE", [""], ["Y"])
}

test "times" {
  good: List<Str> = ["0:00", "09:05", "23:59:59", "1:02:03.456Z", "12:00Z"]
  bad: List<Str> = ["24:00", "1:60", "1:5", "12", "1:02.5", "1:02:03.", "1:02:03:04", "001:00", ""]
  try_values("1 BIRT\n2 DATE 1900\n3 TIME $", good, bad)
}

test "ages" {
  good: List<Str> = ["8y", "< 1d", "> 99y 11m 3w 6d", "30m 2d", ""]
  bad: List<Str> = ["8", "y", "<8y", "2m 8y", "8y 8y", "8y ", "CHILD", "8é"]
  try_values("1 DEAT\n2 AGE $\n3 PHRASE young", good, bad)
}

test "names" {
  try_values("1 NAME $", ["Ann", "/Ng/", "Ann /Ng/ Jr.", "//"], ["Ann /Ng", "/a/ /b/", ""])
}

test "languages and media types" {
  try_values(
    "1 NOTE a\n2 LANG $",
    ["en", "zh-Hant-TW", "x-elvish"],
    ["en_GB", "en-", "e", "12", ""],
  )
  try_values(
    "1 NOTE a\n2 MIME $",
    ["text/html", "text/plain; charset=utf-8"],
    ["jpg", "a/", "a b/c"],
  )
}

test "coordinates" {
  map = "1 BIRT\n2 PLAC Oslo\n3 MAP"
  try_values("{map}\n4 LONG E1\n4 LATI $", ["N0", "S89.99", "N90.0"], ["N90.1", "E1", "1", "N1."])
  try_values("{map}\n4 LATI N1\n4 LONG $", ["W180", "E010.75"], ["W181", "N1", "E-1"])
}

test "enumerations, and lists of them" {
  try_values("1 SEX $", ["M", "F", "X", "U"], ["m", "M, F", ""])
  try_values("1 NO $", ["MARR", "CENS"], ["EVEN", "OCCU"])
  try_values("1 SOUR @VOID@\n2 EVEN $", ["BIRT", "OCCU", "FACT"], ["SOUR"])
  try_values(
    "1 RESN $",
    ["LOCKED", "LOCKED,PRIVACY", "LOCKED , PRIVACY"],
    ["SECRET", "LOCKED,", "LOCKED "],
  )
  expect person_problems("1 SEX male")
    == ["5: error: SEX can't be \"male\": it takes one of M, F, X, U"]
}
