import sim
import time
import ./helpers { copy_of, person_problems, problems, tree }

fn born(date: Str) -> List<Text> { person_problems("1 BIRT\n2 DATE {date}") }

const vague: List<Text> = [
  "1850",
  "MAR 1850",
  "02 MAR 1850",
  "ABT 1850",
  "CAL MAR 1850",
  "EST 2 MAR 1850",
  "BEF 1850",
  "AFT 44 BCE",
  "BET 1850 AND 1860",
  "BET MAR 1850 AND 1850",
  "BET 1850 AND JAN 1850",
  "FROM 1850",
  "TO 1850",
  "FROM 50 BCE TO 40 BCE",
  "FROM JULIAN 29 FEB 1700 TO GREGORIAN 1701",
  "BET HEBREW 30 CSH 5600 AND 1850",
  "ABT FRENCH_R 6 COMP 11",
  "HEBREW ADS 5600",
]

test "a vague date is valid, and is copied just as it was written" {
  for date in vague {
    file = tree("0 @I1@ INDI\n1 BIRT\n2 DATE {date}")
    expect problems(file) == []
    expect copy_of(file) == file.bytes
  }
}

test "a date may be only a phrase" {
  expect person_problems("1 BIRT\n2 DATE\n3 PHRASE the winter of the flood") == []
}

test "a wrong date is reported with its reason, and isn't changed" {
  shape = "write a date such as 2 JAN 1900 or ABT 1900, and put other wording in a PHRASE"
  (date, reason) = each(
    ("29 FEB 1900", "that month has no day 29"),
    ("0 JAN 1900", "that month has no day 0"),
    ("HEBREW 30 ELL 5600", "that month has no day 30"),
    ("FRENCH_R 7 COMP 3", "that month has no day 7"),
    ("BET 1850 AND 31 APR 1850", "that month has no day 31"),
    ("1 VEND 1800", "the GREGORIAN calendar has no month VEND"),
    ("HEBREW 1 BCE", "the HEBREW calendar has no epoch BCE"),
    ("0", "there's no year 0"),
    ("99999999999999999999", "the year is too large"),
    ("BET 1850", "BET needs AND"),
    ("abt  1850 ", "write ABT 1850"),
    ("ABT", shape),
    ("ABT BEF 1850", shape),
    ("1699/00", shape),
    ("1850-03-02", shape),
    ("2 MAR", shape),
    ("BET AND", shape),
    (" ", shape),
  )
  expect born(date) == ["6: error: DATE can't be \"{date}\": {reason}"]
  file = tree("0 @I1@ INDI\n1 BIRT\n2 DATE {date}")
  expect copy_of(file) == file.bytes
}

test "a range that runs backward is a warning" {
  date = each("BET 1860 AND 1850", "FROM 2 MAR 1850 TO 1 MAR 1850", "FROM 1 TO 1 BCE")
  expect born(date) == ["6: warning: \"{date}\" ends before it begins"]
}

test "some dates have to be exact, and some have to be periods" {
  expect person_problems("1 CHAN\n2 DATE 6 JAN 2027\n1 NO MARR\n2 DATE TO 1900") == []
  date = each("JAN 2027", "ABT JAN 2027", "JULIAN JAN 2027", "6 JAN BCE")
  expect person_problems("1 CHAN\n2 DATE {date}")
    == ["6: error: DATE can't be \"{date}\": it has to be an exact date, such as 2 JAN 1900"]
  expect person_problems("1 NO MARR\n2 DATE BEF 1900")
    == ["6: error: DATE can't be \"BEF 1900\": it has to be a period, such as FROM 1900 TO 1910"]
  expect born("1850\n3 CONT or so") == ["6: error: DATE can't be continued with CONT"]
}

test "Gregorian days agree with the standard library's" {
  names = "JAN FEB MAR APR MAY JUN JUL AUG SEP OCT NOV DEC".words().list()
  for year in [1600, 1700, 1899, 1900, 1904, 2000] {
    for index, name in names {
      for day in 1..=32 {
        is_valid = check("{day} {name} {year}", :exact) catch _ { false }
        expect is_valid == (time.Date.of(year, index + 1, day) is not none)
      }
    }
  }
}

test "a date is early if its latest year is below the given one" {
  // Each date comes with the first year for which it's early.
  (date, year) = each(
    ("31 DEC 1919", 1920),
    ("JULIAN 31 DEC 1919", 1920),
    ("ABT 1909", 1920),
    ("CAL MAR 1909", 1920),
    ("EST 1910", 1921),
    ("BEF 1919", 1920),
    ("TO 1919", 1920),
    ("FROM 1800 TO 1919", 1920),
    ("BET 1900 AND 1919", 1920),
    ("BET 1950 AND 1900", 1951),
    ("BET 50 BCE AND 1000", 1001),
    ("FRENCH_R 127", 1920),
    ("ABT FRENCH_R 1 VEND 12", 1815),
    ("HEBREW 5679", 1920),
    ("BET HEBREW 5600 AND 1850", 1851),
    ("BET 1800 AND FRENCH_R 58", 1851),
  )
  expect is_early(date, year) and is_early(date, 9999)
  expect not is_early(date, year - 1) and not is_early(date, 1)
}

type FullYear = Int where 1000 <= it <= 9999

// In each of these, # is the date, and any other year is long ago.
const wordings: List<Text> = [
  "#",
  "ABT #",
  "CAL #",
  "EST #",
  "BEF #",
  "TO #",
  "BET 1000 AND #",
  "BET # AND FRENCH_R 1",
  "FROM 44 BCE TO #",
  "FROM # TO HEBREW 5000",
]

test "a year that has lost any of its digits is never early" (full: FullYear, year: Year) {
  start = sim.one_of(["", "12 MAR ", "GREGORIAN ", "JULIAN MAR ", "HEBREW ", "HEBREW 15 NSN "])
  var digits = copy "{full}".bytes
  for _ in 0..3 {
    digits.remove(Sim.below(digits.size))
    for wording in wordings {
      expect is_early(wording.replace("#", "{start}{full}"), 9999) or full >= 9989
      for zeros in ["", "000"] {
        expect not is_early(wording.replace("#", "{start}{zeros}{digits.utf8_lossy()}"), year)
      }
    }
  }
}

test "a date with a short year is valid, but is never early" {
  date = each("12 MAR 85", "198", "0999", "HEBREW 15 NSN 745", "BET 50 BCE AND 50")
  expect born(date) == [] and not is_early(date, 9999)
}

test "a year BCE is always early" {
  expect is_early(each("1 BCE", "ABT 1 BCE", "JULIAN 2000 BCE", "FROM 9 BCE TO 2 BCE"), 1)
}

test "a date with no known end is never early" {
  date = each(
    "",
    "AFT 1700",
    "AFT 44 BCE",
    "FROM 1800",
    "_MAYAN 12",
    "_MAYAN 12 BCE",
    "BET 1800 AND _MAYAN 12",
    "FROM _MAYAN 12 TO 1800",
    "about 1800",
    "ABT FRENCH_R 9223372036854775807",
  )
  expect not is_early(date, 9999)
}

test "a date names the years that are written in it" {
  date = each(
    "1920",
    "ABT 1920",
    "BEF 1920",
    "AFT 1920",
    "FROM 1920",
    "BET 1900 AND 1920",
    "BET 1920 AND 1900",
    "BET _MAYAN 12 AND 1920",
    "FRENCH_R 128",
    "HEBREW 5680",
  )
  expect names_year_or_later(date, 1920) and not names_year_or_later(date, 1921)
  expect names_year_or_later("742", 742) and not names_year_or_later("742", 743)
  expect not names_year_or_later(each("", "_MAYAN 2000", "2000 BCE"), 1)
}
