// Judges dates. The copy is made from the text that was written, and never from what's parsed here.
import ./formats { is_number }
import ./lines

pub data Invalid { reason: Text }

pub table Calendar | keyword: Str | months: Str                                       | has_bce: Bool {
  gregorian        | "GREGORIAN"  | "JAN FEB MAR APR MAY JUN JUL AUG SEP OCT NOV DEC" | true
  julian           | "JULIAN"     | "JAN FEB MAR APR MAY JUN JUL AUG SEP OCT NOV DEC" | true
  french           | "FRENCH_R"   | "VEND BRUM FRIM NIVO PLUV VENT GERM FLOR PRAI MESS THER FRUC COMP" | false
  hebrew           | "HEBREW"     | "TSH CSH KSL TVT SHV ADR ADS NSN IYR SVN TMZ AAV ELL" | false
}

const qualifiers: [Str; 9] = ["ABT", "CAL", "EST", "BEF", "AFT", "BET", "AND", "FROM", "TO"]

// A date in a standard calendar. The year 1 BCE is 0, and the first month is 0.
data Date { calendar: Calendar, year: Int, month: Int?, day: Int? }

pub type Form = any_date | period | exact

// Fails unless the text is a date of this form. Returns false for a range that ends before it
// begins, which the standard allows.
pub fn check(text: Str, form: Form) -> Bool {
  if text.is_empty() and form is not :exact { return true }
  words = text.split(' ').list()
  if form is :exact {
    if not (words.size == 3 and is_number(words[0]) and is_number(words[2])) {
      fail Invalid { reason: "it has to be an exact date, such as 2 JAN 1900" }
    }
  } else if form is :period and words[0] != "FROM" and words[0] != "TO" {
    fail Invalid { reason: "it has to be a period, such as FROM 1900 TO 1910" }
  }

  (first, last) = parse_ends(words)
  is_in_order(first, last)
}

// Returns the two dates of a range or a period, or else the only date twice.
fn parse_ends(words: [Str]) -> (Date?, Date?) {
  only = match words[0] {
    "BET" => {
      at = words.find("AND") else fail Invalid { reason: "BET needs AND" }
      return (parse(words[1..at]), parse(words[at + 1..]))
    }
    "FROM" if words.find("TO") is some(at) => return (parse(words[1..at]), parse(words[at + 1..]))
    "ABT" | "CAL" | "EST" | "BEF" | "AFT" | "FROM" | "TO" => parse(words[1..])
    else => parse(words)
  }

  (only, only)
}

pub type Year = Int where 1 <= it <= 9999

// Says whether the latest year that the text allows is surely below this one.
pub fn is_early(text: Str, year: Year) -> Bool {
  words = text.split(' ').list()
  if words[0] == "AFT" or (words[0] == "FROM" and not words.has("TO")) { return false }
  ends = parse_ends(words) catch _ { return false }
  (some(first), some(last)) = ends else return false
  if first.has_short_year() or last.has_short_year() { return false }
  margin = if words[0] is "ABT" | "CAL" | "EST" { 10 } else { 0 }

  // A range may run backward, so either end could be the later one.
  first.is_before(year - margin) and last.is_before(year - margin)
}

// Says whether this year or a later one is written in the text, whatever word comes before it.
pub fn names_year_or_later(text: Str, year: Year) -> Bool {
  (first, last) = parse_ends(text.split(' ').list()) catch _ { return false }
  [first, last].any(end => end is some(date) and not date.is_before(year))
}

// Such a year may have lost digits, as 85 for 1985 has. A French year or one BCE is short anyway.
fn Date.has_short_year(self) -> Bool { @calendar is not :french and 1 <= @year < 1000 }

// The limit is converted, and not the date, whose year may be too large to add to.
fn Date.is_before(self, limit: Int) -> Bool {
  is_bce = @year <= 0
  is_bce or @year < limit - years_to_add(@calendar)
}

table years_to_add(calendar: Calendar) -> Int {
  :gregorian or :julian => 0
  :french               => 1792
  :hebrew               => -3760
}

// A vague date stands for any day within it. Dates in different calendars aren't compared.
fn is_in_order(from: Date?, to: Date?) -> Bool {
  (some(start), some(end)) = (from, to) else return true
  earliest = (start.year, start.month else 0, start.day else 1)
  latest = (end.year, end.month else 12, end.day else 31)
  start.calendar != end.calendar or earliest <= latest
}

fn is_name(word: Str) -> Bool {
  (lines.is_standard_tag(word) or lines.is_extension_tag(word)) and not qualifiers.has(word)
}

data Parts { day: Str? = none, month: Str? = none, year: Str, epoch: Str? = none }

fn split_parts(words: [Str]) -> Parts? {
  last = try words.last()
  has_epoch = last == "BCE" or lines.is_extension_tag(last)
  epoch: Str? = if has_epoch { last } else { none }
  match if has_epoch { words[..words.size - 1] } else { words } {
    [year] if is_number(year) => Parts { year, epoch }
    [month, year] if is_name(month) and is_number(year) => Parts { month, year, epoch }
    [day, month, year] if is_number(day) and is_name(month) and is_number(year) => Parts {
      day,
      month,
      year,
      epoch,
    }
    else => none
  }
}

// Returns none for a date in an extension's calendar, of which only the shape can be checked.
fn parse(words: [Str]) -> Date? {
  first = words.first() else ""
  named = Calendar.all.first_where(calendar => calendar.keyword == first)
  is_extension = lines.is_extension_tag(first)
  parts = split_parts(if named is not none or is_extension { words[1..] } else { words })
    else fail Invalid {
      reason: "write a date such as 2 JAN 1900 or ABT 1900, and put other wording in a PHRASE",
    }

  if is_extension { none } else { date_in(named else :gregorian, parts) }
}

fn date_in(calendar: Calendar, parts: Parts) -> Date {
  if parts.epoch is some(epoch) and not (epoch == "BCE" and calendar.has_bce) {
    fail Invalid { reason: "the {calendar.keyword} calendar has no epoch {epoch}" }
  }

  written = parts.year.to_int() else fail Invalid { reason: "the year is too large" }
  if written == 0 { fail Invalid { reason: "there's no year 0" } }
  year = if parts.epoch is none { written } else { 1 - written }

  name = parts.month else return Date { calendar, year, month: none, day: none }
  month = calendar.months.words().list().find(name)
    else fail Invalid { reason: "the {calendar.keyword} calendar has no month {name}" }

  digits = parts.day else return Date { calendar, year, month, day: none }
  if digits.to_int() is some(day) and 1 <= day <= most_days(calendar, year, name) {
    return Date { calendar, year, month, day }
  }

  fail Invalid { reason: "that month has no day {digits}" }
}

// A Hebrew or French month whose length varies is given its longest.
fn most_days(calendar: Calendar, year: Int, month: Str) -> Int {
  match calendar {
    :hebrew => if month is "TVT" | "ADS" | "IYR" | "TMZ" | "ELL" { 29 } else { 30 }
    :french => if month == "COMP" { 6 } else { 30 }
    :gregorian | :julian => {
      is_leap = year % 4 == 0 and (calendar is :julian or year % 100 != 0 or year % 400 == 0)
      match month {
        "FEB" => if is_leap { 29 } else { 28 }
        "APR" | "JUN" | "SEP" | "NOV" => 30
        else => 31
      }
    }
  }
}
