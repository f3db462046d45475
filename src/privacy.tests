// The owner's examples of a private copy.
import ./gedcom
import ./helpers { expect_changes, tree, without }

fn expect_example(hidden: Int, total: Int, changes: Str, dropping: [Tag] = []) {
  expect_changes(changes, dropping)
  outcome = gedcom.process(tree(without(changes, "+")), 1920, dropping)
  expect outcome.product is :private_copy(_, headcount) and headcount == Headcount { hidden, total }
}

test "the living lose all but their links, and the dead keep the rest" {
  expect_example(2, 4, """
    0 @I1@ INDI
    1 NAME Ann /Ng/
    1 BIRT
    2 DATE ABT 1930
    2 _WEATHER Snow
    1 DEAT Y
    1 FAMS @F1@
    0 @I2@ INDI
    +1 NAME Private
    -1 NAME Mary /Hale/
    -1 SEX F
    -1 BIRT
    -2 DATE 3 MAY 1941
    -1 _DNA kit 77
    -2 _SITE lab
    1 FAMS @F1@
    -2 NOTE They met in Leeds
    -3 CONT in 1965.
    0 @I3@ INDI
    +1 NAME Private
    -1 NAME Sam /Ng/
    -1 ADOP
    -2 FAMC @F1@
    1 FAMC @F1@
    -2 PEDI ADOPTED
    1 FAMC @F2@
    0 @I4@ INDI
    1 NAME Eve /Roe/
    1 BURI
    2 PLAC York
    1 FAMS @F2@
    -1 ASSO @I2@
    -2 ROLE FRIEND
    0 @F1@ FAM
    1 HUSB @I1@
    -2 PHRASE Partner
    1 WIFE @I2@
    -1 MARR
    -2 DATE 2014
    1 CHIL @I3@
    0 @F2@ FAM
    1 WIFE @I4@
    1 CHIL @I3@
    -2 PHRASE Sam, given up at birth
    1 RESI
    2 PLAC York
    """)
}

test "each kind of date is judged by its latest year" {
  // Each date comes with whether its person stays.
  censuses = [
    ("31 DEC 1919", true),
    ("1920", false),
    ("ABT 1909", true),
    ("EST 1910", false),
    ("BEF 1919", true),
    ("AFT 1700", false),
    ("BET 1900 AND 1919", true),
    ("BET 1900 AND 1920", false),
    ("FROM 1800", false),
    ("TO 1919", true),
    ("FRENCH_R 127", true),
    ("FRENCH_R 128", false),
    ("HEBREW 5679", true),
    ("HEBREW 5680", false),
    ("JULIAN 2000 BCE", true),
    ("_MAYAN 12", false),
  ]
  var changes = ""
  for at, (date, stays) in censuses {
    changes.add("0 @I{at + 1}@ INDI\n")
    changes.add(
      if stays { "1 CENS\n2 DATE {date}\n" } else { "+1 NAME Private\n-1 CENS\n-2 DATE {date}\n" }
    )
  }

  changes.add("0 @I17@ INDI\n+1 NAME Private\n-1 DEAT\n-2 NOTE Not found yet\n")
  changes.add("-1 NO MARR\n-2 DATE TO 1900\n-1 BAPL\n-2 DATE 1900")
  expect_example(9, 17, changes)
}

test "age passes up the tree, but not to someone who was born late" {
  expect_example(2, 5, """
    0 @I1@ INDI
    1 NAME Great /Gran/
    1 FAMS @F1@
    0 @I2@ INDI
    1 NAME Gran /Ng/
    1 BIRT
    2 DATE AFT 1800
    1 FAMC @F1@
    1 FAMS @F2@
    0 @I3@ INDI
    +1 NAME Private
    -1 NAME Wrongly /Linked/
    -1 BIRT
    -2 DATE 1980
    1 FAMS @F2@
    0 @I4@ INDI
    1 NAME Tom /Ng/
    1 FAMC @F2@
    1 FAMS @F3@
    0 @I5@ INDI
    +1 NAME Private
    -1 NAME Undated /Ng/
    1 FAMC @F3@
    0 @F1@ FAM
    1 WIFE @I1@
    1 CHIL @I2@
    0 @F2@ FAM
    1 WIFE @I2@
    1 HUSB @I3@
    1 CHIL @I4@
    -1 NOTE Check this
    0 @F3@ FAM
    1 HUSB @I4@
    1 MARR
    2 DATE ABT 1900
    1 CHIL @I5@
    """)
}

test "marks and declared tags count" {
  expect_example(1, 2, """
    1 SCHMA
    2 TAG _PARTNER https://gedcom.io/terms/v7/FAMS
    2 TAG _DIED https://gedcom.io/terms/v7/DEAT
    2 TAG _MILT https://example.org/military
    0 @I1@ INDI
    +1 NAME Private
    -1 RESN LOCKED, PRIVACY
    -1 NAME Jo /Ng/
    -1 DEAT Y
    1 _PARTNER @F1@
    0 @I2@ INDI
    1 RESN LOCKED
    1 NAME Al /Roe/
    1 _DIED Y
    -1 OCCU Spy
    -2 RESN CONFIDENTIAL
    -2 _UNIT Six
    -1 _MILT Deserted
    -2 RESN PRIVACY
    1 _MILT Enlisted
    2 DATE about then
    -2 _WITH @I1@
    -1 OBJE @O1@
    -2 TITL In prison
    1 FAMS @F2@
    0 @F1@ FAM
    1 HUSB @I1@
    0 @F2@ FAM
    -1 RESN CONFIDENTIAL
    1 HUSB @I2@
    1 WIFE @VOID@
    -2 PHRASE His mistress
    -0 @O1@ OBJE
    -1 RESN CONFIDENTIAL
    -1 FILE prison.jpg
    -2 FORM image/jpeg
    """)
}

test "only the records that the hidden alone cite go" {
  expect_example(1, 2, """
    0 @I1@ INDI
    1 NAME Ann /Ng/
    1 DEAT Y
    1 SOUR @S1@
    0 @I2@ INDI
    +1 NAME Private
    -1 NAME Sam /Ng/
    -1 SOUR @S1@
    -1 SOUR @S2@
    -1 OBJE @O1@
    0 @S1@ SOUR
    1 TITL Family Bible
    1 REPO @R1@
    -0 @S2@ SOUR
    -1 TITL Sam's birth certificate
    -1 REPO @R1@
    -1 SNOTE @N1@
    -1 SNOTE @N2@
    0 @S3@ SOUR
    1 TITL Not cited yet
    1 SNOTE @N2@
    -0 @N1@ SNOTE Sam lent it
    -1 CONT in May.
    -1 SOUR @S2@
    0 @N2@ SNOTE A photocopy
    0 @R1@ REPO
    1 NAME County archive
    -0 @O1@ OBJE
    -1 FILE sam.jpg
    -2 FORM image/jpeg
    """)
}

test "dropped notes and addresses go, with the source that only a note cites" {
  expect_example(
    1,
    2,
    """
      1 SUBM @U1@
      -1 NOTE Kept by Joan Hale
      0 @U1@ SUBM
      1 NAME Joan Hale
      -1 ADDR 4 High Street
      -2 CONT Leeds
      -2 CITY Leeds
      0 @I1@ INDI
      1 NAME John /Hale/
      1 DEAT
      2 DATE ABT 1999
      -2 NOTE Mary was with him,
      -3 CONT at her home.
      -3 SOUR @S1@
      -3 SOUR @S2@
      2 SOUR @S2@
      1 FAMS @F1@
      -2 NOTE He raised Mary alone
      0 @I2@ INDI
      +1 NAME Private
      -1 NAME Mary /Hale/
      -1 BIRT
      -2 DATE 1960
      1 FAMC @F1@
      0 @F1@ FAM
      1 HUSB @I1@
      1 CHIL @I2@
      -0 @S1@ SOUR
      -1 TITL Letter from Mary
      0 @S2@ SOUR
      1 TITL Death register
      """,
    dropping: ["NOTE", "ADDR"],
  )
}

test "a dropped tag goes under its declared name, and inside an extension" {
  expect_example(
    0,
    1,
    """
      1 SCHMA
      2 TAG _MEMO https://gedcom.io/terms/v7/NOTE
      2 TAG _FARM https://example.org/farm
      0 @I1@ INDI
      1 NAME Ann /Ng/
      -2 _MEMO Named after her aunt
      -1 _UID 77
      -2 _SITE lab
      1 UID 78
      1 BIRT
      2 DATE BET 1850 AND 1855
      1 _FARM Hill Top
      -2 NOTE Mary lives there now
      2 _ACRES 40
      1 OCCU NOTE
      """,
    dropping: ["NOTE", "_UID"],
  )
}

test "dropping SNOTE removes shared notes and their pointers, but no NOTE" {
  expect_example(
    0,
    1,
    """
      0 @I1@ INDI
      1 NAME Eve /Roe/
      1 DEAT Y
      -1 SNOTE @N1@
      1 NOTE A weaver
      -0 @N1@ SNOTE Her grandson Sam has the loom
      -1 SOUR @S1@
      -0 @N2@ SNOTE Ask Sam
      -0 @S1@ SOUR
      -1 TITL Talk with Sam
      0 @S2@ SOUR
      1 TITL Census
      """,
    dropping: ["SNOTE", "SSN", "SNOTE"],
  )
}

test "a dropped birth or death still decides who is hidden" {
  expect_example(
    1,
    3,
    """
      0 @I1@ INDI
      1 NAME John /Hale/
      -1 BIRT
      -2 DATE 1930
      -1 DEAT Y
      0 @I2@ INDI
      1 NAME Eve /Roe/
      -1 BIRT
      -2 DATE 1850
      0 @I3@ INDI
      +1 NAME Private
      -1 NAME Mary /Hale/
      -1 BIRT
      -2 DATE 1960
      -1 CENS
      -2 DATE 1861
      """,
    dropping: ["DEAT", "BIRT"],
  )
}

test "a short year makes nobody old, but still shows a death" {
  expect_example(5, 11, """
    0 @I1@ INDI
    +1 NAME Private
    -1 NAME Ann /Hale/
    -1 BIRT
    -2 DATE 12 MAR 85
    1 FAMC @F1@
    0 @I2@ INDI
    +1 NAME Private
    -1 NAME Joan /Hale/
    1 FAMS @F1@
    0 @I3@ INDI
    +1 NAME Private
    -1 BIRT
    -2 DATE HEBREW 15 NSN 745
    0 @I4@ INDI
    +1 NAME Private
    -1 CENS
    -2 DATE JULIAN 999
    0 @I5@ INDI
    +1 NAME Private
    -1 CENS
    -2 DATE BET 1910 AND 25
    0 @I6@ INDI
    1 CENS
    2 DATE 1000
    0 @I7@ INDI
    1 CENS
    2 DATE FRENCH_R 12
    0 @I8@ INDI
    1 CENS
    2 DATE 44 BCE
    0 @I9@ INDI
    1 BIRT
    2 DATE 742
    1 DEAT
    2 DATE 814
    0 @I10@ INDI
    1 BIRT
    2 DATE ABT 970
    1 FAMS @F2@
    0 @I11@ INDI
    1 BIRT
    2 DATE 1002
    1 FAMC @F2@
    0 @F1@ FAM
    1 WIFE @I2@
    1 CHIL @I1@
    -1 NCHI 1
    0 @F2@ FAM
    1 HUSB @I10@
    1 CHIL @I11@
    1 NCHI 1
    """)
}

test "a blank date or place doesn't make anyone dead" {
  expect_example(3, 7, """
    0 @I1@ INDI
    +1 NAME Private
    -1 NAME Sam /Ng/
    -1 BIRT
    -2 DATE 1990
    -1 DEAT
    -2 DATE
    0 @I2@ INDI
    +1 NAME Private
    -1 NAME Al /Ng/
    -1 DEAT
    -2 DATE
    -2 PLAC
    0 @I3@ INDI
    +1 NAME Private
    -1 NAME Jo /Ng/
    -1 BURI
    -2 PLAC , , ,
    0 @I4@ INDI
    1 NAME Eve /Ng/
    1 DEAT
    2 DATE
    3 PHRASE in infancy
    0 @I5@ INDI
    1 NAME Tom /Ng/
    1 CREM
    2 DATE
    2 PLAC , , York
    0 @I6@ INDI
    1 NAME Pat /Ng/
    1 DEAT Y
    2 DATE
    0 @I7@ INDI
    1 NAME Old /Ng/
    1 BIRT
    2 DATE 1850
    1 DEAT
    2 DATE
    """)
}

test "a family whose partner has no record is hidden, unless it's old" {
  expect_example(1, 3, """
    0 @I1@ INDI
    1 NAME Tom /Hale/
    1 DEAT Y
    1 FAMS @F1@
    1 FAMS @F5@
    0 @I2@ INDI
    +1 NAME Private
    -1 NAME Sam /Hale/
    -1 BIRT
    -2 DATE 2016
    1 FAMC @F1@
    1 FAMC @F2@
    0 @I3@ INDI
    1 NAME Eve /Roe/
    1 BIRT
    2 DATE 1850
    1 FAMC @F3@
    0 @F1@ FAM
    1 HUSB @I1@
    1 WIFE @VOID@
    -2 PHRASE Mary Hale
    1 CHIL @I2@
    -1 MARR
    -2 DATE 2015
    -2 SOUR @S1@
    -1 RESI
    -2 ADDR 4 High Street
    0 @F2@ FAM
    1 CHIL @I2@
    -1 RESI
    -2 ADDR 9 Low Road
    0 @F3@ FAM
    1 CHIL @I3@
    1 RESI
    2 PLAC York
    0 @F4@ FAM
    1 HUSB @VOID@
    2 PHRASE A sailor
    1 MARR
    2 DATE 1880
    0 @F5@ FAM
    1 HUSB @I1@
    1 CHIL @VOID@
    1 RESI
    2 PLAC Leeds
    -0 @S1@ SOUR
    -1 TITL Mary's marriage certificate
    """)
}

test "a time or a map doesn't fill in a blank death, but a CONT or a question mark does" {
  expect_example(2, 4, """
    0 @I1@ INDI
    +1 NAME Private
    -1 NAME Sam /Ng/
    -1 BIRT
    -2 DATE 1990
    -1 DEAT
    -2 DATE
    -3 TIME 00:00
    0 @I2@ INDI
    1 NAME Al /Ng/
    1 DEAT
    2 PLAC , ,
    3 CONT York
    0 @I3@ INDI
    1 NAME Jo /Ng/
    1 DEAT
    2 PLAC ?
    0 @I4@ INDI
    +1 NAME Private
    -1 NAME Eve /Ng/
    -1 BURI
    -2 PLAC ,
    -3 MAP
    -4 LATI N0
    -4 LONG E0
    """)
}

test "several dropped tags break no link, and leave no half of a value" {
  expect_example(
    0,
    2,
    """
      -1 SCHMA
      -2 TAG _FARM https://example.org/farm
      0 @I1@ INDI
      1 NAME Tom /Ng/
      1 DEAT Y
      -1 EVEN Trial
      -2 TYPE Fraud
      1 ADOP Y
      -2 FAMC @F1@
      1 FAMC @F1@
      -2 PEDI ADOPTED
      -1 NOTE He was a bigamist,
      -2 CONT his enemies said.
      1 _FARM Hill Top
      0 @I2@ INDI
      1 DEAT Y
      1 FAMS @F1@
      0 @F1@ FAM
      1 WIFE @I2@
      1 CHIL @I1@
      """,
    dropping: ["TYPE", "FAMC", "CONT", "SCHMA"],
  )
}

test "an ambiguous tag may be a mark or a dropped tag, but an unfamiliar value isn't a mark" {
  expect_example(
    1,
    2,
    """
      1 SCHMA
      2 TAG _SECRET https://gedcom.io/terms/v7/enum-PRIVACY
      2 TAG _RULE https://gedcom.io/terms/v7/RESN
      2 TAG _RULE https://example.org/rule
      2 TAG _MEMO https://gedcom.io/terms/v7/NOTE
      2 TAG _MEMO https://example.org/memo
      2 TAG _HUSH https://example.org/hush
      0 @I1@ INDI
      +1 NAME Private
      -1 RESN _SECRET
      -1 DEAT Y
      0 @I2@ INDI
      1 DEAT Y
      -1 OCCU Spy
      -2 _RULE PRIVACY
      -1 _MEMO Ask Mary
      1 OCCU Weaver
      2 RESN _HUSH
      """,
    dropping: ["NOTE"],
  )
}
