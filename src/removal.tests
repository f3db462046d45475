import ./helpers { declaring, expect_changes }
import ./drops

test "a hidden person or family keeps just its own links, with nothing under them" {
  expect_changes(
    declaring([("_PARTNER", "FAMS"), ("_BORN_TO", "FAMC"), ("_KID", "CHIL")]) + """

      0 @I1@ INDI
      +1 NAME Private
      -1 NAME Sam /Ng/
      1 _PARTNER @F1@
      -2 NOTE They met
      -3 CONT in Leeds.
      -1 _BORN_TO @F1@
      -1 BAPM
      -2 _PARTNER @F1@
      1 FAMC @VOID@
      -2 PEDI ADOPTED
      0 @I2@ INDI
      1 DEAT Y
      1 FAMC @F1@
      2 NOTE This stays
      3 CONT whole.
      0 @F1@ FAM
      -1 MARR Y
      -2 _KID @I2@
      1 HUSB @I1@
      1 WIFE @VOID@
      -2 PHRASE Jo
      1 _KID @I2@
      -2 PHRASE Eldest
      0 INDI
      +1 NAME Private
      -1 SEX F
      """
  )
}

test "a visible family loses just what's under its link to a hidden child" {
  expect_changes("""
    0 @F1@ FAM
    1 MARR
    2 DATE 1919
    1 CHIL @I1@
    -2 PHRASE Sam
    1 CHIL @I2@
    2 PHRASE Ann
    0 @I1@ INDI
    +1 NAME Private
    1 FAMC @F1@
    0 @I2@ INDI
    1 DEAT Y
    1 FAMC @F1@
    """)
}

test "what points to a hidden person or a removed record goes, however long the chain" {
  expect_changes("""
    0 @I1@ INDI
    1 DEAT Y
    -1 ALIA @I2@
    -1 _SEE @X1@
    -2 _WHY Twins
    1 _HOME @F1@
    1 NOTE @@I2@ is text
    1 OCCU Spy
    -2 OBJE @O1@
    0 @F1@ FAM
    -1 RESN PRIVACY
    -0 @X1@ _LINK @X2@
    -0 @X2@ _LINK @I2@
    -1 _MORE text
    0 @I2@ INDI
    +1 NAME Private
    -0 @O1@ OBJE
    -1 RESN CONFIDENTIAL
    -1 FILE spy.jpg
    -2 FORM image/jpeg
    """)
}

test "a marked line goes with its CONT lines, and its neighbors keep theirs" {
  expect_changes("""
    0 @X1@ _DIARY One
    1 CONT two
    -1 _PAGE Three
    -2 CONT four
    -2 RESN PRIVACY
    1 _PAGE Five
    2 CONT six
    """)
}

test "a marked link keeps its person's place, with nothing under it" {
  expect_changes(
    declaring([("_RULE", "RESN")]) + """

      0 @I1@ INDI
      1 DEAT Y
      1 FAMC @F1@
      -2 PEDI ADOPTED
      -2 _RULE PRIVACY
      0 @F1@ FAM
      1 CHIL @I1@
      -2 _RULE PRIVACY
      """
  )
}

test "a marked header keeps just what says how to read the file" {
  expect_changes(
    "-3 _RULE PRIVACY\n" + declaring([("_RULE", "RESN"), ("_FORMAT", "GEDC")]) + """

      -3 _RULE PRIVACY
      -1 _RULE CONFIDENTIAL
      -1 NOTE For Sam
      -2 _FORMAT
      -3 VERS 7.0
      """
  )
}

test "a marked line takes with it a parent that can't be without it" {
  expect_changes(
    declaring([("_RULE", "RESN")]) + """

      0 @I1@ INDI
      1 DEAT Y
      -1 EVEN Trial
      -2 TYPE Fraud
      -3 _RULE PRIVACY
      -1 OBJE @O1@
      1 OBJE @O2@
      1 NOTE Hello
      -2 TRAN Hallo
      -3 LANG nl
      -4 _RULE PRIVACY
      2 TRAN Hei
      3 MIME text/plain
      -3 LANG no
      -4 _RULE PRIVACY
      -0 @O1@ OBJE
      -1 FILE only.jpg
      -2 FORM image/jpeg
      -3 _RULE PRIVACY
      0 @O2@ OBJE
      -1 FILE first.jpg
      -2 FORM image/jpeg
      -2 _RULE PRIVACY
      1 FILE second.jpg
      2 FORM image/jpeg
      """
  )
}

test "a marked version leaves the rest of the header alone" {
  expect_changes("-3 _RULE PRIVACY\n{declaring([("_RULE", "RESN")])}\n1 NOTE For everyone")
}

test "a record goes if only removed lines lead to it, even through a cycle" {
  expect_changes("""
    0 @I1@ INDI
    +1 NAME Private
    -1 SOUR @S1@
    -1 _KIT @X1@
    -0 @S1@ SOUR
    -1 SNOTE @N1@
    -0 @N1@ SNOTE Sam lent it
    -1 CONT in May.
    -1 SOUR @S1@
    -0 @X1@ _DNA @X2@
    -0 @X2@ _LAB
    -1 _FOR @I2@
    0 @I2@ INDI
    1 DEAT Y
    """)
}

test "a record stays if anything that stays leads to it, or if nothing ever did" {
  expect_changes("""
    1 SUBM @U1@
    0 @I1@ INDI
    +1 NAME Private
    -1 SUBM @U1@
    -1 SOUR @S1@
    -1 SNOTE @N1@
    -1 SNOTE @N2@
    0 @I2@ INDI
    1 DEAT Y
    2 SOUR @S1@
    0 @U1@ SUBM
    1 NAME Ann
    0 @S1@ SOUR
    1 SNOTE @N1@
    0 @N1@ SNOTE Cited by a source that's cited
    0 @N2@ SNOTE Cited by a source that isn't
    0 @S2@ SOUR
    1 SNOTE @N2@
    0 @X1@ _LOOP @X2@
    0 @X2@ _LOOP @X1@
    """)
}

test "a removed line doesn't keep a record, though its own record stays" {
  expect_changes("""
    0 @X1@ _ALBUM
    -1 _PAGE @N1@
    -2 RESN PRIVACY
    -0 @N1@ SNOTE Sam at five
    -0 @X2@ _ALBUM
    -1 RESN PRIVACY
    -1 _PAGE @N2@
    -0 @N2@ SNOTE Sam at six
    """)
}

test "a dropped line goes with all that's under it, and so does a record that only it led to" {
  expect_changes(
    """
      0 @I1@ INDI
      1 DEAT Y
      -2 NOTE Mary was with him,
      -3 CONT at her home.
      -3 SOUR @S1@
      -3 SOUR @S2@
      1 SOUR @S2@
      1 _SEE @F1@
      -1 _SEE @X1@
      0 @F1@ FAM
      -1 NOTE Ask Mary
      -0 @X1@ _KIT
      -0 @S1@ SOUR
      -1 REPO @R1@
      0 @S2@ SOUR
      -0 @R1@ REPO
      -1 NAME Mary's attic
      """,
    dropping: ["NOTE", "_KIT"],
  )
}

test "a dropped line takes with it a parent that can't be without it" {
  expect_changes(
    """
      -1 SUBM @U1@
      0 @I1@ INDI
      -1 NAME Ann /Ng/
      1 DEAT Y
      -2 TYPE Drowning
      -1 EVEN Trial
      -2 TYPE Fraud
      -1 OBJE @O1@
      0 @I2@ INDI
      +1 NAME Private
      -1 NAME Sam /Ng/
      -0 @O1@ OBJE
      -1 FILE only.jpg
      -2 FORM image/jpeg
      -0 @U1@ SUBM
      -1 NAME Joan
      """,
    dropping: ["TYPE", "NAME", "FORM"],
  )
}

test "dropping CONT leaves out a continued value, and never half of one" {
  expect_changes(
    """
      0 @I1@ INDI
      1 DEAT Y
      -1 NOTE He was a bigamist,
      -2 CONT his enemies said.
      -2 LANG en
      1 NOTE A weaver
      """,
    dropping: ["CONT"],
  )
}

test "a dropped link keeps its person's place, with nothing under it" {
  expect_changes(
    """
      0 @I1@ INDI
      1 DEAT Y
      1 ADOP Y
      -2 FAMC @F1@
      -1 SLGC
      -2 FAMC @F1@
      1 FAMC @F1@
      -2 PEDI ADOPTED
      0 @I2@ INDI
      1 DEAT Y
      1 FAMS @F1@
      2 NOTE This stays
      0 @F1@ FAM
      1 HUSB @I2@
      -2 PHRASE Partner
      1 CHIL @I1@
      1 MARR Y
      -2 HUSB
      -3 AGE 25y
      """,
    dropping: ["FAMC", "HUSB"],
  )
}

test "a dropped person or family keeps just its own links, and isn't hidden" {
  expect_changes(
    """
      0 @I1@ INDI
      -1 NAME Ann /Ng/
      -1 DEAT Y
      1 FAMS @F1@
      0 @I2@ INDI
      +1 NAME Private
      1 FAMC @F1@
      0 @F1@ FAM
      1 WIFE @I1@
      1 CHIL @I2@
      -1 MARR Y
      """,
    dropping: ["INDI", "FAM"],
  )
}

test "the file keeps its frame, whatever is dropped" {
  expect_changes("1 SOUR Trees\n-2 VERS 0.4", dropping: ["GEDC", "VERS", "TRLR"])
  expect_changes("-1 SOUR Trees\n0 @S1@ SOUR\n1 TITL Census", dropping: ["HEAD"])
}

test "dropped declarations go, if the tree can do without them" {
  (tag, sign) = each(("HEAD", "-"), ("SCHMA", "-"), ("TAG", ""))
  expect_changes(
    """
      {sign}1 SCHMA
      -2 TAG _FARM https://example.org/joan
      -2 TAG _MEMO https://gedcom.io/terms/v7/NOTE
      -2 TAG _PARTNER https://gedcom.io/terms/v7/FAMS
      0 @I1@ INDI
      1 DEAT Y
      1 _FARM Hill Top
      1 _MEMO A weaver
      """,
    dropping: [drops.Tag(tag)],
  )
}

test "dropped declarations stay, if a record, a link, a required line or a date needs one" {
  declarations = declaring([
    ("_BOOK", "record-SOUR"),
    ("_PARTNER", "FAMS"),
    ("_SPOUSE", "FAM-WIFE"),
    ("_KIND", "TYPE"),
    ("_TONGUE", "LANG"),
    ("_THAW", "month-MAR"),
    ("_OLD", "cal-JULIAN"),
  ])
  needy = each(
    "1 SOUR @S1@\n0 @S1@ _BOOK",
    "1 _PARTNER @F1@\n0 @F1@ FAM\n1 _SPOUSE @I1@",
    "1 EVEN Trial\n2 _KIND Fraud",
    "1 NOTE Hello\n2 TRAN Hallo\n3 _TONGUE nl",
    "1 BIRT\n2 DATE _THAW 1900",
    "1 NO MARR\n2 DATE TO _OLD 1700",
    "1 CHAN\n2 DATE 6 _THAW 2020",
  )
  expect_changes("{declarations}\n0 @I1@ INDI\n1 DEAT Y\n{needy}", dropping: [
    each("HEAD", "SCHMA", "TAG"),
  ])
}
