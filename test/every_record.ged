0 HEAD
1 GEDC
2 VERS 7.0
1 SCHMA
2 TAG _SKYPEID http://xmlns.com/foaf/0.1/skypeID
2 TAG _WHEN https://gedcom.io/terms/v7/DATE
1 SOUR https://example.org/trees
2 VERS 0.4
2 NAME Trees
2 CORP Example Ltd
3 ADDR 1 High Street
4 CONT Leeds
4 CITY Leeds
3 WWW https://example.org
2 DATA Parish index
3 DATE 1 NOV 2022
4 TIME 8:38
3 COPR Nobody
1 DEST https://example.org/archive
1 DATE 10 JUN 2022
2 TIME 15:43:20.48Z
1 SUBM @U1@
1 LANG en-GB
1 PLAC
2 FORM City, County, Country
1 SNOTE @N1@
0 @I1@ INDI
1 RESN CONFIDENTIAL, LOCKED
1 NAME Dr. Zoë /de Wit/
2 TYPE OTHER
3 PHRASE Pen name
2 NPFX Dr.
2 GIVN Zoë
2 SPFX de
2 SURN Wit
2 TRAN Зои /де Вит/
3 LANG ru
2 _WHEN FROM 1930
1 SEX F
1 _SKYPEID zoe
2 TYPE work
1 BIRT
2 DATE BET JULIAN 1899 AND JULIAN MAR 1900
3 PHRASE Before the thaw
2 SDATE 1900
2 PLAC Leeds, Yorkshire, England
3 MAP
4 LATI N53.8
4 LONG W1.55
3 EXID 123
4 TYPE https://example.org/places
2 SOUR @S1@
3 PAGE Folio 3
3 DATA
4 DATE 1900
4 TEXT Zoë, a daughter
3 EVEN BIRT
4 ROLE CHIL
3 QUAY 3
3 OBJE @O1@
4 CROP
5 TOP 0
5 WIDTH 100
1 OCCU Physician
2 AGE > 30y
1 IDNO 42
2 TYPE Register
1 NO EMIG
2 DATE FROM 1900 TO 1950
1 BAPL
2 STAT COMPLETED
3 DATE 27 MAR 2022
1 FAMS @F1@
1 ASSO @VOID@
2 PHRASE Mr Stockdale
2 ROLE GODP
1 REFN 1
2 TYPE Card
1 CHAN
2 DATE 27 MAR 2022
0 @I2@ INDI
1 NAME Ann /Ng/
1 SEX F
1 FAMS @F1@
0 @I3@ INDI
1 ADOP
2 FAMC @F1@
3 ADOP BOTH
1 SLGC
2 FAMC @F1@
1 FAMC @F1@
2 PEDI ADOPTED
2 STAT PROVEN
1 FAMC @VOID@
2 PEDI BIRTH
0 @F1@ FAM
1 HUSB @I1@
2 PHRASE Partner
1 WIFE @I2@
1 CHIL @I3@
1 MARR
2 DATE ABT HEBREW NSN 5685
2 HUSB
3 AGE 25y
1 NCHI 1
1 CREA
2 DATE 1 JAN 2020
0 @O1@ OBJE
1 FILE media/register.jpg
2 FORM image/jpeg
3 MEDI PHOTO
2 TRAN media/register.txt
3 FORM text/plain
0 @R1@ REPO
1 NAME County archive
0 @N1@ SNOTE @@home: a shared note
1 CONT
1 CONT   with an indented line
1 TRAN Een notitie
2 LANG nl
0 @S1@ SOUR
1 DATA
2 EVEN BIRT, DEAT
3 DATE FROM 1850 TO 1950
1 TITL Parish register
1 REPO @R1@
2 CALN P/12
3 MEDI BOOK
0 @U1@ SUBM
1 NAME A. Genealogist
1 LANG en
1 LANG nl
0 TRLR
