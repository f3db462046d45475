// GEDCOM 7.0's structures, for src/grammar.tests. This is a second copy on purpose: it's written by
// tag, as the standard is, and shares nothing with the program's tables.
//
// A rule is a tag, how many of it there may be, and some of its valid values. | separates choices.
// The counts are 1, ? (at most one), * (any number) and + (at least one). `text` is any text, and
// `<name>` stands for the rules under that name.
file
  HEAD 1
    GEDC 1
      VERS 1 7.0
    SCHMA ?
      TAG * _A urn:a
    SOUR ? text
      VERS|NAME ? text
      CORP ? text
        <contact>
      DATA ? text
        DATE ? 6 JAN 2027
          TIME ? 12:30
        COPR ? text
    DEST|COPR ? text
    DATE ? 6 JAN 2027
      TIME ? 12:30
    SUBM ? @VOID@
    LANG ? en
    PLAC ?
      FORM 1 text
    NOTE ? text
      <note_detail>
    SNOTE ? @VOID@
  INDI *
    RESN ? CONFIDENTIAL|LOCKED|PRIVACY
    NAME * Ann /Ng/
      TYPE ? AKA|BIRTH|IMMIGRANT|MAIDEN|MARRIED|PROFESSIONAL|OTHER
        PHRASE ? text
      NPFX|GIVN|NICK|SPFX|SURN|NSFX * text
      TRAN * Ann /Ng/
        LANG 1 en
        NPFX|GIVN|NICK|SPFX|SURN|NSFX * text
      <notes_and_sources>
    SEX ? M|F|X|U
    CAST|DSCR|EDUC|NATI|OCCU|PROP|RELI|RESI|SSN|TITL * text
      TYPE ? text
      <person_event>
    NCHI|NMR * 2
      TYPE ? text
      <person_event>
    EVEN|FACT|IDNO * text
      TYPE 1 text
      <person_event>
    BAPM|BARM|BASM|BLES|BURI|CENS|CHRA|CONF|CREM|DEAT * Y
      TYPE ? text
      <person_event>
    EMIG|FCOM|GRAD|IMMI|NATU|ORDN|PROB|RETI|WILL * Y
      TYPE ? text
      <person_event>
    BIRT|CHR * Y
      TYPE ? text
      <person_event>
      FAMC ? @VOID@
    ADOP * Y
      TYPE ? text
      <person_event>
      FAMC ? @VOID@
        ADOP ? HUSB|WIFE|BOTH
          PHRASE ? text
    BAPL|CONL|ENDL|INIL *
      <ordinance>
    SLGC *
      <ordinance>
      FAMC 1 @VOID@
    FAMC * @VOID@
      PEDI ? ADOPTED|BIRTH|FOSTER|SEALING|OTHER
        PHRASE ? text
      STAT ? CHALLENGED|DISPROVEN|PROVEN
        PHRASE ? text
      <notes>
    FAMS * @VOID@
      <notes>
    ALIA * @VOID@
      PHRASE ? text
    ANCI|DESI * @VOID@
    <person_or_family>
  FAM *
    RESN ? CONFIDENTIAL|LOCKED|PRIVACY
    HUSB|WIFE ? @VOID@
      PHRASE ? text
    CHIL * @VOID@
      PHRASE ? text
    ANUL|CENS|DIV|DIVF|ENGA|MARB|MARC|MARL|MARR|MARS * Y
      TYPE ? text
      <family_event>
    RESI * text
      TYPE ? text
      <family_event>
    NCHI * 2
      TYPE ? text
      <family_event>
    EVEN|FACT * text
      TYPE 1 text
      <family_event>
    SLGS *
      <ordinance>
    <person_or_family>
  OBJE *
    RESN ? LOCKED
    FILE + text
      FORM 1 image/jpeg
        <medium>
      TITL ? text
      TRAN * text
        FORM 1 image/png
          <medium>
    <notes_and_sources>
    <record>
  REPO *
    NAME 1 text
    <contact>
    <notes>
    <record>
  SNOTE * text
    <note_detail>
    <record>
  SOUR *
    DATA ?
      EVEN * BIRT, MARR|ADOP
        <period>
        <place>
      AGNC ? text
      <notes>
    AUTH|TITL|ABBR|PUBL ? text
    TEXT ? text
      <format>
    REPO * @VOID@
      CALN * text
        <medium>
      <notes>
    <notes>
    <media>
    <record>
  SUBM *
    NAME 1 text
    LANG * en
    <contact>
    <notes>
    <media>
    <record>
  TRLR 1
person_or_family
  NO * MARR|DIV|ADOP|BIRT
    <period>
    <notes_and_sources>
  SUBM * @VOID@
  <associates>
  <notes_and_sources>
  <media>
  <record>
record
  REFN * text
    TYPE ? text
  UID * text
  <external_ids>
  CHAN ?
    DATE 1 6 JAN 2027
      TIME ? 12:30
    <notes>
  CREA ?
    DATE 1 6 JAN 2027
      TIME ? 12:30
person_event
  AGE ? 30y
    PHRASE ? text
  <event>
family_event
  HUSB|WIFE ?
    AGE 1 30y
      PHRASE ? text
  <event>
event
  <date>
  SDATE ? 1900
    TIME ? 12:30
    PHRASE ? text
  AGNC|RELI|CAUS ? text
  RESN ? PRIVACY
  UID * text
  <place>
  <contact>
  <associates>
  <notes_and_sources>
  <media>
ordinance
  <date>
  TEMP ? text
  STAT ? BIC|CANCELED|CHILD|COMPLETED|EXCLUDED|DNS|DNS_CAN|INFANT|PRE_1970|STILLBORN|SUBMITTED|UNCLEARED
    DATE 1 6 JAN 2027
      TIME ? 12:30
  <place>
  <notes_and_sources>
associates
  ASSO * @VOID@
    ROLE 1 CHIL|CLERGY|FATH|FRIEND|GODP|HUSB|MOTH|MULTIPLE|NGHBR|OFFICIATOR|PARENT|SPOU|WIFE|WITN|OTHER
      PHRASE ? text
    PHRASE ? text
    <notes_and_sources>
date
  DATE ? ABT 1900|BET 1900 AND 1910
    TIME ? 12:30
    PHRASE ? text
period
  DATE ? FROM 1900 TO 1910
    PHRASE ? text
place
  PLAC ? text
    FORM ? text
    LANG ? en
    TRAN * text
      LANG 1 en
    MAP ?
      LATI 1 N59.9
      LONG 1 E10.7
    <external_ids>
    <notes>
contact
  ADDR ? text
    ADR1|ADR2|ADR3|CITY|STAE|POST|CTRY ? text
  PHON|EMAIL|FAX|WWW * text
external_ids
  EXID * text
    TYPE ? text
notes_and_sources
  <notes>
  <sources>
notes
  NOTE * text
    <note_detail>
  SNOTE * @VOID@
note_detail
  <format>
  TRAN * text
    // MIME would do in place of LANG, which src/structures.tests covers.
    LANG 1 nl
    MIME ? text/plain
  <sources>
format
  MIME ? text/plain
  LANG ? en
sources
  SOUR * @VOID@
    PAGE ? text
    DATA ?
      <date>
      TEXT * text
        <format>
    EVEN ? BIRT|MARR|ADOP|OCCU|NCHI
      PHRASE ? text
      ROLE ? PARENT
        PHRASE ? text
    QUAY ? 0|1|2|3
    <notes>
    <media>
media
  OBJE * @VOID@
    CROP ?
      TOP|LEFT|HEIGHT|WIDTH ? 10
    TITL ? text
medium
  MEDI ? AUDIO|BOOK|CARD|ELECTRONIC|FICHE|FILM|MAGAZINE|MANUSCRIPT|MAP|NEWSPAPER|PHOTO|TOMBSTONE|VIDEO|OTHER
    PHRASE ? text
