// The structure types of GEDCOM 7.0, and what each one's payload holds.

pub type Payload =
  | nothing
  | text
  | one_line  // text that can't be continued
  | flag      // Y, or nothing
  | pointer(record_tag: Str)
  | one_of(Enumeration)
  | list_of(Enumeration)
  | integer
  | date
  | exact_date
  | date_period
  | time
  | age
  | personal_name
  | language
  | media_type
  | latitude
  | longitude
  | tag_definition

pub fn Payload.may_be_empty(self) -> Bool {
  self is :nothing | :text | :one_line | :flag | :date | :date_period | :age
}

pub type Enumeration =
  | adopter
  | child_status
  | event
  | event_or_attribute
  | medium
  | name_type
  | ordinance_status
  | pedigree
  | quality
  | restriction
  | role
  | sex

// One tag can stand for several kinds, by where it is. A term is the end of the kind's URI in the
// standard, and each case is named after its term.
pub table Kind   | term: Str        | payload: Payload {
  // The header and the trailer
  head           | "HEAD"           | :nothing
  gedc           | "GEDC"           | :nothing
  gedc_vers      | "GEDC-VERS"      | :one_line
  schma          | "SCHMA"          | :nothing
  tag            | "TAG"            | :tag_definition
  head_sour      | "HEAD-SOUR"      | :text
  vers           | "VERS"           | :text
  corp           | "CORP"           | :text
  head_sour_data | "HEAD-SOUR-DATA" | :text
  dest           | "DEST"           | :text
  head_date      | "HEAD-DATE"      | :exact_date
  copr           | "COPR"           | :text
  head_lang      | "HEAD-LANG"      | :language
  head_plac      | "HEAD-PLAC"      | :nothing
  head_plac_form | "HEAD-PLAC-FORM" | :text
  trlr           | "TRLR"           | :nothing

  // Records
  record_fam     | "record-FAM"     | :nothing
  record_indi    | "record-INDI"    | :nothing
  record_obje    | "record-OBJE"    | :nothing
  record_repo    | "record-REPO"    | :nothing
  record_snote   | "record-SNOTE"   | :text
  record_sour    | "record-SOUR"    | :nothing
  record_subm    | "record-SUBM"    | :nothing

  // Family links, and other ties between people
  fam_husb       | "FAM-HUSB"       | :pointer("INDI")
  fam_wife       | "FAM-WIFE"       | :pointer("INDI")
  chil           | "CHIL"           | :pointer("INDI")
  fams           | "FAMS"           | :pointer("FAM")
  indi_famc      | "INDI-FAMC"      | :pointer("FAM")
  famc           | "FAMC"           | :pointer("FAM")
  adop_famc      | "ADOP-FAMC"      | :pointer("FAM")
  famc_adop      | "FAMC-ADOP"      | :one_of(:adopter)
  famc_stat      | "FAMC-STAT"      | :one_of(:child_status)
  pedi           | "PEDI"           | :one_of(:pedigree)
  alia           | "ALIA"           | :pointer("INDI")
  asso           | "ASSO"           | :pointer("INDI")
  role           | "ROLE"           | :one_of(:role)
  anci           | "ANCI"           | :pointer("SUBM")
  desi           | "DESI"           | :pointer("SUBM")
  subm           | "SUBM"           | :pointer("SUBM")
  subm_lang      | "SUBM-LANG"      | :language

  // A person's names and attributes
  indi_name      | "INDI-NAME"      | :personal_name
  name_type      | "NAME-TYPE"      | :one_of(:name_type)
  name_tran      | "NAME-TRAN"      | :personal_name
  npfx           | "NPFX"           | :text
  givn           | "GIVN"           | :text
  nick           | "NICK"           | :text
  spfx           | "SPFX"           | :text
  surn           | "SURN"           | :text
  nsfx           | "NSFX"           | :text
  sex            | "SEX"            | :one_of(:sex)
  cast           | "CAST"           | :text
  dscr           | "DSCR"           | :text
  educ           | "EDUC"           | :text
  idno           | "IDNO"           | :text
  nati           | "NATI"           | :text
  indi_nchi      | "INDI-NCHI"      | :integer
  nmr            | "NMR"            | :integer
  occu           | "OCCU"           | :text
  prop           | "PROP"           | :text
  indi_reli      | "INDI-RELI"      | :text
  indi_resi      | "INDI-RESI"      | :text
  ssn            | "SSN"            | :text
  indi_titl      | "INDI-TITL"      | :text
  indi_fact      | "INDI-FACT"      | :text

  // A person's events
  adop           | "ADOP"           | :flag
  bapm           | "BAPM"           | :flag
  barm           | "BARM"           | :flag
  basm           | "BASM"           | :flag
  birt           | "BIRT"           | :flag
  bles           | "BLES"           | :flag
  buri           | "BURI"           | :flag
  indi_cens      | "INDI-CENS"      | :flag
  chr            | "CHR"            | :flag
  chra           | "CHRA"           | :flag
  conf           | "CONF"           | :flag
  crem           | "CREM"           | :flag
  deat           | "DEAT"           | :flag
  emig           | "EMIG"           | :flag
  fcom           | "FCOM"           | :flag
  grad           | "GRAD"           | :flag
  immi           | "IMMI"           | :flag
  natu           | "NATU"           | :flag
  ordn           | "ORDN"           | :flag
  prob           | "PROB"           | :flag
  reti           | "RETI"           | :flag
  will           | "WILL"           | :flag
  indi_even      | "INDI-EVEN"      | :text

  // A family's events and attributes
  anul           | "ANUL"           | :flag
  fam_cens       | "FAM-CENS"       | :flag
  div            | "DIV"            | :flag
  divf           | "DIVF"           | :flag
  enga           | "ENGA"           | :flag
  marb           | "MARB"           | :flag
  marc           | "MARC"           | :flag
  marl           | "MARL"           | :flag
  marr           | "MARR"           | :flag
  mars           | "MARS"           | :flag
  fam_even       | "FAM-EVEN"       | :text
  fam_nchi       | "FAM-NCHI"       | :integer
  fam_resi       | "FAM-RESI"       | :text
  fam_fact       | "FAM-FACT"       | :text
  husb           | "HUSB"           | :nothing
  wife           | "WIFE"           | :nothing

  // Latter-day Saint ordinances
  bapl           | "BAPL"           | :nothing
  conl           | "CONL"           | :nothing
  endl           | "ENDL"           | :nothing
  inil           | "INIL"           | :nothing
  slgc           | "SLGC"           | :nothing
  slgs           | "SLGS"           | :nothing
  temp           | "TEMP"           | :text
  ord_stat       | "ord-STAT"       | :one_of(:ordinance_status)

  // The details of an event
  no             | "NO"             | :one_of(:event)
  no_date        | "NO-DATE"        | :date_period
  date           | "DATE"           | :date
  date_exact     | "DATE-exact"     | :exact_date
  sdate          | "SDATE"          | :date
  time           | "TIME"           | :time
  age            | "AGE"            | :age
  phrase         | "PHRASE"         | :text
  type           | "TYPE"           | :text
  agnc           | "AGNC"           | :text
  reli           | "RELI"           | :text
  caus           | "CAUS"           | :text
  resn           | "RESN"           | :list_of(:restriction)

  // Places and addresses
  plac           | "PLAC"           | :text
  plac_form      | "PLAC-FORM"      | :text
  plac_tran      | "PLAC-TRAN"      | :text
  map            | "MAP"            | :nothing
  lati           | "LATI"           | :latitude
  long           | "LONG"           | :longitude
  addr           | "ADDR"           | :text
  adr1           | "ADR1"           | :text
  adr2           | "ADR2"           | :text
  adr3           | "ADR3"           | :text
  city           | "CITY"           | :text
  stae           | "STAE"           | :text
  post           | "POST"           | :text
  ctry           | "CTRY"           | :text
  phon           | "PHON"           | :text
  email          | "EMAIL"          | :text
  fax            | "FAX"            | :text
  www            | "WWW"            | :text

  // Sources and repositories
  sour           | "SOUR"           | :pointer("SOUR")
  page           | "PAGE"           | :text
  sour_data      | "SOUR-DATA"      | :nothing
  sour_even      | "SOUR-EVEN"      | :one_of(:event_or_attribute)
  quay           | "QUAY"           | :one_of(:quality)
  data           | "DATA"           | :nothing
  data_even      | "DATA-EVEN"      | :list_of(:event_or_attribute)
  data_even_date | "DATA-EVEN-DATE" | :date_period
  auth           | "AUTH"           | :text
  titl           | "TITL"           | :text
  abbr           | "ABBR"           | :text
  publ           | "PUBL"           | :text
  text           | "TEXT"           | :text
  repo           | "REPO"           | :pointer("REPO")
  caln           | "CALN"           | :text
  medi           | "MEDI"           | :one_of(:medium)
  name           | "NAME"           | :text

  // Media
  obje           | "OBJE"           | :pointer("OBJE")
  crop           | "CROP"           | :nothing
  top            | "TOP"            | :integer
  left           | "LEFT"           | :integer
  height         | "HEIGHT"         | :integer
  width          | "WIDTH"          | :integer
  file           | "FILE"           | :text
  file_tran      | "FILE-TRAN"      | :text
  form           | "FORM"           | :media_type

  // Notes, identifiers and changes
  note           | "NOTE"           | :text
  snote          | "SNOTE"          | :pointer("SNOTE")
  note_tran      | "NOTE-TRAN"      | :text
  mime           | "MIME"           | :media_type
  lang           | "LANG"           | :language
  refn           | "REFN"           | :text
  uid            | "UID"            | :text
  exid           | "EXID"           | :text
  exid_type      | "EXID-TYPE"      | :text
  chan           | "CHAN"           | :nothing
  crea           | "CREA"           | :nothing
}

// The tag is the last part of the term that's in capitals, as in INDI-FAMC and DATE-exact.
pub fn Kind.standard_tag(self) -> Str {
  (before, last) = @term.cut_last('-')
  if last is some(part) and part[0] is 'A'..='Z' { part } else { before }
}

pub fn Kind.is_record(self) -> Bool { @term.starts_with("record-") }

pub const standard_tags: Set<List<u8>> =
  Set.of(Kind.all.map(kind => copy kind.standard_tag().bytes) + [copy "CONT".bytes])

// Tells a tag from an ordinary word, where a line may be text that was wrapped.
pub fn is_recognized(tag: [u8]) -> Bool { standard_tags.has(tag) or tag.starts_with("_") }

test "each kind is named after its term" {
  for kind in Kind.all {
    expect kind.name == kind.term.lower_ascii().replace("-", "_")
  }
}

test "a kind's tag comes from its term" {
  kinds: List<Kind> = [:birt, :record_indi, :date_exact, :head_plac_form, :ord_stat, :adop_famc]
  expect kinds.map(kind => kind.standard_tag()) == ["BIRT", "INDI", "DATE", "FORM", "STAT", "FAMC"]
}

test "every pointer leads to a kind of record" {
  for kind in Kind.all {
    :pointer(tag) = kind.payload else continue
    expect Kind.all.any(target => target.is_record() and target.standard_tag() == tag)
  }
}
