// Which structures may be under which, and how many times.
import ./kinds { Kind }

pub data Shape {
  required: List<Kind> = [],  // at least once, and only once unless it's also in `repeated`
  optional: List<Kind> = [],  // at most once
  repeated: List<Kind> = [],
}

pub const person_events: List<Kind> = [
  :adop,
  :bapm,
  :barm,
  :basm,
  :birt,
  :bles,
  :buri,
  :indi_cens,
  :chr,
  :chra,
  :conf,
  :crem,
  :deat,
  :emig,
  :fcom,
  :grad,
  :immi,
  :natu,
  :ordn,
  :prob,
  :reti,
  :will,
  :indi_even,
]

pub const person_attributes: List<Kind> = [
  :cast,
  :dscr,
  :educ,
  :idno,
  :nati,
  :indi_nchi,
  :nmr,
  :occu,
  :prop,
  :indi_reli,
  :indi_resi,
  :ssn,
  :indi_titl,
  :indi_fact,
]

pub const family_events: List<Kind> = [
  :anul,
  :fam_cens,
  :div,
  :divf,
  :enga,
  :marb,
  :marc,
  :marl,
  :marr,
  :mars,
  :fam_even,
]

pub const family_attributes: List<Kind> = [:fam_nchi, :fam_resi, :fam_fact]

const notes: List<Kind> = [:note, :snote]
const contacts: List<Kind> = [:phon, :email, :fax, :www]
const identifiers: List<Kind> = [:refn, :uid, :exid]
const name_pieces: List<Kind> = [:npfx, :givn, :nick, :spfx, :surn, :nsfx]

fn shape_of(kind: Kind) -> Shape {
  if person_events.has(kind) or person_attributes.has(kind) { return event_shape(kind, [:age]) }
  if family_events.has(kind) or family_attributes.has(kind) {
    return event_shape(kind, [:husb, :wife])
  }

  match kind {
    :head => Shape {
      required: [:gedc],
      optional: [:schma, :head_sour, :dest, :head_date, :subm, :copr, :head_lang, :head_plac]
        + notes,
    }
    :gedc => Shape { required: [:gedc_vers] }
    :schma => Shape { repeated: [:tag] }
    :head_sour => Shape { optional: [:vers, :name, :corp, :head_sour_data] }
    :corp => Shape { optional: [:addr], repeated: contacts }
    :head_sour_data => Shape { optional: [:date_exact, :copr] }
    :head_plac => Shape { required: [:head_plac_form] }

    :record_indi => Shape {
      optional: [:resn, :sex, :chan, :crea],
      repeated: person_events
        + person_attributes
        + identifiers
        + notes
        + [:indi_name, :indi_famc, :fams, :no, :bapl, :conl, :endl, :inil, :slgc]
        + [:subm, :asso, :alia, :anci, :desi, :sour, :obje],
    }
    :record_fam => Shape {
      optional: [:resn, :fam_husb, :fam_wife, :chan, :crea],
      repeated: family_events
        + family_attributes
        + identifiers
        + notes
        + [:chil, :no, :slgs, :subm, :asso, :sour, :obje],
    }
    :record_obje => Shape {
      required: [:file],
      optional: [:resn, :chan, :crea],
      repeated: identifiers + notes + [:file, :sour],
    }
    :record_repo => Shape {
      required: [:name],
      optional: [:addr, :chan, :crea],
      repeated: contacts + identifiers + notes,
    }
    :record_snote => Shape {
      optional: [:mime, :lang, :chan, :crea],
      repeated: identifiers + [:note_tran, :sour],
    }
    :record_sour => Shape {
      optional: [:data, :auth, :titl, :abbr, :publ, :text, :chan, :crea],
      repeated: identifiers + notes + [:repo, :obje],
    }
    :record_subm => Shape {
      required: [:name],
      optional: [:addr, :chan, :crea],
      repeated: contacts + identifiers + notes + [:obje, :subm_lang],
    }

    :indi_famc => Shape { optional: [:pedi, :famc_stat], repeated: notes }
    :fams => Shape { repeated: notes }
    :adop_famc => Shape { optional: [:famc_adop] }
    :asso => Shape { required: [:role], optional: [:phrase], repeated: notes + [:sour] }
    :indi_name => Shape {
      optional: [:name_type],
      repeated: name_pieces + notes + [:name_tran, :sour],
    }
    :name_tran => Shape { required: [:lang], repeated: name_pieces }
    :husb | :wife => Shape { required: [:age] }

    :bapl | :conl | :endl | :inil | :slgc | :slgs => Shape {
      required: if kind is :slgc { [:famc] } else { [] },
      optional: [:date, :temp, :plac, :ord_stat],
      repeated: notes + [:sour],
    }
    :ord_stat | :crea => Shape { required: [:date_exact] }
    :chan => Shape { required: [:date_exact], repeated: notes }
    :no => Shape { optional: [:no_date], repeated: notes + [:sour] }
    :date | :sdate => Shape { optional: [:time, :phrase] }
    :date_exact | :head_date => Shape { optional: [:time] }

    :plac => Shape { optional: [:plac_form, :lang, :map], repeated: notes + [:plac_tran, :exid] }
    :plac_tran => Shape { required: [:lang] }
    :map => Shape { required: [:lati, :long] }
    :addr => Shape { optional: [:adr1, :adr2, :adr3, :city, :stae, :post, :ctry] }

    :sour => Shape { optional: [:page, :sour_data, :sour_even, :quay], repeated: notes + [:obje] }
    :sour_data => Shape { optional: [:date], repeated: [:text] }
    :sour_even => Shape { optional: [:phrase, :role] }
    :data => Shape { optional: [:agnc], repeated: notes + [:data_even] }
    :data_even => Shape { optional: [:data_even_date, :plac] }
    :repo => Shape { repeated: notes + [:caln] }
    :caln | :form => Shape { optional: [:medi] }

    :obje => Shape { optional: [:crop, :titl] }
    :crop => Shape { optional: [:top, :left, :height, :width] }
    :file => Shape { required: [:form], optional: [:titl], repeated: [:file_tran] }
    :file_tran => Shape { required: [:form] }

    :note => Shape { optional: [:mime, :lang], repeated: [:note_tran, :sour] }
    :note_tran | :text => Shape { optional: [:mime, :lang] }
    :refn => Shape { optional: [:type] }
    :exid => Shape { optional: [:exid_type] }
    :fam_husb | :fam_wife | :chil | :alia | :pedi | :famc_stat | :famc_adop | :role | :name_type
      | :age | :medi | :no_date | :data_even_date => Shape { optional: [:phrase] }
    else => Shape {}
  }
}

fn event_shape(kind: Kind, ages: [Kind]) -> Shape {
  var shape = Shape {
    optional: [:date, :plac, :addr, :agnc, :reli, :caus, :resn, :sdate],
    repeated: contacts + notes + [:asso, :sour, :obje, :uid],
  }

  shape.optional.extend(ages)

  needs_type = kind is :indi_even | :fam_even | :indi_fact | :fam_fact | :idno
  if needs_type { shape.required.push(:type) } else { shape.optional.push(:type) }
  if kind is :birt | :chr { shape.optional.push(:famc) }
  if kind is :adop { shape.optional.push(:adop_famc) }
  shape
}

fn Shape.children(self) -> List<Kind> { @required + @optional + @repeated }

fn by_tag(kinds: [Kind]) -> Map<Text, Kind> {
  Map.of(kinds, kind => ("{kind.standard_tag()}", kind))
}

const shapes: List<Shape> = Kind.all.map(shape_of)
const children_by_tag: List<Map<Text, Kind>> = shapes.map(shape => by_tag(shape.children()))

const top_by_tag: Map<Text, Kind> =
  by_tag(Kind.all.filter(kind => kind.is_record() or kind is :head | :trlr))

pub fn shape(kind: Kind) -> read Shape { shapes[Int(kind)] }

// A structure has to have a child of one of these kinds.
pub data Need { any_of: List<Kind> }

fn needs_of(kind: Kind) -> List<Need> {
  required = shape_of(kind).required.map(child => Need { any_of: [child] })
  if kind is :note_tran { required + [Need { any_of: [:mime, :lang] }] } else { required }
}

const needs_by_kind: List<List<Need>> = Kind.all.map(needs_of)

pub fn needs(kind: Kind) -> [Need] { needs_by_kind[Int(kind)] }

pub fn Need.is_met_by(self, child: Kind?) -> Bool { child is some(kind) and @any_of.has(kind) }

// Returns what a standard tag means under this parent, or at level 0 if there's no parent.
pub fn kind_of(tag: Str, parent: Kind?) -> Kind? {
  if parent is some(kind) { children_by_tag[Int(kind)].get(tag) } else { top_by_tag.get(tag) }
}

test "every kind has a place" {
  var placed = Set.of(top_by_tag.values())
  for each_shape in shapes { placed.extend(each_shape.children()) }
  expect Kind.all.filter(kind => not placed.has(kind)) == []
}

test "under one parent, a tag has one meaning" {
  for parent in Kind.all {
    for child in shape(parent).children() { expect kind_of(child.standard_tag(), parent) == child }
  }
}

test "a tag's meaning depends on its parent" {
  expect kind_of("FAMC", :record_indi) == :indi_famc
  expect kind_of("FAMC", :adop) == :adop_famc
  expect kind_of("FAMC", :deat) is none
  expect kind_of("SOUR", none) == :record_sour
  expect kind_of("SOUR", :head) == :head_sour
}
