// Draws small trees with no errors, in which the rules of a private copy for 1920 meet.
import sim
import ./helpers { declaring, tree }

type Few = Int where 0 <= it <= 2

table Sort | letter: Str | tag: Str {
  person   | "I"         | "INDI"
  family   | "F"         | "FAM"
  other    | "X"         | "_THING"
}

data Record { sort: Sort, number: Few }

fn Record.id(self) -> Text { "@{@sort.letter}{@number}@" }

// Each of these may be in a record of any sort.
type Detail =
  | mark
  | event(birth: Bool, year: Text, is_marked: Bool)
  | death(sign: Text)
  | unrecorded(is_child: Bool)
  | pointer(Record, is_marked: Bool)
  | pointer_in_pointer(Record, Record)

data Tie { person: Few, family: Few, is_child: Bool, is_marked: Bool }

fn mark_at(level: Int, is_marked: Bool) -> Text {
  if is_marked { "{level} _RULE PRIVACY\n" } else { "" }
}

fn written(detail: Detail, owner: Sort) -> Text {
  match detail {
    :mark => if owner is :other { "1 RESN PRIVACY\n" } else { "1 RESN CONFIDENTIAL\n" }
    :event(birth, year, is_marked) => {
      tag = if birth and owner is :person { "BIRT" } else { "CENS" }
      "1 {tag}\n2 DATE {year}\n{mark_at(2, is_marked)}"
    }
    :death(sign) => if owner is :family { "1 DIV{sign}\n" } else { "1 DEAT{sign}\n" }
    :unrecorded(is_child) => {
      tags = if owner is :family { ("CHIL", "HUSB") } else { ("FAMC", "FAMS") }
      if owner is :other { return "1 _SEE @VOID@\n" }
      "1 {if is_child { tags.0 } else { tags.1 }} @VOID@\n2 _ABOUT someone\n"
    }
    :pointer(to, is_marked) => "1 _SEE {to.id()}\n{mark_at(2, is_marked)}"
    :pointer_in_pointer(outer, inner) => "1 _SEE {outer.id()}\n2 _ALSO {inner.id()}\n"
  }
}

// Writes three records of each sort. A record can have only one RESN, so no detail is repeated.
fn file_of(details: [(Record, Detail)], ties: [Tie]) -> Text {
  var text = declaring([("_RULE", "RESN")]) + "\n"
  for number in 0..3 {
    for sort in Sort.all {
      record = Record { sort, number }
      text.add("0 {record.id()} {sort.tag}\n")
      for detail in Set.of(details.filter(d => d.0 == record).map(d => written(d.1, sort))) {
        text.add(detail)
      }

      for tie in ties {
        under = "2 _ABOUT a link\n{mark_at(2, tie.is_marked)}"
        if sort is :person and tie.person == number {
          text.add("1 {if tie.is_child { "FAMC" } else { "FAMS" }} @F{tie.family}@\n{under}")
        } else if sort is :family and tie.family == number {
          text.add("1 {if tie.is_child { "CHIL" } else { "WIFE" }} @I{tie.person}@\n{under}")
        }
      }
    }
  }

  tree(text.trim_end())
}

// Two of these are early, one is late, and one is too short to be either.
const years: List<Text> = ["1000", "1919", "1920", "999"]

const signs_of_death: List<Text> = [" Y", "\n2 PLAC , York", "\n2 PLAC , ,", "\n2 DATE"]

fn draw_record() -> Record { Record { sort: sim.one_of(Sort.all), number: Sim.below(3) } }

fn draw_detail() -> Detail {
  is_marked = Sim.below(5) == 0
  match Sim.below(15) {
    0 => :mark
    1..=2 => :death(sim.one_of(signs_of_death))
    3..=6 => :event(Sim.below(2) == 0, sim.one_of(years), is_marked)
    7..=10 => :pointer(draw_record(), is_marked)
    11..=13 => :unrecorded(Sim.below(3) == 0)
    else => :pointer_in_pointer(draw_record(), draw_record())
  }
}

// The rules only meet in a tree with many details, so these are drawn evenly, and not as a list.
pub fn draw_file() -> Text {
  details = List.filled_by(8 + Sim.below(16), _ => (draw_record(), draw_detail()))
  ties = List.filled_by(Sim.below(6), _ => Tie {
    person: Sim.below(3),
    family: Sim.below(3),
    is_child: Sim.below(2) == 0,
    is_marked: Sim.below(5) == 0,
  })

  file_of(details, ties)
}
