// Decides which people and families a private copy hides.
import ./dates { Year }
import ./grammar
import ./kinds { Kind }
import ./links { Role }
import ./outline { Id }
import ./records { Records }
import ./selections { Selection, Step }
import ./structures { Tree }

// An extension can put a record's kind at any level, but only one at level 0 is a record.
pub fn is_person(tree: Tree, id: Id) -> Bool {
  tree.node(id).parent is none and tree.kind(id) == :record_indi
}

pub fn is_family(tree: Tree, id: Id) -> Bool {
  tree.node(id).parent is none and tree.kind(id) == :record_fam
}

// The line is a record's own link between a family and a partner, from either end.
spec fn is_partner_link(tree: Tree, id: Id) -> Bool {
  links.is_own_link(tree, id) and tree.kind_at(Int(id)) is some(:fams | :fam_husb | :fam_wife)
}

pub data Hidden { people: Selection, families: Selection }

pub fn find_hidden(tree: Tree, index: Records, marked: Selection, year: Year) -> Hidden {
  claim every id: Id {
    if result.people.has(id) { is_person(tree, id) }
  }

  claim every id: Id {
    if result.families.has(id) { is_family(tree, id) }
  }

  claim every id: Id, _ in tree.outline.nodes {
    if marked.has(id) {
      result.people.has(id) == is_person(tree, id)
        and result.families.has(id) == is_family(tree, id)
    }
  }

  // No stray date, and no wrong link to an old family, can show someone who's young and alive.
  claim every id: Id, _ in tree.outline.nodes {
    if is_person(tree, id) and is_born_late(tree, id, year) and not is_dead(tree, id) {
      result.people.has(id)
    }
  }

  claim every id: Id, _ in tree.outline.nodes {
    if result.people.has(id) and is_dead(tree, id) { marked.has(id) }
  }

  // A family would give away a partner who may be alive. So one that's shown has no hidden partner,
  // and unless it's old, it has a partner and each of them has a record.
  claim any find_old(_, _, _) returned aged {
    every family: Id, node in tree.outline.nodes {
      if is_family(tree, family) and not result.families.has(family) {
        (aged.has(family) or any link in node.children { is_partner_link(tree, link) })
          and every link in node.children {
            if is_partner_link(tree, link) {
              if index.target(tree, link) is some(partner) {
                not result.people.has(partner)
              } else {
                aged.has(family)
              }
            }
          }
      }
    }
  }

  old_records = find_old(tree, find_members(tree, index), year)
  people = Selection.of(tree.outline, id => {
    is_person(tree, id) and (marked.has(id) or not (is_dead(tree, id) or old_records.has(id)))
  })

  families = Selection.of(tree.outline, id => {
    is_family(tree, id)
      and (marked.has(id)
        or has_hidden_partner(tree, index, people, id)
        or (not old_records.has(id) and lacks_partner_record(tree, index, id)))
  })

  Hidden { people, families }
}

fn has_hidden_partner(tree: Tree, index: Records, people: Selection, family: Id) -> Bool {
  claim result or every link in tree.node(family).children {
    if is_partner_link(tree, link) and index.target(tree, link) is some(partner) {
      not people.has(partner)
    }
  }

  tree.node(family).children.any(id => {
    links.own_role(tree, id) == :partner
      and index.target(tree, id) is some(partner)
      and people.has(partner)
  })
}

// It has no partner, or one whose link leads nowhere, which in a tree with no errors is @VOID@.
fn lacks_partner_record(tree: Tree, index: Records, family: Id) -> Bool {
  claim result or any link in tree.node(family).children { is_partner_link(tree, link) }
  claim result or every link in tree.node(family).children {
    if is_partner_link(tree, link) { index.target(tree, link) is not none }
  }

  partners = tree.node(family).children.filter(id => links.own_role(tree, id) == :partner)
  partners.is_empty() or partners.any(id => index.target(tree, id) is none)
}

data Member { family: Id, person: Id, role: Role }

// In a tree with no errors each person points back, so the families' links say it all.
fn find_members(tree: Tree, index: Records) -> List<Member> {
  claim every member in result { tree.kind_at(Int(member.family)) == :record_fam }

  var members = List<Member>()
  for id: Id, node in tree.outline.nodes {
    family = node.parent else continue
    if is_family(tree, family)
        and links.own_role(tree, id) is some(role)
        and index.target(tree, id) is some(person) {
      members.push(Member { family, person, role })
    }
  }

  members
}

fn is_dead(tree: Tree, person: Id) -> Bool {
  tree.node(person).children.any(id => {
    event = tree.node(id)
    tree.kind(id) is some(:deat | :buri | :crem)
      and (event.line.payload == "Y"
        or event.children.any(detail => says_when_or_where(tree, detail)))
  })
}

fn says_when_or_where(tree: Tree, detail: Id) -> Bool {
  node = tree.node(detail)
  match tree.kind(detail) {
    some(:plac) => node.is_filled_in()
    some(:date) => node.is_filled_in()
      or node.children.any(id => tree.kind(id) == :phrase and tree.node(id).is_filled_in())
    else => false
  }
}

// Returns the old people, and the families that have an early event or an old child. Age passes
// from a child to their family, and from a family to its partners, but never down to a child.
fn find_old(tree: Tree, members: [Member], year: Year) -> Selection {
  proved require every member in members { tree.kind_at(Int(member.family)) == :record_fam }
  claim every id: Id, _ in tree.outline.nodes {
    if is_person(tree, id) and is_born_late(tree, id, year) { not result.has(id) }
  }

  born_late = Selection.of(tree.outline, id => is_person(tree, id) and is_born_late(tree, id, year))
  dated_early = Selection.of(tree.outline, id => {
    (is_person(tree, id) or is_family(tree, id))
      and not born_late.has(id)
      and has_early_event(tree, id, year)
  })

  steps = members.filter(member => not born_late.has(member.person)).map(member => {
    match member.role {
      :child => Step { from: member.person, to: member.family }
      :partner => Step { from: member.family, to: member.person }
    }
  })

  dated_early.spread(steps)
}

const events_and_attributes: Set<Kind> = Set.of(
  grammar.person_events
    + grammar.person_attributes
    + grammar.family_events
    + grammar.family_attributes
)

fn has_early_event(tree: Tree, record: Id, year: Year) -> Bool {
  tree.node(record).children.any(id => {
    tree.kind(id) is some(kind)
      and events_and_attributes.has(kind)
      and date_of(tree, id) is some(date)
      and dates.is_early(date, year)
  })
}

fn is_born_late(tree: Tree, person: Id, year: Year) -> Bool {
  tree.node(person).children.any(id => {
    tree.kind(id) == :birt
      and date_of(tree, id) is some(date)
      and dates.names_year_or_later(date, year)
  })
}

// A second DATE would be an error.
fn date_of(tree: Tree, event: Id) -> Text? {
  date = try tree.node(event).children.first_where(id => tree.kind(id) == :date)
  tree.schema.standard_date(tree.node(date).line.payload.utf8_lossy())
}
