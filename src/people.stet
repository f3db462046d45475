// Decides which people and families a private copy hides.
import ./dates { Year }
import ./grammar
import ./kinds { Kind }
import ./links { Role }
import ./outline { Id, Node }
import ./records { Records }
import ./selections { Selection, Step }
import ./structures { Tree }

part partners

// An extension can put a record's kind at any level, but only one at level 0 is a record.
pub fn is_person(tree: Tree, id: Id) -> Bool {
  tree.node(id).parent is none and tree.kind(id) == :record_indi
}

pub fn is_family(tree: Tree, id: Id) -> Bool {
  tree.node(id).parent is none and tree.kind(id) == :record_fam
}

pub data Hidden { people: Selection, families: Selection }

pub fn find_hidden(tree: Tree, index: Records, marked: Selection, year: Year) -> Hidden {
  claim every id: Id {
    if result.people.has(id) { is_person(tree, id) }
  }

  claim every id: Id {
    if result.families.has(id) { is_family(tree, id) }
  }

  claim every id: Id, _ in tree.outline.nodes {
    if marked.has(id) {
      result.people.has(id) == is_person(tree, id)
        and result.families.has(id) == is_family(tree, id)
    }
  }

  // No stray date, and no wrong link to an old family, can show someone who's young and alive.
  claim every id: Id, _ in tree.outline.nodes {
    if is_person(tree, id) and is_born_late(tree, id, year) and not is_dead(tree, id) {
      result.people.has(id)
    }
  }

  claim every id: Id, _ in tree.outline.nodes {
    if result.people.has(id) and is_dead(tree, id) { marked.has(id) }
  }

  // A family would give away a partner who's hidden.
  claim every id: Id, family in tree.outline.nodes {
    if is_family(tree, id) and not result.families.has(id) {
      not has_partner_among(tree, index, family, result.people)
    }
  }

  // Unless the family is old, a partner who has no record may be alive too.
  claim any find_old(_, _, _) returned aged {
    every id: Id, family in tree.outline.nodes {
      if is_family(tree, id) and not result.families.has(id) {
        aged.has(id) or are_partners_recorded(tree, index, family)
      }
    }
  }

  old_records = find_old(tree, index, year)
  people = Selection.of(tree.outline, id => {
    is_person(tree, id) and (marked.has(id) or not (is_dead(tree, id) or old_records.has(id)))
  })

  families = Selection.of(tree.outline, id => {
    is_family(tree, id)
      and (marked.has(id) or gives_partner_away(tree, index, people, id, old_records.has(id)))
  })

  Hidden { people, families }
}

fn gives_partner_away(
  tree: Tree,
  index: Records,
  hidden: Selection,
  family: Id,
  is_old: Bool,
) -> Bool {
  claim result or not has_partner_among(tree, index, tree.node(family), hidden)
  claim result or is_old or are_partners_recorded(tree, index, tree.node(family))

  partners = members(tree, index, family, :partner)
  lacks_record = partners.is_empty() or partners.has(none)
  partners.any(partner => partner is some(person) and hidden.has(person))
    or (lacks_record and not is_old)
}

// Returns the person for each of the family's own links that has this role, or none for @VOID@. In
// a tree with no errors each person points back, so the family's links say it all.
fn members(tree: Tree, index: Records, family: Id, role: Role) -> List<Id?> {
  claim every link in tree.node(family).children {
    if role is :partner and is_partner_link(tree, link) { result.has(index.target(tree, link)) }
  }

  claim if role is :partner and not result.is_empty() {
    any link in tree.node(family).children { is_partner_link(tree, link) }
  }

  var found = List<Id?>()
  for link in tree.node(family).children {
    if links.own_role(tree, link) == role { found.push(index.target(tree, link)) }
  }

  found
}

fn is_dead(tree: Tree, person: Id) -> Bool {
  tree.node(person).children.any(id => {
    event = tree.node(id)
    tree.kind(id) is some(:deat | :buri | :crem)
      and (event.line.payload == "Y"
        or event.children.any(detail => says_when_or_where(tree, detail)))
  })
}

fn says_when_or_where(tree: Tree, detail: Id) -> Bool {
  node = tree.node(detail)
  match tree.kind(detail) {
    some(:plac) => node.is_filled_in()
    some(:date) => node.is_filled_in()
      or node.children.any(id => tree.kind(id) == :phrase and tree.node(id).is_filled_in())
    else => false
  }
}

// Returns the old people, and the families that have an early event or an old child.
fn find_old(tree: Tree, index: Records, year: Year) -> Selection {
  claim every id: Id, _ in tree.outline.nodes {
    if is_person(tree, id) and is_born_late(tree, id, year) { not result.has(id) }
  }

  born_late = Selection.of(tree.outline, id => is_person(tree, id) and is_born_late(tree, id, year))
  dated_early = Selection.of(tree.outline, id => {
    (is_person(tree, id) or is_family(tree, id))
      and not born_late.has(id)
      and has_early_event(tree, id, year)
  })

  dated_early.spread(steps_of_age(tree, index).filter(step => not born_late.has(step.to)))
}

// Age passes from a child to their family, and from a family to its partners, but never down to a
// child.
fn steps_of_age(tree: Tree, index: Records) -> List<Step> {
  var steps = List<Step>()
  for family: Id, _ in tree.outline.nodes {
    if not is_family(tree, family) { continue }
    for member in members(tree, index, family, :child) {
      if member is some(child) { steps.push(Step { from: child, to: family }) }
    }

    for member in members(tree, index, family, :partner) {
      if member is some(partner) { steps.push(Step { from: family, to: partner }) }
    }
  }

  steps
}

const events_and_attributes: Set<Kind> = Set.of(
  grammar.person_events
    + grammar.person_attributes
    + grammar.family_events
    + grammar.family_attributes
)

fn has_early_event(tree: Tree, record: Id, year: Year) -> Bool {
  tree.node(record).children.any(id => {
    tree.kind(id) is some(kind)
      and events_and_attributes.has(kind)
      and date_of(tree, id) is some(date)
      and dates.is_early(date, year)
  })
}

fn is_born_late(tree: Tree, person: Id, year: Year) -> Bool {
  tree.node(person).children.any(id => {
    tree.kind(id) == :birt
      and date_of(tree, id) is some(date)
      and dates.names_year_or_later(date, year)
  })
}

// A second DATE would be an error.
fn date_of(tree: Tree, event: Id) -> Text? {
  date = try tree.node(event).children.first_where(id => tree.kind(id) == :date)
  tree.schema.standard_date(tree.node(date).line.payload.utf8_lossy())
}
