// What a family's lines say of its partners, for the claims.
part of people

// A family's own link is never a FAMS. It's listed because the prover doesn't know that a node's
// children name it as their parent, and so can't tell that a family's line isn't a person's.
spec fn is_partner_link(tree: Tree, id: Id) -> Bool {
  links.is_own_link(tree, id) and tree.kind_at(Int(id)) is some(:fams | :fam_husb | :fam_wife)
}

spec fn has_partner_among(tree: Tree, index: Records, family: Node, people: Selection) -> Bool {
  any link in family.children {
    is_partner_link(tree, link)
      and index.target(tree, link) is some(partner)
      and people.has(partner)
  }
}

// It has a partner, and each of its partners has a record.
spec fn are_partners_recorded(tree: Tree, index: Records, family: Node) -> Bool {
  (any link in family.children { is_partner_link(tree, link) }) and every link in family.children {
    if is_partner_link(tree, link) { index.target(tree, link) is not none }
  }
}
