// Decides which structures a private copy keeps.
import ./kinds { Kind }
import ./links
import ./marks
import ./outline { Id }
import ./people { Hidden }
import ./records { Records }
import ./selections { Selection, Step }
import ./structures { Tree }

pub fn find_kept(tree: Tree, index: Records, hidden: Hidden) -> Selection {
  fixed = Selection.of(tree.outline, id => is_fixed(tree, id))
  concealed = find_concealed(tree, index, hidden)
  removed = Selection.of(tree.outline, id => concealed.has(id) and not fixed.has(id))
  without_leftovers(tree, index, fixed, removed)
}

// Returns what isn't removed, less the records that only removed lines lead to. Those may lead to
// each other, so it isn't enough to count the pointers to each.
fn without_leftovers(
  tree: Tree,
  index: Records,
  fixed: Selection,
  removed: Selection,
) -> Selection {
  var steps = List<Step>()
  for id: Id, node in tree.outline.nodes {
    if node.parent is some(parent) { steps.push(Step { from: parent, to: id }) }
    if index.pointed_to(node) is some(record) and not fixed.has(record) {
      steps.push(Step { from: id, to: record })
    }
  }

  in_doubt = removed.spread(steps)
  safe = Selection.of(tree.outline, id => not in_doubt.has(id))
  safe.spread(steps.filter(step => not removed.has(step.to)))
}

// These stay whatever happens to what's under them, or the copy would have errors or lose a family.
fn is_fixed(tree: Tree, id: Id) -> Bool {
  people.is_person(tree, id)
    or people.is_family(tree, id)
    or links.own_role(tree, id) is not none
    or is_frame(tree, id)
}

// The trailer, and the lines of the header that say how the file is to be read.
fn is_frame(tree: Tree, id: Id) -> Bool {
  node = tree.node(id)
  parent = node.parent else return node.line.tag is "HEAD" | "TRLR"
  match tree.kind(id) {
    some(:gedc | :schma) => is_header(tree, parent)
    some(:gedc_vers) => is_in_header(tree, parent, :gedc)
    some(:tag) => is_in_header(tree, parent, :schma)
    else => false
  }
}

fn is_header(tree: Tree, id: Id) -> Bool {
  tree.node(id).parent is none and tree.node(id).line.tag == "HEAD"
}

fn is_in_header(tree: Tree, id: Id, kind: Kind) -> Bool {
  tree.kind(id) == kind and tree.node(id).parent is some(parent) and is_header(tree, parent)
}

// Returns what's hidden or marked, and all that's under it or points to it, however indirectly.
// Only a family may still be pointed to.
fn find_concealed(tree: Tree, index: Records, hidden: Hidden) -> Selection {
  var steps = List<Step>()
  for id: Id, node in tree.outline.nodes {
    if node.parent is some(parent) { steps.push(Step { from: parent, to: id }) }
    if index.pointed_to(node) is some(record) and not people.is_family(tree, record) {
      steps.push(Step { from: record, to: id })
    }
  }

  secret = Selection.of(tree.outline, id => {
    hidden.people.has(id) or hidden.families.has(id) or is_withheld(tree, id)
  })

  secret.spread(steps)
}

// It's marked, or it would be an error without a child that's withheld. This recurses only into
// required children, which the grammar nests just a few levels deep.
fn is_withheld(tree: Tree, id: Id) -> Bool {
  if marks.is_marked(tree, id) { return true }
  kind = tree.kind(id) else return false
  needs = structures.unmet_needs(kind, needed => {
    tree.node(id).children.any(child => {
      tree.kind(child) == needed and (is_fixed(tree, child) or not is_withheld(tree, child))
    })
  })

  not needs.is_empty()
}
