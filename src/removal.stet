// Decides which structures a private copy keeps.
import ./essentials
import ./grammar
import ./outline { Id }
import ./people { Hidden }
import ./records { Records }
import ./removal_rules { is_sound, keeps_parents }
import ./selections { Selection, Step }
import ./structures { Tree }

pub fn find_kept(
  tree: Tree,
  index: Records,
  marked: Selection,
  dropped: Selection,
  hidden: Hidden,
) -> Selection {
  proved require index.is_index_of(tree)
  claim is_sound(tree, index, marked, dropped, hidden, result)

  essential = essentials.find_essential(tree, dropped)
  unwanted = Selection.of(tree.outline, id => marked.has(id) or dropped.has(id))
  concealed = find_concealed(tree, index, unwanted, essential, hidden)
  removed = Selection.of(tree.outline, id => concealed.has(id) and not essential.has(id))
  without_leftovers(tree, index, essential, removed)
}

// Returns what isn't removed, less the records that only removed lines lead to. Those may lead to
// each other, so it isn't enough to count the pointers to each.
fn without_leftovers(
  tree: Tree,
  index: Records,
  essential: Selection,
  removed: Selection,
) -> Selection {
  proved require index.is_index_of(tree)
  proved require essential.flags.size == removed.flags.size == tree.outline.nodes.size
  proved require every id: Id { not (essential.has(id) and removed.has(id)) }
  proved require keeps_parents(tree, essential)
  claim keeps_parents(tree, result)
  claim every id: Id, _ in tree.outline.nodes {
    if essential.has(id) { result.has(id) }
  }

  claim every id: Id { not (result.has(id) and removed.has(id)) }
  claim every id: Id, node in tree.outline.nodes {
    if result.has(id) and index.pointed_to(node) is some(record) {
      result.has(record) or removed.has(record)
    }
  }

  steps = steps_onward(tree, index).filter(step => not essential.has(step.to))
  in_doubt = removed.spread(steps)
  safe = Selection.of(tree.outline, id => not in_doubt.has(id))
  live_steps = steps.filter(step => not removed.has(step.to))
  kept = safe.spread(live_steps)
  prove every id: Id, _ in tree.outline.nodes {
    if essential.has(id) { safe.has(id) }
  }

  prove every id: Id, node in tree.outline.nodes {
    if node.parent is some(parent) and safe.has(id) { safe.has(parent) }
  }

  prove every step in steps {
    tree.outline.nodes.get(Int(step.to)) is some(node)
      and (node.parent is none or node.parent == step.from)
  }

  kept
}

// A structure leads to its children, and to the record that it points to.
fn steps_onward(tree: Tree, index: Records) -> List<Step> {
  claim every id: Id, node in tree.outline.nodes {
    (if node.parent is some(parent) { result.has(Step { from: parent, to: id }) })
      and (if index.pointed_to(node) is some(record) { result.has(Step { from: id, to: record }) })
  }

  claim every step in result {
    tree.outline.nodes.get(Int(step.to))?.parent == step.from
      or (tree.outline.nodes.get(Int(step.from)) is some(node)
        and index.pointed_to(node) == step.to)
  }

  var steps = List<Step>()
  for id: Id, node in tree.outline.nodes {
    if node.parent is some(parent) { steps.push(Step { from: parent, to: id }) }
    if index.pointed_to(node) is some(record) { steps.push(Step { from: id, to: record }) }
  }

  steps
}

// Returns what's hidden or unwanted, and all that's under it or points to it, however indirectly.
// Only a family may still be pointed to.
fn find_concealed(
  tree: Tree,
  index: Records,
  unwanted: Selection,
  essential: Selection,
  hidden: Hidden,
) -> Selection {
  claim every id: Id, _ in tree.outline.nodes {
    if hidden.people.has(id) or hidden.families.has(id) or unwanted.has(id) { result.has(id) }
  }

  claim every id: Id, node in tree.outline.nodes {
    if node.parent is some(parent) {
      Int(parent) < tree.outline.nodes.size and (result.has(id) or not result.has(parent))
    }
  }

  claim every id: Id, node in tree.outline.nodes {
    if index.pointed_to(node) is some(record) and result.has(record) {
      result.has(id) or tree.kind_at(Int(record)) == :record_fam
    }
  }

  var steps = List<Step>()
  for id: Id, node in tree.outline.nodes {
    invariant every done: Id, earlier in tree.outline.nodes {
      if Int(done) < Int(id) and earlier.parent is some(parent) {
        steps.has(Step { from: parent, to: done })
      }
    }

    invariant every done: Id, earlier in tree.outline.nodes {
      if Int(done) < Int(id) and index.pointed_to(earlier) is some(record) {
        steps.has(Step { from: record, to: done }) or tree.kind_at(Int(record)) == :record_fam
      }
    }

    if node.parent is some(parent) { steps.push(Step { from: parent, to: id }) }
    if index.pointed_to(node) is some(record) and not people.is_family(tree, record) {
      steps.push(Step { from: record, to: id })
    }
  }

  find_secret(tree, unwanted, essential, hidden).spread(steps)
}

fn find_secret(tree: Tree, unwanted: Selection, essential: Selection, hidden: Hidden) -> Selection {
  claim result.flags.size == tree.outline.nodes.size
  claim every id: Id, _ in tree.outline.nodes {
    if hidden.people.has(id) or hidden.families.has(id) or unwanted.has(id) { result.has(id) }
  }

  var secret = Selection.empty(tree.outline)
  for id: Id, _ in tree.outline.nodes {
    if hidden.people.has(id)
        or hidden.families.has(id)
        or is_withheld(tree, unwanted, essential, id) {
      secret.add(id)
    }
  }

  secret
}

// It's unwanted, or it would be an error without a child that's withheld. This recurses only into
// required children, which the grammar nests just a few levels deep.
fn is_withheld(tree: Tree, unwanted: Selection, essential: Selection, id: Id) -> Bool {
  claim if unwanted.has(id) { result }

  if unwanted.has(id) { return true }
  kind = tree.kind(id) else return false
  grammar.needs(kind).any(need => {
    not tree.node(id).children.any(child => {
      need.is_met_by(tree.kind(child))
        and (essential.has(child) or not is_withheld(tree, unwanted, essential, child))
    })
  })
}
