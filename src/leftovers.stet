// Leaves out the records that only removed lines lead to, such as a hidden person's photograph.
import ./outline { Id }
import ./records { Records }
import ./removal_rules { keeps_parents }
import ./selections { Selection, Step }
import ./structures { Tree }

// Returns what isn't removed, less the records that only removed lines lead to. Those may lead to
// each other, so it isn't enough to count the pointers to each.
pub fn without_leftovers(
  tree: Tree,
  index: Records,
  essential: Selection,
  removed: Selection,
) -> Selection {
  proved require index.is_index_of(tree)
  proved require essential.flags.size == removed.flags.size == tree.outline.nodes.size
  proved require every id: Id { not (essential.has(id) and removed.has(id)) }
  proved require keeps_parents(tree, essential)
  claim keeps_parents(tree, result)
  claim every id: Id, _ in tree.outline.nodes {
    if essential.has(id) { result.has(id) }
  }

  claim every id: Id { not (result.has(id) and removed.has(id)) }
  claim every id: Id, node in tree.outline.nodes {
    if result.has(id) and index.pointed_to(node) is some(record) {
      result.has(record) or removed.has(record)
    }
  }

  steps = steps_onward(tree, index).filter(step => not essential.has(step.to))
  in_doubt = removed.spread(steps)
  safe = Selection.of(tree.outline, id => not in_doubt.has(id))
  live_steps = steps.filter(step => not removed.has(step.to))
  kept = safe.spread(live_steps)
  prove every id: Id, _ in tree.outline.nodes {
    if essential.has(id) { safe.has(id) }
  }

  prove every id: Id, node in tree.outline.nodes {
    if node.parent is some(parent) and safe.has(id) { safe.has(parent) }
  }

  prove every step in steps {
    tree.outline.nodes.get(Int(step.to)) is some(node)
      and (node.parent is none or node.parent == step.from)
  }

  kept
}

// A structure leads to its children, and to the record that it points to.
fn steps_onward(tree: Tree, index: Records) -> List<Step> {
  claim every id: Id, node in tree.outline.nodes {
    (if node.parent is some(parent) { result.has(Step { from: parent, to: id }) })
      and (if index.pointed_to(node) is some(record) { result.has(Step { from: id, to: record }) })
  }

  claim every step in result {
    tree.outline.nodes.get(Int(step.to))?.parent == step.from
      or (tree.outline.nodes.get(Int(step.from)) is some(node)
        and index.pointed_to(node) == step.to)
  }

  var steps = List<Step>()
  for id: Id, node in tree.outline.nodes {
    if node.parent is some(parent) { steps.push(Step { from: parent, to: id }) }
    if index.pointed_to(node) is some(record) { steps.push(Step { from: id, to: record }) }
  }

  steps
}
