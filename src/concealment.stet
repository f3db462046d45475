// Finds all that goes along with the lines that are unwanted in a private copy.
import ./grammar
import ./outline { Id }
import ./people
import ./records { Records }
import ./selections { Selection, Step }
import ./structures { Tree }

// Returns what's unwanted or can't be without something unwanted, and all that's under those or
// points to them, however indirectly. Only a family may still be pointed to.
pub fn find_concealed(
  tree: Tree,
  index: Records,
  unwanted: Selection,
  essential: Selection,
) -> Selection {
  claim every id: Id, _ in tree.outline.nodes {
    if unwanted.has(id) { result.has(id) }
  }

  claim every id: Id, node in tree.outline.nodes {
    if node.parent is some(parent) {
      Int(parent) < tree.outline.nodes.size and (result.has(id) or not result.has(parent))
    }
  }

  claim every id: Id, node in tree.outline.nodes {
    if index.pointed_to(node) is some(record) and result.has(record) {
      result.has(id) or tree.kind_at(Int(record)) == :record_fam
    }
  }

  var steps = List<Step>()
  for id: Id, node in tree.outline.nodes {
    invariant every done: Id, earlier in tree.outline.nodes {
      if Int(done) < Int(id) and earlier.parent is some(parent) {
        steps.has(Step { from: parent, to: done })
      }
    }

    invariant every done: Id, earlier in tree.outline.nodes {
      if Int(done) < Int(id) and index.pointed_to(earlier) is some(record) {
        steps.has(Step { from: record, to: done }) or tree.kind_at(Int(record)) == :record_fam
      }
    }

    if node.parent is some(parent) { steps.push(Step { from: parent, to: id }) }
    if index.pointed_to(node) is some(record) and not people.is_family(tree, record) {
      steps.push(Step { from: record, to: id })
    }
  }

  with_dependent_parents(tree, unwanted, essential).spread(steps)
}

fn with_dependent_parents(tree: Tree, unwanted: Selection, essential: Selection) -> Selection {
  claim result.flags.size == tree.outline.nodes.size
  claim every id: Id, _ in tree.outline.nodes {
    if unwanted.has(id) { result.has(id) }
  }

  var found = Selection.empty(tree.outline)
  for id: Id, _ in tree.outline.nodes {
    if is_or_needs_unwanted(tree, unwanted, essential, id) { found.add(id) }
  }

  found
}

// It's unwanted, or it would be an error once its unwanted lines were gone. This recurses only into
// needed children, which the grammar nests just a few levels deep.
fn is_or_needs_unwanted(tree: Tree, unwanted: Selection, essential: Selection, id: Id) -> Bool {
  claim if unwanted.has(id) { result }

  if unwanted.has(id) { return true }
  kind = tree.kind(id) else return false
  grammar.needs(kind).any(need => {
    not tree.node(id).children.any(child => {
      need.is_met_by(tree.kind(child))
        and (essential.has(child) or not is_or_needs_unwanted(tree, unwanted, essential, child))
    })
  })
}
