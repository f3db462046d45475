// Decides which structures a private copy keeps.
import ./grammar
import ./kinds { Kind }
import ./lines
import ./links
import ./outline { Id }
import ./people { Hidden }
import ./records { Records }
import ./selections { Selection, Step }
import ./structures { Tree }

part removal_rules

pub fn find_kept(
  tree: Tree,
  index: Records,
  marked: Selection,
  dropped: Selection,
  hidden: Hidden,
) -> Selection {
  proved require index.is_index_of(tree)
  claim is_sound(tree, index, marked, dropped, hidden, result)

  fixed = find_fixed(tree, find_spare(tree, dropped))
  unwanted = Selection.of(tree.outline, id => marked.has(id) or dropped.has(id))
  concealed = find_concealed(tree, index, unwanted, hidden)
  removed = Selection.of(tree.outline, id => concealed.has(id) and not fixed.has(id))
  without_leftovers(tree, index, fixed, removed)
}

// Returns what isn't removed, less the records that only removed lines lead to. Those may lead to
// each other, so it isn't enough to count the pointers to each.
fn without_leftovers(
  tree: Tree,
  index: Records,
  fixed: Selection,
  removed: Selection,
) -> Selection {
  proved require index.is_index_of(tree)
  proved require fixed.flags.size == removed.flags.size == tree.outline.nodes.size
  proved require every id: Id { not (fixed.has(id) and removed.has(id)) }
  proved require keeps_parents(tree, fixed)
  claim keeps_parents(tree, result)
  claim every id: Id, _ in tree.outline.nodes {
    if fixed.has(id) { result.has(id) }
  }

  claim every id: Id { not (result.has(id) and removed.has(id)) }
  claim every id: Id, node in tree.outline.nodes {
    if result.has(id) and index.pointed_to(node) is some(record) {
      result.has(record) or removed.has(record)
    }
  }

  steps = steps_onward(tree, index).filter(step => not fixed.has(step.to))
  in_doubt = removed.spread(steps)
  safe = Selection.of(tree.outline, id => not in_doubt.has(id))
  live_steps = steps.filter(step => not removed.has(step.to))
  kept = safe.spread(live_steps)
  prove every id: Id, _ in tree.outline.nodes {
    if fixed.has(id) { safe.has(id) }
  }

  prove every id: Id, node in tree.outline.nodes {
    if node.parent is some(parent) and safe.has(id) { safe.has(parent) }
  }

  prove every step in steps {
    tree.outline.nodes.get(Int(step.to)) is some(node)
      and (node.parent is none or node.parent == step.from)
  }

  kept
}

// A structure leads to its children, and to the record that it points to.
fn steps_onward(tree: Tree, index: Records) -> List<Step> {
  claim every id: Id, node in tree.outline.nodes {
    (if node.parent is some(parent) { result.has(Step { from: parent, to: id }) })
      and (if index.pointed_to(node) is some(record) { result.has(Step { from: id, to: record }) })
  }

  claim every step in result {
    tree.outline.nodes.get(Int(step.to))?.parent == step.from
      or (tree.outline.nodes.get(Int(step.from)) is some(node)
        and index.pointed_to(node) == step.to)
  }

  var steps = List<Step>()
  for id: Id, node in tree.outline.nodes {
    if node.parent is some(parent) { steps.push(Step { from: parent, to: id }) }
    if index.pointed_to(node) is some(record) { steps.push(Step { from: id, to: record }) }
  }

  steps
}

// These stay whatever happens to what's under them, or the copy would have errors or lose a family.
fn find_fixed(tree: Tree, spare: Selection) -> Selection {
  claim result.flags.size == tree.outline.nodes.size
  claim every id: Id {
    result.has(id) == (must_stay(tree, id) and not spare.has(id))
  }

  var fixed = Selection.empty(tree.outline)
  for id: Id, _ in tree.outline.nodes {
    if is_fixed(tree, id) and not spare.has(id) { fixed.add(id) }
  }

  fixed
}

fn is_fixed(tree: Tree, id: Id) -> Bool {
  claim result == must_stay(tree, id)

  people.is_person(tree, id)
    or people.is_family(tree, id)
    or links.own_role(tree, id) is not none
    or is_frame(tree, id)
}

// The trailer, and the lines of the header that say how the file is to be read.
fn is_frame(tree: Tree, id: Id) -> Bool {
  node = tree.node(id)
  parent = node.parent else return node.line.tag is "HEAD" | "TRLR"
  match tree.kind(id) {
    some(:gedc | :schma) => is_header(tree, parent)
    some(:gedc_vers) => is_in_header(tree, parent, :gedc)
    some(:tag) => is_in_header(tree, parent, :schma)
    else => false
  }
}

fn is_header(tree: Tree, id: Id) -> Bool {
  tree.node(id).parent is none and tree.kind(id) == :head and tree.node(id).line.tag == "HEAD"
}

fn is_in_header(tree: Tree, id: Id, kind: Kind) -> Bool {
  tree.kind(id) == kind and tree.node(id).parent is some(parent) and is_header(tree, parent)
}

// Returns the header's SCHMA and TAG lines that are dropped, unless the tree can't do without them.
fn find_spare(tree: Tree, dropped: Selection) -> Selection {
  claim (every id: Id { not result.has(id) })
    or every id: Id { result.has(id) == is_dropped_declaration(tree, dropped, id) }

  var spare = Selection.empty(tree.outline)
  for id: Id, _ in tree.outline.nodes {
    if is_declaration_within(tree, dropped, id) { spare.add(id) }
  }

  if spare.count() > 0
      and Selection.of(tree.outline, id => needs_declaration(tree, id)).count() > 0 {
    return Selection.empty(tree.outline)
  }

  spare
}

fn is_declaration_within(tree: Tree, dropped: Selection, id: Id) -> Bool {
  claim result == is_dropped_declaration(tree, dropped, id)

  node = tree.node(id)
  tree.kind(id) is some(:schma | :tag)
    and is_frame(tree, id)
    and node.parent is some(parent)
    and (dropped.has(id)
      or dropped.has(parent)
      or (tree.node(parent).parent is some(head) and dropped.has(head)))
}

// If its extension tag were unfamiliar, this line could cause an error or take someone's place
// away.
fn needs_declaration(tree: Tree, id: Id) -> Bool {
  node = tree.node(id)
  kind = tree.kind(id) else return false
  if kind.payload is :date | :exact_date | :date_period {
    date = node.line.payload.utf8_lossy()
    if tree.schema.standard_date(date) != date { return true }
  }

  lines.is_extension_tag(node.line.tag) and match tree.site(node) {
    :top => kind.is_record()
    :under(some(parent)) =>
      is_fixed(tree, id) or grammar.needs(parent).any(need => need.is_met_by(kind))
    :under(none) => false
  }
}

// Returns what's hidden or unwanted, and all that's under it or points to it, however indirectly.
// Only a family may still be pointed to.
fn find_concealed(tree: Tree, index: Records, unwanted: Selection, hidden: Hidden) -> Selection {
  claim every id: Id, _ in tree.outline.nodes {
    if hidden.people.has(id) or hidden.families.has(id) or unwanted.has(id) { result.has(id) }
  }

  claim every id: Id, node in tree.outline.nodes {
    if node.parent is some(parent) {
      Int(parent) < tree.outline.nodes.size and (result.has(id) or not result.has(parent))
    }
  }

  claim every id: Id, node in tree.outline.nodes {
    if index.pointed_to(node) is some(record) and result.has(record) {
      result.has(id) or tree.kind_at(Int(record)) == :record_fam
    }
  }

  var steps = List<Step>()
  for id: Id, node in tree.outline.nodes {
    invariant every done: Id, earlier in tree.outline.nodes {
      if Int(done) < Int(id) and earlier.parent is some(parent) {
        steps.has(Step { from: parent, to: done })
      }
    }

    invariant every done: Id, earlier in tree.outline.nodes {
      if Int(done) < Int(id) and index.pointed_to(earlier) is some(record) {
        steps.has(Step { from: record, to: done }) or tree.kind_at(Int(record)) == :record_fam
      }
    }

    if node.parent is some(parent) { steps.push(Step { from: parent, to: id }) }
    if index.pointed_to(node) is some(record) and not people.is_family(tree, record) {
      steps.push(Step { from: record, to: id })
    }
  }

  find_secret(tree, unwanted, hidden).spread(steps)
}

fn find_secret(tree: Tree, unwanted: Selection, hidden: Hidden) -> Selection {
  claim result.flags.size == tree.outline.nodes.size
  claim every id: Id, _ in tree.outline.nodes {
    if hidden.people.has(id) or hidden.families.has(id) or unwanted.has(id) { result.has(id) }
  }

  var secret = Selection.empty(tree.outline)
  for id: Id, _ in tree.outline.nodes {
    if hidden.people.has(id) or hidden.families.has(id) or is_withheld(tree, unwanted, id) {
      secret.add(id)
    }
  }

  secret
}

// It's unwanted, or it would be an error without a child that's withheld. This recurses only into
// required children, which the grammar nests just a few levels deep.
fn is_withheld(tree: Tree, unwanted: Selection, id: Id) -> Bool {
  claim if unwanted.has(id) { result }

  if unwanted.has(id) { return true }
  kind = tree.kind(id) else return false
  grammar.needs(kind).any(need => {
    not tree.node(id).children.any(child => {
      need.is_met_by(tree.kind(child))
        and (is_fixed(tree, child) or not is_withheld(tree, unwanted, child))
    })
  })
}
