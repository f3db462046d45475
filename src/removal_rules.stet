// What must hold of the structures that a private copy keeps, for the claims.
import ./kinds { Kind }
import ./links
import ./outline { Id }
import ./people { Hidden }
import ./records { Records }
import ./selections { Selection }
import ./structures { Tree }

pub spec fn is_sound(
  tree: Tree,
  index: Records,
  marked: Selection,
  dropped: Selection,
  hidden: Hidden,
  kept: Selection,
) -> Bool {
  keeps_parents(tree, kept)
    and keeps_what_must_stay(tree, dropped, kept)
    and keeps_none_of(tree, marked, kept)
    and keeps_none_of(tree, dropped, kept)
    and keeps_only_links(tree, hidden, kept)
    and keeps_pointers_sound(tree, index, hidden, kept)
}

// Nothing is left to fall under another parent.
pub spec fn keeps_parents(tree: Tree, kept: Selection) -> Bool {
  every id: Id, node in tree.outline.nodes {
    if kept.has(id) and node.parent is some(parent) { kept.has(parent) }
  }
}

spec fn is_person_or_family(tree: Tree, id: Id) -> Bool {
  tree.outline.nodes.get(Int(id)) is some(node)
    and node.parent is none
    and tree.kind_at(Int(id)) is some(:record_indi | :record_fam)
}

// Everyone keeps their place in every family, and the file keeps its frame, apart from
// declarations that are dropped.
spec fn keeps_what_must_stay(tree: Tree, dropped: Selection, kept: Selection) -> Bool {
  every id: Id, _ in tree.outline.nodes {
    if must_stay(tree, id) { kept.has(id) or is_dropped_declaration(tree, dropped, id) }
  }
}

spec fn is_dropped_schema(tree: Tree, dropped: Selection, id: Id) -> Bool {
  is_head_child(tree, id, :schma)
    and (dropped.has(id) or (parent_of(tree, id) is some(head) and dropped.has(head)))
}

pub spec fn is_dropped_declaration(tree: Tree, dropped: Selection, id: Id) -> Bool {
  is_dropped_schema(tree, dropped, id)
    or (is_head_grandchild(tree, id, :schma, :tag)
      and (dropped.has(id)
        or (parent_of(tree, id) is some(above) and is_dropped_schema(tree, dropped, above))))
}

spec fn parent_of(tree: Tree, id: Id) -> Id? { tree.outline.nodes.get(Int(id))?.parent }

spec fn is_top(tree: Tree, id: Id, tag: Str) -> Bool {
  tree.outline.nodes.get(Int(id)) is some(node) and node.parent is none and node.line.tag == tag
}

spec fn is_head_child(tree: Tree, id: Id, kind: Kind) -> Bool {
  tree.kind_at(Int(id)) == kind
    and parent_of(tree, id) is some(head)
    and is_top(tree, head, "HEAD")
    and tree.kind_at(Int(head)) == :head
}

spec fn is_head_grandchild(tree: Tree, id: Id, above: Kind, kind: Kind) -> Bool {
  tree.kind_at(Int(id)) == kind
    and parent_of(tree, id) is some(parent)
    and is_head_child(tree, parent, above)
}

pub spec fn must_stay(tree: Tree, id: Id) -> Bool {
  opaque
  is_person_or_family(tree, id)
    or links.is_own_link(tree, id)
    or is_top(tree, id, "HEAD")
    or is_top(tree, id, "TRLR")
    or is_head_child(tree, id, :gedc)
    or is_head_child(tree, id, :schma)
    or is_head_grandchild(tree, id, :gedc, :gedc_vers)
    or is_head_grandchild(tree, id, :schma, :tag)
}

spec fn is_within(tree: Tree, selection: Selection, id: Id, levels: Size) -> Bool {
  selection.has(id)
    or (levels > 0
      and parent_of(tree, id) is some(parent)
      and is_within(tree, selection, parent, levels - 1))
}

// Nothing that's unwanted, or is under something unwanted, stays unless it must. What must stay is
// never below level 2, so anything further down goes with its parent.
spec fn keeps_none_of(tree: Tree, unwanted: Selection, kept: Selection) -> Bool {
  every id: Id, _ in tree.outline.nodes {
    if kept.has(id) and is_within(tree, unwanted, id, 3) { must_stay(tree, id) }
  }
}

spec fn is_hidden(tree: Tree, hidden: Hidden, id: Id) -> Bool {
  is_person_or_family(tree, id) and (hidden.people.has(id) or hidden.families.has(id))
}

// A hidden record keeps no child but its own links, and no grandchild.
spec fn keeps_only_links(tree: Tree, hidden: Hidden, kept: Selection) -> Bool {
  every id: Id, node in tree.outline.nodes {
    if kept.has(id) and node.parent is some(parent) {
      (not is_hidden(tree, hidden, parent) or links.is_own_link(tree, id))
        and not (parent_of(tree, parent) is some(above) and is_hidden(tree, hidden, above))
    }
  }
}

// Apart from the lines that always stay, nothing points to a removed record or a hidden person.
spec fn keeps_pointers_sound(tree: Tree, index: Records, hidden: Hidden, kept: Selection) -> Bool {
  every id: Id, node in tree.outline.nodes {
    if kept.has(id) and not must_stay(tree, id) and index.pointed_to(node) is some(record) {
      kept.has(record)
        and not (hidden.people.has(record) and tree.kind_at(Int(record)) == :record_indi)
    }
  }
}
