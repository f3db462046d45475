// Decides which structures a private copy keeps.
import ./concealment
import ./essentials
import ./leftovers
import ./people { Hidden }
import ./records { Records }
import ./removal_rules { is_sound }
import ./selections { Selection }
import ./structures { Tree }

pub fn find_kept(
  tree: Tree,
  index: Records,
  marked: Selection,
  dropped: Selection,
  hidden: Hidden,
) -> Selection {
  proved require index.is_index_of(tree)
  claim is_sound(tree, index, marked, dropped, hidden, result)

  essential = essentials.find_essential(tree, dropped)
  unwanted = Selection.of(tree.outline, id => {
    hidden.people.has(id) or hidden.families.has(id) or marked.has(id) or dropped.has(id)
  })

  concealed = concealment.find_concealed(tree, index, unwanted, essential)
  removed = Selection.of(tree.outline, id => concealed.has(id) and not essential.has(id))
  leftovers.without_leftovers(tree, index, essential, removed)
}
