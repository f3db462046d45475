// Makes the lines of a private copy, from a tree that has no errors.
import ./dates { Year }
import ./lines { Entry, Line }
import ./marks
import ./outline { Id, Outline }
import ./people
import ./records { Records }
import ./removal
import ./selections { Selection }
import ./structures { Tree }

pub data Headcount { hidden: Int, total: Int }

pub fn hide(entries: [Entry], tree: Tree, index: Records, year: Year) -> (List<Entry>, Headcount) {
  proved require index.is_index_of(tree)

  marked = marks.find_marked(tree)
  hidden = people.find_hidden(tree, index, marked, year)
  kept = removal.find_kept(tree, index, marked, hidden)
  everyone = Selection.of(tree.outline, id => people.is_person(tree, id))
  headcount = Headcount { hidden: hidden.people.count(), total: everyone.count() }
  (entries.flat_map(entry => copied(entry, tree.outline, kept, hidden.people)), headcount)
}

// Returns what the copy has in this line's place.
fn copied(
  entry: Entry,
  outline: Outline,
  kept: Selection,
  hidden_people: Selection,
) -> List<Entry> {
  id = structure_at(outline, entry.number)
  if not kept.has(id) { return [] }
  if not hidden_people.has(id) { return [entry] }
  name = Line { level: 1, xref: none, tag: "NAME", payload: "Private" }
  [entry, Entry { number: entry.number, content: :line(name) }]
}

// With no errors, each line either is a structure or continues the last one before it.
fn structure_at(outline: Outline, number: Int) -> Id {
  Id.at(outline.nodes, outline.nodes.partition_point(node => node.number <= number) - 1)
}
