// Makes the lines of a private copy, from a tree that has no errors.
import ./dates { Year }
import ./drops { Tag }
import ./lines { Entry, Line }
import ./marks
import ./outline { Id, Outline }
import ./people
import ./records { Records }
import ./removal
import ./removal_rules { is_sound }
import ./selections { Selection }
import ./structures { Tree }

part privacy_lines

pub data Headcount { hidden: Int, total: Int }

pub fn hide(
  entries: [Entry],
  tree: Tree,
  index: Records,
  year: Year,
  dropped_tags: [Tag],
) -> (List<Entry>, Headcount) {
  proved require index.is_index_of(tree), is_in_order(tree.outline)
  claim any marks.find_marked(_) returned all_marked {
    any people.find_hidden(_, _, given, given_year) returned all_hidden {
      given == all_marked
        and given_year == year
        and result.1.hidden == all_hidden.people.count()
        and any drops.find_dropped(_, given_tags) returned all_dropped {
          given_tags == dropped_tags and any removal.find_kept(_, _, _, _, _) returned all_kept {
            is_sound(tree, index, all_marked, all_dropped, all_hidden, all_kept)
              and result.0 == private_lines(entries, tree.outline, all_kept, all_hidden.people)
          }
        }
    }
  }

  marked = marks.find_marked(tree)
  hidden = people.find_hidden(tree, index, marked, year)
  dropped = drops.find_dropped(tree, dropped_tags)
  kept = removal.find_kept(tree, index, marked, dropped, hidden)
  everyone = Selection.of(tree.outline, id => people.is_person(tree, id))
  headcount = Headcount { hidden: hidden.people.count(), total: everyone.count() }
  (select_lines(entries, tree.outline, kept, hidden.people), headcount)
}

const private_name: Line = Line { level: 1, xref: none, tag: "NAME", payload: "Private" }

fn select_lines(
  entries: [Entry],
  outline: Outline,
  kept: Selection,
  hidden_people: Selection,
) -> List<Entry> {
  proved require is_in_order(outline)
  claim result == private_lines(entries, outline, kept, hidden_people)

  var selected = List<Entry>()
  for entry in entries {
    id = structure_at(outline, entry.number)
    if not kept.has(id) { continue }
    selected.push(entry)
    if hidden_people.has(id) {
      selected.push(Entry { number: entry.number, content: :line(private_name) })
    }
  }

  selected
}

// With no errors, each line either is a structure or continues the last one before it.
fn structure_at(outline: Outline, number: Int) -> Id {
  proved require is_in_order(outline)
  claim every id: Id { holds_line(outline, id, number) == (id == result) }

  Id.at(outline.nodes, outline.nodes.partition_point(node => node.number <= number) - 1)
}
