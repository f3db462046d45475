// Which lines a private copy has, given the structures that it keeps, for the claims.
part of privacy

pub spec fn is_in_order(outline: Outline) -> Bool {
  every later in 0..outline.nodes.size {
    every earlier in 0..later { outline.nodes[earlier].number < outline.nodes[later].number }
  }
}

// The line with this number is the structure's own, or is between that and the next structure's.
spec fn holds_line(outline: Outline, id: Id, number: Int) -> Bool {
  outline.nodes.get(Int(id)) is some(node)
    and node.number <= number
    and not (outline.nodes.get(Int(id) + 1) is some(next) and next.number <= number)
}

spec fn is_among(selection: Selection, outline: Outline, entry: Entry) -> Bool {
  any id: Id { holds_line(outline, id, entry.number) and selection.has(id) }
}

// Each line of a structure that's kept, as it is and in order, and a name for each hidden person.
spec fn private_lines(
  entries: [Entry],
  outline: Outline,
  kept: Selection,
  hidden_people: Selection,
) -> [Entry] {
  last = entries.last() else return []
  before = private_lines(entries[..entries.size - 1], outline, kept, hidden_people)
  if not is_among(kept, outline, last) { return before }
  if not is_among(hidden_people, outline, last) { return before + [last] }
  name = Line { level: 1, xref: none, tag: "NAME", payload: "Private" }
  before + [last, Entry { number: last.number, content: :line(name) }]
}
