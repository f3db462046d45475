// Sets of a file's structures, which can be spread along links without recursion.
import graph { Graph }
import ./outline { Id, Outline }

// There's a flag for each structure in the outline.
pub type Selection { flags: List<Bool> }

pub data Step { from: Id, to: Id }

pub fn Selection.of(outline: Outline, is_selected: fn(Id) -> Bool) -> Selection {
  var flags = List<Bool>()
  for id: Id, _ in outline.nodes { flags.push(is_selected(id)) }
  Selection { flags }
}

pub fn Selection.has(self, id: Id) -> Bool { @flags.get(Int(id)) == true }

pub fn Selection.count(self) -> Int { @flags.count(flag => flag) }

// Returns these structures, and all that any number of steps lead to from them.
pub fn Selection.spread(self, steps: [Step]) -> Selection {
  edges = steps.map(step => (Int(step.from), Int(step.to)))
  paths = Graph.from_edges(@flags.size, edges) else panic("the steps are within one outline")
  Selection { flags: paths.descendants(@flags) }
}
