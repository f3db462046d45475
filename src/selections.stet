// Sets of a file's structures, which can be spread along links without recursion.
import graph { Graph }
import ./outline { Id, Outline }

// There's a flag for each structure in the outline.
pub type Selection { pub readonly flags: List<Bool> }

pub data Step { from: Id, to: Id }

pub fn Selection.of(outline: Outline, is_selected: pure fn(Id) -> Bool) -> Selection {
  claim result.flags.size == outline.nodes.size
  claim every id: Id {
    result.has(id) == (Int(id) < outline.nodes.size and is_selected(id))
  }

  var flags = List<Bool>()
  for id: Id, _ in outline.nodes { flags.push(is_selected(id)) }
  Selection { flags }
}

pub fn Selection.empty(outline: Outline) -> Selection {
  Selection { flags: List.filled(outline.nodes.size, false) }
}

pub fn Selection.add(edit self, id: Id) { @flags[Int(id)] = true }

pub fn Selection.has(self, id: Id) -> Bool { @flags.get(Int(id)) == true }

pub fn Selection.count(self) -> Int { @flags.count(flag => flag) }

// Returns these structures, and all that any number of steps lead to from them.
pub fn Selection.spread(self, steps: [Step]) -> Selection {
  claim result.flags.size == @flags.size
  claim every step in steps { Int(step.from) < @flags.size and Int(step.to) < @flags.size }
  claim every id: Id {
    if @has(id) { result.has(id) }
  }

  claim every step in steps {
    if result.has(step.from) { result.has(step.to) }
  }

  claim every id: Id {
    if result.has(id) {
      @has(id) or any step in steps { step.to == id and result.has(step.from) }
    }
  }

  edges = steps.map(step => (Int(step.from), Int(step.to)))
  paths = Graph.from_edges(@flags.size, edges) else panic("the steps are within one outline")
  var starts = List<Int>(), flags = List.filled(@flags.size, false)
  for at, flag in @flags {
    invariant every k in 0..at {
      if @flags[k] { starts.has(k) }
    }

    invariant every start in starts { @flags.get(start) == true }

    if flag { starts.push(at) }
  }

  _ = paths.mark_reached(edit flags, starts, (_, _) => true)
  Selection { flags }
}
