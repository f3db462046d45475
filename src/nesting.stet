// What it means for an outline to follow the file's levels, for the claims.
part of outline

// A line ends each structure that's at its level or deeper, even if the rest of it can't be read.
spec fn ends(entry: Entry, node: Node) -> Bool {
  node.number < entry.number and match entry.content {
    :line(line) => line.level <= node.line.level
    :unreadable(_, level) => level is some(known) and known <= node.line.level
  }
}

// The line with this number comes after the node's, and no line between them ends the node.
spec fn encloses(entries: [Entry], node: Node, number: Int) -> Bool {
  node.number < number
    and every entry in entries { entry.number >= number or not ends(entry, node) }
}

// `above` is a structure at this level that encloses the node.
spec fn is_above(nodes: [Node], entries: [Entry], above: Id?, level: Int, node: Node) -> Bool {
  above is some(id)
    and nodes.get(Int(id)) is some(outer)
    and outer.line.level == level
    and encloses(entries, outer, node.number)
}

// The node is a line of the file, and has the parent and the record that the levels give it.
spec fn is_in_place(nodes: [Node], entries: [Entry], node: Node) -> Bool {
  (any entry in entries {
    entry.number == node.number and entry.content == :line(node.line)
  })
    and if node.line.level == 0 {
      node.parent is none and node.record is none
    } else {
      is_above(nodes, entries, node.parent, node.line.level - 1, node)
        and is_above(nodes, entries, node.record, 0, node)
    }
}

// Whatever came before it, a line is a structure if it's at level 0 or its parent is one.
spec fn is_placed_if_possible(nodes: [Node], entries: [Entry], entry: Entry) -> Bool {
  :line(line) = entry.content else return true
  has_place = line.level == 0 or any outer in nodes {
    outer.line.level == line.level - 1 and encloses(entries, outer, entry.number)
  }

  line.tag == "CONT"
    or not has_place
    or any node in nodes { node.number == entry.number and node.line == line }
}

pub spec fn Outline.nests(self, entries: [Entry]) -> Bool {
  (every node in @nodes { is_in_place(@nodes, entries, node) })
    and (every entry in entries { is_placed_if_possible(@nodes, entries, entry) })
    and every later in 0..@nodes.size {
      every earlier in 0..later { @nodes[earlier].number < @nodes[later].number }
    }
}

spec fn is_placed(nodes: [Node], entry: Entry) -> Bool {
  any node in nodes { node.number == entry.number }
}

// If a line is left out, and the one before it is a structure, it's reported.
spec fn is_skip_reported(nodes: [Node], entries: [Entry], at: Int, report: Report) -> Bool {
  entry = entries.get(at) else return true
  :line(line) = entry.content else return true
  line.tag == "CONT"
    or is_placed(nodes, entry)
    or (entries.get(at - 1) is some(previous) and not is_placed(nodes, previous))
    or report.has_error_at(entry.number)
}

pub spec fn Outline.has_skips_reported(self, entries: [Entry], report: Report) -> Bool {
  every at in 0..entries.size { is_skip_reported(@nodes, entries, at, report) }
}

spec fn is_open(done: [Entry], node: Node) -> Bool {
  every entry in done { not ends(entry, node) }
}
