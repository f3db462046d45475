// Nests lines into structures by their levels. The structures are in one flat list, in the file's
// order, so no check has to recurse, however deep a file goes.
import ./lines { Entry, Line }
import ./report { Report }

pub type Id = index of Outline.nodes

// A structure. Its CONT lines are part of its payload, so they aren't among its children.
pub data Node {
  number: Int,
  line: Line,
  parent: Id?,
  record: Id?,  // The structure at level 0 that this one is inside.
  children: List<Id> = [],
  is_continued: Bool = false,
  is_damaged: Bool = false,  // A line that may have been a child of this one couldn't be placed.
}

pub type Outline { pub readonly nodes: List<Node> }

// A line ends each structure that's at its level or deeper, even if the rest of it can't be read.
spec fn ends(entry: Entry, node: Node) -> Bool {
  node.number < entry.number and match entry.content {
    :line(line) => line.level <= node.line.level
    :unreadable(_, level) => level is some(known) and known <= node.line.level
  }
}

// The line with this number comes after the node's, and no line between them ends the node.
spec fn encloses(entries: [Entry], node: Node, number: Int) -> Bool {
  node.number < number
    and every entry in entries { entry.number >= number or not ends(entry, node) }
}

// `above` is a structure at this level that encloses the node.
spec fn is_above(nodes: [Node], entries: [Entry], above: Id?, level: Int, node: Node) -> Bool {
  above is some(id)
    and nodes.get(Int(id)) is some(outer)
    and outer.line.level == level
    and encloses(entries, outer, node.number)
}

// The node is a line of the file, and has the parent and the record that the levels give it.
spec fn is_in_place(nodes: [Node], entries: [Entry], node: Node) -> Bool {
  (any entry in entries {
    entry.number == node.number and entry.content == :line(node.line)
  })
    and if node.line.level == 0 {
      node.parent is none and node.record is none
    } else {
      is_above(nodes, entries, node.parent, node.line.level - 1, node)
        and is_above(nodes, entries, node.record, 0, node)
    }
}

// Whatever came before it, a line is a structure if it's at level 0 or its parent is one.
spec fn is_placed_if_possible(nodes: [Node], entries: [Entry], entry: Entry) -> Bool {
  :line(line) = entry.content else return true
  has_place = line.level == 0 or any outer in nodes {
    outer.line.level == line.level - 1 and encloses(entries, outer, entry.number)
  }

  line.tag == "CONT"
    or not has_place
    or any node in nodes { node.number == entry.number and node.line == line }
}

pub spec fn Outline.nests(self, entries: [Entry]) -> Bool {
  (every node in @nodes { is_in_place(@nodes, entries, node) })
    and (every entry in entries { is_placed_if_possible(@nodes, entries, entry) })
    and every later in 0..@nodes.size {
      every earlier in 0..later { @nodes[earlier].number < @nodes[later].number }
    }
}

spec fn is_placed(nodes: [Node], entry: Entry) -> Bool {
  any node in nodes { node.number == entry.number }
}

// If a line is left out, and the one before it is a structure, it's reported.
spec fn is_skip_reported(nodes: [Node], entries: [Entry], at: Int, report: Report) -> Bool {
  entry = entries.get(at) else return true
  :line(line) = entry.content else return true
  line.tag == "CONT"
    or is_placed(nodes, entry)
    or (entries.get(at - 1) is some(previous) and not is_placed(nodes, previous))
    or report.has_error_at(entry.number)
}

pub spec fn Outline.has_skips_reported(self, entries: [Entry], report: Report) -> Bool {
  every at in 0..entries.size { is_skip_reported(@nodes, entries, at, report) }
}

spec fn is_open(done: [Entry], node: Node) -> Bool {
  every entry in done { not ends(entry, node) }
}

// After a bad line, this goes on at the first line whose parent is known. The lines between are
// left out, so that they aren't judged as children of some other line.
pub fn build(entries: [Entry], edit report: Report) -> Outline {
  proved require lines.are_in_order(entries)
  claim result.nests(entries)
  claim result.has_skips_reported(entries, report)
  claim report.keeps(old report)

  var outline = Outline { nodes: [] }
  var path = List<Id>()  // The structure that's open at each level.
  var is_skipping = false
  for at, entry in entries {
    invariant every node in outline.nodes {
      any k in 0..at { entries[k].number == node.number }
    }

    // The path has each structure that no line has ended yet, and no others.
    invariant every level, id in path {
      outline.nodes.get(Int(id)) is some(node)
        and node.line.level == level
        and is_open(entries[..at], node)
    }

    invariant every node in outline.nodes {
      if is_open(entries[..at], node) { node.line.level < path.size }
    }

    invariant every later in 0..outline.nodes.size {
      every earlier in 0..later { outline.nodes[earlier].number < outline.nodes[later].number }
    }

    invariant every node in outline.nodes { is_in_place(outline.nodes, entries, node) }
    invariant if is_skipping { at > 0 and not is_placed(outline.nodes, entries[at - 1]) }

    match entry.content {
      :unreadable(_, level) => {
        // A line with no level is most often text that was wrapped, so it closes nothing.
        if level is some(known) {
          path.truncate(min(known, path.size))
          is_skipping = true
        }

        outline.mark_damaged(path.last())
      }
      :line(line) if line.level > path.size => {
        if not is_skipping {
          report.error(
            entry.number,
            "level {line.level} isn't under a structure of level {line.level - 1}",
          )
          outline.mark_damaged(path.last())
        }

        is_skipping = true
      }
      :line(line) => {
        is_skipping = false
        path.truncate(line.level)
        if line.tag == "CONT" {
          outline.continue_payload(path.last(), entry.number, line, edit report)
        } else {
          node = Node { number: entry.number, line, parent: path.last(), record: path.first() }
          path.push(outline.add(node))
        }
      }
    }
  }

  outline
}

fn Outline.add(edit self, take node: Node) -> Id {
  parent = node.parent
  @nodes.push(node)
  id = Id.at(@nodes, @nodes.size - 1)
  if parent is some(above) { @nodes[above].children.push(id) }
  id
}

fn Outline.mark_damaged(edit self, id: Id?) {
  if id is some(open) { @nodes[open].is_damaged = true }
}

fn Outline.continue_payload(edit self, id: Id?, number: Int, line: Line, edit report: Report) {
  if line.xref is not none { report.error(number, "CONT can't have an id") }
  if id is some(continued) and @nodes[continued].children.is_empty() {
    @nodes[continued].is_continued = true
  } else {
    report.error(number, "CONT has to come right after the line that it continues")
  }
}

// Returns the first of a structure's children that has this tag.
pub fn Outline.child(self, node: Node, tag: Str) -> read Node? {
  id = try node.children.first_where(id => @nodes[id].line.tag == tag)
  @nodes[id]
}

pub fn Outline.record_of(self, id: Id) -> Id { @nodes[id].record else id }
