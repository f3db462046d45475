// Nests lines into structures by their levels. The structures are in one flat list, in the file's
// order, so no check has to recurse, however deep a file goes.
import ./lines { Entry, Line }
import ./report { Report }

part nesting

pub type Id = index of Outline.nodes

// A structure. Its CONT lines are part of its payload, so they aren't among its children.
pub data Node {
  number: Int,
  line: Line,
  parent: Id?,
  record: Id?,  // The structure at level 0 that this one is inside.
  children: List<Id> = [],
  is_continued: Bool = false,
  has_filled_cont: Bool = false,
  is_damaged: Bool = false,  // A line that may have been a child of this one couldn't be placed.
}

// Its value, on its own line or a CONT, has more than the spaces and commas of a blank form.
pub fn Node.is_filled_in(self) -> Bool { has_filling(@line) or @has_filled_cont }

fn has_filling(line: Line) -> Bool { line.payload.any(byte => byte is not ' ' | ',') }

pub type Outline { pub readonly nodes: List<Node> }

// After a bad line, this goes on at the first line whose parent is known. The lines between are
// left out, so that they aren't judged as children of some other line.
pub fn build(entries: [Entry], edit report: Report) -> Outline {
  proved require lines.are_in_order(entries)
  claim result.nests(entries)
  claim result.has_skips_reported(entries, report)
  claim report.keeps(old report)

  var outline = Outline { nodes: [] }
  var path = List<Id>()  // The structure that's open at each level.
  var is_skipping = false
  for at, entry in entries {
    invariant every node in outline.nodes {
      any k in 0..at { entries[k].number == node.number }
    }

    // The path has each structure that no line has ended yet, and no others.
    invariant every level, id in path {
      outline.nodes.get(Int(id)) is some(node)
        and node.line.level == level
        and is_open(entries[..at], node)
    }

    invariant every node in outline.nodes {
      if is_open(entries[..at], node) { node.line.level < path.size }
    }

    invariant every later in 0..outline.nodes.size {
      every earlier in 0..later { outline.nodes[earlier].number < outline.nodes[later].number }
    }

    // Each structure so far is under the parent that the levels give it.
    invariant every node in outline.nodes { is_in_place(outline.nodes, entries, node) }
    invariant if is_skipping { at > 0 and not is_placed(outline.nodes, entries[at - 1]) }

    match entry.content {
      :unreadable(_, level) => {
        // A line with no level is most often text that was wrapped, so it closes nothing.
        if level is some(known) {
          path.truncate(min(known, path.size))
          is_skipping = true
        }

        outline.mark_damaged(path.last())
      }
      :line(line) if line.level > path.size => {
        if not is_skipping {
          report.error(
            entry.number,
            "level {line.level} isn't under a structure of level {line.level - 1}",
          )
          outline.mark_damaged(path.last())
        }

        is_skipping = true
      }
      :line(line) => {
        is_skipping = false
        path.truncate(line.level)
        if line.tag == "CONT" {
          outline.continue_payload(path.last(), entry.number, line, edit report)
        } else {
          node = Node { number: entry.number, line, parent: path.last(), record: path.first() }
          path.push(outline.add(node))
        }
      }
    }
  }

  outline
}

fn Outline.add(edit self, take node: Node) -> Id {
  parent = node.parent
  @nodes.push(node)
  id = Id.at(@nodes, @nodes.size - 1)
  if parent is some(above) { @nodes[above].children.push(id) }
  id
}

fn Outline.mark_damaged(edit self, id: Id?) {
  if id is some(open) { @nodes[open].is_damaged = true }
}

fn Outline.continue_payload(edit self, id: Id?, number: Int, line: Line, edit report: Report) {
  if line.xref is not none { report.error(number, "CONT can't have an id") }
  if id is some(continued) and @nodes[continued].children.is_empty() {
    @nodes[continued].is_continued = true
    if has_filling(line) { @nodes[continued].has_filled_cont = true }
  } else {
    report.error(number, "CONT has to come right after the line that it continues")
  }
}

// Returns the first of a structure's children that has this tag.
pub fn Outline.child(self, node: Node, tag: Str) -> read Node? {
  id = try node.children.first_where(id => @nodes[id].line.tag == tag)
  @nodes[id]
}

pub fn Outline.record_of(self, id: Id) -> Id { @nodes[id].record else id }
