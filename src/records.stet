// Finds records by their ids, and checks that every pointer leads to the right kind of one.
import ./outline { Id, Node }
import ./report { Report }
import ./structures { Tree }

// A pointer to someone or something that isn't in the file, on purpose.
const void = "@VOID@"

pub type Records { by_xref: Map<Text, Id> }

spec fn has_id(tree: Tree, at: Int, xref: Str) -> Bool {
  tree.outline.nodes.get(at) is some(node)
    and node.parent is none
    and node.line.xref == xref
    and xref != "@VOID@"
    and tree.kind_at(at) is not some(:head | :trlr)
}

// If two records share an id, pointers lead to the first.
pub spec fn leads_to(tree: Tree, xref: Str, record: Id) -> Bool {
  has_id(tree, Int(record), xref) and every at in 0..Int(record) { not has_id(tree, at, xref) }
}

pub spec fn Records.is_index_of(self, tree: Tree) -> Bool {
  every xref: Text {
    every record: Id {
      (@by_xref.get(xref) == record) == leads_to(tree, xref, record)
    }
  }
}

pub fn index(tree: Tree, edit report: Report) -> Records {
  claim result.is_index_of(tree)
  claim report.keeps(old report)

  var by_xref = Map<Text, Id>()
  for id: Id, node in tree.outline.nodes {
    invariant every known, record in by_xref {
      Int(record) < Int(id) and leads_to(tree, known, record)
    }

    invariant every at in 0..Int(id) {
      every known: Text {
        if has_id(tree, at, known) { by_xref.has(known) }
      }
    }

    xref = node.line.xref else continue
    if node.parent is not none or tree.kind(id) is some(:head | :trlr) {
      report.error(node.number, "{node.line.tag} has the id {xref}, but only a record can have one")
    } else if xref == void {
      report.error(node.number, "{void} can't be a record's id")
    } else if by_xref.get(xref) is some(first) {
      report.error(
        node.number,
        "{xref} is already the id of the record on line {tree.node(first).number}",
      )
    } else {
      by_xref[xref] = id
    }
  }

  Records { by_xref }
}

// Returns the record that a structure points to, if that's of the kind that it should be.
pub fn Records.target(self, tree: Tree, id: Id) -> Id? {
  :pointer(record_tag) = (try tree.kind(id)).payload else return none
  target = try @by_xref.get(try tree.node(id).line.spaced_pointer())
  kind = try tree.kind(target)
  if kind.is_record() and kind.standard_tag() == record_tag { target } else { none }
}

// Returns the record of any kind that a structure points to, even from an unfamiliar extension.
pub fn Records.pointed_to(self, node: Node) -> Id? { @by_xref.get(try node.line.pointer()) }

// What a reader can find a record by.
pub spec fn handle(record: Node) -> [u8] {
  if record.line.xref is some(xref) {
    xref.bytes
  } else {
    "line ".bytes + signed_decimal(record.number)
  }
}

pub fn name(record: Node) -> Text {
  claim result.ends_with(handle(record))

  if record.line.xref is some(xref) { return "{record.line.tag} {xref}" }
  "the {record.line.tag} on line {record.number}"
}

pub fn Records.check_pointers(self, tree: Tree, edit report: Report) {
  claim report.keeps(old report)

  for id: Id, node in tree.outline.nodes {
    if @pointer_problem(tree, id) is some(problem) {
      report.error(
        node.number,
        "{node.line.tag} in {name(tree.node(tree.outline.record_of(id)))} {problem}",
      )
    }
  }
}

// Even in an unfamiliar extension, a pointer has to lead to a record.
fn Records.pointer_problem(self, tree: Tree, id: Id) -> Text? {
  node = tree.node(id)
  payload = tree.kind(id)?.payload
  pointer = node.line.pointer() else {
    some(:pointer(record_tag)) = payload else return none
    if node.line.spaced_pointer() is some(xref) { return "has more than one space before {xref}" }
    return "has to point to a record of type {record_tag}, or to {void}"
  }

  if payload is some(expected) and expected is not :pointer(_) {
    return "can't be a pointer: to begin text with @, write @@"
  }

  if node.is_continued { return "is a pointer, so it can't have CONT" }
  if pointer == void { return none }
  target = @by_xref.get(pointer) else return "points to {pointer}, which isn't in this file"
  if payload is some(:pointer(record_tag)) and @target(tree, id) is none {
    return "points to {name(tree.node(target))}, but has to point to a record of type {record_tag}"
  }

  none
}
