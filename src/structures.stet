// Works out what kind each structure is, and checks that it has the children that its kind allows.
import ./grammar
import ./kinds { Kind }
import ./lines
import ./outline { Id, Node, Outline }
import ./report { Report }
import ./schema { Schema, Site }

// An outline whose tags have been given their meanings. A structure has no kind if it's an
// unfamiliar extension, is out of place, or is inside one of those.
pub type Tree { pub readonly outline: Outline, pub readonly schema: Schema, kinds: List<Kind?> }

pub fn Tree.node(self, id: Id) -> read Node { @outline.nodes[id] }

pub fn Tree.kind(self, id: Id) -> Kind? { @kinds[Int(id)] }

pub fn Tree.site(self, node: Node) -> Site {
  if node.parent is some(id) { :under(@kind(id)) } else { :top }
}

// Says whether a structure has this tag, or an extension tag that may stand for it. An ambiguous
// tag may be each thing that it's declared as, but one that its place settles is only that.
pub fn Tree.may_be(self, id: Id, tag: Str) -> Bool {
  written = @node(id).line.tag
  if written == tag { return true }
  if not written.starts_with("_") { return false }
  if @kind(id) is some(kind) { return kind.standard_tag() == tag }
  @schema.may_stand_for(written, :structure, tag)
}

// As `kind` does, for any number.
pub spec fn Tree.kind_at(self, at: Int) -> Kind? { @kinds.get(at) else none }

spec fn Tree.declared_kind(self, node: Node) -> Kind? {
  opaque
  site: Site = if node.parent is some(id) { :under(@kind_at(Int(id))) } else { :top }
  @schema.kind_of(node.line.tag, site)
}

// A standard tag means what the grammar says under its parent, and any other what the header says.
spec fn Tree.is_classified_at(self, at: Int, node: Node) -> Bool {
  tag = node.line.tag
  if not lines.is_standard_tag(tag) { return @kind_at(at) == @declared_kind(node) }
  above = node.parent else return @kind_at(at) == grammar.kind_of(tag, none)
  parent = @kind_at(Int(above)) else return @kind_at(at) is none
  @kind_at(at) == grammar.kind_of(tag, parent)
}

pub spec fn Tree.is_classified(self) -> Bool {
  @kinds.size == @outline.nodes.size
    and every at, node in @outline.nodes { @is_classified_at(at, node) }
}

pub fn classify(take outline: Outline, edit report: Report) -> Tree {
  claim result.outline.nodes == (old outline).nodes and result.is_classified()
  claim report.keeps(old report)

  declared = schema.read(outline, edit report)
  var tree = Tree { outline, schema: declared, kinds: [] }
  for at, node in tree.outline.nodes {
    invariant tree.kinds.size == at
    invariant every k in 0..at {
      tree.is_classified_at(k, tree.outline.nodes[k])
        and (tree.outline.nodes[k].parent is none
          or (tree.outline.nodes[k].parent is some(p) and Int(p) < k))
    }

    // A parent comes before its children, so its kind is known by now.
    tree.kinds.push(tree.find_kind(node, edit report))
  }

  tree
}

fn Tree.find_kind(self, node: Node, edit report: Report) -> Kind? {
  tag = node.line.tag
  if not lines.is_standard_tag(tag) { return @schema.kind_of(tag, @site(node)) }

  // Inside an unfamiliar extension, a standard tag means whatever the extension says that it does.
  parent: Kind? = if node.parent is some(id) { try @kind(id) } else { none }
  kind = grammar.kind_of(tag, parent)
  if kind is none {
    hint = if tag == "CONC" { ": GEDCOM 7 has no CONC, so join it to the line above" } else { "" }
    report.error(node.number, "{tag} isn't allowed {@place(node)}{hint}")
  }

  kind
}

pub fn Tree.place(self, node: Node) -> Text {
  if node.parent is some(id) { "under {@node(id).line.tag}" } else { "at level 0" }
}

pub fn check(tree: Tree, edit report: Report) {
  claim report.keeps(old report)

  for id: Id, node in tree.outline.nodes {
    kind = tree.kind(id) else continue
    check_repeats(tree, node, kind, edit report)

    // What seems to be missing may be on a line that couldn't be read.
    if not node.is_damaged { check_missing(tree, node, kind, edit report) }
  }
}

fn check_repeats(tree: Tree, node: Node, kind: Kind, edit report: Report) {
  shape = grammar.shape(kind)
  var seen = List<Kind>()
  for id in node.children {
    child = tree.kind(id) else continue
    is_single =
      shape.optional.has(child) or (shape.required.has(child) and not shape.repeated.has(child))
    if not is_single { continue }
    if not seen.has(child) {
      seen.push(child)
      continue
    }

    number = tree.node(id).number
    message = "{node.line.tag} has more than one {child.standard_tag()}"
    if child is :fam_husb | :fam_wife | :husb | :wife {
      // Some programs write a same-sex couple this way, and no kind of family is an error.
      report.warn(
        number,
        "{message}, so other programs may drop one: HUSB and WIFE each fit a partner of any sex",
      )
    } else if child is :famc | :adop_famc {
      report.warn(
        number,
        "{message}, so other programs may drop one: give each family its own event",
      )
    } else {
      report.error(number, message)
    }
  }
}

fn check_missing(tree: Tree, node: Node, kind: Kind, edit report: Report) {
  tag = node.line.tag
  for need in grammar.needs(kind) {
    if node.children.any(child => need.is_met_by(tree.kind(child))) { continue }
    needed = need.any_of.map(child => child.standard_tag()).join(" or ")
    report.error(node.number, "{tag} needs {needed} under it")
  }

  required = grammar.shape(kind).required
  is_empty = node.line.payload.is_empty() and node.children.is_empty() and not node.is_continued
  if is_empty and required.is_empty() and kind.payload.may_be_empty() and kind is not :trlr {
    report.warn(node.number, "{tag} has no value and nothing under it, so it says nothing")
  }
}
