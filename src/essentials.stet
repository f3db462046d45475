// Finds the structures that a private copy can't do without, or it would have errors or lose a
// family. They stay even if they're hidden, marked or dropped.
import ./grammar
import ./kinds { Kind }
import ./lines
import ./links
import ./outline { Id }
import ./people
import ./removal_rules { is_dropped_declaration, must_stay }
import ./selections { Selection }
import ./structures { Tree }

pub fn find_essential(tree: Tree, dropped: Selection) -> Selection {
  claim result.flags.size == tree.outline.nodes.size

  // Dropped declarations either all stay or all go.
  claim (every id: Id { result.has(id) == must_stay(tree, id) }) or every id: Id {
    result.has(id) == (must_stay(tree, id) and not is_dropped_declaration(tree, dropped, id))
  }

  // With nothing dropped, there's no need to search for what relies on the declarations.
  keeps_schema = dropped.count() == 0 or needs_schema(tree)
  var essential = Selection.empty(tree.outline)
  for id: Id, _ in tree.outline.nodes {
    invariant every done: Id {
      essential.has(done)
        == (Int(done) < Int(id)
          and must_stay(tree, done)
          and (keeps_schema or not is_dropped_declaration(tree, dropped, done)))
    }

    if is_essential(tree, dropped, keeps_schema, id) { essential.add(id) }
  }

  essential
}

fn is_essential(tree: Tree, dropped: Selection, keeps_schema: Bool, id: Id) -> Bool {
  claim result
    == (must_stay(tree, id) and (keeps_schema or not is_dropped_declaration(tree, dropped, id)))

  if is_declaration(tree, id) {
    keeps_schema or not is_dropped_in_header(tree, dropped, id)
  } else {
    is_frame(tree, id) or is_kinship(tree, id)
  }
}

// A person, a family, or one of their own links.
fn is_kinship(tree: Tree, id: Id) -> Bool {
  people.is_person(tree, id) or people.is_family(tree, id) or links.own_role(tree, id) is not none
}

// The trailer, and the lines of the header that give the file's version.
fn is_frame(tree: Tree, id: Id) -> Bool {
  node = tree.node(id)
  if node.parent is none { return node.line.tag is "HEAD" | "TRLR" }
  is_header_section(tree, id, :gedc) or is_in_header_section(tree, id, :gedc, :gedc_vers)
}

// The header's SCHMA, and its TAG lines.
fn is_declaration(tree: Tree, id: Id) -> Bool {
  is_header_section(tree, id, :schma) or is_in_header_section(tree, id, :schma, :tag)
}

fn is_header(tree: Tree, id: Id) -> Bool {
  tree.node(id).parent is none and tree.kind(id) == :head and tree.node(id).line.tag == "HEAD"
}

fn is_header_section(tree: Tree, id: Id, section: Kind) -> Bool {
  tree.kind(id) == section and tree.node(id).parent is some(parent) and is_header(tree, parent)
}

fn is_in_header_section(tree: Tree, id: Id, section: Kind, kind: Kind) -> Bool {
  tree.kind(id) == kind
    and tree.node(id).parent is some(parent)
    and is_header_section(tree, parent, section)
}

// The declaration is dropped, or is under a line that is. It's never below level 2.
fn is_dropped_in_header(tree: Tree, dropped: Selection, declaration: Id) -> Bool {
  if dropped.has(declaration) { return true }
  parent = tree.node(declaration).parent else return false
  dropped.has(parent) or (tree.node(parent).parent is some(head) and dropped.has(head))
}

fn needs_schema(tree: Tree) -> Bool {
  for id: Id, _ in tree.outline.nodes {
    if needs_declaration(tree, id) { return true }
  }

  false
}

// If its extension tag were unfamiliar, this line could cause an error or take someone's place
// away.
fn needs_declaration(tree: Tree, id: Id) -> Bool {
  node = tree.node(id)
  kind = tree.kind(id) else return false
  if kind.payload is :date | :exact_date | :date_period and node.line.payload.has('_') {
    date = node.line.payload.utf8_lossy()
    if tree.schema.standard_date(date) != date { return true }
  }

  lines.is_extension_tag(node.line.tag) and match tree.site(node) {
    :top => kind.is_record()
    :under(some(parent)) => is_kinship(tree, id)
      or is_frame(tree, id)
      or is_declaration(tree, id)
      or grammar.needs(parent).any(need => need.is_met_by(kind))
    :under(none) => false
  }
}
