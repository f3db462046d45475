// Finds what the tree's owner has marked as confidential or private.
import ./outline { Id }
import ./schema { Schema }
import ./selections { Selection }
import ./structures { Tree }

const secret_values: [Str; 2] = ["CONFIDENTIAL", "PRIVACY"]

pub fn find_marked(tree: Tree) -> Selection {
  claim result.flags.size == tree.outline.nodes.size

  Selection.of(tree.outline, id => tree.node(id).children.any(child => is_mark(tree, child)))
}

// Inside an unfamiliar extension nothing has checked a RESN, so a doubtful one counts.
fn is_mark(tree: Tree, id: Id) -> Bool {
  if not is_restriction(tree, id) { return false }
  node = tree.node(id)
  values = node.line.payload.utf8_lossy().upper_ascii().replace(",", " ")
  node.is_continued or values.words().any(value => is_secret(value, tree.schema))
}

// A RESN has no kind if it's inside an unfamiliar extension, or if its tag is ambiguous.
fn is_restriction(tree: Tree, id: Id) -> Bool {
  if tree.kind(id) is some(kind) { return kind is :resn }
  tag = tree.node(id).line.tag
  tag == "RESN" or tree.schema.declares_as(tag, "RESN")
}

fn is_secret(value: Str, schema: Schema) -> Bool {
  secret_values.any(secret => value == secret or schema.declares_as(value, "enum-{secret}"))
}
