// Finds what the tree's owner has marked as confidential or private.
import ./outline { Id }
import ./schema { Schema }
import ./selections { Selection }
import ./structures { Tree }

const secret_values: [Str; 2] = ["CONFIDENTIAL", "PRIVACY"]

pub fn find_marked(tree: Tree) -> Selection {
  claim result.flags.size == tree.outline.nodes.size

  Selection.of(tree.outline, id => tree.node(id).children.any(child => is_mark(tree, child)))
}

// Inside an unfamiliar extension nothing has checked a RESN, so a doubtful one counts.
fn is_mark(tree: Tree, id: Id) -> Bool {
  if not tree.may_be(id, "RESN") { return false }
  node = tree.node(id)
  values = node.line.payload.utf8_lossy().upper_ascii().replace(",", " ")
  node.is_continued or values.words().any(value => is_secret(value, tree.schema))
}

fn is_secret(value: Str, schema: Schema) -> Bool {
  secret_values.any(secret => schema.may_stand_for(value, :enumeration_value, secret))
}
