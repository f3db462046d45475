// Finds what the tree's owner has marked as confidential or private.
import ./outline { Id }
import ./schema { Schema }
import ./selections { Selection }
import ./structures { Tree }

const secret_values: List<Text> = ["CONFIDENTIAL", "PRIVACY"]

pub fn find_marked(tree: Tree) -> Selection {
  claim result.flags.size == tree.outline.nodes.size

  secrets = secret_words(tree.schema)
  Selection.of(tree.outline, id => {
    tree.node(id).children.any(child => is_mark(tree, secrets, child))
  })
}

// Inside an unfamiliar extension nothing has checked a RESN, so a doubtful one counts.
fn is_mark(tree: Tree, secrets: Set<Text>, id: Id) -> Bool {
  if not tree.may_be(id, "RESN") { return false }
  node = tree.node(id)
  values = node.line.payload.utf8_lossy().upper_ascii().replace(",", " ")
  node.is_continued or values.words().any(value => secrets.has(value))
}

// Returns the secret values, and the tags that may stand for them. They're found once for the file,
// since a tag can have any number of declarations.
fn secret_words(schema: Schema) -> Set<Text> {
  declared = schema.tags().filter(tag => {
    secret_values.any(secret => schema.may_stand_for(tag, :enumeration_value, secret))
  })

  Set.of(secret_values + declared)
}
