// Finds the lines that have a tag which the tree's owner wants left out of a private copy.
import ./kinds
import ./lines
import ./outline { Id }
import ./selections { Selection }
import ./structures { Tree }

// A slip such as NOTES would match no line, and so would share what was meant to go.
pub type Tag = Text
  where kinds.standard_tags.has(it.bytes) or lines.is_extension_tag(it),
    "expected one standard or extension tag, such as NOTE or _UID"

pub fn find_dropped(tree: Tree, tags: [Tag]) -> Selection {
  claim result.flags.size == tree.outline.nodes.size
  claim every id: Id, node in tree.outline.nodes {
    every tag in tags {
      if node.line.tag == tag or (tag == "CONT" and node.is_continued) { result.has(id) }
    }
  }

  claim every id: Id, node in tree.outline.nodes {
    if node.line.tag.starts_with("_") and tree.kind_at(Int(id)) is some(kind) {
      every tag in tags {
        if kind.standard_tag() == tag { result.has(id) }
      }
    }
  }

  // A line with a standard tag is dropped for no other reason.
  claim every id: Id, node in tree.outline.nodes {
    if result.has(id) {
      any tag in tags {
        node.line.tag == tag
          or (tag == "CONT" and node.is_continued)
          or node.line.tag.starts_with("_")
      }
    }
  }

  Selection.of(tree.outline, id => tags.any(tag => has_tag(tree, id, tag)))
}

// A value is never cut short, so a CONT takes the line that it continues with it.
fn has_tag(tree: Tree, id: Id, tag: Str) -> Bool {
  tree.may_be(id, tag) or (tree.node(id).is_continued and tag == "CONT")
}
