// Checks each use of an extension tag against the header's declarations, and the place that it's
// in.
import ./lines
import ./outline { Id }
import ./report { Report }
import ./schema { Use }
import ./structures { Tree }

pub fn check(tree: Tree, edit report: Report) {
  claim report.keeps(old report)

  // An undeclared tag is known only by its parent, so it's a different extension under each.
  var doubts = Map<Text, List<Int>>()
  for id: Id, node in tree.outline.nodes {
    for (tag, use) in uses_in(tree, id) {
      if tree.schema.declares(tag) and not tree.schema.allows(tag, use) {
        report.error(
          node.number,
          "{tag} is used as {use.description}, but the header declares it as something else",
        )
      } else if doubt_about(tree, id, tag, use) is some(doubt) {
        place = if use is :structure { tree.place(node) } else { "in {node.line.tag}" }
        doubts.get_or_insert("{tag} {place} {doubt}", []).push(node.number)
      }
    }
  }

  for message, numbers in doubts { report.warn_once(numbers, message) }
}

fn uses_in(tree: Tree, id: Id) -> List<(Text, Use)> {
  line = tree.node(id).line
  var uses_found = List<(Text, Use)>()
  if lines.is_extension_tag(line.tag) { uses_found.push((line.tag, :structure)) }

  use: Use = match tree.kind(id)?.payload {
    some(:one_of(_) | :list_of(_)) => :enumeration_value
    some(:date | :exact_date | :date_period) => :date_word
    else => return uses_found
  }

  text = line.payload.utf8() else return uses_found
  for word in Set.of(
    text.replace(",", " ").words().filter(lines.is_extension_tag).map(word => "{word}")
  ) {
    uses_found.push((word, use))
  }

  uses_found
}

fn doubt_about(tree: Tree, id: Id, tag: Str, use: Use) -> Text? {
  if not tree.schema.declares(tag) { return "isn't declared in the header's SCHMA" }
  site = tree.site(tree.node(id))
  if tree.schema.is_ambiguous(tag, use, site) {
    return "could mean more than one of its declarations"
  }

  if use is not :structure { return none }

  kind = try tree.kind(id)
  if not site.is_home_of(kind) { return none }
  "stands for the standard {kind.standard_tag()}, which more programs would understand"
}
