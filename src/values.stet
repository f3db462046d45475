// Checks that each structure's payload is of the type that its kind calls for.
import ./dates
import ./kinds { Payload }
import ./outline { Id, Node }
import ./report { Report }
import ./structures { Tree }

pub fn check(tree: Tree, edit report: Report) {
  for id: Id, node in tree.outline.nodes {
    kind = tree.kind(id) else continue

    // Pointers and bad encodings are reported elsewhere.
    if kind.payload is :text | :pointer(_) or node.line.pointer() is not none { continue }
    text = node.line.payload.utf8() else continue
    if node.is_continued {
      report.error(node.number, "{node.line.tag} can't be continued with CONT")
    } else {
      check_value(node, text, kind.payload, edit report)
    }
  }
}

fn check_value(node: Node, text: Str, payload: Payload, edit report: Report) {
  match payload {
    :date => check_date(node, text, :any_date, edit report)
    :exact_date => check_date(node, text, :exact, edit report)
    :date_period => check_date(node, text, :period, edit report)
    else => {}
  }
}

fn check_date(node: Node, text: Str, form: dates.Form, edit report: Report) {
  is_in_order = dates.check(text, form) catch invalid {
    respelled = text.upper_ascii().words().list().join(" ")
    is_near_miss = not respelled.is_empty() and (dates.check(respelled, form) catch _ { false })
    reason = if is_near_miss { "write {respelled}" } else { invalid.reason }
    return report.error(node.number, "{node.line.tag} can't be \"{text}\": {reason}")
  }

  if not is_in_order { report.warn(node.number, "\"{text}\" ends before it begins") }
}
