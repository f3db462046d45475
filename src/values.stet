// Checks that each structure's payload is of the type that its kind calls for.
import ./dates
import ./formats
import ./kinds { Enumeration, Payload }
import ./lines
import ./outline { Id, Node }
import ./report { Report }
import ./schema { Schema }
import ./structures { Tree }

pub fn check(tree: Tree, edit report: Report) {
  claim report.keeps(old report)

  for id: Id, node in tree.outline.nodes {
    kind = tree.kind(id) else continue

    // Pointers and bad encodings are reported elsewhere.
    if kind.payload is :text | :pointer(_) or node.line.pointer() is not none { continue }
    text = node.line.payload.utf8() else continue
    if node.is_continued {
      report.error(node.number, "{node.line.tag} can't be continued with CONT")
    } else {
      check_value(node, text, kind.payload, tree.schema, edit report)
    }
  }
}

fn check_value(node: Node, text: Str, payload: Payload, schema: Schema, edit report: Report) {
  match payload {
    :date => check_date(node, text, :any_date, schema, edit report)
    :exact_date => check_date(node, text, :exact, schema, edit report)
    :date_period => check_date(node, text, :period, schema, edit report)
    else => if unmet_need(text, payload) is some(need) {
      report.error(node.number, "{node.line.tag} can't be \"{text}\": it takes {need}")
    }
  }
}

// Says what the payload takes, if this text isn't that.
fn unmet_need(text: Str, payload: Payload) -> Text? {
  match payload {
    :nothing if not text.is_empty() => "no value"
    :flag if text is not "" | "Y" => "Y or no value"
    :integer if not formats.is_number(text) => "a whole number"
    :time if not formats.is_time(text) => "a time such as 14:30 or 14:30:05Z"
    :age if not formats.is_age(text) => "an age such as 42y, 1y 6m or < 8d"
    :personal_name if not formats.is_personal_name(text) => "a name such as Ann or Ann /Ng/"
    :language if not formats.is_language(text) => "a language tag such as en or pt-BR"
    :media_type if not formats.is_media_type(text) => "a media type such as image/jpeg"
    :latitude if not formats.is_latitude(text) => "a latitude such as N59.91"
    :longitude if not formats.is_longitude(text) => "a longitude such as E10.75"
    :tag_definition if formats.tag_definition(text) is none => "an extension tag and a URI"
    :one_of(set) if not is_in(set, text) => "one of {formats.words_of(set).join(", ")}"
    :list_of(set) if not is_list_of(set, text) => "any of {formats.words_of(set).join(", ")}"
    else => none
  }
}

const words_by_enumeration: List<Set<Text>> =
  Enumeration.all.map(set => Set.of(formats.words_of(set)))

// An extension may add a value to any enumeration.
fn is_in(set: Enumeration, word: Str) -> Bool {
  words_by_enumeration[Int(set)].has(word) or lines.is_extension_tag(word)
}

fn is_list_of(set: Enumeration, text: Str) -> Bool {
  text == text.trim() and text.split(',').all(item => is_in(set, item.trim_chars(" ")))
}

fn check_date(node: Node, text: Str, form: dates.Form, schema: Schema, edit report: Report) {
  is_in_order = dates.check(schema.standard_date(text), form) catch invalid {
    respelled = text.upper_ascii().words().list().join(" ")
    is_near_miss = not respelled.is_empty() and (dates.check(respelled, form) catch _ { false })
    reason = if is_near_miss { "write {respelled}" } else { invalid.reason }
    return report.error(node.number, "{node.line.tag} can't be \"{text}\": {reason}")
  }

  if not is_in_order { report.warn(node.number, "\"{text}\" ends before it begins") }
}
